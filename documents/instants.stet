// Reads a JSON string or number as an exact instant. std's `time.Timestamp` would give some of them
// the wrong rank, since it drops what's finer than a nanosecond and merges a leap second with the
// next. It also refuses a valid "never" such as 9999-12-31T23:59:59-05:00.

import time { Date }

// `nanos` counts from 1970, without leap seconds. During one it stays at the nanosecond before,
// while `leap` counts up from 1.
pub data Instant { nanos: i128, leap: Int = 0 }

Instant is Ordered

// What a number counts, and how many of its decimal places reach down to a nanosecond.
pub table TimeUnit | places: Int {
  seconds          | 9
  milliseconds     | 6
}

pub type BadTime = unreadable | too_fine

const second = 1_000_000_000
const minutes_in_day = 24 * 60
const days_in_400_years = 146_097
const year_0_seconds = -62_167_219_200
const year_10000_seconds = 253_402_300_800
const decimal_digits = ascii_set("0123456789")

// Whether it's in the years 0000 to 9999, UTC.
pub fn Instant.has_four_digit_year(self) -> Bool {
  i128(year_0_seconds) * second <= @nanos < i128(year_10000_seconds) * second
}

// Reads a valid JSON number, such as -1.5e3, as that many units since 1970.
pub fn from_number(number: Str, unit: TimeUnit) -> Instant fails BadTime {
  claim never panics

  (mantissa, written_exponent) = number.trim_prefix("-").cut_in(ascii_set("eE"))
  (whole, written_fraction) = mantissa.cut('.')
  fraction = written_fraction else ""
  digits = whole + fraction
  significant = digits.trim_chars("0")
  if significant.is_empty() { return Instant { nanos: 0 } }

  exponent_text = written_exponent else "0"
  exponent = exponent_text.to_int() else {
    fail if exponent_text.starts_with("-") { BadTime.too_fine } else { BadTime.unreadable }
  }

  // In nanoseconds, it's the significant digits and then this many zeros.
  var zeros =
    i128(exponent) + unit.places + digits.size - digits.trim_end_chars("0").size - fraction.size
  if zeros < 0 { fail BadTime.too_fine }

  // An i128 of nanoseconds runs out some 10^29 seconds from 1970.
  sign = if number.starts_with("-") { "-" } else { "" }
  var nanos = i128.parse(sign + significant) catch _ { fail BadTime.unreadable }
  while zeros > 0 {
    nanos = nanos.checked_mul(10) else fail BadTime.unreadable
    zeros -= 1
  }

  Instant { nanos }
}

// Reads an RFC 3339 date and time, such as 2027-01-06T11:00:00.5+01:00.
pub fn from_text(text: [u8]) -> Instant fails BadTime {
  claim never panics

  // Outside a leap second, it's the instant that std's definition of RFC 3339 gives.
  tested claim if succeeds and result.leap == 0 {
    time.parsed_timestamp(text) is some((whole, part, _))
      and result.nanos == whole * 1_000_000_000 + part
  }

  if text.size < 20 or text[10] is not 'T' | 't' | ' ' or text[16] != ':' {
    fail BadTime.unreadable
  }

  date = Date.parse(text[..10]) else fail BadTime.unreadable
  zone_at = if text[19] == '.' { text.skip(20, decimal_digits) } else { 19 }
  minutes =
    date.day_number() * minutes_in_day + read_clock(text[11..16]) - read_offset(text[zone_at..])
  seconds = read_digits(text[17..19], if ends_a_month(minutes) { 60 } else { 59 })
  fraction = if text[19] == '.' { read_fraction(text[20..zone_at]) } else { 0 }

  nanos = (i128(minutes) * 60 + seconds) * second
  if seconds == 60 {
    Instant { nanos: nanos - 1, leap: 1 + fraction }
  } else {
    Instant { nanos: nanos + fraction }
  }
}

fn read_digits(digits: [u8], largest: Int) -> Int fails BadTime {
  if digits.parse_digits(10) is some(number) and number <= largest { return number }
  fail BadTime.unreadable
}

// Reads "23:59" as minutes.
fn read_clock(text: [u8]) -> Int fails BadTime {
  if text.size != 5 or text[2] != ':' { fail BadTime.unreadable }
  read_digits(text[..2], 23) * 60 + read_digits(text[3..], 59)
}

// Reads "Z" or "-05:00" as minutes ahead of UTC.
fn read_offset(text: [u8]) -> Int fails BadTime {
  match text {
    ['Z'] | ['z'] => 0
    ['+', ..] => read_clock(text[1..])
    ['-', ..] => -read_clock(text[1..])
    else => fail BadTime.unreadable
  }
}

// Reads the digits after the point as nanoseconds.
fn read_fraction(digits: [u8]) -> Int fails BadTime {
  places = min(digits.size, 9)
  if digits[places..].any(digit => digit != '0') { fail BadTime.too_fine }
  read_digits(digits[..places], second - 1) * 10.pow(9 - places)
}

// Whether this minute since 1970 is a month's last in UTC, which is where a leap second can go.
fn ends_a_month(minutes: Int) -> Bool {
  // The calendar repeats every 400 years, so this also works for days that are past a Date's range.
  next_day = (minutes + 1).floor_div(minutes_in_day).floor_mod(days_in_400_years)
  (minutes + 1) % minutes_in_day == 0 and Date.from_day_number(next_day).day == 1
}
