import time { Timestamp }

fn nanos_in(number: Str) -> Text { "{from_number(number, :seconds).nanos}" }

test nanos_in {
  "1799229600"                => "1799229600000000000"
  "1799229600.000000001"      => "1799229600000000001"
  "1.7992296E+9"              => "1799229600000000000"
  "1799229600000"             => "1799229600000000000000"
  "-0.50"                     => "-500000000"
  "100e-11"                   => "1"
  "1.000000000000000"         => "1000000000"
  "1e00000000000000000000001" => "10000000000"
  "-0.0e99999999999999999999" => "0"
}

expect nanos_in("-9e28") == "-9" + "0".repeat(37)
expect nanos_in("9".repeat(38) + "e-9") == "9".repeat(38)
expect nanos_in("0." + "0".repeat(500) + "1e501") == "1000000000"
expect from_number("1799229600.000001", :milliseconds).nanos == 1_799_229_600_000_001
expect from_number("1.0000001", :milliseconds) fails :too_fine

test "a number is never rounded or clamped" {
  too_fine = ["1.0000000001", "-1e-10", "1e-9223372036854775808", "1e-99999999999999999999"]
  too_large: List<Text> = [
    "2e29",
    "9".repeat(39) + "e-9",
    "-1e308",
    "1e9223372036854775807",
    "1e99999999999999999999",
  ]
  for number in too_fine { expect from_number(number, :seconds) fails :too_fine }
  for number in too_large { expect from_number(number, :seconds) fails :unreadable }
}

test "a number means the same wherever its point is" (nanos: Int) {
  expect from_number("{nanos}e-9", :seconds).nanos == nanos
  expect from_number("{nanos}.00e-6", :milliseconds).nanos == nanos
}

test "a time is read as std writes it, in any zone" (nanos: Int, offset: time.Offset) {
  expect from_text(Timestamp.from_nanos(nanos).format_with_offset(offset)) == Instant { nanos }
}

test "every spelling that RFC 3339 allows is read" {
  text = each(
    "2027-01-06t10:00:00z",
    "2027-01-06 10:00:00-00:00",
    "2027-01-06T10:00:00.000000000000Z",
    "2027-01-07T09:59:00+23:59",
  )
  expect from_text(text) == from_number("1799229600", :seconds)
}

test "leap seconds and the ends of the calendar keep their order" {
  texts = [
    "0000-01-01T00:00:00+23:59",
    "0000-01-01T00:00:00Z",
    "2016-12-31T23:59:59.999999999Z",
    "2016-12-31T23:59:60Z",
    "2016-12-31T18:59:60.5-05:00",
    "2016-12-31T23:59:60.999999999Z",
    "2017-01-01T00:00:00Z",
    "9999-12-31T23:59:60Z",
    "9999-12-31T23:59:59-05:00",
  ]
  for at in 1..texts.size { expect from_text(texts[at - 1]) < from_text(texts[at]) }
}

test "a string that isn't an RFC 3339 date and time is refused" {
  text = each(
    "",
    "1799229600",
    "2027-01-06",
    "2027-02-30T00:00:00Z",
    "2027-01-06T10:00:00",
    "2027-01-06T10:00:00.5",
    "2027-01-06T10:00:00.Z",
    "2027-01-06T10:00:00Z ",
    "2027-01-06_10:00:00Z",
    "2027-01-06T10-00:00Z",
    "2027-01-06T10:00-00Z",
    "2027-01-06T24:00:00Z",
    "2027-01-06T10:60:00Z",
    "2027-01-06T+1:00:00Z",
    "2027-01-06T23:59:60Z",
    "2016-12-31T23:59:61Z",
    "2016-12-31T23:59:60+01:00",
    "2027-01-06T10:00:00+01",
    "2027-01-06T10:00:00+0100",
    "2027-01-06T10:00:00+24:00",
  )
  expect from_text(text) fails :unreadable
}

expect from_text("2027-01-06T10:00:00.0000000001Z") fails :too_fine
