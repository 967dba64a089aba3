// Finds the UUIDs in a text.

const size = 36
pub const zeros = "00000000-0000-0000-0000-000000000000"

// A UUID is 8-4-4-4-12 hex digits, with no ASCII letter or digit touching either end. A percent
// sign and two hex digits just before it don't count as touching it.
spec fn starts_at(text: [u8], at: Int) -> Bool {
  0 <= at <= text.size - 36
    and (every i in at..at + 36 {
      if i - at is 8 | 13 | 18 | 23 {
        text[i] == '-'
      } else {
        text[i] is '0'..='9' | 'a'..='f' | 'A'..='F'
      }
    })
    and (at == 0
      or text[at - 1] is not '0'..='9' | 'a'..='z' | 'A'..='Z'
      or (at >= 3
        and text[at - 3] == '%'
        and every i in at - 2..at { text[i] is '0'..='9' | 'a'..='f' | 'A'..='F' }))
    and (at + 36 == text.size or text[at + 36] is not '0'..='9' | 'a'..='z' | 'A'..='Z')
}

fn is_at(text: [u8], at: Size) -> Bool {
  claim result == starts_at(text, at)

  if at > text.size - size { return false }
  if text[at + 8] != '-' or text[at + 13] != '-' or text[at + 18] != '-' or text[at + 23] != '-' {
    return false
  }

  if at > 0 and is_letter_or_digit(text[at - 1]) and not ends_in_percent_escape(text[..at]) {
    return false
  }

  if at + size < text.size and is_letter_or_digit(text[at + size]) { return false }
  every i in 0..size { i is 8 | 13 | 18 | 23 or is_hex(text[at + i]) }
}

fn is_hex(byte: u8) -> Bool { byte.to_digit(16) is not none }

fn is_letter_or_digit(byte: u8) -> Bool { byte.is_letter() or byte.is_digit() }

fn ends_in_percent_escape(text: [u8]) -> Bool {
  text.last_items(3) is ['%', high, low] and is_hex(high) and is_hex(low)
}

// Returns where each UUID starts.
fn find_all(text: [u8]) -> List<Size> {
  // It finds every UUID and nothing else, in order, and no two overlap.
  claim every at in 0..text.size { result.has(at) == starts_at(text, at) }
  claim every start in result { starts_at(text, start) }
  claim every i in 1..result.size { result[i - 1] + size < result[i] }
  claim never panics

  var starts = List<Size>()
  for at in 0..text.size {
    invariant every start in starts { start < at and starts_at(text, start) }

    if starts.last() is some(last) {
      proof no_overlap(text, last, at)
    }

    if is_at(text, at) { starts.push(at) }
  }

  starts
}

// A UUID that began inside another would have to follow a hyphen, and no group of 8 digits does.
proof fn no_overlap(text: [u8], first: Int, second: Int) {
  require starts_at(text, first), first < second
  claim if starts_at(text, second) { first + size < second }
}

pub fn is_uuid(text: Str) -> Bool { text.size == size and is_at(text, 0) }

pub fn has_uuid(text: Str) -> Bool { not find_all(text).is_empty() }

// Returns the text with each UUID replaced, from first to last.
pub fn replace_each(text: Str, replacement: fn(Str) -> Text) -> Text {
  var replaced = "", done = 0
  for start in find_all(text) {
    replaced.add(text[done..start])
    done = start + size
    replaced.add(replacement(text[start..done]))
  }

  replaced.add(text[done..])
  replaced
}

pub fn lowered(text: Str) -> Text { replace_each(text, found => found.lower_ascii()) }
