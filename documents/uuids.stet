// Finds the UUIDs in a text.

const size = 36
const zeros = "00000000-0000-0000-0000-000000000000"

// Whether a UUID starts here, with no ASCII letter or digit touching either end.
fn is_at(text: [u8], at: Size) -> Bool {
  if at > text.size - size { return false }
  if text[at + 8] != '-' or text[at + 13] != '-' or text[at + 18] != '-' or text[at + 23] != '-' {
    return false
  }

  if at > 0 and is_letter_or_digit(text[at - 1]) { return false }
  if at + size < text.size and is_letter_or_digit(text[at + size]) { return false }
  every i in 0..size {
    i is 8 | 13 | 18 | 23 or text[at + i].to_digit(16) is not none
  }
}

fn is_letter_or_digit(byte: u8) -> Bool { byte.is_letter() or byte.is_digit() }

// Returns where each UUID starts.
fn find_all(text: [u8]) -> List<Size> {
  var starts = List<Size>()
  for at in 0..text.size {
    if is_at(text, at) { starts.push(at) }
  }

  starts
}

pub fn is_uuid(text: Str) -> Bool { text.size == size and is_at(text, 0) }

// Returns the text with each UUID replaced, from first to last.
pub fn replace_each(text: Str, replacement: fn(Str) -> Text) -> Text {
  var replaced = "", done = 0
  for start in find_all(text) {
    replaced.add(text[done..start])
    done = start + size
    replaced.add(replacement(text[start..done]))
  }

  replaced.add(text[done..])
  replaced
}

// What's zeroed is a UUID too, so no ordinary text can be mistaken for it.
pub fn zeroed(text: Str) -> Text { replace_each(text, _ => zeros) }

pub fn lowered(text: Str) -> Text { replace_each(text, found => found.lower_ascii()) }
