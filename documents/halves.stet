// A JSON string may hold half of a surrogate pair, such as \ud83d, which a Text can't. std's parser
// reads them all as U+FFFD, so different documents would share a snapshot. Between parsing and
// writing, each is therefore held as a mark and a code. The mark is the character just below the
// surrogates, so they still sort by code point, and it's held in the same way itself.

import scan

const mark = "\u{d7ff}"
const mark_point = 0xd7ff
const last_half = 0xdfff
const first_code = 0xe000

fn held(point: Int) -> Text {
  "{mark}{Char.of(u32(point - mark_point + first_code)) else panic("codes are characters")}"
}

// Returns a plain text as it would be held after parsing.
pub fn hide_in_text(text: Str) -> Text { text.replace(mark, held(mark_point)) }

// Rewrites valid JSON so that it has no halves.
pub fn hide(source: Str) -> Text {
  text = hide_in_text(source)
  var hidden = "", rest = text[..]
  while rest.find('\\') is some(at) {
    hidden.add(rest[..at])
    rest = rest[at..]
    size = if rest[1] != 'u' {
      2
    } else if scan.unicode_escape(rest) is some((_, n)) {
      n
    } else {
      6
    }

    if size == 6
        and rest[2..6].parse_digits(16) is some(point)
        and mark_point <= point <= last_half {
      hidden.add(held(point))
    } else {
      hidden.add(rest[..size])
    }

    rest = rest[size..]
  }

  hidden + rest
}

// Undoes `hide` or `hide_in_text`, writing each half as its JSON escape.
pub fn show(text: Str) -> Text {
  var shown = "", rest = text
  while rest.cut_text(mark) is (before, some(after)) {
    shown.add(before)
    rest = after

    // A long name in a path is cut short, which can leave a mark without its code.
    code = after.chars.first() else continue
    point = Int(code) - first_code + mark_point
    if mark_point <= point <= last_half {
      shown.add(if point == mark_point { mark } else { "\\u{point.hex(4)}" })
      rest = after[code.utf8_size()..]
    }
  }

  shown + rest
}
