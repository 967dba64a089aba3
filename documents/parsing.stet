// Parses JSON text, and says where in it a fault is.

import json { Doc, Node }
import scan
import ./halves

// A snapshot can be one level deeper, since a number may become an object.
pub const max_depth = 100

// A path is written like log[0].at, and leads to the value or the second name that's at fault.
pub type JsonError =
  | listed_twice(name: Text)
  | not_json(line: Int, column: Int)
  | too_deep
  | too_large
  | repeated_name(path: Text)
  | names_scrubbed_alike(path: Text)
  | unreadable_time(path: Text)
  | time_too_fine(path: Text)
  | time_out_of_range(path: Text)

JsonError is Shown {
  fn text(self) -> Text {
    match self {
      :listed_twice(name) => "{json.quote(name)} is in more than one list of names"
      :not_json(line, column) => "the text stops being JSON at line {line}, column {column}"
      :too_deep => "the document is nested more than {max_depth} levels deep"
      :too_large => "the document or its snapshot is 1 GiB or more"
      :repeated_name(path) => "the member name at {path} is repeated"
      :names_scrubbed_alike(path) =>
        "the member name at {path} differs from an earlier one only in a UUID's case"
      :unreadable_time(path) => "the time at {path} can't be read"
      :time_too_fine(path) => "the time at {path} is finer than a nanosecond"
      :time_out_of_range(path) =>
        "the time at {path} is outside the years 0000 to 9999, so the unit may be wrong"
    }
  }
}

// The strings in the result have their halves of surrogate pairs hidden. The text is first parsed
// as it was given, so that a fault's position is right.
pub fn parse(text: Str, levels: Int) -> Doc fails JsonError {
  document = parse_as_given(text, levels)
  hidden = halves.hide(text)
  if hidden == text { document } else { parse_as_given(hidden, levels) }
}

// Finding a repeated name is left to the caller, since std's parser doesn't say where it is.
fn parse_as_given(text: Str, levels: Int) -> Doc fails JsonError {
  json.parse_with(text, json.Options { max_depth: levels, allow_duplicates: true }) catch e {
    if e.cause is :too_deep { fail JsonError.too_deep }
    if e.cause is :too_large { fail JsonError.too_large }
    position = scan.position(text, e.offset else panic("a syntax error has an offset"))
    fail JsonError.not_json(position.line, position.column)
  }
}

pub fn path_to(node: Node) -> Text { halves.show(node.error("is at fault").path) }
