// Writes JSON indented by two spaces, one member or item to a line. `json.pretty` would stop
// indenting after 32 levels.

import json

pub type Layout { pub readonly text: Text = "", depth: Size = 0, is_first: Bool = true }

pub fn Layout.new() -> Layout { Layout {} }

// Writes a number or a keyword.
pub fn Layout.add_literal(edit self, literal: Str) { @text.add(literal) }

pub fn Layout.add_string(edit self, contents: Str) { json.quote_into(edit @text, contents) }

pub fn Layout.open(edit self, bracket: Str) {
  @text.add(bracket)
  @depth += 1
  @is_first = true
}

pub fn Layout.start_item(edit self) {
  if not @is_first { @text.add(",") }
  @is_first = false
  @start_line()
}

pub fn Layout.start_member(edit self, name: Str) {
  @start_item()
  @add_string(name)
  @text.add(": ")
}

pub fn Layout.close(edit self, bracket: Str) {
  @depth -= 1
  if not @is_first { @start_line() }
  @is_first = false
  @text.add(bracket)
}

fn Layout.start_line(edit self) {
  @text.add("\n")
  for _ in 0..@depth { @text.add("  ") }
}
