// The reverse walk, which writes the document that a snapshot was made from.

import json { Encoder, Member, Node }
import ../scrub { Number, Restorer, WrongTable }
import ./escapes { Kind }
import ./ignoring { Cursor }
import ./parsing { JsonError, path_to }
import ./values { Spelling, Time }

pub fn write(snapshot: Node, edit visit: Restorer<Spelling, Time>, take ignored: Cursor) -> Text
    fails WrongTable | JsonError {
  var out = Encoder.new()
  write_value(snapshot, edit visit, edit ignored, edit out)
  ignored.finish()
  out.finish()
}

fn write_value(
  node: Node,
  edit visit: Restorer<Spelling, Time>,
  edit ignored: Cursor,
  edit out: Encoder,
) {
  // allow(may-not-terminate): each call goes a level down, and `parse` limits the levels.
  match node.value() {
    :null | :bool(_) | :number(_) => out.add_json(node)
    :text(text) => if ignored.original_of(text) is some(original) {
      add_literal(original, edit out)
    } else {
      out.add_text(restore_text(text, edit visit))
    }
    :list(items) => {
      out.open_list()
      for position, item in items {
        var inner = ignored.enter_item(position)
        write_value(item, edit visit, edit inner, edit out)
        ignored.leave(inner)
      }

      out.close_list()
    }
    :object(members) => write_object(members.list(), edit visit, edit ignored, edit out)
    :missing | :raw => panic("the whole snapshot was parsed")
  }
}

fn write_object(
  members: [Member],
  edit visit: Restorer<Spelling, Time>,
  edit ignored: Cursor,
  edit out: Encoder,
) {
  digits = lone_number(members)
  if digits is some(written) and escapes.kind_named(members[0].name) is some(kind) {
    number = next_original(kind, written, edit visit, is_number: true)
    return add_literal(number, edit out)
  }

  var names = Set<Text>()
  out.open_object()
  for member in members {
    name = if digits is not none
        and escapes.unescape_whole(:lone_name, member.name) is some(plain) {
      plain
    } else {
      restore_text(member.name, edit visit)
    }

    if names.has(name) { fail JsonError.repeated_name(path_to(member.value)) }
    out.add_name(name)
    names.add(name)
    var inner = ignored.enter_member(member.name)
    write_value(member.value, edit visit, edit inner, edit out)
    ignored.leave(inner)
  }

  out.close_object()
}

// Writes what's JSON text already.
fn add_literal(literal: Str, edit out: Encoder) {
  out.add_value(literal, (value, edit text) => text.add(value))
}

// Returns the value of an object's only member, if it's a number.
fn lone_number(members: [Member]) -> Str? {
  if members is [only] and only.value.value() is :number(digits) { digits } else { none }
}

fn restore_text(text: Str, edit visit: Restorer<Spelling, Time>) -> Text {
  escapes.fill_in(text, (kind, digits) => next_original(kind, digits, edit visit, is_number: false))
}

// A placeholder is only the right one if it's written as the scrub wrote it, and so a string's
// can't stand in for a number's.
fn next_original(
  kind: Kind,
  digits: Str,
  edit visit: Restorer<Spelling, Time>,
  is_number: Bool,
) -> Text {
  if digits.starts_with("0") { fail WrongTable {} }
  number = Number.of(digits.parse_digits(10) else fail WrongTable {}) else fail WrongTable {}
  original = match kind {
    :id => visit.id(scrub.id(number))
    :time => visit.time(scrub.time(number)).spelling
  }

  if original.is_number != is_number { fail WrongTable {} }
  original.text
}
