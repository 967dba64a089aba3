// The reverse walk, which writes the document that a snapshot was made from.

import json { Encoder, Member, Node }
import ../scrub { Number, Restorer, WrongTable }
import ./escapes { Kind }
import ./parsing { JsonError, path_to }
import ./places { Place }
import ./snapshots { Ignored }
import ./values { Spelling, Time }

// Counts the ignored values that are still to be put back.
type Pending { has_names: Bool, count: Size }

pub fn write(snapshot: Node, ignored: Ignored, edit visit: Restorer<Spelling, Time>) -> Text
    fails WrongTable | JsonError {
  var out = Encoder.new()
  var pending = Pending { has_names: ignored.has_names, count: ignored.count }
  write_value(snapshot, ignored.root, edit visit, edit pending, edit out)
  if pending.count > 0 { fail WrongTable {} }
  out.finish()
}

fn write_value(
  node: Node,
  place: Place,
  edit visit: Restorer<Spelling, Time>,
  edit pending: Pending,
  edit out: Encoder,
) {
  // allow(may-not-terminate): each call goes a level down, and `parse` limits the levels.
  match node.value() {
    :null | :bool(_) | :number(_) => out.add_json(node)
    :text(text) if not pending.has_names => out.add_text(restore_text(text, edit visit))
    :text(text) if text == escapes.ignored => add_literal(pending.take_from(place), edit out)
    :text(text) =>
      out.add_text(restore_text(escapes.unescape_whole(:string, text) else text, edit visit))
    :list(items) => {
      var branches = place.by_position()
      out.open_list()
      for position, item in items {
        inner = branches.follow(step => step == position)
        write_value(item, inner, edit visit, edit pending, edit out)
      }

      out.close_list()
    }
    :object(members) => write_object(members.list(), place, edit visit, edit pending, edit out)
    :missing | :raw => panic("the whole snapshot was parsed")
  }
}

fn write_object(
  members: [Member],
  place: Place,
  edit visit: Restorer<Spelling, Time>,
  edit pending: Pending,
  edit out: Encoder,
) {
  digits = lone_number(members)
  if digits is some(written) and escapes.kind_named(members[0].name) is some(kind) {
    number = next_original(kind, written, edit visit, is_number: true)
    return add_literal(number, edit out)
  }

  var names = Set<Text>(), branches = place.by_name()
  out.open_object()
  for member in members {
    name = if digits is not none
        and escapes.unescape_whole(:lone_name, member.name) is some(plain) {
      plain
    } else {
      restore_text(member.name, edit visit)
    }

    if names.has(name) { fail JsonError.repeated_name(path_to(member.value)) }
    out.add_name(name)
    names.add(name)
    inner = branches.follow(step => step == member.name)
    write_value(member.value, inner, edit visit, edit pending, edit out)
  }

  out.close_object()
}

fn Pending.take_from(edit self, place: Place) -> Text {
  :value(original) = place else fail WrongTable {}
  @count -= 1
  original
}

// Writes what's JSON text already.
fn add_literal(literal: Str, edit out: Encoder) {
  out.add_value(literal, (value, edit text) => text.add(value))
}

// Returns the value of an object's only member, if it's a number.
fn lone_number(members: [Member]) -> Str? {
  if members is [only] and only.value.value() is :number(digits) { digits } else { none }
}

fn restore_text(text: Str, edit visit: Restorer<Spelling, Time>) -> Text {
  escapes.fill_in(text, (kind, digits) => next_original(kind, digits, edit visit, is_number: false))
}

// A placeholder is only the right one if it's written as the scrub wrote it, and so a string's
// can't stand in for a number's.
fn next_original(
  kind: Kind,
  digits: Str,
  edit visit: Restorer<Spelling, Time>,
  is_number: Bool,
) -> Text {
  if digits.starts_with("0") { fail WrongTable {} }
  number = Number.of(digits.parse_digits(10) else fail WrongTable {}) else fail WrongTable {}
  original = match kind {
    :id => visit.id(scrub.id(number))
    :time => visit.time(scrub.time(number)).spelling
  }

  if original.is_number != is_number { fail WrongTable {} }
  original.text
}
