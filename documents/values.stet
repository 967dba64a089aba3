// Picks out a JSON document's volatile fields, and puts its members in an order that doesn't depend
// on them.

import json { Members, Node }
import ./halves
import ./identifiers
import ./instants { Instant, TimeUnit }
import ./parsing { JsonError, path_to }
import ./sorting { SortKey }
import ./uuids

// A volatile field as it was written: a string's contents, or a number's digits.
pub data Spelling { text: Text, is_number: Bool = false }

pub data Time { spelling: Spelling, instant: Instant }

// A name or a string in which only the UUIDs are volatile.
pub data Passage { text: Str, key: SortKey }

pub data Member { name: Passage, value: Value }

pub type Value =
  | keyword(Str)
  | number(Str)
  | text(Passage)
  | id(Spelling)
  | time(Time)
  | list(List<Value>)
  | object(List<Member>)
  | ignored(original: Text)  // This is JSON text, which only the table may use.

// What the strings and numbers in a member are, unless its whole value is ignored.
type Role = ordinary | id | time | ignored

pub type Reader { roles: Map<Text, Role>, unit: TimeUnit }

pub fn Reader.new(ids: [Text], times: [Text], ignored: [Text], unit: TimeUnit) -> Reader
    fails JsonError {
  var reader = Reader { roles: Map(), unit }
  reader.assign(ids, :id)
  reader.assign(times, :time)
  reader.assign(ignored, :ignored)
  reader
}

fn Reader.assign(edit self, names: [Text], role: Role) fails JsonError {
  for name in names {
    if @roles.get_or_insert(halves.hide_in_text(name), role) != role {
      fail JsonError.listed_twice(name)
    }
  }
}

// What's known of the listed times that have been read so far.
data TimesSeen { has_string: Bool = false, first_out_of_range: JsonError? = none }

pub fn Reader.read(self, document: Node) -> Value fails JsonError {
  var seen = TimesSeen {}
  value = @read_as(:ordinary, document, edit seen)

  // Numbers keep their order in any unit, so the wrong one only matters beside a string.
  if seen.has_string and seen.first_out_of_range is some(fault) { fail fault }
  value
}

fn Reader.read_as(self, role: Role, node: Node, edit seen: TimesSeen) -> Value fails JsonError {
  // allow(may-not-terminate): each call goes a level down, and `parse` limits the levels.
  match (node.value(), role) {
    (_, :ignored) => :ignored(node.json())
    (:null, _) => :keyword("null")
    (:bool(is_true), _) => :keyword(if is_true { "true" } else { "false" })
    (:number(digits), :ordinary) => :number(digits)
    (:number(digits), :id) => :id(Spelling { text: digits, is_number: true })
    (:number(digits), :time) =>
      :time(@read_time(Spelling { text: digits, is_number: true }, node, edit seen))
    (:text(text), :id) if identifiers.is_whole(text) => :id(Spelling { text })
    (:text(text), :ordinary | :id) => :text(Passage { text, key: sorting.key_of(text) })
    (:text(text), :time) => :time(@read_time(Spelling { text }, node, edit seen))
    (:list(items), _) => :list(items.map(item => @read_as(role, item, edit seen)))
    (:object(members), _) => :object(@read_members(members, edit seen))
    (:missing | :raw, _) => panic("the whole document was parsed")
  }
}

fn Reader.read_time(self, take spelling: Spelling, node: Node, edit seen: TimesSeen) -> Time
    fails JsonError {
  instant = {
    if spelling.is_number {
      instants.from_number(spelling.text, @unit)
    } else {
      instants.from_text(spelling.text)
    }
  } catch e {
    fail match e {
      :unreadable => JsonError.unreadable_time(path_to(node))
      :too_fine => JsonError.time_too_fine(path_to(node))
    }
  }

  if not spelling.is_number {
    seen.has_string = true
  } else if seen.first_out_of_range is none and not instant.has_four_digit_year() {
    seen.first_out_of_range = JsonError.time_out_of_range(path_to(node))
  }

  Time { spelling, instant }
}

fn Reader.read_members(self, given: Members, edit seen: TimesSeen) -> List<Member> fails JsonError {
  var members = List<Member>(), names = Map<Text, Str>()
  for member in given {
    name = member.name

    // Escaping keeps other names apart, so only a UUID's case can be lost.
    lowered = uuids.lowered(name)
    if names.get(lowered) is some(earlier) {
      path = path_to(member.value)
      fail if earlier == name {
        JsonError.repeated_name(path)
      } else {
        JsonError.names_scrubbed_alike(path)
      }
    }

    names[lowered] = name
    members.push(Member {
      name: Passage { text: name, key: sorting.key_of(name) },
      value: @read_as(@roles.get(name) else :ordinary, member.value, edit seen),
    })
  }

  sorting.sort(edit members)
  members
}
