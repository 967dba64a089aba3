// Puts an object's members in an order that doesn't depend on their volatile fields. It goes by all
// that a snapshot shows, apart from its placeholders' numbers, and by nothing that it doesn't.

import ./identifiers
import ./uuids
import ./values { Member, Value }

// The sort is stable, so members that tie keep their given order.
pub fn sort(edit members: [Member]) { members.sort_with((a, b) => compare_members(a, b) < 0) }

// A text sorts as if each UUID were all zeros, and then by which of them are unset. What's zeroed
// is a UUID too, so texts that tie on `zeroed` have theirs at the same positions.
pub type SortKey {
  zeroed: Text,
  unset: List<Size> = [],  // Which of its UUIDs are unset, counting from 0.
}

pub fn key_of(text: Str) -> SortKey {
  var unset = List<Size>(), count = 0
  zeroed = uuids.replace_each(text, found => {
    if identifiers.is_unset(found) { unset.push(count) }
    count += 1
    uuids.zeros
  })

  SortKey { zeroed, unset }
}

// A string that's one whole identifier is shown as a lone UUID is, and so it has the same key.
const whole_identifier_key = SortKey { zeroed: uuids.zeros }

// Returns the key of a value whose kind is `:string`.
fn string_key(value: Value) -> read SortKey? {
  if value is :text(passage) { return passage.key }
  if kind_of(value) == :string { whole_identifier_key } else { none }
}

// What a value looks like in a snapshot, in the order that different kinds are sorted.
type Kind =
  | keyword
  | number
  | numeric_id
  | string
  | numeric_time
  | string_time
  | list
  | object
  | ignored

fn kind_of(value: Value) -> Kind {
  match value {
    :keyword(_) => :keyword
    :number(_) => :number
    :id(spelling) if spelling.is_number => :numeric_id
    :id(_) | :text(_) => :string
    :time(time) if time.spelling.is_number => :numeric_time
    :time(_) => :string_time
    :list(_) => :list
    :object(_) => :object
    :ignored(_) => :ignored
  }
}

// These return a number below, at or above 0, and stop at the first difference.

fn compare_members(a: Member, b: Member) -> Int {
  by_name = compare_keys(a.name.key, b.name.key)
  if by_name != 0 { by_name } else { compare(a.value, b.value) }
}

fn compare(a: Value, b: Value) -> Int {
  match (a, b) {
    (:keyword(x), :keyword(y)) | (:number(x), :number(y)) => compare_texts(x, y)
    (:list(xs), :list(ys)) => compare_lists(xs, ys, compare)
    (:object(xs), :object(ys)) => compare_lists(xs, ys, compare_members)
    _ if string_key(a) is some(x) and string_key(b) is some(y) => compare_keys(x, y)
    else => Int(kind_of(a)) - Int(kind_of(b))
  }
}

fn compare_lists<T>(a: [T], b: [T], compare_items: fn(T, T) -> Int) -> Int {
  for at in 0..min(a.size, b.size) {
    order = compare_items(a[at], b[at])
    if order != 0 { return order }
  }

  a.size - b.size
}

fn compare_keys(a: SortKey, b: SortKey) -> Int {
  by_text = compare_texts(a.zeroed, b.zeroed)
  if by_text != 0 { by_text } else { compare_unset(a.unset, b.unset) }
}

// The first text to have an unset UUID where the other has a placeholder goes first.
fn compare_unset(a: [Size], b: [Size]) -> Int {
  for at in 0..min(a.size, b.size) {
    if a[at] != b[at] { return a[at] - b[at] }
  }

  // So if one list carries on where the other ends, the longer one goes first.
  b.size - a.size
}

// UTF-8's bytes sort as its code points do.
fn compare_texts(a: Str, b: Str) -> Int {
  if a == b { 0 } else if a < b { -1 } else { 1 }
}
