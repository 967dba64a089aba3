// Replaces the identifiers and times in a test's value with numbered placeholders, keeping which
// identifiers repeat and which times come first.

pub module

part json_text

import json { Json }
import ./documents/halves
import ./documents/identifiers
import ./documents/ignoring
import ./documents/instants
import ./documents/names
import ./documents/originals
import ./documents/parsing
import ./documents/reading
import ./documents/snapshots
import ./documents/values
import ./numbering

pub type Number = numbering.Number

// Stands for the value's nth different identifier, in the order that they first appear.
pub data IdPlaceholder { number: Number }

// Stands for the value's nth different time, earliest first.
pub data TimePlaceholder { number: Number }

TimePlaceholder is Ordered

IdPlaceholder is Shown {
  fn text(self) -> Text { "<id {@number}>" }
}

TimePlaceholder is Shown {
  fn text(self) -> Text { "<time {@number}>" }
}

// In JSON they're objects, such as {"<id>":1}, since a string would look like an ordinary one.
// They're written as cases, because a record's reader would accept an object with other members.
type WrittenId = numbered(Number)
type WrittenTime = numbered(Number)

pub WrittenId is Json { numbered as "<id>" }
pub WrittenTime is Json { numbered as "<time>" }

pub IdPlaceholder is StandIn {
  is_lossless = true

  fn stand_in(self) -> WrittenId { :numbered(@number) }

  fn from_stand_in(take written: WrittenId) -> IdPlaceholder? {
    :numbered(number) = written
    id(number)
  }
}

pub TimePlaceholder is StandIn {
  is_lossless = true

  fn stand_in(self) -> WrittenTime { :numbered(@number) }

  fn from_stand_in(take written: WrittenTime) -> TimePlaceholder? {
    :numbered(number) = written
    time(number)
  }
}

// These two are for writing the snapshot that a test expects.
pub fn id(number: Number) -> IdPlaceholder { IdPlaceholder { number } }
pub fn time(number: Number) -> TimePlaceholder { TimePlaceholder { number } }

// What a walk hands its volatile fields to. A walk is your function that rebuilds a value with
// `visit.id(x)` in place of each identifier and `visit.time(x)` in place of each time.
//
// Careful: the order of those calls mustn't depend on what the identifiers and times are.
pub trait Visitor {
  type Id: Copy + Owned
  type Time: Copy + Owned
  type NewId: Copy + Owned
  type NewTime: Copy + Owned
  type Failure

  id(edit self, original: Self.Id) -> Self.NewId fails Self.Failure
  time(edit self, original: Self.Time) -> Self.NewTime fails Self.Failure
}

// `unordered_time` says which of the walk's times, counting from 1, is a NaN. Any rank for it would
// hide it among the real times.
pub type ScrubError = unordered_time(Int) | unsteady_walk

ScrubError is Shown {
  fn text(self) -> Text {
    match self {
      :unordered_time(field) => "time field {field} is a NaN, so it has no rank"
      :unsteady_walk =>
        "the walk didn't visit the fields that were listed, by you or by its first run"
    }
  }
}

// A value's identifiers and times, with their repeats, in the order that its walk visits them.
pub data Fields<Id: Copy + Owned, Time: Copy + Owned> { ids: List<Id> = [], times: List<Time> = [] }

pub data Scrubbed<Id: Copy + Owned, Time: Copy + Owned, Snapshot> {
  snapshot: Snapshot,
  table: Table<Id, Time>,
}

// The visitor that turns identifiers and times into placeholders. It's unique because the fields
// that a walk gave to a copy would go unrecorded. Here and below, what's `internal` is so that
// the proofs in laws/ can describe it.
pub unique type Scrubber<Id: Copy + Owned, Time: Copy + Owned> {
  internal ids: Pass<Id>,
  internal times: Pass<Time>,
}

pub Scrubber<Id, Time> is Visitor {
  fn id(edit self, original: Id) -> IdPlaceholder { IdPlaceholder { number: @ids.visit(original) } }

  fn time(edit self, original: Time) -> TimePlaceholder {
    TimePlaceholder { number: @times.visit(original) }
  }
}

// Returns the value's snapshot and its table, comparing identifiers with `==` and times with `<`.
// A time's rank isn't known until every time has been seen, so `walk` runs twice: once to list the
// fields, and once to replace them.
//
// Careful: the first run's placeholders don't show repeats or order. If the walk relies on those,
// as it does when its result's type has a `where` about them, pass the fields as `listed`. It then
// runs just once, with the final placeholders.
pub fn Scrubber.scrub<Id: Key, Time: Ordered, Value, Snapshot, E>(
  value: Value,
  walk: pure fn(Value, edit Scrubber<Id, Time>) -> Snapshot fails E,
  listed: Fields<Id, Time>? = none,
) -> Scrubbed<Id, Time, Snapshot> fails ScrubError | E {
  Scrubber<Id, Time>.scrub_by(value, walk, original => original, original => original, listed)
}

// Like `scrub`, with your own equality and order. Two identifiers are the same if their keys are
// equal, and times are ranked by their keys.
pub fn Scrubber.scrub_by<Id, Time, Value, Snapshot, IdKey: Key + Copy + Owned, TimeKey: Ordered + Owned, E>(
  value: Value,
  walk: pure fn(Value, edit Scrubber<Id, Time>) -> Snapshot fails E,
  id_key: pure fn(Id) -> IdKey fails E,
  time_key: pure fn(Time) -> TimeKey fails E,
  listed: Fields<Id, Time>? = none,
) -> Scrubbed<Id, Time, Snapshot> fails ScrubError | E {
  fields = listed else list_fields(value, walk)
  id_keys = fields.ids.map(id_key)
  time_keys = fields.times.map(time_key)
  if time_keys.find_where(key => key != key) is some(at) { fail ScrubError.unordered_time(at + 1) }

  var replacing = Scrubber<Id, Time> {
    ids: Pass { numbers: numbering.by_first_appearance(id_keys) },
    times: Pass { numbers: numbering.by_rank(time_keys) },
  }

  snapshot = walk(value, edit replacing)

  // Numbers are handed out by position, so they're only right for the fields that were listed.
  if replacing.ids.visited.map(id_key) != id_keys
      or replacing.times.visited.map(time_key) != time_keys {
    fail ScrubError.unsteady_walk
  }

  Scrubbed {
    snapshot,
    table: Table { ids: replacing.ids.finish(), times: replacing.times.finish() },
  }
}

// Runs the walk just to see what it visits.
fn list_fields<Id: Copy + Owned, Time: Copy + Owned, Value, Snapshot, E>(
  value: Value,
  walk: pure fn(Value, edit Scrubber<Id, Time>) -> Snapshot fails E,
) -> Fields<Id, Time> fails E {
  var listing = Scrubber<Id, Time> { ids: Pass {}, times: Pass {} }
  _ = walk(value, edit listing)
  Fields { ids: listing.ids.visited, times: listing.times.visited }
}

// One run of a walk over the fields of one kind, with the number to give each if that's known.
internal data Pass<Field: Copy + Owned> { visited: List<Field> = [], numbers: List<Number> = [] }

// A field with no number yet gets its position, in a result that's thrown away. Those all differ,
// so a walk that uses placeholders as a Map's keys doesn't see them collide.
fn Pass.visit(edit self, field: Field) -> Number {
  @visited.push(field)
  @numbers.get(@visited.size - 1) else @visited.size
}

fn Pass.finish(take self) -> Column<Field> { Column { originals: @visited, numbers: @numbers } }

// What a snapshot's placeholders replaced.
pub type Table<Id: Copy + Owned, Time: Copy + Owned> {
  internal ids: Column<Id>,
  internal times: Column<Time>,
}

// The fields of one kind, in the walk's order. It keeps every field and not just one for each
// number, since fields that share a number may be spelled differently.
internal data Column<Field: Copy + Owned> { originals: List<Field>, numbers: List<Number> }
  where originals.size == numbers.size

// Returns what each identifier's placeholder stands for, from <id 1> up, as it was first spelled.
pub fn Table.identifiers(self) -> Map<IdPlaceholder, Id> { @ids.legend(id) }

// Returns what each time's placeholder stands for, from <time 1> up, as it was first spelled.
pub fn Table.timestamps(self) -> Map<TimePlaceholder, Time> { @times.legend(time) }

fn Column.legend<Field, Placeholder: Key + Copy>(
  self,
  placeholder: fn(Number) -> Placeholder,
) -> Map<Placeholder, Field> {
  // It has each number's first spelling and nothing else, from 1 up.
  claim every i, number in @numbers {
    @numbers[..i].has(number) or identical(result.get(placeholder(number)), @originals[i])
  }

  claim every key, _ in result {
    any number in @numbers { key == placeholder(number) }
  }

  claim if numbering.has_no_gaps(@numbers) {
    every i, entry in result.entry_list() { entry.key == placeholder(i + 1) }
  }

  var legend = Map<Placeholder, Field>()
  order = @numbers.sorted_indexes((a, b) => a < b)
  for done, at in order {
    invariant every i in order[..done] { legend.has(placeholder(@numbers[i])) }
    invariant every i in order[..done] {
      @numbers[..i].has(@numbers[i])
        or identical(legend.get(placeholder(@numbers[i])), @originals[i])
    }

    invariant every key, _ in legend {
      any i in order[..done] { key == placeholder(@numbers[i]) }
    }

    invariant if numbering.has_no_gaps(@numbers) {
      legend.size == (if done == 0 { 0 } else { @numbers[order[done - 1]] })
        and every i, entry in legend.entry_list() { entry.key == placeholder(i + 1) }
    }

    key = placeholder(@numbers[at])
    if not legend.has(key) { legend[key] = @originals[at] }
  }

  legend
}

// The snapshot's placeholders aren't those that the table was made with, in the same order.
pub data WrongTable {}

WrongTable is Shown {
  fn text(self) -> Text { "the snapshot's placeholders don't match the table" }
}

// The visitor that turns placeholders back into identifiers and times.
pub unique type Restorer<Id: Copy + Owned, Time: Copy + Owned> {
  internal table: read Table<Id, Time>,
  internal ids_done: Size = 0,
  internal times_done: Size = 0,
}

pub Restorer<Id, Time> is Visitor {
  fn id(edit self, placeholder: IdPlaceholder) -> Id fails WrongTable {
    @table.ids.next(edit @ids_done, placeholder.number)
  }

  fn time(edit self, placeholder: TimePlaceholder) -> Time fails WrongTable {
    @table.times.next(edit @times_done, placeholder.number)
  }
}

// Returns the value that was scrubbed. `walk` has to visit the fields in the same order as it did
// then, which it does if it's the same generic function.
pub fn Table.restore<Id, Time, Snapshot, Value, E>(
  self,
  snapshot: Snapshot,
  walk: fn(Snapshot, edit Restorer<Id, Time>) -> Value fails WrongTable | E,
) -> Value fails WrongTable | E {
  var restorer = Restorer { table: self }
  value = walk(snapshot, edit restorer)
  if restorer.ids_done != @ids.numbers.size or restorer.times_done != @times.numbers.size {
    fail WrongTable {}
  }

  value
}

fn Column.next(self, edit done: Size, number: Number) -> Field {
  if @numbers.get(done) != number { fail WrongTable {} }
  done += 1
  @originals[done - 1]
}
