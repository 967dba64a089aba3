// Takes ignored values out of a snapshot, and puts each one back in its own place. A walk only has
// to say which item or member it's entering: the scrub's tells a `Collector`, and the restore's
// tells a `Cursor`.

import json
import ../scrub { WrongTable }
import ./escapes

const placeholder = "<ignored>"

// What the string "<ignored>" means in a snapshot. It's only a placeholder, and its lookalikes are
// only escaped, if the scrub listed a name to ignore.
type Meaning = placeholder | ordinary_data

// What a table needs in order to put a document's ignored values back.
pub type IgnoredValues { meaning: Meaning, root: Place }

// The ignored values at or below one place in a snapshot, as JSON text. It lists just the items and
// members that have any, in the snapshot's order and by the snapshot's names. It's a tree, since a
// whole path for each value would repeat a long name for every value below it.
type Place = value(original: Text) | branches(List<Branch>)
type Branch { step: Step, place: Place }
pub type Step = item(position: Int) | member(name: Text)

// Collects the ignored values at or below one place, as a snapshot is written.
pub type Collector { meaning: Meaning, found: Place? = none }

pub fn Collector.new(names_to_ignore: [Text]) -> Collector {
  Collector { meaning: if names_to_ignore.is_empty() { :ordinary_data } else { :placeholder } }
}

// Keeps the ignored value that's at this place, and returns the string to show for it.
pub fn Collector.hide(edit self, original: Str) -> Str {
  @found = Place.value(original)
  placeholder
}

// Returns an ordinary string in a form that can't pass for an ignored value.
pub fn Collector.escape(self, take text: Text) -> Text {
  if @meaning == :placeholder { escapes.escape_whole(:string, text) } else { text }
}

// Returns the collector for an item or a member, which the walk hands back when it leaves.
pub fn Collector.enter(self) -> Collector { Collector { meaning: @meaning } }

pub fn Collector.leave(edit self, take step: Step, take inner: Collector) {
  place = (take inner.found) else return
  branch = Branch { step, place }
  if edit @found is some(:branches(branches)) {
    branches.push(branch)
  } else {
    @found = Place.branches([branch])
  }
}

pub fn Collector.finish(take self) -> IgnoredValues {
  IgnoredValues { meaning: @meaning, root: @found else :branches([]) }
}

// Holds the ignored values that are still to be put back at or below one place.
pub type Cursor {
  meaning: Meaning,
  here: Str? = none,
  below: [Branch] = [],
  has_missed_one: Bool = false,  // The walk has left a branch that still held a value.
}

pub fn IgnoredValues.cursor(self) -> Cursor { cursor_at(@root, @meaning) }

fn cursor_at(place: Place, meaning: Meaning) -> Cursor {
  match place {
    :value(original) => Cursor { meaning, here: original[..] }
    :branches(below) => Cursor { meaning, below }
  }
}

// Undoes `hide` or `escape`, and returns the original as JSON text. Returns none for a string that
// neither of them changed.
pub fn Cursor.original_of(edit self, text: Str) -> Text? fails WrongTable {
  if @meaning == :ordinary_data { return none }
  if text != placeholder { return json.quote(try escapes.unescape_whole(:string, text)) }

  original = @here.take() else fail WrongTable {}
  original
}

// These return the cursor for an item or a member, which the walk hands back when it leaves.

pub fn Cursor.enter_item(edit self, position: Int) -> Cursor {
  @enter(step => step is :item(kept) and kept == position)
}

pub fn Cursor.enter_member(edit self, name: Str) -> Cursor {
  from self

  @enter(step => step is :member(kept) and kept == name)
}

// Branches are followed in order, so anywhere but the next one there's nothing to put back.
fn Cursor.enter(edit self, is_step: fn(Step) -> Bool) -> Cursor {
  if @below.first() is some(next) and is_step(next.step) {
    @below = @below[1..]
    return cursor_at(next.place, @meaning)
  }

  Cursor { meaning: @meaning }
}

// A missed value is only reported by `finish`, so that any fault in the snapshot comes first.
pub fn Cursor.leave(edit self, inner: Cursor) {
  if not inner.is_done() { @has_missed_one = true }
}

pub fn Cursor.finish(self) fails WrongTable {
  if not @is_done() { fail WrongTable {} }
}

fn Cursor.is_done(self) -> Bool { @here is none and @below.is_empty() and not @has_missed_one }
