// This file is only here for its proofs, and the package's users can't import it.
part laws/listing, laws/refusals, laws/tables, laws/trees

import ./numbering {
  by_first_appearance, by_rank, counts_up, has_no_gaps, keeps_order, keeps_repeats,
}
import ./scrub { Fields, IdPlaceholder, Restorer, Scrubber, TimePlaceholder, Visitor, WrongTable }

// Identifiers get the same numbers exactly when they differ by a one-to-one renaming.
pub proof fn same_numbers_means_renamed(a: [Text], b: [Text]) {
  claim (by_first_appearance(a) == by_first_appearance(b)) == keeps_repeats(a, b)

  if keeps_repeats(a, b) {
    repeats_fix_numbers(by_first_appearance(a), by_first_appearance(b), a.size)
  }
}

// Times get the same numbers exactly when they differ by a retiming that keeps order and ties.
pub proof fn same_ranks_means_retimed(a: [Int], b: [Int]) {
  claim (by_rank(a) == by_rank(b)) == keeps_order(a, b)

  if keeps_order(a, b) { order_fixes_ranks(by_rank(a), by_rank(b)) }
}

// Only one numbering by first appearance has a given pattern of repeats.
proof fn repeats_fix_numbers(x: [Int], y: [Int], n: Int) {
  require keeps_repeats(x, y), counts_up(x), counts_up(y), 0 <= n <= x.size
  require x.all(number => number >= 1), y.all(number => number >= 1)
  claim every i in 0..n { x[i] == y[i] }

  // If the last numbers differed, the lower would be a repeat in its own list and not in the other.
  if n > 0 {
    repeats_fix_numbers(x, y, n - 1)
    if y[n - 1] < x[n - 1] { lower_came_earlier(x, n - 1, y[n - 1]) }
    if x[n - 1] < y[n - 1] { lower_came_earlier(y, n - 1, x[n - 1]) }
  }
}

proof fn lower_came_earlier(x: [Int], at: Int, lower: Int) {
  require counts_up(x), 0 <= at < x.size, 1 <= lower < x[at]
  decreases at
  claim any j in 0..at { x[j] == lower }

  if x[..at].find(x[at] - 1) is some(j) and lower < x[j] { lower_came_earlier(x, j, lower) }
}

// Only one ranking without gaps has a given order.
proof fn order_fixes_ranks(x: [Int], y: [Int]) {
  require keeps_order(x, y), has_no_gaps(x), has_no_gaps(y)
  require x.all(n => n >= 1), y.all(n => n >= 1)
  claim x == y

  // Neither rank can be above the other.
  prove every i in 0..x.size { x[i] == y[i] } by {
    rank_is_least(x, y, i)
    rank_is_least(y, x, i)  // This is the same argument the other way around.
  }
}

proof fn rank_is_least(x: [Int], y: [Int], i: Int) {
  require keeps_order(x, y), has_no_gaps(x), 0 <= i < x.size
  require x.all(n => n >= 1), y.all(n => n >= 1)
  decreases x[i]
  claim x[i] <= y[i]

  if x.find(x[i] - 1) is some(j) { rank_is_least(x, y, j) }
}

// The rest is about whole values, through the package's real calls. Nothing can be proved of a walk
// that a user has yet to write, so it takes a list of events and the usual walk over it. The parts
// in laws/ go on to trees, keys, tables and refusals.

pub data Event<Id: Owned, Time: Owned> { task: Id, at: Time, note: Text }
pub type History = List<Event<Text, Int>>
pub type Snapshot = List<Event<IdPlaceholder, TimePlaceholder>>

fn walk<V: Visitor>(
  events: List<Event<V.Id, V.Time>>,
  edit visit: V,
) -> List<Event<V.NewId, V.NewTime>> {
  events.map(event => Event {
    task: visit.id(event.task),
    at: visit.time(event.at),
    note: event.note,
  })
}

// This and `restoring_walk` only call `walk`, and say what it does with each kind of visitor.
fn scrubbing_walk(history: History, edit visit: Scrubber<Text, Int>) -> Snapshot {
  proved require visit.ids.visited.is_empty() and visit.times.visited.is_empty()
  claim visit.ids.visited == history.map(event => event.task)
    and visit.ids.numbers == old visit.ids.numbers
  claim visit.times.visited == history.map(event => event.at)
    and visit.times.numbers == old visit.times.numbers
  claim result.size == history.size
  claim every i, event in result {
    event.note == history[i].note
      and event.task.number == (visit.ids.numbers.get(i) else i + 1)
      and event.at.number == (visit.times.numbers.get(i) else i + 1)
  }

  walk(history, edit visit)
}

fn restoring_walk(snapshot: Snapshot, edit visit: Restorer<Text, Int>) -> History {
  proved require visit.ids_done == 0 and visit.times_done == 0
  spec table = old visit.table
  claim succeeds == every i, event in snapshot {
    table.ids.numbers.get(i) == event.task.number and table.times.numbers.get(i) == event.at.number
  }

  claim if succeeds {
    visit.ids_done == snapshot.size
      and visit.times_done == snapshot.size
      and result.size == snapshot.size
  }

  claim if succeeds {
    every i, event in result {
      event.note == snapshot[i].note
        and table.ids.originals.get(i) == event.task
        and table.times.originals.get(i) == event.at
    }
  }

  walk(snapshot, edit visit)
}

// Scrubbing never refuses a history, leaves its notes alone, and numbers its fields as promised.
pub fn snapshot_of(history: History) -> Snapshot {
  claim succeeds and result.size == history.size
  claim succeeds and every i, event in history { result[i].note == event.note }
  claim succeeds
    and keeps_repeats(history.map(event => event.task), result.map(event => event.task.number))
  claim succeeds and counts_up(result.map(event => event.task.number))
  claim succeeds
    and keeps_order(history.map(event => event.at), result.map(event => event.at.number))
  claim succeeds and has_no_gaps(result.map(event => event.at.number))

  Scrubber.scrub(history, scrubbing_walk).snapshot
}

// The table gives back the history that was scrubbed.
pub fn scrub_then_restore(history: History) -> History {
  claim succeeds and result == history
  claim never panics

  scrubbed = Scrubber.scrub(history, scrubbing_walk)
  scrubbed.table.restore(scrubbed.snapshot, restoring_walk)
}

// Two histories have the same snapshot exactly when they differ only by a one-to-one renaming of
// tasks and a retiming that keeps order and ties.
pub proof fn same_snapshot_means_renamed_and_retimed(a: History, b: History) {
  claim (snapshot_of(a) == snapshot_of(b)) == differ_only_in_names_and_durations(a, b)

  x = snapshot_of(a)
  y = snapshot_of(b)
  if differ_only_in_names_and_durations(a, b) {
    repeats_fix_numbers(
      x.map(event => event.task.number),
      y.map(event => event.task.number),
      a.size,
    )
    order_fixes_ranks(x.map(event => event.at.number), y.map(event => event.at.number))
  }
}

spec fn differ_only_in_names_and_durations(a: History, b: History) -> Bool {
  a.size == b.size and every i in 0..a.size {
    a[i].note == b[i].note and every j in 0..a.size {
      (a[i].task == a[j].task) == (b[i].task == b[j].task)
        and (a[i].at < a[j].at) == (b[i].at < b[j].at)
        and (a[i].at == a[j].at) == (b[i].at == b[j].at)
    }
  }
}
