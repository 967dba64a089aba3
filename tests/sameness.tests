// Checks the package's main promise against a slow, plain reading of the spec, which searches for
// the renaming and the retiming and numbers nothing.
import scrub { IdPlaceholder, Scrubber, TimePlaceholder }
import ./history { Event, walk }

type Events = List<Event<Int, Int>>

fn snapshot_of(events: Events) -> List<Event<IdPlaceholder, TimePlaceholder>> {
  Scrubber<Int, Int>.scrub(events, walk).snapshot
}

fn differ_only_in_names_and_durations(left: Events, right: Events) -> Bool {
  if left.size != right.size { return false }

  var renaming = List<(Int, Int)>(), retiming = List<(Int, Int)>()
  for at, event in left {
    match (event, right[at]) {
      (:started(a, s), :started(b, t)) => {
        renaming.push((a, b))
        retiming.push((s, t))
      }
      (:spawned(a, c), :spawned(b, d)) => renaming.extend([(a, b), (c, d)])
      (:woke(s), :woke(t)) => retiming.push((s, t))
      (:noted(x), :noted(y)) if x == y => {}
      else => return false
    }
  }

  is_one_to_one = renaming.all(p => renaming.all(q => (p.0 == q.0) == (p.1 == q.1)))
  keeps_order = retiming.all(p => retiming.all(q => (p.0 < q.0) == (p.1 < q.1)))
  keeps_ties = retiming.all(p => retiming.all(q => (p.0 == q.0) == (p.1 == q.1)))
  is_one_to_one and keeps_order and keeps_ties
}

// Every history of up to two events over three identifiers and three times, and every history of
// three starts.
fn small_histories() -> List<Events> {
  var starts = Events(), others: Events = [:noted("<id 1>"), :noted("<time 1>")]
  for a in 1..=3 {
    others.push(:woke(a))
    for b in 1..=3 {
      starts.push(:started(a, b))
      others.push(:spawned(a, b))
    }
  }

  var histories: List<Events> = [[]]
  for first in starts + others {
    histories.push([first])
    for second in starts + others { histories.push([first, second]) }
  }

  for first in starts {
    for second in starts {
      for third in starts { histories.push([first, second, third]) }
    }
  }

  histories
}

test "small histories share a snapshot exactly when they differ only in names and durations" {
  histories = small_histories()
  snapshots = histories.map(snapshot_of)
  for i, left in histories {
    for j in 0..i {
      expect (snapshots[i] == snapshots[j])
        == differ_only_in_names_and_durations(left, histories[j])
    }
  }
}

type Small = Int where 0 <= it <= 5

// The tables are arbitrary, so some merge identifiers or reorder times, and some don't.
test "a longer history's snapshot survives only the harmless changes" (
  events: List<Event<Small, Small>>,
  new_names: [u8; 6],
  new_times: [u8; 6],
  keeps_names: Bool,
  sorts_times: Bool,
) {
  names: List<Int> = if keeps_names { [0, 1, 2, 3, 4, 5] } else { new_names.map(Int) }
  times = if sorts_times { new_times.map(Int).sorted() } else { new_times.map(Int) }
  before = changed(events, [0, 1, 2, 3, 4, 5], [0, 1, 2, 3, 4, 5])
  after = changed(events, names, times)
  expect (snapshot_of(before) == snapshot_of(after))
    == differ_only_in_names_and_durations(before, after)
}

fn changed(events: List<Event<Small, Small>>, names: [Int], times: [Int]) -> Events {
  events.map(event => match event {
    :started(task, at) => :started(names[task], times[at])
    :spawned(parent, child) => :spawned(names[parent], names[child])
    :woke(at) => :woke(times[at])
    :noted(note) => :noted(note)
  })
}
