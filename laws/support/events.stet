// The list of events that the laws are stated for, and the usual walk over it.
part of proved

pub data Event<Id: Owned, Time: Owned> { task: Id, at: Time, note: Text }
pub type History = List<Event<Text, Int>>
pub type Snapshot = List<Event<IdPlaceholder, TimePlaceholder>>

fn walk<V: Visitor>(
  events: List<Event<V.Id, V.Time>>,
  edit visit: V,
) -> List<Event<V.NewId, V.NewTime>> {
  events.map(event => Event {
    task: visit.id(event.task),
    at: visit.time(event.at),
    note: event.note,
  })
}

// This and `restoring_walk` only call `walk`, and say what it does with each kind of visitor.
fn scrubbing_walk(history: History, edit visit: Scrubber<Text, Int>) -> Snapshot {
  proved require visit.ids.visited.is_empty() and visit.times.visited.is_empty()
  claim visit.ids.visited == history.map(event => event.task)
    and visit.ids.numbers == old visit.ids.numbers
  claim visit.times.visited == history.map(event => event.at)
    and visit.times.numbers == old visit.times.numbers
  claim result.size == history.size
  claim every i, event in result {
    event.note == history[i].note
      and event.task.number == (visit.ids.numbers.get(i) else i + 1)
      and event.at.number == (visit.times.numbers.get(i) else i + 1)
  }

  walk(history, edit visit)
}

fn restoring_walk(snapshot: Snapshot, edit visit: Restorer<Text, Int>) -> History {
  proved require visit.ids_done == 0 and visit.times_done == 0
  spec table = old visit.table
  claim succeeds == every i, event in snapshot {
    table.ids.numbers.get(i) == event.task.number and table.times.numbers.get(i) == event.at.number
  }

  claim if succeeds {
    visit.ids_done == snapshot.size
      and visit.times_done == snapshot.size
      and result.size == snapshot.size
  }

  claim if succeeds {
    every i, event in result {
      event.note == snapshot[i].note
        and table.ids.originals.get(i) == event.task
        and table.times.originals.get(i) == event.at
    }
  }

  walk(snapshot, edit visit)
}
