// The laws for fields that the user lists, for a walk that relies on its placeholders.
part of proved

// This is as wary as a walk can be: it panics at any repeat or order that its fields don't have.
fn wary_walk(history: History, edit visit: Scrubber<Text, Int>) -> Snapshot {
  proved require visit.ids.visited.is_empty() and visit.times.visited.is_empty()

  snapshot = scrubbing_walk(history, edit visit)
  if not is_faithful(snapshot, history) { panic("the placeholders are misleading") }
  snapshot
}

fn is_faithful(snapshot: Snapshot, history: History) -> Bool {
  snapshot.size == history.size and every i in 0..history.size {
    every j in 0..history.size {
      (snapshot[i].task == snapshot[j].task) == (history[i].task == history[j].task)
        and (snapshot[i].at < snapshot[j].at) == (history[i].at < history[j].at)
    }
  }
}

fn fields_of(history: History) -> Fields<Text, Int> {
  Fields { ids: history.map(event => event.task), times: history.map(event => event.at) }
}

// With its fields listed it's never misled, and gets the snapshot that any other walk would.
pub fn wary_snapshot_of(history: History) -> Snapshot {
  claim succeeds and result == snapshot_of(history)
  claim never panics

  Scrubber.scrub(history, wary_walk, listed: fields_of(history)).snapshot
}

// Any other list is refused, so a mistake in one can't give a wrong snapshot or table.
pub fn scrub_listed_then_restore(history: History, listed: Fields<Text, Int>) -> History {
  claim succeeds == (listed == fields_of(history))
  claim if succeeds { result == history } else { fails :unsteady_walk }
  claim never panics

  scrubbed = Scrubber.scrub(history, scrubbing_walk, listed)
  scrubbed.table.restore(scrubbed.snapshot, restoring_walk)
}
