// The laws for a walk that relies on its placeholders, as it does if its result's type has a rule.
part of proved

// This is as wary as a walk can be: it panics at any repeat or order that its fields don't have.
fn wary_walk(history: History, edit visit: Scrubber<Text, Int>) -> Snapshot {
  snapshot = scrubbing_walk(history, edit visit)
  if not is_faithful(snapshot, history) { panic("the placeholders are misleading") }
  snapshot
}

fn is_faithful(snapshot: Snapshot, history: History) -> Bool {
  snapshot.size == history.size and every i in 0..history.size {
    every j in 0..history.size {
      (snapshot[i].task == snapshot[j].task) == (history[i].task == history[j].task)
        and (snapshot[i].at < snapshot[j].at) == (history[i].at < history[j].at)
    }
  }
}

// It's never misled, and gets the snapshot that any other walk would.
pub fn wary_snapshot_of(history: History) -> Snapshot {
  claim succeeds and result == snapshot_of(history)
  claim never panics

  Scrubber.scrub(history, wary_walk).snapshot
}
