// The laws for a list of events, which is in support/events.stet with its walk.
part of proved

// Scrubbing never refuses a history, leaves its notes alone, and numbers its fields as promised.
pub fn snapshot_of(history: History) -> Snapshot {
  claim succeeds and result.size == history.size
  claim succeeds and every i, event in history { result[i].note == event.note }
  claim succeeds
    and keeps_repeats(history.map(event => event.task), result.map(event => event.task.number))
  claim succeeds and counts_up(result.map(event => event.task.number))
  claim succeeds
    and keeps_order(history.map(event => event.at), result.map(event => event.at.number))
  claim succeeds and has_no_gaps(result.map(event => event.at.number))

  Scrubber.scrub(history, scrubbing_walk).snapshot
}

// The table gives back the history that was scrubbed.
pub fn scrub_then_restore(history: History) -> History {
  claim succeeds and result == history
  claim never panics

  scrubbed = Scrubber.scrub(history, scrubbing_walk)
  scrubbed.table.restore(scrubbed.snapshot, restoring_walk)
}

// Two histories have the same snapshot exactly when they differ only by a one-to-one renaming of
// tasks and a retiming that keeps order and ties.
pub proof fn same_snapshot_means_renamed_and_retimed(a: History, b: History) {
  claim (snapshot_of(a) == snapshot_of(b)) == differ_only_in_names_and_durations(a, b)

  x = snapshot_of(a)
  y = snapshot_of(b)
  if differ_only_in_names_and_durations(a, b) {
    repeats_fix_numbers(
      x.map(event => event.task.number),
      y.map(event => event.task.number),
      a.size,
    )
    order_fixes_ranks(x.map(event => event.at.number), y.map(event => event.at.number))
  }
}

spec fn differ_only_in_names_and_durations(a: History, b: History) -> Bool {
  a.size == b.size and every i in 0..a.size {
    a[i].note == b[i].note and every j in 0..a.size {
      (a[i].task == a[j].task) == (b[i].task == b[j].task)
        and (a[i].at < a[j].at) == (b[i].at < b[j].at)
        and (a[i].at == a[j].at) == (b[i].at == b[j].at)
    }
  }
}
