// The laws for when a scrub is refused.
part of proved

// This is as unsteady as a walk can be: it visits any one tree on its first run, and any other on
// its second. Only the second run gives the same identifier the same placeholder twice.
fn unsteady_walk(runs: (Plan, Plan), edit visit: Scrubber<Name, Stamp>) -> PlanSnapshot {
  probe = Name { key: "probe", spelling: "" }
  if visit.id(probe) == visit.id(probe) {
    scrub_job(runs.1, edit visit)
  } else {
    scrub_job(runs.0, edit visit)
  }
}

// It's refused exactly when its two runs' keys differ, in number, contents or order.
pub fn snapshot_of_unsteady(first: Plan, second: Plan) -> PlanSnapshot {
  spec id_keys = ids_in(second).map(name => name.key)
  spec time_keys = times_in(second).map(at => at.key)
  claim succeeds
    == (ids_in(first).map(name => name.key) == id_keys
      and times_in(first).map(at => at.key) == time_keys)
  claim succeeds or fails :unsteady_walk
  claim never panics except ["deep recursion"]

  // So however it strays, no snapshot shows a repeat or an order that its own fields don't have.
  claim if succeeds { keeps_repeats(id_keys, ids_in(result).map(id => id.number)) }
  claim if succeeds {
    keeps_order(time_keys, times_in(result).map(at => at.number))
  }

  Scrubber.scrub_by((first, second), unsteady_walk, name => name.key, at => at.key).snapshot
}

fn walk_floats(times: List<F64>, edit visit: Scrubber<Text, F64>) -> List<TimePlaceholder> {
  proved require visit.times.visited.is_empty()
  claim identical(visit.ids, old visit.ids)
  claim identical(visit.times.visited, times) and visit.times.numbers == old visit.times.numbers
  claim result.size == times.size
  claim every i, at in result { at.number == (visit.times.numbers.get(i) else i + 1) }

  times.map(at => visit.time(at))
}

// Float times are refused exactly when one is a NaN. Any others are ranked, even infinite ones.
pub fn ranks_of_floats(times: List<F64>) -> List<TimePlaceholder> {
  claim if times.find_where(at => at.is_nan()) is some(i) {
    fails :unordered_time(field) and field == i + 1
  } else {
    succeeds
  }

  claim if succeeds { keeps_order(times, result.map(at => at.number)) }
  claim never panics

  Scrubber.scrub(times, walk_floats).snapshot
}
