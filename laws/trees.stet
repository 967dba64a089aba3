// The laws for a recursive value whose records refer to each other, under the user's own keys. The
// tree is in support/jobs.stet.
part of proved

// Scrubbing never refuses a plan, leaves its shape and notes alone, and numbers its fields by key.
pub fn snapshot_of_plan(plan: Plan) -> PlanSnapshot {
  claim succeeds and same_ordinary_data(plan, result)
  claim succeeds
    and keeps_repeats(ids_in(plan).map(name => name.key), ids_in(result).map(id => id.number))
  claim succeeds and counts_up(ids_in(result).map(id => id.number))
  claim succeeds
    and keeps_order(times_in(plan).map(at => at.key), times_in(result).map(at => at.number))
  claim succeeds and has_no_gaps(times_in(result).map(at => at.number))

  Scrubber.scrub_by(plan, scrub_job, name => name.key, at => at.key).snapshot
}

// The table gives back the plan that was scrubbed, with each field spelled as it was.
pub fn scrub_then_restore_plan(plan: Plan) -> Plan {
  claim succeeds and result == plan
  claim never panics except ["deep recursion"]

  scrubbed = Scrubber.scrub_by(plan, scrub_job, name => name.key, at => at.key)
  restored = scrubbed.table.restore(scrubbed.snapshot, restore_job)
  proof shares_ordinary_data(restored, plan, scrubbed.snapshot)
  proof fields_fix_tree(restored, plan)
  restored
}

// Two plans have the same snapshot exactly when they differ only by a renaming that's one-to-one on
// keys, and a retiming that keeps the keys' order and ties.
pub proof fn same_plan_snapshot_means_renamed_and_retimed(a: Plan, b: Plan) {
  claim (snapshot_of_plan(a) == snapshot_of_plan(b)) == is_renamed_and_retimed(a, b)

  x = snapshot_of_plan(a)
  y = snapshot_of_plan(b)
  ordinary_data_carries_over(a, x, b, y)
  renaming_fixes_ids(ids_in(a), ids_in(x), ids_in(b), ids_in(y))
  retiming_fixes_times(times_in(a), times_in(x), times_in(b), times_in(y))
  if x == y { has_own_ordinary_data(x) }
  if is_renamed_and_retimed(a, b) { fields_fix_tree(x, y) }
}

spec fn is_renamed_and_retimed(a: Plan, b: Plan) -> Bool {
  same_ordinary_data(a, b)
    and is_renaming(ids_in(a), ids_in(b))
    and is_retiming(times_in(a), times_in(b))
}

spec fn is_renaming(a: [Name], b: [Name]) -> Bool {
  a.size == b.size and every i in 0..a.size {
    every j in 0..a.size { (a[i].key == a[j].key) == (b[i].key == b[j].key) }
  }
}

spec fn is_retiming(a: [Stamp], b: [Stamp]) -> Bool {
  a.size == b.size and every i in 0..a.size {
    every j in 0..a.size {
      (a[i].key < a[j].key) == (b[i].key < b[j].key)
        and (a[i].key == a[j].key) == (b[i].key == b[j].key)
    }
  }
}
