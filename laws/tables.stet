// The laws for what a table shows, and for which snapshots it accepts.
part of proved

// `identifiers()` has the snapshot's placeholders and no others, from <id 1> up. Each stands for an
// identifier with its fields' key, spelled as the first of them was.
pub fn snapshot_and_identifiers(plan: Plan) -> (PlanSnapshot, Map<IdPlaceholder, Name>) {
  spec ids = ids_in(result.0)
  claim succeeds and every id, _ in result.1 { ids.has(id) }
  claim succeeds and every i, entry in result.1.entry_list() { entry.key.number == i + 1 }
  claim succeeds and every i, id in ids { result.1.get(id)?.key == ids_in(plan)[i].key }
  claim succeeds and every i, id in ids { ids[..i].has(id) or result.1.get(id) == ids_in(plan)[i] }
  claim never panics except ["deep recursion"]

  scrubbed = Scrubber.scrub_by(plan, scrub_job, name => name.key, at => at.key)
  legend = scrubbed.table.identifiers()

  // This saves the prover a long search.
  proof first_spelling_has_the_key(ids_in(plan), ids_in(scrubbed.snapshot), legend)
  (scrubbed.snapshot, legend)
}

// The same goes for `timestamps()`.
pub fn snapshot_and_timestamps(plan: Plan) -> (PlanSnapshot, Map<TimePlaceholder, Stamp>) {
  spec times = times_in(result.0)
  claim succeeds and every at, _ in result.1 { times.has(at) }
  claim succeeds and every i, entry in result.1.entry_list() { entry.key.number == i + 1 }
  claim succeeds and every i, at in times { result.1.get(at)?.key == times_in(plan)[i].key }
  claim succeeds
    and every i, at in times { times[..i].has(at) or result.1.get(at) == times_in(plan)[i] }
  claim never panics except ["deep recursion"]

  scrubbed = Scrubber.scrub_by(plan, scrub_job, name => name.key, at => at.key)
  (scrubbed.snapshot, scrubbed.table.timestamps())
}

// A table accepts any snapshot with its own placeholders in the same order, and no other. It keeps
// that snapshot's ordinary data, and fills in its own fields.
pub fn restore_with_table_of(plan: Plan, other: PlanSnapshot) -> Plan {
  spec own = snapshot_of_plan(plan)
  claim succeeds == (ids_in(other) == ids_in(own) and times_in(other) == times_in(own))
  claim succeeds or fails WrongTable
  claim if succeeds { same_ordinary_data(result, other) }
  claim if succeeds {
    ids_in(result) == ids_in(plan) and times_in(result) == times_in(plan)
  }

  claim never panics except ["deep recursion"]

  table = Scrubber.scrub_by(plan, scrub_job, name => name.key, at => at.key).table
  table.restore(other, restore_job)
}
