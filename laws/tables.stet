// The laws for what a table shows.
part of proved

// `identifiers()` has the snapshot's placeholders and no others, from <id 1> up. Each stands for an
// identifier with its fields' key, spelled as the first of them was.
pub fn snapshot_and_identifiers(plan: Plan) -> (PlanSnapshot, Map<IdPlaceholder, Name>) {
  spec ids = ids_in(result.0)
  claim succeeds and every id, _ in result.1 { ids.has(id) }
  claim succeeds and every i, entry in result.1.entry_list() { entry.key.number == i + 1 }
  claim succeeds and every i, id in ids { result.1.get(id)?.key == ids_in(plan)[i].key }
  claim succeeds and every i, id in ids { ids[..i].has(id) or result.1.get(id) == ids_in(plan)[i] }

  scrubbed = Scrubber.scrub_by(plan, scrub_job, name => name.key, at => at.key)
  (scrubbed.snapshot, scrubbed.table.identifiers())
}

// The same goes for `timestamps()`.
pub fn snapshot_and_timestamps(plan: Plan) -> (PlanSnapshot, Map<TimePlaceholder, Stamp>) {
  spec times = times_in(result.0)
  claim succeeds and every at, _ in result.1 { times.has(at) }
  claim succeeds and every i, entry in result.1.entry_list() { entry.key.number == i + 1 }
  claim succeeds and every i, at in times { result.1.get(at)?.key == times_in(plan)[i].key }
  claim succeeds
    and every i, at in times { times[..i].has(at) or result.1.get(at) == times_in(plan)[i] }

  scrubbed = Scrubber.scrub_by(plan, scrub_job, name => name.key, at => at.key)
  (scrubbed.snapshot, scrubbed.table.timestamps())
}
