// The walks that scrub and restore a tree of jobs.
part of proved

// The prover only knows a recursive function by its claims, so this walk takes just one kind of
// visitor, and says what it does to that.
fn scrub_job(job: Plan, edit visit: Scrubber<Name, Stamp>) -> PlanSnapshot {
  spec ids = old visit.ids
  spec times = old visit.times
  claim visit.ids.visited == ids.visited + ids_in(job) and visit.ids.numbers == ids.numbers
  claim visit.times.visited == times.visited + times_in(job)
    and visit.times.numbers == times.numbers
  claim same_ordinary_data(job, result)
  claim ids_in(result).size == ids_in(job).size and times_in(result).size == times_in(job).size
  claim every i, id in ids_in(result) {
    id.number == (ids.numbers.get(ids.visited.size + i) else ids.visited.size + i + 1)
  }

  claim every i, at in times_in(result) {
    at.number == (times.numbers.get(times.visited.size + i) else times.visited.size + i + 1)
  }

  name = visit.id(job.name)
  waits_for = job.waits_for.map(other => visit.id(other))
  at = visit.time(job.at)
  var steps = List<PlanSnapshot>()
  for done, step in job.steps {
    spec ids_so_far = [name] + waits_for + steps.flat_map(each => ids_in(each))
    spec times_so_far = [at] + steps.flat_map(each => times_in(each))

    invariant steps.size == done
      and every i in 0..done { same_ordinary_data(job.steps[i], steps[i]) }
    invariant visit.ids.visited
      == ids.visited + [job.name] + job.waits_for + job.steps[..done].flat_map(each => ids_in(each))

    // The visitor has seen the times of this job and of the steps that are done.
    invariant visit.times.visited
      == times.visited + [job.at] + job.steps[..done].flat_map(each => times_in(each))
    invariant visit.ids.visited.size == ids.visited.size + ids_so_far.size
    invariant visit.times.visited.size == times.visited.size + times_so_far.size

    // Each placeholder so far has the number at its field's position in the whole walk.
    invariant every i, id in ids_so_far {
      id.number == (ids.numbers.get(ids.visited.size + i) else ids.visited.size + i + 1)
    }

    // So does each time's.
    invariant every i, t in times_so_far {
      t.number == (times.numbers.get(times.visited.size + i) else times.visited.size + i + 1)
    }

    steps.push(scrub_job(step, edit visit))
  }

  Job { name, waits_for, at, note: job.note, steps }
}

// The reverse of `scrub_job`.
fn restore_job(job: PlanSnapshot, edit visit: Restorer<Name, Stamp>) -> Plan fails WrongTable {
  spec table = old visit.table
  spec ids_before = old visit.ids_done
  spec times_before = old visit.times_done
  claim identical(visit.table, table)
  claim succeeds
    == (are_next_ids(ids_in(job), table.ids.numbers, ids_before)
      and are_next_times(times_in(job), table.times.numbers, times_before))
  claim if succeeds { same_ordinary_data(result, job) }
  claim if succeeds {
    visit.ids_done == ids_before + ids_in(job).size
      and visit.times_done == times_before + times_in(job).size
  }

  claim if succeeds {
    ids_in(result) == table.ids.originals[ids_before..visit.ids_done]
  }

  claim if succeeds {
    times_in(result) == table.times.originals[times_before..visit.times_done]
  }

  name = visit.id(job.name)
  waits_for = job.waits_for.map(other => visit.id(other))
  at = visit.time(job.at)
  var steps = List<Plan>()
  for done, step in job.steps {
    spec ids_so_far = [job.name] + job.waits_for + job.steps[..done].flat_map(each => ids_in(each))
    spec times_so_far = [job.at] + job.steps[..done].flat_map(each => times_in(each))

    invariant steps.size == done
      and every i in 0..done { same_ordinary_data(steps[i], job.steps[i]) }
    invariant visit.ids_done == ids_before + ids_so_far.size
      and visit.ids_done <= table.ids.originals.size
    invariant visit.times_done == times_before + times_so_far.size
      and visit.times_done <= table.times.originals.size
    invariant are_next_ids(ids_so_far, table.ids.numbers, ids_before)
    invariant are_next_times(times_so_far, table.times.numbers, times_before)

    // The identifiers so far are the next stretch of the table's originals.
    invariant [name] + waits_for + steps.flat_map(each => ids_in(each))
      == table.ids.originals[ids_before..visit.ids_done]

    // So are the times.
    invariant [at] + steps.flat_map(each => times_in(each))
      == table.times.originals[times_before..visit.times_done]

    steps.push(restore_job(step, edit visit))
  }

  Job { name, waits_for, at, note: job.note, steps }
}

spec fn are_next_ids(ids: [IdPlaceholder], numbers: [Int], done: Int) -> Bool {
  every i, id in ids { numbers.get(done + i) == id.number }
}

spec fn are_next_times(times: [TimePlaceholder], numbers: [Int], done: Int) -> Bool {
  every i, at in times { numbers.get(done + i) == at.number }
}
