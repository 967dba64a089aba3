// The laws for a recursive value whose records refer to each other, under the user's own keys.
part of proved

// A field that carries its own key stands for every key function at once, since any spelling may
// come with any key.
pub data Spelled<K: Owned> { key: K, spelling: Text }
pub type Name = Spelled<Text>
pub type Stamp = Spelled<Int>

// `waits_for` may name any job in the tree, or one that isn't in it.
pub data Job<Id: Owned, Time: Owned> {
  name: Id,
  waits_for: List<Id>,
  at: Time,
  note: Text,
  steps: List<Job<Id, Time>>,
}

pub type Plan = Job<Name, Stamp>
pub type PlanSnapshot = Job<IdPlaceholder, TimePlaceholder>

// Every identifier in the tree, whether it names a job or refers to one, in reading order.
spec fn ids_in<Id: Owned, Time: Owned>(job: Job<Id, Time>) -> [Id] {
  [job.name] + job.waits_for + job.steps.flat_map(step => ids_in(step))
}

spec fn times_in<Id: Owned, Time: Owned>(job: Job<Id, Time>) -> [Time] {
  [job.at] + job.steps.flat_map(step => times_in(step))
}

// Two trees are alike in everything but their identifiers and times.
spec fn same_ordinary_data<A: Owned, S: Owned, B: Owned, T: Owned>(
  a: Job<A, S>,
  b: Job<B, T>,
) -> Bool {
  a.note == b.note
    and a.waits_for.size == b.waits_for.size
    and a.steps.size == b.steps.size
    and every i in 0..a.steps.size { same_ordinary_data(a.steps[i], b.steps[i]) }
}

// The prover only knows a recursive function by its claims, so this walk takes just one kind of
// visitor, and says what it does to that.
fn scrub_job(job: Plan, edit visit: Scrubber<Name, Stamp>) -> PlanSnapshot {
  spec ids = old visit.ids
  spec times = old visit.times
  claim visit.ids.visited == ids.visited + ids_in(job) and visit.ids.numbers == ids.numbers
  claim visit.times.visited == times.visited + times_in(job)
    and visit.times.numbers == times.numbers
  claim same_ordinary_data(job, result)
  claim ids_in(result).size == ids_in(job).size and times_in(result).size == times_in(job).size
  claim every i, id in ids_in(result) {
    id.number == (ids.numbers.get(ids.visited.size + i) else ids.visited.size + i + 1)
  }

  claim every i, at in times_in(result) {
    at.number == (times.numbers.get(times.visited.size + i) else times.visited.size + i + 1)
  }

  name = visit.id(job.name)
  waits_for = job.waits_for.map(other => visit.id(other))
  at = visit.time(job.at)
  var steps = List<PlanSnapshot>()
  for done, step in job.steps {
    spec ids_so_far = [name] + waits_for + steps.flat_map(each => ids_in(each))
    spec times_so_far = [at] + steps.flat_map(each => times_in(each))

    invariant steps.size == done
      and every i in 0..done { same_ordinary_data(job.steps[i], steps[i]) }
    invariant visit.ids.numbers == ids.numbers and visit.times.numbers == times.numbers
    invariant visit.ids.visited
      == ids.visited + [job.name] + job.waits_for + job.steps[..done].flat_map(each => ids_in(each))
    invariant visit.times.visited
      == times.visited + [job.at] + job.steps[..done].flat_map(each => times_in(each))
    invariant visit.ids.visited.size == ids.visited.size + ids_so_far.size
    invariant visit.times.visited.size == times.visited.size + times_so_far.size
    invariant every i, id in ids_so_far {
      id.number == (ids.numbers.get(ids.visited.size + i) else ids.visited.size + i + 1)
    }

    invariant every i, t in times_so_far {
      t.number == (times.numbers.get(times.visited.size + i) else times.visited.size + i + 1)
    }

    steps.push(scrub_job(step, edit visit))
  }

  Job { name, waits_for, at, note: job.note, steps }
}

// Scrubbing never refuses a plan, leaves its shape and notes alone, and numbers its fields by key.
pub fn snapshot_of_plan(plan: Plan) -> PlanSnapshot {
  claim succeeds and same_ordinary_data(plan, result)
  claim succeeds
    and keeps_repeats(ids_in(plan).map(name => name.key), ids_in(result).map(id => id.number))
  claim succeeds and counts_up(ids_in(result).map(id => id.number))
  claim succeeds
    and keeps_order(times_in(plan).map(at => at.key), times_in(result).map(at => at.number))
  claim succeeds and has_no_gaps(times_in(result).map(at => at.number))

  Scrubber.scrub_by(plan, scrub_job, name => name.key, at => at.key).snapshot
}
