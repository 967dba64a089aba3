// The laws for a recursive value whose records refer to each other, under the user's own keys.
part of proved

// A field that carries its own key stands for every key function at once, since any spelling may
// come with any key.
pub data Spelled<K: Owned> { key: K, spelling: Text }
pub type Name = Spelled<Text>
pub type Stamp = Spelled<Int>

// `waits_for` may name any job in the tree, or one that isn't in it.
pub data Job<Id: Owned, Time: Owned> {
  name: Id,
  waits_for: List<Id>,
  at: Time,
  note: Text,
  steps: List<Job<Id, Time>>,
}

pub type Plan = Job<Name, Stamp>
pub type PlanSnapshot = Job<IdPlaceholder, TimePlaceholder>

// Every identifier in the tree, whether it names a job or refers to one, in reading order.
spec fn ids_in<Id: Owned, Time: Owned>(job: Job<Id, Time>) -> [Id] {
  [job.name] + job.waits_for + job.steps.flat_map(step => ids_in(step))
}

spec fn times_in<Id: Owned, Time: Owned>(job: Job<Id, Time>) -> [Time] {
  [job.at] + job.steps.flat_map(step => times_in(step))
}

// Two trees are alike in everything but their identifiers and times.
spec fn same_ordinary_data<A: Owned, S: Owned, B: Owned, T: Owned>(
  a: Job<A, S>,
  b: Job<B, T>,
) -> Bool {
  a.note == b.note
    and a.waits_for.size == b.waits_for.size
    and a.steps.size == b.steps.size
    and every i in 0..a.steps.size { same_ordinary_data(a.steps[i], b.steps[i]) }
}

// The prover only knows a recursive function by its claims, so this walk takes just one kind of
// visitor, and says what it does to that.
fn scrub_job(job: Plan, edit visit: Scrubber<Name, Stamp>) -> PlanSnapshot {
  spec ids = old visit.ids
  spec times = old visit.times
  claim visit.ids.visited == ids.visited + ids_in(job) and visit.ids.numbers == ids.numbers
  claim visit.times.visited == times.visited + times_in(job)
    and visit.times.numbers == times.numbers
  claim same_ordinary_data(job, result)
  claim ids_in(result).size == ids_in(job).size and times_in(result).size == times_in(job).size
  claim every i, id in ids_in(result) {
    id.number == (ids.numbers.get(ids.visited.size + i) else ids.visited.size + i + 1)
  }

  claim every i, at in times_in(result) {
    at.number == (times.numbers.get(times.visited.size + i) else times.visited.size + i + 1)
  }

  name = visit.id(job.name)
  waits_for = job.waits_for.map(other => visit.id(other))
  at = visit.time(job.at)
  var steps = List<PlanSnapshot>()
  for done, step in job.steps {
    spec ids_so_far = [name] + waits_for + steps.flat_map(each => ids_in(each))
    spec times_so_far = [at] + steps.flat_map(each => times_in(each))

    invariant steps.size == done
      and every i in 0..done { same_ordinary_data(job.steps[i], steps[i]) }
    invariant visit.ids.visited
      == ids.visited + [job.name] + job.waits_for + job.steps[..done].flat_map(each => ids_in(each))

    // The visitor has seen the times of this job and of the steps that are done.
    invariant visit.times.visited
      == times.visited + [job.at] + job.steps[..done].flat_map(each => times_in(each))
    invariant visit.ids.visited.size == ids.visited.size + ids_so_far.size
    invariant visit.times.visited.size == times.visited.size + times_so_far.size

    // Each placeholder so far has the number at its field's position in the whole walk.
    invariant every i, id in ids_so_far {
      id.number == (ids.numbers.get(ids.visited.size + i) else ids.visited.size + i + 1)
    }

    // So does each time's.
    invariant every i, t in times_so_far {
      t.number == (times.numbers.get(times.visited.size + i) else times.visited.size + i + 1)
    }

    steps.push(scrub_job(step, edit visit))
  }

  Job { name, waits_for, at, note: job.note, steps }
}

// Scrubbing never refuses a plan, leaves its shape and notes alone, and numbers its fields by key.
pub fn snapshot_of_plan(plan: Plan) -> PlanSnapshot {
  claim succeeds and same_ordinary_data(plan, result)
  claim succeeds
    and keeps_repeats(ids_in(plan).map(name => name.key), ids_in(result).map(id => id.number))
  claim succeeds and counts_up(ids_in(result).map(id => id.number))
  claim succeeds
    and keeps_order(times_in(plan).map(at => at.key), times_in(result).map(at => at.number))
  claim succeeds and has_no_gaps(times_in(result).map(at => at.number))

  Scrubber.scrub_by(plan, scrub_job, name => name.key, at => at.key).snapshot
}

// Two plans have the same snapshot exactly when they differ only by a renaming that's one-to-one on
// keys, and a retiming that keeps the keys' order and ties.
pub proof fn same_plan_snapshot_means_renamed_and_retimed(a: Plan, b: Plan) {
  claim (snapshot_of_plan(a) == snapshot_of_plan(b)) == is_renamed_and_retimed(a, b)

  x = snapshot_of_plan(a)
  y = snapshot_of_plan(b)
  ordinary_data_carries_over(a, x, b, y)
  renaming_fixes_ids(ids_in(a), ids_in(x), ids_in(b), ids_in(y))
  retiming_fixes_times(times_in(a), times_in(x), times_in(b), times_in(y))
  if x == y { has_own_ordinary_data(x) }
  if is_renamed_and_retimed(a, b) { fields_fix_tree(x, y) }
}

spec fn is_renamed_and_retimed(a: Plan, b: Plan) -> Bool {
  same_ordinary_data(a, b)
    and is_renaming(ids_in(a), ids_in(b))
    and is_retiming(times_in(a), times_in(b))
}

spec fn is_renaming(a: [Name], b: [Name]) -> Bool {
  a.size == b.size and every i in 0..a.size {
    every j in 0..a.size { (a[i].key == a[j].key) == (b[i].key == b[j].key) }
  }
}

spec fn is_retiming(a: [Stamp], b: [Stamp]) -> Bool {
  a.size == b.size and every i in 0..a.size {
    every j in 0..a.size {
      (a[i].key < a[j].key) == (b[i].key < b[j].key)
        and (a[i].key == a[j].key) == (b[i].key == b[j].key)
    }
  }
}

// In the lemmas below, x is what a was scrubbed to, and y is what b was.

proof fn renaming_fixes_ids(a: [Name], x: [IdPlaceholder], b: [Name], y: [IdPlaceholder]) {
  m = x.map(id => id.number)
  n = y.map(id => id.number)

  require keeps_repeats(a.map(name => name.key), m), counts_up(m)
  require keeps_repeats(b.map(name => name.key), n), counts_up(n)

  claim (x == y) == is_renaming(a, b)

  if is_renaming(a, b) { repeats_fix_numbers(m, n, a.size) }
}

proof fn retiming_fixes_times(a: [Stamp], x: [TimePlaceholder], b: [Stamp], y: [TimePlaceholder]) {
  m = x.map(at => at.number)
  n = y.map(at => at.number)

  require keeps_order(a.map(at => at.key), m), has_no_gaps(m)
  require keeps_order(b.map(at => at.key), n), has_no_gaps(n)

  claim (x == y) == is_retiming(a, b)

  if is_retiming(a, b) { order_fixes_ranks(m, n) }
}

proof fn has_own_ordinary_data(x: PlanSnapshot) {
  claim same_ordinary_data(x, x)

  prove every step in x.steps { same_ordinary_data(step, step) } by { has_own_ordinary_data(step) }
}

proof fn ordinary_data_carries_over(a: Plan, x: PlanSnapshot, b: Plan, y: PlanSnapshot) {
  require same_ordinary_data(a, x), same_ordinary_data(b, y)
  claim same_ordinary_data(a, b) == same_ordinary_data(x, y)

  if a.steps.size == b.steps.size {
    prove every i in 0..a.steps.size {
      same_ordinary_data(a.steps[i], b.steps[i]) == same_ordinary_data(x.steps[i], y.steps[i])
    } by {
      ordinary_data_carries_over(a.steps[i], x.steps[i], b.steps[i], y.steps[i])
    }
  }
}

// A tree is nothing more than its ordinary data, its identifiers and its times.
proof fn fields_fix_tree<Id: Owned, Time: Owned>(a: Job<Id, Time>, b: Job<Id, Time>) {
  require same_ordinary_data(a, b)
  claim ids_in(a).size == ids_in(b).size and times_in(a).size == times_in(b).size
  claim if identical(ids_in(a), ids_in(b)) and identical(times_in(a), times_in(b)) {
    identical(a, b)
  }

  prove every i in 0..a.steps.size { are_fixed_by_fields(a.steps[i], b.steps[i]) } by {
    fields_fix_tree(a.steps[i], b.steps[i])
  }

  fields_fix_steps(a.steps, b.steps)
}

spec fn are_fixed_by_fields<Id: Owned, Time: Owned>(a: Job<Id, Time>, b: Job<Id, Time>) -> Bool {
  ids_in(a).size == ids_in(b).size
    and times_in(a).size == times_in(b).size
    and (identical(a, b)
      or not (identical(ids_in(a), ids_in(b)) and identical(times_in(a), times_in(b))))
}

proof fn fields_fix_steps<Id: Owned, Time: Owned>(a: [Job<Id, Time>], b: [Job<Id, Time>]) {
  require a.size == b.size, every i in 0..a.size { are_fixed_by_fields(a[i], b[i]) }
  decreases a.size
  claim a.flat_map(step => ids_in(step)).size == b.flat_map(step => ids_in(step)).size
  claim a.flat_map(step => times_in(step)).size == b.flat_map(step => times_in(step)).size
  claim if identical(a.flat_map(step => ids_in(step)), b.flat_map(step => ids_in(step)))
      and identical(a.flat_map(step => times_in(step)), b.flat_map(step => times_in(step))) {
    identical(a, b)
  }

  if a.size > 0 {
    n = a.size - 1
    fields_fix_steps(a[..n], b[..n])
  }
}

// The reverse of `scrub_job`.
fn restore_job(job: PlanSnapshot, edit visit: Restorer<Name, Stamp>) -> Plan fails WrongTable {
  spec table = old visit.table
  spec ids_before = old visit.ids_done
  spec times_before = old visit.times_done
  claim identical(visit.table, table)
  claim succeeds
    == (are_next_ids(ids_in(job), table.ids.numbers, ids_before)
      and are_next_times(times_in(job), table.times.numbers, times_before))
  claim if succeeds { same_ordinary_data(result, job) }
  claim if succeeds {
    visit.ids_done == ids_before + ids_in(job).size
      and visit.times_done == times_before + times_in(job).size
  }

  claim if succeeds {
    ids_in(result) == table.ids.originals[ids_before..visit.ids_done]
  }

  claim if succeeds {
    times_in(result) == table.times.originals[times_before..visit.times_done]
  }

  name = visit.id(job.name)
  waits_for = job.waits_for.map(other => visit.id(other))
  at = visit.time(job.at)
  var steps = List<Plan>()
  for done, step in job.steps {
    spec ids_so_far = [job.name] + job.waits_for + job.steps[..done].flat_map(each => ids_in(each))
    spec times_so_far = [job.at] + job.steps[..done].flat_map(each => times_in(each))

    invariant steps.size == done
      and every i in 0..done { same_ordinary_data(steps[i], job.steps[i]) }
    invariant visit.ids_done == ids_before + ids_so_far.size
      and visit.ids_done <= table.ids.originals.size
    invariant visit.times_done == times_before + times_so_far.size
      and visit.times_done <= table.times.originals.size
    invariant are_next_ids(ids_so_far, table.ids.numbers, ids_before)
    invariant are_next_times(times_so_far, table.times.numbers, times_before)

    // The identifiers so far are the next stretch of the table's originals.
    invariant [name] + waits_for + steps.flat_map(each => ids_in(each))
      == table.ids.originals[ids_before..visit.ids_done]

    // So are the times.
    invariant [at] + steps.flat_map(each => times_in(each))
      == table.times.originals[times_before..visit.times_done]

    steps.push(restore_job(step, edit visit))
  }

  Job { name, waits_for, at, note: job.note, steps }
}

spec fn are_next_ids(ids: [IdPlaceholder], numbers: [Int], done: Int) -> Bool {
  every i, id in ids { numbers.get(done + i) == id.number }
}

spec fn are_next_times(times: [TimePlaceholder], numbers: [Int], done: Int) -> Bool {
  every i, at in times { numbers.get(done + i) == at.number }
}

// The table gives back the plan that was scrubbed, with each field spelled as it was.
pub fn scrub_then_restore_plan(plan: Plan) -> Plan {
  claim succeeds and result == plan
  claim never panics except ["deep recursion"]

  scrubbed = Scrubber.scrub_by(plan, scrub_job, name => name.key, at => at.key)
  restored = scrubbed.table.restore(scrubbed.snapshot, restore_job)
  proof shares_ordinary_data(restored, plan, scrubbed.snapshot)
  proof fields_fix_tree(restored, plan)
  restored
}

proof fn shares_ordinary_data(a: Plan, b: Plan, x: PlanSnapshot) {
  require same_ordinary_data(a, x), same_ordinary_data(b, x)
  claim same_ordinary_data(a, b)
}
