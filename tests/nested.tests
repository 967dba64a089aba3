// Checks every call against a slow, plain model, on a recursive value whose records refer to each
// other, and with keys that merge spellings. The model only compares two fields at a time.
import random
import scrub { IdPlaceholder, Scrubber, TimePlaceholder, Visitor, id, time }

// A job's last time is visited after its steps, so the walk's order isn't that of the fields'
// depth.
data Job<Id: Owned, Time: Owned> {
  name: Id,
  waits_for: List<Id> = [],
  started: Time,
  steps: List<Job<Id, Time>> = [],
  ended: Time? = none,
  note: Text = "",
}

fn walk<V: Visitor>(job: Job<V.Id, V.Time>, edit visit: V) -> Job<V.NewId, V.NewTime> {
  Job {
    name: visit.id(job.name),
    waits_for: job.waits_for.map(other => visit.id(other)),
    started: visit.time(job.started),
    steps: job.steps.map(step => walk(step, edit visit)),
    ended: job.ended.map(at => visit.time(at)),
    note: job.note,
  }
}

fn release(build: Text, upload: Text, upload_waits_for: Text, built: Int) -> Job<Text, Int> {
  Job {
    name: "release",
    started: 10,
    steps: [
      Job {
        name: "packaging",
        started: 10,
        steps: [Job { name: build, started: 20, ended: built }],
      },
      Job { name: upload, waits_for: [upload_waits_for], started: 50 },
    ],
    ended: 90,
  }
}

fn snapshot_of(job: Job<Text, Int>) -> Job<IdPlaceholder, TimePlaceholder> {
  Scrubber<Text, Int>.scrub(job, walk).snapshot
}

test "a reference and a time are compared across the levels of a tree" {
  right = snapshot_of(release("b", "u", upload_waits_for: "b", built: 30))
  expect right.steps[0].steps == [Job { name: id(3), started: time(2), ended: time(3) }]
  expect right.steps[1] == Job { name: id(4), waits_for: [id(3)], started: time(4) }
  expect snapshot_of(release("u", "b", upload_waits_for: "u", built: 49)) == right

  expect snapshot_of(release("b", "u", each("u", "packaging", "nobody"), built: 30)) != right
  expect snapshot_of(release("b", "u", "b", built: each(19, 20, 50, 51))) != right
}

// There are four identifiers and four times, each with three spellings. The times count down, so
// the user's order is the opposite of the type's own.
type Spelling = Int where 0 <= it < 12
type Spelled = Job<Spelling, Spelling>

fn is_same_id(a: Int, b: Int) -> Bool { (a - b) % 4 == 0 }
fn is_earlier(a: Int, b: Int) -> Bool { a / 3 > b / 3 }
fn is_tied(a: Int, b: Int) -> Bool { not is_earlier(a, b) and not is_earlier(b, a) }

fn all_ids<Id: Copy + Owned, Time: Owned>(job: Job<Id, Time>) -> List<Id> {
  [job.name] + job.waits_for + job.steps.flat_map(step => all_ids(step))
}

fn all_times<Id: Owned, Time: Copy + Owned>(job: Job<Id, Time>) -> List<Time> {
  var times = [job.started] + job.steps.flat_map(step => all_times(step))
  if job.ended is some(at) { times.push(at) }
  times
}

// The first spelling of each different field, in the order that they appear.
fn first_spellings(fields: [Spelling], is_same: fn(Int, Int) -> Bool) -> List<Spelling> {
  var firsts = List<Spelling>()
  for field in fields {
    if not firsts.any(first => is_same(first, field)) { firsts.push(field) }
  }

  firsts
}

fn model_id(name: Int, ids: [Spelling]) -> IdPlaceholder {
  id((ids.find_where(first => is_same_id(first, name)) else panic("it was listed")) + 1)
}

fn model_time(at: Int, times: [Spelling]) -> TimePlaceholder {
  time(times.count(other => is_earlier(other, at)) + 1)
}

fn model_snapshot(
  job: Spelled,
  ids: [Spelling],
  times: [Spelling],
) -> Job<IdPlaceholder, TimePlaceholder> {
  Job {
    name: model_id(job.name, ids),
    waits_for: job.waits_for.map(other => model_id(other, ids)),
    started: model_time(job.started, times),
    steps: job.steps.map(step => model_snapshot(step, ids, times)),
    ended: job.ended.map(at => model_time(at, times)),
    note: job.note,
  }
}

fn expect_to_match_model(job: Spelled) {
  scrubbed = Scrubber<Spelling, Spelling>.scrub_by(job, walk, name => name % 4, at => -(at / 3))
  ids = first_spellings(all_ids(job), is_same_id)
  times = first_spellings(all_times(job), is_tied)
  expect scrubbed.snapshot == model_snapshot(job, ids, times)
  expect scrubbed.table.restore(scrubbed.snapshot, walk) == job

  // These are compared as lists, since `==` would ignore a Map's order.
  expect scrubbed.table.identifiers().map((placeholder, name) => (placeholder, name))
    == ids.map(name => (model_id(name, ids), name))
  expect scrubbed.table.timestamps().map((placeholder, at) => (placeholder, at))
    == times.map(at => (model_time(at, times), at)).sorted()
}

test "any tree's snapshot, table and restored value match the model" (job: Spelled) {
  expect_to_match_model(job)
}

// Generated trees are small, and a sort may only keep ties in order on a short list.
test "a deep tree with hundreds of fields matches the model" (seed: u32) {
  var rng = random.new(seed)
  var job: Spelled = Job { name: 0, started: 0 }
  for _ in 0..100 {
    leaf: Spelled = Job { name: rng.below(12), waits_for: [rng.below(12)], started: rng.below(12) }
    job = Job {
      name: rng.below(12),
      started: rng.below(12),
      steps: [leaf, job],
      ended: rng.below(12),
    }
  }

  expect_to_match_model(job)
}
