// The tree of jobs that the laws are stated for, and the terms that describe one.
part of proved

// A field that carries its own key stands for every key function at once, since any spelling may
// come with any key.
pub data Spelled<K: Owned> { key: K, spelling: Text }
pub type Name = Spelled<Text>
pub type Stamp = Spelled<Int>

// `waits_for` may name any job in the tree, or one that isn't in it.
pub data Job<Id: Owned, Time: Owned> {
  name: Id,
  waits_for: List<Id>,
  at: Time,
  note: Text,
  steps: List<Job<Id, Time>>,
}

pub type Plan = Job<Name, Stamp>
pub type PlanSnapshot = Job<IdPlaceholder, TimePlaceholder>

// Every identifier in the tree, whether it names a job or refers to one, in reading order.
spec fn ids_in<Id: Owned, Time: Owned>(job: Job<Id, Time>) -> [Id] {
  [job.name] + job.waits_for + job.steps.flat_map(step => ids_in(step))
}

spec fn times_in<Id: Owned, Time: Owned>(job: Job<Id, Time>) -> [Time] {
  [job.at] + job.steps.flat_map(step => times_in(step))
}

// Two trees are alike in everything but their identifiers and times.
spec fn same_ordinary_data<A: Owned, S: Owned, B: Owned, T: Owned>(
  a: Job<A, S>,
  b: Job<B, T>,
) -> Bool {
  a.note == b.note
    and a.waits_for.size == b.waits_for.size
    and a.steps.size == b.steps.size
    and every i in 0..a.steps.size { same_ordinary_data(a.steps[i], b.steps[i]) }
}
