// A program that uses the package. It runs a small workflow whose identifiers and times are fresh
// on every run, and prints a snapshot of its history that's always the same.
import scrub { Scrubber, Visitor }
import uuid { Uuid }

// The type is generic in its volatile fields, so it can hold placeholders as well as real values.
data Event<Id: Owned, Time: Owned> { what: Text, task: Id, parent: Id?, at: Time }

// This one function lists the fields, replaces them and restores them.
fn walk<V: Visitor>(
  history: List<Event<V.Id, V.Time>>,
  edit visit: V,
) -> List<Event<V.NewId, V.NewTime>> {
  history.map(event => Event {
    what: event.what,
    task: visit.id(event.task),
    parent: event.parent.map(parent => visit.id(parent)),
    at: visit.time(event.at),
  })
}

fn run_workflow() -> List<Event<Uuid, Moment>> {
  order = uuid.v4(Random.bytes(16))
  payment = uuid.v4(Random.bytes(16))
  placed = Clock.now()
  charged = placed + Duration.from_ms(1 + Random.below(500))
  [
    Event { what: "order placed", task: order, parent: none, at: placed },
    Event { what: "order shipped", task: order, parent: none, at: charged + 2h },
    Event { what: "payment started", task: payment, parent: order, at: placed },
    Event { what: "card charged", task: payment, parent: order, at: charged },
  ]
}

fn main() {
  history = run_workflow()
  scrubbed = Scrubber<Uuid, Moment>.scrub(history, walk)
  for event in scrubbed.snapshot { Console.print("{event}") }

  rerun = Scrubber<Uuid, Moment>.scrub(run_workflow(), walk)
  Console.print("Another run matches: {rerun.snapshot == scrubbed.snapshot}")

  var faulty = run_workflow()
  faulty[3].parent = faulty[3].task
  wrong = Scrubber<Uuid, Moment>.scrub(faulty, walk)
  Console.print("A run with a wrong parent matches: {wrong.snapshot == scrubbed.snapshot}")

  restored = scrubbed.table.restore(scrubbed.snapshot, walk)
  Console.print("The table restores the history: {restored == history}")
}
