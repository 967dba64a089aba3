// Checks that each call costs about as much as sorting the times and looking up the identifiers. It
// times that bare work as well, so the limit holds on a slow machine too.
import random
import scrub { Scrubber, Visitor }

data Event<Id: Owned, Time: Owned> { task: Id, at: Time }

fn walk<V: Visitor>(
  events: List<Event<V.Id, V.Time>>,
  edit visit: V,
) -> List<Event<V.NewId, V.NewTime>> {
  events.map(event => Event { task: visit.id(event.task), at: visit.time(event.at) })
}

const count = 100_000

// The calls take up to about 1.5 times as long as the bare work. The rest is room for noise.
const max_ratio = 8

// Other programs can only slow a run down, so the fastest is nearest to the real cost.
fn fastest_of_five<E>(work: fn() -> Int fails E) -> Duration fails E {
  var fastest = 24h
  for _ in 0..5 {
    start = Clock.monotonic()
    if work() == 0 { panic("the work had no result") }
    fastest = min(fastest, Clock.monotonic() - start)
  }

  fastest
}

fn sort_and_look_up(events: List<Event<Text, Int>>) -> Int {
  var uses = Map<Text, Int>()
  for event in events { uses.increment(event.task) }
  uses.size + events.sorted_indexes((a, b) => a.at < b.at)[0]
}

fn events_for(numbers: [Int]) -> List<Event<Text, Int>> {
  numbers.map(n => Event { task: "task-{n}", at: n })
}

// The bare work is always that for shuffled, different fields. On sorted or equal ones it's nearly
// free, while a scrub still has to copy each field.
fn check(shape: Str, events: List<Event<Text, Int>>, shuffled: List<Event<Text, Int>>) {
  scrubbed = Scrubber<Text, Int>.scrub(events, walk)
  table = scrubbed.table
  bare = fastest_of_five(() => sort_and_look_up(shuffled))
  costs = [
    ("scrub", fastest_of_five(() => Scrubber<Text, Int>.scrub(events, walk).snapshot.size)),
    ("restore", fastest_of_five(() => table.restore(scrubbed.snapshot, walk).size)),
    ("identifiers", fastest_of_five(() => table.identifiers().size)),
    ("timestamps", fastest_of_five(() => table.timestamps().size)),
  ]

  for (call, cost) in costs {
    Console.print("{shape}: {call} took {cost}, and the bare work {bare}")
    if cost > bare * max_ratio { panic("that's over {max_ratio} times as long") }
  }
}

fn main() {
  var numbers = List.filled_by(count, i => i), rng = random.new(1)
  rng.shuffle(edit numbers)
  shuffled = events_for(numbers)
  check("all different", shuffled, shuffled)
  check("many repeats", events_for(numbers.map(n => n % 100)), shuffled)
  check("all the same", events_for(List.filled(count, 7)), shuffled)
  check("in order", events_for(numbers.sorted()), shuffled)
  check("in reverse", events_for(numbers.sorted().reversed()), shuffled)
}
