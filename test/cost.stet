// Checks that each call costs about as much as sorting the times and looking up the identifiers. It
// times that bare work as well, so the limit holds on a slow machine too.
import random
import scrub { Scrubber }
import ./events { Event, walk }
import ./timing { fastest_of }

const count = 100_000
const runs = 5

// The calls take up to about 1.5 times as long as the bare work. The rest is room for noise.
const max_ratio = 8

fn sort_and_look_up(events: List<Event<Text, Int>>) -> Int {
  var uses = Map<Text, Int>()
  for event in events { uses.increment(event.task) }
  uses.size + events.sorted_indexes((a, b) => a.at < b.at)[0]
}

fn events_for(numbers: [Int]) -> List<Event<Text, Int>> {
  numbers.map(n => Event { task: "task-{n}", at: n })
}

// The bare work is always that for shuffled, different fields. On sorted or equal ones it's nearly
// free, while a scrub still has to copy each field.
fn check(shape: Str, events: List<Event<Text, Int>>, shuffled: List<Event<Text, Int>>) {
  scrubbed = Scrubber<Text, Int>.scrub(events, walk)
  table = scrubbed.table
  bare = fastest_of(runs, () => sort_and_look_up(shuffled))
  costs = [
    ("scrub", fastest_of(runs, () => Scrubber<Text, Int>.scrub(events, walk).snapshot.size)),
    ("restore", fastest_of(runs, () => table.restore(scrubbed.snapshot, walk).size)),
    ("identifiers", fastest_of(runs, () => table.identifiers().size)),
    ("timestamps", fastest_of(runs, () => table.timestamps().size)),
  ]

  for (call, cost) in costs {
    Console.print("{shape}: {call} took {cost}, and the bare work {bare}")
    if cost > bare * max_ratio { panic("that's over {max_ratio} times as long") }
  }
}

fn main() {
  var numbers = List.filled_by(count, i => i), rng = random.new(1)
  rng.shuffle(edit numbers)
  shuffled = events_for(numbers)
  check("all different", shuffled, shuffled)
  check("many repeats", events_for(numbers.map(n => n % 100)), shuffled)
  check("all the same", events_for(List.filled(count, 7)), shuffled)
  check("in order", events_for(numbers.sorted()), shuffled)
  check("in reverse", events_for(numbers.sorted().reversed()), shuffled)
}
