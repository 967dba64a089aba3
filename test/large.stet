// Scrubs and restores a million events, with times out of order and half a million identifiers.
// Anything quadratic would take hours.
import random
import scrub { Scrubber }
import ./events { Event, walk }

const count = 1_000_000
const different = count / 2

fn main() {
  // Each identifier and each rank is used twice.
  var ranks = List.filled_by(count, i => i % different + 1), rng = random.new(1)
  rng.shuffle(edit ranks)
  events = List.filled_by(count, i => Event<Text, Int> {
    task: "task-{i % different}",
    at: ranks[i] * 7 - 99,
  })

  start = Clock.monotonic()
  scrubbed = Scrubber<Text, Int>.scrub(events, walk)
  scrubbed_at = Clock.monotonic()
  restored = scrubbed.table.restore(scrubbed.snapshot, walk)
  restored_at = Clock.monotonic()
  sorted = ranks.sorted_indexes((a, b) => a < b)
  Console.print(
    "{sorted.size} events: scrub {scrubbed_at - start}, restore {restored_at - scrubbed_at}, a sort alone {Clock.monotonic() - restored_at}"
  )

  for i, event in scrubbed.snapshot {
    if event != Event { task: scrub.id(i % different + 1), at: scrub.time(ranks[i]) } {
      panic("event {i} is wrong")
    }
  }

  if restored != events { panic("the table didn't restore the events") }
  if scrubbed.table.identifiers().size != different
      or scrubbed.table.timestamps().size != different {
    panic("the table lists the wrong placeholders")
  }
}
