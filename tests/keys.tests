import scrub { Scrubber, id, time }
import time as dates
import ./history { Event, walk }

type Events = List<Event<Text, Text>>

fn ignoring_case(name: Text) -> Text { name.lower_ascii() }
fn instant(text: Text) -> dates.Timestamp { dates.Timestamp.parse(text) }

test "identifiers and times are compared by the user's keys" {
  events: Events = [
    :started("AB", "2027-01-06T12:00:00+02:00"),
    :started("cd", "2027-01-06T11:00:00Z"),
    :started("ab", "2027-01-06T10:00:00Z"),
  ]

  scrubbed = Scrubber<Text, Text>.scrub_by(events, walk, ignoring_case, instant)
  expect scrubbed.snapshot
    == [:started(id(1), time(1)), :started(id(2), time(2)), :started(id(1), time(1))]
}

test "a key's own failure reaches the caller" {
  events: Events = [:woke("noon")]
  expect Scrubber<Text, Text>.scrub_by(events, walk, ignoring_case, instant) fails ParseError(_)
}

data Unfinished {}

test "a walk's own failure reaches the caller, when scrubbing and when restoring" {
  expect Scrubber<Text, Int>.scrub("", (name, edit visit) => {
    if name.is_empty() { fail Unfinished {} }
    visit.id(name)
  }) fails Unfinished {}

  scrubbed = Scrubber<Text, Int>.scrub("a", (name, edit visit) => visit.id(name))
  expect scrubbed.table.restore(scrubbed.snapshot, (placeholder, edit visit) => {
    if visit.id(placeholder) == "a" { fail Unfinished {} }
  }) fails Unfinished {}
}

// Neither type could be scrubbed without a key, since a Map isn't a Key and a Tick isn't Ordered.
data Tick { round: Int, step: Int }

test "fields that have keys needn't be comparable themselves" {
  events: List<Event<Map<Text, Int>, Tick>> = [
    :started(Map.of_pairs([("shard", 1), ("row", 2)]), Tick { round: 2, step: 0 }),
    :started(Map.of_pairs([("row", 2), ("shard", 1)]), Tick { round: 1, step: 9 }),
  ]

  scrubbed = Scrubber<Map<Text, Int>, Tick>.scrub_by(
    events,
    walk,
    id_key: parts => (parts["shard"], parts["row"]),
    time_key: tick => (tick.round, tick.step),
  )

  expect scrubbed.snapshot == [:started(id(1), time(2)), :started(id(1), time(1))]
}

test "a NaN inside a key is refused" {
  events: List<Event<Int, F64>> = [:woke(0.0 / 0.0)]
  expect Scrubber<Int, F64>.scrub_by(events, walk, n => n, at => (1, at)) fails :unordered_time(1)
}
