import scrub { IdPlaceholder, Scrubber, TimePlaceholder, WrongTable, id, time }
import ./history { Event, walk }

test "the table restores any history" (events: List<Event<Text, Int>>) {
  scrubbed = Scrubber<Text, Int>.scrub(events, walk)
  expect scrubbed.table.restore(scrubbed.snapshot, walk) == events
}

test "fields that share a placeholder each get their own spelling back" {
  events: List<Event<Text, Int>> = [
    :started("AB", 1999),
    :started("ab", 1000),
    :spawned("Ab", "aB"),
  ]
  scrubbed = Scrubber<Text, Int>.scrub_by(events, walk, name => name.lower_ascii(), ms => ms / 1000)
  expect scrubbed.snapshot
    == [:started(id(1), time(1)), :started(id(1), time(1)), :spawned(id(1), id(1))]
  expect scrubbed.table.restore(scrubbed.snapshot, walk) == events
}

test "a snapshot with other, extra or missing placeholders is refused" {
  events: List<Event<Text, Int>> = [:started("a", 9), :spawned("a", "b"), :woke(3)]
  table = Scrubber<Text, Int>.scrub(events, walk).table
  other: List<Event<IdPlaceholder, TimePlaceholder>> = each(
    [:started(id(1), time(2)), :spawned(id(2), id(2)), :woke(time(1))],
    [:started(id(1), time(2)), :spawned(id(1), id(3)), :woke(time(1))],
    [:started(id(1), time(1)), :spawned(id(1), id(2)), :woke(time(2))],
    [:started(id(1), time(2)), :spawned(id(1), id(2)), :woke(time(1)), :woke(time(1))],
    [:started(id(1), time(2)), :spawned(id(1), id(2)), :started(id(1), time(1))],
    [:started(id(1), time(2)), :spawned(id(1), id(2))],
    [:started(id(1), time(2)), :woke(time(1))],
    [],
  )

  expect table.restore(other, walk) fails WrongTable {}
}

test "a table fills its own fields into another run's snapshot, and keeps edits to ordinary data" {
  events: List<Event<Text, Int>> = [:started("a", 9), :noted("ok"), :spawned("a", "b"), :woke(3)]
  rerun: List<Event<Text, Int>> = [:started("q", 70), :noted("ok"), :spawned("q", "p"), :woke(50)]
  table = Scrubber<Text, Int>.scrub(events, walk).table
  var snapshot = Scrubber<Text, Int>.scrub(rerun, walk).snapshot
  expect table.restore(snapshot, walk) == events

  snapshot[1] = :noted("edited")
  expect table.restore(snapshot, walk)
    == [:started("a", 9), :noted("edited"), :spawned("a", "b"), :woke(3)]
}

test "identifiers and times each have their own order, however they're interleaved" {
  events: List<Event<Text, Int>> = [:spawned("a", "b"), :woke(3)]
  table = Scrubber<Text, Int>.scrub(events, walk).table
  swapped: List<Event<IdPlaceholder, TimePlaceholder>> = [:woke(time(1)), :spawned(id(1), id(2))]
  expect table.restore(swapped, walk) == [:woke(3), :spawned("a", "b")]
}

test "the table lists what each placeholder stands for, in order, as it was first spelled" {
  events: List<Event<Text, Int>> = [:started("Z", 5999), :started("a", 1000), :started("z", 5000)]
  table =
    Scrubber<Text, Int>.scrub_by(events, walk, name => name.lower_ascii(), ms => ms / 1000).table
  expect "{table.identifiers()}" == `Map { <id 1>: "Z", <id 2>: "a" }`
  expect "{table.timestamps()}" == "Map \{ <time 1>: 1000, <time 2>: 5999 }"
  expect table.identifiers().get(id(2)) == "a" and table.identifiers().get(id(3)) is none
}

expect "{WrongTable {}}" == "the snapshot's placeholders don't match the table"
