import scrub { IdPlaceholder, Scrubber, TimePlaceholder, id, time }
import ./history { Event, walk }

type Snapshot = List<Event<IdPlaceholder, TimePlaceholder>>

fn snapshot_of(events: List<Event<Text, Int>>) -> Snapshot {
  Scrubber<Text, Int>.scrub(events, walk).snapshot
}

test "identifiers are numbered by first appearance, and times by rank" {
  snapshot = snapshot_of([:started("z", 90), :spawned("z", "a"), :woke(15), :started("a", 90)])
  expect snapshot
    == [:started(id(1), time(2)), :spawned(id(1), id(2)), :woke(time(1)), :started(id(2), time(2))]
}

test "a value with no volatile fields is left as it is" {
  expect snapshot_of([]).is_empty()
  expect snapshot_of([:noted("hello")]) == [:noted("hello")]
}

test "fresh identifiers and other durations don't show" {
  first = snapshot_of([:started("a", 1), :spawned("a", "b"), :started("b", 2)])
  expect snapshot_of([:started("b", -500), :spawned("b", "a"), :started("a", 9000)]) == first
}

test "a wrong reference, a reversed pair of times, a new tie and changed data all show" {
  right = snapshot_of([:started("a", 1), :started("b", 2), :spawned("a", "b"), :noted("ok")])
  wrong: List<Event<Text, Int>> = each(
    [:started("a", 1), :started("b", 2), :spawned("b", "b"), :noted("ok")],
    [:started("a", 1), :started("b", 2), :spawned("a", "c"), :noted("ok")],
    [:started("a", 2), :started("b", 1), :spawned("a", "b"), :noted("ok")],
    [:started("a", 1), :started("b", 1), :spawned("a", "b"), :noted("ok")],
    [:started("a", 1), :started("b", 2), :spawned("a", "b"), :noted("no")],
  )
  expect snapshot_of(wrong) != right
}

test "text that looks like a placeholder stays text, and prints in quotes" {
  snapshot = snapshot_of([:started("<id 7>", 5), :noted("<id 1>"), :noted(`"), woke(<time 1>`)])
  expect "{snapshot}" == `[started(<id 1>, <time 1>), noted("<id 1>"), noted("\"), woke(<time 1>")]`
}

test "time placeholders compare as their times did" { expect time(2) < time(10) }

test "a NaN is refused, and its field is named" {
  events: List<Event<Text, F64>> = [:woke(1.0), :noted("x"), :woke(0.0 / 0.0)]
  expect Scrubber<Text, F64>.scrub(events, walk) fails :unordered_time(2)
  expect "{scrub.ScrubError.unordered_time(2)}" == "time field 2 is a NaN, so it has no rank"
}

test "the first of several NaNs is the one that's named" {
  events: List<Event<Text, F64>> = [:woke(0.0 / 0.0), :woke(1.0), :woke(0.0 / 0.0)]
  expect Scrubber<Text, F64>.scrub(events, walk) fails :unordered_time(1)
}

test "infinite times are ranked, and the two zeros tie but keep their signs" {
  events: List<Event<Text, F64>> = [
    :woke(F64.infinity()),
    :woke(-0.0),
    :woke(-F64.infinity()),
    :woke(0.0),
  ]
  scrubbed = Scrubber<Text, F64>.scrub(events, walk)
  expect scrubbed.snapshot == [:woke(time(3)), :woke(time(2)), :woke(time(1)), :woke(time(2))]

  restored = scrubbed.table.restore(scrubbed.snapshot, walk)
  expect restored == events
  expect restored[1] is :woke(negative) and negative.bits() == (-0.0).bits()
  expect restored[3] is :woke(positive) and positive.bits() == 0
}
