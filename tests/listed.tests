// Checks `listed`, where the user lists the fields. A type's `where` may relate its identifiers or
// its times. The final placeholders keep repeats and order, so they meet it, but a first run's
// don't.
import scrub { Fields, IdPlaceholder, Restorer, Scrubber, TimePlaceholder, id, time }

// A feed is newest first.
data Feed<Time: Ordered + Owned> { posted: List<Time> }
  where every i in 1..posted.size { posted[i] <= posted[i - 1] }

fn hide_feed(feed: Feed<Int>, edit visit: Scrubber<Text, Int>) -> Feed<TimePlaceholder> {
  Feed { posted: feed.posted.map(at => visit.time(at)) }
}

test "a value whose type has a rule about its times is scrubbed" {
  feed = Feed<Int> { posted: [950, 100] }
  scrubbed = Scrubber.scrub(feed, hide_feed, listed: Fields { times: feed.posted })
  expect scrubbed.snapshot.posted == [time(2), time(1)]
}

test "listed fields are compared by the user's keys, and the table keeps the walk's spellings" {
  feed = Feed<Int> { posted: [2999, 2001, 1000] }
  listed = Fields<Text, Int> { times: [2000, 2000, 1000] }
  scrubbed = Scrubber.scrub_by(feed, hide_feed, name => name, ms => ms / 1000, listed)
  expect scrubbed.snapshot.posted == [time(2), time(2), time(1)]
  expect scrubbed.table.timestamps().values() == [1000, 2999]
}

// An order's lines all refer to it.
data Order<Id: Equal + Owned> { number: Id, lines: List<Id> }
  where lines.all(line => line == number)

fn hide_order(order: Order<Text>, edit visit: Scrubber<Text, Int>) -> Order<IdPlaceholder> {
  Order { number: visit.id(order.number), lines: order.lines.map(line => visit.id(line)) }
}

fn show_order(order: Order<IdPlaceholder>, edit visit: Restorer<Text, Int>) -> Order<Text> {
  Order { number: visit.id(order.number), lines: order.lines.map(line => visit.id(line)) }
}

test "a value whose type has a rule about its identifiers is scrubbed and restored" {
  order = Order<Text> { number: "f3a9", lines: ["f3a9"] }
  scrubbed = Scrubber.scrub(order, hide_order, listed: Fields { ids: [order.number] + order.lines })
  expect scrubbed.snapshot == Order { number: id(1), lines: [id(1)] }
  expect scrubbed.table.restore(scrubbed.snapshot, show_order) == order
}

test "listed fields that aren't what the walk visits are refused" {
  listed: Fields<Text, Int> = each(
    Fields {},
    Fields { ids: ["a", "b"] },
    Fields { ids: ["b", "a"], times: [7] },
    Fields { ids: ["a", "b", "b"], times: [7] },
    Fields { ids: ["a", "b"], times: [8] },
  )

  expect Scrubber<Text, Int>.scrub(
    7,
    (at, edit visit) => (visit.id("a"), visit.id("b"), visit.time(at)),
    listed,
  ) fails :unsteady_walk
}

test "a listed NaN is refused" {
  times: List<F64> = [1.0, 0.0 / 0.0]
  expect Scrubber<Text, F64>.scrub(
    times,
    (all, edit visit) => all.map(at => visit.time(at)),
    listed: Fields { times },
  ) fails :unordered_time(2)
}
