// A type's `where` may relate its identifiers or its times. Placeholders keep repeats and order, so
// the snapshot of a valid value is valid too.
import scrub { IdPlaceholder, Restorer, Scrubber, TimePlaceholder, id, time }

// A feed is newest first.
data Feed<Time: Ordered + Owned> { posted: List<Time> }
  where every i in 1..posted.size { posted[i] <= posted[i - 1] }

fn hide_feed(feed: Feed<Int>, edit visit: Scrubber<Text, Int>) -> Feed<TimePlaceholder> {
  Feed { posted: feed.posted.map(at => visit.time(at)) }
}

test "a value whose type has a rule about its times is scrubbed" {
  feed = Feed<Int> { posted: [950, 100] }
  expect Scrubber.scrub(feed, hide_feed).snapshot.posted == [time(2), time(1)]
}

// An order's lines all refer to it.
data Order<Id: Equal + Owned> { number: Id, lines: List<Id> }
  where lines.all(line => line == number)

fn hide_order(order: Order<Text>, edit visit: Scrubber<Text, Int>) -> Order<IdPlaceholder> {
  Order { number: visit.id(order.number), lines: order.lines.map(line => visit.id(line)) }
}

fn show_order(order: Order<IdPlaceholder>, edit visit: Restorer<Text, Int>) -> Order<Text> {
  Order { number: visit.id(order.number), lines: order.lines.map(line => visit.id(line)) }
}

test "a value whose type has a rule about its identifiers is scrubbed and restored" {
  order = Order<Text> { number: "f3a9", lines: ["f3a9"] }
  scrubbed = Scrubber.scrub(order, hide_order)
  expect scrubbed.snapshot == Order { number: id(1), lines: [id(1)] }
  expect scrubbed.table.restore(scrubbed.snapshot, show_order) == order
}
