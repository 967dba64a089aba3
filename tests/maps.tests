// Two Maps are `==` whatever their order, but a table goes by the order that the walk visits.
import scrub { IdPlaceholder, Scrubber, Visitor, WrongTable, id }

type Balances = Map<Text, Int>
type Snapshot = Map<IdPlaceholder, Int>

fn hide_accounts(balances: Balances, edit visit: Scrubber<Text, Int>) -> Snapshot {
  Map.of_pairs(balances.map((account, cents) => (visit.id(account), cents)))
}

fn show_accounts(snapshot: Snapshot, edit visit: scrub.Restorer<Text, Int>) -> Balances {
  Map.of_pairs(snapshot.map((account, cents) => (visit.id(account), cents)))
}

test "identifiers can be a Map's keys" {
  snapshot = Scrubber.scrub(Map<Text, Int>.of_pairs([("z", 5), ("a", 7)]), hide_accounts).snapshot
  expect snapshot == Map.of_pairs([(id(1), 5), (id(2), 7)])
}

test "an equal Map is restored only if its placeholders are in the same order" {
  balances: Balances = Map.of_pairs([("x", 1), ("y", 2)])
  scrubbed = Scrubber.scrub(balances, hide_accounts)
  in_order: Snapshot = Map.of_pairs([(id(1), 1), (id(2), 2)])
  reordered: Snapshot = Map.of_pairs([(id(2), 2), (id(1), 1)])
  expect in_order == scrubbed.snapshot and reordered == scrubbed.snapshot
  expect scrubbed.table.restore(in_order, show_accounts) == balances
  expect scrubbed.table.restore(reordered, show_accounts) fails WrongTable {}
}

test "a Map that lost an entry because two of its keys merged isn't restored" {
  balances: Balances = Map.of_pairs([("AB", 1), ("ab", 2)])
  scrubbed = Scrubber.scrub_by(balances, hide_accounts, name => name.lower_ascii(), at => at)
  expect scrubbed.snapshot == Map.of_pairs([(id(1), 2)])
  expect scrubbed.table.restore(scrubbed.snapshot, show_accounts) fails WrongTable {}
}

// These two walks are for a Map from a role, which is ordinary data, to an identifier.

fn walk_as_stored<V: Visitor>(roles: Map<Text, V.Id>, edit visit: V) -> Map<Text, V.NewId> {
  Map.of_pairs(roles.map((role, user) => (copy role, visit.id(user))))
}

fn walk_by_role<V: Visitor>(roles: Map<Text, V.Id>, edit visit: V) -> Map<Text, V.NewId> {
  Map.of_pairs(roles.keys().sorted().map(role => (copy role, visit.id(roles[role]))))
}

test "a walk in the order of ordinary data makes a Map's own order irrelevant" {
  roles = Map<Text, Text>.of_pairs([("author", "f3"), ("editor", "07")])
  scrubbed = Scrubber<Text, Int>.scrub(roles, walk_by_role)
  rerun = Map<Text, Text>.of_pairs([("editor", "b1"), ("author", "9c")])
  expect Scrubber<Text, Int>.scrub(rerun, walk_by_role).snapshot == scrubbed.snapshot

  reordered = Map<Text, IdPlaceholder>.of_pairs([("editor", id(2)), ("author", id(1))])
  expect scrubbed.table.restore(reordered, walk_by_role) == roles
}

test "spellings of one identifier come back in the order of the walk" {
  roles = Map<Text, Text>.of_pairs([("author", "AB"), ("editor", "ab")])
  table =
    Scrubber<Text, Int>.scrub_by(roles, walk_by_role, name => name.lower_ascii(), at => at).table
  reordered = Map<Text, IdPlaceholder>.of_pairs([("editor", id(1)), ("author", id(1))])
  expect table.restore(reordered, walk_by_role) == roles
  expect table.restore(reordered, walk_as_stored)
    == Map.of_pairs([("editor", "AB"), ("author", "ab")])
}
