// Lemmas for the laws about trees. In them, x is what a was scrubbed to, and y is what b was.
part of proved

proof fn renaming_fixes_ids(a: [Name], x: [IdPlaceholder], b: [Name], y: [IdPlaceholder]) {
  m = x.map(id => id.number)
  n = y.map(id => id.number)

  require keeps_repeats(a.map(name => name.key), m), counts_up(m)
  require keeps_repeats(b.map(name => name.key), n), counts_up(n)

  claim (x == y) == is_renaming(a, b)

  if is_renaming(a, b) { repeats_fix_numbers(m, n, a.size) }
}

proof fn retiming_fixes_times(a: [Stamp], x: [TimePlaceholder], b: [Stamp], y: [TimePlaceholder]) {
  m = x.map(at => at.number)
  n = y.map(at => at.number)

  require keeps_order(a.map(at => at.key), m), has_no_gaps(m)
  require keeps_order(b.map(at => at.key), n), has_no_gaps(n)

  claim (x == y) == is_retiming(a, b)

  if is_retiming(a, b) { order_fixes_ranks(m, n) }
}

proof fn has_own_ordinary_data(x: PlanSnapshot) {
  claim same_ordinary_data(x, x)

  prove every step in x.steps { same_ordinary_data(step, step) } by { has_own_ordinary_data(step) }
}

proof fn ordinary_data_carries_over(a: Plan, x: PlanSnapshot, b: Plan, y: PlanSnapshot) {
  require same_ordinary_data(a, x), same_ordinary_data(b, y)
  claim same_ordinary_data(a, b) == same_ordinary_data(x, y)

  if a.steps.size == b.steps.size {
    prove every i in 0..a.steps.size {
      same_ordinary_data(a.steps[i], b.steps[i]) == same_ordinary_data(x.steps[i], y.steps[i])
    } by {
      ordinary_data_carries_over(a.steps[i], x.steps[i], b.steps[i], y.steps[i])
    }
  }
}

// A tree is nothing more than its ordinary data, its identifiers and its times.
proof fn fields_fix_tree<Id: Owned, Time: Owned>(a: Job<Id, Time>, b: Job<Id, Time>) {
  require same_ordinary_data(a, b)
  claim ids_in(a).size == ids_in(b).size and times_in(a).size == times_in(b).size
  claim if identical(ids_in(a), ids_in(b)) and identical(times_in(a), times_in(b)) {
    identical(a, b)
  }

  prove every i in 0..a.steps.size { are_fixed_by_fields(a.steps[i], b.steps[i]) } by {
    fields_fix_tree(a.steps[i], b.steps[i])
  }

  fields_fix_steps(a.steps, b.steps)
}

spec fn are_fixed_by_fields<Id: Owned, Time: Owned>(a: Job<Id, Time>, b: Job<Id, Time>) -> Bool {
  ids_in(a).size == ids_in(b).size
    and times_in(a).size == times_in(b).size
    and (identical(a, b)
      or not (identical(ids_in(a), ids_in(b)) and identical(times_in(a), times_in(b))))
}

proof fn fields_fix_steps<Id: Owned, Time: Owned>(a: [Job<Id, Time>], b: [Job<Id, Time>]) {
  require a.size == b.size, every i in 0..a.size { are_fixed_by_fields(a[i], b[i]) }
  decreases a.size
  claim a.flat_map(step => ids_in(step)).size == b.flat_map(step => ids_in(step)).size
  claim a.flat_map(step => times_in(step)).size == b.flat_map(step => times_in(step)).size
  claim if identical(a.flat_map(step => ids_in(step)), b.flat_map(step => ids_in(step)))
      and identical(a.flat_map(step => times_in(step)), b.flat_map(step => times_in(step))) {
    identical(a, b)
  }

  if a.size > 0 {
    n = a.size - 1
    fields_fix_steps(a[..n], b[..n])
  }
}

proof fn shares_ordinary_data(a: Plan, b: Plan, x: PlanSnapshot) {
  require same_ordinary_data(a, x), same_ordinary_data(b, x)
  claim same_ordinary_data(a, b)
}

proof fn first_spelling_has_the_key(
  names: [Name],
  ids: [IdPlaceholder],
  legend: Map<IdPlaceholder, Name>,
) {
  require keeps_repeats(names.map(name => name.key), ids.map(id => id.number))
  require every i, id in ids { ids[..i].has(id) or legend.get(id) == names[i] }
  claim every i, id in ids { legend.get(id)?.key == names[i].key }

  // Every field has the same key as the first with its placeholder.
  prove every i, id in ids { legend.get(id)?.key == names[i].key } by {
    if ids.find(id) is some(first) {
      prove legend.get(id) == names[first]  // The first is the one that the legend shows.
    }
  }
}
