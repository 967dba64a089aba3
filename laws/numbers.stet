// The laws for numbering a bare list of identifiers or times.
part of proved

// Identifiers get the same numbers exactly when they differ by a one-to-one renaming.
pub proof fn same_numbers_means_renamed(a: [Text], b: [Text]) {
  claim (by_first_appearance(a) == by_first_appearance(b)) == keeps_repeats(a, b)

  if keeps_repeats(a, b) {
    repeats_fix_numbers(by_first_appearance(a), by_first_appearance(b), a.size)
  }
}

// Times get the same numbers exactly when they differ by a retiming that keeps order and ties.
pub proof fn same_ranks_means_retimed(a: [Int], b: [Int]) {
  claim (by_rank(a) == by_rank(b)) == keeps_order(a, b)

  if keeps_order(a, b) { order_fixes_ranks(by_rank(a), by_rank(b)) }
}
