// This file is only here for its proofs, and the package's users can't import it.
import ./numbering {
  by_first_appearance, by_rank, counts_up, has_no_gaps, keeps_order, keeps_repeats,
}

// Identifiers get the same numbers exactly when they differ by a one-to-one renaming.
pub proof fn same_numbers_means_renamed(a: [Text], b: [Text]) {
  claim (by_first_appearance(a) == by_first_appearance(b)) == keeps_repeats(a, b)

  if keeps_repeats(a, b) {
    repeats_fix_numbers(by_first_appearance(a), by_first_appearance(b), a.size)
  }
}

// Times get the same numbers exactly when they differ by a retiming that keeps order and ties.
pub proof fn same_ranks_means_retimed(a: [Int], b: [Int]) {
  claim (by_rank(a) == by_rank(b)) == keeps_order(a, b)

  if keeps_order(a, b) { order_fixes_ranks(by_rank(a), by_rank(b)) }
}

proof fn repeats_fix_numbers(x: [Int], y: [Int], n: Int) {
  require keeps_repeats(x, y), counts_up(x), counts_up(y), 0 <= n <= x.size
  require x.all(number => number >= 1), y.all(number => number >= 1)
  claim every i in 0..n { x[i] == y[i] }

  // If the last numbers differed, the lower would be a repeat in its own list and not in the other.
  if n > 0 {
    repeats_fix_numbers(x, y, n - 1)
    if y[n - 1] < x[n - 1] { lower_came_earlier(x, n - 1, y[n - 1]) }
    if x[n - 1] < y[n - 1] { lower_came_earlier(y, n - 1, x[n - 1]) }
  }
}

proof fn lower_came_earlier(x: [Int], at: Int, lower: Int) {
  require counts_up(x), 0 <= at < x.size, 1 <= lower < x[at]
  decreases at
  claim any j in 0..at { x[j] == lower }

  if x[..at].find(x[at] - 1) is some(j) and lower < x[j] { lower_came_earlier(x, j, lower) }
}

proof fn order_fixes_ranks(x: [Int], y: [Int]) {
  require keeps_order(x, y), has_no_gaps(x), has_no_gaps(y)
  require x.all(n => n >= 1), y.all(n => n >= 1)
  claim x == y

  prove every i in 0..x.size { x[i] == y[i] } by {
    rank_is_least(x, y, i)
    rank_is_least(y, x, i)
  }
}

proof fn rank_is_least(x: [Int], y: [Int], i: Int) {
  require keeps_order(x, y), has_no_gaps(x), 0 <= i < x.size
  require x.all(n => n >= 1), y.all(n => n >= 1)
  decreases x[i]
  claim x[i] <= y[i]

  if x.find(x[i] - 1) is some(j) { rank_is_least(x, y, j) }
}
