// Lemmas that a pattern of repeats, or an order, has only one numbering.
part of proved

// Only one numbering by first appearance has a given pattern of repeats.
proof fn repeats_fix_numbers(x: [Int], y: [Int], n: Int) {
  require keeps_repeats(x, y), counts_up(x), counts_up(y), 0 <= n <= x.size
  require x.all(number => number >= 1), y.all(number => number >= 1)
  claim every i in 0..n { x[i] == y[i] }

  // If the last numbers differed, the lower would be a repeat in its own list and not in the other.
  if n > 0 {
    repeats_fix_numbers(x, y, n - 1)
    if y[n - 1] < x[n - 1] { lower_came_earlier(x, n - 1, y[n - 1]) }
    if x[n - 1] < y[n - 1] { lower_came_earlier(y, n - 1, x[n - 1]) }
  }
}

proof fn lower_came_earlier(x: [Int], at: Int, lower: Int) {
  require counts_up(x), 0 <= at < x.size, 1 <= lower < x[at]
  decreases at
  claim any j in 0..at { x[j] == lower }

  if x[..at].find(x[at] - 1) is some(j) and lower < x[j] { lower_came_earlier(x, j, lower) }
}

// Only one ranking without gaps has a given order.
proof fn order_fixes_ranks(x: [Int], y: [Int]) {
  require keeps_order(x, y), has_no_gaps(x), has_no_gaps(y)
  require x.all(n => n >= 1), y.all(n => n >= 1)
  claim x == y

  // Neither rank can be above the other.
  prove every i in 0..x.size { x[i] == y[i] } by {
    rank_is_least(x, y, i)
    rank_is_least(y, x, i)  // This is the same argument the other way around.
  }
}

proof fn rank_is_least(x: [Int], y: [Int], i: Int) {
  require keeps_order(x, y), has_no_gaps(x), 0 <= i < x.size
  require x.all(n => n >= 1), y.all(n => n >= 1)
  decreases x[i]
  claim x[i] <= y[i]

  if x.find(x[i] - 1) is some(j) { rank_is_least(x, y, j) }
}
