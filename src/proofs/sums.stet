// Lemmas about sums of numbers that are never negative.

pub spec fn picked_sum(values: [Int], picks: [Int]) -> Int {
  picks.sum(at => values.get(at) else 0)
}

// Some of the values, each picked once at most, add up to no more than they all do.
pub proof fn picks_fit(values: [Int], picks: [Int]) {
  require picks.all_distinct(at => at), every value in values { value >= 0 }
  claim 0 <= picked_sum(values, picks) <= values.sum()
  decreases picks.size

  if picks.last() is some(last) {
    rest = picks[..picks.size - 1]
    others = if 0 <= last < values.size { values.with_item_at(last, 0) } else { values }
    picks_fit(others, rest)
  }
}
