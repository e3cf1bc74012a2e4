test "separate jobs go by benefit per hour" {
  sequence = best_sequence([0, 6, 4, 1], [0, 0, 0, 0], [0, 3, 1, 1])
  expect sequence == Sequence { zones: [2, 1, 3], delay: 4 * 1 + 6 * 4 + 1 * 5 }
}

test "a slow repair goes first if enough is behind it" {
  expect best_sequence([0, 0, 2, 100], [0, 0, 0, 1], [0, 9, 1, 1]).zones == [1, 3, 2]
  expect best_sequence([0, 0, 2, 10], [0, 0, 0, 1], [0, 9, 1, 1]).zones == [2, 1, 3]
}

test "a branch is left part done when the rest of it can wait" {
  expect best_sequence([0, 9, 5, 1], [0, 0, 0, 1], [0, 1, 1, 1]).zones == [1, 2, 3]
}

test "a job of no time and no importance doesn't upset the order" {
  expect best_sequence([0, 1, 0, 5], [0, 0, 0, 0], [0, 1, 0, 1]).zones == [2, 3, 1]
}

test "rates too close for a float to tell apart are still ordered" {
  big = 1 << 60
  expect best_sequence([0, big + 1, big], [0, 0, 0], [0, big, big - 1]).zones == [2, 1]
}

expect best_sequence([5], [0], [0]) == Sequence { zones: [], delay: 0 }
