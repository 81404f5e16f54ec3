test "a bloom is the next one until it begins, and the current one until it ends" {
  (first, second) = (Bloom { start: 118, end: 134 }, Bloom { start: 238, end: 254 })
  expect [0, 117, 118, 133].all(seconds => current_or_next(seconds) == first)
  expect [134, 237, 238, 253].all(seconds => current_or_next(seconds) == second)
  expect current_or_next(8 * 3600) == Bloom { start: 8 * 3600 - 2, end: 8 * 3600 + 14 }
}
