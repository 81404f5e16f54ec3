// The mean of the readings at every 15 seconds in two minutes, as README.md's tables have it.
fn percent_held_after(minute: Int) -> F64 {
  F64(List.filled_by(8, k => shares[minute * 12 + (k + 1) * 3]).sum()) / 80.0
}

test "the untouched line lasts twelve minutes, and agrees with README.md's table" {
  expect shares.size == 12 * 12 + 1 and shares[..4] == [1000, 1008, 1021, 1030]
  expect (percent_held_after(0) - 89.5).abs() <= 2.0
  expect (percent_held_after(10) - 68.5).abs() <= 2.0
}
