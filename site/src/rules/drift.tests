fn cell(column: i32, row: i32) -> Spot {
  Spot { x: column * grains_per_cell, y: row * grains_per_cell }
}

fn toward(column: i32, row: i32) -> Target {
  Target { x: column * grains_per_cell, y: row * grains_per_cell }
}

test "a plankter goes where the water takes it, but no more than a meter each way" {
  expect moved(cell(286, 100), toward(289, 98)) == cell(289, 98)
  expect moved(cell(286, 100), toward(350, 20)) == cell(290, 96)
}

test "a plankter can drift off the chart from the sea, and not from the bay" {
  expect moved(cell(288, 1), toward(288, -1)) == far_away
  expect moved(cell(330, 215), toward(330, 216)) == far_away
  expect moved(cell(383, 100), toward(384, 100)) == far_away
  expect moved(cell(287, 1), toward(287, -1)) == cell(287, 0)
  expect moved(cell(1, 100), toward(-1, 100)) == cell(0, 100)
}

test "a plankter that's far away comes back at the north edge of the sea, and nowhere else" {
  expect moved(far_away, toward(300, 4)) == cell(300, 4)
  expect moved(far_away, toward(300, 5)) == far_away
  expect moved(far_away, toward(287, 2)) == far_away
}
