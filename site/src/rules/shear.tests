fn flows_of(flow: fn(i32, i32) -> Flow) -> List<Flow> {
  List.filled_by(chart.cell_count, k => flow(i32(k % chart.columns), i32(k / chart.columns)))
}

fn spot_in(column: i32, row: i32) -> Spot {
  Spot { x: column * chart.grains_per_cell, y: row * chart.grains_per_cell }
}

test "a stream has shear along its bank, and none in its middle" {
  eastward = flows_of((_, row) => Flow { east: if row < 50 { 30 } else { 0 }, south: 0 })
  expect [48, 49, 50, 51].map(row => at(eastward, spot_in(7, i32(row)))) == [0, 900, 900, 0]

  southward = flows_of((column, _) => Flow { east: 0, south: if column < 50 { 30 } else { 0 } })
  expect [48, 49, 50, 51].map(column => at(southward, spot_in(i32(column), 7))) == [0, 900, 900, 0]
}

test "water that turns like a wheel has no shear" {
  wheel = flows_of((column, row) => Flow { east: 5 * (100 - row), south: 5 * (column - 100) })
  expect at(wheel, spot_in(120, 70)) == 0
}

test "the fastest flows can meet head on" {
  (fast, back) = (Flow { east: 4000, south: 4000 }, Flow { east: -4000, south: -4000 })
  expect Neighbors { west: fast, east: back, north: fast, south: back }.shear() == 512_000_000
}
