const inside = Spot { x: chart.inlet_column * chart.grains_per_cell - 1, y: 0 }
const outside = Spot { x: chart.inlet_column * chart.grains_per_cell, y: 0 }

test "a plankter flashes only when the shear is more than it can bear" {
  var one = Plankter(100, inside)
  one.tick(inside, 100)
  expect one.light.phase == :ready
  one.tick(inside, 101)
  expect one.light.phase == :flashing
}

test "each crossing of the inlet is counted once" {
  var one = Plankter(100, inside)
  for spot in [inside, outside, outside, inside, inside, outside] { one.tick(spot, 0) }
  expect (one.arrivals(), one.departures(), one.is_in_bay) == (1, 2, false)
}
