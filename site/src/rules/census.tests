import ./chart { Spot }

const bay = Spot { x: 0, y: 0 }
const sea = Spot { x: chart.inlet_column * chart.grains_per_cell, y: 0 }

fn moved(from: Spot, to: Spot, stirred_ticks: Int) -> Plankter {
  var one = Plankter(0, from)
  one.tick(to, 0)
  for _ in 0..stirred_ticks { one.tick(to, 1) }
  one
}

test "a census counts those in the bay, whether it's taken whole or in batches" {
  plankton = List.filled(1, moved(bay, bay, 0))
    + List.filled(2, moved(bay, bay, 1))
    + List.filled(4, moved(sea, bay, 300))
    + List.filled(8, moved(bay, sea, 1))
    + List.filled(16, moved(sea, sea, 0))

  census = Census.of(plankton)
  expect (census.ready, census.flashing, census.resting) == (1, 2, 4)
  expect (census.founders, census.arrivals, census.departures) == (11, 4, 8)
  expect census.population() == 7
  expect Census.total([Census.of(plankton[..5]), Census.of(plankton[5..])]) == census
}
