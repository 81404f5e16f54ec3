import ./helpers { reading, readings_of, still_night, two_minutes_of_ebb }

test "a share is rounded to the nearest tenth of a percent" {
  ebb = two_minutes_of_ebb()
  expect [ebb[0], ebb[12], ebb[24]].map(one => one.share()) == [1000, 895, 832]
  expect reading(5, departures: 360_672 - 360_492).share() == 1000
  expect reading(5, departures: 360_672 - 360_491).share() == 999
  expect reading(5, departures: 360_672).share() == 0
}

test "each whole minute has what came in and went out during it, newest first" {
  ebb = two_minutes_of_ebb()
  first = Minute { seconds: 60, came_in: 12_000, went_out: 50_000, in_bay: 322_672 }
  second = Minute { seconds: 120, came_in: 18_500, went_out: 41_200, in_bay: 299_972 }
  expect readings_of(ebb).minutes() == [second, first]
  expect readings_of(ebb[..24]).minutes() == [first]
  expect readings_of(ebb[..12]).minutes() == [] and Readings().minutes() == []
}

test "only the reading that's due can come next" {
  night = readings_of(still_night(10))
  expect [0, 10, 15, 16, 20].filter(seconds => night.is_next(reading(seconds))) == [15]
  expect not night.is_next(Reading { ..reading(15), at_dusk: 4000 })
  expect Readings().is_next(reading(0)) and not Readings().is_next(reading(5))
}

test "a night that ends sooner gives its last reading" {
  night = readings_of(still_night(15))
  expect [0, 10, 15, 20].filter_map(seconds => night.at(seconds)?.seconds) == [0, 10, 15, 15]
  expect Readings().at(0) is none
}

test "the inlet has changed wherever it differs from the reading before" {
  inlets = ["8.0 m", "8.0 m", "closed", "closed", "8.0 m", "8.5 m"]
  night = readings_of(List.filled_by(inlets.size, k => reading(k * 5, inlet: inlets[k])))
  expect night.inlet_changes().map(one => one.seconds) == [10, 20, 25]
  expect Readings().inlet_changes() == []
}
