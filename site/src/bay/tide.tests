import ./helpers { shore_with_gap, tick }

// How far the bay rises and falls in its second tide, as a share of how far the sea does.
fn range_in_bay(shore: Shore) -> F32 {
  var tide = Tide(shore), low: F32 = 1, high: F32 = -1
  for _ in 0..3600 { tide.step(tick) }
  for _ in 0..60 {
    for _ in 0..60 { tide.step(tick) }
    (low, high) = (min(low, tide.bay_level()), max(high, tide.bay_level()))
  }

  (high - low) / (2 * high_water)
}

test "the narrower the inlet, the less of the tide gets into the bay" {
  expect 0.75 < range_in_bay(Shore()) < 0.85
  expect 0.2 < range_in_bay(shore_with_gap(56)) < 0.3
  expect 0.1 < range_in_bay(shore_with_gap(28)) < 0.2
  expect 0.03 < range_in_bay(shore_with_gap(16)) < 0.1
  expect range_in_bay(shore_with_gap(-14)) < 0.01
}

test "each stage of the tide is named for what the sea is doing" {
  var tide = Tide(Shore())
  stages: List<(Stage, F32)> = [(:high, 0.2), (:ebb, 0), (:low, -0.2), (:flood, 0)]
  for (stage, level) in stages {
    for _ in 0..900 { tide.step(tick) }
    expect tide.stage() == stage and (tide.sea_level() - level).abs() < 0.001
  }
}
