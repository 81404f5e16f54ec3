import ./helpers { reading, readings_of }

test "times are in minutes and seconds, however long the night" {
  expect [0, 5, 720, 4530, 28_800].map(seconds => clock(seconds))
    == ["0:00", "0:05", "12:00", "75:30", "480:00"]
}

test "a night's line has its share at the time that's asked for, and its last inlet" {
  night = readings_of([
    reading(0),
    reading(5, departures: 2525, inlet: "14.0 m"),
    reading(10, arrivals: 14_000, departures: 3000, inlet: "closed"),
  ])

  expect night_at("Night 2", night, 0) == "Night 2 (inlet closed): 100.0% at 0:00"
  expect night_at("Night 2", night, 5) == "Night 2 (inlet closed): 99.3% at 0:05"
  expect night_at("Night 2", night, 125) == "Night 2 (inlet closed): 103.0% at 0:10"
  expect night_at("Tonight", Readings(), 0) == "Tonight: no reading yet"
}

test "the untouched line is given to the nearest percent, and ends at 12:00" {
  expect untouched_at(5) == "Untouched: about 101% at 0:05"
  expect untouched_at(10) == "Untouched: about 102% at 0:10"
  expect untouched_at(13 * 60) == untouched_at(12 * 60)
  expect untouched_at(13 * 60).ends_with("% at 12:00")
}

test "the log counts down to each bloom, and then through it" {
  expect [0, 16, 117, 118, 133, 134, 238].map(seconds => bloom_at(seconds)) == [
    "Next bloom in 1:58",
    "Next bloom in 1:42",
    "Next bloom in 0:01",
    "Bloom for 0:16 more",
    "Bloom for 0:01 more",
    "Next bloom in 1:44",
    "Bloom for 0:16 more",
  ]
}
