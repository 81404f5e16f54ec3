import ./rules/light { rest_ticks }

test "a rest's ticks take ten seconds on a screen of any usual rate" {
  frames_per_second = each(20, 24, 30, 50, 60, 75, 120, 144, 240)
  var pace = Pace(5000.0), ticks = 0
  for frame in 1..=10 * frames_per_second {
    ticks += pace.ticks_for(5000.0 + F64(frame) * 1000.0 / F64(frames_per_second))
  }

  expect ticks == rest_ticks
}

test "however the frames come, no stretch of ticks runs ahead of the clock" (gaps_ms: List<u8>) {
  var pace = Pace(0.0), now = 0.0, frames = List<(F64, Int)>()
  for gap in gaps_ms {
    now += F64(gap)
    frames.push((now, pace.ticks_for(now)))
  }

  for first, (start, _) in frames {
    var ticks = 0
    for (time, count) in frames[first + 1..] {
      ticks += count
      expect F64(ticks) <= (time - start) * 0.06 + 1.0
    }
  }
}

test "a tab that comes back after an hour goes on from where it was" {
  var pace = Pace(0.0)
  expect pace.ticks_for(3_600_000.0) == 3
  expect pace.ticks_for(3_600_016.0) == 1
}
