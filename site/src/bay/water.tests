import shading { random }
import ./currents { velocity_at }
import ./helpers { shore_with_gap, shore_with_mouth, shore_with_wall, tick }
import ./inlet { Inlet }

fn water_after(ticks: Int, shore: Shore, stirrers: [Stirrer]) -> Water {
  var water = Water(shore), tide = Tide(shore)
  for _ in 0..ticks {
    tide.step(tick)
    water.step(tide, gpu.Buffer.of(stirrers), gpu.Buffer.of([]), 0, tick)
  }

  water
}

test "a push drives the water ahead of it, and back along both sides" {
  oar = Stirrer { from: vec2(150, 100), to: vec2(158, 100), radius: 3, velocity: vec2(0, 60) }
  water = water_after(10, Shore(), [oar])
  expect velocity_at(water.currents, vec2(154, 100)).y > 40
  expect velocity_at(water.currents, vec2(154, 108)).y > 5
  expect velocity_at(water.currents, vec2(142, 100)).y < -5
  expect velocity_at(water.currents, vec2(166, 100)).y < -5
  expect water.flows.at(154, 100).south > 40 * 16 and water.flows.at(154, 100).east.abs() < 5 * 16
}

test "the flood runs in through the inlet, and not through the sand beside it" {
  set_time_limit(2m)
  water = water_after(360, shore_with_gap(28), [])
  expect velocity_at(water.currents, vec2(288, 108)).x < -2
  expect velocity_at(water.currents, vec2(288, 80)) == Vec2.zero()
  expect velocity_at(water.currents, vec2(370, 108)).y > 5
}

test "the coast current runs close by the mouth" {
  water = water_after(120, Shore(), [])
  expect velocity_at(water.currents, vec2(325, 108)).y > 6
}

fn is_slower_than(water: Water, speed: F32) -> Bool {
  water.currents.cells.items().all(velocity => velocity.length() < speed)
}

test "the coast current sweeps into a mouth that's dug wide, and doesn't run away there" {
  set_time_limit(5m)
  (untouched, dug) = (water_after(240, Shore(), []), water_after(240, shore_with_mouth(200), []))
  expect velocity_at(untouched.currents, vec2(280, 108)).y.abs() < 1
  expect velocity_at(dug.currents, vec2(280, 108)).y > 5
  expect is_slower_than(water_after(16 * 60, shore_with_mouth(200), []), 25)
}

test "water that the flood draws in over the chart's edge doesn't run away" {
  set_time_limit(5m)
  expect is_slower_than(water_after(16 * 60, shore_with_gap(22), []), 25)
}

test "the water calms down after wild digging, heaping and stirring, even at the chart's edges" {
  set_time_limit(5m)
  var shore = Shore(), water = Water(shore), tide = Tide(shore)
  for k in 0..600 {
    at = vec2(random(k / 10), random(k / 10 + 500)) * world_size
    var stirrers = List<Stirrer>()
    if k < 360 {
      shore.reshape(if k % 20 < 10 { :heap } else { :dig }, at, at + F32(k % 10) * 6)
      tide.survey(shore, Inlet.of(shore))
      water.survey(shore)
      for from in [at - 20, vec2(320, 0), vec2(320, 216), vec2(384, 100)] {
        velocity = (vec2(320, 100) - from).normalize_or_zero() * 75
        stirrers.push(Stirrer { from, to: from, radius: 8, velocity })
      }
    }

    tide.step(tick)
    water.step(tide, gpu.Buffer.of(stirrers), gpu.Buffer.of([]), 0, tick)
    expect is_slower_than(water, 400)
  }

  expect is_slower_than(water, 100)
}

// Whether any chain of open sides leads from the sea to the middle of the bay.
fn has_way_in(shore: Shore) -> Bool {
  water = Water(shore)
  var is_reached = List.filled(columns * rows, false), waiting: List<(Int, Int)> = [(370, 108)]
  while waiting.pop() is some((x, y)) {
    if x < 200 { return true }
    if replace(edit is_reached[chart.index_of(x, y)], true) { continue }
    if water.gaps.at(x + 1, y).x > 0 { waiting.push((x + 1, y)) }
    if water.gaps.at(x, y + 1).y > 0 { waiting.push((x, y + 1)) }
    if water.gaps.at(x, y).y > 0 { waiting.push((x, y - 1)) }
    if water.gaps.at(x, y).x > 0 { waiting.push((x - 1, y)) }
  }

  false
}

test "an inlet isn't called closed while water can get between two sandbars" {
  set_time_limit(3m)
  middle = 108 + F32(each(0..4)) / 2
  var widths = List<F32>()
  for quarters in -12..12 {
    shore = shore_with_gap(F32(quarters) / 4, middle: middle)
    widths.push(Inlet.of(shore).width)
    expect widths.last() != some(0) or not has_way_in(shore)
  }

  expect widths.first() == some(0) and widths.last() != some(0)
}

test "an inlet isn't called closed while water can get over a thin wall" {
  set_time_limit(3m)
  (column, slant) = (288 + F32(each(0..4)) / 2, F32(each(0, 9, -25)))
  var widths = List<F32>()
  for thickness in [0.2, 0.5, 1.0, 2.0, 3.0, 6.0] {
    shore = shore_with_wall(column, F32(thickness), slant: slant)
    widths.push(Inlet.of(shore).width)
    expect widths.last() != some(0) or not has_way_in(shore)
  }

  expect widths.first() != some(0) and widths.last() == some(0)
}
