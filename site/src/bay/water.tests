import shading { random }
import ./currents { velocity_at }
import ./helpers { shore_with_gap, tick }
import ./inlet { Inlet }

fn water_after(ticks: Int, shore: Shore, stirrers: [Stirrer]) -> Water {
  var water = Water(shore), tide = Tide(shore)
  for _ in 0..ticks {
    tide.step(tick)
    water.step(tide, gpu.Buffer.of(stirrers), 0, tick)
  }

  water
}

test "a push drives the water ahead of it, and back along both sides" {
  oar = Stirrer { from: vec2(150, 100), to: vec2(158, 100), radius: 3, velocity: vec2(0, 60) }
  water = water_after(10, Shore(), [oar])
  expect velocity_at(water.currents, vec2(154, 100)).y > 40
  expect velocity_at(water.currents, vec2(154, 108)).y > 5
  expect velocity_at(water.currents, vec2(142, 100)).y < -5
  expect velocity_at(water.currents, vec2(166, 100)).y < -5
  expect water.flows.at(154, 100).south > 40 * 16 and water.flows.at(154, 100).east.abs() < 5 * 16
}

test "the flood runs in through the inlet, and not through the sand beside it" {
  water = water_after(360, shore_with_gap(28), [])
  expect velocity_at(water.currents, vec2(288, 108)).x < -2
  expect velocity_at(water.currents, vec2(288, 80)) == Vec2.zero()
  expect velocity_at(water.currents, vec2(370, 108)).y > 5
}

test "the coast current runs close by the mouth" {
  water = water_after(120, Shore(), [])
  expect velocity_at(water.currents, vec2(325, 108)).y > 6
}

fn is_slower_than(water: Water, speed: F32) -> Bool {
  water.currents.cells.items().all(velocity => velocity.length() < speed)
}

test "water that the flood draws in over the chart's edge doesn't run away" {
  set_time_limit(5m)
  expect is_slower_than(water_after(16 * 60, shore_with_gap(22), []), 25)
}

test "the water calms down after wild digging, heaping and stirring, even at the chart's edges" {
  set_time_limit(5m)
  var shore = Shore(), water = Water(shore), tide = Tide(shore)
  for k in 0..600 {
    at = vec2(random(k / 10), random(k / 10 + 500)) * world_size
    var stirrers = List<Stirrer>()
    if k < 360 {
      shore.reshape(if k % 20 < 10 { :heap } else { :dig }, at, at + F32(k % 10) * 6)
      tide.survey(shore, Inlet.of(shore))
      water.survey(shore)
      for from in [at - 20, vec2(320, 0), vec2(320, 216), vec2(384, 100)] {
        velocity = (vec2(320, 100) - from).normalize_or_zero() * 75
        stirrers.push(Stirrer { from, to: from, radius: 8, velocity })
      }
    }

    tide.step(tick)
    water.step(tide, gpu.Buffer.of(stirrers), 0, tick)
    expect is_slower_than(water, 400)
  }

  expect is_slower_than(water, 100)
}
