import ./currents { velocity_at }
import ./helpers { shore_with_gap, tick }

fn water_after(ticks: Int, shore: Shore, stirrers: [Stirrer]) -> Water {
  var water = Water(shore), tide = Tide(shore)
  for _ in 0..ticks {
    tide.step(tick)
    water.step(tide, gpu.Buffer.of(stirrers), 0, tick)
  }

  water
}

test "a push drives the water ahead of it, and back along both sides" {
  oar = Stirrer { from: vec2(150, 100), to: vec2(158, 100), radius: 3, velocity: vec2(0, 60) }
  water = water_after(10, Shore(), [oar])
  expect velocity_at(water.currents, vec2(154, 100)).y > 40
  expect velocity_at(water.currents, vec2(154, 108)).y > 5
  expect velocity_at(water.currents, vec2(142, 100)).y < -5
  expect velocity_at(water.currents, vec2(166, 100)).y < -5
  expect water.flows.at(154, 100).south > 40 * 16 and water.flows.at(154, 100).east.abs() < 5 * 16
}

test "the flood runs in through the inlet, and not through the sand beside it" {
  water = water_after(240, shore_with_gap(28), [])
  expect velocity_at(water.currents, vec2(288, 108)).x < -2
  expect velocity_at(water.currents, vec2(288, 80)) == Vec2.zero()
  expect velocity_at(water.currents, vec2(370, 108)).y > 5
}
