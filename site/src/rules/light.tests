test "a plankter that's left alone stays ready" {
  var light = Light()
  for _ in 0..1000 { light = light.tick(false) }
  expect light == Light()
}

test "endless stirring gives flashes of 200 ticks, with rests of 600 between them" {
  var light = Light(), phases = List<Phase>()
  for _ in 0..1602 {
    light = light.tick(true)
    phases.push(light.phase)
  }

  cycle = List.filled(200, Phase.flashing) + List.filled(600, Phase.resting) + [Phase.ready]
  expect phases == cycle + cycle
}
