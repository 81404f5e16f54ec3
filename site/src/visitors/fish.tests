import ../bay/helpers { tick }

test "a fish turns and bolts from a threat in its path" {
  var calm = school()[0], scared = school()[0]
  (shore, threat) = (Shore(), vec2(135, 60))
  for k in 0..90 {
    calm.step(shore, [], F32(k) * tick, tick)
    scared.step(shore, [threat], F32(k) * tick, tick)
  }

  expect (calm.body.at - threat).length() < 15 and (scared.body.at - threat).length() > 25
}

test "fish stay in the water for five minutes, even when they're chased" {
  var fishes = school()
  shore = Shore()
  for k in 0..300 * 60 {
    chaser = fishes[0].body.place(vec2(-10, 0))
    for edit fish in fishes { fish.step(shore, [chaser], F32(k) * tick, tick) }
    expect fishes.all(fish => shore.height_at(fish.body.at) < 0)
  }
}
