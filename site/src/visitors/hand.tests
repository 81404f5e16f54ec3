import ../bay/helpers { tick }

fn stirrers_of(edit hand: Hand) -> List<Stirrer> {
  var stirrers = List<Stirrer>()
  hand.step(tick)
  hand.stir(tick, edit stirrers)
  stirrers
}

test "a hand stirs only while it's pressed, and not on its way to where it lands" {
  var hand = Hand()
  hand.point(vec2(10, 10), false)
  hand.point(vec2(50, 10), false)
  expect stirrers_of(edit hand).is_empty()

  hand.point(vec2(200, 100), true)
  fingers = stirrers_of(edit hand)[splash_jets..].map(finger => finger.velocity)
  expect fingers == List.filled(4, Vec2.zero())
}

test "a tap makes a short splash, even if it's over before the next tick" {
  var hand = Hand()
  hand.point(vec2(50, 50), true)
  hand.withdraw()
  jets = stirrers_of(edit hand)
  expect jets.size == 5 and jets.all(jet => jet.velocity.dot(jet.to - vec2(50, 50)) > 0)

  for _ in 0..10 { hand.step(tick) }
  expect stirrers_of(edit hand).is_empty()
}

test "an oar pushes the way that it's pulled, and no jerk is too hard for the water" {
  var hand = Hand { tool: :oar }
  hand.point(vec2(100, 100), true)
  hand.point(vec2(100, 9000), true)
  expect (stirrers_of(edit hand)[splash_jets].velocity - vec2(0, 75)).length() < 0.01
}
