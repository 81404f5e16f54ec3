test "a wide window has the chart in its middle, with the sea on the right" {
  framing = Framing(1000, 432)
  expect framing.place_at(vec2(0.5, 0.5)) == vec2(192, 108)
  expect framing.place_at(vec2(1, 0)) == vec2(442, 0)
}

test "a tall window has the sea at the bottom" {
  framing = Framing(432, 1000)
  expect framing.place_at(vec2(0.5, 0.5)) == vec2(192, 108)
  expect framing.place_at(vec2(0, 1)) == vec2(442, 0)
}
