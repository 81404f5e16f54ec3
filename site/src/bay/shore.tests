test "the bay opens to the sea between two headlands" {
  shore = Shore()
  expect every x in 130..384 { shore.height_at(vec2(F32(x), 108)) < -20 }
  expect shore.height_at(vec2(288, 40)) > 0 and shore.height_at(vec2(288, 180)) > 0
}

test "a sandbar is dry along its stroke and bare of trees, and a channel can be dug through it" {
  var shore = Shore()
  shore.reshape(:heap, vec2(288, 60), vec2(288, 160))
  expect every y in 60..160 { shore.height_at(vec2(288, F32(y))) > 0 }
  expect shore.height_at(vec2(278, 108)) < 0
  expect shore.cells[chart.index_of(288, 108)].wild < 0

  shore.reshape(:dig, vec2(270, 108), vec2(300, 108))
  expect shore.height_at(vec2(288, 108)) < 0 and shore.height_at(vec2(288, 120)) > 0
}

test "no digging opens the bay to the north, west or south, and no sand fills the sea" {
  var shore = Shore()
  for corner in [vec2(-50, -50), vec2(-50, 300), vec2(150, -50), vec2(150, 300)] {
    shore.reshape(:dig, vec2(150, 108), corner)
  }

  shore.reshape(:heap, vec2(300, 108), vec2(500, 108))
  expect every y in 0..216 { shore.height_at(vec2(0, F32(y))) > 0 }
  expect every x in 0..288 { shore.height_at(vec2(F32(x), 0)) > 0 }
  expect every x in 0..288 { shore.height_at(vec2(F32(x), 216)) > 0 }
  expect shore.height_at(vec2(330, 108)) < 0
}

test "the spade leaves the roots of both headlands" {
  var shore = Shore()
  for x in 0..400 by 4 {
    for y in [-50, 300] { shore.reshape(:dig, vec2(F32(x), F32(y)), vec2(400, F32(y))) }
  }

  expect every y in 0..18 { shore.height_at(vec2(290, F32(y))) > 0 }
  expect every y in 198..216 { shore.height_at(vec2(290, F32(y))) > 0 }
  expect [22, 194].all(y => shore.height_at(vec2(290, F32(y))) < 0)
  expect [8, 207].all(y => shore.height_at(vec2(100, F32(y))) < 0)
}
