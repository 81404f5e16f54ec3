import shading { vec2 }
import ./helpers { shore_with_gap, shore_with_mouth }

test "an inlet is measured between the tips of its sandbars" {
  inlet = Inlet.of(shore_with_gap(20))
  gap = inlet.widest_gap else panic("it's open")
  expect inlet.width == 20
  expect (gap.from - vec2(288, 98)).length() < 4 and (gap.to - vec2(288, 118)).length() < 4
}

test "a slanting bar closes the inlet, and two cuts through it are added up" {
  var shore = Shore()
  expect 70 < Inlet.of(shore).width < 95

  shore.reshape(:heap, vec2(296, 50), vec2(270, 170))
  expect Inlet.of(shore) == Inlet { width: 0, widest_gap: none }

  shore.reshape(:dig, vec2(260, 85), vec2(310, 85))
  shore.reshape(:dig, vec2(260, 130), vec2(310, 130))
  expect Inlet.of(shore).width == 28
}

test "a crack that's too thin to wade is still an inlet, and the beacons mark it" {
  inlet = Inlet.of(shore_with_gap(1, middle: 109.5))
  gap = inlet.widest_gap else panic("it's open")
  expect inlet.width == 1
  expect (gap.from - vec2(288, 109.5)).length() < 4 and (gap.to - vec2(288, 109.5)).length() < 4
}

test "sand can close even the widest mouth that the spade can dig" {
  var shore = shore_with_mouth(200)
  column = F32(each(250, 271, 288))
  shore.reshape(:heap, vec2(column, -50), vec2(column, 300))
  expect Inlet.of(shore).width == 0
}
