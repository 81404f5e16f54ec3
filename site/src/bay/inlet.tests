import shading { vec2 }
import ./helpers { share_open_to_the_sea, shore_with_bar, shore_with_gap, shore_with_mouth }

test "an inlet is measured between the tips of its sandbars" {
  inlet = Inlet.of(shore_with_gap(20))
  gap = inlet.widest_gap else panic("it's open")
  expect inlet.width == 20
  expect (gap.from - vec2(288, 98)).length() < 4 and (gap.to - vec2(288, 118)).length() < 4
}

test "a slanting bar closes the inlet, and two cuts through it are added up" {
  var shore = Shore()
  expect 70 < Inlet.of(shore).width < 95

  shore.reshape(:heap, vec2(296, 50), vec2(270, 170))
  expect Inlet.of(shore).width == 0 and Inlet.of(shore).widest_gap is none

  shore.reshape(:dig, vec2(260, 85), vec2(310, 85))
  shore.reshape(:dig, vec2(260, 130), vec2(310, 130))
  expect Inlet.of(shore).width == 28
}

test "a crack that's too thin to wade is still an inlet, and the beacons mark it" {
  inlet = Inlet.of(shore_with_gap(1, middle: 109.5))
  gap = inlet.widest_gap else panic("it's open")
  expect inlet.width == 1
  expect (gap.from - vec2(288, 109.5)).length() < 4 and (gap.to - vec2(288, 109.5)).length() < 4
}

test "sand can close even the widest mouth that the spade can dig" {
  var shore = shore_with_mouth(200)
  column = F32(each(250, 271, 288))
  shore.reshape(:heap, vec2(column, -50), vec2(column, 300))
  expect Inlet.of(shore).width == 0
}

test "a bar that bows 20 m inward closes the inlet, until it's dug through" {
  var shore = shore_with_bar([
    vec2(288, 50), vec2(288, 60), vec2(208, 90), vec2(208, 126), vec2(288, 156), vec2(288, 170),
  ])
  expect Inlet.of(shore).width == 0 and Inlet.of(shore).widest_gap is none

  shore.reshape(:dig, vec2(192, 108), vec2(224, 108))
  expect Inlet.of(shore).width > 0 and Inlet.of(shore).widest_gap is not none
}

fn shore_walled_at(column: F32) -> Shore { shore_with_bar([vec2(column, 0), vec2(column, 216)]) }

test "a wall 20 m inside the census line closes the inlet, and one 40 m inside it doesn't" {
  expect Inlet.of(shore_walled_at(208)).width == 0
  expect Inlet.of(shore_walled_at(128)).width == 86
  expect Inlet.of(shore_walled_at(128)).widest_gap == Inlet.of(Shore()).widest_gap
}

// A sandbar that wanders from the north shore to the south one. The spade may then dig beside its
// first bend, which leaves anything from a dent to a channel.
data Bend { x: Int where 40 <= it <= 320, y: Int where 20 <= it <= 196 }
type Offset = Int where -16 <= it <= 16

data Bar {
  north_end: Int where 40 <= it <= 295,
  bends: List<Bend> where 1 <= it.size <= 3,
  south_end: Int where 40 <= it <= 295,
  dig_offset: Offset?,
}

fn Bar.shore(self) -> Shore {
  bends = @bends.map(bend => vec2(F32(bend.x), F32(bend.y)))
  var shore = shore_with_bar([vec2(F32(@north_end), 0)] + bends + [vec2(F32(@south_end), 216)])
  if @dig_offset is some(offset) {
    shore.reshape(:dig, bends[0] + vec2(F32(offset), 0), bends[0] + vec2(40, 0))
  }

  shore
}

test "wherever sand runs, the inlet is closed just when it cuts off most of the bay" (bar: Bar) {
  set_time_limit(3m)
  shore = bar.shore()
  (inlet, is_cut_off) = (Inlet.of(shore), share_open_to_the_sea(shore) < 0.5)
  expect (inlet.width == 0) == is_cut_off
  expect (inlet.widest_gap is none) == is_cut_off
  expect inlet.share_reached == share_open_to_the_sea(shore)
}

fn fill_with_sand(edit shore: Shore, as_far_east_as: F32) {
  for row in 0..=216 by 6 {
    shore.reshape(:heap, vec2(0, F32(row)), vec2(as_far_east_as, F32(row)))
  }
}

test "a bay that's all sand is closed, and leaves nothing outside" {
  var shore = Shore()
  fill_with_sand(edit shore, 300)
  expect Inlet.of(shore).is_closed() and Inlet.of(shore).share_reached == 0
}
