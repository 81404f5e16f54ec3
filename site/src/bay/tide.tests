import shading { Vec2, vec2 }
import ./helpers { open_to_the_sea, shore_with_gap, shore_with_mouth, shore_with_wall, tick }
import ./shore { Earthwork, brush_radius }

// How far the bay rises and falls in its second tide, as a share of how far the sea does.
fn range_in_bay(shore: Shore) -> F32 {
  var tide = Tide(shore), low: F32 = 1, high: F32 = -1
  for _ in 0..3600 { tide.step(tick) }
  for _ in 0..60 {
    for _ in 0..60 { tide.step(tick) }
    (low, high) = (min(low, tide.bay_level()), max(high, tide.bay_level()))
  }

  (high - low) / (2 * high_water)
}

test "the narrower the inlet, the less of the tide gets into the bay" {
  expect 0.75 < range_in_bay(Shore()) < 0.85
  expect 0.2 < range_in_bay(shore_with_gap(56)) < 0.3
  expect 0.1 < range_in_bay(shore_with_gap(28)) < 0.2
  expect 0.03 < range_in_bay(shore_with_gap(16)) < 0.1
  expect range_in_bay(shore_with_gap(-14)) < 0.01
}

test "a wall that's pared thin keeps the tide out, and a gap in it lets in only its own share" {
  var shore = shore_with_wall(288.5, 2.1)
  expect Inlet.of(shore).width == 0
  expect range_in_bay(shore) == 0

  shore.reshape(:dig, vec2(270, 108), vec2(300, 108))
  expect 0.03 < range_in_bay(shore) < 0.1
}

test "neither the tip of a sandbar nor a bump in the coast is taken for a wall" {
  plots = Tide(shore_with_gap(F32(each(8, 16, 32, 56, 120)))).plots
  for k, plot in plots {
    if plot.wetness == 0 or k % plot_columns >= first_sea_column { continue }
    expect plot.opens_east or plots[k + 1].wetness == 0
    expect plot.opens_south
      or k + plot_columns >= plot_count
      or plots[k + plot_columns].wetness == 0
  }
}

test "the wider the mouth is dug, the more of the tide gets in, but never more than the sea has" {
  set_time_limit(3m)
  ranges = [86, 92, 100, 120, 160].map(width => range_in_bay(shore_with_mouth(F32(width))))
  expect every k in 1..ranges.size { ranges[k - 1] < ranges[k] < 1 }
  expect 0.75 < ranges[0] < 0.85 and 0.9 < ranges[2]

  // Past that, the spade widens the bay that has to be filled as much as it does the mouth.
  expect (range_in_bay(shore_with_mouth(200)) - ranges[4]).abs() < 0.002
}

test "each stage of the tide is named for what the sea is doing" {
  var tide = Tide(Shore())
  stages: List<(Stage, F32)> = [(:high, 0.2), (:ebb, 0), (:low, -0.2), (:flood, 0)]
  for (stage, level) in stages {
    for _ in 0..900 { tide.step(tick) }
    expect tide.stage() == stage and (tide.sea_level() - level).abs() < 0.001
  }
}

// The fastest that the tide runs anywhere in its first ninety seconds, in plots a second.
fn peak_speed(shore: Shore) -> F32 {
  var tide = Tide(shore), peak: F32 = 0
  for k in 0..5400 {
    tide.step(tick)
    if k % 30 != 0 { continue }
    for plot in tide.plots {
      if plot.wetness > 0 {
        peak = max(peak, max(plot.east.abs(), plot.south.abs()) / plot.wetness)
      }
    }
  }

  peak
}

// A sandbar with a gap in it, so far inside the bay that it isn't taken for the inlet.
fn with_neck(take shore: Shore, gap: F32) -> Shore {
  shore.reshape(:heap, vec2(205, 14), vec2(205, 101 - gap / 2))
  shore.reshape(:heap, vec2(205, 202), vec2(205, 115 + gap / 2))
  shore
}

// The widest mouth's top speed is over 18, and the tide is nowhere near that.
test "the sea bed bounds the tide's speed, however wide the mouth is dug" {
  set_time_limit(3m)
  (dug, width) = each((100, 100), (120, 120), (160, 160), (200, 174))
  shore = shore_with_mouth(F32(dug))
  expect Inlet.of(shore).width == F32(width)
  expect 1.5 < peak_speed(shore) < 3
  expect 1.5 < peak_speed(with_neck(shore, F32(each(24, 48)))) < 4
}

test "a wall far inside closes the inlet, and leaves the tide and the coast current in the mouth" {
  var shore = shore_with_mouth(F32(each(86, 120)))
  before = Tide(shore)
  shore.reshape(:heap, vec2(190, 0), vec2(190, 216))
  expect Inlet.of(shore).width == 0
  expect (Tide(shore).top_speed, Tide(shore).sea_reach) == (before.top_speed, before.sea_reach)
}

// A sandbar from bank to bank, pared from both sides. Its measures are in quarters of a cell.
data Wall {
  north_end: Int where 960 <= it <= 1160,
  south_end: Int where 960 <= it <= 1160,
  thickness: Int where 4 <= it <= 56,
}

fn Wall.at(self, row: F32) -> Vec2 {
  vec2(F32(@north_end) + F32(@south_end - @north_end) * row / 216, row * 4) / 4
}

fn Wall.shore(self) -> Shore {
  var shore = Shore()
  shore.reshape(:heap, @at(28), @at(188))
  for side in [-1, 1] {
    beside = vec2(F32(side) * (F32(@thickness) / 8 + brush_radius), 0)
    shore.reshape(:dig, @at(60) + beside, @at(156) + beside)
  }

  shore
}

// How fast each cell's water is rising, twelve seconds into the first flood.
fn rises_in_the_flood(shore: Shore) -> List<F32> {
  var tide = Tide(shore)
  for _ in 0..720 { tide.step(tick) }
  rises = tide.rises()
  List.filled_by(chart.cell_count, k => rises[plot_of(k % chart.columns, k / chart.columns)])
}

test "no tide reaches water that's cut off from the sea" (wall: Wall) {
  set_time_limit(3m)
  shore = wall.shore()
  (is_open, rises) = (open_to_the_sea(shore), rises_in_the_flood(shore))
  expect every k, ground in shore.cells { ground.height >= 0 or is_open[k] or rises[k] == 0 }
}

data Cut { row: Int where 90 <= it <= 126, slant: Int where -15 <= it <= 15 }

test "the tide gets through a channel that's dug across any wall" (wall: Wall, cut: Cut) {
  set_time_limit(3m)
  var shore = wall.shore()
  (middle, half) = (wall.at(F32(cut.row)), vec2(20, F32(cut.slant)))
  shore.reshape(:dig, middle - half, middle + half)
  expect rises_in_the_flood(shore)[chart.index_of(140, 108)] > 0.0002
}

// A drag of the brush to a place in or near the mouth.
data Drag { work: Earthwork, x: Int where 220 <= it <= 320, y: Int where 50 <= it <= 170 }
type Drags = List<Drag> where it.size <= 12

// The water pours out of a cell, or drains into it, at the rate that `rises` gives.
test "however the shore is reshaped as the tide runs, each rise is real" (drags: Drags) {
  set_time_limit(3m)
  var shore = Shore(), tide = Tide(shore), brush = vec2(288, 108)
  for _ in 0..300 { tide.step(tick) }
  for drag in drags {
    to = vec2(F32(drag.x), F32(drag.y))
    shore.reshape(drag.work, replace(edit brush, to), to)
    tide.survey(shore, Inlet.of(shore))
    levels = tide.plots.map(plot => plot.level)
    tide.step(tick)
    for k, rise in tide.rises() {
      if k % plot_columns >= first_sea_column { continue }
      expect (tide.plots[k].level - levels[k] - rise * tick).abs() < 0.000001
    }
  }
}
