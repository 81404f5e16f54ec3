import shading { Vec2, vec2 }
import ../rules/chart
import ./shapes { center_of }
import ./shore { Shore }

pub const tick: F32 = 1.0 / 60.0

// Two sandbars across the mouth, with a gap of this many cells between them.
pub fn shore_with_gap(gap: F32, middle: F32 = 108) -> Shore {
  var barred = Shore()
  setback = gap / 2 + shore.brush_radius
  barred.reshape(:heap, vec2(288, 50), vec2(288, middle - setback))
  barred.reshape(:heap, vec2(288, 166), vec2(288, middle + setback))
  barred
}

// A sandbar across the mouth, which the spade has pared from both sides to this many cells.
pub fn shore_with_wall(column: F32, thickness: F32, slant: F32 = 0) -> Shore {
  var walled = Shore()
  walled.reshape(:heap, vec2(column - slant, 38), vec2(column + slant, 178))
  for side in [-1, 1] {
    beside = column + F32(side) * (thickness / 2 + shore.brush_radius)
    walled.reshape(:dig, vec2(beside - slant / 2, 73), vec2(beside + slant / 2, 143))
  }

  walled
}

// The headlands dug away, to leave a mouth of this many cells. The untouched one is 86, and at 200
// the spade goes as far as it can.
pub fn shore_with_mouth(width: F32) -> Shore {
  var dug = Shore()
  for k in 0..=48 {
    row = 108 + (width / 2 - shore.brush_radius) * F32(k - 24) / 24
    dug.reshape(:dig, vec2(220, row), vec2(316, row))
  }

  dug
}

// One unbroken sandbar through these places.
pub fn shore_with_bar(places: [Vec2]) -> Shore {
  var barred = Shore()
  for k in 1..places.size { barred.reshape(:heap, places[k - 1], places[k]) }
  barred
}

// Which cells a swimmer could get to from the open sea, over ground that's lower than `barrier`.
pub fn open_to_the_sea(shore: Shore, barrier: F32 = 0) -> List<Bool> {
  var is_reached = List.filled(chart.cell_count, false), waiting: List<(Int, Int)> = [(370, 108)]
  while waiting.pop() is some((x, y)) {
    if shore.height_at(center_of(x, y)) >= barrier { continue }
    if replace(edit is_reached[chart.index_of(x, y)], true) { continue }
    waiting.extend([(x - 1, y), (x + 1, y), (x, y - 1), (x, y + 1)])
  }

  is_reached
}

// The share of the water west of the census line that no watertight sand keeps from the sea.
pub fn share_open_to_the_sea(shore: Shore) -> F64 {
  is_open = open_to_the_sea(shore, barrier: 1)
  water = List
    .filled_by(chart.cell_count, k => k)
    .filter(k => k % 384 < 288 and shore.cells[k].height < 0)
  F64(water.count(k => is_open[k])) / F64(water.size)
}
