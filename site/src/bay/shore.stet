// The shape of the land, which the viewer can add to and dig away.
//
// A height is roughly the distance from the water's edge, in cells. It's positive on land and
// negative under water, so every bank slopes, and a narrow channel is also a shallow one.
import shading { Vec2, vec2 }
import ../rules/chart
import ./shapes { cell_at, center_of, distance_to_stroke, rough_noise, smooth_min, world_size }

pub const brush_radius: F32 = 7

// A stroke of the brush shapes the sea bed this far from its middle.
const brush_reach: F32 = 32
pub const deepest: F32 = brush_reach - brush_radius

// The brush stays inside these corners, so the bay's only way out is to the east, and there's
// always open sea beyond it.
const brush_top_left: Vec2 = vec2(14, 14)
const brush_bottom_right: Vec2 = vec2(F32(chart.inlet_column) + 28, world_size.y - 14)

// East of this column, the brush's northern and southern limits close in. If all of a headland
// could be dug away, the widest mouth would hold more plankton than a narrower one.
const headland_column: F32 = 190
const headland_slope: F32 = 0.125

// `wild` is the lowest that the ground has ever been here. Trees only grow where that's dry.
pub data Ground { height: F32, wild: F32 }
pub Ground is vector

pub type Shore { pub readonly cells: List<Ground> } where cells.size == chart.cell_count

pub fn Shore.new() -> Shore {
  cells = List.filled_by(chart.cell_count, k => {
    height = natural_height(center_of(k % chart.columns, k / chart.columns))
    Ground { height, wild: height }
  })

  Shore { cells }
}

// A lagoon with two islets, which opens to the sea between two headlands.
fn natural_height(at: Vec2) -> F32 {
  lagoon = blend(
    distance_to_stroke(at, vec2(140, 98), vec2(186, 110)) - 86,
    distance_to_stroke(at, vec2(71, 78), vec2(84, 142)) - 54,
  )

  mouth = distance_to_stroke(at, vec2(200, 108), vec2(400, 108)) - 40
  sea = 312 - at.x - (at.y - 108).abs() * 0.08
  islets = max(16 - (at - vec2(92, 66)).length(), 13 - (at - vec2(176, 152)).length())
  raggedness = (rough_noise(at / 30 + vec2(3, 8)) - 0.5) * 22
  max(max(blend(blend(lagoon, mouth), sea) + raggedness, islets + raggedness * 0.7), -deepest)
}

// Joins two stretches of water, and rounds off the land between them.
fn blend(a: F32, b: F32) -> F32 { smooth_min(a, b, 20) }

pub fn Shore.height_at(self, at: Vec2) -> F32 {
  (column, row) = cell_at(at)
  @cells[chart.index_of(column, row)].height
}

// The way to deeper water. Its length is 1, or 0 where the ground is flat.
pub fn Shore.downhill_at(self, at: Vec2) -> Vec2 {
  (east, south) = (vec2(2, 0), vec2(0, 2))
  fall = vec2(
    @height_at(at - east) - @height_at(at + east),
    @height_at(at - south) - @height_at(at + south),
  )
  fall.normalize_or_zero()
}

pub type Earthwork = heap | dig

// Heaps up a sandbar along a stroke, or digs a channel there.
pub fn Shore.reshape(edit self, work: Earthwork, from: Vec2, to: Vec2) {
  (start, end) = (within_reach(from, work), within_reach(to, work))
  (left, top) = cell_at(start.min(end) - brush_reach)
  (right, bottom) = cell_at(start.max(end) + brush_reach)
  for row in top..=bottom {
    for column in left..=right {
      inside = brush_radius - distance_to_stroke(center_of(column, row), start, end)
      edit ground = @cells[chart.index_of(column, row)]
      ground.height = match work {
        :heap => max(ground.height, inside)
        :dig => min(ground.height, -inside)
      }

      ground.wild = min(ground.wild, ground.height)
    }
  }
}

// The nearest place to `at` where the brush can go. Sand goes a little further inland than the
// spade, or a bar would always leave a crack against a bank that was dug to the limit.
pub fn within_reach(at: Vec2, work: Earthwork) -> Vec2 {
  overlap: F32 = if work == :heap { 3 } else { 0 }
  x = at.x.clamp(brush_top_left.x - overlap, brush_bottom_right.x)
  inset = max(x - headland_column, 0) * headland_slope - overlap
  vec2(x, min(max(at.y, brush_top_left.y + inset), brush_bottom_right.y - inset))
}
