// Geometry that the simulation and the shaders share. Lengths are in cells.
import shading { Vec2, noise, saturate, vec2 }
import ../rules/chart

pub const world_size: Vec2 = vec2(F32(chart.columns), F32(chart.rows))

pub inline fn center_of(column: Int, row: Int) -> Vec2 { vec2(F32(column) + 0.5, F32(row) + 0.5) }

// The column and row of the cell that's nearest to a place.
pub inline fn cell_at(at: Vec2) -> (Int, Int) {
  (at.x.to_int_clamped(0, chart.columns - 1), at.y.to_int_clamped(0, chart.rows - 1))
}

pub fn distance_to_stroke(at: Vec2, from: Vec2, to: Vec2) -> F32 {
  span = to - from
  along = saturate((at - from).dot(span) / max(span.length_squared(), 0.0001))
  (at - from - span * along).length()
}

// Noise from 0 to 1 that has detail at three sizes.
pub fn rough_noise(at: Vec2) -> F32 {
  turn = vec2(1.7, 1.3)
  finer = at.rotate(turn)
  noise(at) * 0.57 + noise(finer) * 0.29 + noise(finer.rotate(turn)) * 0.14
}

// The lower of two numbers, with the corner rounded off where they're within `softness`.
pub fn smooth_min(a: F32, b: F32, softness: F32) -> F32 {
  overlap = max(1 - (a - b).abs() / softness, 0)
  min(a, b) - overlap * overlap * softness / 4
}
