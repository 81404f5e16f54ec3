// Reading the water's velocity, in cells a second.
//
// A cell's `x` is the flow through its west side, and its `y` is the flow through its north side.
// Keeping them on the sides makes it exact how much water enters each cell.
import graphics { Grid }
import shading { Vec2, Vec4, floor, mix, vec2, vec4 }

pub type Currents = Grid<Vec2>

pub inline fn velocity_at(currents: Currents, at: Vec2) -> Vec2 {
  vec2(
    linear(at - vec2(0, 0.5), (column, row) => currents.at(column, row).x),
    linear(at - vec2(0.5, 0), (column, row) => currents.at(column, row).y),
  )
}

// What a cell holds after the water has carried its own motion along for a while.
pub inline fn carried(currents: Currents, column: Int, row: Int, seconds: F32) -> Vec2 {
  corner = vec2(F32(column), F32(row))
  west_source = corner - velocity_at(currents, corner + vec2(0, 0.5)) * seconds
  north_source = corner - velocity_at(currents, corner + vec2(0.5, 0)) * seconds
  vec2(
    cubic(west_source, (x, y) => currents.at(x, y).x),
    cubic(north_source, (x, y) => currents.at(x, y).y),
  )
}

// The whole part and the fraction of a coordinate. The limits keep a shader's numbers to 32 bits.
inline fn split(x: F32) -> (Int, F32) { (floor(x).to_int_clamped(-1000, 1000), x - floor(x)) }

inline fn linear(at: Vec2, value: pure fn(Int, Int) -> F32) -> F32 {
  ((x, across), (y, down)) = (split(at.x), split(at.y))
  upper = mix(value(x, y), value(x + 1, y), across)
  lower = mix(value(x, y + 1), value(x + 1, y + 1), across)
  mix(upper, lower, down)
}

// Blending in straight lines on every tick would smear small eddies away, and a curve through
// sixteen cells keeps them.
inline fn cubic(at: Vec2, value: pure fn(Int, Int) -> F32) -> F32 {
  ((x, across), (y, down)) = (split(at.x), split(at.y))
  (column_weights, row_weights) = (cubic_weights(across), cubic_weights(down))
  var sum: F32 = 0
  for k in 0..4 {
    row = y + k - 1
    values = vec4(value(x - 1, row), value(x, row), value(x + 1, row), value(x + 2, row))
    sum += values.dot(column_weights) * row_weights.component(k)
  }

  sum
}

// Lagrange's weights for the values at -1, 0, 1 and 2.
inline fn cubic_weights(t: F32) -> Vec4 {
  (a, b, c, d) = (t + 1, t, t - 1, t - 2)
  vec4(-b * c * d / 6, a * c * d / 2, -a * b * d / 2, a * b * c / 6)
}
