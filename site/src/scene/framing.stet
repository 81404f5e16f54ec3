// How the chart is fitted into the window. All of it shows, with more forest and sea around it. In
// a tall window, east and south trade places, so that the sea is at the bottom.
import graphics { Fragment }
import shading { Camera2d, Quad, Vec2, smoothstep, vec2 }
import ../bay/shapes { world_size }

// `pixel` is the size of one pixel, in cells.
pub type Framing { pub readonly camera: Camera2d, pub readonly pixel: F32, is_tall: Bool }

pub fn Framing.new(width: F32, height: F32) -> Framing {
  is_tall = height > width
  chart_size = if is_tall { vec2(world_size.y, world_size.x) } else { world_size }
  pixel = max(chart_size.x / width, chart_size.y / height)
  size = vec2(width, height) * pixel
  Framing { camera: Camera2d { top_left: (chart_size - size) / 2, size }, pixel, is_tall }
}

// Goes from the chart's axes to the camera's, or back again.
pub fn Framing.turned(self, v: Vec2) -> Vec2 {
  if @is_tall { vec2(v.y, v.x) } else { v }
}

// The place on the chart that's at `uv`, which runs from (0, 0) to (1, 1) across the window.
pub fn Framing.place_at(self, uv: Vec2) -> Vec2 { @turned(@camera.top_left + uv * @camera.size) }

pub inline fn Framing.place_of(self, pixel: Fragment) -> Vec2 { @turned(pixel.position_2d()) }

pub fn Framing.square(self, center: Vec2, radius: F32) -> Quad {
  Quad.square(@turned(center), radius)
}

// How much of a pixel a shape covers, if the pixel's middle is this many cells outside it.
pub fn Framing.cover(self, distance: F32) -> F32 { smoothstep(@pixel, -@pixel, distance) }
