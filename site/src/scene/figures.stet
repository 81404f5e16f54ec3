// What the shaders of boats, animals and tools have in common. Each figure is cut out of a square,
// in coordinates of its own where x is ahead and y is to its right.
import shading { Rgb, Rgba, Vec2, vec2 }
import ./night { as_seen, moonlight }

pub fn relative(at: Vec2, center: Vec2, heading: Vec2) -> Vec2 {
  (at - center).rotate(vec2(heading.x, -heading.y))
}

// Roughly how far a point is outside an ellipse around the origin.
pub fn outside_ellipse(point: Vec2, radii: Vec2) -> F32 {
  ((point / radii).length() - 1) * min(radii.x, radii.y)
}

// Paints a color over part of a pixel. Paint is premultiplied.
pub fn paint(edit canvas: Rgba, color: Rgb, cover: F32) {
  canvas = canvas.mix(color.opaque(), cover)
}

// How paint looks under the moon, with the plankton's glow on it.
pub fn lit(painted: Rgba, glow: Rgb) -> Rgba {
  as_seen(painted.rgb() * (moonlight * 0.14 + glow * 0.25)).with_alpha(painted.a)
}
