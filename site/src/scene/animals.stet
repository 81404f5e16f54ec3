// The fish and the ray. They're dim shapes under the surface, which show best against their wakes.
import gpu
import graphics { RenderPass }
import shading { Rgba, Vec2, noise, rgb, sin, smoothstep, vec2 }
import ../bay/shapes { distance_to_stroke, smooth_min }
import ../visitors/fish { Fish }
import ../visitors/ray { Ray }
import ../world { World }
import ./figures { lit, outside_ellipse, relative }
import ./framing { Framing }
import ./glow { Glow }

const scales = rgb(0.24, 0.6, 0.8)
const ray_skin = rgb(0.07, 0.19, 0.36)
const ray_spots = rgb(0.6, 1, 1.2)

// An animal that's been buried by a great heap of sand stays hidden until it's dug out.
pub fn draw(edit pass: RenderPass, world: World, framing: Framing, glow: Glow) {
  pass.draw_quads(
    gpu.Buffer.of([world.ray].filter(ray => world.bay.shore.height_at(ray.body.at) < 0)),
    :premultiplied,
    ray => framing.square(ray.body.at, 19),
    (pixel, ray) => {
      at = framing.place_of(pixel)
      lit(ray_paint(ray, relative(at, ray.body.at, ray.body.heading), framing), glow.nearby(at))
    },
  )

  pass.draw_quads(
    gpu.Buffer.of(world.school.filter(fish => world.bay.shore.height_at(fish.body.at) < 0)),
    :premultiplied,
    fish => framing.square(fish.body.at, 4),
    (pixel, fish) => {
      at = framing.place_of(pixel)
      lit(fish_paint(fish, relative(at, fish.body.at, fish.body.heading), framing), glow.nearby(at))
    },
  )
}

fn fish_paint(fish: Fish, point: Vec2, framing: Framing) -> Rgba {
  // A wave runs down the body, and grows toward the tail.
  (x, y) = (point.x, (point.y + sin(fish.tail + point.x * 0.9) * (2 - point.x) * 0.1).abs())
  body = y - 0.65 * (1 - ((x - 0.3) / 2.5).powi(2))
  tail = max(y + (x + 1.8) * 0.6, -2.8 - y * 0.7 - x)
  (scales * (0.5 + y * 1.3)).opaque() * framing.cover(min(body, tail))
}

fn ray_paint(ray: Ray, point: Vec2, framing: Framing) -> Rgba {
  outward = point.y.abs() / ray.half_span()
  leading_edge = 3.8 - outward * 2.2 - outward.powi(3) * 3.8
  trailing_edge = -4.6 + outward * 6.2 - outward * outward * 3.8
  wings = max(max(point.x - leading_edge, trailing_edge - point.x), (outward - 1) * 8)
  trunk = outside_ellipse(point, vec2(5.8, 1.5))
  whip = distance_to_stroke(
    point + vec2(0, ray.beat * point.x * point.x * 0.003),
    Vec2.zero(),
    vec2(-17, 0),
  ) - 0.12

  spotted = smoothstep(0.72, 0.85, noise(vec2(point.x, outward * 8).rotate(vec2(1.3, 0.9))))
  skin = ray_skin.mix(ray_spots, spotted) * (1 + smoothstep(1, -1, trunk))
  skin.opaque() * framing.cover(min(smooth_min(wings, trunk, 0.8), whip))
}
