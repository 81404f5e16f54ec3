// The rowing boat, with its oars and its rower in a straw hat.
import gpu
import graphics { RenderPass }
import shading { Rgba, Vec2, cos, rgb, saturate, smoothstep, sqrt, transparent, vec2 }
import ../bay/shapes { distance_to_stroke }
import ../visitors/boat { Boat }
import ../visitors/swimmer { sides }
import ./figures { lit, outside_ellipse, paint, relative }
import ./framing { Framing }
import ./glow { Glow }

const wood = rgb(0.7, 0.38, 0.17)
const shirt = rgb(0.6, 0.12, 0.08)
const straw = rgb(1.2, 0.95, 0.5)
pub const lantern_light = rgb(1, 0.5, 0.13)

pub fn draw(edit pass: RenderPass, rowed: Boat, framing: Framing, glow: Glow) {
  pass.draw_quads(
    gpu.Buffer.of([rowed]),
    :premultiplied,
    boat => framing.square(boat.hull.at, 18),
    (pixel, boat) => {
      at = framing.place_of(pixel)
      point = relative(at, boat.hull.at, boat.hull.heading)
      var painted = transparent
      paint_hull(edit painted, point, framing)
      paint_oars(edit painted, point, boat, framing)
      paint_rower(edit painted, point, boat, framing)
      lit(
        painted,
        glow.nearby(at) + lantern_light * (22 / ((at - boat.lantern()).length_squared() + 8)),
      )
    },
  )
}

fn paint_hull(edit painted: Rgba, point: Vec2, framing: Framing) {
  half_beam = 3.7 * (1 - ((point.x + 2) / 11.5).powi(2))
  outside = max(point.y.abs() - half_beam, -8.5 - point.x)
  planks = 0.3 + sqrt(saturate(cos(point.y / max(half_beam, 0.5) * 16) + 1)) * 0.2
  seats = min((point.x + 7.3).abs(), (point.x - 3.2).abs()) - 0.7

  paint(edit painted, wood * 1.5, framing.cover(outside))
  paint(edit painted, wood * (planks * smoothstep(0, -1.6, outside)), framing.cover(outside + 0.5))
  paint(edit painted, wood, framing.cover(max(seats, outside + 0.5)))
}

fn paint_oars(edit painted: Rgba, point: Vec2, boat: Boat, framing: Framing) {
  for side in sides {
    tip = boat.oar_point(side, 1)
    shaft = distance_to_stroke(point, boat.oar_point(side, -0.26), tip) - 0.22
    blade = distance_to_stroke(point, boat.oar_point(side, 0.76), tip) - 0.58
    paint(edit painted, wood * 1.4, framing.cover(min(shaft, blade)))
  }
}

// The rower faces the stern, and leans back with each pull.
fn paint_rower(edit painted: Rgba, point: Vec2, boat: Boat, framing: Framing) {
  neck = vec2(0.9 - cos(boat.stroke) * 0.9, 0)
  var body = outside_ellipse(point - neck, vec2(1.1, 2.1))
  for side in sides {
    arm = distance_to_stroke(point, neck + vec2(0, side * 1.7), boat.oar_point(side, -0.22)) - 0.42
    body = min(body, arm)
  }

  from_crown = (point - neck).length()
  paint(edit painted, shirt, framing.cover(body))
  paint(
    edit painted,
    straw * (0.7 + smoothstep(0.8, 0.5, from_crown) * 0.4),
    framing.cover(from_crown - 1.35),
  )
}
