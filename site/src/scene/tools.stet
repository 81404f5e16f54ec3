// The viewer's hand, or the tool that's in it.
import gpu
import graphics { RenderPass }
import shading { Rgb, Rgba, Vec2, noise, rgb, smoothstep, transparent, vec2 }
import ../bay/shapes { distance_to_stroke, smooth_min }
import ../bay/shore { Earthwork, brush_radius, within_reach }
import ../visitors/hand { Hand, Tool, blade_half_length, fingertips }
import ./figures { lit, outside_ellipse, paint, relative }
import ./framing { Framing }
import ./glow { Glow }

const skin = rgb(1, 0.6, 0.42)
const wood = rgb(1.1, 0.55, 0.2)

// No tool reaches farther than this from the pointer.
const reach: F32 = 42

data Pose { tool: Tool, at: Vec2, heading: Vec2, dip: F32 }

pub fn draw(edit pass: RenderPass, hand: Hand, framing: Framing, glow: Glow) {
  if hand.pointer is none { return }
  pass.draw_quads(
    gpu.Buffer.of([Pose { tool: hand.tool, at: hand.at, heading: hand.heading, dip: hand.dip }]),
    :premultiplied,
    pose => framing.square(pose.at, reach),
    (pixel, pose) => {
      at = framing.place_of(pixel)
      color(pose, at, framing, glow.nearby(at))
    },
  )
}

fn color(pose: Pose, at: Vec2, framing: Framing, glow: Rgb) -> Rgba {
  // A tool that's lifted is nearer to the eye, so it looks larger.
  point = relative(at, pose.at, pose.heading) / (1.12 - pose.dip * 0.12)
  presence = 0.8 + pose.dip * 0.2
  match pose.tool {
    :fingers => lit(trailing_hand(point, framing), glow) * presence
    :oar => lit(oar(point, framing), glow) * presence
    :sand => rgb(0.5, 0.42, 0.26).opaque() * brush_ring(pose, :heap, at, framing)
    :spade => rgb(0.14, 0.4, 0.5).opaque() * brush_ring(pose, :dig, at, framing)
  }
}

fn brush_ring(pose: Pose, work: Earthwork, at: Vec2, framing: Framing) -> F32 {
  framing.cover(((at - within_reach(pose.at, work)).length() - brush_radius).abs() - 0.1)
}

// The wrist leads and fades into the dark, and the fingers trail behind it.
fn trailing_hand(point: Vec2, framing: Framing) -> Rgba {
  var digits = distance_to_stroke(point, vec2(13.5, 3), vec2(8, 8.2)) - 1.15
  for tip in fingertips {
    digits = min(digits, distance_to_stroke(point, tip, vec2(8, tip.y * 0.48)) - 0.95)
  }

  palm = outside_ellipse(point - vec2(11, 0), vec2(5, 4.1))
  arm = distance_to_stroke(point, vec2(14, 0), vec2(36, 0)) - 2.7
  outside = smooth_min(smooth_min(palm, arm, 2), digits, 1.2)
  rounding = 0.45 + smoothstep(0, -1.3, outside) * 0.5
  (skin * rounding).opaque() * (framing.cover(outside) * smoothstep(30, 16, point.x))
}

fn oar(point: Vec2, framing: Framing) -> Rgba {
  blade = outside_ellipse(point, vec2(2.6, blade_half_length + 2))
  shaft = distance_to_stroke(point, Vec2.zero(), vec2(0, 36)) - 0.65
  var painted = transparent
  paint(edit painted, wood * (0.55 + noise(point * vec2(3, 0.2)) * 0.35), framing.cover(blade))
  paint(edit painted, wood * (1.1 - point.x.abs()), framing.cover(shaft))
  painted * smoothstep(36, 20, point.y)
}
