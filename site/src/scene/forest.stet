// The trees around the bay. They have no state: each square of a lattice has room for one, and it
// stands there unless the ground is wet or has been dug away.
import gpu
import graphics { Grid, RenderPass }
import math { tau }
import shading {
  Rgba, Vec2, floor, fract, noise, rgb, saturate, sin, smoothstep, sqrt, transparent, vec2,
}
import ../bay/shore { Ground }
import ./figures { lit }
import ./glow { Glow }
import ./night { Night, ground_at, toward_moon }

const spacing: F32 = 8
const lattice_corner: Vec2 = vec2(-244, -99)
const lattice_columns = 71
const tree_count = lattice_columns * 51

// Going through the lattice by this prime makes the crowns overlap in no visible order.
const shuffle = 1409

const dark_leaves = rgb(0.1, 0.4, 0.36)
const pale_leaves = rgb(0.28, 0.54, 0.32)
const palm_leaves = rgb(0.22, 0.56, 0.38)
const frond_count = 9

// `character` is a number from 0 to 1 that makes each tree a little different.
data Tree { at: Vec2, radius: F32, character: F32, is_palm: Bool }

pub fn draw(edit pass: RenderPass, ground: Grid<Ground>, night: Night, glow: Glow) {
  // The palms are taller, so they come after all of the others.
  trees = gpu.Buffer.filled_by(
    2 * tree_count,
    k => tree_in(k % tree_count * shuffle % tree_count, k >= tree_count, ground),
  )

  pass.draw_quads(
    trees,
    :premultiplied,
    tree => night.framing.square(tree.at, tree.radius * 1.4),
    (pixel, tree) => {
      at = night.framing.place_of(pixel)
      point = (at - tree.at) / tree.radius
      painted = if tree.is_palm { tree.fronds(point, night) } else { tree.crown(point, night) }
      lit(painted, glow.nearby(at) * 3)
    },
  )
}

// Where there's no tree, this gives one with no radius. Palms only grow at the top of the beach.
fn tree_in(square: Int, is_palm: Bool, ground: Grid<Ground>) -> Tree {
  corner = vec2(F32(square % lattice_columns), F32(square / lattice_columns))
  at = lattice_corner + (corner + vec2(noise(corner), noise(corner + 100))) * spacing
  (character, inland) = (noise(corner + 200), ground_at(ground, at).wild)
  radius = if is_palm {
    if 5 < inland < 11.5 and character > 0.25 { 5.5 + character * 3 } else { 0 }
  } else {
    if inland > 8 { min(5 + character * 4.5, inland - 4) } else { 0 }
  }

  Tree { at, radius, character, is_palm }
}

// A ragged dome of leaves, with a soft shadow around it. `point` is in radii from the trunk.
fn Tree.crown(self, point: Vec2, night: Night) -> Rgba {
  swaying = point * @radius + @at + sin(night.time * 0.7 + @character * 40) * 0.15
  clumps = noise(swaying * 0.55)
  leaves = noise(swaying.rotate(vec2(1.6, 1.1)))
  outside = (point.length() - 0.62 - clumps * 0.33 - leaves * 0.15) * @radius
  cover = night.framing.cover(outside)

  facing_moon =
    point.dot(toward_moon) * 0.42 + (clumps - noise(swaying * 0.55 + toward_moon * 0.4)) * 0.7
  brightness = saturate(0.42 + facing_moon).powi(2) * (0.45 + smoothstep(0.35, 0.75, leaves)) + 0.05
  shadow = smoothstep(1.2, 0.6, (point + toward_moon * 0.2).length()) * 0.7
  (dark_leaves.mix(pale_leaves, fract(@character * 7)) * (brightness * cover)).with_alpha(
    max(cover, shadow)
  )
}

fn Tree.fronds(self, point: Vec2, night: Night) -> Rgba {
  reach = point.length()
  if reach < 0.001 or reach > 1.1 { return transparent }

  // Each frond curls a little, and the wind moves its tip.
  curl = reach * reach * (0.25 + sin(night.time * 0.9 + @character * 60) * 0.07)
  around = fract((point.y.atan2(point.x) + curl) / tau + @character * 9) * frond_count
  along = saturate(reach / (0.75 + noise(vec2(floor(around), @at.x)) * 0.35))
  across = (fract(around) - 0.5) * reach * tau / frond_count

  leaflets = 0.8 + sin((reach - across.abs() * 1.3) * 62) * 0.2
  half_width = sqrt(along * (1 - along)) * 0.3 * leaflets - 0.02
  cover = night.framing.cover((across.abs() - half_width) * @radius) * smoothstep(1, 0.96, along)
  brightness =
    0.2 + along * 0.5 + point.dot(toward_moon) * 0.35 + smoothstep(-0.02, 0.02, across) * 0.2
  (palm_leaves * brightness).opaque() * cover
}
