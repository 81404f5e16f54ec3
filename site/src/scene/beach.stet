// The color of dry land: sand, pebbles, and the floor of the forest.
import shading { Rgb, Vec2, floor, mix, noise, rgb, sin, smoothstep, vec2 }
import ../bay/shapes { rough_noise }
import ../bay/shore { Ground }
import ./night { toward_moon }

const sand = rgb(0.9, 0.95, 0.92)
const leaf_litter = rgb(0.03, 0.07, 0.06)

// The share of the light that the ground gives back. `dryness` is its height above the waterline,
// and `tilt` is how much it leans toward the moon.
pub fn color(at: Vec2, ground: Ground, dryness: F32, tilt: F32) -> Rgb {
  mottle = rough_noise(at / 5)
  ripples = sin(at.dot(vec2(2.2, 1.4)) + mottle * 14) * 0.05
  grain = (noise(at * 3.1) - 0.5) * 0.2
  damp = mix(0.42, 1, smoothstep(0, 2.6, dryness + mottle - 0.5))
  bare = sand * ((0.6 + mottle * 0.4 + tilt * 0.2 + ripples + grain) * damp * pebbles(at))
  bare.mix(leaf_litter, smoothstep(9, 13, ground.wild + (mottle - 0.5) * 6))
}

// How much pebbles lighten or darken the sand. Each square of a lattice may have one in it.
fn pebbles(at: Vec2) -> F32 {
  square = (at / 3.5).map(floor)
  center = (square + 0.3 + vec2(noise(square), noise(square + 40)) * 0.4) * 3.5
  radius = (noise(square + 90) - 0.72) * 3.2
  if radius < 0.15 { return 1 }

  offset = (at - center) / radius
  mix(1, 0.6 + offset.dot(toward_moon) * 0.5, smoothstep(1.1, 0.8, offset.length()))
}
