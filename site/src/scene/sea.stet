// The color of the water by moonlight: its bed, its waves, and the sky that it mirrors.
import shading {
  Rgb, Vec2, cos, direction, exp, floor, mix, noise, rgb, sin, smoothstep, sqrt, vec2,
}
import ../bay/shapes { rough_noise }
import ./night { exposure, moonlight, toward_moon }

const deep_water = rgb(0.0012, 0.0038, 0.013)
const shallow_water = rgb(0.008, 0.034, 0.05)
const moon_at = vec2(352, 52)

// How steeply the surface slopes to the east and to the south. The bay is calmer than the sea.
pub fn wave_slope(at: Vec2, time: F32) -> Vec2 {
  bent = at + vec2(noise(at / 13 + time * 0.1), noise(at / 13 + 31 - time * 0.1)) * 7
  var slope = Vec2.zero(), frequency: F32 = 0.33
  for k in 0..7 {
    heading = direction(sin(F32(k) * 2.4) * 1.1)
    slope += heading * cos(bent.dot(heading) * frequency + time * sqrt(frequency) * 1.7 + F32(k))
    frequency *= 1.42
  }

  slope * mix(0.035, 0.15, exposure(at))
}

pub fn color(at: Vec2, depth: F32, slope: Vec2, time: F32) -> Rgb {
  bed(at + slope * 3, depth, time)
    + sky(at, slope, time)
    + moonlight * (foam(at, depth, time) * 0.05)
}

// Pale sand and dark sea grass show through the shallows, with a net of moonlight on them.
fn bed(at: Vec2, depth: F32, time: F32) -> Rgb {
  grass = smoothstep(0.45, 0.62, rough_noise(at / 11)) * smoothstep(2, 7, depth)
  net = 1 - (noise(at / 2.6 + time * 0.3) - noise(at.perpendicular() / 3.1 - time * 0.25)).abs()
  deep_water.mix(shallow_water, exp(-depth / 7) * (1 - grass * 0.55) * (0.85 + net.powi(12) * 0.35))
}

fn sky(at: Vec2, slope: Vec2, time: F32) -> Rgb {
  // The waves only nudge the moon's edge and shade its face. Any more would break it into pieces.
  from_moon = (at + slope * 3 - moon_at).length()
  disc = smoothstep(13, 7, from_moon) * (0.21 + slope.dot(toward_moon) * 0.09)
  moon = disc + exp(-from_moon / 17) * 0.04 + exp(-from_moon / 70) * 0.012
  sheen = max(slope.dot(toward_moon), 0) * 0.014
  moonlight * (moon + sheen + stars(at + slope * 3, time) * (1 - exposure(at)))
}

fn stars(at: Vec2, time: F32) -> F32 {
  square = (at / 11).map(floor)
  center = (square + 0.1 + vec2(noise(square), noise(square + 50)) * 0.8) * 11
  size = noise(square + 100)
  smoothstep(0.45, 0, (at - center).length()) * size.powi(6) * (0.13 + sin(time + size * 90) * 0.05)
}

// Small waves lap at the water's edge.
fn foam(at: Vec2, depth: F32, time: F32) -> F32 {
  lapping = smoothstep(0.6, 1, sin(depth * 2.4 + time * 1.3 + noise(at / 9) * 7))
  (lapping * smoothstep(4.5, 0, depth) * mix(0.3, 1, exposure(at)) + smoothstep(0.7, 0, depth))
    * noise(at * 0.6)
}
