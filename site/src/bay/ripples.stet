// The rings that spread from a knock. The water in one rocks out and back again, so the plankton
// feel its shear, but it carries nothing away.
import math { tau }
import shading { Vec2, sin, smoothstep }
import ../rules/chart { cells_per_meter }

// Lengths are in cells. A ripple spreads one on each tick, which is 15 m a second.
const reach = 30 * cells_per_meter
const width: F32 = 8
const fading_width: F32 = 8

// In cells a second. It's enough to set off the boldest plankter.
const rocking_speed: F32 = 24

// `radius` is how far its front has come.
pub data Ripple { center: Vec2, radius: i32 }

// How fast it's moving the water at a place.
pub fn Ripple.velocity_at(self, at: Vec2) -> Vec2 {
  distance = (at - @center).length()
  behind = F32(@radius) - distance
  if behind <= 0 or behind >= width { return Vec2.zero() }

  strength = smoothstep(F32(reach), F32(reach) - fading_width, distance)
  (at - @center).normalize_or_zero() * (sin(behind / width * tau) * strength * rocking_speed)
}

pub type Ripples { pub readonly all: List<Ripple> = [] }

pub fn Ripples.new() -> Ripples { Ripples {} }

pub fn Ripples.send_from(edit self, center: Vec2) {
  claim identical(@all, old @all + [Ripple { center, radius: 0 }])

  @all.push(Ripple { center, radius: 0 })
}

// Moves them on by a tick.
pub fn Ripples.spread(edit self) {
  // None is lost or doubled, and each spreads a quarter of a meter until it has come 30 m.
  claim identical(@all, (old @all)
    .filter(ripple => ripple.radius < 120)
    .map(ripple => Ripple { ..ripple, radius: ripple.radius + 1 }))

  @all.retain(ripple => ripple.radius < reach)
  for edit ripple in @all { ripple.radius += 1 }
}
