// Someone rowing about the bay. Each stroke leaves a pair of glowing eddies.
import math { tau }
import shading { Vec2, cos, direction, modulo, sin, smoothstep, vec2 }
import ../bay/shore { Shore }
import ../bay/water { Stirrer }
import ./swimmer { Swimmer, roaming_point, sides }

const stroke_seconds: F32 = 3
const oar_length: F32 = 11

// `stroke` is the angle that the rower has reached in the cycle of pulling and leaning forward.
pub data Boat { hull: Swimmer, stroke: F32 = 0.4 }

pub fn Boat.new() -> Boat {
  Boat {
    hull: Swimmer { at: vec2(70, 128), heading: vec2(1, 0), speed: 8, clearance: 14, agility: 0.6 },
  }
}

// How deep the blades are, from 0 in the air to 1 in the middle of a pull.
pub fn Boat.pull(self) -> F32 { smoothstep(0.2, 0.7, sin(@stroke)) }

// A point on an oar, relative to the hull. `along` is 0 at the oarlock and 1 at the tip.
pub fn Boat.oar_point(self, side: F32, along: F32) -> Vec2 {
  sweep = direction(cos(@stroke) * 0.7)
  vec2(-1.5, 3.6 * side) + vec2(sweep.y, sweep.x * side) * (along * oar_length)
}

pub fn Boat.lantern(self) -> Vec2 { @hull.place(vec2(6.3, 0)) }

pub fn Boat.step(edit self, shore: Shore, time: F32, seconds: F32) {
  @stroke = modulo(@stroke + seconds / stroke_seconds * tau, tau)
  @hull.speed += (@pull() * 12 - @hull.speed * 0.42) * seconds
  @hull.swim(roaming_point(time * 0.07 + 0.1) - @hull.at, shore, seconds)
}

pub fn Boat.stir(self, edit stirrers: List<Stirrer>) {
  (bow, stern) = (@hull.place(vec2(8, 0)), @hull.place(vec2(-6, 0)))
  stirrers.push(Stirrer { from: bow, to: stern, radius: 2, velocity: @hull.velocity() * 0.6 })
  if @pull() == 0 { return }

  for side in sides {
    (from, to) = (@hull.place(@oar_point(side, 0.8)), @hull.place(@oar_point(side, 1)))
    stirrers.push(Stirrer { from, to, radius: 1, velocity: @hull.heading * (@pull() * -20) })
  }
}
