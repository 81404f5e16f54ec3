// A loose school of mullet. They dart and coast, and scatter from anything that comes close.
import math { tau }
import shading { Vec2, direction, fract, modulo, random, sin, sqrt, vec2 }
import ../bay/shore { Shore }
import ../bay/water { Stirrer }
import ./swimmer { Swimmer, roaming_point }

const school_size = 13
const wary_distance: F32 = 24

// `slot` is its place in the school. `fright` fades from 1 after a scare, and `tail` is the angle
// that its tail has reached in a beat.
pub data Fish { body: Swimmer, slot: Vec2, character: F32, fright: F32 = 0, tail: F32 = 0 }

pub fn school() -> List<Fish> {
  List.filled_by(school_size, k => {
    slot = direction(F32(k) * 2.4) * (sqrt(F32(k)) * 7)
    body = Swimmer {
      at: vec2(150, 58) + slot,
      heading: vec2(-1, 0),
      speed: 9,
      clearance: 7,
      agility: 4,
    }

    Fish { body, slot, character: random(k) }
  })
}

pub fn Fish.step(edit self, shore: Shore, threats: [Vec2], time: F32, seconds: F32) {
  goal = roaming_point(3.4 + time * 0.09) + @slot * 1.5
  var wish = @body.heading * (2 + @fright * 20) + (goal - @body.at).normalize_or_zero()
  @fright = max(@fright - seconds, 0)
  if threats.first_where(threat => (threat - @body.at).length() < wary_distance) is some(threat) {
    (wish, @fright) = (@body.at - threat, 1)
  }

  is_darting = fract(time * (0.2 + @character * 0.15) + @character * 7) < 0.12
  effort: F32 = if is_darting { 26 } else { 7 }
  @body.speed += (max(effort, @fright * 42) - @body.speed) * 4 * seconds
  @body.swim(wish, shore, seconds)
  @tail = modulo(@tail + (4 + @body.speed * 0.6) * seconds, tau)
}

pub fn Fish.stirrer(self) -> Stirrer {
  flick = @body.heading.perpendicular() * sin(@tail) * 0.25
  Stirrer {
    from: @body.place(vec2(2, 0)),
    to: @body.place(vec2(-2, 0)),
    radius: 0.3,
    velocity: (@body.heading * 0.5 + flick) * @body.speed,
  }
}
