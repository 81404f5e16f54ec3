// An eagle ray, which sheds an eddy from each wing tip. It comes to look at a hand in the water.
import shading { Vec2, sin, smoothstep, vec2 }
import ../bay/shore { Shore }
import ../bay/water { Stirrer }
import ./swimmer { Swimmer, roaming_point, sides }

// `beat` runs from -1 with its wings up to 1 with them spread.
pub data Ray { body: Swimmer, beat: F32 = 0 }

pub fn Ray.new() -> Ray {
  Ray {
    body: Swimmer {
      at: vec2(130, 150),
      heading: vec2(0, -1),
      speed: 10,
      clearance: 12,
      agility: 0.9,
    },
  }
}

pub fn Ray.half_span(self) -> F32 { 8 + @beat * 1.3 }

pub fn Ray.step(edit self, shore: Shore, lure: Vec2?, time: F32, seconds: F32) {
  @beat = sin(time * 2.6)
  @body.speed = 10 + @beat * 2
  @body.swim((lure else roaming_point(1.9 - time * 0.06)) - @body.at, shore, seconds)
}

pub fn Ray.stir(self, edit stirrers: List<Stirrer>) {
  (nose, thrust) = (@body.place(vec2(5, 0)), smoothstep(-0.3, 1, @beat) * -15)
  for side in sides {
    tip = @body.place(vec2(-1.5, side * @half_span()))
    stirrers.push(Stirrer { from: nose, to: tip, radius: 0.3, velocity: @body.velocity() * 0.35 })
    stirrers.push(Stirrer { from: tip, to: tip, radius: 1.2, velocity: @body.heading * thrust })
  }
}
