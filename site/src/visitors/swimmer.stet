// How anything that swims or rows finds its way about without running aground.
import shading { Vec2, direction, sin, smoothstep, vec2 }
import ../bay/shore { Shore }

// These are the left side and the right, as signs of a sideways offset.
pub const sides: [F32; _] = [-1, 1]

// `clearance` is how far it likes to keep from the shore, and `agility` is how fast it can turn, in
// radians a second.
pub data Swimmer { at: Vec2, heading: Vec2, speed: F32, clearance: F32, agility: F32 }

pub fn Swimmer.velocity(self) -> Vec2 { @heading * @speed }

// The place that's `offset.x` ahead of it, and `offset.y` to its right.
pub fn Swimmer.place(self, offset: Vec2) -> Vec2 { @at + offset.rotate(@heading) }

// Turns toward `wish`, unless the shore is in the way, and moves on.
pub fn Swimmer.swim(edit self, wish: Vec2, shore: Shore, seconds: F32) {
  ahead = @place(vec2(@clearance, 0))
  danger = smoothstep(-@clearance * 1.6, -@clearance * 0.4, shore.height_at(ahead))
  wanted = wish.normalize_or_zero() + shore.downhill_at(ahead) * (danger * 3)
  turn = @heading.cross(wanted).atan2(@heading.dot(wanted)).clamp(-1, 1) * @agility
  @heading = @heading.rotate(direction(turn * seconds)).normalize_or_zero()
  @at += @velocity() * seconds

  // If it has come too close, or sand has been heaped on it, it slides back into deeper water.
  aground = max(shore.height_at(@at) + @clearance / 2, 0)
  @at += shore.downhill_at(@at) * (aground * 20 * seconds)
}

// A point that roams all over the bay as `phase` grows, for a swimmer to follow.
pub fn roaming_point(phase: F32) -> Vec2 {
  vec2(148 + sin(phase) * 98, 110 + sin(phase * 1.62) * 55)
}
