// The viewer's hand, and whatever is in it. It follows the pointer smoothly.
import math { tau }
import shading { Vec2, direction, saturate, vec2 }
import ../bay/shore { Earthwork }
import ../bay/water { Stirrer }

pub type Tool = fingers | oar | sand | spade

pub fn Tool.earthwork(self) -> Earthwork? {
  match self {
    :sand => :heap
    :spade => :dig
    :fingers | :oar => none
  }
}

pub fn Tool.moves_earth(self) -> Bool { @earthwork() is not none }

// The hand can't push the water faster than this, in cells a second, though it can move faster.
const hardest_push: F32 = 75

// Where each fingertip is, ahead of the pointer and to its right.
pub const fingertips: [Vec2; _] = [vec2(1.5, -6.3), vec2(-0.7, -2.2), vec2(-1, 2), vec2(0.3, 6.2)]
pub const blade_half_length: F32 = 6

// Plunging in throws out this many jets of water, for this long.
const splash_jets = 5
const splash_seconds: F32 = 0.15

// `heading` is the way that it has been moving. `dip` runs from 0 in the air to 1 in the water.
pub type Hand {
  pub tool: Tool = :fingers,
  pub readonly at: Vec2 = Vec2.zero(),
  pub readonly heading: Vec2 = vec2(0.6, 0.8),
  pub readonly dip: F32 = 0,
  pub readonly pointer: Vec2? = none,
  pub readonly is_pressed: Bool = false,
  velocity: Vec2 = Vec2.zero(),
  splash_left: F32 = 0,
}

pub fn Hand.new() -> Hand { Hand {} }

pub fn Hand.point(edit self, at: Vec2, is_pressed: Bool) {
  is_landing = is_pressed and not @is_pressed

  // A finger that lands somewhere new hasn't swept through the water on its way there.
  if @pointer is none or is_landing { @at = at }
  (@pointer, @is_pressed) = (at, is_pressed)
  if is_landing and @is_in_water() { @splash_left = splash_seconds }
}

pub fn Hand.withdraw(edit self) { (@pointer, @is_pressed) = (none, false) }

pub fn Hand.step(edit self, seconds: F32) {
  @velocity = ((@pointer else @at) - @at) * 16
  @at += @velocity * seconds
  @heading = (@heading + @velocity * seconds * 0.1).normalize() else @heading
  @splash_left = max(@splash_left - seconds, 0)
  @dip = saturate(@dip + (if @is_pressed { 8 } else { -8 }) * seconds)
}

pub fn Hand.is_in_water(self) -> Bool { @is_pressed and @tool is :fingers | :oar }

pub fn Hand.stir(self, seconds: F32, edit stirrers: List<Stirrer>) {
  if @splash_left > 0 { @splash(edit stirrers) }
  if not @is_pressed { return }

  velocity = @velocity * (hardest_push / max(@velocity.length(), hardest_push))
  swept = @velocity * seconds
  match @tool {
    :fingers => for fingertip in fingertips {
      to = @at + fingertip.rotate(@heading)
      stirrers.push(Stirrer { from: to - swept, to, radius: 0.9, velocity })
    }
    :oar => {
      across = @heading.perpendicular() * blade_half_length
      radius = (swept.length() / 2).clamp(2, 5)
      stirrers.push(Stirrer { from: @at - across, to: @at + across, radius, velocity })
    }
    :sand | :spade => {}
  }
}

fn Hand.splash(self, edit stirrers: List<Stirrer>) {
  for jet in 0..splash_jets {
    outward = direction(F32(jet) / splash_jets * tau).rotate(@heading)
    (from, to) = (@at + outward * 5, @at + outward * 10)
    stirrers.push(Stirrer { from, to, radius: 1.3, velocity: outward * 34 })
  }
}
