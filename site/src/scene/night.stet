// What all of the shaders share, so that everything looks like one place under one moon.
import graphics { Grid }
import shading { Rgb, Vec2, mix, rgb, smoothstep, vec2 }
import ../bay/shapes { world_size }
import ../bay/shore { Ground }
import ../rules/chart
import ./framing { Framing }

pub const moonlight: Rgb = rgb(0.55, 0.72, 1)
pub const toward_moon: Vec2 = vec2(0.75, -0.66)

// `bay_tide` and `sea_tide` run from -1 at low water to 1 at high water.
pub data Night {
  framing: Framing,
  time: F32,
  bay_tide: F32,
  sea_tide: F32,
  shows_census_line: Bool,
}

// The height on the beach that the water has reached. It stays low, so that a sandbar that holds
// the water back never looks drowned.
pub fn Night.waterline(self, at: Vec2) -> F32 {
  0.7 + mix(@bay_tide, @sea_tide, smoothstep(-3, 3, at.x - F32(chart.inlet_column)))
}

// This runs from 0 in the shelter of the bay to 1 in the open sea.
pub fn exposure(at: Vec2) -> F32 { smoothstep(-25, 35, at.x - F32(chart.inlet_column)) }

// Beyond the chart, the land goes on rising and the sea stays as it is.
pub inline fn ground_at(ground: Grid<Ground>, at: Vec2) -> Ground {
  nearest = ground.sample(at / world_size, (a, b, t) => a + (b - a) * t)
  beyond = (at - at.max(Vec2.zero()).min(world_size)).length()
  nearest + beyond * (1 - exposure(at + vec2(35, 0)))
}

// Lets bright light fade gently toward white, and leaves dim light as it is.
pub fn as_seen(light: Rgb) -> Rgb { light.map(amount => 1 - (-amount).exp()) }
