// The moving water, which is worked out on the GPU.
import gpu
import graphics { Grid }
import shading { Vec2, round, saturate, sin, smoothstep, vec2 }
import ../rules/chart { columns, inlet_column, rows }
import ../rules/shear { Flow, Speed, speed_scale, top_speed }
import ./currents { Currents, carried }
import ./pressure { Pressure }
import ./ripples { Ripple }
import ./shapes { center_of, distance_to_stroke, world_size }
import ./shore { Ground, Shore }
import ./tide { Tide, plot_of }

// It runs south past the inlet, and carries off whatever the ebb brings out.
pub const coast_current: Vec2 = vec2(0, 9)

// The share of its speed that the water loses to the sea bed in a second.
const drag: F32 = 0.05

// On each tick, water inside a stirrer gets this much of the way to the stirrer's velocity.
const firmest_grip: F32 = 0.5

// Something that drags the water along with it. It's shaped like a stroke with round ends.
pub data Stirrer { from: Vec2, to: Vec2, radius: F32, velocity: Vec2 }

// `gaps` says how open each cell's west and north sides are, from 0 on land to 1. `flows` is the
// currents and any ripples, in whole numbers, as the plankton's rules take them.
pub type Water {
  pub readonly ground: Grid<Ground>,
  pub readonly currents: Currents,
  pub readonly flows: Grid<Flow>,
  gaps: Grid<Vec2>,
  pushed: Currents,
  pressure: Pressure,
}

pub fn Water.new(shore: Shore) -> Water {
  still = Grid.filled(columns, rows, Vec2.zero())
  var water = Water {
    ground: Grid.filled(columns, rows, Ground { height: 0, wild: 0 }),
    currents: still,
    flows: Grid.filled(columns, rows, Flow { east: 0, south: 0 }),
    gaps: still,
    pushed: still,
    pressure: Pressure(),
  }

  water.survey(shore)
  water
}

// Call this whenever the shore has changed.
pub fn Water.survey(edit self, shore: Shore) {
  @ground.cells = gpu.Buffer.of(shore.cells)
  @gaps.update((x, y, edit gap) => {
    beside = vec2(@ground.at(x - 1, y).height, @ground.at(x, y - 1).height)
    depths = (beside + @ground.at(x, y).height) / -2

    // A mere crack counts as shut, or the tide would squirt through it.
    gap = depths.map(depth => if depth < 0.1 { 0 } else { saturate(depth) })
  })
}

pub fn Water.step(
  edit self,
  tide: Tide,
  stirrers: gpu.Buffer<Stirrer>,
  ripples: gpu.Buffer<Ripple>,
  time: F32,
  seconds: F32,
) {
  sea_column = F32(inlet_column) - tide.sea_reach
  @pushed.update((x, y, edit velocity) => {
    at = center_of(x, y)
    velocity = carried(@currents, x, y, seconds)
    velocity += (breeze(at, time) - velocity * drag) * seconds
    velocity =
      velocity.mix(coast_current, saturate(pull_of_the_sea(at, velocity, sea_column) * seconds))
    for stirrer in stirrers.items() {
      velocity = velocity.mix(stirrer.velocity, stirrer.grip(at) * firmest_grip)
    }
  })

  @make_room(gpu.Buffer.of(tide.rises()))
  @flows.update((x, y, edit flow) => {
    var middle = (@currents.at(x, y) + vec2(@currents.at(x + 1, y).x, @currents.at(x, y + 1).y)) / 2
    for ripple in ripples.items() { middle += ripple.velocity_at(center_of(x, y)) }
    flow = Flow { east: whole_speed(middle.x), south: whole_speed(middle.y) }
  })
}

// How firmly it holds the water at a place, from 0 to 1.
pub fn Stirrer.grip(self, at: Vec2) -> F32 {
  smoothstep(@radius + 1, @radius - 1, distance_to_stroke(at, @from, @to))
}

// How quickly water falls in with the coast current. Water that comes in over the chart's edge is
// given the speed of the water there, so a stream would speed itself up without limit if the edge
// didn't pull harder on a faster one.
fn pull_of_the_sea(at: Vec2, velocity: Vec2, sea_column: F32) -> F32 {
  if at.x < sea_column { return 0 }

  // The current reaches right up to the mouth. Eddies that lingered there would hand plankton back
  // by chance, and that would count for more than a small change in the inlet's width.
  offshore = smoothstep(2, 42, at.x - sea_column)
  from_edge = min(world_size.x - at.x, min(at.y, world_size.y - at.y))
  offshore + smoothstep(12, 0, from_edge) * (2 + (velocity - coast_current).length() / 3)
}

// Light airs that keep the bay slowly turning, too gently to make it glow.
fn breeze(at: Vec2, time: F32) -> Vec2 {
  vec2(sin(at.y / 31 + time / 23), sin(at.x / 37 - time / 29)) * 0.18
}

// Bends the pushed water around the land, so that a cell only gains what the tide brings it.
fn Water.make_room(edit self, rises: gpu.Buffer<F32>) {
  @pressure.solve(@gaps, (x, y) => {
    entering = @pushed.at(x, y) * @gaps.at(x, y)
    leaving_east = @pushed.at(x + 1, y).x * @gaps.at(x + 1, y).x
    leaving_south = @pushed.at(x, y + 1).y * @gaps.at(x, y + 1).y
    entering.x + entering.y - leaving_east - leaving_south - rises.items()[plot_of(x, y)]
  })

  @currents.update((x, y, edit velocity) => {
    is_open = @gaps.at(x, y).map(gap => if gap > 0 { 1 } else { 0 })
    velocity = (@pushed.at(x, y) + @pressure.push(x, y)) * is_open
  })
}

inline fn whole_speed(speed: F32) -> Speed {
  i32(round(speed * speed_scale).to_int_clamped(-top_speed, top_speed))
}
