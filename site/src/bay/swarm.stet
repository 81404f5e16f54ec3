// All of the plankton, which live on the GPU. This module only works out where the water is taking
// each one. How far it gets, and what it does there, is up to the rules.
import gpu
import graphics { Grid }
import shading { Vec2, mix, noise, random, smoothstep, vec2 }
import ../rules/census { Census }
import ../rules/chart { Spot, far_away, grains_per_cell }
import ../rules/drift { Target, nearest_spot }
import ../rules/plankter { Nerve, Plankter }
import ../rules/shear { speed_scale }
import ./currents { velocity_at }
import ./shapes { cell_at, world_size }
import ./shore { Ground }
import ./water { Water }

// The GPU counts plankton this many at a time.
const batch_size = 512

// Plankton that have left the chart come back in this strip of sea, up the coast from the inlet. It
// hugs the shore, since that's all the water that a narrow inlet's flood can reach.
const homecoming_corner: Vec2 = vec2(300, 1)
const homecoming_size: Vec2 = vec2(8, 3)

// The gentlest and the strongest shear that it takes to set a plankter off, as the difference in
// speed between two cells that are side by side.
const most_timid: F32 = 0.8
const boldest: F32 = 14

// How fast a plankter darts about by itself, in cells a second.
const darting_speed: F32 = 6

pub type Population = Int where 1 <= it <= 2_000_000

pub type Swarm { pub readonly spots: gpu.Buffer<Spot>, pub readonly plankton: gpu.Buffer<Plankter> }

pub fn Swarm.new(population: Population, ground: Grid<Ground>) -> Swarm {
  spots = gpu.Buffer.filled_by(population, k => first_spot(k, ground))
  plankton = gpu.Buffer.filled_by(population, k => Plankter(nerve_of(k), spots.items()[k]))
  Swarm { spots, plankton }
}

// A number from 0 to 1 for plankter `k`, which is different for each `draw`.
pub inline fn luck(k: Int, draw: u32) -> F32 { random(u32.wrap(k) +% draw *% 2_654_435_761) }

fn nerve_of(k: Int) -> Nerve {
  // Most are timid, and light the edges of eddies. A bold few save their light for the oar itself.
  boldness = luck(k, 0) * 0.03 + luck(k, 0).powi(6) * 0.97

  // The rules compare cells that are two apart, and square the difference.
  difference = mix(most_timid, boldest, boldness) * 2 * speed_scale
  i32((difference * difference).to_int_clamped(0, 1_000_000))
}

// The plankton begin in patches, thickly in the bay and thinly at sea.
fn first_spot(k: Int, ground: Grid<Ground>) -> Spot {
  for draw in u32(10)..130 by 3 {
    at = vec2(luck(k, draw), luck(k, draw + 1)) * world_size
    (column, row) = cell_at(at)
    shelter = smoothstep(10, -30, at.x - F32(chart.inlet_column))
    richness = mix(0.2, 1, shelter) * mix(0.55, 1, noise(at / 22))
    if ground.at(column, row).height < -1 and luck(k, draw + 2) < richness {
      return nearest_spot(target_at(at))
    }
  }

  far_away
}

pub inline fn place_of(spot: Spot) -> Vec2 { vec2(F32(spot.x), F32(spot.y)) / grains_per_cell }

fn target_at(at: Vec2) -> Target {
  grains = at * grains_per_cell
  Target { x: whole_grains(grains.x), y: whole_grains(grains.y) }
}

// The limits are well off the chart, and keep a shader's numbers to 32 bits.
fn whole_grains(grains: F32) -> i32 { i32(grains.round().to_int_clamped(-2_000_000, 2_000_000)) }

// `homecoming` is the share of those that are far away that come back in a second.
pub fn Swarm.step(edit self, water: Water, homecoming: F32, tick: Int, seconds: F32) {
  draw = u32.wrap(200 + tick * 3)
  @spots.each((k, edit spot) => {
    chance = vec2(luck(k, draw), luck(k, draw +% 1))
    if spot != far_away {
      dart = (chance - 0.5) * darting_speed * seconds
      spot = drift.moved(spot, target_at(drifted(place_of(spot), water, seconds) + dart))
    } else if luck(k, draw +% 2) < homecoming * seconds {
      spot = drift.moved(spot, target_at(homecoming_corner + chance * homecoming_size))
    }
  })

  @plankton.edit_items(
    (edit all) => plankter.tick_all(edit all, @spots.items(), water.flows.cells.items())
  )
}

inline fn drifted(at: Vec2, water: Water, seconds: F32) -> Vec2 {
  // Using the velocity from halfway along the move stops eddies from flinging their plankton out.
  halfway = at + velocity_at(water.currents, at) * (seconds / 2)
  at + (velocity_at(water.currents, halfway) + slide_off_beach(at, water.ground)) * seconds
}

inline fn slide_off_beach(at: Vec2, ground: Grid<Ground>) -> Vec2 {
  (x, y) = cell_at(at)
  beached = ground.at(x, y).height + 1
  if beached <= 0 { return Vec2.zero() }

  downhill = vec2(
    ground.at(x - 1, y).height - ground.at(x + 1, y).height,
    ground.at(x, y - 1).height - ground.at(x, y + 1).height,
  )

  downhill * min(beached, 4) * 3
}

// Has the GPU count the plankton. `Census.total` adds up what it finds.
pub fn Swarm.count_batches(self) -> gpu.Buffer<Census> {
  population = @plankton.size
  gpu.Buffer.filled_by(population.ceil_div(batch_size), batch => {
    first = batch * batch_size
    Census.of(@plankton.items()[first..min(first + batch_size, population)])
  })
}
