// The whole simulation: the shore, the tide, the water and the plankton in it.
import gpu
import shading { Vec2 }
import ./blooms
import ./inlet { Inlet }
import ./ripples { Ripples }
import ./shore { Earthwork, Shore }
import ./swarm { Population, Swarm }
import ./tide { Tide }
import ./water { Stirrer, Water }

pub const ticks_per_second = 60
pub const tick_seconds: F32 = 1 / F32(ticks_per_second)

// These are the shares of the plankton that are far out at sea that drift back in a second.
const usual_homecoming: F32 = 0.005
const homecoming_in_a_bloom: F32 = 0.07

pub type Bay {
  pub readonly shore: Shore,
  pub readonly inlet: Inlet,
  pub readonly tide: Tide,
  pub readonly water: Water,
  pub readonly swarm: Swarm,
  pub readonly ripples: Ripples = Ripples(),
  pub readonly ticks: Int = 0,
}

pub fn Bay.new(take shore: Shore, population: Population) -> Bay {
  (inlet, tide, water) = (Inlet.of(shore), Tide(shore), Water(shore))
  swarm = Swarm(population, water.ground)
  Bay { shore, inlet, tide, water, swarm }
}

pub fn Bay.time(self) -> F32 { F32(@ticks) * tick_seconds }

pub fn Bay.whole_seconds(self) -> Size { @ticks / ticks_per_second }

pub fn Bay.has_bloom(self) -> Bool { blooms.is_under_way(@whole_seconds()) }

pub fn Bay.reshape(edit self, work: Earthwork, from: Vec2, to: Vec2) {
  @shore.reshape(work, from, to)
  @survey()
}

// It's as if all of that sand had been moved in an instant, so the plankton stay where they are.
pub fn Bay.replace_shore(edit self, take shore: Shore) {
  @shore = shore
  @survey()
}

fn Bay.survey(edit self) {
  @inlet = Inlet.of(@shore)
  @tide.survey(@shore, @inlet)
  @water.survey(@shore)
}

pub fn Bay.send_ripple(edit self, center: Vec2) { @ripples.send_from(center) }

// Moves the clock and the tide on, and leaves the water and the plankton as they are.
pub fn Bay.pass_tide(edit self, seconds: Int) {
  for _ in 0..seconds * ticks_per_second {
    @ticks += 1
    @tide.step(tick_seconds)
  }
}

pub fn Bay.tick(edit self, stirrers: [Stirrer]) {
  @ticks += 1
  @tide.step(tick_seconds)
  @ripples.spread()
  @water.step(@tide, gpu.Buffer.of(stirrers), gpu.Buffer.of(@ripples.all), @time(), tick_seconds)
  homecoming = if @has_bloom() { homecoming_in_a_bloom } else { usual_homecoming }
  @swarm.step(@water, homecoming, @ticks, tick_seconds)
}
