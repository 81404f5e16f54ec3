// A night in which the viewer draws an inlet at dusk, and touches nothing more.
import io
import shading { mix, vec2 }
import ../site/src/bay/bay { ticks_per_second }
import ../site/src/bay/shore { brush_radius }
import ../site/src/rules/census { Census }
import ../site/src/rules/chart
import ../site/src/world { World }
import ./verdicts { Holding, untouched_meters }

const population = 4000
const seconds_per_reading = 15
const readings_per_span = 8
pub const span_count = 6

// A reading is the percentage of dusk's plankton that's in the bay.
pub type Night { pub readonly meters: F64, world: World, readings: List<F64> = [] }

// The census line meets the headlands at these rows.
const north_bank: F32 = 65
const south_bank: F32 = 151

// `share` is how much of the sand, or of the digging, is north of the gap. `most_meters` is as wide
// as the spade can make it.
pub table Place | share: F32 | most_meters: F64 {
  north         | 0          | 32.0
  middle        | 0.5        | 42.0
  south         | 1          | 32.0
}

// Leaves a gap of this width in the mouth.
pub fn Night.new(meters: F64, place: Place) -> Night {
  var world = World(population)
  gap = F32(meters) * chart.cells_per_meter
  north_tip = mix(north_bank, south_bank - gap, place.share)
  if meters == 0.0 {
    draw_sandbar(edit world, 40, 180)
  } else if meters < untouched_meters {
    if place != :north { draw_sandbar(edit world, 40, north_tip - brush_radius) }
    if place != :south {
      draw_sandbar(edit world, 180, north_tip + gap + brush_radius)
    }
  } else if meters > untouched_meters {
    dig_mouth(edit world, north_tip + brush_radius, north_tip + gap - brush_radius)
  }

  Night { meters, world }
}

// The sandbar runs along the census line.
fn draw_sandbar(edit world: World, from_row: F32, to_row: F32) {
  world.hold(:sand)
  for row in [from_row, to_row] { world.point(vec2(F32(chart.inlet_column), row), true) }
  world.stop_pointing()
}

// The strokes run side by side, from well inside the headlands out to the open sea.
fn dig_mouth(edit world: World, from_row: F32, to_row: F32) {
  world.hold(:spade)
  for k in 0..=48 {
    row = mix(from_row, to_row, F32(k) / 48)
    for column in [220, 316] { world.point(vec2(F32(column), row), true) }
    world.stop_pointing()
  }
}

pub fn Night.is_closed(self) -> Bool { @world.bay.inlet.is_closed() }

pub fn Night.reading_at(self, seconds: Int) -> F64 { @readings[seconds / seconds_per_reading - 1] }

// The average over the latest span.
pub fn Night.held(self) -> F64 {
  @readings[@readings.size - readings_per_span..].sum(reading => reading) / F64(readings_per_span)
}

fn Night.pass_span(edit self) {
  for _ in 0..readings_per_span {
    for _ in 0..seconds_per_reading * ticks_per_second { @world.tick() }
    census = Census.total(@world.bay.swarm.count_batches().items())
    @readings.push(100.0 * F64(census.population()) / F64(census.founders))
  }
}

// Runs each night for two more minutes, and prints what their bays held.
pub fn watch(edit nights: [Night], span: Int) {
  for edit night in nights { night.pass_span() }
  figures = nights.map(night => "{night.held().to_fixed(1)}% at {night.meters.to_fixed(1)} m")
  io.write_stdout("Minutes {span * 2} to {span * 2 + 2}: {figures.join(", ")}\n")
}

// Checks the rules that every inlet has to keep, on the span that has just been watched.
pub fn judge(nights: [Night], span: Int) {
  holdings = nights.map(night => Holding { meters: night.meters, percent: night.held() })
  insist(verdicts.is_narrowing_harmless(holdings), "no inlet is over two points below a wider one")
  insist(verdicts.do_narrow_inlets_hold(holdings), "an inlet of 8 m or less holds 95%")
  if span == span_count - 1 {
    insist(verdicts.do_dug_mouths_end_lower(holdings), "a dug mouth ends below the untouched one")
  }
}

pub data Broken { rule: Text }

pub fn insist(holds: Bool, rule: Str) {
  if not holds { fail Broken { rule } }
}
