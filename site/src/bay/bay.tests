import graphics { Grid }
import shading { vec2 }
import ../rules/census { Census }
import ../rules/chart { far_away }
import ../rules/light { Phase }
import ./helpers { shore_with_gap, shore_with_mouth }
import ./shore { Ground, brush_radius }
import ./swarm { place_of }

fn drift(edit bay: Bay, seconds: Int) {
  for _ in 0..seconds * ticks_per_second { bay.tick([]) }
}

// Drags a paddle east through the middle of the bay for a second.
fn sweep(edit bay: Bay) {
  for k in 0..60 {
    at = vec2(120 + F32(k), 100)
    bay.tick([Stirrer { from: at, to: at, radius: 4, velocity: vec2(60, 0) }])
  }
}

fn census_of(bay: Bay) -> Census { Census.total(bay.swarm.count_batches().items()) }

fn places_of(bay: Bay, phase: Phase) -> List<Vec2> {
  var places = List<Vec2>()
  for k, one in bay.swarm.plankton.items() {
    if one.is_in_bay and one.light.phase == phase {
      places.push(place_of(bay.swarm.spots.items()[k]))
    }
  }

  places
}

test "a paddle lights the plankton along its path, and leaves the open water beyond it dark" {
  var bay = Bay(Shore(), 20_000)
  sweep(edit bay)
  flashes = places_of(bay, :flashing)
  expect flashes.size > 200

  // Water also shears where it slides along a bank.
  expect flashes.all(at => (95 < at.x < 205 and 75 < at.y < 125) or bay.shore.height_at(at) > -4)
  expect census_of(bay).flashing == flashes.size
  expect census_of(bay).ready == places_of(bay, :ready).size
}

test "a second sweep lights fresh plankton, and none that the first one spent" {
  set_time_limit(3m)
  var bay = Bay(Shore(), 20_000)
  sweep(edit bay)
  was_lit = bay.swarm.plankton.items().map(one => one.light.phase == :flashing)
  drift(edit bay, 3)
  sweep(edit bay)
  expect was_lit.has(true) and census_of(bay).flashing > 100
  for k, one in bay.swarm.plankton.items() { expect not was_lit[k] or one.light.phase == :resting }
}

test "plankton slide off a new sandbar" {
  var bay = Bay(Shore(), 20_000)
  bay.reshape(:heap, vec2(150, 80), vec2(150, 120))
  expect places_of(bay, :ready).count(at => bay.shore.height_at(at) > 0) > 100
  drift(edit bay, 2)
  expect places_of(bay, :ready).count(at => bay.shore.height_at(at) > 0) == 0
}

test "a sandbar that's drawn across the mouth shuts the tide out" {
  var bay = Bay(Shore(), 1)
  bay.reshape(:heap, vec2(288, 40), vec2(288, 180))
  for _ in 0..15 * ticks_per_second { bay.tide.step(tick_seconds) }
  expect bay.tide.sea_level() > 0.19 and bay.tide.bay_level().abs() < 0.001
}

test "a sandbar that's drawn slowly across the ebb leaves no spring in its side" {
  set_time_limit(3m)
  var bay = Bay(Shore(), 1)
  bay.pass_tide(35)
  (from, to) = (vec2(280, 50), vec2(292, 170))
  for k in 0..90 {
    bay.reshape(:heap, from.mix(to, F32(k) / 90), from.mix(to, F32(k + 1) / 90))
    bay.tide.step(tick_seconds)
  }

  bay.pass_tide(30)
  drift(edit bay, 1)
  expect bay.inlet.width == 0
  expect every row in 70..145 {
    every column in 268..288 { bay.water.currents.at(column, row).length() < 1 }
  }
}

// Each is a column for the sandbars, and how far the gap is from the north bank to the south one.
const inlet_places: List<(F32, F32)> = [(288, 0), (288, 0.5), (288, 1), (270, 0.5), (300, 0.5)]

fn bay_with_inlet(gap: F32, place: (F32, F32)) -> Bay {
  (column, southward) = place
  north_tip = 65 + (86 - gap) * southward
  var bay = Bay(Shore(), 1)
  bay.reshape(:heap, vec2(column, 30), vec2(column, north_tip - brush_radius))
  bay.reshape(:heap, vec2(column, 190), vec2(column, north_tip + gap + brush_radius))
  bay
}

// How far the bay falls on its first ebb, for each cell of its inlet's width.
fn ebb_per_width(take bay: Bay) -> F32 {
  var highest: F32 = 0, fall: F32 = 0
  for _ in 0..65 {
    bay.pass_tide(1)
    highest = max(highest, bay.tide.bay_level())
    fall = max(fall, highest - bay.tide.bay_level())
  }

  fall / bay.inlet.width
}

// A faster stream is a jet, which throws plankton too far out for the flood to bring them back.
test "wherever the inlet is narrowed, the ebb runs through it more slowly than it did" {
  set_time_limit(5m)
  place = each(inlet_places)
  untouched = ebb_per_width(Bay(Shore(), 1))
  for gap in [80, 68, 56, 44, 32, 16, 8] {
    expect 0 < ebb_per_width(bay_with_inlet(F32(gap), place)) < untouched
  }
}

test "whatever the inlet, a bloom comes while the bay is filling" {
  set_time_limit(5m)
  var bay = bay_with_inlet(F32(each(86, 56, 32, 8)), each(inlet_places))
  while not bay.has_bloom() { bay.pass_tide(1) }
  before = bay.tide.bay_level()
  while bay.has_bloom() { bay.pass_tide(1) }
  expect bay.tide.bay_level() > before
}

// The percentage of its plankton that a bay loses in the eight seconds when the ebb is strongest.
fn percent_lost_on_the_ebb(shore: Shore) -> F64 {
  var bay = Bay(shore, 4000)
  for _ in 0..35 * ticks_per_second { bay.tide.step(tick_seconds) }
  drift(edit bay, 8)
  census = census_of(bay)
  100.0 - 100.0 * F64(census.population()) / F64(census.founders)
}

test "a narrow inlet keeps the ebb from flushing the plankton out" {
  set_time_limit(5m)
  (wide, narrow) = (percent_lost_on_the_ebb(Shore()), percent_lost_on_the_ebb(shore_with_gap(16)))
  expect wide > 8.0 and narrow < wide / 5.0
}

test "a mouth that's dug wider loses more on the ebb, but doesn't empty the bay" {
  set_time_limit(10m)
  untouched = percent_lost_on_the_ebb(Shore())
  for width in [120, 200] {
    expect untouched < percent_lost_on_the_ebb(shore_with_mouth(F32(width))) < 12.0
  }
}

fn count_far_away(bay: Bay) -> Int { bay.swarm.spots.items().count(spot => spot == far_away) }

test "the coast current carries plankton off the chart, and a bloom brings them back" {
  set_time_limit(3m)
  var usual = Bay(Shore(), 60_000)
  drift(edit usual, 3)
  var blooming = Bay { ..usual, ticks: 120 * ticks_per_second }
  drift(edit usual, 2)
  drift(edit blooming, 2)
  expect 0 < count_far_away(blooming) < count_far_away(usual) * 95 / 100
}

test "the flood carries a bloom in through an inlet of 8 m" {
  set_time_limit(10m)
  var bay = Bay(shore_with_gap(32), 1)

  // Plankton that find no water to begin in are all far away.
  bay.swarm = Swarm(1000, Grid.filled(1, 1, Ground { height: 1, wild: 1 }))
  expect count_far_away(bay) == 1000
  while not bay.has_bloom() { bay.pass_tide(1) }
  drift(edit bay, 28)
  expect census_of(bay).population() > 100
}

test "a bloom comes on every other tide, and lasts sixteen seconds" {
  bay = Bay(Shore(), 1)
  blooming = List
    .filled_by(400, second => second)
    .filter(second => Bay { ..bay, ticks: second * ticks_per_second }.has_bloom())
  expect blooming == [118, 238, 358].flat_map(first => List.filled_by(16, k => first + k))
}
