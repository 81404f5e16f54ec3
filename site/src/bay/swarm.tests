// These follow single plankton through the real bay, a tick at a time.
import ../rules/light { Phase }
import ./bay { Bay, ticks_per_second }
import ./helpers { shore_with_gap, shore_with_wall }
import ./inlet { Inlet }
import ./shore { Shore }
import ./water { Stirrer }

fn spots_of(bay: Bay) -> List<Spot> { bay.swarm.spots.items().map(spot => spot) }

fn oar_at(at: Vec2, velocity: Vec2) -> Stirrer { Stirrer { from: at, to: at, radius: 6, velocity } }

fn bay_in_a_bloom(population: Population) -> Bay {
  var bay = Bay(Shore(), population)
  while not bay.has_bloom() { bay.pass_tide(1) }
  bay
}

test "plankton cross the inlet only by drifting with the water, and each crossing is counted" {
  set_time_limit(3m)
  var bay = bay_in_a_bloom(30_000), arrivals = 0, departures = 0, losses = 0, returns = 0
  oars = [oar_at(vec2(288, 90), vec2(75, 0)), oar_at(vec2(288, 125), vec2(-75, 0))]
  for _ in 0..3 * ticks_per_second {
    before = spots_of(bay)
    bay.tick(oars)
    for k, spot in bay.swarm.spots.items() {
      (from, to) = (place_of(before[k]), place_of(spot))
      if before[k] == far_away {
        expect spot == far_away or (300 <= to.x <= 308 and to.y <= 4)
        returns += Int(spot != far_away)
      } else if spot == far_away {
        expect from.x > 288 and (from.x > 383 or from.y < 1 or from.y > 215)
        losses += 1
      } else {
        // They also dart about a little, and on a bank they slide off the sand.
        slack: F32 = if bay.shore.height_at(from) < -1 { 0.15 } else { 0.6 }
        carried = velocity_at(bay.water.currents, (from + to) / 2) / 60
        expect (to - from - carried).length() < slack
      }

      arrivals += Int(from.x >= 288 and to.x < 288)
      departures += Int(from.x < 288 and to.x >= 288)
    }
  }

  census = Census.total(bay.swarm.count_batches().items())
  expect arrivals > 100 and departures > 100 and losses > 100 and returns > 10
  expect (census.arrivals, census.departures) == (arrivals, departures)
  expect census.population() == spots_of(bay).count(spot => place_of(spot).x < 288)
}

// A flash is 200 ticks, and a rest is ten seconds.
fn phase_after_a_flash(ticks: Int) -> Phase {
  if ticks < 200 {
    :flashing
  } else if ticks < 200 + 10 * ticks_per_second {
    :resting
  } else {
    :ready
  }
}

test "a plankter keeps its rest when it leaves the chart and comes back in a bloom" {
  set_time_limit(10m)
  var bay = bay_in_a_bloom(30_000), rested_far_away = 0, came_back_resting = 0
  var flashed_at = List.filled(30_000, -1000)

  // One oar sweeps plankton off the chart, and the other would set them off again as they return.
  oars = [oar_at(vec2(330, 208), vec2(0, 60)), oar_at(vec2(310, 4), vec2(0, 40))]
  for tick in 0..15 * ticks_per_second {
    before = spots_of(bay)
    bay.tick(oars)
    for k, one in bay.swarm.plankton.items() {
      if tick - flashed_at[k] > 800 and one.light.phase == :flashing { flashed_at[k] = tick }
      expect one.light.phase == phase_after_a_flash(tick - flashed_at[k])

      if before[k] != far_away { continue }
      is_back = bay.swarm.spots.items()[k] != far_away
      came_back_resting += Int(is_back and one.light.phase == :resting)
      rested_far_away += Int(not is_back and tick - flashed_at[k] == 800)
    }
  }

  expect came_back_resting > 10 and rested_far_away > 10
}

test "stirring the chart's last corner spends none of the plankton that are far away" {
  var bay = Bay(Shore(), 1)
  var swarm = Swarm(100, Grid.filled(1, 1, Ground { height: 1, wild: 1 }))
  expect swarm.spots.items().all(spot => spot == far_away)
  for _ in 0..10 { bay.tick([oar_at(vec2(378, 213), vec2(0, -75))]) }
  expect shear.at(bay.water.flows.cells.items(), far_away) > 10_000

  swarm.step(bay.water, 0, 1, 1.0 / 60.0)
  expect swarm.plankton.items().count(one => one.light.phase == :ready) == 100
}

// The bar is at `column` halfway down. Beyond its ends, the line keeps to the headlands.
fn is_inside(at: Vec2, column: F32, slant: F32) -> Bool {
  at.x < column + slant * (at.y.clamp(60, 156) - 108) / 70
}

// How many plankton get from one side of a sandbar to the other, while oars drive them at it from
// both sides and along it, as hard as a hand can push.
fn count_stirred_across(shore: Shore, column: F32, slant: F32) -> Int {
  var bay = Bay(shore, 60_000)
  for _ in 0..ticks_per_second { bay.tick([]) }

  starts = spots_of(bay)
  var has_crossed = List.filled(starts.size, false)
  for tick in 0..4 * ticks_per_second {
    bay.tick(List.filled_by(6, k => {
      (row, heading) = (F32(79 + k * 15 - k / 5 * 12), if k % 2 == 0 { F32(1) } else { F32(-1) })
      at = vec2(column + slant * (row - 108) / 70 + heading * F32(tick % 30 - 25), row)
      oar_at(at, if tick % 120 < 90 { vec2(heading * 75, 0) } else { vec2(0, heading * 75) })
    }))

    for k, spot in bay.swarm.spots.items() {
      // Those that began on top of the bar may slide off either side of it.
      (start, now) = (place_of(starts[k]), place_of(spot))
      if shore.height_at(start) > 0 { continue }
      if is_inside(start, column, slant) != is_inside(now, column, slant) { has_crossed[k] = true }
    }
  }

  has_crossed.count(crossed => crossed)
}

test "a closed sandbar holds the plankton in under hard stirring, even if it's thin or slanting" {
  set_time_limit(5m)

  // The last two are as thin as a wall can be at their slants, and still close the inlet.
  walls: List<(F32, F32, F32)> = [
    (288, 14, 0), (288.5, 2.1, 0), (283, 6, -12), (283.3, 2.4, 0), (283.3, 3.4, -12),
  ]
  (column, thickness, slant) = each(walls)
  shore = shore_with_wall(column, thickness, slant: slant)
  expect Inlet.of(shore).width == 0
  expect count_stirred_across(shore, column, slant) == 0
}

test "the same stirring gets plankton through a crack, which isn't called closed" {
  set_time_limit(5m)
  shore = shore_with_gap(1, middle: 109.5)
  expect count_stirred_across(shore, 288, 0) > 10
  expect Inlet.of(shore).width > 0
}

test "a census counts every plankter once, however many are left over for the last batch" {
  population = each(1, 511, 512, 513, 1025)
  var ground = Grid.filled(384, 216, Ground { height: 1, wild: 1 })
  ground.update((x, _, edit cell) => {
    if x < 250 { cell.height = -5 }
  })

  census = Census.total(Swarm(population, ground).count_batches().items())
  expect (census.ready, census.founders) == (population, population)
}
