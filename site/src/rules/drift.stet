// How far a plankter can go in a tick. The currents propose a place in floats, which nothing can be
// proved of in a browser, and these rules have the last word.
import ./chart { Spot, columns, far_away, grains_per_cell, rows }

// A meter along each axis. The water would have to run at three times the hand's hardest push.
const longest_step = chart.cells_per_meter * grains_per_cell

// A place in grains, which may be off the chart.
pub data Target { x: i32, y: i32 }

fn Target.has_left_chart(self) -> Bool { @x > far_away.x or @y < 0 or @y > far_away.y }

spec fn is_within_a_meter(from: Spot, x: Int, y: Int) -> Bool {
  meter = 4 * grains_per_cell
  -meter <= x - from.x <= meter and -meter <= y - from.y <= meter
}

// Whether it's in the open sea, within a meter of the chart's edge.
spec fn is_at_seas_edge(spot: Spot) -> Bool {
  meter = 4 * grains_per_cell
  not spot.is_in_bay()
    and (spot.y <= meter
      or spot.y >= rows * grains_per_cell - 1 - meter
      or spot.x >= columns * grains_per_cell - 1 - meter)
}

// A plankter makes no jump. It goes a meter at most, or else over the edge of the open sea.
spec fn is_drift(from: Spot, to: Spot) -> Bool {
  is_within_a_meter(from, to.x, to.y)
    or (to == far_away and is_at_seas_edge(from))
    or (from == far_away and is_at_seas_edge(to))
}

// Where a plankter is a tick later, if the water is taking it to `target`.
pub fn moved(from: Spot, target: Target) -> Spot {
  claim is_drift(from, result)

  // Nobody appears in the bay or vanishes from it, so its line is only crossed from close by.
  claim if from.is_in_bay() or result.is_in_bay() { is_within_a_meter(from, result.x, result.y) }

  // It does get there, if that's on the chart and near enough.
  spec is_on_chart = 0 <= target.x <= far_away.x and 0 <= target.y <= far_away.y
  claim if from != far_away and is_on_chart and is_within_a_meter(from, target.x, target.y) {
    result.x == target.x and result.y == target.y
  }

  if from == far_away { return landed(target) }

  step = Target {
    x: target.x.clamp(from.x - longest_step, from.x + longest_step),
    y: target.y.clamp(from.y - longest_step, from.y + longest_step),
  }

  if step.has_left_chart() and not from.is_in_bay() { far_away } else { nearest_spot(step) }
}

// Those that are far away only come back by the north edge of the sea, where the current comes in.
fn landed(target: Target) -> Spot {
  spot = nearest_spot(target)
  if spot.y <= longest_step and not spot.is_in_bay() { spot } else { far_away }
}

pub fn nearest_spot(target: Target) -> Spot {
  Spot { x: target.x.clamp(0, far_away.x), y: target.y.clamp(0, far_away.y) }
}
