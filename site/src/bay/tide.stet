// The tide. The open sea rises and falls by the clock, and the bay follows as fast as water can run
// in and out over the sea bed. A channel of any shape holds the tide back by being narrow and
// shallow, and the inlet's width also sets how fast the tide can run.
//
// A level is a share of the bay's depth, above or below its mean.
import math { tau }
import shading { saturate }
import ../rules/chart
import ./inlet { Inlet }
import ./pools { Patch }
import ./shore { Shore, deepest }

pub const period_seconds = 60.0
pub const high_water: F32 = 0.2

// The tide changes gently from place to place, so it's worked out on plots of several cells.
pub const plot_size = 6
pub const plot_columns = chart.columns / plot_size
const plot_count = plot_columns * (chart.rows / plot_size)
const first_sea_column = plot_columns - 8

// These are in plots and seconds. Much more gravity would send a wave across a whole plot in one
// tick, which is unstable.
const gravity: F32 = 1300
const bed_friction: F32 = 2

// The tide runs no faster than this through the untouched inlet, in plots a second. Narrowing
// lowers that limit, but never so far that a spade's channel would let no tide in.
const natural_top_speed: F32 = 1.1
const least_top_speed: F32 = 0.4

// The untouched inlet's width, in cells.
const natural_width: F32 = 86

// `wetness` is the share of the plot that's under water, and `openness` is how freely water crosses
// it. It opens to the next plot if their water is all one pool. `east` and `south` are the flows to
// those plots, and `rise` is how fast the level goes up.
data Plot {
  wetness: F32 = 0,
  openness: F32 = 0,
  opens_east: Bool = false,
  opens_south: Bool = false,
  level: F32 = 0,
  rise: F32 = 0,
  east: F32 = 0,
  south: F32 = 0,
}

// `sea_reach` is how many cells further in than usual the coast current comes.
pub type Tide {
  plots: List<Plot>,
  top_speed: F32 = 0,
  pub readonly sea_reach: F32 = 0,
  time: F64 = 0.0,
} where plots.size == plot_count

pub fn Tide.new(shore: Shore) -> Tide {
  var tide = Tide { plots: List.filled(plot_count, Plot {}) }
  tide.survey(shore, Inlet.of(shore))
  tide
}

pub inline fn plot_of(column: Int, row: Int) -> Int {
  row / plot_size * plot_columns + column / plot_size
}

// The sea bed alone would let nearly the whole tide through a narrowed inlet, as a jet that flushes
// out more plankton than a broad stream does. The limit falls steeply, so that even a short sandbar
// saves more of them than its eddies lose. It needs no ceiling: once the mouth is dug past 27 m,
// the sea bed holds the tide below it.
fn top_speed_through(inlet: Inlet) -> F32 {
  max(natural_top_speed * (inlet.mouth_width / natural_width).powi(4), least_top_speed)
}

// Digging away the headlands lets the coast current in. Without that, the ebb through a very wide
// mouth would be so gentle that it lost fewer plankton than a narrower one.
fn sea_reach_through(inlet: Inlet) -> F32 { max(inlet.mouth_width - natural_width, 0) * 0.3 }

// Call this whenever the shore has changed.
pub fn Tide.survey(edit self, shore: Shore, inlet: Inlet) {
  @top_speed = top_speed_through(inlet)
  @sea_reach = sea_reach_through(inlet)
  for edit plot in @plots { (plot.wetness, plot.openness) = (0, 0) }

  share = 1 / F32(plot_size * plot_size)
  for k, ground in shore.cells {
    if ground.height >= 0 { continue }
    depth = saturate(-ground.height / deepest)
    edit plot = @plots[plot_of(k % chart.columns, k / chart.columns)]
    plot.wetness += share
    plot.openness += share * depth * depth
  }

  // A wall can be thinner than a plot, so two that have water may still have sand between them.
  for k in 0..plot_count {
    (left, top) = (k % plot_columns * plot_size, k / plot_columns * plot_size)
    with_east = Patch { left, top, width: 2 * plot_size, height: plot_size }
    with_south = Patch { left, top, width: plot_size, height: 2 * plot_size }
    edit plot = @plots[k]
    plot.opens_east = plot.wetness > 0 and with_east.is_one_pool(shore)
    plot.opens_south = plot.wetness > 0 and with_south.is_one_pool(shore)
  }
}

pub fn Tide.step(edit self, seconds: F32) {
  @time += seconds
  for k in 0..plot_count {
    plot = @plots[k]
    if (k + 1) % plot_columns != 0 {
      @plots[k].east = if plot.opens_east {
        @next_flow(plot.east, plot, @plots[k + 1], seconds)
      } else {
        0
      }
    }

    if k + plot_columns < plot_count {
      @plots[k].south = if plot.opens_south {
        @next_flow(plot.south, plot, @plots[k + plot_columns], seconds)
      } else {
        0
      }
    }
  }

  @fill_plots(seconds)
}

// Water runs downhill, and the sea bed slows it.
fn Tide.next_flow(self, flow: F32, from: Plot, to: Plot, seconds: F32) -> F32 {
  openness = min(from.openness, to.openness)
  if openness == 0 { return 0 }

  free = flow + (gravity * openness * (from.level - to.level) - bed_friction * flow) * seconds
  most = @top_speed * min(from.wetness, to.wetness)
  free.clamp(-most, most)
}

fn Tide.fill_plots(edit self, seconds: F32) {
  sea_level = @sea_level()
  for k in 0..plot_count {
    from_west = if k % plot_columns > 0 { @plots[k - 1].east } else { 0 }
    from_north = if k >= plot_columns { @plots[k - plot_columns].south } else { 0 }
    edit plot = @plots[k]
    if k % plot_columns >= first_sea_column {
      plot.level = sea_level
    } else {
      gain = from_west + from_north - plot.east - plot.south
      plot.rise = if plot.wetness > 0 { gain / plot.wetness } else { 0 }
      plot.level += plot.rise * seconds
    }
  }
}

// How fast each plot is rising. Find a cell's plot with `plot_of`.
pub fn Tide.rises(self) -> List<F32> { @plots.map(plot => plot.rise) }

pub fn Tide.sea_level(self) -> F32 { high_water * F32((@time / period_seconds * tau).sin()) }

// The mean level of the water west of the inlet.
pub fn Tide.bay_level(self) -> F32 {
  var volume: F32 = 0, area: F32 = 0
  for k, plot in @plots {
    if k % plot_columns * plot_size >= chart.inlet_column { continue }
    volume += plot.level * plot.wetness
    area += plot.wetness
  }

  if area > 0 { volume / area } else { 0 }
}

pub table Stage | label: Str {
  flood         | "Tide rising"
  high          | "High tide"
  ebb           | "Tide falling"
  low           | "Low tide"
}

pub fn Tide.stage(self) -> Stage {
  quarters = (@time / period_seconds * 4.0).round().to_int_clamped()
  Stage.all[quarters.floor_mod(4)]
}
