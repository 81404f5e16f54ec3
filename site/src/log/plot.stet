// Where things go on the log's chart. A line is a share for each reading since dusk, in tenths of a
// percent.
import ../bay/blooms { Bloom }
import ./readings { Reading, seconds_per_reading }
import ./untouched

// The edges of the part that the lines are drawn in, in the picture's units.
pub const left = 46.0
pub const right = 346.0
pub const top = 6.0
pub const bottom = 106.0

// There's about a pixel for each of these, so a long night has no use for more detail.
const columns = 300

const least_seconds = 120
const most_steps = 5
const time_steps = [30, 60, 120, 300, 600, 1200, 1800, 3600]
const share_steps = [50, 100, 200, 500]

// It has a label at every `step`.
pub data Axis { low: Int, high: Int, step: Int } where low < high and step > 0

// Takes the first of the round steps that needs few enough labels, or else doubles the last.
fn Axis.around(low: Int, high: Int, round_steps: [Int]) -> Axis {
  claim result.low <= low and high <= result.high

  var step = 1
  for round in round_steps {
    step = round
    if high - low <= step * most_steps { break }
  }

  while high - low > step * most_steps { step *= 2 }
  Axis { low: low.floor_div(step) * step, high: high.ceil_div(step) * step, step }
}

pub fn Axis.labels(self) -> List<Int> {
  List.filled_by((@high - @low) / @step + 1, k => @low + k * @step)
}

fn Axis.fraction(self, value: Int) -> F64 { F64(value - @low) / F64(@high - @low) }

pub data Plot { time: Axis, share: Axis }

pub fn Plot.fitting(nights: [List<Int>]) -> Plot {
  longest = nights.map(line => line.size).max() else 0
  time = Axis.around(0, max((longest - 1) * seconds_per_reading, least_seconds), time_steps)
  var low = 1000, high = 1000
  for line in nights {
    for share in line { (low, high) = (min(low, share), max(high, share)) }
  }

  for share in untouched_within(time) { (low, high) = (min(low, share), max(high, share)) }
  Plot { time, share: Axis.around(low, high, share_steps) }
}

pub fn untouched_within(time: Axis) -> List<Int> {
  untouched.shares[..min(time.high / seconds_per_reading + 1, untouched.shares.size)]
}

pub fn Plot.x(self, seconds: Int) -> F64 { left + (right - left) * @time.fraction(seconds) }

pub fn Plot.y(self, share: Int) -> F64 { bottom - (bottom - top) * @share.fraction(share) }

fn Plot.readings_per_column(self) -> Int { (@time.high / seconds_per_reading).ceil_div(columns) }

// The places of the readings that are drawn: the first and the last, and the lowest and the highest
// in each column.
pub fn Plot.points(self, line: [Int]) -> List<(F64, F64)> {
  var drawn = List<Int>()
  width = @readings_per_column()
  for start in 0..line.size by width {
    end = min(start + width, line.size)
    var lowest = start, highest = start
    for k in start..end {
      if line[k] < line[lowest] { lowest = k }
      if line[k] > line[highest] { highest = k }
    }

    if start == 0 { drawn.push(0) }
    last = if end == line.size { end - 1 } else { start }
    for k in [min(lowest, highest), max(lowest, highest), last] {
      if k > drawn[drawn.size - 1] { drawn.push(k) }
    }
  }

  drawn.map(k => (@x(k * seconds_per_reading), @y(line[k])))
}

// Changes of the inlet that fall in one column share a mark.
pub fn Plot.marks(self, changes: [Reading]) -> List<Reading> {
  column_seconds = @readings_per_column() * seconds_per_reading
  var marks = List<Reading>()
  for change in changes {
    if marks.last().map(mark => mark.seconds / column_seconds) != change.seconds / column_seconds {
      marks.push(change)
    }
  }

  marks
}

// The last may be cut short by the end of the axis.
pub fn Plot.blooms(self) -> List<Bloom> {
  var shown = List<Bloom>(), bloom = blooms.current_or_next(0)
  while bloom.start < @time.high {
    shown.push(Bloom { ..bloom, end: min(bloom.end, @time.high) })
    bloom = blooms.current_or_next(bloom.end)
  }

  shown
}
