// When the blooms come. Times are in whole seconds since dusk.
//
// On every other tide, the sea brings back most of what it has taken. A narrow inlet's flood lags
// behind the sea, so a bloom comes just before high water, when every inlet is drawing water in.

const first_start = 118
const period = 120
const duration = 16

// It has begun at `start`, and is over at `end`.
pub data Bloom { start: Int, end: Int }

// The bloom that's under way, or else the next.
pub fn current_or_next(seconds: Int) -> Bloom {
  start = first_start + max((seconds - first_start - duration).floor_div(period) + 1, 0) * period
  Bloom { start, end: start + duration }
}

pub fn is_under_way(seconds: Int) -> Bool { current_or_next(seconds).start <= seconds }
