// Turns the browser's frames, which come at any rate, into the world's ticks.
import ./bay/bay { ticks_per_second }

const tick_ms = 1000.0 / F64(ticks_per_second)

// A slow machine runs the world slowly, and doesn't fall ever further behind.
const most_ticks_per_frame = 3.0

// Starting a quarter of a tick ahead keeps a frame that's slightly early from missing its tick.
const head_start = 0.25

// Times are in milliseconds.
pub type Pace { last_frame: F64, ticks_due: F64 = head_start }

pub fn Pace.new(first_frame: F64) -> Pace { Pace { last_frame: first_frame } }

// How many ticks to run for the frame that has come at `now`.
pub fn Pace.ticks_for(edit self, now: F64) -> Int {
  due = min(@ticks_due + (now - @last_frame) / tick_ms, most_ticks_per_frame + head_start)
  ticks = due.to_int_clamped()
  (@last_frame, @ticks_due) = (now, due - F64(ticks))
  ticks
}
