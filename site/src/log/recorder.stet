// Takes the log's readings, whether or not anyone is looking at it.
import gpu
import ../bay/bay { Bay, ticks_per_second }
import ../bay/shore { Shore }
import ../rules/census { Census }
import ./backlog { Backlog }
import ./logbook { Logbook }
import ./readings { Reading, Readings, seconds_per_reading }

var book = Logbook()
var waiting = Backlog()

// A night that has ended isn't tonight, even if some of its counts have yet to come.
pub live tonight = if @waiting.has_night_end() { Readings() } else { @book.tonight }
pub live past = @book.past

// Call this once before each tick.
pub fn read_if_due(bay: Bay) {
  if bay.ticks % (seconds_per_reading * ticks_per_second) != 0 { return }
  fetch_reading(bay.whole_seconds(), bay.inlet.size_in_words(), bay.swarm.count_batches())
}

// The gauges can skip a count while the GPU is busy, but the log needs every one.
action fetch_reading(seconds: Size, inlet: Text, take batches: gpu.Buffer<Census>) {
  overlap if running

  ticket = @waiting.hold_place()
  census = Census.total(await batches.read())
  @waiting.fill_place(ticket, Reading.of(seconds, census, inlet))
  @waiting.write_up(edit @book)
}

pub fn add_made_up(skipped: [Reading]) {
  for reading in skipped {
    @waiting.fill_place(@waiting.hold_place(), reading)
    @waiting.write_up(edit @book)
  }
}

pub fn end_night(take shore: Frozen<Shore>) {
  @waiting.end_night(shore)
  @waiting.write_up(edit @book)
}

// For when the GPU has gone.
pub fn stop_waiting() {
  fetch_reading.stop()
  @waiting.stop_waiting()
  @waiting.write_up(edit @book)
}
