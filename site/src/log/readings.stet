// One night's readings, and the figures that the log works out from them.

import ../rules/census { Census }

pub const seconds_per_reading = 5
const readings_per_minute = 60 / seconds_per_reading

// The census and the inlet, this many seconds after dusk. `arrivals` and `departures` are since
// dusk, and `inlet` is in the gauges' words, as in "8.0 m" or "closed".
pub data Reading { seconds: Size, at_dusk: Size, arrivals: Size, departures: Size, inlet: Text }
  where at_dusk > 0 and departures <= at_dusk + arrivals

pub fn Reading.of(seconds: Size, census: Census, inlet: Str) -> Reading {
  claim result.in_bay() == census.ready + census.flashing + census.resting

  (arrivals, departures) = (census.arrivals, census.departures)
  Reading { seconds, at_dusk: census.founders, arrivals, departures, inlet }
}

pub fn Reading.in_bay(self) -> Int { @at_dusk + @arrivals - @departures }

// Those in the bay, in tenths of a percent of those at dusk.
pub fn Reading.share(self) -> Int {
  // It's the nearest tenth, and a half goes up.
  claim -@at_dusk < 2 * (result * @at_dusk - 1000 * @in_bay()) <= @at_dusk

  (2000 * @in_bay() + @at_dusk) / (2 * @at_dusk)
}

pub type Readings { pub readonly all: List<Reading> = [] }
  // From dusk to the latest, none is missing or doubled.
  claim every k in 0..@all.size { @all[k].seconds == 5 * k }
  claim every k in 0..@all.size { @all[k].at_dusk == @all[0].at_dusk }

pub fn Readings.new() -> Readings { Readings {} }

// It has to be for the next time that's due, and a night only has one count at dusk.
pub fn Readings.is_next(self, reading: Reading) -> Bool {
  reading.seconds == @all.size * seconds_per_reading
    and (@all.is_empty() or reading.at_dusk == @all[0].at_dusk)
}

pub fn Readings.add(edit self, reading: Reading) {
  require @is_next(reading)
  claim @all == old @all + [reading]

  @all.push(reading)
}

// The time of the latest reading, or dusk if there's none yet.
pub fn Readings.seconds(self) -> Size { @all.last()?.seconds else 0 }

// The reading for this time, or the last one if they end sooner.
pub fn Readings.at(self, seconds: Size) -> Reading? {
  claim (result is none) == @all.is_empty()
  claim if result is some(found) { @all.has(found) and found.seconds <= seconds }
  claim if result is some(found) {
    every other in @all { other.seconds > seconds or other.seconds <= found.seconds }
  }

  if @all.is_empty() { return none }
  @all[min(seconds / seconds_per_reading, @all.size - 1)]
}

// The readings whose inlet differs from the one before.
pub fn Readings.inlet_changes(self) -> List<Reading> {
  var changes = List<Reading>()
  for k in 1..@all.size {
    if @all[k].inlet != @all[k - 1].inlet { changes.push(@all[k]) }
  }

  changes
}

// The minute that ends at `seconds`, when `in_bay` were in the bay.
pub data Minute { seconds: Size, came_in: Int, went_out: Int, in_bay: Int }

// Every whole minute, newest first.
pub fn Readings.minutes(self) -> List<Minute> {
  claim result.size == @seconds() / 60
  claim every k in 0..result.size { result[k].seconds == 60 * (result.size - k) }
  claim every minute in result {
    (before, now) = (@all[minute.seconds / 5 - 12], @all[minute.seconds / 5])
    minute.came_in == now.arrivals - before.arrivals
      and minute.went_out == now.departures - before.departures
      and minute.in_bay == now.in_bay()
  }

  // Each row follows from the one below it, and the last from the count at dusk.
  claim every k in 0..result.size {
    before = if k + 1 < result.size { result[k + 1].in_bay } else { @all[0].in_bay() }
    before + result[k].came_in - result[k].went_out == result[k].in_bay
  }

  count = @seconds() / 60
  List.filled_by(count, k => {
    end = (count - k) * readings_per_minute
    (before, now) = (@all[end - readings_per_minute], @all[end])
    Minute {
      seconds: now.seconds,
      came_in: now.arrivals - before.arrivals,
      went_out: now.departures - before.departures,
      in_bay: now.in_bay(),
    }
  })
}
