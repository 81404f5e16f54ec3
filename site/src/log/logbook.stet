// Tonight's readings, and the past nights that have been kept.
import ../bay/shore { Shore }
import ./readings { Reading, Readings }

const shortest_kept_seconds = 10
const most_kept = 3

// `shore` is the sand and the channels as that night left them.
pub data PastNight { key number: Int, readings: Readings, shore: Frozen<Shore> }

pub type Logbook {
  pub readonly tonight: Readings = Readings(),
  pub readonly past: List<PastNight> = [],
  ever_kept: Size = 0,
}
  // The newest three stay, newest first, and no number is used twice.
  claim @past.size == min(@ever_kept, 3)
  claim every k in 0..@past.size { @past[k].number == @ever_kept - k }
  claim every night in @past { night.readings.seconds() >= 10 }

pub fn Logbook.new() -> Logbook { Logbook {} }

pub fn Logbook.add(edit self, reading: Reading) {
  require @tonight.is_next(reading)
  claim @tonight.all == old @tonight.all + [reading]
  claim identical(@past, old @past)

  @tonight.add(reading)
}

pub fn Logbook.end_night(edit self, take shore: Frozen<Shore>) {
  claim @tonight.all.is_empty()
  claim if old @tonight.seconds() >= 10 {
    @ever_kept == old @ever_kept + 1
      and identical(@past[0].readings, old @tonight)
      and identical(@past[0].shore, shore)
  } else {
    identical(@past, old @past)
  }

  // A night that stays is never changed.
  claim every night in @past {
    every before in old @past { night.number != before.number or identical(night, before) }
  }

  ended = replace(edit @tonight, Readings())
  if ended.seconds() < shortest_kept_seconds { return }

  @ever_kept += 1
  @past.insert(0, PastNight { number: @ever_kept, readings: ended, shore })
  @past.truncate(most_kept)
}
