// What the log says.
import ../bay/blooms
import ./readings { Readings, seconds_per_reading }
import ./untouched

pub fn clock(seconds: Int) -> Text { "{seconds / 60}:{(seconds % 60).zero_pad(2)}" }

// A night's line of the legend, for the time of tonight's latest reading.
pub fn night_at(name: Str, night: Readings, seconds: Size) -> Text {
  (some(shown), some(last)) =
    (night.at(seconds), night.all.last()) else return "{name}: no reading yet"

  share = shown.share()
  "{name} (inlet {last.inlet}): {share / 10}.{share % 10}% at {clock(shown.seconds)}"
}

pub fn untouched_at(seconds: Size) -> Text {
  k = min(seconds / seconds_per_reading, untouched.shares.size - 1)
  "Untouched: about {(untouched.shares[k] + 5) / 10}% at {clock(k * seconds_per_reading)}"
}

pub fn bloom_at(seconds: Size) -> Text {
  bloom = blooms.current_or_next(seconds)
  if blooms.is_under_way(seconds) {
    "Bloom for {clock(bloom.end - seconds)} more"
  } else {
    "Next bloom in {clock(bloom.start - seconds)}"
  }
}
