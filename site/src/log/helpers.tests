// Made-up counts, for nights that would take too long to run.
import ./readings { Reading, Readings }

pub fn reading(
  seconds: Size,
  arrivals: Size = 0,
  departures: Size = 0,
  inlet: Str = "21.5 m",
) -> Reading {
  Reading { seconds, at_dusk: 360_672, arrivals, departures, inlet }
}

pub fn readings_of(all: [Reading]) -> Readings {
  var night = Readings()
  for one in all { night.add(one) }
  night
}

// From dusk to `seconds`, nobody crosses the inlet.
pub fn still_night(seconds: Size, inlet: Str = "21.5 m") -> List<Reading> {
  List.filled_by(seconds / 5 + 1, k => reading(k * 5, inlet: inlet))
}

// The census has 12,000 in and 50,000 out at 1:00, and 30,500 in and 91,200 out at 2:00.
pub fn two_minutes_of_ebb() -> List<Reading> {
  List.filled_by(25, k => {
    (first, second) = (min(k, 12), max(k - 12, 0))
    reading(
      k * 5,
      arrivals: (12_000 * first + 18_500 * second) / 12,
      departures: (50_000 * first + 41_200 * second) / 12,
    )
  })
}
