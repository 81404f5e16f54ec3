// The world doesn't wait for the GPU to count, so a count can come back after later ones, or after
// its night has ended. Everything waits its turn here, and reaches the logbook in the order that it
// happened.
import ../bay/shore { Shore }
import ./logbook { Logbook }
import ./readings { Reading }

// A reading that's awaited holds its place by its ticket.
type Entry = awaited(Int) | reading(Reading) | night_end(Frozen<Shore>)

pub type Backlog { entries: List<Entry> = [], tickets_given: Int = 0 }

pub fn Backlog.new() -> Backlog { Backlog {} }

// Holds a place for a reading that's being taken now, and returns its ticket.
pub fn Backlog.hold_place(edit self) -> Int {
  @tickets_given += 1
  @entries.push(:awaited(@tickets_given))
  @tickets_given
}

pub fn Backlog.fill_place(edit self, ticket: Int, reading: Reading) {
  k = @entries.find_where(entry => entry is :awaited(held) and held == ticket) else return
  @entries[k] = :reading(reading)
}

pub fn Backlog.end_night(edit self, take shore: Frozen<Shore>) { @entries.push(:night_end(shore)) }

// For when the GPU has gone, and taken its counts with it.
pub fn Backlog.stop_waiting(edit self) { @entries.retain(entry => entry is not :awaited(_)) }

// Whether the night that the logbook calls tonight is already over.
pub fn Backlog.has_night_end(self) -> Bool { @entries.any(entry => entry is :night_end(_)) }

// Passes on all that comes before the first reading that's still awaited.
pub fn Backlog.write_up(edit self, edit book: Logbook) {
  while @entries.first() is some(:reading(_) | :night_end(_)) {
    match @entries.remove(0) {
      // Once a count has been lost, the rest of its night's would leave a gap.
      :reading(reading) => if book.tonight.is_next(reading) { book.add(reading) }
      :night_end(shore) => book.end_night(shore)
      :awaited(_) => panic("the loop stops at a reading that's awaited")
    }
  }
}
