import shading { vec2 }
import ./helpers { still_night }

fn pass_night(edit book: Logbook, seconds: Size, shore: Shore) {
  for reading in still_night(seconds) { book.add(reading) }
  book.end_night(Frozen.of(shore))
}

fn numbers_in(book: Logbook) -> List<Int> { book.past.map(night => night.number) }

test "a night is kept if it has a reading at 0:10, and one that isn't uses no number" {
  var book = Logbook()
  book.end_night(Frozen.of(Shore()))
  pass_night(edit book, 5, Shore())
  expect numbers_in(book) == []

  var barred = Shore()
  barred.reshape(:heap, vec2(288, 50), vec2(288, 100))
  pass_night(edit book, 10, barred)
  expect numbers_in(book) == [1] and book.tonight.all == []
  expect book.past[0].readings.all == still_night(10)
  expect book.past[0].shore.value == barred
}

test "the newest three nights stay, and keep their numbers" {
  var book = Logbook()
  for seconds in [10, 15, 5, 20, 25, 0, 30] { pass_night(edit book, seconds, Shore()) }
  expect numbers_in(book) == [5, 4, 3]
  expect book.past.map(night => night.readings.seconds()) == [30, 25, 20]
}

test "a night of eight hours keeps every reading, and has a row for every minute" {
  var book = Logbook()
  pass_night(edit book, 8 * 3600, Shore())
  expect book.past[0].readings.all == still_night(8 * 3600)
  expect book.past[0].readings.minutes().size == 480
}
