// Checks what narrowing the inlet gains in twelve minutes. README.md says how to run it.
import ./night { Night, insist, judge, span_count, watch }
import ./verdicts { untouched_meters }

fn main() {
  var nights = [untouched_meters, 14.0, 8.0, 4.0, 2.0, 0.0].map(meters => Night(meters, :middle))
  for span in 0..span_count {
    watch(edit nights, span)
    [untouched, _, eight, four, two, closed] = nights else panic("there are six nights")
    insist(eight.held() > untouched.held(), "8 m holds more than the untouched bay")
    insist(four.held() > untouched.held(), "4 m holds more than the untouched bay")
    insist(two.held() > untouched.held(), "2 m holds more than the untouched bay")
    judge(nights, span)
    insist(closed.is_closed() and closed.held() >= 98.0, "a closed bay keeps its plankton")
  }

  [untouched, _, _, four, ..] = nights else panic("there are six nights")
  insist(four.held() >= untouched.held() + 10.0, "4 m ends ten points ahead")
  insist(untouched.held() >= 50.0, "the untouched bay stays worth stirring")
  check_tides(untouched)
  Console.print("Every case holds.")
}

// It's high tide at 15 seconds past each minute, and low tide at 45.
fn check_tides(untouched: Night) {
  insist(untouched.reading_at(45) <= untouched.reading_at(15) * 0.9, "the first ebb takes a tenth")
  insist(untouched.reading_at(135) > untouched.reading_at(105), "the first bloom refills the bay")
}
