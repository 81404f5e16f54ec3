// Checks any inlets in one place against the rules in verdicts.stet. It takes the place and the
// widths in meters, as in `north 30 21.5 6`. Those over 21.5 are dug, and bring in the untouched
// inlet to be compared with.
import ./night { Broken, Night, Place, insist, judge, span_count, watch }
import ./verdicts { untouched_meters }

const usage = Broken { rule: "the arguments are north, middle or south, and then some widths" }

fn main() {
  args = Env.args()
  if args.size < 3 { fail usage }
  place = Place.from_name(args[0]) else fail usage
  var widths = args[1..].map(word => word.to_float() else fail usage)
  insist(widths.all(meters => 0.0 <= meters <= place.most_meters), "each width fits in its place")
  if widths.any(meters => meters > untouched_meters) and not widths.has(untouched_meters) {
    widths.push(untouched_meters)
  }

  var nights = widths.map(meters => Night(meters, place))
  for span in 0..span_count {
    watch(edit nights, span)
    judge(nights, span)
  }

  Console.print("Narrowing never hurt.")
}
