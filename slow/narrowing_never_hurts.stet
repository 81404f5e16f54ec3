// Checks that no inlet holds over two points less than a wider one in the same place. It takes the
// place and the widths in meters, as in `north 30 21.5 6`. Those over 21.5 are dug.
import ./night { Broken, Night, Place, insist, is_narrowing_harmless, span_count, watch }

const usage = Broken { rule: "the arguments are north, middle or south, and then some widths" }

fn main() {
  args = Env.args()
  if args.size < 3 { fail usage }
  place = Place.from_name(args[0]) else fail usage
  widths = args[1..].map(word => word.to_float() else fail usage)
  insist(widths.all(meters => 0.0 <= meters <= place.most_meters), "each width fits in its place")
  var nights = widths.map(meters => Night(meters, place))
  for span in 0..span_count {
    watch(edit nights, span)
    insist(is_narrowing_harmless(nights), "no inlet is over two points below a wider one")
  }

  Console.print("Narrowing never hurt.")
}
