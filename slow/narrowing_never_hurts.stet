// Checks that no inlet holds over two points less than a wider one in the same place. It takes the
// place and the widths in meters, as in `north 21.5 18 6`.
import ./night { Broken, Night, Place, insist, is_narrowing_harmless, span_count, watch }

const usage = Broken { rule: "the arguments are north, middle or south, and then some widths" }

fn main() {
  args = Env.args()
  if args.size < 3 { fail usage }
  place = Place.from_name(args[0]) else fail usage
  var nights = args[1..].map(word => Night(word.to_float() else fail usage, place))
  for span in 0..span_count {
    watch(edit nights, span)
    insist(is_narrowing_harmless(nights), "no inlet is over two points below a wider one")
  }

  Console.print("Narrowing never hurt.")
}
