// Checks the log's dashed line against a night that's run afresh, with all of the page's plankton.
// It prints what it measures, ready to paste into untouched.stet.
import ../site/src/bay/bay { ticks_per_second }
import ../site/src/log/readings { Reading, seconds_per_reading }
import ../site/src/log/untouched
import ../site/src/rules/census { Census }
import ../site/src/world { World, full_population }
import ./night { insist }

// This is in tenths of a percent.
const most_difference = 2

fn main() {
  var world = World(full_population), measured = List<Int>()
  for seconds in 0..=12 * 60 by seconds_per_reading {
    while world.bay.ticks < seconds * ticks_per_second { world.tick() }
    census = Census.total(world.bay.swarm.count_batches().items())
    measured.push(Reading.of(seconds, census, "untouched").share())
  }

  Console.print("{measured}")
  insist(measured.size == untouched.shares.size, "the line lasts twelve minutes")
  for k, share in measured {
    insist((share - untouched.shares[k]).abs() <= most_difference, "the line is within 0.2 points")
  }

  Console.print("The untouched line is true.")
}
