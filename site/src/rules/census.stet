// A count of the plankton in the bay.
import ./light { Phase }
import ./plankter { Plankter }

// `founders` were in the bay at the start. `arrivals` and `departures` are crossings of the inlet.
pub type Census {
  pub readonly ready: Int = 0,
  pub readonly flashing: Int = 0,
  pub readonly resting: Int = 0,
  pub readonly founders: Int = 0,
  pub readonly arrivals: Int = 0,
  pub readonly departures: Int = 0,
}
  claim @ready + @flashing + @resting == @founders + @arrivals - @departures

pub fn Census.new() -> Census { Census {} }

pub fn Census.population(self) -> Int {
  claim result == @ready + @flashing + @resting

  @founders + @arrivals - @departures
}

spec fn in_bay(plankton: [Plankter], phase: Phase) -> Int {
  plankton.count(one => one.is_in_bay and one.light.phase == phase)
}

pub fn Census.of(plankton: [Plankter]) -> Census {
  claim result.ready == in_bay(plankton, :ready)
  claim result.flashing == in_bay(plankton, :flashing)
  claim result.resting == in_bay(plankton, :resting)
  claim result.founders == plankton.count(one => one.began_in_bay)
  claim result.arrivals == plankton.sum(one => Int(one.arrivals()))
  claim result.departures == plankton.sum(one => Int(one.departures()))

  var census = Census {}
  for one in plankton { census.include(one) }
  census
}

fn Census.include(edit self, one: Plankter) {
  @founders += Int(one.began_in_bay)
  @arrivals += one.arrivals()
  @departures += one.departures()
  if not one.is_in_bay { return }

  match one.light.phase {
    :ready => @ready += 1
    :flashing => @flashing += 1
    :resting => @resting += 1
  }
}

// The GPU counts the plankton in batches, and this adds those up.
pub fn Census.total(batches: [Census]) -> Census {
  claim result.ready == batches.sum(batch => batch.ready)
  claim result.flashing == batches.sum(batch => batch.flashing)
  claim result.resting == batches.sum(batch => batch.resting)
  claim result.founders == batches.sum(batch => batch.founders)
  claim result.arrivals == batches.sum(batch => batch.arrivals)
  claim result.departures == batches.sum(batch => batch.departures)

  var total = Census {}
  for batch in batches { total.add(batch) }
  total
}

fn Census.add(edit self, other: Census) {
  @ready += other.ready
  @flashing += other.flashing
  @resting += other.resting
  @founders += other.founders
  @arrivals += other.arrivals
  @departures += other.departures
}
