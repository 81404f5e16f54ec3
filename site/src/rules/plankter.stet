// What happens to each plankter on a tick. Wherever the currents put it, these rules hold.
import gpu
import ./chart { Spot, far_away }
import ./light { Light }
import ./shear { Flow }

// The most shear that a plankter will bear without flashing.
pub type Nerve = i32 where it >= 0

// A round trip takes a plankter through the inlet, and back to the side where it began.
pub type Plankter {
  pub readonly light: Light,
  pub readonly nerve: Nerve,
  pub readonly began_in_bay: Bool,
  pub readonly is_in_bay: Bool,
  round_trips: u32 = 0,
}

pub fn Plankter.new(nerve: Nerve, spot: Spot) -> Plankter {
  claim result.light.phase == :ready and result.nerve == nerve
  claim result.began_in_bay == spot.is_in_bay() and result.is_in_bay == spot.is_in_bay()
  claim result.arrivals() == 0 and result.departures() == 0

  Plankter { light: Light(), nerve, began_in_bay: spot.is_in_bay(), is_in_bay: spot.is_in_bay() }
}

pub fn Plankter.arrivals(self) -> Int { @round_trips + Int(@is_in_bay and not @began_in_bay) }
pub fn Plankter.departures(self) -> Int { @round_trips + Int(@began_in_bay and not @is_in_bay) }

// It would take over four years of ticks to fill the counter.
spec fn counts_each_crossing_once(before: Plankter, after: Plankter) -> Bool {
  has_arrived = after.is_in_bay and not before.is_in_bay
  has_departed = before.is_in_bay and not after.is_in_bay
  before.round_trips == u32.max_value()
    or (after.arrivals() == before.arrivals() + Int(has_arrived)
      and after.departures() == before.departures() + Int(has_departed))
}

// Moves the plankter on by a tick, at the end of which it's at `spot` and feels the shear `felt`.
pub fn Plankter.tick(edit self, spot: Spot, felt: i32) {
  claim @light == (old @light).tick(felt > @nerve)
  claim @is_in_bay == spot.is_in_bay()
  claim @nerve == old @nerve and @began_in_bay == old @began_in_bay
  claim counts_each_crossing_once(old self, self)

  @light = @light.tick(felt > @nerve)
  is_home_again = @is_in_bay != @began_in_bay and spot.is_in_bay() == @began_in_bay
  if is_home_again { @round_trips = @round_trips.saturating_add(1) }
  @is_in_bay = spot.is_in_bay()
}

// This loop runs on the GPU.
pub fn tick_all(edit plankton: [Plankter], spots: [Spot], flows: [Flow]) {
  require spots.size == plankton.size and flows.size == chart.cell_count
  spec before = old plankton

  // Each plankter answers to the shear at its own spot, and is counted on that side of the inlet.
  // Nothing on the chart startles one that's far away, but its flash or its rest goes on there.
  claim every k in 0..spots.size {
    is_startled = spots[k] != far_away and shear.at(flows, spots[k]) > before[k].nerve
    plankton[k].light == before[k].light.tick(is_startled)
      and plankton[k].is_in_bay == spots[k].is_in_bay()
  }

  // Nobody's nerve or origin changes, and each crossing is counted once.
  claim every k in 0..spots.size {
    plankton[k].nerve == before[k].nerve
      and plankton[k].began_in_bay == before[k].began_in_bay
      and counts_each_crossing_once(before[k], plankton[k])
  }

  // Water that moves all together sets nobody off.
  claim if flows.all(flow => flow == flows[0]) {
    every k in 0..spots.size {
      if plankton[k].light.phase == :flashing { before[k].light.phase == :flashing }
    }
  }

  gpu.each(edit plankton, (k, edit one) => {
    one.tick(spots[k], if spots[k] == far_away { 0 } else { shear.at(flows, spots[k]) })
  })
}
