// The bay, and everything that stirs it.
import shading { Vec2 }
import ./bay/bay { Bay, tick_seconds }
import ./bay/shore { Shore }
import ./bay/swarm { Population }
import ./bay/water { Stirrer }
import ./visitors/boat { Boat }
import ./visitors/hand { Hand, Tool }

pub type World {
  pub readonly bay: Bay,
  pub readonly hand: Hand = Hand(),
  pub readonly boat: Boat = Boat(),
}

pub fn World.new(population: Population) -> World { World { bay: Bay(Shore(), population) } }

pub fn World.hold(edit self, tool: Tool) { @hand.tool = tool }

pub fn World.point(edit self, at: Vec2, is_pressed: Bool) {
  // A stroke goes on from where the pointer last was, however far it has jumped.
  from = if @hand.is_pressed { @hand.pointer else at } else { at }
  if is_pressed and @hand.tool == :sand { @bay.reshape(:heap, from, at) }
  if is_pressed and @hand.tool == :spade { @bay.reshape(:dig, from, at) }
  @hand.point(at, is_pressed)
}

pub fn World.stop_pointing(edit self) { @hand.withdraw() }

pub fn World.tick(edit self) {
  var stirrers = List<Stirrer>()
  @hand.step(tick_seconds, edit stirrers)
  @boat.step(@bay.shore, @bay.time(), tick_seconds, edit stirrers)
  @bay.tick(stirrers)
}
