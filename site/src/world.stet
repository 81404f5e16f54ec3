// The bay, and everything that stirs it.
import shading { Vec2 }
import ./bay/bay { Bay, tick_seconds }
import ./bay/ripples { Ripple }
import ./bay/shore { Shore }
import ./bay/swarm { Population }
import ./bay/water { Stirrer }
import ./controls { Move }
import ./rules/chart { cells_per_meter }
import ./visitors/boat { Boat }
import ./visitors/fish { Fish }
import ./visitors/hand { Hand, Tool }
import ./visitors/ray { Ray }

// How many plankton the page has.
pub const full_population = 400_000

// A press this near the middle of the boat knocks on it.
const knocking_reach: F32 = 3 * cells_per_meter

pub type World {
  pub readonly bay: Bay,
  pub readonly hand: Hand = Hand(),
  pub readonly boat: Boat = Boat(),
  pub readonly ray: Ray = Ray(),
  pub readonly school: List<Fish> = fish.school(),
  pub shows_dark_plankton: Bool = false,
}

// The plankton are placed by the untouched shore, so that they're the same whatever `shore` is.
pub fn World.new(
  population: Population,
  shore: Shore? = none,
  seconds_after_dusk: Size = 0,
) -> World {
  var bay = Bay(Shore(), population)
  if shore is some(drawn) { bay.replace_shore(drawn) }
  bay.pass_tide(seconds_after_dusk)
  World { bay }
}

pub fn World.hold(edit self, tool: Tool) { @hand.tool = tool }

pub fn World.point(edit self, at: Vec2, is_pressed: Bool) {
  // A stroke goes on from where the pointer last was, however far it has jumped.
  from = if @hand.is_pressed { @hand.pointer else at } else { at }
  if is_pressed and @hand.tool.earthwork() is some(work) { @bay.reshape(work, from, at) }
  @hand.point(at, is_pressed)
}

pub fn World.stop_pointing(edit self) { @hand.withdraw() }

pub fn World.knock(edit self) {
  claim identical(
    @bay.ripples.all,
    old @bay.ripples.all + [Ripple { center: @boat.hull.at, radius: 0 }],
  )

  // A knock moves no sand, and by itself it disturbs neither the water nor the plankton.
  claim identical(@bay.shore, old @bay.shore)
    and identical(@bay.water, old @bay.water)
    and identical(@bay.swarm, old @bay.swarm)

  @bay.send_ripple(@boat.hull.at)
}

pub fn World.follow(edit self, tool: Tool, move: Move) {
  // Only a press of Hand or Oar within 3 m of the boat's middle knocks, and it sends one ripple.
  spec middle = old @boat.hull.at
  spec is_knock = tool is :fingers | :oar and move is :press(at) and (at - middle).length() <= 12
  claim identical(
    @bay.ripples.all,
    old @bay.ripples.all + if is_knock { [Ripple { center: middle, radius: 0 }] } else { [] },
  )
  claim if tool is :fingers | :oar { identical(@bay.shore, old @bay.shore) }

  @hold(tool)
  match move {
    :hover(at) => @point(at, false)
    :press(at) => {
      @point(at, true)
      if @hand.is_in_water() and (at - @boat.hull.at).length() <= knocking_reach { @knock() }
    }
    :drag(at) => @point(at, true)
    :leave => @stop_pointing()
  }
}

pub fn World.tick(edit self) {
  @move_visitors()
  @bay.tick(@stirrers())
}

fn World.move_visitors(edit self) {
  time = @bay.time()
  @hand.step(tick_seconds)
  @boat.step(@bay.shore, time, tick_seconds)
  @ray.step(@bay.shore, if @hand.is_in_water() { @hand.at } else { none }, time, tick_seconds)

  var threats: List<Vec2> = [@boat.hull.at]
  if @hand.is_in_water() { threats.push(@hand.at) }
  for edit mullet in @school { mullet.step(@bay.shore, threats, time, tick_seconds) }
}

fn World.stirrers(self) -> List<Stirrer> {
  var stirrers = @school.map(mullet => mullet.stirrer())
  @ray.stir(edit stirrers)
  @boat.stir(edit stirrers)
  @hand.stir(tick_seconds, edit stirrers)
  stirrers
}
