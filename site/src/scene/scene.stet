// Draws a frame, from the water up.
import browser
import graphics { Frame, Grid }
import shading { Rgb, Vec2, black, noise }
import ../bay/shore { Ground }
import ../bay/tide { high_water }
import ../rules/chart
import ../world { World }
import ./animals
import ./beach
import ./forest
import ./framing { Framing }
import ./glow { Glow }
import ./lamps
import ./night { Night, as_seen, ground_at, moonlight, toward_moon }
import ./rowboat
import ./sea
import ./tools

// `ticks` is how many have passed since the last frame.
pub fn draw(world: World, canvas: HTMLCanvasElement, ticks: Int) {
  var frame = Frame.new(canvas)
  bay = world.bay
  night = Night {
    framing: Framing(F32(frame.width), F32(frame.height)),
    time: bay.time(),
    bay_tide: bay.tide.bay_level() / high_water,
    sea_tide: bay.tide.sea_level() / high_water,
    shows_census_line: world.hand.tool.moves_earth(),
  }

  glow = Glow.draw(edit frame, world, ticks)
  frame.render_to_screen(black, (edit pass) => {
    pass.camera = night.framing.camera
    pass.fill(pixel => land_and_water(night.framing.place_of(pixel), night, glow, bay.water.ground))
    animals.draw(edit pass, world, night.framing, glow)
    rowboat.draw(edit pass, world.boat, night.framing, glow)
    forest.draw(edit pass, bay.water.ground, night, glow)
    lamps.draw(edit pass, lamps.all_in(world), night.framing)
    tools.draw(edit pass, world.hand, night.framing, glow)
  })
}

fn land_and_water(at: Vec2, night: Night, glow: Glow, grounds: Grid<Ground>) -> Rgb {
  ground = ground_at(grounds, at)
  dryness = ground.height - night.waterline(at) + (noise(at / 4) - 0.5) * 1.6
  land_share = night.framing.cover(-dryness)
  var color = black
  if land_share > 0 {
    tilt = (ground.height - ground_at(grounds, at + toward_moon * 3).height) / 3
    color += beach.color(at, ground, dryness, tilt) * (moonlight * 0.135 + glow.nearby(at))
      * land_share
  }

  if land_share < 1 {
    slope = sea.wave_slope(at, night.time)
    plankton = glow.in_water(at + slope, night.framing.pixel)
    water = sea.color(at, max(-dryness, 0), slope, night.time) + plankton + census_line(at, night)
    color += water * (1 - land_share)
  }

  as_seen(color)
}

// The plankton are counted west of this line, wherever the sand goes.
fn census_line(at: Vec2, night: Night) -> Rgb {
  if not night.shows_census_line { return black }
  moonlight * (night.framing.cover((at.x - F32(chart.inlet_column)).abs() - 0.2) * 0.06)
}
