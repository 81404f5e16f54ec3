// The plankton's light. Every one that's flashing is drawn as a single dot, and the filaments are
// only what the currents make of those.
import graphics { Frame, RenderPass, Sampler, Texture }
import shading { Camera2d, Rgb, Vec2, direction, rgb, smoothstep, sqrt, transparent }
import ../bay/shapes { world_size }
import ../bay/swarm { luck, place_of }
import ../rules/chart { columns, far_away, rows }
import ../rules/light { Light, full_store }
import ../rules/shear
import ../world { World }

const dots_per_cell = 5

// A flash starts out nearly white, and sinks to deep blue as its store runs down.
const first_light = rgb(0.07, 0.55, 1)
const last_light = rgb(0.004, 0.1, 1)

// Dark plankton give no light, but the viewer can ask to see them in these colors.
const ready_tint = rgb(0.002, 0.022, 0.1)
const resting_tint = rgb(0.3, 0.028, 0.1)

// The share of a dot's light that's still there a tick later, which draws it out into a streak.
const lingering: F32 = 0.88

const halo_samples = 16
const golden_angle: F32 = 2.4

// Both textures cover the chart. `halo` is the light that the water scatters.
pub type Glow { dots: Texture, halo: Texture }

// `ticks` is how many have passed since the last frame.
pub fn Glow.draw(edit frame: Frame, world: World, ticks: Int) -> Glow {
  kept = lingering.pow(F32(ticks))
  (width, height) = (columns * dots_per_cell, rows * dots_per_cell)
  sampler = Sampler { repeats: false, most_mipmaps: 6 }
  dots = frame.render_to_persistent_texture(
    0,
    width,
    height,
    sampler: sampler,
    (edit pass, before) => {
      pass.camera = Camera2d { top_left: Vec2.zero(), size: world_size }
      pass.fill(pixel => before.load(pixel.column(), pixel.row()).rgb() * kept)
      draw_dots(edit pass, world, 1 - kept)
    },
  )

  halo = frame.render_to_texture(
    columns,
    rows,
    transparent,
    (edit pass) => pass.fill(pixel => scattered(dots, pixel.uv)),
  )

  Glow { dots, halo }
}

fn draw_dots(edit pass: RenderPass, world: World, exposure: F32) {
  (camera, shows_dark) = (pass.camera, world.shows_dark_plankton)
  swarm = world.bay.swarm
  flows = world.bay.water.flows.cells
  pass.draw(
    :points,
    swarm.spots.size,
    1,
    :add,
    (k, _) => {
      (spot, light) = (swarm.spots.items()[k], swarm.plankton.items()[k].light)
      if spot == far_away or (light.phase != :flashing and not shows_dark) { return none }

      color = match light.phase {
        :ready => ready_tint
        :flashing => flash_color(light) * brightness(k, shear.at(flows.items(), spot))
        :resting => resting_tint * (1 - share_left(light) * 0.6)
      }

      (camera.project(place_of(spot)), color)
    },
    (_, color, _) => color.with_alpha(exposure),
  )
}

// A flash looks brighter in rougher water, which picks out the eddies inside a wake. A few plankton
// are just under the surface, and those sparkle.
fn brightness(k: Int, felt_shear: i32) -> F32 {
  roughness = min(sqrt(F32(felt_shear)) / 90, 4)
  (0.35 + roughness) * (2 + luck(k, 1).powi(60) * 20)
}

fn share_left(light: Light) -> F32 { F32(light.store) / F32(full_store) }

fn flash_color(light: Light) -> Rgb {
  left = share_left(light)
  last_light.mix(first_light, left.powi(4)) * (left * 0.7 + left.powi(12) * 2)
}

// Samples spiral outward, and the farther ones come from blurrier copies of the picture.
fn scattered(dots: Texture, uv: Vec2) -> Rgb {
  var sum = rgb(0, 0, 0)
  for k in 0..halo_samples {
    progress = (F32(k) + 0.5) / F32(halo_samples)
    offset = direction(F32(k) * golden_angle) * (progress * progress * 11)
    sum += dots.sample(uv + offset / world_size, 2.5 + sqrt(progress) * 3).rgb()
  }

  sum / F32(halo_samples)
}

// The light that comes up out of the water.
pub inline fn Glow.in_water(self, at: Vec2, pixel_size: F32) -> Rgb {
  uv = at / world_size
  sharp = @dots.sample(uv, max((pixel_size * dots_per_cell).log2() - 0.4, 0)).rgb()
  (sharp * 0.65 + @dots.sample(uv, 1.7).rgb() * 0.45) * on_chart(at) + @nearby(at) * 0.3
}

// The light that falls on whatever is beside the water, or over it.
pub inline fn Glow.nearby(self, at: Vec2) -> Rgb {
  @halo.sample(at / world_size).rgb() * on_chart(at)
}

fn on_chart(at: Vec2) -> F32 {
  margin = at.min(world_size - at)
  smoothstep(0, 12, min(margin.x, margin.y))
}
