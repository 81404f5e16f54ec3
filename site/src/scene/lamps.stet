// Small lights that aren't plankton.
import gpu
import graphics { RenderPass }
import shading { Rgb, Vec2, random, rgb, sin, smoothstep, vec2 }
import ../bay/inlet { Inlet }
import ../bay/shapes { world_size }
import ../bay/shore { Shore }
import ../world { World }
import ./framing { Framing }
import ./rowboat { lantern_light }

// Its light reaches as far as `radius`.
pub data Lamp { at: Vec2, color: Rgb, radius: F32 }

pub fn all_in(world: World) -> List<Lamp> {
  time = world.bay.time()
  lantern = Lamp { at: world.boat.lantern(), color: lantern_light * 0.7, radius: 10 }
  beacons(world.bay.inlet, time) + fireflies(world.bay.shore, time) + [lantern]
}

// A red light and a green one mark the inlet, with the red on the right of a boat that's coming in.
fn beacons(inlet: Inlet, time: F32) -> List<Lamp> {
  gap = inlet.widest_gap else return []
  pulse = sin(time * 1.6) * 0.3
  [
    Lamp { at: gap.from, color: rgb(1, 0.09, 0.05) * (0.8 + pulse), radius: 11 },
    Lamp { at: gap.to, color: rgb(0.06, 0.8, 0.2) * (0.8 - pulse), radius: 11 },
  ]
}

// Fireflies wander all over the chart, and only blink where they're over land.
fn fireflies(shore: Shore, time: F32) -> List<Lamp> {
  everywhere = List.filled_by(260, k => {
    phase = time * (0.6 + random(k) * 0.5) + F32(k)
    home = vec2(random(k + 1000), random(k + 2000)) * world_size
    at = home + vec2(sin(phase * 0.37), sin(phase * 0.53)) * 5
    Lamp { at, color: rgb(0.5, 0.5, 0.05) * smoothstep(0.5, 1, sin(phase)), radius: 3.5 }
  })

  everywhere.filter(firefly => shore.height_at(firefly.at) > 6)
}

pub fn draw(edit pass: RenderPass, lamps: [Lamp], framing: Framing) {
  pass.draw_quads(
    gpu.Buffer.of(lamps),
    :add,
    lamp => framing.square(lamp.at, lamp.radius),
    (pixel, lamp) => {
      distance = (framing.place_of(pixel) - lamp.at).length() / lamp.radius
      flame = smoothstep(0.08, 0.02, distance) * 4
      halo = smoothstep(1, 0, distance) * 0.022 / (distance + 0.03)
      (lamp.color * (flame + halo)).opaque()
    },
  )
}
