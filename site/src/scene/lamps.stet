// Small lights that aren't plankton.
import gpu
import graphics { RenderPass }
import shading { Rgb, Vec2, rgb, sin, smoothstep }
import ../bay/inlet { Inlet }
import ./framing { Framing }

// Its light reaches as far as `radius`.
pub data Lamp { at: Vec2, color: Rgb, radius: F32 }

// A red light and a green one mark the inlet, with the red on the right of a boat that's coming in.
pub fn beacons(inlet: Inlet, time: F32) -> List<Lamp> {
  gap = inlet.widest_gap else return []
  pulse = sin(time * 1.6) * 0.3
  [
    Lamp { at: gap.from, color: rgb(1, 0.09, 0.05) * (0.8 + pulse), radius: 11 },
    Lamp { at: gap.to, color: rgb(0.06, 0.8, 0.2) * (0.8 - pulse), radius: 11 },
  ]
}

pub fn draw(edit pass: RenderPass, lamps: [Lamp], framing: Framing) {
  pass.draw_quads(
    gpu.Buffer.of(lamps),
    :add,
    lamp => framing.square(lamp.at, lamp.radius),
    (pixel, lamp) => {
      distance = (framing.place_of(pixel) - lamp.at).length() / lamp.radius
      flame = smoothstep(0.08, 0.02, distance) * 4
      halo = smoothstep(1, 0, distance) * 0.022 / (distance + 0.03)
      (lamp.color * (flame + halo)).opaque()
    },
  )
}
