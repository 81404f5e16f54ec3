// Keeps the world running: it finds a GPU, ticks 60 times a second, and draws.
import browser
import gpu
import graphics
import ./bay/bay { ticks_per_second }
import ./gauges
import ./input
import ./scene/scene
import ./world { World }

const population = 400_000
const ticks_per_reading = 15
const tick_ms = 1000.0 / F64(ticks_per_second)

// A slow machine runs the world slowly, and doesn't fall ever further behind.
const most_ticks_per_frame = 3.0

pub var has_gpu: Bool? = none
var nights = 1
var screen: HTMLCanvasElement? = none

pub fn show_on(canvas: HTMLCanvasElement) { @screen = canvas }

pub fn start_new_night() { @nights += 1 }

// A browser may take its GPU away, as after a long sleep, and then have none for a while.
task find_gpu {
  loop {
    @has_gpu = await gpu.start()
    if @has_gpu == true {
      await gpu.lost()
      @has_gpu = none
    }

    await sleep(2s)
  }
}

task run_world {
  run while @has_gpu == true and @screen is some(canvas)
  restart on @nights

  var world = World(population)

  // Starting a quarter of a tick ahead keeps a frame that's slightly early from missing its tick.
  var last_frame = await Window.next_frame(), ticks_due = 0.25
  loop {
    now = await Window.next_frame()
    ticks_due = min(ticks_due + (now - last_frame) / tick_ms, most_ticks_per_frame + 0.25)
    last_frame = now
    ticks = ticks_due.to_int_clamped()
    if ticks == 0 { continue }

    input.pass_to(edit world)
    for _ in 0..ticks {
      if world.bay.ticks % ticks_per_reading == 0 { gauges.read(world.bay) }
      world.tick()
    }

    ticks_due -= F64(ticks)

    graphics.resize_to_display(canvas, most_pixels: 2_500_000)
    scene.draw(world, canvas, ticks)
  }
}
