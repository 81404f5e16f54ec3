// Keeps the world running: it finds a GPU, ticks 60 times a second, and draws.
import browser
import gpu
import graphics
import ./gauges
import ./input
import ./pace { Pace }
import ./scene/scene
import ./world { World, full_population }

const ticks_per_reading = 15

// When a night begins. A test can begin later than dusk, since its GPU would take a quarter of an
// hour to reach the first bloom.
pub port Opening {
  seconds_after_dusk() -> Size
}

pub data AtDusk {}

pub AtDusk is Opening {
  fn seconds_after_dusk(self) -> Size { 0 }
}

pub var has_gpu: Bool? = none
var nights = 1
var screen: HTMLCanvasElement? = none

pub fn show_on(canvas: HTMLCanvasElement) { @screen = canvas }

pub fn start_new_night() { @nights += 1 }

// A browser may take its GPU away, as after a long sleep, and then have none for a while.
task find_gpu {
  loop {
    @has_gpu = await gpu.start()
    if @has_gpu == true {
      await gpu.lost()
      @has_gpu = none
    }

    await sleep(2s)
  }
}

task run_world {
  run while @has_gpu == true and @screen is some(canvas)
  restart on @nights

  // Any moves that are still waiting were meant for the night before.
  input.forget_moves()
  var world = World(full_population, seconds_after_dusk: Opening.seconds_after_dusk())
  var pace = Pace(await Window.next_frame())
  loop {
    now = await Window.next_frame()
    ticks = pace.ticks_for(now)
    if ticks == 0 { continue }

    input.pass_to(edit world, now)
    for _ in 0..ticks {
      if world.bay.ticks % ticks_per_reading == 0 { gauges.read(world.bay) }
      world.tick()
    }

    graphics.resize_to_display(canvas, most_pixels: 2_500_000)
    scene.draw(world, canvas, ticks)
  }
}
