// Keeps the world running: it finds a GPU, ticks 60 times a second, and draws.
import browser
import gpu
import graphics
import ./bay/shore { Shore }
import ./gauges
import ./input
import ./log/readings { Reading }
import ./log/recorder
import ./pace { Pace }
import ./scene/scene
import ./world { World, full_population }

const ticks_per_reading = 15

// When a night begins. A test can begin later than dusk, since its GPU would take a quarter of an
// hour to reach the first bloom. It then makes up the readings that the log would have had.
pub port Opening {
  seconds_after_dusk() -> Size
  skipped_readings() -> List<Reading>
}

pub data AtDusk {}

pub AtDusk is Opening {
  fn seconds_after_dusk(self) -> Size { 0 }
  fn skipped_readings(self) -> List<Reading> { [] }
}

pub var has_gpu: Bool? = none
var nights = 1
var screen: HTMLCanvasElement? = none

pub fn show_on(canvas: HTMLCanvasElement) { @screen = canvas }

pub fn start_new_night() { start_from(Shore()) }

pub fn start_again() { start_from(input.sketch.shore) }

// Ends tonight, and begins a night from this shore as soon as there's a GPU.
pub fn start_from(take shore: Shore) {
  recorder.end_night(Frozen.of(input.sketch.shore))
  input.start_from(shore)
  @nights += 1
}

// A browser may take its GPU away, as after a long sleep, and then have none for a while.
task find_gpu {
  loop {
    @has_gpu = await gpu.start()
    if @has_gpu == true {
      await gpu.lost()
      @has_gpu = none
      gauges.stop_waiting()
      recorder.stop_waiting()
      start_again()
    }

    await sleep(2s)
  }
}

task run_world {
  run while @has_gpu == true and @screen is some(canvas)
  restart on @nights

  seconds_after_dusk = Opening.seconds_after_dusk()
  var world =
    World(full_population, shore: input.sketch.shore, seconds_after_dusk: seconds_after_dusk)
  recorder.add_made_up(Opening.skipped_readings())
  var pace = Pace(await Window.next_frame())
  loop {
    now = await Window.next_frame()
    ticks = pace.ticks_for(now)
    if ticks == 0 { continue }

    input.pass_to(edit world, now)
    for _ in 0..ticks {
      if world.bay.ticks % ticks_per_reading == 0 { gauges.read(world.bay) }
      recorder.read_if_due(world.bay)
      world.tick()
    }

    graphics.resize_to_display(canvas, most_pixels: 2_500_000)
    scene.draw(world, canvas, ticks)
  }
}
