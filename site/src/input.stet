// What the viewer has done since the last frame. Every move is kept, so that even a click that's
// over between two frames reaches the world.
import shading { Vec2, vec2 }
import ./bay/shore { Shore }
import ./controls { Act, Controls, Key, Move }
import ./play
import ./scene/framing { Framing }
import ./sketch { Sketch }
import ./visitors/hand { Tool }
import ./world { World }

pub var tool = Tool.fingers
pub var shows_dark_plankton = false

// Each move has the tool that it was made with, since another may be chosen before the next frame.
var moves: List<(Tool, Move)> = []
var knocks = 0
pub var sketch = Sketch(Shore())

var viewer = Controls()
pub live is_on_keys = @viewer.is_on_keys

pub fn choose(chosen: Tool) { @tool = chosen }

pub fn toggle_dark_plankton() { @shows_dark_plankton = not @shows_dark_plankton }

pub fn press(event: PointerEvent) {
  if event.button == 0 { act(:pointer_down(event.id, place_of(event))) } else { follow(event) }
}

pub fn follow(event: PointerEvent) { act(:pointer_move(event.id, place_of(event))) }

pub fn release(event: PointerEvent) { act(:pointer_up(event.id, place_of(event))) }

pub fn leave(event: PointerEvent) { act(:pointer_leave(event.id)) }

fn place_of(event: PointerEvent) -> Vec2 {
  size = vec2(F32(max(event.width, 1.0)), F32(max(event.height, 1.0)))
  Framing(size.x, size.y).place_at(vec2(F32(event.x), F32(event.y)) / size)
}

// A click or a tap gives the water the focus too, but only the keyboard makes it visible.
pub fn focus() {
  if not Window.find("canvas:focus-visible", "id").is_empty() { act(:tab_in) }
}

pub fn blur() { act(:blur) }

pub fn press_key(event: KeyEvent) {
  steer(event.time_stamp)

  // A Mac never reports a key that's let go while Command is down.
  if event.meta and @is_on_keys { act(:let_go) }
  if event.meta or event.ctrl or event.alt { return }

  key = key_of(event) else return
  event.prevent_default()
  if not event.repeat { act(:key_down(key)) }
}

pub fn release_key(event: KeyEvent) {
  steer(event.time_stamp)
  if key_of(event) is some(key) { act(:key_up(key)) }
}

// The page hears nothing while the browser's menu is open. A finger that's held still asks for that
// menu too, and gets none.
pub fn open_menu(event: PointerEvent) {
  if not event.touch { act(:let_go) }
}

// Whatever is let go in another window is never reported.
task let_go_on_leaving {
  loop {
    await Window.wait_for(["blur", "visibilitychange"])
    act(:let_go)
  }
}

fn key_of(event: KeyEvent) -> Key? { Key.all.first_where(key => key.name_in_browser == event.key) }

fn steer(now: F64) {
  (width, height) = Window.size()
  record(@viewer.steer(now, Framing(F32(width), F32(height))))
}

fn act(done: Act) { record(@viewer.follow(done)) }

// Without a GPU there's no world to take the moves, and they would pile up.
fn record(made: Move?) {
  if made is some(move) and play.has_gpu == true {
    @moves.push((@tool, move))
    @sketch.follow(@tool, move)
  }
}

// Like a move, a knock needs a world to take it.
pub fn knock() {
  if play.has_gpu == true { @knocks += 1 }
}

// Any moves and knocks that are still waiting were meant for the night before.
pub fn start_from(take shore: Shore) { (@moves, @knocks, @sketch) = ([], 0, Sketch(shore)) }

pub fn pass_to(edit world: World, now: F64) {
  steer(now)
  for (held, move) in replace(edit @moves, []) { world.follow(held, move) }
  for _ in 0..replace(edit @knocks, 0) { world.knock() }
  world.hold(@tool)
  world.shows_dark_plankton = @shows_dark_plankton
}
