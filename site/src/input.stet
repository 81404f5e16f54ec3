// What the viewer has done since the last frame. Every move is kept, so that even a click that's
// over between two frames reaches the world.
import shading { Vec2, vec2 }
import ./play
import ./scene/framing { Framing }
import ./visitors/hand { Tool }
import ./world { World }

type Move = hover(Vec2) | drag(Vec2) | leave

pub var tool = Tool.fingers
pub var shows_dark_plankton = false

// Each move has the tool that it was made with, since another may be chosen before the next frame.
var moves: List<(Tool, Move)> = []

// The pointer that's pressed. Other fingers are ignored until it's lifted.
var pressing: Int? = none

pub fn choose(chosen: Tool) { @tool = chosen }

pub fn toggle_dark_plankton() { @shows_dark_plankton = not @shows_dark_plankton }

pub fn press(event: PointerEvent) {
  if @pressing is none and event.button == 0 { @pressing = event.id }
  follow(event)
}

pub fn follow(event: PointerEvent) {
  if is_second_finger(event) { return }
  size = vec2(F32(max(event.width, 1.0)), F32(max(event.height, 1.0)))
  at = Framing(size.x, size.y).place_at(vec2(F32(event.x), F32(event.y)) / size)
  record(if @pressing is none { :hover(at) } else { :drag(at) })
}

pub fn release(event: PointerEvent) {
  if is_second_finger(event) { return }
  @pressing = none
  follow(event)
}

pub fn leave(event: PointerEvent) {
  if is_second_finger(event) { return }
  @pressing = none
  record(:leave)
}

// Without a GPU there's no world to take the moves, and they would pile up.
fn record(move: Move) {
  if play.has_gpu == true { @moves.push((@tool, move)) }
}

fn is_second_finger(event: PointerEvent) -> Bool { @pressing is some(first) and first != event.id }

pub fn forget_moves() { @moves.clear() }

pub fn pass_to(edit world: World) {
  for (held, move) in replace(edit @moves, []) {
    world.hold(held)
    match move {
      :hover(at) => world.point(at, false)
      :drag(at) => world.point(at, true)
      :leave => world.stop_pointing()
    }
  }

  world.hold(@tool)
  world.shows_dark_plankton = @shows_dark_plankton
}
