// The shore as the viewer has left it. The world only hears of a stroke at its next frame, and goes
// with the GPU, so this copy is what a night leaves behind.
import shading { Vec2 }
import ./bay/shore { Shore }
import ./controls { Move }
import ./visitors/hand { Tool }

pub type Sketch { pub readonly shore: Shore, pressed_at: Vec2? = none }

pub fn Sketch.new(take shore: Shore) -> Sketch { Sketch { shore } }

pub fn Sketch.follow(edit self, tool: Tool, move: Move) {
  from = @pressed_at.take()
  (:press(at) | :drag(at)) = move else return
  @pressed_at = at
  if tool.earthwork() is some(work) { @shore.reshape(work, from else at, at) }
}
