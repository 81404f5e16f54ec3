// The page: a canvas that fills the window, with the controls over it.
import browser
import widgets/tooltips
import ./gauges { Gauges }
import ./input
import ./play
import ./toolbar { Toolbar }

with play.Opening = play.AtDusk {}

view Page() {
  <main class="dark" on.keydown={toolbar.press_key(event)}>
    <canvas
      role="img"
      aria-label="A bay at night, seen from above. Its plankton flash blue wherever the water is stirred."
      on.mount={play.show_on(element)}
      on.pointerdown={input.press(event)}
      on.pointermove={input.follow(event)}
      on.pointerup={input.release(event)}
      on.pointercancel={input.leave(event)}
      on.pointerleave={input.leave(event)}
    ></canvas>
    if play.has_gpu == false {
      <p class="alert">"This page needs a browser that has WebGPU."</p>
    }
    <Gauges/>
    <Toolbar/>
    <tooltips.Tooltips/>
  </main>
}
