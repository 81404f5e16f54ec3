// The page: a canvas that fills the window, with the controls over it.
import browser
import widgets/tooltips
import ./gauges { Gauges }
import ./input
import ./log/panel { LogPanel }
import ./play
import ./toolbar { Toolbar }

with play.Opening = play.AtDusk {}

view Page() {
  <main class="dark" on.keydown={toolbar.press_key(event)}>
    <canvas
      class.focus-ring={input.is_on_keys}
      tabindex="0"
      role="application"
      aria-label="A bay at night, seen from above. Its plankton flash blue wherever the water is stirred."
      aria-description={toolbar.keys_hint}
      on.mount={play.show_on(element)}
      on.pointerdown={input.press(event)}
      on.pointermove={input.follow(event)}
      on.pointerup={input.release(event)}
      on.pointercancel={input.leave(event)}
      on.pointerleave={input.leave(event)}
      on.focus={input.focus()}
      on.blur={input.blur()}
      on.keydown={input.press_key(event)}
      on.keyup={input.release_key(event)}
      on.contextmenu={input.open_menu(event)}
    ></canvas>
    if play.has_gpu == false {
      <p class="alert">"This page needs a browser that has WebGPU."</p>
    }
    <Gauges/>
    <Toolbar/>
    <LogPanel/>
    <tooltips.Tooltips/>
  </main>
}
