// The page: a canvas that fills the window.
import browser
import ./play

view Page() {
  <main class="dark">
    <canvas
      role="img"
      aria-label="A bay at night, seen from above. Its plankton flash blue wherever the water is stirred."
      on.mount={play.show_on(element)}
    ></canvas>
    if play.has_gpu == false {
      <p class="alert">"This page needs a browser that has WebGPU."</p>
    }
  </main>
}
