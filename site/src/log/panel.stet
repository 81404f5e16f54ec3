// The log, as the viewer sees it. Nothing here touches the world.
import icons { Icon }
import ../gauges
import ./graph { Graph }
import ./legend { Legend }
import ./minutes { Minutes }
import ./words

pub var is_open = false

pub fn toggle() {
  if @is_open { close() } else { @is_open = true }
}

// The focus only moves if it's in the log, since the water would lift its tool on losing it.
fn close() {
  if not Window.find("#log:focus-within", "id").is_empty() { Window.focus("log-button") }
  @is_open = false
}

// A shortcut would miss this key whenever a tooltip was showing, since that takes it first.
task close_on_escape {
  run while @is_open

  await Window.wait_for_key("Escape")
  close()
}

pub view LogPanel() {
  if @is_open {
    <section id="log" class="log glass" aria-label="Log" tabindex="-1">
      <div class="heading">
        <h2>"Plankton in the bay"</h2>
        <button class="ghost icon small" aria-label="Close the log" on.click={close()}>
          <Icon name={icons.x}/>
        </button>
      </div>
      <Graph/>
      <Legend/>
      <BloomCountdown/>
      <Minutes/>
    </section>
  }
}

// It goes by the same clock as the bloom's notice.
view BloomCountdown() {
  if gauges.seconds_since_dusk is some(seconds) {
    <p class="countdown">{words.bloom_at(seconds)}</p>
  }
}
