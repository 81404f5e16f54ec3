// The buttons along the bottom of the page, and their keys.
import icons { Icon }
import widgets/shortcuts
import ./gauges
import ./input
import ./log/panel
import ./play
import ./visitors/hand { Tool }

table label(tool: Tool) -> Str {
  :fingers => "Hand"
  :oar     => "Oar"
  :sand    => "Sand"
  :spade   => "Spade"
}

table hint(tool: Tool, is_inlet_closed: Bool) -> Str {
  :fingers | _     => "Drag to trail your fingers through the water, or tap the boat."
  :oar     | _     => "Pull a short stroke, and watch its eddies wander."
  :sand    | true  => "The inlet is closed. The spade reopens it."
  :sand    | false => "Draw a sandbar out from the red or green light, to narrow the inlet."
  :spade   | _     => "Drag to dig a channel, and let the tide in."
}

pub const keys_hint = "Arrows move the tool, and Space presses it."

fn key_of(tool: Tool) -> Text { "{Int(tool) + 1}" }

type Shortcut = choose(Tool) | toggle_log | knock

const tool_commands: List<shortcuts.Command<Shortcut>> = Tool.all.map(tool => shortcuts.Command {
  id: Shortcut.choose(tool),
  label: label(tool),
  keys: key_of(tool),
})

const commands: List<shortcuts.Command<Shortcut>> = tool_commands + [
  shortcuts.Command { id: Shortcut.toggle_log, label: "Log", keys: "l" },
  shortcuts.Command { id: Shortcut.knock, label: "Knock", keys: "k" },
]

var listener = shortcuts.Listener()

pub fn press_key(event: KeyEvent) {
  shortcut = @listener.press(event, commands) else return
  match shortcut {
    :choose(tool) => input.choose(tool)
    :toggle_log => if not event.repeat { panel.toggle() }
    :knock => if not event.repeat { input.knock() }
  }
}

pub view Toolbar() {
  <footer>
    <p role="status">{hint(input.tool, gauges.is_inlet_closed)}</p>
    if input.is_on_keys { <p class="keys">{keys_hint}</p> }
    <div class="tray glass" role="group" aria-label="Tools">
      for tool in Tool.all {
        <button
          class="ghost"
          aria-pressed={input.tool == tool}
          data-tip={label(tool)}
          data-tip-keys={key_of(tool)}
          on.click={input.choose(tool)}
        >
          <ToolIcon tool={tool}/>
          {label(tool)}
        </button>
      }
      <hr/>
      <button
        class="ghost"
        aria-pressed={input.shows_dark_plankton}
        data-tip="Show ready plankton in blue, and resting ones in rose"
        on.click={input.toggle_dark_plankton()}
      >
        <Icon name={icons.eye}/>
        "Reveal"
      </button>
      <button class="ghost" data-tip="Start again from dusk" on.click={play.start_new_night()}>
        <Icon name={icons.moon}/>
        "New night"
      </button>
      <button
        id="log-button"
        class="ghost"
        aria-expanded={panel.is_open}
        data-tip="Compare nights"
        data-tip-keys="L"
        on.click={panel.toggle()}
      >
        <Icon name={icons.chart_line}/>
        "Log"
      </button>
    </div>
  </footer>
}

view ToolIcon(tool: Tool) {
  match tool {
    :fingers => <Icon name={icons.hand}/>
    :oar => <Icon name={icons.kayak}/>
    :sand => <Icon name={icons.mountain}/>
    :spade => <Icon name={icons.shovel}/>
  }
}
