// Where the viewer has put the tool, and whether it's pressed. The pointer and the keys both work
// it, and whichever presses it first has it to itself until it lets go.
import shading { Vec2, vec2 }
import ./bay/shapes { world_size }
import ./rules/chart
import ./scene/framing { Framing }

// The arrows move the tool this many cells a second.
const arrow_speed: F32 = 10 * chart.cells_per_meter
const middle_of_the_bay: Vec2 = vec2(F32(chart.inlet_column), F32(chart.rows)) / 2

// `name_in_browser` is what a key event calls it, and `way` is its direction on the screen.
pub table Key | name_in_browser: Str | way: Vec2 {
  left        | "ArrowLeft"          | vec2(-1, 0)
  right       | "ArrowRight"         | vec2(1, 0)
  up          | "ArrowUp"            | vec2(0, -1)
  down        | "ArrowDown"          | vec2(0, 1)
  space       | " "                  | vec2(0, 0)
}

// Each pointer or finger has a number. `let_go` is for when the page can't hear what's released.
pub type Act =
  | pointer_down(Int, Vec2)
  | pointer_move(Int, Vec2)
  | pointer_up(Int, Vec2)
  | pointer_leave(Int)
  | tab_in
  | key_down(Key)
  | key_up(Key)
  | blur
  | let_go

// A stroke begins with a `press`. One that's held into a new night has only drags there.
pub type Move = hover(Vec2) | press(Vec2) | drag(Vec2) | leave

type Presser = pointer(Int) | space

// `is_on_keys` is whether the keyboard has taken up the tool. `steered_until` is in milliseconds.
pub type Controls {
  at: Vec2 = middle_of_the_bay,
  presser: Presser? = none,
  arrows: List<Key> = [],
  steered_until: F64 = 0.0,
  pub readonly is_on_keys: Bool = false,
}
  claim if @is_on_keys {
    @presser is none | some(:space)
  } else {
    @presser != some(:space) and @arrows.is_empty()
  }
  claim not @arrows.has(:space)

pub fn Controls.new() -> Controls { Controls {} }

// Returns what the world has to be told, if anything.
pub fn Controls.follow(edit self, act: Act) -> Move? {
  // The world's tool is pressed exactly when this one is.
  claim match result {
    some(:press(_) | :drag(_)) => @presser is not none
    some(_) => @presser is none
    none => @presser == old @presser
  }

  // It's only pressed by whatever has just gone down, and never after that has let go.
  claim @presser == old @presser or match @presser {
    some(:pointer(id)) => act is :pointer_down(pointer, _) and pointer == id
    some(:space) => act is :key_down(:space)
    none => true
  }

  claim match act {
    :pointer_up(id, _) | :pointer_leave(id) => @presser != some(:pointer(id))
    :key_up(key) => not @arrows.has(key) and (key != :space or @presser != some(:space))
    :blur => @presser != some(:space) and @arrows.is_empty()
    :let_go => @presser is none and @arrows.is_empty()
    else => true
  }

  // A tool that's free can always be pressed.
  claim if old @presser is none and act is :pointer_down(_, _) | :key_down(:space) {
    @presser is not none
  }

  // Each press is reported once, as it goes down, and never again while it's held.
  claim (result is some(:press(_))) == (old @presser is none and @presser is not none)

  if @ignores(act) { return none }
  was_free = @presser is none
  match act {
    :pointer_down(id, at) => (@at, @presser, @arrows, @is_on_keys) = (at, :pointer(id), [], false)
    :pointer_move(_, at) => @at = at
    :pointer_up(_, at) => (@at, @presser) = (at, none)
    :pointer_leave(_) => {
      @presser = none
      if not @is_on_keys { return :leave }
    }
    :tab_in => (@at, @is_on_keys) = (on_chart(@at), true)
    :key_down(key) => {
      (@at, @is_on_keys) = (on_chart(@at), true)
      if key == :space { @presser = :space } else if not @arrows.has(key) { @arrows.push(key) }
    }
    :key_up(key) => if key == :space {
      @presser = none
    } else {
      @arrows.retain(held => held != key)
    }
    :blur => {
      (@presser, @arrows, @is_on_keys) = (none, [], false)
      return :leave
    }
    :let_go => (@presser, @arrows) = (none, [])
  }

  if was_free and @presser is not none { :press(@at) } else { @latest_move() }
}

// A second finger is ignored, and so is whichever of the pointer and the keys isn't pressing.
fn Controls.ignores(self, act: Act) -> Bool {
  match act {
    :pointer_down(id, _) | :pointer_move(id, _) | :pointer_up(id, _) | :pointer_leave(id) =>
      @presser is some(presser) and presser != :pointer(id)
    :tab_in | :key_down(_) => @presser is some(:pointer(_))
    :key_up(_) | :blur => not @is_on_keys
    :let_go => @presser is none and @arrows.is_empty()
  }
}

// Moves the tool as far as the arrows that are held have taken it by `now`. That goes by the clock
// and not by ticks, as a pointer does, so a slow frame loses none of a stroke.
pub fn Controls.steer(edit self, now: F64, framing: Framing) -> Move? {
  claim @presser == old @presser
  claim if result is some(move) { (move is :drag(_)) == (@presser is not none) }
  claim result is not some(:press(_))

  seconds = F32(max(now - @steered_until, 0.0) / 1000.0)
  @steered_until = max(now, @steered_until)
  if @arrows.is_empty() { return none }

  var way = Vec2.zero()
  for arrow in @arrows { way += arrow.way }
  @at = on_chart(@at + framing.turned(way.normalize_or_zero()) * (arrow_speed * seconds))
  @latest_move()
}

fn Controls.latest_move(self) -> Move {
  if @presser is none { :hover(@at) } else { :drag(@at) }
}

fn on_chart(at: Vec2) -> Vec2 { at.max(Vec2.zero()).min(world_size) }
