const wide: Framing = Framing(960, 540)
const tall: Framing = Framing(540, 960)

// Where the tool gets to when these arrows are held for a second, in frames of this length.
fn after_a_second_of(arrows: [Key], framing: Framing, frame_ms: Int = 20) -> Vec2 {
  var controls = Controls()
  _ = controls.steer(7000.0, framing)
  for arrow in arrows { _ = controls.follow(:key_down(arrow)) }
  for ms in frame_ms..=1000 by frame_ms { _ = controls.steer(7000.0 + F64(ms), framing) }
  controls.at
}

test "an arrow moves the tool 10 m a second from the middle of the bay, the screen's way" {
  cases: List<(List<Key>, Vec2, Vec2)> = [
    ([:right], vec2(184, 108), vec2(144, 148)),
    ([:left], vec2(104, 108), vec2(144, 68)),
    ([:up], vec2(144, 68), vec2(104, 108)),
    ([:down], vec2(144, 148), vec2(184, 108)),
    ([:right, :up], vec2(172.28, 79.72), vec2(115.72, 136.28)),
    ([:left, :right], vec2(144, 108), vec2(144, 108)),
  ]

  (arrows, sideways, upright) = each(cases)
  frame_ms = each(4, 20, 500)
  expect (after_a_second_of(arrows, wide, frame_ms: frame_ms) - sideways).length() < 0.01
  expect (after_a_second_of(arrows, tall, frame_ms: frame_ms) - upright).length() < 0.01
}

test "the keys take the tool up where the pointer left it, or at the nearest place on the chart" {
  var controls = Controls()
  _ = controls.follow(:pointer_move(1, vec2(200, 50)))
  _ = controls.follow(:pointer_leave(1))
  expect controls.follow(:tab_in) == :hover(vec2(200, 50))

  _ = controls.follow(:pointer_move(1, vec2(-30, 250)))
  expect controls.follow(:key_down(:space)) == :press(vec2(0, 216))
}

test "a nudge of the mouse doesn't break a stroke by keyboard, nor a key one by pointer" {
  var controls = Controls()
  _ = controls.follow(:key_down(:space))
  expect controls.follow(:pointer_move(1, vec2(9, 9))) is none
  expect controls.follow(:pointer_leave(1)) is none
  expect controls.follow(:key_up(:space)) == :hover(vec2(144, 108))

  _ = controls.follow(:key_down(:left))
  expect controls.follow(:pointer_down(1, vec2(9, 9))) == :press(vec2(9, 9))
  for act in [Act.key_down(:space), :key_up(:space), :key_down(:up), :blur, :pointer_leave(2)] {
    expect controls.follow(act) is none and controls.steer(1000.0, wide) is none
  }

  expect controls.follow(:pointer_up(1, vec2(20, 9))) == :hover(vec2(20, 9))
}

type Finger = Int where 1 <= it <= 2

type Step =
  | touch(Finger)
  | slide(Finger, i8)
  | lift(Finger)
  | press(Key)
  | release(Key)
  | tab_away
  | wait(u16)

test "whatever the fingers and keys do, the tool is only pressed or steered by one that's held" (
  steps: List<Step>,
) {
  var controls = Controls(), fingers = Set<Int>(), keys = Set<Key>(), now = 0.0, is_pressed = false
  for step in steps {
    made = match step {
      :touch(finger) => {
        fingers.add(finger)
        controls.follow(:pointer_down(finger, vec2(50, 50)))
      }
      :slide(finger, x) => controls.follow(:pointer_move(finger, vec2(F32(x) * 5, 50)))
      :lift(finger) => {
        _ = fingers.swap_remove(finger)
        controls.follow(:pointer_up(finger, vec2(60, 50)))
      }
      :press(key) => {
        keys.add(key)
        controls.follow(:key_down(key))
      }
      :release(key) => {
        _ = keys.swap_remove(key)
        controls.follow(:key_up(key))
      }
      :tab_away => {
        keys = Set()
        controls.follow(:blur)
      }
      :wait(ms) => {
        now += F64(ms)
        controls.steer(now, wide)
      }
    }

    if made is some(move) { is_pressed = move is :press(_) | :drag(_) }
    expect not is_pressed or fingers.size > 0 or keys.has(:space)
    if step is :wait(_) | :press(_) and made is some(:hover(at) | :press(at) | :drag(at)) {
      expect keys.size > 0 and 0 <= at.x <= 384 and 0 <= at.y <= 216
    }
  }
}
