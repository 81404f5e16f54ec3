// The log's chart, of each night's share against the time since dusk.
import ./plot { Plot, bottom, left, right, top }
import ./readings { Readings }
import ./recorder
import ./words

fn line_of(night: Readings) -> List<Int> { night.all.map(reading => reading.share()) }

// Going back to the first point makes a dot of a line that has only one.
fn path_of(plot: Plot, line: [Int]) -> Text {
  points = plot.points(line).map(((x, y)) => "{x.to_fixed(1)} {y.to_fixed(1)}")
  first = points.first() else return ""
  "M{first}L{points.join(" ")}"
}

pub view Graph() {
  live tonight = line_of(recorder.tonight)
  live past = recorder.past.map(night => line_of(night.readings))
  live fitted = Plot.fitting(@past + [@tonight])

  <svg
    viewBox="0 0 360 136"
    role="img"
    aria-label="A chart of each night's share of dusk's plankton, against the time since dusk"
  >
    <Backdrop fitted={@fitted}/>
    for k, night in reverse recorder.past {
      <Line class="past-{night.number % 3}" fitted={@fitted} line={@past[k]}/>
    }
    <Line class="tonight" fitted={@fitted} line={@tonight}/>
    for change in @fitted.marks(recorder.tonight.inlet_changes()) key change.seconds {
      <circle class="mark" cx={@fitted.x(change.seconds)} cy={@fitted.y(change.share())} r="3">
        <title>"Inlet {change.inlet} at {words.clock(change.seconds)}"</title>
      </circle>
    }
    <Key/>
  </svg>
}

view Line(fitted: Plot, line: [Int], ...path) {<path class="line" d={path_of(fitted, line)} .../>}

// What only changes when the axes do.
view Backdrop(fitted: Plot) {
  for bloom in fitted.blooms() key bloom.start {
    (from, to) = (fitted.x(bloom.start), fitted.x(bloom.end))
    <rect class="bloom" x={from} y={top} width={to - from} height={bottom - top}/>
  }
  for share in fitted.share.labels() {
    <line x1={left} x2={right} y1={fitted.y(share)} y2={fitted.y(share)}/>
    <text class="share" x={left - 4.0} y={fitted.y(share) + 3.0}>"{share / 10}%"</text>
  }
  for seconds in fitted.time.labels() {
    <line x1={fitted.x(seconds)} x2={fitted.x(seconds)} y1={bottom} y2={bottom + 3.0}/>
    <text class="time" x={fitted.x(seconds)} y={bottom + 13.0}>{words.clock(seconds)}</text>
  }
  <Line class="untouched" fitted={fitted} line={plot.untouched_within(fitted.time)}/>
}

view Key() {
  <text class="upright" transform="translate(9 56) rotate(-90)">"Of those at dusk"</text>
  <text x={left} y="133">"Time since dusk"</text>
  <rect class="bloom-key" x="216" y="125" width="9" height="9"/>
  <text x="229" y="133">"Bloom"</text>
  <circle class="mark-key" cx="276" cy="129.5" r="3"/>
  <text x="283" y="133">"Inlet changed"</text>
}
