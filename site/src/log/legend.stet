// A line for each night, and one for the untouched bay, all at the time of tonight's latest
// reading.
import ./recorder
import ./words

pub view Legend() {
  live seconds = recorder.tonight.seconds()

  <ul class="legend" aria-label="Nights" tabindex="-1">
    <li class="tonight"><p>{words.night_at("Tonight", recorder.tonight, @seconds)}</p></li>
    for night in recorder.past {
      <li><p>{words.night_at("Night {night.number}", night.readings, @seconds)}</p></li>
    }
    <li class="untouched"><p>{words.untouched_at(@seconds)}</p></li>
  </ul>
}
