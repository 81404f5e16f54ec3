// A line for each night, and one for the untouched bay, all at the time of tonight's latest
// reading.
import page
import ../play
import ./recorder
import ./words

pub view Legend() {
  live seconds = recorder.tonight.seconds()

  // The list takes the focus if a button's own night is dropped to make room.
  <ul class="legend" aria-label="Nights" tabindex="-1">
    <li class="tonight">
      <Night
        said={words.night_at("Tonight", recorder.tonight, @seconds)}
        on.start={play.start_again()}
      />
    </li>
    for night in recorder.past {
      <li class="past-{night.number % 3}">
        <Night
          said={words.night_at("Night {night.number}", night.readings, @seconds)}
          on.start={play.start_from(night.shore.value)}
        />
      </li>
    }
    <li class="untouched"><p>{words.untouched_at(@seconds)}</p></li>
  </ul>
}

view Night(said: Str, on.start) {
  var id = page.uuid()

  <p id="night-{@id}">{said}</p>
  <button class="small" aria-describedby="night-{@id}" on.click={on.start()}>
    "Start from this shore"
  </button>
}
