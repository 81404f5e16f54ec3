// The strip along the top of the page, which shows the census and the tide.
import gpu
import ./bay/bay { Bay }
import ./bay/inlet { Inlet }
import ./bay/tide { Stage, high_water }
import ./rules/census { Census }

// `sea_level` and `bay_level` are percentages of the way from low water to high.
data Reading {
  seconds: Size,
  stage: Stage,
  sea_level: F64,
  bay_level: F64,
  inlet: Inlet,
  has_bloom: Bool,
}

var census: Census? = none
var reading: Reading? = none

pub live is_inlet_closed = @reading?.inlet.is_closed() == true
pub live seconds_since_dusk = @reading?.seconds

pub fn read(bay: Bay) {
  @reading = Reading {
    seconds: bay.whole_seconds(),
    stage: bay.tide.stage(),
    sea_level: 50.0 + 50.0 * F64(bay.tide.sea_level() / high_water),
    bay_level: 50.0 + 50.0 * F64(bay.tide.bay_level() / high_water),
    inlet: bay.inlet,
    has_bloom: bay.has_bloom(),
  }

  fetch_census(bay.swarm.count_batches())
}

// The world goes on while this waits for the GPU.
action fetch_census(take batches: gpu.Buffer<Census>) {
  skip if running

  @census = Census.total(await batches.read())
}

// A count that goes with the GPU never comes, and would hold up all of the later ones.
pub fn stop_waiting() { fetch_census.stop() }

fn percent(part: Int, whole: Int) -> F64 { 100.0 * F64(part) / F64(max(whole, 1)) }

table bloom_notice(is_closed: Bool) -> Str {
  false => "A bloom is drifting down the coast. Even a narrow inlet can let some of it in."
  true  => "A bloom is drifting down the coast, but the inlet is closed. The spade reopens it."
}

pub view Gauges() {
  <header>
    <h1>"A Bay That Glows"</h1>
    if @census is some(census) and @reading is some(reading) {
      <div class="gauges glass">
        <Population census={census}/>
        <Tides reading={reading}/>
      </div>
    }
    <p class="news" role="status">
      if @reading?.has_bloom == true { {bloom_notice(@is_inlet_closed)} }
    </p>
  </header>
}

// The bar is full at dusk, so its empty end shows what the tide has taken.
view Population(census: Census) {
  full = max(census.founders, census.population())

  <section class="population" aria-label="Plankton">
    <ul>
      <li class="ready">"{census.ready.with_commas()} ready"</li>
      <li class="flashing">"{census.flashing.with_commas()} flashing"</li>
      <li class="resting">"{census.resting.with_commas()} resting"</li>
    </ul>
    <div class="bar">
      <div class="ready" style.width="{percent(census.ready, full)}%"></div>
      <div class="flashing" style.width="{percent(census.flashing, full)}%"></div>
      <div class="resting" style.width="{percent(census.resting, full)}%"></div>
    </div>
    <p>
      <strong>"{census.population().with_commas()} in the bay"</strong>
      " "
      <span>"= {census.founders.with_commas()} at dusk"</span>
      " "
      <span>"+ {census.arrivals.with_commas()} in"</span>
      " "
      <span>"− {census.departures.with_commas()} out"</span>
    </p>
  </section>
}

fn describe(inlet: Inlet) -> Text {
  size = "Inlet {inlet.size_in_words()}"
  outside = (100.0 * inlet.share_reached).round()
  if inlet.is_closed() and outside > 0.0 {
    "{size} · {outside.to_fixed(0)}% left outside"
  } else {
    size
  }
}

view Tides(reading: Reading) {
  <section class="tides" aria-label="Tide">
    <p>"{reading.stage.label} · {describe(reading.inlet)}"</p>
    <span>"Sea"</span>
    <div class="bar"><div class="sea" style.width="{reading.sea_level}%"></div></div>
    <span>"Bay"</span>
    <div class="bar"><div class="bay" style.width="{reading.bay_level}%"></div></div>
  </section>
}
