// What's asked of a night's inlets, which are all in the same place.

pub const untouched_meters = 21.5

// Inlets this narrow all keep nearly everything, and only chance tells them apart.
const narrow_meters = 8.0

// This is 2 m, less a hair, since 8.2 - 6.2 falls just short of that in floats.
const least_difference = 1.999

// The percentage of dusk's plankton that was in the bay over a span, with an inlet of this width.
pub data Holding { meters: F64, percent: F64 }

fn are_compared(narrower: Holding, wider: Holding) -> Bool {
  narrow_meters < wider.meters <= untouched_meters
    and wider.meters - narrower.meters >= least_difference
}

// The two-point rule, for every span.
pub fn is_narrowing_harmless(span: [Holding]) -> Bool {
  span.all(
    one => span.all(other => not are_compared(one, other) or one.percent >= other.percent - 2.0)
  )
}

// This is for every span too.
pub fn do_narrow_inlets_hold(span: [Holding]) -> Bool {
  span.all(one => one.meters > narrow_meters or one.percent >= 95.0)
}

pub fn do_dug_mouths_end_lower(last_span: [Holding]) -> Bool {
  untouched = last_span.first_where(one => one.meters == untouched_meters)
  last_span.all(
    one => one.meters <= untouched_meters or (untouched is some(bay) and one.percent < bay.percent)
  )
}
