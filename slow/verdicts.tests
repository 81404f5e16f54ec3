fn span_of(figures: [(F64, F64)]) -> List<Holding> {
  figures.map(((meters, percent)) => Holding { meters, percent })
}

test "the two-point rule is for widths at least 2 m apart, up to the untouched one" {
  expect is_narrowing_harmless(span_of([(21.5, 70.0), (19.5, 68.0)]))
  expect not is_narrowing_harmless(span_of([(21.5, 70.0), (19.5, 67.9)]))
  expect not is_narrowing_harmless(span_of([(6.2, 96.0), (8.2, 99.0)]))
  expect is_narrowing_harmless(span_of([(21.5, 70.0), (19.6, 60.0)]))
  expect is_narrowing_harmless(span_of([(24.0, 80.0), (21.5, 70.0), (30.0, 90.0)]))
}

test "inlets of 8 m or less aren't compared with each other, and each has to hold 95%" {
  expect is_narrowing_harmless(span_of([(8.0, 100.7), (2.0, 98.6)]))
  expect not is_narrowing_harmless(span_of([(14.0, 100.7), (2.0, 98.6)]))
  expect do_narrow_inlets_hold(span_of([(8.0, 95.0), (8.5, 90.0)]))
  expect not do_narrow_inlets_hold(span_of([(8.0, 94.9), (2.0, 99.0)]))
}

test "a dug mouth has to end below the untouched one, and not below a narrower dug one" {
  expect do_dug_mouths_end_lower(span_of([(21.5, 68.5), (24.0, 50.0), (42.0, 68.4)]))
  expect not do_dug_mouths_end_lower(span_of([(21.5, 68.5), (24.0, 68.5)]))
  expect not do_dug_mouths_end_lower(span_of([(24.0, 50.0)]))
}
