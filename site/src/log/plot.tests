import ./helpers { reading }

fn flat(seconds: Int) -> List<Int> { List.filled(seconds / 5 + 1, 1000) }

test "the time axis is at least two minutes, and fits the longest night" {
  expect Plot.fitting([]).time.labels() == [0, 30, 60, 90, 120]
  expect Plot.fitting([[], flat(120)]).time.high == 120
  expect Plot.fitting([flat(125)]).time.high == 150
  expect Plot.fitting([flat(15), flat(780)]).time.labels() == [0, 300, 600, 900]
  expect Plot.fitting([flat(8 * 3600)]).time.labels() == [0, 7200, 14_400, 21_600, 28_800]
}

test "the untouched line and the blooms go as far as the axis, and the line stops at 12:00" {
  (short, long) = (Plot.fitting([flat(15)]), Plot.fitting([flat(780)]))
  expect untouched_within(short.time).size == 25 and untouched_within(long.time).size == 145
  expect short.blooms() == [Bloom { start: 118, end: 120 }]
  expect long.blooms().map(bloom => (bloom.start, bloom.end))
    == List.filled_by(7, k => (118 + 120 * k, 134 + 120 * k))
}

type Share = Int where 0 <= it <= 1200

test "every line fits the axes, and keeps its ends and its extremes" (
  nights: List<List<Share>>,
  repeats: u8,
) {
  lines: List<List<Int>> =
    nights.map(night => List.filled_by(night.size * Int(repeats), k => Int(night[k % night.size])))

  plot = Plot.fitting(lines)
  expect plot.time.labels().size <= 7 and plot.share.labels().size <= 7
  for line in lines + [untouched_within(plot.time)] {
    points = plot.points(line)
    expect points.all(((x, y)) => left <= x <= right and top <= y <= bottom)
    expect points.first() == line.first().map(share => (left, plot.y(share)))
    expect points.last() == line.last().map(share => (plot.x((line.size - 1) * 5), plot.y(share)))
    expect points.map(((_, y)) => y).max() == line.min().map(share => plot.y(share))
    expect points.map(((_, y)) => y).min() == line.max().map(share => plot.y(share))
  }
}

test "a short night has a point for every reading, and one of eight hours has only hundreds" {
  short = [1000, 700, 1100]
  expect Plot.fitting([short]).points(short) == [(46.0, 31.0), (58.5, 106.0), (71.0, 6.0)]

  long = List.filled_by(8 * 720 + 1, k => 800 + k % 12 * 10)
  expect 500 < Plot.fitting([long]).points(long).size <= 2 * columns + 2
}

test "each change of the inlet has a mark, unless a long night puts it on top of another" {
  changes = [5, 10, 15, 600].map(seconds => reading(seconds))
  expect Plot.fitting([flat(780)]).marks(changes) == changes
  expect Plot.fitting([flat(8 * 3600)]).marks(changes) == [reading(5), reading(600)]
}
