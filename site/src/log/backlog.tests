import ./helpers { reading }

// `count_comes` picks one of the counts that the GPU still owes.
type Step = take_reading | take_three_readings | count_comes(u8) | end_night | lose_gpu

// A page whose GPU answers when it's told to. `nights` has every reading that was taken, and
// whether its count has come. Each reading's arrivals say which night it's from.
type Rig {
  shore: Frozen<Shore>,
  book: Logbook = Logbook(),
  backlog: Backlog = Backlog(),
  owed: List<(Int, Reading)> = [],
  nights: List<List<(Reading, Bool)>> = [[]],
}

fn Rig.take_step(edit self, step: Step) {
  match step {
    :take_reading => {
      night = @nights.size - 1
      taken = reading(@nights[night].size * 5, arrivals: night)
      @owed.push((@backlog.hold_place(), taken))
      @nights[night].push((taken, false))
    }
    :take_three_readings => for _ in 0..3 { @take_step(:take_reading) }
    :count_comes(pick) => if not @owed.is_empty() {
      (ticket, counted) = @owed.remove(Int(pick) % @owed.size)
      @backlog.fill_place(ticket, counted)
      @nights[counted.arrivals][counted.seconds / 5].1 = true
    }
    :end_night => {
      @backlog.end_night(@shore)
      @nights.push([])
    }
    :lose_gpu => {
      @owed.clear()
      @backlog.stop_waiting()
      @take_step(:end_night)
    }
  }

  @backlog.write_up(edit @book)
}

fn up_to_first_gap(night: [(Reading, Bool)]) -> List<Reading> {
  end = night.find_where(((_, has_come)) => not has_come) else night.size
  night[..end].map(((taken, _)) => taken)
}

test "however late the counts come, each night gets its own, in order" (steps: List<Step>) {
  var rig = Rig { shore: Frozen.of(Shore()) }
  for step in steps {
    rig.take_step(step)
    if not rig.backlog.has_night_end() {
      expect rig.book.tonight.all == up_to_first_gap(rig.nights[rig.nights.size - 1])
    }
  }

  while not rig.owed.is_empty() { rig.take_step(:count_comes(255)) }
  nights = rig.nights.map(night => up_to_first_gap(night))
  kept = nights[..nights.size - 1].filter(night => night.any(one => one.seconds == 10))
  expect rig.book.tonight.all == nights[nights.size - 1] and not rig.backlog.has_night_end()
  expect rig.book.past.size == min(kept.size, 3)
  for k, night in rig.book.past {
    expect night.number == kept.size - k and night.readings.all == kept[night.number - 1]
  }
}

fn after(steps: [Step]) -> Logbook {
  var rig = Rig { shore: Frozen.of(Shore()) }
  for step in steps { rig.take_step(step) }
  rig.book
}

test "a night that ends before its count for 0:10 has come is still kept, and has that count" {
  comes = Step.count_comes(0)
  book =
    after([:take_three_readings, comes, comes, :end_night, :take_reading, :count_comes(1), comes])
  expect book.past.map(night => night.readings.all) == [[reading(0), reading(5), reading(10)]]
  expect book.tonight.all == [reading(0, arrivals: 1)]
}

test "a night isn't kept if the GPU takes its count for 0:05 away, and the next isn't held up" {
  comes = Step.count_comes(0)
  book = after([:take_three_readings, comes, :count_comes(1), :lose_gpu, :take_reading, comes])
  expect book.past.is_empty() and book.tonight.all == [reading(0, arrivals: 1)]
}
