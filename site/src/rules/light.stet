// One plankter's store of light. A flash spends all of it, and a rest builds it up again. Time is
// counted in ticks, and there are 60 to a second.

pub const flash_ticks = 200
pub const rest_ticks = 600

// A rest adds one unit of light on each tick.
pub const full_store = rest_ticks
const spent_each_tick = full_store / flash_ticks

pub type Phase = ready | flashing | resting
pub type Store = i32 where 0 <= it <= full_store

// Other modules can't write these fields, so `tick` is the only way to change them.
pub type Light { pub readonly phase: Phase, pub readonly store: Store } where can_hold(phase, store)

fn can_hold(phase: Phase, store: Store) -> Bool {
  match phase {
    :ready => store == full_store
    :flashing => store > 0 and store % spent_each_tick == 0
    :resting => store < full_store
  }
}

pub fn Light.new() -> Light { Light { phase: :ready, store: full_store } }

// Returns the light as it is one tick later.
pub fn Light.tick(self, is_startled: Bool) -> Light {
  // A flash begins when a ready plankter is startled, and in no other way.
  claim (@phase != :flashing and result.phase == :flashing) == (@phase == :ready and is_startled)

  // A flash can only end in a rest, which begins with nothing in store.
  claim if @phase == :flashing and result.phase != :flashing {
    result.phase == :resting and result.store == 0
  }

  // Nothing else disturbs a ready plankter.
  claim if @phase == :ready and not is_startled { result == self }

  match @phase {
    :ready => Light { phase: if is_startled { :flashing } else { :ready }, store: @store }
    :flashing => {
      store = @store - spent_each_tick
      Light { phase: if store == 0 { :resting } else { :flashing }, store }
    }
    :resting => {
      store = @store + 1
      Light { phase: if store == full_store { :ready } else { :resting }, store }
    }
  }
}

// The light after a tick for each item of `startles`.
spec fn after(light: Light, startles: [Bool]) -> Light {
  first = startles.first() else return light
  after(light.tick(first), startles[1..])
}

// However a resting plankter is stirred, it stays dark until its store is full, and then it's
// ready.
pub proof fn a_rest_is_never_cut_short(light: Light, startles: [Bool]) {
  require light.phase == :resting and light.store + startles.size <= rest_ticks

  spec is_over = light.store + startles.size == rest_ticks
  claim after(light, startles).phase == (if is_over { Phase.ready } else { Phase.resting })

  if startles.size > 1 {
    a_rest_is_never_cut_short(light.tick(startles[0]), startles[1..])
  }
}

// However a flashing plankter is stirred, it shines until its store is empty, and then it rests.
pub proof fn a_flash_burns_out(light: Light, startles: [Bool]) {
  require light.phase == :flashing and startles.size * spent_each_tick <= light.store

  spec is_over = startles.size * spent_each_tick == light.store
  claim after(light, startles).phase == (if is_over { Phase.resting } else { Phase.flashing })

  if startles.size > 1 { a_flash_burns_out(light.tick(startles[0]), startles[1..]) }
}

// From the moment that a flash ends, a plankter that's stirred in any way is dark for 600 ticks.
// The figure is written out, so that a change to `rest_ticks` can't shorten this promise unseen.
pub proof fn a_spent_plankter_rests_600_ticks(light: Light, is_startled: Bool, startles: [Bool]) {
  spec spent = light.tick(is_startled)

  require light.phase == :flashing and spent.phase != :flashing and startles.size <= 600

  claim after(spent, startles).phase
    == (if startles.size < 600 { Phase.resting } else { Phase.ready })

  a_rest_is_never_cut_short(light.tick(is_startled), startles)
}
