// Chooses a core for each task. This only affects how much work gets done, since it's the sharing
// afterward that keeps the limits.
part proofs/placement

import ./sharing { Core, Power, Run, Supply, Ticks, spent_on }
import ./thermal { Phone, max_cores }

// What the tasks that were placed earlier have asked of a core, up to all that it has.
data Booking { tasks: Size = 0, time: Size = 0, heat: Size = 0 }

// The ticks that a core holds for a newcomer. They're compared by `expected`, and then by `free`.
data Prospects is Ordered {
  expected: Int,  // What's free, or else an equal share.
  free: Int,      // What it could have without taking any from the tasks that are there.
}

// What a core offers a run.
data Offer {
  core: Core,
  time: Prospects,   // By the core's time alone.
  ticks: Prospects,  // By its time and its headroom.
  is_last_core: Bool,
  temperature: Int,  // With the heat that's booked there.
}

// A run that may not crowd others goes by the cores' time before it looks at their headroom.
fn Offer.is_better_than(self, other: Offer, may_crowd: Bool) -> Bool {
  if not may_crowd and @time != other.time { return @time > other.time }
  if @ticks.expected != other.ticks.expected { return @ticks.expected > other.ticks.expected }
  @is_freer_than(other)
}

// Of two cores with as many free ticks, a run stays where it was, or else takes the cooler.
fn Offer.is_freer_than(self, other: Offer) -> Bool {
  if @ticks.free != other.ticks.free { return @ticks.free > other.ticks.free }
  if @is_last_core != other.is_last_core { return @is_last_core }
  @temperature < other.temperature
}

// Places the runs in order, so the hottest should come first. Each takes the core that would give
// it the most ticks, and then the one where it takes fewest from others. If that's a tie, it stays
// where it was, or else takes the coolest.
//
// A task that flees to a busy core takes time from those that are there. So unless it `may_crowd`,
// it chooses among the cores that have the most time for it, or else one that has more free
// ticks than those would give it.
//
// Returns whether every core has the time and the headroom that its runs ask for.
pub fn place(edit runs: [Run], phone: Phone, time: Supply, heat: Supply, may_crowd: Bool) -> Bool {
  claim runs.size == (old runs).size and every at, run in runs {
    run.core < phone.core_count() and run == Run { ..(old runs)[at], core: run.core }
  }

  claim are_well_placed(runs, phone, time.cores, heat.cores)
  claim result == all_fit(runs, time.cores, heat.cores)

  var bookings = [Booking {}; max_cores], do_all_fit = true
  for at in 0..runs.size {
    invariant every other, run in runs {
      run == Run { ..(old runs)[other], core: run.core }
        and (other >= at or run.core < phone.core_count())
    }

    invariant are_well_placed(runs[..at], phone, time.cores, heat.cores)
    invariant are_booked(bookings, runs[..at], time, heat)
    invariant do_all_fit == all_fit(runs[..at], time.cores, heat.cores)

    spec before = runs
    runs[at].core = best_core(runs[at], phone, time, heat, bookings, may_crowd)
    run = runs[at]
    prove every other in 0..=at { runs[..other] == before[..other] }
    prove is_well_placed(run, runs[..at], phone, time.cores, heat.cores)
    edit booking = bookings[run.core]
    (ticks, cost) = (booking.time + run.asked, booking.heat + run.asked * run.power)
    if ticks > time.cores[run.core] or cost > heat.cores[run.core] { do_all_fit = false }
    booking.tasks += 1
    booking.time = min(ticks, time.cores[run.core])
    booking.heat = min(cost, heat.cores[run.core])
  }

  do_all_fit
}

fn best_core(
  run: Run,
  phone: Phone,
  time: Supply,
  heat: Supply,
  bookings: [Booking; max_cores],
  may_crowd: Bool,
) -> Core {
  claim result < phone.core_count()
  claim every other in 0..phone.core_count() {
    if run.asked > 0 and has_space(run, other, time, heat, bookings) {
      has_space(run, result, time, heat, bookings)
        and if run.last_core == other {
          result == other
        } else {
          run.last_core == result
            or warmth(result, phone, bookings[result].heat)
              <= warmth(other, phone, bookings[other].heat)
        }
    }
  }

  // This is the usual case, and it saves looking at the other cores.
  if run.last_core is some(last) and last < phone.core_count() {
    has_time = bookings[last].time + run.asked <= time.cores[last]
    has_headroom = bookings[last].heat + run.asked * run.power <= heat.cores[last]
    if has_time and has_headroom { return last }
  }

  var best = offer_of(0, run, phone, time, heat, bookings[0]), freest = best
  for core in 1..phone.core_count() {
    invariant is_offer(best, run, phone, time, heat, bookings)
      and is_offer(freest, run, phone, time, heat, bookings)
    invariant every other in 0..core {
      if run.asked > 0 and has_space(run, other, time, heat, bookings) {
        best.ticks.free == run.asked
          and best.temperature <= warmth(other, phone, bookings[other].heat)
      }
    }

    offer = offer_of(core, run, phone, time, heat, bookings[core])
    if offer.is_better_than(best, may_crowd) { best = offer }
    if offer.is_freer_than(freest) { freest = offer }
  }

  // Even a run that may not crowd others can go where it would get more without taking any of
  // theirs.
  if freest.ticks.free > best.ticks.expected { freest.core } else { best.core }
}

inline fn offer_of(
  core: Core,
  run: Run,
  phone: Phone,
  time: Supply,
  heat: Supply,
  booking: Booking,
) -> Offer {
  by_time = prospects(run.asked, 1, time.cores[core], booking.time, booking.tasks)
  by_heat = prospects(run.asked, run.power, heat.cores[core], booking.heat, booking.tasks)
  Offer {
    core,
    time: by_time,
    ticks: Prospects {
      expected: min(by_time.expected, by_heat.expected),
      free: min(by_time.free, by_heat.free),
    },
    is_last_core: run.last_core == core,
    temperature: (phone.bodies[core].heat + booking.heat) / phone.bodies[core].capacity,
  }
}

inline fn prospects(
  asked: Ticks,
  price: Power,
  supply: Size,
  booked: Size,
  others: Size,
) -> Prospects {
  claim result.free <= result.expected <= asked
  claim if asked > 0 { (result.free == asked) == (booked + asked * price <= supply) }

  free = min(asked, (supply - booked) / price)
  if free == asked { return Prospects { free, expected: free } }
  Prospects { free, expected: max(free, min(asked, supply / (others + 1) / price)) }
}

pub spec fn are_well_placed(
  runs: [Run],
  phone: Phone,
  time: [Size; max_cores],
  headroom: [Size; max_cores],
) -> Bool {
  every at, run in runs { is_well_placed(run, runs[..at], phone, time, headroom) }
}

// If a run fits on any core beside those `ahead` of it, it's on one where it does. That's the one
// where it last worked if it can be, and otherwise the coolest.
spec fn is_well_placed(
  run: Run,
  ahead: [Run],
  phone: Phone,
  time: [Size; max_cores],
  headroom: [Size; max_cores],
) -> Bool {
  every other in 0..phone.core_count() {
    if run.asked > 0 and fits(run, other, ahead, time, headroom) {
      fits(run, run.core, ahead, time, headroom)
        and if run.last_core == other {
          run.core == other
        } else {
          run.last_core == run.core
            or warmth(run.core, phone, heat_asked(run.core, ahead))
              <= warmth(other, phone, heat_asked(other, ahead))
        }
    }
  }
}

pub spec fn fits(
  run: Run,
  core: Int,
  ahead: [Run],
  time: [Size; max_cores],
  headroom: [Size; max_cores],
) -> Bool {
  0 <= core < max_cores
    and time_asked(core, ahead) + run.asked <= time[core]
    and heat_asked(core, ahead) + run.asked * run.power <= headroom[core]
}

// No core is asked for more time or headroom than it has.
pub spec fn all_fit(runs: [Run], time: [Size; max_cores], headroom: [Size; max_cores]) -> Bool {
  every core in 0..max_cores {
    time_asked(core, runs) <= time[core] and heat_asked(core, runs) <= headroom[core]
  }
}

pub spec fn time_asked(core: Int, runs: [Run]) -> Int {
  runs.sum(run => if run.core == core { run.asked } else { 0 })
}

pub spec fn heat_asked(core: Int, runs: [Run]) -> Int {
  runs.sum(run => if run.core == core { run.asked * run.power } else { 0 })
}

// A core's temperature with this much more heat.
spec fn warmth(core: Int, phone: Phone, added: Int) -> Int {
  body = phone.bodies.get(core) else return 0
  (body.heat + added) / body.capacity
}
