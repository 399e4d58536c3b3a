// Chooses a core for each task. This only affects how much work gets done, since it's the sharing
// afterward that keeps the limits.
import ./sharing { Core, Power, Run, Supply, Ticks }
import ./thermal { Phone, max_cores }

// What the tasks that were placed earlier have asked of a core, up to all that it has.
data Booking { tasks: Size = 0, time: Size = 0, heat: Size = 0 }

// The ticks that one of a core's supplies holds for a newcomer.
data Prospects {
  free: Int,      // What it could have without taking any from the tasks that are there.
  expected: Int,  // That, or else an equal share.
}

// Places the runs in order, so the hottest should come first. Each takes the core that would give
// it the most ticks, and then the one where it takes fewest from others. If that's a tie, it stays
// where it was, or else takes the coolest.
//
// A task that flees to a busy core has to wait there, and the report can't show that heat was to
// blame. So unless it `may_crowd`, it only chooses among the cores that have the most time for it.
pub fn place(edit runs: [Run], phone: Phone, time: Supply, heat: Supply, may_crowd: Bool) {
  claim runs.size == (old runs).size and every at, run in runs {
    run.core < phone.core_count() and run == Run { ..(old runs)[at], core: run.core }
  }

  var bookings = [Booking {}; max_cores]
  for edit run in runs {
    run.core = best_core(run, phone, time, heat, bookings, may_crowd)
    edit booking = bookings[run.core]
    booking.tasks += 1
    booking.time = min(booking.time + run.asked, time.cores[run.core])
    booking.heat = min(booking.heat + run.asked * run.power, heat.cores[run.core])
  }
}

fn best_core(
  run: Run,
  phone: Phone,
  time: Supply,
  heat: Supply,
  bookings: [Booking; max_cores],
  may_crowd: Bool,
) -> Core {
  claim result < phone.core_count()

  // This is the usual case, and it saves looking at the other cores.
  if run.last_core is some(last) and last < phone.core_count() {
    has_time = bookings[last].time + run.asked <= time.cores[last]
    has_room = bookings[last].heat + run.asked * run.power <= heat.cores[last]
    if has_time and has_room { return last }
  }

  var best: Core = 0, best_rank = ((-1, 0), 0, 0, false, 0)
  for core in 0..phone.core_count() {
    booking = bookings[core]
    by_time = prospects(run.asked, 1, time.cores[core], booking.time, booking.tasks)
    by_heat = prospects(run.asked, run.power, heat.cores[core], booking.heat, booking.tasks)
    temperature = (phone.bodies[core].heat + booking.heat) / phone.bodies[core].capacity
    rank = (
      if may_crowd { (0, 0) } else { (by_time.expected, by_time.free) },
      min(by_time.expected, by_heat.expected),
      min(by_time.free, by_heat.free),
      run.last_core == core,
      -temperature,
    )

    if rank > best_rank { (best, best_rank) = (core, rank) }
  }

  best
}

inline fn prospects(
  asked: Ticks,
  price: Power,
  supply: Size,
  booked: Size,
  others: Size,
) -> Prospects {
  free = min(asked, (supply - booked) / price)
  if free == asked { return Prospects { free, expected: free } }
  Prospects { free, expected: max(free, min(asked, supply / (others + 1) / price)) }
}
