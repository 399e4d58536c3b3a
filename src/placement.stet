// Chooses a core for each task. This only affects how much work gets done, since it's the sharing
// afterward that keeps the limits.
import ./sharing { Core, Run, Supply }
import ./thermal { Phone, max_cores }

// What the tasks that were placed earlier have asked of a core, up to all that it has.
data Booking { tasks: Size = 0, time: Size = 0, heat: Size = 0 }

// Places the runs in order, so the hottest should come first. Each takes the core that would give
// it the most ticks, and then the one where it takes fewest from others. If that's a tie, it stays
// where it was, or else takes the coolest.
pub fn place(edit runs: [Run], phone: Phone, time: Supply, heat: Supply) {
  claim runs.size == (old runs).size and every at, run in runs {
    run.core < phone.core_count() and run == Run { ..(old runs)[at], core: run.core }
  }

  var bookings = [Booking {}; max_cores]
  for edit run in runs {
    run.core = best_core(run, phone, time, heat, bookings)
    edit booking = bookings[run.core]
    booking.tasks += 1
    booking.time = min(booking.time + run.asked, time.cores[run.core])
    booking.heat = min(booking.heat + run.asked * run.power, heat.cores[run.core])
  }
}

fn best_core(
  run: Run,
  phone: Phone,
  time: Supply,
  heat: Supply,
  bookings: [Booking; max_cores],
) -> Core {
  claim result < phone.core_count()

  // This is the usual case, and it saves looking at the other cores.
  if run.last_core is some(last) and last < phone.core_count() {
    if free_ticks(run, time.cores[last], heat.cores[last], bookings[last]) == run.asked {
      return last
    }
  }

  var best: Core = 0, best_rank = (-1, 0, false, 0)
  for core in 0..phone.core_count() {
    booking = bookings[core]
    expected = expected_ticks(run, time.cores[core], heat.cores[core], booking)
    free = free_ticks(run, time.cores[core], heat.cores[core], booking)
    temperature = (phone.bodies[core].heat + booking.heat) / phone.bodies[core].capacity
    rank = (expected, free, run.last_core == core, -temperature)
    if rank > best_rank { (best, best_rank) = (core, rank) }
  }

  best
}

// The ticks that a newcomer to a core could have without taking any from the tasks that are there.
fn free_ticks(run: Run, time: Size, heat: Size, booking: Booking) -> Int {
  min(run.asked, min(time - booking.time, (heat - booking.heat) / run.power))
}

// A newcomer to a core can count on what the others haven't asked for, or else on an equal share.
fn expected_ticks(run: Run, time: Size, heat: Size, booking: Booking) -> Int {
  time_share = max(time - booking.time, time / (booking.tasks + 1))
  heat_share = max(heat - booking.heat, heat / (booking.tasks + 1))
  min(run.asked, min(time_share, heat_share / run.power))
}
