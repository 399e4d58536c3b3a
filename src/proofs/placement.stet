// How the bookings stand in for the runs that have been placed.
part of placement

spec fn are_booked(
  bookings: [Booking; max_cores],
  runs: [Run],
  time: Supply,
  heat: Supply,
) -> Bool {
  every core, booking in bookings {
    booking.tasks <= runs.size
      and booking.time == min(time_asked(core, runs), time.cores[core])
      and booking.heat == min(heat_asked(core, runs), heat.cores[core])
  }
}

spec fn has_space(
  run: Run,
  core: Int,
  time: Supply,
  heat: Supply,
  bookings: [Booking; max_cores],
) -> Bool {
  0 <= core < max_cores
    and bookings[core].time + run.asked <= time.cores[core]
    and bookings[core].heat + run.asked * run.power <= heat.cores[core]
}

// No core offers more than a run asks for. One that offers all that for free has space for it, and
// isn't its last core, which was looked at first.
spec fn is_offer(
  offer: Offer,
  run: Run,
  phone: Phone,
  time: Supply,
  heat: Supply,
  bookings: [Booking; max_cores],
) -> Bool {
  offer.core < phone.core_count()
    and offer.ticks.free <= offer.time.free <= offer.time.expected <= run.asked
    and offer.ticks.free <= offer.ticks.expected <= run.asked
    and offer.temperature == warmth(offer.core, phone, bookings[offer.core].heat)
    and if run.asked > 0 and offer.ticks.free == run.asked {
      has_space(run, offer.core, time, heat, bookings) and not offer.is_last_core
    }
}

// Trying the packing, and sharing out time and heat, change nothing that the choice of core depends
// on.
pub proof fn stay_well_placed(
  runs: [Run],
  placed: [Run],
  phone: Phone,
  time: [Size; max_cores],
  headroom: [Size; max_cores],
) {
  require are_well_placed(placed, phone, time, headroom) and runs.size == placed.size
  require every at, run in runs {
    run == Run {
      ..placed[at],
      packed_core: run.packed_core,
      slot: run.slot,
      work: run.work,
      forgone: run.forgone,
      hot_core: run.hot_core,
    }
  }

  claim are_well_placed(runs, phone, time, headroom)

  prove every at in 0..runs.size {
    every core in 0..max_cores {
      time_asked(core, runs[..at]) == time_asked(core, placed[..at])
        and heat_asked(core, runs[..at]) == heat_asked(core, placed[..at])
    }
  }
}

// If the runs all fit, a core still has the time and the headroom for what one of them wasn't
// granted.
pub proof fn grants_leave_space(runs: [Run], time: [Size; max_cores], headroom: [Size; max_cores]) {
  require every run in runs { run.work <= run.slot <= run.asked }
  claim if all_fit(runs, time, headroom) {
    every run in runs {
      (run.slot == run.asked or spent_on(run.core, runs, :time) < time[run.core])
        and (run.work == run.asked
          or spent_on(run.core, runs, :heat) + run.power <= headroom[run.core])
    }
  }
}
