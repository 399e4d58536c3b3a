// Makes room for tasks that would all fit on the cores, if they were packed more tightly.
import ./placement { fits }
import ./sharing { Run }
import ./thermal { max_cores }

// The packing finds a core for every run.
pub spec fn can_be_packed(
  runs: [Run],
  cores: Int,
  time: [Size; max_cores],
  room: [Size; max_cores],
) -> Bool {
  any packed: List<Run> {
    ask_alike(packed, runs) and are_packed(packed, cores, time, room)
  }
}

// Each run is on the first core that has time and room for it, beside those packed before it.
pub spec fn are_packed(
  runs: [Run],
  cores: Int,
  time: [Size; max_cores],
  room: [Size; max_cores],
) -> Bool {
  every at, run in runs {
    is_first_fit(run, packed_before(run.asked, at, runs), cores, time, room)
  }
}

// The runs that ask for more than `ticks`, and those before `at` that ask for just as many.
spec fn packed_before(ticks: Int, at: Int, runs: [Run]) -> [Run] {
  runs.filter(run => run.asked > ticks) + runs.first_items(at).filter(run => run.asked == ticks)
}

spec fn is_first_fit(
  run: Run,
  ahead: [Run],
  cores: Int,
  time: [Size; max_cores],
  room: [Size; max_cores],
) -> Bool {
  run.core < cores
    and fits(run, run.core, ahead, time, room)
    and every core in 0..run.core { not fits(run, core, ahead, time, room) }
}

pub spec fn ask_alike(runs: [Run], others: [Run]) -> Bool {
  runs.size == others.size and every at, run in runs {
    run.asked == others[at].asked and run.power == others[at].power
  }
}
