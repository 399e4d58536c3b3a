// Packs tasks that would all fit on the cores, but don't where they were first placed.
part proofs/packing

import ./placement {
  all_fit, are_well_placed, fits, heat_asked, place, stay_well_placed, time_asked,
}
import ./sharing { Core, Kind, Run, Supply, Ticks, has_surplus, max_interval }
import ./thermal { Phone, max_cores }

// What's known of whether the packing finds a core for every run of a kind.
pub type Packing = holds_all | misses_some | untried

// Places the runs as usual. If they then ask too much of a core, and the packing holds them all,
// they're packed instead, unless they're ordinary work.
//
// If they fit as they were placed, the packing only matters to how a surplus is counted. So it's
// left untried unless a run has one.
pub fn choose_cores(
  edit runs: [Run],
  phone: Phone,
  time: Supply,
  heat: Supply,
  kind: Kind,
) -> Packing {
  claim are_only_moved(runs, old runs) and every run in runs { run.core < phone.core_count() }
  claim are_well_chosen(runs, old runs, phone, time, heat, kind)
  claim result.is_right(
    old runs,
    is_held: kind.may_pack and can_be_packed(old runs, phone.core_count(), time.cores, heat.cores),
  )

  do_all_fit = place(edit runs, phone, time, heat, kind.may_crowd)
  if not kind.may_pack or (do_all_fit and runs.all(run => run.surplus == 0)) { return :untried }
  spec usual = runs
  is_held = pack(edit runs, phone.core_count(), time.cores, heat.cores)
  proof stay_well_placed(runs, usual, phone, time.cores, heat.cores)
  if not is_held { return :misses_some }
  if not do_all_fit { move_to_packed_cores(edit runs) }
  :holds_all
}

// Starts from empty cores, and notes as each run's `packed_core` the first that has time and
// headroom for it. Those that ask for most go first, and equals keep their order. Returns whether
// every run found a core.
fn pack(
  edit runs: [Run],
  cores: Size,
  time: [Size; max_cores],
  headroom: [Size; max_cores],
) -> Bool {
  proved require cores <= max_cores
  claim result == can_be_packed(old runs, cores, time, headroom)
  claim are_only_moved(runs, old runs) and are_on_same_cores(runs, old runs)
  claim if result {
    are_packed(as_packed(runs), cores, time, headroom) and all_fit(as_packed(runs), time, headroom)
  }

  // The runs' order matters to the sharing, and a sorted copy would allocate. So there's a pass for
  // each number of ticks that's asked for.
  var time_left = time, headroom_left = headroom, done_from = max_interval + 1
  spec var packed = as_packed(runs)
  while most_asked_below(done_from, runs) is some(ticks) {
    decreases done_from
    invariant are_only_moved(runs, old runs) and are_on_same_cores(runs, old runs)
    invariant packed == as_packed(runs)
    invariant are_packed_until(done_from, runs.size, packed, cores, time, headroom)
    invariant is_left(
      time_left,
      headroom_left,
      packed_before(done_from, runs.size, packed),
      time,
      headroom,
    )

    proof next_pass(ticks, done_from, packed)
    for at in 0..runs.size {
      invariant are_only_moved(runs, old runs) and are_on_same_cores(runs, old runs)
      invariant packed == as_packed(runs)
      invariant are_packed_until(ticks, at, packed, cores, time, headroom)
      invariant is_left(time_left, headroom_left, packed_before(ticks, at, packed), time, headroom)

      proof next_run(ticks, at, packed)
      if runs[at].asked != ticks { continue }
      heat = ticks * runs[at].power
      core = first_core_with(ticks, heat, cores, time_left, headroom_left) else {
        proof stuck_for_good(at, packed, old runs, cores, time, headroom)
        return false
      }

      runs[at].packed_core = core
      time_left[core] -= ticks
      headroom_left[core] -= heat
      spec earlier = packed
      spec packed = packed.with_item_at(at, Run { ..runs[at], core })
      proof one_more_is_packed(at, packed, earlier, cores, time, headroom)
    }

    done_from = ticks
  }

  proof all_done(done_from, packed)
  prove ask_alike(packed, old runs) and are_packed(packed, cores, time, headroom)
  true
}

fn move_to_packed_cores(edit runs: [Run]) {
  claim runs == as_packed(old runs)

  for edit run in runs { run.core = run.packed_core }
}

fn most_asked_below(limit: Int, runs: [Run]) -> Ticks? {
  claim if result is some(ticks) { ticks < limit }
  claim every run in runs { run.asked >= limit or run.asked <= (result else -1) }

  var most = -1
  for run in runs {
    if run.asked < limit { most = max(most, run.asked) }
  }

  Ticks.of(most)
}

fn first_core_with(
  ticks: Ticks,
  heat: Size,
  cores: Size,
  time: [Size; max_cores],
  headroom: [Size; max_cores],
) -> Core? {
  proved require cores <= max_cores

  for core in 0..cores {
    if ticks <= time[core] and heat <= headroom[core] { return core }
  }

  none
}

// It agrees with whether the runs are held. It's untried only if that can't matter to a surplus.
pub spec fn Packing.is_right(self, runs: [Run], is_held: Bool) -> Bool {
  match self {
    :holds_all => is_held
    :misses_some => not is_held
    :untried => not (is_held and has_surplus(runs))
  }
}

// Foreground and urgent runs are packed just when their usual places ask too much of a core, and
// the packing holds them all. Otherwise every run is in its usual place.
pub spec fn are_well_chosen(
  runs: [Run],
  requests: [Run],
  phone: Phone,
  time: Supply,
  heat: Supply,
  kind: Kind,
) -> Bool {
  opaque
  usual = placed(requests, phone, time, heat, may_crowd: kind is not :foreground)
  if kind is not :ordinary
      and not all_fit(usual, time.cores, heat.cores)
      and can_be_packed(requests, phone.core_count(), time.cores, heat.cores) {
    are_packed(runs, phone.core_count(), time.cores, heat.cores)
      and all_fit(runs, time.cores, heat.cores)
  } else {
    are_on_same_cores(runs, usual) and are_well_placed(runs, phone, time.cores, heat.cores)
  }
}

fn placed(requests: [Run], phone: Phone, time: Supply, heat: Supply, may_crowd: Bool) -> List<Run> {
  var runs = copy requests
  _ = place(edit runs, phone, time, heat, may_crowd)
  runs
}

spec fn as_packed(runs: [Run]) -> [Run] { runs.map(run => Run { ..run, core: run.packed_core }) }

spec fn are_on_same_cores(runs: [Run], others: [Run]) -> Bool {
  runs.size == others.size and every at, run in runs { run.core == others[at].core }
}

// The packing finds a core for every run.
pub spec fn can_be_packed(
  runs: [Run],
  cores: Int,
  time: [Size; max_cores],
  headroom: [Size; max_cores],
) -> Bool {
  opaque
  any packed: List<Run> {
    ask_alike(packed, runs) and are_packed(packed, cores, time, headroom)
  }
}

// Each run is on the first core that has time and headroom for it, beside those packed before it.
spec fn are_packed(
  runs: [Run],
  cores: Int,
  time: [Size; max_cores],
  headroom: [Size; max_cores],
) -> Bool {
  every at, run in runs {
    is_first_fit(run, packed_before(run.asked, at, runs), cores, time, headroom)
  }
}

// The runs that ask for more than `ticks`, and those before `at` that ask for just as many.
spec fn packed_before(ticks: Int, at: Int, runs: [Run]) -> [Run] {
  runs.filter(run => run.asked > ticks) + runs.first_items(at).filter(run => run.asked == ticks)
}

spec fn is_first_fit(
  run: Run,
  ahead: [Run],
  cores: Int,
  time: [Size; max_cores],
  headroom: [Size; max_cores],
) -> Bool {
  run.core < cores
    and fits(run, run.core, ahead, time, headroom)
    and every core in 0..run.core { not fits(run, core, ahead, time, headroom) }
}

spec fn are_only_moved(runs: [Run], earlier: [Run]) -> Bool {
  runs.size == earlier.size and every at, run in runs {
    run == Run { ..earlier[at], core: run.core, packed_core: run.packed_core }
  }
}

spec fn ask_alike(runs: [Run], others: [Run]) -> Bool {
  runs.size == others.size and every at, run in runs {
    run.asked == others[at].asked and run.power == others[at].power
  }
}
