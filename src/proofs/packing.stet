// Follows the packing a run at a time, and shows that it can come out in only one way. A point in
// it is given by the `ticks` that the pass is for, and the position that the pass has reached.
part of packing

spec fn is_left(
  time_left: [Size; max_cores],
  headroom_left: [Size; max_cores],
  ahead: [Run],
  time: [Size; max_cores],
  headroom: [Size; max_cores],
) -> Bool {
  every core in 0..max_cores {
    time_left[core] == time[core] - time_asked(core, ahead)
      and headroom_left[core] == headroom[core] - heat_asked(core, ahead)
  }
}

spec fn is_done(run: Run, at: Int, ticks: Int, until: Int) -> Bool {
  run.asked > ticks or (run.asked == ticks and at < until)
}

spec fn are_packed_until(
  ticks: Int,
  until: Int,
  runs: [Run],
  cores: Int,
  time: [Size; max_cores],
  headroom: [Size; max_cores],
) -> Bool {
  every at, run in runs {
    if is_done(run, at, ticks, until) {
      is_first_fit(run, packed_before(run.asked, at, runs), cores, time, headroom)
    }
  }
}

spec fn agree_until(ticks: Int, until: Int, runs: [Run], others: [Run]) -> Bool {
  ask_alike(runs, others) and every at, run in runs {
    if is_done(run, at, ticks, until) { run.core == others[at].core }
  }
}

spec fn book_alike(runs: [Run], others: [Run]) -> Bool {
  every core in 0..max_cores {
    time_asked(core, runs) == time_asked(core, others)
      and heat_asked(core, runs) == heat_asked(core, others)
  }
}

// What the runs that are done ask of each core depends only on those runs.
proof fn same_before(ticks: Int, until: Int, runs: [Run], others: [Run]) {
  require 0 <= until <= runs.size and agree_until(ticks, until, runs, others)
  claim book_alike(packed_before(ticks, until, runs), packed_before(ticks, until, others))

  same_more(ticks, runs, others)
  same_equal(ticks, runs[..until], others[..until])
}

proof fn same_more(ticks: Int, runs: [Run], others: [Run]) {
  require agree_until(ticks, 0, runs, others)
  claim book_alike(runs.filter(run => run.asked > ticks), others.filter(run => run.asked > ticks))

  if runs.size > 0 {
    same_more(ticks, runs[..runs.size - 1], others[..runs.size - 1])
  }
}

proof fn same_equal(ticks: Int, runs: [Run], others: [Run]) {
  require agree_until(ticks, runs.size, runs, others)
  claim book_alike(runs.filter(run => run.asked == ticks), others.filter(run => run.asked == ticks))

  if runs.size > 0 {
    same_equal(ticks, runs[..runs.size - 1], others[..runs.size - 1])
  }
}

proof fn next_run(ticks: Int, at: Int, runs: [Run]) {
  require 0 <= at < runs.size
  claim packed_before(ticks, at + 1, runs)
    == packed_before(ticks, at, runs) + if runs[at].asked == ticks { [runs[at]] } else { [] }
}

proof fn next_pass(ticks: Int, done_from: Int, runs: [Run]) {
  require ticks < done_from and every run in runs { run.asked <= ticks or run.asked >= done_from }
  claim book_alike(packed_before(ticks, 0, runs), packed_before(done_from, runs.size, runs))

  // Without this induction, the search is slow.
  if runs.size > 0 { next_pass(ticks, done_from, runs[..runs.size - 1]) }
}

proof fn filter_sums(ticks: Int, runs: [Run]) {
  require every run in runs { run.asked >= ticks }
  claim every core in 0..max_cores {
    more = runs.filter(run => run.asked > ticks)
    equal = runs.filter(run => run.asked == ticks)
    time_asked(core, more) + time_asked(core, equal) == time_asked(core, runs)
      and heat_asked(core, more) + heat_asked(core, equal) == heat_asked(core, runs)
  }

  if runs.size > 0 { filter_sums(ticks, runs[..runs.size - 1]) }
}

proof fn all_done(done_from: Int, runs: [Run]) {
  require every run in runs { run.asked >= done_from }
  claim book_alike(packed_before(done_from, runs.size, runs), runs)

  filter_sums(done_from, runs)
}

// What comes later in the packing doesn't affect the runs that are done.
proof fn stay_packed_until(
  ticks: Int,
  until: Int,
  runs: [Run],
  earlier: [Run],
  cores: Int,
  time: [Size; max_cores],
  headroom: [Size; max_cores],
) {
  require agree_until(ticks, until, runs, earlier)
  require are_packed_until(ticks, until, earlier, cores, time, headroom)
  claim are_packed_until(ticks, until, runs, cores, time, headroom)

  prove every at, run in runs {
    if is_done(run, at, ticks, until) {
      is_first_fit(run, packed_before(run.asked, at, runs), cores, time, headroom)
    }
  } by {
    same_before(run.asked, at, runs, earlier)
  }
}

// Giving the run at `at` the first core that holds it takes the packing one run further.
proof fn one_more_is_packed(
  at: Int,
  runs: [Run],
  earlier: [Run],
  cores: Int,
  time: [Size; max_cores],
  headroom: [Size; max_cores],
) {
  require 0 <= at < runs.size and agree_until(runs[at].asked, at, runs, earlier)
  require are_packed_until(runs[at].asked, at, earlier, cores, time, headroom)
  require is_first_fit(runs[at], packed_before(runs[at].asked, at, earlier), cores, time, headroom)

  spec run = runs[at]
  claim are_packed_until(run.asked, at + 1, runs, cores, time, headroom)
  claim every core in 0..max_cores {
    (ahead, done) = (packed_before(run.asked, at, earlier), packed_before(run.asked, at + 1, runs))
    ticks = if core == run.core { run.asked } else { 0 }
    time_asked(core, done) == time_asked(core, ahead) + ticks
      and heat_asked(core, done) == heat_asked(core, ahead) + ticks * run.power
  }

  stay_packed_until(run.asked, at, runs, earlier, cores, time, headroom)
  same_before(run.asked, at, runs, earlier)
  next_run(run.asked, at, runs)
}

// Any whole packing of the same runs agrees with this one, as far as this one has got.
proof fn packing_is_unique(
  ticks: Int,
  until: Int,
  runs: [Run],
  others: [Run],
  cores: Int,
  time: [Size; max_cores],
  headroom: [Size; max_cores],
) {
  require 0 <= until <= runs.size and ask_alike(runs, others)
  require are_packed_until(ticks, until, runs, cores, time, headroom)
  require are_packed(others, cores, time, headroom)
  claim agree_until(ticks, until, runs, others)
  decreases (max(max_interval - ticks, 0), until)

  if until > 0 {
    packing_is_unique(ticks, until - 1, runs, others, cores, time, headroom)
    same_before(ticks, until - 1, runs, others)
  } else if ticks < max_interval {
    packing_is_unique(ticks + 1, runs.size, runs, others, cores, time, headroom)
  }
}

// Any packing would have got this far in the same way, and then had no core for the run at `at`.
proof fn stuck_for_good(
  at: Int,
  runs: [Run],
  requests: [Run],
  cores: Int,
  time: [Size; max_cores],
  headroom: [Size; max_cores],
) {
  require 0 <= at < runs.size and ask_alike(runs, requests)
  require are_packed_until(runs[at].asked, at, runs, cores, time, headroom)
  require every core in 0..cores {
    not fits(runs[at], core, packed_before(runs[at].asked, at, runs), time, headroom)
  }

  claim not can_be_packed(requests, cores, time, headroom)

  prove every packed: List<Run> {
    if ask_alike(packed, requests) and are_packed(packed, cores, time, headroom) { false }
  } by {
    packing_is_unique(runs[at].asked, at, runs, packed, cores, time, headroom)
    same_before(runs[at].asked, at, runs, packed)
  }
}

// Sharing out time and heat changes nothing that the choice of cores depends on.
pub proof fn choice_stands(
  runs: [Run],
  chosen: [Run],
  requests: [Run],
  phone: Phone,
  time: Supply,
  heat: Supply,
  kind: Kind,
) {
  require are_well_chosen(chosen, requests, phone, time, heat, kind)
  require are_only_moved(chosen, requests) and runs.size == chosen.size
  require every at, run in runs {
    run == Run {
      ..chosen[at],
      slot: run.slot,
      work: run.work,
      forgone: run.forgone,
      hot_core: run.hot_core,
    }
  }

  claim are_well_chosen(runs, requests, phone, time, heat, kind)
  claim if kind.may_pack and can_be_packed(requests, phone.core_count(), time.cores, heat.cores) {
    all_fit(runs, time.cores, heat.cores)
  }

  prove book_alike(runs, chosen)

  // Runs that weren't packed, though they could be, all fit in their usual places.
  usual = placed(requests, phone, time, heat, may_crowd: kind is not :foreground)
  prove if are_on_same_cores(chosen, usual) { book_alike(chosen, usual) }

  if are_well_placed(chosen, phone, time.cores, heat.cores) {
    stay_well_placed(runs, chosen, phone, time.cores, heat.cores)
  }

  if are_packed(chosen, phone.core_count(), time.cores, heat.cores) {
    stay_packed_until(0, runs.size, runs, chosen, phone.core_count(), time.cores, heat.cores)
  }
}
