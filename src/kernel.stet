// Runs one interval: predicts its temperatures, decides who works where, and adds their heat.
part proofs/kernel

import ./budget {
  Limits, Outlook, allowance, cooling_is_safe, is_safe, is_under, is_within,
  keeping_back_stays_under, kept_back, headroom, safe_is_within, spending_is_safe,
}
import ./crowding { charge_hot_cores, none_is_kept_waiting }
import ./packing { Packing, are_well_chosen, can_be_packed, choice_stands, choose_cores }
import ./placement { grants_leave_space }
import ./sharing {
  Kind, Run, Supply, Ticks, forgone_on, has_surplus, is_equal_share, share, spent, spent_on,
}
import ./thermal { Heat, Phone, Temperature, max_cores, max_temperature }
import ./turns { first_run }

pub data Outcome {
  allowance: Heat,
  leftover: [Size; max_cores],  // Each core's ticks that were neither in a slot nor forgone.
  foreground_packing: Packing,
  urgent_packing: Packing,
}

pub spec fn Outcome.packing(self, kind: Kind) -> Packing {
  match kind {
    :foreground => @foreground_packing
    :urgent => @urgent_packing
    :ordinary => :untried
  }
}

// The runs come in with what they ask for, hottest first, and leave with a core, a slot and work.
// Urgent and ordinary runs are both background work. The outcome has the foreground's allowance.
pub fn run_interval(
  edit phone: Phone,
  limits: Limits,
  interval: Ticks,
  interval_number: Size,
  edit foreground: [Run],
  edit urgent: [Run],
  edit ordinary: [Run],
  ceiling: Temperature? = none,
  outlook: Outlook = Outlook {},
) -> Outcome {
  proved require limits.allows(ceiling)
  proved require phone.is_stable() and are_new(foreground) and are_new(urgent) and are_new(ordinary)
  claim never allocates
  claim never panics
  claim terminates
  claim phone.is_built_like(old phone)
  claim are_planned(foreground, old foreground, phone)
    and are_planned(urgent, old urgent, phone)
    and are_planned(ordinary, old ordinary, phone)

  // Each core ends with the heat that was predicted for it, and that of the work that it did.
  claim every at, body in phone.bodies {
    body.heat
      == predicted(old phone).bodies[at].heat
        + spent_on(at, foreground, :heat)
        + spent_on(at, urgent, :heat)
        + spent_on(at, ordinary, :heat)
  }

  // No task runs in an interval that begins or ends over a limit, or that dooms a later one to.
  claim if not (is_paused(foreground) and is_paused(urgent) and is_paused(ordinary)) {
    is_within(old phone, limits)
      and is_within(phone, limits)
      and is_safe(phone, limits, outlook.air_for(:foreground))
  }

  claim if is_safe(old phone, limits, outlook.air_for(:foreground)) {
    is_safe(phone, limits, outlook.air_for(:foreground)) and is_within(phone, limits)
  }

  // Urgent work leaves any room that it should for later air.
  claim if not is_paused(urgent) {
    unspent(result, foreground, urgent, ordinary)
      >= kept_back(:urgent, predicted(old phone), limits, ceiling, outlook)
  }

  // Ordinary work leaves the heat that's kept back, and so never takes the case past the ceiling.
  claim if not is_paused(ordinary) {
    unspent(result, foreground, urgent, ordinary)
        >= kept_back(:ordinary, predicted(old phone), limits, ceiling, outlook)
      and if ceiling is some(level) { is_under(phone, level) }
  }

  // Work gets less than it asks for only after every later kind has been paused.
  claim every run in foreground {
    if run.work < run.asked { is_paused(urgent) and is_paused(ordinary) }
  }

  claim every run in urgent {
    if run.work < run.asked { is_paused(ordinary) }
  }

  // Otherwise a task is throttled only if one more tick is too much for its core or the allowance.
  // The ceiling only comes into it for ordinary work.
  claim result.allowance
    == if is_within(old phone, limits) {
      allowance(predicted(old phone), limits, outlook.air_for(:foreground))
    } else {
      0
    }

  claim unspent(result, foreground, urgent, ordinary) >= 0
  claim gets_all_that_fits(foreground, unspent(result, foreground, urgent, ordinary), phone, limits)
  claim if none_cools(foreground) {
    gets_all_that_fits(
      urgent,
      unspent(result, foreground, urgent, ordinary)
        - kept_back(:urgent, predicted(old phone), limits, ceiling, outlook),
      phone,
      limits,
    )
  }

  claim if none_cools(foreground) and none_cools(urgent) {
    gets_all_that_fits(
      ordinary,
      unspent(result, foreground, urgent, ordinary)
        - kept_back(:ordinary, predicted(old phone), limits, ceiling, outlook),
      phone,
      limits,
    )
  }

  // And it gets at least an equal share of the heat that's there for its kind.
  claim have_equal_shares(foreground, [], result.allowance, predicted(old phone), limits)
  claim if none_cools(foreground) {
    have_equal_shares(
      urgent,
      foreground,
      result.allowance - kept_back(:urgent, predicted(old phone), limits, ceiling, outlook),
      predicted(old phone),
      limits,
    )
  }

  claim if none_cools(foreground) and none_cools(urgent) {
    have_equal_shares(
      ordinary,
      foreground + urgent,
      result.allowance - kept_back(:ordinary, predicted(old phone), limits, ceiling, outlook),
      predicted(old phone),
      limits,
    )
  }

  // A foreground task that's too hot for its core moves to the coolest one that it fits on, except
  // in an interval in which the foreground is packed.
  claim are_well_chosen(
    foreground,
    old foreground,
    predicted(old phone),
    Supply { cores: [interval; max_cores], total: interval * max_cores },
    Supply { cores: headrooms(predicted(old phone), limits), total: result.allowance },
    :foreground,
  )

  // If the packing holds the foreground, none of it waits, and only the allowance holds it back.
  claim if is_packable(old foreground, predicted(old phone), limits, interval) {
    every run in foreground {
      run.slot == run.asked
        and (run.work == run.asked or run.power > unspent(result, foreground, urgent, ordinary))
    }
  }

  // The same goes for urgent work, in the time and the headroom that the foreground has left.
  claim if none_waits(foreground)
      and is_packable_after(foreground, old urgent, predicted(old phone), limits, interval) {
    every run in urgent {
      run.slot == run.asked
        and (run.work == run.asked
          or not none_cools(foreground)
          or run.power + kept_back(:urgent, predicted(old phone), limits, ceiling, outlook)
            > unspent(result, foreground, urgent, ordinary))
    }
  }

  // The outcome says whether the packing holds each kind, wherever that matters.
  claim result.foreground_packing.is_right(
    old foreground,
    is_held: is_packable(old foreground, predicted(old phone), limits, interval),
  )

  claim result.urgent_packing.is_right(
    old urgent,
    is_held: none_waits(foreground)
      and is_packable_after(foreground, old urgent, predicted(old phone), limits, interval),
  )

  // Each of a core's ticks is in one task's slot, is forgone by one, or is left over.
  claim every core in 0..phone.core_count() {
    spent_on(core, foreground, :time)
        + spent_on(core, urgent, :time)
        + spent_on(core, ordinary, :time)
        + forgone_on(core, foreground)
        + forgone_on(core, urgent)
        + forgone_on(core, ordinary)
        + result.leftover[core]
      == interval
  }

  // Foreground work waits only if its core is full of its own kind. Background work waits only if
  // work that's ahead of it does, or if its core is full.
  claim every run in foreground {
    run.slot == run.asked
      or (spent_on(run.core, foreground, :time) == interval and result.leftover[run.core] == 0)
  }

  claim if none_waits(foreground) {
    every run in urgent { run.slot == run.asked or result.leftover[run.core] == 0 }
  }

  claim if none_waits(foreground) and none_waits(urgent) {
    every run in ordinary { run.slot == run.asked or result.leftover[run.core] == 0 }
  }

  // Time that a task loses by crowding is blamed on heat just when a hot core had it left over.
  claim are_crowded_by_heat(foreground, phone, limits, result.leftover)
    and are_crowded_by_heat(urgent, phone, limits, result.leftover)
    and are_crowded_by_heat(ordinary, phone, limits, result.leftover)
  claim none_is_kept_waiting(foreground, phone, limits, result.leftover)
  claim if none_waits(foreground) { none_is_kept_waiting(urgent, phone, limits, result.leftover) }
  claim if none_waits(foreground) and none_waits(urgent) {
    none_is_kept_waiting(ordinary, phone, limits, result.leftover)
  }

  // After the drift, the phone is the prediction for an idle interval. Work only adds its own heat.
  was_within = is_within(phone, limits)
  _ = phone.drift()
  later_air = outlook.air_for(:foreground)
  allowed = if was_within { allowance(phone, limits, later_air) } else { 0 }
  kept_from_urgent = kept_back(:urgent, phone, limits, ceiling, outlook)
  kept_from_ordinary = kept_back(:ordinary, phone, limits, ceiling, outlook)
  spec prediction = phone

  var time = Supply { cores: [interval; max_cores], total: interval * max_cores }
  calls =
    serve(edit foreground, edit phone, limits, edit time, allowed, interval_number, :foreground)
  var left = calls.left, urgent_packing = Packing.untried
  if foreground.any(run => run.cooling() > 0) { left = 0 }
  prove is_packable_after(foreground, urgent, prediction, limits, interval)
      == can_be_packed(urgent, phone.core_count(), time.cores, headrooms(phone, limits)) by {
    packable_in_what_is_left(foreground, urgent, time.cores, phone, prediction, limits, interval)
  }

  // While one kind of work waits, those behind it get no slots. So they wait too, and heat isn't
  // blamed.
  if foreground.all(run => run.waiting() == 0) {
    if not urgent.is_empty() {
      kept = min(kept_from_urgent, left)
      updates =
        serve(edit urgent, edit phone, limits, edit time, left - kept, interval_number, :urgent)
      (left, urgent_packing) = (kept + updates.left, updates.packing)
      if urgent.any(run => run.cooling() > 0) { left = 0 }
    }

    if urgent.all(run => run.waiting() == 0) {
      left = max(left - kept_from_ordinary, 0)
      _ = serve(edit ordinary, edit phone, limits, edit time, left, interval_number, :ordinary)
    }
  }

  proof {
    if allowed > 0 {
      spending_is_safe(prediction, phone, limits, later_air, allowed)
    } else {
      cooling_is_safe(old phone, phone, limits, later_air)
    }

    safe_is_within(phone, limits, later_air)
    if ceiling is some(level) and not is_paused(ordinary) {
      keeping_back_stays_under(prediction, phone, limits, level, allowed - kept_from_ordinary)
    }
  }

  Outcome {
    allowance: allowed,
    leftover: time.cores,
    foreground_packing: calls.packing,
    urgent_packing,
  }
}

// What's left of the heat that a kind of work was allowed, and what's known of its packing.
data Served { left: Size, packing: Packing }

// Runs one kind of work, on the time that's left and with `allowed` heat.
fn serve(
  edit runs: [Run],
  edit phone: Phone,
  limits: Limits,
  edit time: Supply,
  allowed: Size,
  interval_number: Size,
  kind: Kind,
) -> Served {
  proved require are_new(runs) and time.total == time.cores.sum()
  claim are_planned(runs, old runs, phone) and is_heated_by(runs, phone, old phone)

  claim time.total == time.cores.sum()
  claim every core in 0..max_cores {
    spent_on(core, runs, :time) + forgone_on(core, runs) + time.cores[core]
      == (old time).cores[core]
  }

  claim every run in runs {
    run.slot == run.asked or spent_on(run.core, runs, :time) == (old time).cores[run.core]
  }

  claim are_crowded_by_heat(runs, phone, limits, time.cores)
  claim none_is_kept_waiting(runs, phone, limits, time.cores)

  claim result.left == allowed - spent(runs, :heat) and result.left <= allowed
  claim if allowed == 0 { is_paused(runs) }
  claim gets_all_that_fits(runs, result.left, phone, limits)
  claim have_equal_shares(runs, [], allowed, old phone, limits)
  claim if (old phone).total_above(limits.chip) == 0 { phone.total_above(limits.chip) == 0 }

  claim are_well_chosen(
    runs,
    old runs,
    old phone,
    old time,
    Supply { cores: headrooms(old phone, limits), total: allowed },
    kind,
  )

  claim if kind.may_pack
      and can_be_packed(
        old runs,
        phone.core_count(),
        (old time).cores,
        headrooms(old phone, limits),
      ) {
    every run in runs {
      run.slot == run.asked and (run.work == run.asked or run.power > result.left)
    }
  }

  claim result.packing.is_right(
    old runs,
    is_held: kind.may_pack
      and can_be_packed(
        old runs,
        phone.core_count(),
        (old time).cores,
        headrooms(old phone, limits),
      ),
  )

  var heat = Supply { cores: headrooms(phone, limits), total: allowed }
  packing = choose_cores(edit runs, phone, time, heat, kind)
  spec chosen = runs
  first = first_run(interval_number, runs.size)
  share(edit runs, :time, edit time, first)
  spec (slotted, offered) = (runs, heat)
  share(edit runs, :heat, edit heat, first)

  // A core only gets what it has headroom for, and the case gets nothing.
  prove every core in 0..max_cores { 0 <= spent_on(core, runs, :heat) <= offered.cores[core] }
  prove spent_on(max_cores, runs, :heat) == 0

  // What the cores offered was their headroom, so an equal share of one is an equal share of the
  // other.
  prove every amount: Size {
    every run in runs {
      if could_each_have(amount, run.core, runs, [], allowed, old phone, limits) {
        is_equal_share(amount, run.core, slotted, :heat, offered)
      }
    }
  }

  add_heat(edit phone, runs)

  // Charging the hot cores changes no slot, work or core, so these still hold after it.
  spec heated = runs
  prove every core in 0..max_cores {
    spent_on(core, runs, :time) + time.cores[core] == (old time).cores[core]
  }

  prove gets_all_that_fits(runs, heat.total, phone, limits)
  prove have_equal_shares(runs, [], allowed, old phone, limits)
  prove heat.total == allowed - spent(runs, :heat) and spent(runs, :heat) >= 0
  charge_hot_cores(edit runs, phone, limits, edit time, first)
  prove gets_all_that_fits(runs, heat.total, phone, limits)
  prove every core in 0..max_cores {
    runs.count(run => run.core == core) == heated.count(run => run.core == core)
  }

  prove have_equal_shares(runs, [], allowed, old phone, limits)

  proof choice_stands(runs, chosen, old runs, old phone, old time, offered, kind)
  prove if kind.may_pack
      and can_be_packed(old runs, phone.core_count(), (old time).cores, offered.cores) {
    every run in runs {
      run.slot == run.asked and (run.work == run.asked or run.power > heat.total)
    }
  } by {
    grants_leave_space(runs, (old time).cores, offered.cores)
  }

  Served { left: heat.total, packing }
}

fn headrooms(phone: Phone, limits: Limits) -> [Size; max_cores] {
  claim every core, heat in result {
    heat
      == if core < phone.core_count() {
        max(phone.bodies[core].capacity * limits.chip - phone.bodies[core].heat, 0)
      } else {
        0
      }
  }

  var heat = [Size(0); max_cores]
  for core in 0..phone.core_count() { heat[core] = headroom(phone, limits, core) }
  heat
}

fn add_heat(edit phone: Phone, runs: [Run]) {
  proved require every run in runs { run.core < phone.core_count() }
  proved require every at, body in phone.bodies {
    body.heat + spent_on(at, runs, :heat) <= body.capacity * max_temperature
  }

  claim is_heated_by(runs, phone, old phone)

  for at, run in runs {
    invariant is_heated_by(runs[..at], phone, old phone)

    phone.bodies[run.core].heat += run.work * run.power
  }
}

spec fn is_heated_by(runs: [Run], phone: Phone, earlier: Phone) -> Bool {
  phone.is_built_like(earlier)
    and (every at, body in phone.bodies {
      body.heat == earlier.bodies[at].heat + spent_on(at, runs, :heat)
        and body.heat >= earlier.bodies[at].heat
    })
    and every level: Temperature {
      phone.total_above(level) <= earlier.total_above(level) + spent(runs, :heat)
    }
}

// The phone after an interval in which nothing runs.
pub fn predicted(phone: Phone) -> Phone {
  proved require phone.is_stable()

  var later = copy phone
  _ = later.drift()
  later
}

pub spec fn is_paused(runs: [Run]) -> Bool {
  every run in runs { run.work == 0 }
}

pub spec fn none_cools(runs: [Run]) -> Bool {
  every run in runs { run.cooling() == 0 }
}

pub spec fn none_waits(runs: [Run]) -> Bool {
  every run in runs { run.waiting() == 0 }
}

pub spec fn are_new(runs: [Run]) -> Bool {
  every run in runs {
    run.core == 0 and run.slot == 0 and run.work == 0 and run.forgone == 0
  }
}

pub spec fn are_planned(runs: [Run], requests: [Run], phone: Phone) -> Bool {
  runs.size == requests.size and every at, run in runs {
    run == Run {
      ..requests[at],
      core: run.core,
      packed_core: run.packed_core,
      slot: run.slot,
      work: run.work,
      forgone: run.forgone,
      hot_core: run.hot_core,
    }
      and run.core < phone.core_count()
      and (run.forgone == 0 or run.hot_core < phone.core_count())
      and run.work <= run.slot
      and run.slot + run.forgone <= run.asked
  }
}

// The packing finds a core for every run, in a whole interval on the predicted phone.
pub spec fn is_packable(runs: [Run], prediction: Phone, limits: Limits, interval: Ticks) -> Bool {
  can_be_packed(runs, prediction.core_count(), [interval; max_cores], headrooms(prediction, limits))
}

// It finds a core for every run in the time and the headroom that those `ahead` have left.
pub spec fn is_packable_after(
  ahead: [Run],
  runs: [Run],
  prediction: Phone,
  limits: Limits,
  interval: Ticks,
) -> Bool {
  opaque
  any time: [Size; max_cores] {
    any headroom: [Size; max_cores] {
      is_left_by(ahead, time, headroom, prediction, limits, interval)
        and can_be_packed(runs, prediction.core_count(), time, headroom)
    }
  }
}

spec fn is_left_by(
  runs: [Run],
  time: [Size; max_cores],
  headroom: [Size; max_cores],
  prediction: Phone,
  limits: Limits,
  interval: Ticks,
) -> Bool {
  every core in 0..max_cores {
    time[core] == interval - spent_on(core, runs, :time) - forgone_on(core, runs)
      and headroom[core]
        == max(headrooms(prediction, limits)[core] - spent_on(core, runs, :heat), 0)
  }
}

spec fn unspent(outcome: Outcome, foreground: [Run], urgent: [Run], ordinary: [Run]) -> Int {
  outcome.allowance - spent(foreground, :heat) - spent(urgent, :heat) - spent(ordinary, :heat)
}

pub spec fn gets_all_that_fits(runs: [Run], left: Int, phone: Phone, limits: Limits) -> Bool {
  every run in runs {
    body = phone.bodies[run.core]
    run.work == run.slot or run.power > left or body.heat + run.power > body.capacity * limits.chip
  }
}

// A run forgoes time only if its own core is full, and another has no headroom for what it asks.
pub spec fn are_crowded_by_heat(
  runs: [Run],
  phone: Phone,
  limits: Limits,
  leftover: [Size; max_cores],
) -> Bool {
  every run in runs {
    if run.forgone > 0 {
      body = phone.bodies[run.hot_core]
      leftover[run.core] == 0
        and run.hot_core != run.core
        and body.heat + run.asked * run.power > body.capacity * limits.chip
    }
  }
}

// A run that's throttled has had every tick that an equal share pays for. What's shared is the
// allowance and the headroom on the predicted phone's cores, less what the runs `ahead` have spent.
spec fn have_equal_shares(
  runs: [Run],
  ahead: [Run],
  allowed: Int,
  prediction: Phone,
  limits: Limits,
) -> Bool {
  every amount: Size {
    every run in runs {
      if could_each_have(amount, run.core, runs, ahead, allowed, prediction, limits) {
        run.work == run.slot or run.work * run.power + run.power > amount
      }
    }
  }
}

// There's this much heat for each run, and headroom for it on `core`, and it pays for any run's
// tick.
spec fn could_each_have(
  amount: Int,
  core: Int,
  runs: [Run],
  ahead: [Run],
  allowed: Int,
  prediction: Phone,
  limits: Limits,
) -> Bool {
  body = prediction.bodies.get(core) else return false
  spent(ahead, :heat) + amount * runs.size <= allowed
    and body.heat + spent_on(core, ahead, :heat) + amount * runs.count(run => run.core == core)
      <= body.capacity * limits.chip
    and every run in runs { run.power <= amount }
}
