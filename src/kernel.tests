import ./budget { Leavers }
import ./helpers { celsius, joule, small_phone, usual, watt }
import ./sharing { Core, Power }
import ./thermal { Body, Link }

// Two 1 J/K cores and a 10 J/K case, with no links, so that a watt for a tick adds a millikelvin.
fn sealed_phone(first: Temperature, second: Temperature, case: Temperature) -> Phone {
  Phone {
    bodies: [Body.at(first, 1_000_000), Body.at(second, 1_000_000), Body.at(case, 10_000_000)],
    links: [],
    air: celsius(20),
    to_air: 0,
  }
}

fn run_without_urgent(
  edit phone: Phone,
  limits: Limits,
  interval: Ticks,
  edit foreground: [Run],
  edit background: [Run],
  ceiling: Temperature? = none,
  outlook: Outlook = Outlook {},
) -> Outcome {
  var urgent = List<Run>()
  run_interval(
    edit phone,
    limits,
    interval,
    0,
    edit foreground,
    edit urgent,
    edit background,
    ceiling,
    outlook,
  )
}

// Runs a 2 W call that asks for 80 ticks of 100 and a 1 W backup that asks for all of them.
fn call_and_backup(
  edit phone: Phone,
  limits: Limits = usual,
  ceiling: Temperature? = none,
  outlook: Outlook = Outlook {},
) -> (Run, Run, Outcome) {
  var foreground = [Run { task: 0, power: 2 * watt, asked: 80, last_core: 0 }]
  var background = [Run { task: 1, power: watt, asked: 100, last_core: 1 }]
  outcome =
    run_without_urgent(edit phone, limits, 100, edit foreground, edit background, ceiling, outlook)
  (foreground[0], background[0], outcome)
}

// The case is this many millikelvin under its limit, and each is worth 10 mJ.
fn nearly_hot(gap: Int) -> Phone { sealed_phone(celsius(30), celsius(30), usual.case - gap) }

test "a cool phone runs everything, and warms by what it cost" {
  var phone = nearly_hot(26)
  (call, backup, outcome) = call_and_backup(edit phone)
  expect call.work == 80 and backup.work == 100
  expect outcome.leftover[0] == 20 and outcome.leftover[1] == 0
  expect phone == sealed_phone(celsius(30) + 160, celsius(30) + 100, usual.case - 26)
}

test "idle time is charged to background work first" {
  for (gap, call_work, backup_work) in [
    (25, 80, 90),
    (17, 80, 10),
    (16, 80, 0),
    (15, 75, 0),
    (0, 0, 0),
  ] {
    var phone = nearly_hot(gap)
    (call, backup, _) = call_and_backup(edit phone)
    expect (call.slot, backup.slot) == (80, 100)
    expect (call.work, backup.work) == (call_work, backup_work)
  }
}

test "a ceiling keeps heat back from the backup, and none from the call" {
  // The allowance is 260 mJ, which is just enough for both. Each millikelvin keeps back 10.
  for (gap, backup_work) in [(0, 100), (1, 90), (9, 10), (10, 0), (26, 0), (30_000, 0)] {
    var phone = nearly_hot(26)
    (call, backup, outcome) = call_and_backup(edit phone, ceiling: usual.case - gap)
    expect (call.work, outcome.allowance) == (80, 26 * joule / 100)
    expect (backup.work, backup.cooling()) == (backup_work, 100 - backup_work)
  }
}

test "room that's left for later air is charged to background work first" {
  for (gap, call_work, backup_work) in [(26, 80, 100), (20, 80, 40), (15, 75, 0)] {
    var phone = nearly_hot(1000)
    outlook = Outlook { air: usual.case - gap, leavers: :all_work }
    (call, backup, outcome) = call_and_backup(edit phone, outlook: outlook)
    expect (call.work, backup.work) == (call_work, backup_work)
    expect outcome.allowance == gap * joule / 100
  }
}

test "room that's left for later air counts toward the heat that's kept back" {
  // Of 10 J, the air leaves 240 mJ. The lowest ceiling here leaves only 200.
  for (gap, backup_work) in [(0, 80), (500, 80), (976, 80), (977, 70), (980, 40)] {
    var phone = nearly_hot(1000)
    leavers = each(Leavers.ordinary_work, Leavers.background_work, Leavers.all_work)
    outlook = Outlook { air: usual.case - 24, leavers }
    (call, backup, _) = call_and_backup(edit phone, usual, usual.case - gap, outlook)
    expect (call.work, backup.work) == (80, backup_work)
  }
}

test "a hot call takes the backup's cooler core" {
  var phone = sealed_phone(celsius(80) - 100, celsius(30), celsius(20))
  (call, backup, _) = call_and_backup(edit phone)
  expect (call.core, call.work) == (1, 80)
  expect (backup.core, backup.work) == (0, 100)
}

test "background work is paused for a throttled call, even if it would fit" {
  // The call can do 50 ticks on either core, which leaves the other with headroom for the backup.
  var phone = sealed_phone(celsius(80) - 100, celsius(80) - 100, celsius(20))
  (call, backup, _) = call_and_backup(edit phone)
  expect (call.work, backup.slot, backup.work) == (50, 100, 0)
}

test "nothing runs on a cool core while another is over the limit" {
  var phone = sealed_phone(celsius(80) + 1, celsius(20), celsius(20))
  (call, backup, outcome) = call_and_backup(edit phone)
  expect (call.work, backup.work, outcome.allowance) == (0, 0, 0)
}

test "nothing runs in the interval that brings a core back under the limit" {
  var phone = small_phone(81, 20)
  for expected in [0, 100] {
    var call = [Run { task: 0, power: watt, asked: 100 }], nothing = List<Run>()
    _ = run_without_urgent(edit phone, usual, 100, edit call, edit nothing)
    expect is_within(phone, usual) and call[0].work == expected
  }
}

// Runs foreground tasks that are given as (watts, ticks), beside a 0.1 W backup.
fn calls_and_backup(edit phone: Phone, calls: [(Int, Ticks)]) -> (List<Run>, Run) {
  var foreground = calls.map(((watts, asked)) => Run { task: 0, power: watts * watt, asked })
  var background = [Run { task: 1, power: watt / 10, asked: 100 }]
  _ = run_without_urgent(edit phone, usual, 100, edit foreground, edit background)
  (foreground, background[0])
}

test "time that a call loses to a hot core isn't passed off as waiting for a cool one" {
  var phone = sealed_phone(celsius(30), celsius(80) - 60, celsius(20))
  (calls, backup) = calls_and_backup(edit phone, [(2, 70), (2, 70)])
  expect calls.map(call => (Int(call.slot), Int(call.work))) == [(70, 70), (70, 30)]
  expect backup.work == 0
}

test "calls that crowd onto a cool core lose that time to cooling, and the backup is paused" {
  var phone = sealed_phone(celsius(30), celsius(80) - 58, celsius(20))
  (calls, backup) = calls_and_backup(edit phone, [(2, 70), (2, 70)])
  expect calls.map(call => (Int(call.core), Int(call.work), call.cooling()))
    == [(0, 50, 20), (0, 50, 20)]
  expect (backup.work, backup.cooling()) == (0, 60)
}

test "a backup leaves a hot core for the time that's left over on a call's" {
  var phone = sealed_phone(celsius(30), celsius(80), celsius(20))
  (calls, backup) = calls_and_backup(edit phone, [(1, 20)])
  expect (calls[0].core, calls[0].work) == (0, 20)
  expect (backup.core, backup.work) == (0, 80)
  expect (backup.hot_core, backup.forgone, backup.waiting()) == (1, 20, 0)
}

test "background work waits for as long as a call is short of core time" {
  var phone = sealed_phone(celsius(30), celsius(30), celsius(20))
  (calls, backup) = calls_and_backup(edit phone, [(2, 70), (2, 70), (2, 70)])
  expect calls.map(call => Int(call.work)) == [50, 70, 50]
  expect (backup.slot, backup.work) == (0, 0)
}

// Runs 1 W calls and urgent updates that ask for these ticks of 100, and a 1 W backup that asks for
// 10. Returns each one's work, cooling and waiting.
fn three_kinds(
  take phone: Phone,
  calls: [Ticks],
  updates: [Ticks],
  ceiling: Temperature? = none,
  outlook: Outlook = Outlook {},
) -> List<(Int, Int, Int)> {
  var heated = phone, foreground = calls.map(asked => Run { task: 0, power: watt, asked })
  var urgent = updates.map(asked => Run { task: 1, power: watt, asked })
  var ordinary = [Run { task: 2, power: watt, asked: 10 }]
  _ = run_interval(
    edit heated,
    usual,
    100,
    0,
    edit foreground,
    edit urgent,
    edit ordinary,
    ceiling,
    outlook,
  )
  (foreground + urgent + ordinary[..]).map(run => (Int(run.work), run.cooling(), run.waiting()))
}

test "heat goes to the foreground, then to urgent work, and then to ordinary work" {
  expect three_kinds(nearly_hot(11), [50], [50]) == [(50, 0, 0), (50, 0, 0), (10, 0, 0)]
  expect three_kinds(nearly_hot(10), [50], [50]) == [(50, 0, 0), (50, 0, 0), (0, 10, 0)]
  expect three_kinds(nearly_hot(7), [50], [50]) == [(50, 0, 0), (20, 30, 0), (0, 10, 0)]
  expect three_kinds(nearly_hot(4), [50], [50]) == [(40, 10, 0), (0, 50, 0), (0, 10, 0)]
}

test "urgent work may use the heat that's kept back" {
  expect three_kinds(nearly_hot(11), [50], [50], celsius(20))
    == [(50, 0, 0), (50, 0, 0), (0, 10, 0)]
}

test "a kind that leaves room gets what earlier kinds leave of the smaller allowance" {
  // The whole allowance is ample, and each millikelvin that the later air leaves buys ten ticks.
  for (leavers, gap, work) in [
    (Leavers.no_work, 3, [50, 50, 10]),
    (Leavers.ordinary_work, 3, [50, 50, 0]),
    (Leavers.ordinary_work, 10, [50, 50, 0]),
    (Leavers.ordinary_work, 11, [50, 50, 10]),
    (Leavers.background_work, 3, [50, 0, 0]),
    (Leavers.background_work, 7, [50, 20, 0]),
    (Leavers.background_work, 11, [50, 50, 10]),
    (Leavers.all_work, 3, [30, 0, 0]),
    (Leavers.all_work, 7, [50, 20, 0]),
  ] {
    outlook = Outlook { air: usual.case - gap, leavers }
    expect three_kinds(nearly_hot(1000), [50], [50], outlook: outlook).map(ticks => ticks.0) == work
  }
}

test "later kinds of work are paused for a throttled task, even if they would fit" {
  // Each core has headroom for 50 ticks.
  phone = sealed_phone(celsius(80) - 50, celsius(80) - 50, celsius(20))
  expect three_kinds(phone, [60], [10]) == [(50, 10, 0), (0, 10, 0), (0, 10, 0)]
  expect three_kinds(phone, [], [60]) == [(50, 10, 0), (0, 10, 0)]
}

test "later kinds of work wait for as long as a task is short of core time" {
  phone = sealed_phone(celsius(30), celsius(30), celsius(20))
  crowded = three_kinds(phone, [], [70, 70, 70])
  expect crowded == [(50, 0, 20), (70, 0, 0), (50, 0, 20), (0, 0, 10)]
  expect three_kinds(phone, [70, 70, 70], [10]) == crowded + [(0, 0, 10)]
}

type Small = Int where 0 <= it <= 12
data DrawnCore { size: Small, headroom: Small }
data DrawnRun { power: Small, asked: Small, last_core: Small? }
type DrawnCores = List<DrawnCore> where 1 <= it.size <= 5
type DrawnRuns = List<DrawnRun> where it.size <= 8

// No heat flows in this phone. Its allowance is ample, but a core has headroom for a few tasks at
// most.
fn phone_with(cores: [DrawnCore]) -> Phone {
  bodies = cores.map(core => Body.at(usual.chip - core.headroom, 2 + 3 * core.size))
  case = Body.at(celsius(20), 1_000_000)
  Phone { bodies: bodies + [case], links: [], air: celsius(20), to_air: 0 }
}

fn runs_of(drawn: [DrawnRun], cores: Int) -> List<Run> {
  drawn.map(run => Run {
    task: 0,
    power: 1 + run.power,
    asked: 1 + run.asked,
    last_core: run.last_core.map(core => Core(core % cores)),
  })
}

// The ticks that a run could have of a supply without taking any from those who've asked for it,
// and the ticks that it could have if it took an equal share instead.
fn plain_prospects(asked: Int, price: Int, supply: Int, others: [Int]) -> (Int, Int) {
  free = min(asked, max(supply - others.sum(), 0) / price)
  (free, max(free, min(asked, supply / (price * (others.size + 1)))))
}

data Offer { core: Int, time: (Int, Int), likely: Int, free: Int, appeal: (Bool, Int, Int) }

// The README's rule for placing runs, worked out from scratch for every run and core.
fn plain_cores(runs: [Run], time: [Int], bodies: [Body], is_foreground: Bool) -> List<Int> {
  var chosen = List<Int>()
  for run in runs {
    offers = List.filled_by(time.size, core => {
      others = List.filled_by(chosen.size, at => at).filter(at => chosen[at] == core)
      times = others.map(at => Int(runs[at].asked))
      heats = others.map(at => runs[at].asked * runs[at].power)
      headroom = bodies[core].capacity * usual.chip - bodies[core].heat
      (free_time, likely_time) = plain_prospects(run.asked, 1, time[core], times)
      (free_heat, likely_heat) = plain_prospects(run.asked, run.power, headroom, heats)
      Offer {
        core,
        time: if is_foreground { (likely_time, free_time) } else { (0, 0) },
        likely: min(likely_time, likely_heat),
        free: min(free_time, free_heat),
        appeal: (
          run.last_core == core,
          -((bodies[core].heat + min(heats.sum(), headroom)) / bodies[core].capacity),
          -core,
        ),
      }
    })

    best = offers.max_by(offer => (offer.time, offer.likely, offer.free, offer.appeal))
      else panic("a phone has a core")
    refuge =
      offers.filter(offer => offer.free > best.likely).max_by(offer => (offer.free, offer.appeal))
    chosen.push((refuge else best).core)
  }

  chosen
}

// The README's rule for packing. It's none if some run finds no core.
fn plain_packing(runs: [Run], time: [Int], cores: [Body]) -> List<Int>? {
  var chosen = List.filled(runs.size, -1)
  for at in List.filled_by(runs.size, at => at).sorted_by(at => (-runs[at].asked, at)) {
    chosen[at] = try List.filled_by(cores.size, core => core).find_where(core => {
      there = List
        .filled_by(runs.size, other => other)
        .filter(other => other == at or chosen[other] == core)
      plain_fits(there.map(other => runs[other]), time[core], cores[core])
    })
  }

  chosen
}

fn plain_fits(runs: [Run], time: Int, core: Body) -> Bool {
  runs.sum(run => Int(run.asked)) <= time
    and core.heat + runs.sum(run => run.asked * run.power) <= core.capacity * usual.chip
}

test "calls that the packing holds lose no time" (cores: DrawnCores, calls: DrawnRuns) {
  var phone = phone_with(cores), background = List<Run>()
  var foreground = runs_of(calls.first_items(each(2..=8)), cores.size)
  time = List.filled(cores.size, 13)
  if plain_packing(foreground, time, phone.bodies[..cores.size]) is none { return }
  _ = run_without_urgent(edit phone, usual, 13, edit foreground, edit background)
  expect foreground.all(run => run.work == run.asked)
}

// The packing is only tried if the runs ask too much of a core where they were first placed.
fn plain_cores_or_packing(
  runs: [Run],
  time: [Int],
  cores: [Body],
  is_foreground: Bool,
) -> List<Int> {
  chosen = plain_cores(runs, time, cores, is_foreground)
  for core, body in cores {
    there = List.filled_by(runs.size, at => at).filter(at => chosen[at] == core)
    if not plain_fits(there.map(at => runs[at]), time[core], body) {
      return plain_packing(runs, time, cores) else chosen
    }
  }

  chosen
}

test "a small call gives up the only core that has headroom for a large one" {
  var phone = phone_with([DrawnCore { size: 1, headroom: 2 }, DrawnCore { size: 4, headroom: 3 }])
  var foreground = [Run { task: 0, power: 3, asked: 3 }, Run { task: 1, power: 6, asked: 6 }]
  var background = List<Run>()
  _ = run_without_urgent(edit phone, usual, 13, edit foreground, edit background)
  expect foreground.map(run => (Int(run.core), Int(run.work))) == [(0, 3), (1, 6)]
}

test "both classes are placed as a plain version places them" (
  cores: DrawnCores,
  calls: DrawnRuns,
  backups: DrawnRuns,
) {
  var phone = phone_with(cores), bodies = copy phone.bodies, time = List.filled(cores.size, 13)

  // With fewer calls, there's more often something left for the backups.
  var foreground = runs_of(calls.first_items(each(1..=8)), cores.size)
  var background = runs_of(backups, cores.size)
  _ = run_without_urgent(edit phone, usual, 13, edit foreground, edit background)
  expect foreground.map(run => Int(run.core))
    == plain_cores_or_packing(foreground, time, bodies[..cores.size], true)
  if foreground.any(run => run.slot < run.asked) { return }

  for run in foreground {
    time[run.core] -= run.slot
    bodies[run.core].heat += run.work * run.power
  }

  expect background.map(run => Int(run.core)) == plain_cores(background, time, bodies, false)
}

test "urgent tasks are packed in what the calls leave, and that takes nothing from the calls" (
  cores: DrawnCores,
  calls: DrawnRuns,
  updates: DrawnRuns,
) {
  var phone = phone_with(cores), foreground = runs_of(calls.first_items(each(0..=3)), cores.size)
  var urgent = runs_of(updates.first_items(each(2..=8)), cores.size), nothing = List<Run>()
  var left = copy phone, calls_alone = copy foreground
  outcome = run_without_urgent(edit left, usual, 13, edit calls_alone, edit nothing)
  _ = run_interval(edit phone, usual, 13, 0, edit foreground, edit urgent, edit nothing)
  expect foreground == calls_alone
  if foreground.any(run => run.waiting() > 0) { return }

  time = outcome.leftover[..cores.size].map(ticks => Int(ticks))
  bodies = left.bodies[..cores.size]
  if plain_packing(urgent, time, bodies) is not none {
    are_paused = foreground.any(run => run.cooling() > 0)
    expect urgent.all(run => run.slot == run.asked and (are_paused or run.work == run.asked))
  }

  expect urgent.map(run => Int(run.core)) == plain_cores_or_packing(urgent, time, bodies, false)
}

test "a lone call gets as much as any core could give it" (
  cores: DrawnCores,
  call: DrawnRun,
  backups: DrawnRuns,
) {
  var phone = phone_with(cores)
  var foreground = runs_of([call], cores.size), background = runs_of(backups, cores.size)
  _ = run_without_urgent(edit phone, usual, 13, edit foreground, edit background)
  most_headroom = cores.map(core => core.headroom * (2 + 3 * core.size)).max() else 0
  expect foreground[0].work == min(foreground[0].asked, most_headroom / foreground[0].power)
}

// An earlier task can't know what will join it. With one power, no tick is lost to rounding.
test "the last task to be placed gets at least what any other core had left over" (
  cores: DrawnCores,
  drawn: DrawnRuns,
  power: Small,
) {
  var phone = phone_with(cores), foreground = List<Run>(), background = List<Run>()
  edit runs = if each(true, false) { foreground } else { background }
  runs = runs_of(drawn.map(run => DrawnRun { ..run, power: power % 3 }), cores.size)
  _ = run_without_urgent(edit phone, usual, 13, edit foreground, edit background)

  all_runs = foreground + background
  last = all_runs.last() else return
  for core, body in phone.bodies[..cores.size] {
    if core == last.core { continue }
    time = 13 - all_runs.filter(run => run.core == core).sum(run => Int(run.slot))
    headroom = body.capacity * usual.chip - body.heat
    expect last.work >= min(last.asked, min(time, headroom / last.power))
  }
}

test "urgent work fares as ordinary work would, whatever the ceiling, unless it's packed" (
  cores: DrawnCores,
  calls: DrawnRuns,
  updates: DrawnRuns,
  backups: DrawnRuns,
  interval_number: u8,
) {
  // Everything is within 12 mK of one limit, so the allowance is scarce beside a small case.
  limits = Limits { chip: usual.chip, case: usual.chip }
  var phone = phone_with(cores)
  phone.bodies[cores.size] = Body.at(usual.chip - 6, each(20, 60, 1_000_000))

  var plain = copy phone, foreground = runs_of(calls.first_items(each(0..=2)), cores.size)
  var plain_foreground = copy foreground, urgent = runs_of(updates, cores.size)
  var background = copy urgent, ordinary = runs_of(backups, cores.size), nothing = List<Run>()
  _ = run_interval(
    edit plain,
    limits,
    13,
    interval_number,
    edit plain_foreground,
    edit nothing,
    edit background,
  )
  _ = run_interval(
    edit phone,
    limits,
    13,
    interval_number,
    edit foreground,
    edit urgent,
    edit ordinary,
    each(limits.case - 3, celsius(0)),
  )
  expect foreground == plain_foreground
  if urgent.map(run => run.core) == background.map(run => run.core) {
    // The packing may have been tried for urgent work, and never is for ordinary work.
    expect urgent.map(run => Run { ..run, packed_core: 0 }) == background
  } else {
    expect urgent.all(run => run.slot == run.asked)
  }
}
