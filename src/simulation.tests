import ./budget { Limits }
import ./helpers { celsius, run_all, watt }
import ./ledger { CoreTicks, TaskTicks }
import ./scenario { AirChange, Percent }
import ./thermal { Body, Link }

const minute = 60_000

// Cores of 0.2 J/K, each with 0.05 W/K to a case of 20 J/K, which has 0.15 W/K to air at 25 °C. So
// one core can keep up about 2 W, and the whole phone 2.7 W. An interval is 100 ticks.
fn scenario_with(cores: Size, tasks: [Task]) -> Scenario {
  bodies = List.filled(cores, Body.at(celsius(25), 200_000)) + [Body.at(celsius(25), 20_000_000)]
  links = List.filled_by(cores, core => Link { a: core, b: cores, conductance: 5000 })
  Scenario {
    phone: Phone { bodies, links, air: celsius(25), to_air: 15_000 },
    core_names: List.filled_by(cores, core => "cpu{core}"),
    limits: Limits { chip: celsius(80), case: celsius(43) },
    interval: 100,
    duration: 20 * minute,
    tasks,
  }
}

fn call(power: Int) -> Task { Task { name: "call", class: :foreground, power } }
fn backup(power: Int) -> Task { Task { name: "backup", class: :background, power } }

test "a phone with no tasks is naturally idle" {
  simulation = run_all(scenario_with(1, []))
  expect simulation.ledger.cores == [CoreTicks { natural_idle: 20 * minute }]
  expect simulation.phone == simulation.scenario.phone
}

test "a mild task finishes on time, and never moves" {
  simulation =
    run_all(scenario_with(2, [Task { ..backup(watt), start: 1000, work: 2050, load: 50 }]))
  expect simulation.ledger.tasks == [TaskTicks { work: 2050 }]
  expect simulation.progress == [Progress { core: 0, moves: 0, finished: 5100 }]
}

test "a call that the phone can keep up loses nothing, however hard the backups push" {
  simulation = run_all(scenario_with(4, [backup(2 * watt), call(2 * watt), backup(3 * watt)]))
  expect simulation.ledger.tasks[1] == TaskTicks { work: 20 * minute }
  expect simulation.ledger.tasks[0].cooling > 10 * minute
  expect simulation.ledger.tasks[2].cooling > 10 * minute

  // The heat isn't wasted, either: the case ends just under its limit.
  expect celsius(43) - 600 < simulation.phone.case().temperature() <= celsius(43)
}

test "a call that's too hot for one core keeps going by moving between two" {
  alone = run_all(scenario_with(1, [call(2_500_000)]))
  expect alone.ledger.tasks[0].cooling > 3 * minute

  moving = run_all(scenario_with(2, [call(2_500_000)]))
  expect moving.ledger.tasks[0].cooling == 0 and moving.progress[0].moves > 0
}

test "time that's lost to other tasks isn't blamed on heat" {
  tasks = [backup(1000), Task { ..call(1000), load: 70 }, backup(1000)]
  simulation = run_all(scenario_with(1, tasks))
  behind = TaskTicks { work: 3 * minute, waiting: 17 * minute }
  expect simulation.ledger.tasks == [behind, TaskTicks { work: 14 * minute }, behind]
}

test "time that a backup loses by fleeing to a call's core is lost to cooling" {
  // On a cool phone each has a core of its own, so all that the backup loses is down to heat.
  tasks = [Task { ..call(watt), load: 30 }, backup(4_500_000)]
  simulation = run_all(Scenario { ..scenario_with(2, tasks), duration: minute })
  ticks = simulation.ledger.tasks[1]
  expect ticks.work < minute and simulation.progress[1].moves > 0
  expect ticks == TaskTicks { work: ticks.work, cooling: minute - ticks.work }
}

test "a call leaves a core that can't cool for the time that's left over on another" {
  // The second core sheds only 0.1 W. The first can take both calls' heat, and has 45% left over.
  task = Task { ..call(1_200_000), load: 55 }
  var scenario = Scenario { ..scenario_with(2, [task, task]), duration: 10 * minute }
  scenario.phone.links[1].conductance = 200
  for ticks in run_all(scenario).ledger.tasks {
    expect ticks.work >= scenario.duration * 45 / 100 and ticks.waiting == 0
  }
}

test "a phone that starts too hot does nothing until it has cooled" {
  var scenario = scenario_with(1, [call(watt)])
  scenario.phone.bodies[1] = Body.at(celsius(50), 20_000_000)
  var simulation = Simulation(scenario)
  while simulation.phone.case().temperature() > celsius(43) {
    simulation.step()
    expect simulation.ledger.tasks[0].work == 0
  }

  for _ in 0..20 { simulation.step() }
  expect simulation.ledger.tasks[0].work > 0
}

test "the task with the largest power × load gets the coolest core, or else the first in the file" {
  var scenario = scenario_with(3, [
    Task { ..call(3 * watt), load: 20 },
    Task { ..call(watt), load: 100 },
    Task { ..call(2 * watt), load: 50 },
  ])

  // Any of the tasks warms its core by more than the cores differ, so each takes the next one.
  for core in 0..3 {
    scenario.phone.bodies[core] = Body.at(celsius(30) + 100 * core, 200_000)
  }

  var simulation = Simulation(scenario)
  simulation.step()
  expect simulation.progress.map(progress => progress.core) == [2, 0, 1]
}

test "a task adds its whole power's heat for each tick that it runs, however large that is" {
  power = each(1, 10 * watt, 100 * watt)
  var simulation = Simulation(scenario_with(1, [Task { ..call(power), load: 70 }]))
  before = simulation.phone.bodies[0].heat
  simulation.step()
  expect simulation.ledger.tasks == [TaskTicks { work: 70 }]
  expect simulation.phone.bodies[0].heat == before + 70 * power
}

test "over many intervals, tasks take turns at an odd tick of time" {
  task = each(call(1000), backup(1000))
  simulation = run_all(Scenario { ..scenario_with(1, [task, task, task]), duration: 3000 })
  expect simulation.ledger.tasks.map(ticks => Int(ticks.work)) == [1000, 1000, 1000]
}

test "backups take turns at the ticks that a call leaves in every other interval" {
  tasks = [Task { ..call(1000), load: 50 }, backup(1000), backup(1000)]
  simulation = run_all(Scenario { ..scenario_with(1, tasks), interval: 1, duration: 400_000 })
  for ticks in simulation.ledger.tasks[1..] { expect (ticks.work - 100_000).abs() <= 1000 }
}

test "over many intervals, tasks take turns at an odd tick of heat" {
  // The case is so near its limit that there's only a tick or two of heat for each interval.
  task = Task { ..each(call(watt), backup(watt)), load: 30 }
  var scenario = scenario_with(1, [task, task, task])
  scenario.limits.case = celsius(25) + 100
  work = run_all(scenario).ledger.tasks.map(ticks => Int(ticks.work))
  expect work.all(ticks => 5000 < ticks and (ticks - work[0]).abs() < ticks / 20)
}

type Twins = Int where 2 <= it <= 6
type ShortInterval = Int where 1 <= it <= 12

test "identical tasks on a core get the same time, whatever rhythm their chances come in" (
  twins: Twins,
  interval: ShortInterval,
  call_load: Percent,
  load: Percent,
  period: Twins,
) {
  intervals = 20_000
  tasks = List.filled(twins, Task { ..backup(3 * watt), load })
  beside_call = scenario_with(1, tasks + [Task { ..call(1000), load: call_load }])

  // The core stays at its limit, and sheds one tick's heat in each `period` intervals.
  var at_limit = scenario_with(1, tasks)
  at_limit.limits = Limits { chip: celsius(25) + 60_000 / period, case: celsius(30) }
  at_limit.phone = Phone {
    ..at_limit.phone,
    bodies: [Body.at(at_limit.limits.chip, 1_000_000_000), Body.at(celsius(25), 10_000_000_000)],
    links: [Link { a: 0, b: 1, conductance: 50 }],
  }

  for scenario in [beside_call, at_limit] {
    simulation = run_all(Scenario { ..scenario, interval, duration: intervals * interval })
    work = simulation.ledger.tasks[..twins].map(ticks => Int(ticks.work))
    expect work.all(ticks => (ticks - work[0]).abs() <= intervals / 40)
  }
}

test "identical backups that flee a hot core lose the same time to cooling" (
  twins: Twins,
  load: Percent,
) {
  // The second core stays at its limit. Sixty intervals are whole cycles of turns for any twins.
  var scenario = scenario_with(2, List.filled(twins, Task { ..backup(watt), load }))
  scenario.phone.bodies[1] = Body.at(scenario.limits.chip, 200_000)
  scenario.phone.links[1].conductance = 0
  tasks = run_all(Scenario { ..scenario, duration: 6000 }).ledger.tasks
  expect tasks.all(ticks => ticks == tasks[0])
  expect (tasks[0].cooling > 0) == (twins * load > 100)
}

test "throttled tasks use equal heat, though their powers differ" {
  tasks = [backup(3 * watt), call(watt), backup(2 * watt), backup(1_500_000)]
  var simulation = Simulation(scenario_with(4, tasks))
  while simulation.ledger.elapsed < 5 * minute { simulation.step() }

  // From here on, the allowance is what holds the backups back.
  for _ in 0..1000 {
    before = simulation.ledger
    simulation.step()
    used = [0, 2, 3].map(
      at => (simulation.ledger.tasks[at].work - before.tasks[at].work) * tasks[at].power
    )
    expect used.all(heat => heat > 10 * 3 * watt and (heat - used[0]).abs() <= 2 * 3 * watt)
  }
}

// The core that each task works on in the first interval.
fn first_cores(scenario: Scenario) -> List<Int> {
  var simulation = Simulation(scenario)
  simulation.step()
  simulation.progress.map(progress => Int(progress.core else panic("every task works")))
}

test "of tasks that ask for as much, the hottest is packed first, and then the first in the file" {
  // The three are first spread over the cores, which leaves none for the whole one.
  for (powers, expected) in [([1, 1, 1], [1, 1, 2, 0]), ([1, 1, 2], [1, 2, 1, 0])] {
    tasks = powers.map(power => Task { ..call(power * watt), load: 40 }) + [call(1000)]
    expect first_cores(scenario_with(3, tasks)) == expected
  }
}

test "tasks are packed by the ticks that they ask for now, and not by their loads" {
  tasks = [
    Task { ..call(watt), work: 30 },
    Task { ..call(watt), load: 40 },
    Task { ..call(1000), load: 90 },
  ]
  expect first_cores(scenario_with(2, tasks)) == [1, 1, 0]
}

test "calls are packed even if the allowance can't pay for them all, and that loss is cooling" {
  // The case has 40 mJ to spare, and the calls ask for 110.
  tasks = [Task { ..call(watt), load: 40 }, Task { ..call(watt), load: 40 }, call(300_000)]
  var scenario = Scenario { ..scenario_with(2, tasks + [backup(1000)]), duration: 100 }
  scenario.limits.case = celsius(25) + 2
  simulation = run_all(scenario)
  expect simulation.progress.map(progress => progress.core) == [1, 1, 0, none]
  expect simulation.ledger.tasks[..3].all(ticks => ticks.cooling > 0 and ticks.waiting == 0)
}

test "ordinary tasks are never packed" {
  tasks = [Task { ..backup(watt), load: 40 }, Task { ..backup(watt), load: 40 }, backup(1000)]
  expect first_cores(scenario_with(2, tasks)) == [0, 1, 0]
}

test "a nearly finished task doesn't wait if the packing holds its kind, even if that's not needed" {
  // The phone may not warm at all, so each task loses its slot to cooling.
  short = Task { ..backup(watt), work: 10 }
  cases: List<(List<Task>, Size, Size)> = [
    ([Task { ..short, class: :foreground }], 40, 0),
    ([Task { ..short, due: 100 }], 40, 0),
    ([short], 40, 60),
    ([Task { ..short, class: :foreground }, Task { ..call(watt), load: 40 }], 10, 90),
    ([Task { ..short, due: 100 }, Task { ..backup(watt), work: 40, due: 100 }], 10, 90),
  ]

  for (tasks, cooling, waiting) in cases {
    var scenario = scenario_with(1, tasks + [Task { ..call(1000), load: 60 }])
    scenario.limits.case = celsius(25)
    ticks = run_all(Scenario { ..scenario, duration: 100 }).ledger.tasks[0]
    expect ticks == TaskTicks { cooling, waiting }
  }
}

test "counting the surpluses changes nothing that runs" (jobs: List<(u8, Percent, Bool)>) {
  // The phone may hardly warm, so short jobs take many intervals.
  var scenario = scenario_with(2, jobs.map(((work, load, is_call)) => Task {
    ..if is_call { call(watt) } else { backup(watt) },
    work: 1 + Int(work),
    load,
  }))

  scenario.limits.case = celsius(25) + 5
  var counted = Simulation(scenario), uncounted = Simulation(scenario)
  for interval_number in 0..100 {
    counted.step()
    uncounted.prepare()
    uncounted.record(uncounted.run_kernel(interval_number))
    expect counted.phone == uncounted.phone and counted.progress == uncounted.progress
    expect counted.ledger.tasks.map(ticks => ticks.work)
      == uncounted.ledger.tasks.map(ticks => ticks.work)
  }
}

test "an update turns urgent in time to finish under a ceiling that stops all ordinary work" {
  update = Task { ..backup(watt), work: minute, due: 10 * minute }
  simulation =
    run_all(Scenario { ..scenario_with(2, [update, backup(watt)]), ceiling: celsius(25) })
  expect simulation.urgent_from == [8 * minute - 100, none]
  expect simulation.progress[0].finished == 9 * minute - 100
  expect simulation.ledger.tasks[1].work == 0
}

test "a task turns urgent even in an interval in which it asks for no tick" {
  update = Task { ..backup(watt), load: 1, work: 5, due: 100 }
  simulation = run_all(Scenario { ..scenario_with(1, [update]), interval: 1, duration: 1 })
  expect simulation.ledger.tasks == [TaskTicks {}] and simulation.urgent_from == [0]
}

fn air_changes(changes: [(Int, Int)]) -> List<AirChange> {
  changes.map(((at, degrees)) => AirChange { at, air: celsius(degrees) })
}

test "the air changes at once, from the interval that begins at its time, and the case follows" {
  var simulation =
    Simulation(Scenario { ..scenario_with(1, []), air_changes: air_changes([(100, 35), (200, 5)]) })
  start = simulation.phone.case().heat
  simulation.step()
  expect simulation.phone == simulation.scenario.phone

  // In an interval, the link to the air carries 15 mJ for each kelvin.
  simulation.step()
  expect simulation.phone.air == celsius(35)
  expect simulation.phone.case().heat == start + 150_000_000

  for _ in 0..20_000 { simulation.step() }
  expect simulation.phone.air == celsius(5)
  expect (simulation.phone.case().temperature() - celsius(5)).abs() <= 2
}

// A 3 W call in air at 5 °C, on a core of 10 J/K that takes minutes to pass its heat to the case.
fn cold_start(changes: List<AirChange>) -> Scenario {
  var scenario = scenario_with(1, [Task { ..call(3 * watt), until: 10 * minute }])
  scenario.phone = Phone {
    ..scenario.phone,
    bodies: [Body.at(celsius(5), 10_000_000), Body.at(celsius(5), 20_000_000)],
    air: celsius(5),
    to_air: 50_000,
  }

  Scenario { ..scenario, air_changes: changes }
}

fn case_peak(simulation: Simulation) -> Int { simulation.peaks.last() else panic("there's a case") }

const case_at_limit = Body.at(celsius(43), 20_000_000).heat

test "heat that's stored in cold air doesn't overheat the case when the air warms" {
  // The warmest air needn't be the next, or the last.
  changes = [
    AirChange { at: 9 * minute, air: celsius(6) },
    AirChange { at: 10 * minute, air: celsius(43) - each(1, 100, 400) },
    AirChange { at: 18 * minute, air: celsius(0) },
  ]
  simulation = run_all(cold_start(changes))
  expect case_peak(simulation) <= case_at_limit

  // Even one millikelvin of room is worth six of the call's ticks in each interval.
  expect simulation.ledger.tasks[0].work >= 36_000 and simulation.ledger.tasks[0].cooling > 0
}

test "a change at or after the end of the run changes nothing" {
  late = run_all(cold_start(air_changes([(each(20, 21) * minute, 42)])))
  plain = run_all(cold_start([]))
  expect late.ledger == plain.ledger and late.phone == plain.phone
}

test "warm air that's still to come costs nothing in a run that it wouldn't overheat" {
  // Either the air isn't quite warm enough, or the core has had time to cool.
  change = each(
    AirChange { at: 10 * minute, air: celsius(42) },
    AirChange { at: 15 * minute, air: celsius(43) - 1 },
  )
  simulation = run_all(cold_start([change]))
  expect simulation.ledger.tasks == [TaskTicks { work: 10 * minute }]
  expect case_peak(simulation) <= case_at_limit
}

test "a phone that starts too hot is kept from overheating again, and only if it would" {
  for (air, is_throttled) in [(celsius(40), false), (celsius(43) - 100, true)] {
    var scenario = cold_start([AirChange { at: 10 * minute, air }])
    scenario.tasks[0].start = minute
    scenario.phone.bodies[1] = Body.at(celsius(50), 20_000_000)
    var simulation = Simulation(scenario)
    while simulation.ledger.elapsed < scenario.duration {
      simulation.step()
      expect simulation.ledger.elapsed < minute or simulation.phone.case().heat <= case_at_limit
    }

    expect (simulation.ledger.tasks[0].cooling > 0) == is_throttled
  }
}

test "a run that leaves room for air above the ceiling does ordinary work until that comes" {
  var scenario = cold_start([AirChange { at: 10 * minute, air: celsius(43) - 100 }])
  scenario.ceiling = celsius(40)
  scenario.tasks = [Task { ..call(4 * watt), load: 75, until: 10 * minute }, backup(1000)]
  var simulation = Simulation(scenario)
  while simulation.ledger.elapsed < minute { simulation.step() }
  expect simulation.allowance == 2_000_000_000 and simulation.ledger.tasks[1].work == minute / 4

  while simulation.ledger.elapsed < 10 * minute { simulation.step() }
  expect run_all(scenario).ledger.tasks[1].work == simulation.ledger.tasks[1].work
}
