// Compares the simulation with plain versions that share none of its code.
import ./budget { Limits }
import ./helpers { celsius, run_all }
import ./report
import ./scenario { AirChange, Class, Percent, Scenario, Task }
import ./scenario_file
import ./simulation { Energy, Simulation }
import ./thermal { Body, Link, Phone, Temperature }

type Small = Int where 0 <= it <= 20
type Interval = Int where 1 <= it <= 120

data DrawnCore { capacity: Small, to_case: Small, to_previous: Small, warmth: Small }

data DrawnTask {
  class: Class,
  power: Small,
  load: Percent,
  start: Small,
  span: Small?,
  work: u8?,
  ceiling: Small?,
  lead: Small,
  due: Small?,
}

data DrawnChange { wait: Small, gap: Small }

data Drawn {
  first: DrawnCore,
  others: List<DrawnCore>,
  tasks: List<DrawnTask>,
  interval: Interval,
  case: Small,
  air: Small,
  changes: List<DrawnChange>,
  ceiling: Small?,
}

// The bodies are so small that both limits are often reached in a few intervals. Some start over
// them.
fn scenario_of(drawn: Drawn) -> Scenario {
  cores = [drawn.first] + drawn.others.first_items(15)
  var bodies = cores.map(core => Body.at(celsius(20 + 2 * core.warmth), 1000 + 777 * core.capacity))
  bodies.push(Body.at(celsius(22 + drawn.case), 5000 + 9001 * drawn.case))

  var links = List<Link>()
  for a, core in cores {
    links.push(Link { a, b: cores.size, conductance: 25 * core.to_case })
    if a > 0 {
      links.push(Link { a, b: a - 1, conductance: 25 * core.to_previous })
    }
  }

  Scenario {
    phone: Phone { bodies, links, air: celsius(2 * drawn.air + 1), to_air: 400 },
    core_names: List.filled_by(cores.size, at => "cpu{at}"),
    limits: Limits { chip: celsius(55), case: celsius(40) },
    interval: drawn.interval,
    duration: 60 * drawn.interval,
    tasks: drawn.tasks.map(task => Task {
      name: "task",
      class: task.class,
      power: 1 + 20_000 * task.power,
      load: task.load,
      start: task.start * drawn.interval,
      until: task.span.map(span => Size((task.start + span + 1) * drawn.interval)),
      work: task.work.map(work => Size(1 + Int(work))),
    }),
  }
}

// The same scenario, with ceilings and deadlines.
fn planned_scenario_of(drawn: Drawn) -> Scenario {
  var scenario = scenario_of(drawn), tasks = copy scenario.tasks
  for at, edit task in tasks {
    plan = drawn.tasks[at]
    if task.class is :foreground and plan.ceiling is some(gap) {
      task.ceiling = celsius(40 - gap)
      task.lead = plan.lead * drawn.interval
    } else if task.class is :background and task.work is not none {
      task.due = plan.due.map(wait => Size(task.start + (1 + 3 * wait) * drawn.interval))
    }
  }

  Scenario { ..scenario, tasks, ceiling: drawn.ceiling.map(gap => celsius(40 - gap)) }
}

// The same again, with changes of air. Many are close to the case's limit, and some come too late.
fn changing_scenario_of(drawn: Drawn) -> Scenario {
  var air_changes = List<AirChange>(), at = 0
  for change in drawn.changes {
    at += (1 + change.wait) * drawn.interval
    air_changes.push(AirChange { at, air: celsius(40) - 1 - 4 * change.gap.pow(3) })
  }

  Scenario { ..planned_scenario_of(drawn), air_changes }
}

// Goes through an interval a tick at a time. A task earns its load in each, and 100 buy a tick.
fn plain_share(task: Task, from: Int, to: Int, edit earned: Int) -> Int {
  var share = 0
  for tick in from..to {
    if tick < task.start or tick >= (task.until else to) { continue }
    earned += task.load
    if earned >= 100 {
      earned -= 100
      share += 1
    }
  }

  share
}

// The packing may have held a task that isn't ordinary work, and that lost time only to cooling. It
// has all its share counted too, unless the cores had no natural idle left.
fn may_be_short(at: Int, simulation: Simulation, before: Simulation) -> Bool {
  (was, ticks) = (before.ledger.tasks[at], simulation.ledger.tasks[at])
  (simulation.scenario.tasks[at].class is :foreground or simulation.urgent_from[at] is not none)
    and ticks.cooling > was.cooling
    and ticks.waiting == was.waiting
    and simulation.ledger.cores.map(core => core.natural_idle)
      == before.ledger.cores.map(core => core.natural_idle)
}

fn is_too_hot(phone: Phone, limits: Limits) -> Bool {
  case = phone.bodies[phone.bodies.size - 1]
  case.heat > case.capacity * limits.case
    or phone.bodies.any(body => body.heat > body.capacity * limits.chip)
}

test "every tick of a task's load is accounted for, and the rules hold as a user sees them" (
  drawn: Drawn,
) {
  scenario = each(scenario_of(drawn), planned_scenario_of(drawn), changing_scenario_of(drawn))
  var simulation = Simulation(scenario), earned = List.filled(scenario.tasks.size, 0)
  var peaks = scenario.phone.bodies.map(body => body.heat)
  for now in 0..scenario.duration by scenario.interval {
    before = simulation
    simulation.step()

    var has_work = false, has_background_work = false, is_call_throttled = false
    for at, task in scenario.tasks {
      (was, ticks) = (before.ledger.tasks[at], simulation.ledger.tasks[at])
      share = plain_share(task, now, now + scenario.interval, edit earned[at])
      asked = min(share, (task.work else was.work + share) - was.work)
      counted = ticks.work + ticks.cooling + ticks.waiting - was.work - was.cooling - was.waiting
      if ticks.work == task.work {
        expect counted == asked
      } else if may_be_short(at, simulation, before) {
        expect asked <= counted <= share
      } else {
        expect counted == share
      }

      has_worked = ticks.work > was.work
      has_work = has_work or has_worked
      if task.class is :background and has_worked { has_background_work = true }
      if task.class is :foreground and ticks.work - was.work < asked { is_call_throttled = true }

      (earlier, progress) = (before.progress[at], simulation.progress[at])
      has_moved = earlier.core is not none and progress.core != earlier.core
      expect progress.moves == earlier.moves + Int(has_moved) and (has_worked or not has_moved)
      expect progress.finished
        == if has_worked and ticks.work == task.work {
          now + scenario.interval
        } else {
          earlier.finished
        }
    }

    expect not (is_call_throttled and has_background_work)
    expect not (has_work and is_too_hot(simulation.phone, scenario.limits))
    for core in simulation.ledger.cores {
      expect core.work + core.forced_idle + core.natural_idle == now + scenario.interval
    }

    for at, body in simulation.phone.bodies { peaks[at] = max(peaks[at], body.heat) }
    expect simulation.peaks == peaks

    var energy = Energy {}
    for at, task in scenario.tasks {
      edit total = if task.class is :foreground { energy.foreground } else { energy.background }
      total += simulation.ledger.tasks[at].work * task.power
    }

    expect simulation.energy == energy
  }
}

// The case is under the ceiling, and stays there while the phone is left idle.
fn stays_under(phone: Phone, ceiling: Temperature) -> Bool {
  var later = copy phone
  for _ in 0..20 {
    if later.case().heat > later.case().capacity * ceiling { return false }
    _ = later.drift()
  }

  true
}

test "ceilings and deadlines follow the README's words" (drawn: Drawn) {
  scenario = planned_scenario_of(drawn)
  var simulation = Simulation(scenario), urgent_from = List<Size?>.filled(scenario.tasks.size, none)
  for now in 0..scenario.duration by scenario.interval {
    before = simulation
    simulation.step()

    var ceilings = [scenario.ceiling].filter_map(ceiling => ceiling)
    var is_update_short = false, has_ordinary_work = false, heat = 0
    for at, task in scenario.tasks {
      (was, ticks) = (before.ledger.tasks[at], simulation.ledger.tasks[at])
      is_over = now >= (task.until else now + 1) or before.progress[at].finished is not none
      if task.ceiling is some(ceiling) and now >= task.start - task.lead and not is_over {
        ceilings.push(ceiling)
      }

      if task.due is some(due) and task.work is some(work) and now >= task.start and not is_over {
        if (due - now - scenario.interval) * task.load <= 200 * (work - was.work) {
          urgent_from[at] = urgent_from[at] else now
        }
      }

      heat += (ticks.work - was.work) * task.power
      if urgent_from[at] is not none {
        if ticks.cooling + ticks.waiting > was.cooling + was.waiting { is_update_short = true }
      } else if task.class is :background and ticks.work > was.work {
        has_ordinary_work = true
      }
    }

    expect simulation.urgent_from == urgent_from and simulation.ceiling == ceilings.min()
    expect not (is_update_short and has_ordinary_work)
    if has_ordinary_work and ceilings.min() is some(ceiling) {
      kept = scenario.phone.case().capacity * (celsius(40) - ceiling)
      expect heat + kept <= simulation.allowance and stays_under(simulation.phone, ceiling)
    }
  }
}

test "a ceiling changes nothing if there's no ordinary work" (drawn: Drawn, gap: Small) {
  // A task that's due at the end of its first interval is urgent from its start.
  tasks = scenario_of(drawn).tasks.map(task => match task.class {
    :foreground => task
    :background => Task { ..task, work: task.work else 9000, due: task.start + drawn.interval }
  })

  scenario = Scenario { ..scenario_of(drawn), tasks }
  var free = Simulation(scenario)
  var capped = Simulation(Scenario { ..scenario, ceiling: celsius(40 - gap) })
  while free.ledger.elapsed < scenario.duration {
    free.step()
    capped.step()
  }

  expect capped.ledger == free.ledger and capped.phone == free.phone
}

// The air in the interval that begins at `now`.
fn plain_air(scenario: Scenario, now: Int) -> Temperature {
  var air = scenario.phone.air
  for change in scenario.air_changes {
    if change.at <= now { air = change.air }
  }

  air
}

test "in each interval, the phone gains only its work and what the air in force gives it" (
  drawn: Drawn,
) {
  scenario = changing_scenario_of(drawn)
  var simulation = Simulation(scenario)
  for now in 0..scenario.duration by scenario.interval {
    before = simulation.ledger
    var expected = Phone { ..simulation.phone, air: plain_air(scenario, now) }
    _ = expected.drift()
    simulation.step()

    for at, task in scenario.tasks {
      core = simulation.progress[at].core else continue
      expected.bodies[core].heat += (simulation.ledger.tasks[at].work - before.tasks[at].work)
        * task.power
    }

    expect simulation.phone == expected
  }
}

// A cold phone with one busy core, which is slow beside the case's link to the air.
fn cold_scenario_of(drawn: Drawn) -> Scenario {
  scenario = changing_scenario_of(drawn)
  phone = Phone {
    bodies: [
      Body.at(celsius(drawn.air), 1000 + 777 * drawn.first.capacity),
      Body.at(celsius(drawn.air), 20_000),
    ],
    links: [Link { a: 0, b: 1, conductance: 25 + 25 * drawn.first.to_case }],
    air: celsius(drawn.air),
    to_air: 10_000,
  }

  call = Task { name: "call", class: :foreground, power: 20_000_000 / drawn.interval }
  Scenario { ..scenario, phone, core_names: ["cpu"], tasks: scenario.tasks + [call] }
}

test "however the air changes, a phone that has done any work never gets too hot" (drawn: Drawn) {
  scenario = each(changing_scenario_of(drawn), cold_scenario_of(drawn))
  var simulation = Simulation(scenario)
  while simulation.ledger.elapsed < scenario.duration {
    simulation.step()
    has_worked = simulation.ledger.tasks.any(ticks => ticks.work > 0)
    expect not (has_worked and is_too_hot(simulation.phone, scenario.limits))
  }
}

test "however the air changes, background work that starts after my calls costs them nothing" (
  drawn: Drawn,
  span: Small,
) {
  scenario = cold_scenario_of(drawn)
  end = (1 + span) * scenario.interval
  calls = scenario.tasks
    .filter(task => task.class is :foreground)
    .map(task => Task { ..task, until: min(task.until else end, end) })

  // These are the drawn backups, and one that's hot enough to overheat the phone.
  hot = Task { name: "hot", class: :background, power: 20_000_000 / drawn.interval, work: 9000 }
  backups = (scenario.tasks + [Task { ..hot, due: each(none, 0) }])
    .filter(task => task.class is :background)
    .map(task => Task { ..task, start: task.start + end, until: none })

  alone = run_all(Scenario { ..scenario, tasks: calls }).ledger
  together = run_all(Scenario { ..scenario, tasks: calls + backups }).ledger
  expect together.tasks[..calls.size] == alone.tasks
}

test "a change to the same air changes nothing" (drawn: Drawn) {
  plain = cold_scenario_of(Drawn { ..drawn, changes: [] })
  air_changes = changing_scenario_of(drawn).air_changes
    .map(change => AirChange { ..change, air: plain.phone.air })
  var steady = Simulation(plain), changing = Simulation(Scenario { ..plain, air_changes })
  while steady.ledger.elapsed < plain.duration {
    steady.step()
    changing.step()
    expect changing.allowance == steady.allowance and changing.phone == steady.phone
  }
}

fn in_seconds(ticks: Int) -> Text { "{ticks / 1000}.{(ticks % 1000).zero_pad(3)}" }

// These phones never get down to 0 °C.
fn in_celsius(heat: Int, capacity: Int) -> Text {
  hundredths = (heat + 5 * capacity) / (10 * capacity) - 27_315
  "{hundredths / 100}.{(hundredths % 100).zero_pad(2)}"
}

// Each of the report's tables, as its rows without the headings, with one space between words.
fn printed_tables(scenario: Scenario, spacing: Int) -> List<List<Text>> {
  var printed = List<u8>()
  report.write(scenario, spacing, piece => printed.extend(piece))
  text = printed.utf8_lossy()
  text.split_text("\n\n")
    .filter(part => not part.starts_with("Room for later air"))
    .map(part => part.lines()[2..].map(row => row.words().list().join(" ")))
}

test "the report has the simulation's own figures, each in its place" (drawn: Drawn, gap: Small) {
  scenario = scenario_of(drawn)
  spacing = (gap + 1) * scenario.interval
  [history, tasks, cores, peaks] = printed_tables(scenario, spacing) else panic("four tables")

  var simulation = Simulation(scenario)
  expect history.size == scenario.duration.ceil_div(spacing) + 1
  for at, row in history {
    time = min(at * spacing, scenario.duration)
    while simulation.ledger.elapsed < time { simulation.step() }
    temperatures = simulation.phone.bodies.map(body => in_celsius(body.heat, body.capacity))
    expect "{row} ".starts_with("{in_seconds(time)} {temperatures.join(" ")} ")
  }

  expect tasks == List.filled_by(scenario.tasks.size, at => {
    (task, ticks, progress) =
      (scenario.tasks[at], simulation.ledger.tasks[at], simulation.progress[at])
    times = [ticks.work, ticks.cooling, ticks.waiting].map(time => in_seconds(time)).join(" ")
    end = progress.finished.map(time => in_seconds(time))
      else Text(if task.work is none { "-" } else { "no" })
    "task {task.class.name} {times} {progress.moves} {end}"
  })

  expect cores == List.filled_by(scenario.core_names.size, at => {
    core = simulation.ledger.cores[at]
    "cpu{at} {core.work} {core.forced_idle} {core.natural_idle} {scenario.duration}"
  })

  expect peaks == List.filled_by(cores.size + 1, at => {
    (name, limit) = if at < cores.size { ("cpu{at}", 55) } else { (Text("case"), 40) }
    (peak, capacity) = (simulation.peaks[at], scenario.phone.bodies[at].capacity)
    mark = if peak > capacity * celsius(limit) { " over the limit" } else { "" }
    "{name} {in_celsius(peak, capacity)} {limit}.00{mark}"
  })
}

test "the report has the simulation's own ceilings and deadlines" (drawn: Drawn, gap: Small) {
  scenario = planned_scenario_of(drawn)
  spacing = (gap + 1) * scenario.interval
  tables = printed_tables(scenario, spacing)
  has_column = ([scenario.ceiling] + scenario.tasks.map(task => task.ceiling)).any(
    ceiling => ceiling is not none
  )

  var simulation = Simulation(scenario)
  for at, row in tables[0][1..] {
    while simulation.ledger.elapsed < min((at + 1) * spacing, scenario.duration) {
      simulation.step()
    }

    ceiling = simulation.ceiling.map(level => in_celsius(level, 1)) else "-"
    expect row.words().list()[scenario.core_names.size + 5..].join(" ")
      == if has_column { ceiling } else { "" }
  }

  var deadlines = List<Text>()
  for at, task in scenario.tasks {
    due = task.due else continue
    since = simulation.urgent_from[at].map(time => in_seconds(time)) else "-"
    is_met = (simulation.progress[at].finished else due + 1) <= due
    outcome = if is_met { "met" } else if due <= scenario.duration { "missed" } else { "open" }
    deadlines.push("task {in_seconds(due)} {since} {outcome}")
  }

  expect if deadlines.is_empty() {
    tables.size == 4
  } else {
    tables.size == 5 and tables[2] == deadlines
  }
}

test "the history has the air that was in force in each row's last interval" (
  drawn: Drawn,
  gap: Small,
) {
  scenario = changing_scenario_of(drawn)
  spacing = (gap + 1) * scenario.interval
  if drawn.changes.is_empty() { return }
  for at, row in printed_tables(scenario, spacing)[0] {
    air = plain_air(scenario, min(at * spacing, scenario.duration) - scenario.interval)
    expect row.words().list()[scenario.core_names.size + 2] == in_celsius(air, 1)
  }
}

const example: [u8] = embed "../examples/video-call.json"

// The example's phone in floats and SI units, with every flow worked out at once, in steps of 10
// ms.
fn plain_step(edit degrees: [F64; 5], watts: [F64; 5]) {
  var gain = watts
  for (a, b, watts_per_kelvin) in [
    (0, 1, 0.01),
    (1, 2, 0.01),
    (2, 3, 0.01),
    (0, 4, 0.04),
    (1, 4, 0.04),
    (2, 4, 0.04),
    (3, 4, 0.04),
  ] {
    flow = watts_per_kelvin * (degrees[a] - degrees[b])
    gain[a] -= flow
    gain[b] += flow
  }

  gain[4] -= 0.18 * (degrees[4] - 28.0)
  for at, capacity in [0.2, 0.2, 0.2, 0.2, 70.0] { degrees[at] += 0.01 * gain[at] / capacity }
}

test "the example's temperatures follow a finer model in floats that's given the same work" {
  scenario = scenario_file.parse(example)
  var simulation = Simulation(scenario), degrees = [28.0; 5], worst = [0.0; 5]
  while simulation.ledger.elapsed < scenario.duration {
    before = simulation.ledger
    simulation.step()

    var watts = [0.0; 5]
    for at, task_watts in [2.6, 0.6, 1.6, 1.8, 1.1] {
      core = simulation.progress[at].core else continue
      watts[core] += task_watts * F64(simulation.ledger.tasks[at].work - before.tasks[at].work)
        / 100.0
    }

    for _ in 0..10 { plain_step(edit degrees, watts) }
    for at, body in simulation.phone.bodies {
      worst[at] = max(worst[at], (F64(body.temperature() - 273_150) / 1000.0 - degrees[at]).abs())
    }
  }

  expect worst[..4].all(error => error < 0.25) and worst[4] < 0.01
}
