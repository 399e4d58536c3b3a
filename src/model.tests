// Compares the simulation with plain versions that share none of its code.
import ./budget { Limits }
import ./helpers { celsius }
import ./report
import ./scenario { Class, Percent, Scenario, Task }
import ./scenario_file
import ./simulation { Simulation }
import ./thermal { Body, Link, Phone }

type Small = Int where 0 <= it <= 20
type Interval = Int where 1 <= it <= 120

data DrawnCore { capacity: Small, to_case: Small, to_previous: Small, warmth: Small }
data DrawnTask { class: Class, power: Small, load: Percent, start: Small, span: Small?, work: u8? }

data Drawn {
  first: DrawnCore,
  others: List<DrawnCore>,
  tasks: List<DrawnTask>,
  interval: Interval,
  case: Small,
  air: Small,
}

// The bodies are so small that both limits are often reached in a few intervals. Some start over
// them.
fn scenario_of(drawn: Drawn) -> Scenario {
  cores = [drawn.first] + drawn.others.first_items(15)
  var bodies = cores.map(core => Body.at(celsius(20 + 2 * core.warmth), 1000 + 777 * core.capacity))
  bodies.push(Body.at(celsius(22 + drawn.case), 5000 + 9001 * drawn.case))

  var links = List<Link>()
  for a, core in cores {
    links.push(Link { a, b: cores.size, conductance: 25 * core.to_case })
    if a > 0 {
      links.push(Link { a, b: a - 1, conductance: 25 * core.to_previous })
    }
  }

  Scenario {
    phone: Phone { bodies, links, air: celsius(2 * drawn.air + 1), to_air: 400 },
    core_names: List.filled_by(cores.size, at => "cpu{at}"),
    limits: Limits { chip: celsius(55), case: celsius(40) },
    interval: drawn.interval,
    duration: 60 * drawn.interval,
    tasks: drawn.tasks.map(task => Task {
      name: "task",
      class: task.class,
      power: 1 + 20_000 * task.power,
      load: task.load,
      start: task.start * drawn.interval,
      until: task.span.map(span => Size((task.start + span + 1) * drawn.interval)),
      work: task.work.map(work => Size(1 + Int(work))),
    }),
  }
}

// Goes through an interval a tick at a time. A task earns its load in each, and 100 buy a tick.
fn plain_asks(task: Task, from: Int, to: Int, done: Int, edit earned: Int) -> Int {
  var asked = 0
  for tick in from..to {
    if tick < task.start or tick >= (task.until else to) { continue }
    earned += task.load
    if earned >= 100 {
      earned -= 100
      if done + asked != task.work { asked += 1 }
    }
  }

  asked
}

fn is_too_hot(phone: Phone, limits: Limits) -> Bool {
  case = phone.bodies[phone.bodies.size - 1]
  case.heat > case.capacity * limits.case
    or phone.bodies.any(body => body.heat > body.capacity * limits.chip)
}

test "every tick that's asked for is accounted for, and the rules hold as a user sees them" (
  drawn: Drawn,
) {
  scenario = scenario_of(drawn)
  var simulation = Simulation(scenario), earned = List.filled(scenario.tasks.size, 0)
  var peaks = scenario.phone.bodies.map(body => body.heat)
  for now in 0..scenario.duration by scenario.interval {
    before = simulation
    simulation.step()

    var has_work = false, has_background_work = false, is_call_throttled = false
    for at, task in scenario.tasks {
      (was, ticks) = (before.ledger.tasks[at], simulation.ledger.tasks[at])
      asked = plain_asks(task, now, now + scenario.interval, was.work, edit earned[at])
      expect ticks.work + ticks.cooling + ticks.waiting
        == was.work + was.cooling + was.waiting + asked

      has_worked = ticks.work > was.work
      has_work = has_work or has_worked
      if task.class is :background and has_worked { has_background_work = true }
      if task.class is :foreground and ticks.work - was.work < asked { is_call_throttled = true }

      (earlier, progress) = (before.progress[at], simulation.progress[at])
      has_moved = earlier.core is not none and progress.core != earlier.core
      expect progress.moves == earlier.moves + Int(has_moved) and (has_worked or not has_moved)
      expect progress.finished
        == if has_worked and ticks.work == task.work {
          now + scenario.interval
        } else {
          earlier.finished
        }
    }

    expect not (is_call_throttled and has_background_work)
    expect not (has_work and is_too_hot(simulation.phone, scenario.limits))
    for core in simulation.ledger.cores {
      expect core.work + core.forced_idle + core.natural_idle == now + scenario.interval
    }

    for at, body in simulation.phone.bodies { peaks[at] = max(peaks[at], body.heat) }
    expect simulation.peaks == peaks
  }
}

fn in_seconds(ticks: Int) -> Text { "{ticks / 1000}.{(ticks % 1000).zero_pad(3)}" }

// These phones never get down to 0 °C.
fn in_celsius(heat: Int, capacity: Int) -> Text {
  hundredths = (heat + 5 * capacity) / (10 * capacity) - 27_315
  "{hundredths / 100}.{(hundredths % 100).zero_pad(2)}"
}

// Each of the report's tables, as its rows without the headings, with one space between words.
fn printed_tables(scenario: Scenario, spacing: Int) -> List<List<Text>> {
  var printed = List<u8>()
  report.write(scenario, spacing, piece => printed.extend(piece))
  text = printed.utf8_lossy()
  text.split_text("\n\n").map(part => part.lines()[2..].map(row => row.words().list().join(" ")))
}

test "the report has the simulation's own figures, each in its place" (drawn: Drawn, gap: Small) {
  scenario = scenario_of(drawn)
  spacing = (gap + 1) * scenario.interval
  [history, tasks, cores, peaks] = printed_tables(scenario, spacing) else panic("four tables")

  var simulation = Simulation(scenario)
  expect history.size == scenario.duration.ceil_div(spacing) + 1
  for at, row in history {
    time = min(at * spacing, scenario.duration)
    while simulation.ledger.elapsed < time { simulation.step() }
    temperatures = simulation.phone.bodies.map(body => in_celsius(body.heat, body.capacity))
    expect "{row} ".starts_with("{in_seconds(time)} {temperatures.join(" ")} ")
  }

  expect tasks == List.filled_by(scenario.tasks.size, at => {
    (task, ticks, progress) =
      (scenario.tasks[at], simulation.ledger.tasks[at], simulation.progress[at])
    times = [ticks.work, ticks.cooling, ticks.waiting].map(time => in_seconds(time)).join(" ")
    end = progress.finished.map(time => in_seconds(time))
      else Text(if task.work is none { "-" } else { "no" })
    "task {task.class.name} {times} {progress.moves} {end}"
  })

  expect cores == List.filled_by(scenario.core_names.size, at => {
    core = simulation.ledger.cores[at]
    "cpu{at} {core.work} {core.forced_idle} {core.natural_idle} {scenario.duration}"
  })

  expect peaks == List.filled_by(cores.size + 1, at => {
    (name, limit) = if at < cores.size { ("cpu{at}", 55) } else { (Text("case"), 40) }
    (peak, capacity) = (simulation.peaks[at], scenario.phone.bodies[at].capacity)
    mark = if peak > capacity * celsius(limit) { " over the limit" } else { "" }
    "{name} {in_celsius(peak, capacity)} {limit}.00{mark}"
  })
}

const example: [u8] = embed "../examples/video-call.json"

// The example's phone in floats and SI units, with every flow worked out at once, in steps of 10
// ms.
fn plain_step(edit degrees: [F64; 5], watts: [F64; 5]) {
  var gain = watts
  for (a, b, watts_per_kelvin) in [
    (0, 1, 0.01),
    (1, 2, 0.01),
    (2, 3, 0.01),
    (0, 4, 0.04),
    (1, 4, 0.04),
    (2, 4, 0.04),
    (3, 4, 0.04),
  ] {
    flow = watts_per_kelvin * (degrees[a] - degrees[b])
    gain[a] -= flow
    gain[b] += flow
  }

  gain[4] -= 0.18 * (degrees[4] - 28.0)
  for at, capacity in [0.2, 0.2, 0.2, 0.2, 70.0] { degrees[at] += 0.01 * gain[at] / capacity }
}

test "the example's temperatures follow a finer model in floats that's given the same work" {
  scenario = scenario_file.parse(example)
  var simulation = Simulation(scenario), degrees = [28.0; 5], worst = [0.0; 5]
  while simulation.ledger.elapsed < scenario.duration {
    before = simulation.ledger
    simulation.step()

    var watts = [0.0; 5]
    for at, task_watts in [2.6, 0.6, 1.6, 1.8, 1.1] {
      core = simulation.progress[at].core else continue
      watts[core] += task_watts * F64(simulation.ledger.tasks[at].work - before.tasks[at].work)
        / 100.0
    }

    for _ in 0..10 { plain_step(edit degrees, watts) }
    for at, body in simulation.phone.bodies {
      worst[at] = max(worst[at], (F64(body.temperature() - 273_150) / 1000.0 - degrees[at]).abs())
    }
  }

  expect worst[..4].all(error => error < 0.25) and worst[4] < 0.01
}
