// Reads a scenario from JSON, in everyday units, which all convert to the model's without rounding.
import json { Json }
import ./budget { Limits }
import ./history
import ./scenario { AirChange, Class, Percent, Scenario, Task }
import ./sharing { max_interval }
import ./thermal { Body, Conductance, Link, Phone, Temperature, max_cores }

pub data Invalid { message: Text }

type Thousandths = Decimal(3)
type Millionths = Decimal(6)

type Celsius = Thousandths where -100 <= it <= 200
type Seconds = Thousandths where it >= 0
type WattsPerKelvin = Thousandths where 0 <= it <= 1000
type JoulesPerKelvin = Millionths where 0 < it <= 10_000
type Watts = Millionths where 0 < it <= 100
type Milliseconds = Int where 1 <= it <= max_interval
type Name = Text where is_name(it), "must be printable, and not blank"

type CoreName = Name
  where not history.is_title(it), "can't be that of another column in the history"

type Cores = List<CoreEntry> where 1 <= it.size <= max_cores

data File is Json {
  duration_s: Seconds,
  interval_ms: Milliseconds = 100,
  air_c: Celsius,
  air_changes: List<AirChangeEntry> = [],
  case: CaseEntry,
  chip: ChipEntry,
  tasks: List<TaskEntry>,
}

// This isn't a record, since the reader's refusal of a record's unknown field doesn't name it.
type AirChangeEntry = Map<Text, json.RawJson>

data CaseEntry {
  limit_c: Celsius,
  capacity_j_per_k: JoulesPerKelvin,
  to_air_w_per_k: WattsPerKelvin,
  start_c: Celsius?,
  ceiling_c: Thousandths?,
}

data ChipEntry { limit_c: Celsius, cores: Cores, links: List<LinkEntry> = [] }

data CoreEntry {
  name: CoreName,
  capacity_j_per_k: JoulesPerKelvin,
  to_case_w_per_k: WattsPerKelvin,
  start_c: Celsius?,
}

data LinkEntry { between: [Name; 2], w_per_k: WattsPerKelvin }

data TaskEntry {
  name: Name,
  class: Class,
  power_w: Watts,
  load_percent: Percent = 100,
  start_s: Seconds = 0,
  until_s: Seconds?,
  work_s: Seconds?,
  ceiling_c: Thousandths?,
  lead_s: Thousandths?,
  due_s: Thousandths?,
}

pub fn parse(input: [u8]) -> Scenario fails Invalid {
  claim if succeeds { cannot_swing(result.phone) }

  file = json.decode_strict<File>(input) catch e { fail Invalid { message: "{e}" } }
  if file.case.limit_c > file.chip.limit_c { refuse("case.limit_c can't be above chip.limit_c") }

  core_names = file.chip.cores.map(core => Text(core.name))
  check_unique("cores", core_names)
  check_unique("tasks", file.tasks.map(task => Text(task.name)))
  Scenario {
    phone: phone_of(file),
    air_changes: air_changes_of(file),
    core_names,
    limits: Limits { chip: kelvin(file.chip.limit_c), case: kelvin(file.case.limit_c) },
    ceiling: ceiling_of("case.ceiling_c", file.case.ceiling_c, file.case.limit_c),
    interval: file.interval_ms,
    duration: boundary("duration_s", file.duration_s, file.interval_ms),
    tasks: file.tasks.map(task => task_of(task, file.interval_ms, file.case.limit_c)),
  }
}

fn phone_of(file: File) -> Phone {
  claim if succeeds { cannot_swing(result) }

  cores = file.chip.cores
  case_start = file.case.start_c else file.air_c
  case = Body.at(kelvin(case_start), file.case.capacity_j_per_k.units)
  var bodies =
    cores.map(core => Body.at(kelvin(core.start_c else case_start), core.capacity_j_per_k.units))
  bodies.push(case)

  var links = List<Link>()
  for link in file.chip.links {
    a = core_named(link.between[0], cores)
    b = core_named(link.between[1], cores)
    if a == b { refuse("core {cores[a].name} can't be linked to itself") }
    what = "the link between {cores[a].name} and {cores[b].name}"
    capacity = min(bodies[a].capacity, bodies[b].capacity)
    links.push(Link {
      a,
      b,
      conductance: per_interval(what, link.w_per_k, capacity, file.interval_ms),
    })
  }

  for a, core in cores {
    what = "the link from {core.name} to the case"
    capacity = min(bodies[a].capacity, case.capacity)
    conductance = per_interval(what, core.to_case_w_per_k, capacity, file.interval_ms)
    links.push(Link { a, b: cores.size, conductance })
  }

  to_air = per_interval(
    "the link from the case to the air",
    file.case.to_air_w_per_k,
    case.capacity,
    file.interval_ms,
  )
  Phone { bodies, links, air: kelvin(file.air_c), to_air }
}

// A link that could carry more than half of the smaller body's capacity in an interval could leave
// the colder body the warmer one, and the two would swing back and forth.
fn per_interval(
  what: Str,
  rate: WattsPerKelvin,
  capacity: Int,
  interval: Milliseconds,
) -> Conductance {
  require capacity > 0
  claim fails == (2 * rate.units * interval > capacity)
  claim if succeeds { result == rate.units * interval }

  conductance = rate.units * interval
  if 2 * conductance > capacity {
    longest = capacity / (2 * rate.units)
    if longest == 0 {
      refuse("{what} carries heat too fast to simulate in ticks of 1 ms")
    }

    refuse("{what} carries heat so fast that interval_ms must be at most {longest}")
  }

  conductance
}

// In one interval, no link carries more than half the capacity of either of its ends.
spec fn cannot_swing(phone: Phone) -> Bool {
  2 * phone.to_air <= phone.case().capacity and every link in phone.links {
    link.a < phone.bodies.size
      and link.b < phone.bodies.size
      and 2 * link.conductance <= phone.bodies[link.a].capacity
      and 2 * link.conductance <= phone.bodies[link.b].capacity
  }
}

fn air_changes_of(file: File) -> List<AirChange> {
  var changes = List<AirChange>()
  for at, entry in file.air_changes {
    what = "air_changes[{at}]"
    for name, _ in entry {
      if name is not "at_s" | "air_c" {
        refuse("{what} can't have a field named {json.quote(name)}")
      }
    }

    time = number_in(what, entry, "at_s")
    if time <= 0 { refuse("{what}.at_s must be more than 0") }
    start = boundary("{what}.at_s", time, file.interval_ms)
    if changes.last() is some(last) and start <= last.at {
      refuse("{what}.at_s must be after the one before")
    }

    air = number_in(what, entry, "air_c")
    if air >= file.case.limit_c { refuse("{what}.air_c must be below case.limit_c") }
    degrees = Celsius.of(air) else refuse("{what}.air_c can't be below -100")
    changes.push(AirChange { at: start, air: kelvin(degrees) })
  }

  changes
}

fn number_in(what: Str, entry: AirChangeEntry, name: Str) -> Thousandths {
  written = entry.get(name) else refuse("{what}.{name} is needed")
  written.decode<Thousandths>() catch e { refuse("{what}.{name} {e.reason}") }
}

fn task_of(entry: TaskEntry, interval: Milliseconds, case_limit: Celsius) -> Task {
  what = "task {entry.name}"
  var task = Task {
    name: entry.name,
    class: entry.class,
    power: entry.power_w.units,
    load: entry.load_percent,
    start: boundary("{what}: start_s", entry.start_s, interval),
  }

  if entry.until_s is some(until) {
    if until <= entry.start_s { refuse("{what}: until_s must be after start_s") }
    task.until = boundary("{what}: until_s", until, interval)
  }

  if entry.work_s is some(work) {
    if work == 0 { refuse("{what}: work_s must be more than 0") }
    task.work = ticks("{what}: work_s", work)
  }

  if entry.ceiling_c is not none {
    if entry.class is :background { refuse("{what}: ceiling_c is only for a foreground task") }
    task.ceiling = ceiling_of("{what}: ceiling_c", entry.ceiling_c, case_limit)
  }

  if entry.lead_s is some(lead) {
    if entry.ceiling_c is none { refuse("{what}: lead_s needs a ceiling_c") }
    if lead < 0 { refuse("{what}: lead_s can't be negative") }
    task.lead = boundary("{what}: lead_s", lead, interval)
  }

  if entry.due_s is some(due) {
    if entry.class is :foreground { refuse("{what}: due_s is only for a background task") }
    if entry.work_s is none { refuse("{what}: due_s needs a work_s") }
    if due <= entry.start_s { refuse("{what}: due_s must be after start_s") }
    task.due = boundary("{what}: due_s", due, interval)
  }

  task
}

// The range is checked here and not by the field's type, so that the message can name a task.
fn ceiling_of(what: Str, written: Thousandths?, limit: Celsius) -> Temperature? {
  ceiling = try written
  if ceiling > limit { refuse("{what} can't be above case.limit_c") }
  kelvin(Celsius.of(ceiling) else refuse("{what} can't be below -100"))
}

// The kernel only looks at the tasks between intervals, so nothing can start or stop inside one.
fn boundary(what: Str, time: Seconds, interval: Milliseconds) -> Size {
  if time.units % interval != 0 {
    refuse("{what} must be a whole number of {interval} ms intervals")
  }

  ticks(what, time)
}

fn ticks(what: Str, time: Seconds) -> Size {
  Size.of(time.units) else refuse("{what} is too large")
}

fn kelvin(temperature: Celsius) -> Temperature { temperature.units + 273_150 }

fn core_named(name: Str, cores: [CoreEntry]) -> Size {
  cores.find_where(core => core.name == name) else refuse("a link names {name}, which isn't a core")
}

fn check_unique(kind: Str, names: [Text]) {
  var seen = Set<Text>()
  for name in names {
    if seen.has(name) { refuse("two {kind} are named {name}") }
    seen.add(name)
  }
}

fn is_name(text: Str) -> Bool {
  not text.is_blank() and not text.chars.any(c => c.is_unsafe_to_print())
}

fn refuse(message: Str) -> never { fail Invalid { message } }
