// What's to be simulated: a phone, its limits and its tasks. Times are in ticks from the start.
import ./budget { Limits }
import ./sharing { Power, Ticks }
import ./thermal { Phone, Temperature }

pub type Class = foreground | background
pub type Percent = Int where 1 <= it <= 100

pub data Task {
  name: Text,
  class: Class,
  power: Power,
  load: Percent = 100,  // How much of one core it asks for.
  start: Size = 0,
  until: Size? = none,  // When it stops, whether or not it has finished.
  work: Size? = none,   // The ticks of work that finish it.
  ceiling: Temperature? = none,
  lead: Size = 0,     // How long before its start the ceiling comes into force.
  due: Size? = none,  // When its work should be done.
}

// The air that's in force from the interval that begins `at` this time, until the next change.
pub data AirChange { at: Size, air: Temperature }

pub data Scenario {
  phone: Phone,  // As it is at the start.
  air_changes: List<AirChange> = [],
  core_names: List<Text>,
  limits: Limits,
  ceiling: Temperature? = none,  // It's in force for the whole run.
  interval: Ticks,
  duration: Size,
  tasks: List<Task>,
}
  where phone.is_stable(),
    core_names.size == phone.core_count(),
    interval > 0,
    duration % interval == 0,
    limits.allows(ceiling),
    tasks.all(task => limits.allows(task.ceiling)),
    air_changes.map(change => change.at).is_sorted(),
    air_changes.all(change => change.air < limits.case)

pub fn Scenario.has_ceiling(self) -> Bool {
  @ceiling is not none or @tasks.any(task => task.ceiling is not none)
}

pub fn Scenario.has_deadline(self) -> Bool { @tasks.any(task => task.due is not none) }

pub fn Scenario.has_air_changes(self) -> Bool { not @air_changes.is_empty() }

// What all the tasks could draw together.
pub fn Scenario.total_power(self) -> Int { @tasks.sum(task => Int(task.power)) }

// How many air changes have been made once the interval that begins at `now` has begun.
pub fn Scenario.changes_by(self, now: Size) -> Size {
  claim result <= @air_changes.size
  claim every at, change in @air_changes {
    (at < result) == (change.at <= now and change.at < @duration)
  }

  @air_changes.partition_point(change => change.at <= now and change.at < @duration)
}

// The air once this many changes have been made.
pub fn Scenario.air_after(self, made: Size) -> Temperature {
  require made <= @air_changes.size

  if made == 0 { @phone.air } else { @air_changes[made - 1].air }
}

// For each count of changes that have been made, the warmest air that the rest bring into force.
pub fn Scenario.later_airs(self) -> List<Temperature?> {
  claim @are_later_airs(result)

  var airs = List<Temperature?>.filled(@air_changes.size + 1, none)
  for at, change in reverse @air_changes {
    if change.at < @duration { airs[at] = max(airs[at + 1] else change.air, change.air) }
  }

  airs
}

pub spec fn Scenario.are_later_airs(self, airs: [Temperature?]) -> Bool {
  airs.size == @air_changes.size + 1 and every made, air in airs { @is_warmest_after(made, air) }
}

// Of the changes that come into force after the first `made`, one has this air and none has warmer.
spec fn Scenario.is_warmest_after(self, made: Int, air: Temperature?) -> Bool {
  opaque

  (air is none or any at, change in @air_changes {
    at >= made and change.at < @duration and air == change.air
  })
    and every at, change in @air_changes {
      if at >= made and change.at < @duration { air is some(warmest) and change.air <= warmest }
    }
}

// The air of the last change so far that's within the run, or else the air at the start.
pub spec fn Scenario.air_at(self, now: Int) -> Temperature {
  @air_changes.last_where(change => change.at <= now and change.at < @duration)?.air else @phone.air
}

// Its load's share of the interval that begins at `now`, however little work it has left.
pub fn Task.share(self, now: Size, interval: Ticks) -> Ticks {
  claim result
    == if @is_active(now) { @demand_until(now + interval) - @demand_until(now) } else { 0 }

  if now < @start or (@until is some(until) and now >= until) { return 0 }

  // Earlier intervals' fractions of a tick are carried over, so that a small load isn't rounded
  // away.
  carried = (now - @start) * @load % 100
  (carried + interval * @load) / 100
}

// The ticks that a task asks for in the interval that begins at `now`, if it has worked for `done`.
pub fn Task.asks(self, now: Size, interval: Ticks, done: Size) -> Ticks {
  spec due = @share(now, interval)
  claim result == if @work is some(work) { min(due, max(work - done, 0)) } else { due }

  ticks = @share(now, interval)
  if @work is some(work) { min(ticks, max(work - done, 0)) } else { ticks }
}

// When its ceiling comes into force, which may be before the run begins.
pub fn Task.lead_start(self) -> Int { @start - @lead }

// Whether, at the end of the interval that begins at `now`, a task would have at most twice the
// time that its remaining work needs.
pub fn Task.is_pressed(self, now: Size, interval: Ticks, done: Size) -> Bool {
  (some(due), some(work)) = (@due, @work) else return false
  if now < @start or @has_ended(now, done) { return false }
  i128(due - now - interval) * @load <= 200 * i128(work - done)
}

// It has stopped or finished.
pub fn Task.has_ended(self, now: Size, done: Size) -> Bool {
  (@until is some(until) and now >= until) or done == @work
}

spec fn Task.is_active(self, now: Int) -> Bool {
  match @until {
    none => @start <= now
    some(until) => @start <= now < until
  }
}

// Its load's share of all the time since its start, in whole ticks.
spec fn Task.demand_until(self, time: Int) -> Int { (time - @start) * @load / 100 }
