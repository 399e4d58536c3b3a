// Shares out what's scarce in an interval: first the cores' time, and then their heat.
part proofs/sharing

import ./thermal { max_cores }
import ./turns { has_had_turn, whose_turn }

pub const max_interval = 10_000
pub const max_power = 100_000_000  // 100 W

// A part of one interval. A tick is a millisecond.
pub type Ticks = Int where 0 <= it <= max_interval

// In microwatts, which is also the nanojoules that a tick of work costs.
pub type Power = Int where 1 <= it <= max_power

pub type Core = Int where 0 <= it < max_cores

// The kinds of work, in the order in which they're served.
pub table Kind | may_crowd: Bool | may_pack: Bool {
  foreground   | false           | true
  urgent       | true            | true
  ordinary     | true            | false
}

// One task's part in one interval.
pub data Run {
  task: Size,
  power: Power,
  asked: Ticks,
  surplus: Ticks = 0,  // The rest of its load's share, if it has less work left than that.
  last_core: Core? = none,
  core: Core = 0,
  packed_core: Core = 0,  // Where the packing would put it, if that was tried and holds its kind.
  slot: Ticks = 0,        // What its core has time for, of `asked`.
  work: Ticks = 0,        // What it gets of `slot`. The rest is forced idle.

  // What it would have had beyond `slot` on `hot_core`, but for the heat. That's forced idle there.
  forgone: Ticks = 0,
  hot_core: Core = 0,
}

pub fn Run.cooling(self) -> Int { @slot - @work + @forgone }
pub fn Run.waiting(self) -> Int { @asked - @slot - @forgone }

// An interval's runs, by kind.
pub data Runs { foreground: List<Run> = [], urgent: List<Run> = [], ordinary: List<Run> = [] }

pub fn Runs.of(self, kind: Kind) -> edit List<Run> {
  match kind {
    :foreground => @foreground
    :urgent => @urgent
    :ordinary => @ordinary
  }
}

pub spec fn Runs.all(self) -> [Run] { @foreground + @urgent + @ordinary }

pub type Resource = time | heat

// What's left of a resource, in ticks or nanojoules. A tick comes out of its core's and the total.
pub data Supply { cores: [Size; max_cores], total: Size }

// The runs that are hungry for one supply, and the least that any of them has had.
data Queue { runs: Size = 0, least: Size = max_interval * max_power }

data Queues { cores: [Queue; max_cores], total: Queue }

fn Queue.join(edit self, received: Size) {
  @runs += 1
  @least = min(@least, received)
}

// An amount that `supply` is enough to bring every one of them up to.
fn Queue.level(self, supply: Size) -> Int { @least + supply / @runs }

pub fn Run.price(self, resource: Resource) -> Power {
  if resource is :time { 1 } else { @power }
}

pub fn Run.wanted(self, resource: Resource) -> Ticks {
  if resource is :time { @asked } else { @slot }
}

pub fn Run.granted(self, resource: Resource) -> Ticks {
  if resource is :time { @slot } else { @work }
}

// In the resource's own units.
fn Run.received(self, resource: Resource) -> Size { @granted(resource) * @price(resource) }

pub spec fn spent(runs: [Run], resource: Resource) -> Int {
  runs.sum(run => run.granted(resource) * run.price(resource))
}

pub spec fn spent_on(core: Int, runs: [Run], resource: Resource) -> Int {
  runs.sum(run => if run.core == core { run.granted(resource) * run.price(resource) } else { 0 })
}

pub spec fn has_surplus(runs: [Run]) -> Bool {
  any run in runs { run.surplus > 0 }
}

pub spec fn forgone_on(core: Int, runs: [Run]) -> Int {
  runs.sum(run => if run.hot_core == core { run.forgone } else { 0 })
}

// `after` is `before` with the same grant or a larger one, up to what it wants.
pub spec fn is_topped_up(after: Run, before: Run, resource: Resource) -> Bool {
  match resource {
    :time => after == Run { ..before, slot: after.slot }
      and before.slot <= after.slot <= max(before.slot, before.asked)
    :heat => after == Run { ..before, work: after.work }
      and before.work <= after.work <= max(before.work, before.slot)
  }
}

// What the runs gained is exactly what the supply lost.
pub spec fn is_paid_for(
  runs: [Run],
  supply: Supply,
  earlier_runs: [Run],
  earlier_supply: Supply,
  resource: Resource,
) -> Bool {
  runs.size == earlier_runs.size
    and (every at in 0..runs.size { is_topped_up(runs[at], earlier_runs[at], resource) })
    and spent(runs, resource) + supply.total == spent(earlier_runs, resource) + earlier_supply.total
    and supply.total - supply.cores.sum() == earlier_supply.total - earlier_supply.cores.sum()
    and every core in 0..max_cores {
      spent_on(core, runs, resource) + supply.cores[core]
        == spent_on(core, earlier_runs, resource) + earlier_supply.cores[core]
    }
}

// There's enough for every run to have `amount` of the total, and for each on `core` to have it of
// that core's supply. And it would pay for a tick of any of them.
pub spec fn is_equal_share(
  amount: Int,
  core: Core,
  runs: [Run],
  resource: Resource,
  supply: Supply,
) -> Bool {
  amount * runs.size <= supply.total
    and amount * runs.count(run => run.core == core) <= supply.cores[core]
    and every run in runs { run.price(resource) <= amount }
}

// The run has all that it wants, or else every tick that an equal share of `supply` pays for.
pub spec fn has_equal_share(run: Run, runs: [Run], resource: Resource, supply: Supply) -> Bool {
  every amount: Size {
    if is_equal_share(amount, run.core, runs, resource, supply) { has_had(amount, run, resource) }
  }
}

spec fn has_had(amount: Int, run: Run, resource: Resource) -> Bool {
  run.granted(resource) >= run.wanted(resource)
    or run.received(resource) + run.price(resource) > amount
}

// Whether a run wants another tick, and there's enough left for it.
fn is_hungry(run: Run, resource: Resource, supply: Supply) -> Bool {
  run.granted(resource) < run.wanted(resource)
    and run.price(resource) <= min(supply.cores[run.core], supply.total)
}

// Offers the runs equal shares, and then equal shares of what they leave, until none can use more.
// So a modest task gets all that it wants before a greedy one gets more than it does.
//
// Ticks can't be split. The runs take turns from the `first`, which gets an odd one.
pub fn share(edit runs: [Run], resource: Resource, edit supply: Supply, first: Size) {
  proved require first < max(runs.size, 1)
  claim is_paid_for(runs, supply, old runs, old supply, resource)
  claim every run in runs {
    run.granted(resource) >= run.wanted(resource)
      or run.price(resource) > min(supply.cores[run.core], supply.total)
  }

  claim every run in runs { has_equal_share(run, old runs, resource, old supply) }

  while runs.any(run => is_hungry(run, resource, supply)) {
    decreases supply.total

    // The first round gives every run an equal share, and the others only add to it.
    invariant (runs == old runs and supply == old supply)
      or every run in runs { has_equal_share(run, old runs, resource, old supply) }

    spec earlier = runs
    offer_round(edit runs, resource, edit supply, first)
    prove every at, run in runs {
      run.core == earlier[at].core and every amount: Size {
        if has_had(amount, earlier[at], resource) { has_had(amount, run, resource) }
      }
    }
  }
}

// Brings each hungry run up to a level that both its core's supply and the total can pay for.
//
// Equal portions wouldn't do. A run whose core held it back in one round would never catch up.
fn offer_round(edit runs: [Run], resource: Resource, edit supply: Supply, first: Size) {
  proved require first < runs.size and any run in runs { is_hungry(run, resource, supply) }
  claim is_paid_for(runs, supply, old runs, old supply, resource)
  claim supply.total < old supply.total
  claim every run in runs { has_equal_share(run, old runs, resource, old supply) }

  offered = supply
  queues = line_up(runs, resource, offered)
  common_level = queues.total.level(offered.total)
  for turn in 0..runs.size {
    invariant supply.total <= offered.total
      and every core in 0..max_cores { supply.cores[core] <= offered.cores[core] }
    invariant every at, run in runs {
      has_had_turn(at, turn, first, runs.size) or run == (old runs)[at]
    }

    // The run that has had least is never above its level, so each round gets somewhere.
    invariant supply.total < offered.total
      or (supply == offered and runs == old runs and every at, run in runs {
        if has_had_turn(at, turn, first, runs.size) {
          not is_hungry(run, resource, supply) or run.received(resource) > queues.total.least
        }
      })

    // What's left still holds a portion for each run whose turn is to come.
    invariant holds_portions(supply, offered, old runs, first, turn, resource)
    invariant every at, run in runs {
      if has_had_turn(at, turn, first, runs.size) {
        has_equal_share(run, old runs, resource, offered)
      }
    }

    at = whose_turn(turn, first, runs.size)
    proof next_portion_is_there(supply, offered, old runs, first, turn, at, resource)
    spec before = supply
    if is_hungry(runs[at], resource, supply) {
      core = runs[at].core
      level = min(queues.cores[core].level(offered.cores[core]), common_level)
      portion = level - runs[at].received(resource)
      if portion >= 0 { grant(edit runs, at, resource, edit supply, portion) }
    }

    proof other_portions_remain(supply, before, offered, old runs, first, turn, at, resource)
  }
}

fn line_up(runs: [Run], resource: Resource, supply: Supply) -> Queues {
  claim are_lined_up(result, runs, resource, supply)

  var queues = Queues { cores: [Queue {}; max_cores], total: Queue {} }
  for run in runs {
    if is_hungry(run, resource, supply) {
      queues.cores[run.core].join(run.received(resource))
      queues.total.join(run.received(resource))
    }
  }

  queues
}

// Gives a hungry run the ticks that `portion` pays for, and at least one.
fn grant(edit runs: [Run], at: Size, resource: Resource, edit supply: Supply, portion: Int) {
  proved require at < runs.size and is_hungry(runs[at], resource, supply)
  claim is_paid_for(runs, supply, old runs, old supply, resource)
  claim supply.total < old supply.total
  claim every other, run in runs { other == at or run == (old runs)[other] }
  claim every core in 0..max_cores {
    core == runs[at].core or supply.cores[core] == (old supply).cores[core]
  }

  claim (old supply).cores[runs[at].core] - supply.cores[runs[at].core]
    == old supply.total - supply.total
  claim old supply.total - supply.total <= max(portion, runs[at].price(resource))
  claim if portion <= min((old supply).cores[runs[at].core], old supply.total) {
    has_had((old runs)[at].received(resource) + portion, runs[at], resource)
  }

  edit run = runs[at]
  price = run.price(resource)
  budget = min(max(portion, price), min(supply.cores[run.core], supply.total))
  ticks = min(budget / price, run.wanted(resource) - run.granted(resource))
  supply.cores[run.core] -= ticks * price
  supply.total -= ticks * price
  match resource {
    :time => run.slot += ticks
    :heat => run.work += ticks
  }
}
