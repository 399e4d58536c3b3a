// Shares heat among runs that are given as (core, power, slot), and returns their work.
fn work_for(
  wants: [(Core, Power, Ticks)],
  each_core: Size,
  total: Size,
  first: Size = 0,
) -> List<Int> {
  var runs = wants.map(((core, power, slot)) => Run { task: 0, power, asked: slot, core, slot })
  var supply = Supply { cores: [each_core; max_cores], total }
  share(edit runs, :heat, edit supply, first)
  runs.map(run => Int(run.work))
}

test "everyone gets what they want if there's enough" {
  expect work_for([(0, 3, 70), (1, 2, 100)], 210, 410) == [70, 100]
  expect work_for([], 0, 0) == []
}

test "a short allowance is split into equal heat, and not equal time" {
  expect work_for([(0, 3, 100), (1, 1, 100)], 1000, 120) == [20, 60]
}

test "what a modest task leaves goes to the others" {
  expect work_for([(0, 1, 100), (1, 1, 10), (2, 1, 100)], 1000, 110) == [50, 10, 50]
}

test "what a hot core can't take goes to the others" {
  expect work_for([(0, 1, 100), (0, 1, 100), (1, 1, 100)], 60, 120) == [30, 30, 60]
}

test "tasks take turns at an odd tick" {
  wants: List<(Core, Power, Ticks)> = [(0, 5, 9), (0, 5, 9), (0, 5, 9)]
  expect work_for(wants, 100, 9, first: 0) == [1, 0, 0]
  expect work_for(wants, 100, 9, first: 1) == [0, 1, 0]
  expect work_for(wants, 100, 25, first: 2) == [2, 1, 2]
}

test "time is shared as if it were dealt out a tick at a time" (asks: List<u8>, interval: u8) {
  var dealt = List.filled(asks.size, 0), left = Int(interval)
  for round in 0..256 {
    for at, asked in asks {
      if round < asked and left > 0 {
        dealt[at] += 1
        left -= 1
      }
    }
  }

  var runs = asks.map(asked => Run { task: 0, power: 7, asked })
  var supply = Supply { cores: [interval; max_cores], total: interval }
  share(edit runs, :time, edit supply, 0)
  expect runs.map(run => Int(run.slot)) == dealt
  expect supply.cores[0] == left
}

test "a task that's held back beside a modest one catches up with the others" {
  // Core 0 has headroom for 500, and its modest task only takes 1 of the 250 that it's first
  // offered.
  expect work_for([(0, 1, 1), (0, 1, 900), (1, 1, 900)], 500, 991) == [1, 495, 495]
}

type FewCores = Int where 0 <= it <= 2
type SmallPower = Int where 1 <= it <= 20
data Want { core: FewCores, power: SmallPower, slot: u8 }

// Gives one tick at a time to whichever run has had the least heat, for as long as any fits.
fn dealt_out(wants: [Want], headrooms: [u16], allowance: u16, offset: Int) -> List<Int> {
  var work = List.filled(wants.size, 0)
  var left = headrooms.map(headroom => Int(headroom))
  var total = Int(allowance)
  loop {
    next = List
        .filled_by(wants.size, place => (offset + place) % wants.size)
        .filter(
          at => work[at] < wants[at].slot and wants[at].power <= min(left[wants[at].core], total)
        )
        .min_by(at => work[at] * wants[at].power)
      else return work
    work[next] += 1
    left[wants[next].core] -= wants[next].power
    total -= wants[next].power
  }
}

fn shared_out(
  wants: [Want],
  headrooms: [u16],
  allowance: u16,
  offset: Size,
) -> (List<Run>, Supply) {
  var runs = wants.map(want => Run {
    task: 0,
    power: want.power,
    asked: want.slot,
    core: want.core,
    slot: want.slot,
  })

  var supply = Supply { cores: [0; max_cores], total: allowance }
  for core, headroom in headrooms { supply.cores[core] = headroom }
  share(edit runs, :heat, edit supply, offset % max(runs.size, 1))
  (runs, supply)
}

type Wants = List<Want> where it.size <= 12

// A part of what these tasks want, so that the limits usually matter.
fn part_of(wants: [Want], part: u8) -> u16 {
  u16(wants.sum(want => want.power * want.slot) * part / 255)
}

fn headrooms_for(wants: [Want], parts: [u8; 3]) -> List<u16> {
  [0, 1, 2].map(core => part_of(wants.filter(want => want.core == core), parts[core]))
}

test "tasks of one power are within a tick of what dealing out the heat would give them" (
  drawn: Wants,
  power: SmallPower,
  parts: [u8; 3],
  offset: u8,
) {
  wants = drawn.map(want => Want { ..want, power })
  headrooms = headrooms_for(wants, parts)
  for part in 0..=255 by 51 {
    allowance = part_of(wants, u8(part))
    (runs, _) = shared_out(wants, headrooms, allowance, offset)
    for at, work in dealt_out(wants, headrooms, allowance, offset) {
      expect (runs[at].work - work).abs() <= 1
    }
  }
}

test "no task gets much more heat than a throttled one that could have used it" (
  wants: Wants,
  parts: [u8; 3],
  offset: u8,
) {
  // Ticks can't be split, so the dearest sets how even the shares can be.
  rounding = 3 * (wants.map(want => want.power).max() else 0)
  for part in 0..=255 by 15 {
    (runs, left) = shared_out(wants, headrooms_for(wants, parts), part_of(wants, u8(part)), offset)
    for short in runs.filter(run => run.work < run.slot) {
      for other in runs {
        if other.core == short.core or left.cores[short.core] >= short.power {
          expect other.work * other.power <= short.work * short.power + rounding
        }
      }
    }
  }
}
