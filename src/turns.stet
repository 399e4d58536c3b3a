// Runs take turns at whatever isn't enough for them all. A round has a turn for each run. It goes
// from the `first` run to the end, and then on from the start.
import random

// The run that has the first turn in an interval. In each cycle of `runs` intervals, every run is
// first once.
//
// Loads and cooling have rhythms too, and any regular order would keep in step with one of them. So
// each cycle starts at a scrambled place, which depends only on the cycle's number.
pub fn first_run(interval_number: Size, runs: Size) -> Size {
  claim result < max(runs, 1)

  if runs <= 1 { return 0 }
  var scrambler = random.new(interval_number / runs)
  (interval_number + Int(scrambler.next() >> 32)) % runs
}

// The run that has this turn, where turns count from 0.
pub fn whose_turn(turn: Size, first: Size, runs: Size) -> Int {
  proved require turn < runs and first < runs

  place = first + turn
  if place < runs { place } else { place - runs }
}

// The run `at` this position had one of the turns before this one.
pub spec fn has_had_turn(at: Int, turn: Int, first: Int, runs: Int) -> Bool {
  first <= at < first + turn or at + runs < first + turn
}
