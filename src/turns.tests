test "every task is served first once in each cycle" (cycle: u32, more: u8) {
  runs = 1 + Int(more)
  firsts = List.filled_by(runs, at => Int(first_run(cycle * runs + at, runs)))
  expect firsts.sorted() == List.filled_by(runs, at => at)
}

test "a round goes from the first run to the end, and then on from the start" {
  expect List.filled_by(5, turn => Int(whose_turn(turn, first: 3, runs: 5))) == [3, 4, 0, 1, 2]
}
