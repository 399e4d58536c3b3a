fn plain_task() -> Task { Task { name: "a", class: :background, power: 1 } }

test "a task asks for time from its start, up to but not including its end" {
  task = Task { ..plain_task(), start: 200, until: 400, load: 70 }
  expect [0, 100, 200, 300, 400].map(now => Int(task.asks(now, 100, 0))) == [0, 0, 70, 70, 0]
}

test "a task asks for no more than the work that it has left" {
  task = Task { ..plain_task(), work: 250 }
  expect [0, 200, 250].map(done => Int(task.asks(0, 100, done))) == [100, 50, 0]
}

test "a load adds up exactly, whatever the interval" (load: Percent, interval: Ticks, start: u16) {
  task = Task { ..plain_task(), load, start }
  var asked = 0
  for count in 1..=100 {
    asked += task.asks(start + (count - 1) * interval, interval, 0)
    expect asked == count * interval * load / 100
  }
}

test "a task is pressed once it has at most twice the time that it needs" {
  // At half load, 50 ticks of work need 100. The interval ends 200 before it's due.
  task = Task { ..plain_task(), load: 50, work: 80, due: 1000 }
  expect task.is_pressed(700, 100, 30) and task.is_pressed(5000, 100, 79)
  expect not task.is_pressed(699, 100, 30) and not task.is_pressed(700, 100, 31)
}

test "a task isn't pressed before its start, or once it has stopped or finished" {
  task = Task { ..plain_task(), start: 200, until: 400, work: 900, due: 300 }
  expect [100, 200, 300, 400].map(now => task.is_pressed(now, 100, 0)) == [false, true, true, false]
  expect not task.is_pressed(300, 100, 900)
}

test "the largest deadline and the most work don't overflow" {
  largest = Size(1 << 56)
  expect Task { ..plain_task(), work: largest, due: largest }.is_pressed(0, 100, 0)
  expect not Task { ..plain_task(), work: 1, due: largest }.is_pressed(0, 100, 0)
}
