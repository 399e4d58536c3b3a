test "each tick goes to its own core and task" {
  var ledger = Ledger(2, 3), leftover = [Size(0); max_cores]
  leftover[0] = 60
  foreground = [Run { task: 2, power: 1, core: 1, asked: 70, slot: 70, work: 70 }]
  urgent = [Run { task: 0, power: 1, core: 1, asked: 100, slot: 30, work: 10 }]
  ordinary = [Run { task: 1, power: 1, core: 0, asked: 40, slot: 40, work: 0 }]

  for _ in 0..2 {
    ledger.record(100, Runs { foreground, urgent, ordinary }, leftover)
  }

  expect ledger.elapsed == 200
  expect ledger.cores == [
    CoreTicks { work: 0, forced_idle: 80, natural_idle: 120 },
    CoreTicks { work: 160, forced_idle: 40, natural_idle: 0 },
  ]

  expect ledger.tasks == [
    TaskTicks { work: 20, cooling: 40, waiting: 140 },
    TaskTicks { work: 0, cooling: 80, waiting: 0 },
    TaskTicks { work: 140, cooling: 0, waiting: 0 },
  ]
}
