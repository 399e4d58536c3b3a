import ./helpers { small_phone, usual }

test celsius {
  273_150 => "0.00"
  273_154 => "0.00"
  273_155 => "0.01"
  273_145 => "0.00"
  273_144 => "-0.01"
  173_150 => "-100.00"
}

test watts {
  14_997, 3                                        => "0.00"
  15_000, 3                                        => "0.01"
  1_600_000_000_000_000_000_000, 1_000_000_000_000 => "1600.00"
}

test verdict {
  500, 500, 500  => "met"
  500, 300, 400  => "met"
  500, none, 499 => "open"
  500, none, 500 => "missed"
  500, 501, 900  => "missed"
}

fn scenario_with(duration: Size, tasks: [Task]) -> Scenario {
  Scenario {
    phone: small_phone(30, 30),
    core_names: ["cpu"],
    limits: usual,
    interval: 100,
    duration,
    tasks,
  }
}

test "by default a row covers a 20th of the run, rounded up to whole intervals" {
  expect [0, 100, 2000, 2100, 60_000].map(duration => default_spacing(scenario_with(duration, [])))
    == [100, 100, 100, 200, 3000]
  expect default_spacing(Scenario { ..scenario_with(0, []), interval: 1, duration: 21 }) == 2
}

test "the allowance is ample only if it's more than all the tasks could draw together" {
  // A case of 10 J/K that's 1 K under its limit allows 100 W for 100 ms.
  for (power, shown) in [(49_999_999, "ample"), (50_000_000, "100.00")] {
    var scenario = scenario_with(100, [
      Task { name: "a", class: :foreground, power: 50_000_000, load: 1 },
      Task { name: "b", class: :background, power, start: 100 },
    ])
    scenario.phone = small_phone(20, 20)
    scenario.limits.case = helpers.celsius(21)
    var simulation = Simulation(scenario)
    before = reading(simulation)
    simulation.step()
    expect powers(simulation, before, reading(simulation), scenario.total_power())
      == ["0.50", "0.00", shown]
  }
}
