import ./helpers { small_phone, usual }
import ./scenario { Task }

fn scenario_with(duration: Size, tasks: [Task]) -> Scenario {
  Scenario {
    phone: small_phone(30, 30),
    core_names: ["cpu"],
    limits: usual,
    interval: 100,
    duration,
    tasks,
  }
}

test "by default a row covers a 20th of the run, rounded up to whole intervals" {
  expect [0, 100, 2000, 2100, 60_000].map(duration => default_spacing(scenario_with(duration, [])))
    == [100, 100, 100, 200, 3000]
  expect default_spacing(Scenario { ..scenario_with(0, []), interval: 1, duration: 21 }) == 2
}

test "the allowance is ample only if it's more than all the tasks could draw together" {
  // A case of 10 J/K that's 1 K under its limit allows 100 W for 100 ms.
  for (power, shown) in [(49_999_999, "ample"), (50_000_000, "100.00")] {
    var scenario = scenario_with(100, [
      Task { name: "a", class: :foreground, power: 50_000_000, load: 1 },
      Task { name: "b", class: :background, power, start: 100 },
    ])
    scenario.phone = small_phone(20, 20)
    scenario.limits.case = helpers.celsius(21)
    var simulation = Simulation(scenario)
    before = reading(simulation)
    simulation.step()
    row = Row { simulation, earlier: before, total_power: scenario.total_power() }
    expect [power_cell(row, :foreground), power_cell(row, :background), allowance_cell(row)]
      == ["0.50", "0.00", shown]
  }
}
