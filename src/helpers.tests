// What the tests of several modules share.
import ./budget { Limits }
import ./scenario { Scenario }
import ./simulation { Simulation }
import ./thermal { Body, Link, Phone, Temperature }

pub const watt = 1_000_000
pub const joule = 1_000_000_000
const joule_per_kelvin = 1_000_000

pub const usual = Limits { chip: celsius(80), case: celsius(40) }

pub fn celsius(degrees: Int) -> Temperature { 273_150 + 1000 * degrees }

// A 1 J/K core on a 10 J/K case, in air at 20 °C. Each link carries 0.1 J/K in an interval.
pub fn small_phone(core: Int, case: Int) -> Phone {
  Phone {
    bodies: [
      Body.at(celsius(core), joule_per_kelvin),
      Body.at(celsius(case), 10 * joule_per_kelvin),
    ],
    links: [Link { a: 0, b: 1, conductance: joule_per_kelvin / 10 }],
    air: celsius(20),
    to_air: joule_per_kelvin / 10,
  }
}

pub fn run_all(scenario: Scenario) -> Simulation {
  var simulation = Simulation(scenario)
  while simulation.ledger.elapsed < scenario.duration { simulation.step() }
  simulation
}
