// Phones for the tests to share.
import ./thermal { Body, Link, Phone, Temperature }

const joule_per_kelvin = 1_000_000

pub fn celsius(degrees: Int) -> Temperature { 273_150 + 1000 * degrees }

// A 1 J/K core on a 10 J/K case, in air at 20 °C. Each link carries 0.1 J/K in an interval.
pub fn small_phone(core: Int, case: Int) -> Phone {
  Phone {
    bodies: [
      Body.at(celsius(core), joule_per_kelvin),
      Body.at(celsius(case), 10 * joule_per_kelvin),
    ],
    links: [Link { a: 0, b: 1, conductance: joule_per_kelvin / 10 }],
    air: celsius(20),
    to_air: joule_per_kelvin / 10,
  }
}
