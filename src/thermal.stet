// A fixed-point model of the heat in a phone. The cores and the case are bodies that hold heat, and
// links carry it between them and from the case to the air.
//
// The state is each body's heat, and not its temperature, so whatever one body gives, another gets.
// The units are chosen so that products need no rounding: µJ/K × mK = nJ, and µW × ms = nJ.

pub const max_cores = 16
pub const max_temperature = 473_150      // 200 °C
pub const max_capacity = 10_000_000_000  // 10 kJ/K, which is over two liters of water

// In millikelvin.
pub type Temperature = Int where 0 <= it <= max_temperature

// The heat that warms a body by one kelvin, in microjoules.
pub type Capacity = Int where 1 <= it <= max_capacity

// The heat that crosses a link in one interval for each kelvin of difference, in microjoules.
pub type Conductance = Int where 0 <= it <= max_capacity

// In nanojoules, counted from absolute zero.
pub type Heat = Int where 0 <= it <= max_capacity * max_temperature

pub data Body { capacity: Capacity, heat: Heat } where heat <= capacity * max_temperature

// `a` and `b` are positions in a phone's bodies.
pub data Link { a: Size, b: Size, conductance: Conductance }

pub data Phone {
  bodies: List<Body>,  // The cores, and then the case.
  links: List<Link>,
  air: Temperature,
  to_air: Conductance,
} where 2 <= bodies.size <= max_cores + 1

pub fn Body.at(temperature: Temperature, capacity: Capacity) -> Body {
  Body { capacity, heat: capacity * temperature }
}

// Rounded down.
pub fn Body.temperature(self) -> Int { @heat / @capacity }

fn Body.temperature_rounded_up(self) -> Int { (@heat + @capacity - 1) / @capacity }

// The heat that a body would have to lose to be no warmer than `level`.
pub fn Body.heat_above(self, level: Temperature) -> Heat { max(@heat - @capacity * level, 0) }

pub fn Phone.core_count(self) -> Size { @bodies.size - 1 }
pub fn Phone.case(self) -> Body { @bodies[@bodies.size - 1] }

// No link can carry so much in one interval that a body gets past where the other one began.
pub fn Phone.is_stable(self) -> Bool {
  @to_air <= @case().capacity and @links.all(link => {
    link.a < @bodies.size
      and link.b < @bodies.size
      and link.a != link.b
      and link.conductance <= @bodies[link.a].capacity
      and link.conductance <= @bodies[link.b].capacity
  })
}

// Only heat differs between the two.
pub spec fn Phone.is_built_like(self, other: Phone) -> Bool {
  self == Phone { ..other, bodies: @bodies }
    and @bodies.size == other.bodies.size
    and every i in 0..@bodies.size { @bodies[i].capacity == other.bodies[i].capacity }
}

pub spec fn Phone.in_air(self, air: Temperature) -> Phone { Phone { ..self, air } }

pub spec fn Phone.total_heat(self) -> Int { @bodies.sum(body => body.heat) }

pub spec fn Phone.total_above(self, level: Temperature) -> Int {
  @bodies.sum(body => body.heat_above(level))
}

spec fn Phone.is_as_warm_as(self, level: Temperature) -> Bool {
  every body in @bodies { body.heat >= body.capacity * level }
}

// Lets heat flow for one interval with every core idle, and returns how much went to the air.
//
// The links take turns, each seeing what the one before it left. So no body can be drained by
// several at once, and the model is stable however many links a body has.
pub fn Phone.drift(edit self) -> Int {
  proved require @is_stable()
  claim @is_built_like(old self)
  claim @total_heat() + result == (old self).total_heat()

  // Heat leaves only through the link to the air, and only if some part is warmer than the air. It
  // comes in only if some part is colder.
  claim if @to_air == 0 { result == 0 }
  claim if result > 0 { (old self).total_above(@air) > 0 }
  claim if result < 0 { not (old self).is_as_warm_as(@air) }

  // Heat only spreads out. It never gathers above any temperature that's as warm as the air.
  claim every level: Temperature {
    if level >= @air { @total_above(level) <= (old self).total_above(level) }
  }

  for link in @links {
    invariant @is_built_like(old self) and @total_heat() == (old self).total_heat()
    invariant every level: Temperature { @total_above(level) <= (old self).total_above(level) }
    invariant if (old self).is_as_warm_as(@air) { @is_as_warm_as(@air) }

    @bodies.edit_two(link.a, link.b, (a, b) => exchange(edit a, edit b, link.conductance))
  }

  // The air is as good as a body that's back at its own temperature before every interval.
  var air = Body.at(@air, @case().capacity)
  before = air.heat
  exchange(edit @bodies[@core_count()], edit air, @to_air)
  air.heat - before
}

fn exchange(edit a: Body, edit b: Body, conductance: Conductance) {
  proved require conductance <= a.capacity and conductance <= b.capacity
  claim a.capacity == old a.capacity and b.capacity == old b.capacity
  claim a.heat + b.heat == old a.heat + old b.heat
  claim every level: Temperature {
    a.heat_above(level) + b.heat_above(level)
      <= (old a).heat_above(level) + (old b).heat_above(level)
  }

  // Heat only goes from the warmer body to the colder.
  claim if a.heat < old a.heat {
    conductance > 0 and (old a).temperature() > (old b).temperature()
  }

  claim if b.heat < old b.heat {
    conductance > 0 and (old b).temperature() > (old a).temperature()
  }

  moved = flow(a, b, conductance) - flow(b, a, conductance)
  prove every level: Temperature { spreads(a, b, moved, level) } by {
    flow_spreads(a, b, conductance, level)
    flow_spreads(b, a, conductance, level)
  }

  prove spreads(a, b, moved, max_temperature)
  a.heat -= moved
  b.heat += moved
}

// The difference in temperature is rounded toward zero, so that rounding can't push heat uphill.
fn flow(from: Body, to: Body, conductance: Conductance) -> Int {
  conductance * max(from.temperature() - to.temperature_rounded_up(), 0)
}

// Moving this much from one body to the other doesn't add to their heat above `level`.
spec fn spreads(from: Body, to: Body, moved: Int, level: Temperature) -> Bool {
  max(from.heat - moved - from.capacity * level, 0) + max(to.heat + moved - to.capacity * level, 0)
    <= from.heat_above(level) + to.heat_above(level)
}

proof fn flow_spreads(from: Body, to: Body, conductance: Conductance, level: Temperature) {
  require conductance <= from.capacity and conductance <= to.capacity
  claim spreads(from, to, flow(from, to, conductance), level)

  high = from.temperature()
  low = to.temperature_rounded_up()
  if high > low {
    if level <= low {
      // The giver stays above the level, so it loses as much above it as the taker gains.
      prove conductance * (high - low) <= from.capacity * (high - level)
    } else if level >= high {
      // The taker stays below the level.
      prove conductance * (high - low) <= to.capacity * (level - low)
    } else {
      // No more moves than the giver has above the level,
      prove conductance * (high - level) <= from.capacity * (high - level)

      // plus what the taker lacks below it.
      prove conductance * (level - low) <= to.capacity * (level - low)
    }
  }
}
