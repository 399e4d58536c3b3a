import ./helpers { celsius, small_phone }

test "one interval, worked by hand" {
  // The core gives the case 4 J, which is then 10.4 K above the air, and gives that 1.04 J.
  var phone = small_phone(70, 30)
  expect phone.drift() == 1_040_000_000
  expect phone.bodies[0].temperature() == celsius(66)
  expect phone.case().temperature() == celsius(30) + 296
}

test "an idle phone settles at the air's temperature, from above or below" {
  var phone = small_phone(each(-10, 20, 90), each(-10, 20, 60))
  for _ in 0..5000 { _ = phone.drift() }
  for body in phone.bodies { expect (body.temperature() - celsius(20)).abs() <= 2 }
}

test "a steady load settles where the conductances say" {
  // 0.5 J an interval needs 5 K across each link. The case is read after it has cooled by 0.05 K.
  var phone = small_phone(20, 20)
  for _ in 0..5000 {
    _ = phone.drift()
    phone.bodies[0].heat += 500_000_000
  }

  expect (phone.case().temperature() - (celsius(25) - 50)).abs() <= 2
  expect (phone.bodies[0].temperature() - (celsius(30) - 50)).abs() <= 3
}

test "the largest bodies can swap the widest temperatures" {
  var hot = Body.at(max_temperature, max_capacity), cold = Body.at(0, max_capacity)
  exchange(edit cold, edit hot, max_capacity)
  expect hot.temperature() == 0 and cold.temperature() == max_temperature
}

type Part = Int where 0 <= it <= 100

test "a link carries its conductance times the difference, less two millikelvin at most" (
  first: Body,
  second: Body,
  part: Part,
) {
  conductance = min(first.capacity, second.capacity) * part / 100
  var a = first, b = second
  exchange(edit a, edit b, conductance)

  // Both are multiplied by the two capacities, so that the difference is exact.
  scale = i128(first.capacity) * second.capacity
  difference = i128(first.heat) * second.capacity - i128(second.heat) * first.capacity
  if conductance == 0 {
    expect a == first
    return
  }

  moved = first.heat - a.heat
  counted = i128(moved / conductance) * scale
  expect moved % conductance == 0
  expect max(difference - 2 * scale, 0) <= counted <= difference
    or difference <= counted <= min(difference + 2 * scale, 0)
}

test "each link joins its own two bodies, and only the case meets the air" {
  // The first link takes 2 J from core 2 to core 0. The second then sees core 0 at 22 °C.
  var phone = Phone {
    bodies: [
      Body.at(celsius(20), 1_000_000),
      Body.at(celsius(90), 1_000_000),
      Body.at(celsius(40), 2_000_000),
      Body.at(celsius(12), 4_000_000),
    ],
    links: [Link { a: 0, b: 2, conductance: 100_000 }, Link { a: 3, b: 0, conductance: 400_000 }],
    air: celsius(23),
    to_air: 800_000,
  }

  expect phone.drift() == -8_000_000_000
  expect phone.bodies.map(body => body.temperature())
    == [18, 90, 39, 15].map(degrees => Int(celsius(degrees)))
}
