import ./helpers { celsius, small_phone }

test "one interval, worked by hand" {
  // The core gives the case 4 J, which is then 10.4 K above the air, and gives that 1.04 J.
  var phone = small_phone(70, 30)
  expect phone.drift() == 1_040_000_000
  expect phone.bodies[0].temperature() == celsius(66)
  expect phone.case().temperature() == celsius(30) + 296
}

test "an idle phone settles at the air's temperature, from above or below" {
  var phone = small_phone(each(-10, 20, 90), each(-10, 20, 60))
  for _ in 0..5000 { _ = phone.drift() }
  for body in phone.bodies { expect (body.temperature() - celsius(20)).abs() <= 2 }
}

test "a steady load settles where the conductances say" {
  // 0.5 J an interval needs 5 K across each link. The case is read after it has cooled by 0.05 K.
  var phone = small_phone(20, 20)
  for _ in 0..5000 {
    _ = phone.drift()
    phone.bodies[0].heat += 500_000_000
  }

  expect (phone.case().temperature() - (celsius(25) - 50)).abs() <= 2
  expect (phone.bodies[0].temperature() - (celsius(30) - 50)).abs() <= 3
}

test "the largest bodies can swap the widest temperatures" {
  var hot = Body.at(max_temperature, max_capacity), cold = Body.at(0, max_capacity)
  exchange(edit cold, edit hot, max_capacity)
  expect hot.temperature() == 0 and cold.temperature() == max_temperature
}
