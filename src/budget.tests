import ./helpers { celsius, joule, small_phone, usual }
import ./thermal { Body }

test "heat that's still in a core counts against the case" {
  expect allowance(small_phone(30, 30), usual) == 100 * joule
  expect allowance(small_phone(70, 30), usual) == 60 * joule
  expect allowance(small_phone(70, 37), usual) == 0
}

test "a case that's colder than the air is counted as if it had warmed up" {
  expect allowance(small_phone(0, 0), usual) == 200 * joule
}

test "there's no allowance in air that's over the case's limit" {
  expect allowance(Phone { ..small_phone(20, 20), air: celsius(41) }, usual) == 0
}

test "the allowance leaves room for warmer air that comes later" {
  // From 35 °C, the case can take 50 J, and the core has 35 J to give it.
  expect allowance(small_phone(70, 30), usual, celsius(35)) == 15 * joule
  expect allowance(small_phone(70, 30), usual, celsius(each(37, 40, 41))) == 0
  expect allowance(small_phone(70, 30), usual, celsius(each(-5, 20, 30))) == 60 * joule
}

test "later air never adds to the allowance, even if the core holds more than the case" {
  var phone = small_phone(20, 20)
  phone.bodies[0] = Body.at(celsius(21), 100_000_000)
  expect allowance(phone, usual) == 100 * joule
  expect allowance(phone, usual, celsius(21)) == 100 * joule
}

test "a core has headroom up to the chip's limit" {
  expect headroom(small_phone(70, 30), usual, 0) == 10 * joule
  expect headroom(small_phone(each(80, 81), 30), usual, 0) == 0
}

test "a limit may be reached, but not passed by a nanojoule" {
  var phone = small_phone(80, 40)
  expect is_within(phone, usual)
  phone.bodies[each(0, 1)].heat += 1
  expect not is_within(phone, usual) and allowance(phone, usual) == 0
}

test "spending the whole allowance at once never overheats the case, but gets near" {
  var phone = small_phone(50, 37), peak = 0
  phone.to_air = 0
  phone.bodies[0].heat += allowance(phone, usual)
  for _ in 0..1000 {
    _ = phone.drift()
    expect is_within(phone, usual)
    peak = max(peak, phone.case().temperature())
  }

  expect peak > usual.case - 300
}
