test "the harmonics add up to each bolt's tension, and to the mean of two between them" {
  tensions = [100.0, 130.0, 90.0, 105.0, 120.0]
  pull = harmonics(tensions, 2000)
  for bolt, tension in tensions {
    at_bolt = math.sum_of(turned(pull, tau * F64(bolt) / 5.0), part => part.cosine)
    halfway = math.sum_of(turned(pull, tau * (F64(bolt) + 0.5) / 5.0), part => part.cosine)
    expect (at_bolt - tension).abs() < 0.02
    expect (halfway - (tension + tensions[(bolt + 1) % 5]) / 2.0).abs() < 0.02
  }
}

test "each harmonic's stress matches the pull at the rim" {
  order = each(0..30)
  expect profile(order, 1.0).radial == 1.0
  expect order == 1 or profile(order, 1.0).shear == 0.0
}

test "each harmonic's stress leaves every part of the head in balance" {
  (order, radius, step) = (each(0..12), each(0.2, 0.6, 0.95), 1.0e-6)
  here = profile(order, radius)
  (inside, outside) = (profile(order, radius - step), profile(order, radius + step))
  outward = (outside.radial - inside.radial) / (2.0 * step)
    + (F64(order) * here.shear + here.radial - here.hoop) / radius
  around = (outside.shear - inside.shear) / (2.0 * step)
    + (2.0 * here.shear - F64(order) * here.hoop) / radius
  expect outward.abs() < 1.0e-6 and around.abs() < 1.0e-6
}

test "a head is taut unless it's very uneven" {
  expect is_taut(harmonics([100.0, 100.0, 100.0, 100.0], 24))
  expect is_taut(harmonics([120.0, 80.0, 110.0, 90.0, 100.0, 85.0], 24))
  expect not is_taut(harmonics([200.0, 200.0, 200.0, 10.0, 10.0, 10.0], 24))
}
