import random

test "the harmonics add up to each bolt's tension, and to the mean of two between them" {
  tensions = [100.0, 130.0, 90.0, 105.0, 120.0]
  pull = harmonics(tensions, 2000)
  for bolt, tension in tensions {
    at_bolt = math.sum_of(turned(pull, tau * F64(bolt) / 5.0), part => part.cosine)
    halfway = math.sum_of(turned(pull, tau * (F64(bolt) + 0.5) / 5.0), part => part.cosine)
    expect (at_bolt - tension).abs() < 0.02
    expect (halfway - (tension + tensions[(bolt + 1) % 5]) / 2.0).abs() < 0.02
  }
}

test "each harmonic's stress matches the pull at the rim" {
  order = each(0..30)
  expect profile(order, 1.0).radial == 1.0
  expect order == 1 or profile(order, 1.0).shear == 0.0
}

test "each harmonic's stress leaves every part of the head in balance" {
  (order, radius, step) = (each(0..12), each(0.2, 0.6, 0.95), 1.0e-6)
  here = profile(order, radius)
  (inside, outside) = (profile(order, radius - step), profile(order, radius + step))
  outward = (outside.radial - inside.radial) / (2.0 * step)
    + (F64(order) * here.shear + here.radial - here.hoop) / radius
  around = (outside.shear - inside.shear) / (2.0 * step)
    + (2.0 * here.shear - F64(order) * here.hoop) / radius
  expect outward.abs() < 1.0e-6 and around.abs() < 1.0e-6
}

test "a head is taut unless it's very uneven" {
  expect is_taut(harmonics([100.0, 100.0, 100.0, 100.0], 24))
  expect is_taut(harmonics([120.0, 80.0, 110.0, 90.0, 100.0, 85.0], 24))
  expect not is_taut(harmonics([200.0, 200.0, 200.0, 10.0, 10.0, 10.0], 24))
}

// Returns the least pull across a cut at any point of a grid, by trying many directions of cut.
fn weakest_cut(pull: [Harmonic]) -> F64 {
  var weakest = F64.infinity()
  for ring in 0..=20 {
    profiles = List.filled_by(pull.size, order => profile(order, F64(ring) / 20.0))
    for spoke in 0..140 {
      var radial = 0.0, hoop = 0.0, shear = 0.0
      for order, part in pull {
        angle = tau * F64(order * spoke) / 140.0
        along = part.cosine * angle.cos() + part.sine * angle.sin()
        radial += along * profiles[order].radial
        hoop += along * profiles[order].hoop
        shear += (part.cosine * angle.sin() - part.sine * angle.cos()) * profiles[order].shear
      }

      for cut in 0..36 {
        (cos, sin) = ((pi * F64(cut) / 36.0).cos(), (pi * F64(cut) / 36.0).sin())
        weakest = min(weakest, radial * cos * cos + hoop * sin * sin + 2.0 * shear * sin * cos)
      }
    }
  }

  weakest
}

test "a head goes slack just where its weakest cut has no pull left" {
  var rng = random.new(each(0..20))
  tensions = List.filled_by(rng.between(3, 8), _ => F64(rng.below(1000)))

  // The same tension on every bolt adds that much to every cut.
  just_slack = -weakest_cut(harmonics(tensions, 24))
  expect is_taut(harmonics(tensions.map(tension => tension + just_slack + 15.0), 24))
  expect not is_taut(harmonics(tensions.map(tension => tension + just_slack - 15.0), 24))
}

test "shear alone can make a point slack" {
  ring = [Profile { radial: 1.0, hoop: 1.0, shear: 1.0 }]
  expect on_ring([Harmonic { cosine: 100.0, sine: 130.0 }], ring).smaller() == -30.0
}
