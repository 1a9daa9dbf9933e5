import random
import ./plain_membrane { Gauge }

test "an even head's stress is its tension" {
  expect (stress_of(List.filled(each(3, 8, 13), 4000)) - 4000.0).abs() < 1.0e-6
}

test "two heads that passes have left lopsided have their known stress, to the nearest hundred" {
  (tensions, expected) = each(
    ([33659, 37202, 38605, 38772, 38485, 38582, 38547, 38971, 38454, 37232, 33890, 25273], 46100.0),
    ([36603, 37412, 39404, 39278, 39333, 39206, 37585, 35873, 34432, 34115, 34757, 34630], 44800.0),
  )
  expect (stress_of(tensions) / 100.0).round() * 100.0 == expected
}

// One tight bolt, one loose one, a wave around the rim, or none of those, and some noise.
fn random_tensions(edit rng: random.Rng, count: Size) -> List<Int> {
  (shape, size, odd) = (rng.below(4), rng.below(8000), rng.below(count))
  (waves, noise) = (rng.between(1, 4), rng.below(2000))
  List.filled_by(count, bolt => {
    wave = (tau * F64(waves * bolt) / F64(count) + F64(odd)).cos()
    30_000 + rng.below(noise + 1) + match shape {
      0 if bolt == odd => size
      1 if bolt == odd => -size
      2 => (F64(size) * wave).to_int() else panic("a wave is small")
      else => 0
    }
  })
}

test "the peak is the second solver's, to 0.2%" {
  count = each(3, 4, 5, 6, 8, 10, 12)
  var rng = random.new(count)
  gauge = Gauge(count)
  for _ in 0..40 {
    tensions = random_tensions(edit rng, count)
    expect (stress_of(tensions) / gauge.peak(tensions) - 1.0).abs() < 0.002
  }
}

test "no point of a head is above its peak, and a head is within just the bounds above that" {
  var rng = random.new(each(0..100))
  tensions = random_tensions(edit rng, rng.between(3, 30))
  peak = stress_of(tensions)
  expect peak <= rough_ceiling(tensions)
  expect is_within(tensions, peak * 1.00001) and not is_within(tensions, peak * 0.999999)

  pull = stress.harmonics(tensions.map(tension => F64(tension)), basis.max_order)
  for _ in 0..2000 {
    point = Point { radius: rng.float().sqrt(), angle: tau * rng.float() }
    expect stress_at(pull, point) <= peak * 1.000001
  }
}
