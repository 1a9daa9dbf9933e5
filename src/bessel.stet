// Bessel functions of the first kind, which are the radial shapes of an even head's modes.
import math { pi }

// These give full precision while the order and the argument add up to less than 100.
const integral_points = 80

// Returns J_order(x), by the midpoint rule on Bessel's integral.
pub fn value(order: Int, x: F64) -> F64 {
  var total = 0.0
  for i in 0..integral_points {
    angle = pi * (F64(i) + 0.5) / F64(integral_points)
    total += (F64(order) * angle - x * angle.sin()).cos()
  }

  total / F64(integral_points)
}

pub fn slope(order: Int, x: F64) -> F64 { (value(order - 1, x) - value(order + 1, x)) / 2.0 }

// Returns the positive zeros of J_order that are below `end`, in rising order.
pub fn zeros(order: Size, end: Int) -> List<F64> {
  var found = List<F64>()

  // The first zero is above the order, and no two are within 3 of each other.
  for start in order..end {
    (low, high) = (F64(start), F64(start + 1))
    if value(order, low) * value(order, high) < 0.0 { found.push(zero_near(order, low + 0.5)) }
  }

  found
}

// Newton's method, which reaches full precision in four steps from half a unit away.
fn zero_near(order: Int, guess: F64) -> F64 {
  var x = guess
  for _ in 0..6 { x -= value(order, x) / slope(order, x) }
  x
}
