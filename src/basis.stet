// The modes of an even head, as a basis for those of an uneven one (Galerkin's method).
//
// A shape is J_m(zero * radius) times cos(m * angle) or sin(m * angle), scaled to have unit mass on
// a head of unit radius and density. The stiffness between two shapes is the integral over the head
// of one's gradient, the stress and the other's gradient. Around the head, only two harmonics of
// the stress survive that integral: those whose orders are the difference and the sum of the
// shapes'. What's left is an integral along the radius, which is the same for every drum.
import math { pi }
import ./bessel
import ./stress { Harmonic }

// The basis has every mode whose Bessel zero is below this, which is 6.6 times the lowest pitch.
const zero_limit = 16

const radial_intervals = 256

// A mode of an even head has this many nodal diameters and nodal circles, counting the rim.
pub data Shape { diameters: Size, circles: Size, is_sine: Bool, zero: F64 }

// The shapes, in rising order of their diameters.
pub const shapes: List<Shape> = list_shapes()

// The highest harmonic of the stress that acts on any two shapes.
pub const max_order: Size = 2 * shapes[shapes.size - 1].diameters

// The radial integrals of two shapes, for each of the two harmonics that act on them.
data Overlap { by_difference: F64, by_sum: F64 }

// Row a has an entry for each shape up to a.
const overlaps: List<List<Overlap>> = list_overlaps()

fn list_shapes() -> List<Shape> {
  var found = List<Shape>()
  for diameters in 0..zero_limit {
    for i, zero in bessel.zeros(diameters, zero_limit) {
      shape = Shape { diameters, circles: i + 1, is_sine: false, zero }
      found.push(shape)
      if diameters > 0 { found.push(Shape { ..shape, is_sine: true }) }
    }
  }

  found
}

// The sizes of a shape's gradient at one radius.
data Gradient { outward: F64, around: F64 }

fn sample_radius(index: Int) -> F64 { F64(index + 1) / F64(radial_intervals) }

// Simpson's rule for an integral of f(radius) * radius. The center adds nothing, so it's left out.
fn sample_weight(index: Int) -> F64 {
  simpson = if index == radial_intervals - 1 { 1.0 } else if index % 2 == 0 { 4.0 } else { 2.0 }
  simpson * sample_radius(index) / F64(3 * radial_intervals)
}

fn Shape.gradients(self) -> List<Gradient> {
  mass = full_turn(@diameters) * bessel.slope(@diameters, @zero).powi(2) / 2.0
  List.filled_by(radial_intervals, index => {
    x = @zero * sample_radius(index)
    Gradient {
      outward: @zero * bessel.slope(@diameters, x) / mass.sqrt(),
      around: F64(@diameters) * bessel.value(@diameters, x) / sample_radius(index) / mass.sqrt(),
    }
  })
}

// The integral of cos(order * angle) squared, around the head.
fn full_turn(order: Int) -> F64 {
  if order == 0 { 2.0 * pi } else { pi }
}

fn list_overlaps() -> List<List<Overlap>> {
  gradients = shapes.map(shape => shape.gradients())
  List.filled_by(shapes.size, a => {
    List.filled_by(a + 1, b => overlap(shapes[a], gradients[a], shapes[b], gradients[b]))
  })
}

fn overlap(a: Shape, a_gradients: [Gradient], b: Shape, b_gradients: [Gradient]) -> Overlap {
  (difference, sum) = (a.diameters - b.diameters, a.diameters + b.diameters)
  var by_difference = 0.0, by_sum = 0.0
  for index, u in a_gradients {
    v = b_gradients[index]
    low = stress.profile(difference, sample_radius(index))
    by_difference += sample_weight(index) * (
      low.radial * u.outward * v.outward + low.hoop * u.around * v.around
        + low.shear * (u.outward * v.around - u.around * v.outward)
    )

    high = stress.profile(sum, sample_radius(index))
    by_sum += sample_weight(index) * (
      high.radial * u.outward * v.outward - high.hoop * u.around * v.around
        - high.shear * (u.outward * v.around + u.around * v.outward)
    )
  }

  Overlap {
    by_difference: by_difference * full_turn(difference) / 2.0,
    by_sum: by_sum * full_turn(sum) / 2.0,
  }
}

// Returns the stiffness between the shapes at two positions in `shapes`.
pub fn stiffness(pull: [Harmonic], first: Int, second: Int) -> F64 {
  require pull.size > max_order

  (later, earlier) = (max(first, second), min(first, second))
  (a, b) = (shapes[later], shapes[earlier])
  (low, high) = (pull[a.diameters - b.diameters], pull[a.diameters + b.diameters])
  (at_difference, at_sum) = match (a.is_sine, b.is_sine) {
    (false, false) => (low.cosine, high.cosine)
    (true, true) => (low.cosine, -high.cosine)
    (true, false) => (low.sine, high.sine)
    (false, true) => (-low.sine, high.sine)
  }

  at_difference * overlaps[later][earlier].by_difference + at_sum * overlaps[later][earlier].by_sum
}
