// A second, slow solver to compare with. It shares only the eigenvalue routine with the real one.
// It uses polynomials in x and y in place of Bessel functions, gets the stress from complex
// potentials, and integrates everything point by point.
import math { pi, tau }
import ./eigen

const max_degree = 12
const max_harmonic = 30
const rings = 60
const spokes = 64

// A point of the unit disc, with the area that it stands for and the stress there.
data Point { x: F64, y: F64, area: F64, xx: F64, yy: F64, xy: F64 }

// A function's height and slopes at each point.
data Surface { height: List<F64>, along_x: List<F64>, along_y: List<F64> }

// Returns a head's frequencies in Hz, in rising order.
pub fn frequencies(meters_across: F64, kilograms_per_square_meter: F64, bolts: [Int]) -> List<F64> {
  points = grid(bolts)
  surfaces = orthonormal_polynomials(points)
  matrix = surfaces.map(u => surfaces.map(v => strain_energy(points, u, v)))
  eigen.decompose(matrix).map(pair => {
    (pair.value / kilograms_per_square_meter).sqrt() / (meters_across / 2.0) / tau
  })
}

// Returns the amplitude and the phase of one harmonic of the pull, by sampling the rim.
fn rim_wave(bolts: [Int], order: Int) -> (F64, F64) {
  per_gap = 500
  samples = per_gap * bolts.size
  var cosine = 0.0, sine = 0.0
  for i in 0..samples {
    (bolt, part) = (i / per_gap, F64(i % per_gap) / F64(per_gap))
    pull = F64(bolts[bolt]) * (1.0 - part) + F64(bolts[(bolt + 1) % bolts.size]) * part
    cosine += pull * (tau * F64(order * i) / F64(samples)).cos()
    sine += pull * (tau * F64(order * i) / F64(samples)).sin()
  }

  (cosine.hypot(sine) * (if order == 0 { 1.0 } else { 2.0 }) / F64(samples), sine.atan2(cosine))
}

fn grid(bolts: [Int]) -> List<Point> {
  waves = List.filled_by(max_harmonic + 1, order => rim_wave(bolts, order))
  var points = List<Point>()
  for ring in 1..=rings {
    r = F64(ring) / F64(rings)
    simpson = if ring == rings { 1.0 } else if ring % 2 == 1 { 4.0 } else { 2.0 }
    area = simpson * r / F64(3 * rings) * 2.0 * pi / F64(spokes)
    for spoke in 0..spokes {
      points.push(point_at(waves, r, tau * F64(spoke) / F64(spokes), area))
    }
  }

  points
}

// Kolosov's formulas, with the potentials c z^k / 2 and -k c z^(k-2) / 2, or for k = 1, c z and 0.
fn point_at(waves: [(F64, F64)], r: F64, angle: F64, area: F64) -> Point {
  var mean = 0.0, real = 0.0, imaginary = 0.0
  for k, (amplitude, phase) in waves {
    first = if k == 1 { amplitude } else { amplitude / 2.0 }
    second = if k < 2 { 0.0 } else { -F64(k) * amplitude / 2.0 * r.powi(k - 2) }
    mean += 2.0 * first * r.powi(k) * (F64(k) * angle - phase).cos()
    deviation = F64(k) * first * r.powi(k) + second
    real += deviation * (F64(k - 2) * angle - phase).cos()
    imaginary += deviation * (F64(k - 2) * angle - phase).sin()
  }

  (x, y) = (r * angle.cos(), r * angle.sin())
  Point { x, y, area, xx: mean - real, yy: mean + real, xy: imaginary }
}

// The stress at a point: its mean over all directions, and the two parts of what's left, taken
// from the direction of the radius.
data Stress { mean: F64, along: F64, across: F64 }

// The stress for 1 N/m at the first bolt and none at the others, on each spoke of a grid.
pub type Gauge { spokes: List<List<Stress>> }

// This takes far more harmonics than the tones need, and its grid has a spoke through every bolt.
pub fn Gauge.new(bolt_count: Size) -> Gauge {
  alone = List.filled_by(bolt_count, bolt => if bolt == 0 { 1 } else { 0 })
  waves = List.filled_by(201, order => rim_wave(alone, order))
  count = Int(96).round_up(bolt_count)
  Gauge {
    spokes: List.filled_by(count, spoke => {
      angle = tau * F64(spoke) / F64(count)
      (cos, sin) = ((2.0 * angle).cos(), (2.0 * angle).sin())
      List.filled_by(17, ring => {
        p = point_at(waves, (F64(ring) / 16.0).sqrt(), angle, 0.0)
        half = (p.yy - p.xx) / 2.0
        Stress {
          mean: (p.xx + p.yy) / 2.0,
          along: half * cos - p.xy * sin,
          across: half * sin + p.xy * cos,
        }
      })
    }),
  }
}

// Returns the largest principal stress at any point of the grid, by adding up each bolt's share.
pub fn Gauge.peak(self, bolts: [Int]) -> F64 {
  // An even pull is the same stress everywhere.
  even = F64(bolts.sum()) / F64(bolts.size)
  var peak = 0.0
  for spoke in 0..@spokes.size {
    var sums = List.filled(@spokes[0].size, Stress { mean: even, along: 0.0, across: 0.0 })
    for bolt, tension in bolts {
      from_bolt = (spoke - bolt * @spokes.size / bolts.size).floor_mod(@spokes.size)
      extra = F64(tension) - even
      for ring, share in @spokes[from_bolt] {
        sums[ring].mean += extra * share.mean
        sums[ring].along += extra * share.along
        sums[ring].across += extra * share.across
      }
    }

    for sum in sums { peak = max(peak, sum.mean + sum.along.hypot(sum.across)) }
  }

  peak
}

// The polynomial (1 - x^2 - y^2) x^i y^j, which is 0 on the rim.
fn polynomial(points: [Point], i: Int, j: Int) -> Surface {
  Surface {
    height: points.map(p => (1.0 - p.x * p.x - p.y * p.y) * p.x.powi(i) * p.y.powi(j)),
    along_x: points.map(p => slope(p.x, p.y, i, j)),
    along_y: points.map(p => slope(p.y, p.x, j, i)),
  }
}

fn slope(x: F64, y: F64, i: Int, j: Int) -> F64 {
  of_power = if i == 0 { 0.0 } else { F64(i) * x.powi(i - 1) }
  ((1.0 - x * x - y * y) * of_power - 2.0 * x.powi(i + 1)) * y.powi(j)
}

fn orthonormal_polynomials(points: [Point]) -> List<Surface> {
  var done = List<Surface>()
  for degree in 0..=max_degree {
    for i in 0..=degree {
      var next = polynomial(points, i, degree - i)
      for earlier in done { next.add(-shared_mass(points, next, earlier), earlier) }
      next.add(1.0 / shared_mass(points, next, next).sqrt() - 1.0, next)
      done.push(next)
    }
  }

  done
}

fn Surface.add(edit self, factor: F64, other: Surface) {
  for i in 0..@height.size {
    @height[i] += factor * other.height[i]
    @along_x[i] += factor * other.along_x[i]
    @along_y[i] += factor * other.along_y[i]
  }
}

fn shared_mass(points: [Point], u: Surface, v: Surface) -> F64 {
  var total = 0.0
  for i, point in points { total += point.area * u.height[i] * v.height[i] }
  total
}

fn strain_energy(points: [Point], u: Surface, v: Surface) -> F64 {
  var total = 0.0
  for i, p in points {
    mixed = u.along_x[i] * v.along_y[i] + u.along_y[i] * v.along_x[i]
    straight = p.xx * (u.along_x[i] * v.along_x[i]) + p.yy * (u.along_y[i] * v.along_y[i])
    total += p.area * (straight + p.xy * mixed)
  }

  total
}
