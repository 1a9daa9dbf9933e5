// The stress in a head whose rim is pulled unevenly.
//
// The pull on the rim varies linearly from each bolt to the next. It's split into harmonics around
// the rim, and each harmonic has an exact solution in plane elasticity (Michell's), which doesn't
// depend on the material. Radii are fractions of the head's radius, and the first bolt is at
// angle 0.
import math { pi, tau }

// One harmonic of the rim's pull: cosine * cos(order * angle) + sine * sin(order * angle).
pub data Harmonic { cosine: F64, sine: F64 }

// Returns the same harmonic measured from another angle, given the cosine and sine of order *
// angle.
fn Harmonic.turned(self, cos: F64, sin: F64) -> Harmonic {
  Harmonic { cosine: @cosine * cos + @sine * sin, sine: @sine * cos - @cosine * sin }
}

// The stress at one radius, for a pull of cos(order * angle). The radial and hoop stresses vary
// around the head as that cosine does, and the shear as the sine.
pub data Profile { radial: F64, hoop: F64, shear: F64 }

// Returns the harmonics of the rim's pull from order 0, which is the mean, to `max_order`.
pub fn harmonics(tensions: [F64], max_order: Size) -> List<Harmonic> {
  require tensions.size > 0

  count = F64(tensions.size)
  List.filled_by(max_order + 1, order => {
    var cosine = 0.0, sine = 0.0
    for bolt, tension in tensions {
      angle = tau * F64(order * bolt % tensions.size) / count
      cosine += tension * angle.cos()
      sine += tension * angle.sin()
    }

    // Each bolt's share of the rim is a triangle, whose spectrum is a squared sinc.
    x = pi * F64(order) / count
    scale = if order == 0 { 1.0 } else { 2.0 * (x.sin() / x).powi(2) }
    Harmonic { cosine: cosine * scale / count, sine: sine * scale / count }
  })
}

pub fn profile(order: Size, radius: F64) -> Profile {
  if order == 0 { return Profile { radial: 1.0, hoop: 1.0, shear: 0.0 } }

  // This harmonic alone would drag the head sideways, so shear at the rim has to hold it.
  if order == 1 {
    return Profile { radial: radius, hoop: 3.0 * radius, shear: radius }
  }

  half = F64(order) / 2.0
  (inner, outer) = (radius.powi(order - 2), radius.powi(order))
  Profile {
    radial: half * inner - (half - 1.0) * outer,
    hoop: (half + 1.0) * outer - half * inner,
    shear: half * (outer - inner),
  }
}

// The stress at one point: along the radius, around the head, and the shear between those.
pub type Stress { radial: F64 = 0.0, hoop: F64 = 0.0, shear: F64 = 0.0 }

// Adds the stress that one harmonic of the pull makes at angle 0, where it has this profile.
fn Stress.add(edit self, harmonic: Harmonic, per_unit: Profile) {
  @radial += harmonic.cosine * per_unit.radial
  @hoop += harmonic.cosine * per_unit.hoop
  @shear -= harmonic.sine * per_unit.shear
}

// The principal stresses are the most and the least that the head is stretched, in any direction.
pub fn Stress.larger(self) -> F64 { @mean() + @deviation() }

fn Stress.smaller(self) -> F64 { @mean() - @deviation() }

fn Stress.mean(self) -> F64 { (@radial + @hoop) / 2.0 }

fn Stress.deviation(self) -> F64 { ((@radial - @hoop) / 2.0).hypot(@shear) }

// Returns the stress at any one point. Each harmonic's angle comes from the last one's, since a
// cosine is slow.
pub fn at_point(pull: [Harmonic], radius: F64, angle: F64) -> Stress {
  (step_cos, step_sin) = (angle.cos(), angle.sin())
  var total = Stress {}, cos = 1.0, sin = 0.0
  for order, harmonic in pull {
    total.add(harmonic.turned(cos, sin), profile(order, radius))
    (cos, sin) = (cos * step_cos - sin * step_sin, sin * step_cos + cos * step_sin)
  }

  total
}

const sampled_rings = 16
const sampled_spokes = 96

// Returns whether the head is stretched in every direction, at every point of a fine grid. Where it
// isn't, it wrinkles, and no longer vibrates as a membrane does.
pub fn is_taut(pull: [Harmonic]) -> Bool {
  profiles = List.filled_by(sampled_rings + 1, ring => {
    List.filled_by(pull.size, order => profile(order, F64(ring) / F64(sampled_rings)))
  })

  for spoke in 0..sampled_spokes {
    seen = turned(pull, tau * F64(spoke) / F64(sampled_spokes))
    if profiles.any(ring => on_ring(seen, ring).smaller() <= 0.0) { return false }
  }

  true
}

// Returns the same pull, with angles measured from `angle`.
fn turned(pull: [Harmonic], angle: F64) -> List<Harmonic> {
  List.filled_by(pull.size, order => {
    pull[order].turned((F64(order) * angle).cos(), (F64(order) * angle).sin())
  })
}

// Returns the stress at angle 0, on the ring that has these profiles. On a grid, this lets each
// ring's profiles and each spoke's pull be worked out only once.
fn on_ring(pull: [Harmonic], ring: [Profile]) -> Stress {
  var total = Stress {}
  for order, harmonic in pull { total.add(harmonic, ring[order]) }
  total
}
