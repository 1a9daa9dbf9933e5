// The largest principal stress anywhere in a head, from the same pull that gives its tones.
import math { tau }
import ./basis
import ./head { mean_tension }
import ./stress { Harmonic }

// The search may fall short of the peak by this share of it.
const precision = 1.0e-6

// Returns the peak in N/m, for these tensions at the bolts.
pub fn stress_of(tensions: [Int]) -> F64 {
  var survey = Survey(tensions), highest = 0.0
  while survey.find_above(highest) is some(higher) { highest = higher }
  highest
}

// Returns whether the peak is at most `bound`. It's false if that's too close to tell.
pub fn is_within(tensions: [Int], bound: F64) -> Bool {
  if rough_ceiling(tensions) <= bound { return true }

  var survey = Survey(tensions)
  survey.find_above(bound / (1.0 + precision)) is none
}

// No harmonic stresses any point by more than this many times its amplitude.
fn gain(order: Size) -> F64 {
  if order == 1 { 3.0 } else { 1.0 }
}

const squared_gains = math.sum(List.filled_by(basis.max_order, i => gain(i + 1).powi(2)))

// Returns a stress that the peak can't be above. It's quick, and settles most steps.
fn rough_ceiling(tensions: [Int]) -> F64 {
  mean = mean_tension(tensions)
  variance = math.sum_of(tensions, tension => (F64(tension) - mean).powi(2)) / F64(tensions.size)

  // The amplitudes' squares add up to at most twice the variance (Parseval), and that limits the
  // sum of their stresses (Cauchy and Schwarz).
  F64(tensions.max() else panic("a head has bolts")) + (2.0 * variance * squared_gains).sqrt()
}

data Point { radius: F64, angle: F64 }

// The part of the head between two radii and two angles. `corners` has the stress at the inner
// radius, for the first angle and the last, and then at the outer.
data Patch { first: Point, last: Point, corners: [F64; 4] }

// A search of one head for high stresses. `patches` are the parts that it hasn't yet ruled out.
type Survey { pull: List<Harmonic>, at_bolts: F64, bounds: Bounds, patches: Deque<Patch> }

fn Survey.new(tensions: [Int]) -> Survey {
  pull = stress.harmonics(tensions.map(tension => F64(tension)), basis.max_order)
  at_bolts = peak_at_bolts(tensions, pull[1])
  (bounds, patches) = (Bounds(pull), Deque.of([whole_head(pull)]))
  Survey { pull, at_bolts, bounds, patches }
}

// Returns a stress in the head that's above `level`, or none if there isn't one, to `precision`.
// Each call goes on from the last, so its level must be at least what that one found.
//
// A grid would miss a peak between its points. So this keeps halving any patch in which the stress
// could bulge higher.
fn Survey.find_above(edit self, level: F64) -> F64? {
  if @at_bolts > level { return @at_bolts }
  if @bounds.ceiling <= level { return none }

  while @patches.pop_front() is some(patch) {
    at_corners = patch.corners.max() else panic("a patch has corners")
    (around, outward) = @bounds.bulges(patch)
    if at_corners + around + outward > max(level, at_corners) * (1.0 + precision) {
      halves = if around > outward { patch.sectors(@pull) } else { patch.bands(@pull) }
      for half in halves { @patches.push_back(half) }
    }

    if at_corners > level { return at_corners }
  }

  none
}

// These are the most that the stress can be, and its second derivatives by angle and by radius. The
// one by angle is for the rim, and shrinks at least as fast as the radius.
data Bounds { ceiling: F64, bend_around: F64, bend_outward: F64 }

fn Bounds.new(pull: [Harmonic]) -> Bounds {
  var ceiling = 0.0, bend_around = 0.0, bend_outward = 0.0
  for order, harmonic in pull {
    most = gain(order) * (harmonic.cosine.powi(2) + harmonic.sine.powi(2)).sqrt()
    ceiling += most
    bend_around += most * F64(order * order)
    bend_outward += most * F64(3 * order * (order - 1))
  }

  Bounds { ceiling, bend_around, bend_outward }
}

// Returns how far the stress in a patch can bulge above its corners, by angle and by radius.
fn Bounds.bulges(self, patch: Patch) -> (F64, F64) {
  span = patch.last.angle - patch.first.angle
  depth = patch.last.radius - patch.first.radius
  (@bend_around * patch.last.radius * span.powi(2) / 8.0, @bend_outward * depth.powi(2) / 8.0)
}

// The pull has a corner at each bolt, which the harmonics round off. But on the rim, the stress is
// just the pull there and what the first harmonic adds.
fn peak_at_bolts(tensions: [Int], first: Harmonic) -> F64 {
  var highest = 0.0
  for bolt, tension in tensions {
    angle = tau * F64(bolt) / F64(tensions.size)
    highest = max(highest, F64(tension) + first.cosine * angle.cos() + first.sine * angle.sin())
  }

  highest + first.cosine.hypot(first.sine)
}

fn whole_head(pull: [Harmonic]) -> Patch {
  (first, last) = (Point { radius: 0.0, angle: 0.0 }, Point { radius: 1.0, angle: tau })
  (center, rim) = (stress_at(pull, first), stress_at(pull, last))
  Patch { first, last, corners: [center, center, rim, rim] }
}

// Halves a patch along a spoke.
fn Patch.sectors(self, pull: [Harmonic]) -> [Patch; 2] {
  angle = (@first.angle + @last.angle) / 2.0
  (inner, outer) = (Point { ..@first, angle }, Point { ..@last, angle })
  (at_inner, at_outer) = (stress_at(pull, inner), stress_at(pull, outer))
  [
    Patch { first: @first, last: outer, corners: [@corners[0], at_inner, @corners[2], at_outer] },
    Patch { first: inner, last: @last, corners: [at_inner, @corners[1], at_outer, @corners[3]] },
  ]
}

// Halves a patch along a ring.
fn Patch.bands(self, pull: [Harmonic]) -> [Patch; 2] {
  radius = (@first.radius + @last.radius) / 2.0
  (start, end) = (Point { ..@first, radius }, Point { ..@last, radius })
  (at_start, at_end) = (stress_at(pull, start), stress_at(pull, end))
  [
    Patch { first: @first, last: end, corners: [@corners[0], @corners[1], at_start, at_end] },
    Patch { first: start, last: @last, corners: [at_start, at_end, @corners[2], @corners[3]] },
  ]
}

fn stress_at(pull: [Harmonic], point: Point) -> F64 {
  stress.at_point(pull, point.radius, point.angle).larger()
}
