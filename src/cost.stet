// How bad a head would sound after each bolt is turned by some total, as a quadratic in the totals.
// The search needs a great many of these estimates, and the full solution is kept for its winner.
import math
import ./eigen
import ./head { Head }
import ./membrane { Mode }
import ./plan { Step }

// Each fault is weighed against a beat of the same size. A miss in pitch counts for more, since
// every mode then beats against the other drums.
const pitch_weight = 2.0

// Unevenness that splits no pair at first still does when there's enough of it.
const unevenness_weight = 0.5

// This breaks ties toward less turning, and stops bolts from being wound far against each other for
// almost no gain.
const effort_weight = 0.03

// Totals x add x * curvature * x + 2 * slope * x to the cost of turning nothing.
pub type Cost { curvature: List<List<F64>>, slope: List<F64> }

// `aim` is the mean tension that's wanted.
pub fn Cost.new(head: Head, aim: F64) -> Cost {
  count = head.bolt_count()
  beat_rows = Mode.all.filter(mode => mode.is_pair()).flat_map(mode => mode.beat_weights(count))
  errors = head.tensions.map(tension => F64(tension) - aim)
  unturned = faults(beat_rows, errors, List.filled(count, 0.0))

  // The faults are linear, so one eighth on each bolt says what any totals do.
  per_eighth = List.filled_by(count, turned => {
    changes = List.filled_by(count, bolt => F64(head.effect(turned, bolt)))
    efforts = List.filled_by(count, bolt => if bolt == turned { changes[bolt] } else { 0.0 })
    faults(beat_rows, changes, efforts)
  })

  Cost {
    curvature: per_eighth.map(row => per_eighth.map(column => math.dot(row, column))),
    slope: per_eighth.map(row => math.dot(row, unturned)),
  }
}

// Returns the terms whose squares add up to the cost. `errors` is how far each bolt ends from the
// aim, and `efforts` is how far it's turned, both in N/m.
fn faults(beat_rows: [List<F64>], errors: [F64], efforts: [F64]) -> List<F64> {
  var terms: List<F64> = [pitch_weight * mean(errors)]
  terms.append(beat_rows.map(row => math.dot(row, errors)))
  terms.append(deviations(errors, unevenness_weight))
  terms.append(deviations(efforts, effort_weight))
  terms
}

fn mean(values: [F64]) -> F64 { math.sum(values) / F64(values.size) }

// Returns terms whose length is `weight` times the standard deviation.
fn deviations(values: [F64], weight: F64) -> List<F64> {
  center = mean(values)
  values.map(value => weight * (value - center) / F64(values.size).sqrt())
}

// Returns the best totals if a key could be turned by any amount, and there were no limit.
pub fn Cost.ideal_totals(self) -> List<F64> {
  var totals = List.filled(@slope.size, 0.0)
  for direction in eigen.decompose(@curvature) {
    distance = -math.dot(direction.vector, @slope) / direction.value
    for bolt, share in direction.vector { totals[bolt] += distance * share }
  }

  totals
}

// The cost of some totals, and half of its slope along each bolt there.
pub data Estimate { value: F64, slope: List<F64> }

pub fn Cost.at(self, totals: [Int]) -> Estimate {
  turns = totals.map(total => F64(total))
  slope = List.filled_by(turns.size, bolt => @slope[bolt] + math.dot(@curvature[bolt], turns))
  Estimate { value: math.dot(turns, slope) + math.dot(turns, @slope), slope }
}

// Returns what some steps, each taken `times` times, would add to an estimate.
pub fn Cost.change(self, from: Estimate, steps: [Step], times: Int) -> F64 {
  var linear = 0.0, quadratic = 0.0
  for step in steps {
    linear += F64(step.eighths) * from.slope[step.bolt]
    for other in steps {
      quadratic += F64(step.eighths * other.eighths) * @curvature[step.bolt][other.bolt]
    }
  }

  F64(times) * (2.0 * linear + F64(times) * quadratic)
}
