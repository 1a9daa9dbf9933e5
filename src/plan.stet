// A sequence of turns that's safe at every step. Only this module can make one or add to it, so the
// search and the ordering can't break these rules, whatever they propose.
import ./head { Head }
import ./peak

// The stress inside a head may be this many times its limit, which is on the bolts.
const stress_margin = 1.06

// Bolts count from 0 here. Negative eighths loosen the bolt.
pub data Step { bolt: Size, eighths: Int }

pub type Plan {
  pub readonly head: Head,
  pub readonly steps: List<Step>,
  pub readonly totals: List<Int>,    // for each bolt, in eighths
  pub readonly tensions: List<Int>,  // after the last step
  max_stress: F64,
}
  claim identical(@max_stress, allowed_stress(@head))
  claim @totals.size == @head.tensions.size and @tensions.size == @head.tensions.size
  claim every step in @steps { step.bolt < @totals.size and step.eighths != 0 }
  // Each bolt's steps add up exactly to its total.
  claim every bolt in 0..@totals.size { @totals[bolt] == eighths_on(@steps, bolt) }
  // The tensions that the predictions use are those that the steps lead to.
  claim every bolt in 0..@tensions.size { @tensions[bolt] == tension_after(@head, @steps, bolt) }
  // Wherever the tuner stops, no bolt is slack or beyond the limit.
  claim every done in 0..=@steps.size {
    every bolt in 0..@head.tensions.size {
      0 < tension_after(@head, @steps[..done], bolt) <= @head.limit
    }
  }
  // Nor is any point of the head stressed beyond the margin, or beyond what it bore at first.
  claim every done in 1..=@steps.size { keeps_margin(@head, @steps[..done]) }

spec fn keeps_margin(head: Head, steps: [Step]) -> Bool {
  every tensions: List<Int> {
    if tensions.size == head.tensions.size
        and every bolt, tension in tensions { tension == tension_after(head, steps, bolt) } {
      peak.is_within(tensions, allowed_stress(head))
    }
  }
}

// This has its own number, so that a slip in the code's can't change both.
spec fn allowed_stress(head: Head) -> F64 {
  max(1.06 * F64(head.limit), peak.stress_of(head.tensions))
}

spec fn eighths_on(steps: [Step], bolt: Int) -> Int {
  steps.sum(step => if step.bolt == bolt { step.eighths } else { 0 })
}

spec fn tension_after(head: Head, steps: [Step], bolt: Int) -> Int {
  (head.tensions.get(bolt) else 0) + steps.sum(step => step.eighths * reach(head, step.bolt, bolt))
}

// What an eighth on one bolt adds to another, by the shorter way around the rim.
spec fn reach(head: Head, from: Int, to: Int) -> Int {
  clockwise = if to >= from { to - from } else { to + head.tensions.size - from }
  other_way = head.tensions.size - clockwise
  head.per_eighth.get(if clockwise <= other_way { clockwise } else { other_way }) else 0
}

// Returns a plan with no steps, or none if the head is beyond its limit already.
pub fn start(head: Head) -> Plan? {
  claim (result is none) == head.tensions.any(tension => tension > head.limit)
  claim if result is some(plan) { plan.head == head and plan.steps.is_empty() }

  if head.is_beyond_limit() { return none }
  Plan {
    head,
    steps: [],
    totals: List.filled(head.bolt_count(), 0),
    tensions: head.tensions.map(tension => Int(tension)),
    max_stress: max(stress_margin * F64(head.limit), peak.stress_of(head.tensions)),
  }
}

// Returns whether a step may leave the head with these tensions. This is the whole test of safety:
// every bolt is in range, and the stress inside is within its margin.
pub fn Plan.is_safe(self, tensions: [Int]) -> Bool {
  tensions.all(tension => @head.is_in_range(tension)) and peak.is_within(tensions, @max_stress)
}

// Adds the step if it leaves the head safe, and returns whether it did.
pub fn Plan.try_step(edit self, step: Step) -> Bool {
  require step.bolt < @totals.size and step.eighths != 0
  claim result == (old self).has_room_for(step)
  claim @steps == if result { old @steps + [step] } else { old @steps }
  claim @head == old @head

  var after = @tensions
  @head.apply_turn(edit after, step.bolt, step.eighths)
  if not @is_safe(after) { return false }

  @tensions = after
  @totals[step.bolt] += step.eighths
  @steps.push(step)
  true
}

// Whether the step would leave every bolt taut and within the limit, and the stress within bounds.
pub spec fn Plan.has_room_for(self, step: Step) -> Bool {
  after = range_list(0, @tensions.size)
    .map(bolt => @tensions[bolt] + step.eighths * reach(@head, step.bolt, bolt))
  (every tension in after { 0 < tension <= @head.limit })
    and known_within(after, @max_stress) == true
}

// A proof reads this as none if the call doesn't return, so it needn't show that the search ends.
fn known_within(tensions: [Int], bound: F64) -> Bool? { peak.is_within(tensions, bound) }

// Returns, for each step, the tension at the bolt that it turned once it's made.
pub fn Plan.turned_tensions(self) -> List<Int> {
  claim result.size == @steps.size
  claim every i, step in @steps {
    result[i] == tension_after(@head, @steps[..i + 1], step.bolt)
  }

  var tensions = @head.tensions.map(tension => Int(tension)), turned = List<Int>()
  for done, step in @steps {
    invariant turned.size == done and tensions.size == @head.tensions.size
    invariant every bolt, tension in tensions {
      tension == tension_after(@head, @steps[..done], bolt)
    }

    invariant every i in 0..done {
      turned[i] == tension_after(@head, @steps[..i + 1], @steps[i].bolt)
    }

    @head.apply_turn(edit tensions, step.bolt, step.eighths)
    turned.push(tensions[step.bolt])
  }

  turned
}
