// Puts each bolt's total into an order of small steps, crossing the head as a drummer would.
import ./head { Head }
import ./plan { Plan, Step }
import ./route

// A step is at most a quarter turn, or the largest total divided among this many passes if that's
// more.
const quarter_turn = 2
const usual_passes = 16

// With room for its steps, no head takes more than 63 passes. One that would take many more is
// creeping between slack and the limit, and might take a million.
const max_passes = 100

// The plan goes straight to its totals, in small steps.
pub spec fn goes_straight(plan: Plan) -> Bool {
  never_backtracks(plan.steps, plan.totals) and has_small_steps(plan.steps, plan.totals)
}

// A bolt is only turned in the direction of its total, so one whose total is 0 isn't touched.
spec fn never_backtracks(steps: [Step], totals: [Int]) -> Bool {
  every step in steps { is_part_of(step.eighths, totals.get(step.bolt) else 0) }
}

spec fn is_part_of(part: Int, whole: Int) -> Bool { 0 <= part <= whole or whole <= part <= 0 }

// Each step is at most a quarter turn, or else at most a sixteenth of some bolt's total.
spec fn has_small_steps(steps: [Step], totals: [Int]) -> Bool {
  every step in steps { is_small(step.eighths.abs(), totals) }
}

spec fn is_small(eighths: Int, totals: [Int]) -> Bool {
  eighths <= 2 or any total in totals { 16 * eighths <= total.abs() }
}

// Adds steps to a new plan until each bolt has its total. Returns none if it finds no safe order.
pub fn arrange(take plan: Plan, totals: [Int]) -> Plan? {
  require totals.size == plan.totals.size and plan.steps.is_empty()
  claim if result is some(done) { done.totals == totals and done.head == (old plan).head }
  claim if result is some(done) { goes_straight(done) }

  if in_passes(plan.head, totals) is some(steps) and follow(plan, totals, steps) is some(done) {
    return done
  }

  steps = try route.straightest(plan, totals, largest_step(totals))
  follow(plan, totals, steps)
}

fn largest_step(totals: [Int]) -> Int {
  furthest = totals.map(total => total.abs()).max() else panic("a head has bolts")
  max(quarter_turn, furthest / usual_passes)
}

// Adds the steps that were proposed for these totals. Returns none if one isn't safe.
fn follow(take plan: Plan, totals: [Int], steps: [Step]) -> Plan? {
  require totals.size == plan.totals.size and plan.steps.is_empty()
  claim if result is some(done) { done.totals == totals and done.head == (old plan).head }
  claim if result is some(done) { goes_straight(done) }

  largest = largest_step(totals)
  for step in steps {
    invariant is_on_course(plan, totals, largest)

    most = (totals[step.bolt] - plan.totals[step.bolt]).clamp(-largest, largest)
    if not (0 < step.eighths <= most or most <= step.eighths < 0) {
      panic("each step is a small part of what's left of its bolt's total")
    }

    if not plan.try_step(step) { return none }
  }

  if plan.totals != totals { panic("the steps add up to the totals") }
  plan
}

// No step so far was too large or went the wrong way, and no bolt has passed its total.
spec fn is_on_course(plan: Plan, totals: [Int], largest: Int) -> Bool {
  never_backtracks(plan.steps, totals)
    and plan.steps.all(step => -largest <= step.eighths <= largest)
    and every bolt, so_far in plan.totals { is_part_of(so_far, totals.get(bolt) else 0) }
}

// Proposes steps that go round the head in passes, and keep every bolt in range. They may not be
// safe, since they take no account of the stress between the bolts.
pub fn in_passes(head: Head, totals: [Int]) -> List<Step>? {
  // Near the limit, crossing the head can use up the room that the tightest bolts need to come
  // down.
  crossing = cross_order(totals.size)
  tightest_first = crossing.sorted_by(bolt => -head.tensions[bolt])
  repeat_pass(head, totals, crossing, largest_step(totals))
    else repeat_pass(head, totals, tightest_first, largest_step(totals) / 2)
}

fn repeat_pass(head: Head, totals: [Int], order: [Size], largest: Int) -> List<Step>? {
  var tensions = head.tensions.map(tension => Int(tension))
  var remaining = copy totals, steps = List<Step>()
  for _ in 0..max_passes {
    steps_before = steps.size
    for bolt in order {
      // What doesn't fit yet waits for a later pass, when other bolts may have made room.
      var eighths = remaining[bolt].clamp(-largest, largest)
      while eighths != 0 and not head.turn_stays_in_range(tensions, bolt, eighths) { eighths /= 2 }
      if eighths == 0 { continue }

      head.apply_turn(edit tensions, bolt, eighths)
      remaining[bolt] -= eighths
      steps.push(Step { bolt, eighths })
    }

    if remaining.all(left => left == 0) { return steps }
    if steps.size == steps_before { break }
  }

  none
}

// Returns every bolt once, each one across the head from the last or nearly so.
fn cross_order(count: Size) -> List<Size> {
  require count > 0

  half = count / 2
  if count % 2 == 1 { return List.filled_by(count, i => i * half % count) }
  cross_order(half).flat_map(bolt => [bolt, bolt + half])
}
