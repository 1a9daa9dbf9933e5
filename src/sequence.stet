// Puts each bolt's total into an order of small steps, crossing the head as a drummer would.
import ./plan { Plan, Step }

// A step is at most a quarter turn, or the largest total divided among this many passes if that's
// more.
const quarter_turn = 2
const usual_passes = 16

// Adds steps to a plan until each bolt has its total. Returns none if it finds no safe order.
pub fn arrange(take plan: Plan, totals: [Int]) -> Plan? {
  require totals.size == plan.totals.size
  claim if result is some(done) { done.totals == totals and done.head == (old plan).head }

  furthest = totals.map(total => total.abs()).max() else panic("a head has bolts")
  largest_step = max(quarter_turn, furthest / usual_passes)

  // Near the limit, crossing the head can use up the room that the tightest bolts need to come
  // down.
  crossing = cross_order(totals.size)
  tightest_first = crossing.sorted_by(bolt => -plan.tensions[bolt])
  in_passes(plan, totals, crossing, largest_step)
    else in_passes(plan, totals, tightest_first, largest_step / 2)
}

fn in_passes(take plan: Plan, totals: [Int], order: [Size], largest_step: Int) -> Plan? {
  claim if result is some(done) { done.totals == totals and done.head == (old plan).head }

  while plan.totals != totals {
    steps_before = plan.steps.size
    for bolt in order {
      remaining = totals[bolt] - plan.totals[bolt]
      turn_safely(edit plan, bolt, remaining.clamp(-largest_step, largest_step))
    }

    if plan.steps.size == steps_before { return none }
  }

  plan
}

// Makes the turn, or a part of it if all of it isn't safe yet. The rest waits for a later pass,
// when other bolts may have made room.
fn turn_safely(edit plan: Plan, bolt: Size, wanted: Int) {
  claim plan.head == (old plan).head

  var eighths = wanted
  while eighths != 0 and not plan.try_step(Step { bolt, eighths }) { eighths /= 2 }
}

// Returns every bolt once, each one across the head from the last or nearly so.
fn cross_order(count: Size) -> List<Size> {
  require count > 0

  half = count / 2
  if count % 2 == 1 { return List.filled_by(count, i => i * half % count) }
  cross_order(half).flat_map(bolt => [bolt, bolt + half])
}
