import ./head { Head }

pub fn arranged(head: Head, totals: [Int]) -> Plan? { arrange(try plan.start(head), totals) }

fn steps_for(head: Head, totals: [Int]) -> List<(Int, Int)>? {
  arranged(head, totals).map(done => done.steps.map(step => (Int(step.bolt), step.eighths)))
}

test "the order crosses the head, and has every bolt once" {
  expect cross_order(8) == [0, 4, 2, 6, 1, 5, 3, 7]
  expect cross_order(5) == [0, 2, 4, 1, 3]
  count = each(3..50)
  expect cross_order(count).sorted() == List.filled_by(count, bolt => bolt)
}

test "turns come a quarter at a time, in passes" {
  head = Head { tensions: [500, 500, 500, 500], limit: 1000, per_eighth: [50, 10] }
  expect steps_for(head, [3, -1, 4, 0]) == [(0, 2), (2, 2), (1, -1), (0, 1), (2, 2)]
  expect steps_for(head, [0, 0, 0, 0]) == []
}

test "a bolt waits until its neighbor has been loosened" {
  head = Head { tensions: [9900, 10_000, 9800, 9800], limit: 10_000, per_eighth: [50, 10] }
  expect steps_for(head, [2, -1, 0, 0]) == [(1, -1), (0, 2)]
}

test "a bolt takes part of its turn if that's all there's room for" {
  head = Head { tensions: [9900, 9990, 9800, 9800], limit: 10_000, per_eighth: [50, 10] }
  expect steps_for(head, [2, -1, 0, 0]) == [(0, 1), (1, -1), (0, 1)]
}

test "a very long way takes larger steps" {
  head = Head { tensions: [1, 1, 1], limit: 1_000_000, per_eighth: [1, 1] }
  expect steps_for(head, [999_999, 0, 0]) == List.filled(16, (0, 62_499)) + [(0, 15)]
}

test "a step grows beyond a quarter turn only as far as a sixteenth of the largest total" {
  head = Head { tensions: [500, 500, 500], limit: 1000, per_eighth: [1] }
  (total, largest) = each((32, 2), (33, 2), (47, 2), (48, 3), (63, 3), (64, 4))
  steps = steps_for(head, [10, each(-1, 1) * total, 0]) else panic("there's room")
  expect steps.map(step => step.1.abs()).max() == largest
}

test "if crossing the head jams, the steps are half the size and start at the tightest bolt" {
  head = Head {
    tensions: [4960, 4958, 4989, 4988, 4974, 4951, 4982, 4987],
    limit: 5000,
    per_eighth: [60, 0, 1, -11],
  }

  steps = steps_for(head, [-4, -4, -5, -5, -5, -4, -5, -5]) else panic("there's a safe order")
  expect steps[..8].map(step => step.0) == [2, 3, 7, 6, 4, 0, 1, 5]
  expect steps.all(step => step.1 == -1)
}

test "there's no order for totals that end beyond the limit" {
  head = Head { tensions: [900, 900, 900], limit: 1000, per_eighth: [50] }
  expect arranged(head, [3, 0, 0]) is none
}

type Total = Int where -5 <= it <= 5

// At this tension, no such totals come near the margin for the stress.
type Start = Int where 99_900 <= it <= 100_000

test "if no turn rocks the hoop, a safe end always has a safe order" (
  tensions: [Start; 6],
  totals: [Total; 6],
) {
  head = Head { tensions: tensions.map(start => start), limit: 100_000, per_eighth: [20, 8, 2] }
  var end = tensions.map(start => Int(start))
  for bolt, total in totals { head.apply_turn(edit end, bolt, total) }
  expect (arranged(head, totals) is not none) == end.all(tension => tension <= 100_000)
}

test "an order that would creep on for more than 100 passes isn't given" {
  // Turning two opposite bolts alike changes nothing, but there's only room for an eighth at a
  // time.
  head = Head { tensions: [5, 5, 5, 5], limit: 100, per_eighth: [4, 0, -4] }
  expect arranged(head, [100, 0, 100, 0]) is not none
  expect arranged(head, [2000, 0, 2000, 0]) is none
}

test "if passes jam, the steps start as single eighths, and grow as they make room" {
  head = Head {
    tensions: List.filled(12, 400),
    limit: 40_000,
    per_eighth: [300, 76, -6, -26, -39, -49, -52],
  }

  totals = List.filled(12, 227)
  expect in_passes(head, totals) is none

  steps = steps_for(head, totals) else panic("there's a safe order")
  expect steps[0].1 == 1 and steps.map(step => step.1).max() == 227 / 16 and steps.size < 400
}
