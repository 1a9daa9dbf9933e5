import ./head { Head }

fn arranged(head: Head, totals: [Int]) -> Plan? { arrange(try plan.start(head), totals) }

fn steps_for(head: Head, totals: [Int]) -> List<(Int, Int)>? {
  arranged(head, totals).map(done => done.steps.map(step => (Int(step.bolt), step.eighths)))
}

test "the order crosses the head, and has every bolt once" {
  expect cross_order(8) == [0, 4, 2, 6, 1, 5, 3, 7]
  expect cross_order(5) == [0, 2, 4, 1, 3]
  count = each(3..50)
  expect cross_order(count).sorted() == List.filled_by(count, bolt => bolt)
}

test "turns come a quarter at a time, in passes" {
  head = Head { tensions: [500, 500, 500, 500], limit: 1000, per_eighth: [50, 10] }
  expect steps_for(head, [3, -1, 4, 0]) == [(0, 2), (2, 2), (1, -1), (0, 1), (2, 2)]
  expect steps_for(head, [0, 0, 0, 0]) == []
}

test "a bolt waits until its neighbor has been loosened" {
  head = Head { tensions: [900, 1000, 800, 800], limit: 1000, per_eighth: [50, 10] }
  expect steps_for(head, [2, -1, 0, 0]) == [(1, -1), (0, 2)]
}

test "a very long way takes larger steps" {
  head = Head { tensions: [1, 1, 1], limit: 1_000_000, per_eighth: [1] }
  expect steps_for(head, [999_999, 0, 0]).map(steps => steps.size) == 16
}

test "there's no order for totals that end beyond the limit" {
  head = Head { tensions: [900, 900, 900], limit: 1000, per_eighth: [50] }
  expect arranged(head, [3, 0, 0]) is none
}

type Total = Int where -5 <= it <= 5
type Start = Int where 900 <= it <= 1000

test "if no turn rocks the hoop, a safe end always has a safe order" (
  tensions: [Start; 6],
  totals: [Total; 6],
) {
  head = Head { tensions: tensions.map(start => start), limit: 1000, per_eighth: [20, 8, 2] }
  var end = tensions.map(start => Int(start))
  for bolt, total in totals { head.apply_turn(edit end, bolt, total) }
  expect (arranged(head, totals) is not none) == end.all(tension => tension <= 1000)
}
