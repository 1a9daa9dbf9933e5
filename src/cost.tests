fn head_with(tensions: head.Tensions, per_eighth: head.Spread) -> Head {
  Head { tensions, limit: 9000, per_eighth }
}

fn rounded_ideal(tensions: head.Tensions, per_eighth: head.Spread, aim: F64) -> List<F64> {
  Cost(head_with(tensions, per_eighth), aim).ideal_totals().map(total => total.round())
}

test "an even head is best raised evenly" {
  expect rounded_ideal([4000, 4000, 4000, 4000, 4000], [60, 20], 4300.0) == [3.0; 5]
}

test "the ideal undoes a stray turn, neighbors and all" {
  expect rounded_ideal([4180, 4060, 4000, 4000, 4000, 4060], [60, 20], 4000.0)
    == [-3.0, 0.0, 0.0, 0.0, 0.0, 0.0]
}

test "bolts aren't wound against each other where that does almost nothing" {
  expect rounded_ideal([4100, 3900, 4100, 3900], [1001, 500], 4000.0) == [0.0; 4]
}

test "two tight bolts cost more opposite each other, where they beat, than at a right angle" {
  cost = Cost(head_with(List.filled(8, 4000), [60]), 4000.0)
  expect cost.at([0, 0, 0, 0, 0, 0, 0, 0]).value == 0.0
  expect cost.at([1, 0, 0, 0, 1, 0, 0, 0]).value > cost.at([1, 0, 1, 0, 0, 0, 0, 0]).value
}

test "the change from some steps is the difference of the two costs" (totals: [i8; 4]) {
  cost = Cost(head_with([4100, 3950, 4020, 3800], [60, 20, -4]), 4000.0)
  var turned = totals.map(total => Int(total))
  before = cost.at(turned)
  turned[1] += 3
  turned[2] -= 6
  change = cost.change(before, [Step { bolt: 1, eighths: 1 }, Step { bolt: 2, eighths: -2 }], 3)
  expect (cost.at(turned).value - before.value - change).abs() < 1.0e-5
}
