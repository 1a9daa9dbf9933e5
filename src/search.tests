fn totals_for(head: Head, goal: Goal) -> List<Int> {
  best_plan(plan.start(head) else panic("the head is within its limit"), goal).totals
}

test "stray turns are undone exactly" (strays: [Stray; 12]) {
  even = Head {
    tensions: List.filled(12, 30_000),
    limit: 40_000,
    per_eighth: [300, 110, 30, 0, -9],
  }

  var tensions = List.filled(12, 30_000)
  for bolt, stray in strays { even.apply_turn(edit tensions, bolt, stray) }
  uneven = Head { ..even, tensions: tensions.map(tension => head.Tension(tension)) }
  expect totals_for(uneven, Goal { aim: 30_000.0, leeway: 100.0 }) == strays.map(stray => -stray)
}

type Stray = Int where -6 <= it <= 6

test "the limit comes before the aim" {
  low = Head { tensions: [900, 900, 900, 900], limit: 1000, per_eighth: [30, 5] }
  expect totals_for(low, Goal { aim: 1500.0, leeway: 10.0 }) == [2, 2, 2, 2]
}

test "keeping every bolt taut comes before the aim" {
  low = Head { tensions: [100, 100, 100, 100], limit: 2000, per_eighth: [50] }
  expect totals_for(low, Goal { aim: 5.0, leeway: 10.0 }) == [-1, -1, -1, -1]
}

// Returns the best of all the totals from -4 to 4 on five bolts.
fn best_of_all(search: Search) -> Candidate {
  var best = search.judge([0; 5])
  for code in 0..Int(9).pow(5) {
    next = search.judge(List.filled_by(5, bolt => code / Int(9).pow(bolt) % 9 - 4))
    if next.is_better_than(best) { best = next }
  }

  best
}

test "on small drums, trying every total finds nothing better" {
  var rng = random.new(each(0..60))
  small = Head {
    tensions: List.filled_by(5, _ => rng.between(3900, 4100)),
    limit: 4100 + rng.below(200),
    per_eighth: [60, rng.below(30), rng.between(-8, 8)],
  }

  goal = Goal { aim: F64(rng.between(3900, 4100)), leeway: 25.0 }
  search = Search(small, goal)
  expect not best_of_all(search).is_better_than(search.judge(totals_for(small, goal)))
}
