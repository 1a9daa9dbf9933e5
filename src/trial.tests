import random
import ./head { Head }

// Returns what a turn that changed an even head by these amounts says that an eighth does.
fn measured(changes: [Int], bolt: Size, eighths: Int) -> List<Int> {
  before = changes.map(_ => Tension(4000))
  Trial { bolt, eighths, before, after: changes.map(change => Tension(4000 + change)) }.per_eighth()
}

test "two bolts at one distance are averaged, across the first bolt too, and the far one isn't" {
  expect measured([30, 10, -6, 2, 50, 120], 5, 2) == [60, 20, 3, -3]
  expect measured([120, 30, 10, 2, 50], 0, 2) == [60, 20, 3]
}

test "halves round away from zero, whichever way the bolt was turned" {
  way = each(-1, 1)
  changes = [242, 81, -10, 2, 1, 1, -10, 82].map(change => way * change)
  expect measured(changes, 0, way * 4) == [61, 20, -3]
  expect measured([way * 241, way * 2, -way * 2, way * 2], 0, way * 4) == [60, 1, -1]
}

test "zeros are dropped from the end, and only from there" {
  expect measured([60, 0, 5, 0, 0, 0, 5, 0], 0, 1) == [60, 0, 5]
  expect measured([0, 0, 0], 1, 3) == []
}

test "any number of eighths can be divided by" {
  expect measured([60, 20, 20], 0, each(Int.min_value(), Int.max_value())) == []
}

test "a trial on a head gives back that head's per_eighth" (seed: u16) {
  var rng = random.new(seed)
  count = rng.between(3, 12)
  var per_eighth: List<head.Change> = [rng.between(40, 300)]
  for _ in 0..rng.between(0, count / 2) { per_eighth.push(rng.between(-40, 40)) }
  if per_eighth.last() == 0 { per_eighth[per_eighth.size - 1] = -1 }

  before = List.filled_by(count, _ => Tension(rng.between(4000, 5000)))
  (bolt, eighths) = (rng.below(count), rng.between(1, 8) * (2 * rng.below(2) - 1))
  var after = before.map(tension => Int(tension))
  Head { tensions: before, limit: 9000, per_eighth }.apply_turn(edit after, bolt, eighths)
  trial = Trial { bolt, eighths, before, after: after.map(tension => Tension(tension)) }
  expect trial.per_eighth() == per_eighth.map(change => Int(change))
}
