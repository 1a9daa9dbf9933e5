fn plan_for(head: Head) -> Plan { start(head) else panic("the head is within its limit") }

test "a step may reach the limit, but not pass it" {
  var plan = plan_for(Head { tensions: List.filled(4, 9900), limit: 10_000, per_eighth: [50, 10] })
  expect plan.try_step(Step { bolt: 0, eighths: 2 })
  expect not plan.try_step(Step { bolt: 0, eighths: 1 })
  expect plan.tensions == [10_000, 9920, 9900, 9920] and plan.totals == [2, 0, 0, 0]
}

test "a step is refused if it takes a neighbor beyond the limit" {
  var plan = plan_for(Head { tensions: [995, 500, 500, 500], limit: 1000, per_eighth: [50, 10] })
  expect not plan.try_step(Step { bolt: 3, eighths: 1 })
  expect plan.try_step(Step { bolt: 2, eighths: 1 })
}

test "loosening is refused if it leaves a bolt slack, or rocks the far one beyond the limit" {
  var plan = plan_for(Head { tensions: [998, 50, 500, 500], limit: 1000, per_eighth: [50, 0, -5] })
  expect not plan.try_step(Step { bolt: 1, eighths: -1 })
  expect not plan.try_step(Step { bolt: 2, eighths: -1 })
  expect plan.steps.is_empty()
}

test "a step may stress the inside to 6% over the limit, and no further" {
  // This step leaves bolt 1 at 1000, and adds 81 to the stress along the rim beside it.
  limit = each(1019, 1020)
  var plan = plan_for(Head { tensions: [900, 900, 900, 900], limit, per_eighth: [50, 10] })
  expect plan.try_step(Step { bolt: 0, eighths: 2 }) == (limit == 1020)
}

test "a head that starts beyond the margin may be stressed up to that again, and no further" {
  var plan = plan_for(Head { tensions: [990, 700, 700, 700], limit: 1000, per_eighth: [1] })
  expect not plan.try_step(Step { bolt: 0, eighths: 1 })
  expect plan.try_step(Step { bolt: 0, eighths: -10 })
  expect plan.try_step(Step { bolt: 0, eighths: 9 })
  expect not plan.try_step(Step { bolt: 0, eighths: 2 })
}

test "a head that's beyond its limit has no plan" {
  expect start(Head { tensions: [900, 1001, 900], limit: 1000, per_eighth: [50] }) is none
}
