fn plan_for(head: Head) -> Plan { start(head) else panic("the head is within its limit") }

test "a step may reach the limit, but not pass it" {
  var plan = plan_for(Head { tensions: [900, 900, 900, 900], limit: 1000, per_eighth: [50, 10] })
  expect plan.try_step(Step { bolt: 0, eighths: 2 })
  expect not plan.try_step(Step { bolt: 0, eighths: 1 })
  expect plan.tensions == [1000, 920, 900, 920] and plan.totals == [2, 0, 0, 0]
}

test "a step is refused if it takes a neighbor beyond the limit" {
  var plan = plan_for(Head { tensions: [995, 500, 500, 500], limit: 1000, per_eighth: [50, 10] })
  expect not plan.try_step(Step { bolt: 3, eighths: 1 })
  expect plan.try_step(Step { bolt: 2, eighths: 1 })
}

test "loosening is refused if it leaves a bolt slack, or rocks the far one beyond the limit" {
  var plan = plan_for(Head { tensions: [998, 50, 500, 500], limit: 1000, per_eighth: [50, 0, -5] })
  expect not plan.try_step(Step { bolt: 1, eighths: -1 })
  expect not plan.try_step(Step { bolt: 2, eighths: -1 })
  expect plan.steps.is_empty()
}

test "a head that's beyond its limit has no plan" {
  expect start(Head { tensions: [900, 1001, 900], limit: 1000, per_eighth: [50] }) is none
}
