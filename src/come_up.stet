// Adds the steps that `come_up` asks for, once every drum is tuned. A bolt that was last loosened
// has play in its thread, so it goes a little lower and comes back up.
import ./plan { Plan, Step }
import ./tuning { Outcome, Tuning }
import ./verdict { Results, Verdict }

pub fn add_steps(direct: Results) -> Results {
  claim comes_up_from(result, direct)

  verdicts = direct.verdicts.map(verdict => Verdict { ..verdict, outcome: extend(verdict.outcome) })
  Results { ..direct, verdicts }
}

// Only the outcomes differ, and each is extended from its own.
pub spec fn comes_up_from(results: Results, direct: Results) -> Bool {
  results.snares_lowered_for == direct.snares_lowered_for
    and results.verdicts.size == direct.verdicts.size
    and every i, verdict in results.verdicts {
      identical(verdict, Verdict { ..direct.verdicts[i], outcome: verdict.outcome })
        and is_extended_from(verdict.outcome, direct.verdicts[i].outcome)
    }
}

// No target, total, tone, refusal or earlier step has changed.
pub spec fn only_adds_steps(plain: Results, longer: Results) -> Bool {
  longer.verdicts.size == plain.verdicts.size and every i, verdict in longer.verdicts {
    identical(verdict.target, plain.verdicts[i].target)
      and match (plain.verdicts[i].outcome, verdict.outcome) {
        (:refused(before), :refused(after)) => identical(after, before)
        (:tuned(before), :tuned(after)) => after.plan.totals == before.plan.totals
          and identical(after.sound, before.sound)
          and after.plan.steps.size >= before.plan.steps.size
          and after.plan.steps[..before.plan.steps.size] == before.plan.steps
        else => false
      }
  }
}

// Adds the steps that bring a tuned drum's loosened bolts up to pitch.
fn extend(outcome: Outcome) -> Outcome {
  claim is_extended_from(result, outcome)

  :tuned(direct) = outcome else return outcome
  var plan = copy direct.plan
  cant_come_up = bring_up(edit plan)
  :tuned(Tuning { plan, sound: direct.sound, cant_come_up })
}

// A refusal stays as it is. A tuning keeps its totals, tones and steps, and then its bolts come up.
spec fn is_extended_from(outcome: Outcome, direct: Outcome) -> Bool {
  :tuned(before) = direct else return identical(outcome, direct)
  outcome is :tuned(after)
    and identical(after.sound, before.sound)
    and has_come_up(before.plan, after.plan, after.cant_come_up)
}

// Takes each loosened bolt down another eighth and back up. Returns the bolts that it skipped,
// because going down wasn't safe.
fn bring_up(edit plan: Plan) -> List<Size> {
  claim has_come_up(old plan, plan, result)

  var skipped = List<Size>()
  for bolt in 0..plan.totals.size {
    invariant plan.head == (old plan).head and plan.totals == (old plan).totals
    invariant plan.tensions == (old plan).tensions
    invariant plan.steps == (old plan).steps + steps_up(old plan, bolt)
    invariant every other: Size {
      skipped.has(other) == (other < bolt and is_stuck(old plan, other))
    }

    if plan.totals[bolt] >= 0 { continue }

    if not plan.try_step(Step { bolt, eighths: -1 }) {
      skipped.push(bolt)
    } else if not plan.try_step(Step { bolt, eighths: 1 }) {
      panic("coming back up restores tensions that were safe")
    }
  }

  skipped
}

// The steps are the direct ones and then those that come up, and they end in the same place. The
// bolts that are skipped are exactly the loosened ones that have no room.
spec fn has_come_up(direct: Plan, plan: Plan, skipped: [Size]) -> Bool {
  plan.head == direct.head
    and plan.totals == direct.totals
    and plan.tensions == direct.tensions
    and plan.steps == direct.steps + steps_up(direct, direct.totals.size)
    and every bolt: Size { skipped.has(bolt) == is_stuck(direct, bolt) }
}

// The steps that bring up the first `count` bolts.
spec fn steps_up(direct: Plan, count: Size) -> [Step] {
  if count == 0 { return [] }
  bolt = count - 1
  if not (is_loosened(direct, bolt) and has_room_below(direct, bolt)) {
    return steps_up(direct, bolt)
  }

  steps_up(direct, bolt) + [Step { bolt, eighths: -1 }, Step { bolt, eighths: 1 }]
}

spec fn is_loosened(plan: Plan, bolt: Int) -> Bool { (plan.totals.get(bolt) else 0) < 0 }

spec fn has_room_below(plan: Plan, bolt: Size) -> Bool {
  plan.has_room_for(Step { bolt, eighths: -1 })
}

spec fn is_stuck(plan: Plan, bolt: Size) -> Bool {
  is_loosened(plan, bolt) and not has_room_below(plan, bolt)
}
