// Gives each drum of a corps its target, and tunes it. The snares all share one target.
import ./corps { Corps, Drum, Name }
import ./head { Head }
import ./median { median_pitch }
import ./membrane { Membrane }
import ./pitch { is_within_semitone }
import ./tuning { Outcome }

const max_lowerings = 8

// `target` is in Hz, and `note` is its name if it was given as one.
pub data Verdict { drum: Drum, target: F64, note: Text?, outcome: Outcome }

pub data Results { verdicts: List<Verdict>, snares_lowered_for: Name? }

pub fn Results.has_refusal(self) -> Bool {
  @verdicts.any(verdict => verdict.outcome is :refused(_))
}

// A pitch for all the snares, and the one that kept it from being higher.
data Meeting { pitch: F64, lowered_for: Name }

spec fn Meeting.is_lowered_for(self, snare: Drum) -> Bool {
  @lowered_for == snare.name and tune_drum(snare, @pitch) is :tuned(_)
}

// It may use no clock or other port, so the same corps always gets the same turns.
pub fn tune_corps(corps: Corps) -> Results uses nothing {
  // These are the direct results, with nothing added but the steps that `come_up` asks for.
  spec without = tune_directly(Corps { ..corps, come_up: false })
  claim if corps.come_up { result.comes_up_from(without) } else { identical(result, without) }

  direct = tune_directly(Corps { ..corps, come_up: false })
  if not corps.come_up { return direct }

  verdicts =
    direct.verdicts.map(verdict => Verdict { ..verdict, outcome: verdict.outcome.with_come_up() })
  Results { ..direct, verdicts }
}

// Asking to come up changes no target, total, tone, refusal or earlier step. Without `returns`,
// the prover would have to show that the search ends, and it stalls on that.
pub proof fn come_up_only_adds_steps(corps: Corps) {
  claim if tune_corps(Corps { ..corps, come_up: false }) returns plain
      and tune_corps(Corps { ..corps, come_up: true }) returns longer {
    only_adds_steps(plain, longer)
  }
}

spec fn only_adds_steps(plain: Results, longer: Results) -> Bool {
  longer.verdicts.size == plain.verdicts.size and every i, verdict in longer.verdicts {
    identical(verdict.target, plain.verdicts[i].target)
      and match (plain.verdicts[i].outcome, verdict.outcome) {
        (:refused(before), :refused(after)) => identical(after, before)
        (:tuned(before), :tuned(after)) => after.plan.totals == before.plan.totals
          and identical(after.sound, before.sound)
          and after.plan.steps.size >= before.plan.steps.size
          and after.plan.steps[..before.plan.steps.size] == before.plan.steps
        else => false
      }
  }
}

// Tunes every drum by steps that go straight to its totals.
fn tune_directly(corps: Corps) -> Results {
  // Each drum is tuned to its target, whatever happens to the others.
  claim result.verdicts.size == corps.drums.size
  claim every i, verdict in result.verdicts {
    identical(verdict.drum, corps.drums[i])
      and identical(verdict.outcome, tune_drum(corps.drums[i], verdict.target))
  }

  claim every verdict in result.verdicts { verdict.is_true_of_its_drum() }

  // A pitch that the tuner asked for is the target, and all the snares have the same one.
  claim every verdict in result.verdicts {
    if (verdict.drum.pitch else corps.snare_pitch) is some(asked) {
      identical(verdict.target, asked.frequency(corps.a4_hz))
    }
  }

  claim result.snares_share_target()

  // Their pitch is lowered only if it wasn't asked for, and only for a snare that's then tuned.
  claim if result.snares_lowered_for is not none { corps.snare_pitch is none }
  claim result.is_lowered_for_tuned_snare()

  // Unless a pitch was asked for, the snares are at their median, or are said to be lowered and are
  // at most 100 cents below it. Either way, each one that would be tuned at the median is tuned.
  claim if corps.snare_pitch is none and median_pitch(corps.drums) is some(middle) {
    result.is_near_median(middle) and every verdict in result.verdicts {
      if verdict.drum.kind is :snare and tune_drum(verdict.drum, middle) is :tuned(_) {
        verdict.outcome is :tuned(_)
      }
    }
  }

  median = median_pitch(corps.drums)
  verdicts = corps.drums.map(drum => {
    asked = drum.pitch else corps.snare_pitch
    target = asked?.frequency(corps.a4_hz) else median else panic("a drum with no pitch is a snare")
    Verdict(drum, target, asked?.note_name())
  })

  unlowered = Results { verdicts, snares_lowered_for: none }
  if corps.snare_pitch is not none { return unlowered }
  lower_snares(unlowered, median else return unlowered)
}

spec fn Results.comes_up_from(self, direct: Results) -> Bool {
  @snares_lowered_for == direct.snares_lowered_for
    and @verdicts.size == direct.verdicts.size
    and every i, verdict in @verdicts {
      identical(verdict, Verdict { ..direct.verdicts[i], outcome: verdict.outcome })
        and verdict.outcome.comes_up_from(direct.verdicts[i].outcome)
    }
}

spec fn Results.snares_share_target(self) -> Bool {
  every a in @verdicts, b in @verdicts {
    if a.drum.kind is :snare and b.drum.kind is :snare { identical(a.target, b.target) }
  }
}

spec fn Results.is_near_median(self, median: F64) -> Bool {
  every verdict in @verdicts {
    if verdict.drum.kind is :snare {
      if @snares_lowered_for is none {
        identical(verdict.target, median)
      } else {
        verdict.target < median and tuning.interval(median, verdict.target) <= 100.0
      }
    }
  }
}

// The snare that the others are said to be lowered for, if any, is tuned.
spec fn Results.is_lowered_for_tuned_snare(self) -> Bool {
  name = @snares_lowered_for else return true
  any verdict in @verdicts {
    verdict.drum.name == name and verdict.drum.kind is :snare and verdict.outcome is :tuned(_)
  }
}

// This reads the drum's fields itself, so that it checks `Drum.head` and `Drum.membrane` too.
spec fn Verdict.is_true_of_its_drum(self) -> Bool {
  opaque
  own_head = Head { tensions: @drum.tensions, limit: @drum.limit, per_eighth: @drum.per_eighth }
  own_membrane = Membrane {
    diameter: @drum.diameter_inches,
    density: @drum.grams_per_square_meter,
    correction: @drum.correction,
  }

  is_beyond_limit = @drum.tensions.any(tension => tension > @drum.limit)
  is_too_high = @target > own_membrane.even_pitch(F64(@drum.limit))
  if is_beyond_limit { return @outcome is :refused(:already_beyond_limit) }
  if is_too_high { return @outcome is :refused(:needs_more_than_limit) }

  match @outcome {
    :refused(refusal) => refusal is :out_of_reach(_)
    :tuned(done) => done.is_right_for(own_head, own_membrane)
      and tuning.is_close_enough(own_head, own_membrane, done.sound.pitch(), @target)
      and done.is_worth_its_turns(own_head, own_membrane, @target)
  }
}

fn Verdict.new(drum: Drum, target: F64, take note: Text?) -> Verdict {
  claim result.is_true_of_its_drum()

  Verdict { drum, target, note, outcome: tune_drum(drum, target) }
}

fn tune_drum(drum: Drum, target: F64) -> Outcome {
  tuning.tune(drum.head(), drum.membrane(), target)
}

// Lowers the snares from their median until all can reach their pitch, but at most by a semitone.
// They stay at the median if one that's tuned there would be refused.
fn lower_snares(at_median: Results, median: F64) -> Results {
  proved require at_median.snares_lowered_for is none and at_median.is_near_median(median)
  proved require every verdict in at_median.verdicts { verdict.is_true_of_its_drum() }
  claim result.is_near_median(median) and result.is_lowered_for_tuned_snare()
  claim result.snares_share_target()
  claim every verdict in result.verdicts { verdict.is_true_of_its_drum() }

  var results = at_median
  for _ in 0..max_lowerings {
    invariant results.is_near_median(median) and results.is_lowered_for_tuned_snare()
    invariant results.snares_share_target()
    invariant every verdict in results.verdicts { verdict.is_true_of_its_drum() }
    invariant results.verdicts.size == at_median.verdicts.size
    invariant every i, verdict in results.verdicts {
      identical(verdict.drum, at_median.verdicts[i].drum)
    }

    lower = results.verdicts
      .filter(verdict => verdict.drum.kind is :snare and verdict.outcome is :refused(_))
      .filter_map(verdict => lower_meeting(verdict.drum, verdict.target, median))
    meeting = lower.min_by(option => option.pitch) else break
    verdicts = at_median.verdicts.map(verdict => verdict.lowered_to(meeting.pitch))
    results = Results { verdicts, snares_lowered_for: meeting.lowered_for }
  }

  for i, verdict in results.verdicts {
    if verdict.outcome is :refused(_) and at_median.verdicts[i].outcome is :tuned(_) {
      return at_median
    }
  }

  results
}

fn Verdict.lowered_to(self, pitch: F64) -> Verdict {
  claim if @is_true_of_its_drum() { result.is_true_of_its_drum() }

  if @drum.kind is :tenor { return self }
  Verdict(@drum, pitch, @note)
}

// If this snare can't come up to a pitch, returns a lower one that it does reach, if there is one
// within a semitone of the median.
fn lower_meeting(snare: Drum, wanted: F64, median: F64) -> Meeting? {
  claim if result is some(lower) { lower.pitch < wanted and lower.is_lowered_for(snare) }
  claim if result is some(lower) { tuning.interval(median, lower.pitch) <= 100.0 }

  var pitch = min(wanted, tuning.highest_pitch(snare.head(), snare.membrane()))
  for _ in 0..max_lowerings {
    if not is_within_semitone(median, pitch) { break }
    match tune_drum(snare, pitch) {
      :tuned(_) if pitch < wanted => return Meeting { pitch, lowered_for: snare.name }
      :refused(:out_of_reach(some(nearest))) if nearest < pitch => pitch = nearest
      else => break
    }
  }

  none
}
