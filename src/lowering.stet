// Lowers the snares' pitch from their median, so that a weak one can reach it.
import ./corps { Drum, Name }
import ./pitch { is_within_semitone }
import ./tuning
import ./verdict { Results, Verdict, tune_drum }

// A pitch that suits one snare may be out of another's reach, and is then lowered again. Each round
// tunes every snare anew, so there are at most this many.
const max_rounds = 8

// Within a round, a refused snare tries the nearest pitch that it was offered, which may be refused
// in its turn. It gives up after this many.
const max_pitches_tried = 8

// Lowers the snares from their median until all can reach their pitch, but at most by a semitone.
// They stay at the median if one that's tuned there would be refused.
pub fn lower_snares(at_median: Results, median: F64) -> Results {
  proved require at_median.snares_lowered_for is none and is_near_median(at_median, median)
  proved require every verdict in at_median.verdicts { verdict.is_true_of_its_drum() }
  claim retunes_only_snares(result, at_median)
  claim every i, verdict in result.verdicts {
    if at_median.verdicts[i].outcome is :tuned(_) { verdict.outcome is :tuned(_) }
  }

  claim is_near_median(result, median) and is_lowered_for_tuned_snare(result)
  claim result.snares_share_target()
  claim every verdict in result.verdicts { verdict.is_true_of_its_drum() }

  var results = at_median
  for _ in 0..max_rounds {
    invariant is_near_median(results, median) and is_lowered_for_tuned_snare(results)
    invariant results.snares_share_target()
    invariant every verdict in results.verdicts { verdict.is_true_of_its_drum() }
    invariant retunes_only_snares(results, at_median)

    lower = results.verdicts
      .filter(verdict => verdict.drum.kind is :snare and verdict.outcome is :refused(_))
      .filter_map(verdict => lower_meeting(verdict.drum, verdict.target, median))
    meeting = lower.min_by(option => option.pitch) else break
    verdicts = at_median.verdicts.map(verdict => lowered_to(verdict, meeting.pitch))
    results = Results { verdicts, snares_lowered_for: meeting.lowered_for }
  }

  for i, verdict in results.verdicts {
    if verdict.outcome is :refused(_) and at_median.verdicts[i].outcome is :tuned(_) {
      return at_median
    }
  }

  results
}

// Each drum's verdict is as it was, or else it's a snare's that was tuned again to its new target.
spec fn retunes_only_snares(results: Results, before: Results) -> Bool {
  results.verdicts.size == before.verdicts.size and every i, verdict in results.verdicts {
    identical(verdict, before.verdicts[i])
      or (identical(verdict.drum, before.verdicts[i].drum)
        and verdict.drum.kind is :snare
        and identical(verdict.outcome, tune_drum(verdict.drum, verdict.target)))
  }
}

// The snares are at the median, or are said to be lowered and are at most 100 cents below it.
pub spec fn is_near_median(results: Results, median: F64) -> Bool {
  every verdict in results.verdicts {
    if verdict.drum.kind is :snare {
      if results.snares_lowered_for is none {
        identical(verdict.target, median)
      } else {
        verdict.target < median and tuning.interval(median, verdict.target) <= 100.0
      }
    }
  }
}

// The snare that the others are said to be lowered for, if any, is tuned.
pub spec fn is_lowered_for_tuned_snare(results: Results) -> Bool {
  name = results.snares_lowered_for else return true
  any verdict in results.verdicts {
    verdict.drum.name == name and verdict.drum.kind is :snare and verdict.outcome is :tuned(_)
  }
}

fn lowered_to(verdict: Verdict, pitch: F64) -> Verdict {
  claim if verdict.is_true_of_its_drum() { result.is_true_of_its_drum() }

  if verdict.drum.kind is :tenor { return verdict }
  Verdict(verdict.drum, pitch, verdict.note)
}

// A pitch for all the snares, and the one that kept it from being higher.
data Meeting { pitch: F64, lowered_for: Name }

// If this snare can't come up to a pitch, returns a lower one that it does reach, if there is one
// within a semitone of the median.
fn lower_meeting(snare: Drum, wanted: F64, median: F64) -> Meeting? {
  claim if result is some(lower) { lower.pitch < wanted and lower.is_lowered_for(snare) }
  claim if result is some(lower) { tuning.interval(median, lower.pitch) <= 100.0 }

  var pitch = min(wanted, tuning.highest_pitch(snare.head(), snare.membrane()))
  for _ in 0..max_pitches_tried {
    if not is_within_semitone(median, pitch) { break }
    match tune_drum(snare, pitch) {
      :tuned(_) if pitch < wanted => return Meeting { pitch, lowered_for: snare.name }
      :refused(:out_of_reach(some(nearest))) if nearest < pitch => pitch = nearest
      else => break
    }
  }

  none
}

spec fn Meeting.is_lowered_for(self, snare: Drum) -> Bool {
  @lowered_for == snare.name and tune_drum(snare, @pitch) is :tuned(_)
}
