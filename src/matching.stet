// Gives each drum of a corps its target, and tunes it. The snares all share one target.
import ./come_up { comes_up_from, only_adds_steps }
import ./corps { Corps, Drum }
import ./lowering { is_lowered_for_tuned_snare, is_near_median, lower_snares }
import ./median { median_pitch }
import ./pitch { Hertz, Pitch }
import ./verdict { Results, Verdict, tune_drum }

// It may use no clock or other port, so the same corps always gets the same turns.
pub fn tune_corps(corps: Corps) -> Results uses nothing {
  // These are the direct results, with nothing added but the steps that `come_up` asks for.
  spec without = tune_directly(corps.drums, corps.snare_pitch, corps.a4_hz)
  claim if corps.come_up { comes_up_from(result, without) } else { identical(result, without) }

  direct = tune_directly(corps.drums, corps.snare_pitch, corps.a4_hz)
  if corps.come_up { come_up.add_steps(direct) } else { direct }
}

// Asking to come up changes no target, total, tone, refusal or earlier step. Without `returns`,
// the prover would have to show that the search ends, and it stalls on that.
pub proof fn come_up_only_adds_steps(corps: Corps) {
  claim if tune_corps(Corps { ..corps, come_up: false }) returns plain
      and tune_corps(Corps { ..corps, come_up: true }) returns longer {
    only_adds_steps(plain, longer)
  }
}

// Tunes every drum by steps that go straight to its totals. It isn't given the whole corps, so
// that the prover can see that `come_up` has no effect on it.
fn tune_directly(drums: [Drum], snare_pitch: Pitch?, a4_hz: Hertz) -> Results {
  // Each drum is tuned to its target, whatever happens to the others.
  claim result.verdicts.size == drums.size
  claim every i, verdict in result.verdicts {
    identical(verdict.drum, drums[i])
      and identical(verdict.outcome, tune_drum(drums[i], verdict.target))
  }

  claim every verdict in result.verdicts { verdict.is_true_of_its_drum() }

  // A pitch that the tuner asked for is the target, and all the snares have the same one.
  claim every verdict in result.verdicts {
    if (verdict.drum.pitch else snare_pitch) is some(asked) {
      identical(verdict.target, asked.frequency(a4_hz))
    }
  }

  claim result.snares_share_target()

  // Their pitch is lowered only if it wasn't asked for, and only for a snare that's then tuned.
  claim if result.snares_lowered_for is not none { snare_pitch is none }
  claim is_lowered_for_tuned_snare(result)

  // Unless a pitch was asked for, the snares are at their median, or are said to be lowered and are
  // at most 100 cents below it. Either way, each one that would be tuned at the median is tuned.
  claim if snare_pitch is none and median_pitch(drums) is some(middle) {
    is_near_median(result, middle) and every verdict in result.verdicts {
      if verdict.drum.kind is :snare and tune_drum(verdict.drum, middle) is :tuned(_) {
        verdict.outcome is :tuned(_)
      }
    }
  }

  median = median_pitch(drums)
  verdicts = drums.map(drum => {
    asked = drum.pitch else snare_pitch
    target = asked?.frequency(a4_hz) else median else panic("a drum with no pitch is a snare")
    Verdict(drum, target, asked?.note_name())
  })

  unlowered = Results { verdicts, snares_lowered_for: none }
  if snare_pitch is not none { return unlowered }
  lower_snares(unlowered, median else return unlowered)
}
