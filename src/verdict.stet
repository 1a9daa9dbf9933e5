// What becomes of each drum of a corps, once it has a target.
import ./corps { Drum, Name }
import ./head { Head }
import ./membrane { Membrane }
import ./tuning { Outcome }

// `target` is in Hz, and `note` is its name if it was given as one.
pub data Verdict { drum: Drum, target: F64, note: Text?, outcome: Outcome }

// Each drum is tuned through this function for the prover's sake. Its claim is proved once, for one
// drum. The rule is `opaque`, so proofs about a whole corps just pass it along, and stay quick.
pub fn Verdict.new(drum: Drum, target: F64, take note: Text?) -> Verdict {
  claim result.is_true_of_its_drum()

  Verdict { drum, target, note, outcome: tune_drum(drum, target) }
}

// This reads the drum's fields itself, so that it checks `Drum.head` and `Drum.membrane` too.
pub spec fn Verdict.is_true_of_its_drum(self) -> Bool {
  opaque
  own_head = Head { tensions: @drum.tensions, limit: @drum.limit, per_eighth: @drum.per_eighth }
  own_membrane = Membrane {
    diameter: @drum.diameter_inches,
    density: @drum.grams_per_square_meter,
    correction: @drum.correction,
  }

  is_beyond_limit = @drum.tensions.any(tension => tension > @drum.limit)
  is_too_high = @target > own_membrane.even_pitch(F64(@drum.limit))
  if is_beyond_limit { return @outcome is :refused(:already_beyond_limit) }
  if is_too_high { return @outcome is :refused(:needs_more_than_limit) }

  match @outcome {
    :refused(refusal) => refusal is :out_of_reach(_)
    :tuned(done) => done.is_right_for(own_head, own_membrane)
      and tuning.is_close_enough(own_head, own_membrane, done.sound.pitch(), @target)
      and done.is_worth_its_turns(own_head, own_membrane, @target)
  }
}

pub fn tune_drum(drum: Drum, target: F64) -> Outcome {
  tuning.tune(drum.head(), drum.membrane(), target)
}

pub data Results { verdicts: List<Verdict>, snares_lowered_for: Name? }

pub fn Results.has_refusal(self) -> Bool {
  @verdicts.any(verdict => verdict.outcome is :refused(_))
}

pub spec fn Results.snares_share_target(self) -> Bool {
  every a in @verdicts, b in @verdicts {
    if a.drum.kind is :snare and b.drum.kind is :snare { identical(a.target, b.target) }
  }
}
