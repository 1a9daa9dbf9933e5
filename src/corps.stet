// The drums that are to be tuned, and the pitches that were asked for.
import unicode
import ./head { Head, Spread, Tension, Tensions }
import ./membrane { Correction, GramsPerSquareMeter, Inches, Membrane }
import ./pitch { Hertz, Pitch, standard_a4 }

// Without a `snare_pitch`, the snares meet near where they are.
pub data Corps {
  a4_hz: Hertz = standard_a4,
  snare_pitch: Pitch?,
  come_up: Bool = false,  // whether loosened bolts are to end with a tightening
  drums: List<Drum>,
}

// A real drum sounds lower than the model says, so a heard pitch and an unheard one can't be
// compared.
pub spec fn Corps.hears_snares_alike(self) -> Bool {
  every a in @drums, b in @drums {
    if a.kind is :snare and b.kind is :snare { (a.correction is none) == (b.correction is none) }
  }
}

pub type Name = Text where is_name(it), "must be one line of text that isn't blank"

pub type Kind = snare | tenor

// The tuner's own figures in Hz, which a drum's tensions and limit stand for.
pub data Taps { now: List<Hertz>, limit: Hertz }

pub data Drum {
  name: Name,
  kind: Kind,
  diameter_inches: Inches,
  grams_per_square_meter: GramsPerSquareMeter,
  limit: Tension,
  tensions: Tensions,
  taps: Taps? = none,
  per_eighth: Spread,
  is_from_trial: Bool = false,  // whether `per_eighth` was worked out from a trial turn
  correction: Correction? = none,
  pitch: Pitch?,
}
  where (kind is :snare) == (pitch is none),
    taps is not some(own) or own.now.size == tensions.size,
    Head { tensions, limit, per_eighth }.spread_problem() is none

fn is_name(text: Str) -> Bool {
  not unicode.trim(text).is_empty() and not text.chars.any(char => char.is_unsafe_to_print())
}

pub fn Drum.head(self) -> Head {
  Head { tensions: @tensions, limit: @limit, per_eighth: @per_eighth }
}

pub fn Drum.membrane(self) -> Membrane {
  Membrane { diameter: @diameter_inches, density: @grams_per_square_meter, correction: @correction }
}
