// The tones of a drumhead, from its size, its mass and the tension at each bolt.
import math { pi }
import ./basis
import ./eigen { Eigenpair }
import ./head { Tension }
import ./pitch { Hertz }
import ./stress

// These ranges are far wider than any drum needs, and keep every pitch finite.
pub type Inches = F64 where 1.0 <= it <= 1000.0
pub type GramsPerSquareMeter = F64 where 1.0 <= it <= 100_000.0

const meters_per_inch = 0.0254

// A correction applies to the pitch, which is mode (0,1), and to no other mode or tap.
pub data Membrane { diameter: Inches, density: GramsPerSquareMeter, correction: Correction? = none }

// The pitch that the tuner heard, and the model's pitch for the same tensions.
pub data Correction { heard: Hertz, model: F64 } where 0.5 * model <= heard <= 1.25 * model

// The five lowest modes, which carry most of a drum's sound. One with nodal diameters is a pair of
// tones, which are equal only if the tension is even.
pub table Mode    | diameters: Size | circles: Size {
  fundamental     | 0               | 1
  one_diameter    | 1               | 1
  two_diameters   | 2               | 1
  two_circles     | 0               | 2
  three_diameters | 3               | 1
}

pub fn Mode.is_pair(self) -> Bool { @diameters > 0 }

// A mode's frequencies in Hz, which are the same unless it's a pair that has split.
pub data Tone { mode: Mode, low: F64, high: F64 }

pub fn Tone.beat(self) -> F64 { @high - @low }

// One tone for each mode, in the order of `Mode.all`.
pub data Sound { tones: List<Tone> }

pub fn Sound.pitch(self) -> F64 { @tones[Int(Mode.fundamental)].low }

pub fn Sound.worst_beat(self) -> F64 {
  @tones.map(tone => tone.beat()).max() else panic("a sound has tones")
}

// Takes the tensions in N/m, in order around the rim. Returns none if part of the head is slack.
pub fn Membrane.sound(self, tensions: [Int]) -> Sound? {
  var sound = try @uncorrected().model_sound(tensions)
  pitch = @corrected(sound.pitch())
  sound.tones[Int(Mode.fundamental)] = Tone { mode: :fundamental, low: pitch, high: pitch }
  sound
}

// A correction changes the pitch, and leaves the other modes and their beats as the model has them.
pub proof fn only_pitch_is_corrected(membrane: Membrane, tensions: [Int]) {
  claim match membrane.uncorrected().model_sound(tensions) {
    some(model) => membrane.sound(tensions) is some(sound)
      and identical(sound.pitch(), membrane.corrected(model.pitch()))
      and identical(sound.tones[1..], model.tones[1..])
    none => membrane.sound(tensions) is none
  }
}

fn Membrane.uncorrected(self) -> Membrane { Membrane { ..self, correction: none } }

fn Membrane.corrected(self, pitch: F64) -> F64 {
  claim if @correction is some(correction) and pitch == correction.model {
    result == correction.heard
  }

  claim if 0.0001 <= pitch <= 1.0e7 { (result - pitch * @pitch_factor()).abs() <= 1.0e-7 }

  correction = @correction else return pitch

  // Dividing first gives exactly the pitch that was heard, for the tensions that it was heard at.
  correction.heard * (pitch / correction.model)
}

// Returns the model's pitch for a head that's heard at this one.
fn Membrane.before_correction(self, pitch: F64) -> F64 {
  claim if 0.001 <= pitch <= 1_000_000.0 {
    (result * @pitch_factor() - pitch).abs() <= 1.0e-7 and 0.0001 <= result <= 1.0e7
  }

  correction = @correction else return pitch
  correction.model * (pitch / correction.heard)
}

spec fn Membrane.pitch_factor(self) -> F64 {
  opaque

  claim 0.49 <= result <= 1.26

  if @correction is some(correction) { correction.heard / correction.model } else { 1.0 }
}

fn Membrane.model_sound(self, tensions: [Int]) -> Sound? {
  pull = stress.harmonics(tensions.map(tension => F64(tension)), basis.max_order)
  if not stress.is_taut(pull) { return none }

  size = basis.shapes.size
  matrix = List.filled_by(size, a => List.filled_by(size, b => basis.stiffness(pull, a, b)))
  var unclaimed = eigen.decompose(matrix), tones = List<Tone>()
  for mode in Mode.all {
    first = @frequency(claim_likest(edit unclaimed, mode))
    second = if mode.is_pair() { @frequency(claim_likest(edit unclaimed, mode)) } else { first }
    tones.push(Tone { mode, low: min(first, second), high: max(first, second) })
  }

  Sound { tones }
}

// Removes the solution that's most like this mode of an even head, and returns its eigenvalue.
// Their order alone wouldn't do, since one tone of a split pair can pass the next mode.
fn claim_likest(edit unclaimed: List<Eigenpair>, mode: Mode) -> F64 {
  shapes = mode.shapes()
  likest = unclaimed.find_max_by(pair => math.sum_of(shapes, shape => pair.vector[shape].powi(2)))
    else panic("the basis has more shapes than there are modes")
  unclaimed.remove(likest).value
}

// Returns the positions of this mode's one or two shapes in the basis, the cosine's first.
fn Mode.shapes(self) -> List<Int> {
  var found = List<Int>()
  for position, shape in basis.shapes {
    if shape.diameters == @diameters and shape.circles == @circles { found.push(position) }
  }

  found
}

fn Membrane.frequency(self, eigenvalue: F64) -> F64 {
  (eigenvalue / (@density / 1000.0)).sqrt() / (pi * @diameter * meters_per_inch)
}

// Returns the pitch in Hz with this tension all around. An uneven head with the same mean tension
// is never higher.
pub fn Membrane.even_pitch(self, tension: F64) -> F64 {
  claim if 1.0 <= tension <= 1_000_000.0 { (result - @textbook_pitch(tension)).abs() <= 1.0e-6 }

  @corrected(@model_pitch(tension))
}

fn Membrane.model_pitch(self, tension: F64) -> F64 {
  claim if 1.0 <= tension <= 1_000_000.0 {
    (result - @ideal_pitch(tension)).abs() <= 1.0e-7 and 0.001 <= result <= 1_000_000.0
  }

  @frequency(basis.shapes[0].zero.powi(2) * tension)
}

// The first zero of J_0, times the speed of a wave, over the circumference. It shares no constant
// with the code.
spec fn Membrane.ideal_pitch(self, tension: F64) -> F64 {
  wave_speed = (tension / (@density / 1000.0)).sqrt()
  2.404825557695773 * wave_speed / (3.141592653589793 * @diameter * 0.0254)
}

spec fn Membrane.textbook_pitch(self, tension: F64) -> F64 {
  @ideal_pitch(tension) * @pitch_factor()
}

// Returns the tension in N/m that gives this pitch when it's the same all around.
pub fn Membrane.even_tension(self, pitch: F64) -> F64 {
  claim if 0.001 <= pitch <= 1_000_000.0 { (@textbook_pitch(result) - pitch).abs() <= 1.0e-6 }

  @model_tension(@before_correction(pitch))
}

fn Membrane.model_tension(self, pitch: F64) -> F64 {
  claim if 0.0001 <= pitch <= 1.0e7 { (@ideal_pitch(result) - pitch).abs() <= 2.0e-7 }

  (pitch / @model_pitch(1.0)).powi(2)
}

const tap_zero = basis.shapes[Mode.one_diameter.shapes()[0]].zero

// Returns the Hz that a tuner reads beside a bolt with this tension. That's taken to be mode (1,1)
// of a head with the same tension all around.
pub fn Membrane.tap(self, tension: F64) -> F64 {
  claim if 1.0 <= tension <= 1_000_000.0 { (result - @textbook_tap(tension)).abs() <= 1.0e-6 }

  @frequency(tap_zero * tap_zero * tension)
}

// The same as the ideal pitch, but from the first zero of J_1. No correction applies.
pub spec fn Membrane.textbook_tap(self, tension: F64) -> F64 {
  wave_speed = (tension / (@density / 1000.0)).sqrt()
  3.831705970207512 * wave_speed / (3.141592653589793 * @diameter * 0.0254)
}

// Returns the tension that a tap stands for, rounded down, or none if that's out of range.
pub fn Membrane.tap_tension(self, tap: Hertz) -> Tension? {
  claim if result is some(tension) { @stands_for(tap, tension) }

  ratio = tap / @tap(1.0)
  Tension.of(try (ratio * ratio).floor().to_int())
}

// To a millionth of a Hz, no tension up to this one reads above the tap, and the next one does.
pub spec fn Membrane.stands_for(self, tap: F64, tension: Tension) -> Bool {
  opaque
  @textbook_tap(F64(tension + 1)) > tap - 1.0e-6
    and every lower in 1..=tension { @textbook_tap(F64(lower)) <= tap + 1.0e-6 }
}

// Returns two rows of weights, one weight for each bolt. On a nearly even head, the pair's beat is
// the length of the two weighted sums of the tensions. It's given as the change in mean tension
// that would move the uncorrected pitch by as many Hz.
pub fn Mode.beat_weights(self, bolt_count: Size) -> List<List<F64>> {
  [cosine, sine] = @shapes() else panic("only a pair can beat")
  scale = basis.shapes[cosine].zero * basis.shapes[0].zero
  var aligned = List<F64>(), skewed = List<F64>()
  for bolt in 0..bolt_count {
    alone = List.filled_by(bolt_count, other => if other == bolt { 1.0 / scale } else { 0.0 })
    pull = stress.harmonics(alone, basis.max_order)
    aligned.push(basis.stiffness(pull, cosine, cosine) - basis.stiffness(pull, sine, sine))
    skewed.push(2.0 * basis.stiffness(pull, cosine, sine))
  }

  [aligned, skewed]
}
