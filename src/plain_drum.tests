// The tests' own arithmetic for a drum. It's kept apart from the program's, so that one slip can't
// change both. Only the tones come from the real solver, which plain_membrane.tests checks.
import math { pi }
import ./corps { Corps, Drum }
import ./membrane { Membrane, Sound }

pub fn turn_bolt(drum: Drum, edit tensions: List<Int>, bolt: Int, amount: Int) {
  count = tensions.size
  for distance, change in drum.per_eighth {
    for other in Set.of([(bolt + distance) % count, (bolt + count - distance) % count]) {
      tensions[other] += amount * change
    }
  }
}

pub fn is_overtightened(drum: Drum) -> Bool { drum.tensions.any(tension => tension > drum.limit) }

pub fn mean(values: [Int]) -> F64 { F64(values.sum()) / F64(values.size) }

pub fn interval(upper: F64, lower: F64) -> F64 { 1200.0 * (upper / lower).log2() }

pub fn textbook_tap(drum: Drum, tension: F64) -> F64 {
  speed = (1000.0 * tension / drum.grams_per_square_meter).sqrt()
  3.831705970207512 * speed / (pi * 0.0254 * drum.diameter_inches)
}

pub fn textbook_pitch(drum: Drum, tension: F64) -> F64 {
  speed = (1000.0 * tension / drum.grams_per_square_meter).sqrt()
  pitch_factor(drum) * 2.404825557695773 * speed / (pi * 0.0254 * drum.diameter_inches)
}

fn pitch_factor(drum: Drum) -> F64 {
  if drum.correction is some(correction) { correction.heard / correction.model } else { 1.0 }
}

pub fn sound_of(drum: Drum, tensions: [Int]) -> Sound {
  model = Membrane { diameter: drum.diameter_inches, density: drum.grams_per_square_meter }
  var sound = model.sound(tensions) else panic("the head is taut")
  sound.tones[0].low *= pitch_factor(drum)
  sound.tones[0].high *= pitch_factor(drum)
  sound
}

pub fn fastest_beat(sound: Sound) -> F64 {
  sound.tones.map(tone => tone.high - tone.low).max() else panic("there are tones")
}

pub fn head_error(sound: Sound, target: F64) -> F64 {
  fastest_beat(sound) + (sound.tones[0].low - target).abs()
}

// The median of the snares that have a say, each taken at its mean tension.
pub fn snares_median(band: Corps) -> F64 {
  var pitches = band.drums
    .filter(drum => drum.kind is :snare and not is_overtightened(drum))
    .map(drum => textbook_pitch(drum, mean(drum.tensions)))
    .sorted_by(pitch => pitch)
  while pitches.size > 2 { pitches = copy pitches[1..pitches.size - 1] }
  if pitches is [lower, higher] and interval(higher, lower) > 100.0 { return higher }
  (pitches[0] + pitches[pitches.size - 1]) / 2.0
}
