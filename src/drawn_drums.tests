// Drums that are drawn at random, for the tests that follow a report.
import random
import ./corps { Corps, Drum, Name, Taps }
import ./head { Change }
import ./membrane { Correction }
import ./pitch { Hertz }
import ./plain_drum { snares_median, sound_of, textbook_pitch, textbook_tap }

// An uneven snare near a pitch, with its own size, mass and bolts. Its limit is some way above its
// tightest bolt, and `room` says how far, as a share of the tension.
pub fn random_snare(edit rng: random.Rng, name: Name, pitch: Int, room: F64 = 0.6) -> Drum {
  (count, own) = (rng.between(3, 10), rng.between(100, 400))
  spread: List<Int> = [own, rng.below(own / 3), rng.below(own / 10)]
  var drum = Drum {
    name,
    kind: :snare,
    diameter_inches: F64(rng.between(12, 15)),
    grams_per_square_meter: F64(rng.between(380, 500)),
    limit: 1,
    tensions: List.filled(count, 1),
    per_eighth: spread.first_items(count / 2 + 1).map(change => Change(change)),
    pitch: none,
  }

  tension = (F64(pitch) / textbook_pitch(drum, 1.0)).powi(2)
  drum.tensions = List.filled_by(count, _ => whole(tension) + rng.between(-400, 400))
  drum.limit = (drum.tensions.max() else panic("there are bolts")) + whole(room * tension)
  drum
}

pub fn whole(amount: F64) -> Int {
  amount.round().to_int() else panic("the amount is a tension")
}

// Three snares near 550 Hz, and a tenor among them that has a long way to go.
pub fn random_drums(edit rng: random.Rng) -> List<Drum> {
  names: List<Name> = ["First", "Second", "Third"]
  var drums = names.map(name => random_snare(edit rng, name, rng.between(530, 570)))
  tenor = Drum { ..random_snare(edit rng, "Tenor", 450), kind: :tenor, pitch: :hertz(300.0) }
  drums.insert(rng.below(4), tenor)
  drums
}

// Returns a pitch that's some share of these snares' median.
pub fn share_of_median(drums: [Drum], share: F64) -> Int {
  whole(share * snares_median(Corps { snare_pitch: none, drums: copy drums }))
}

// Returns the same drum with taps, each somewhere among those that stand for its tension.
pub fn with_taps(drum: Drum, edit rng: random.Rng) -> Drum {
  var figures = List<Hertz>()
  for tension in drum.tensions + [drum.limit] {
    figures.push(textbook_tap(drum, F64(tension) + 0.01 + 0.98 * rng.float()))
  }

  limit = figures.pop() else panic("the limit is last")
  Drum { ..drum, taps: Taps { now: figures, limit } }
}

// Returns a drum that's heard at this one's pitch, though the model gives it another.
pub fn with_heard_pitch(drum: Drum, edit rng: random.Rng) -> Drum {
  factor = 0.51 + 0.73 * rng.float()
  other = Drum { ..drum, grams_per_square_meter: drum.grams_per_square_meter * factor * factor }
  (heard, model) = (sound_of(drum, drum.tensions).pitch(), sound_of(other, drum.tensions).pitch())
  Drum { ..other, correction: Correction { heard, model } }
}

// Gives some of the drums taps, and some of the tenors a heard pitch. As in a file, either every
// snare is heard or none is.
pub fn measure_by_ear(edit drums: List<Drum>, are_snares_heard: Bool, edit rng: random.Rng) {
  for edit drum in drums {
    is_heard = if drum.kind is :snare { are_snares_heard } else { rng.below(2) > 0 }
    if is_heard { drum = with_heard_pitch(drum, edit rng) }
    if rng.below(2) > 0 { drum = with_taps(drum, edit rng) }
  }
}
