// The pitch that a corps's snares meet at, if none was asked for.
import ./corps { Drum }
import ./head { mean_tension }
import ./pitch { is_within_semitone }

// A median isn't dragged down by one fresh, loose head, as a mean would be. Returns none if there
// are no snares.
pub fn median_pitch(drums: [Drum]) -> F64? {
  snares = drums.filter(drum => drum.kind is :snare)
  if snares.is_empty() { return none }

  // One that's beyond its limit will be refused at any pitch, so it has no say unless all are.
  tunable = snares.filter(snare => not snare.head().is_beyond_limit())
  pitches =
    (if tunable.is_empty() { snares } else { tunable }).map(evened_pitch).sorted_by(pitch => pitch)
  (low, high) = (pitches[(pitches.size - 1) / 2], pitches[pitches.size / 2])
  if is_within_semitone(high, low) { (low + high) / 2.0 } else { high }
}

// Returns the pitch that a snare would have if its tension were evened out.
pub fn evened_pitch(snare: Drum) -> F64 {
  snare.membrane().even_pitch(mean_tension(snare.tensions))
}
