// Gives each drum of a corps its target, and tunes it.
import ./corps { Corps, Drum }
import ./tuning { Outcome }

// `target` is in Hz.
pub data Verdict { drum: Drum, target: F64, outcome: Outcome }

// Returns a verdict for each drum, in the order of the file.
pub fn tune_corps(corps: Corps) -> List<Verdict> {
  corps.drums.map(drum => tune_drum(drum, drum.pitch.frequency(corps.a4_hz)))
}

fn tune_drum(drum: Drum, target: F64) -> Verdict {
  Verdict { drum, target, outcome: tuning.tune(drum.head(), drum.membrane(), target) }
}
