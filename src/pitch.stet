// Pitches, as a tuner writes them: a note such as Bb3, or a number of Hz.

pub type Hertz = F64 where 1.0 <= it <= 20_000.0

pub const standard_a4: Hertz = 440.0

// A note is counted in semitones above A4, in equal temperament.
pub type Pitch = hertz(Hertz) | note(name: Text, semitones: Int)

pub Pitch is Shown {
  fn text(self) -> Text {
    match self {
      :hertz(frequency) => "{frequency}"
      :note(name, _) => name
    }
  }
}

pub Pitch is FromText {
  is_number = true
  misfit = "must be a note such as A3, Bb3 or F#4, or a number of Hz from 1 to 20000"

  fn read(text: Str) -> Pitch? {
    if text.to_float() is some(number) { return :hertz(try Hertz.of(number)) }
    :note(text, try semitones_above_a4(text))
  }
}

fn semitones_above_a4(note: Str) -> Int? {
  (letter, accidental, octave) = match note.bytes {
    [letter, octave] => (letter, 0, octave)
    [letter, '#', octave] => (letter, 1, octave)
    [letter, 'b', octave] => (letter, -1, octave)
    else => return none
  }

  12 * (Int(try octave.to_digit(10)) - 4) + (try semitones_above_a(letter)) + accidental
}

// An octave's number changes at C.
table semitones_above_a(letter: u8) -> Int? {
  'C'  => -9
  'D'  => -7
  'E'  => -5
  'F'  => -4
  'G'  => -2
  'A'  => 0
  'B'  => 2
  else => none
}

// `a4` is the band's reference, which pipers set well above 440 Hz.
pub fn Pitch.frequency(self, a4: Hertz) -> F64 {
  match self {
    :hertz(frequency) => frequency
    :note(_, semitones) => a4 * (F64(semitones) / 12.0).exp2()
  }
}

pub fn Pitch.note_name(self) -> Text? {
  if self is :note(name, _) { name } else { none }
}

// Returns how sharp a frequency is, in hundredths of a semitone.
pub fn cents_above(frequency: F64, reference: F64) -> F64 {
  1200.0 * (frequency / reference).log2()
}

pub fn is_within_semitone(high: F64, low: F64) -> Bool { cents_above(high, low) <= 100.0 }
