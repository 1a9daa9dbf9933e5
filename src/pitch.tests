fn shown(text: Str, a4: Hertz) -> Text? {
  Pitch.read(text).map(pitch => pitch.frequency(a4).to_fixed(2))
}

test "notes have their usual frequencies" {
  expect ["C4", "D4", "E4", "F4", "G4", "A4", "B4", "C5"].filter_map(note => shown(note, 440.0))
    == ["261.63", "293.66", "329.63", "349.23", "392.00", "440.00", "493.88", "523.25"]
  expect shown("Bb3", 440.0) == "233.08" and shown("A#3", 440.0) == "233.08"
  expect shown("Cb4", 440.0) == shown("B3", 440.0)
}

test "the band's reference moves notes, but not numbers" {
  expect shown("A3", 480.0) == "240.00"
  expect shown("233.5", 480.0) == "233.50"
}

test "anything else isn't a pitch" {
  expect Pitch.read(each("", "A", "H3", "A10", "Abb3", "a3", "0", "-220", "NaN", "1e9")) is none
}

expect cents_above(880.0, 440.0) == 1200.0
