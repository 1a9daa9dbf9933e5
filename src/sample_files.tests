// Drums and files as a tuner writes them, for the tests of input.stet and of the whole command.

pub const by_ear: Str = embed "../by_ear.json"

// `settings` are any fields that go beside `drums`, as JSON.
pub fn corps_of(drums: [Text], settings: Str = "") -> Text {
  fields = if settings == "" { "" } else { "{settings}, " }
  "\{{fields}\"drums\": [{drums.join(", ")}]}"
}

// Tests edit this one's text, and some name its lines.
pub const tenor = """
  \{"name": "Tenor", "kind": "tenor", "pitch": "A3", "diameter_inches": 16,
   "grams_per_square_meter": 300, "limit": 6000,
   "per_eighth": [60, 20], "tensions": [4050, 3900, 3800, 3950, 4050, 3900]}
  """

pub const snare_a = snare_entry("A", [30200, 30400, 30100, 30300, 30250, 30150])

// A 14 inch snare. At 30,000 N/m and 450 g/m², it sounds a hair under 555.81 Hz.
pub fn snare_entry(
  name: Str,
  tensions: [Int],
  limit: Int = 40_000,
  mass: Int = 450,
  per_eighth: [Int] = [300, 110, 30],
) -> Text {
  entry(name, snare_head(mass), "\"limit\": {limit}, \"tensions\": {tensions}", per_eighth)
}

pub fn tapped_snare(name: Str, taps: [F64], tap_limit: Int) -> Text {
  entry(name, snare_head(450), "\"tap_limit\": {tap_limit}, \"taps\": {taps}", [300, 110, 30])
}

pub fn even_snare(
  name: Str,
  tension: Int,
  limit: Int = 40_000,
  mass: Int = 450,
  per_eighth: [Int] = [345, 100],
) -> Text {
  snare_entry(name, List.filled(6, tension), limit, mass, per_eighth)
}

// A tenor of 300 g/m². Its `pitch` is a note or a number of Hz.
pub fn tenor_entry(
  name: Str,
  pitch: Str,
  tensions: [Int],
  limit: Int = 6000,
  inches: Int = 15,
  per_eighth: [Int] = [60, 20],
) -> Text {
  readings = "\"limit\": {limit}, \"tensions\": {tensions}"
  entry(name, tenor_head(pitch, inches), readings, per_eighth)
}

pub fn tapped_tenor(
  name: Str,
  pitch: Str,
  taps: [F64],
  tap_limit: Int,
  per_eighth: [Int] = [60, 20],
) -> Text {
  entry(name, tenor_head(pitch, 15), "\"tap_limit\": {tap_limit}, \"taps\": {taps}", per_eighth)
}

pub fn with_heard(drum: Str, hertz: F64) -> Text {
  drum.replace(`"kind"`, "\"heard_hz\": {hertz}, \"kind\"")
}

// Puts a trial in place of a tenor's usual `per_eighth`.
pub fn with_trial(drum: Str, bolt: Int, eighths: Int, before: [F64]) -> Text {
  trial = "\"trial\": \{\"bolt\": {bolt}, \"eighths\": {eighths}, \"before\": {before}}"
  drum.replace(`"per_eighth": [60, 20]`, trial)
}

fn snare_head(mass: Int) -> Text {
  "\"kind\": \"snare\", \"diameter_inches\": 14, \"grams_per_square_meter\": {mass}"
}

fn tenor_head(pitch: Str, inches: Int) -> Text {
  asked = if pitch.to_float() is none { "\"{pitch}\"" } else { Text(pitch) }
  "\"kind\": \"tenor\", \"pitch\": {asked}, \"diameter_inches\": {inches}, "
    + "\"grams_per_square_meter\": 300"
}

fn entry(name: Str, head: Str, readings: Str, per_eighth: [Int]) -> Text {
  "\{\"name\": \"{name}\", {head}, {readings}, \"per_eighth\": {per_eighth}}"
}
