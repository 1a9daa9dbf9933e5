// The file that the tuner writes, which describes every drum.
import json { Json }
import scan
import unicode
import ./head { Head, Spread, Tension, Tensions }
import ./membrane { GramsPerSquareMeter, Inches, Membrane }
import ./pitch { Hertz, Pitch }

// Without a `snare_pitch`, the snares meet near where they are.
pub data Corps { a4_hz: Hertz = 440.0, snare_pitch: Pitch?, drums: List<Drum> }
  where not drums.is_empty(), "the file must list at least one drum",
    has_distinct_names(drums), "the file must give each drum a different name"

pub type Name = Text where is_name(it), "must be one line of text that isn't blank"

pub type Kind = snare | tenor

pub data Drum {
  name: Name,
  kind: Kind,
  diameter_inches: Inches,
  grams_per_square_meter: GramsPerSquareMeter,
  limit: Tension,
  tensions: Tensions,
  per_eighth: Spread,
  pitch: Pitch?,
}
  where kind is :snare or pitch is not none, "a tenor needs a pitch",
    kind is :tenor or pitch is none, "snares share one pitch, so set snare_pitch instead",
    per_eighth.size <= tensions.size / 2 + 1, "per_eighth goes further than the opposite bolt",
    tightens(Head { tensions, limit, per_eighth }), "per_eighth must raise the mean tension"

Corps is Json

pub data BadFile { message: Text }

pub fn read_corps(file: [u8]) -> Corps {
  text = file.utf8() else fail BadFile { message: "the file isn't UTF-8" }
  json.decode_strict<Corps>(text, accepts_non_finite: false) catch e {
    if e.cause is :not_json and e.offset is some(offset) {
      at = scan.position(text, offset)
      fail BadFile { message: "the file isn't valid JSON at line {at.line}, column {at.column}" }
    }

    fail BadFile { message: "{e}" }
  }
}

fn is_name(text: Str) -> Bool {
  not unicode.trim(text).is_empty() and not text.chars.any(char => char.is_unsafe_to_print())
}

// With two drums of one name, one could be given the other's turns.
fn has_distinct_names(drums: [Drum]) -> Bool {
  Set.of(drums.map(drum => unicode.name_key(drum.name))).size == drums.size
}

fn tightens(head: Head) -> Bool { head.mean_effect() > 0.0 }

pub fn Drum.head(self) -> Head {
  Head { tensions: @tensions, limit: @limit, per_eighth: @per_eighth }
}

pub fn Drum.membrane(self) -> Membrane {
  Membrane { diameter: @diameter_inches, density: @grams_per_square_meter }
}
