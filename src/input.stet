// The file that the tuner writes, and how it becomes a corps.
import json { Json }
import scan
import unicode
import ./corps { Corps, Drum, Kind, Name, Taps }
import ./head { Change, Head, Spread, Tension, Tensions }
import ./median { evened_pitch, median_pitch }
import ./membrane { Correction, GramsPerSquareMeter, Inches, Membrane }
import ./pitch { Hertz, Pitch, cents_above, standard_a4 }
import ./trial { Trial }
import ./tuning

data File {
  a4_hz: Hertz = standard_a4,
  snare_pitch: Pitch?,
  come_up: Bool = false,
  drums: List<Entry>,
}
  where not drums.is_empty(), "the file must list at least one drum",
    has_distinct_names(drums), "the file must give each drum a different name"

// A drum as the tuner wrote it.
data Entry {
  name: Name,
  kind: Kind,
  diameter_inches: Inches,
  grams_per_square_meter: GramsPerSquareMeter,
  limit: Tension?,
  tensions: Tensions?,
  tap_limit: Hertz?,
  taps: TapList?,
  per_eighth: Spread?,
  trial: TrialEntry?,
  heard_hz: Hertz?,
  pitch: Pitch??,  // the only field that may be null
}
  where kind is :snare or pitch is some(some(_)), "a tenor needs a pitch",
    kind is :tenor or pitch is not some(some(_)),
    "snares share one pitch, so set snare_pitch instead"

type TapList = List<Hertz> where it.size >= 3, "must list at least 3 bolts"

// Bolts count from 1 here. `before` is in Hz if the drum has taps, and otherwise in N/m.
data TrialEntry { bolt: Int, eighths: Int, before: List<F64> }

File is Json
Entry is Json { null_is_none = false }

pub data BadFile { message: Text }

// What's wrong with a drum. `field` is none if the fault lies between its fields.
data Mistake { field: Text? = none, problem: Text }

pub fn read_corps(bytes: [u8]) -> Corps {
  claim if succeeds { result.hears_snares_alike() and spares_good_snares(result) }

  file = decode(bytes)
  var drums = List<Drum>()
  for i, entry in file.drums {
    drum = entry.drum() catch mistake {
      path = if mistake.field is some(field) { "drums[{i}].{field}" } else { "drums[{i}]" }
      fail BadFile { message: "\"{path}\": {mistake.problem}" }
    }

    drums.push(drum)
  }

  if first_unheard_snare(drums) is some(i) {
    problem = "is needed for {drums[i].name}, since another snare has it"
    fail BadFile { message: "\"drums[{i}].heard_hz\": {problem}" }
  }

  band = Corps { a4_hz: file.a4_hz, snare_pitch: file.snare_pitch, come_up: file.come_up, drums }
  if snare_far_above_median(band) is some(name) {
    fail BadFile {
      message: "the snares' median is more than 600 cents below {name}, so set snare_pitch",
    }
  }

  band
}

// Returns none unless some snares were heard and others weren't.
fn first_unheard_snare(drums: [Drum]) -> Int? {
  if not drums.any(drum => drum.kind is :snare and drum.correction is not none) { return none }
  drums.find_where(drum => drum.kind is :snare and drum.correction is none)
}

// The median may be 600 cents below a snare. Half the tension is exactly that, so the last digit is
// there to keep rounding from rejecting it.
const max_cents_down = 600.000001

// Returns the first snare that would be brought too far down to the median.
fn snare_far_above_median(corps: Corps) -> Name? {
  claim (result is none) == spares_good_snares(corps)

  if corps.snare_pitch is not none { return none }
  median = try median_pitch(corps.drums)
  for drum in corps.drums {
    if drum.kind is :tenor or drum.head().is_beyond_limit() { continue }
    if not (cents_above(evened_pitch(drum), median) <= max_cents_down) { return drum.name }
  }

  none
}

// Unless a pitch was asked for, the median is at most 600 cents below each snare that could be
// turned. This has its own numbers and its own formula for cents.
pub spec fn spares_good_snares(corps: Corps) -> Bool {
  if corps.snare_pitch is not none { return true }
  median = median_pitch(corps.drums) else return true
  every drum in corps.drums {
    if drum.kind is :snare and drum.tensions.all(tension => tension <= drum.limit) {
      tuning.interval(evened_pitch(drum), median) <= 600.000001
    }
  }
}

fn decode(bytes: [u8]) -> File {
  text = bytes.utf8() else fail BadFile { message: "the file isn't UTF-8" }
  json.decode_strict<File>(text, accepts_non_finite: false) catch e {
    if e.cause is :not_json and e.offset is some(offset) {
      at = scan.position(text, offset)
      fail BadFile { message: "the file isn't valid JSON at line {at.line}, column {at.column}" }
    }

    fail BadFile { message: "{e}" }
  }
}

// With two drums of one name, one could be given the other's turns.
fn has_distinct_names(drums: [Entry]) -> Bool {
  Set.of(drums.map(drum => unicode.name_key(drum.name))).size == drums.size
}

fn Entry.drum(self) -> Drum {
  // A plan keeps every bolt within the drum's limit, and so within the tuner's `tap_limit`.
  claim if succeeds and @tap_limit is some(tap) { result.membrane().stands_for(tap, result.limit) }
  claim if succeeds and @taps is some(taps) {
    result.tensions.size == taps.size
      and every bolt, tap in taps { result.membrane().stands_for(tap, result.tensions[bolt]) }
  }

  // The pitch now is exactly what the tuner heard, and nothing is corrected without being heard.
  claim if succeeds and @heard_hz is some(heard) {
    result.membrane().sound(result.tensions) is some(now) and now.pitch() == heard
  }

  claim if succeeds { (result.correction is none) == (@heard_hz is none) }

  (tensions, limit, taps) = @readings()
  head = Head { tensions, limit, per_eighth: @spread(tensions) }
  if head.spread_problem() is some(problem) {
    if @trial is none { fail Mistake { problem: "per_eighth {problem}" } }
    fail Mistake { field: "trial", problem: "gives per_eighth {head.per_eighth}, which {problem}" }
  }

  Drum {
    name: @name,
    kind: @kind,
    diameter_inches: @diameter_inches,
    grams_per_square_meter: @grams_per_square_meter,
    limit: head.limit,
    tensions: head.tensions,
    taps,
    per_eighth: head.per_eighth,
    is_from_trial: @trial is not none,
    correction: @correction(head.tensions),
    pitch: @pitch else none,
  }
}

// Returns the tensions and the limit, and the taps that they stand for if they were given that way.
fn Entry.readings(self) -> (Tensions, Tension, Taps?) {
  match (@tensions, @taps) {
    (some(tensions), none) => {
      if @tap_limit is not none {
        fail Mistake { problem: "with tensions, give limit, not tap_limit" }
      }

      limit = @limit else fail Mistake { field: "limit", problem: "is needed" }
      (tensions, limit, none)
    }
    (none, some(now)) => {
      if @limit is not none {
        fail Mistake { problem: "with taps, give tap_limit, not limit" }
      }

      limit = @tap_limit else fail Mistake { field: "tap_limit", problem: "is needed" }
      tensions = List.filled_by(now.size, bolt => @tension_of(now[bolt], "taps[{bolt}]"))
      (tensions, @tension_of(limit, "tap_limit"), Taps { now, limit })
    }
    (none, none) => fail Mistake { problem: "a drum needs taps or tensions" }
    (some(_), some(_)) => fail Mistake { problem: "give taps or tensions, but not both" }
  }
}

// Returns the tension that a reading in this drum's unit stands for.
fn Entry.tension_of(self, reading: F64, field: Str) -> Tension {
  if @taps is none {
    if reading != reading.floor() { fail Mistake { field, problem: "must be a whole number" } }
    return reading.to_int(1, 1_000_000) else fail Mistake { field, problem: "must be 1 to 1000000" }
  }

  tap = Hertz.of(reading) else fail Mistake { field, problem: "must be 1.0 to 20000.0" }
  @membrane().tap_tension(tap)
    else fail Mistake { field, problem: "must stand for a tension of 1 to 1000000 N/m" }
}

fn Entry.correction(self, tensions: Tensions) -> Correction? {
  heard = try @heard_hz
  now = @membrane().sound(tensions) else fail Mistake {
    field: "heard_hz",
    problem: "can't be used, since part of the head is slack and it has no clear tones now",
  }

  model = now.pitch()
  if not (0.5 * model <= heard <= 1.25 * model) {
    fail Mistake {
      field: "heard_hz",
      problem: "must be 0.5 to 1.25 times the model's pitch now, which is {model.to_fixed(2)} Hz. "
        + "You may have read an overtone",
    }
  }

  Correction { heard, model }
}

// The head as the model has it, before any correction.
fn Entry.membrane(self) -> Membrane {
  Membrane { diameter: @diameter_inches, density: @grams_per_square_meter }
}

fn Entry.spread(self, tensions: Tensions) -> Spread {
  match (@per_eighth, @trial) {
    (some(given), none) => given
    (none, some(trial)) => spread_from(@checked_trial(trial, tensions))
    (none, none) => fail Mistake { problem: "a drum needs per_eighth or a trial" }
    (some(_), some(_)) => fail Mistake { problem: "give per_eighth or a trial, but not both" }
  }
}

fn Entry.checked_trial(self, trial: TrialEntry, after: Tensions) -> Trial {
  if not (1 <= trial.bolt <= after.size) {
    fail Mistake { field: "trial.bolt", problem: "must be 1 to {after.size}" }
  }

  if trial.eighths == 0 {
    fail Mistake { field: "trial.eighths", problem: "can't be 0" }
  }

  if trial.before.size != after.size {
    fail Mistake { field: "trial.before", problem: "must list all {after.size} bolts" }
  }

  before = List.filled_by(after.size, i => @tension_of(trial.before[i], "trial.before[{i}]"))
  Trial { bolt: trial.bolt - 1, eighths: trial.eighths, before, after }
}

fn spread_from(trial: Trial) -> Spread {
  changes = trial.per_eighth()
  forbidden = Mistake {
    field: "trial",
    problem: "gives per_eighth {changes}, which must begin with a number from 1 to 100000, and "
      + "have none that's larger in size",
  }

  Spread.of(changes.map(change => Change.of(change) else fail forbidden)) else fail forbidden
}
