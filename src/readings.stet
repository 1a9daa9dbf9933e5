// What a drum's bolts read, as the report prints it: in the unit that the tuner measured them in.
import ./corps { Drum }
import ./membrane { Membrane }

// A tuner who taps can check each bolt as it's turned, so is told what it should read.
pub table Unit | symbol: Str | heading: Str | decimals: Int | is_shown_at_each_step: Bool {
  tension      | "N/m"       | "N/m"        | 0             | false
  tap          | "Hz"        | "Tap"        | 1             | true
}

// `now` and `limit` are the tuner's own figures, and don't come from their rounded tensions.
pub type Readings { pub readonly unit: Unit, now: List<F64>, limit: F64, membrane: Membrane }

pub fn Readings.new(drum: Drum) -> Readings {
  (unit, now, limit) = match drum.taps {
    some(taps) => (Unit.tap, taps.now.map(tap => F64(tap)), F64(taps.limit))
    none => (Unit.tension, drum.tensions.map(tension => F64(tension)), F64(drum.limit))
  }

  Readings { unit, now, limit, membrane: drum.membrane() }
}

pub fn Readings.given_at(self, bolt: Size) -> Text { @format(@now[bolt]) }

pub fn Readings.given_limit(self) -> Text { @format(@limit) }

// Returns what a bolt will read once it has this tension.
pub fn Readings.predicted(self, tension: Int) -> Text {
  match @unit {
    :tension => "{tension}"
    :tap => @format(@membrane.tap(F64(tension)))
  }
}

// This is rounded up, so that with a limit of as much, the pitch isn't said to need more. It may
// still be out of reach, since whole eighths seldom put every bolt right at the limit.
pub fn Readings.needed_for(self, pitch: F64) -> Text {
  needed = @membrane.even_tension(pitch).ceil()
  match @unit {
    :tension => @format(needed)
    :tap => "taps of {@format(round_up(@membrane.tap(needed)))}"
  }
}

fn Readings.format(self, reading: F64) -> Text { reading.to_fixed(@unit.decimals) }

// Rounds up to a tenth. `ceil` wouldn't do, since multiplying by 10 can itself round down.
fn round_up(frequency: F64) -> F64 {
  claim if 0.0 <= frequency <= 1.0e9 { frequency <= result < frequency + 0.101 }

  tenths = (frequency * 10.0).round()
  if tenths / 10.0 >= frequency { tenths / 10.0 } else { (tenths + 1.0) / 10.0 }
}
