// These tests follow the printed steps as a tuner would, with their own arithmetic, and compare
// what happens with what the report promised.
import ./corps { Corps }
import ./head { Tension }
import ./membrane { Membrane }

type Wobble = Int where -500 <= it <= 500
type Near = Int where 0 <= it <= 30
type Far = Int where -12 <= it <= 12
type Bolts = Int where 6 <= it <= 12
type Room = Int where 0 <= it <= 800
type Target = Int where 150 <= it <= 260

fn printed_for(drum: Drum) -> Text {
  describe_corps(matching.tune_corps(Corps { snare_pitch: none, drums: [drum] }))
}

// Returns the words of each row of the table that has this heading.
fn rows_under(report: Str, heading: Str) -> List<List<Text>> {
  paragraph =
    report.split_text("\n\n").first_where(part => part.starts_with(heading)) else return []
  paragraph.lines()[1..].map(line => line.words().map(word => Text(word)))
}

fn number(word: Str) -> Int { word.to_int() else panic("not a whole number: {word}") }

fn eighths(words: [Text]) -> Int {
  if words[0] == "leave" { return 0 }
  expect words[0] == "tighten" or words[0] == "loosen"
  count = number(words[1].strip_suffix("/8") else panic("a turn is in eighths"))
  if words[0] == "tighten" { count } else { -count }
}

// Checks the steps and the totals, and returns the tensions that the steps end with.
fn follow_steps(drum: Drum, report: Str) -> List<Int> {
  count = drum.tensions.size
  var tensions = drum.tensions.map(tension => Int(tension)), totals = List.filled(count, 0)
  for step in rows_under(report, "Step") {
    bolt = number(step[1]) - 1
    totals[bolt] += eighths(step[2..])
    for distance, change in drum.per_eighth {
      for other in Set.of([(bolt + distance) % count, (bolt + count - distance) % count]) {
        tensions[other] += eighths(step[2..]) * change
      }
    }

    expect tensions.all(tension => 0 < tension <= drum.limit)
  }

  stated = rows_under(report, "Bolt")
  if report.contains("No turns are needed") {
    expect totals == List.filled(count, 0)
  } else {
    expect stated.map(row => eighths(row[1..])) == totals
    expect stated.map(row => number(row[row.size - 1])) == tensions
  }

  tensions
}

fn expect_tones(report: Str, sound: Sound) {
  rows = rows_under(report, "Mode")
  for i, tone in sound.tones {
    (low, high) = (tone.low.to_fixed(2), tone.high.to_fixed(2))
    beat = (tone.high - tone.low).to_fixed(2)
    after = if tone.mode.diameters == 0 { "{low} -" } else { "{low} & {high} {beat}" }
    expect rows[i].join(" ").ends_with(after)
  }
}

test "the printed steps are safe, add up, and give the printed tones" (
  wobbles: [Wobble; 12],
  bolts: Bolts,
  near: Near,
  far: Far,
  room: Room,
  target: Target,
) {
  tensions = wobbles[..bolts].map(wobble => Tension(4000 + wobble))
  drum = Drum {
    name: "Tenor",
    kind: :tenor,
    diameter_inches: 16.0,
    grams_per_square_meter: 300.0,
    limit: (tensions.max() else panic("there are bolts")) + room,
    tensions,
    per_eighth: [60, near, near / 4, far],
    pitch: :hertz(F64(target)),
  }

  report = printed_for(drum)

  // The textbook's formula, for a radius of 0.2032 m and 0.3 kg on each square meter.
  needed = 0.3 * (2.0 * 3.14159265 * 0.2032 * F64(target) / 2.40482556).powi(2)
  if needed > F64(drum.limit) { expect report.contains("Refused") }
  if report.contains("Refused") {
    expect not report.contains("/8")
    return
  }

  sound = Membrane { diameter: 16.0, density: 300.0 }.sound(follow_steps(drum, report))
    else panic("a tuned head is taut")
  expect_tones(report, sound)

  // One eighth adds at most 146 / 6 N/m to the mean.
  expect ((sound.pitch() / F64(target)).powi(2) - 1.0).abs() * needed < 146.0 / 6.0 + 0.01
}
