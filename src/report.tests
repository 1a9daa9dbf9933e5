// These tests follow the printed steps as a tuner would, with their own arithmetic, and compare
// what happens with what the report promised.
import ./corps { Corps }
import ./head { Tension }
import ./membrane { Membrane }

type Wobble = Int where -500 <= it <= 500
type Near = Int where 0 <= it <= 30
type Far = Int where -12 <= it <= 12
type Bolts = Int where 6 <= it <= 12
type Room = Int where 0 <= it <= 800
type Target = Int where 150 <= it <= 260

fn printed_for(drum: Drum) -> Text {
  describe_corps(matching.tune_corps(Corps { snare_pitch: none, drums: [drum] }))
}

// Returns the words of each row of the table that has this heading.
fn rows_under(report: Str, heading: Str) -> List<List<Text>> {
  paragraph =
    report.split_text("\n\n").first_where(part => part.starts_with(heading)) else return []
  paragraph.lines()[1..].map(line => line.words().map(word => Text(word)))
}

fn number(word: Str) -> Int { word.to_int() else panic("not a whole number: {word}") }

fn eighths(words: [Text]) -> Int {
  if words[0] == "leave" { return 0 }
  expect words[0] == "tighten" or words[0] == "loosen"
  count = number(words[1].strip_suffix("/8") else panic("a turn is in eighths"))
  if words[0] == "tighten" { count } else { -count }
}

fn turn_bolt(drum: Drum, edit tensions: List<Int>, bolt: Int, amount: Int) {
  count = tensions.size
  for distance, change in drum.per_eighth {
    for other in Set.of([(bolt + distance) % count, (bolt + count - distance) % count]) {
      tensions[other] += amount * change
    }
  }
}

// Checks the steps and the totals, and returns the tensions that the steps end with.
fn follow_steps(drum: Drum, report: Str) -> List<Int> {
  count = drum.tensions.size
  stated = rows_under(report, "Bolt")
  stated_totals = stated.map(row => eighths(row[1..]))
  var tensions = drum.tensions.map(tension => Int(tension)), totals = List.filled(count, 0)
  for i, step in rows_under(report, "Step") {
    (bolt, amount) = (number(step[1]) - 1, eighths(step[2..]))
    expect number(step[0]) == i + 1
    expect amount * stated_totals[bolt] > 0
    expect amount.abs() <= 2 or stated_totals.any(total => 16 * amount.abs() <= total.abs())

    totals[bolt] += amount
    turn_bolt(drum, edit tensions, bolt, amount)
    expect tensions.all(tension => 0 < tension <= drum.limit)
  }

  if report.contains("No turns are needed") {
    expect totals == List.filled(count, 0)
  } else {
    expect stated.map(row => number(row[0])) == List.filled_by(count, bolt => bolt + 1)
    expect stated_totals == totals
    expect stated.map(row => Tension(number(row[row.size - 2]))) == drum.tensions
    expect stated.map(row => number(row[row.size - 1])) == tensions
  }

  tensions
}

fn sound_of(drum: Drum, tensions: [Int]) -> Sound {
  Membrane { diameter: drum.diameter_inches, density: drum.grams_per_square_meter }.sound(tensions)
    else panic("the head is taut")
}

// Checks the whole table of tones, which has two columns for each of these sounds.
fn expect_tones(report: Str, sounds: [Sound]) {
  var expected: List<Text> = ["(0,1)", "(1,1)", "(2,1)", "(0,2)", "(3,1)"]
  for sound in sounds {
    for i, tone in sound.tones {
      (low, high) = (tone.low.to_fixed(2), tone.high.to_fixed(2))
      beat = (tone.high - tone.low).to_fixed(2)
      expected[i].add(if tone.mode.diameters == 0 { " {low} -" } else { " {low} & {high} {beat}" })
    }
  }

  expect rows_under(report, "Mode").map(row => row.join(" ")) == expected
}

test "the printed steps are safe, add up, and give the printed tones" (
  wobbles: [Wobble; 12],
  bolts: Bolts,
  near: Near,
  far: Far,
  room: Room,
  target: Target,
) {
  tensions = wobbles[..bolts].map(wobble => Tension(4000 + wobble))
  drum = Drum {
    name: "Tenor",
    kind: :tenor,
    diameter_inches: 16.0,
    grams_per_square_meter: 300.0,
    limit: (tensions.max() else panic("there are bolts")) + room,
    tensions,
    per_eighth: [60, near, near / 4, far],
    pitch: :hertz(F64(target)),
  }

  report = printed_for(drum)

  // The textbook's formula, for a radius of 0.2032 m and 0.3 kg on each square meter.
  needed = 0.3 * (2.0 * 3.14159265 * 0.2032 * F64(target) / 2.40482556).powi(2)
  expect report.contains("Refused: this pitch needs") == (needed > F64(drum.limit))
  if report.contains("Refused") {
    expect not report.contains("/8")
    return
  }

  sound = sound_of(drum, follow_steps(drum, report))
  expect_tones(report, [sound_of(drum, tensions), sound])

  // One eighth adds at most 146 / 6 N/m to the mean.
  expect ((sound.pitch() / F64(target)).powi(2) - 1.0).abs() * needed < 146.0 / 6.0 + 0.01
}
