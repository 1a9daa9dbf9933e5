// These helpers follow the printed steps as a tuner would, with the tests' own arithmetic, and
// compare what happens with what the report promised.
import ./corps { Corps, Drum }
import ./matching
import ./membrane { Sound }
import ./plain_drum {
  fastest_beat, head_error, interval, is_overtightened, mean, snares_median, sound_of,
  textbook_pitch, textbook_tap, turn_bolt,
}
import ./report { describe_corps }

pub fn printed_for(drum: Drum) -> Text {
  describe_corps(matching.tune_corps(Corps { snare_pitch: none, drums: [drum] }))
}

// Returns the words of each row of the table that has this heading.
pub fn rows_under(report: Str, heading: Str) -> List<List<Text>> {
  paragraph =
    report.split_text("\n\n").first_where(part => part.starts_with(heading)) else return []
  paragraph.lines()[1..].map(line => line.words().map(word => Text(word)))
}

pub fn number(word: Str) -> Int { word.to_int() else panic("not a whole number: {word}") }

pub fn decimal(word: Str) -> F64 { word.to_float() else panic("not a number: {word}") }

pub fn eighths(words: [Text]) -> Int {
  if words[0] == "leave" { return 0 }
  expect words[0] == "tighten" or words[0] == "loosen"
  count = number(words[1].strip_suffix("/8") else panic("a turn is in eighths"))
  if words[0] == "tighten" { count } else { -count }
}

// Returns how a tension should be printed for this drum.
pub fn shown(drum: Drum, tension: Int) -> Text {
  if drum.taps is none { "{tension}" } else { textbook_tap(drum, F64(tension)).to_fixed(1) }
}

// Checks the steps and the totals, and returns the tensions that the steps end with.
pub fn follow_steps(drum: Drum, report: Str) -> List<Int> {
  count = drum.tensions.size
  stated = rows_under(report, "Bolt")
  stated_totals = stated.map(row => eighths(row[1..]))
  var tensions = drum.tensions.map(tension => Int(tension)), totals = List.filled(count, 0)
  for i, step in rows_under(report, "Step") {
    (bolt, amount) = (number(step[1]) - 1, eighths(step[2..]))
    expect number(step[0]) == i + 1
    expect amount * stated_totals[bolt] > 0
    expect amount.abs() <= 2 or stated_totals.any(total => 16 * amount.abs() <= total.abs())

    totals[bolt] += amount
    turn_bolt(drum, edit tensions, bolt, amount)
    expect tensions.all(tension => 0 < tension <= drum.limit)
    if drum.taps is some(taps) {
      expect tensions.all(tension => textbook_tap(drum, F64(tension)) <= taps.limit)
      expect step[4..] == [shown(drum, tensions[bolt])]
    } else {
      expect step.size == 4
    }
  }

  if report.contains("No turns are needed") or report.contains("no safe turns were found") {
    expect totals == List.filled(count, 0)
  } else {
    expect stated.map(row => number(row[0])) == List.filled_by(count, bolt => bolt + 1)
    expect stated_totals == totals
    expect stated.map(row => row[row.size - 2]) == match drum.taps {
      some(taps) => taps.now.map(tap => tap.to_fixed(1))
      none => drum.tensions.map(tension => "{tension}")
    }

    expect stated.map(row => row[row.size - 1]) == tensions.map(tension => shown(drum, tension))
  }

  tensions
}

// Checks the whole table of tones, which has two columns for each of these sounds.
pub fn expect_tones(report: Str, sounds: [Sound]) {
  var expected: List<Text> = ["(0,1)", "(1,1)", "(2,1)", "(0,2)", "(3,1)"]
  for sound in sounds {
    for i, tone in sound.tones {
      (low, high) = (tone.low.to_fixed(2), tone.high.to_fixed(2))
      beat = (tone.high - tone.low).to_fixed(2)
      expected[i].add(if tone.mode.diameters == 0 { " {low} -" } else { " {low} & {high} {beat}" })
    }
  }

  expect rows_under(report, "Mode").map(row => row.join(" ")) == expected
}

// Checks one drum's section and its row of the summary. Returns its new pitch, unless it's refused.
fn follow_drum(drum: Drum, target: F64, section: Str, summary: [Text]) -> F64? {
  expect section.starts_with("{drum.name}: {target.to_fixed(2)} Hz ==\n")
  expect summary[..2].join(" ") == "{drum.name} {target.to_fixed(2)}"

  now = sound_of(drum, drum.tensions)
  needed = (target / textbook_pitch(drum, 1.0)).powi(2)
  is_too_high = needed > F64(drum.limit) + 1.0e-6  // A lowered pitch can be the limit's own.
  expect section.contains("Refused: bolt") == is_overtightened(drum)
  need = if drum.taps is none {
    "{needed.ceil()} N/m"
  } else {
    "taps of {((10.0 * textbook_tap(drum, needed.ceil())).ceil() / 10.0).to_fixed(1)} Hz"
  }

  expect section.contains("Refused: this pitch needs {need}")
    == (is_too_high and not is_overtightened(drum))
  if section.contains("Refused") {
    expect not section.contains("/8") and summary[2..] == ["refused"]
    expect_tones(section, [now])
    return none
  }

  after = sound_of(drum, follow_steps(drum, section))
  expect_tones(section, [now, after])

  var changes = List.filled(drum.tensions.size, 0)
  turn_bolt(drum, edit changes, 0, 1)
  one_eighth = interval(textbook_pitch(drum, needed + mean(changes)), target)
  reached = after.tones[0].low
  off = interval(reached, target)
  tolerance = one_eighth.clamp(3.0, 50.0)
  expect off.abs() <= tolerance
  if section.contains("/8") and interval(now.tones[0].low, target).abs() <= tolerance {
    expect head_error(now, target) - head_error(after, target) >= 0.10
  }

  fastest = fastest_beat(after)
  expect summary[2] == reached.to_fixed(2) and (decimal(summary[3]) - off).abs() <= 0.05
  expect summary[4] == fastest.to_fixed(2)
  expect number(summary[5]) == rows_under(section, "Step").size
  expect section.contains("Warning") == (summary[5] != "0" and decimal(summary[4]) > 2.0)
  reached
}

pub data Followed { refused: List<Text> = [], lowered_for: Text? = none }

// Checks the whole report for a corps whose pitches are in Hz, and whose names are single words.
pub fn follow_corps(band: Corps) -> Followed {
  results = matching.tune_corps(band)
  report = describe_corps(results)
  sections = report.split_text("== ").list()[1..]
  expect sections.size == band.drums.size + 1
  closing = sections[band.drums.size]
  summary = rows_under(closing, "Drum")
  expect summary.size == band.drums.size

  weakest = band.drums.first_where(drum => closing.contains("lowered so that {drum.name} can"))
  var followed = Followed {}, snare_pitches = List<F64>()
  for i, drum in band.drums {
    // The report rounds its targets, so this takes the exact one and checks it.
    target = results.verdicts[i].target
    if (drum.pitch else band.snare_pitch) is some(:hertz(asked)) {
      expect target == asked
    } else if weakest is some(weak) {
      expect sound_of(weak, weak.tensions).pitch() <= target < snares_median(band)
      expect interval(snares_median(band), target) <= 100.0
    } else {
      expect (target - snares_median(band)).abs() < 1.0e-6
    }

    match follow_drum(drum, target, sections[i], summary[i]) {
      some(reached) => if drum.kind is :snare { snare_pitches.push(reached) }
      none => followed.refused.push(drum.name)
    }
  }

  if snare_pitches.sorted_by(pitch => pitch) is [lowest, .., highest] {
    expect closing.contains("snares beat {(highest - lowest).to_fixed(2)} times a second")
  } else {
    expect not closing.contains("snares beat")
  }

  if weakest is some(weak) { followed.lowered_for = Text(weak.name) }
  followed
}
