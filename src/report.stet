// The text that the command prints. Bolts count from 1 here.
import unicode
import ./corps { Drum }
import ./membrane { Mode, Sound }
import ./pitch { cents_above }
import ./plan { Plan }
import ./readings { Readings }
import ./tuning { Refusal, Tuning }
import ./verdict { Results, Verdict }

// Turns that leave a head beating more often than this each second come with a warning.
const tolerable_beat = 2.0

pub fn describe_corps(results: Results) -> Text {
  var paragraphs = results.verdicts.flat_map(describe_drum)
  paragraphs.append(["== Summary ==\n", summary_table(results.verdicts)])
  if results.snares_lowered_for is some(name) {
    paragraphs.push("The snares' pitch was lowered so that {name} can reach it.\n")
  }

  if snare_spread(results.verdicts) is some(spread) {
    paragraphs.push("The highest and lowest tuned snares beat {hertz(spread)} times a second.\n")
  }

  paragraphs.join("\n")
}

// Returns paragraphs, each of which ends with a line break.
fn describe_drum(verdict: Verdict) -> List<Text> {
  drum = verdict.drum
  var paragraphs: List<Text> = ["== {drum.name}: {describe_target(verdict)} ==\n"]
  if drum.is_from_trial {
    paragraphs.push("From the trial turn, per_eighth is {drum.per_eighth}.\n")
  }

  var sounds = List<(Str, Sound)>()
  if drum.membrane().sound(drum.tensions) is some(now) {
    sounds.push(("now", now))
  } else {
    paragraphs.push(
      "The head is so uneven that part of it is slack, so it has no clear tones now.\n"
    )
  }

  match verdict.outcome {
    :refused(refusal) => paragraphs.push("Refused: {explain(refusal, drum, verdict.target)}\n")
    :tuned(tuning) => {
      paragraphs.append(describe_turns(tuning, Readings(drum)))
      sounds.push(("after", tuning.sound))
    }
  }

  if not sounds.is_empty() { paragraphs.push(tone_table(sounds)) }
  paragraphs
}

fn describe_target(verdict: Verdict) -> Text {
  frequency = "{hertz(verdict.target)} Hz"
  if verdict.note is some(name) { "{name}, {frequency}" } else { frequency }
}

fn explain(refusal: Refusal, drum: Drum, target: F64) -> Text {
  readings = Readings(drum)
  unit = readings.unit.symbol
  limit = "the limit of {readings.given_limit()} {unit}"
  highest = round_down(tuning.highest_pitch(drum.head(), drum.membrane()))
  match refusal {
    :already_beyond_limit => {
      bolt = drum.tensions.find_max_by(tension => tension) else panic("a head has bolts")
      "bolt {bolt + 1} is at {readings.given_at(bolt)} {unit}, which is beyond {limit}.\n"
        + "Slacken the head, and measure it again."
    }
    :needs_more_than_limit => {
      "this pitch needs {readings.needed_for(target)} {unit}, which is beyond {limit}.\n"
        + "With every bolt at the limit, the head would sound {hertz(highest)} Hz."
    }
    :out_of_reach(nearest) => {
      reason = "no way was found to reach this pitch in whole eighths, with the head taut\n"
        + "and every bolt within {limit}."
      near = nearest else return reason

      // Rounding mustn't turn it into a pitch that needs more than the limit.
      "{reason} The nearest was {hertz(min(near, highest))} Hz."
    }
  }
}

fn describe_turns(tuning: Tuning, readings: Readings) -> List<Text> {
  beat = hertz(tuning.sound.worst_beat())
  if tuning.plan.steps.is_empty() {
    if beat == "0.00" { return ["No turns are needed.\n"] }
    return ["The head is on pitch. It still beats, but no safe turns were found that improve it.\n"]
  }

  var paragraphs = List<Text>()
  if (beat.to_float() else panic("a beat prints as a number")) > tolerable_beat {
    paragraphs.push("Warning: after these turns, the head beats {beat} times a second.\n")
  }

  paragraphs.push(step_table(tuning.plan, readings))
  if not tuning.cant_come_up.is_empty() {
    paragraphs.push(tuning.cant_come_up.map(explain_cant_come_up).join(""))
  }

  paragraphs + [bolt_table(tuning.plan, readings)]
}

fn explain_cant_come_up(bolt: Size) -> Text {
  "Bolt {bolt + 1} can't come up: another eighth down would leave a bolt slack "
    + "or beyond the limit.\n"
}

fn step_table(plan: Plan, readings: Readings) -> Text {
  var rows: List<List<Text>> = [["Step", "Bolt", "Turn"]]
  for i, step in plan.steps {
    rows.push(["{i + 1}", "{step.bolt + 1}", turn(step.eighths)])
  }

  if readings.unit.is_shown_at_each_step {
    rows[0].push("{readings.unit.heading} after")
    for i, tension in plan.turned_tensions() { rows[i + 1].push(readings.predicted(tension)) }
  }

  unicode.format_table(rows, [:right, :right, :left, :right])
}

fn bolt_table(plan: Plan, readings: Readings) -> Text {
  measure = readings.unit.heading
  var rows: List<List<Text>> = [["Bolt", "Total", "{measure} now", "{measure} after"]]
  for bolt, total in plan.totals {
    after = readings.predicted(plan.tensions[bolt])
    rows.push(["{bolt + 1}", turn(total), readings.given_at(bolt), after])
  }

  unicode.format_table(rows, [:right, :left, :right, :right])
}

// Eighths aren't reduced, so that steps can be added up by eye.
fn turn(eighths: Int) -> Text {
  if eighths > 0 {
    "tighten {eighths}/8"
  } else if eighths < 0 {
    "loosen  {-eighths}/8"
  } else {
    "leave"
  }
}

// Has two columns for each sound, which are its tones and their beats.
fn tone_table(sounds: [(Str, Sound)]) -> Text {
  var heading: List<Text> = ["Mode"]
  for (time, _) in sounds { heading.append(["Hz {time}", "Beats/s"]) }

  var rows: List<List<Text>> = [heading]
  for mode in Mode.all {
    var row: List<Text> = ["({mode.diameters},{mode.circles})"]
    for (_, sound) in sounds {
      tone = sound.tones[Int(mode)]
      row.append(
        if mode.is_pair() {
          ["{hertz(tone.low)} & {hertz(tone.high)}", hertz(tone.beat())]
        } else {
          [hertz(tone.low), "-"]
        }
      )
    }

    rows.push(row)
  }

  unicode.format_table(rows, [:left, :left, :right, :left, :right])
}

fn summary_table(verdicts: [Verdict]) -> Text {
  var rows: List<List<Text>> = [
    ["Drum", "Target Hz", "Hz after", "Cents off", "Worst beat/s", "Steps"],
  ]
  for verdict in verdicts {
    var row: List<Text> = [Text(verdict.drum.name), hertz(verdict.target)]
    row.append(match verdict.outcome {
      :tuned(tuning) => summarize(tuning, verdict.target)
      :refused(_) => ["refused"]
    })

    rows.push(row)
  }

  unicode.format_table(rows, [:left, :right, :right, :right, :right, :right])
}

fn summarize(tuning: Tuning, target: F64) -> List<Text> {
  reached = tuning.sound.pitch()
  [
    hertz(reached),
    cents(cents_above(reached, target)),
    hertz(tuning.sound.worst_beat()),
    "{tuning.plan.steps.size}",
  ]
}

// Returns none unless two or more snares were tuned.
fn snare_spread(verdicts: [Verdict]) -> F64? {
  pitches = verdicts.filter_map(verdict => {
    if verdict.drum.kind is :snare and verdict.outcome is :tuned(tuning) {
      tuning.sound.pitch()
    } else {
      none
    }
  })

  [lowest, .., highest] = pitches.sorted_by(pitch => pitch) else return none
  highest - lowest
}

fn cents(amount: F64) -> Text {
  size = amount.abs().to_fixed(1)
  if size == "0.0" { size } else if amount > 0.0 { "+{size}" } else { "-{size}" }
}

fn hertz(frequency: F64) -> Text { frequency.to_fixed(2) }

// Rounds down to a hundredth. `floor` wouldn't do, since multiplying by 100 can itself round up.
fn round_down(frequency: F64) -> F64 {
  claim if 0.0 <= frequency <= 1.0e9 { frequency - 0.0101 < result <= frequency }

  hundredths = (frequency * 100.0).round()
  if hundredths / 100.0 <= frequency { hundredths / 100.0 } else { (hundredths - 1.0) / 100.0 }
}
