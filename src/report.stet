// The text that the command prints.
import unicode
import ./corps { Corps, Drum }
import ./membrane { Mode, Sound }

pub fn describe_corps(corps: Corps) -> Text { corps.drums.map(describe_drum).join("\n") }

fn describe_drum(drum: Drum) -> Text {
  heading = "== {drum.name} ==\n\n"
  sound = drum.membrane().sound(drum.tensions)
    else return heading
      + "The head is so uneven that part of it is slack, so it has no clear tones now.\n"

  heading + tone_table([("now", sound)])
}

// Has two columns for each sound, which are its tones and their beats.
fn tone_table(sounds: [(Str, Sound)]) -> Text {
  var heading: List<Text> = ["Mode"]
  for (time, _) in sounds { heading.append(["Hz {time}", "Beats/s"]) }

  var rows: List<List<Text>> = [heading]
  for mode in Mode.all {
    var row: List<Text> = ["({mode.diameters},{mode.circles})"]
    for (_, sound) in sounds {
      tone = sound.tones[Int(mode)]
      row.append(
        if mode.is_pair() {
          ["{hertz(tone.low)} & {hertz(tone.high)}", hertz(tone.beat())]
        } else {
          [hertz(tone.low), "-"]
        }
      )
    }

    rows.push(row)
  }

  unicode.format_table(rows, [:left, :left, :right, :left, :right])
}

fn hertz(frequency: F64) -> Text { frequency.to_fixed(2) }
