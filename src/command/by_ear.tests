// What the command prints for drums with taps, a trial turn or a heard pitch.
import server/scenarios { CommandResult, run_command }
import ../main { expect_rejected, with_tool }
import ../sample_files {
  by_ear, corps_of, snare_entry, tapped_tenor, tenor, tenor_entry, with_heard, with_trial,
}

test "a drum with taps is told what each bolt should read" with scenarios {
  with_tool(() => {
    taps = [383.2, 376.5, 371.9, 377.4, 384.1, 377.8]
    file = corps_of([tapped_tenor("High", "A3", taps, 450, [60, 20, 4])], `"a4_hz": 480`)
    expected = """
      == High: A3, 240.00 Hz ==

      Step  Bolt  Turn         Tap after
         1     1  loosen  2/8      377.8
         2     4  tighten 1/8      380.1
         3     2  tighten 2/8      380.3
         4     5  loosen  2/8      379.2
         5     3  tighten 2/8      379.3
         6     6  tighten 2/8      380.1
         7     3  tighten 1/8      382.0
         8     6  tighten 1/8      382.8

      Bolt  Total        Tap now  Tap after
         1  loosen  2/8    383.2      382.5
         2  tighten 2/8    376.5      383.5
         3  tighten 3/8    371.9      382.0
         4  tighten 1/8    377.4      381.9
         5  loosen  2/8    384.1      382.5
         6  tighten 3/8    377.8      382.8

      Mode   Hz now           Beats/s  Hz after         Beats/s
      (0,1)  237.51                 -  240.07                 -
      (1,1)  377.20 & 379.64     2.44  382.35 & 382.68     0.32
      (2,1)  506.82 & 507.38     0.55  512.66 & 512.70     0.05
      (0,2)  545.32                 -  551.06                 -
      (3,1)  629.97 & 630.00     0.03  636.92 & 636.92     0.00

      == Summary ==

      Drum  Target Hz  Hz after  Cents off  Worst beat/s  Steps
      High     240.00    240.07       +0.5          0.32      8

      """
    expect run_command("", input: file) == CommandResult { stdout: expected }
  })
}

test "a tap that stands for the same tension as the tap_limit isn't beyond it" with scenarios {
  // On this head, taps from 379.991 to 380.035 Hz stand for 4227 N/m.
  (tap, is_beyond) = each((380.03, false), (380.04, true))
  drum = tapped_tenor("Tenor", "235", [378.2, 376.5, tap, 377.4], 380)
  with_tool(() => {
    result = run_command("", input: corps_of([drum]))
    expect result.stdout.contains("Refused: bolt 3 is at") == is_beyond
    expect result.exit_code == if is_beyond { 1 } else { 0 }
  })
}

test "a tap_limit of the taps that a pitch needs ends that refusal, but may leave no way there"
    with scenarios {
  (tap_limit, exit_code, expected) = each(
    ("340", 1, "Refused: this pitch needs taps of 346.7 Hz"),
    ("346.7", 1, "Refused: no way was found"),
    ("346.8", 0, "Low      190.49    190.25"),
  )
  with_tool(() => {
    result = run_command("", input: by_ear.replace("D3", "F3").replace("340", tap_limit))
    expect result.exit_code == exit_code and result.stdout.contains(expected)
  })
}

test "a trial turn gives per_eighth, even from readings beyond the limit" with scenarios {
  with_tool(() => {
    odd = tenor_entry("Odd", "240", [4260, 4180, 4290, 4210, 4150, 4230, 4270], limit: 4400)
    before = [4502.0, 4264.0, 4280.0, 4211.0, 4150.0, 4220.0, 4350.0]
    file = corps_of([with_trial(odd, bolt: 1, eighths: -4, before: before)])
    expected = """
      == Odd: 240.00 Hz ==

      From the trial turn, per_eighth is [61, 21, -3].

      Step  Bolt  Turn
         1     1  loosen  1/8
         2     4  tighten 1/8
         3     7  tighten 1/8
         4     3  loosen  1/8
         5     6  loosen  1/8
         6     2  tighten 2/8
         7     5  tighten 2/8
         8     2  tighten 1/8

      Bolt  Total        N/m now  N/m after
         1  loosen  1/8     4260       4289
         2  tighten 3/8     4180       4315
         3  loosen  1/8     4290       4310
         4  tighten 1/8     4210       4286
         5  tighten 2/8     4150       4272
         6  loosen  1/8     4230       4232
         7  tighten 1/8     4270       4274

      Mode   Hz now           Beats/s  Hz after         Beats/s
      (0,1)  238.49                 -  240.05                 -
      (1,1)  379.11 & 380.87     1.77  382.38 & 382.56     0.18
      (2,1)  509.12 & 509.40     0.28  512.58 & 512.67     0.09
      (0,2)  547.50                 -  551.01                 -
      (3,1)  632.67 & 632.70     0.03  636.84 & 636.86     0.02

      == Summary ==

      Drum  Target Hz  Hz after  Cents off  Worst beat/s  Steps
      Odd      240.00    240.05       +0.3          0.18      8

      """
    expect run_command("", input: file) == CommandResult { stdout: expected }
  })
}

test "a trial's per_eighth comes first, and gives the same report when it's entered"
    with scenarios {
  with_tool(() => {
    // The first head is tuned, the second is refused, and the third is slack in part.
    (limit, tension) = each(("6000", 3950.0), ("4000", 3950.0), ("6000", 100.0))
    given = tenor.replace("6000", limit).replace("3950, 4050", "{tension}, {tension}")
    before = [3990.0, 3880.0, 3800.0, tension, tension, 3880.0]
    tried = with_trial(given, bolt: 1, eighths: 1, before: before)

    plain = run_command("", input: corps_of([given]))
    heading = "== Tenor: A3, 220.00 Hz ==\n\n"
    rest = plain.stdout.strip_prefix(heading) else panic("a report begins with its drum")
    expect run_command("", input: corps_of([tried])) == CommandResult {
      ..plain,
      stdout: "{heading}From the trial turn, per_eighth is [60, 20].\n\n{rest}",
    }
  })
}

test "a drum is tuned by ear, from its taps, a trial turn and its heard pitch" with scenarios {
  with_tool(() => {
    expected = """
      == Low: D3, 160.18 Hz ==

      From the trial turn, per_eighth is [48, 17, 3, 0, -1].

      Step  Bolt  Turn         Tap after
         1     1  loosen  1/8      284.4
         2     5  tighten 2/8      286.6
         3     3  loosen  2/8      286.5
         4     7  tighten 2/8      287.3
         5     2  tighten 2/8      283.1
         6     4  tighten 2/8      288.1
         7     8  tighten 2/8      285.3
         8     5  tighten 1/8      290.0
         9     3  loosen  1/8      287.3
        10     2  tighten 2/8      286.9
        11     4  tighten 2/8      292.2
        12     8  tighten 2/8      289.4
        13     2  tighten 2/8      291.3
        14     8  tighten 1/8      291.6

      Bolt  Total        Tap now  Tap after
         1  loosen  1/8    286.4      291.8
         2  tighten 6/8    281.2      291.4
         3  loosen  3/8    290.3      291.5
         4  tighten 4/8    283.9      292.3
         5  tighten 3/8    282.6      291.3
         6  leave          287.5      291.8
         7  tighten 2/8    283.1      290.9
         8  tighten 5/8    280.4      291.6

      Mode   Hz now           Beats/s  Hz after         Beats/s
      (0,1)  156.30                 -  160.24                 -
      (1,1)  283.77 & 285.03     1.26  291.49 & 291.68     0.19
      (2,1)  380.86 & 381.46     0.60  390.76 & 390.86     0.11
      (0,2)  409.74                 -  420.07                 -
      (3,1)  473.50 & 473.60     0.10  485.51 & 485.52     0.01

      == Summary ==

      Drum  Target Hz  Hz after  Cents off  Worst beat/s  Steps
      Low      160.18    160.24       +0.7          0.19     14

      """
    expect run_command("", input: by_ear) == CommandResult { stdout: expected }
  })
}

test "refusals give taps and corrected pitches" with scenarios {
  with_tool(() => {
    over = tapped_tenor("Over", "230", [378.2, 376.5, 383.0, 377.4], 380)
    drums: List<Text> = [
      with_trial(over, bolt: 3, eighths: 2, before: [378.2, 374.7, 377.6, 375.6]),
      with_heard(tapped_tenor("Full", "228", [378.2, 376.5, 380.0, 377.4], 380), 215.0),
      snare_entry("Jammed", [30_000; 12], limit: 30_000, per_eighth: [300, 110, 30, 0, -9]),
    ]
    file = corps_of(drums, `"snare_pitch": 540`)
    expected = """
      == Over: 230.00 Hz ==

      From the trial turn, per_eighth is [61, 20].

      Refused: bolt 3 is at 383.0 Hz, which is beyond the limit of 380.0 Hz.
      Slacken the head, and measure it again.

      Mode   Hz now           Beats/s
      (0,1)  237.71                 -
      (1,1)  378.01 & 379.49     1.49
      (2,1)  507.58 & 507.63     0.05
      (0,2)  545.70                 -
      (3,1)  630.57 & 630.66     0.09

      == Full: 228.00 Hz ==

      Refused: this pitch needs taps of 401.0 Hz, which is beyond the limit of 380.0 Hz.
      With every bolt at the limit, the head would sound 216.12 Hz.

      Mode   Hz now           Beats/s
      (0,1)  215.00                 -
      (1,1)  377.57 & 378.44     0.88
      (2,1)  506.62 & 506.64     0.02
      (0,2)  544.59                 -
      (3,1)  629.38 & 629.43     0.05

      == Jammed: 540.00 Hz ==

      Refused: no way was found to reach this pitch in whole eighths, with the head taut
      and every bolt within the limit of 30000 N/m. The nearest was 555.80 Hz.

      Mode   Hz now             Beats/s
      (0,1)  555.81                   -
      (1,1)  885.59 & 885.59       0.00
      (2,1)  1186.96 & 1186.96     0.00
      (0,2)  1275.82                  -
      (3,1)  1474.60 & 1474.60     0.00

      == Summary ==

      Drum    Target Hz  Hz after  Cents off  Worst beat/s  Steps
      Over       230.00   refused
      Full       228.00   refused
      Jammed     540.00   refused

      """
    expect run_command("", input: file) == CommandResult { exit_code: 1, stdout: expected }
  })
}

test "a trial in which tightening lowered the bolt is rejected" with scenarios {
  with_tool(() => {
    drum = tapped_tenor("Wrong way", "240", [378.2, 376.5, 371.0, 377.4], 450)
    file = corps_of([with_trial(drum, bolt: 3, eighths: 4, before: [378.2, 380.1, 381.6, 381.0])])
    expect_rejected(
      file,
      `"drums[0].trial": gives per_eighth [-58, -20], which must begin with a number from 1 to `
        + "100000, and have none that's larger in size",
    )
  })
}

test "an overtone that's given as the pitch is rejected" with scenarios {
  with_tool(() => {
    drum = tapped_tenor("Overtone", "240", [378.2, 376.5, 379.0, 377.4], 450)
    file = corps_of([with_heard(drum, 378.0)])
    expect_rejected(
      file,
      `"drums[0].heard_hz": must be 0.5 to 1.25 times the model's pitch now, which is 237.08 Hz. `
        + "You may have read an overtone",
    )
  })
}
