// What the command tells a drum that's hard to tune, left alone, left beating or refused.
import server/scenarios { CommandResult, run_command }
import ../main { summary_of, with_tool }
import ../sample_files { corps_of, even_snare, snare_entry, tenor, tenor_entry }

test "notes follow the band's reference" with scenarios {
  with_tool(() => {
    output = run_command("", input: corps_of([tenor], `"a4_hz": 480`)).stdout
    expect output.starts_with("== Tenor: A3, 240.00 Hz ==")
  })
}

test "a head that's slack in part has tones only after its turns" with scenarios {
  with_tool(() => {
    result = run_command("", input: corps_of([tenor.replace("4050, 3900, 3800", "100, 100, 100")]))
    expect result.exit_code == 0 and result.stdout.contains("part of it is slack")
    expect result.stdout.contains("Mode   Hz after")
  })
}

test "a head that's slack in part is told so, and gets its steps" with scenarios {
  with_tool(() => {
    tensions = [3000, 3000, 3000, 300, 300, 300]
    file = corps_of([tenor_entry("New head", "200", tensions, 7000, per_eighth: [200, 70, 15])])
    expected = """
      == New head: 200.00 Hz ==

      The head is so uneven that part of it is slack, so it has no clear tones now.

      Step  Bolt  Turn
         1     1  loosen  2/8
         2     4  tighten 2/8
         3     2  tighten 1/8
         4     5  tighten 2/8
         5     3  loosen  2/8
         6     6  tighten 2/8
         7     1  loosen  2/8
         8     4  tighten 2/8
         9     5  tighten 2/8
        10     3  loosen  2/8
        11     6  tighten 2/8
        12     1  loosen  1/8
        13     4  tighten 2/8
        14     5  tighten 2/8
        15     3  loosen  1/8
        16     6  tighten 2/8
        17     4  tighten 2/8
        18     6  tighten 2/8
        19     4  tighten 2/8
        20     6  tighten 2/8
        21     4  tighten 2/8
        22     6  tighten 2/8

      Bolt  Total         N/m now  N/m after
         1  loosen  5/8      3000       2925
         2  tighten 1/8      3000       2860
         3  loosen  5/8      3000       2925
         4  tighten 12/8      300       2965
         5  tighten 6/8       300       3030
         6  tighten 12/8      300       2965

      Mode   Hz after         Beats/s
      (0,1)  199.04                 -
      (1,1)  317.12 & 317.13     0.01
      (2,1)  425.01 & 425.02     0.01
      (0,2)  456.89                 -
      (3,1)  527.98 & 527.99     0.00

      == Summary ==

      Drum      Target Hz  Hz after  Cents off  Worst beat/s  Steps
      New head     200.00    199.04       -8.3          0.01     22

      """
    expect run_command("", input: file) == CommandResult { stdout: expected }
  })
}

test "a head that passes would overstress gets its steps in another order" with scenarios {
  with_tool(() => {
    tensions = [36000, 36100, 35900, 36050, 35950, 30000]
    drum = snare_entry("One loose", tensions, per_eighth: [400, 150, 40])
    file = corps_of([drum], `"snare_pitch": 632`)
    expected = """
      == One loose: 632.00 Hz ==

      Step  Bolt  Turn
         1     6  tighten 2/8
         2     3  tighten 2/8
         3     6  tighten 2/8
         4     5  loosen  2/8
         5     6  tighten 2/8
         6     4  tighten 2/8
         7     6  tighten 2/8
         8     6  tighten 2/8
         9     2  tighten 2/8
        10     1  loosen  2/8
        11     6  tighten 2/8
        12     6  tighten 2/8
        13     3  tighten 2/8
        14     6  tighten 2/8
        15     6  tighten 2/8
        16     3  tighten 2/8
        17     5  loosen  1/8
        18     6  tighten 2/8
        19     1  loosen  1/8
        20     6  tighten 2/8
        21     2  tighten 1/8
        22     4  tighten 1/8
        23     6  tighten 1/8

      Bolt  Total         N/m now  N/m after
         1  loosen  3/8     36000      38820
         2  tighten 3/8     36100      38790
         3  tighten 6/8     35900      38960
         4  tighten 3/8     36050      38740
         5  loosen  3/8     35950      38770
         6  tighten 23/8    30000      38540

      Mode   Hz now             Beats/s  Hz after           Beats/s
      (0,1)  599.95                   -  631.85                   -
      (1,1)  945.70 & 965.50      19.80  1006.66 & 1006.84     0.18
      (2,1)  1275.58 & 1281.70     6.11  1349.33 & 1349.35     0.03
      (0,2)  1380.31                  -  1450.35                  -
      (3,1)  1588.20 & 1589.09     0.88  1676.33 & 1676.33     0.00

      == Summary ==

      Drum       Target Hz  Hz after  Cents off  Worst beat/s  Steps
      One loose     632.00    631.85       -0.4          0.18     23

      """
    expect run_command("", input: file) == CommandResult { stdout: expected }
  })
}

test "a drum that was tuned, and is entered again, gets no more turns" with scenarios {
  with_tool(() => {
    tensions = [32712, 31772, 33006, 31906, 32757, 32406, 31931, 32941, 31738, 32876, 31953, 32362]
    lead = snare_entry("Lead", tensions, mass: 432, per_eighth: [253, 140])
    file = corps_of([lead], `"snare_pitch": 589`)
    expected = """
      == Lead: 589.00 Hz ==

      The head is on pitch. It still beats, but no safe turns were found that improve it.

      Mode   Hz now             Beats/s  Hz after           Beats/s
      (0,1)  589.19                   -  589.19                   -
      (1,1)  938.64 & 938.92       0.28  938.64 & 938.92       0.28
      (2,1)  1258.20 & 1258.28     0.08  1258.20 & 1258.28     0.08
      (0,2)  1352.43                  -  1352.43                  -
      (3,1)  1563.12 & 1563.20     0.08  1563.12 & 1563.20     0.08

      == Summary ==

      Drum  Target Hz  Hz after  Cents off  Worst beat/s  Steps
      Lead     589.00    589.19       +0.6          0.28      0

      """
    expect run_command("", input: file) == CommandResult { stdout: expected }
  })
}

test "a head that beats, and can't be turned, isn't told that it needs no turns" with scenarios {
  with_tool(() => {
    // Loosening either tight bolt would pull the other past the limit, and the rest can't come up.
    jammed = tenor
      .replace("[60, 20]", "[400, 0, 0, -10]")
      .replace("4050, 3900, 3800, 3950, 4050, 3900", "6000, 5700, 5700, 6000, 5700, 5700")
      .replace(`"A3"`, "261.9")
    result = run_command("", input: corps_of([jammed]))
    expect result.exit_code == 0 and not result.stdout.contains("/8")
    expect not result.stdout.contains("No turns are needed")
    expect not result.stdout.contains("Warning")
    expect result.stdout.contains("It still beats, but no safe turns were found that improve it.")
  })
}

test "turns that leave a head beating come with a warning, and it counts as tuned" with scenarios {
  with_tool(() => {
    tensions = [6000, 5900, 5900, 6000, 5900, 5900]
    stuck = tenor_entry("Tenor", "270", tensions, per_eighth: [200, 0, 0, -10])
    opening = """
      == Tenor: 270.00 Hz ==

      Warning: after these turns, the head beats 15.54 times a second.

      Step  Bolt  Turn
         1     2  loosen  2/8
      """
    result = run_command("", input: corps_of([stuck]))
    expect result.stdout.starts_with(opening)
    expect result.exit_code == 0 and summary_of(result) == """
      Drum   Target Hz  Hz after  Cents off  Worst beat/s  Steps
      Tenor     270.00    270.22       +1.4         15.54      8

      """
  })
}

fn expect_refused(drum: Str, explanation: Str) {
  result = run_command("", input: corps_of([drum.replace("Tenor", "Other"), tenor]))
  (refused, some(rest)) = result.stdout.cut_text("== Tenor") else panic("both drums are printed")
  expect result.exit_code == 1 and result.stderr == ""
  expect refused.contains("Refused: {explanation}\n") and not refused.contains("/8")
  expect rest.contains("tighten 4/8") and rest.contains("refused")
}

test "a refused drum gets a reason and no turns, and the others still get theirs" with scenarios {
  with_tool(() => {
    expect_refused(
      tenor.replace(`"A3"`, "300"),
      "this pitch needs 7611 N/m, which is beyond the limit of 6000 N/m.\n"
        + "With every bolt at the limit, the head would sound 266.37 Hz.",
    )
    expect_refused(
      tenor.replace("6000", "4000"),
      "bolt 1 is at 4050 N/m, which is beyond the limit of 4000 N/m.\n"
        + "Slacken the head, and measure it again.",
    )
    expect_refused(
      tenor.replace("3950", "6001"),
      "bolt 4 is at 6001 N/m, which is beyond the limit of 6000 N/m.\n"
        + "Slacken the head, and measure it again.",
    )
    expect_refused(
      tenor.replace("6000", "4095"),
      "no way was found to reach this pitch in whole eighths, with the head taut\n"
        + "and every bolt within the limit of 4095 N/m. The nearest was 219.07 Hz.",
    )
  })
}

test "a pitch that would overstress the head is refused, with the nearest that wouldn't"
    with scenarios {
  with_tool(() => {
    stiff = tenor_entry("Stiff", "224", [3000, 2600, 2600], limit: 4000, per_eighth: [10, 10])
    file = corps_of([stiff])
    expected = """
      == Stiff: 224.00 Hz ==

      Refused: no way was found to reach this pitch in whole eighths, with the head taut
      and every bolt within the limit of 4000 N/m. The nearest was 220.06 Hz.

      Mode   Hz now           Beats/s
      (0,1)  191.58                 -
      (1,1)  303.81 & 306.44     2.64
      (2,1)  408.53 & 408.67     0.14
      (0,2)  440.02                 -
      (3,1)  507.39 & 507.39     0.01

      == Summary ==

      Drum   Target Hz  Hz after  Cents off  Worst beat/s  Steps
      Stiff     224.00   refused

      """
    expect run_command("", input: file) == CommandResult { exit_code: 1, stdout: expected }
  })
}

test "the pitch at the limit is rounded down, so that it can be asked for" with scenarios {
  with_tool(() => {
    full = even_snare("A", 30_000, limit: 30_000)
    expected = """
      == A: 600.00 Hz ==

      Refused: this pitch needs 34960 N/m, which is beyond the limit of 30000 N/m.
      With every bolt at the limit, the head would sound 555.80 Hz.

      Mode   Hz now             Beats/s
      (0,1)  555.81                   -
      (1,1)  885.59 & 885.59       0.00
      (2,1)  1186.96 & 1186.96     0.00
      (0,2)  1275.82                  -
      (3,1)  1474.60 & 1474.60     0.00

      == Summary ==

      Drum  Target Hz  Hz after  Cents off  Worst beat/s  Steps
      A        600.00   refused

      """
    expect run_command("", input: corps_of([full], `"snare_pitch": 600`))
      == CommandResult { exit_code: 1, stdout: expected }
    expect run_command("", input: corps_of([full], `"snare_pitch": 555.80`)).exit_code == 0
  })
}

test "the nearest pitch is never printed above the pitch at the limit" with scenarios {
  with_tool(() => {
    jammed = even_snare("Jammed", 30_000, limit: 30_000, per_eighth: [300, 92, 14, -21])
    result = run_command("", input: corps_of([jammed], `"snare_pitch": 540`))
    expect result.stdout.contains("The nearest was 555.80 Hz.\n")
    expect result.stdout.contains("(0,1)  555.81 ")
    expect run_command("", input: corps_of([jammed], `"snare_pitch": 555.80`)).exit_code == 0
  })
}
