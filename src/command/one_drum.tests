// What the command tells a drum that's left alone, left beating or refused.
import server/scenarios { CommandResult, run_command }
import ../main { summary_of, with_tool }
import ../sample_files { corps_of, even_snare, snare_entry, tenor, tenor_entry }

test "notes follow the band's reference" with scenarios {
  with_tool(() => {
    output = run_command("", input: corps_of([tenor], `"a4_hz": 480`)).stdout
    expect output.starts_with("== Tenor: A3, 240.00 Hz ==")
  })
}

test "a head that's slack in part has tones only after its turns" with scenarios {
  with_tool(() => {
    result = run_command("", input: corps_of([tenor.replace("4050, 3900, 3800", "100, 100, 100")]))
    expect result.exit_code == 0 and result.stdout.contains("part of it is slack")
    expect result.stdout.contains("Mode   Hz after")
  })
}

test "a drum that was tuned, and is entered again, gets no more turns" with scenarios {
  with_tool(() => {
    tensions = [32712, 31772, 33006, 31906, 32757, 32406, 31931, 32941, 31738, 32876, 31953, 32362]
    lead = snare_entry("Lead", tensions, mass: 432, per_eighth: [253, 140])
    file = corps_of([lead], `"snare_pitch": 589`)
    expected = """
      == Lead: 589.00 Hz ==

      The head is on pitch. It still beats, but no safe turns were found that improve it.

      Mode   Hz now             Beats/s  Hz after           Beats/s
      (0,1)  589.19                   -  589.19                   -
      (1,1)  938.64 & 938.92       0.28  938.64 & 938.92       0.28
      (2,1)  1258.20 & 1258.28     0.08  1258.20 & 1258.28     0.08
      (0,2)  1352.43                  -  1352.43                  -
      (3,1)  1563.12 & 1563.20     0.08  1563.12 & 1563.20     0.08

      == Summary ==

      Drum  Target Hz  Hz after  Cents off  Worst beat/s  Steps
      Lead     589.00    589.19       +0.6          0.28      0

      """
    expect run_command("", input: file) == CommandResult { stdout: expected }
  })
}

test "a head that beats, and can't be turned, isn't told that it needs no turns" with scenarios {
  with_tool(() => {
    // Loosening either tight bolt would pull the other past the limit, and the rest can't come up.
    jammed = tenor
      .replace("[60, 20]", "[400, 0, 0, -10]")
      .replace("4050, 3900, 3800, 3950, 4050, 3900", "6000, 5700, 5700, 6000, 5700, 5700")
      .replace(`"A3"`, "261.9")
    result = run_command("", input: corps_of([jammed]))
    expect result.exit_code == 0 and not result.stdout.contains("/8")
    expect not result.stdout.contains("No turns are needed")
    expect not result.stdout.contains("Warning")
    expect result.stdout.contains("It still beats, but no safe turns were found that improve it.")
  })
}

test "turns that leave a head beating come with a warning, and it counts as tuned" with scenarios {
  with_tool(() => {
    tensions = [6000, 5900, 5900, 6000, 5900, 5900]
    stuck = tenor_entry("Tenor", "270", tensions, per_eighth: [200, 0, 0, -10])
    opening = """
      == Tenor: 270.00 Hz ==

      Warning: after these turns, the head beats 15.54 times a second.

      Step  Bolt  Turn
         1     2  loosen  2/8
      """
    result = run_command("", input: corps_of([stuck]))
    expect result.stdout.starts_with(opening)
    expect result.exit_code == 0 and summary_of(result) == """
      Drum   Target Hz  Hz after  Cents off  Worst beat/s  Steps
      Tenor     270.00    270.22       +1.4         15.54      8

      """
  })
}

fn expect_refused(drum: Str, explanation: Str) {
  result = run_command("", input: corps_of([drum.replace("Tenor", "Other"), tenor]))
  (refused, some(rest)) = result.stdout.cut_text("== Tenor") else panic("both drums are printed")
  expect result.exit_code == 1 and result.stderr == ""
  expect refused.contains("Refused: {explanation}\n") and not refused.contains("/8")
  expect rest.contains("tighten 4/8") and rest.contains("refused")
}

test "a refused drum gets a reason and no turns, and the others still get theirs" with scenarios {
  with_tool(() => {
    expect_refused(
      tenor.replace(`"A3"`, "300"),
      "this pitch needs 7611 N/m, which is beyond the limit of 6000 N/m.\n"
        + "With every bolt at the limit, the head would sound 266.37 Hz.",
    )
    expect_refused(
      tenor.replace("6000", "4000"),
      "bolt 1 is at 4050 N/m, which is beyond the limit of 4000 N/m.\n"
        + "Slacken the head, and measure it again.",
    )
    expect_refused(
      tenor.replace("3950", "6001"),
      "bolt 4 is at 6001 N/m, which is beyond the limit of 6000 N/m.\n"
        + "Slacken the head, and measure it again.",
    )
    expect_refused(
      tenor.replace("6000", "4095"),
      "no way was found to reach this pitch in whole eighths, with the head taut\n"
        + "and every bolt within the limit of 4095 N/m. The nearest was 219.07 Hz.",
    )
  })
}

test "the pitch at the limit is rounded down, so that it can be asked for" with scenarios {
  with_tool(() => {
    full = even_snare("A", 30_000, limit: 30_000)
    expected = """
      == A: 600.00 Hz ==

      Refused: this pitch needs 34960 N/m, which is beyond the limit of 30000 N/m.
      With every bolt at the limit, the head would sound 555.80 Hz.

      Mode   Hz now             Beats/s
      (0,1)  555.81                   -
      (1,1)  885.59 & 885.59       0.00
      (2,1)  1186.96 & 1186.96     0.00
      (0,2)  1275.82                  -
      (3,1)  1474.60 & 1474.60     0.00

      == Summary ==

      Drum  Target Hz  Hz after  Cents off  Worst beat/s  Steps
      A        600.00   refused

      """
    expect run_command("", input: corps_of([full], `"snare_pitch": 600`))
      == CommandResult { exit_code: 1, stdout: expected }
    expect run_command("", input: corps_of([full], `"snare_pitch": 555.80`)).exit_code == 0
  })
}

test "the nearest pitch is never printed above the pitch at the limit" with scenarios {
  with_tool(() => {
    jammed = even_snare("Jammed", 30_000, limit: 30_000, per_eighth: [300, 92, 14, -21])
    result = run_command("", input: corps_of([jammed], `"snare_pitch": 540`))
    expect result.stdout.contains("The nearest was 555.80 Hz.\n")
    expect result.stdout.contains("(0,1)  555.81 ")
    expect run_command("", input: corps_of([jammed], `"snare_pitch": 555.80`)).exit_code == 0
  })
}
