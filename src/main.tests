// These tests run the real main on a simulated machine. Those in command/ do too, by subject, and
// use the helpers here.
import server/scenarios { CommandResult, run_command, start_command }
import ./sample_files { corps_of, even_snare, snare_entry, tenor, tenor_entry }

// Runs a test's commands on a machine whose file corps.json has one tenor.
pub fn with_tool(scene: fn()) {
  scenarios.run(main, autostart: false, files: [("corps.json", corps_of([tenor]))], scene)
}

pub fn summary_of(result: CommandResult) -> Str {
  result.stdout.cut_text("== Summary ==\n\n").1 else panic("a report has a summary")
}

pub fn expect_rejected(input: Str, message: Str) {
  expect run_command("", input: input)
    == CommandResult { exit_code: 2, stderr: "drumhead: {message}\n" }
}

test "prints a drum's steps, totals and tones" with scenarios {
  with_tool(() => {
    expected = """
      == Tenor: A3, 220.00 Hz ==

      Step  Bolt  Turn
         1     1  loosen  1/8
         2     4  tighten 1/8
         3     2  tighten 2/8
         4     5  loosen  1/8
         5     3  tighten 2/8
         6     6  tighten 2/8
         7     3  tighten 2/8
         8     6  tighten 2/8

      Bolt  Total        N/m now  N/m after
         1  loosen  1/8     4050       4110
         2  tighten 2/8     3900       4080
         3  tighten 4/8     3800       4100
         4  tighten 1/8     3950       4070
         5  loosen  1/8     4050       4090
         6  tighten 4/8     3900       4100

      Mode   Hz now           Beats/s  Hz after         Beats/s
      (0,1)  215.89                 -  219.97                 -
      (1,1)  342.60 & 345.34     2.74  350.36 & 350.62     0.26
      (2,1)  460.59 & 461.22     0.63  469.74 & 469.78     0.04
      (0,2)  495.73                 -  504.93                 -
      (3,1)  572.59 & 572.64     0.05  583.60 & 583.60     0.00

      == Summary ==

      Drum   Target Hz  Hz after  Cents off  Worst beat/s  Steps
      Tenor     220.00    219.97       -0.2          0.26      8

      """
    expect run_command("corps.json") == CommandResult { stdout: expected }
    expect run_command("", input: corps_of([tenor])) == CommandResult { stdout: expected }
  })
}

fn expect_refused(drum: Str, explanation: Str) {
  result = run_command("", input: corps_of([drum.replace("Tenor", "Other"), tenor]))
  (refused, some(rest)) = result.stdout.cut_text("== Tenor") else panic("both drums are printed")
  expect result.exit_code == 1 and result.stderr == ""
  expect refused.contains("Refused: {explanation}\n") and not refused.contains("/8")
  expect rest.contains("tighten 4/8") and rest.contains("refused")
}

test "a refused drum gets a reason and no turns, and the others still get theirs" with scenarios {
  with_tool(() => {
    expect_refused(
      tenor.replace(`"A3"`, "300"),
      "this pitch needs 7611 N/m, which is beyond the limit of 6000 N/m.\n"
        + "With every bolt at the limit, the head would sound 266.37 Hz.",
    )
    expect_refused(
      tenor.replace("6000", "4000"),
      "bolt 1 is at 4050 N/m, which is beyond the limit of 4000 N/m.\n"
        + "Slacken the head, and measure it again.",
    )
    expect_refused(
      tenor.replace("3950", "6001"),
      "bolt 4 is at 6001 N/m, which is beyond the limit of 6000 N/m.\n"
        + "Slacken the head, and measure it again.",
    )
    expect_refused(
      tenor.replace("6000", "4095"),
      "no way was found to reach this pitch in whole eighths, with the head taut\n"
        + "and every bolt within the limit of 4095 N/m. The nearest was 219.07 Hz.",
    )
  })
}

test "the pitch at the limit is rounded down, so that it can be asked for" with scenarios {
  with_tool(() => {
    full = even_snare("A", 30_000, limit: 30_000)
    expected = """
      == A: 600.00 Hz ==

      Refused: this pitch needs 34960 N/m, which is beyond the limit of 30000 N/m.
      With every bolt at the limit, the head would sound 555.80 Hz.

      Mode   Hz now             Beats/s
      (0,1)  555.81                   -
      (1,1)  885.59 & 885.59       0.00
      (2,1)  1186.96 & 1186.96     0.00
      (0,2)  1275.82                  -
      (3,1)  1474.60 & 1474.60     0.00

      == Summary ==

      Drum  Target Hz  Hz after  Cents off  Worst beat/s  Steps
      A        600.00   refused

      """
    expect run_command("", input: corps_of([full], `"snare_pitch": 600`))
      == CommandResult { exit_code: 1, stdout: expected }
    expect run_command("", input: corps_of([full], `"snare_pitch": 555.80`)).exit_code == 0
  })
}

test "the nearest pitch is never printed above the pitch at the limit" with scenarios {
  with_tool(() => {
    jammed = even_snare("Jammed", 30_000, limit: 30_000, per_eighth: [300, 92, 14, -21])
    result = run_command("", input: corps_of([jammed], `"snare_pitch": 540`))
    expect result.stdout.contains("The nearest was 555.80 Hz.\n")
    expect result.stdout.contains("(0,1)  555.81 ")
    expect run_command("", input: corps_of([jammed], `"snare_pitch": 555.80`)).exit_code == 0
  })
}

test "a head that's slack in part has tones only after its turns" with scenarios {
  with_tool(() => {
    result = run_command("", input: corps_of([tenor.replace("4050, 3900, 3800", "100, 100, 100")]))
    expect result.exit_code == 0 and result.stdout.contains("part of it is slack")
    expect result.stdout.contains("Mode   Hz after")
  })
}

test "a head that beats, and can't be turned, isn't told that it needs no turns" with scenarios {
  with_tool(() => {
    // Loosening either tight bolt would pull the other past the limit, and the rest can't come up.
    jammed = tenor
      .replace("[60, 20]", "[400, 0, 0, -10]")
      .replace("4050, 3900, 3800, 3950, 4050, 3900", "6000, 5700, 5700, 6000, 5700, 5700")
      .replace(`"A3"`, "261.9")
    result = run_command("", input: corps_of([jammed]))
    expect result.exit_code == 0 and not result.stdout.contains("/8")
    expect not result.stdout.contains("No turns are needed")
    expect not result.stdout.contains("Warning")
    expect result.stdout.contains("It still beats, but no safe turns were found that improve it.")
  })
}

test "turns that leave a head beating come with a warning, and it counts as tuned" with scenarios {
  with_tool(() => {
    tensions = [6000, 5900, 5900, 6000, 5900, 5900]
    stuck = tenor_entry("Tenor", "270", tensions, per_eighth: [200, 0, 0, -10])
    opening = """
      == Tenor: 270.00 Hz ==

      Warning: after these turns, the head beats 15.54 times a second.

      Step  Bolt  Turn
         1     2  loosen  2/8
      """
    result = run_command("", input: corps_of([stuck]))
    expect result.stdout.starts_with(opening)
    expect result.exit_code == 0 and summary_of(result) == """
      Drum   Target Hz  Hz after  Cents off  Worst beat/s  Steps
      Tenor     270.00    270.22       +1.4         15.54      8

      """
  })
}

test "a drum that was tuned, and is entered again, gets no more turns" with scenarios {
  with_tool(() => {
    tensions = [32712, 31772, 33006, 31906, 32757, 32406, 31931, 32941, 31738, 32876, 31953, 32362]
    lead = snare_entry("Lead", tensions, mass: 432, per_eighth: [253, 140])
    file = corps_of([lead], `"snare_pitch": 589`)
    expected = """
      == Lead: 589.00 Hz ==

      The head is on pitch. It still beats, but no safe turns were found that improve it.

      Mode   Hz now             Beats/s  Hz after           Beats/s
      (0,1)  589.19                   -  589.19                   -
      (1,1)  938.64 & 938.92       0.28  938.64 & 938.92       0.28
      (2,1)  1258.20 & 1258.28     0.08  1258.20 & 1258.28     0.08
      (0,2)  1352.43                  -  1352.43                  -
      (3,1)  1563.12 & 1563.20     0.08  1563.12 & 1563.20     0.08

      == Summary ==

      Drum  Target Hz  Hz after  Cents off  Worst beat/s  Steps
      Lead     589.00    589.19       +0.6          0.28      0

      """
    expect run_command("", input: file) == CommandResult { stdout: expected }
  })
}

test "notes follow the band's reference" with scenarios {
  with_tool(() => {
    output = run_command("", input: corps_of([tenor], `"a4_hz": 480`)).stdout
    expect output.starts_with("== Tenor: A3, 240.00 Hz ==")
  })
}

fn expect_rejected_edit(from: Str, to: Str, message: Str) {
  expect_rejected(corps_of([tenor.replace(from, to)]), message)
}

test "a mistake in the file is named, and nothing is printed" with scenarios {
  with_tool(() => {
    expect_rejected(corps_of([]), "the file must list at least one drum")
    expect_rejected(
      corps_of([tenor, tenor.replace("Tenor", "TENOR")]),
      "the file must give each drum a different name",
    )
    expect_rejected_edit("16", "0", `"drums[0].diameter_inches": must be 1.0 to 1000.0`)
    expect_rejected_edit("[4050", "[0", `"drums[0].tensions[0]": must be 1 to 1000000`)
    expect_rejected_edit(
      ", 3800, 3950, 4050, 3900]",
      "]",
      `"drums[0].tensions": must list at least 3 bolts`,
    )
    expect_rejected_edit(
      "Tenor",
      `Tenor\u001b[2J`,
      `"drums[0].name": must be one line of text that isn't blank`,
    )
    expect_rejected_edit("Tenor", " ", `"drums[0].name": must be one line of text that isn't blank`)
    expect_rejected_edit(
      "tensions",
      "tension",
      `"drums[0]": line 3: tension isn't allowed here. Did you mean tensions?`,
    )
    expect_rejected_edit("6000,", "6000", "the file isn't valid JSON at line 3, column 2")
    expect_rejected_edit(`"pitch": "A3",`, "", `"drums[0]": a tenor needs a pitch`)
    expect_rejected_edit(
      `"tenor"`,
      `"snare"`,
      `"drums[0]": snares share one pitch, so set snare_pitch instead`,
    )
    expect_rejected_edit("[60", "[0", `"drums[0].per_eighth": must begin with a number above 0`)
    expect_rejected_edit(
      "[60",
      "[20, 60",
      `"drums[0].per_eighth": must begin with the turned bolt, which changes most`,
    )
    expect_rejected_edit(
      "20]",
      "60, 0, -61]",
      `"drums[0].per_eighth": must begin with the turned bolt, which changes most`,
    )
    expect_rejected_edit("20]", "-30]", `"drums[0]": per_eighth must raise the mean tension`)
    expect_rejected_edit(
      "20]",
      "20, 5, 2, 1]",
      `"drums[0]": per_eighth goes further than the opposite bolt`,
    )
    expect_rejected_edit(
      `20], "tensions": [4050, `,
      `20, 5, 2], "tensions": [`,
      `"drums[0]": per_eighth goes further than the opposite bolt`,
    )
  })
}

// Each number in the file, with the text that it has in the sample and its range in NOTES.md.
table Ranged | from: Str | path: Str                         | low: Int | high: Int {
  a4         | "440"     | "a4_hz"                           | 1        | 20_000
  pitch      | `"A3"`    | "drums[0].pitch"                  | 1        | 20_000
  diameter   | "16"      | "drums[0].diameter_inches"        | 1        | 1000
  mass       | "300"     | "drums[0].grams_per_square_meter" | 1        | 100_000
  limit      | "6000"    | "drums[0].limit"                  | 1        | 1_000_000
  tension    | "3950"    | "drums[0].tensions[3]"            | 1        | 1_000_000
  change     | "60, 20"  | "drums[0].per_eighth"             | 1        | 100_000
}

fn Ranged.run_with(self, value: Int) -> CommandResult {
  file = corps_of([tenor], `"a4_hz": 440`)
  run_command("", input: file.replace(@from, "{value}"))
}

test "a number is accepted at both ends of its range, and not beyond them" with scenarios {
  field = each(Ranged.all)
  with_tool(() => {
    for value in [field.low, field.high] {
      result = field.run_with(value)
      expect result.stderr == "" and result.stdout.contains("== Summary ==")
    }

    for value in [field.low - 1, field.high + 1] {
      result = field.run_with(value)
      expect result.exit_code == 2 and result.stdout == "" and result.stderr.contains(field.path)
    }
  })
}

test "one unclear limit rejects the whole file, and no limit is guessed" with scenarios {
  with_tool(() => {
    (limit, problem) = each(
      (`6000, "limit": 9000`, "appears twice"),
      ("6000.5", "must be a whole number"),
      ("null", "is null"),
    )
    other = tenor.replace("Tenor", "Other").replace("6000", limit)
    expect_rejected(corps_of([tenor, other]), "\"drums[1].limit\": {problem}")
  })
}

test "a file that isn't UTF-8 is rejected" with scenarios {
  with_tool(() => {
    expect run_command("", input: [0xff, 0xfe, '{', 0])
      == CommandResult { exit_code: 2, stderr: "drumhead: the file isn't UTF-8\n" }
  })
}

test "a missing file, an unknown option, and help" with scenarios {
  with_tool(() => {
    expect run_command("x")
      == CommandResult { exit_code: 2, stderr: "drumhead: \"x\": no such file or folder\n" }
    expect run_command("--loud").exit_code == 2
    expect run_command("--help").stdout.contains("usage")
  })
}

test "a reader that goes away ends the tool with 141" with scenarios {
  with_tool(() => {
    process = start_command("corps.json")
    process.close_output()
    expect process.wait_for_exit(1m) == 141
  })
}
