// A file with a mistake is rejected whole, and the message names the mistake.
import server/scenarios { CommandResult, run_command }
import ../main { expect_rejected, with_tool }
import ../sample_files { corps_of, tenor, tenor_entry }

fn expect_rejected_edit(from: Str, to: Str, message: Str) {
  expect_rejected(corps_of([tenor.replace(from, to)]), message)
}

test "a mistake in the file is named, and nothing is printed" with scenarios {
  with_tool(() => {
    expect_rejected(corps_of([]), "the file must list at least one drum")
    expect_rejected(
      corps_of([tenor, tenor.replace("Tenor", "TENOR")]),
      "the file must give each drum a different name",
    )
    expect_rejected_edit("16", "0", `"drums[0].diameter_inches": must be 1.0 to 1000.0`)
    expect_rejected_edit("[4050", "[0", `"drums[0].tensions[0]": must be 1 to 1000000`)
    expect_rejected_edit(
      ", 3800, 3950, 4050, 3900]",
      "]",
      `"drums[0].tensions": must list at least 3 bolts`,
    )
    expect_rejected_edit(
      "Tenor",
      `Tenor\u001b[2J`,
      `"drums[0].name": must be one line of text that isn't blank`,
    )
    expect_rejected_edit("Tenor", " ", `"drums[0].name": must be one line of text that isn't blank`)
    expect_rejected_edit(
      "tensions",
      "tension",
      `"drums[0]": line 3: tension isn't allowed here. Did you mean tensions?`,
    )
    expect_rejected_edit("6000,", "6000", "the file isn't valid JSON at line 3, column 2")
    expect_rejected_edit(`"pitch": "A3",`, "", `"drums[0]": a tenor needs a pitch`)
    expect_rejected_edit(
      `"tenor"`,
      `"snare"`,
      `"drums[0]": snares share one pitch, so set snare_pitch instead`,
    )
    expect_rejected_edit("[60", "[0", `"drums[0].per_eighth": must begin with a number above 0`)
    expect_rejected_edit(
      "[60",
      "[20, 60",
      `"drums[0].per_eighth": must begin with the turned bolt, which changes most`,
    )
    expect_rejected_edit(
      "20]",
      "60, 0, -61]",
      `"drums[0].per_eighth": must begin with the turned bolt, which changes most`,
    )
    expect_rejected_edit("20]", "-30]", `"drums[0]": per_eighth must raise the mean tension`)
    expect_rejected_edit(
      "20]",
      "20, 5, 2, 1]",
      `"drums[0]": per_eighth goes further than the opposite bolt`,
    )
    expect_rejected_edit(
      `20], "tensions": [4050, `,
      `20, 5, 2], "tensions": [`,
      `"drums[0]": per_eighth goes further than the opposite bolt`,
    )
  })
}

test "two different drums can't have names that differ only in case" with scenarios {
  with_tool(() => {
    expect_rejected(
      corps_of([
        tenor_entry("Tenor", "A3", [4200, 4250, 4180, 4230]),
        tenor_entry("TENOR", "G3", [3300, 3350, 3280, 3330]),
      ]),
      "the file must give each drum a different name",
    )
  })
}

// Each number in the file, with the text that it has in the sample and its range in NOTES.md.
table Ranged | from: Str | path: Str                         | low: Int | high: Int {
  a4         | "440"     | "a4_hz"                           | 1        | 20_000
  pitch      | `"A3"`    | "drums[0].pitch"                  | 1        | 20_000
  diameter   | "16"      | "drums[0].diameter_inches"        | 1        | 1000
  mass       | "300"     | "drums[0].grams_per_square_meter" | 1        | 100_000
  limit      | "6000"    | "drums[0].limit"                  | 1        | 1_000_000
  tension    | "3950"    | "drums[0].tensions[3]"            | 1        | 1_000_000
  change     | "60, 20"  | "drums[0].per_eighth"             | 1        | 100_000
}

fn Ranged.run_with(self, value: Int) -> CommandResult {
  file = corps_of([tenor], `"a4_hz": 440`)
  run_command("", input: file.replace(@from, "{value}"))
}

test "a number is accepted at both ends of its range, and not beyond them" with scenarios {
  field = each(Ranged.all)
  with_tool(() => {
    for value in [field.low, field.high] {
      result = field.run_with(value)
      expect result.stderr == "" and result.stdout.contains("== Summary ==")
    }

    for value in [field.low - 1, field.high + 1] {
      result = field.run_with(value)
      expect result.exit_code == 2 and result.stdout == "" and result.stderr.contains(field.path)
    }
  })
}

test "one unclear limit rejects the whole file, and no limit is guessed" with scenarios {
  with_tool(() => {
    (limit, problem) = each(
      (`6000, "limit": 9000`, "appears twice"),
      ("6000.5", "must be a whole number"),
      ("null", "is null"),
    )
    other = tenor.replace("Tenor", "Other").replace("6000", limit)
    expect_rejected(corps_of([tenor, other]), "\"drums[1].limit\": {problem}")
  })
}

test "a file that isn't UTF-8 is rejected" with scenarios {
  with_tool(() => {
    expect run_command("", input: [0xff, 0xfe, '{', 0])
      == CommandResult { exit_code: 2, stderr: "drumhead: the file isn't UTF-8\n" }
  })
}
