// These tests run the real main on a simulated machine.
import server/scenarios { CommandResult, run_command, start_command }

const tenor = """
  \{"name": "Tenor", "diameter_inches": 16, "grams_per_square_meter": 300,
   "tensions": [4100, 4000, 3900, 4000, 4100, 4000, 3900, 4000]}
  """

fn corps_of(drums: [Str]) -> Text { "\{\"drums\": [{drums.join(", ")}]}" }

// Runs a test's commands on a machine whose file corps.json has one tenor.
fn with_tool(scene: fn()) {
  scenarios.run(main, autostart: false, files: [("corps.json", corps_of([tenor]))], scene)
}

test "prints a drum's tones" with scenarios {
  with_tool(() => {
    expected = """
      == Tenor ==

      Mode   Hz now           Beats/s
      (0,1)  217.50                 -
      (1,1)  344.78 & 348.29     3.51
      (2,1)  464.15 & 464.47     0.32
      (0,2)  499.54                 -
      (3,1)  576.78 & 577.00     0.22

      """
    expect run_command("corps.json") == CommandResult { stdout: expected }
    expect run_command("", input: corps_of([tenor])) == CommandResult { stdout: expected }
  })
}

fn expect_rejected(input: Str, message: Str) {
  expect run_command("", input: input)
    == CommandResult { exit_code: 2, stderr: "drumhead: {message}\n" }
}

fn expect_rejected_edit(from: Str, to: Str, message: Str) {
  expect_rejected(corps_of([tenor.replace(from, to)]), message)
}

test "a mistake in the file is named, and nothing is printed" with scenarios {
  with_tool(() => {
    expect_rejected(corps_of([]), "the file must list at least one drum")
    expect_rejected(
      corps_of([tenor, tenor.replace("Tenor", "TENOR")]),
      "the file must give each drum a different name",
    )
    expect_rejected_edit("16", "0", `"drums[0].diameter_inches": must be 1.0 to 1000.0`)
    expect_rejected_edit("[4100", "[0", `"drums[0].tensions[0]": must be 1 to 1000000`)
    expect_rejected_edit(
      "4100, 4000, 3900, 4000, 4100, 4000, ",
      "",
      `"drums[0].tensions": must list at least 3 bolts`,
    )
    expect_rejected_edit(
      "Tenor",
      `Tenor\u001b[2J`,
      `"drums[0].name": must be one line of text that isn't blank`,
    )
    expect_rejected_edit(
      "tensions",
      "tension",
      `"drums[0]": line 2: tension isn't allowed here. Did you mean tensions?`,
    )
    expect_rejected_edit("]", "", "the file isn't valid JSON at line 2, column 61")
  })
}

test "a missing file, and help" with scenarios {
  with_tool(() => {
    expect run_command("x")
      == CommandResult { exit_code: 2, stderr: "drumhead: \"x\": no such file or folder\n" }
    expect run_command("--help").stdout.contains("usage")
  })
}

test "a reader that goes away ends the tool with 141" with scenarios {
  with_tool(() => {
    process = start_command("corps.json")
    process.close_output()
    expect process.wait_for_exit(1m) == 141
  })
}
