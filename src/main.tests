// These tests run the real main on a simulated machine. Those in command/ do too, by subject, and
// use the helpers here.
import server/scenarios { CommandResult, run_command, start_command }
import ./sample_files { corps_of, tenor }

// Runs a test's commands on a machine whose file corps.json has one tenor.
pub fn with_tool(scene: fn()) {
  scenarios.run(main, autostart: false, files: [("corps.json", corps_of([tenor]))], scene)
}

pub fn summary_of(result: CommandResult) -> Str {
  result.stdout.cut_text("== Summary ==\n\n").1 else panic("a report has a summary")
}

pub fn expect_rejected(input: Str, message: Str) {
  expect run_command("", input: input)
    == CommandResult { exit_code: 2, stderr: "drumhead: {message}\n" }
}

test "prints a drum's steps, totals and tones" with scenarios {
  with_tool(() => {
    expected = """
      == Tenor: A3, 220.00 Hz ==

      Step  Bolt  Turn
         1     1  loosen  1/8
         2     4  tighten 1/8
         3     2  tighten 2/8
         4     5  loosen  1/8
         5     3  tighten 2/8
         6     6  tighten 2/8
         7     3  tighten 2/8
         8     6  tighten 2/8

      Bolt  Total        N/m now  N/m after
         1  loosen  1/8     4050       4110
         2  tighten 2/8     3900       4080
         3  tighten 4/8     3800       4100
         4  tighten 1/8     3950       4070
         5  loosen  1/8     4050       4090
         6  tighten 4/8     3900       4100

      Mode   Hz now           Beats/s  Hz after         Beats/s
      (0,1)  215.89                 -  219.97                 -
      (1,1)  342.60 & 345.34     2.74  350.36 & 350.62     0.26
      (2,1)  460.59 & 461.22     0.63  469.74 & 469.78     0.04
      (0,2)  495.73                 -  504.93                 -
      (3,1)  572.59 & 572.64     0.05  583.60 & 583.60     0.00

      == Summary ==

      Drum   Target Hz  Hz after  Cents off  Worst beat/s  Steps
      Tenor     220.00    219.97       -0.2          0.26      8

      """
    expect run_command("corps.json") == CommandResult { stdout: expected }
    expect run_command("", input: corps_of([tenor])) == CommandResult { stdout: expected }
  })
}

test "a missing file, an unknown option, and help" with scenarios {
  with_tool(() => {
    expect run_command("x")
      == CommandResult { exit_code: 2, stderr: "drumhead: \"x\": no such file or folder\n" }
    expect run_command("--loud").exit_code == 2
    expect run_command("--help").stdout.contains("usage")
  })
}

test "a reader that goes away ends the tool with 141" with scenarios {
  with_tool(() => {
    process = start_command("corps.json")
    process.close_output()
    expect process.wait_for_exit(1m) == 141
  })
}
