// drumhead [FILE]
//
// Reads a corps's drums from the named file, or from standard input if there's none, and prints how
// to tune them.
import cli
import io
import system
import ./input
import ./matching
import ./report

// Works out the key turns that bring a corps's drums to matching pitches.
data Options {
  file: cli.File?,  // the drums, as JSON. Without it, they're read from standard input
}

Options is cli.Cli { file as "FILE" }

const exit_refused: u8 = 1
const exit_bad_input: u8 = 2
const exit_output_lost: u8 = 3

fn read_input(file: cli.File?) -> List<u8> { io.reader_or_stdin(file?.path()).read_all() }

// Prints the message on standard error, with any control characters escaped, and returns the code.
fn report_error(exit_code: u8, message: Str) -> u8 {
  io.report(exit_code, "drumhead: {system.unquoted_line(message)}")
}

// Snares are never matched by comparing a pitch that was heard with one that wasn't.
claim before matching.tune_corps(band) { band.hears_snares_alike() }

// Nor is a good snare brought far down to the median of fresh ones.
claim before matching.tune_corps(band) { input.spares_good_snares(band) }

fn main() -> u8 {
  // No report is printed unless the whole file was accepted.
  claim before io.with_stdout(_) { input.read_corps returned _ }

  // Once the drums are worked out, exit code 0 means that all were tuned, and 1 that one wasn't.
  claim every matching.tune_corps(_) returned done {
    if done.verdicts.all(verdict => verdict.outcome is :tuned(_)) {
      result is 0 | 3
    } else {
      result is 1 | 3
    }
  }

  claim (result == 3) == (io.with_stdout failed _)

  options = cli.read<Options>("drumhead") catch e { return cli.report(e) }
  bytes = read_input(options.file) catch e { return report_error(exit_bad_input, "{e}") }
  band = input.read_corps(bytes) catch e { return report_error(exit_bad_input, e.message) }
  results = matching.tune_corps(band)
  io.with_stdout(print => print(report.describe_corps(results))) catch e {
    return report_error(exit_output_lost, "the output is incomplete: {e.text()}")
  }

  if results.has_refusal() { exit_refused } else { 0 }
}
