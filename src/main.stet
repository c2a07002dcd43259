// shade FILE
//
// Reads a balcony, and prints a plan for it.
import cli
import io
import system
import ./balcony
import ./planner
import ./report

// Recommends a shade cloth, and a shelf for each orchid, that feed it without scorching it.
data Options {
  file: cli.FileOrDash,  // the balcony as JSON, or - for standard input
}

Options is cli.Cli { file as "FILE" }

fn advise(options: Options) -> Text {
  bytes = io.reader_or_stdin(options.file.path()).read_all()
  text = bytes.utf8() else fail balcony.Invalid { message: "the file isn't UTF-8 text" }
  entered = balcony.parse(text)
  report.describe(entered, planner.plan(entered))
}

// Prints the message on standard error, with any control characters escaped, and returns the code.
fn report_error(exit_code: u8, message: Str) -> u8 {
  io.report(exit_code, "shade: {system.unquoted_line(message)}")
}

fn main() -> u8 {
  options = cli.read<Options>("shade") catch e { return cli.report(e) }
  advice = advise(options) catch e {
    return match e {
      balcony.Invalid(invalid) => report_error(1, invalid.message)
      io.Error(reason) => report_error(2, "{reason}")
    }
  }

  io.with_stdout(add => add(advice)) catch e {
    return report_error(3, "the output is incomplete: {e.text()}")
  }

  0
}
