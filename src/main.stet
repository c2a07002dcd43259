// shade FILE [--cloth NAME] [--hours [--day NAME]]
//
// Reads a balcony, and prints a plan for it.
import cli
import io
import system
import ./balcony
import ./balcony_file
import ./days { Day, find_day }
import ./entries { Cloth, Invalid, find_cloth }
import ./planner
import ./report

// Recommends a shade cloth, and a shelf for each orchid, that feed it without scorching it.
data Options {
  file: cli.FileOrDash,  // the balcony as JSON, or - for standard input
  cloth: Text?,          // plan for this cloth, or for "none", in place of the recommended one
  hours: Bool,           // also show each placed plant's leaf at every listed hour
  day: Text?,            // show those hours for this day, in place of the day of each plant's peak
} where hours or day is none, "--day needs --hours"

Options is cli.Cli { file as "FILE", cloth as "--cloth NAME", day as "--day NAME" }

type UnknownName { option: Text, choices: List<Text> }

// The position of the cloth that `--cloth` names, or none without that option.
fn Options.cloth_at(self, cloths: [Cloth]) -> Size? {
  name = try @cloth
  cloth_at = find_cloth(cloths, name)
    else fail UnknownName { option: "--cloth", choices: cloths.map(cloth => cloth.name) }

  cloth_at
}

// The position of the day that `--day` names, or none without that option.
fn Options.day_at(self, days: [Day]) -> Size? {
  name = try @day
  day_at = find_day(days, name)
    else fail UnknownName { option: "--day", choices: days.map(day => day.name) }

  day_at
}

// Whether this is the cloth that `--cloth` names, or without that option, the recommended one.
spec fn is_wanted(
  options: Options,
  entered: balcony.Balcony,
  plan: planner.Plan,
  cloth_at: Size,
) -> Bool {
  if options.cloth is some(name) {
    find_cloth(entered.cloths, name) == cloth_at
  } else {
    cloth_at == plan.recommended
  }
}

fn advise(options: Options) -> Text {
  claim before report.describe(entered, plan, cloth_at) {
    is_wanted(options, entered, plan, cloth_at)
  }

  // What's printed is the planner's own answer for this balcony.
  claim before report.describe(entered, plan, _) {
    any planner.plan(planned_for) returned found {
      identical(planned_for, entered) and identical(found, plan)
    }
  }

  // The hourly tables are for the very plan and cloth that are printed above them.
  claim before report.describe_hours(entered, plan, cloth_at, _) {
    any report.describe(entered_above, plan_above, cloth_above) returned _ {
      identical(entered, entered_above) and identical(plan, plan_above) and cloth_at == cloth_above
    }
  }

  claim before report.describe_hours(entered, _, _, day_at) {
    if options.day is some(name) {
      day_at is not none and day_at == find_day(entered.days, name)
    } else {
      day_at is none
    }
  }

  bytes = io.reader_or_stdin(options.file.path()).read_all()
  text = bytes.utf8() else fail Invalid { message: "the file isn't UTF-8 text" }
  entered = balcony_file.parse(text)
  chosen = options.cloth_at(entered.cloths)
  day_at = options.day_at(entered.days)
  plan = planner.plan(entered)
  cloth_at = chosen else plan.recommended
  var advice = report.describe(entered, plan, cloth_at)
  if options.hours {
    advice.add(report.describe_hours(entered, plan, cloth_at, day_at))
  }

  advice
}

// Prints the message on standard error, with any control characters escaped, and returns the code.
fn report_error(exit_code: u8, message: Str) -> u8 {
  io.report(exit_code, "shade: {system.unquoted_line(message)}")
}

fn main() -> u8 {
  options = cli.read<Options>("shade") catch e { return cli.report(e) }
  advice = advise(options) catch e {
    return match e {
      Invalid(invalid) => report_error(1, invalid.message)
      UnknownName(unknown) => {
        report_error(2, "{unknown.option} must be one of: {unknown.choices.join(", ")}")
      }
      io.Error(reason) => report_error(2, "{reason}")
    }
  }

  io.with_stdout(add => add(advice)) catch e {
    return report_error(3, "the output is incomplete: {e.text()}")
  }

  0
}
