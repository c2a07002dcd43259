// These tests run the real main on a simulated machine. The ones here are about its input, output
// and exit codes. Those about the plan itself are in cases/, by subject, and share these helpers.
import json
import tasks
import server/scenarios { CommandResult, run_command, start_command, write_file }
import ./cases/owner { base, cattleya, vanda }
import ./entries { Entries, Plant }

const example: Str = embed "../examples/balcony.json"
pub const example_plan: Str = embed "../examples/plan.txt"

fn with_tool(scene: fn()) {
  scenarios.run(main, autostart: false, files: [("balcony.json", example)], scene)
}

fn run_once(arguments: Str, input: Str = "") -> CommandResult {
  var result = CommandResult {}
  with_tool(() => { result = run_command(arguments, input: input) })
  result
}

// Runs the command with these options, on a file that holds these entries.
pub fn run_on(file: Entries, options: Str = "") -> CommandResult {
  run_once("- {options}", input: json.encode(file))
}

// Runs the command with these options, on examples/balcony.json just as it's written.
pub fn run_on_example(options: Str) -> CommandResult { run_once("balcony.json {options}") }

pub fn example_file() -> Entries { json.decode_strict<Entries>(example) }

test "the example gives its plan, from a file or from standard input" with scenarios {
  with_tool(() => {
    expect run_command("balcony.json") == CommandResult { stdout: example_plan }
    expect run_command("-", input: example) == CommandResult { stdout: example_plan }
  })
}

test "a bad balcony exits with 1 and a missing one with 2, and neither gets a plan" with scenarios {
  with_tool(() => {
    // `Entries` can't hold a number that's out of range, so this changes the text.
    expect run_command("-", input: example.replace(`"room": 3`, `"room": -3`)) == CommandResult {
      exit_code: 1,
      stderr: "shade: line 21: shelves[1].room: can't be negative\n",
    }

    write_file("latin1.json", [0xb0, 'C'])
    expect run_command("latin1.json")
      == CommandResult { exit_code: 1, stderr: "shade: the file isn't UTF-8 text\n" }
    expect run_command("x")
      == CommandResult { exit_code: 2, stderr: "shade: \"x\": no such file or folder\n" }
  })
}

test "two plants whose names differ only in case and outer spaces exit with 1" with scenarios {
  file = Entries { ..base, plants: [vanda, Plant { ..cattleya, name: " VANDA" }] }
  expect run_on(file)
    == CommandResult { exit_code: 1, stderr: "shade: two plants are named \" VANDA\"\n" }
}

// Changes one byte of the example, or cuts it short there.
test "damaged input is refused or planned, and never hangs or panics" (
  position: u16,
  new_byte: u8?,
) {
  var input = copy example.bytes
  index = Int(position) % input.size
  if new_byte is some(byte) { input[index] = byte } else { input.truncate(index) }
  _ = tasks.isolated(limits: tasks.Limits { cpu: :total(5s), memory: 1 << 28 }, () => {
    entered = balcony_file.parse(input.utf8_lossy()) catch _ { return 0 }
    plan = planner.plan(entered)
    report.describe(entered, plan, plan.recommended).size
  })
}

test "a reader that goes away ends the tool with 141" with scenarios {
  with_tool(() => {
    process = start_command("balcony.json")
    process.close_output()
    expect process.wait_for_exit(1m) == 141
  })
}
