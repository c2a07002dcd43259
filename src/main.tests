// These tests run the real main on a simulated machine.
import tasks
import server/scenarios { CommandResult, run_command, start_command, write_file }

const example: Str = embed "../examples/balcony.json"
const example_plan: Str = embed "../examples/plan.txt"

fn with_tool(scene: fn()) {
  scenarios.run(main, autostart: false, files: [("balcony.json", example)], scene)
}

test "the example gives its plan, from a file or from standard input" with scenarios {
  with_tool(() => {
    expect run_command("balcony.json") == CommandResult { stdout: example_plan }
    expect run_command("-", input: example) == CommandResult { stdout: example_plan }
  })
}

test "--cloth plans for another cloth, and still keeps each plant within its limit" with scenarios {
  with_tool(() => {
    bare = run_command("balcony.json --cloth None").stdout
    expect bare.starts_with("Your choice of shade cloth: none\nPlaced 6 of 8 plants.\n")
    expect bare.contains("Jewel orchid  too hot for its limit of 34 °C")
    expect run_command("balcony.json --cloth tarp") == CommandResult {
      exit_code: 2,
      stderr: "shade: --cloth must be one of: none, 30% white, 50% green, 70% black\n",
    }
  })
}

test "--hours adds a table for each placed plant, which agrees with its peak" with scenarios {
  with_tool(() => {
    output = run_command("balcony.json --hours").stdout
    tables = output.strip_prefix(example_plan) else panic("the plan comes first")
    expect tables.count("Hour ") == 7 and not tables.contains("Masdevallia")

    moth = tables.cut_text("Phalaenopsis on Wall\n").1 else panic("it's on the wall")
    rows = moth.lines()
    expect rows[2] == "03:00          0    0.09  26.0 °C  25.7 °C     0.108       4.09"
    expect rows[7] == "14:00        224    0.26  32.5 °C  34.2 °C     0.000       0.00"
  })
}

test "a bad balcony exits with 1 and a missing one with 2, and neither gets a plan" with scenarios {
  with_tool(() => {
    expect run_command("-", input: example.replace(`"room": 3`, `"room": -3`)) == CommandResult {
      exit_code: 1,
      stderr: "shade: line 21: shelves[1].room: can't be negative\n",
    }

    write_file("latin1.json", [0xb0, 'C'])
    expect run_command("latin1.json")
      == CommandResult { exit_code: 1, stderr: "shade: the file isn't UTF-8 text\n" }
    expect run_command("x")
      == CommandResult { exit_code: 2, stderr: "shade: \"x\": no such file or folder\n" }
  })
}

// Changes one byte of the example, or cuts it short there.
test "damaged input is refused or planned, and never hangs or panics" (
  position: u16,
  new_byte: u8?,
) {
  var input = copy example.bytes
  index = Int(position) % input.size
  if new_byte is some(byte) { input[index] = byte } else { input.truncate(index) }
  _ = tasks.isolated(limits: tasks.Limits { cpu: :total(5s), memory: 1 << 28 }, () => {
    entered = balcony.parse(input.utf8_lossy()) catch _ { return 0 }
    plan = planner.plan(entered)
    report.describe(entered, plan, plan.recommended).size
  })
}

test "a reader that goes away ends the tool with 141" with scenarios {
  with_tool(() => {
    process = start_command("balcony.json")
    process.close_output()
    expect process.wait_for_exit(1m) == 141
  })
}
