// These tests run the real main on a simulated machine.
import json { Json }
import tasks
import server/scenarios { CommandResult, run_command, start_command, write_file }
import ./balcony { Air, Cloth, DayEntry, Plant, Shelf }
import ./outlook { exposure_at, solve_hour }
import ./reading { Row, number, sections, shows, shows_leaf }
import ./samples { random_days, random_year }
import ./year { assess_year }

const example: Str = embed "../examples/balcony.json"
const example_plan: Str = embed "../examples/plan.txt"

fn with_tool(scene: fn()) {
  scenarios.run(main, autostart: false, files: [("balcony.json", example)], scene)
}

test "the example gives its plan, from a file or from standard input" with scenarios {
  with_tool(() => {
    expect run_command("balcony.json") == CommandResult { stdout: example_plan }
    expect run_command("-", input: example) == CommandResult { stdout: example_plan }
  })
}

test "an empty list of days changes nothing" with scenarios {
  with_tool(() => {
    with_list = example.replace(`"cloths":`, `"days": [], "cloths":`)
    expect run_command("- --hours", input: with_list) == run_command("balcony.json --hours")
  })
}

test "--cloth plans for another cloth, and still keeps each plant within its limit" with scenarios {
  with_tool(() => {
    bare = run_command("balcony.json --cloth None").stdout
    expect bare.starts_with("Your choice of shade cloth: none\nPlaced 6 of 8 plants.\n")
    expect bare.contains("Jewel orchid  too hot for its limit of 34 °C")
    expect bare.lines().filter(line => line.ends_with("recommended"))
      == ["30% white       7            94%  recommended"]
    expect run_command("balcony.json --cloth tarp") == CommandResult {
      exit_code: 2,
      stderr: "shade: --cloth must be one of: none, 30% white, 50% green, 70% black\n",
    }
  })
}

test "--hours adds a table for each placed plant, which agrees with its peak" with scenarios {
  with_tool(() => {
    output = run_command("balcony.json --hours").stdout
    tables = output.strip_prefix(example_plan) else panic("the plan comes first")
    expect tables.count("Hour ") == 7 and not tables.contains("Masdevallia")

    moth = tables.cut_text("Phalaenopsis on Wall\n").1 else panic("it's on the wall")
    rows = moth.lines()
    expect rows[2] == "03:00          0    0.09  26.0 °C  25.7 °C     0.108       4.09"
    expect rows[7] == "14:00        224    0.26  32.5 °C  34.2 °C     0.000       0.00"
  })
}

data BalconyFile {
  air: List<Air>,
  shelves: List<Shelf>,
  plants: List<Plant>,
  cloths: List<Cloth>,
  days: List<DayEntry>,
}

BalconyFile is Json

fn file_for(entered: balcony.Balcony, days: [DayEntry]) -> Text {
  json.encode(BalconyFile {
    air: entered.days[0].air,
    shelves: entered.shelves,
    plants: entered.plants,
    cloths: copy entered.cloths[1..],
    days,
  })
}

fn check_hourly_table(table: [Row], plant: Plant, shelf: Shelf, cloth: Cloth, air: [Air]) {
  expect table.size == 3 + air.size
  expect table[1] == ["Hour", "Light", "Breeze", "Air", "Leaf", "Pores", "CO2 in"]
  for at, row in table[3..] {
    exposure = exposure_at(shelf, cloth, air, at)
    solved = solve_hour(plant, shelf, cloth, air, at)
    expect row.size == 7 and number(row[0], ":00") == F64(air[at].hour)
    expect shows(row[1], exposure.light, 1.0) and shows(row[2], exposure.breeze, 0.01)
    expect shows(row[3], air[at].celsius, 0.1, " °C")
    expect shows_leaf(row[4], solved.celsius) and number(row[4], " °C") <= plant.limit_celsius
    expect shows(row[5], solved.exchange.pores, 0.001)
    expect shows(row[6], solved.exchange.captured - solved.exchange.respired, 0.01)
  }
}

test "--hours shows just the plants that are placed, under the plan's own cloth" (
  seed: u64,
  choice: u8?,
) with scenarios {
  entered = random_year(seed)
  plan = planner.plan(entered)
  cloth_at = choice.map(n => Int(n) % entered.cloths.size) else plan.recommended
  cloth = entered.cloths[cloth_at]
  option = if choice is none { "" } else { "--cloth {cloth.name}" }
  with_tool(() => {
    output = run_command("- --hours {option}", input: file_for(entered, random_days(seed))).stdout
    hours = output.strip_prefix(report.describe(entered, plan, cloth_at))
      else panic("the plan for that cloth comes first")

    var tables = sections("plan\n{hours}")[1..]
    for plant_at, plant in entered.plants {
      shelf_at = plan.arrangements[cloth_at].places[plant_at] else continue
      day = entered.days[assess_year(plant, shelf_at, cloth, entered.days).peak_day]
      shelf = day.shelves[shelf_at]
      ending = if entered.days.size == 1 { "" } else { " ({day.name})" }
      expect tables[0][0] == ["{plant.name} on {shelf.name}{ending}"]
      check_hourly_table(tables[0], plant, shelf, day.own_cloth else cloth, day.air)
      tables = tables[1..]
    }

    expect tables.is_empty()
  })
}

test "a bad balcony exits with 1 and a missing one with 2, and neither gets a plan" with scenarios {
  with_tool(() => {
    expect run_command("-", input: example.replace(`"room": 3`, `"room": -3`)) == CommandResult {
      exit_code: 1,
      stderr: "shade: line 21: shelves[1].room: can't be negative\n",
    }

    write_file("latin1.json", [0xb0, 'C'])
    expect run_command("latin1.json")
      == CommandResult { exit_code: 1, stderr: "shade: the file isn't UTF-8 text\n" }
    expect run_command("x")
      == CommandResult { exit_code: 2, stderr: "shade: \"x\": no such file or folder\n" }
  })
}

// Changes one byte of the example, or cuts it short there.
test "damaged input is refused or planned, and never hangs or panics" (
  position: u16,
  new_byte: u8?,
) {
  var input = copy example.bytes
  index = Int(position) % input.size
  if new_byte is some(byte) { input[index] = byte } else { input.truncate(index) }
  _ = tasks.isolated(limits: tasks.Limits { cpu: :total(5s), memory: 1 << 28 }, () => {
    entered = balcony.parse(input.utf8_lossy()) catch _ { return 0 }
    plan = planner.plan(entered)
    report.describe(entered, plan, plan.recommended).size
  })
}

test "a reader that goes away ends the tool with 141" with scenarios {
  with_tool(() => {
    process = start_command("balcony.json")
    process.close_output()
    expect process.wait_for_exit(1m) == 141
  })
}
