// These tests run the real main on a simulated machine.
import json { Json }
import tasks
import server/scenarios { CommandResult, run_command, start_command, write_file }
import ./balcony { Air, Cloth, DayEntry, Plant, Shelf }

const example: Str = embed "../examples/balcony.json"
pub const example_plan: Str = embed "../examples/plan.txt"

pub fn with_tool(scene: fn()) {
  scenarios.run(main, autostart: false, files: [("balcony.json", example)], scene)
}

// Runs the command with these options, on a file that holds these entries.
pub fn run_on(file: balcony.Entries, options: Str = "") -> CommandResult {
  var result = CommandResult {}
  with_tool(() => {
    result = run_command("- {options}", input: json.encode(file))
  })

  result
}

test "the example gives its plan, from a file or from standard input" with scenarios {
  with_tool(() => {
    expect run_command("balcony.json") == CommandResult { stdout: example_plan }
    expect run_command("-", input: example) == CommandResult { stdout: example_plan }
  })
}

test "an empty list of days changes nothing" with scenarios {
  with_tool(() => {
    with_list = example.replace(`"cloths":`, `"days": [], "cloths":`)
    expect run_command("- --hours", input: with_list) == run_command("balcony.json --hours")
  })
}

test "--cloth plans for another cloth, and still keeps each plant within its limit" with scenarios {
  with_tool(() => {
    bare = run_command("balcony.json --cloth None").stdout
    expect bare.starts_with("Your choice of shade cloth: none\nPlaced 6 of 8 plants.\n")
    expect bare.contains("Jewel orchid  too hot for its limit of 34 °C")
    expect bare.lines().filter(line => line.ends_with("recommended"))
      == ["30% white       7            94%  recommended"]
    expect run_command("balcony.json --cloth tarp") == CommandResult {
      exit_code: 2,
      stderr: "shade: --cloth must be one of: none, 30% white, 50% green, 70% black\n",
    }
  })
}

data BalconyFile {
  air: List<Air>,
  shelves: List<Shelf>,
  plants: List<Plant>,
  cloths: List<Cloth>,
  days: List<DayEntry>,
}

BalconyFile is Json

test "a bad balcony exits with 1 and a missing one with 2, and neither gets a plan" with scenarios {
  with_tool(() => {
    expect run_command("-", input: example.replace(`"room": 3`, `"room": -3`)) == CommandResult {
      exit_code: 1,
      stderr: "shade: line 21: shelves[1].room: can't be negative\n",
    }

    write_file("latin1.json", [0xb0, 'C'])
    expect run_command("latin1.json")
      == CommandResult { exit_code: 1, stderr: "shade: the file isn't UTF-8 text\n" }
    expect run_command("x")
      == CommandResult { exit_code: 2, stderr: "shade: \"x\": no such file or folder\n" }
  })
}

// Changes one byte of the example, or cuts it short there.
test "damaged input is refused or planned, and never hangs or panics" (
  position: u16,
  new_byte: u8?,
) {
  var input = copy example.bytes
  index = Int(position) % input.size
  if new_byte is some(byte) { input[index] = byte } else { input.truncate(index) }
  _ = tasks.isolated(limits: tasks.Limits { cpu: :total(5s), memory: 1 << 28 }, () => {
    entered = balcony.parse(input.utf8_lossy()) catch _ { return 0 }
    plan = planner.plan(entered)
    report.describe(entered, plan, plan.recommended).size
  })
}

test "a reader that goes away ends the tool with 141" with scenarios {
  with_tool(() => {
    process = start_command("balcony.json")
    process.close_output()
    expect process.wait_for_exit(1m) == 141
  })
}

// The owner's worked cases for a year of days, run through the real main.

const weather = """
  "air": [
    \{"hour": 6, "celsius": 26, "humidity_percent": 90},
    \{"hour": 9, "celsius": 28, "humidity_percent": 80},
    \{"hour": 13, "celsius": 32, "humidity_percent": 62},
    \{"hour": 17, "celsius": 31, "humidity_percent": 68},
    \{"hour": 20, "celsius": 28, "humidity_percent": 82}
  ],
  "shelves": [
    \{"name": "Rail", "room": 2, "light": [0, 500, 1800, 700, 0], "breeze": [0.4, 0.8, 1.4, 1.2, 0.6]},
    \{"name": "Wall", "room": 2, "light": [0, 100, 300, 200, 0], "breeze": [0.2, 0.2, 0.4, 0.4, 0.2]}
  ]
  """

const two_cloths = """
  \{"name": "30% white", "shade_percent": 30},
  \{"name": "70% black", "shade_percent": 70, "breeze_cut_percent": 40}
  """

const four_plants = """
  \{"name": "Vanda", "pathway": "cam", "limit_celsius": 43, "leaf_width_cm": 0.6, "leaf_area_cm2": 360, "capacity": 45},
  \{"name": "Cattleya", "pathway": "cam", "limit_celsius": 38.5, "leaf_width_cm": 6, "leaf_area_cm2": 450, "capacity": 22},
  \{"name": "Jewel", "pathway": "c3", "limit_celsius": 34.5, "leaf_width_cm": 3.5, "leaf_area_cm2": 150, "capacity": 10},
  \{"name": "Masdevallia", "pathway": "c3", "limit_celsius": 33, "leaf_width_cm": 2, "leaf_area_cm2": 120, "capacity": 12}
  """

fn year_file(days: Str, cloths: Str = two_cloths, plants: Str = four_plants) -> Text {
  "\{{weather}, \"cloths\": [{cloths}], \"plants\": [{plants}], \"days\": [{days}]}"
}

// The owner's worked cases for mounted plants that can't be placed, and for what a plan leaves out.

fn example_with_mounted(plant: Str, shelf: Str) -> Text {
  example.replace("\"{plant}\",", "\"{plant}\", \"stays_on\": \"{shelf}\",")
}

test "a mounted plant that's unplaced still takes room, and counts in its shelf's figure"
    with scenarios {
  input = example_with_mounted("Phalaenopsis", "Rail")
  stdout = """
    Recommended shade cloth: 30% white
    Placed 6 of 8 plants.

    Shelf         Plant                      Peak leaf  Limit        Growth  Of its best        Water
    Rail (2/2)    Vanda Miss Joaquim  34.4 °C at 14:00  43 °C  344.7 mg/day          91%  18.7 ml/day
    Middle (3/3)  Dendrobium Sonia    35.5 °C at 14:00  40 °C  307.3 mg/day          81%  18.2 ml/day
    Middle (3/3)  Cattleya            36.0 °C at 14:00  38 °C  223.2 mg/day          89%  13.2 ml/day
    Middle (3/3)  Spathoglottis       34.9 °C at 14:00  39 °C  409.1 mg/day          97%  74.7 ml/day
    Wall (2/2)    Golden Shower       32.9 °C at 14:00  37 °C  114.0 mg/day          83%  20.6 ml/day
    Wall (2/2)    Jewel orchid        33.7 °C at 14:00  34 °C   24.1 mg/day         100%   4.6 ml/day

    Unplaced      Why
    Phalaenopsis  too hot for its limit of 35 °C: 38.2 °C at 14:00 on Rail, and it can't be moved; coolest under 70% black: 35.4 °C
    Masdevallia   too hot for its limit of 28 °C: at best 33.4 °C at 14:00 on Wall

    Cloth      Placed  Of their best
    none            5            95%
    30% white       6            90%  recommended
    50% green       6            81%
    70% black       6            63%

    """

  with_tool(() => {
    expect run_command("-", input: input) == CommandResult { stdout }
  })
}

fn with_dim_wall(file: Str) -> Text { file.replace("[0, 100, 300, 200, 0]", "[0, 30, 90, 60, 0]") }

// The cloth that keeps the plant on the rail leaves the wall too dark for the two pots.
fn moth_on_rail() -> Text {
  plants = """
    \{"name": "Phalaenopsis", "pathway": "cam", "limit_celsius": 36, "leaf_width_cm": 8, "leaf_area_cm2": 400, "capacity": 14, "stays_on": "Rail"},
    \{"name": "Vanda", "pathway": "cam", "limit_celsius": 43, "leaf_width_cm": 0.6, "leaf_area_cm2": 360, "capacity": 45},
    \{"name": "Dendrobium", "pathway": "cam", "limit_celsius": 41, "leaf_width_cm": 4, "leaf_area_cm2": 500, "capacity": 30}
    """

  with_dim_wall(year_file("", plants: plants)).replace(`"Rail", "room": 2`, `"Rail", "room": 1`)
}

test "the cloth that keeps a mounted plant wins, though another places more plants" with scenarios {
  stdout = """
    Recommended shade cloth: 70% black
    Placed 1 of 3 plants.

    Shelf       Plant                Peak leaf  Limit        Growth  Of its best        Water
    Rail (1/1)  Phalaenopsis  34.6 °C at 13:00  36 °C  129.7 mg/day         100%  10.2 ml/day  stays

    Unplaced    Why
    Vanda       the shelves that suit it are full: Rail
    Dendrobium  the shelves that suit it are full: Rail

    Cloth      Placed  Of their best
    none            2            10%
    30% white       1             6%
    70% black       1           100%  recommended

    """

  with_tool(() => {
    expect run_command("-", input: moth_on_rail()) == CommandResult { stdout }
  })
}

test "hours that skip the morning and the afternoon get a warning for each, and the same plan"
    with scenarios {
  whole = balcony.parse(example)
  kept = [1, 4, 8]  // 06:00, 12:00 and 20:00
  input = json.encode(BalconyFile {
    air: kept.map(at => whole.days[0].air[at]),
    shelves: whole.shelves.map(shelf => Shelf {
      ..shelf,
      light: kept.map(at => shelf.light[at]),
      breeze: kept.map(at => shelf.breeze[at]),
    }),
    plants: whole.plants,
    cloths: copy whole.cloths[1..],
    days: [],
  })

  stdout = """
    Recommended shade cloth: 30% white
    Placed 7 of 8 plants.
    Warning: no hour is checked from 08:00 to 11:00.
    Warning: no hour is checked from 13:00 to 18:00.

    Shelf         Plant                      Peak leaf  Limit        Growth  Of its best        Water
    Rail (2/2)    Vanda Miss Joaquim  33.1 °C at 12:00  43 °C  234.6 mg/day          97%  29.4 ml/day
    Rail (2/2)    Dendrobium Sonia    35.2 °C at 12:00  40 °C  229.2 mg/day         100%  31.0 ml/day
    Middle (3/3)  Cattleya            33.7 °C at 12:00  38 °C  144.2 mg/day          95%  20.1 ml/day
    Middle (3/3)  Spathoglottis       32.6 °C at 12:00  39 °C  236.4 mg/day          94%  55.5 ml/day
    Middle (3/3)  Phalaenopsis        34.0 °C at 12:00  35 °C   85.1 mg/day          99%  12.5 ml/day
    Wall (2/2)    Golden Shower       31.6 °C at 12:00  37 °C   75.0 mg/day          99%  16.0 ml/day
    Wall (2/2)    Jewel orchid        32.3 °C at 12:00  34 °C   12.5 mg/day          94%   3.2 ml/day

    Unplaced     Why
    Masdevallia  too hot for its limit of 28 °C: at best 32.2 °C at 12:00 on Wall

    Cloth      Placed  Of their best
    none            7            96%
    30% white       7            97%  recommended
    50% green       7            93%
    70% black       7            81%

    """

  with_tool(() => {
    expect run_command("-", input: input) == CommandResult { stdout }
  })
}

fn with_larger_golden_shower(file: Str) -> Text {
  file.replace(`400, "capacity": 22`, `410, "capacity": 22`)
}

test "a pot that's too hot under the plan's cloth is told each cloth that suits it" with scenarios {
  input = with_larger_golden_shower(example).replace(`"Rail", "room": 2`, `"Rail", "room": 0`)
  stdout = """
    Recommended shade cloth: none
    Placed 5 of 8 plants.

    Shelf         Plant                      Peak leaf  Limit        Growth  Of its best        Water
    Middle (3/3)  Vanda Miss Joaquim  34.3 °C at 14:00  43 °C  317.4 mg/day         100%  18.0 ml/day
    Middle (3/3)  Dendrobium Sonia    36.4 °C at 14:00  40 °C  340.8 mg/day         100%  18.7 ml/day
    Middle (3/3)  Cattleya            37.1 °C at 14:00  38 °C  238.7 mg/day         100%  13.5 ml/day
    Wall (2/2)    Golden Shower       33.3 °C at 14:00  37 °C  133.1 mg/day          99%  23.5 ml/day
    Wall (2/2)    Phalaenopsis        34.8 °C at 14:00  35 °C  127.2 mg/day         100%   7.3 ml/day

    Unplaced       Why
    Spathoglottis  the shelves that suit it are full: Middle, Wall
    Jewel orchid   too hot for its limit of 34 °C: at best 34.2 °C at 14:00 on Wall; cloths that suit it: 30% white, 50% green, 70% black
    Masdevallia    too hot for its limit of 28 °C: at best 33.8 °C at 14:00 on Wall

    Cloth      Placed  Of their best
    none            5           100%  recommended
    30% white       5            96%
    50% green       5            89%
    70% black       5            71%

    """

  with_tool(() => {
    expect run_command("-", input: input) == CommandResult { stdout }
  })
}

test "so is a mounted plant that --cloth scorches, and no pot gets its room" with scenarios {
  stdout = """
    Your choice of shade cloth: none
    Placed 2 of 3 plants.

    Shelf       Plant              Peak leaf  Limit       Growth  Of its best        Water
    Wall (2/2)  Vanda       32.2 °C at 13:00  43 °C  18.7 mg/day           5%  22.2 ml/day
    Wall (2/2)  Dendrobium  32.5 °C at 13:00  41 °C  50.7 mg/day          14%  22.0 ml/day

    Unplaced      Why
    Phalaenopsis  too hot for its limit of 36 °C: 39.0 °C at 13:00 on Rail, and it can't be moved; cloths that suit it: 70% black

    Cloth      Placed  Of their best
    none            2            10%
    30% white       1             6%
    70% black       1           100%  recommended

    """

  with_tool(() => {
    expect run_command("- --cloth none", input: moth_on_rail()) == CommandResult { stdout }
  })
}

test "going without may be the cloth that suits it, and a warning names its day" with scenarios {
  plants = """
    \{"name": "Vanda", "pathway": "cam", "limit_celsius": 43, "leaf_width_cm": 0.6, "leaf_area_cm2": 360, "capacity": 45, "stays_on": "Wall"},
    \{"name": "Jewel", "pathway": "c3", "limit_celsius": 34.5, "leaf_width_cm": 3.5, "leaf_area_cm2": 150, "capacity": 10, "absorptance": 0.7},
    \{"name": "Ludisia", "pathway": "c3", "limit_celsius": 34.5, "leaf_width_cm": 3, "leaf_area_cm2": 120, "capacity": 14}
    """

  days = """
    \{"name": "Monsoon", "days_per_year": 90, "warmer_by_celsius": -3, "light_percent": 40},
    \{
      "name": "June",
      "days_per_year": 30,
      "air": [
        \{"hour": 11, "celsius": 28, "humidity_percent": 75},
        \{"hour": 13, "celsius": 31, "humidity_percent": 75},
        \{"hour": 15, "celsius": 30, "humidity_percent": 75}
      ],
      "shelves": [
        \{"name": "Rail", "light": [500, 1700, 900], "breeze": [0.8, 1.3, 1.1]},
        \{"name": "Wall", "light": [30, 80, 50], "breeze": [0.2, 0.4, 0.3]}
      ]
    },
    \{
      "name": "Haze",
      "days_per_year": 0,
      "air": [
        \{"hour": 8, "celsius": 28, "humidity_percent": 75},
        \{"hour": 11, "celsius": 31, "humidity_percent": 75},
        \{"hour": 14, "celsius": 30, "humidity_percent": 75}
      ],
      "shelves": [
        \{"name": "Rail", "light": [500, 1700, 900], "breeze": [0.8, 1.3, 1.1]},
        \{"name": "Wall", "light": [30, 80, 50], "breeze": [0.2, 0.4, 0.3]}
      ]
    }
    """

  input = with_dim_wall(year_file(days, plants: plants)).replace(`"hour": 17`, `"hour": 18`)
  stdout = """
    Your choice of shade cloth: 70% black
    Placed 2 of 3 plants.
    Warning: no hour is checked from 14:00 to 17:00 (usual).
    Warning: no hour is checked from 15:00 to 18:00 (Haze).

    Shelf       Plant                   Peak leaf    Limit       Growth  Of its best       Water
    Rail (2/2)  Jewel    34.1 °C at 13:00 (usual)  34.5 °C  24.1 mg/day         100%  4.7 ml/day
    Rail (2/2)  Ludisia  33.4 °C at 13:00 (usual)  34.5 °C  26.8 mg/day         100%  4.9 ml/day

    Unplaced  Why
    Vanda     it wouldn't grow on Wall, and it can't be moved; cloths that suit it: none

    Cloth      Placed  Of their best
    none            2            37%  recommended
    30% white       1            55%
    70% black       2           100%

    Day      Days a year  Cloth      Nearest its limit         Peak leaf    Limit  Water for all
    usual            245  70% black  Jewel              34.1 °C at 13:00  34.5 °C    10.2 ml/day
    Monsoon           90  70% black  Jewel              29.7 °C at 13:00  34.5 °C     9.2 ml/day
    June              30  70% black  Jewel              33.1 °C at 13:00  34.5 °C     4.8 ml/day
    Haze               0  70% black  Jewel              33.1 °C at 11:00  34.5 °C     6.4 ml/day

    """

  with_tool(() => {
    expect run_command("- --cloth '70% black'", input: input) == CommandResult { stdout }
  })
}

test "a mounted plant that no cloth suits has no say, but is told the coolest" with scenarios {
  input = with_larger_golden_shower(example_with_mounted("Jewel orchid", "Rail"))
  stdout = """
    Recommended shade cloth: none
    Placed 6 of 8 plants.

    Shelf         Plant                      Peak leaf  Limit        Growth  Of its best        Water
    Rail (2/2)    Vanda Miss Joaquim  34.9 °C at 14:00  43 °C  377.4 mg/day         100%  19.0 ml/day
    Middle (3/3)  Dendrobium Sonia    36.4 °C at 14:00  40 °C  340.8 mg/day          90%  18.7 ml/day
    Middle (3/3)  Cattleya            37.1 °C at 14:00  38 °C  238.7 mg/day          96%  13.5 ml/day
    Middle (3/3)  Spathoglottis       36.2 °C at 14:00  39 °C  406.8 mg/day          96%  77.0 ml/day
    Wall (2/2)    Golden Shower       33.3 °C at 14:00  37 °C  133.1 mg/day          95%  23.5 ml/day
    Wall (2/2)    Phalaenopsis        34.8 °C at 14:00  35 °C  127.2 mg/day         100%   7.3 ml/day

    Unplaced      Why
    Jewel orchid  too hot for its limit of 34 °C: 39.2 °C at 14:00 on Rail, and it can't be moved; coolest under 70% black: 34.9 °C
    Masdevallia   too hot for its limit of 28 °C: at best 33.8 °C at 14:00 on Wall

    Cloth      Placed  Of their best
    none            6            96%  recommended
    30% white       6            88%
    50% green       6            77%
    70% black       6            58%

    """

  with_tool(() => {
    expect run_command("-", input: input) == CommandResult { stdout }
  })
}
