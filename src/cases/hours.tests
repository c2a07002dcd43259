// The tables that --hours adds, and the day that --day chooses for them.
import server/scenarios { CommandResult }
import ../days { ShelfWeather }
import ../entries { Air, Cloth, DayEntry, DayShelfEntry, Entries, Plant }
import ../main { example_plan, run_on, run_on_example }
import ../outlook { exposure_at, solve_hour }
import ../planner
import ../reading { Row, number, sections, shows, shows_leaf }
import ../report
import ../samples { random_days, random_file, random_year }
import ../year { assess_year }
import ./owner { base, cattleya, heatwave, jewel, monsoon, vanda }

test "--hours adds a table for each placed plant, which agrees with its peak" with scenarios {
  output = run_on_example("--hours").stdout
  tables = output.strip_prefix(example_plan) else panic("the plan comes first")
  expect tables.count("Hour ") == 7 and not tables.contains("Masdevallia")

  moth = tables.cut_text("Phalaenopsis on Wall\n").1 else panic("it's on the wall")
  rows = moth.lines()
  expect rows[2] == "03:00          0    0.09  26.0 °C  25.7 °C     0.108       4.09"
  expect rows[7] == "14:00        224    0.26  32.5 °C  34.2 °C     0.000       0.00"
}

test "--hours shows each plant on the day of its peak" with scenarios {
  june = DayEntry {
    name: "June",
    days_per_year: 100,
    air: [
      Air { hour: 8, celsius: 27.0, humidity_percent: 85.0 },
      Air { hour: 12, celsius: 31.0, humidity_percent: 66.0 },
      Air { hour: 16, celsius: 31.5, humidity_percent: 64.0 },
    ],
    shelves: [
      DayShelfEntry { name: "Wall", light: [150.0, 400.0, 900.0], breeze: [0.2, 0.4, 0.5] },
      DayShelfEntry { name: "Rail", light: [300.0, 900.0, 500.0], breeze: [0.6, 1.2, 1.4] },
    ],
    light_percent: 90.0,
  }

  calm_wall = DayShelfEntry { name: "Wall", breeze: [0.0, 0.0, 0.0, 0.0, 0.0] }
  file = Entries {
    ..base,
    cloths: [],
    plants: [vanda, cattleya, Plant { ..jewel, limit_celsius: 38.0 }],
    days: [
      june,
      DayEntry { name: "Twin", days_per_year: 30 },
      DayEntry { name: "Doors shut", days_per_year: 5, shelves: [calm_wall] },
    ],
  }

  stdout = """
    Recommended shade cloth: none
    Placed 3 of 3 plants.

    Shelf       Plant                         Peak leaf    Limit        Growth  Of its best        Water
    Rail (2/2)  Vanda          34.3 °C at 13:00 (usual)    43 °C  343.6 mg/day         100%  32.4 ml/day
    Rail (2/2)  Cattleya       38.3 °C at 13:00 (usual)  38.5 °C  224.5 mg/day         100%  21.4 ml/day
    Wall (1/2)  Jewel     34.8 °C at 13:00 (Doors shut)    38 °C   22.5 mg/day         100%   4.4 ml/day

    Cloth  Placed  Of their best
    none        3           100%  recommended

    Day         Days a year  Cloth  Nearest its limit         Peak leaf    Limit  Water for all
    usual               230  none   Cattleya           38.3 °C at 13:00  38.5 °C    46.5 ml/day
    June                100  none   Jewel              34.6 °C at 16:00    38 °C    89.3 ml/day
    Twin                 30  none   Cattleya           38.3 °C at 13:00  38.5 °C    46.5 ml/day
    Doors shut            5  none   Cattleya           38.3 °C at 13:00  38.5 °C    45.9 ml/day

    Vanda on Rail (usual)
    Hour       Light  Breeze      Air     Leaf     Pores     CO2 in
           µmol/m²/s     m/s                    mol/m²/s  µmol/m²/s
    06:00          0    0.40  26.0 °C  25.9 °C     0.200      12.87
    09:00        500    0.80  28.0 °C  28.9 °C     0.000       0.00
    13:00       1800    1.40  32.0 °C  34.3 °C     0.000       0.00
    17:00        700    1.20  31.0 °C  32.0 °C     0.000       0.00
    20:00          0    0.60  28.0 °C  27.7 °C     0.200      11.83

    Cattleya on Rail (usual)
    Hour       Light  Breeze      Air     Leaf     Pores     CO2 in
           µmol/m²/s     m/s                    mol/m²/s  µmol/m²/s
    06:00          0    0.40  26.0 °C  25.7 °C     0.169       6.44
    09:00        500    0.80  28.0 °C  30.2 °C     0.000       0.00
    13:00       1800    1.40  32.0 °C  38.3 °C     0.000       0.00
    17:00        700    1.20  31.0 °C  33.6 °C     0.000       0.00
    20:00          0    0.60  28.0 °C  27.6 °C     0.112       5.84

    Jewel on Wall (Doors shut)
    Hour       Light  Breeze      Air     Leaf     Pores     CO2 in
           µmol/m²/s     m/s                    mol/m²/s  µmol/m²/s
    06:00          0    0.00  26.0 °C  26.0 °C     0.002      -0.16
    09:00        100    0.00  28.0 °C  28.8 °C     0.039       2.33
    13:00        300    0.00  32.0 °C  34.8 °C     0.018       1.49
    17:00        200    0.00  31.0 °C  32.7 °C     0.024       1.84
    20:00          0    0.00  28.0 °C  28.0 °C     0.002      -0.18

    """

  expect run_on(file, "--hours") == CommandResult { stdout }
}

test "--day shows a dull day, on which a placed plant may lose weight" with scenarios {
  file = Entries {
    ..base,
    cloths: [],
    plants: [Plant { ..cattleya, limit_celsius: 36.0 }, Plant { ..vanda, limit_celsius: 33.5 }],
    days: [DayEntry { name: "Gloom", days_per_year: 305, light_percent: 5.0 }],
  }

  stdout = """
    Recommended shade cloth: none
    Placed 1 of 2 plants.

    Shelf       Plant                    Peak leaf  Limit       Growth  Of its best        Water
    Wall (1/2)  Cattleya  33.7 °C at 13:00 (usual)  36 °C  14.2 mg/day         100%  15.5 ml/day

    Unplaced  Why
    Vanda     it wouldn't grow on any shelf that's cool enough

    Cloth  Placed  Of their best
    none        1           100%  recommended

    Day    Days a year  Cloth  Nearest its limit         Peak leaf  Limit  Water for all
    usual           60  none   Cattleya           33.7 °C at 13:00  36 °C    15.5 ml/day
    Gloom          305  none   Cattleya           32.1 °C at 13:00  36 °C    15.5 ml/day

    Cattleya on Wall (Gloom)
    Hour       Light  Breeze      Air     Leaf     Pores     CO2 in
           µmol/m²/s     m/s                    mol/m²/s  µmol/m²/s
    06:00          0    0.20  26.0 °C  25.7 °C     0.171       6.44
    09:00          5    0.20  28.0 °C  28.1 °C     0.000       0.00
    13:00         15    0.40  32.0 °C  32.1 °C     0.000       0.00
    17:00         10    0.40  31.0 °C  31.1 °C     0.000       0.00
    20:00          0    0.20  28.0 °C  27.4 °C     0.115       5.87

    """

  expect run_on(file, "--hours --day gloom") == CommandResult { stdout }
}

test "an unknown --day exits with 2, and lists the days" with scenarios {
  file = Entries { ..base, days: [monsoon, heatwave] }
  expect run_on(file, "--hours --day Winter") == CommandResult {
    exit_code: 2,
    stderr: "shade: --day must be one of: usual, Monsoon, Heatwave\n",
  }
}

test "--day needs --hours" with scenarios {
  expect run_on_example("--day usual")
    == CommandResult { exit_code: 2, stderr: "shade: --day needs --hours (see --help)\n" }
}

test "a file with no days has just the usual one" with scenarios {
  expect run_on_example("--hours --day Usual") == run_on_example("--hours")
  expect run_on_example("--hours --day June")
    == CommandResult { exit_code: 2, stderr: "shade: --day must be one of: usual\n" }
}

fn check_hourly_table(table: [Row], plant: Plant, weather: ShelfWeather, cloth: Cloth, air: [Air]) {
  expect table.size == 3 + air.size
  expect table[1] == ["Hour", "Light", "Breeze", "Air", "Leaf", "Pores", "CO2 in"]
  for at, row in table[3..] {
    exposure = exposure_at(weather, cloth, air, at)
    solved = solve_hour(plant, weather, cloth, air, at)
    expect row.size == 7 and number(row[0], ":00") == F64(air[at].hour)
    expect shows(row[1], exposure.light, 1.0) and shows(row[2], exposure.breeze, 0.01)
    expect shows(row[3], air[at].celsius, 0.1, " °C")
    expect shows_leaf(row[4], solved.celsius) and number(row[4], " °C") <= plant.limit_celsius
    expect shows(row[5], solved.exchange.pores, 0.001)
    expect shows(row[6], solved.exchange.captured - solved.exchange.respired, 0.01)
  }
}

test "--hours shows just the plants that are placed, under the plan's own cloth" (
  seed: u64,
  choice: u8?,
  day_choice: u8?,
) with scenarios {
  entered = random_year(seed)
  plan = planner.plan(entered)
  cloth_at = choice.map(n => Int(n) % entered.cloths.size) else plan.recommended
  cloth = entered.cloths[cloth_at]
  option = if choice is none { "" } else { "--cloth {cloth.name}" }
  day_at = day_choice.map(n => Int(n) % entered.days.size)
  day_option = if day_at is some(at) { "--day {entered.days[at].name}" } else { "" }
  file = Entries { ..random_file(seed), days: random_days(seed) }
  output = run_on(file, "--hours {option} {day_option}").stdout
  hours = output.strip_prefix(report.describe(entered, plan, cloth_at))
    else panic("the plan for that cloth comes first")

  var tables = sections("plan\n{hours}")[1..]
  for plant_at, plant in entered.plants {
    shelf_at = plan.arrangements[cloth_at].places[plant_at] else continue
    day = entered.days[day_at else assess_year(plant, shelf_at, cloth, entered.days).peak_day]
    shelf = entered.shelves[shelf_at]
    weather = day.shelf_weather[shelf_at]
    ending = if entered.days.size == 1 { "" } else { " ({day.name})" }
    expect tables[0][0] == ["{plant.name} on {shelf.name}{ending}"]
    check_hourly_table(tables[0], plant, weather, day.own_cloth else cloth, day.air)
    tables = tables[1..]
  }

  expect tables.is_empty()
}
