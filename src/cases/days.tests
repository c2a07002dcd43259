// Plans for a year that has several kinds of day.
import server/scenarios { CommandResult }
import ../entries { Air, DayEntry, DayShelfEntry, Entries }
import ../main { example_file, run_on, run_on_example }
import ./owner { base, heatwave, monsoon }

test "a heatwave of 0 days a year still decides where pots go" with scenarios {
  file = Entries { ..base, days: [monsoon, heatwave] }
  stdout = """
    Recommended shade cloth: 30% white
    Placed 3 of 4 plants.

    Shelf       Plant                       Peak leaf    Limit        Growth  Of its best        Water
    Rail (1/2)  Vanda     35.9 °C at 13:00 (Heatwave)    43 °C  316.3 mg/day          90%  23.2 ml/day
    Wall (2/2)  Cattleya  35.1 °C at 13:00 (Heatwave)  38.5 °C  122.5 mg/day          66%  14.9 ml/day
    Wall (2/2)  Jewel     34.4 °C at 13:00 (Heatwave)  34.5 °C   23.8 mg/day         100%   4.3 ml/day

    Unplaced     Why
    Masdevallia  too hot for its limit of 33 °C: at best 34.2 °C at 13:00 (Heatwave) on Wall

    Cloth      Placed  Of their best
    none            2            93%
    30% white       3            86%  recommended
    70% black       3            76%

    Day       Days a year  Cloth      Nearest its limit         Peak leaf    Limit  Water for all
    usual             275  30% white  Jewel              32.7 °C at 13:00  34.5 °C    43.7 ml/day
    Monsoon            90  30% white  Jewel              29.1 °C at 13:00  34.5 °C    38.6 ml/day
    Heatwave            0  30% white  Jewel              34.4 °C at 13:00  34.5 °C    42.1 ml/day

    """

  expect run_on(file) == CommandResult { stdout }
}

test "a day's own cloth hangs even with --cloth" with scenarios {
  shaded_heatwave = DayEntry { ..heatwave, days_per_year: 12, cloth: "70% black" }
  file = Entries { ..base, days: [monsoon, shaded_heatwave] }
  stdout = """
    Your choice of shade cloth: 30% white
    Placed 3 of 4 plants.

    Shelf       Plant                       Peak leaf    Limit        Growth  Of its best        Water
    Rail (2/2)  Vanda     34.7 °C at 13:00 (Heatwave)    43 °C  312.2 mg/day          90%  23.2 ml/day
    Rail (2/2)  Cattleya     36.7 °C at 13:00 (usual)  38.5 °C  226.3 mg/day          98%  16.9 ml/day
    Wall (1/2)  Jewel     33.7 °C at 13:00 (Heatwave)  34.5 °C   23.6 mg/day          97%   4.3 ml/day

    Unplaced     Why
    Masdevallia  too hot for its limit of 33 °C: at best 33.6 °C at 13:00 (Heatwave) on Wall

    Cloth      Placed  Of their best
    none            3           100%  recommended
    30% white       3            95%
    70% black       3            69%

    Day       Days a year  Cloth      Nearest its limit         Peak leaf    Limit  Water for all
    usual             263  30% white  Cattleya           36.7 °C at 13:00  38.5 °C    45.7 ml/day
    Monsoon            90  30% white  Jewel              29.1 °C at 13:00  34.5 °C    40.8 ml/day
    Heatwave           12  70% black  Jewel              33.7 °C at 13:00  34.5 °C    41.7 ml/day

    """

  expect run_on(file, "--cloth '30% white'") == CommandResult { stdout }
}

test "an empty list of days changes nothing" with scenarios {
  expect run_on(Entries { ..example_file(), days: [] }, "--hours") == run_on_example("--hours")
}

test "more than 365 days are refused" with scenarios {
  days = [DayEntry { ..monsoon, days_per_year: 200 }, DayEntry { ..heatwave, days_per_year: 166 }]
  expect run_on(Entries { ..base, days }) == CommandResult {
    exit_code: 1,
    stderr: "shade: days: days_per_year adds up to 366, but a year has 365\n",
  }
}

test "a day with its own hours can't leave a shelf out" with scenarios {
  june = DayEntry {
    name: "June",
    days_per_year: 100,
    air: [
      Air { hour: 7, celsius: 26.0, humidity_percent: 90.0 },
      Air { hour: 10, celsius: 29.0, humidity_percent: 78.0 },
      Air { hour: 13, celsius: 32.0, humidity_percent: 62.0 },
      Air { hour: 16, celsius: 31.0, humidity_percent: 66.0 },
      Air { hour: 19, celsius: 29.0, humidity_percent: 78.0 },
    ],
    shelves: [
      DayShelfEntry {
        name: "Rail",
        light: [100.0, 700.0, 1500.0, 800.0, 20.0],
        breeze: [0.5, 0.9, 1.3, 1.2, 0.8],
      },
    ],
    light_percent: 90.0,
  }

  expect run_on(Entries { ..base, days: [june] }) == CommandResult {
    exit_code: 1,
    stderr: "shade: day \"June\": its hours aren't the usual ones, so shelf \"Wall\" needs light and breeze\n",
  }
}

test "a scaled light has to be in range" with scenarios {
  glare = DayEntry { name: "Glare", days_per_year: 3, light_percent: 170.0 }
  expect run_on(Entries { ..base, days: [monsoon, glare] }) == CommandResult {
    exit_code: 1,
    stderr: "shade: day \"Glare\": light_percent makes a light of 3060, but it must be 0 to 3000 µmol/m²/s\n",
  }
}
