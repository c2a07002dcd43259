// The warnings of daytime hours that aren't listed.
import server/scenarios { CommandResult }
import ../entries { Air, DayEntry, DayShelfEntry, Entries, Plant }
import ../main { example_file, run_on }
import ../samples { mounted_on }
import ./owner { base, dim_wall, jewel, monsoon, rail, vanda }

test "hours that skip the morning and the afternoon get a warning for each, and the same plan"
    with scenarios {
  kept = [1, 4, 8]  // 06:00, 12:00 and 20:00
  var file = example_file()
  file.air = kept.map(at => file.air[at])
  for edit shelf in file.shelves {
    shelf.light = kept.map(at => shelf.light[at])
    shelf.breeze = kept.map(at => shelf.breeze[at])
  }

  stdout = """
    Recommended shade cloth: 30% white
    Placed 7 of 8 plants.
    Warning: no hour is checked from 08:00 to 11:00.
    Warning: no hour is checked from 13:00 to 18:00.

    Shelf         Plant                      Peak leaf  Limit        Growth  Of its best        Water
    Rail (2/2)    Vanda Miss Joaquim  33.1 °C at 12:00  43 °C  234.6 mg/day          97%  29.4 ml/day
    Rail (2/2)    Dendrobium Sonia    35.2 °C at 12:00  40 °C  229.2 mg/day         100%  31.0 ml/day
    Middle (3/3)  Cattleya            33.7 °C at 12:00  38 °C  144.2 mg/day          95%  20.1 ml/day
    Middle (3/3)  Spathoglottis       32.6 °C at 12:00  39 °C  236.4 mg/day          94%  55.5 ml/day
    Middle (3/3)  Phalaenopsis        34.0 °C at 12:00  35 °C   85.1 mg/day          99%  12.5 ml/day
    Wall (2/2)    Golden Shower       31.6 °C at 12:00  37 °C   75.0 mg/day          99%  16.0 ml/day
    Wall (2/2)    Jewel orchid        32.3 °C at 12:00  34 °C   12.5 mg/day          94%   3.2 ml/day

    Unplaced     Why
    Masdevallia  too hot for its limit of 28 °C: at best 32.2 °C at 12:00 on Wall

    Cloth      Placed  Of their best
    none            7            96%
    30% white       7            97%  recommended
    50% green       7            93%
    70% black       7            81%

    """

  expect run_on(file) == CommandResult { stdout }
}

// A day with these three hours, and the same weather whichever they are.
fn short_day(name: Str, days_per_year: Int, hours: [Int; 3]) -> DayEntry {
  DayEntry {
    name,
    days_per_year,
    air: [
      Air { hour: hours[0], celsius: 28.0, humidity_percent: 75.0 },
      Air { hour: hours[1], celsius: 31.0, humidity_percent: 75.0 },
      Air { hour: hours[2], celsius: 30.0, humidity_percent: 75.0 },
    ],
    shelves: [
      DayShelfEntry { name: "Rail", light: [500.0, 1700.0, 900.0], breeze: [0.8, 1.3, 1.1] },
      DayShelfEntry { name: "Wall", light: [30.0, 80.0, 50.0], breeze: [0.2, 0.4, 0.3] },
    ],
  }
}

test "a warning names its day, and going without may be the cloth that suits a plant"
    with scenarios {
  var file = Entries {
    ..base,
    shelves: [rail, dim_wall],
    plants: [
      mounted_on("Wall", vanda),
      Plant { ..jewel, absorptance: 0.7 },
      Plant { ..jewel, name: "Ludisia", leaf_width_cm: 3.0, leaf_area_cm2: 120.0, capacity: 14.0 },
    ],
    days: [monsoon, short_day("June", 30, [11, 13, 15]), short_day("Haze", 0, [8, 11, 14])],
  }

  file.air[3].hour = 18  // It was 17, so this leaves a gap of four hours after 13:00.
  stdout = """
    Your choice of shade cloth: 70% black
    Placed 2 of 3 plants.
    Warning: no hour is checked from 14:00 to 17:00 (usual).
    Warning: no hour is checked from 15:00 to 18:00 (Haze).

    Shelf       Plant                   Peak leaf    Limit       Growth  Of its best       Water
    Rail (2/2)  Jewel    34.1 °C at 13:00 (usual)  34.5 °C  24.1 mg/day         100%  4.7 ml/day
    Rail (2/2)  Ludisia  33.4 °C at 13:00 (usual)  34.5 °C  26.8 mg/day         100%  4.9 ml/day

    Unplaced  Why
    Vanda     it wouldn't grow on Wall, and it can't be moved; cloths that suit it: none

    Cloth      Placed  Of their best
    none            2            37%  recommended
    30% white       1            55%
    70% black       2           100%

    Day      Days a year  Cloth      Nearest its limit         Peak leaf    Limit  Water for all
    usual            245  70% black  Jewel              34.1 °C at 13:00  34.5 °C    10.2 ml/day
    Monsoon           90  70% black  Jewel              29.7 °C at 13:00  34.5 °C     9.2 ml/day
    June              30  70% black  Jewel              33.1 °C at 13:00  34.5 °C     4.8 ml/day
    Haze               0  70% black  Jewel              33.1 °C at 11:00  34.5 °C     6.4 ml/day

    """

  expect run_on(file, "--cloth '70% black'") == CommandResult { stdout }
}
