// Where mounted plants and the pots around them go, and which files with `stays_on` are refused.
import server/scenarios { CommandResult }
import ../entries { Entries, Plant, ShelfEntry }
import ../main { run_on }
import ../samples { mounted_on }
import ./owner {
  base, cattleya, dendrobium, heatwave, jewel, masdevallia, monsoon, one_place_each, rail,
  spathoglottis, vanda, wall,
}

test "a mounted plant keeps its shelf, and is still compared with its pick of them all"
    with scenarios {
  file = Entries { ..base, plants: [vanda, mounted_on("Wall", dendrobium), spathoglottis, jewel] }
  stdout = """
    Recommended shade cloth: none
    Placed 4 of 4 plants.

    Shelf       Plant                 Peak leaf    Limit        Growth  Of its best        Water
    Rail (2/2)  Vanda          34.3 °C at 13:00    43 °C  376.8 mg/day         100%  24.5 ml/day
    Rail (2/2)  Spathoglottis  37.6 °C at 13:00    40 °C  376.2 mg/day          89%  77.7 ml/day
    Wall (2/2)  Dendrobium     33.5 °C at 13:00    41 °C  225.6 mg/day          62%  22.0 ml/day  stays
    Wall (2/2)  Jewel          33.1 °C at 13:00  34.5 °C   24.4 mg/day         100%   4.6 ml/day

    Cloth      Placed  Of their best
    none            4            88%  recommended
    30% white       4            85%
    70% black       4            63%

    """

  expect run_on(file) == CommandResult { stdout }
}

test "a plant that's mounted where it would have gone anyway is still marked" with scenarios {
  file = Entries { ..base, plants: [mounted_on("Rail", vanda), cattleya, jewel] }
  stdout = """
    Recommended shade cloth: none
    Placed 3 of 3 plants.

    Shelf       Plant            Peak leaf    Limit        Growth  Of its best        Water
    Rail (2/2)  Vanda     34.3 °C at 13:00    43 °C  376.8 mg/day         100%  24.5 ml/day  stays
    Rail (2/2)  Cattleya  38.3 °C at 13:00  38.5 °C  239.1 mg/day         100%  17.4 ml/day
    Wall (1/2)  Jewel     33.1 °C at 13:00  34.5 °C   24.4 mg/day         100%   4.6 ml/day

    Cloth      Placed  Of their best
    none            3           100%  recommended
    30% white       3            97%
    70% black       3            75%

    """

  expect run_on(file) == CommandResult { stdout }
}

test "a mounted plant comes before a pot that would grow better" with scenarios {
  plants = [jewel, vanda, mounted_on("Wall", dendrobium)]
  file = Entries { ..base, shelves: one_place_each, plants }
  stdout = """
    Recommended shade cloth: none
    Placed 2 of 3 plants.

    Shelf       Plant              Peak leaf  Limit        Growth  Of its best        Water
    Rail (1/1)  Vanda       34.3 °C at 13:00  43 °C  376.8 mg/day         100%  24.5 ml/day
    Wall (1/1)  Dendrobium  33.5 °C at 13:00  41 °C  225.6 mg/day          62%  22.0 ml/day  stays

    Unplaced  Why
    Jewel     the shelves that suit it are full: Wall

    Cloth      Placed  Of their best
    none            2            81%  recommended
    30% white       2            69%
    70% black       2            56%

    """

  expect run_on(file) == CommandResult { stdout }
}

test "a mounted plant isn't moved, even if that would let one more be placed" with scenarios {
  ludisia = Plant { ..jewel, name: "Ludisia", limit_celsius: 33.4 }
  plants = [mounted_on("Wall", dendrobium), ludisia]
  file = Entries { ..base, shelves: one_place_each, plants }
  stdout = """
    Recommended shade cloth: none
    Placed 1 of 2 plants.

    Shelf       Plant              Peak leaf  Limit        Growth  Of its best        Water
    Wall (1/1)  Dendrobium  33.5 °C at 13:00  41 °C  225.6 mg/day          62%  22.0 ml/day  stays

    Unplaced  Why
    Ludisia   the shelves that suit it are full: Wall

    Cloth      Placed  Of their best
    none            1            62%  recommended
    30% white       1            46%
    70% black       1            14%

    """

  expect run_on(file) == CommandResult { stdout }
}

test "the cloth that places the most wins, though it slows a mounted plant" with scenarios {
  plants = [mounted_on("Wall", spathoglottis), jewel]
  file = Entries { ..base, shelves: one_place_each, plants }
  stdout = """
    Recommended shade cloth: 70% black
    Placed 2 of 2 plants.

    Shelf       Plant                 Peak leaf    Limit       Growth  Of its best        Water
    Rail (1/1)  Jewel          33.6 °C at 13:00  34.5 °C  24.1 mg/day          98%   4.7 ml/day
    Wall (1/1)  Spathoglottis  32.0 °C at 13:00    40 °C  83.6 mg/day          20%  24.0 ml/day  stays

    Cloth      Placed  Of their best
    none            1            87%
    30% white       1            71%
    70% black       2            59%  recommended

    """

  expect run_on(file) == CommandResult { stdout }
}

test "a mounted plant keeps its shelf with --cloth, and has its table in --hours" with scenarios {
  plants = [vanda, mounted_on(" wALL ", cattleya)]
  file = Entries { ..base, shelves: one_place_each, plants }
  stdout = """
    Your choice of shade cloth: 30% white
    Placed 2 of 2 plants.

    Shelf       Plant            Peak leaf    Limit        Growth  Of its best        Water
    Rail (1/1)  Vanda     33.7 °C at 13:00    43 °C  348.3 mg/day          92%  24.1 ml/day
    Wall (1/1)  Cattleya  33.3 °C at 13:00  38.5 °C  143.8 mg/day          60%  15.1 ml/day  stays

    Cloth      Placed  Of their best
    none            2            88%  recommended
    30% white       2            76%
    70% black       2            42%

    Vanda on Rail
    Hour       Light  Breeze      Air     Leaf     Pores     CO2 in
           µmol/m²/s     m/s                    mol/m²/s  µmol/m²/s
    06:00          0    0.34  26.0 °C  25.8 °C     0.200      12.87
    09:00        350    0.68  28.0 °C  28.7 °C     0.000       0.00
    13:00       1260    1.19  32.0 °C  33.7 °C     0.000       0.00
    17:00        490    1.02  31.0 °C  31.8 °C     0.000       0.00
    20:00          0    0.51  28.0 °C  27.7 °C     0.200      11.84

    Cattleya on Wall
    Hour       Light  Breeze      Air     Leaf     Pores     CO2 in
           µmol/m²/s     m/s                    mol/m²/s  µmol/m²/s
    06:00          0    0.17  26.0 °C  25.6 °C     0.172       6.44
    09:00         70    0.17  28.0 °C  28.6 °C     0.000       0.00
    13:00        210    0.34  32.0 °C  33.3 °C     0.000       0.00
    17:00        140    0.34  31.0 °C  31.9 °C     0.000       0.00
    20:00          0    0.17  28.0 °C  27.4 °C     0.115       5.87

    """

  expect run_on(file, "--cloth '30% white' --hours") == CommandResult { stdout }
}

test "several plants may be mounted on one shelf, and they count in the table of days"
    with scenarios {
  plants = [mounted_on("Wall", spathoglottis), vanda, mounted_on("Wall", dendrobium), masdevallia]
  file = Entries { ..base, plants, days: [monsoon, heatwave] }
  stdout = """
    Recommended shade cloth: none
    Placed 3 of 4 plants.

    Shelf       Plant                            Peak leaf  Limit        Growth  Of its best        Water
    Rail (1/2)  Vanda          36.6 °C at 13:00 (Heatwave)  43 °C  350.2 mg/day         100%  23.6 ml/day
    Wall (2/2)  Spathoglottis  34.3 °C at 13:00 (Heatwave)  40 °C  324.4 mg/day          75%  56.5 ml/day  stays
    Wall (2/2)  Dendrobium     35.4 °C at 13:00 (Heatwave)  41 °C  192.7 mg/day          56%  21.5 ml/day  stays

    Unplaced     Why
    Masdevallia  too hot for its limit of 33 °C: at best 34.6 °C at 13:00 (Heatwave) on Wall

    Cloth      Placed  Of their best
    none            3            77%  recommended
    30% white       3            63%
    70% black       3            27%

    Day       Days a year  Cloth  Nearest its limit         Peak leaf  Limit  Water for all
    usual             275  none   Dendrobium         33.5 °C at 13:00  41 °C   110.6 ml/day
    Monsoon            90  none   Spathoglottis      29.0 °C at 13:00  40 °C    73.9 ml/day
    Heatwave            0  none   Dendrobium         35.4 °C at 13:00  41 °C   104.0 ml/day

    """

  expect run_on(file) == CommandResult { stdout }
}

test "a plant that's mounted on an unknown shelf exits with 1, and both are named" with scenarios {
  file = Entries { ..base, plants: [vanda, mounted_on("Trellis", cattleya)] }
  expect run_on(file) == CommandResult {
    exit_code: 1,
    stderr: "shade: plant \"Cattleya\": there's no shelf named \"Trellis\"\n",
  }
}

test "more mounted plants than a shelf has room for exit with 1, and name the shelf"
    with scenarios {
  plants = [vanda, mounted_on("Wall", cattleya)]
  file = Entries { ..base, shelves: [rail, ShelfEntry { ..wall, room: 0 }], plants }
  expect run_on(file) == CommandResult {
    exit_code: 1,
    stderr: "shade: shelf \"Wall\": room is 0, but stays_on puts 1 plant there\n",
  }
}
