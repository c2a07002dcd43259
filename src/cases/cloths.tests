// Which cloth is recommended, and planning for another with --cloth.
import server/scenarios { CommandResult }
import ../entries { Cloth, Entries, Plant, ShelfEntry }
import ../main { run_on, run_on_example }
import ../samples { mounted_on }
import ./owner {
  base, black_cloth, cattleya, dendrobium, jewel, one_place_each, phalaenopsis,
  phalaenopsis_on_rail, rail, vanda, wall,
}

test "the cloth that keeps a mounted plant wins, though another places more plants" with scenarios {
  stdout = """
    Recommended shade cloth: 70% black
    Placed 1 of 3 plants.

    Shelf       Plant                Peak leaf  Limit        Growth  Of its best        Water
    Rail (1/1)  Phalaenopsis  34.6 °C at 13:00  36 °C  129.7 mg/day         100%  10.2 ml/day  stays

    Unplaced    Why
    Vanda       the shelves that suit it are full: Rail
    Dendrobium  the shelves that suit it are full: Rail

    Cloth      Placed  Of their best
    none            2            10%
    30% white       1             6%
    70% black       1           100%  recommended

    """

  expect run_on(phalaenopsis_on_rail) == CommandResult { stdout }
}

test "a scorched mounted plant and a starved one count the same, so the pots decide the cloth"
    with scenarios {
  plants = [mounted_on("Rail", phalaenopsis), mounted_on("Wall", vanda), dendrobium]
  file = Entries { ..phalaenopsis_on_rail, plants }
  stdout = """
    Recommended shade cloth: none
    Placed 2 of 3 plants.

    Shelf       Plant              Peak leaf  Limit       Growth  Of its best        Water
    Wall (2/2)  Vanda       32.2 °C at 13:00  43 °C  18.7 mg/day           5%  22.2 ml/day  stays
    Wall (2/2)  Dendrobium  32.5 °C at 13:00  41 °C  50.7 mg/day          14%  22.0 ml/day

    Unplaced      Why
    Phalaenopsis  too hot for its limit of 36 °C: 39.0 °C at 13:00 on Rail, and it can't be moved; cloths that suit it: 70% black

    Cloth      Placed  Of their best
    none            2            10%  recommended
    30% white       1             6%
    70% black       1           100%

    """

  expect run_on(file) == CommandResult { stdout }
}

test "with no list of cloths, the default ones are tried" with scenarios {
  file = Entries {
    ..base,
    shelves: [rail, ShelfEntry { ..wall, room: 1 }],
    cloths: none,
    plants: [vanda, phalaenopsis, Plant { ..jewel, limit_celsius: 33.99 }],
  }

  stdout = """
    Recommended shade cloth: 50%
    Placed 3 of 3 plants.

    Shelf       Plant                Peak leaf     Limit        Growth  Of its best        Water
    Rail (2/2)  Vanda         33.3 °C at 13:00     43 °C  306.4 mg/day          81%  23.8 ml/day
    Rail (2/2)  Phalaenopsis  36.0 °C at 13:00     36 °C  136.8 mg/day         100%  10.4 ml/day
    Wall (1/1)  Jewel         32.4 °C at 13:00  33.99 °C   22.8 mg/day          93%   4.3 ml/day

    Cloth  Placed  Of their best
    none        2           100%
    30%         2            96%
    50%         3            91%  recommended
    70%         3            78%
    90%         3            39%

    """

  expect run_on(file) == CommandResult { stdout }
}

test "an empty list of cloths tries only going without, and no peak is rounded past its limit"
    with scenarios {
  file = Entries {
    ..base,
    shelves: one_place_each,
    cloths: [],
    plants: [Plant { ..cattleya, limit_celsius: 38.29 }, jewel],
  }

  stdout = """
    Recommended shade cloth: none
    Placed 2 of 2 plants.

    Shelf       Plant             Peak leaf     Limit        Growth  Of its best        Water
    Rail (1/1)  Cattleya  38.29 °C at 13:00  38.29 °C  239.1 mg/day         100%  17.4 ml/day
    Wall (1/1)  Jewel      33.1 °C at 13:00   34.5 °C   24.4 mg/day         100%   4.6 ml/day

    Cloth  Placed  Of their best
    none        2           100%  recommended

    """

  expect run_on(file) == CommandResult { stdout }
}

test "the first of two equal cloths wins, and a light of 10 before the cloth shuts a cam plant's pores"
    with scenarios {
  file = Entries {
    ..base,
    shelves: [ShelfEntry { ..rail, room: 1, light: [9.0, 500.0, 1800.0, 700.0, 10.0] }],
    cloths: [black_cloth, Cloth { ..black_cloth, name: "70% green" }],
    plants: [phalaenopsis],
  }

  stdout = """
    Recommended shade cloth: 70% black
    Placed 1 of 1 plant.

    Shelf       Plant                Peak leaf  Limit        Growth  Of its best       Water
    Rail (1/1)  Phalaenopsis  34.6 °C at 13:00  36 °C  130.4 mg/day         100%  8.3 ml/day

    Cloth      Placed  Of their best
    none            0              -
    70% black       1           100%  recommended
    70% green       1           100%

    Phalaenopsis on Rail
    Hour       Light  Breeze      Air     Leaf     Pores     CO2 in
           µmol/m²/s     m/s                    mol/m²/s  µmol/m²/s
    06:00          3    0.24  26.0 °C  25.8 °C     0.106       4.09
    09:00        150    0.48  28.0 °C  28.9 °C     0.000       0.00
    13:00        540    0.84  32.0 °C  34.6 °C     0.000       0.00
    17:00        210    0.72  31.0 °C  32.1 °C     0.000       0.00
    20:00          3    0.36  28.0 °C  28.1 °C     0.000       0.00

    """

  expect run_on(file, "--hours") == CommandResult { stdout }
}

test "--cloth plans for another cloth, and still keeps each plant within its limit" with scenarios {
  bare = run_on_example("--cloth None").stdout
  expect bare.starts_with("Your choice of shade cloth: none\nPlaced 6 of 8 plants.\n")
  expect bare.contains("Jewel orchid  too hot for its limit of 34 °C")
  expect bare.lines().filter(line => line.ends_with("recommended"))
    == ["30% white       7            94%  recommended"]
  expect run_on_example("--cloth tarp") == CommandResult {
    exit_code: 2,
    stderr: "shade: --cloth must be one of: none, 30% white, 50% green, 70% black\n",
  }
}

test "an unknown --cloth exits with 2, and lists the cloths" with scenarios {
  expect run_on(Entries { ..base, plants: [vanda] }, "--cloth tarp") == CommandResult {
    exit_code: 2,
    stderr: "shade: --cloth must be one of: none, 30% white, 70% black\n",
  }
}
