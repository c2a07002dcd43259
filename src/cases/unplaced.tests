// Why a plant is unplaced, and what another cloth could do for it.
import server/scenarios { CommandResult }
import ../entries { Entries, Plant, ShelfEntry }
import ../main { example_file, run_on }
import ./owner { base, cattleya, jewel, monsoon, phalaenopsis_on_rail, rail, vanda, wall }

fn change_plant(edit file: Entries, name: Str, change: fn(edit Plant)) {
  edit plant = file.plants.first_where(plant => plant.name == name) else panic("no such plant")
  change(edit plant)
}

// On Wall with no cloth, the example's Golden Shower gains all but exactly 129.85 mg a day, which
// could be rounded either way. A little more leaf keeps a case's output clear of that edge.
fn example_clear_of_rounding() -> Entries {
  var file = example_file()
  change_plant(edit file, "Golden Shower", plant => plant.leaf_area_cm2 = 410.0)
  file
}

test "a pot that's too hot under the plan's cloth is told each cloth that suits it" with scenarios {
  var file = example_clear_of_rounding()
  file.shelves[0].room = 0  // Rail
  stdout = """
    Recommended shade cloth: none
    Placed 5 of 8 plants.

    Shelf         Plant                      Peak leaf  Limit        Growth  Of its best        Water
    Middle (3/3)  Vanda Miss Joaquim  34.3 °C at 14:00  43 °C  317.4 mg/day         100%  18.0 ml/day
    Middle (3/3)  Dendrobium Sonia    36.4 °C at 14:00  40 °C  340.8 mg/day         100%  18.7 ml/day
    Middle (3/3)  Cattleya            37.1 °C at 14:00  38 °C  238.7 mg/day         100%  13.5 ml/day
    Wall (2/2)    Golden Shower       33.3 °C at 14:00  37 °C  133.1 mg/day          99%  23.5 ml/day
    Wall (2/2)    Phalaenopsis        34.8 °C at 14:00  35 °C  127.2 mg/day         100%   7.3 ml/day

    Unplaced       Why
    Spathoglottis  the shelves that suit it are full: Middle, Wall
    Jewel orchid   too hot for its limit of 34 °C: at best 34.2 °C at 14:00 on Wall; cloths that suit it: 30% white, 50% green, 70% black
    Masdevallia    too hot for its limit of 28 °C: at best 33.8 °C at 14:00 on Wall

    Cloth      Placed  Of their best
    none            5           100%  recommended
    30% white       5            96%
    50% green       5            89%
    70% black       5            71%

    """

  expect run_on(file) == CommandResult { stdout }
}

test "a pot that --cloth starves is told each cloth that suits it, on the shelves that have room"
    with scenarios {
  file = Entries {
    ..base,
    shelves: [
      ShelfEntry { ..rail, room: 0 },
      ShelfEntry { ..wall, room: 3, light: [0.0, 40.0, 130.0, 80.0, 0.0] },
    ],
    plants: [vanda, cattleya, jewel],
  }

  stdout = """
    Your choice of shade cloth: 70% black
    Placed 2 of 3 plants.

    Shelf       Plant            Peak leaf    Limit      Growth  Of its best        Water
    Wall (2/3)  Cattleya  32.3 °C at 13:00  38.5 °C  5.0 mg/day           6%  14.2 ml/day
    Wall (2/3)  Jewel     32.0 °C at 13:00  34.5 °C  8.2 mg/day          38%   2.2 ml/day

    Unplaced  Why
    Vanda     it wouldn't grow on any shelf that's cool enough; cloths that suit it: none, 30% white

    Cloth      Placed  Of their best
    none            3           100%  recommended
    30% white       3            62%
    70% black       2            22%

    """

  expect run_on(file, "--cloth '70% black'") == CommandResult { stdout }
}

test "if no shelf has any room, there's no table of places, days or hours" with scenarios {
  shelves = [ShelfEntry { ..rail, room: 0 }, ShelfEntry { ..wall, room: 0 }]
  file = Entries { ..base, shelves, plants: [vanda], days: [monsoon] }
  stdout = """
    Recommended shade cloth: none
    Placed 0 of 1 plant.

    Unplaced  Why
    Vanda     no shelf has any room

    Cloth      Placed  Of their best
    none            0              -  recommended
    30% white       0              -
    70% black       0              -

    """

  expect run_on(file, "--hours") == CommandResult { stdout }
}

test "a mounted plant that --cloth scorches is told the cloth that suits it, and keeps its room"
    with scenarios {
  stdout = """
    Your choice of shade cloth: none
    Placed 2 of 3 plants.

    Shelf       Plant              Peak leaf  Limit       Growth  Of its best        Water
    Wall (2/2)  Vanda       32.2 °C at 13:00  43 °C  18.7 mg/day           5%  22.2 ml/day
    Wall (2/2)  Dendrobium  32.5 °C at 13:00  41 °C  50.7 mg/day          14%  22.0 ml/day

    Unplaced      Why
    Phalaenopsis  too hot for its limit of 36 °C: 39.0 °C at 13:00 on Rail, and it can't be moved; cloths that suit it: 70% black

    Cloth      Placed  Of their best
    none            2            10%
    30% white       1             6%
    70% black       1           100%  recommended

    """

  expect run_on(phalaenopsis_on_rail, "--cloth none") == CommandResult { stdout }
}

test "a mounted plant that's unplaced still takes room, and counts in its shelf's figure"
    with scenarios {
  var file = example_file()
  change_plant(edit file, "Phalaenopsis", plant => plant.stays_on = "Rail")
  stdout = """
    Recommended shade cloth: 30% white
    Placed 6 of 8 plants.

    Shelf         Plant                      Peak leaf  Limit        Growth  Of its best        Water
    Rail (2/2)    Vanda Miss Joaquim  34.4 °C at 14:00  43 °C  344.7 mg/day          91%  18.7 ml/day
    Middle (3/3)  Dendrobium Sonia    35.5 °C at 14:00  40 °C  307.3 mg/day          81%  18.2 ml/day
    Middle (3/3)  Cattleya            36.0 °C at 14:00  38 °C  223.2 mg/day          89%  13.2 ml/day
    Middle (3/3)  Spathoglottis       34.9 °C at 14:00  39 °C  409.1 mg/day          97%  74.7 ml/day
    Wall (2/2)    Golden Shower       32.9 °C at 14:00  37 °C  114.0 mg/day          83%  20.6 ml/day
    Wall (2/2)    Jewel orchid        33.7 °C at 14:00  34 °C   24.1 mg/day         100%   4.6 ml/day

    Unplaced      Why
    Phalaenopsis  too hot for its limit of 35 °C: 38.2 °C at 14:00 on Rail, and it can't be moved; coolest under 70% black: 35.4 °C
    Masdevallia   too hot for its limit of 28 °C: at best 33.4 °C at 14:00 on Wall

    Cloth      Placed  Of their best
    none            5            95%
    30% white       6            90%  recommended
    50% green       6            81%
    70% black       6            63%

    """

  expect run_on(file) == CommandResult { stdout }
}

test "a mounted plant that no cloth suits has no say, but is told the coolest" with scenarios {
  var file = example_clear_of_rounding()
  change_plant(edit file, "Jewel orchid", plant => plant.stays_on = "Rail")
  stdout = """
    Recommended shade cloth: none
    Placed 6 of 8 plants.

    Shelf         Plant                      Peak leaf  Limit        Growth  Of its best        Water
    Rail (2/2)    Vanda Miss Joaquim  34.9 °C at 14:00  43 °C  377.4 mg/day         100%  19.0 ml/day
    Middle (3/3)  Dendrobium Sonia    36.4 °C at 14:00  40 °C  340.8 mg/day          90%  18.7 ml/day
    Middle (3/3)  Cattleya            37.1 °C at 14:00  38 °C  238.7 mg/day          96%  13.5 ml/day
    Middle (3/3)  Spathoglottis       36.2 °C at 14:00  39 °C  406.8 mg/day          96%  77.0 ml/day
    Wall (2/2)    Golden Shower       33.3 °C at 14:00  37 °C  133.1 mg/day          95%  23.5 ml/day
    Wall (2/2)    Phalaenopsis        34.8 °C at 14:00  35 °C  127.2 mg/day         100%   7.3 ml/day

    Unplaced      Why
    Jewel orchid  too hot for its limit of 34 °C: 39.2 °C at 14:00 on Rail, and it can't be moved; coolest under 70% black: 34.9 °C
    Masdevallia   too hot for its limit of 28 °C: at best 33.8 °C at 14:00 on Wall

    Cloth      Placed  Of their best
    none            6            96%  recommended
    30% white       6            88%
    50% green       6            77%
    70% black       6            58%

    """

  expect run_on(file) == CommandResult { stdout }
}
