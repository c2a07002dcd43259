// Which cloth is recommended, and planning for another with --cloth.
import server/scenarios { CommandResult }
import ../main { run_on, run_on_example }
import ./owner { phalaenopsis_on_rail }

test "the cloth that keeps a mounted plant wins, though another places more plants" with scenarios {
  stdout = """
    Recommended shade cloth: 70% black
    Placed 1 of 3 plants.

    Shelf       Plant                Peak leaf  Limit        Growth  Of its best        Water
    Rail (1/1)  Phalaenopsis  34.6 °C at 13:00  36 °C  129.7 mg/day         100%  10.2 ml/day  stays

    Unplaced    Why
    Vanda       the shelves that suit it are full: Rail
    Dendrobium  the shelves that suit it are full: Rail

    Cloth      Placed  Of their best
    none            2            10%
    30% white       1             6%
    70% black       1           100%  recommended

    """

  expect run_on(phalaenopsis_on_rail) == CommandResult { stdout }
}

test "--cloth plans for another cloth, and still keeps each plant within its limit" with scenarios {
  bare = run_on_example("--cloth None").stdout
  expect bare.starts_with("Your choice of shade cloth: none\nPlaced 6 of 8 plants.\n")
  expect bare.contains("Jewel orchid  too hot for its limit of 34 °C")
  expect bare.lines().filter(line => line.ends_with("recommended"))
    == ["30% white       7            94%  recommended"]
  expect run_on_example("--cloth tarp") == CommandResult {
    exit_code: 2,
    stderr: "shade: --cloth must be one of: none, 30% white, 50% green, 70% black\n",
  }
}
