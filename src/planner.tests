import random
import ./entries { DayEntry, Shelf, ShelfEntry }
import ./outlook { assess, solve_hour }
import ./samples {
  heavy_cloth, jewel, moth, mounted_on, random_balcony, random_day, random_days, random_year,
  shelf_with, tropical_day, vanda,
}

// The recommended cloth's name and each plant's place.
fn advice(
  shelves: [ShelfEntry],
  plants: [Plant],
  cloths: [Cloth],
  days: [DayEntry] = [],
) -> (Text, List<Size?>) {
  balcony = Balcony.new(tropical_day, shelves, plants, cloths, days)
  found = plan(balcony)
  (balcony.cloths[found.recommended].name, found.arrangements[found.recommended].places)
}

test "the sun lover gets the sun, and the shade lover the shade" {
  shelves = [shelf_with("Back", 1, 250.0), shelf_with("Rail", 1, 1500.0)]
  expect advice(shelves, [vanda, moth], [heavy_cloth]) == ("none", [1, 0])
}

test "a cloth goes up to save one plant, though it slows another" {
  rail = [shelf_with("Rail", 2, 1500.0)]
  expect advice(rail, [vanda], [heavy_cloth]) == ("none", [0])
  expect advice(rail, [vanda, moth], [heavy_cloth]) == ("heavy", [0, 0])
}

test "a plant is left out rather than scorched or starved, though there's room" {
  shelves = [shelf_with("Rail", 9, 1500.0), shelf_with("Cupboard", 9, 2.0)]
  expect advice(shelves, [vanda, moth], []) == ("none", [0, none])
}

test "a large plant has no more say than a small one" {
  shelves = [shelf_with("Dim", 1, 150.0), shelf_with("Bright", 1, 400.0)]
  giant = Plant { ..jewel, limit_celsius: 40.0, leaf_area_cm2: each(1.0, 1e6) }
  expect advice(shelves, [giant, vanda], []) == ("none", [0, 1])
}

test "of equal cloths the first is taken, and going without comes first of all" {
  twin = Cloth { ..heavy_cloth, name: "twin" }
  expect advice([shelf_with("Rail", 1, 1500.0)], [moth], [heavy_cloth, twin]).0 == "heavy"
  expect advice([], [moth], [heavy_cloth]) == ("none", [none])
  expect advice([shelf_with("Rail", 1, 1500.0)], [], [heavy_cloth]) == ("none", [])
}

test "a rare heatwave darkens the whole year, unless it has a cloth of its own" {
  rail = [shelf_with("Rail", 1, 600.0)]
  heatwave = DayEntry { name: "Heatwave", days_per_year: 0, warmer_by_celsius: 2.0 }
  expect advice(rail, [moth], [heavy_cloth]) == ("none", [0])
  expect advice(rail, [moth], [heavy_cloth], [heatwave]) == ("heavy", [0])
  expect advice(rail, [moth], [heavy_cloth], [DayEntry { ..heatwave, cloth: "heavy" }])
    == ("none", [0])
}

const back: ShelfEntry = shelf_with("Back", 1, 250.0)

test "a mounted plant isn't moved, though it would grow better elsewhere and moving it would let another in" {
  shelves = [back, shelf_with("Rail", 1, 1500.0)]
  expect advice(shelves, [moth, vanda], []) == ("none", [0, 1])
  expect advice(shelves, [moth, mounted_on("Back", vanda)], []) == ("none", [none, 0])
}

test "a mounted plant whose shelf would scorch it or starve it is left out, not moved" {
  own = each(shelf_with("Own", 1, 1500.0), shelf_with("Own", 1, 2.0))
  expect advice([own, back], [moth], []) == ("none", [1])
  expect advice([own, back], [mounted_on("Own", moth)], []) == ("none", [none])
}

test "a mounted plant that's left out still takes one unit of room on its shelf" {
  plants = [mounted_on("Rail", moth), vanda]
  expect advice([shelf_with("Rail", 1, 1500.0)], plants, []) == ("none", [none, none])
  expect advice([shelf_with("Rail", 2, 1500.0)], plants, []) == ("none", [none, 0])
}

test "a cloth goes up to keep a mounted plant, though a pot would grow better in its place" {
  rail = [shelf_with("Rail", 1, 1500.0)]
  expect advice(rail, [vanda, moth], [heavy_cloth]) == ("none", [0, none])
  expect advice(rail, [vanda, mounted_on("Rail", moth)], [heavy_cloth]) == ("heavy", [none, 0])
}

const rail_and_dim: List<ShelfEntry> = [shelf_with("Rail", 1, 1500.0), shelf_with("Dim", 2, 100.0)]

const moth_and_twins: List<Plant> = [
  mounted_on("Rail", moth),
  vanda,
  Plant { ..vanda, name: "Twin" },
]

test "a cloth goes up to keep a mounted plant, even if that places fewer plants" {
  expect advice(rail_and_dim, moth_and_twins, []) == ("none", [none, 1, 1])
  expect advice(rail_and_dim, moth_and_twins, [heavy_cloth]) == ("heavy", [0, none, none])
}

test "a day that rules out a mounted plant under every cloth may let more pots be placed" {
  heatwave = DayEntry { name: "Heatwave", days_per_year: 0, warmer_by_celsius: 4.0 }
  expect advice(rail_and_dim, moth_and_twins, [heavy_cloth], [heatwave]) == ("none", [none, 1, 1])
}

test "adding a day of 0 a year never places more plants, but for giving up a mounted one" (
  seed: u64,
  other: u64,
) {
  var rng = random.new(other), days = random_days(seed)
  balcony = random_year(seed)
  rare = DayEntry { ..random_day(edit rng, "Rare", balcony), days_per_year: 0 }
  days.insert(rng.below(days.size + 1), rare)
  before = plan(balcony)
  after = plan(random_balcony(seed, days))
  for at, arrangement in before.arrangements {
    expect after.arrangements[at].placed_count() <= arrangement.placed_count()
  }

  was = before.arrangements[before.recommended]
  now = after.arrangements[after.recommended]
  expect now.placed_count() <= was.placed_count()
    or now.placed_mounted_count < was.placed_mounted_count
}

// The mean growth of a plant on a shelf, or none if it mustn't go there.
fn allowed_growth(balcony: Balcony, cloth: Cloth, plant: Plant, shelf: Shelf) -> F64? {
  shelf_at = balcony.shelves.find(shelf) else panic("it's gone")
  var yearly = 0.0
  for day in balcony.days {
    weather = day.shelf_weather[shelf_at]
    hung = day.own_cloth else cloth
    for at, _ in day.air {
      if solve_hour(plant, weather, hung, day.air, at).celsius > plant.limit_celsius { return none }
    }

    yearly += F64(day.days_per_year) * assess(plant, weather, hung, day.air).growth_mg
  }

  if yearly > 0.0 and shelf.room > 0 { yearly / 365.0 } else { none }
}

// Each plant's growth on each shelf under this cloth, as a share of its best anywhere.
fn shares_under(balcony: Balcony, cloth: Cloth) -> List<List<F64?>> {
  balcony.plants.map(plant => {
    anywhere = balcony.cloths.flat_map(other => {
      balcony.shelves.filter_map(shelf => allowed_growth(balcony, other, plant, shelf))
    })

    best = anywhere.max_by(growth => growth) else 0.0
    balcony.shelves.map(
      shelf => allowed_growth(balcony, cloth, plant, shelf).map(growth => growth / best)
    )
  })
}

// The number of mounted plants placed, the number placed in all, and the sum of the shares. It's
// none if the arrangement breaks a rule.
fn judge(balcony: Balcony, shares: [List<F64?>], places: [Size?]) -> ((Int, Int), F64)? {
  for at, shelf in balcony.shelves {
    var taken = 0
    for plant_at, plant in balcony.plants {
      if places[plant_at] == at or plant.stays_on == shelf.name { taken += 1 }
    }

    if taken > shelf.room { return none }
  }

  var placed = 0, placed_mounted = 0, total = 0.0
  for plant_at, row in shares {
    shelf_at = places[plant_at] else continue
    placed += 1
    total += try row[shelf_at]
    if balcony.plants[plant_at].stays_on is some(name) {
      if name != balcony.shelves[shelf_at].name { return none }
      placed_mounted += 1
    }
  }

  ((placed_mounted, placed), total)
}

test "no cloth and no arrangement does better than the plan" (seed: u64) {
  balcony = random_year(seed)
  found = plan(balcony)
  (counts, total) = judge(
    balcony,
    shares_under(balcony, balcony.cloths[found.recommended]),
    found.arrangements[found.recommended].places,
  ) else panic("the plan breaks a rule")

  // Each arrangement is a number with a digit for each plant, in which 0 means unplaced.
  base = balcony.shelves.size + 1
  for cloth in balcony.cloths {
    shares = shares_under(balcony, cloth)
    for number in 0..base.pow(balcony.plants.size) {
      places = List.filled_by(balcony.plants.size, at => Size.of(number / base.pow(at) % base - 1))
      (other_counts, other_total) = judge(balcony, shares, places) else continue
      expect other_counts < counts or (other_counts == counts and other_total <= total + 1e-5)
    }
  }
}
