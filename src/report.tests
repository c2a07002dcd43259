import random
import ./entries { DayEntry, Hour, Shelf, ShelfEntry, no_cloth }
import ./outlook
import ./planner
import ./reading { Row, number, sections, shows, shows_leaf }
import ./samples { jewel, moth, random_year, shelf_with, tropical_day, vanda }
import ./year { assess_year }

pub fn report_of(shelves: [ShelfEntry], plants: [Plant], days: [DayEntry] = []) -> Text {
  balcony = Balcony.new(tropical_day, shelves, plants, [], days)
  describe(balcony, planner.plan(balcony), 0)
}

test "a temperature is rounded up, but not past a limit that it's within" {
  expect leaf_temperature(35.01, moth) == "35.1 °C"
  expect leaf_temperature(35.1, moth) == "35.1 °C"
  expect leaf_temperature(36.0001, moth) == "36.1 °C"
  expect leaf_temperature(-0.01, moth) == "0.0 °C"
  expect leaf_temperature(35.21, Plant { ..moth, limit_celsius: 35.25 }) == "35.25 °C"
  expect leaf_temperature(35.26, Plant { ..moth, limit_celsius: 35.25 }) == "35.3 °C"
}

test "the printed number is never cooler than the leaf, and is on the same side of its limit" (
  plant: Plant,
  offset: i32,
) {
  celsius = plant.limit_celsius + F64(offset) / each(1e7, 1e10, 1e18)
  cell = leaf_temperature(celsius, plant)
  expect shows_leaf(cell, celsius)
  expect (number(cell, " °C") <= plant.limit_celsius) == (celsius <= plant.limit_celsius)
}

test "an hourly table never shows minus zero" {
  air = [Air { ..tropical_day[0], celsius: each(-0.04, 26.0) }]
  dawn = ShelfWeather { light: [F64(each(0..100)) / 20.0], breeze: [0.5] }
  cells = sections(hourly_table(jewel, dawn, no_cloth, air))[0][2]
  expect not cells.has("-0.0 °C") and not cells.has("-0.00")
}

const twin_day = DayEntry { name: "Twin", days_per_year: 1 }

test "of plants that are equally near their limits, a day names the first in the file" {
  shelves = [shelf_with("Left", 1, 250.0), shelf_with("Right", 1, 250.0)]
  plants = [vanda, moth, Plant { ..moth, name: "Copy" }]
  places: List<Size?> = each([0, 0, 1], [0, 1, 0])
  balcony = Balcony.new(tropical_day, shelves, plants, [], [twin_day])
  expect sections(day_table(balcony, no_cloth, places))[0][1..].map(row => row[3])
    == ["Moth", "Moth"]
}

test "there's no table of days if nothing is placed" {
  text = report_of([shelf_with("Rail", 1, 1200.0)], [moth], [twin_day])
  expect text.contains("at best 38.9 °C at 13:00 (usual) on Rail\n") and not text.contains("Twin")
}

test "a name in a table can't break a line or reach the terminal" {
  text = report_of([shelf_with("Rail\n", 1, 1200.0)], [Plant { ..vanda, name: "\u{1b}[2J" }, jewel])
  expect not text.contains("\u{1b}") and not text.contains("Rail\n")
}

test "a name in a heading can't break a line or reach the terminal" {
  odd = "Odd\n\u{1b}[2J"
  balcony = Balcony.new(
    tropical_day,
    [shelf_with(odd, 1, 1200.0)],
    [Plant { ..vanda, name: odd }],
    [Cloth { name: odd, shade_percent: 10.0 }],
    [DayEntry { name: odd, days_per_year: 1, warmer_by_celsius: 1.0 }],
  )

  plan = planner.plan(balcony)
  text = describe(balcony, plan, 1) + describe_hours(balcony, plan, 1)
  expect text.count("Odd") == 13 and not text.contains("\u{1b}") and not text.contains("Odd\n")
}

// Tries each stretch of four or more hours from 08:00 to 18:00, for each day that's warned of.
fn expected_warnings(balcony: Balcony) -> List<Text> {
  var warnings = List<Text>()
  for at, day in balcony.days {
    hours: List<Int> = day.air.map(air => air.hour)
    if at > 0 and hours == balcony.days[0].air.map(air => Int(air.hour)) { continue }
    ending = if balcony.days.size == 1 { "." } else { " ({day.name})." }
    for first in 8..=15 {
      for last in first + 3..=18 {
        if hours.any(hour => first <= hour <= last) { continue }
        if (first == 8 or hours.has(first - 1)) and (last == 18 or hours.has(last + 1)) {
          span = "from {first.zero_pad(2)}:00 to {last.zero_pad(2)}:00"
          warnings.push("Warning: no hour is checked {span}{ending}")
        }
      }
    }
  }

  warnings
}

// The lines that are straight under the "Placed" line.
fn printed_warnings(balcony: Balcony) -> List<Text> {
  sections(describe(balcony, planner.plan(balcony), 0))[0][2..].map(row => row.join("  "))
}

fn air_at(hours: [Hour]) -> List<Air> { hours.map(hour => Air { ..tropical_day[0], hour }) }

fn hours_where(is_listed: fn(Hour) -> Bool) -> List<Hour> {
  List<Hour>.filled_by(24, hour => hour).filter(hour => is_listed(hour))
}

test "whichever daytime hours are listed, each long gap gets one warning, and no other does" {
  for daytime in 0..(1 << 11) {
    hours = hours_where(hour => hour == 23 or (((daytime << 8) >> hour) & 1) == 1)
    balcony = Balcony.new(air_at(hours), [], [], [])
    expect printed_warnings(balcony) == expected_warnings(balcony)
  }
}

test "a day's name can't break a warning or reach the terminal" {
  odd = DayEntry { name: "Odd\n\u{1b}[2J", days_per_year: 1, air: air_at([8, 12]) }
  warnings = printed_warnings(Balcony.new(air_at([10, 14, 18]), [], [], [], [odd]))
  expect warnings.size == 1 and not warnings[0].contains("\u{1b}")
  expect warnings[0].starts_with("Warning: no hour is checked from 13:00 to 18:00 (Odd")
}

test "the usual day is warned of first, and then each day that has other hours" (seed: u64) {
  var rng = random.new(seed)
  choices = List.filled_by(3, _ => {
    always = rng.below(24)
    air_at(hours_where(hour => hour == always or rng.chance(0.2)))
  })

  days = List.filled_by(rng.below(5), at => DayEntry {
    name: "Day{at}",
    days_per_year: rng.below(2),
    air: if rng.chance(0.8) { choices[rng.below(3)] } else { none },
    warmer_by_celsius: F64(rng.below(2)),
  })

  balcony = Balcony.new(choices[0], [], [], [], days)
  expect printed_warnings(balcony) == expected_warnings(balcony)
}

// This reads the report as the collector would, and checks it against the solved leaves.
test "the report lists each plant once, within its limit and on a shelf with room" (
  seed: u64,
  choice: u8,
) {
  balcony = random_year(seed)
  cloth_at = Int(choice) % balcony.cloths.size
  cloth = balcony.cloths[cloth_at]
  text = describe(balcony, planner.plan(balcony), cloth_at)
  above_days = text.cut_text("\nDay ").0  // The table of days names some of the plants again.
  rows = above_days.lines().map(line => line.words().map(word => "{word}"))
  expect rows[0].last() == cloth.name

  for shelf in balcony.shelves {
    expect rows.count(row => row.get(0) == shelf.name) <= shelf.room
  }

  for plant in balcony.plants {
    mentions = rows.filter(row => row.has(plant.name))
    expect mentions.size == 1

    row = mentions[0]
    if row[0] == plant.name { continue }
    shelf_at = balcony.shelves.find_where(shelf => shelf.name == row[0]) else panic("no such shelf")
    shown = row[3].to_float() else panic("no peak")
    solved = balcony.days.flat_map(day => List.filled_by(day.air.size, at => {
      outlook.solve_hour(
        plant,
        day.shelf_weather[shelf_at],
        day.own_cloth else cloth,
        day.air,
        at,
      ).celsius
    }))

    expect solved.all(celsius => celsius <= shown) and solved.any(celsius => celsius > shown - 0.1)
    expect shown <= plant.limit_celsius
  }
}

// The plant's outlook on each shelf that has room, worked out afresh and not taken from the plan.
fn outlooks_of(balcony: Balcony, cloth: Cloth, plant: Plant) -> List<(Shelf, YearOutlook)> {
  List
    .filled_by(balcony.shelves.size, at => {
      (balcony.shelves[at], assess_year(plant, at, cloth, balcony.days))
    })
    .filter(((shelf, _)) => shelf.room > 0)
}

fn share_of_best(balcony: Balcony, plant: Plant, growth_mg: F64) -> F64 {
  var best = 0.0
  for cloth in balcony.cloths {
    for (_, found) in outlooks_of(balcony, cloth, plant) {
      if found.is_cool_enough { best = max(best, found.growth_mg) }
    }
  }

  growth_mg / best
}

fn shows_peak(cell: Str, balcony: Balcony, found: YearOutlook) -> Bool {
  day = balcony.days[found.peak_day]
  (celsius, time) = cell.cut_text(" at ")
  ending = if balcony.days.size == 1 { ":00" } else { ":00 ({day.name})" }
  shows_leaf(celsius, found.peak_celsius)
    and number(time else "", ending) == F64(day.air[found.peak_at].hour)
}

// The pots that the table puts on this shelf, and the plants that are mounted there, placed or not.
fn plants_on(shelf: Shelf, balcony: Balcony, placed_rows: [Row]) -> Int {
  placed_rows.count(row => row[0].starts_with("{shelf.name} (") and row.last() != "stays")
    + balcony.plants.count(plant => plant.stays_on == shelf.name)
}

fn check_placed_table(table: [Row], balcony: Balcony, cloth: Cloth, places: [Size?]) {
  expect table[0] == ["Shelf", "Plant", "Peak leaf", "Limit", "Growth", "Of its best", "Water"]
  expect table.size - 1 == places.count(place => place is not none)
  for at, plant in balcony.plants {
    shelf_at = places[at] else continue
    shelf = balcony.shelves[shelf_at]
    found = assess_year(plant, shelf_at, cloth, balcony.days)
    row = table.first_where(cells => cells[1] == plant.name) else panic("it isn't listed")
    expect row[0] == "{shelf.name} ({plants_on(shelf, balcony, table)}/{shelf.room})"
    expect shows_peak(row[2], balcony, found) and number(row[3], " °C") == plant.limit_celsius
    expect shows(row[4], found.growth_mg, 0.1, " mg/day")
    expect shows(row[5], 100.0 * share_of_best(balcony, plant, found.growth_mg), 1.0, "%")
    expect shows(row[6], found.water_ml, 0.1, " ml/day")
    expect row[7..].join(" ") == if plant.stays_on is none { "" } else { "stays" }
    expect plant.stays_on is none or plant.stays_on == shelf.name
  }
}

// Each cloth under which the plant is safe and grows on some shelf with room that it may be on.
fn cloths_that_suit(balcony: Balcony, plant: Plant) -> List<Cloth> {
  balcony.cloths.filter(cloth => outlooks_of(balcony, cloth, plant).any(((shelf, found)) => {
    (plant.stays_on is none or plant.stays_on == shelf.name)
      and found.is_cool_enough
      and found.growth_mg > 0.0
  }))
}

// What a reason says of the other cloths, after its semicolon.
fn check_other_cloths(ending: Str?, balcony: Balcony, cloth: Cloth, plant: Plant) {
  suitable = cloths_that_suit(balcony, plant)
  if suitable.has(cloth) {
    expect ending is none
  } else if not suitable.is_empty() {
    expect ending == "cloths that suit it: {suitable.map(other => other.name).join(", ")}"
  } else if balcony.shelves.find_where(shelf => shelf.name == plant.stays_on) is some(mount) {
    check_coolest_cloth(ending, balcony, cloth, plant, mount)
  } else {
    expect ending is none
  }
}

fn check_coolest_cloth(ending: Str?, balcony: Balcony, cloth: Cloth, plant: Plant, mount: Size) {
  now = assess_year(plant, mount, cloth, balcony.days).peak_celsius
  (lowest, name) = balcony.cloths
    .map(other => (assess_year(plant, mount, other, balcony.days).peak_celsius, other.name))
    .sorted_by(((celsius, _)) => celsius)[0]
  if now > plant.limit_celsius and lowest < now {
    expect ending?.strip_prefix("coolest under {name}: ") is some(cell) and shows_leaf(cell, lowest)
  } else {
    expect ending is none
  }
}

fn check_reason(why: Str, balcony: Balcony, cloth: Cloth, plant: Plant, placed_rows: [Row]) {
  outlooks = outlooks_of(balcony, cloth, plant)
  suitable = outlooks.filter(((_, found)) => found.is_cool_enough and found.growth_mg > 0.0)
  if outlooks.is_empty() {
    expect why == "no shelf has any room"
  } else if not suitable.is_empty() {
    names = suitable.map(((shelf, _)) => shelf.name).join(", ")
    expect why == "the shelves that suit it are full: {names}"
    for (shelf, _) in suitable { expect plants_on(shelf, balcony, placed_rows) == shelf.room }
  } else if outlooks.any(((_, found)) => found.is_cool_enough) {
    expect why == "it wouldn't grow on any shelf that's cool enough"
  } else {
    (shelf, coolest) = outlooks.sorted_by(((_, found)) => found.peak_celsius)[0]
    at_best = why.strip_prefix("too hot for its limit of {plant.limit_celsius} °C: at best ")
      ?.strip_suffix(" on {shelf.name}")
    expect shows_peak(at_best else "", balcony, coolest)
  }
}

fn check_mounted_reason(why: Str, balcony: Balcony, cloth: Cloth, plant: Plant) {
  reason =
    why.strip_suffix(", and it can't be moved") else panic("it doesn't say that it can't be moved")
  name = plant.stays_on else panic("it's a pot")
  (_, found) = outlooks_of(balcony, cloth, plant).first_where(((shelf, _)) => shelf.name == name)
    else panic("its shelf has no room")

  if not found.is_cool_enough {
    hottest = reason.strip_prefix("too hot for its limit of {plant.limit_celsius} °C: ")
      ?.strip_suffix(" on {name}")
    expect shows_peak(hottest else "", balcony, found)
  } else {
    expect found.growth_mg <= 0.0 and reason == "it wouldn't grow on {name}"
  }
}

fn check_cloth_table(table: [Row], balcony: Balcony, plan: Plan) {
  expect table[0] == ["Cloth", "Placed", "Of their best"] and table.size == 1 + balcony.cloths.size
  for cloth_at, cloth in balcony.cloths {
    var shares = List<F64>()
    for at, plant in balcony.plants {
      shelf_at = plan.arrangements[cloth_at].places[at] else continue
      growth_mg = assess_year(plant, shelf_at, cloth, balcony.days).growth_mg
      shares.push(share_of_best(balcony, plant, growth_mg))
    }

    row = table[1 + cloth_at]
    expect row[..2] == [cloth.name, "{shares.size}"]
    expect if shares.is_empty() {
      row[2] == "-"
    } else {
      shows(row[2], 100.0 * shares.sum() / F64(shares.size), 1.0, "%")
    }

    expect row[3..].join(" ") == if cloth_at == plan.recommended { "recommended" } else { "" }
  }
}

fn check_day_row(row: Row, balcony: Balcony, day: Day, cloth: Cloth, places: [Size?]) {
  hung = day.own_cloth else cloth
  expect row.size == 7 and row[..3] == [day.name, "{day.days_per_year}", hung.name]

  var water_ml = 0.0, margins = List<(F64, Text)>()
  for at, plant in balcony.plants {
    found = outlook.assess(plant, day.shelf_weather[places[at] else continue], hung, day.air)
    water_ml += found.water_ml
    margins.push((plant.limit_celsius - found.peak_celsius, plant.name))
    if plant.name != row[3] { continue }

    (celsius, time) = row[4].cut_text(" at ")
    expect shows_leaf(celsius, found.peak_celsius) and number(celsius, " °C") <= plant.limit_celsius
    expect number(time else "", ":00") == F64(day.air[found.peak_at].hour)
    expect number(row[5], " °C") == plant.limit_celsius
  }

  expect row[3] == margins.sorted_by(((margin, _)) => margin)[0].1
  expect shows(row[6], water_ml, 0.1, " ml/day")
}

test "under any cloth, each cell of the report is true" (seed: u64, choice: u8) {
  balcony = random_year(seed)
  plan = planner.plan(balcony)
  cloth_at = Int(choice) % balcony.cloths.size
  cloth = balcony.cloths[cloth_at]
  places = plan.arrangements[cloth_at].places
  placed = places.count(place => place is not none)
  var printed = sections(describe(balcony, plan, cloth_at))

  label = if cloth_at == plan.recommended { "Recommended" } else { "Your choice of" }
  top = printed.remove(0)
  expect top[2..].map(row => row.join("  ")) == expected_warnings(balcony)
  expect top[..2] == [
    ["{label} shade cloth: {cloth.name}"],
    ["Placed {placed} of {places.size} plant{if places.size == 1 { "" } else { "s" }}."],
  ]

  placed_rows: List<Row> = if placed > 0 { printed.remove(0) } else { [] }
  if placed > 0 { check_placed_table(placed_rows, balcony, cloth, places) }
  for shelf in balcony.shelves { expect plants_on(shelf, balcony, placed_rows) <= shelf.room }

  if placed < places.size {
    var rows = printed.remove(0)
    expect rows.remove(0) == ["Unplaced", "Why"] and rows.size == places.size - placed
    for at, plant in balcony.plants {
      if places[at] is not none { continue }
      row = rows.remove(0)
      expect row[0] == plant.name
      (why, ending) = row[1].cut_text("; ")
      check_other_cloths(ending, balcony, cloth, plant)
      if plant.stays_on is none {
        check_reason(why, balcony, cloth, plant, placed_rows)
      } else {
        check_mounted_reason(why, balcony, cloth, plant)
      }
    }
  }

  check_cloth_table(printed.remove(0), balcony, plan)

  if placed > 0 and balcony.days.size > 1 {
    rows = printed.remove(0)
    expect rows.size == 1 + balcony.days.size
    for at, day in balcony.days { check_day_row(rows[1 + at], balcony, day, cloth, places) }
  }

  expect printed.is_empty()
}
