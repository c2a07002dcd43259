import unicode
import ./samples { heavy_cloth, shelf_with, tropical_day, vanda }

const sample = """
  \{
    "air": [
      \{"hour": 9, "celsius": 28, "humidity_percent": 80},
      \{"hour": 13, "celsius": 32.5, "humidity_percent": 60}
    ],
    "shelves": [\{"name": "Rail", "room": 2, "light": [600, 1900], "breeze": [0.5, 1]}],
    "cloths": [\{"name": "Green", "shade_percent": 50}],
    "plants": [
      \{"name": "Vanda", "pathway": "cam", "limit_celsius": 42, "leaf_width_cm": 2, "leaf_area_cm2": 600, "capacity": 35},
      \{"name": "Jewel", "pathway": "c3", "limit_celsius": 34, "leaf_width_cm": 4, "leaf_area_cm2": 150, "capacity": 10}
    ]
  }
  """

fn complaint(text: Str) -> Text {
  _ = parse(text) catch e { return e.message }
  "accepted"
}

fn complaint_with(right: Str, wrong: Str) -> Text { complaint(sample.replace(right, wrong)) }

test "a balcony is read, with defaults for the traits that it leaves out" {
  balcony = parse(sample)
  expect balcony.days[0].air[1] == Air { hour: 13, celsius: 32.5, humidity_percent: 60.0 }
  expect balcony.shelves
    == [Shelf { name: "Rail", room: 2, light: [600.0, 1900.0], breeze: [0.5, 1.0] }]
  expect balcony.plants.map(plant => plant.pathway) == [:cam, :c3]
  expect balcony.plants[0] == Plant {
    name: "Vanda",
    pathway: :cam,
    limit_celsius: 42.0,
    leaf_width_cm: 2.0,
    leaf_area_cm2: 600.0,
    capacity: 35.0,
    absorptance: 0.55,
    enzyme_peak_celsius: 35.0,
    pore_slope: 3.0,
    max_pore_opening: 0.2,
  }

  expect balcony.cloths.map(cloth => cloth.name) == ["none", "Green"]
}

test "the default cloths are tried only if there's no list" {
  green = `{"name": "Green", "shade_percent": 50}`
  expect parse(sample.replace(green, "")).cloths == [no_cloth]
  expect parse(sample.replace("\"cloths\": [{green}],", "")).cloths
      .map(cloth => cloth.shade_percent)
    == [0.0, 30.0, 50.0, 70.0, 90.0]
}

test "a number in the wrong unit is refused, with its place" {
  expect complaint_with("1900", "100000")
    == "line 6: shelves[0].light[1]: must be 0 to 3000 µmol/m²/s (divide lux by 54)"
  expect complaint_with("32.5", "90") == "line 4: air[1].celsius: must be -10 to 60 °C"
  expect complaint_with(`"room": 2`, `"room": -1`) == "line 6: shelves[0].room: can't be negative"
  expect complaint_with("42", each("1e999", `"NaN"`))
    .starts_with("line 9: plants[0].limit_celsius: ")
}

// Each number in this balcony appears once, so that a test can replace it.
const every_field = """
  \{
    "air": [\{"hour": 11, "celsius": 28, "humidity_percent": 81}],
    "shelves": [\{"name": "Rail", "room": 1, "light": [600], "breeze": [0.25]}],
    "cloths": [\{"name": "Green", "shade_percent": 51, "breeze_cut_percent": 33}],
    "plants": [\{
      "name": "Vanda", "pathway": "cam", "limit_celsius": 42, "leaf_width_cm": 2.5,
      "leaf_area_cm2": 777, "capacity": 36, "absorptance": 0.65, "enzyme_peak_celsius": 31,
      "pore_slope": 4.5, "max_pore_opening": 0.35
    }],
    "days": [\{
      "name": "June", "days_per_year": 99,
      "air": [\{"hour": 12, "celsius": 20, "humidity_percent": 70}],
      "shelves": [\{"name": "Rail", "light": [500], "breeze": [1]}],
      "warmer_by_celsius": 1.75, "light_percent": 95, "breeze_percent": 85, "cloth": "Green"
    }]
  }
  """

test "each number may be at either end of its range, and no further" {
  (field, entered, low, high, nudge) = each(
    ("hour", "11", 0.0, 23.0, 1.0),
    ("celsius", "28", -10.0, 60.0, 1e-4),
    ("humidity_percent", "81", 0.0, 100.0, 1e-4),
    ("light[0]", "600", 0.0, 3000.0, 1e-4),
    ("breeze[0]", "0.25", 0.0, 50.0, 1e-4),
    ("shade_percent", "51", 0.0, 100.0, 1e-4),
    ("breeze_cut_percent", "33", 0.0, 100.0, 1e-4),
    ("limit_celsius", "42", -10.0, 60.0, 1e-4),
    ("leaf_width_cm", "2.5", 0.1, 100.0, 1e-4),
    ("leaf_area_cm2", "777", 0.1, 1e6, 1e-4),
    ("capacity", "36", 1.0, 200.0, 1e-4),
    ("absorptance", "0.65", 0.1, 1.0, 1e-4),
    ("enzyme_peak_celsius", "31", 15.0, 45.0, 1e-4),
    ("pore_slope", "4.5", 0.0, 15.0, 1e-4),
    ("max_pore_opening", "0.35", 0.002, 2.0, 1e-4),
    ("days_per_year", "99", 0.0, 365.0, 1.0),
    ("warmer_by_celsius", "1.75", -20.0, 20.0, 1e-4),
    ("light_percent", "95", 0.0, 200.0, 1e-4),
    ("breeze_percent", "85", 0.0, 200.0, 1e-4),
  )

  expect complaint(every_field.replace(entered, "{each(low, high)}")) == "accepted"
  refusal = complaint(every_field.replace(entered, "{each(low - nudge, high + nudge)}"))
  expect refusal.contains(".{field}: must be {low} to {high}")
}

test "a misspelled or missing trait is refused" {
  expect complaint_with(`"capacity": 35`, `"capacity": 35, "absorbtance": 0.9`)
    == "line 9: absorbtance isn't allowed here. Did you mean absorptance?"
  expect complaint_with(`"limit_celsius": 42,`, "").contains("limit_celsius")
}

test "a limit that's given twice is refused, and neither one is picked" {
  expect complaint_with(`"limit_celsius": 42`, `"limit_celsius": 42, "limit_celsius": 50`)
    .contains("appears twice")
}

test "the hours have to be in order, and each shelf needs all of them" {
  expect complaint_with(`"hour": 13`, `"hour": 9`)
    == "air: list each hour once and in order, but 9 follows 9"
  expect complaint_with(`"hour": 13`, `"hour": 8`)
    == "air: list each hour once and in order, but 8 follows 9"
  expect complaint_with("[600, 1900]", "[600]")
    == `shelf "Rail": light has 1 value, but air lists 2 hours`
  expect complaint_with("[0.5, 1]", "[1, 1, 1]")
    == `shelf "Rail": breeze has 3 values, but air lists 2 hours`
  expect complaint(`{"air": [], "shelves": [], "plants": []}`) == "air: list at least one hour"
}

test "names have to tell things apart" {
  expect complaint_with("Jewel", "vanda ") == `two plants are named "vanda "`
  expect complaint_with(
    `"shelves": [`,
    `"shelves": [{"name": " RAIL", "room": 0, "light": [0, 0], "breeze": [0, 0]}, `,
  ) == `two shelves are named "Rail"`
  expect complaint_with(`"cloths": [`, `"cloths": [{"name": "green", "shade_percent": 1}, `)
    == `two cloths are named "Green"`
  expect complaint_with("Jewel", " ") == "line 10: plants[1].name: can't be blank"
  expect complaint_with("Green", "None").starts_with(`cloths: the name "none" is kept`)
}

// Text that's pasted from a chat often carries the direction mark U+200E.
test "a mark that can't be seen doesn't make a name" {
  expect complaint_with("Jewel", `Vanda\u200e`).starts_with("two plants are named")
  expect complaint_with("Jewel", `\u200e`) == "line 10: plants[1].name: can't be blank"
  expect complaint_with("Green", `none\u200e`).starts_with(`cloths: the name "none" is kept`)
  expect parse(sample.replace("Green", `Green\u200e`)).find_cloth("Green") == 1
}

// What a reader sees of a name in one of the plan's tables.
fn as_seen(name: Str) -> Text {
  var seen = ""
  for c in unicode.format_table([[name]], []).chars {
    if c.is_space() { seen.push(' ') } else if unicode.char_width(c) > 0 { seen.push_char(c) }
  }

  seen.trim()
}

test "any names that are accepted can be seen, and told apart, in the plan" {
  oddities: List<Text> = [
    "",
    " ",
    `\t`,
    `\n`,
    `\u001b`,
    `\u00a0`,
    `\u00ad`,
    `\u200b`,
    `\u200e`,
    `\u202a`,
    `\u2028`,
    `\u3000`,
    `\ufe0f`,
    `\ufeff`,
    `\ufffd`,
  ]

  pattern = each("_", "_a", "a_", "a_b")
  first = pattern.replace("_", each(oddities))
  second = pattern.replace("_", each(oddities))
  balcony = parse(sample.replace("Vanda", first).replace("Jewel", second)) catch _ { return }
  names = balcony.plants.map(plant => as_seen(plant.name))
  expect not names.has("") and names[0] != names[1]
}

test "names that look different are accepted" {
  expect complaint_with("Jewel", each("Vandá", "Van da", "Vanda 2", "胡姬花", "🌸")) == "accepted"
}

test "a cloth is found by its whole name, whatever its case or outer spaces" {
  expect parse(sample).find_cloth(each("Green", " gREEN ")) == 1
  expect parse(sample).find_cloth(each("Gree", "Greens", "")) is none
}

test "a file that's cut short is refused" {
  expect complaint(sample.first_bytes(each(0..sample.size))) != "accepted"
}

const rail: Shelf = shelf_with("Rail", 2, 2000.0, breeze: 30.0)
const wall: Shelf = shelf_with("Wall", 1, 300.0)
const june = DayEntry { name: "June", days_per_year: 30 }

fn year_with(days: [DayEntry]) -> List<Day> {
  Balcony.new(tropical_day, [rail, wall], [], [heavy_cloth], days).days
}

fn complaint_about(days: [DayEntry]) -> Text {
  _ = year_with(days) catch e { return e.message }
  "accepted"
}

test "the usual day comes first, and has what's left of the year" {
  usual = Day { name: "usual", days_per_year: 365, air: tropical_day, shelves: [rail, wall] }
  expect year_with([]) == [usual]
  expect year_with([june])
    == [Day { ..usual, days_per_year: 335 }, Day { ..usual, name: "June", days_per_year: 30 }]
  expect year_with([june, DayEntry { name: "Rest", days_per_year: 335 }])[0].days_per_year == 0
  expect complaint_about([june, DayEntry { name: "Rest", days_per_year: 336 }])
    == "days: days_per_year adds up to 366, but a year has 365"
}

test "a day's own lists are found by name, and then warmed and scaled like the rest" {
  day = year_with([
    DayEntry {
      ..june,
      air: tropical_day.map(air => Air { ..air, celsius: 20.0 }),
      shelves: [
        ShelfEntry { name: " WALL", breeze: [1.0, 2.0, 3.0, 4.0] },
        ShelfEntry { name: "rail\u{200e}", light: [10.0, 20.0, 30.0, 40.0] },
      ],
      warmer_by_celsius: -1.5,
      light_percent: 200.0,
      breeze_percent: 50.0,
      cloth: "HEAVY ",
    },
  ])[1]

  expect day.air == tropical_day.map(air => Air { ..air, celsius: 18.5 })
  expect day.shelves == [
    Shelf { ..rail, light: [20.0, 40.0, 60.0, 80.0], breeze: [15.0, 15.0, 15.0, 15.0] },
    Shelf { ..wall, light: [60.0, 360.0, 600.0, 60.0], breeze: [0.5, 1.0, 1.5, 2.0] },
  ]
  expect day.own_cloth == heavy_cloth
  expect year_with([DayEntry { ..june, cloth: "None" }])[1].own_cloth == no_cloth
}

test "a warmed or scaled number is the very one that would have been entered" (a: u16, b: u16) {
  tenths = Int(a) % 701 - 100
  by = Int(b) % 401 - 200
  air = Air { ..tropical_day[0], celsius: F64(tenths) / 10.0 }
  if -100 <= tenths + by <= 600 {
    expect warmed(air, F64(by) / 10.0).celsius == F64(tenths + by) / 10.0
  } else {
    expect warmed(air, F64(by) / 10.0) fails Invalid { .. }
  }

  percent = Int(b) % 2001
  expect scaled(F64(a) / 100.0, F64(percent) / 10.0) == F64(Int(a) * percent) / 1e5
}

test "a day that changes nothing has exactly the usual weather" (air: Air, light: Light) {
  expect warmed(air, 0.0) == air and scaled(light, 100.0) == light
}

test "a warmed or scaled number may reach the end of its range, and no further" {
  expect warmed(Air { ..tropical_day[0], celsius: 9.1 }, -19.1).celsius == -10.0
  expect complaint_about([DayEntry { ..june, light_percent: 150.0 }]) == "accepted"
  expect complaint_about([DayEntry { ..june, light_percent: 150.1 }])
    == `day "June": light_percent makes a light of 3002, but it must be 0 to 3000 µmol/m²/s`
  expect complaint_about([DayEntry { ..june, breeze_percent: 170.0 }])
    == `day "June": breeze_percent makes a breeze of 51, but it must be 0 to 50 m/s`

  hot = tropical_day.map(air => Air { ..air, celsius: 45.0 })
  expect complaint_about([DayEntry { ..june, air: hot, warmer_by_celsius: 15.5 }])
    == `day "June": warmer_by_celsius makes the air 60.5 °C, but it must be -10 to 60 °C`
}

test "a day with other hours needs both lists for every shelf, even if it has as many hours" {
  later = tropical_day.map(air => Air { ..air, hour: air.hour + 1 })
  whole = ShelfEntry { name: "Wall", light: wall.light, breeze: wall.breeze }
  day = DayEntry { ..june, air: later, shelves: [ShelfEntry { ..whole, name: "Rail" }] }
  expect complaint_about([DayEntry { ..day, shelves: day.shelves + [whole] }]) == "accepted"

  part: List<ShelfEntry> =
    each([], [ShelfEntry { ..whole, light: none }], [ShelfEntry { ..whole, breeze: none }])
  expect complaint_about([DayEntry { ..day, shelves: day.shelves + part }])
    == `day "June": its hours aren't the usual ones, so shelf "Wall" needs light and breeze`
}

test "a mistake in a day is refused, with the day's name" {
  calm = ShelfEntry { name: "Wall", breeze: [0.0, 0.0, 0.0, 0.0] }
  (day, why) = each(
    (DayEntry { ..june, air: [] }, "air: list at least one hour"),
    (
      DayEntry { ..june, air: tropical_day.reversed() },
      "air: list each hour once and in order, but 13 follows 18",
    ),
    (
      DayEntry { ..june, shelves: [ShelfEntry { ..calm, name: "Roof" }] },
      `there's no shelf named "Roof"`,
    ),
    (
      DayEntry { ..june, shelves: [calm, ShelfEntry { name: "wall ", light: wall.light }] },
      `two shelves are named "wall "`,
    ),
    (
      DayEntry { ..june, shelves: [ShelfEntry { name: "Wall" }] },
      `shelf "Wall": give its light, its breeze or both`,
    ),
    (
      DayEntry { ..june, shelves: [ShelfEntry { ..calm, light: [1.0] }] },
      `shelf "Wall": light has 1 value, but air lists 4 hours`,
    ),
    (DayEntry { ..june, cloth: "tarp" }, "cloth must be one of: none, heavy"),
  )

  expect complaint_about([day]) == "day \"June\": {why}"
}

test "days need names of their own" {
  expect complaint_about([june, DayEntry { ..june, name: "JUNE " }]) == `two days are named "JUNE "`
  expect complaint_about([DayEntry { ..june, name: " Usual" }])
    == `day " Usual": that name is kept for the file's own weather`
}

test "a day is read from the file, and may hang one of the default cloths if there's no list" {
  listed = `"cloths": [{"name": "Green", "shade_percent": 51, "breeze_cut_percent": 33}],`
  expect parse(every_field.replace(listed, "").replace("Green", "70%")).days[1] == Day {
    name: "June",
    days_per_year: 99,
    air: [Air { hour: 12, celsius: 21.75, humidity_percent: 70.0 }],
    shelves: [Shelf { name: "Rail", room: 1, light: [475.0], breeze: [0.85] }],
    own_cloth: Cloth { name: "70%", shade_percent: 70.0 },
  }
}

test "a malformed field of a day is refused, with its path" {
  (right, wrong, path) = each(
    ("99", "9.5", "days[0].days_per_year"),
    (`"days_per_year": 99,`, "", "days[0].days_per_year"),
    ("June", " ", "days[0].name"),
    ("500", "5000", "days[0].shelves[0].light[0]"),
    (`"light_percent"`, `"light_percnt"`, "days[0].light_percnt"),
    (`"breeze": [1]`, `"room": 1`, "days[0].shelves[0].room"),
  )

  expect complaint(every_field.replace(right, wrong)).contains(": {path}: ")
}

test "the shelf that a plant stays on is found by its name, as a day's shelves are" {
  mounted = Plant { ..vanda, name: "Mounted", stays_on: each("Wall", " wALL ", "Wall\u{200e}") }
  expect Balcony.new(tropical_day, [rail, wall], [vanda, mounted], []).homes == [none, 1]
}

test "a plant can't stay on a shelf that isn't there" {
  name = each("Trellis", "Rai", "", " ")
  expect complaint_with(`"capacity": 10`, "\"capacity\": 10, \"stays_on\": \"{name}\"")
    == "plant \"Jewel\": there's no shelf named \"{name}\""
}

test "as many plants may stay on a shelf as it has room for, and no more" {
  room = each(0..3)
  shelves = [rail, Shelf { ..wall, room }]
  plants = List.filled_by(room + 1, at => Plant { ..vanda, name: "Vanda {at}", stays_on: "wall" })
  expect Balcony.new(tropical_day, shelves, plants[..room], []).homes.size == room

  too_many = ["1 plant", "2 plants", "3 plants"][room]
  expect Balcony.new(tropical_day, shelves, plants, []) fails Invalid { message }
    and message == "shelf \"Wall\": room is {room}, but stays_on puts {too_many} there"
}
