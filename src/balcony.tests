const sample = """
  \{
    "air": [
      \{"hour": 9, "celsius": 28, "humidity_percent": 80},
      \{"hour": 13, "celsius": 32.5, "humidity_percent": 60}
    ],
    "shelves": [\{"name": "Rail", "room": 2, "light": [600, 1900], "breeze": [0.5, 1]}],
    "cloths": [\{"name": "Green", "shade_percent": 50}],
    "plants": [
      \{"name": "Vanda", "pathway": "cam", "limit_celsius": 42, "leaf_width_cm": 2, "leaf_area_cm2": 600, "capacity": 35},
      \{"name": "Jewel", "pathway": "c3", "limit_celsius": 34, "leaf_width_cm": 4, "leaf_area_cm2": 150, "capacity": 10}
    ]
  }
  """

fn complaint(text: Str) -> Text {
  _ = parse(text) catch e { return e.message }
  "accepted"
}

fn complaint_with(right: Str, wrong: Str) -> Text { complaint(sample.replace(right, wrong)) }

test "a balcony is read, with defaults for the traits that it leaves out" {
  balcony = parse(sample)
  expect balcony.air[1] == Air { hour: 13, celsius: 32.5, humidity_percent: 60.0 }
  expect balcony.shelves
    == [Shelf { name: "Rail", room: 2, light: [600.0, 1900.0], breeze: [0.5, 1.0] }]
  expect balcony.plants.map(plant => plant.pathway) == [:cam, :c3]
  expect balcony.plants[0] == Plant {
    name: "Vanda",
    pathway: :cam,
    limit_celsius: 42.0,
    leaf_width_cm: 2.0,
    leaf_area_cm2: 600.0,
    capacity: 35.0,
    absorptance: 0.55,
    enzyme_peak_celsius: 35.0,
    pore_slope: 3.0,
    max_pore_opening: 0.2,
  }

  expect balcony.cloths.map(cloth => cloth.name) == ["none", "Green"]
}

test "the usual cloths are tried only if there's no list" {
  green = `{"name": "Green", "shade_percent": 50}`
  expect parse(sample.replace(green, "")).cloths == [no_cloth]
  expect parse(sample.replace("\"cloths\": [{green}],", "")).cloths
      .map(cloth => cloth.shade_percent)
    == [0.0, 30.0, 50.0, 70.0, 90.0]
}

test "a number in the wrong unit is refused, with its place" {
  expect complaint_with("1900", "100000")
    == "line 6: shelves[0].light[1]: must be 0 to 3000 µmol/m²/s (divide lux by 54)"
  expect complaint_with("32.5", "90") == "line 4: air[1].celsius: must be -10 to 60 °C"
  expect complaint_with(`"room": 2`, `"room": -1`) == "line 6: shelves[0].room: can't be negative"
  expect complaint_with("42", each("1e999", `"NaN"`))
    .starts_with("line 9: plants[0].limit_celsius: ")
}

// Each number in this balcony appears once, so that a test can replace it.
const every_field = """
  \{
    "air": [\{"hour": 11, "celsius": 28, "humidity_percent": 81}],
    "shelves": [\{"name": "Rail", "room": 1, "light": [600], "breeze": [0.25]}],
    "cloths": [\{"name": "Green", "shade_percent": 51, "breeze_cut_percent": 33}],
    "plants": [\{
      "name": "Vanda", "pathway": "cam", "limit_celsius": 42, "leaf_width_cm": 2.5,
      "leaf_area_cm2": 777, "capacity": 36, "absorptance": 0.65, "enzyme_peak_celsius": 31,
      "pore_slope": 4.5, "max_pore_opening": 0.35
    }]
  }
  """

test "each number may be at either end of its range, and no further" {
  (field, entered, low, high, nudge) = each(
    ("hour", "11", 0.0, 23.0, 1.0),
    ("celsius", "28", -10.0, 60.0, 1e-4),
    ("humidity_percent", "81", 0.0, 100.0, 1e-4),
    ("light[0]", "600", 0.0, 3000.0, 1e-4),
    ("breeze[0]", "0.25", 0.0, 50.0, 1e-4),
    ("shade_percent", "51", 0.0, 100.0, 1e-4),
    ("breeze_cut_percent", "33", 0.0, 100.0, 1e-4),
    ("limit_celsius", "42", -10.0, 60.0, 1e-4),
    ("leaf_width_cm", "2.5", 0.1, 100.0, 1e-4),
    ("leaf_area_cm2", "777", 0.1, 1e6, 1e-4),
    ("capacity", "36", 1.0, 200.0, 1e-4),
    ("absorptance", "0.65", 0.1, 1.0, 1e-4),
    ("enzyme_peak_celsius", "31", 15.0, 45.0, 1e-4),
    ("pore_slope", "4.5", 0.0, 15.0, 1e-4),
    ("max_pore_opening", "0.35", 0.002, 2.0, 1e-4),
  )

  expect complaint(every_field.replace(entered, "{each(low, high)}")) == "accepted"
  refusal = complaint(every_field.replace(entered, "{each(low - nudge, high + nudge)}"))
  expect refusal.contains(".{field}: must be {low} to {high}")
}

test "a misspelled or missing trait is refused" {
  expect complaint_with(`"capacity": 35`, `"capacity": 35, "absorbtance": 0.9`)
    == "line 9: absorbtance isn't allowed here. Did you mean absorptance?"
  expect complaint_with(`"limit_celsius": 42,`, "").contains("limit_celsius")
}

test "a limit that's given twice is refused, and neither one is picked" {
  expect complaint_with(`"limit_celsius": 42`, `"limit_celsius": 42, "limit_celsius": 50`)
    .contains("appears twice")
}

test "the hours have to be in order, and each shelf needs all of them" {
  expect complaint_with(`"hour": 13`, `"hour": 9`)
    == "air: list each hour once and in order, but 9 follows 9"
  expect complaint_with(`"hour": 13`, `"hour": 8`)
    == "air: list each hour once and in order, but 8 follows 9"
  expect complaint_with("[600, 1900]", "[600]")
    == `shelf "Rail": light has 1 value, but air lists 2 hours`
  expect complaint_with("[0.5, 1]", "[1, 1, 1]")
    == `shelf "Rail": breeze has 3 values, but air lists 2 hours`
  expect complaint(`{"air": [], "shelves": [], "plants": []}`) == "air: list at least one hour"
}

test "names have to tell things apart" {
  expect complaint_with("Jewel", "vanda ") == `two plants are named "vanda "`
  expect complaint_with(
    `"shelves": [`,
    `"shelves": [{"name": " RAIL", "room": 0, "light": [0, 0], "breeze": [0, 0]}, `,
  ) == `two shelves are named "Rail"`
  expect complaint_with(`"cloths": [`, `"cloths": [{"name": "green", "shade_percent": 1}, `)
    == `two cloths are named "Green"`
  expect complaint_with("Jewel", " ") == "line 10: plants[1].name: can't be blank"
  expect complaint_with("Green", "None").starts_with(`cloths: the name "none" is kept`)
}

// Text that's pasted from a chat often carries the direction mark U+200E.
test "a mark that can't be seen doesn't make a name" {
  expect complaint_with("Jewel", `Vanda\u200e`).starts_with("two plants are named")
  expect complaint_with("Jewel", `\u200e`) == "line 10: plants[1].name: can't be blank"
  expect complaint_with("Green", `none\u200e`).starts_with(`cloths: the name "none" is kept`)
  expect parse(sample.replace("Green", `Green\u200e`)).find_cloth("Green") == 1
}

// What a reader sees of a name in one of the plan's tables.
fn as_seen(name: Str) -> Text {
  var seen = ""
  for c in unicode.format_table([[name]], []).chars {
    if c.is_space() { seen.push(' ') } else if unicode.char_width(c) > 0 { seen.push_char(c) }
  }

  seen.trim()
}

test "any names that are accepted can be seen, and told apart, in the plan" {
  oddities: List<Text> = [
    "",
    " ",
    `\t`,
    `\n`,
    `\u001b`,
    `\u00a0`,
    `\u00ad`,
    `\u200b`,
    `\u200e`,
    `\u202a`,
    `\u2028`,
    `\u3000`,
    `\ufe0f`,
    `\ufeff`,
    `\ufffd`,
  ]

  pattern = each("_", "_a", "a_", "a_b")
  first = pattern.replace("_", each(oddities))
  second = pattern.replace("_", each(oddities))
  balcony = parse(sample.replace("Vanda", first).replace("Jewel", second)) catch _ { return }
  names = balcony.plants.map(plant => as_seen(plant.name))
  expect not names.has("") and names[0] != names[1]
}

test "names that look different are accepted" {
  expect complaint_with("Jewel", each("Vandá", "Van da", "Vanda 2", "胡姬花", "🌸")) == "accepted"
}

test "a cloth is found by its whole name, whatever its case or outer spaces" {
  expect parse(sample).find_cloth(each("Green", " gREEN ")) == 1
  expect parse(sample).find_cloth(each("Gree", "Greens", "")) is none
}

test "a file that's cut short is refused" {
  expect complaint(sample.first_bytes(each(0..sample.size))) != "accepted"
}
