import ./days { Day, ShelfWeather }
import ./entries { Air, Cloth, Plant, Shelf, no_cloth }

pub const sample = """
  \{
    "air": [
      \{"hour": 9, "celsius": 28, "humidity_percent": 80},
      \{"hour": 13, "celsius": 32.5, "humidity_percent": 60}
    ],
    "shelves": [\{"name": "Rail", "room": 2, "light": [600, 1900], "breeze": [0.5, 1]}],
    "cloths": [\{"name": "Green", "shade_percent": 50}],
    "plants": [
      \{"name": "Vanda", "pathway": "cam", "limit_celsius": 42, "leaf_width_cm": 2, "leaf_area_cm2": 600, "capacity": 35},
      \{"name": "Jewel", "pathway": "c3", "limit_celsius": 34, "leaf_width_cm": 4, "leaf_area_cm2": 150, "capacity": 10}
    ]
  }
  """

fn complaint(text: Str) -> Text {
  _ = parse(text) catch e { return e.message }
  "accepted"
}

pub fn complaint_with(right: Str, wrong: Str) -> Text { complaint(sample.replace(right, wrong)) }

test "a balcony is read, with defaults for the traits that it leaves out" {
  balcony = parse(sample)
  expect balcony.days[0].air[1] == Air { hour: 13, celsius: 32.5, humidity_percent: 60.0 }
  expect balcony.shelves == [Shelf { name: "Rail", room: 2 }]
  expect balcony.days[0].shelf_weather
    == [ShelfWeather { light: [600.0, 1900.0], breeze: [0.5, 1.0] }]
  expect balcony.plants.map(plant => plant.pathway) == [:cam, :c3]
  expect balcony.plants[0] == Plant {
    name: "Vanda",
    pathway: :cam,
    limit_celsius: 42.0,
    leaf_width_cm: 2.0,
    leaf_area_cm2: 600.0,
    capacity: 35.0,
    absorptance: 0.55,
    enzyme_peak_celsius: 35.0,
    pore_slope: 3.0,
    max_pore_opening: 0.2,
  }

  expect balcony.cloths.map(cloth => cloth.name) == ["none", "Green"]
}

test "the default cloths are tried only if there's no list" {
  green = `{"name": "Green", "shade_percent": 50}`
  expect parse(sample.replace(green, "")).cloths == [no_cloth]
  expect parse(sample.replace("\"cloths\": [{green}],", "")).cloths
      .map(cloth => cloth.shade_percent)
    == [0.0, 30.0, 50.0, 70.0, 90.0]
}

test "a number in the wrong unit is refused, with its place" {
  expect complaint_with("1900", "100000")
    == "line 6: shelves[0].light[1]: must be 0 to 3000 µmol/m²/s (divide lux by 54)"
  expect complaint_with("32.5", "90") == "line 4: air[1].celsius: must be -10 to 60 °C"
  expect complaint_with(`"room": 2`, `"room": -1`) == "line 6: shelves[0].room: can't be negative"
  expect complaint_with("42", each("1e999", `"NaN"`))
    .starts_with("line 9: plants[0].limit_celsius: ")
}

// Each number in this balcony appears once, so that a test can replace it.
const every_field = """
  \{
    "air": [\{"hour": 11, "celsius": 28, "humidity_percent": 81}],
    "shelves": [\{"name": "Rail", "room": 1, "light": [600], "breeze": [0.25]}],
    "cloths": [\{"name": "Green", "shade_percent": 51, "breeze_cut_percent": 33}],
    "plants": [\{
      "name": "Vanda", "pathway": "cam", "limit_celsius": 42, "leaf_width_cm": 2.5,
      "leaf_area_cm2": 777, "capacity": 36, "absorptance": 0.65, "enzyme_peak_celsius": 31,
      "pore_slope": 4.5, "max_pore_opening": 0.35
    }],
    "days": [\{
      "name": "June", "days_per_year": 99,
      "air": [\{"hour": 12, "celsius": 20, "humidity_percent": 70}],
      "shelves": [\{"name": "Rail", "light": [500], "breeze": [1]}],
      "warmer_by_celsius": 1.75, "light_percent": 95, "breeze_percent": 85, "cloth": "Green"
    }]
  }
  """

test "each number may be at either end of its range, and no further" {
  (field, entered, low, high, nudge) = each(
    ("hour", "11", 0.0, 23.0, 1.0),
    ("celsius", "28", -10.0, 60.0, 1e-4),
    ("humidity_percent", "81", 0.0, 100.0, 1e-4),
    ("light[0]", "600", 0.0, 3000.0, 1e-4),
    ("breeze[0]", "0.25", 0.0, 50.0, 1e-4),
    ("shade_percent", "51", 0.0, 100.0, 1e-4),
    ("breeze_cut_percent", "33", 0.0, 100.0, 1e-4),
    ("limit_celsius", "42", -10.0, 60.0, 1e-4),
    ("leaf_width_cm", "2.5", 0.1, 100.0, 1e-4),
    ("leaf_area_cm2", "777", 0.1, 1e6, 1e-4),
    ("capacity", "36", 1.0, 200.0, 1e-4),
    ("absorptance", "0.65", 0.1, 1.0, 1e-4),
    ("enzyme_peak_celsius", "31", 15.0, 45.0, 1e-4),
    ("pore_slope", "4.5", 0.0, 15.0, 1e-4),
    ("max_pore_opening", "0.35", 0.002, 2.0, 1e-4),
    ("days_per_year", "99", 0.0, 365.0, 1.0),
    ("warmer_by_celsius", "1.75", -20.0, 20.0, 1e-4),
    ("light_percent", "95", 0.0, 200.0, 1e-4),
    ("breeze_percent", "85", 0.0, 200.0, 1e-4),
  )

  expect complaint(every_field.replace(entered, "{each(low, high)}")) == "accepted"
  refusal = complaint(every_field.replace(entered, "{each(low - nudge, high + nudge)}"))
  expect refusal.contains(".{field}: must be {low} to {high}")
}

test "a misspelled or missing trait is refused" {
  expect complaint_with(`"capacity": 35`, `"capacity": 35, "absorbtance": 0.9`)
    == "line 9: absorbtance isn't allowed here. Did you mean absorptance?"
  expect complaint_with(`"limit_celsius": 42,`, "").contains("limit_celsius")
}

test "a limit that's given twice is refused, and neither one is picked" {
  expect complaint_with(`"limit_celsius": 42`, `"limit_celsius": 42, "limit_celsius": 50`)
    .contains("appears twice")
}

test "the hours have to be in order, and each shelf needs all of them" {
  expect complaint_with(`"hour": 13`, `"hour": 9`)
    == "air: list each hour once and in order, but 9 follows 9"
  expect complaint_with(`"hour": 13`, `"hour": 8`)
    == "air: list each hour once and in order, but 8 follows 9"
  expect complaint_with("[600, 1900]", "[600]")
    == `shelf "Rail": light has 1 value, but air lists 2 hours`
  expect complaint_with("[0.5, 1]", "[1, 1, 1]")
    == `shelf "Rail": breeze has 3 values, but air lists 2 hours`
  expect complaint(`{"air": [], "shelves": [], "plants": []}`) == "air: list at least one hour"
}

test "a file that's cut short is refused" {
  expect complaint(sample.first_bytes(each(0..sample.size))) != "accepted"
}

test "a day is read from the file, and may hang one of the default cloths if there's no list" {
  listed = `"cloths": [{"name": "Green", "shade_percent": 51, "breeze_cut_percent": 33}],`
  expect parse(every_field.replace(listed, "").replace("Green", "70%")).days[1] == Day {
    name: "June",
    days_per_year: 99,
    air: [Air { hour: 12, celsius: 21.75, humidity_percent: 70.0 }],
    shelf_weather: [ShelfWeather { light: [475.0], breeze: [0.85] }],
    own_cloth: Cloth { name: "70%", shade_percent: 70.0 },
  }
}

test "a day that gives only its name and its days has the usual weather and no cloth of its own" {
  with_day =
    sample.replace(`"cloths":`, `"days": [{"name": "June", "days_per_year": 30}], "cloths":`)
  days = parse(with_day).days
  expect days[1] == Day { ..days[0], name: "June", days_per_year: 30 }
}

test "a malformed field of a day is refused, with its path" {
  (right, wrong, path) = each(
    ("99", "9.5", "days[0].days_per_year"),
    (`"days_per_year": 99,`, "", "days[0].days_per_year"),
    ("June", " ", "days[0].name"),
    ("500", "5000", "days[0].shelves[0].light[0]"),
    (`"light_percent"`, `"light_percnt"`, "days[0].light_percnt"),
    (`"breeze": [1]`, `"room": 1`, "days[0].shelves[0].room"),
  )

  expect complaint(every_field.replace(right, wrong)).contains(": {path}: ")
}
