const sample = """
  \{
    "air": [
      \{"hour": 9, "celsius": 28, "humidity_percent": 80},
      \{"hour": 13, "celsius": 32.5, "humidity_percent": 60}
    ],
    "shelves": [\{"name": "Rail", "room": 2, "light": [600, 1900], "breeze": [0.5, 1]}],
    "cloths": [\{"name": "Green", "shade_percent": 50}],
    "plants": [
      \{"name": "Vanda", "pathway": "cam", "limit_celsius": 42, "leaf_width_cm": 2, "leaf_area_cm2": 600, "capacity": 35},
      \{"name": "Jewel", "pathway": "c3", "limit_celsius": 34, "leaf_width_cm": 4, "leaf_area_cm2": 150, "capacity": 10}
    ]
  }
  """

fn complaint(text: Str) -> Text {
  _ = parse(text) catch e { return e.message }
  "accepted"
}

fn complaint_with(right: Str, wrong: Str) -> Text { complaint(sample.replace(right, wrong)) }

test "a balcony is read, with defaults for the traits that it leaves out" {
  balcony = parse(sample)
  expect balcony.air[1] == Air { hour: 13, celsius: 32.5, humidity_percent: 60.0 }
  expect balcony.shelves
    == [Shelf { name: "Rail", room: 2, light: [600.0, 1900.0], breeze: [0.5, 1.0] }]
  expect balcony.plants.map(plant => plant.pathway) == [:cam, :c3]
  expect balcony.plants[0].absorptance == 0.55
  expect balcony.cloths.map(cloth => cloth.name) == ["none", "Green"]
}

test "the usual cloths are tried only if there's no list" {
  green = `{"name": "Green", "shade_percent": 50}`
  expect parse(sample.replace(green, "")).cloths == [no_cloth]
  expect parse(sample.replace("\"cloths\": [{green}],", "")).cloths
      .map(cloth => cloth.shade_percent)
    == [0.0, 30.0, 50.0, 70.0, 90.0]
}

test "a number in the wrong unit is refused, with its place" {
  expect complaint_with("1900", "100000")
    == "line 6: shelves[0].light[1]: must be 0 to 3000 µmol/m²/s (divide lux by 54)"
  expect complaint_with("32.5", "90") == "line 4: air[1].celsius: must be -10 to 60 °C"
  expect complaint_with(`"room": 2`, `"room": -1`) == "line 6: shelves[0].room: can't be negative"
  expect complaint_with("42", each("1e999", `"NaN"`))
    .starts_with("line 9: plants[0].limit_celsius: ")
}

test "a misspelled or missing trait is refused" {
  expect complaint_with(`"capacity": 35`, `"capacity": 35, "absorbtance": 0.9`)
    == "line 9: absorbtance isn't allowed here. Did you mean absorptance?"
  expect complaint_with(`"limit_celsius": 42,`, "").contains("limit_celsius")
}

test "the hours have to be in order, and each shelf needs all of them" {
  expect complaint_with(`"hour": 13`, `"hour": 9`)
    == "air: list each hour once and in order, but 9 follows 9"
  expect complaint_with("[600, 1900]", "[600]")
    == `shelf "Rail": light has 1 value, but air lists 2 hours`
  expect complaint_with("[0.5, 1]", "[1, 1, 1]")
    == `shelf "Rail": breeze has 3 values, but air lists 2 hours`
  expect complaint(`{"air": [], "shelves": [], "plants": []}`) == "air: list at least one hour"
}

test "names have to tell things apart" {
  expect complaint_with("Jewel", "vanda ") == `two plants are named "vanda "`
  expect complaint_with("Jewel", " ") == "line 10: plants[1].name: can't be blank"
  expect complaint_with("Green", "None").starts_with(`cloths: the name "none" is kept`)
}

test "a file that's cut short is refused" {
  expect complaint(sample.first_bytes(each(0..sample.size))) != "accepted"
}
