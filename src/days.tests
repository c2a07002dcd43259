import ./balcony { Balcony }
import ./entries { no_cloth }
import ./samples { heavy_cloth, shelf_with, tropical_day }

const rail: ShelfEntry = shelf_with("Rail", 2, 2000.0, breeze: 30.0)
const wall: ShelfEntry = shelf_with("Wall", 1, 300.0)
const june = DayEntry { name: "June", days_per_year: 30 }

fn year_with(days: [DayEntry]) -> List<Day> {
  Balcony.new(tropical_day, [rail, wall], [], [heavy_cloth], days).days
}

fn complaint_about(days: [DayEntry]) -> Text {
  _ = year_with(days) catch e { return e.message }
  "accepted"
}

test "the usual day comes first, and has what's left of the year" {
  shelf_weather =
    [rail, wall].map(shelf => ShelfWeather { light: shelf.light, breeze: shelf.breeze })
  usual = Day { name: "usual", days_per_year: 365, air: tropical_day, shelf_weather }
  expect year_with([]) == [usual]
  expect year_with([june])
    == [Day { ..usual, days_per_year: 335 }, Day { ..usual, name: "June", days_per_year: 30 }]
  expect year_with([june, DayEntry { name: "Rest", days_per_year: 335 }])[0].days_per_year == 0
  expect complaint_about([june, DayEntry { name: "Rest", days_per_year: 336 }])
    == "days: days_per_year adds up to 366, but a year has 365"
}

test "a day's own lists are found by name, and then warmed and scaled like the rest" {
  day = year_with([
    DayEntry {
      ..june,
      air: tropical_day.map(air => Air { ..air, celsius: 20.0 }),
      shelves: [
        DayShelfEntry { name: " WALL", breeze: [1.0, 2.0, 3.0, 4.0] },
        DayShelfEntry { name: "rail\u{200e}", light: [10.0, 20.0, 30.0, 40.0] },
      ],
      warmer_by_celsius: -1.5,
      light_percent: 200.0,
      breeze_percent: 50.0,
      cloth: "HEAVY ",
    },
  ])[1]

  expect day.air == tropical_day.map(air => Air { ..air, celsius: 18.5 })
  expect day.shelf_weather == [
    ShelfWeather { light: [20.0, 40.0, 60.0, 80.0], breeze: [15.0, 15.0, 15.0, 15.0] },
    ShelfWeather { light: [60.0, 360.0, 600.0, 60.0], breeze: [0.5, 1.0, 1.5, 2.0] },
  ]
  expect day.own_cloth == heavy_cloth
  expect year_with([DayEntry { ..june, cloth: "None" }])[1].own_cloth == no_cloth
}

test "a warmed or scaled number is the very one that would have been entered" (a: u16, b: u16) {
  tenths = Int(a) % 701 - 100
  by = Int(b) % 401 - 200
  air = Air { ..tropical_day[0], celsius: F64(tenths) / 10.0 }
  if -100 <= tenths + by <= 600 {
    expect warmed(air, F64(by) / 10.0).celsius == F64(tenths + by) / 10.0
  } else {
    expect warmed(air, F64(by) / 10.0) fails Invalid { .. }
  }

  percent = Int(b) % 2001
  expect scaled(F64(a) / 100.0, F64(percent) / 10.0) == F64(Int(a) * percent) / 1e5
}

test "a day that changes nothing has exactly the usual weather" (air: Air, light: Light) {
  expect warmed(air, 0.0) == air and scaled(light, 100.0) == light
}

test "a warmed or scaled number may reach the end of its range, and no further" {
  expect warmed(Air { ..tropical_day[0], celsius: 9.1 }, -19.1).celsius == -10.0
  expect complaint_about([DayEntry { ..june, light_percent: 150.0 }]) == "accepted"
  expect complaint_about([DayEntry { ..june, light_percent: 150.1 }])
    == `day "June": light_percent makes a light of 3002, but it must be 0 to 3000 µmol/m²/s`
  expect complaint_about([DayEntry { ..june, breeze_percent: 170.0 }])
    == `day "June": breeze_percent makes a breeze of 51, but it must be 0 to 50 m/s`

  hot = tropical_day.map(air => Air { ..air, celsius: 45.0 })
  expect complaint_about([DayEntry { ..june, air: hot, warmer_by_celsius: 15.5 }])
    == `day "June": warmer_by_celsius makes the air 60.5 °C, but it must be -10 to 60 °C`
}

test "a day with other hours needs both lists for every shelf, even if it has as many hours" {
  later = tropical_day.map(air => Air { ..air, hour: air.hour + 1 })
  whole = DayShelfEntry { name: "Wall", light: wall.light, breeze: wall.breeze }
  day = DayEntry { ..june, air: later, shelves: [DayShelfEntry { ..whole, name: "Rail" }] }
  expect complaint_about([DayEntry { ..day, shelves: day.shelves + [whole] }]) == "accepted"

  part: List<DayShelfEntry> =
    each([], [DayShelfEntry { ..whole, light: none }], [DayShelfEntry { ..whole, breeze: none }])
  expect complaint_about([DayEntry { ..day, shelves: day.shelves + part }])
    == `day "June": its hours aren't the usual ones, so shelf "Wall" needs light and breeze`
}

test "a mistake in a day is refused, with the day's name" {
  calm = DayShelfEntry { name: "Wall", breeze: [0.0, 0.0, 0.0, 0.0] }
  (day, why) = each(
    (DayEntry { ..june, air: [] }, "air: list at least one hour"),
    (
      DayEntry { ..june, air: tropical_day.reversed() },
      "air: list each hour once and in order, but 13 follows 18",
    ),
    (
      DayEntry { ..june, shelves: [DayShelfEntry { ..calm, name: "Roof" }] },
      `there's no shelf named "Roof"`,
    ),
    (
      DayEntry { ..june, shelves: [calm, DayShelfEntry { name: "wall ", light: wall.light }] },
      `two shelves are named "wall "`,
    ),
    (
      DayEntry { ..june, shelves: [DayShelfEntry { name: "Wall" }] },
      `shelf "Wall": give its light, its breeze or both`,
    ),
    (
      DayEntry { ..june, shelves: [DayShelfEntry { ..calm, light: [1.0] }] },
      `shelf "Wall": light has 1 value, but air lists 4 hours`,
    ),
    (DayEntry { ..june, cloth: "tarp" }, "cloth must be one of: none, heavy"),
  )

  expect complaint_about([day]) == "day \"June\": {why}"
}

test "days need names of their own" {
  expect complaint_about([june, DayEntry { ..june, name: "JUNE " }]) == `two days are named "JUNE "`
  expect complaint_about([DayEntry { ..june, name: " Usual" }])
    == `day " Usual": that name is kept for the file's own weather`
}
