import ./balcony { Shelf }
import ./outlook
import ./planner
import ./reading { number, shows_leaf }
import ./samples { jewel, moth, random_balcony, shelf_with, tropical_day, vanda }

fn report_of(shelves: [Shelf], plants: [Plant]) -> Text {
  balcony = Balcony.new(tropical_day, shelves, plants, [])
  describe(balcony, planner.plan(balcony), 0)
}

test "a temperature is rounded up, but not past a limit that it's within" {
  expect leaf_temperature(35.01, moth) == "35.1 °C"
  expect leaf_temperature(35.1, moth) == "35.1 °C"
  expect leaf_temperature(36.0001, moth) == "36.1 °C"
  expect leaf_temperature(-0.01, moth) == "0.0 °C"
  expect leaf_temperature(35.21, Plant { ..moth, limit_celsius: 35.25 }) == "35.25 °C"
  expect leaf_temperature(35.26, Plant { ..moth, limit_celsius: 35.25 }) == "35.3 °C"
}

test "the printed number is never cooler than the leaf, and is on the same side of its limit" (
  plant: Plant,
  offset: i32,
) {
  celsius = plant.limit_celsius + F64(offset) / each(1e7, 1e10, 1e18)
  cell = leaf_temperature(celsius, plant)
  expect shows_leaf(cell, celsius)
  expect (number(cell, " °C") <= plant.limit_celsius) == (celsius <= plant.limit_celsius)
}

test "each reason for leaving a plant out" {
  rail = shelf_with("Rail", 1, 1200.0)
  expect report_of([rail], [moth])
    .contains("too hot for its limit of 36 °C: at best 38.9 °C at 13:00 on Rail\n")
  expect report_of([rail, shelf_with("Cupboard", 1, 2.0)], [moth])
    .contains("it wouldn't grow on any shelf that's cool enough\n")
  expect report_of([rail], [vanda, Plant { ..vanda, name: "Twin" }])
    .contains("the shelves that suit it are full: Rail\n")
  expect report_of([Shelf { ..rail, room: 0 }], [vanda]).contains("no shelf has any room\n")
  expect report_of([], [vanda]).contains("no shelf has any room\n")
}

test "a shelf with no room plays no part in the reason" {
  closed = shelf_with("Closed", 0, each(2.0, 250.0, 1100.0))
  shelves = [closed, shelf_with("Roof", 1, 2000.0), shelf_with("Rail", 1, 1200.0)]
  expect report_of(shelves, [moth])
    .contains("too hot for its limit of 36 °C: at best 38.9 °C at 13:00 on Rail\n")
  expect report_of([closed, shelf_with("Wall", 1, 250.0)], [moth, Plant { ..moth, name: "Twin" }])
    .contains("the shelves that suit it are full: Wall\n")
}

test "a name can't break a line or reach the terminal" {
  text = report_of([shelf_with("Rail\n", 1, 1200.0)], [Plant { ..vanda, name: "\u{1b}[2J" }, jewel])
  expect not text.contains("\u{1b}") and not text.contains("Rail\n")
}

// This reads the report as the collector would, and checks it against the solved leaves.
test "the report lists each plant once, within its limit and on a shelf with room" (
  seed: u64,
  choice: u8,
) {
  balcony = random_balcony(seed)
  cloth_at = Int(choice) % balcony.cloths.size
  cloth = balcony.cloths[cloth_at]
  text = describe(balcony, planner.plan(balcony), cloth_at)
  rows = text.lines().map(line => line.words().map(word => "{word}"))
  expect rows[0].last() == cloth.name

  for shelf in balcony.shelves {
    expect rows.count(row => row.get(0) == shelf.name) <= shelf.room
  }

  for plant in balcony.plants {
    mentions = rows.filter(row => row.has(plant.name))
    expect mentions.size == 1

    row = mentions[0]
    if row[0] == plant.name { continue }
    shelf = balcony.shelves.first_where(each_shelf => each_shelf.name == row[0])
      else panic("no such shelf")
    shown = row[3].to_float() else panic("no peak")
    solved = List.filled_by(
      balcony.air.size,
      at => outlook.solve_hour(plant, shelf, cloth, balcony.air, at).celsius,
    )
    expect solved.all(celsius => celsius <= shown) and solved.any(celsius => celsius > shown - 0.1)
    expect shown <= plant.limit_celsius
  }
}
