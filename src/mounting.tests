import ./balcony { Balcony }
import ./balcony_file { complaint_with }
import ./entries { ShelfEntry }
import ./samples { shelf_with, tropical_day, vanda }

const rail: ShelfEntry = shelf_with("Rail", 2, 2000.0, breeze: 30.0)
const wall: ShelfEntry = shelf_with("Wall", 1, 300.0)

test "the shelf that a plant is mounted on is found by its name, as a day's shelves are" {
  mounted = Plant { ..vanda, name: "Mounted", stays_on: each("Wall", " wALL ", "Wall\u{200e}") }
  expect Balcony.new(tropical_day, [rail, wall], [vanda, mounted], []).mounts == [none, 1]
}

test "a plant can't be mounted on a shelf that isn't there" {
  name = each("Trellis", "Rai", "", " ")
  expect complaint_with(`"capacity": 10`, "\"capacity\": 10, \"stays_on\": \"{name}\"")
    == "plant \"Jewel\": there's no shelf named \"{name}\""
}

test "as many plants may be mounted on a shelf as it has room for, and no more" {
  room = each(0..3)
  shelves = [rail, ShelfEntry { ..wall, room }]
  plants = List.filled_by(room + 1, at => Plant { ..vanda, name: "Vanda {at}", stays_on: "wall" })
  expect Balcony.new(tropical_day, shelves, plants[..room], []).mounts.size == room

  too_many = ["1 plant", "2 plants", "3 plants"][room]
  expect Balcony.new(tropical_day, shelves, plants, []) fails Invalid { message }
    and message == "shelf \"Wall\": room is {room}, but stays_on puts {too_many} there"
}
