// A balcony whose entries have been checked against each other.
import ./days { Day, check_air, check_weather, is_filled_in, usual_weather, year_of }
import ./entries { Air, Cloth, DayEntry, Invalid, Plant, Shelf, ShelfEntry, check_names, no_cloth }
import ./mounting { check_room, is_mount_of, mount_of }
import ./names { name_key }

// The first of the cloths is `no_cloth`, and the first of the days is the usual one. Each plant has
// an item in `mounts`: the position of the shelf that it's mounted on, or none if it's a pot.
pub type Balcony {
  pub readonly shelves: List<Shelf>,
  pub readonly plants: List<Plant>,
  pub readonly mounts: List<Size?>,
  pub readonly cloths: List<Cloth>,
  pub readonly days: List<Day>,
} where cloths.size > 0, days.size > 0
  claim every day in @days { day.shelf_weather.size == @shelves.size }
  claim @mounts.size == @plants.size
    and every at, plant in @plants { is_mount_of(@mounts[at], plant, @shelves) }
  claim every at, shelf in @shelves { @mounts.count(mount => mount == at) <= shelf.room }

// Whether the balcony has each entered shelf's name and room, and its usual day their light and
// breeze.
pub spec fn keeps_shelves(balcony: Balcony, entered: [ShelfEntry]) -> Bool {
  balcony.shelves.size == entered.size and every at, entry in entered {
    balcony.shelves[at].name == entry.name
      and balcony.shelves[at].room == entry.room
      and identical(balcony.days[0].shelf_weather[at].light, entry.light)
      and identical(balcony.days[0].shelf_weather[at].breeze, entry.breeze)
  }
}

// `cloths` are those to try besides going without, and `days` are those besides the usual one.
pub fn Balcony.new(
  air: [Air],
  shelf_entries: [ShelfEntry],
  plants: [Plant],
  cloths: [Cloth],
  days: [DayEntry] = [],
) -> Balcony {
  // Nothing that was entered is dropped or changed, and going without comes before every cloth.
  claim if succeeds {
    identical(result.days[0].air, air)
      and keeps_shelves(result, shelf_entries)
      and identical(result.plants, plants)
      and identical(result.cloths, [no_cloth] + cloths)
  }

  // The usual day is under the plan's cloth, and has the rest of the year.
  claim if succeeds {
    result.days[0].own_cloth is none
      and result.days[0].days_per_year + days.sum(day => day.days_per_year) == 365
  }

  claim if succeeds {
    result.days.size == 1 + days.size and every at, entry in days {
      is_filled_in(result.days[1 + at], entry, air, shelf_entries, result.cloths)
    }
  }

  check_air(air)
  if cloths.any(cloth => name_key(cloth.name) == no_cloth.name) {
    fail Invalid {
      message: "cloths: the name \"none\" is kept for going without, which is always tried",
    }
  }

  for entry in shelf_entries { check_weather(entry.name, usual_weather(entry), air) }
  shelves = shelf_entries.map(entry => Shelf { name: entry.name, room: entry.room })
  check_names("shelves", shelves.map(shelf => shelf.name))
  check_names("plants", plants.map(plant => plant.name))
  check_names("cloths", cloths.map(cloth => cloth.name))

  mounts = plants.map(plant => mount_of(plant, shelves))
  check_room(shelves, mounts)

  var choices: List<Cloth> = [no_cloth]
  choices.extend(cloths)
  Balcony {
    shelves,
    plants,
    mounts,
    cloths: choices,
    days: year_of(air, shelf_entries, choices, days),
  }
}

// Whether there's any day besides the usual one.
pub fn Balcony.has_other_days(self) -> Bool { @days.size > 1 }

// Whether the shelf counts for the plant, full or not. One whose room is 0 never does, and for a
// mounted plant only its own does.
pub fn Balcony.is_open_to(self, plant_at: Size, shelf_at: Size) -> Bool {
  mount = @mounts[plant_at]
  @shelves[shelf_at].room > 0 and (mount is none or mount == shelf_at)
}

// The positions of the shelves that count for the plant.
pub fn Balcony.shelves_open_to(self, plant_at: Size) -> List<Size> {
  List<Size>.filled_by(@shelves.size, at => at).filter(at => @is_open_to(plant_at, at))
}
