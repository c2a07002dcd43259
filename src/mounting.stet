// Mounted plants: finding their shelves, counting them, and seating the pots around them. A plant's
// mount is the position of the shelf that its `stays_on` names. A plant that has none is a pot.
import ./days { Day }
import ./entries { Cloth, Invalid, Plant, Shelf }
import ./names { is_same_name }
import ./seating { Offers, placed }
import ./year { is_safe, mean_growth }

// Whether this is the first shelf with the name that the plant gives, or none if it gives no name.
pub spec fn is_mount_of(mount: Size?, plant: Plant, shelves: [Shelf]) -> Bool {
  name = plant.stays_on else return mount is none
  mount is some(at)
    and at < shelves.size
    and is_same_name(shelves[at].name, name)
    and every earlier in 0..at { not is_same_name(shelves[earlier].name, name) }
}

pub fn mount_of(plant: Plant, shelves: [Shelf]) -> Size? {
  claim if succeeds { is_mount_of(result, plant, shelves) }

  name = try plant.stays_on
  shelf_at = shelves.find_where(shelf => is_same_name(shelf.name, name))
    else fail Invalid { message: "plant \"{plant.name}\": there's no shelf named \"{name}\"" }

  shelf_at
}

// A mounted plant takes room whether or not it's placed, so no plan could make these fit.
pub fn check_room(shelves: [Shelf], mounts: [Size?]) {
  claim succeeds == every at, shelf in shelves { mounts.count(mount => mount == at) <= shelf.room }

  for at, shelf in shelves {
    mounted = mounts.count(mount => mount == at)
    if mounted > shelf.room {
      plants = mounted.with_noun("plant", "plants")
      fail Invalid {
        message: "shelf \"{shelf.name}\": room is {shelf.room}, but stays_on puts {plants} there",
      }
    }
  }
}

// How many plants are on this shelf: the pots that are put there, and the plants that are mounted
// there, placed or not.
pub spec fn occupants(mounts: [Size?], places: [Size?], shelf_at: Int) -> Int {
  range_list(0, min(mounts.size, places.size))
    .count(at => mounts[at] == shelf_at or places[at] == shelf_at)
}

pub fn count_occupants(mounts: [Size?], places: [Size?], shelf_at: Size) -> Int {
  require mounts.size == places.size
  claim result == occupants(mounts, places, shelf_at)

  var count = 0
  for plant_at, mount in mounts {
    if mount == shelf_at or places[plant_at] == shelf_at { count += 1 }
  }

  count
}

// How many mounted plants are placed on their own shelves.
pub spec fn placed_mounted(mounts: [Size?], places: [Size?]) -> Int {
  range_list(0, mounts.size)
    .count(at => mounts[at] is not none and places.get(at) == some(mounts[at]))
}

pub fn count_placed_mounted(mounts: [Size?], places: [Size?]) -> Int {
  claim result == placed_mounted(mounts, places)

  var count = 0
  for plant_at, mount in mounts {
    if mount is not none and places[plant_at] == mount { count += 1 }
  }

  count
}

// Each mounted plant that's safe and grows on its shelf is placed there.
pub spec fn keeps_mounted(
  plants: [Plant],
  mounts: [Size?],
  cloth: Cloth,
  days: [Day],
  places: [Size?],
) -> Bool {
  every plant_at, plant in plants {
    if mounts[plant_at] is some(mount)
        and is_safe(plant, mount, cloth, days)
        and mean_growth(plant, mount, cloth, days) > 0.0 {
      places[plant_at] == mount
    }
  }
}

// Each plant is unplaced or on a shelf that it's offered, and no shelf has too many occupants.
pub spec fn is_seating(places: [Size?], offers: [Offers], rooms: [Int], mounts: [Size?]) -> Bool {
  places.size == offers.size
    and (every plant_at, place in places {
      if place is some(at) {
        at < offers[plant_at].size and offers[plant_at][at] is not none
      }
    })
    and every at, room in rooms { occupants(mounts, places, at) <= room }
}

// A mounted plant takes room whether or not it's offered its shelf, and the pots share the rest.
pub fn seat(offers: [Offers], rooms: [Int], mounts: [Size?]) -> List<Size?> {
  proved require offers.size == mounts.size
  proved require every plant_at, mount in mounts {
    every at, offer in offers[plant_at] {
      offer is none or (at < rooms.size and (mount is none or mount == at))
    }
  }

  claim is_seating(result, offers, rooms, mounts)
  claim every plant_at, mount in mounts {
    if mount is some(at) and offers[plant_at][at] is not none { result[plant_at] == at }
  }

  claim every other: [Size?] {
    if is_seating(other, offers, rooms, mounts) { placed(other) <= placed(result) }
  }

  rooms_left = List<Int>.filled_by(rooms.size, at => rooms[at] - mounts.count(mount => mount == at))
  pot_offers =
    List<Offers>.filled_by(offers.size, at => if mounts[at] is none { offers[at] } else { [] })
  pots = seating.choose(pot_offers, rooms_left)
  places = List<Size?>.filled_by(offers.size, at => {
    if mounts[at] is some(mount) and offers[at][mount] is not none { mount } else { pots[at] }
  })

  // The pots fit the room that the mounted plants leave, so together they fit the shelf.
  prove every at, room in rooms { occupants(mounts, places, at) <= room } by {
    occupants_add_up(mounts, places, pots, at)
  }

  prove every other: [Size?] {
    if is_seating(other, offers, rooms, mounts) { placed(other) <= placed(places) }
  } by {
    if is_seating(other, offers, rooms, mounts) {
      other_pots = pots_only(mounts, other)
      prove every at, room in rooms_left { other_pots.count(place => place == at) <= room } by {
        occupants_add_up(mounts, other, other_pots, at)
      }

      // So the other's pots are a choice that `choose` had too, and it placed at least as many.
      prove seating.fits(other_pots, pot_offers, rooms_left)
      only_pots_can_gain(places, pots, other, other_pots)
    }
  }

  places
}

// The same places, but with none for each mounted plant.
spec fn pots_only(mounts: [Size?], places: [Size?]) -> [Size?] {
  range_list(0, min(mounts.size, places.size))
    .map(at => if mounts[at] is none { places[at] } else { none })
}

proof fn occupants_add_up(mounts: [Size?], places: [Size?], pots: [Size?], shelf_at: Int) {
  require mounts.size == places.size == pots.size
  require every at, mount in mounts {
    if mount is none {
      pots[at] == places[at]
    } else {
      pots[at] is none and (places[at] is none or places[at] == mount)
    }
  }

  claim occupants(mounts, places, shelf_at)
    == mounts.count(mount => mount == shelf_at) + pots.count(place => place == shelf_at)

  if mounts.size > 0 {
    last = mounts.size - 1
    occupants_add_up(mounts[..last], places[..last], pots[..last], shelf_at)
  }
}

// The mounted plants that are placed in `other` are placed in `places` too.
proof fn only_pots_can_gain(places: [Size?], pots: [Size?], other: [Size?], other_pots: [Size?]) {
  require places.size == pots.size == other.size == other_pots.size
  require every at in 0..places.size {
    (pots[at] == places[at] and other_pots[at] == other[at])
      or (pots[at] is none
        and other_pots[at] is none
        and (other[at] is none or places[at] is not none))
  }

  claim placed(other) - placed(other_pots) <= placed(places) - placed(pots)

  if places.size > 0 {
    last = places.size - 1
    only_pots_can_gain(places[..last], pots[..last], other[..last], other_pots[..last])
  }
}
