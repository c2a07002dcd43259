// Keeps room for each mounted plant at its home, which is the shelf that it stays on, and seats the
// pots around them.
import ./seating { Offers, placed }

// How many plants are on this shelf: the pots that are put there, and the plants whose home it is,
// placed or not.
pub spec fn occupants(homes: [Size?], places: [Size?], shelf_at: Int) -> Int {
  range_list(0, min(homes.size, places.size))
    .count(at => homes[at] == shelf_at or places[at] == shelf_at)
}

pub fn count_occupants(homes: [Size?], places: [Size?], shelf_at: Size) -> Int {
  require homes.size == places.size
  claim result == occupants(homes, places, shelf_at)

  var count = 0
  for plant_at, home in homes {
    if home == shelf_at or places[plant_at] == shelf_at { count += 1 }
  }

  count
}

// Each plant is unplaced or on a shelf that it's offered, and no shelf has too many occupants.
pub spec fn is_seating(places: [Size?], offers: [Offers], rooms: [Int], homes: [Size?]) -> Bool {
  places.size == offers.size
    and (every plant_at, place in places {
      if place is some(at) {
        at < offers[plant_at].size and offers[plant_at][at] is not none
      }
    })
    and every at, room in rooms { occupants(homes, places, at) <= room }
}

// A plant with a home takes room there whether or not it's offered it, and the pots share the rest.
pub fn seat(offers: [Offers], rooms: [Int], homes: [Size?]) -> List<Size?> {
  proved require offers.size == homes.size
  proved require every plant_at, home in homes {
    every at, offer in offers[plant_at] {
      offer is none or (at < rooms.size and (home is none or home == at))
    }
  }

  claim is_seating(result, offers, rooms, homes)
  claim every plant_at, home in homes {
    if home is some(at) and offers[plant_at][at] is not none { result[plant_at] == at }
  }

  claim every other: [Size?] {
    if is_seating(other, offers, rooms, homes) { placed(other) <= placed(result) }
  }

  rooms_left = List<Int>.filled_by(rooms.size, at => rooms[at] - homes.count(home => home == at))
  pot_offers =
    List<Offers>.filled_by(offers.size, at => if homes[at] is none { offers[at] } else { [] })
  pots = seating.choose(pot_offers, rooms_left)
  places = List<Size?>.filled_by(offers.size, at => {
    if homes[at] is some(home) and offers[at][home] is not none { home } else { pots[at] }
  })

  prove every at, room in rooms { occupants(homes, places, at) <= room } by {
    occupants_add_up(homes, places, pots, at)
  }

  prove every other: [Size?] {
    if is_seating(other, offers, rooms, homes) { placed(other) <= placed(places) }
  } by {
    if is_seating(other, offers, rooms, homes) {
      other_pots = pots_only(homes, other)
      prove every at, room in rooms_left { other_pots.count(place => place == at) <= room } by {
        occupants_add_up(homes, other, other_pots, at)
      }

      // So the other's pots are a choice that `choose` had too, and it placed at least as many.
      prove seating.fits(other_pots, pot_offers, rooms_left)
      only_pots_can_gain(places, pots, other, other_pots)
    }
  }

  places
}

// The same places, but with none for each plant that has a home.
spec fn pots_only(homes: [Size?], places: [Size?]) -> [Size?] {
  range_list(0, min(homes.size, places.size))
    .map(at => if homes[at] is none { places[at] } else { none })
}

proof fn occupants_add_up(homes: [Size?], places: [Size?], pots: [Size?], shelf_at: Int) {
  require homes.size == places.size == pots.size
  require every at, home in homes {
    if home is none {
      pots[at] == places[at]
    } else {
      pots[at] is none and (places[at] is none or places[at] == home)
    }
  }

  claim occupants(homes, places, shelf_at)
    == homes.count(home => home == shelf_at) + pots.count(place => place == shelf_at)

  if homes.size > 0 {
    last = homes.size - 1
    occupants_add_up(homes[..last], places[..last], pots[..last], shelf_at)
  }
}

// The mounted plants that are placed in `other` are placed in `places` too.
proof fn only_pots_can_gain(places: [Size?], pots: [Size?], other: [Size?], other_pots: [Size?]) {
  require places.size == pots.size == other.size == other_pots.size
  require every at in 0..places.size {
    (pots[at] == places[at] and other_pots[at] == other[at])
      or (pots[at] is none
        and other_pots[at] is none
        and (other[at] is none or places[at] is not none))
  }

  claim placed(other) - placed(other_pots) <= placed(places) - placed(pots)

  if places.size > 0 {
    last = places.size - 1
    only_pots_can_gain(places[..last], pots[..last], other[..last], other_pots[..last])
  }
}
