// Finds the best arrangement of the pots under each cloth, and recommends one of them.
import ./balcony { Balcony }
import ./entries { Cloth, Plant }
import ./mounting { count_placed_mounted, is_seating, keeps_mounted, occupants, placed_mounted }
import ./seating { Offers, Score, full_score }
import ./year
import ./year { YearOutlook, adds_rare_day, assess_year, is_safe, mean_growth }

// How a plant would fare over the year on each shelf, under one cloth.
pub type Prospects = List<YearOutlook>

// Both lists have an item for each plant. A place is a shelf's position, or none if it's unplaced.
pub data Arrangement {
  prospects: List<Prospects>,
  places: List<Size?>,
  placed_mounted_count: Int,
  total_score: Int,
}

pub data Plan {
  arrangements: List<Arrangement>,  // one for each cloth
  recommended: Size,
  best_growth_mg: List<F64>,  // each plant's, if it had its pick of the cloths and the shelves
}

// The three rules of SPEC.md, on every day, that a placed plant grows over the year, and that a
// mounted one is on no other shelf.
pub spec fn follows_rules(balcony: Balcony, cloth: Cloth, places: [Size?]) -> Bool {
  places.size == balcony.plants.size
    and (every shelf_at, shelf in balcony.shelves {
      occupants(balcony.mounts, places, shelf_at) <= shelf.room
    })
    and every plant_at, plant in balcony.plants {
      if places[plant_at] is some(shelf_at) {
        shelf_at < balcony.shelves.size
          and (balcony.mounts[plant_at] is none or balcony.mounts[plant_at] == shelf_at)
          and mean_growth(plant, shelf_at, cloth, balcony.days) > 0.0
          and is_safe(plant, shelf_at, cloth, balcony.days)
      }
    }
}

// Whether the shelf has any room, and the plant isn't mounted on another. Claims use this and not
// `Balcony.is_open_to`, so that a slip in that can't change the rules too.
pub spec fn may_go_on(balcony: Balcony, plant_at: Size, shelf_at: Size) -> Bool {
  balcony.shelves[shelf_at].room != 0
    and (balcony.mounts[plant_at] is none or balcony.mounts[plant_at] == shelf_at)
}

// Whether each prospect is that of its own plant and shelf, under this cloth.
pub spec fn is_survey_of(balcony: Balcony, cloth: Cloth, prospects: [Prospects]) -> Bool {
  prospects.size == balcony.plants.size and every plant_at, plant in balcony.plants {
    prospects[plant_at].size == balcony.shelves.size and every shelf_at in 0..balcony.shelves.size {
      found = prospects[plant_at][shelf_at]
      identical(found, assess_year(plant, shelf_at, cloth, balcony.days))
        and found.is_cool_enough == is_safe(plant, shelf_at, cloth, balcony.days)
        and identical(found.growth_mg, mean_growth(plant, shelf_at, cloth, balcony.days))
    }
  }
}

pub fn Arrangement.placed_count(self) -> Int {
  claim result == seating.placed(@places)

  @places.count(place => place is not none)
}

// Mounted plants come first, since a pot that's left out can be carried indoors and they can't.
fn Arrangement.is_better_than(self, other: Arrangement) -> Bool {
  (@placed_mounted_count, @placed_count(), @total_score)
    > (other.placed_mounted_count, other.placed_count(), other.total_score)
}

fn prospects_of(plant: Plant, balcony: Balcony, cloth: Cloth) -> Prospects {
  List.filled_by(balcony.shelves.size, at => assess_year(plant, at, cloth, balcony.days))
}

fn survey(balcony: Balcony, cloth: Cloth) -> List<Prospects> {
  balcony.plants.map(plant => prospects_of(plant, balcony, cloth))
}

// This is 0 for a plant that no place suits. It takes in a mounted plant's other shelves, so that
// its share shows what being mounted costs.
fn best_growth(balcony: Balcony, surveys: [List<Prospects>], plant_at: Size) -> F64 {
  var best = 0.0
  for prospects in surveys {
    for shelf_at, outlook in prospects[plant_at] {
      if outlook.is_suitable() and balcony.shelves[shelf_at].room > 0 {
        best = max(best, outlook.growth_mg)
      }
    }
  }

  best
}

// Growth counts as a share of the plant's own best, so that a small, slow plant matters as much as
// a large one.
fn score(growth_mg: F64, best_mg: F64) -> Score {
  (growth_mg / best_mg * F64(full_score)).round().to_int(0, full_score)
    else panic("a suitable place gives some growth, and no more than the best")
}

// A place that's too hot is never offered, so no score can outweigh a plant's limit. That goes for
// a mounted plant's own shelf too, and it's offered no other.
fn offers_for(balcony: Balcony, plant_at: Size, prospects: Prospects, best_mg: F64) -> Offers {
  claim result.size == prospects.size
  claim every at, outlook in prospects {
    (result[at] is not none) == (outlook.is_suitable() and may_go_on(balcony, plant_at, at))
  }

  List.filled_by(prospects.size, at => {
    if prospects[at].is_suitable() and balcony.is_open_to(plant_at, at) {
      score(prospects[at].growth_mg, best_mg)
    } else {
      none
    }
  })
}

fn arrange(balcony: Balcony, take prospects: List<Prospects>, best_mg: [F64]) -> Arrangement {
  require prospects.size == balcony.plants.size

  claim result.placed_mounted_count == placed_mounted(balcony.mounts, result.places)
  claim every cloth in balcony.cloths {
    if is_survey_of(balcony, cloth, result.prospects) {
      every other: [Size?] {
        if follows_rules(balcony, cloth, other) {
          seating.placed(other) <= seating.placed(result.places)
        }
      }
    }
  }

  claim every cloth in balcony.cloths {
    if is_survey_of(balcony, cloth, result.prospects) {
      keeps_mounted(balcony.plants, balcony.mounts, cloth, balcony.days, result.places)
    }
  }

  rooms: List<Int> = balcony.shelves.map(shelf => shelf.room)
  offers = List.filled_by(prospects.size, at => offers_for(balcony, at, prospects[at], best_mg[at]))

  prove every cloth in balcony.cloths {
    every other: [Size?] {
      if is_survey_of(balcony, cloth, prospects) and follows_rules(balcony, cloth, other) {
        is_seating(other, offers, rooms, balcony.mounts)
      }
    }
  }

  places = mounting.seat(offers, rooms, balcony.mounts)
  Arrangement {
    prospects,
    places,
    placed_mounted_count: count_placed_mounted(balcony.mounts, places),
    total_score: total_score(offers, places),
  }
}

fn total_score(offers: [Offers], places: [Size?]) -> Int {
  var total = 0
  for plant_at, place in places {
    shelf_at = place else continue
    total += offers[plant_at][shelf_at] else panic("a plant only takes a place that it's offered")
  }

  total
}

// Of two cloths that do equally well, this takes the one that's listed first.
fn find_best(arrangements: [Arrangement]) -> Size {
  require arrangements.size > 0

  claim result < arrangements.size
  claim every other in arrangements { not other.is_better_than(arrangements[result]) }

  var best = 0
  for at, arrangement in arrangements {
    if arrangement.is_better_than(arrangements[best]) { best = at }
  }

  best
}

pub fn plan(balcony: Balcony) -> Plan {
  claim result.arrangements.size == balcony.cloths.size
  claim every at, cloth in balcony.cloths {
    follows_rules(balcony, cloth, result.arrangements[at].places)
  }

  claim every at, cloth in balcony.cloths {
    is_survey_of(balcony, cloth, result.arrangements[at].prospects)
  }

  claim result.recommended < balcony.cloths.size

  // Under no cloth is a plant left out if some arrangement could have placed more of them.
  claim every at, cloth in balcony.cloths {
    every other: [Size?] {
      if follows_rules(balcony, cloth, other) {
        seating.placed(other) <= seating.placed(result.arrangements[at].places)
      }
    }
  }

  // Under no cloth is a mounted plant left out to make way for a pot.
  claim every at, cloth in balcony.cloths {
    keeps_mounted(
      balcony.plants,
      balcony.mounts,
      cloth,
      balcony.days,
      result.arrangements[at].places,
    )
  }

  // A mounted plant is never given up for pots, however many, or for better growth.
  claim every other in result.arrangements {
    chosen = result.arrangements[result.recommended]
    placed_mounted(balcony.mounts, other.places) <= placed_mounted(balcony.mounts, chosen.places)
  }

  // A cloth only places more plants than the recommended one by giving up a mounted one.
  claim every other in result.arrangements {
    chosen = result.arrangements[result.recommended]
    other.placed_count() <= chosen.placed_count()
      or placed_mounted(balcony.mounts, other.places)
        < placed_mounted(balcony.mounts, chosen.places)
  }

  // The collector is never given a place together with a peak that's over the plant's limit.
  claim every arrangement in result.arrangements {
    every plant_at, plant in balcony.plants {
      if arrangement.places[plant_at] is some(shelf_at) {
        arrangement.prospects[plant_at][shelf_at].peak_celsius <= plant.limit_celsius
      }
    }
  }

  surveys = balcony.cloths.map(cloth => survey(balcony, cloth))
  best_growth_mg = List.filled_by(balcony.plants.size, at => best_growth(balcony, surveys, at))
  arrangements = surveys.map(prospects => arrange(balcony, prospects, best_growth_mg))
  recommended = find_best(arrangements)
  Plan { arrangements, recommended, best_growth_mg }
}

// Whether `after` is `before` with one more day, of 0 a year, at position `day_at`.
pub spec fn has_extra_rare_day(before: Balcony, after: Balcony, day_at: Int) -> Bool {
  identical(before.shelves, after.shelves)
    and identical(before.plants, after.plants)
    and identical(before.cloths, after.cloths)
    and adds_rare_day(before.days, after.days, day_at)
}

proof fn rare_day_allows_nothing_new(
  before: Balcony,
  after: Balcony,
  day_at: Int,
  cloth: Cloth,
  places: [Size?],
) {
  require has_extra_rare_day(before, after, day_at), follows_rules(after, cloth, places)
  claim follows_rules(before, cloth, places)

  prove every plant_at, plant in before.plants {
    if places[plant_at] is some(shelf_at) { mean_growth(plant, shelf_at, cloth, before.days) > 0.0 }
  } by {
    if places[plant_at] is some(shelf_at) {
      year.rare_day_adds_no_growth(plant, shelf_at, cloth, before.days, after.days, day_at)
    }
  }
}

// No other places that follow the rules have more of the mounted plants.
proof fn none_keeps_more(balcony: Balcony, cloth: Cloth, places: [Size?], other: [Size?]) {
  require places.size == balcony.plants.size
  require keeps_mounted(balcony.plants, balcony.mounts, cloth, balcony.days, places)
  require follows_rules(balcony, cloth, other)
  claim placed_mounted(balcony.mounts, other) <= placed_mounted(balcony.mounts, places)
}

// Adding a day of 0 a year never places more plants under any one cloth. Nor does it in the
// recommended plan, unless that then places fewer mounted plants.
pub proof fn rare_day_places_no_more(before: Balcony, after: Balcony, day_at: Int, cloth_at: Size) {
  require has_extra_rare_day(before, after, day_at), cloth_at < before.cloths.size
  claim if plan(before) returns first {
    if plan(after) returns second {
      was = first.arrangements[first.recommended]
      now = second.arrangements[cloth_at]
      now.placed_count() <= first.arrangements[cloth_at].placed_count()
        and (now.placed_count() <= was.placed_count()
          or placed_mounted(after.mounts, now.places) < placed_mounted(before.mounts, was.places))
    }
  }

  if plan(after) returns second {
    cloth = before.cloths[cloth_at]
    places = second.arrangements[cloth_at].places
    rare_day_allows_nothing_new(before, after, day_at, cloth, places)
    prove before.mounts == after.mounts
    if plan(before) returns first {
      none_keeps_more(before, cloth, first.arrangements[cloth_at].places, places)
    }
  }
}
