// Decides why a plant is unplaced, and what another cloth could do for it. The wording is in
// report.stet. Shelves and cloths are given by their positions.
import ./balcony { Balcony }
import ./planner { Plan, is_survey_of, may_go_on }
import ./year { is_safe, mean_growth }

// A reason is about one cloth, and the shelves that are open to the plant. So a mounted plant's is
// about its own shelf, where it always has room.
pub type Reason =
  | no_room
  | crowded_out(suitable_shelves: List<Size>)
  | starves(advice: ClothAdvice?)
  | too_hot(coolest_shelf: Size, advice: ClothAdvice?)

pub type ClothAdvice = suitable(cloths: List<Size>) | coolest(cloth: Size, peak_celsius: F64)

// The cloths under which the plant is safe and grows on some shelf that's open to it.
fn suitable_cloths(balcony: Balcony, plan: Plan, plant_at: Size) -> List<Size> {
  require plant_at < balcony.plants.size, plan.arrangements.size == balcony.cloths.size

  claim every at in result { at < balcony.cloths.size }
  claim every at, cloth in balcony.cloths {
    if is_survey_of(balcony, cloth, plan.arrangements[at].prospects) {
      result.has(at) == any shelf_at in 0..balcony.shelves.size {
        may_go_on(balcony, plant_at, shelf_at)
          and is_safe(balcony.plants[plant_at], shelf_at, cloth, balcony.days)
          and mean_growth(balcony.plants[plant_at], shelf_at, cloth, balcony.days) > 0.0
      }
    }
  }

  open = balcony.shelves_open_to(plant_at)
  List<Size>.filled_by(balcony.cloths.size, at => at).filter(at => {
    open.any(shelf_at => plan.arrangements[at].prospects[plant_at][shelf_at].is_suitable())
  })
}

fn advise_suitable(balcony: Balcony, plan: Plan, plant_at: Size) -> ClothAdvice? {
  cloths = suitable_cloths(balcony, plan, plant_at)
  if cloths.is_empty() { none } else { :suitable(cloths) }
}

// The first cloth that gives a mounted plant its lowest peak, if that's lower than under the one at
// `cloth_at`. A pot gets no such advice, since it can be carried indoors.
fn advise_coolest(balcony: Balcony, plan: Plan, cloth_at: Size, plant_at: Size) -> ClothAdvice? {
  mount = try balcony.mounts[plant_at]
  peaks = plan.arrangements.map(arrangement => arrangement.prospects[plant_at][mount].peak_celsius)
  var coolest = cloth_at
  for at, peak in peaks {
    if peak < peaks[coolest] { coolest = at }
  }

  if coolest == cloth_at { none } else { :coolest(coolest, peaks[coolest]) }
}

// Takes a plant that's unplaced under the cloth at `cloth_at`.
pub fn find_reason(balcony: Balcony, plan: Plan, cloth_at: Size, plant_at: Size) -> Reason {
  // Each reason is true of the shelves that the plant may go on, and no other shelf is ever named.
  spec outlooks = plan.arrangements[cloth_at].prospects[plant_at]
  claim (result is :no_room)
    == every at in 0..balcony.shelves.size { not may_go_on(balcony, plant_at, at) }

  claim if result is :crowded_out(suitable) {
    not suitable.is_empty() and every at in suitable {
      may_go_on(balcony, plant_at, at) and outlooks[at].is_suitable()
    }
  } else {
    every at in 0..balcony.shelves.size {
      not (may_go_on(balcony, plant_at, at) and outlooks[at].is_suitable())
    }
  }

  claim if result is :starves(_) {
    any at in 0..balcony.shelves.size {
      may_go_on(balcony, plant_at, at) and outlooks[at].is_cool_enough
    }
  }

  claim if result is :too_hot(coolest, _) {
    may_go_on(balcony, plant_at, coolest)
      and not outlooks[coolest].is_cool_enough
      and every at in 0..balcony.shelves.size {
        not (may_go_on(balcony, plant_at, at)
          and outlooks[at].peak_celsius < outlooks[coolest].peak_celsius)
      }
  }

  prospects = plan.arrangements[cloth_at].prospects[plant_at]
  open = balcony.shelves_open_to(plant_at)
  coolest = open.min_by(at => prospects[at].peak_celsius) else return :no_room
  suitable = open.filter(at => prospects[at].is_suitable())
  if not suitable.is_empty() { return :crowded_out(suitable) }

  advice = advise_suitable(balcony, plan, plant_at)
  if prospects[coolest].is_cool_enough { return :starves(advice) }
  :too_hot(coolest, advice else advise_coolest(balcony, plan, cloth_at, plant_at))
}
