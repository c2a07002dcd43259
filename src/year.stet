// How one plant would fare over all of the year's days, on one shelf and under the plan's cloth.
import ./balcony { Cloth, Day, Plant, days_in_year }
import ./outlook { Outlook, assess, solve_hour }

pub data YearOutlook {
  stays_cool: Bool,  // whether it's within its limit at every listed hour of every day
  peak_celsius: F64,
  peak_day: Size,  // the position of the first day that's this hot
  peak_at: Size,   // the position of that day's first listed hour that's this hot
  growth_mg: F64,  // dry weight gained in a mean day, which is negative if it starves
  water_ml: F64,   // lost through its leaves in a mean day
}

// The cloth that hangs on this day, if the plan is for `cloth`.
pub fn cloth_on(day: Day, cloth: Cloth) -> Cloth { day.own_cloth else cloth }

pub fn assess_day(plant: Plant, shelf_at: Size, cloth: Cloth, day: Day) -> Outlook {
  assess(plant, day.shelves[shelf_at], cloth_on(day, cloth), day.air)
}

// The solved leaf's temperature at one listed hour of a day. This doesn't share `cloth_on` or
// `assess_day` with the code, so that a slip in those can't change the rules too.
pub spec fn leaf_celsius(plant: Plant, shelf_at: Size, cloth: Cloth, day: Day, at: Size) -> F64 {
  solve_hour(plant, day.shelves[shelf_at], day.own_cloth else cloth, day.air, at).celsius
}

// Whether the leaf is within its limit at every listed hour of every day, however rare.
pub spec fn is_safe(plant: Plant, shelf_at: Size, cloth: Cloth, days: [Day]) -> Bool {
  every day in days {
    every at in 0..day.air.size {
      leaf_celsius(plant, shelf_at, cloth, day, at) <= plant.limit_celsius
    }
  }
}

// This is exactly 1 for a day that's the whole year, so that the mean is that day's own figure.
fn share_of_year(day: Day) -> F64 { F64(day.days_per_year) / F64(days_in_year) }

pub fn assess_year(plant: Plant, shelf_at: Size, cloth: Cloth, days: [Day]) -> YearOutlook {
  require days.size > 0

  claim result.stays_cool == is_safe(plant, shelf_at, cloth, days)

  // The peak is the temperature on the day and at the hour that are named, and none is hotter.
  claim result.peak_day < days.size and result.peak_at < days[result.peak_day].air.size
  claim identical(
    result.peak_celsius,
    leaf_celsius(plant, shelf_at, cloth, days[result.peak_day], result.peak_at),
  )

  claim every day in days {
    every at in 0..day.air.size {
      not (leaf_celsius(plant, shelf_at, cloth, day, at) > result.peak_celsius)
    }
  }

  outlooks = days.map(day => assess_day(plant, shelf_at, cloth, day))
  var peak_day = 0, growth_mg = 0.0, water_ml = 0.0
  for at, outlook in outlooks {
    if outlook.peak_celsius > outlooks[peak_day].peak_celsius { peak_day = at }
    growth_mg += share_of_year(days[at]) * outlook.growth_mg
    water_ml += share_of_year(days[at]) * outlook.water_ml
  }

  YearOutlook {
    stays_cool: outlooks.all(outlook => outlook.stays_cool),
    peak_celsius: outlooks[peak_day].peak_celsius,
    peak_day,
    peak_at: outlooks[peak_day].peak_at,
    growth_mg,
    water_ml,
  }
}

// Whether the plant may go here.
pub fn YearOutlook.is_suitable(self) -> Bool { @stays_cool and @growth_mg > 0.0 }
