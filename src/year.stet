// How one plant would fare over all of the year's days, on one shelf and under the plan's cloth.
import ./days { Day }
import ./entries { Cloth, Plant, days_in_year }
import ./outlook { Outlook, assess, solve_hour }

pub data YearOutlook {
  is_cool_enough: Bool,  // whether it's within its limit at every listed hour of every day
  peak_celsius: F64,
  peak_day: Size,  // the position of the first day that's this hot
  peak_at: Size,   // the position of that day's first listed hour that's this hot
  growth_mg: F64,  // dry weight gained in a mean day, which is negative if it starves
  water_ml: F64,   // lost through its leaves in a mean day
}

// The cloth that hangs on this day, if the plan is for `cloth`.
pub fn cloth_on(day: Day, cloth: Cloth) -> Cloth { day.own_cloth else cloth }

pub fn assess_day(plant: Plant, shelf_at: Size, cloth: Cloth, day: Day) -> Outlook {
  assess(plant, day.shelf_weather[shelf_at], cloth_on(day, cloth), day.air)
}

// The solved leaf's temperature at one listed hour of a day. This doesn't share `cloth_on` or
// `assess_day` with the code, so that a slip in those can't change the rules too.
pub spec fn leaf_celsius(plant: Plant, shelf_at: Size, cloth: Cloth, day: Day, at: Size) -> F64 {
  solve_hour(plant, day.shelf_weather[shelf_at], day.own_cloth else cloth, day.air, at).celsius
}

// Whether the leaf is within its limit at every listed hour of every day, however rare.
pub spec fn is_safe(plant: Plant, shelf_at: Size, cloth: Cloth, days: [Day]) -> Bool {
  every day in days {
    every at in 0..day.air.size {
      leaf_celsius(plant, shelf_at, cloth, day, at) <= plant.limit_celsius
    }
  }
}

// Each day's growth counts for its share of the 365, and a day of 0 a year doesn't count at all.
pub spec fn mean_growth(plant: Plant, shelf_at: Size, cloth: Cloth, days: [Day]) -> F64 {
  day = days.last() else return 0.0
  earlier = mean_growth(plant, shelf_at, cloth, days[..days.size - 1])
  if day.days_per_year == 0 or shelf_at >= day.shelf_weather.size { return earlier }
  growth_mg =
    assess(plant, day.shelf_weather[shelf_at], day.own_cloth else cloth, day.air).growth_mg
  earlier + F64(day.days_per_year) / 365.0 * growth_mg
}

// Whether `more` is `days` with a day of 0 a year put in at position `at`.
pub spec fn adds_rare_day(days: [Day], more: [Day], at: Int) -> Bool {
  0 <= at <= days.size
    and more.size == days.size + 1
    and more[at].days_per_year == 0
    and every i, day in days {
      identical(day, more[if i < at { i } else { i + 1 }])
    }
}

pub proof fn rare_day_adds_no_growth(
  plant: Plant,
  shelf_at: Size,
  cloth: Cloth,
  days: [Day],
  more: [Day],
  at: Int,
) {
  require adds_rare_day(days, more, at)
  claim identical(
    mean_growth(plant, shelf_at, cloth, more),
    mean_growth(plant, shelf_at, cloth, days),
  )

  if at < days.size {
    rare_day_adds_no_growth(plant, shelf_at, cloth, days[..days.size - 1], more[..days.size], at)
  }
}

// This is exactly 1 for a day that's the whole year, so that the mean is that day's own figure.
fn share_of_year(day: Day) -> F64 { F64(day.days_per_year) / F64(days_in_year) }

// A day that couldn't be solved to a number counts as the hottest, so that it can't go unseen.
fn find_hottest(outlooks: [Outlook]) -> Size {
  require outlooks.size > 0

  claim result < outlooks.size
  claim outlooks[result].peak_celsius.is_nan() or every at, outlook in outlooks {
    outlook.peak_celsius <= outlooks[result].peak_celsius
      and if at < result { outlook.peak_celsius < outlooks[result].peak_celsius }
  }

  var hottest = 0
  for at, outlook in outlooks {
    if outlook.peak_celsius.is_nan() { return at }
    if outlook.peak_celsius > outlooks[hottest].peak_celsius { hottest = at }
  }

  hottest
}

pub fn assess_year(plant: Plant, shelf_at: Size, cloth: Cloth, days: [Day]) -> YearOutlook {
  require days.size > 0

  claim result.is_cool_enough == is_safe(plant, shelf_at, cloth, days)

  // The peak is the temperature on the day and at the hour that are named, and none is hotter.
  claim result.peak_day < days.size and result.peak_at < days[result.peak_day].air.size
  claim identical(
    result.peak_celsius,
    leaf_celsius(plant, shelf_at, cloth, days[result.peak_day], result.peak_at),
  )

  claim every day in days {
    every at in 0..day.air.size {
      not (leaf_celsius(plant, shelf_at, cloth, day, at) > result.peak_celsius)
    }
  }

  // Of days that are equally hot, it's the first.
  claim every day in days[..result.peak_day] {
    every at in 0..day.air.size {
      not (leaf_celsius(plant, shelf_at, cloth, day, at) >= result.peak_celsius)
    }
  }

  claim identical(result.growth_mg, mean_growth(plant, shelf_at, cloth, days))

  outlooks = days.map(day => assess_day(plant, shelf_at, cloth, day))
  peak_day = find_hottest(outlooks)
  var growth_mg = 0.0, water_ml = 0.0
  for at, outlook in outlooks {
    if days[at].days_per_year == 0 { continue }
    growth_mg += share_of_year(days[at]) * outlook.growth_mg
    water_ml += share_of_year(days[at]) * outlook.water_ml
  }

  YearOutlook {
    is_cool_enough: outlooks.all(outlook => outlook.is_cool_enough),
    peak_celsius: outlooks[peak_day].peak_celsius,
    peak_day,
    peak_at: outlooks[peak_day].peak_at,
    growth_mg,
    water_ml,
  }
}

// Whether the plant may go here.
pub fn YearOutlook.is_suitable(self) -> Bool { @is_cool_enough and @growth_mg > 0.0 }
