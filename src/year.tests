import ./balcony { Balcony }
import ./days { usual_weather }
import ./entries { DayEntry, no_cloth }
import ./samples { heavy_cloth, moth, random_file, random_year, shelf_with, tropical_day, vanda }

fn in_light(plant: Plant, light: F64, days: [DayEntry], cloth: Cloth = no_cloth) -> YearOutlook {
  balcony = Balcony.new(tropical_day, [shelf_with("Shelf", 1, light)], [], [heavy_cloth], days)
  assess_year(plant, 0, cloth, balcony.days)
}

const heatwave = DayEntry { name: "Heatwave", days_per_year: 0, warmer_by_celsius: 2.0 }

test "a day of 0 a year can rule a place out, but adds nothing to growth or water" {
  mild = in_light(moth, 500.0, [])
  hot = in_light(moth, 500.0, [heatwave])
  expect mild.is_suitable() and not hot.is_suitable() and (hot.peak_day, hot.peak_at) == (1, 2)
  expect hot.growth_mg == mild.growth_mg and hot.water_ml == mild.water_ml
}

test "the usual day has to be safe even if the others leave it no days" {
  found =
    in_light(moth, 1200.0, [DayEntry { name: "Dull", days_per_year: 365, light_percent: 20.0 }])
  expect not found.is_cool_enough and found.peak_day == 0 and found.growth_mg > 0.0
}

test "a day's own cloth hangs in place of the plan's, and not over it" {
  shaded = DayEntry { ..heatwave, cloth: "heavy" }
  expect in_light(moth, 500.0, [shaded]).is_suitable()

  bare = DayEntry { name: "Wash day", days_per_year: 1, cloth: "none" }
  expect in_light(moth, 1200.0, [bare], heavy_cloth).peak_celsius
    == in_light(moth, 1200.0, []).peak_celsius
  expect in_light(moth, 1200.0, [DayEntry { ..bare, cloth: "heavy" }], heavy_cloth).peak_day == 0
}

test "a plant may lose weight on dull days, so long as it gains over the year" {
  dark = DayEntry { name: "Dark", days_per_year: 100, light_percent: 0.0 }
  expect in_light(vanda, 1000.0, [dark]).is_suitable()
  expect not in_light(vanda, 1000.0, [DayEntry { ..dark, days_per_year: 360 }]).is_suitable()
}

test "of days that are equally hot, the usual one is named, and then the first" {
  expect in_light(moth, 500.0, [DayEntry { name: "Twin", days_per_year: 300 }]).peak_day == 0
  expect in_light(moth, 500.0, [heatwave, DayEntry { ..heatwave, name: "Twin" }]).peak_day == 1
}

test "a year of usual days has exactly that day's figures" (seed: u64) {
  file = random_file(seed)
  (plant, shelf) = (file.plants[0], file.shelves[0])
  year = assess_year(plant, 0, heavy_cloth, Balcony.new(tropical_day, [shelf], [], []).days)
  day = assess(plant, usual_weather(shelf), heavy_cloth, tropical_day)
  expect (year.is_cool_enough, year.peak_celsius, year.peak_at, year.growth_mg, year.water_ml)
    == (day.is_cool_enough, day.peak_celsius, day.peak_at, day.growth_mg, day.water_ml)
}

test "a year is as if its 365 days were lived one by one" (seed: u64) {
  balcony = random_year(seed)
  plant = balcony.plants[0]
  shelf_at = balcony.shelves.size - 1
  var calendar = List<Outlook>()
  for day in balcony.days {
    hung = day.own_cloth else heavy_cloth
    calendar.grow_by(day.days_per_year, assess(plant, day.shelf_weather[shelf_at], hung, day.air))
  }

  year = assess_year(plant, shelf_at, heavy_cloth, balcony.days)
  expect calendar.size == 365
  expect year.growth_mg.is_near(calendar.sum(day => day.growth_mg) / 365.0, 1e-9)
  expect year.water_ml.is_near(calendar.sum(day => day.water_ml) / 365.0, 1e-9)
}
