import random
import ./entries { Breeze, no_cloth }
import ./textbook
import ./samples { heavy_cloth, jewel, moth, random_plant, tropical_day, vanda, weather_with }

fn in_light(plant: Plant, light: F64, cloth: Cloth = no_cloth) -> Outlook {
  assess(plant, weather_with(light), cloth, tropical_day)
}

fn Outlook.is_suitable(self) -> Bool { @is_cool_enough and @growth_mg > 0.0 }

// By hand, the leaf takes in 314 W and sheds 45.7 W for each degree above the air's 32 °C.
test "full sun scorches a moth orchid, and a cloth saves it" {
  bare = in_light(moth, 1200.0)
  expect not bare.is_suitable() and bare.peak_celsius.is_near(38.87, 0.1) and bare.peak_at == 2
  expect in_light(moth, 1200.0, heavy_cloth).is_suitable()
}

test "a plant may reach its limit, but not pass it" {
  peak = in_light(moth, 500.0).peak_celsius
  expect in_light(Plant { ..moth, limit_celsius: peak }, 500.0).is_cool_enough
  expect not in_light(Plant { ..moth, limit_celsius: peak - 1e-9 }, 500.0).is_cool_enough
}

test "a lull can make the hottest hour one that isn't the brightest" {
  shelf = ShelfWeather { ..weather_with(1500.0), breeze: [2.0, 0.0, 5.0, 2.0] }
  expect assess(moth, shelf, no_cloth, tropical_day).peak_at == 1
}

test "of hours that are equally hot, the first is named" {
  air = [tropical_day[2], Air { ..tropical_day[2], hour: 14 }]
  shelf = ShelfWeather { light: [500.0, 500.0], breeze: [1.0, 1.0] }
  expect assess(moth, shelf, no_cloth, air).peak_at == 0
}

test "a cloth cuts the breeze by half as much as the light, unless it says otherwise" {
  shelf = weather_with(1000.0, breeze: 2.0)
  usual = exposure_at(shelf, Cloth { name: "a", shade_percent: 50.0 }, tropical_day, 2)
  expect usual == Exposure { light: 500.0, breeze: 1.5, air_celsius: 32.0, humidity: 0.6 }

  screen = Cloth { name: "b", shade_percent: 50.0, breeze_cut_percent: 100.0 }
  expect exposure_at(shelf, screen, tropical_day, 2).breeze == 0.0
}

test "a cam plant's pores stay shut by day under any cloth" {
  blackout = Cloth { name: "blackout", shade_percent: each(0.0, 99.0, 100.0) }
  state = solve_hour(moth, weather_with(100.0), blackout, tropical_day, each(0..4))
  expect state.exchange.pores == 0.0
}

test "at dawn it's day from a light of 10 before the cloth, and night just below that" {
  cloth = each(no_cloth, heavy_cloth)
  dawn = [tropical_day[0]]
  shelf = ShelfWeather { light: [10.0], breeze: [1.0] }
  expect solve_hour(moth, shelf, cloth, dawn, 0).exchange.pores == 0.0
  expect solve_hour(moth, ShelfWeather { ..shelf, light: [9.999] }, cloth, dawn, 0).exchange.pores
    > 0.05
}

test "on a dark shelf it's day from 08:00 to 18:00, and night at other hours" {
  hour = each(0..24)
  dark = ShelfWeather { light: [0.0], breeze: [1.0] }
  state = solve_hour(moth, dark, no_cloth, [Air { ..tropical_day[0], hour }], 0)
  expect (state.exchange.pores > 0.0) == (hour < 8 or hour > 18)
}

test "a cam plant isn't kept within its limit by opening its pores in the afternoon's shade" {
  east = ShelfWeather { ..weather_with(0.0), light: [200.0, 300.0, 9.0, 0.0] }
  outlook = assess(Plant { ..moth, limit_celsius: 31.8 }, east, no_cloth, tropical_day)
  expect outlook.peak_celsius >= 32.0 and not outlook.is_cool_enough
}

test "tight or reluctant pores can put a plant past its limit" {
  open = Plant { ..jewel, limit_celsius: 36.5, capacity: 40.0 }
  expect in_light(open, 1200.0).is_cool_enough
  expect not in_light(Plant { ..open, max_pore_opening: 0.02 }, 1200.0).is_cool_enough
  expect not in_light(Plant { ..open, pore_slope: 0.0 }, 1200.0).is_cool_enough
}

// A leak through its shut pores used to cool this leaf from 42.9 °C to 42.7 °C, and so let it in.
test "a cam plant isn't kept within its limit by pores that are shut" {
  still = weather_with(1000.0, breeze: 0.0)
  hardy = Plant { ..moth, limit_celsius: 42.8 }
  expect not assess(hardy, still, no_cloth, tropical_day).is_cool_enough
}

// It could also settle at 40.5 °C, with its pores open.
test "a plant isn't let in by overlooking a narrow hot state" {
  broad = Plant {
    ..jewel,
    limit_celsius: 42.0,
    leaf_width_cm: 11.0,
    capacity: 47.0,
    absorptance: 0.6,
    enzyme_peak_celsius: 38.0,
    pore_slope: 9.0,
  }

  noon = [Air { hour: 13, celsius: 28.0, humidity_percent: 41.0 }]
  shelf = ShelfWeather { light: [1665.0], breeze: [0.1] }
  expect textbook.leaf_at(broad, textbook.weather_at(shelf, no_cloth, noon, 0), 45.45).warming > 0.0

  outlook = assess(broad, shelf, no_cloth, noon)
  expect outlook.peak_celsius.is_near(45.46, 0.01) and not outlook.is_cool_enough
}

test "gloom that feeds a jewel orchid starves a vanda" {
  expect in_light(jewel, 40.0).is_suitable()
  expect in_light(vanda, 40.0).is_cool_enough and not in_light(vanda, 40.0).is_suitable()
  expect in_light(each(jewel, moth, vanda), 0.0).growth_mg < 0.0
}

test "a cam plant needs a night" {
  lit_all_day = [Air { ..tropical_day[0], hour: 0 }, Air { ..tropical_day[0], hour: 23 }]
  shelf = ShelfWeather { light: [300.0, 300.0], breeze: [1.0, 1.0] }
  expect assess(moth, shelf, no_cloth, lit_all_day).growth_mg <= 0.0
}

test "growth and water match sums done by hand" {
  noon = [tropical_day[2]]
  shelf = ShelfWeather { light: [300.0], breeze: [1.0] }
  day = solve_hour(jewel, shelf, no_cloth, noon, 0)
  night = solve_hour(jewel, ShelfWeather { ..shelf, light: [0.0] }, no_cloth, noon, 0)
  moles = (day.exchange.fixed - day.exchange.respired - 23.0 * night.exchange.respired) * 3600e-6
  water_moles = (day.evaporation + 23.0 * night.evaporation) * 3600.0

  outlook = assess(jewel, shelf, no_cloth, noon)
  expect outlook.growth_mg.is_near(moles * 0.015 * 21_000.0, 1e-9)
  expect outlook.water_ml.is_near(water_moles * 0.015 * 18.0, 1e-9)
}

test "gaps are shared between the hours on either side" {
  expect List.filled_by(4, at => hours_covered(tropical_day, at)) == [2.0, 3.0, 4.0, 3.0]
  expect night_hours(tropical_day) == 12.0
}

test "whichever hours are listed, they and the night make up one day" (
  first: Hour,
  more: List<Hour>,
) {
  air = Set.of(more + [first]).keys().sorted().map(hour => Air { ..tropical_day[0], hour })
  expect List.filled_by(air.size, at => hours_covered(air, at)).sum() + night_hours(air) == 24.0
}

// Checks that the textbook's leaf, at the solved temperature, does just what the solved one does
// and is in balance, and that it would cool down from anywhere hotter.
fn check_against_textbook(plant: Plant, weather: textbook.Weather, solved: State) {
  plain = textbook.leaf_at(plant, weather, solved.celsius)
  expect solved.exchange.pores.is_near(plain.pores, 1e-7)
  expect solved.exchange.captured.is_near(plain.captured, 1e-4)
  expect solved.exchange.fixed.is_near(plain.fixed, 1e-4)
  expect solved.exchange.respired.is_near(plain.respired, 1e-9)
  expect solved.evaporation.is_near(plain.evaporation, 1e-7)
  expect solved.surplus.is_near(plain.warming, 1e-4) and -0.05 <= solved.surplus <= 0.0
  for hotter_by in [1e-4, 0.3, 1.0, 3.0, 10.0] {
    expect textbook.leaf_at(plant, weather, solved.celsius + hotter_by).warming < 0.0
  }
}

test "any plant that a file may hold is solved as the textbook has it" (
  plant: Plant,
  cloth: Cloth,
  air: Air,
  light: Light,
  breeze: Breeze,
) {
  shelf = ShelfWeather { light: [light], breeze: [breeze] }
  weather = textbook.weather_at(shelf, cloth, [air], 0)
  check_against_textbook(plant, weather, solve_hour(plant, shelf, cloth, [air], 0))
}

test "an orchid's whole day is as the textbook has it" (seed: u64) {
  var rng = random.new(seed)
  plant = random_plant(edit rng, "Plant")
  cloth = Cloth { name: "Cloth", shade_percent: 90.0 * rng.float() }
  shelf = ShelfWeather {
    ..weather_with(2200.0 * rng.float().powi(3)),
    breeze: List.filled_by(4, _ => if rng.chance(0.3) { 0.0 } else { 2.0 * rng.float() }),
  }

  var day = List<State>()
  for at, _ in tropical_day {
    day.push(solve_hour(plant, shelf, cloth, tropical_day, at))
    check_against_textbook(plant, textbook.weather_at(shelf, cloth, tropical_day, at), day[at])
  }

  night = solve_night(plant, shelf, cloth, tropical_day)
  check_against_textbook(plant, textbook.night_weather(shelf, cloth, tropical_day), night)

  // The hours 7, 10, 13 and 18 stand for 2, 3, 4 and 3 hours, which leaves 12 for the night.
  spans = [(day[0], 2.0), (day[1], 3.0), (day[2], 4.0), (day[3], 3.0), (night, 12.0)]
  captured = spans.sum(((state, hours)) => hours * state.exchange.captured)
  fixed = spans.sum(((state, hours)) => hours * state.exchange.fixed)
  respired = spans.sum(((state, hours)) => hours * state.exchange.respired)
  water = spans.sum(((state, hours)) => hours * state.evaporation)

  outlook = assess(plant, shelf, cloth, tropical_day)
  scale = 3600.0 * plant.leaf_area_cm2 / 1e4
  expect outlook.growth_mg.is_near((min(captured, fixed) - respired) * scale * 0.021, 1e-6)
  expect outlook.water_ml.is_near(water * scale * 18.0, 1e-6)
}
