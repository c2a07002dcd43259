// The kinds of day in a year, each with all of its weather filled in.
import ./entries {
  Air, Breeze, Celsius, Cloth, DayEntry, DayShelfEntry, DaysPerYear, Hour, Invalid, Light, Scale,
  ShelfEntry, Warming, check_names, days_in_year, find_cloth,
}
import ./names { Name, is_same_name }

const usual_name = "usual"

// The sun is up at these whole hours, and those between them, all year in Singapore.
pub const first_daytime_hour = 8
pub const last_daytime_hour = 18

// One shelf's light and breeze at each of one day's hours, with no cloth up.
pub data ShelfWeather { light: List<Light>, breeze: List<Breeze> }

pub data Day {
  name: Name,
  days_per_year: DaysPerYear,
  air: List<Air>,
  shelf_weather: List<ShelfWeather>,  // for each of the balcony's shelves, in their order
  own_cloth: Cloth? = none,
}
  where air.size > 0,
    shelf_weather.all(weather => weather.light.size == air.size and weather.breeze.size == air.size)

fn hours_of(air: [Air]) -> List<Hour> { air.map(reading => reading.hour) }

pub fn Day.hours(self) -> List<Hour> { hours_of(@air) }

// Returns the position of the day with this name.
pub fn find_day(days: [Day], name: Str) -> Size? {
  days.find_where(day => is_same_name(day.name, name))
}

pub fn check_air(air: [Air]) {
  if air.is_empty() { fail Invalid { message: "air: list at least one hour" } }
  for i in 1..air.size {
    if air[i].hour <= air[i - 1].hour {
      fail Invalid {
        message: "air: list each hour once and in order, but {air[i].hour} follows {air[i - 1].hour}",
      }
    }
  }
}

pub fn usual_weather(shelf: ShelfEntry) -> ShelfWeather {
  ShelfWeather { light: shelf.light, breeze: shelf.breeze }
}

pub fn check_weather(shelf_name: Str, weather: ShelfWeather, air: [Air]) {
  for (field, size) in [("light", weather.light.size), ("breeze", weather.breeze.size)] {
    if size != air.size {
      has = size.with_noun("value", "values")
      needs = air.size.with_noun("hour", "hours")
      fail Invalid { message: "shelf \"{shelf_name}\": {field} has {has}, but air lists {needs}" }
    }
  }
}

// Floats make 32.1 + 1.2 a hair more than 33.3, which could pass a limit or the end of a range.
// This gives the number that the collector would have entered.
fn as_entered(value: F64) -> F64 { (value * 1e9).round() / 1e9 }

// Whether the air is as it was entered, but for being warmer by this much.
spec fn is_warmed(air: Air, entered: Air, by: Warming) -> Bool {
  air.hour == entered.hour
    and air.humidity_percent == entered.humidity_percent
    and air.celsius.is_near(entered.celsius + by, 1e-9)
}

spec fn is_scaled(value: F64, entered: F64, percent: Scale) -> Bool {
  value.is_near(entered * percent / 100.0, 1e-9)
}

// Whether these are the day's own lists for the shelf, or else its usual ones, scaled as the day
// says.
spec fn is_weather_on(weather: ShelfWeather, day: DayEntry, shelf: ShelfEntry) -> Bool {
  given = day.shelves.first_where(entry => is_same_name(entry.name, shelf.name))
  light = given?.light else shelf.light
  breeze = given?.breeze else shelf.breeze
  weather.light.size == light.size
    and weather.breeze.size == breeze.size
    and (every at, value in light { is_scaled(weather.light[at], value, day.light_percent) })
    and every at, value in breeze { is_scaled(weather.breeze[at], value, day.breeze_percent) }
}

// Whether the day is the one that was entered, given the usual air and shelves.
pub spec fn is_filled_in(
  day: Day,
  entry: DayEntry,
  air: [Air],
  shelves: [ShelfEntry],
  cloths: [Cloth],
) -> Bool {
  entered_air: [Air] = if entry.air is some(own) { own } else { air }
  day.name == entry.name
    and day.days_per_year == entry.days_per_year
    and day.air.size == entered_air.size
    and (every at, entered in entered_air {
      is_warmed(day.air[at], entered, entry.warmer_by_celsius)
    })
    and day.shelf_weather.size == shelves.size
    and (every at, shelf in shelves { is_weather_on(day.shelf_weather[at], entry, shelf) })
    and if entry.cloth is some(name) {
      day.own_cloth is some(own)
        and is_same_name(own.name, name)
        and any cloth in cloths { identical(own, cloth) }
    } else {
      day.own_cloth is none
    }
}

fn warmed(air: Air, by: Warming) -> Air {
  claim if succeeds { is_warmed(result, air, by) }

  if by == 0.0 { return air }
  warmer = as_entered(air.celsius + by)
  celsius = Celsius.of(warmer) else fail Invalid {
    message: "warmer_by_celsius makes the air {warmer} °C, but it must be -10 to 60 °C",
  }

  Air { ..air, celsius }
}

fn scaled(value: F64, percent: Scale) -> F64 {
  if percent == 100.0 { value } else { as_entered(value * percent / 100.0) }
}

fn scaled_light(light: Light, percent: Scale) -> Light {
  claim if succeeds { is_scaled(result, light, percent) }

  value = scaled(light, percent)
  Light.of(value) else fail Invalid {
    message: "light_percent makes a light of {value}, but it must be 0 to 3000 µmol/m²/s",
  }
}

fn scaled_breeze(breeze: Breeze, percent: Scale) -> Breeze {
  claim if succeeds { is_scaled(result, breeze, percent) }

  value = scaled(breeze, percent)
  Breeze.of(value) else fail Invalid {
    message: "breeze_percent makes a breeze of {value}, but it must be 0 to 50 m/s",
  }
}

fn check_day_shelves(entries: [DayShelfEntry], shelves: [ShelfEntry]) {
  check_names("shelves", entries.map(entry => entry.name))
  for entry in entries {
    if not shelves.any(shelf => is_same_name(shelf.name, entry.name)) {
      fail Invalid { message: "there's no shelf named \"{entry.name}\"" }
    }

    if entry.light is none and entry.breeze is none {
      fail Invalid { message: "shelf \"{entry.name}\": give its light, its breeze or both" }
    }
  }
}

// The usual lists are for the usual hours, so they can't stand in on a day that has others.
fn weather_on(day: DayEntry, shelf: ShelfEntry, has_usual_hours: Bool) -> ShelfWeather {
  claim if succeeds { is_weather_on(result, day, shelf) }

  given = day.shelves.first_where(entry => is_same_name(entry.name, shelf.name))
  if not has_usual_hours and (given?.light is none or given?.breeze is none) {
    fail Invalid {
      message: "its hours aren't the usual ones, so shelf \"{shelf.name}\" needs light and breeze",
    }
  }

  ShelfWeather {
    light: (given?.light else shelf.light).map(light => scaled_light(light, day.light_percent)),
    breeze: (given?.breeze else shelf.breeze).map(
      breeze => scaled_breeze(breeze, day.breeze_percent)
    ),
  }
}

// The cloth that the day names, or none if the plan's cloth hangs on it.
fn own_cloth_of(day: DayEntry, cloths: [Cloth]) -> Cloth? {
  name = try day.cloth
  cloth_at = find_cloth(cloths, name) else fail Invalid {
    message: "cloth must be one of: {cloths.map(cloth => cloth.name).join(", ")}",
  }

  cloths[cloth_at]
}

fn fill_in(entry: DayEntry, usual_air: [Air], shelves: [ShelfEntry], cloths: [Cloth]) -> Day {
  claim if succeeds { is_filled_in(result, entry, usual_air, shelves, cloths) }

  check_day_shelves(entry.shelves, shelves)
  entered_air: [Air] = if entry.air is some(own) { own } else { usual_air }
  air = entered_air.map(reading => warmed(reading, entry.warmer_by_celsius))
  check_air(air)
  has_usual_hours = hours_of(air) == hours_of(usual_air)
  shelf_weather = shelves.map(shelf => weather_on(entry, shelf, has_usual_hours))
  for at, shelf in shelves { check_weather(shelf.name, shelf_weather[at], air) }
  own_cloth = own_cloth_of(entry, cloths)
  Day { name: entry.name, days_per_year: entry.days_per_year, air, shelf_weather, own_cloth }
}

// What the other days leave of the year for the usual one.
fn days_left(days: [DayEntry]) -> DaysPerYear {
  total = days.sum(day => day.days_per_year)
  DaysPerYear.of(days_in_year - total) else fail Invalid {
    message: "days: days_per_year adds up to {total}, but a year has {days_in_year}",
  }
}

// The usual day, and then the others.
pub fn year_of(
  air: [Air],
  shelves: [ShelfEntry],
  cloths: [Cloth],
  entries: [DayEntry],
) -> List<Day> {
  if entries.first_where(entry => is_same_name(entry.name, usual_name)) is some(taken) {
    fail Invalid { message: "day \"{taken.name}\": that name is kept for the file's own weather" }
  }

  check_names("days", entries.map(entry => entry.name))
  shelf_weather = shelves.map(shelf => usual_weather(shelf))
  usual = Day { name: usual_name, days_per_year: days_left(entries), air, shelf_weather }
  others = entries.map(entry => fill_in(entry, air, shelves, cloths) catch e {
    fail Invalid { message: "day \"{entry.name}\": {e.message}" }
  })

  [usual] + others
}
