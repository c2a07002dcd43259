// Puts a plan into words and tables.
import printf
import unicode
import ./balcony { Balcony }
import ./days { Day, ShelfWeather, first_daytime_hour, last_daytime_hour }
import ./entries { Air, Cloth, Hour, Plant }
import ./mounting { count_occupants }
import ./outlook { Outlook, exposure_at, solve_hour }
import ./planner { Arrangement, Plan, Prospects, follows_rules, is_survey_of }
import ./seating { full_score }
import ./unplaced { ClothAdvice, Reason, find_reason }
import ./year { YearOutlook, assess_day, cloth_on }

fn clock(hour: Hour) -> Text { "{hour.zero_pad(2)}:00" }

// Rounds up to a tenth of a degree, so that a leaf never looks cooler than it is.
fn rounded_up(celsius: F64) -> F64 {
  claim if -1000.0 <= celsius <= 1000.0 { celsius <= result <= celsius + 0.1001 }

  // It's a whole number of tenths, so that writing it with one decimal can't round it down again.
  claim if -1000.0 <= celsius <= 1000.0 {
    nearest = (celsius * 10.0).round()
    result == nearest / 10.0 or result == (nearest + 1.0) / 10.0
  }

  tenths = (celsius * 10.0).round()

  // Adding 0 turns -0 into 0.
  (tenths + if tenths / 10.0 < celsius { 1.0 } else { 0.0 }) / 10.0
}

// A leaf that's within a limit such as 35.25 isn't rounded up past it.
fn leaf_temperature(celsius: F64, plant: Plant) -> Text {
  // Only two things are ever shown: the tenth of a degree above, or a limit that's nearer.
  claim result == "{rounded_up(celsius).to_fixed(1)} °C"
    or (result == "{plant.limit_celsius.without_exponent()} °C"
      and celsius <= plant.limit_celsius < rounded_up(celsius))

  // A leaf that's within its limit never looks as if it had passed it.
  claim if celsius <= plant.limit_celsius < rounded_up(celsius) {
    result == "{plant.limit_celsius.without_exponent()} °C"
  }

  shown = rounded_up(celsius)
  if celsius <= plant.limit_celsius < shown { limit(plant) } else { "{shown.to_fixed(1)} °C" }
}

fn limit(plant: Plant) -> Text { "{plant.limit_celsius.without_exponent()} °C" }

// A day is only named if there are others that it could have been.
fn day_suffix(balcony: Balcony, day: Day) -> Text {
  if balcony.has_other_days() { " ({day.name})" } else { "" }
}

fn peak(balcony: Balcony, plant: Plant, outlook: YearOutlook) -> Text {
  day = balcony.days[outlook.peak_day]
  time = "{clock(day.air[outlook.peak_at].hour)}{day_suffix(balcony, day)}"
  "{leaf_temperature(outlook.peak_celsius, plant)} at {time}"
}

fn percent(share: F64) -> Text { "{(100.0 * share).to_fixed(0)}%" }

fn heading(balcony: Balcony, plan: Plan, cloth_at: Size) -> Text {
  label = if cloth_at == plan.recommended {
    "Recommended shade cloth"
  } else {
    "Your choice of shade cloth"
  }

  cloth = printf.replace_control_chars(balcony.cloths[cloth_at].name)
  placed = plan.arrangements[cloth_at].placed_count()
  "{label}: {cloth}\nPlaced {placed} of {balcony.plants.size.with_noun("plant", "plants")}.\n"
}

const shortest_warned_gap = 4  // hours

// The first and last hour of each long run of daytime hours that aren't listed. These are the hours
// that `is_day` counts as day whatever the light, since the sun may then be heating a leaf.
fn long_gaps(listed: [Hour]) -> List<(Hour, Hour)> {
  var gaps = List<(Hour, Hour)>(), first = first_daytime_hour
  for hour in first_daytime_hour..=last_daytime_hour {
    if listed.has(hour) {
      first = hour + 1
    } else if hour == last_daytime_hour or listed.has(hour + 1) {
      if hour - first + 1 >= shortest_warned_gap { gaps.push((first, hour)) }
    }
  }

  gaps
}

// A day that has the usual hours has the usual gaps, so they aren't repeated for it.
fn gap_warnings(balcony: Balcony) -> Text {
  var text = ""
  for at, day in balcony.days {
    if at > 0 and day.hours() == balcony.days[0].hours() { continue }
    suffix = printf.replace_control_chars(day_suffix(balcony, day))
    for (first, last) in long_gaps(day.hours()) {
      text.add("Warning: no hour is checked from {clock(first)} to {clock(last)}{suffix}.\n")
    }
  }

  text
}

fn placed_table(balcony: Balcony, arrangement: Arrangement, best_growth_mg: [F64]) -> Text {
  var rows: List<List<Text>> = [
    ["Shelf", "Plant", "Peak leaf", "Limit", "Growth", "Of its best", "Water"],
  ]
  for shelf_at, shelf in balcony.shelves {
    taken = count_occupants(balcony.mounts, arrangement.places, shelf_at)
    for plant_at, plant in balcony.plants {
      if arrangement.places[plant_at] != shelf_at { continue }
      outlook = arrangement.prospects[plant_at][shelf_at]
      var row: List<Text> = [
        "{shelf.name} ({taken}/{shelf.room})",
        plant.name,
        peak(balcony, plant, outlook),
        limit(plant),
        "{outlook.growth_mg.to_fixed(1)} mg/day",
        percent(outlook.growth_mg / best_growth_mg[plant_at]),
        "{outlook.water_ml.to_fixed(1)} ml/day",
      ]
      if balcony.mounts[plant_at] is not none { row.push("stays") }
      rows.push(row)
    }
  }

  unicode.format_table(rows, [:left, :left, :right, :right, :right, :right, :right])
}

// The end of a reason, which is empty if there's no advice.
fn advice_suffix(balcony: Balcony, plant: Plant, advice: ClothAdvice?) -> Text {
  given = advice else return ""
  match given {
    :suitable(cloths) =>
      "; cloths that suit it: {cloths.map(at => balcony.cloths[at].name).join(", ")}"
    :coolest(cloth_at, celsius) => {
      "; coolest under {balcony.cloths[cloth_at].name}: {leaf_temperature(celsius, plant)}"
    }
  }
}

fn reason_text(balcony: Balcony, plant_at: Size, prospects: Prospects, reason: Reason) -> Text {
  plant = balcony.plants[plant_at]
  mount = balcony.mounts[plant_at]
  match reason {
    :no_room => "no shelf has any room"
    :crowded_out(suitable) => {
      names = suitable.map(at => balcony.shelves[at].name).join(", ")
      "the shelves that suit it are full: {names}"
    }
    :starves(advice) => {
      place = if mount is some(at) {
        "{balcony.shelves[at].name}, and it can't be moved"
      } else {
        "any shelf that's cool enough"
      }

      "it wouldn't grow on {place}{advice_suffix(balcony, plant, advice)}"
    }
    :too_hot(coolest, advice) => {
      there = "{peak(balcony, plant, prospects[coolest])} on {balcony.shelves[coolest].name}"
      heat = if mount is none { "at best {there}" } else { "{there}, and it can't be moved" }
      "too hot for its limit of {limit(plant)}: {heat}{advice_suffix(balcony, plant, advice)}"
    }
  }
}

fn unplaced_table(balcony: Balcony, plan: Plan, cloth_at: Size) -> Text {
  arrangement = plan.arrangements[cloth_at]
  var rows: List<List<Text>> = [["Unplaced", "Why"]]
  for at, plant in balcony.plants {
    if arrangement.places[at] is not none { continue }
    reason = find_reason(balcony, plan, cloth_at, at)
    rows.push([plant.name, reason_text(balcony, at, arrangement.prospects[at], reason)])
  }

  unicode.format_table(rows, [])
}

fn cloth_table(balcony: Balcony, plan: Plan) -> Text {
  var rows: List<List<Text>> = [["Cloth", "Placed", "Of their best"]]
  for at, arrangement in plan.arrangements {
    placed = arrangement.placed_count()
    rows.push([
      balcony.cloths[at].name,
      "{placed}",
      if placed > 0 {
        percent(F64(arrangement.total_score) / F64(placed * full_score))
      } else {
        "-"
      },
    ])
    if at == plan.recommended { rows[at + 1].push("recommended") }
  }

  unicode.format_table(rows, [:left, :right, :right])
}

// How each placed plant fares on this day, in the order that the plants are listed.
fn placed_on(day: Day, plants: [Plant], cloth: Cloth, places: [Size?]) -> List<(Plant, Outlook)> {
  var placed = List<(Plant, Outlook)>()
  for at, plant in plants {
    shelf_at = places[at] else continue
    placed.push((plant, assess_day(plant, shelf_at, cloth, day)))
  }

  placed
}

fn day_table(balcony: Balcony, cloth: Cloth, places: [Size?]) -> Text {
  var rows: List<List<Text>> = [
    ["Day", "Days a year", "Cloth", "Nearest its limit", "Peak leaf", "Limit", "Water for all"],
  ]
  for day in balcony.days {
    placed = placed_on(day, balcony.plants, cloth, places)
    (nearest, found) = placed.min_by(
      ((plant, outlook)) => plant.limit_celsius - outlook.peak_celsius
    ) else panic("there's only a table of days if a plant is placed")
    rows.push([
      day.name,
      "{day.days_per_year}",
      cloth_on(day, cloth).name,
      nearest.name,
      "{leaf_temperature(found.peak_celsius, nearest)} at {clock(day.air[found.peak_at].hour)}",
      limit(nearest),
      "{placed.sum(((_, outlook)) => outlook.water_ml).to_fixed(1)} ml/day",
    ])
  }

  unicode.format_table(rows, [:left, :right, :left, :left, :right, :right, :right])
}

// Describes the arrangement under the cloth at `cloth_at`, and compares it with the other cloths.
pub fn describe(balcony: Balcony, plan: Plan, cloth_at: Size) -> Text {
  proved require cloth_at < balcony.cloths.size == plan.arrangements.size
  proved require follows_rules(
    balcony,
    balcony.cloths[cloth_at],
    plan.arrangements[cloth_at].places,
  )

  proved require is_survey_of(
    balcony,
    balcony.cloths[cloth_at],
    plan.arrangements[cloth_at].prospects,
  )

  arrangement = plan.arrangements[cloth_at]
  placed = arrangement.placed_count()
  var sections: List<Text> = [heading(balcony, plan, cloth_at) + gap_warnings(balcony)]
  if placed > 0 {
    sections.push(placed_table(balcony, arrangement, plan.best_growth_mg))
  }

  if placed < balcony.plants.size { sections.push(unplaced_table(balcony, plan, cloth_at)) }
  sections.push(cloth_table(balcony, plan))
  if placed > 0 and balcony.has_other_days() {
    sections.push(day_table(balcony, balcony.cloths[cloth_at], arrangement.places))
  }

  sections.join("\n")
}

fn hourly_table(plant: Plant, weather: ShelfWeather, cloth: Cloth, air: [Air]) -> Text {
  var rows: List<List<Text>> = [["Hour", "Light", "Breeze", "Air", "Leaf", "Pores", "CO2 in"]]
  rows.push(["", "µmol/m²/s", "m/s", "", "", "mol/m²/s", "µmol/m²/s"])
  for at, reading in air {
    exposure = exposure_at(weather, cloth, air, at)
    state = solve_hour(plant, weather, cloth, air, at)
    rows.push([
      clock(reading.hour),
      exposure.light.to_fixed(0),
      exposure.breeze.to_fixed(2),
      "{reading.celsius.round_to(1).to_fixed(1)} °C",
      leaf_temperature(state.celsius, plant),
      state.exchange.pores.to_fixed(3),
      (state.exchange.captured - state.exchange.respired).round_to(2).to_fixed(2),
    ])
  }

  unicode.format_table(rows, [:left, :right, :right, :right, :right, :right, :right])
}

// A table for each plant that's placed under the cloth at `cloth_at`, with a blank line before it.
// It shows the day at `day_at`, or without one, the day of that plant's peak.
pub fn describe_hours(balcony: Balcony, plan: Plan, cloth_at: Size, day_at: Size? = none) -> Text {
  proved require cloth_at < balcony.cloths.size == plan.arrangements.size
  proved require follows_rules(
    balcony,
    balcony.cloths[cloth_at],
    plan.arrangements[cloth_at].places,
  )

  // No table shows a leaf that's over its limit, or one under another cloth than hangs that day.
  claim before hourly_table(plant, weather, cloth, air) {
    (any day in balcony.days {
      identical(cloth, day.own_cloth else balcony.cloths[cloth_at]) and identical(air, day.air)
    })
      and every at in 0..air.size {
        solve_hour(plant, weather, cloth, air, at).celsius <= plant.limit_celsius
      }
  }

  arrangement = plan.arrangements[cloth_at]
  var text = ""
  for plant_at, plant in balcony.plants {
    shelf_at = arrangement.places[plant_at] else continue
    day = balcony.days[day_at else arrangement.prospects[plant_at][shelf_at].peak_day]
    shelf = balcony.shelves[shelf_at]
    weather = day.shelf_weather[shelf_at]
    title = printf.replace_control_chars("{plant.name} on {shelf.name}{day_suffix(balcony, day)}")
    hours = hourly_table(plant, weather, cloth_on(day, balcony.cloths[cloth_at]), day.air)
    text.add("\n{title}\n{hours}")
  }

  text
}
