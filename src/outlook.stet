// How one plant would fare over a day, on one shelf and under one cloth.
import ./days { ShelfWeather, first_daytime_hour, last_daytime_hour }
import ./entries { Air, Cloth, Hour, Light, Plant }
import ./heat { Blade, Exposure }
import ./leaf { Leaf, State }
import ./photosynthesis { Metabolism }

pub data Outlook {
  is_cool_enough: Bool,  // whether it's within its limit at every listed hour
  peak_celsius: F64,
  peak_at: Size,   // the position of the first listed hour that's this hot
  growth_mg: F64,  // dry weight gained in a day, which is negative if it starves
  water_ml: F64,   // lost through its leaves in a day
}

// A mole of CO2 makes 30 g of sugar, of which 70% ends up as new growth.
const growth_mg_per_micromole = 0.030 * 0.7
const water_ml_per_mole = 18.0

fn leaf_of(plant: Plant) -> Leaf {
  // Each trait is the plant's own. A typical one in its place could make the leaf seem cooler.
  claim (100.0 * result.blade.width_metres).is_near(plant.leaf_width_cm, 1e-9)
  claim result.blade.absorptance == plant.absorptance
  claim result.metabolism.pathway == plant.pathway
  claim result.metabolism.capacity == plant.capacity
  claim result.metabolism.enzyme_peak_celsius == plant.enzyme_peak_celsius
  claim result.metabolism.pore_slope == plant.pore_slope
  claim result.metabolism.max_pore_opening == plant.max_pore_opening

  Leaf {
    blade: Blade { width_metres: plant.leaf_width_cm / 100.0, absorptance: plant.absorptance },
    metabolism: Metabolism {
      pathway: plant.pathway,
      capacity: plant.capacity,
      enzyme_peak_celsius: plant.enzyme_peak_celsius,
      pore_slope: plant.pore_slope,
      max_pore_opening: plant.max_pore_opening,
    },
  }
}

// A cloth keeps out some of the breeze too, so it can warm a leaf as well as cool it.
pub fn exposure_at(weather: ShelfWeather, cloth: Cloth, air: [Air], at: Size) -> Exposure {
  claim result.air_celsius == air[at].celsius
  claim (100.0 * result.humidity).is_near(air[at].humidity_percent, 1e-9)

  // The cloth takes away its stated share of the light, and it never adds to the breeze.
  claim (weather.light[at] - result.light).is_near(
    weather.light[at] * cloth.shade_percent / 100.0,
    1e-9,
  )
  claim result.breeze <= weather.breeze[at] + 1e-9

  breeze_cut: F64 = cloth.breeze_cut_percent else (cloth.shade_percent / 2.0)
  Exposure {
    light: weather.light[at] * (1.0 - cloth.shade_percent / 100.0),
    breeze: weather.breeze[at] * (1.0 - breeze_cut / 100.0),
    air_celsius: air[at].celsius,
    humidity: air[at].humidity_percent / 100.0,
  }
}

// Outside the daytime hours, a light of 10 makes it day, whether it's from the sun or from a lamp.
// That's the light before the cloth, so that no cloth can make a cam plant open its pores.
fn is_day(hour: Hour, light: Light) -> Bool {
  first_daytime_hour <= hour <= last_daytime_hour or light >= 10.0
}

// The solved leaf at the listed hour `air[at]`.
pub fn solve_hour(
  plant: Plant,
  weather: ShelfWeather,
  cloth: Cloth,
  air: [Air],
  at: Size,
) -> State {
  // It's this plant's leaf in this hour's weather, and it has stopped warming.
  claim {
    surface = leaf_of(plant).blade.surface(exposure_at(weather, cloth, air, at), result.celsius)
    not (surface.surplus(result.exchange.pores) > 0.0)
  }

  // Whatever the cloth, a cam plant's pores stay shut by day, and no water leaves them to cool it.
  // The 10 is from NOTES.md, so that a change to `is_day` can't change the rule too.
  claim if plant.pathway is :cam and weather.light[at] >= 10.0 {
    result.exchange.pores == 0.0 and not (result.evaporation > 0.0)
  }

  // Nor does any shade open them while the sun is up, as it is at these hours all year in
  // Singapore.
  claim if plant.pathway is :cam and 8 <= air[at].hour <= 18 {
    result.exchange.pores == 0.0 and not (result.evaporation > 0.0)
  }

  leaf_of(plant)
    .solve(exposure_at(weather, cloth, air, at), is_day(air[at].hour, weather.light[at]))
}

// The time after the last listed hour and before the first is dark, with weather between theirs.
fn solve_night(plant: Plant, weather: ShelfWeather, cloth: Cloth, air: [Air]) -> State {
  first = exposure_at(weather, cloth, air, 0)
  last = exposure_at(weather, cloth, air, air.size - 1)
  night = Exposure {
    light: 0.0,
    breeze: (first.breeze + last.breeze) / 2.0,
    air_celsius: (first.air_celsius + last.air_celsius) / 2.0,
    humidity: (first.humidity + last.humidity) / 2.0,
  }

  leaf_of(plant).solve(night, false)
}

// A listed hour stands for itself, and for half of any gap between it and its listed neighbors.
fn hours_covered(air: [Air], at: Size) -> F64 {
  before = if at > 0 { air[at].hour - air[at - 1].hour } else { 1 }
  after = if at + 1 < air.size { air[at + 1].hour - air[at].hour } else { 1 }
  F64(before + after) / 2.0
}

fn night_hours(air: [Air]) -> F64 { F64(23 - (air[air.size - 1].hour - air[0].hour)) }

// A day's sums for a square metre of leaf: CO2 in µmol, and water in mol.
type Totals { captured: F64 = 0.0, fixed: F64 = 0.0, respired: F64 = 0.0, water: F64 = 0.0 }

fn Totals.add(edit self, state: State, hours: F64) {
  seconds = hours * 3600.0
  @captured += state.exchange.captured * seconds
  @fixed += state.exchange.fixed * seconds
  @respired += state.exchange.respired * seconds
  @water += state.evaporation * seconds
}

// A cam plant is held back by either the night's store or the day's light. In a c3 plant the two
// sums are the same.
fn Totals.carbon_gain(self) -> F64 { min(@captured, @fixed) - @respired }

fn day_totals(air: [Air], listed: [State], night: State) -> Totals {
  var totals = Totals {}
  for at, state in listed { totals.add(state, hours_covered(air, at)) }
  totals.add(night, night_hours(air))
  totals
}

pub fn assess(plant: Plant, weather: ShelfWeather, cloth: Cloth, air: [Air]) -> Outlook {
  require air.size > 0

  claim result.is_cool_enough == every at in 0..air.size {
    solve_hour(plant, weather, cloth, air, at).celsius <= plant.limit_celsius
  }

  // The peak is the temperature at the hour that's named, and no listed hour is hotter.
  claim result.peak_at < air.size
  claim identical(
    result.peak_celsius,
    solve_hour(plant, weather, cloth, air, result.peak_at).celsius,
  )
  claim every at in 0..air.size {
    not (solve_hour(plant, weather, cloth, air, at).celsius > result.peak_celsius)
  }

  states = List.filled_by(air.size, at => solve_hour(plant, weather, cloth, air, at))
  var peak_at = 0
  for at, state in states {
    if state.celsius > states[peak_at].celsius { peak_at = at }
  }

  totals = day_totals(air, states, solve_night(plant, weather, cloth, air))
  square_metres = plant.leaf_area_cm2 / 10_000.0
  Outlook {
    is_cool_enough: states.all(state => state.celsius <= plant.limit_celsius),
    peak_celsius: states[peak_at].celsius,
    peak_at,
    growth_mg: totals.carbon_gain() * square_metres * growth_mg_per_micromole,
    water_ml: totals.water * square_metres * water_ml_per_mole,
  }
}
