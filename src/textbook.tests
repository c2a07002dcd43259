// A slow, plain model of one leaf, which goes straight from what the collector enters to what the
// leaf does. It checks heat, photosynthesis, leaf and outlook, so it must share no function and no
// constant with them. Where they solve a quadratic or use false position, it just bisects.
import ./days { ShelfWeather }
import ./entries { Air, Cloth, Plant }

pub data Weather { light: F64, breeze: F64, celsius: F64, humidity_percent: F64, is_day: Bool }

pub fn weather_at(shelf: ShelfWeather, cloth: Cloth, air: [Air], at: Size) -> Weather {
  cut_percent: F64 = cloth.breeze_cut_percent else (0.5 * cloth.shade_percent)
  Weather {
    light: shelf.light[at] * (100.0 - cloth.shade_percent) / 100.0,
    breeze: shelf.breeze[at] * (100.0 - cut_percent) / 100.0,
    celsius: air[at].celsius,
    humidity_percent: air[at].humidity_percent,
    is_day: shelf.light[at] >= 10.0 or air[at].hour is 8..=18,
  }
}

pub fn night_weather(shelf: ShelfWeather, cloth: Cloth, air: [Air]) -> Weather {
  ends = [weather_at(shelf, cloth, air, 0), weather_at(shelf, cloth, air, air.size - 1)]
  Weather {
    light: 0.0,
    breeze: ends.sum(weather => weather.breeze) / 2.0,
    celsius: ends.sum(weather => weather.celsius) / 2.0,
    humidity_percent: ends.sum(weather => weather.humidity_percent) / 2.0,
    is_day: false,
  }
}

// The point between `low` and `high` at which `is_too_low` stops being true.
fn bisect(low: F64, high: F64, is_too_low: fn(F64) -> Bool) -> F64 {
  var below = low, above = high
  for _ in 0..60 {
    middle = (below + above) / 2.0
    if is_too_low(middle) { below = middle } else { above = middle }
  }

  above
}

fn kelvin(celsius: F64) -> F64 { celsius + 273.15 }

fn saturated_kpa(celsius: F64) -> F64 { 0.611 * (17.502 * celsius / (240.97 + celsius)).exp() }

fn arrhenius(at_25: F64, energy: F64, celsius: F64) -> F64 {
  at_25 * (energy * (celsius - 25.0) / (298.15 * 8.314 * kelvin(celsius))).exp()
}

// The rate of an enzyme that heat disables, as a share of its rate at its peak.
fn share_of_peak(energy: F64, peak_celsius: F64, celsius: F64) -> F64 {
  x = (celsius - peak_celsius) / (kelvin(celsius) * 8.314 * kelvin(peak_celsius))
  200_000.0 * (energy * x).exp() / (200_000.0 - energy * (1.0 - (200_000.0 * x).exp()))
}

fn peaked(at_25: F64, energy: F64, peak_celsius: F64, celsius: F64) -> F64 {
  at_25 * share_of_peak(energy, peak_celsius, celsius) / share_of_peak(energy, peak_celsius, 25.0)
}

// Farquhar's limits on making sugar, at one light and temperature.
data Limits { rubisco: F64, electrons: F64, michaelis: F64, gamma: F64 }

fn limits_of(plant: Plant, light: F64, celsius: F64) -> Limits {
  supply = 0.3 * light
  most = peaked(1.9 * plant.capacity, 43_540.0, plant.enzyme_peak_celsius, celsius)
  Limits {
    rubisco: peaked(plant.capacity, 65_330.0, plant.enzyme_peak_celsius, celsius),
    electrons: bisect(
      0.0,
      min(supply, most),
      j => 0.9 * j * j + supply * most > (supply + most) * j,
    ),
    michaelis: arrhenius(404.9, 79_430.0, celsius)
      * (1.0 + 210.0 / arrhenius(278.4, 36_380.0, celsius)),
    gamma: arrhenius(42.75, 37_830.0, celsius),
  }
}

fn Limits.sugar(self, co2: F64) -> F64 {
  min(
    @rubisco * (co2 - @gamma) / (co2 + @michaelis),
    @electrons * (co2 - @gamma) / (4.0 * co2 + 8.0 * @gamma),
  )
}

// What the leaf captures through pores this wide, if it can use `demand` of the CO2 that's inside.
fn capture(pores: F64, boundary: F64, respired: F64, demand: fn(F64) -> F64) -> F64 {
  resistance = 1.6 / pores + 1.37 / boundary
  demand(bisect(0.0, 1e7, inside => demand(inside) - respired < (420.0 - inside) / resistance))
}

// Medlyn's opening, and what's captured through it.
fn open_pores(
  plant: Plant,
  deficit: F64,
  boundary: F64,
  respired: F64,
  demand: fn(F64) -> F64,
) -> (F64, F64) {
  pores = bisect(0.002, plant.max_pore_opening, trial => {
    net = capture(trial, boundary, respired, demand) - respired
    trial < 0.002 + 1.6 * (1.0 + plant.pore_slope / max(deficit, 0.05).sqrt()) * net / 420.0
  })

  (pores, capture(pores, boundary, respired, demand))
}

// `warming` is the heat gained less the heat lost, in W/m².
pub data Budget {
  pores: F64,
  captured: F64,
  fixed: F64,
  respired: F64,
  evaporation: F64,
  warming: F64,
}

// What the leaf would do if it were held at this temperature.
pub fn leaf_at(plant: Plant, weather: Weather, celsius: F64) -> Budget {
  excess = celsius - weather.celsius
  length = 0.0072 * plant.leaf_width_cm
  forced = 0.189 * (weather.breeze / length).pow(0.5)
  free = 0.05 * (excess.abs() / length).pow(0.25)
  conductance = max(0.01, max(forced, free))
  boundary = 1.09 * conductance
  deficit =
    saturated_kpa(celsius) - saturated_kpa(weather.celsius) * weather.humidity_percent / 100.0

  limits = limits_of(plant, weather.light, celsius)
  respired = 0.015 * plant.capacity * F64(2).pow((celsius - 25.0) / 10.0)
  storing = 0.4 * plant.capacity / ((celsius - 20.0) * (celsius - 20.0) / 324.0).exp()
  (pores, captured) = match plant.pathway {
    :c3 => open_pores(plant, deficit, boundary, respired, co2 => limits.sugar(co2))
    :cam if weather.is_day => (0.0, respired)
    :cam => open_pores(plant, deficit, boundary, respired, co2 => storing * co2 / (co2 + 60.0))
  }

  fixed = match plant.pathway {
    :c3 => captured
    :cam if weather.is_day => 0.6 * limits.sugar(2500.0)
    :cam => 0.0
  }

  evaporation = if pores > 0.0 { deficit / 101.3 / (1.0 / pores + 1.0 / boundary) } else { 0.0 }
  absorbed = plant.absorptance * weather.light / 2.1
  radiated =
    2.0 * 0.97 * 5.670374e-8 * (kelvin(celsius).pow(4.0) - kelvin(weather.celsius).pow(4.0))
  convected = 2.0 * 29.3 * conductance * excess
  warming = absorbed - radiated - convected - 44_000.0 * evaporation
  Budget { pores, captured, fixed, respired, evaporation, warming }
}
