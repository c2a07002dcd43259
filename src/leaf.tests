import random

const thin = Leaf {
  blade: Blade { width_metres: 0.08, absorptance: 0.55 },
  metabolism: Metabolism {
    pathway: :c3,
    capacity: 40.0,
    enzyme_peak_celsius: 35.0,
    pore_slope: 3.0,
    max_pore_opening: 0.3,
  },
}

const thick = Leaf { ..thin, metabolism: Metabolism { ..thin.metabolism, pathway: :cam } }
const noon = Exposure { light: 1200.0, breeze: 0.5, air_celsius: 31.0, humidity: 0.6 }

// Half of the draws are at an end of the range.
fn draw(edit rng: random.Rng, low: F64, high: F64) -> F64 {
  match rng.below(4) {
    0 => low
    1 => high
    else => low + (high - low) * rng.float()
  }
}

// These cover all that a balcony's file may hold.
fn any_leaf(edit rng: random.Rng) -> Leaf {
  Leaf {
    blade: Blade {
      width_metres: draw(edit rng, 0.001, 1.0),
      absorptance: draw(edit rng, 0.1, 1.0),
    },
    metabolism: Metabolism {
      pathway: if rng.chance(0.5) { :c3 } else { :cam },
      capacity: draw(edit rng, 1.0, 200.0),
      enzyme_peak_celsius: draw(edit rng, 15.0, 45.0),
      pore_slope: draw(edit rng, 0.0, 15.0),
      max_pore_opening: draw(edit rng, 0.002, 2.0),
    },
  }
}

fn any_exposure(edit rng: random.Rng) -> Exposure {
  Exposure {
    light: draw(edit rng, 0.0, 3000.0),
    breeze: draw(edit rng, 0.0, 50.0) * rng.float().powi(4),
    air_celsius: draw(edit rng, -10.0, 60.0),
    humidity: draw(edit rng, 0.0, 1.0),
  }
}

test "any leaf in any weather settles where its heat and its pores both balance" (seed: u64) {
  var rng = random.new(seed)
  for _ in 0..50 {
    leaf = any_leaf(edit rng)
    exposure = any_exposure(edit rng)
    is_day = exposure.light > 0.0
    state = leaf.solve(exposure, is_day)
    exchange = state.exchange
    surface = leaf.blade.surface(exposure, state.celsius)

    // Any error is on the hot side.
    expect -0.05 <= surface.surplus(exchange.pores) <= 0.0
    expect state.celsius <= leaf.blade.dry_celsius(exposure)
    expect exchange.fixed.is_finite() and state.evaporation >= -1e-9

    if leaf.metabolism.pathway is :cam and is_day {
      expect exchange.pores == 0.0 and exchange.captured == exchange.respired
      continue
    }

    slope = leaf.metabolism.pore_slope / max(surface.deficit, 0.05).sqrt()
    wanted = 0.002 + 1.6 * (1.0 + slope) * max(exchange.captured - exchange.respired, 0.0) / 420.0
    expect exchange.pores.is_near(min(wanted, leaf.metabolism.max_pore_opening), 1e-6)
  }
}

test "no steady state is hotter than the one that's found" (seed: u64) {
  var rng = random.new(seed)
  leaf = any_leaf(edit rng)
  exposure = any_exposure(edit rng)
  found = leaf.solve(exposure, true).celsius
  for step in 1..1000 {
    expect leaf.state_at(exposure, true, found + 0.03 * F64(step)).surplus < 0.0
  }
}

data Solved { exposure: Exposure, celsius: F64 }

fn solved_in(leaf: Leaf, weather: Exposure, light: F64) -> Solved {
  exposure = Exposure { ..weather, light }
  Solved { exposure, celsius: leaf.solve(exposure, true).celsius }
}

// Closes in on a light at which the solved temperature jumps, and returns its cool and hot sides.
fn find_jump(leaf: Leaf, weather: Exposure, from_light: F64, to_light: F64) -> (Solved, Solved)? {
  var cool = solved_in(leaf, weather, from_light), hot = solved_in(leaf, weather, to_light)
  if hot.celsius < cool.celsius { swap(edit cool, edit hot) }
  for _ in 0..24 {
    middle = solved_in(leaf, weather, (cool.exposure.light + hot.exposure.light) / 2.0)
    if middle.celsius > (cool.celsius + hot.celsius) / 2.0 { hot = middle } else { cool = middle }
    if hot.celsius - cool.celsius < 0.02 { return none }
  }

  (cool, hot)
}

// A steady state is narrowest just before it vanishes, which random weather hardly ever hits.
test "as the light changes, a leaf only drops from a hot state once that's gone" (seed: u64) {
  var rng = random.new(seed)
  for _ in 0..4 {
    leaf = any_leaf(edit rng)
    weather = any_exposure(edit rng)
    for span in 0..30 {
      from_light = 3000.0 * (F64(span) / 30.0).powi(2)
      to_light = 3000.0 * (F64(span + 1) / 30.0).powi(2)
      (cool, hot) = find_jump(leaf, weather, from_light, to_light) else continue
      for step in -20..=20 {
        celsius = hot.celsius + 0.0005 * F64(step)
        expect leaf.state_at(cool.exposure, true, celsius).surplus < 1e-4
      }
    }
  }
}

const thirsty = Leaf {
  blade: Blade { width_metres: 0.2, absorptance: 0.6 },
  metabolism: Metabolism {
    ..thin.metabolism,
    capacity: 120.0,
    pore_slope: 12.0,
    max_pore_opening: 2.0,
  },
}

const glare = Exposure { light: 2000.0, breeze: 0.3, air_celsius: 30.0, humidity: 0.2 }

test "of a cool steady state and a hot one, the hot one is found" {
  expect thirsty.state_at(glare, true, 30.0).surplus > 0.0
  expect thirsty.state_at(glare, true, 39.0).surplus < 0.0
  expect thirsty.solve(glare, true).celsius.is_near(49.1, 0.1)
}

// In this light the leaf warms only from 44.18 to 44.29 °C, and otherwise falls to 33 °C.
test "a hot state is found while it's at least a tenth of a degree wide" {
  dimmer = Exposure { ..glare, light: 1512.65 }
  expect thirsty.state_at(dimmer, true, each(44.15, 44.3)).surplus < 0.0
  expect thirsty.solve(dimmer, true).celsius.is_near(44.29, 0.01)
}

test "a hot state is found even if it's narrower than a tenth of a degree" {
  dimmest = Exposure { ..glare, light: 1512.2 }
  expect thirsty.state_at(dimmest, true, each(44.2, 44.29)).surplus < 0.0
  expect 44.2 < thirsty.solve(dimmest, true).celsius < 44.29
}

// It could also settle at -0.32 °C, where its own draft keeps it evaporating.
test "in still air, a steady state just above the air's temperature is found" {
  hungry = Leaf {
    blade: Blade { width_metres: 0.07, absorptance: 0.4 },
    metabolism: Metabolism {
      pathway: :c3,
      capacity: 153.0,
      enzyme_peak_celsius: 18.0,
      pore_slope: 7.9986155600997595,
      max_pore_opening: 0.8458007861477005,
    },
  }

  calm = Exposure { light: 42.7, breeze: 0.0, air_celsius: 0.0, humidity: 0.01 }
  expect hungry.state_at(calm, true, each(-0.1, 0.05)).surplus < 0.0
  expect hungry.solve(calm, true).celsius.is_near(0.018, 0.002)
}

// It could also settle at 25.64 °C, where its own draft outdoes the breeze.
test "in a faint breeze, a steady state just below the air's temperature is found" {
  broad = Leaf {
    blade: Blade { width_metres: 0.13, absorptance: 0.6 },
    metabolism: Metabolism {
      ..thin.metabolism,
      capacity: 45.0,
      pore_slope: 8.0,
      max_pore_opening: 0.2,
    },
  }

  faint = Exposure { light: 108.0, breeze: 0.01, air_celsius: 26.0, humidity: 0.43 }
  expect broad.state_at(faint, true, 25.79).surplus > 0.0
  expect broad.solve(faint, true).celsius.is_near(25.793, 0.002)
}

test "a needle of a leaf in still air balances, though its draft changes steeply" {
  needle = Leaf {
    blade: Blade { width_metres: 0.001, absorptance: 0.1 },
    metabolism: Metabolism {
      pathway: :c3,
      capacity: 83.13251371280607,
      enzyme_peak_celsius: 15.0,
      pore_slope: 15.0,
      max_pore_opening: 1.7992960480405311,
    },
  }

  calm = Exposure {
    light: 484.92300356162445,
    breeze: 0.0,
    air_celsius: 28.089883260824898,
    humidity: 0.0,
  }

  expect -0.05 <= needle.solve(calm, true).surplus <= 0.0
}

test "open pores cool a leaf" {
  expect thin.solve(noon, true).celsius < thin.blade.dry_celsius(noon) - 1.0
}

test "by day a cam leaf is as hot as one that has no pores" (seed: u64) {
  var rng = random.new(seed)
  drawn = any_leaf(edit rng)
  leaf = each(thick, Leaf { ..drawn, metabolism: Metabolism { ..drawn.metabolism, pathway: :cam } })
  exposure = each(noon, any_exposure(edit rng))
  dry = leaf.blade.dry_celsius(exposure)
  state = leaf.solve(exposure, true)
  expect dry - 1e-6 <= state.celsius <= dry and state.evaporation == 0.0
}

test "damp air cools a leaf less" {
  expect thin.solve(Exposure { ..noon, humidity: 0.95 }, true).celsius
    > thin.solve(noon, true).celsius
}

test "in dark, still and saturated air a leaf is just as warm as the air" {
  fog = Exposure { light: 0.0, breeze: 0.0, air_celsius: 26.3, humidity: 1.0 }
  expect each(thin, thick).solve(fog, false).celsius == 26.3
}
