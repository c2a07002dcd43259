const thin = Metabolism {
  pathway: :c3,
  capacity: 30.0,
  enzyme_peak_celsius: 35.0,
  pore_slope: 3.0,
  max_pore_opening: 0.5,
}

const thick = Metabolism { ..thin, pathway: :cam }
const breezy = Surface { dry_surplus: 0.0, boundary: 1e6, deficit: 1.0 }

// The pores hold the inner CO2 near 420 × 3 / (3 + 1) = 315, and a little more for their leak.
// There Rubisco makes 30 × (318 - 42.75) / (318 + 710.3) = 8.03.
test "bright light at 25 °C matches a sum done by hand" {
  exchange = thin.exchange(1500.0, true, 25.0, breezy)
  expect exchange.fixed.is_near(8.03, 0.03)
  expect exchange.respired.is_near(0.45, 1e-9)
  expect exchange.pores.is_near(0.002 + 1.6 * 4.0 * (8.03 - 0.45) / 420.0, 0.001)
}

test "a step uses CO2 as fast as it's supplied" (most: u8, opening: u8, breath: u8) {
  demand = Demand { most: F64(most), compensation: 40.0, half_saturation: 700.0 }
  conductance = (F64(opening) + 1.0) / 1000.0
  respired = F64(breath) / 100.0
  rate = demand.rate_through(conductance, respired)
  expect demand.rate_at(420.0 - (rate - respired) / conductance).is_near(rate, 1e-9)
}

test "an enzyme has its stated rate at 25 °C, and is fastest at its peak" {
  peak = each(20.0, 35.0, 42.0)
  expect peaked_speedup(65_330.0, peak, 25.0).is_near(1.0, 1e-12)
  expect peaked_speedup(65_330.0, peak, peak)
    > peaked_speedup(65_330.0, peak, peak + each(-0.1, 0.1))
}

test "more light helps until the leaf is saturated" {
  leaf = each(thin, thick)
  fixed = [20.0, 100.0, 1500.0, 2000.0].map(light => leaf.exchange(light, true, 28.0, breezy).fixed)
  expect fixed[1] > 3.0 * fixed[0] and fixed[2] > fixed[1]
  expect fixed[3].is_near(fixed[2], 0.02 * fixed[2])
}

test "dry air and great heat both close the pores" {
  usual = thin.exchange(800.0, true, 30.0, breezy).pores
  expect thin.exchange(800.0, true, 30.0, Surface { ..breezy, deficit: 4.0 }).pores < 0.7 * usual
  expect thin.exchange(800.0, true, 48.0, breezy).pores < 0.1 * usual
}

test "pores open no further than they can" {
  expect Metabolism { ..thin, max_pore_opening: 0.05 }.exchange(800.0, true, 30.0, breezy).pores
    == 0.05
}

test "at night a c3 leaf shuts its pores, and a cam leaf opens them to store CO2" {
  resting = thin.exchange(0.0, false, 26.0, breezy)
  expect resting.pores == shut_pores and resting.captured == 0.0

  storing = thick.exchange(0.0, false, 26.0, breezy)
  expect storing.pores > 0.05 and storing.captured > 5.0 and storing.fixed == 0.0
  expect thick.exchange(0.0, false, 32.0, breezy).captured < storing.captured
}
