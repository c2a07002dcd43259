// How much carbon a leaf fixes and how far it opens its pores, at a given leaf temperature. This is
// the model of Farquhar, von Caemmerer and Berry (1980), with the constants of Bernacchi (2001) and
// the pores of Medlyn (2011). Rates are in µmol of CO2 for each square metre and second,
// concentrations in µmol/mol, and conductances in mol/m²/s.
import ./heat { Surface, zero_celsius }
import ./roots

// A c3 plant opens its pores by day. A cam plant opens them at night, stores the CO2 as acid, and
// turns that into sugar by day behind shut pores.
pub type Pathway = c3 | cam

// The traits of a leaf that decide how it feeds.
pub data Metabolism {
  pathway: Pathway,
  capacity: F64,             // Vcmax at 25 °C
  enzyme_peak_celsius: F64,  // where Vcmax is highest
  pore_slope: F64,           // Medlyn's g1, in √kPa
  max_pore_opening: F64,
}

pub data Exchange {
  pores: F64,     // conductance to vapor
  captured: F64,  // the CO2 that the leaf gets hold of
  fixed: F64,     // the CO2 that this light can turn into sugar, if the leaf has captured that much
  respired: F64,
}

// Pores that could open still leak a little when they're shut. A cam leaf's don't by day.
const shut_pores = 0.002

const air_co2 = 420.0
const gas_constant = 8.314  // J/mol/K
const reference_celsius = 25.0

// How much faster a process runs than at 25 °C, given its activation energy in J/mol.
fn speedup(energy: F64, celsius: F64) -> F64 {
  (
    energy / gas_constant
      * (1.0 / (reference_celsius + zero_celsius) - 1.0 / (celsius + zero_celsius))
  ).exp()
}

// The same for an enzyme that heat disables, so that it's fastest at `peak_celsius`.
fn peaked_speedup(energy: F64, peak_celsius: F64, celsius: F64) -> F64 {
  disabling = 200_000.0
  weight = energy / (disabling - energy) / speedup(disabling, peak_celsius)
  speedup(energy, celsius) * (1.0 + weight) / (1.0 + weight * speedup(disabling, celsius))
}

// The lesser of two limits, with the corner between them rounded off.
fn smooth_min(a: F64, b: F64) -> F64 {
  if a <= 0.0 or b <= 0.0 { return min(a, b) }
  curvature = 0.9
  2.0 * a * b / (a + b + ((a + b) * (a + b) - 4.0 * curvature * a * b).sqrt())
}

// A step of photosynthesis, whose rate rises with the CO2 inside the leaf and levels off at `most`.
data Demand { most: F64, compensation: F64, half_saturation: F64 }

fn Demand.rate_at(self, co2: F64) -> F64 {
  @most * (co2 - @compensation) / (co2 + @half_saturation)
}

// The rate at which the step uses CO2 just as fast as it comes, from the air through `conductance`
// and from the leaf's own respiration. That's the smaller root of a quadratic.
fn Demand.rate_through(self, conductance: F64, respired: F64) -> F64 {
  unused_co2 = air_co2 + respired / conductance
  b = conductance * (unused_co2 + @half_saturation) + @most
  c = conductance * (unused_co2 - @compensation) * @most
  2.0 * c / (b + (b * b - 4.0 * c).sqrt())
}

// The two steps that can limit the making of sugar: the enzyme Rubisco, and the supply of light.
fn Metabolism.demands(self, light: F64, celsius: F64) -> (Demand, Demand) {
  compensation = 42.75 * speedup(37_830.0, celsius)
  oxygen_inhibition = 1.0 + 210.0 / (278.4 * speedup(36_380.0, celsius))
  enzyme = Demand {
    most: @capacity * peaked_speedup(65_330.0, @enzyme_peak_celsius, celsius),
    compensation,
    half_saturation: 404.9 * speedup(79_430.0, celsius) * oxygen_inhibition,
  }

  most_electrons = 1.9 * @capacity * peaked_speedup(43_540.0, @enzyme_peak_celsius, celsius)
  electrons = smooth_min(0.3 * light, most_electrons)
  (enzyme, Demand { most: electrons / 4.0, compensation, half_saturation: 2.0 * compensation })
}

// Respiration doubles with every ten degrees.
fn Metabolism.respiration(self, celsius: F64) -> F64 {
  0.015 * @capacity * ((celsius - reference_celsius) / 10.0).exp2()
}

// Finds the opening at which the pores let in just the CO2 that calls for that opening. `rate`
// gives the CO2 that's captured at a conductance to CO2. Returns the opening and that rate.
fn Metabolism.settle_pores(
  self,
  surface: Surface,
  respired: F64,
  rate: fn(F64) -> F64,
) -> (F64, F64) {
  // Medlyn's formula has no bound in saturated air, so it's usual to give the deficit a floor.
  eagerness = 1.6 * (1.0 + @pore_slope / max(surface.deficit, 0.05).sqrt()) / air_co2
  pores = roots.falling_zero(shut_pores, @max_pore_opening, 1e-9, trial => {
    intake = rate(co2_conductance(trial, surface)) - respired
    (shut_pores + eagerness * intake).clamp(shut_pores, @max_pore_opening) - trial
  })

  (pores, rate(co2_conductance(pores, surface)))
}

// CO2 is heavier than vapor, so it's slower through both the pores and the still air.
fn co2_conductance(pores: F64, surface: Surface) -> F64 {
  1.0 / (1.6 / pores + 1.37 / surface.boundary)
}

fn Metabolism.c3_exchange(self, light: F64, celsius: F64, surface: Surface) -> Exchange {
  (enzyme, electrons) = @demands(light, celsius)
  respired = @respiration(celsius)
  (pores, rate) = @settle_pores(surface, respired, conductance => {
    min(enzyme.rate_through(conductance, respired), electrons.rate_through(conductance, respired))
  })

  Exchange { pores, captured: rate, fixed: rate, respired }
}

// The acid gives off so much CO2 that oxygen hardly competes, but storing it has a cost in light.
// All that the leaf can capture is its own breath. Its pores are given no leak, because a leak
// would cool it, and no place may depend on that.
fn Metabolism.cam_day_exchange(self, light: F64, celsius: F64) -> Exchange {
  inner_co2 = 2500.0
  efficiency = 0.6
  (enzyme, electrons) = @demands(light, celsius)
  respired = @respiration(celsius)
  fixed = efficiency * min(enzyme.rate_at(inner_co2), electrons.rate_at(inner_co2))
  Exchange { pores: 0.0, captured: respired, fixed, respired }
}

// The enzyme that stores CO2 as acid does best on a cool night.
fn Metabolism.cam_night_exchange(self, celsius: F64, surface: Surface) -> Exchange {
  coolness = (-((celsius - 20.0) / 18.0).powi(2)).exp()
  storing = Demand { most: 0.4 * @capacity * coolness, compensation: 0.0, half_saturation: 60.0 }
  respired = @respiration(celsius)
  (pores, captured) =
    @settle_pores(surface, respired, conductance => storing.rate_through(conductance, respired))
  Exchange { pores, captured, fixed: 0.0, respired }
}

pub fn Metabolism.exchange(
  self,
  light: F64,
  is_day: Bool,
  celsius: F64,
  surface: Surface,
) -> Exchange {
  claim if @pathway is :cam and is_day { result.pores == 0.0 }

  match @pathway {
    :c3 => @c3_exchange(light, celsius, surface)
    :cam if is_day => @cam_day_exchange(light, celsius)
    :cam => @cam_night_exchange(celsius, surface)
  }
}
