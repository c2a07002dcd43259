// The heat that a leaf gains and loses, after Campbell and Norman, "An Introduction to
// Environmental Biophysics", chapters 7 and 14. Heat is in watts for each square metre of leaf, and
// conductances are in mol/m²/s.
import ./roots

// What reaches a leaf at one hour, after any cloth.
pub data Exposure {
  light: F64,   // µmol/m²/s of the light that plants use
  breeze: F64,  // m/s
  air_celsius: F64,
  humidity: F64,  // relative, from 0 to 1
}

// The traits of a leaf that decide how it heats up.
pub data Blade {
  width_metres: F64,
  absorptance: F64,  // the share of all sunlight that it takes in
}

pub const zero_celsius = 273.15  // K

const tolerance_celsius = 1e-6
const light_per_watt = 2.1  // µmol/J in sunlight
const stefan_boltzmann = 5.670374e-8
const emissivity = 0.97
const draft_strength = 0.05
const air_heat_capacity = 29.3  // J/mol/K
const latent_heat = 44_000.0    // J/mol
const air_pressure = 101.3      // kPa, at sea level
const vapor_per_heat = 1.09     // Vapor crosses the boundary layer this much faster than heat.

// The pressure of water vapor in saturated air, in kPa, by Tetens's formula.
fn saturation_pressure(celsius: F64) -> F64 {
  0.611 * (17.502 * celsius / (celsius + 240.97)).exp()
}

// A leaf at a trial temperature, and all that follows from that whatever its pores do.
pub data Surface {
  dry_surplus: F64,  // heat gained less heat lost, before any evaporation
  boundary: F64,     // conductance to vapor of the still air on one face
  deficit: F64,      // kPa by which the vapor in the leaf exceeds that in the air
}

// How far the air travels across the leaf, in metres.
fn Blade.length(self) -> F64 { 0.72 * @width_metres }

fn conductance_without_draft(blade: Blade, breeze: F64) -> F64 {
  // The 1.4 is for the gusts of outdoor air.
  forced = 1.4 * 0.135 * (breeze / blade.length()).sqrt()
  diffusion = 0.01  // This is all that's left with no breeze and no draft.
  max(forced, diffusion)
}

// Conductance to heat of one face. A warm leaf makes its own draft, which takes over in still air.
fn heat_conductance(blade: Blade, breeze: F64, warmer_by: F64) -> F64 {
  draft = draft_strength * (warmer_by.abs() / blade.length()).sqrt().sqrt()
  max(conductance_without_draft(blade, breeze), draft)
}

// A cool leaf makes a draft too. This is the temperature below which that outdoes the breeze.
pub fn Blade.downdraft_celsius(self, exposure: Exposure) -> F64 {
  conductance = conductance_without_draft(self, exposure.breeze)
  exposure.air_celsius - @length() * (conductance / draft_strength).powi(4)
}

// The leaf faces the sun, and the walls and the cloth around it are as warm as the air.
pub fn Blade.surface(self, exposure: Exposure, celsius: F64) -> Surface {
  warmer_by = celsius - exposure.air_celsius
  conductance = heat_conductance(self, exposure.breeze, warmer_by)
  absorbed = @absorptance * exposure.light / light_per_watt
  radiated = emissivity * stefan_boltzmann
    * ((celsius + zero_celsius).powi(4) - (exposure.air_celsius + zero_celsius).powi(4))
  convected = air_heat_capacity * conductance * warmer_by

  Surface {
    dry_surplus: absorbed - 2.0 * (radiated + convected),
    boundary: vapor_per_heat * conductance,
    deficit: saturation_pressure(celsius)
      - exposure.humidity * saturation_pressure(exposure.air_celsius),
  }
}

// Water lost through pores of this conductance, in mol/m²/s. An orchid has them on one face only.
pub fn Surface.evaporation(self, pores: F64) -> F64 {
  pores * @boundary / (pores + @boundary) * @deficit / air_pressure
}

// Heat gained less heat lost. It's zero at a temperature that the leaf can hold.
pub fn Surface.surplus(self, pores: F64) -> F64 { @dry_surplus - latent_heat * @evaporation(pores) }

// The temperature of a leaf that loses no water, which no living leaf exceeds.
pub fn Blade.dry_celsius(self, exposure: Exposure) -> F64 {
  // At 200 degrees above the air, radiation alone sheds more than any sun can bring.
  air = exposure.air_celsius
  roots.falling_zero(air, air + 200.0, tolerance_celsius, t => @surface(exposure, t).dry_surplus)
}
