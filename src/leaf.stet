// Solves a leaf's temperature, pore opening and photosynthesis together. The temperature sets the
// rate of photosynthesis, that sets the pores, and what evaporates through them sets the
// temperature.
import ./heat { Blade, Exposure }
import ./photosynthesis { Exchange, Metabolism }
import ./roots

pub data Leaf { blade: Blade, metabolism: Metabolism }

pub data State {
  celsius: F64,
  exchange: Exchange,
  evaporation: F64,  // mol/m²/s
  surplus: F64,      // W/m² of heat gained less heat lost, which is all but zero once solved
}

const search_step_celsius = 0.1

fn Leaf.state_at(self, exposure: Exposure, is_day: Bool, celsius: F64) -> State {
  surface = @blade.surface(exposure, celsius)
  exchange = @metabolism.exchange(exposure.light, is_day, celsius, surface)
  State {
    celsius,
    exchange,
    evaporation: surface.evaporation(exchange.pores),
    surplus: surface.surplus(exchange.pores),
  }
}

// A leaf can have two steady states: a cool one with open pores, and a hot one in which the heat
// has closed them. Either may happen, so this walks down from the hottest that a leaf can be, and
// returns the first that it meets.
pub fn Leaf.solve(self, exposure: Exposure, is_day: Bool) -> State {
  claim if @metabolism.pathway is :cam and is_day {
    result.exchange.pores == 0.0 and not (result.evaporation > 0.0)
  }

  // This ends by the dew point, below which nothing cools the leaf.
  var high = @blade.dry_celsius(exposure)
  while @state_at(exposure, is_day, high - search_step_celsius).surplus < 0.0 {
    high -= search_step_celsius
  }

  celsius = roots.falling_zero(high - search_step_celsius, high, heat.tolerance_celsius, trial => {
    @state_at(exposure, is_day, trial).surplus
  })

  @state_at(exposure, is_day, celsius)
}
