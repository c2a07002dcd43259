// Solves a leaf's temperature, pore opening and photosynthesis together. The temperature sets the
// rate of photosynthesis, that sets the pores, and what evaporates through them sets the
// temperature.
import ./heat { Blade, Exposure }
import ./photosynthesis { Exchange, Metabolism }
import ./roots

pub data Leaf { blade: Blade, metabolism: Metabolism }

pub data State {
  celsius: F64,
  exchange: Exchange,
  evaporation: F64,  // mol/m²/s
  surplus: F64,      // W/m² of heat gained less heat lost, which is all but zero once solved
}

const search_step_celsius = 0.1

fn Leaf.state_at(self, exposure: Exposure, is_day: Bool, celsius: F64) -> State {
  surface = @blade.surface(exposure, celsius)
  exchange = @metabolism.exchange(exposure.light, is_day, celsius, surface)
  State {
    celsius,
    exchange,
    evaporation: surface.evaporation(exchange.pores),
    surplus: surface.surplus(exchange.pores),
  }
}

// The next temperature to try below this one. The air's own is never stepped over, because a leaf
// makes no draft there, and so in still air it can have a steady state far narrower than a step.
fn step_down(celsius: F64, air_celsius: F64) -> F64 {
  // The tenth is from NOTES.md, so that a change to the step can't change the rule too.
  claim if -1000.0 <= celsius <= 1000.0 { celsius - 0.1001 <= result < celsius }
  claim not (result < air_celsius < celsius)

  next = celsius - search_step_celsius
  if next < air_celsius < celsius { air_celsius } else { next }
}

// A leaf can have two steady states: a cool one with open pores, and a hot one in which the heat
// has closed them. Either may happen, so this walks down from the hottest that a leaf can be, and
// returns the first that it meets.
pub fn Leaf.solve(self, exposure: Exposure, is_day: Bool) -> State {
  // The pores, the photosynthesis and the evaporation are all those of the temperature that's
  // given.
  claim {
    surface = @blade.surface(exposure, result.celsius)
    identical(
      result.exchange,
      @metabolism.exchange(exposure.light, is_day, result.celsius, surface),
    )
      and identical(result.evaporation, surface.evaporation(result.exchange.pores))
      and identical(result.surplus, surface.surplus(result.exchange.pores))
  }

  // The search never stops short, at a temperature where the leaf would go on warming.
  claim not (result.surplus > 0.0)

  claim if @metabolism.pathway is :cam and is_day {
    result.exchange.pores == 0.0 and not (result.evaporation > 0.0)
  }

  // This ends by the dew point, below which nothing cools the leaf.
  var high = @blade.dry_celsius(exposure)
  var low = step_down(high, exposure.air_celsius)
  while @state_at(exposure, is_day, low).surplus < 0.0 {
    high = low
    low = step_down(high, exposure.air_celsius)
  }

  // Where the draft dies away, a millionth of a degree can change the evaporation by several watts.
  tolerance = if low == exposure.air_celsius { 1e-9 } else { heat.tolerance_celsius }
  celsius = roots.falling_zero(low, high, tolerance, trial => {
    @state_at(exposure, is_day, trial).surplus
  })

  @state_at(exposure, is_day, celsius)
}
