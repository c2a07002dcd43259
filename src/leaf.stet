// Solves a leaf's temperature, pore opening and photosynthesis together. The temperature sets the
// rate of photosynthesis, that sets the pores, and what evaporates through them sets the
// temperature.
import ./heat { Blade, Exposure }
import ./photosynthesis { Exchange, Metabolism }
import ./roots

pub data Leaf { blade: Blade, metabolism: Metabolism }

pub data State {
  celsius: F64,
  exchange: Exchange,
  evaporation: F64,  // mol/m²/s
  surplus: F64,      // W/m² of heat gained less heat lost, which is all but zero once solved
}

// Where the draft dies away, a millionth of a degree can change the evaporation by several watts.
const tolerance_celsius = 1e-9

fn Leaf.state_at(self, exposure: Exposure, is_day: Bool, celsius: F64) -> State {
  surface = @blade.surface(exposure, celsius)
  exchange = @metabolism.exchange(exposure.light, is_day, celsius, surface)
  State {
    celsius,
    exchange,
    evaporation: surface.evaporation(exchange.pores),
    surplus: surface.surplus(exchange.pores),
  }
}

// The next temperature to try below this one. The steps shorten as the heat nears a balance, where
// steady states can lie close together. The start of the downdraft is never stepped over, because
// evaporation leaps there, and so in calm air it can have a state far narrower than any step.
fn step_down(celsius: F64, surplus: F64, downdraft_celsius: F64) -> F64 {
  // The tenth is from NOTES.md, so that a change to the step can't change the rule too.
  claim if -1000.0 <= celsius <= 1000.0 { celsius - 0.1001 <= result < celsius }
  claim not (result < downdraft_celsius < celsius)

  next = celsius - if surplus < -0.04 { min(-surplus / 20.0, 0.1) } else { 0.002 }
  if next < downdraft_celsius < celsius { downdraft_celsius } else { next }
}

// Walks down from `start`, and returns a temperature on each side of the first steady state.
fn bracket_hottest(start: F64, downdraft_celsius: F64, surplus: fn(F64) -> F64) -> (F64, F64) {
  var high = start, at_high = surplus(start)
  var middle = high, at_middle = at_high

  // This ends by the dew point, below which nothing cools the leaf.
  loop {
    low = step_down(middle, at_middle, downdraft_celsius)
    at_low = surplus(low)
    if not (at_low < 0.0) { return (low, middle) }

    // The surplus rose and fell again, so it may have reached zero between two steps.
    if at_low < at_middle and at_middle >= at_high {
      top = roots.summit(low, middle, high, tolerance_celsius, surplus)
      if surplus(top) >= 0.0 { return (top, high) }
    }

    high = middle
    at_high = at_middle
    middle = low
    at_middle = at_low
  }
}

// A leaf can have two steady states: a cool one with open pores, and a hot one in which the heat
// has closed them. Either may happen, so this returns the hotter.
pub fn Leaf.solve(self, exposure: Exposure, is_day: Bool) -> State {
  // The pores, the photosynthesis and the evaporation are all those of the temperature that's
  // given.
  claim {
    surface = @blade.surface(exposure, result.celsius)
    identical(
      result.exchange,
      @metabolism.exchange(exposure.light, is_day, result.celsius, surface),
    )
      and identical(result.evaporation, surface.evaporation(result.exchange.pores))
      and identical(result.surplus, surface.surplus(result.exchange.pores))
  }

  // The search never stops short, at a temperature where the leaf would go on warming.
  claim not (result.surplus > 0.0)

  claim if @metabolism.pathway is :cam and is_day {
    result.exchange.pores == 0.0 and not (result.evaporation > 0.0)
  }

  downdraft_celsius = @blade.downdraft_celsius(exposure)
  (low, high) = bracket_hottest(@blade.dry_celsius(exposure), downdraft_celsius, trial => {
    @state_at(exposure, is_day, trial).surplus
  })

  celsius = roots.falling_zero(low, high, tolerance_celsius, trial => {
    @state_at(exposure, is_day, trial).surplus
  })

  @state_at(exposure, is_day, celsius)
}
