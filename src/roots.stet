// Finds where a function of one number crosses zero, and where it has a summit.

// Returns a point at a zero of `f`, or at most `tolerance` above one. `f` has to be continuous,
// with f(low) >= 0 >= f(high). This is false position, with the Illinois rule to move both ends.
pub fn falling_zero(low: F64, high: F64, tolerance: F64, f: fn(F64) -> F64) -> F64 {
  require low <= high, tolerance > 0.0

  // The answer errs on the high side of the zero, which for a leaf is the safe one.
  claim not (f(result) > 0.0)

  var left = low, right = high, at_left = f(low), at_right = f(high)
  if not (at_left >= 0.0 >= at_right) { panic("the two ends have no zero between them") }
  if at_right == 0.0 { return high }
  if at_left == 0.0 { return low }

  var moved_left: Bool? = none
  while right - left > tolerance {
    // Each step keeps clear of both ends, so that the bracket always shrinks.
    crossing = left + (right - left) * at_left / (at_left - at_right)
    guess = min(max(crossing, left + tolerance / 2.0), right - tolerance / 2.0)
    value = f(guess)
    if value == 0.0 { return guess }

    if value > 0.0 {
      if moved_left == true { at_right /= 2.0 }
      left = guess
      at_left = value
    } else {
      if moved_left == false { at_left /= 2.0 }
      right = guess
      at_right = value
    }

    moved_left = value > 0.0
  }

  right
}

// Returns the top of a hump in `f`, to within `tolerance`. `f` has to be at least as large at
// `middle` as at either end. This is a golden-section search, so the top may be a sharp corner.
pub fn summit(low: F64, middle: F64, high: F64, tolerance: F64, f: fn(F64) -> F64) -> F64 {
  require low <= middle <= high, tolerance > 0.0

  var left = low, right = high, top = middle, at_top = f(middle)
  while right - left > tolerance {
    far_end = if right - top > top - left { right } else { left }
    guess = top + 0.382 * (far_end - top)
    value = f(guess)
    if value > at_top {
      if guess > top { left = top } else { right = top }
      top = guess
      at_top = value
    } else if guess > top {
      right = guess
    } else {
      left = guess
    }
  }

  top
}

expect falling_zero(0.0, 4.0, 1e-9, x => 4.0 - x) == 4.0
expect falling_zero(0.0, 4.0, 1e-9, x => -x) == 0.0

test "finds a cube root from above" (n: u16) {
  root = falling_zero(0.0, 50.0, 1e-9, x => F64(n) - x * x * x)
  expect -1e-12 <= root - F64(n).cbrt() <= 1e-9
}

test "finds a round or a sharp summit, on either side of the middle" (n: u8) {
  top = 1.5 + F64(n) / 255.0
  expect summit(0.0, 2.0, 4.0, 1e-9, x => -(x - top) * (x - top)).is_near(top, 1e-9)
  expect summit(0.0, 2.0, 4.0, 1e-9, x => min(x - top, 2.0 * (top - x))).is_near(top, 1e-9)
}
