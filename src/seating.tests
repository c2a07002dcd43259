import random

test "a plant gives up its best shelf if that lets another in" {
  expect choose([[full_score, 1], [1, none]], [1, 1]) == [1, 0]
}

test "the last place goes to the plant that gains most from it" {
  expect choose([[5], [9], [7]], [1]) == [none, 0, none]
}

test "no plants, no shelves, no room and endless room" {
  expect choose([], [3]) == []
  expect choose([[], []], []) == [none, none]
  expect choose([[5]], [0]) == [none]
  expect choose([[0], [5]], [Int.max_value()]) == [0, 0]
}

test "the check refuses a crowded shelf, a place that wasn't offered and a lost plant" {
  offers: List<Offers> = [[1, none], [1, 1]]
  expect is_allowed([0, 1], offers, [1, 1])
  expect not is_allowed([0, 0], offers, [1, 1])
  expect not is_allowed([1, 0], offers, [1, 1])
  expect not is_allowed([0, 2], offers, [1, 1])
  expect not is_allowed([0], offers, [1, 1])
}

test "no marking of the shelves excuses leaving out a plant that another could make way for" {
  offers: List<Offers> = [[1, 1], [1, none]]
  expect not is_bottleneck([each(true, false), each(true, false)], [0, none], offers, [1, 1])
  expect is_bottleneck([true, true], [0, none], offers, [1, 0])
  expect not is_bottleneck([true], [0, none], offers, [1, 0])
  expect is_bottleneck([false, false], [1, 0], offers, [1, 1])
}

// Tries every arrangement, and returns the most plants placed and their best total score.
fn best_by_trying_all(offers: [Offers], rooms: [Int]) -> (Int, Int) {
  scores = offers.first() else return (0, 0)
  var best = best_by_trying_all(offers[1..], rooms)
  for shelf, offer in scores {
    if offer is some(score) and rooms[shelf] > 0 {
      var left = copy rooms
      left[shelf] -= 1
      (placed, total) = best_by_trying_all(offers[1..], left)
      if (placed + 1, total + score) > best { best = (placed + 1, total + score) }
    }
  }

  best
}

test "no arrangement is better than the one that's chosen" (seed: u64, has_ties: Bool) {
  var rng = random.new(seed)
  rooms = List.filled_by(rng.between(1, 4), _ => rng.below(4))
  var offers = List<Offers>()
  for _ in 0..rng.between(1, 7) {
    var scores: Offers = []
    for _ in rooms {
      score: Score = if has_ties { rng.below(3) } else { rng.between(0, full_score) }
      scores.push(if rng.chance(0.6) { score } else { none })
    }

    offers.push(scores)
  }

  var placed = 0, total = 0
  for plant, place in choose(offers, rooms) {
    shelf = place else continue
    placed += 1
    total += offers[plant][shelf] else panic("that place wasn't offered")
  }

  expect (placed, total) == best_by_trying_all(offers, rooms)
}
