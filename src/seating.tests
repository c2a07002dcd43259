import random

test "a plant gives up its best shelf if that lets another in" {
  expect choose([[full_score, 1], [1, none]], [1, 1]) == [1, 0]
}

test "the last place goes to the plant that gains most from it" {
  expect choose([[5], [9], [7]], [1]) == [none, 0, none]
}

test "no plants, no shelves, no room and endless room" {
  expect choose([], [3]) == []
  expect choose([[], []], []) == [none, none]
  expect choose([[5]], [0]) == [none]
  expect choose([[0], [5]], [Int.max_value()]) == [0, 0]
}

test "the check refuses a crowded shelf, a place that wasn't offered and a lost plant" {
  offers: List<Offers> = [[1, none], [1, 1]]
  expect is_allowed([0, 1], offers, [1, 1])
  expect not is_allowed([0, 0], offers, [1, 1])
  expect not is_allowed([1, 0], offers, [1, 1])
  expect not is_allowed([0, 2], offers, [1, 1])
  expect not is_allowed([0], offers, [1, 1])
}

test "no marking of the shelves excuses leaving out a plant that another could make way for" {
  offers: List<Offers> = [[1, 1], [1, none]]
  expect not is_bottleneck([each(true, false), each(true, false)], [0, none], offers, [1, 1])
  expect is_bottleneck([true, true], [0, none], offers, [1, 0])
  expect not is_bottleneck([true], [0, none], offers, [1, 0])
  expect is_bottleneck([false, false], [1, 0], offers, [1, 1])
}

// Tries every arrangement, and returns the most plants placed and their best total score.
fn best_by_trying_all(offers: [Offers], rooms: [Int]) -> (Int, Int) {
  scores = offers.first() else return (0, 0)
  var best = best_by_trying_all(offers[1..], rooms)
  for shelf, offer in scores {
    if offer is some(score) and rooms[shelf] > 0 {
      var left = copy rooms
      left[shelf] -= 1
      (placed, total) = best_by_trying_all(offers[1..], left)
      if (placed + 1, total + score) > best { best = (placed + 1, total + score) }
    }
  }

  best
}

fn random_offers(
  edit rng: random.Rng,
  plants: Int,
  shelves: Int,
  top_score: Score,
) -> List<Offers> {
  var offers = List<Offers>()
  for _ in 0..plants {
    var scores: Offers = []
    for _ in 0..shelves {
      score: Score = rng.between(0, top_score)
      scores.push(if rng.chance(0.6) { score } else { none })
    }

    offers.push(scores)
  }

  offers
}

// The number of plants that `choose` places, and their total score.
fn outcome_of_choice(offers: [Offers], rooms: [Int]) -> (Int, Int) {
  var placed = 0, total = 0
  for plant, place in choose(offers, rooms) {
    shelf = place else continue
    placed += 1
    total += offers[plant][shelf] else panic("that place wasn't offered")
  }

  (placed, total)
}

test "no arrangement is better than the one that's chosen" (seed: u64, has_ties: Bool) {
  var rng = random.new(seed)
  rooms = List.filled_by(rng.between(1, 4), _ => rng.below(4))
  plants = rng.between(1, 7)
  offers = random_offers(edit rng, plants, rooms.size, if has_ties { 2 } else { full_score })
  expect outcome_of_choice(offers, rooms) == best_by_trying_all(offers, rooms)
}

// The same as trying all, but of the arrangements that leave the same room, it keeps only the best.
fn best_by_room_left(offers: [Offers], rooms: [Int]) -> (Int, Int) {
  var best = Map<List<Int>, (Int, Int)>.of_pairs([(copy rooms, (0, 0))])
  for scores in offers {
    for room_left, (placed, total) in copy best {
      for shelf, offer in scores {
        score = offer else continue
        if room_left[shelf] == 0 { continue }
        var left = copy room_left
        left[shelf] -= 1
        if (placed + 1, total + score) > (best.get(left) else (0, 0)) {
          best[left] = (placed + 1, total + score)
        }
      }
    }
  }

  best.values().max_by(outcome => outcome) else panic("placing nobody is always possible")
}

test "no arrangement of up to 60 plants is better than the one that's chosen" (
  seed: u64,
  is_close: Bool,
) {
  var rng = random.new(seed)
  rooms = List.filled_by(3, _ => rng.below(12))
  plants = rng.between(20, 60)
  offers = random_offers(edit rng, plants, rooms.size, if is_close { 9 } else { full_score })
  expect outcome_of_choice(offers, rooms) == best_by_room_left(offers, rooms)
}
