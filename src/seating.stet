// Shares out the room on the shelves. It knows nothing of leaves: it's offered the places that each
// plant may take, and chooses among those.
import graph

pub const full_score = 1_000_000

pub type Score = Int where 0 <= it <= full_score

// `offers[plant][shelf]` is what that place is worth to the plant, or none if it may not go there.
pub type Offers = List<Score?>

// Each plant is unplaced or on a shelf that it's offered, and no shelf is crowded.
pub spec fn fits(places: [Size?], offers: [Offers], rooms: [Int]) -> Bool {
  places.size == offers.size
    and (every plant, place in places {
      if place is some(shelf) {
        shelf < rooms.size and shelf < offers[plant].size and offers[plant][shelf] is not none
      }
    })
    and every shelf, room in rooms { places.count(place => place == shelf) <= room }
}

pub spec fn placed(places: [Size?]) -> Int { places.count(place => place is not none) }

// Returns each plant's shelf, or none. It places as many plants as can be, and among the ways to do
// that, it takes one with the highest total score.
pub fn choose(offers: [Offers], rooms: [Int]) -> List<Size?> {
  claim fits(result, offers, rooms)
  claim every other: [Size?] {
    if fits(other, offers, rooms) { placed(other) <= placed(result) }
  }

  (places, bottleneck) = solve_as_flow(offers, rooms)
  if not is_allowed(places, offers, rooms) { panic("the flow used a place that it wasn't given") }
  if not is_bottleneck(bottleneck, places, offers, rooms) {
    panic("the flow left out a plant that it could have placed")
  }

  prove every other: [Size?] {
    if fits(other, offers, rooms) { placed(other) <= placed(places) }
  } by {
    none_places_more(bottleneck, places, other, offers, rooms)
  }

  places
}

fn is_allowed(places: [Size?], offers: [Offers], rooms: [Int]) -> Bool {
  claim result == fits(places, offers, rooms)

  if places.size != offers.size { return false }
  for plant, place in places {
    shelf = place else continue
    if shelf >= rooms.size or offers[plant].get(shelf) is not some(some(_)) { return false }
  }

  for shelf, room in rooms {
    if places.count(place => place == shelf) > room { return false }
  }

  true
}

// Whether the marked shelves show that no more plants can be placed. They're all full, and neither
// the plants on them nor those that are unplaced are offered any other shelf.
fn is_bottleneck(marked: [Bool], places: [Size?], offers: [Offers], rooms: [Int]) -> Bool {
  proved require fits(places, offers, rooms)
  claim result == shuts_out(marked, places, offers, rooms)

  if marked.size != rooms.size { return false }
  for shelf, room in rooms {
    if marked[shelf] and places.count(place => place == shelf) != room { return false }
  }

  for plant, place in places {
    if place is some(own) and not marked[own] { continue }
    for shelf, is_marked in marked {
      if not is_marked and offers[plant].get(shelf) is some(some(_)) { return false }
    }
  }

  true
}

spec fn is_on_marked(marked: [Bool], place: Size?) -> Bool {
  place is some(shelf) and shelf < marked.size and marked[shelf]
}

spec fn shuts_out(marked: [Bool], places: [Size?], offers: [Offers], rooms: [Int]) -> Bool {
  marked.size == rooms.size
    and (every shelf, room in rooms {
      if marked[shelf] { places.count(place => place == shelf) == room }
    })
    and every plant, place in places {
      if place is none or is_on_marked(marked, place) {
        every shelf, is_marked in marked {
          is_marked or shelf >= offers[plant].size or offers[plant][shelf] is none
        }
      }
    }
}

// Another arrangement can't put more plants on the marked shelves, as they're full. And it can only
// use the other shelves for plants that are on those already.
proof fn none_places_more(
  marked: [Bool],
  places: [Size?],
  other: [Size?],
  offers: [Offers],
  rooms: [Int],
) {
  require fits(places, offers, rooms), shuts_out(marked, places, offers, rooms)
  claim if fits(other, offers, rooms) { placed(other) <= placed(places) }

  if fits(other, offers, rooms) {
    fewer_on_marked(marked, places, other, marked.size)
    fewer_elsewhere(marked, places, other)
  }
}

proof fn fewer_on_marked(marked: [Bool], places: [Size?], other: [Size?], end: Int) {
  require 0 <= end <= marked.size
  require every shelf, is_marked in marked {
    if is_marked {
      other.count(place => place == shelf) <= places.count(place => place == shelf)
    }
  }

  claim other.count(place => is_on_marked(marked[..end], place))
    <= places.count(place => is_on_marked(marked[..end], place))

  if end > 0 {
    fewer_on_marked(marked, places, other, end - 1)

    // The last shelf adds its own pots to each side.
    one_more_shelf(marked, places, end - 1)

    // The prover doesn't need this side spelled out. It's kept so that a reader sees both halves.
    one_more_shelf(marked, other, end - 1)
  }
}

proof fn one_more_shelf(marked: [Bool], places: [Size?], shelf: Int) {
  require 0 <= shelf < marked.size
  claim places.count(place => is_on_marked(marked[..shelf + 1], place))
    == places.count(place => is_on_marked(marked[..shelf], place))
      + if marked[shelf] { places.count(place => place == shelf) } else { 0 }
}

proof fn fewer_elsewhere(marked: [Bool], places: [Size?], other: [Size?]) {
  require places.size == other.size
  require every plant, place in other {
    if place is not none and not is_on_marked(marked, place) {
      places[plant] is not none and not is_on_marked(marked, places[plant])
    }
  }

  claim placed(other) - other.count(place => is_on_marked(marked, place))
    <= placed(places) - places.count(place => is_on_marked(marked, place))

  if places.size > 0 {
    fewer_elsewhere(marked, places[..places.size - 1], other[..places.size - 1])
  }
}

data Edge { from: Int, to: Int, capacity: u32, cost: u32 }

// Each pot is one unit of flow from the source, through its plant and a shelf, to the sink. The
// largest flow places the most pots, and the cheapest such flow has the best score. This also
// marks the shelves that an unplaced plant could get to, directly or by moving others along.
fn solve_as_flow(offers: [Offers], rooms: [Int]) -> (List<Size?>, List<Bool>) {
  first_shelf = offers.size
  source = first_shelf + rooms.size
  sink = source + 1

  var edges = List<Edge>()
  for plant, scores in offers {
    edges.push(Edge { from: source, to: plant, capacity: 1, cost: 0 })
    for shelf, offer in scores {
      score = offer else continue
      edges.push(Edge {
        from: plant,
        to: first_shelf + shelf,
        capacity: 1,
        cost: u32(full_score - score),
      })
    }
  }

  for shelf, room in rooms {
    edges.push(Edge {
      from: first_shelf + shelf,
      to: sink,
      capacity: u32(min(room, offers.size)),
      cost: 0,
    })
  }

  network = graph.Network.from_edges(sink + 1, edges.map(edge => (edge.from, edge.to)))
    else panic("there are more than a billion pairs of a plant and a shelf")
  flow = network.min_cost_flow(
    source,
    sink,
    edges.map(edge => edge.capacity),
    edges.map(edge => edge.cost),
    offers.size,
  )

  var places = List<Size?>.filled(offers.size, none)
  for at, edge in edges {
    if edge.from < first_shelf and flow.edge_flows[at] > 0 {
      places[edge.from] = edge.to - first_shelf
    }
  }

  (places, copy flow.is_source_side[first_shelf..source])
}
