// Shares out the room on the shelves. It knows nothing of leaves: it's offered the places that each
// plant may take, and chooses among those.
import graph

pub const full_score = 1_000_000

pub type Score = Int where 0 <= it <= full_score

// `offers[plant][shelf]` is what that place is worth to the plant, or none if it may not go there.
pub type Offers = List<Score?>

// Returns each plant's shelf, or none. It places as many plants as can be, and among the ways to do
// that, takes one with the highest total score.
pub fn choose(offers: [Offers], rooms: [Int]) -> List<Size?> {
  claim result.size == offers.size
  claim every plant, place in result {
    if place is some(shelf) {
      shelf < rooms.size and shelf < offers[plant].size and offers[plant][shelf] is not none
    }
  }

  claim every shelf, room in rooms { result.count(place => place == shelf) <= room }

  places = solve_as_flow(offers, rooms)
  if not is_allowed(places, offers, rooms) { panic("the flow used a place that it wasn't given") }
  places
}

fn is_allowed(places: [Size?], offers: [Offers], rooms: [Int]) -> Bool {
  if places.size != offers.size { return false }
  for plant, place in places {
    shelf = place else continue
    if shelf >= rooms.size or offers[plant].get(shelf) is not some(some(_)) { return false }
  }

  for shelf, room in rooms {
    if places.count(place => place == shelf) > room { return false }
  }

  true
}

data Edge { from: Int, to: Int, capacity: u32, cost: u32 }

// Each pot is one unit of flow from the source, through its plant and a shelf, to the sink. The
// largest flow places the most pots, and the cheapest such flow has the best score.
fn solve_as_flow(offers: [Offers], rooms: [Int]) -> List<Size?> {
  first_shelf = offers.size
  source = first_shelf + rooms.size
  sink = source + 1

  var edges = List<Edge>()
  for plant, scores in offers {
    edges.push(Edge { from: source, to: plant, capacity: 1, cost: 0 })
    for shelf, offer in scores {
      score = offer else continue
      edges.push(Edge {
        from: plant,
        to: first_shelf + shelf,
        capacity: 1,
        cost: u32(full_score - score),
      })
    }
  }

  for shelf, room in rooms {
    edges.push(Edge {
      from: first_shelf + shelf,
      to: sink,
      capacity: u32(min(room, offers.size)),
      cost: 0,
    })
  }

  network = graph.Network.from_edges(sink + 1, edges.map(edge => (edge.from, edge.to)))
    else panic("there are more than a billion pairs of a plant and a shelf")
  flow = network.min_cost_flow(
    source,
    sink,
    edges.map(edge => edge.capacity),
    edges.map(edge => edge.cost),
    offers.size,
  )

  var places = List<Size?>.filled(offers.size, none)
  for at, edge in edges {
    if edge.from < first_shelf and flow.edge_flows[at] > 0 {
      places[edge.from] = edge.to - first_shelf
    }
  }

  places
}
