// How long it takes to drive from one place to another.
import graph

// A place's number. The homes are numbered from 1.
pub type Place = Size

pub const work: Place = 0

pub const minutes_per_day = 24 * 60

// A length of time that someone gave us. A commute has to fit in a day.
pub type Minutes = Int where 0 <= it <= minutes_per_day

// A drive between two places, whose time may differ by direction.
pub data Road { start: Place, end: Place, there: Minutes, back: Minutes }

// No chain of roads joins this place to work.
pub data CutOff { place: Place }

// The quickest time between each pair of places. Since these are shortest paths, dropping a stop
// never makes a route longer, which the planner relies on.
pub type Travel { quickest: List<List<u32>> }

pub fn Travel.new(place_count: Size, roads: [Road]) -> Travel {
  var edges = List<(Int, Int)>(), costs = List<u32>()
  for road in roads {
    edges.extend([(road.start, road.end), (road.end, road.start)])
    costs.extend([u32(road.there), u32(road.back)])
  }

  network = graph.Network.from_edges(place_count, edges) else panic("roads join known places")

  // Work is place 0, so a place that's cut off is found on the first pass.
  var quickest = List<List<u32>>()
  for start in 0..place_count {
    paths = network.shortest_paths([start], costs)
    var row = List<u32>()
    for place in 0..place_count { row.push(u32(paths.cost(place) else fail CutOff { place })) }
    quickest.push(row)
  }

  Travel { quickest }
}

pub fn Travel.minutes(self, start: Place, end: Place) -> Int {
  claim result == @known_minutes(start, end)

  @quickest[start][end]
}

// The same for claims, which need a value even for a place that doesn't exist.
pub spec fn Travel.known_minutes(self, start: Int, end: Int) -> Int {
  row = @quickest.get(start) else return 0
  row.get(end) else 0
}
