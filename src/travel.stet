// How long it takes to drive from one place to another.
import graph

part proofs/travel

// A place's number. The homes are numbered from 1.
pub type Place = Size

pub const work: Place = 0

pub const minutes_per_day = 24 * 60

// A length of time that someone gave us. A commute has to fit in a day.
pub type Minutes = Int where 0 <= it <= minutes_per_day

// A drive between two places, whose time may differ by direction.
pub data Road { start: Place, end: Place, there: Minutes, back: Minutes }

// No chain of roads joins this place to work.
pub data CutOff { place: Place }

// The quickest time between each pair of places. Since these are shortest paths, dropping a stop
// never makes a route longer, which the planner relies on.
pub type Travel { quickest: List<List<u32>> }
  claim every row in @quickest { row.size == @quickest.size }
  claim has_no_shortcut(@quickest)

// One road, driven one way.
pub spec data Leg { start: Place, end: Place, minutes: Minutes }

pub spec data Route { legs: List<Leg> }

pub spec fn Route.minutes(self) -> Int { @legs.sum(leg => leg.minutes) }

pub spec fn is_on_a_road(roads: [Road], start: Int, end: Int, minutes: Int) -> Bool {
  any road in roads {
    (road.start == start and road.end == end and road.there == minutes)
      or (road.end == start and road.start == end and road.back == minutes)
  }
}

// Whether these legs are a chain of roads from `start` to `end`.
pub spec fn joins(roads: [Road], legs: [Leg], start: Int, end: Int) -> Bool {
  last = legs.last() else return start == end
  last.end == end
    and is_on_a_road(roads, last.start, last.end, last.minutes)
    and joins(roads, legs[..legs.size - 1], start, last.start)
}

pub spec fn can_drive(roads: [Road], start: Int, end: Int, minutes: Int) -> Bool {
  any route: Route {
    joins(roads, route.legs, start, end) and route.minutes() == minutes
  }
}

// Some chain of roads takes just this long, and none is quicker.
pub spec fn is_quickest(roads: [Road], start: Int, end: Int, minutes: Int) -> Bool {
  can_drive(roads, start, end, minutes) and every route: Route {
    if joins(roads, route.legs, start, end) { minutes <= route.minutes() }
  }
}

pub spec fn is_cut_off(roads: [Road], start: Int, end: Int) -> Bool {
  every route: Route { not joins(roads, route.legs, start, end) }
}

pub fn Travel.new(place_count: Size, roads: [Road]) -> Travel {
  claim if succeeds { result.place_count() == place_count }
  claim if succeeds {
    every start in 0..place_count {
      every end in 0..place_count {
        is_quickest(roads, start, end, result.known_minutes(start, end))
      }
    }
  }

  claim if fails CutOff { place } {
    any start in 0..place_count { is_cut_off(roads, start, place) }
  }

  var edges = List<(Int, Int)>(), costs = List<u32>()
  for at, road in roads {
    invariant lists_both_ways(roads[..at], edges, costs)

    edges.extend([(road.start, road.end), (road.end, road.start)])
    costs.extend([u32(road.there), u32(road.back)])
  }

  network = graph.Network.from_edges(place_count, edges) else panic("roads join known places")
  prove every road in roads { road.start < place_count and road.end < place_count }
  proof edges_are_roads(roads, edges, costs)

  // Work is place 0, so a place that's cut off is found on the first pass.
  var quickest = List<List<u32>>()
  for start in 0..place_count {
    invariant quickest.size == start
    invariant every from, row in quickest {
      row.size == place_count and is_quickest_row(roads, from, row)
    }

    paths = network.shortest_paths([start], costs)
    times = List.filled_by(place_count, end => paths.cost(end).map(cost => u32(cost)))
    prove every end, time in times {
      if time is some(minutes) { paths.cost_spec(end) == minutes } else { not paths.has_path(end) }
    }

    // No one road improves on the paths, so no chain of roads does.
    prove every at, edge in edges { is_no_help(paths, edge.0, edge.1, costs[at]) } by {
      edge_is_no_help(network, paths, costs, edge.0, edge.1, at)
    }

    prove no_road_helps(roads, paths)
    prove follows_roads(roads, paths, start)
    proof no_route_helps(roads, paths, start)

    var row = List<u32>()
    for place, time in times {
      invariant row.size == place and every end in 0..place { paths.cost_spec(end) == row[end] }

      prove if time is none { is_cut_off(roads, start, place) }
      row.push(time else fail CutOff { place })
    }

    trace_back(proof_only(roads), paths, start)
    prove is_quickest_row(roads, start, row)
    quickest.push(row)
  }

  proof quickest_has_no_shortcut(roads, quickest)
  Travel { quickest }
}

// Follows each path back to `start`, visiting each place once. The library doesn't claim that its
// paths get there: for all that it says, they could go round a loop of roads that take 0 minutes.
fn trace_back(roads: ProofOnly<List<Road>>, paths: graph.ShortestPaths, start: Place) {
  proved require start < paths.node_count,
    paths.cost(start) == 0,
    follows_roads(roads, paths, start)
  proved require every place in 0..paths.node_count { paths.cost(place) is not none }
  claim every place in 0..paths.node_count { is_real(roads, paths, start, place) }

  proof can_stay(roads, start)

  // For each place, the first place whose path was seen to pass through it.
  var seen_from = List<Int>.filled(paths.node_count, paths.node_count)
  for end in 0..paths.node_count {
    var at: Place = end
    while at != start and seen_from[at] >= end {
      invariant if is_real(roads, paths, start, at) { is_real(roads, paths, start, end) }
      invariant every place, first in seen_from {
        first == paths.node_count
          or (first <= end
            and if first < end or is_real(roads, paths, start, at) {
              is_real(roads, paths, start, place)
            })
      }

      if seen_from[at] == end { panic("a shortest path has no loop") }
      seen_from[at] = end
      (previous, _) = paths.last_step(at) else panic("only the start has no step before it")
      proof step_is_real(roads, paths, start, at)
      at = previous
    }
  }
}

pub fn Travel.place_count(self) -> Size { @quickest.size }

pub fn Travel.minutes(self, start: Place, end: Place) -> Int {
  claim result == @known_minutes(start, end)

  @quickest[start][end]
}

// The same for claims, which need a value even for a place that doesn't exist.
pub spec fn Travel.known_minutes(self, start: Int, end: Int) -> Int { entry(@quickest, start, end) }

pub proof fn stop_saves_no_time(times: Travel, start: Int, stop: Place, end: Int) {
  require stop < times.place_count()
  claim times.known_minutes(start, end)
    <= times.known_minutes(start, stop) + times.known_minutes(stop, end)
}
