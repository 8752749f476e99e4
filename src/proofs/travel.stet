// Why the table holds the quickest times, given what the graph library claims of its search.
part of travel

spec fn entry(table: [List<u32>], start: Int, end: Int) -> Int {
  row = table.get(start) else return 0
  row.get(end) else 0
}

spec fn has_no_shortcut(table: [List<u32>]) -> Bool {
  opaque
  every start in 0..table.size {
    every stop in 0..table.size {
      every end in 0..table.size {
        entry(table, start, end) <= entry(table, start, stop) + entry(table, stop, end)
      }
    }
  }
}

spec fn is_quickest_row(roads: [Road], start: Int, row: [u32]) -> Bool {
  every end, minutes in row { is_quickest(roads, start, end, minutes) }
}

spec fn lists_both_ways(roads: [Road], edges: [(Int, Int)], costs: [u32]) -> Bool {
  edges.size == 2 * roads.size and costs.size == edges.size and every at, road in roads {
    edges[2 * at] == (road.start, road.end)
      and costs[2 * at] == road.there
      and edges[2 * at + 1] == (road.end, road.start)
      and costs[2 * at + 1] == road.back
  }
}

proof fn edges_are_roads(roads: [Road], edges: [(Int, Int)], costs: [u32]) {
  require lists_both_ways(roads, edges, costs)
  claim every at, edge in edges { is_on_a_road(roads, edge.0, edge.1, costs[at]) }
}

// A drive from `from` to `to` in this many minutes wouldn't improve on the paths.
spec fn is_no_help(paths: graph.ShortestPaths, from: Int, to: Int, minutes: Int) -> Bool {
  if paths.has_path(from) {
    paths.has_path(to) and paths.cost_spec(to) <= paths.cost_spec(from) + minutes
  }
}

proof fn edge_is_no_help(
  network: graph.Network,
  paths: graph.ShortestPaths,
  costs: [u32],
  from: Int,
  to: Int,
  edge: Int,
) {
  require 0 <= edge < costs.size, network.has_numbered_edge(from, to, edge)
  require if paths.has_path(from) {
    network.out_edges_are_relaxed(paths, from, costs) and paths.cost_spec(from) <= u32.max_value()
  }

  claim is_no_help(paths, from, to, costs[edge])
}

spec fn no_road_helps(roads: [Road], paths: graph.ShortestPaths) -> Bool {
  every road in roads {
    is_no_help(paths, road.start, road.end, road.there)
      and is_no_help(paths, road.end, road.start, road.back)
  }
}

// Each path ends with a road, which accounts for the last part of its time.
spec fn follows_roads(roads: [Road], paths: graph.ShortestPaths, start: Int) -> Bool {
  every place in 0..paths.node_count {
    if place != start and paths.has_path(place) {
      paths.last_step(place) is some((previous, _))
        and previous < paths.node_count
        and is_on_a_road(roads, previous, place, paths.cost_spec(place) - paths.cost_spec(previous))
    }
  }
}

spec fn is_real(roads: [Road], paths: graph.ShortestPaths, start: Int, end: Int) -> Bool {
  can_drive(roads, start, end, paths.cost_spec(end))
}

proof fn can_stay(roads: [Road], place: Int) {
  claim can_drive(roads, place, place, 0)

  route = Route { legs: [] }
  prove joins(roads, route.legs, place, place) and route.minutes() == 0
}

proof fn can_follow(roads: [Road], route: Route, start: Int, end: Int) {
  require joins(roads, route.legs, start, end)
  claim can_drive(roads, start, end, route.minutes())
}

proof fn can_go_on(roads: [Road], start: Int, minutes: Int, leg: Leg) {
  require is_on_a_road(roads, leg.start, leg.end, leg.minutes)
  claim if can_drive(roads, start, leg.start, minutes) {
    can_drive(roads, start, leg.end, minutes + leg.minutes)
  }

  prove every route: Route {
    if joins(roads, route.legs, start, leg.start) and route.minutes() == minutes {
      can_drive(roads, start, leg.end, minutes + leg.minutes)
    }
  } by {
    can_follow(roads, Route { legs: route.legs + [leg] }, start, leg.end)
  }
}

proof fn step_is_real(roads: [Road], paths: graph.ShortestPaths, start: Int, end: Place) {
  require follows_roads(roads, paths, start),
    end < paths.node_count,
    end != start,
    paths.has_path(end)
  claim if paths.last_step(end) is some((previous, _)) and is_real(roads, paths, start, previous) {
    is_real(roads, paths, start, end)
  }

  if paths.last_step(end) is some((previous, _)) {
    so_far = paths.cost_spec(previous)
    can_go_on(roads, start, so_far, Leg {
      start: previous,
      end,
      minutes: paths.cost_spec(end) - so_far,
    })
  }
}

proof fn legs_are_no_help(
  roads: [Road],
  paths: graph.ShortestPaths,
  legs: [Leg],
  start: Int,
  end: Int,
) {
  require no_road_helps(roads, paths), joins(roads, legs, start, end)
  claim is_no_help(paths, start, end, legs.sum(leg => leg.minutes))

  if legs.last() is some(last) {
    legs_are_no_help(roads, paths, legs[..legs.size - 1], start, last.start)
  }
}

proof fn no_route_helps(roads: [Road], paths: graph.ShortestPaths, start: Int) {
  require no_road_helps(roads, paths)
  claim every end in 0..paths.node_count {
    every route: Route {
      if joins(roads, route.legs, start, end) { is_no_help(paths, start, end, route.minutes()) }
    }
  } by {
    legs_are_no_help(roads, paths, route.legs, start, end)
  }
}

proof fn routes_join(roads: [Road], first: [Leg], second: [Leg], start: Int, stop: Int, end: Int) {
  require joins(roads, first, start, stop), joins(roads, second, stop, end)
  claim joins(roads, first + second, start, end)

  if second.last() is some(last) {
    routes_join(roads, first, second[..second.size - 1], start, stop, last.start)
  }
}

proof fn no_stop_helps(
  roads: [Road],
  start: Int,
  stop: Int,
  end: Int,
  direct: Int,
  there: Int,
  onward: Int,
) {
  require is_quickest(roads, start, end, direct)
  require can_drive(roads, start, stop, there), can_drive(roads, stop, end, onward)
  claim direct <= there + onward

  prove every first: Route {
    every second: Route {
      if joins(roads, first.legs, start, stop) and joins(roads, second.legs, stop, end) {
        direct <= first.minutes() + second.minutes()
      }
    }
  } by {
    routes_join(roads, first.legs, second.legs, start, stop, end)
  }
}

proof fn quickest_has_no_shortcut(roads: [Road], table: [List<u32>]) {
  require every start, row in table {
    row.size == table.size and is_quickest_row(roads, start, row)
  }

  claim has_no_shortcut(table)

  prove every start in 0..table.size {
    every stop in 0..table.size {
      every end in 0..table.size {
        entry(table, start, end) <= entry(table, start, stop) + entry(table, stop, end)
      }
    }
  } by {
    no_stop_helps(
      roads,
      start,
      stop,
      end,
      entry(table, start, end),
      entry(table, start, stop),
      entry(table, stop, end),
    )
  }
}
