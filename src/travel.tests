fn road(start: Place, end: Place, minutes: Minutes) -> Road {
  Road { start, end, there: minutes, back: minutes }
}

test "each direction has its own time" {
  travel = Travel(2, [Road { start: 1, end: work, there: 25, back: 35 }])
  expect travel.minutes(1, work) == 25
  expect travel.minutes(work, 1) == 35
  expect travel.minutes(1, 1) == 0
}

test "a chain of roads fills in a missing time, and beats a slower one" {
  travel = Travel(4, [road(1, work, 20), road(2, 1, 5), road(3, 1, 2), road(3, work, 40)])
  expect travel.minutes(2, work) == 25
  expect travel.minutes(2, 3) == 7
  expect travel.minutes(3, work) == 22
}

test "a place with no way to work is refused" {
  expect Travel(4, [road(1, work, 20), road(2, 3, 5)]) fails CutOff { place: 2 }
}

test "a loop of roads that take no time" {
  travel = Travel(4, [road(1, 2, 0), road(2, 3, 0), road(3, 1, 0), road(3, work, 20)])
  expect travel.minutes(work, each(1..4)) == 20 and travel.minutes(1, 2) == 0
}

type FewPlaces = Int where 0 <= it < 5

test "dropping a stop never makes a route longer" (
  drawn: List<(FewPlaces, FewPlaces, Minutes, Minutes)>,
) {
  var roads = drawn.map(((start, end, there, back)) => Road { start, end, there, back })
  for home in 1..5 { roads.push(road(home, work, 600)) }
  travel = Travel(5, roads)
  for start in 0..5 {
    for stop in 0..5 {
      for end in 0..5 {
        expect travel.minutes(start, end) <= travel.minutes(start, stop) + travel.minutes(stop, end)
      }
    }
  }
}
