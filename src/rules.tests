import ./group_file { read_group }
import ./tally { Row }

// Fetching Cy costs Ann exactly her limit, and fetching Di a minute more.
const neighbors = """
  travel Elm work 20
  travel Oak work 20
  travel Ash work 20
  travel Elm Oak 5
  travel Elm Ash 6
  person Ann
    home Elm
    hours mon 9:00-17:00
    car mon 2
    detour 5
  person Bob
    home Elm
    hours mon 9:00-17:00
    car mon 4
  person Cy
    home Oak
    hours mon 9:20-16:40
  person Di
    home Ash
    hours mon 9:00-17:00
  person Ed
    home Elm
    hours mon 9:21-17:00
  person Flo
    home Elm
    hours mon 9:00-16:39
  """

// Each car is given as its riders to work and its riders home.
fn cars_of(riders: [(List<PersonId>, List<PersonId>)]) -> List<Car> {
  group = read_group(neighbors)
  riders.map(((there, back)) => Car {
    to_work: trips.timetable(group, :mon, :to_work, there),
    home: trips.timetable(group, :mon, :home, back),
  })
}

fn broken_on_monday(cars: [Car], history: [Row] = []) -> Rule? {
  group = read_group(neighbors)
  broken_rule(group, :mon, Tally.resume(group, history), cars)
}

fn verdict(riders: List<(List<PersonId>, List<PersonId>)>) -> Rule? {
  broken_on_monday(cars_of(riders))
}

test verdict {
  [([0, 1], [0, 1])]                   => none
  [([0, 2], [0]), ([1], [1, 2])]       => none
  [([0], [0])]                         => :round_trip
  [([0, 2], [0]), ([1], [1])]          => :round_trip
  [([0], [0, 2]), ([1], [1])]          => :round_trip
  [([0, 2], [0, 2]), ([1, 2], [1, 2])] => :round_trip
  [([0, 1], [0, 1]), ([1], [1])]       => :round_trip
  [([0, 1], [1, 0])]                   => :own_car
  [([0, 1], [0, 1]), ([2], [2])]       => :own_car
  [([0, 1, 2], [0, 1, 2])]             => :seats
  [([0, 3], [0]), ([1], [1, 3])]       => :detour
  [([0], [0, 3]), ([1, 3], [1])]       => :detour
  [([0, 4], [0, 4]), ([1], [1])]       => :working_hours
  [([0, 5], [0, 5]), ([1], [1])]       => :working_hours
}

test "a time that's a minute out is caught" {
  var cars = cars_of([([1, 0, 3], [1, 0, 3])])
  expect broken_on_monday(cars) is none

  edit trip = if each(true, false) { cars[0].to_work } else { cars[0].home }
  trip.stops[each(0..3)].time += each(-1, 1)
  expect broken_on_monday(cars) == :travel_times
}

test "nobody rides on a day off" {
  var group = read_group(neighbors)
  group.people[3].hours[0] = none
  expect broken_rule(group, :mon, Tally(group), cars_of([([1, 0, 3], [1, 0, 3])])) == :working_hours
}

test "a passenger's wait may take just half of their time at home" {
  // Cy would wait 20 minutes for Ann, and lives 20 minutes from work.
  var group = read_group(neighbors)
  (at_home, expected) = each((40, none), (39, some(Rule.leeway)))
  group.people[2].hours[6] = clock.Hours { start: 1320, end: 1440 + 560 - 40 - at_home }
  cars = cars_of([([0, 2], [0, 2]), ([1], [1])])
  expect broken_rule(group, :mon, Tally(group), cars) == expected
}

// Ann has given these rides, 10 of them to Bob. So she's 10 more than that ahead of him.
fn after_ann_gave(rides: Int) -> List<Row> {
  [
    Row { name: "Ann", given: rides },
    Row { name: "Bob", taken: 10 },
    Row { name: "Cy", taken: rides - 10 },
  ]
}

test "a driver can be just 30 rides ahead of a passenger who has a car" {
  cars = cars_of([([0, 1], [0, 1])])
  expect broken_on_monday(cars, after_ann_gave(20)) is none
  expect broken_on_monday(cars, after_ann_gave(21)) == :lead
}

test "rides bought and sold count toward the lead limit" {
  cars = cars_of([([0, 1], [0, 1])])
  (seller, buyer) = each((0, 2), (2, 1))
  var history = after_ann_gave(21)
  history[seller].sold = 1
  history[buyer].bought = 1
  expect broken_on_monday(cars, history) is none
}

test "the lead limit holds each way" {
  expect broken_on_monday(cars_of([([0, 1], [0])]), after_ann_gave(21)) == :lead
  expect broken_on_monday(cars_of([([0], [0, 1])]), after_ann_gave(21)) == :lead
}

test "someone who's far ahead can still ride, or carry someone without a car" {
  expect broken_on_monday(cars_of([([1, 0], [1, 0])]), after_ann_gave(99)) is none
  expect broken_on_monday(cars_of([([0, 2], [0, 2]), ([1], [1])]), after_ann_gave(99)) is none
}
