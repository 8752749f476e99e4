import ./group_file { read_group }
import ./model { Cost, Town, Worker, lowest_cost, random_town }
import ./rules
import ./samples { person }
import ./tally { Row }
import ./week

fn place_name(place: Int) -> Text {
  if place == 0 { "work" } else { "home{place}" }
}

fn group_of(town: Town, days: Str = "mon") -> Group {
  var text = ""
  for start, row in town.travel_times {
    for end in 0..start {
      text.add(
        "travel {place_name(start)} {place_name(end)} {row[end]} {town.travel_times[end][start]}\n"
      )
    }
  }

  for id, worker in town.workers {
    text.add(person("P{id}", home: place_name(worker.home)))
    text.add(
      "hours {days} {clock.time_text(:mon, worker.start)}-{clock.time_text(:mon, worker.end)}\n"
    )
    text.add("detour {worker.detour}\nwait {worker.wait}\nlead {worker.lead}\n")
    if worker.seats > 0 { text.add("car {days} {worker.seats}\n") }
  }

  read_group(text)
}

fn tally_of(town: Town, group: Group) -> Tally {
  history = List.filled_by(town.workers.size, id => {
    Worker { given, taken, balance, .. } = town.workers[id]
    net_bought = balance - (given - taken)
    Row { name: "P{id}", given, taken, bought: max(net_bought, 0), sold: max(-net_bought, 0) }
  })

  Tally.resume(group, history)
}

fn planned_cost(town: Town) -> Cost {
  group = group_of(town)
  morning = tally_of(town, group)
  cost_of(group, :mon, town, choose_cars(group, :mon, morning, monday: morning))
}

fn Town.count_rides(edit self, cars: [Car]) {
  for trip in cars.flat_map(car => [car.to_work, car.home]) {
    driver = trip.stops[0].person
    for stop in trip.stops[1..] {
      @workers[driver].given += 1
      @workers[driver].standing += 1
      @workers[stop.person].taken += 1
      @workers[stop.person].standing -= 1
    }
  }
}

// Measures a day's plan as the model does.
fn cost_of(group: Group, day: Weekday, take town: Town, cars: [Car]) -> Cost {
  expect rules.broken_rule(group, day, tally_of(town, group), cars) is none

  town.count_rides(cars)
  Cost {
    left_out: group.people.size - cars.sum(car => car.to_work.stops.size),
    cars: cars.size,
    squared_standings: town.workers.sum(worker => worker.standing.pow(2)),
    squared_rides_shared: town.workers.sum(worker => (worker.given + worker.taken).pow(2)),
    squared_net_given: town.workers.sum(worker => (worker.given - worker.taken).pow(2)),
    minutes: cars.sum(car => {
      car.to_work.at_work - car.to_work.stops[0].time + car.home.stops[0].time - car.home.at_work
    }),
  }
}

type FewPeople = Int where 1 <= it <= 6

test "a small group gets the best plan there is" (seed: u32, size: FewPeople) {
  town = random_town(seed, size)
  expect planned_cost(town) == lowest_cost(town)
}

test "a small group with like neighbors gets the best plan in which they take turns" (
  seed: u32,
  size: FewPeople,
) {
  var rng = random.new(seed), town = random_town(seed, size)
  town.add_like_neighbors(edit rng)
  expect planned_cost(town) == lowest_cost(town)
}

test "two new drivers are tried at once, though one could ride with the other" {
  // The best plan for each of these towns needs that.
  town = random_town(each(604, 813, 2059, 2708), 4)
  expect planned_cost(town) == lowest_cost(town)
}

test "a longer drive is chosen if it gives a turn to someone who has shared less" {
  town = random_town(20, 6)
  expect planned_cost(town) == lowest_cost(town)
}

// The standings are counted here from the cars. Only the rides bought and sold, which are proved,
// are taken from the plan's tallies.
test "a small group that pays for rides gets the best plan each day" (
  seed: u32,
  size: FewPeople,
  works_monday: Bool,
) {
  var rng = random.new(seed), town = random_town(seed, size)
  town.add_paid_rides(edit rng)
  var group = group_of(town, if works_monday { "mon-wed,sun" } else { "tue,thu-sat" })
  group.fare = 1
  for id in 0..size {
    if rng.below(4) > 0 { group.people[id].owe = rng.below(3) }
    if rng.below(4) == 0 { group.people[id].budget = 3 }
  }

  for day in week.plan_week(group, tally_of(town, group)).days {
    for id, edit worker in town.workers {
      Row { bought, sold, .. } = day.evening.rows[id]
      worker.balance = worker.given - worker.taken + bought - sold
      if day.weekday is :mon { worker.standing = worker.balance }
    }

    if not group.people[0].works_on(day.weekday) { continue }
    expect cost_of(group, day.weekday, town, day.cars) == lowest_cost(town)
    town.count_rides(day.cars)
  }
}

type SomePeople = Int where 1 <= it <= 30

// No proof covers the score, and these groups are too large for the model.
test "the score stays true as people are reseated and rounds are undone" (
  seed: u32,
  size: SomePeople,
  has_trades: Bool,
) {
  var rng = random.new(seed), town = random_town(seed, size)
  if has_trades { town.add_paid_rides(edit rng) }
  group = group_of(town)
  monday = tally_of(town, group)
  if has_trades {  // Someone has bought rides since Monday too.
    for change in [3, -3] { town.workers[rng.below(size)].balance += change }
  }

  morning = tally_of(town, group)
  squares = town.workers.sum(worker => worker.standing.pow(2))
  shared_squares = town.workers.sum(worker => (worker.given + worker.taken).pow(2))
  net_squares = town.workers.sum(worker => (worker.given - worker.taken).pow(2))
  var search = Search(group, :mon, morning, monday)
  search.seat_everyone()
  for id in search.sharers() {
    search.reseat(search.pick_around(id))
    if rng.below(2) == 0 { search.seating.keep() } else { search.seating.undo() }
    Score { headcount, unevenness, minutes, .. } = search.score()
    expect cost_of(group, :mon, town, search.seating.cars()) == Cost {
      left_out: headcount.left_out,
      cars: headcount.cars,
      squared_standings: squares + unevenness.standing,
      squared_rides_shared: shared_squares + unevenness.rides_shared,
      squared_net_given: net_squares + unevenness.net_given,
      minutes,
    }
  }
}

// The lines for a driver who will wait two hours, and for someone who has no car.
fn patient_driver(seats: Int) -> Text { "hours mon 9:00-16:00\nwait 120\ncar mon {seats}\n" }

fn shift_worker(start: Int, end: Int, will_wait: Bool) -> Text {
  "hours mon {start}:00-{end}:00\n{if will_wait { "wait 60\n" } else { "" }}"
}

// How many of these people get to work on Monday, if they all live in one place.
fn people_carried(people: [Text]) -> Int {
  var text = "travel Town work 30\n"
  for id, lines in people { text.add(person("P{id}", lines, home: "Town")) }

  group = read_group(text)
  counts = Tally(group)
  choose_cars(group, :mon, counts, monday: counts).sum(car => car.to_work.stops.size)
}

// They only all fit if each car takes one shift to work, and one shift home.
fn fifteen_on_three_shifts() -> List<Text> {
  ends = [16, 17, 17, 18, 16, 16, 17, 18, 16, 17, 18, 18]
  List.filled(3, patient_driver(5))
    + List.filled_by(12, at => shift_worker(7 + at / 4, ends[at], will_wait: at is not 1 | 4 | 10))
}

test "offering to wait longer doesn't cost one of fifteen their ride" {
  expect people_carried(fifteen_on_three_shifts()) == 15
}

test "all fifteen ride, however they're listed" (seed: u32) {
  var rng = random.new(seed), people = fifteen_on_three_shifts()
  rng.shuffle(edit people)
  expect people_carried(people) == 15
}

type CarSize = Int where 2 <= it <= 5

// The group is made from a plan that fills three cars, and waiting longer only allows more plans.
test "three shifts with just enough seats all ride, whoever offers to wait" (
  seed: u32,
  seats: CarSize,
) {
  var rng = random.new(seed), people = List.filled(3, patient_driver(seats))
  var ends = List.filled_by(3 * (seats - 1), at => 16 + at % 3)
  rng.shuffle(edit ends)
  for at, end in ends {
    people.push(shift_worker(7 + at % 3, end, will_wait: rng.below(4) > 0))
  }

  rng.shuffle(edit people)
  expect people_carried(people) == people.size
}
