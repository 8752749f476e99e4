import ./group_file { read_group }
import ./model { Cost, Town, lowest_cost, random_town }
import ./rules
import ./tally { Row }

fn place_name(place: Int) -> Text {
  if place == 0 { "work" } else { "home{place}" }
}

fn group_of(town: Town) -> Group {
  var text = ""
  for start, row in town.given {
    for end in 0..start {
      text.add("travel {place_name(start)} {place_name(end)} {row[end]} {town.given[end][start]}\n")
    }
  }

  for id, worker in town.workers {
    text.add("person P{id}\nhome {place_name(worker.home)}\n")
    text.add(
      "hours mon {clock.time_text(:mon, worker.start)}-{clock.time_text(:mon, worker.end)}\n"
    )
    text.add("detour {worker.detour}\nwait {worker.wait}\nlead {worker.lead}\n")
    if worker.seats > 0 { text.add("car mon {worker.seats}\n") }
  }

  read_group(text)
}

fn tally_of(town: Town, group: Group) -> Tally {
  history = List.filled_by(town.workers.size, id => {
    Row { name: "P{id}", given: town.workers[id].given(), taken: town.workers[id].taken }
  })

  Tally.resume(group, history)
}

fn planned_cost(town: Town) -> Cost {
  group = group_of(town)
  morning = tally_of(town, group)
  cost_of(group, morning, choose_cars(group, :mon, morning))
}

// Measures a day's plan as the model does.
fn cost_of(group: Group, take counts: Tally, cars: [Car]) -> Cost {
  expect rules.broken_rule(group, :mon, counts, cars) is none

  counts.record(cars)
  (
    group.people.size - cars.sum(car => car.to_work.stops.size),
    cars.size,
    counts.rows.sum(row => row.balance().pow(2)),
    counts.rows.sum(row => (row.given + row.taken).pow(2)),
    cars.sum(car => {
      car.to_work.at_work - car.to_work.stops[0].time + car.home.stops[0].time - car.home.at_work
    }),
  )
}

type FewPeople = Int where 1 <= it <= 6

test "a small group gets the best plan there is" (seed: u32, size: FewPeople) {
  town = random_town(seed, size)
  expect planned_cost(town) == lowest_cost(town)
}

// The best plan for each of these needs two new drivers at once, though one could ride with the
// other.
test "towns that an earlier search got wrong" {
  town = random_town(each(604, 813, 2059, 2708), 4)
  expect planned_cost(town) == lowest_cost(town)
}

test "a longer drive is chosen if it gives a turn to someone who has shared less" {
  town = random_town(20, 6)
  expect planned_cost(town) == lowest_cost(town)
}

type SomePeople = Int where 1 <= it <= 30

// No proof covers the score, and these groups are too large for the model.
test "the score stays true as people are reseated and rounds are undone" (
  seed: u32,
  size: SomePeople,
) {
  town = random_town(seed, size)
  group = group_of(town)
  morning = tally_of(town, group)
  squares = morning.rows.sum(row => row.balance().pow(2))
  shared_squares = morning.rows.sum(row => (row.given + row.taken).pow(2))
  var search = Search(group, :mon, morning), rng = random.new(seed)
  search.seat_everyone()
  for id in search.sharers() {
    search.reseat(search.pick_around(id))
    if rng.below(2) == 0 { search.seating.keep() } else { search.seating.undo() }
    score = search.seating.score
    (balances, sharing) = (squares + score.unevenness, shared_squares + score.uneven_sharing)
    expect (score.left_out, score.cars, balances, sharing, score.minutes)
      == cost_of(group, morning, search.seating.cars())
  }
}
