import ./group_file { read_group }
import ./model { Cost, Town, lowest_cost, random_town }
import ./rules
import ./tally { Row }

fn place_name(place: Int) -> Text {
  if place == 0 { "work" } else { "home{place}" }
}

fn group_of(town: Town) -> Group {
  var text = ""
  for start, row in town.given {
    for end in 0..start {
      text.add("travel {place_name(start)} {place_name(end)} {row[end]} {town.given[end][start]}\n")
    }
  }

  for id, worker in town.workers {
    text.add("person P{id}\nhome {place_name(worker.home)}\n")
    text.add(
      "hours mon {clock.time_text(:mon, worker.start)}-{clock.time_text(:mon, worker.end)}\n"
    )
    text.add("detour {worker.detour}\nwait {worker.wait}\nlead {worker.lead}\n")
    if worker.seats > 0 { text.add("car mon {worker.seats}\n") }
  }

  read_group(text)
}

// Plans the town's day, and measures the result as the model does.
fn planned_cost(town: Town) -> Cost {
  group = group_of(town)
  history = List.filled_by(town.workers.size, id => {
    Row { name: "P{id}", given: 50 + town.workers[id].balance, taken: 50 }
  })

  var counts = Tally.resume(group, history)
  cars = choose_cars(group, :mon, counts)
  expect rules.broken_rule(group, :mon, counts, cars) is none

  counts.record(cars)
  (
    town.workers.size - cars.sum(car => car.to_work.stops.size),
    cars.size,
    counts.rows.sum(row => row.balance().pow(2)),
    cars.sum(car => {
      car.to_work.at_work - car.to_work.stops[0].time + car.home.stops[0].time - car.home.at_work
    }),
  )
}

type FewPeople = Int where 1 <= it <= 6

test "a small group gets the best plan there is" (seed: u32, size: FewPeople) {
  town = random_town(seed, size)
  expect planned_cost(town) == lowest_cost(town)
}

// The best plan for each of these needs two new drivers at once, though one could ride with the
// other.
test "towns that an earlier search got wrong" {
  town = random_town(each(604, 813, 2059, 2708), 4)
  expect planned_cost(town) == lowest_cost(town)
}
