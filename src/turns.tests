import random
import ./group_file { read_group }
import ./samples { car_owner, elm, fare }
import ./seating { Seating }
import ./tally { Row }
import ./turn_tracker { TurnTracker }

const ann = 0
const bob = 1
const cy = 2

// Ann, Bob and Cy, who are alike but for these terms.
fn neighbors(bob_terms: Str = "", cy_terms: Str = "") -> Group {
  people =
    car_owner("Ann", "mon") + car_owner("Bob", "mon", bob_terms) + car_owner("Cy", "mon", cy_terms)
  read_group(elm + fare("1") + people)
}

// Each person's rides given and taken.
fn tally_of(group: Group, counts: [(Int, Int); 3]) -> Tally {
  rows = List.filled_by(3, id => {
    Row { name: group.people[id].name, given: counts[id].0, taken: counts[id].1 }
  })

  with_totals_made_up(group, rows)
}

// Adds someone who has left, so that the totals match.
fn with_totals_made_up(group: Group, rows: [Row]) -> Tally {
  zed = Row { name: "Zed", given: rows.sum(row => row.taken), taken: rows.sum(row => row.given) }
  Tally.resume(group, rows + [zed])
}

// Who drives once turns are taken. Each car is given as its riders to work and its riders home.
fn drivers(
  group: Group,
  counts: [(Int, Int); 3],
  riders: [(List<PersonId>, List<PersonId>)],
) -> List<PersonId> {
  cars = riders.map(((there, back)) => Car {
    to_work: trips.timetable(group, :mon, :to_work, there),
    home: trips.timetable(group, :mon, :home, back),
  })

  take_turns(group, :mon, tally_of(group, counts), cars).map(car => car.to_work.driver())
}

// Ann was to carry the others, and she and Cy have taken ten rides.
fn driver_if_bob_took(rides: Int, group: Group) -> PersonId {
  drivers(group, [(0, 10), (0, rides), (0, 10)], [([ann, bob, cy], [ann, bob, cy])])[0]
}

test "only a gap of three or four rides passes the turn" {
  gap = each(-4..=8)
  expect driver_if_bob_took(10 + gap, neighbors()) == if gap is 3 | 4 { bob } else { ann }
}

fn driver_if_bob_says(lines: Str) -> PersonId {
  driver_if_bob_took(14, neighbors(bob_terms: lines))
}

test driver_if_bob_says {
  "owe 0\nbudget 5\nsell no"    => bob
  "detour 10\nwait 20\nlead 30" => bob
  "detour 11"                   => ann
  "wait 21"                     => ann
  "lead 31"                     => ann
  "hours sun 9:00-17:00"        => ann
  "car sun 4"                   => ann
}

test "the turn is passed on again if the new driver is owed one too" {
  car: List<PersonId> = [ann, bob, cy]
  expect drivers(neighbors(), [(0, 0), (0, 4), (0, 7)], [(car, car)]) == [cy]
}

test "a third person's `lead` can stop a swap, even on the way home" {
  (lead, driver) = each((6, bob), (5, ann))
  group = neighbors(cy_terms: "lead {lead}")
  expect drivers(group, [(0, 0), (8, 4), (6, 0)], [([ann, bob], [ann]), ([cy], [cy, bob])])
    == [driver, cy]
}

test "so can the new driver's `lead` over another passenger" {
  (taken, driver) = each((26, bob), (27, ann))
  car: List<PersonId> = [ann, bob, cy]
  expect drivers(neighbors(), [(0, 0), (8, 4), (0, taken)], [(car, car)]) == [driver]
}

// Has someone ride with any drivers who have a seat, or else drive.
fn seat_anywhere(edit plan: Seating, id: PersonId, edit rng: random.Rng) {
  there = plan.workers.filter_map(driver => plan.offer(driver, id, :to_work))
  back = plan.workers.filter_map(driver => plan.offer(driver, id, :home))
  if rng.choice(there) is some(first) and rng.choice(back) is some(second) {
    plan.ride(id, first, second)
  } else {
    plan.drive(id)
  }
}

test "a tracker knows who's out of turn as people are reseated and rounds are undone" (seed: u32) {
  var rng = random.new(seed), text: Text = elm, rows = List<Row>()
  for id in 0..16 {
    text.add(car_owner("P{id}", "mon", "lead {2 + id % 2}", seats: 3))
    rows.push(Row { name: "P{id}", given: rng.below(8), taken: rng.below(6) })
  }

  group = read_group(text)
  morning = with_totals_made_up(group, rows)
  var plan = Seating(group, :mon, morning, monday: morning)
  for id in 0..16 { seat_anywhere(edit plan, id, edit rng) }
  var tracker = TurnTracker(plan)
  tracker.follow(edit plan)

  for _ in 0..50 {
    var freed = List<PersonId>()
    plan.unseat(rng.below(16), edit freed)
    for id in freed { seat_anywhere(edit plan, id, edit rng) }

    cars = plan.cars()
    passengers = plan.workers.filter(id => not plan.is_driving(id))
    expected = cars.map(car => car.to_work.driver()).filter(her => {
      passengers.any(him => needs_swap(group, :mon, morning, cars, her, him))
    })

    expect tracker.drivers_out_of_turn(plan) == expected and tracker.recount(plan) == expected

    // Half of the rounds miss their limit by a minute, and are undone.
    var limit = plan.scoreboard.score(expected.size)
    limit.minutes -= rng.below(2)
    tracker.keep_unless_worse(edit plan, limit)
  }
}
