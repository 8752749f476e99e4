import random
import ./group_file { read_group }
import ./samples { car_owner, elm, fare, numbered, person, worker }
import ./seating { Seating }
import ./tally { Row }
import ./turn_tracker { TurnTracker }
import ./week { cars_by_day, plan_week }

const ann = 0
const bob = 1
const cy = 2

// Ann, Bob and Cy, who are alike but for these terms.
fn neighbors(bob_terms: Str = "", cy_terms: Str = "") -> Group {
  people =
    car_owner("Ann", "mon") + car_owner("Bob", "mon", bob_terms) + car_owner("Cy", "mon", cy_terms)
  read_group(elm + fare("1") + people)
}

// Each person's rides given and taken.
fn tally_of(group: Group, counts: [(Int, Int); 3]) -> Tally {
  rows = List.filled_by(3, id => {
    Row { name: group.people[id].name, given: counts[id].0, taken: counts[id].1 }
  })

  with_totals_made_up(group, rows)
}

// Adds someone who has left, so that the totals match.
fn with_totals_made_up(group: Group, rows: [Row]) -> Tally {
  zed = Row { name: "Zed", given: rows.sum(row => row.taken), taken: rows.sum(row => row.given) }
  Tally.resume(group, rows + [zed])
}

// Who drives once turns are taken. Each car is given as its riders to work and its riders home.
fn drivers(
  group: Group,
  counts: [(Int, Int); 3],
  riders: [(List<PersonId>, List<PersonId>)],
) -> List<PersonId> {
  cars = riders.map(((there, back)) => Car {
    to_work: trips.timetable(group, :mon, :to_work, there),
    home: trips.timetable(group, :mon, :home, back),
  })

  take_turns(group, :mon, tally_of(group, counts), cars).map(car => car.to_work.driver())
}

// Ann was to carry the others, and she and Cy have taken ten rides.
fn driver_if_bob_took(rides: Int, group: Group) -> PersonId {
  drivers(group, [(0, 10), (0, rides), (0, 10)], [([ann, bob, cy], [ann, bob, cy])])[0]
}

test "only a gap of three or four rides passes the turn" {
  gap = each(-4..=8)
  expect driver_if_bob_took(10 + gap, neighbors()) == if gap is 3 | 4 { bob } else { ann }
}

fn driver_if_bob_says(lines: Str) -> PersonId {
  driver_if_bob_took(14, neighbors(bob_terms: lines))
}

test driver_if_bob_says {
  "owe 0\nbudget 5\nsell no"    => bob
  "detour 10\nwait 20\nlead 30" => bob
  "detour 11"                   => ann
  "wait 21"                     => ann
  "lead 31"                     => ann
  "hours sun 9:00-17:00"        => ann
  "car sun 4"                   => ann
}

test "the turn is passed on again if the new driver is owed one too" {
  car: List<PersonId> = [ann, bob, cy]
  expect drivers(neighbors(), [(0, 0), (0, 4), (0, 7)], [(car, car)]) == [cy]
}

test "a third person's `lead` can stop a swap, even on the way home" {
  (lead, driver) = each((6, bob), (5, ann))
  group = neighbors(cy_terms: "lead {lead}")
  expect drivers(group, [(0, 0), (8, 4), (6, 0)], [([ann, bob], [ann]), ([cy], [cy, bob])])
    == [driver, cy]
}

test "so can the new driver's `lead` over another passenger" {
  (taken, driver) = each((26, bob), (27, ann))
  car: List<PersonId> = [ann, bob, cy]
  expect drivers(neighbors(), [(0, 0), (8, 4), (0, taken)], [(car, car)]) == [driver]
}

// Has someone ride with any drivers who have a seat, or else drive.
fn seat_anywhere(edit plan: Seating, id: PersonId, edit rng: random.Rng) {
  there = plan.workers.filter_map(driver => plan.offer(driver, id, :to_work))
  back = plan.workers.filter_map(driver => plan.offer(driver, id, :home))
  if rng.choice(there) is some(first) and rng.choice(back) is some(second) {
    plan.ride(id, first, second)
  } else {
    plan.drive(id)
  }
}

test "a tracker knows who's out of turn as people are reseated and rounds are undone" (seed: u32) {
  var rng = random.new(seed), text: Text = elm, rows = List<Row>()
  for id in 0..16 {
    text.add(car_owner("P{id}", "mon", "lead {2 + id % 2}", seats: 3))
    rows.push(Row { name: "P{id}", given: rng.below(8), taken: rng.below(6) })
  }

  group = read_group(text)
  morning = with_totals_made_up(group, rows)
  var plan = Seating(group, :mon, morning, monday: morning)
  for id in 0..16 { seat_anywhere(edit plan, id, edit rng) }
  var tracker = TurnTracker(plan)
  tracker.follow(edit plan)

  for _ in 0..50 {
    var freed = List<PersonId>()
    plan.unseat(rng.below(16), edit freed)
    for id in freed { seat_anywhere(edit plan, id, edit rng) }

    cars = plan.cars()
    passengers = plan.workers.filter(id => not plan.is_driving(id))
    expected = cars.map(car => car.to_work.driver()).filter(her => {
      passengers.any(him => needs_swap(group, :mon, morning, cars, her, him))
    })

    expect tracker.drivers_out_of_turn(plan) == expected and tracker.recount(plan) == expected

    // Half of the rounds miss their limit by a minute, and are undone.
    var limit = plan.scoreboard.score(expected.size)
    limit.minutes -= rng.below(2)
    tracker.keep_unless_worse(edit plan, limit)
  }
}

// The rest of these tests follow the turns through whole weeks.

// How many days each person drives, when the tally is carried from week to week.
fn days_driven(text: Str, weeks: Int) -> List<Int> {
  group = read_group(text)
  var counts = Tally(group), driven = List.filled(group.people.size, 0)
  for _ in 0..weeks {
    plan = plan_week(group, counts)
    for day in plan.days {
      for car in day.cars { driven[car.to_work.driver()] += 1 }
    }

    counts = plan.closing
  }

  driven
}

fn are_within_two_days(driven: [Int]) -> Bool {
  driven.all(mine => driven.all(other => mine - other <= 2))
}

test "three neighbors with the same hours each drive twice in six days" {
  group = read_group(elm + numbered(3, name => car_owner(name, "mon-sat")))
  plan = plan_week(group, Tally(group))
  expect plan.days[..6].all(day => day.cars.size == 1)
  expect plan.closing.rows.all(row => row.given == 8 and row.taken == 8)
}

test "three neighbors with two-seat cars take turns to be the one who drives alone" {
  people = numbered(3, name => car_owner(name, "mon-sat", seats: 2))
  expect days_driven(elm + people, weeks: 1) == [4, 4, 4]
}

test "neighbors who are alike drive about as often as each other" {
  set_time_limit(120s)
  (size, seats) = (each(2..=9), each(2..=5))
  people = numbered(size, name => car_owner(name, "mon-sun", seats: seats))
  expect are_within_two_days(days_driven(elm + people, weeks: 4))
}

type Neighbors = Int where 2 <= it <= 9
type SharedSeats = Int where 2 <= it <= 9
type SmallDebt = Int where 0 <= it <= 8

test "neighbors who are alike take turns, however soon they pay up" (
  size: Neighbors,
  seats: SharedSeats,
  owe: SmallDebt,
  first: Weekday,
) {
  set_time_limit(120s)
  days = "{first.title}-{first.plus(4).title}"
  people = numbered(size, name => car_owner(name, days, "owe {owe}", seats: seats))
  expect are_within_two_days(days_driven(elm + fare("2.50") + people, weeks: 4))
}

test "neighbors who all decline to sell take the same turns as with no fare" (
  size: Neighbors,
  seats: SharedSeats,
  owe: SmallDebt,
) {
  set_time_limit(120s)
  people = numbered(size, name => car_owner(name, "mon-tue", seats: seats))
  declining = numbered(size, name => car_owner(name, "mon-tue", "owe {owe}\nsell no", seats: seats))
  expect cars_by_day(elm + fare("2.50") + declining) == cars_by_day(elm + people)
}

test "three neighbors with no `owe`, `owe 0` and `owe 2` drive 20 days each in twelve weeks" {
  people = car_owner("Ann", "mon-fri")
    + car_owner("Bob", "mon-fri", "owe 0")
    + car_owner("Cy", "mon-fri", "owe 2")
  expect days_driven(elm + fare("2.50") + people, weeks: 12) == [20, 20, 20]
}

test "two like neighbors share the driving, though a passenger only comes on two days" {
  set_time_limit(120s)
  people = car_owner("Ann", "mon-fri") + car_owner("Bob", "mon-fri") + worker("Cy", "mon,wed")
  driven = days_driven(elm + people, weeks: 12)
  expect driven.sum() == 60 and are_within_two_days(driven[..2])
}

test "like neighbors keep taking turns, with larger cars on Fridays or with `owe 0`" {
  set_time_limit(120s)
  (size, terms) = each((5, "car mon-thu 4\ncar fri 5"), (7, "car mon-fri 5\nowe 0"))
  people = numbered(size, name => worker(name, "mon-fri", terms))
  expect are_within_two_days(days_driven(elm + fare("2") + people, weeks: 12))
}

// A home, and the lines for working on some of `days`, with a car whose size varies if `has_car`.
fn random_week(days: [Weekday], has_car: Bool, edit rng: random.Rng) -> (Text, Text) {
  home = ["Elm", "Oak"][rng.below(2)]
  var lines = "lead 1000\n"
  for day in days {
    if rng.below(4) == 0 { continue }
    lines.add("hours {day.title} 9:00-17:00\n")
    if has_car { lines.add("car {day.title} {rng.between(2, 5)}\n") }
  }

  (home, lines)
}

type FewNeighbors = Int where 2 <= it <= 4

test "like neighbors stay within two days of each other, whoever else is in the group" (
  seed: u32,
  size: FewNeighbors,
) {
  set_time_limit(120s)
  var rng = random.new(seed), text = elm + "travel Oak Elm 3\n" + fare("1")
  days = Weekday.all[..4]
  shared_week = random_week(days, has_car: true, edit rng)
  for id in 0..size + rng.below(4) {
    (home, lines) = if id < size {
      shared_week
    } else {
      random_week(days, rng.below(3) == 0, edit rng)
    }

    terms = ["", "", "owe 0\n", "owe 2\nbudget 3\n", "sell no\n"][rng.below(5)]
    text.add(person("P{id}", lines + terms, home))
  }

  expect are_within_two_days(days_driven(text, weeks: 5)[..size])
}
