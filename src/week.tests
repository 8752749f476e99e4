import random
import ./breaks { Clash }
import ./group_file { read_group }
import ./samples { car_owner, elm, fare, farm, numbered, person, worker }
import ./tally { Row }

// Returns each day's cars, as their riders to work and their riders home, driver first.
fn cars_by_day(text: Str) -> List<Text> {
  group = read_group(text)
  days = plan_week(group, Tally(group)).days.filter(day => not day.cars.is_empty())
  days.map(day => {
    day.cars.map(car => "{names(group, car.to_work)} / {names(group, car.home)}").join(", ")
  })
}

fn names(group: Group, trip: Trip) -> Text {
  trip.stops.map(stop => group.people[stop.person].name).join(" ")
}

test "someone who leaves later gets a different ride home" {
  text = elm
    + car_owner("Ann", "mon", hours: "8:00-16:00")
    + car_owner("Bob", "mon", hours: "10:00-18:00")
    + worker("Cy", "mon", hours: "8:00-18:00")
  expect cars_by_day(text) == ["Ann Cy / Ann, Bob / Bob Cy"]
}

test "with no ride home, there's no ride to work" {
  text =
    elm + car_owner("Ann", "mon", hours: "8:00-16:00") + worker("Cy", "mon", hours: "8:00-18:00")
  expect cars_by_day(text) == ["Ann / Ann"]
}

test "a car owner with no ride home drives" {
  text = elm
    + car_owner("Ann", "mon", hours: "8:00-16:00")
    + car_owner("Bob", "mon", hours: "8:00-18:00")
  expect cars_by_day(text) == ["Ann / Ann, Bob / Bob"]
}

fn are_within_two_days(driven: [Int]) -> Bool {
  driven.all(mine => driven.all(other => mine - other <= 2))
}

test "three neighbors with the same hours each drive twice in six days" {
  group = read_group(elm + numbered(3, name => car_owner(name, "mon-sat")))
  plan = plan_week(group, Tally(group))
  expect plan.days[..6].all(day => day.cars.size == 1)
  expect plan.closing.rows.all(row => row.given == 8 and row.taken == 8)
}

test "three neighbors with two-seat cars take turns to be the one who drives alone" {
  people = numbered(3, name => car_owner(name, "mon-sat", seats: 2))
  expect days_driven(elm + people, weeks: 1) == [4, 4, 4]
}

test "neighbors who are alike drive about as often as each other" {
  set_time_limit(120s)
  (size, seats) = (each(2..=9), each(2..=5))
  people = numbered(size, name => car_owner(name, "mon-sun", seats: seats))
  expect are_within_two_days(days_driven(elm + people, weeks: 4))
}

type Neighbors = Int where 2 <= it <= 9
type SharedSeats = Int where 2 <= it <= 9
type SmallDebt = Int where 0 <= it <= 8

test "neighbors who are alike take turns, however soon they pay up" (
  size: Neighbors,
  seats: SharedSeats,
  owe: SmallDebt,
  first: Weekday,
) {
  set_time_limit(120s)
  days = "{first.title}-{first.plus(4).title}"
  people = numbered(size, name => car_owner(name, days, "owe {owe}", seats: seats))
  expect are_within_two_days(days_driven(elm + fare("2.50") + people, weeks: 4))
}

test "neighbors who all decline to sell take the same turns as with no fare" (
  size: Neighbors,
  seats: SharedSeats,
  owe: SmallDebt,
) {
  set_time_limit(120s)
  people = numbered(size, name => car_owner(name, "mon-tue", seats: seats))
  declining = numbered(size, name => car_owner(name, "mon-tue", "owe {owe}\nsell no", seats: seats))
  expect cars_by_day(elm + fare("2.50") + declining) == cars_by_day(elm + people)
}

test "three neighbors with no `owe`, `owe 0` and `owe 2` drive 20 days each in twelve weeks" {
  people = car_owner("Ann", "mon-fri")
    + car_owner("Bob", "mon-fri", "owe 0")
    + car_owner("Cy", "mon-fri", "owe 2")
  expect days_driven(elm + fare("2.50") + people, weeks: 12) == [20, 20, 20]
}

test "two like neighbors share the driving, though a passenger only comes on two days" {
  set_time_limit(120s)
  people = car_owner("Ann", "mon-fri") + car_owner("Bob", "mon-fri") + worker("Cy", "mon,wed")
  driven = days_driven(elm + people, weeks: 12)
  expect driven.sum() == 60 and are_within_two_days(driven[..2])
}

test "like neighbors keep taking turns, with larger cars on Fridays or with `owe 0`" {
  set_time_limit(120s)
  (size, terms) = each((5, "car mon-thu 4\ncar fri 5"), (7, "car mon-fri 5\nowe 0"))
  people = numbered(size, name => worker(name, "mon-fri", terms))
  expect are_within_two_days(days_driven(elm + fare("2") + people, weeks: 12))
}

// A home, and the lines for working on some of `days`, with a car whose size varies if `has_car`.
fn random_week(days: [Weekday], has_car: Bool, edit rng: random.Rng) -> (Text, Text) {
  home = ["Elm", "Oak"][rng.below(2)]
  var lines = "lead 1000\n"
  for day in days {
    if rng.below(4) == 0 { continue }
    lines.add("hours {day.title} 9:00-17:00\n")
    if has_car { lines.add("car {day.title} {rng.between(2, 5)}\n") }
  }

  (home, lines)
}

type FewNeighbors = Int where 2 <= it <= 4

test "like neighbors stay within two days of each other, whoever else is in the group" (
  seed: u32,
  size: FewNeighbors,
) {
  set_time_limit(120s)
  var rng = random.new(seed), text = elm + "travel Oak Elm 3\n" + fare("1")
  days = Weekday.all[..4]
  shared_week = random_week(days, has_car: true, edit rng)
  for id in 0..size + rng.below(4) {
    (home, lines) = if id < size {
      shared_week
    } else {
      random_week(days, rng.below(3) == 0, edit rng)
    }

    terms = ["", "", "owe 0\n", "owe 2\nbudget 3\n", "sell no\n"][rng.below(5)]
    text.add(person("P{id}", lines + terms, home))
  }

  expect are_within_two_days(days_driven(text, weeks: 5)[..size])
}

// How many days each person drives, when the tally is carried from week to week.
fn days_driven(text: Str, weeks: Int) -> List<Int> {
  group = read_group(text)
  var counts = Tally(group), driven = List.filled(group.people.size, 0)
  for _ in 0..weeks {
    plan = plan_week(group, counts)
    for day in plan.days {
      for car in day.cars { driven[car.to_work.driver()] += 1 }
    }

    counts = plan.closing
  }

  driven
}

test "a driver who's past their lead limit only carries those without a car" {
  text = elm
    + farm
    + car_owner("Ann", "mon-wed", "lead 6", home: "Farm")
    + car_owner("Bob", "mon-wed", seats: 1)
    + worker("Cy", "mon-wed")
  expect cars_by_day(text)
    == ["Ann Cy Bob / Ann Cy Bob", "Ann Cy Bob / Ann Cy Bob", "Ann Cy / Ann Cy, Bob / Bob"]
}

// Only Ann can fetch Bob, and she stops once she's more than 6 rides ahead. `terms` are his.
fn days_shared(terms: Str) -> Int {
  people = car_owner("Ann", "mon-sun", "lead 6", home: "Farm") + car_owner("Bob", "mon-sun", terms)
  cars_by_day(elm + farm + fare("2.50") + people).count(cars => cars == "Ann Bob / Ann Bob")
}

test days_shared {
  ""                   => 2
  "owe 4"              => 2
  "owe 3"              => 7
  "owe 3\nbudget 7.49" => 3
  "owe 3\nbudget 7.50" => 4
}

test "the week is settled before Monday and after Sunday, and selling doesn't refill a budget" {
  // Bob rides on Monday and Sunday, and drives on Tuesday.
  people = worker("Ann", "sun-tue", "car sun-mon 2\nowe 0")
    + worker("Bob", "sun-tue", "car tue 2\nowe 0\nbudget 4")
  group = read_group(elm + fare("1") + people)
  opening = Tally.resume(group, [Row { name: "Ann", given: 1 }, Row { name: "Bob", taken: 1 }])
  plan = plan_week(group, opening)
  expect plan.days.map(day => day.evening.rows[1].bought) == [1, 3, 3, 3, 3, 3, 3]
  expect plan.closing.rows[1] == Row { name: "Bob", given: 2, taken: 5, bought: 4, sold: 2 }
}

test "a debt that finds no seller is bought off once someone who sells is ahead" {
  // Ann carries Bob on Monday, and Cy carries her on Wednesday.
  people = worker("Ann", "mon,wed", "car mon 2\nsell no")
    + worker("Bob", "mon", "owe 0")
    + car_owner("Cy", "wed", seats: 2)
  group = read_group(elm + fare("1") + people)
  plan = plan_week(group, Tally(group))
  expect plan.days.map(day => day.evening.rows[1].bought) == [0, 0, 0, 2, 2, 2, 2]
  expect plan.closing.rows.map(row => row.sold) == [0, 0, 2]
}

// Ann's drive takes 20 minutes each way.
fn clash_of(first: Str, second: Str) -> (Weekday, Weekday)? {
  group = read_group(elm + person("Ann", "hours {first}\nhours {second}\ncar mon-sun 4"))
  clash = try breaks.find_clash(group)
  (clash.first, clash.second)
}

test clash_of {
  "mon 22:00-6:00", "tue 6:40-12:00" => none
  "mon 22:00-6:00", "tue 6:39-12:00" => (:mon, :tue)
  "sun 22:00-6:00", "mon 5:00-12:00" => (:sun, :mon)
  "mon 23:55-23:50", "wed 0:10-8:00" => (:mon, :wed)
  "mon 22:00-6:00", "wed 5:00-12:00" => none
}

// Cy's night shift ends at 6:00 on Tuesday, with no ride, so he can't be home before 6:20. Ann
// would call 20 minutes before `start`.
fn passenger_clash(start: Str) -> Clash? {
  ann = car_owner("Ann", "tue", hours: "{start}-12:00")
  cy = person("Cy", "hours mon 22:00-6:00\nhours tue {start}-12:00")
  breaks.find_clash(read_group(elm + ann + cy))
}

test passenger_clash {
  "6:40" => none
  "6:39" => Clash { person: 1, first: :mon, second: :tue }
  "6:20" => Clash { person: 1, first: :mon, second: :tue }
  "6:19" => Clash { person: 1, first: :mon, second: :tue }
  "5:59" => Clash { person: 1, first: :mon, second: :tue }
}

// Ann would wait 15 minutes for Bob after Monday's night shift, and is due back at `start`.
fn night_before(start: Str) -> Text {
  bob = worker("Bob", "mon", hours: "22:00-6:15")
  ann = person("Ann", "hours mon 22:00-6:00\nhours tue {start}-12:00\ncar mon-tue 4")
  cars_by_day(elm + bob + ann)[0]
}

test night_before {
  "7:10" => "Ann Bob / Ann Bob"
  "7:09" => "Ann / Ann"
}

// Everyone works a night shift on `night`, and is due back soon after. `spare` has the minutes that
// each would have at home if they drove alone.
fn night_workers(night: Weekday, spare: [Int], edit rng: random.Rng) -> Group {
  var text = "travel Elm work 20 25\ntravel Oak work 22 23\ntravel Elm Oak 4\n"
  for id, minutes in spare {
    end = 360 + rng.below(15)
    text.add(person("P{id}", home: ["Elm", "Oak"][rng.below(2)]))
    text.add("hours {night.title} 22:00-{clock.time_text(night, end)}\n")
    text.add("hours {night.plus(1).title} {clock.time_text(night, end + 45 + minutes)}-12:00\n")
    if rng.below(3) > 0 { text.add("car mon-sun {2 + rng.below(3)}\n") }
  }

  read_group(text)
}

test "a week is refused only if the hours themselves leave no time to get home" (
  seed: u32,
  night: Weekday,
) {
  var rng = random.new(seed)
  spare = List.filled_by(4, _ => rng.between(-2, 30))
  group = night_workers(night, spare, edit rng)
  clash = breaks.find_clash(group)
  expect clash?.person == spare.find_where(minutes => minutes < 0)
  if clash is not none { return }

  // After a Sunday night, it's the next week's plan that says when to set out.
  first = plan_week(group, Tally(group))
  days = first.days + plan_week(group, first.closing).days
  for id in 0..spare.size {
    back = days[Int(night)].seat_of(id, :home) else continue
    again = days[Int(night) + 1].seat_of(id, :to_work) else continue
    expect back.door_time() <= again.door_time() + minutes_per_day
  }
}
