import random
import ./group { Money }
import ./group_file { read_group }
import ./samples { car_owner, elm, fare, farm, person, worker }
import ./trips
import ./week { cars_by_day, plan_week }

// A slow model of settling, in which buyers take one ride at a time from the highest balance among
// those who sell. `spent` has what each person has spent this week.
fn settle_slowly(group: Group, edit rows: List<Row>, edit spent: List<Money>) {
  fare = group.fare else return
  for id, person in group.people {
    owe = person.owe else continue
    while balance_of(rows[id]) < -owe {
      if person.budget is some(budget) and spent[id] + fare > budget { break }

      seller = highest_seller(group, rows) else break
      if balance_of(rows[seller]) <= 0 { break }  // Selling never takes a balance below zero.

      rows[seller].sold += 1
      rows[id].bought += 1
      spent[id] += fare
    }
  }
}

fn highest_seller(group: Group, rows: [Row]) -> Int? {
  var highest: Int? = none
  for id, row in rows {
    if id < group.people.size and not group.people[id].sells { continue }
    if highest is some(first) and balance_of(rows[first]) >= balance_of(row) { continue }
    highest = id
  }

  highest
}

fn balance_of(row: Row) -> Int { row.given - row.taken + row.bought - row.sold }

fn random_group(edit rng: random.Rng) -> Group {
  var text = "fare {["0.01", "1", "2.50", "3.33"][rng.below(4)]}\n"
  for id in 0..=rng.below(6) {
    text.add("person P{id}\nhome work\n")
    if rng.below(4) == 0 { continue }

    text.add("owe {rng.below(4)}\n")
    if rng.below(2) == 0 {
      text.add("budget {["0", "0.05", "7.49", "7.50", "20"][rng.below(5)]}\n")
    }
  }

  read_group(text)
}

// Some of these rows may be of people who have left.
fn random_history(edit rng: random.Rng) -> List<Row> {
  var rows = List.filled_by(1 + rng.below(8), id => Row { name: "P{id}" })
  for _ in 0..rng.below(12) {
    (first, second, rides) = (rng.below(rows.size), rng.below(rows.size), rng.below(9))
    if rng.below(3) == 0 {
      rows[first].bought += rides
      rows[second].sold += rides
    } else {
      rows[first].given += rides
      rows[second].taken += rides
    }
  }

  rng.shuffle(edit rows)
  rows
}

fn random_car(group: Group, edit rng: random.Rng) -> trips.Car {
  stops = List.filled_by(3, _ => trips.Stop { person: rng.below(group.people.size), time: 0 })
  trip = trips.Trip { stops, at_work: 0 }
  trips.Car { to_work: trip, home: trip }
}

test "a week of settling matches selling one ride at a time" (seed: u32) {
  var rng = random.new(seed)
  expect_week_to_match(random_group(edit rng), edit rng)
}

test "it matches when people decline to sell" (seed: u32) {
  var rng = random.new(seed), group = random_group(edit rng)
  for edit person in group.people { person.sells = rng.below(2) == 0 }
  expect_week_to_match(group, edit rng)
}

fn expect_week_to_match(group: Group, edit rng: random.Rng) {
  opening = Tally.resume(group, random_history(edit rng))
  var counts = copy opening, spent: List<Money> = List.filled(group.people.size, Money(0))
  for _ in 0..8 {
    var expected = copy counts.rows
    settle_slowly(group, edit expected, edit spent)
    settle(group, opening, edit counts)
    expect counts.rows == expected

    counts.record([random_car(group, edit rng)])
  }
}

// Ann declines to sell, and Bob and Cy both say `owe 0`. Zed has left. Returns their balances.
fn after_settling(balances: [Int]) -> List<Int> {
  group = read_group(
    "fare 1\nperson Ann\nhome work\nsell no\n"
      + "person Bob\nhome work\nowe 0\nperson Cy\nhome work\nowe 0"
  )
  history = List.filled_by(4, id => {
    name = ["Ann", "Bob", "Cy", "Zed"][id]
    Row { name, given: max(balances[id], 0), taken: max(-balances[id], 0) }
  })

  opening = Tally.resume(group, history)
  var counts = copy opening
  settle(group, opening, edit counts)
  counts.rows.map(balance_of)
}

// Nobody sells from zero or less, and the first buyer gets what there is.
test after_settling {
  [4, -4, 0, 0]                                => [4, -4, 0, 0]
  [9, -2, -3, -4]                              => [9, -2, -3, -4]
  [4, -4, -3, 3]                               => [4, -1, -3, 0]
  [2, -3, -4, 5]                               => [2, 0, -2, 0]
  [3, -6, 2, 1]                                => [3, -3, 0, 0]
  [-1, -3, 2, 2]                               => [-1, 0, 0, 1]
  [400_000_000, -1, -999_999_999, 600_000_000] => [400_000_000, 0, -400_000_000, 0]
}

test rides_to_sell {
  [], 0            => []
  [3, 3, -6], 0    => [0, 0, 0]
  [3, 3, -6], 1    => [1, 0, 0]
  [2, 3, -5], 2    => [1, 1, 0]
  [0, 3, 2, -5], 5 => [0, 3, 2, 0]
}

test "the largest `owe` buys nothing, whether its owner is ahead or behind" {
  lines = "home work\nowe {Int.max_value()}"
  group = read_group("fare 1\nperson Ann\n{lines}\nperson Bob\n{lines}")
  opening = Tally.resume(group, [Row { name: "Ann", given: 9 }, Row { name: "Bob", taken: 9 }])
  var counts = copy opening
  settle(group, opening, edit counts)
  expect counts.rows == opening.rows
}

// The rest of these tests settle in the course of a planned week.

// Only Ann can fetch Bob, and she stops once she's more than 6 rides ahead. `terms` are his.
fn days_shared(terms: Str) -> Int {
  people = car_owner("Ann", "mon-sun", "lead 6", home: "Farm") + car_owner("Bob", "mon-sun", terms)
  cars_by_day(elm + farm + fare("2.50") + people).count(cars => cars == "Ann Bob / Ann Bob")
}

test days_shared {
  ""                   => 2
  "owe 4"              => 2
  "owe 3"              => 7
  "owe 3\nbudget 7.49" => 3
  "owe 3\nbudget 7.50" => 4
}

test "the week is settled before Monday and after Sunday, and selling doesn't refill a budget" {
  // Bob rides on Monday and Sunday, and drives on Tuesday.
  people = worker("Ann", "sun-tue", "car sun-mon 2\nowe 0")
    + worker("Bob", "sun-tue", "car tue 2\nowe 0\nbudget 4")
  group = read_group(elm + fare("1") + people)
  opening = Tally.resume(group, [Row { name: "Ann", given: 1 }, Row { name: "Bob", taken: 1 }])
  plan = plan_week(group, opening)
  expect plan.days.map(day => day.evening.rows[1].bought) == [1, 3, 3, 3, 3, 3, 3]
  expect plan.closing.rows[1] == Row { name: "Bob", given: 2, taken: 5, bought: 4, sold: 2 }
}

test "a debt that finds no seller is bought off once someone who sells is ahead" {
  // Ann carries Bob on Monday, and Cy carries her on Wednesday.
  people = worker("Ann", "mon,wed", "car mon 2\nsell no")
    + worker("Bob", "mon", "owe 0")
    + car_owner("Cy", "wed", seats: 2)
  group = read_group(elm + fare("1") + people)
  plan = plan_week(group, Tally(group))
  expect plan.days.map(day => day.evening.rows[1].bought) == [0, 0, 0, 2, 2, 2, 2]
  expect plan.closing.rows.map(row => row.sold) == [0, 0, 2]
}
