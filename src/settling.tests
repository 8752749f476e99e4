import random
import ./group { Money }
import ./group_file { read_group }
import ./trips

// The ticket's rule, one ride at a time. `spent` has what each person has spent this week.
fn settle_slowly(group: Group, edit rows: List<Row>, edit spent: List<Money>) {
  fare = group.fare else return
  for id, person in group.people {
    owe = person.owe else continue
    while balance_of(rows[id]) < -owe {
      if person.budget is some(budget) and spent[id] + fare > budget { break }

      var seller = 0
      for other, row in rows {
        if balance_of(row) > balance_of(rows[seller]) { seller = other }
      }

      rows[seller].sold += 1
      rows[id].bought += 1
      spent[id] += fare
    }
  }
}

fn balance_of(row: Row) -> Int { row.given - row.taken + row.bought - row.sold }

fn random_group(edit rng: random.Rng) -> Group {
  var text = "fare {["0.01", "1", "2.50", "3.33"][rng.below(4)]}\n"
  for id in 0..=rng.below(6) {
    text.add("person P{id}\nhome work\n")
    if rng.below(4) == 0 { continue }

    text.add("owe {rng.below(4)}\n")
    if rng.below(2) == 0 {
      text.add("budget {["0", "0.05", "7.49", "7.50", "20"][rng.below(5)]}\n")
    }
  }

  read_group(text)
}

// Some of these rows may be of people who have left.
fn random_history(edit rng: random.Rng) -> List<Row> {
  var rows = List.filled_by(1 + rng.below(8), id => Row { name: "P{id}" })
  for _ in 0..rng.below(12) {
    (first, second, rides) = (rng.below(rows.size), rng.below(rows.size), rng.below(9))
    if rng.below(3) == 0 {
      rows[first].bought += rides
      rows[second].sold += rides
    } else {
      rows[first].given += rides
      rows[second].taken += rides
    }
  }

  rng.shuffle(edit rows)
  rows
}

fn random_car(group: Group, edit rng: random.Rng) -> trips.Car {
  stops = List.filled_by(3, _ => trips.Stop { person: rng.below(group.people.size), time: 0 })
  trip = trips.Trip { stops, at_work: 0 }
  trips.Car { to_work: trip, home: trip }
}

test "a week of settling matches selling one ride at a time" (seed: u32) {
  var rng = random.new(seed)
  group = random_group(edit rng)
  opening = Tally.resume(group, random_history(edit rng))
  var counts = copy opening, spent: List<Money> = List.filled(group.people.size, Money(0))
  for _ in 0..8 {
    var expected = copy counts.rows
    settle_slowly(group, edit expected, edit spent)
    settle(group, opening, edit counts)
    expect counts.rows == expected

    counts.record([random_car(group, edit rng)])
  }
}

test rides_to_sell {
  [], 0            => []
  [3, 3, -6], 0    => [0, 0, 0]
  [3, 3, -6], 1    => [1, 0, 0]
  [2, 3, -5], 2    => [1, 1, 0]
  [0, 3, 2, -5], 5 => [0, 3, 2, 0]
}

test "the largest `owe` buys nothing, whether its owner is ahead or behind" {
  lines = "home work\nowe {Int.max_value()}"
  group = read_group("fare 1\nperson Ann\n{lines}\nperson Bob\n{lines}")
  opening = Tally.resume(group, [Row { name: "Ann", given: 9 }, Row { name: "Bob", taken: 9 }])
  var counts = copy opening
  settle(group, opening, edit counts)
  expect counts.rows == opening.rows
}
