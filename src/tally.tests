import ./group_file { read_group }
import ./trips { Stop }

const three = "person Ann\nhome work\nperson Bob\nhome work\nperson Cy\nhome work"

fn trip_of(riders: [PersonId]) -> Trip {
  Trip { stops: riders.map(person => Stop { person, time: 0 }), at_work: 0 }
}

test "each passenger counts once for each way, and driving alone counts for nothing" {
  var tally = Tally(read_group(three))
  tally.record([
    Car { to_work: trip_of([0, 2]), home: trip_of([0]) },
    Car { to_work: trip_of([1]), home: trip_of([1, 2]) },
  ])
  tally.record([Car { to_work: trip_of([2, 0, 1]), home: trip_of([2, 1, 0]) }])
  expect tally.rows == [
    Row { name: "Ann", given: 1, taken: 2 },
    Row { name: "Bob", given: 1, taken: 2 },
    Row { name: "Cy", given: 4, taken: 2 },
  ]
  expect tally.rows.map(row => row.balance()) == [-1, -1, 2]
}

test "earlier rides go to the person with that name, whatever the order of the rows" {
  tally = Tally.resume(read_group(three), [
    Row { name: "Zed", given: 7 },
    Row { name: "CY", given: 1, taken: 2 },
    Row { name: "Al", taken: 5 },
    Row { name: "ann", given: 3, taken: 4 },
  ])
  expect tally.rows == [
    Row { name: "Ann", given: 3, taken: 4 },
    Row { name: "Bob" },
    Row { name: "Cy", given: 1, taken: 2 },
    Row { name: "Zed", given: 7 },
    Row { name: "Al", taken: 5 },
  ]
}
