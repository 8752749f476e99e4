// The running count of rides. A ride is one passenger carried one way.
import ./group { Group, PersonId }
import ./spelling { name_key }
import ./trips { Car, Trip }

pub data Row { name: Text, given: Size = 0, taken: Size = 0, bought: Size = 0, sold: Size = 0 }

// This is positive for someone who has done more than their share.
pub fn Row.balance(self) -> Int { @given - @taken + @bought - @sold }

pub fn Row.net_bought(self) -> Int { @bought - @sold }

pub fn Row.net_given(self) -> Int { @given - @taken }

pub fn Row.rides_shared(self) -> Int { @given + @taken }

// This decides whose turn it is to drive. `monday` is the same person's row after Monday's
// settling. Later trades are left out, or someone who pays up each day would never be behind.
pub fn Row.standing(self, monday: Row) -> Int {
  claim result == monday.balance() + (@given - monday.given) - (@taken - monday.taken)

  @net_given() + monday.net_bought()
}

// A person's row is at their PersonId. Any later rows are of people who have left the group, whose
// rides still count toward the totals.
pub type Tally { pub readonly rows: List<Row> }
  claim @rows.sum(row => row.given) == @rows.sum(row => row.taken)
  claim @rows.sum(row => row.bought) == @rows.sum(row => row.sold)

pub fn Tally.new(group: Group) -> Tally {
  claim result.rows.size == group.people.size
  claim every id, person in group.people {
    result.rows[id] == Row { name: person.name, given: 0, taken: 0, bought: 0, sold: 0 }
  }

  Tally { rows: group.people.map(person => Row { name: person.name }) }
}

// Whether anyone has ever bought or sold a ride.
pub fn Tally.has_trades(self) -> Bool { @rows.any(row => row.bought > 0 or row.sold > 0) }

pub type Unbalanced = rides(given: Int, taken: Int) | trades(bought: Int, sold: Int)

pub spec fn is_same_name(a: Str, b: Str) -> Bool { name_key(a) == name_key(b) }

pub spec fn is_member(group: Group, name: Str) -> Bool {
  any person in group.people { is_same_name(person.name, name) }
}

// A group file is refused unless this is true of everyone.
pub spec fn has_own_name(group: Group, id: Int) -> Bool {
  group.people.get(id) is some(person) and every other_id, other in group.people {
    other_id == id or not is_same_name(other.name, person.name)
  }
}

// Each person has the rides that are under their name in `history`, and nobody else's.
pub spec fn credits_by_name(group: Group, history: [Row], rows: [Row]) -> Bool {
  rows.size >= group.people.size and every id, person in group.people {
    rows[id].name == person.name
      and if has_own_name(group, id) {
        rows[id].given == given_under(history, person.name)
          and rows[id].taken == taken_under(history, person.name)
          and rows[id].bought == bought_under(history, person.name)
          and rows[id].sold == sold_under(history, person.name)
      }
  }
}

spec fn given_under(history: [Row], name: Str) -> Int {
  history.sum(row => if is_same_name(name, row.name) { row.given } else { 0 })
}

spec fn taken_under(history: [Row], name: Str) -> Int {
  history.sum(row => if is_same_name(name, row.name) { row.taken } else { 0 })
}

spec fn bought_under(history: [Row], name: Str) -> Int {
  history.sum(row => if is_same_name(name, row.name) { row.bought } else { 0 })
}

spec fn sold_under(history: [Row], name: Str) -> Int {
  history.sum(row => if is_same_name(name, row.name) { row.sold } else { 0 })
}

// Carries on from an earlier tally's rows, which are matched to the group by name.
pub fn Tally.resume(group: Group, history: [Row]) -> Tally {
  claim fails
    == (history.sum(row => row.given) != history.sum(row => row.taken)
      or history.sum(row => row.bought) != history.sum(row => row.sold))

  claim if succeeds {
    result.rows.sum(row => row.given) == history.sum(row => row.given)
      and result.rows.sum(row => row.bought) == history.sum(row => row.bought)
  }

  claim if succeeds { credits_by_name(group, history, result.rows) }

  // Those who have left keep their rows.
  claim if succeeds {
    result.rows[group.people.size..] == history.filter(row => not is_member(group, row.name))
  }

  given = history.sum(row => row.given)
  taken = history.sum(row => row.taken)
  if given != taken { fail Unbalanced.rides(given, taken) }

  bought = history.sum(row => row.bought)
  sold = history.sum(row => row.sold)
  if bought != sold { fail Unbalanced.trades(bought, sold) }

  ids = ids_by_name_key(group)
  var rows = Tally(group).rows
  for at, earlier in history {
    invariant credits_by_name(group, history[..at], rows)
    invariant rows[group.people.size..]
      == history[..at].filter(row => not is_member(group, row.name))

    if ids.get(name_key(earlier.name)) is some(id) {
      rows[id].given += earlier.given
      rows[id].taken += earlier.taken
      rows[id].bought += earlier.bought
      rows[id].sold += earlier.sold
    } else {
      rows.push(earlier)
    }
  }

  Tally { rows }
}

fn ids_by_name_key(group: Group) -> Map<Text, PersonId> {
  claim every person in group.people { result.has(name_key(person.name)) }
  claim every key, id in result {
    id < group.people.size and name_key(group.people[id].name) == key
  }

  var ids = Map<Text, PersonId>()
  for id, person in group.people { ids[name_key(person.name)] = id }
  ids
}

pub spec fn rides_given(cars: [Car], id: Int) -> Int {
  cars.sum(car => given_in(car.to_work, id) + given_in(car.home, id))
}

pub spec fn rides_taken(cars: [Car], id: Int) -> Int {
  cars.sum(car => taken_in(car.to_work, id) + taken_in(car.home, id))
}

spec fn given_in(trip: Trip, id: Int) -> Int {
  if trip.stops[0].person == id { trip.stops.size - 1 } else { 0 }
}

spec fn taken_in(trip: Trip, id: Int) -> Int { trip.stops[1..].count(stop => stop.person == id) }

// Whether `after` is `before` with just the rides in these cars added, each to the right people.
pub spec fn counts_rides(before: Tally, cars: [Car], after: Tally) -> Bool {
  after.rows.size == before.rows.size and every id, row in before.rows {
    after.rows[id].name == row.name
      and after.rows[id].given == row.given + rides_given(cars, id)
      and after.rows[id].taken == row.taken + rides_taken(cars, id)
      and after.rows[id].bought == row.bought
      and after.rows[id].sold == row.sold
  }
}

pub fn Tally.record(edit self, cars: [Car]) {
  claim counts_rides(old self, cars, self)

  for car in cars {
    @record_trip(car.to_work)
    @record_trip(car.home)
  }
}

fn Tally.record_trip(edit self, trip: Trip) {
  claim @rows.size == (old @rows).size
  claim every id, row in old @rows {
    @rows[id].name == row.name
      and @rows[id].given == row.given + given_in(trip, id)
      and @rows[id].taken == row.taken + taken_in(trip, id)
      and @rows[id].bought == row.bought
      and @rows[id].sold == row.sold
  }

  for stop in trip.passengers() {
    @rows[trip.driver()].given += 1
    @rows[stop.person].taken += 1
  }
}

// Whether all that has changed is that people have bought or sold more rides.
pub spec fn only_trades(before: Tally, after: Tally) -> Bool {
  after.rows.size == before.rows.size and every id, row in before.rows {
    after.rows[id].name == row.name
      and after.rows[id].given == row.given
      and after.rows[id].taken == row.taken
      and after.rows[id].bought >= row.bought
      and after.rows[id].sold >= row.sold
  }
}

// Adds the rides that each row has bought and sold.
pub fn Tally.trade(edit self, bought: [Int], sold: [Int]) {
  proved require bought.size == @rows.size, sold.size == @rows.size, bought.sum() == sold.sum()
  claim @rows.size == (old @rows).size
  claim every id, row in old @rows {
    @rows[id].name == row.name
      and @rows[id].given == row.given
      and @rows[id].taken == row.taken
      and @rows[id].bought == row.bought + bought[id]
      and @rows[id].sold == row.sold + sold[id]
  }

  for id in 0..@rows.size {
    @rows[id].bought += bought[id]
    @rows[id].sold += sold[id]
  }
}
