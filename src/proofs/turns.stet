// Why like neighbors can swap parts, why the swapping ends, and why that keeps them close.
part of turns

pub spec fn drives(cars: [Car], id: Int) -> Bool {
  any car in cars { car.to_work.driver() == id }
}

spec fn rides(cars: [Car], id: Int) -> Bool {
  any car in cars {
    any stop in car.to_work.passengers() { stop.person == id }
  }
}

spec fn are_in_the_group(group: Group, cars: [Car]) -> Bool {
  every car in cars {
    (every stop in car.to_work.stops { stop.person < group.people.size })
      and every stop in car.home.stops { stop.person < group.people.size }
  }
}

pub spec fn carry_the_same_people(group: Group, before: [Car], after: [Car]) -> Bool {
  every id in 0..group.people.size {
    rules.trips_to_work(after, id) == rules.trips_to_work(before, id)
  }
}

spec fn is_swapped(before: Trip, after: Trip, a: PersonId, b: PersonId) -> Bool {
  after.at_work == before.at_work
    and after.stops.size == before.stops.size
    and every at, stop in after.stops {
      stop.person == in_place_of(before.stops[at].person, a, b)
        and stop.time == before.stops[at].time
    }
}

spec fn are_swapped(before: [Car], after: [Car], a: PersonId, b: PersonId) -> Bool {
  after.size == before.size and every at, car in after {
    is_swapped(before[at].to_work, car.to_work, a, b)
      and is_swapped(before[at].home, car.home, a, b)
  }
}

proof fn swap_keeps_the_rules(
  group: Group,
  day: Weekday,
  morning: Tally,
  before: [Car],
  after: [Car],
  a: PersonId,
  b: PersonId,
) {
  require rules.keeps_every_rule(group, day, morning, before), are_swapped(before, after, a, b)
  require is_owed_a_turn(group, morning, a, b), leads_allow_swap(group, day, morning, before, a, b)
  require drives(before, a), rides(before, b)
  claim rules.keeps_every_rule(group, day, morning, after),
    carry_the_same_people(group, before, after)

  prove every id in 0..group.people.size {
    rules.trips_to_work(after, id) == rules.trips_to_work(before, id)
      and rules.trips_home(after, id) == rules.trips_home(before, id)
  } by {
    swap_trades_trips(before, after, a, b, id)
  }

  prove every at, car in after { rules.is_lawful_car(group, day, morning, car) } by {
    car_stays_lawful(group, day, morning, before[at], car, a, b)
  }
}

proof fn car_stays_lawful(
  group: Group,
  day: Weekday,
  morning: Tally,
  before: Car,
  after: Car,
  a: PersonId,
  b: PersonId,
) {
  require rules.is_lawful_car(group, day, morning, before), is_owed_a_turn(group, morning, a, b)
  require is_swapped(before.to_work, after.to_work, a, b), is_swapped(before.home, after.home, a, b)
  require lead_allows_swap(group, day, morning, before.to_work, a, b)
  require lead_allows_swap(group, day, morning, before.home, a, b)
  claim rules.is_lawful_car(group, day, morning, after)

  leeways_match(group, day, :to_work, a, b)
  leeways_match(group, day, :home, a, b)
  prove rules.suits_working_hours(group, day, after)
  prove rules.can_be_driven(group, after)
}

proof fn leeways_match(group: Group, day: Weekday, way: Way, a: PersonId, b: PersonId) {
  require max(a, b) < group.people.size, are_alike(group.people[a], group.people[b])
  claim breaks.leeway(group, day, way, a) == breaks.leeway(group, day, way, b)

  prove every other: Weekday {
    breaks.break_beside(group, day, way, a, other) == breaks.break_beside(group, day, way, b, other)
  }
}

proof fn swap_trades_trips(before: [Car], after: [Car], a: PersonId, b: PersonId, id: PersonId) {
  require are_swapped(before, after, a, b)
  decreases before.size
  claim rules.trips_to_work(after, id) == rules.trips_to_work(before, in_place_of(id, a, b))
  claim rules.trips_home(after, id) == rules.trips_home(before, in_place_of(id, a, b))

  if before.size > 0 {
    last = before.size - 1
    swap_trades_trips(before[..last], after[..last], a, b, id)
    swap_trades_stops(before[last].to_work.stops, after[last].to_work.stops, a, b, id)
    swap_trades_stops(before[last].home.stops, after[last].home.stops, a, b, id)
  }
}

proof fn swap_trades_stops(before: [Stop], after: [Stop], a: PersonId, b: PersonId, id: PersonId) {
  require after.size == before.size
  require every at, stop in after { stop.person == in_place_of(before[at].person, a, b) }
  decreases before.size
  claim after.count(stop => stop.person == id)
    == before.count(stop => stop.person == in_place_of(id, a, b))

  if before.size > 0 {
    swap_trades_stops(before[..before.size - 1], after[..before.size - 1], a, b, id)
  }
}

// Each swap hands a car to someone who has taken more rides, and no count is above a Size's limit.
spec fn room_for_swaps(morning: Tally, cars: [Car]) -> Int {
  claim result >= 0

  cars.sum(car => (1 << 56) - (morning.rows.get(car.to_work.driver())?.taken else 0))
}

proof fn swaps_run_out(
  group: Group,
  morning: Tally,
  before: [Car],
  after: [Car],
  a: PersonId,
  b: PersonId,
) {
  require are_swapped(before, after, a, b),
    is_owed_a_turn(group, morning, a, b),
    not drives(before, b)
  decreases before.size
  claim room_for_swaps(morning, after) <= room_for_swaps(morning, before) - Int(drives(before, a))

  if before.size > 0 {
    swaps_run_out(group, morning, before[..before.size - 1], after[..before.size - 1], a, b)
  }
}

proof fn nobody_drives_and_rides(group: Group, day: Weekday, cars: [Car], id: PersonId) {
  require rules.makes_round_trips(group, day, cars), id < group.people.size
  claim not (drives(cars, id) and rides(cars, id))

  rules.has_one_stop(group, day, cars, :to_work, id)
}

pub spec fn are_like_car_owners(group: Group, a: Int, b: Int) -> Bool {
  group.people.get(a) is some(one)
    and group.people.get(b) is some(other)
    and are_alike(one, other)
    and every day: Weekday {
      if one.works_on(day) { one.has_car_on(day) }
    }
}

// Whether she drives while he rides, though he owes her a turn, because of someone's `lead`.
pub spec fn lead_prevents_turn(
  group: Group,
  day: Weekday,
  morning: Tally,
  cars: [Car],
  her: PersonId,
  him: PersonId,
) -> Bool {
  drives(cars, her)
    and rides(cars, him)
    and is_owed_a_turn(group, morning, her, him)
    and not leads_allow_swap(group, day, morning, cars, her, him)
}

// Whether the tally shows that `a` has driven this many more days than `b`, two at most either way.
// Each such day gave `b` two more rides. An empty tally shows 0.
pub spec fn shows_close_days(counts: Tally, a: Int, b: Int, days: Int) -> Bool {
  counts.rows.get(a) is some(one)
    and counts.rows.get(b) is some(other)
    and other.taken - one.taken == 2 * days
    and -2 <= days <= 2
}

pub proof fn day_keeps_them_close(
  group: Group,
  day: Weekday,
  morning: Tally,
  cars: [Car],
  night: Tally,
  a: PersonId,
  b: PersonId,
  days: Int,
) {
  require rules.keeps_every_rule(group, day, morning, cars), takes_turns(group, day, morning, cars)
  require tally.counts_rides(morning, cars, night)
  require are_like_car_owners(group, a, b), shows_close_days(morning, a, b, days)
  require not lead_prevents_turn(group, day, morning, cars, a, b)
  require not lead_prevents_turn(group, day, morning, cars, b, a)
  claim shows_close_days(night, a, b, days + Int(drives(cars, a)) - Int(drives(cars, b)))

  drives_or_takes_two_rides(group, day, morning, cars, a)
  drives_or_takes_two_rides(group, day, morning, cars, b)
}

proof fn drives_or_takes_two_rides(
  group: Group,
  day: Weekday,
  morning: Tally,
  cars: [Car],
  id: PersonId,
) {
  require rules.keeps_every_rule(group, day, morning, cars), id < group.people.size
  require if group.people[id].works_on(day) { group.people[id].has_car_on(day) }
  claim Int(drives(cars, id)) + Int(rides(cars, id)) == Int(group.people[id].works_on(day))
  claim tally.rides_taken(cars, id) == 2 * Int(rides(cars, id))

  trips_are_drives_or_rides(cars, id)
}

proof fn trips_are_drives_or_rides(cars: [Car], id: PersonId) {
  require every car in cars { car.home.driver() == car.to_work.driver() }
  decreases cars.size

  spec driven = cars.count(car => car.to_work.driver() == id)
  claim rules.trips_to_work(cars, id) + rules.trips_home(cars, id)
    == 2 * driven + tally.rides_taken(cars, id)
  claim rules.trips_to_work(cars, id) >= driven,
    rides(cars, id) == (rules.trips_to_work(cars, id) > driven)

  if cars.size > 0 { trips_are_drives_or_rides(cars[..cars.size - 1], id) }
}
