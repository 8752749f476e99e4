// Like neighbors take turns by the day. Standings alone don't see to that, since they count rides,
// and one day's driving can give more of those than another's.
import ./breaks
import ./clock { Weekday }
import ./group { Group, Person, PersonId }
import ./rules
import ./tally { Tally }
import ./trips { Car, Stop, Trip, Way }

part proofs/turns

// Either could take the other's part in any plan, but for the tally.
pub spec fn are_alike(a: Person, b: Person) -> Bool {
  (a.home, a.detour, a.wait, a.lead) == (b.home, b.detour, b.wait, b.lead) and every day: Weekday {
    a.hours_on(day) == b.hours_on(day) and a.seats_on(day) == b.seats_on(day)
  }
}

// Whether she has driven two more days than a like neighbor, going by the rides that they've taken.
// A wider gap may only mean that she joined later.
pub spec fn is_owed_a_turn(group: Group, morning: Tally, her: Int, him: Int) -> Bool {
  group.people.get(her) is some(she)
    and group.people.get(him) is some(he)
    and morning.rows.get(her) is some(hers)
    and morning.rows.get(him) is some(his)
    and are_alike(she, he)
    and 3 <= his.taken - hers.taken <= 4
}

// Nobody drives while someone who owes them a turn rides, unless a `lead` keeps them from swapping.
pub spec fn takes_turns(group: Group, day: Weekday, morning: Tally, cars: [Car]) -> Bool {
  every car in cars { may_drive(group, day, morning, cars, car.to_work.driver()) }
}

spec fn may_drive(group: Group, day: Weekday, morning: Tally, cars: [Car], her: PersonId) -> Bool {
  every car in cars {
    every stop in car.to_work.passengers() {
      not should_swap(group, day, morning, cars, her, stop.person)
    }
  }
}

spec fn should_swap(
  group: Group,
  day: Weekday,
  morning: Tally,
  cars: [Car],
  her: PersonId,
  him: PersonId,
) -> Bool {
  opaque
  is_owed_a_turn(group, morning, her, him) and leads_allow_swap(group, day, morning, cars, her, him)
}

// Whether every driver would be within their `lead` if these two swapped parts.
pub spec fn leads_allow_swap(
  group: Group,
  day: Weekday,
  morning: Tally,
  cars: [Car],
  a: PersonId,
  b: PersonId,
) -> Bool {
  every car in cars {
    lead_allows_swap(group, day, morning, car.to_work, a, b)
      and lead_allows_swap(group, day, morning, car.home, a, b)
  }
}

spec fn lead_allows_swap(
  group: Group,
  day: Weekday,
  morning: Tally,
  trip: Trip,
  a: PersonId,
  b: PersonId,
) -> Bool {
  driver = in_place_of(trip.driver(), a, b)
  every at in 1..trip.stops.size {
    rules.may_be_asked(group, day, morning, driver, in_place_of(trip.stops[at].person, a, b))
  }
}

pub fn in_place_of(id: PersonId, a: PersonId, b: PersonId) -> PersonId {
  if id == a { b } else if id == b { a } else { id }
}

// Has like neighbors swap parts until nobody drives out of turn.
pub fn take_turns(group: Group, day: Weekday, morning: Tally, take cars: List<Car>) -> List<Car> {
  proved require morning.rows.size >= group.people.size
  proved require rules.keeps_every_rule(group, day, morning, cars)
  claim rules.keeps_every_rule(group, day, morning, result)
  claim takes_turns(group, day, morning, result)

  // That adds no car, and leaves nobody out.
  claim result.size == (old cars).size, carry_the_same_people(group, old cars, result)
  claim never panics
  claim terminates

  while find_swap(group, day, morning, cars) is some((her, him)) {
    decreases room_for_swaps(morning, cars)

    spec before = cars
    cars = cars.map(car => Car {
      to_work: swapped(car.to_work, her, him),
      home: swapped(car.home, her, him),
    })

    proof swap_keeps_the_rules(group, day, morning, before, cars, her, him)
    proof nobody_drives_and_rides(group, day, before, him)
    proof swaps_run_out(group, morning, before, cars, her, him)
  }

  cars
}

fn swapped(trip: Trip, a: PersonId, b: PersonId) -> Trip {
  claim is_swapped(trip, result, a, b)
  claim never panics

  stops = trip.stops.map(stop => Stop { person: in_place_of(stop.person, a, b), time: stop.time })
  Trip { stops, at_work: trip.at_work }
}

// A driver, and a passenger who should drive in her place.
fn find_swap(group: Group, day: Weekday, morning: Tally, cars: [Car]) -> (PersonId, PersonId)? {
  proved require morning.rows.size >= group.people.size, are_in_the_group(group, cars)
  claim if result is some((her, him)) {
    drives(cars, her) and rides(cars, him) and should_swap(group, day, morning, cars, her, him)
  } else {
    takes_turns(group, day, morning, cars)
  }

  claim never panics

  for hers in cars {
    her = hers.to_work.driver()
    for done, his in cars {
      invariant every car in cars[..done] {
        every stop in car.to_work.passengers() {
          not should_swap(group, day, morning, cars, her, stop.person)
        }
      }

      for stop in his.to_work.passengers() {
        if needs_swap(group, day, morning, cars, her, stop.person) { return (her, stop.person) }
      }
    }
  }

  none
}

fn needs_swap(
  group: Group,
  day: Weekday,
  morning: Tally,
  cars: [Car],
  her: PersonId,
  him: PersonId,
) -> Bool {
  proved require max(her, him) < group.people.size <= morning.rows.size
  proved require are_in_the_group(group, cars)
  claim result == should_swap(group, day, morning, cars, her, him)
  claim never panics

  is_a_turn_ahead(group, morning, her, him) and cars.all(car => {
    not rules.exceeds_lead(group, day, morning, swapped(car.to_work, her, him))
      and not rules.exceeds_lead(group, day, morning, swapped(car.home, her, him))
  })
}

// The test for `is_owed_a_turn`.
pub fn is_a_turn_ahead(group: Group, morning: Tally, her: PersonId, him: PersonId) -> Bool {
  proved require max(her, him) < group.people.size <= morning.rows.size
  claim result == is_owed_a_turn(group, morning, her, him)
  claim never panics

  she = group.people[her]
  he = group.people[him]
  morning.rows[him].taken - morning.rows[her].taken is 3 | 4
    and (she.home, she.detour, she.wait, she.lead) == (he.home, he.detour, he.wait, he.lead)
    and she.hours == he.hours
    and she.seats == he.seats
}
