// Like neighbors take turns by the day. Standings alone don't see to that, since they count rides,
// and one day's driving can give more of those than another's.
import ./clock { Weekday }
import ./group { Group, Person, PersonId }
import ./rules
import ./tally { Tally }
import ./trips { Car, Trip }

// Either could take the other's part in any plan, but for the tally.
pub spec fn are_alike(a: Person, b: Person) -> Bool {
  (a.home, a.detour, a.wait, a.lead) == (b.home, b.detour, b.wait, b.lead) and every day: Weekday {
    a.hours_on(day) == b.hours_on(day) and a.seats_on(day) == b.seats_on(day)
  }
}

// Whether she has driven two more days than a like neighbor, going by the rides that they've taken.
// A wider gap may only mean that she joined later.
pub spec fn is_owed_a_turn(group: Group, morning: Tally, her: Int, him: Int) -> Bool {
  group.people.get(her) is some(she)
    and group.people.get(him) is some(he)
    and morning.rows.get(her) is some(hers)
    and morning.rows.get(him) is some(his)
    and are_alike(she, he)
    and 3 <= his.taken - hers.taken <= 4
}

// Nobody drives while someone who owes them a turn rides, unless a `lead` keeps them from swapping.
pub spec fn takes_turns(group: Group, day: Weekday, morning: Tally, cars: [Car]) -> Bool {
  every hers in cars {
    every his in cars {
      every stop in his.to_work.passengers() {
        not (is_owed_a_turn(group, morning, hers.to_work.driver(), stop.person)
          and leads_allow_swap(group, day, morning, cars, hers.to_work.driver(), stop.person))
      }
    }
  }
}

// Whether every driver would be within their `lead` if these two swapped parts.
pub spec fn leads_allow_swap(
  group: Group,
  day: Weekday,
  morning: Tally,
  cars: [Car],
  a: PersonId,
  b: PersonId,
) -> Bool {
  every car in cars {
    lead_allows_swap(group, day, morning, car.to_work, a, b)
      and lead_allows_swap(group, day, morning, car.home, a, b)
  }
}

spec fn lead_allows_swap(
  group: Group,
  day: Weekday,
  morning: Tally,
  trip: Trip,
  a: PersonId,
  b: PersonId,
) -> Bool {
  driver = in_place_of(trip.driver(), a, b)
  every at in 1..trip.stops.size {
    rules.may_be_asked(group, day, morning, driver, in_place_of(trip.stops[at].person, a, b))
  }
}

spec fn in_place_of(id: PersonId, a: PersonId, b: PersonId) -> PersonId {
  if id == a { b } else if id == b { a } else { id }
}
