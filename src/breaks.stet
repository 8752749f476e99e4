// The time that people have at home between shifts, and how much of it a shared ride may take. The
// hours are taken to repeat each week, which matters for a night shift on Sunday.
import ./clock { Weekday }
import ./group { Group, PersonId }
import ./travel { minutes_per_day }
import ./trips { Way }

// How long someone is at home between their work on `first` and on the next `second`, if they go
// straight there and back. It's none unless they work on both days.
pub fn minutes_at_home(group: Group, id: PersonId, first: Weekday, second: Weekday) -> Int? {
  claim never panics

  person = try group.people.get(id)
  earlier = try person.hours_on(first)
  later = try person.hours_on(second)
  days_apart = (Int(second) - Int(first) - 1).floor_mod(7) + 1
  round_trip =
    group.travel.minutes(travel.work, person.home) + group.travel.minutes(person.home, travel.work)
  later.start + days_apart * minutes_per_day - earlier.end - round_trip
}

// Someone who would have to set out for one day's work before they're home from the last.
pub data Clash { person: PersonId, first: Weekday, second: Weekday }

pub spec fn is_clash(group: Group, id: PersonId, first: Weekday, second: Weekday) -> Bool {
  minutes_at_home(group, id, first, second) is some(minutes) and minutes < 0
}

pub spec fn has_no_clash(group: Group) -> Bool {
  every id in 0..group.people.size {
    every first: Weekday {
      every second: Weekday { not is_clash(group, id, first, second) }
    }
  }
}

pub fn find_clash(group: Group) -> Clash? {
  claim if result is some(clash) {
    is_clash(group, clash.person, clash.first, clash.second)
  } else {
    has_no_clash(group)
  }

  for person in 0..group.people.size {
    for first in Weekday.all {
      for second in Weekday.all {
        minutes = minutes_at_home(group, person, first, second) else continue
        if minutes < 0 { return Clash { person, first, second } }
      }
    }
  }

  none
}

const minutes_per_week = 7 * minutes_per_day

pub type Leeway = Int where 0 <= it <= minutes_per_week

// The minutes that waiting and detours may add to one of someone's trips. The trips on either side
// of a break each get half of it, so that each day can be planned by itself.
pub fn leeway(group: Group, day: Weekday, way: Way, id: PersonId) -> Leeway {
  claim every other: Weekday {
    if break_beside(group, day, way, id, other) is some(minutes) { 2 * result <= max(minutes, 0) }
  }

  claim never panics
  claim terminates

  var shortest = minutes_per_week
  for other in Weekday.all {
    minutes = break_beside(group, day, way, id, other) else continue
    shortest = min(shortest, minutes)
  }

  max(shortest, 0) / 2
}

// The time at home that a trip to work ends, or that a trip home begins.
pub fn break_beside(group: Group, day: Weekday, way: Way, id: PersonId, other: Weekday) -> Int? {
  match way {
    :to_work => minutes_at_home(group, id, other, day)
    :home => minutes_at_home(group, id, day, other)
  }
}
