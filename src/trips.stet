// What a day's plan is made of, and how a trip gets its times.
import ./clock { Hours, Time, Weekday }
import ./group { Group, PersonId }
import ./travel { Place, Travel }

pub table Way | title: Str {
  to_work     | "to work"
  home        | "home"
}

// When the car is at this person's door.
pub data Stop { person: PersonId, time: Time }

// One car going one way. The stops run from the driver's home toward work, so the driver is always
// first, and a trip home visits them in reverse. `at_work` is when the car arrives or leaves there.
pub data Trip { stops: List<Stop>, at_work: Time } where stops.size > 0

// One car's day. Its two trips can have different passengers.
pub data Car { to_work: Trip, home: Trip }

pub fn Trip.driver(self) -> PersonId { @stops[0].person }

pub fn Trip.passengers(self) -> [Stop] { @stops[1..] }

pub fn Car.trip(self, way: Way) -> read Trip {
  match way {
    :to_work => @to_work
    :home => @home
  }
}

// The time between two neighboring stops, where `inner` is the one on the side of work.
pub fn Way.leg_minutes(self, times: Travel, outer: Place, inner: Place) -> Int {
  match self {
    :to_work => times.minutes(outer, inner)
    :home => times.minutes(inner, outer)
  }
}

// Gives times to a trip by these riders, who are in the order of its stops and all work that day.
// The car arrives just as the first of them starts work, or leaves as the last one finishes.
pub fn timetable(group: Group, day: Weekday, way: Way, riders: [PersonId]) -> Trip {
  require riders.size > 0

  hours: List<Hours> = riders.map(id => group.people[id].hours_on(day) else panic("riders work"))
  meeting = match way {
    :to_work => hours.map(span => span.start).min()
    :home => hours.map(span => span.end).max()
  }

  at_work = meeting else panic("a trip has a driver")

  var stops = List<Stop>(), inner = travel.work, from_work = 0
  for _, person in reverse riders {
    home = group.people[person].home
    from_work += way.leg_minutes(group.travel, home, inner)
    time = if way is :to_work { at_work - from_work } else { at_work + from_work }
    stops.push(Stop { person, time })
    inner = home
  }

  stops.reverse()
  Trip { stops, at_work }
}
