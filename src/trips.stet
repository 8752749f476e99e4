// What a day's plan is made of, and how a trip gets its times.
import ./clock { Hours, Time, Weekday }
import ./group { Group, PersonId }
import ./travel { Place, Travel }

pub table Way | title: Str {
  to_work     | "to work"
  home        | "home"
}

// When the car is at this person's door.
pub data Stop { person: PersonId, time: Time }

// One car going one way. The stops run from the driver's home toward work, so the driver is always
// first, and a trip home visits them in reverse. `at_work` is when the car arrives or leaves there.
pub data Trip { stops: List<Stop>, at_work: Time } where stops.size > 0

// One car's day. Its two trips can have different passengers.
pub data Car { to_work: Trip, home: Trip }

pub fn Trip.driver(self) -> PersonId { @stops[0].person }

pub fn Trip.passengers(self) -> [Stop] { @stops[1..] }

pub fn Car.trip(self, way: Way) -> read Trip {
  match way {
    :to_work => @to_work
    :home => @home
  }
}

// The time between two neighboring stops, where `inner` is the one on the side of work.
pub fn Way.leg_minutes(self, times: Travel, outer: Place, inner: Place) -> Int {
  claim result == @known_leg(times, outer, inner)

  match self {
    :to_work => times.minutes(outer, inner)
    :home => times.minutes(inner, outer)
  }
}

// The same for claims.
pub spec fn Way.known_leg(self, times: Travel, outer: Int, inner: Int) -> Int {
  if self is :to_work {
    times.known_minutes(outer, inner)
  } else {
    times.known_minutes(inner, outer)
  }
}

// Where stop number `at` is, on a trip by these riders. Work comes after the last.
pub spec fn place_of(group: Group, riders: [PersonId], at: Int) -> Int {
  rider = riders.get(at) else return travel.work
  group.people.get(rider)?.home else travel.work
}

// The time between the first rider's home and work, by way of the others' homes.
pub spec fn route_minutes(group: Group, way: Way, riders: [PersonId]) -> Int {
  claim result >= 0

  if riders.size == 0 { return 0 }
  way.known_leg(group.travel, place_of(group, riders, 0), place_of(group, riders, 1))
    + route_minutes(group, way, riders[1..])
}

// When someone's hours start, for a trip to work, or end, for a trip home.
pub spec fn due_at(group: Group, day: Weekday, way: Way, id: Int) -> Int {
  person = group.people.get(id) else return 0
  hours = person.hours_on(day) else return 0
  if way is :to_work { hours.start } else { hours.end }
}

// How long they spend at work outside their hours. It's negative if they're late, or leave early.
pub spec fn wait_of(group: Group, day: Weekday, way: Way, id: Int, at_work: Int) -> Int {
  due = due_at(group, day, way, id)
  if way is :to_work { due - at_work } else { at_work - due }
}

pub spec fn is_timetable(
  group: Group,
  day: Weekday,
  way: Way,
  riders: [PersonId],
  trip: Trip,
) -> Bool {
  has_their_stops = trip.stops.size == riders.size and every at, stop in trip.stops {
    minutes = route_minutes(group, way, riders[at..])
    stop.person == riders[at]
      and stop.time == if way is :to_work { trip.at_work - minutes } else { trip.at_work + minutes }
  }

  has_their_stops
    and (every id in riders { wait_of(group, day, way, id, trip.at_work) >= 0 })
    and any id in riders { trip.at_work == due_at(group, day, way, id) }
}

// Gives times to a trip by these riders, who are in the order of its stops and all work that day.
// The car arrives just as the first of them starts work, or leaves as the last one finishes.
pub fn timetable(group: Group, day: Weekday, way: Way, riders: [PersonId]) -> Trip {
  require riders.size > 0
  proved require every id in riders { group.people.get(id) is some(rider) and rider.works_on(day) }
  proved require route_minutes(group, way, riders) <= u32.max_value() + travel.minutes_per_day
  claim is_timetable(group, day, way, riders, result)
  claim never panics

  hours: List<Hours> = riders.map(id => group.people[id].hours_on(day) else panic("riders work"))
  meeting = match way {
    :to_work => hours.map(span => span.start).min()
    :home => hours.map(span => span.end).max()
  }

  at_work = meeting else panic("a trip has a driver")

  var stops = List<Stop>(), inner = travel.work, from_work = 0
  for at, person in reverse riders {
    invariant inner == place_of(group, riders, at) and stops.size == riders.size - at
    invariant from_work == route_minutes(group, way, riders[at..])
    invariant every back, stop in stops {
      minutes = route_minutes(group, way, riders[riders.size - 1 - back..])
      stop.person == riders[riders.size - 1 - back]
        and stop.time == if way is :to_work { at_work - minutes } else { at_work + minutes }
    }

    proof rest_is_no_longer(group, way, riders, at)
    home = group.people[person].home
    from_work += way.leg_minutes(group.travel, home, inner)
    time = if way is :to_work { at_work - from_work } else { at_work + from_work }
    stops.push(Stop { person, time })
    inner = home
  }

  stops.reverse()
  Trip { stops, at_work }
}

proof fn rest_is_no_longer(group: Group, way: Way, riders: [PersonId], at: Size) {
  require at <= riders.size
  claim route_minutes(group, way, riders[at..]) <= route_minutes(group, way, riders)

  if at > 0 { rest_is_no_longer(group, way, riders, at - 1) }
}
