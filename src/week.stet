// Plans the days in order, each from the tally that the day before left, once it's settled.
import ./breaks
import ./clock { Time, Weekday }
import ./group { Fare, Group, PersonId }
import ./payments
import ./rules
import ./search
import ./settling
import ./tally { Tally }
import ./travel { minutes_per_day }
import ./trips { Car, Trip, Way }
import ./turns

part proofs/week

// `morning` is the tally after settling, and `evening` has the day's rides added to it.
pub data Day { weekday: Weekday, morning: ProofOnly<Tally>, cars: List<Car>, evening: Tally }

// `days` runs from Monday to Sunday, and `closing` is Sunday's tally after settling once more.
pub data Week { opening: Tally, days: List<Day>, closing: Tally }

// Each day starts settled, keeps the rules, and adds just its own rides to the tally.
pub spec fn Week.keeps_every_rule(self, group: Group) -> Bool {
  @days.size == 7
    and settling.is_settled(group, @opening, @days[6].evening, @closing)
    and every at, day in @days {
      night_before = if at == 0 { @opening } else { @days[at - 1].evening }
      Int(day.weekday) == at
        and settling.is_settled(group, @opening, night_before, day.morning)
        and rules.keeps_every_rule(group, day.weekday, day.morning, day.cars)
        and turns.takes_turns(group, day.weekday, day.morning, day.cars)
        and tally.counts_rides(day.morning, day.cars, day.evening)
    }
}

pub fn plan_week(group: Group, opening: Tally) -> Week {
  proved require opening.rows.size >= group.people.size, breaks.has_no_clash(group)
  claim result.opening == opening and result.keeps_every_rule(group)
  claim every person in 0..group.people.size { result.leaves_time_to_get_home(group, person) }
  claim rules.broken_rule never returned some(_)

  // All week, standings count from Monday's settling, whether or not anyone works that day.
  claim before search.choose_cars(_, _, _, start) {
    settling.is_settled(group, opening, opening, start)
  }

  var days = List<Day>(), running = opening
  settling.settle(group, opening, edit running)
  monday = running
  for weekday in Weekday.all {
    spec morning = running
    cars = search.choose_cars(group, weekday, running, monday)

    // The proofs rule this out. It stays for builds that skip them, as the tests do.
    if rules.broken_rule(group, weekday, running, cars) is some(rule) {
      panic("the search broke the rule {rule.name}")
    }

    running.record(cars)
    days.push(Day { weekday, morning: proof_only(morning), cars, evening: running })
    settling.settle(group, opening, edit running)
  }

  week = Week { opening, days, closing: running }
  proof everyone_gets_home(week, group)
  week
}

// One person's part in a trip. Their stop is `trip.stops[at]`.
pub data Seat { trip: read Trip, at: Size }

pub fn Seat.door_time(self) -> Time { @trip.stops[@at].time }

// Whether some car that's going this way is at the person's door at this time.
pub spec fn Day.has_stop(self, person: Int, way: Way, time: Int) -> Bool {
  any car in @cars {
    any stop in car.trip(way).stops { stop.person == person and stop.time == time }
  }
}

pub spec fn Day.has_no_trip(self, person: Int, way: Way) -> Bool {
  every car in @cars {
    every stop in car.trip(way).stops { stop.person != person }
  }
}

pub fn Day.seat_of(self, person: PersonId, way: Way) -> Seat? {
  claim (result is none) == @has_no_trip(person, way)
  claim if result is some(seat) {
    seat.trip.stops.get(seat.at) is some(stop)
      and stop.person == person
      and @has_stop(person, way, stop.time)
  }

  for car in @cars {
    trip = car.trip(way)
    if trip.stops.find_where(stop => stop.person == person) is some(at) { return Seat { trip, at } }
  }

  none
}

// Whether this is when someone sets out for work, or gets home from it. Someone with no ride is
// given just the time to drive straight there or back.
pub spec fn Day.is_at_door(self, group: Group, person: Int, way: Way, time: Int) -> Bool {
  group.people.get(person) is some(worker)
    and worker.hours_on(@weekday) is some(hours)
    and if @has_no_trip(person, way) {
      minutes = way.known_leg(group.travel, worker.home, travel.work)
      time == if way is :to_work { hours.start - minutes } else { hours.end + minutes }
    } else {
      @has_stop(person, way, time)
    }
}

// Whether they get home from this day after they next set out for `later`.
pub spec fn Day.clashes_with(self, later: Day, group: Group, person: Int) -> Bool {
  (first, second) = (Int(@weekday), Int(later.weekday))
  days_apart = if second > first { second - first } else { second + 7 - first }
  any back: Time {
    @is_at_door(group, person, :home, back) and any leaves: Time {
      later.is_at_door(group, person, :to_work, leaves)
        and leaves + days_apart * minutes_per_day < back
    }
  }
}

pub spec fn Week.leaves_time_to_get_home(self, group: Group, person: Int) -> Bool {
  every earlier in @days {
    every later in @days { not earlier.clashes_with(later, group, person) }
  }
}
