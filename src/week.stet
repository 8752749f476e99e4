// Plans the days in order, each from the tally that the day before left.
import ./clock { Time, Weekday }
import ./group { Group, PersonId }
import ./rules
import ./search
import ./tally { Tally }
import ./travel { minutes_per_day }
import ./trips { Car, Trip, Way }

part proofs/week

// `tally` is as it stands at the end of the day.
pub data Day { weekday: Weekday, cars: List<Car>, tally: Tally }

// `days` runs from Monday to Sunday.
pub data Week { opening: Tally, days: List<Day> }

// Each day keeps the rules, and adds just its own rides to the tally.
pub spec fn Week.keeps_every_rule(self, group: Group) -> Bool {
  @days.size == 7 and every at, day in @days {
    morning = if at == 0 { @opening } else { @days[at - 1].tally }
    Int(day.weekday) == at
      and rules.keeps_every_rule(group, day.weekday, morning, day.cars)
      and tally.counts_rides(morning, day.cars, day.tally)
  }
}

pub fn plan_week(group: Group, opening: Tally) -> Week {
  proved require opening.rows.size >= group.people.size
  claim result.opening == opening and result.keeps_every_rule(group)
  claim rules.broken_rule never returned some(_)

  var days = List<Day>(), running = opening
  for weekday in Weekday.all {
    cars = search.choose_cars(group, weekday, running)

    // The proofs rule this out. It stays for builds that skip them, as the tests do.
    if rules.broken_rule(group, weekday, running, cars) is some(rule) {
      panic("the search broke the rule {rule.name}")
    }

    running.record(cars)
    days.push(Day { weekday, cars, tally: running })
  }

  Week { opening, days }
}

pub fn Week.closing(self) -> read Tally { @days[@days.size - 1].tally }

// One person's part in a trip. Their stop is `trip.stops[at]`.
pub data Seat { trip: read Trip, at: Size }

pub fn Seat.door_time(self) -> Time { @trip.stops[@at].time }

// Whether some car that's going this way is at the person's door at this time.
pub spec fn Day.has_stop(self, person: Int, way: Way, time: Int) -> Bool {
  any car in @cars {
    any stop in car.trip(way).stops { stop.person == person and stop.time == time }
  }
}

pub spec fn Day.has_no_trip(self, person: Int, way: Way) -> Bool {
  every car in @cars {
    every stop in car.trip(way).stops { stop.person != person }
  }
}

pub fn Day.seat_of(self, person: PersonId, way: Way) -> Seat? {
  claim (result is none) == @has_no_trip(person, way)
  claim if result is some(seat) {
    seat.trip.stops.get(seat.at) is some(stop)
      and stop.person == person
      and @has_stop(person, way, stop.time)
  }

  for car in @cars {
    trip = car.trip(way)
    if trip.stops.find_where(stop => stop.person == person) is some(at) { return Seat { trip, at } }
  }

  none
}

// Someone who would have to set out for one day's work before they're home from the last.
pub data Clash { person: PersonId, first: Weekday, second: Weekday }

// Whether this is when someone sets out for work, or gets home from it. Someone with no ride is
// given just the time to drive straight there or back.
pub spec fn Day.is_at_door(self, group: Group, person: Int, way: Way, time: Int) -> Bool {
  group.people.get(person) is some(worker)
    and worker.hours_on(@weekday) is some(hours)
    and if @has_no_trip(person, way) {
      minutes = way.known_leg(group.travel, worker.home, travel.work)
      time == if way is :to_work { hours.start - minutes } else { hours.end + minutes }
    } else {
      @has_stop(person, way, time)
    }
}

// Whether they get home from day number `first` after they set out for the next `second`.
pub spec fn Week.clashes(self, group: Group, person: Int, first: Int, second: Int) -> Bool {
  days_apart = if second > first { second - first } else { second + 7 - first }
  @days.get(first) is some(earlier) and @days.get(second) is some(later) and any back: Time {
    earlier.is_at_door(group, person, :home, back) and any leaves: Time {
      later.is_at_door(group, person, :to_work, leaves)
        and leaves + days_apart * minutes_per_day < back
    }
  }
}

pub spec fn Week.leaves_time_to_get_home(self, group: Group, person: Int) -> Bool {
  every first in 0..7 {
    every second in 0..7 { not @clashes(group, person, first, second) }
  }
}

// Each day is planned by itself, so hours with almost no break between them can clash. The week is
// taken to repeat, which matters for a night shift on Sunday.
pub fn Week.find_clash(self, group: Group) -> Clash? {
  proved require @keeps_every_rule(group)
  claim if result is none {
    every person in 0..group.people.size { @leaves_time_to_get_home(group, person) }
  }

  claim if result is some(clash) {
    @clashes(group, clash.person, Int(clash.first), Int(clash.second))
  }

  for person in 0..group.people.size {
    absences = @absences_of(group, person)
    for at, earlier in absences {
      later = absences[(at + 1) % absences.size]
      days_apart = (Int(later.day) - Int(earlier.day) - 1).floor_mod(7) + 1
      if later.leaves + days_apart * minutes_per_day < earlier.returns {
        proof clash_shows_in_absences(self, group, person, earlier, later)
        return Clash { person, first: earlier.day, second: later.day }
      }
    }

    proof neighbors_are_enough(self, group, person, absences)
  }

  none
}

// When someone is away from home.
data Absence { day: Weekday, leaves: Time, returns: Time }

fn Week.absences_of(self, group: Group, person: PersonId) -> List<Absence> {
  proved require @keeps_every_rule(group), person < group.people.size
  claim lists_absences(self, group, person, result, 7)

  var absences = List<Absence>()
  for day in @days {
    if day.absence_of(group, person) is some(absence) { absences.push(absence) }
  }

  absences
}

fn Day.absence_of(self, group: Group, person: PersonId) -> Absence? {
  proved require @has_sound_times(group), person < group.people.size
  claim (result is not none) == group.people[person].works_on(@weekday)
  claim if result is some(absence) { @is_absence(group, person, absence) }

  hours = try group.people[person].hours_on(@weekday)
  home = group.people[person].home
  there = group.travel.minutes(home, travel.work)
  back = group.travel.minutes(travel.work, home)
  absence = Absence {
    day: @weekday,
    leaves: @seat_of(person, :to_work)?.door_time() else (hours.start - there),
    returns: @seat_of(person, :home)?.door_time() else (hours.end + back),
  }

  proof door_times_make_absence(self, group, person, absence)
  absence
}
