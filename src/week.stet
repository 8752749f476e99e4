// Plans the days in order, each from the tally that the day before left.
import ./clock { Time, Weekday }
import ./group { Group, PersonId }
import ./rules
import ./search
import ./tally { Tally }
import ./travel { minutes_per_day }
import ./trips { Car, Trip, Way }

// `tally` is as it stands at the end of the day.
pub data Day { weekday: Weekday, cars: List<Car>, tally: Tally }

// `days` runs from Monday to Sunday.
pub data Week { opening: Tally, days: List<Day> }

pub fn plan_week(group: Group, opening: Tally) -> Week {
  claim result.opening == opening and result.days.size == 7
  claim every at, day in result.days {
    morning = if at == 0 { opening } else { result.days[at - 1].tally }
    Int(day.weekday) == at
      and rules.keeps_every_rule(group, day.weekday, morning, day.cars)
      and tally.counts_rides(morning, day.cars, day.tally)
  }

  var days = List<Day>(), running = opening
  for weekday in Weekday.all {
    cars = search.choose_cars(group, weekday, running)
    if rules.broken_rule(group, weekday, running, cars) is some(rule) {
      panic("the search broke the rule {rule.name}")
    }

    running.record(cars)
    days.push(Day { weekday, cars, tally: running })
  }

  Week { opening, days }
}

pub fn Week.closing(self) -> read Tally { @days[@days.size - 1].tally }

// One person's part in a trip. Their stop is `trip.stops[at]`.
pub data Seat { trip: read Trip, at: Size }

pub fn Seat.door_time(self) -> Time { @trip.stops[@at].time }

pub fn Day.seat_of(self, person: PersonId, way: Way) -> Seat? {
  for car in @cars {
    trip = car.trip(way)
    if trip.stops.find_where(stop => stop.person == person) is some(at) { return Seat { trip, at } }
  }

  none
}

// Someone who would have to set out for one day's work before they're home from the last.
pub data Clash { person: PersonId, first: Weekday, second: Weekday }

// Each day is planned by itself, so hours with almost no break between them can clash. The week is
// taken to repeat, which matters for a night shift on Sunday.
pub fn Week.find_clash(self, group: Group) -> Clash? {
  for person in 0..group.people.size {
    absences = @days.filter_map(day => day.absence_of(group, person))
    for at, earlier in absences {
      later = absences[(at + 1) % absences.size]
      days_apart = (Int(later.day) - Int(earlier.day) - 1).floor_mod(7) + 1
      if later.leaves + days_apart * minutes_per_day < earlier.returns {
        return Clash { person, first: earlier.day, second: later.day }
      }
    }
  }

  none
}

// When someone is away from home. For someone with no ride, only their working hours are known.
data Absence { day: Weekday, leaves: Time, returns: Time }

fn Day.absence_of(self, group: Group, person: PersonId) -> Absence? {
  hours = try group.people[person].hours_on(@weekday)
  Absence {
    day: @weekday,
    leaves: @seat_of(person, :to_work)?.door_time() else hours.start,
    returns: @seat_of(person, :home)?.door_time() else hours.end,
  }
}
