// The rules that a day's plan has to keep. Each is stated once for proofs, in a rider's terms, and
// once as the test that every plan passes before it's used. The two are proved to agree.
import ./breaks
import ./clock { Weekday }
import ./group { Group, PersonId }
import ./tally { Tally }
import ./travel
import ./trips { Car, Stop, Trip, Way }

part proofs/rules

pub type Rule =
  | round_trip  // Each person makes one trip each way, or none.
  | own_car     // A car's driver has it that day, and drives both of its trips.
  | seats
  | detour
  | working_hours
  | travel_times
  | lead
  | leeway

// `morning` is the tally at the start of the day.
pub spec fn keeps_every_rule(group: Group, day: Weekday, morning: Tally, cars: [Car]) -> Bool {
  makes_round_trips(group, day, cars)
    and every car in cars { is_lawful_car(group, day, morning, car) }
}

pub spec fn is_lawful_car(group: Group, day: Weekday, morning: Tally, car: Car) -> Bool {
  returns_with_its_driver(group, day, car)
    and fits_its_seats(group, day, car)
    and stays_within_detour(group, car)
    and suits_working_hours(group, day, car)
    and can_be_driven(group, car)
    and stays_within_lead(group, day, morning, car.to_work)
    and stays_within_lead(group, day, morning, car.home)
    and stays_within_leeway(group, day, :to_work, car.to_work)
    and stays_within_leeway(group, day, :home, car.home)
}

// Someone who works and has a car always gets there. Only someone without one can be left out.
pub spec fn makes_round_trips(group: Group, day: Weekday, cars: [Car]) -> Bool {
  every id, person in group.people {
    trips_to_work(cars, id) == trips_home(cars, id)
      and trips_to_work(cars, id) <= 1
      and if person.works_on(day) and person.has_car_on(day) { trips_to_work(cars, id) == 1 }
  }
}

pub spec fn trips_to_work(cars: [Car], id: Int) -> Int {
  cars.sum(car => car.to_work.stops.count(stop => stop.person == id))
}

pub spec fn trips_home(cars: [Car], id: Int) -> Int {
  cars.sum(car => car.home.stops.count(stop => stop.person == id))
}

pub spec fn returns_with_its_driver(group: Group, day: Weekday, car: Car) -> Bool {
  car.home.driver() == car.to_work.driver()
    and group.people.get(car.to_work.driver()) is some(driver)
    and driver.has_car_on(day)
}

pub spec fn fits_its_seats(group: Group, day: Weekday, car: Car) -> Bool {
  group.people.get(car.to_work.driver()) is some(driver)
    and driver.seats_on(day) is some(seats)
    and car.to_work.stops.size <= seats
    and car.home.stops.size <= seats
}

pub spec fn stays_within_detour(group: Group, car: Car) -> Bool {
  leaves_home = car.to_work.stops[0].time
  gets_home = car.home.stops[0].time
  group.people.get(car.to_work.driver()) is some(driver)
    and car.to_work.at_work - leaves_home
      <= group.travel.known_minutes(driver.home, travel.work) + driver.detour
    and gets_home - car.home.at_work
      <= group.travel.known_minutes(travel.work, driver.home) + driver.detour
}

pub spec fn suits_working_hours(group: Group, day: Weekday, car: Car) -> Bool {
  arrives_in_time = every stop in car.to_work.stops {
    group.people.get(stop.person) is some(rider)
      and rider.hours_on(day) is some(hours)
      and hours.start - rider.wait <= car.to_work.at_work <= hours.start
  }

  leaves_in_time = every stop in car.home.stops {
    group.people.get(stop.person) is some(rider)
      and rider.hours_on(day) is some(hours)
      and hours.end <= car.home.at_work <= hours.end + rider.wait
  }

  arrives_in_time and leaves_in_time
}

// Each stop is exactly one travel time from its neighbor on the side of work.
pub spec fn can_be_driven(group: Group, car: Car) -> Bool {
  there = every at in 0..car.to_work.stops.size {
    time_at(car.to_work, at + 1) - time_at(car.to_work, at) == group.travel.known_minutes(
      place_at(group, car.to_work, at),
      place_at(group, car.to_work, at + 1),
    )
  }

  back = every at in 0..car.home.stops.size {
    time_at(car.home, at) - time_at(car.home, at + 1) == group.travel.known_minutes(
      place_at(group, car.home, at + 1),
      place_at(group, car.home, at),
    )
  }

  there and back
}

// In these two, work comes after the last stop.
spec fn time_at(trip: Trip, at: Int) -> Int { trip.stops.get(at)?.time else trip.at_work }

spec fn place_at(group: Group, trip: Trip, at: Int) -> Int {
  stop = trip.stops.get(at) else return travel.work
  group.people.get(stop.person)?.home else travel.work
}

pub spec fn stays_within_lead(group: Group, day: Weekday, morning: Tally, trip: Trip) -> Bool {
  every at in 1..trip.stops.size {
    may_be_asked(group, day, morning, trip.driver(), trip.stops[at].person)
  }
}

// A driver who's more than their `lead` ahead isn't asked to carry someone who has a car that day.
pub spec fn may_be_asked(
  group: Group,
  day: Weekday,
  morning: Tally,
  driver: Int,
  rider: Int,
) -> Bool {
  group.people.get(driver) is some(owner)
    and group.people.get(rider) is some(passenger)
    and morning.rows.get(driver) is some(ahead)
    and morning.rows.get(rider) is some(behind)
    and if passenger.has_car_on(day) {
      ahead.given - ahead.taken + ahead.bought - ahead.sold
        <= behind.given - behind.taken + behind.bought - behind.sold + owner.lead
    }
}

// Sharing leaves everyone time to get home between their shifts.
pub spec fn stays_within_leeway(group: Group, day: Weekday, way: Way, trip: Trip) -> Bool {
  every stop in trip.stops {
    delay_of(group, day, way, stop.person, stop.time) <= breaks.leeway(group, day, way, stop.person)
  }
}

// How much longer someone is away than if they drove alone, if they're at their door at this time.
pub spec fn delay_of(group: Group, day: Weekday, way: Way, id: Int, at_door: Int) -> Int {
  home = group.people.get(id)?.home else travel.work
  trips.wait_of(group, day, way, id, at_door) - way.known_leg(group.travel, home, travel.work)
}

// The harm that the rules are there to prevent: being left at work.
pub proof fn nobody_is_stranded(
  group: Group,
  day: Weekday,
  morning: Tally,
  cars: [Car],
  car: Car,
  stop: Stop,
) {
  require keeps_every_rule(group, day, morning, cars), cars.has(car), car.to_work.stops.has(stop)
  claim any other in cars {
    any seat in other.home.stops { seat.person == stop.person }
  }

  prove trips_home(cars, stop.person) >= 1
}

// Returns a rule that the plan breaks, if there is one.
pub fn broken_rule(group: Group, day: Weekday, morning: Tally, cars: [Car]) -> Rule? {
  claim (result is none) == keeps_every_rule(group, day, morning, cars)

  for car in cars {
    if rule_broken_by(group, day, car) is some(rule) { return rule }
    if exceeds_lead(group, day, morning, car.to_work)
        or exceeds_lead(group, day, morning, car.home) {
      return :lead
    }

    if exceeds_leeway(group, day, :to_work, car.to_work)
        or exceeds_leeway(group, day, :home, car.home) {
      return :leeway
    }
  }

  if has_round_trips(group, day, cars) { none } else { :round_trip }
}

fn rule_broken_by(group: Group, day: Weekday, car: Car) -> Rule? {
  claim (result is none)
    == (returns_with_its_driver(group, day, car)
      and fits_its_seats(group, day, car)
      and stays_within_detour(group, car)
      and suits_working_hours(group, day, car)
      and can_be_driven(group, car))

  if car.home.driver() != car.to_work.driver() { return :own_car }
  driver = group.people[car.to_work.driver()]
  seats = driver.seats_on(day) else return :own_car
  if max(car.to_work.stops.size, car.home.stops.size) > seats { return :seats }
  if not is_on_time(group, day, :to_work, car.to_work)
      or not is_on_time(group, day, :home, car.home) {
    return :working_hours
  }

  if not has_true_times(group, :to_work, car.to_work)
      or not has_true_times(group, :home, car.home) {
    return :travel_times
  }

  if max(detour_of(group, :to_work, car.to_work), detour_of(group, :home, car.home))
      > driver.detour {
    return :detour
  }

  none
}

fn has_round_trips(group: Group, day: Weekday, cars: [Car]) -> Bool {
  claim result == makes_round_trips(group, day, cars)

  for id, person in group.people {
    there = cars.sum(car => car.to_work.stops.count(stop => stop.person == id))
    back = cars.sum(car => car.home.stops.count(stop => stop.person == id))
    if there != back or there > 1 { return false }
    if there == 0 and person.works_on(day) and person.has_car_on(day) { return false }
  }

  true
}

pub fn exceeds_lead(group: Group, day: Weekday, morning: Tally, trip: Trip) -> Bool {
  claim result == not stays_within_lead(group, day, morning, trip)

  driver = trip.driver()
  limit = group.people[driver].lead
  for at in 1..trip.stops.size {
    rider = trip.stops[at].person
    lead = morning.rows[driver].balance() - morning.rows[rider].balance()
    if group.people[rider].has_car_on(day) and lead > limit { return true }
  }

  false
}

fn exceeds_leeway(group: Group, day: Weekday, way: Way, trip: Trip) -> Bool {
  claim result == not stays_within_leeway(group, day, way, trip)

  for stop in trip.stops {
    rider = group.people[stop.person]
    hours = rider.hours_on(day) else panic("working hours are checked first")
    away = if way is :to_work { hours.start - stop.time } else { stop.time - hours.end }
    delay = away - way.leg_minutes(group.travel, rider.home, travel.work)
    if delay > breaks.leeway(group, day, way, stop.person) { return true }
  }

  false
}

fn is_on_time(group: Group, day: Weekday, way: Way, trip: Trip) -> Bool {
  trip.stops.all(stop => {
    rider = group.people[stop.person]
    hours = rider.hours_on(day) else return false
    waited = if way is :to_work { hours.start - trip.at_work } else { trip.at_work - hours.end }
    0 <= waited <= rider.wait
  })
}

fn has_true_times(group: Group, way: Way, trip: Trip) -> Bool {
  for at, stop in trip.stops {
    (inner, inner_time) = if trip.stops.get(at + 1) is some(next) {
      (group.people[next.person].home, next.time)
    } else {
      (travel.work, trip.at_work)
    }

    allowed = if way is :to_work { inner_time - stop.time } else { stop.time - inner_time }
    if allowed != way.leg_minutes(group.travel, group.people[stop.person].home, inner) {
      return false
    }
  }

  true
}

// The minutes that the trip takes its driver beyond driving alone.
fn detour_of(group: Group, way: Way, trip: Trip) -> Int {
  at_home = trip.stops[0].time
  minutes = if way is :to_work { trip.at_work - at_home } else { at_home - trip.at_work }
  minutes - way.leg_minutes(group.travel, group.people[trip.driver()].home, travel.work)
}
