// What follows from the rules.
part of rules

// Nobody is told to be at their door at two different times.
pub proof fn has_one_stop(group: Group, day: Weekday, cars: [Car], way: Way, id: PersonId) {
  require makes_round_trips(group, day, cars), id < group.people.size
  claim every a, car in cars {
    every b, other in cars {
      every i, stop in car.trip(way).stops {
        every j, again in other.trip(way).stops {
          if stop.person == id and again.person == id { a == b and i == j }
        }
      }
    }
  } by {
    prove trips_going(cars, way, id) <= 1 by { cases way }
    if a != b {
      two_cars_count_twice(cars, way, id, a, b)
    } else {
      two_stops_count_twice(car.trip(way).stops, id, min(i, j), max(i, j))
    }
  }
}

spec fn trips_going(cars: [Car], way: Way, id: Int) -> Int {
  cars.sum(car => car.trip(way).stops.count(stop => stop.person == id))
}

proof fn two_cars_count_twice(cars: [Car], way: Way, id: Int, a: Size, b: Size) {
  require a < cars.size, b < cars.size, a != b
  require any stop in cars[a].trip(way).stops { stop.person == id }
  require any stop in cars[b].trip(way).stops { stop.person == id }
  claim trips_going(cars, way, id) >= 2
}

proof fn two_stops_count_twice(stops: [Stop], id: Int, i: Size, j: Size) {
  require i < j < stops.size, stops[i].person == id, stops[j].person == id
  claim stops.count(stop => stop.person == id) >= 2
}

// Nobody's ride is quicker than driving straight between their home and work.
pub proof fn sharing_saves_no_time(group: Group, day: Weekday, car: Car, way: Way, at: Size) {
  require can_be_driven(group, car), suits_working_hours(group, day, car)
  require at < car.trip(way).stops.size
  decreases car.trip(way).stops.size - at

  spec trip = car.trip(way)
  spec time = trip.stops[at].time
  claim way.known_leg(group.travel, place_at(group, trip, at), travel.work)
    <= if way is :to_work { trip.at_work - time } else { time - trip.at_work }

  if at + 1 < trip.stops.size { sharing_saves_no_time(group, day, car, way, at + 1) }
}
