// Chooses one day's drivers, passengers and pickup order.
import ./clock { Weekday }
import ./group { Group }
import ./trips { Car }

// So far, everyone who has a car drives alone.
pub fn choose_cars(group: Group, day: Weekday) -> List<Car> {
  var cars = List<Car>()
  for id, person in group.people {
    if not person.works_on(day) or not person.has_car_on(day) { continue }
    cars.push(Car {
      to_work: trips.timetable(group, day, :to_work, [id]),
      home: trips.timetable(group, day, :home, [id]),
    })
  }

  cars
}
