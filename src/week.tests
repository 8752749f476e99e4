// Who rides with whom. Whole weeks are also planned in turns.tests, settling.tests and
// breaks.tests.
import ./group_file { read_group }
import ./samples { car_owner, elm, farm, worker }

// Returns each day's cars, as their riders to work and their riders home, driver first.
pub fn cars_by_day(text: Str) -> List<Text> {
  group = read_group(text)
  days = plan_week(group, Tally(group)).days.filter(day => not day.cars.is_empty())
  days.map(day => {
    day.cars.map(car => "{names(group, car.to_work)} / {names(group, car.home)}").join(", ")
  })
}

fn names(group: Group, trip: Trip) -> Text {
  trip.stops.map(stop => group.people[stop.person].name).join(" ")
}

test "someone who leaves later gets a different ride home" {
  text = elm
    + car_owner("Ann", "mon", hours: "8:00-16:00")
    + car_owner("Bob", "mon", hours: "10:00-18:00")
    + worker("Cy", "mon", hours: "8:00-18:00")
  expect cars_by_day(text) == ["Ann Cy / Ann, Bob / Bob Cy"]
}

test "with no ride home, there's no ride to work" {
  text =
    elm + car_owner("Ann", "mon", hours: "8:00-16:00") + worker("Cy", "mon", hours: "8:00-18:00")
  expect cars_by_day(text) == ["Ann / Ann"]
}

test "a car owner with no ride home drives" {
  text = elm
    + car_owner("Ann", "mon", hours: "8:00-16:00")
    + car_owner("Bob", "mon", hours: "8:00-18:00")
  expect cars_by_day(text) == ["Ann / Ann, Bob / Bob"]
}

test "a driver who's past their lead limit only carries those without a car" {
  text = elm
    + farm
    + car_owner("Ann", "mon-wed", "lead 6", home: "Farm")
    + car_owner("Bob", "mon-wed", seats: 1)
    + worker("Cy", "mon-wed")
  expect cars_by_day(text)
    == ["Ann Cy Bob / Ann Cy Bob", "Ann Cy Bob / Ann Cy Bob", "Ann Cy / Ann Cy, Bob / Bob"]
}
