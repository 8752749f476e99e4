// The coworkers, as they described themselves.
import ./clock { Hours, Weekday }
import ./travel { Minutes, Travel }

// A position in Group.people.
pub type PersonId = Size

// The driver's seat counts.
pub type Seats = Int where it >= 1

pub type RideLimit = Int where it >= 0

pub type Money = Decimal(2)

// The price of one ride.
pub type Fare = Money where 0.01 <= it <= 1000

pub type Budget = Money where 0 <= it <= 1_000_000

pub data Person {
  name: Text,
  home: travel.Place,
  // The minutes that they'll add to each trip that they drive.
  detour: Minutes = 10,
  // The minutes that they'll spend at work before their hours, and again after them.
  wait: Minutes = 20,
  // How many rides ahead of someone they can be, and still carry them when they could drive.
  lead: RideLimit = 30,
  // The most rides that they want to owe. Without it, they never buy.
  owe: RideLimit? = none,
  // The most that they'll spend on rides in one week. Without it, there's no limit.
  budget: Budget? = none,
  // Whether they'll be paid for rides that they're ahead by.
  sells: Bool = true,
  // These have an item for each day of the week.
  hours: [Hours?; 7] = [none; 7],
  seats: [Seats?; 7] = [none; 7],
}

pub data Group { people: List<Person>, travel: Travel, fare: Fare? = none }
  where every person in people { person.home < travel.place_count() }

pub fn Person.hours_on(self, day: Weekday) -> Hours? { @hours[Int(day)] }

// This is none if they have no car that day.
pub fn Person.seats_on(self, day: Weekday) -> Seats? { @seats[Int(day)] }

pub fn Person.works_on(self, day: Weekday) -> Bool { @hours_on(day) is not none }

pub fn Person.has_car_on(self, day: Weekday) -> Bool { @seats_on(day) is not none }
