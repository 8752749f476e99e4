import ./group_file { read_group }
import ./score { Headcount, Score }

// Ann passes Oak and then Ash. Di lives off that road, and Ed leaves work too late for the others.
const along_a_road = """
  travel Elm Oak 5
  travel Oak Ash 5
  travel Ash work 10
  travel Fir Ash 3
  person Ann
    home Elm
    hours mon 9:00-17:00
    car mon 3
    detour 6
  person Bob
    home Oak
    hours mon 9:00-17:00
    car mon 4
    detour 5
  person Cy
    home Ash
    hours mon 9:00-17:00
  person Di
    home Fir
    hours mon 9:00-17:00
  person Ed
    home Ash
    hours mon 9:00-17:21
  """

const ann = 0
const bob = 1
const cy = 2
const di = 3
const ed = 4

// None of these people are alike, so nobody is ever out of turn.
fn Seating.score(self) -> Score { @scoreboard.score(drivers_out_of_turn: 0) }

fn Seating.ride_with(edit self, rider: PersonId, driver: PersonId) {
  there = @offer(driver, rider, :to_work) else panic("there's a seat to work")
  back = @offer(driver, rider, :home) else panic("there's a seat home")
  @ride(rider, there, back)
}

test "who could carry whom depends on cars, detours and each way's hours" {
  group = read_group(along_a_road)
  morning = Tally(group)
  seating = Seating(group, :mon, morning, monday: morning)
  expect seating.could_carry(ann, di, :home) and not seating.could_carry(bob, di, :home)
  expect seating.could_carry(ann, ed, :to_work) and not seating.could_carry(ann, ed, :home)
  expect not seating.could_carry(cy, ed, :to_work) and not seating.could_carry(ann, ann, :home)
}

test "stops go where they add least, until the car is full" {
  group = read_group(along_a_road)
  morning = Tally(group)
  var seating = Seating(group, :mon, morning, monday: morning)
  expect seating.offer(ann, di, :to_work) is none

  seating.drive(ann)
  seating.ride_with(di, ann)
  seating.ride_with(bob, ann)
  expect seating.cars()[0].home.stops.map(stop => stop.person) == [ann, bob, di]
  expect seating.score() == Score {
    headcount: Headcount { left_out: 2, cars: 1 },
    drivers_out_of_turn: 0,
    unevenness: Counts { standing: 24, rides_shared: 24, net_given: 24 },
    minutes: 52,
  }

  expect seating.offer(ann, cy, :to_work) is none
}

test "unseating a driver frees their passengers, and undo puts them back" {
  group = read_group(along_a_road)
  morning = Tally(group)
  var seating = Seating(group, :mon, morning, monday: morning), freed = List<PersonId>()
  seating.drive(ann)
  seating.ride_with(di, ann)
  seating.ride_with(bob, ann)
  seating.keep()
  (cars, kept_score) = (seating.cars(), seating.score())

  seating.unseat(ann, edit freed)
  expect freed == [bob, di, ann]
  expect seating.score() == Score {
    headcount: Headcount { left_out: 5 },
    drivers_out_of_turn: 0,
    unevenness: Counts {},
    minutes: 0,
  }

  seating.drive(bob)
  seating.ride_with(cy, bob)
  seating.undo()
  expect seating.cars() == cars and seating.score() == kept_score
}
