// How good a day's plan is, kept up to date as cars and rides are added and taken out.
import ./group { PersonId }
import ./tally { Row }
import ./trips { Way }

// What a day wants, in README.md's order. Lower is better, and each field only breaks a tie in
// those before it.
pub data Score { headcount: Headcount, drivers_out_of_turn: Size, unevenness: Counts, minutes: Int }

pub Score is Ordered

pub data Headcount { left_out: Int, cars: Int = 0 }

pub Headcount is Ordered

// The three ways of counting someone's rides, in the order that a day evens them out.
pub data Counts {
  standing: Int = 0,
  // Driving alone changes no standing, so without this it could fall to the same person every day.
  rides_shared: Int = 0,
  // Given - taken, which still shows the rides that have been paid for.
  net_given: Int = 0,
}

pub Counts is Ordered

// `monday` is the same person's row after Monday's settling.
pub fn Counts.of(morning: Row, monday: Row) -> Counts {
  Counts {
    standing: morning.standing(monday),
    rides_shared: morning.rides_shared(),
    net_given: morning.net_given(),
  }
}

pub type Scoreboard {
  pub readonly headcount: Headcount,
  // Each person's counts, including the rides that are planned so far.
  pub readonly counts: List<Counts>,
  // For each count, how much the day adds to the sum of everyone's squares.
  unevenness: Counts = Counts {},
  minutes: Int = 0,
}

// Starts with all of the day's workers left out.
pub fn Scoreboard.new(worker_count: Size, take counts: List<Counts>) -> Scoreboard {
  Scoreboard { headcount: Headcount { left_out: worker_count }, counts }
}

// Who's out of turn depends on who sits where, which a scoreboard doesn't know.
pub fn Scoreboard.score(self, drivers_out_of_turn: Size) -> Score {
  Score { headcount: @headcount, drivers_out_of_turn, unevenness: @unevenness, minutes: @minutes }
}

// In these two, `sign` is 1 for something that's added to the plan, and -1 for something taken out.
pub fn Scoreboard.count_car(edit self, minutes_alone: Int, sign: Int) {
  @headcount.left_out -= sign
  @headcount.cars += sign
  @minutes += sign * minutes_alone
}

pub fn Scoreboard.count_ride(
  edit self,
  driver: PersonId,
  rider: PersonId,
  way: Way,
  added_minutes: Int,
  sign: Int,
) {
  proved require max(rider, driver) < @counts.size
  claim @counts.size == old @counts.size

  if way is :to_work { @headcount.left_out -= sign }
  @minutes += sign * added_minutes
  for (id, gain) in [(driver, sign), (rider, -sign)] {
    edit counts = @counts[id]
    shift(edit counts.standing, gain, edit @unevenness.standing)
    shift(edit counts.rides_shared, sign, edit @unevenness.rides_shared)
    shift(edit counts.net_given, gain, edit @unevenness.net_given)
  }
}

// Adds `step` to a count, and the change in its square to `squares`. The square itself could
// overflow.
fn shift(edit count: Int, step: Int, edit squares: Int) {
  squares += step * (2 * count + step)
  count += step
}
