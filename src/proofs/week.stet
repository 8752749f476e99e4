// Why a group's hours alone decide whether everyone has time to get home, why nobody who declines
// to sell is paid, and why like neighbors drive about as often as each other.
part of week

spec fn Day.has_sound_times(self, group: Group) -> Bool {
  every car in @cars {
    rules.suits_working_hours(group, @weekday, car)
      and rules.can_be_driven(group, car)
      and rules.stays_within_leeway(group, @weekday, :to_work, car.to_work)
      and rules.stays_within_leeway(group, @weekday, :home, car.home)
  }
}

// Nobody's trip is quicker than driving alone, or slower by more than their leeway.
proof fn delay_is_bounded(day: Day, group: Group, person: PersonId, way: Way, time: Int) {
  require day.has_sound_times(group), day.is_at_door(group, person, way, time)
  claim 0
    <= rules.delay_of(group, day.weekday, way, person, time)
    <= breaks.leeway(group, day.weekday, way, person)

  prove every car in day.cars {
    every at, stop in car.trip(way).stops {
      rules.delay_of(group, day.weekday, way, stop.person, stop.time) >= 0
    }
  } by {
    rules.sharing_saves_no_time(group, day.weekday, car, way, at)
  }
}

// The two days needn't be of one week, so this also covers a Sunday and the next plan's Monday.
proof fn sharing_makes_no_clash(earlier: Day, later: Day, group: Group, person: PersonId) {
  require earlier.has_sound_times(group), later.has_sound_times(group)
  require not breaks.is_clash(group, person, earlier.weekday, later.weekday)
  claim not earlier.clashes_with(later, group, person)

  prove every back: Time {
    if earlier.is_at_door(group, person, :home, back) {
      rules.delay_of(group, earlier.weekday, :home, person, back)
        <= breaks.leeway(group, earlier.weekday, :home, person)
    }
  }

  prove every leaves: Time {
    if later.is_at_door(group, person, :to_work, leaves) {
      rules.delay_of(group, later.weekday, :to_work, person, leaves)
        <= breaks.leeway(group, later.weekday, :to_work, person)
    }
  }
}

// Hours are only refused if every plan that keeps the rules would have the clash.
pub proof fn no_plan_avoids_a_clash(
  earlier: Day,
  later: Day,
  group: Group,
  person: PersonId,
  back: Time,
  leaves: Time,
) {
  require earlier.has_sound_times(group), earlier.is_at_door(group, person, :home, back)
  require later.has_sound_times(group), later.is_at_door(group, person, :to_work, leaves)
  require breaks.is_clash(group, person, earlier.weekday, later.weekday)
  claim earlier.clashes_with(later, group, person)

  // Neither trip can be quicker than driving alone.
  delay_is_bounded(earlier, group, person, :home, back)
  delay_is_bounded(later, group, person, :to_work, leaves)
}

proof fn everyone_gets_home(week: Week, group: Group) {
  require week.keeps_every_rule(group), breaks.has_no_clash(group)
  claim every person in 0..group.people.size { week.leaves_time_to_get_home(group, person) }

  prove every person in 0..group.people.size {
    every earlier in week.days {
      every later in week.days { not earlier.clashes_with(later, group, person) }
    }
  } by {
    sharing_makes_no_clash(earlier, later, group, person)
  }
}

// Someone who says `sell no` ends the week with the sold count that they began it with, and nobody
// is told to pay them.
pub proof fn decliners_are_never_paid(week: Week, group: Group, fare: Fare, id: PersonId) {
  require week.keeps_every_rule(group), id < group.people.size <= week.opening.rows.size
  require not group.people[id].sells
  claim week.closing.rows[id].sold == week.opening.rows[id].sold
  claim every payment in payments.payments_due(fare, week.opening, week.closing) {
    payment.payee != id
  }

  decliners_only_buy(week, group, id, 6)
}

proof fn decliners_only_buy(week: Week, group: Group, id: PersonId, at: Int) {
  require week.keeps_every_rule(group), id < week.opening.rows.size, 0 <= at < 7
  require settling.declines(group, id)
  claim week.days[at].evening.rows.size == week.opening.rows.size
  claim week.days[at].evening.rows[id].sold == week.opening.rows[id].sold
  claim week.days[at].evening.rows[id].bought >= week.opening.rows[id].bought

  if at > 0 { decliners_only_buy(week, group, id, at - 1) }
}

// How many more of these days `a` drives than `b`.
pub spec fn extra_days(days: [Day], a: Int, b: Int) -> Int {
  days.sum(day => Int(turns.drives(day.cars, a)) - Int(turns.drives(day.cars, b)))
}

pub spec fn Week.lead_prevents_turns(self, group: Group, a: PersonId, b: PersonId) -> Bool {
  any day in @days {
    turns.lead_prevents_turn(group, day.weekday, day.morning, day.cars, a, b)
      or turns.lead_prevents_turn(group, day.weekday, day.morning, day.cars, b, a)
  }
}

// Like neighbors who always have their cars stay within two driving days of each other. `earlier`
// is how many more `a` drove in earlier weeks, and each week leaves what the next one requires.
pub proof fn like_neighbors_stay_close(
  week: Week,
  group: Group,
  a: PersonId,
  b: PersonId,
  earlier: Int,
) {
  require week.keeps_every_rule(group), turns.are_like_car_owners(group, a, b)
  require turns.shows_close_days(week.opening, a, b, earlier)
  require not week.lead_prevents_turns(group, a, b)
  claim every at in 0..7 { -2 <= earlier + extra_days(week.days[..at + 1], a, b) <= 2 } by {
    stay_close_until(week, group, a, b, earlier, at)
  }

  claim turns.shows_close_days(week.closing, a, b, earlier + extra_days(week.days, a, b))

  stay_close_until(week, group, a, b, earlier, 6)
}

proof fn stay_close_until(
  week: Week,
  group: Group,
  a: PersonId,
  b: PersonId,
  earlier: Int,
  at: Int,
) {
  require week.keeps_every_rule(group), turns.are_like_car_owners(group, a, b)
  require turns.shows_close_days(week.opening, a, b, earlier)
  require not week.lead_prevents_turns(group, a, b), 0 <= at < 7
  decreases at
  claim turns.shows_close_days(
    week.days[at].evening,
    a,
    b,
    earlier + extra_days(week.days[..at + 1], a, b),
  )

  if at > 0 { stay_close_until(week, group, a, b, earlier, at - 1) }
  day = week.days[at]
  so_far = earlier + extra_days(week.days[..at], a, b)
  turns.day_keeps_them_close(group, day.weekday, day.morning, day.cars, day.evening, a, b, so_far)
}
