// Why it's enough to compare each of someone's absences with their next one.
part of week

spec fn Day.has_sound_times(self, group: Group) -> Bool {
  rules.makes_round_trips(group, @weekday, @cars) and every car in @cars {
    rules.suits_working_hours(group, @weekday, car) and rules.can_be_driven(group, car)
  }
}

spec fn Day.is_only_door_time(self, group: Group, person: Int, way: Way, time: Int) -> Bool {
  opaque
  @is_at_door(group, person, way, time) and every other: Time {
    if @is_at_door(group, person, way, other) { other == time }
  }
}

spec fn Day.is_absence(self, group: Group, person: Int, absence: Absence) -> Bool {
  absence.day == @weekday
    and absence.leaves < absence.returns
    and @is_only_door_time(group, person, :to_work, absence.leaves)
    and @is_only_door_time(group, person, :home, absence.returns)
}

proof fn door_time_is_unique(day: Day, group: Group, person: PersonId, way: Way, time: Int) {
  require rules.makes_round_trips(group, day.weekday, day.cars),
    day.is_at_door(group, person, way, time)
  claim day.is_only_door_time(group, person, way, time)

  rules.has_one_stop(group, day.weekday, day.cars, way, person)
}

proof fn door_times_make_absence(day: Day, group: Group, person: PersonId, absence: Absence) {
  require day.has_sound_times(group), absence.day == day.weekday
  require day.is_at_door(group, person, :to_work, absence.leaves)
  require day.is_at_door(group, person, :home, absence.returns)
  claim day.is_absence(group, person, absence)

  door_time_is_unique(day, group, person, :to_work, absence.leaves)
  if group.people[person].hours_on(day.weekday) is some(hours) {
    prove every car in day.cars {
      every at, stop in car.to_work.stops {
        if stop.person == person { stop.time <= hours.start }
      }
    } by {
      rules.times_run_forward(group, car, at)
    }

    prove every car in day.cars {
      every at, stop in car.home.stops {
        if stop.person == person { stop.time >= hours.end }
      }
    } by {
      rules.times_run_forward(group, car, at)
    }
  }
}

// These are the person's absences in the first `day_count` days, in order.
spec fn lists_absences(
  week: Week,
  group: Group,
  person: Int,
  absences: [Absence],
  day_count: Int,
) -> Bool {
  are_real = every absence in absences {
    Int(absence.day) < day_count
      and week.days.get(Int(absence.day)) is some(day)
      and day.is_absence(group, person, absence)
  }

  none_is_missing = every at, day in week.days {
    if at < day_count
        and group.people.get(person) is some(worker)
        and worker.works_on(day.weekday) {
      any absence in absences { Int(absence.day) == at }
    }
  }

  are_real and none_is_missing and are_in_order(absences)
}

spec fn are_in_order(absences: [Absence]) -> Bool {
  every j in 0..absences.size {
    every i in 0..j { Int(absences[i].day) < Int(absences[j].day) }
  }
}

spec fn next_absence(absences: [Absence], at: Int) -> Absence {
  require 0 <= at < absences.size

  absences[if at + 1 < absences.size { at + 1 } else { 0 }]
}

// These two count from the start of the week.
spec fn Absence.start(self) -> Int { Int(@day) * minutes_per_day + @leaves }

spec fn Absence.end(self) -> Int { Int(@day) * minutes_per_day + @returns }

spec fn is_back_in_time(earlier: Absence, later: Absence) -> Bool {
  earlier.end()
    <= later.start() + if Int(later.day) > Int(earlier.day) { 0 } else { 7 * minutes_per_day }
}

proof fn clash_shows_in_absences(
  week: Week,
  group: Group,
  person: Int,
  earlier: Absence,
  later: Absence,
) {
  require week.days.size == 7
  require week.days[Int(earlier.day)].is_absence(group, person, earlier)
  require week.days[Int(later.day)].is_absence(group, person, later)
  claim week.clashes(group, person, Int(earlier.day), Int(later.day))
    == not is_back_in_time(earlier, later)
}

spec fn form_a_chain(absences: [Absence]) -> Bool {
  are_in_order(absences) and every at, absence in absences {
    absence.leaves < absence.returns and is_back_in_time(absence, next_absence(absences, at))
  }
}

proof fn chain_runs_forward(absences: [Absence], i: Int, j: Int) {
  require form_a_chain(absences), 0 <= i <= j < absences.size
  decreases j
  claim i == j or absences[i].end() <= absences[j].start()

  if i < j { chain_runs_forward(absences, i, j - 1) }
}

proof fn chain_has_no_overlap(absences: [Absence], i: Int, j: Int) {
  require form_a_chain(absences), 0 <= i < absences.size, 0 <= j < absences.size
  claim is_back_in_time(absences[i], absences[j])

  if i < j {} else { chain_runs_forward(absences, i, absences.size - 1) }
}

proof fn neighbors_are_enough(week: Week, group: Group, person: Int, absences: [Absence]) {
  require week.days.size == 7,
    lists_absences(week, group, person, absences, 7),
    form_a_chain(absences)
  claim week.leaves_time_to_get_home(group, person)

  prove every i, earlier in absences {
    every j, later in absences {
      not week.clashes(group, person, Int(earlier.day), Int(later.day))
    }
  } by {
    chain_has_no_overlap(absences, i, j)
  }
}
