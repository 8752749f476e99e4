// A lineup is a trip's riders in the order of its stops, before it has any times. The search works
// on lineups, so this module says which ones will keep the rules. It has only proofs, and no code.
import ./breaks
import ./clock { Weekday }
import ./group { Group, PersonId }
import ./rules
import ./tally { Tally }
import ./travel
import ./trips { Car, Trip, Way, due_at, is_timetable, place_of, route_minutes, wait_of }

// All that a day's plan is judged by. `morning` is the tally at the start of the day.
pub spec data Terms { group: Group, day: Weekday, morning: Tally }

pub spec fn Terms.allows(self, way: Way, riders: [PersonId]) -> Bool {
  opaque
  riders.first() is some(driver)
    and @group.people.get(driver) is some(owner)
    and owner.seats_on(@day) is some(seats)
    and riders.size <= seats
    and @detour(way, riders) <= owner.detour
    and @all_work(riders)
    and @have_time_for(way, riders, @detour(way, riders))
    and (every id in riders[1..] { rules.may_be_asked(@group, @day, @morning, driver, id) })
    and every id in riders {
      every other in riders { @will_wait_for(way, id, other) }
    }
}

pub spec fn Terms.works(self, id: Int) -> Bool {
  @group.people.get(id) is some(person) and person.works_on(@day)
}

pub spec fn Terms.all_work(self, ids: [PersonId]) -> Bool {
  every id in ids { @works(id) }
}

pub spec fn Terms.are_the_workers(self, ids: [PersonId]) -> Bool {
  @all_work(ids) and has_no_repeats(ids) and every id in 0..@group.people.size {
    if @works(id) { ids.count(other => other == id) == 1 }
  }
}

pub spec fn Terms.has_car(self, id: Int) -> Bool {
  @group.people.get(id) is some(person) and person.has_car_on(@day)
}

pub spec fn Terms.detour(self, way: Way, riders: [PersonId]) -> Int {
  if riders.size == 0 { return 0 }
  route_minutes(@group, way, riders)
    - way.known_leg(@group.travel, place_of(@group, riders, 0), travel.work)
}

// Whether `id` would wait no longer than they agreed to, on a trip that's timed for `other`.
pub spec fn Terms.will_wait_for(self, way: Way, id: Int, other: Int) -> Bool {
  @group.people.get(id) is some(person)
    and wait_of(@group, @day, way, id, due_at(@group, @day, way, other)) <= person.wait
}

// Whether each rider's leeway covers their wait at work, and a detour this long.
pub spec fn Terms.have_time_for(self, way: Way, riders: [PersonId], detour: Int) -> Bool {
  every id in riders {
    every other in riders {
      wait_of(@group, @day, way, id, due_at(@group, @day, way, other)) + detour
        <= breaks.leeway(@group, @day, way, id)
    }
  }
}

// Two lineups that are allowed, and have the same driver, make a car that keeps the rules.
pub proof fn make_a_lawful_car(terms: Terms, there: [PersonId], back: [PersonId], car: Car) {
  require terms.allows(:to_work, there),
    is_timetable(terms.group, terms.day, :to_work, there, car.to_work)
  require terms.allows(:home, back), is_timetable(terms.group, terms.day, :home, back, car.home)
  require there[0] == back[0]
  claim rules.is_lawful_car(terms.group, terms.day, terms.morning, car)

  prove rules.suits_working_hours(terms.group, terms.day, car)
  prove rules.can_be_driven(terms.group, car)

  // A lineup leaves each rider time for the whole detour, and their own part of it is no longer.
  trip_is_within_leeway(terms, :to_work, there, car.to_work)
  trip_is_within_leeway(terms, :home, back, car.home)
}

proof fn trip_is_within_leeway(terms: Terms, way: Way, riders: [PersonId], trip: Trip) {
  require terms.allows(way, riders), is_timetable(terms.group, terms.day, way, riders, trip)
  claim rules.stays_within_leeway(terms.group, terms.day, way, trip)

  prove every at, stop in trip.stops {
    rules.delay_of(terms.group, terms.day, way, stop.person, stop.time)
      <= breaks.leeway(terms.group, terms.day, way, stop.person)
  } by {
    drivers_detour_is_longest(terms, way, riders, at)
  }
}

proof fn drivers_detour_is_longest(terms: Terms, way: Way, riders: [PersonId], at: Int) {
  require 0 <= at < riders.size, terms.all_work(riders)
  decreases at
  claim terms.detour(way, riders[at..]) <= terms.detour(way, riders)

  if at > 0 { drivers_detour_is_longest(terms, way, riders, at - 1) }
}

pub spec fn with_stop(riders: [PersonId], at: Int, rider: PersonId) -> [PersonId] {
  if 0 <= at <= riders.size { riders[..at] + [rider] + riders[at..] } else { riders }
}

pub spec fn has_no_repeats(ids: [PersonId]) -> Bool {
  every j in 0..ids.size {
    every i in 0..j { ids[i] != ids[j] }
  }
}

// What it adds to a trip to make `rider` its stop number `at`.
pub spec fn Terms.added_minutes(
  self,
  way: Way,
  riders: [PersonId],
  at: Int,
  rider: PersonId,
) -> Int {
  outer = place_of(@group, riders, at - 1)
  home = @group.people.get(rider)?.home else travel.work
  inner = place_of(@group, riders, at)
  way.known_leg(@group.travel, outer, home)
    + way.known_leg(@group.travel, home, inner)
    - way.known_leg(@group.travel, outer, inner)
}

// Whether the seats, the hours and the tally let `rider` join, wherever their stop goes.
pub spec fn Terms.has_room(self, way: Way, riders: [PersonId], rider: PersonId) -> Bool {
  riders.first() is some(driver)
    and @group.people.get(driver) is some(owner)
    and owner.seats_on(@day) is some(seats)
    and riders.size < seats
    and rules.may_be_asked(@group, @day, @morning, driver, rider)
    and every other in riders {
      @will_wait_for(way, rider, other) and @will_wait_for(way, other, rider)
    }
}

pub spec fn Terms.is_on_the_way(
  self,
  way: Way,
  riders: [PersonId],
  at: Int,
  rider: PersonId,
) -> Bool {
  detour = @detour(way, riders) + @added_minutes(way, riders, at, rider)
  1 <= at <= riders.size
    and @group.people.get(riders[0]) is some(owner)
    and detour <= owner.detour
    and @have_time_for(way, riders + [rider], detour)
}

pub spec fn Terms.can_join(self, way: Way, riders: [PersonId], rider: PersonId) -> Bool {
  opaque
  @has_room(way, riders, rider)
    and any at in 1..=riders.size { @is_on_the_way(way, riders, at, rider) }
}

// Whether `driver` could take `rider` this way in an otherwise empty car.
pub spec fn Terms.could_carry(self, driver: PersonId, rider: PersonId, way: Way) -> Bool {
  driver != rider
    and @works(driver)
    and @works(rider)
    and @has_car(driver)
    and @can_join(way, [driver], rider)
}

proof fn stop_adds_its_minutes(
  terms: Terms,
  way: Way,
  riders: [PersonId],
  at: Int,
  rider: PersonId,
) {
  require 1 <= at <= riders.size
  decreases at
  claim route_minutes(terms.group, way, with_stop(riders, at, rider))
    == route_minutes(terms.group, way, riders) + terms.added_minutes(way, riders, at, rider)

  if at > 1 {
    stop_adds_its_minutes(terms, way, riders[1..], at - 1, rider)
  }
}

pub proof fn driving_alone_is_allowed(terms: Terms, way: Way, driver: PersonId) {
  require terms.works(driver), terms.has_car(driver)
  claim terms.allows(way, [driver]), terms.detour(way, [driver]) == 0
}

pub proof fn adding_a_stop(terms: Terms, way: Way, riders: [PersonId], at: Int, rider: PersonId) {
  require terms.allows(way, riders), terms.works(rider)
  require terms.has_room(way, riders, rider), terms.is_on_the_way(way, riders, at, rider)
  claim terms.detour(way, with_stop(riders, at, rider))
    == terms.detour(way, riders) + terms.added_minutes(way, riders, at, rider)
  claim terms.allows(way, with_stop(riders, at, rider))

  stop_adds_its_minutes(terms, way, riders, at, rider)
}

// Any passenger can be dropped, since that never makes the route longer.
pub proof fn dropping_a_stop(terms: Terms, way: Way, riders: [PersonId], at: Int) {
  require terms.allows(way, riders), 1 <= at < riders.size
  claim terms.detour(way, riders.without(at))
    == terms.detour(way, riders) - terms.added_minutes(way, riders.without(at), at, riders[at])
  claim terms.allows(way, riders.without(at))

  dropping_costs_no_time(terms, way, riders, at)
}

// Nor does dropping a passenger stop anyone else from joining.
pub proof fn dropping_leaves_room(
  terms: Terms,
  way: Way,
  riders: [PersonId],
  dropped: Int,
  rider: PersonId,
) {
  require terms.all_work(riders), 1 <= dropped < riders.size, terms.can_join(way, riders, rider)
  claim terms.can_join(way, riders.without(dropped), rider)

  shorter = riders.without(dropped)
  prove every at in 1..=riders.size {
    if terms.is_on_the_way(way, riders, at, rider) { terms.can_join(way, shorter, rider) }
  } by {
    stays_on_the_way(terms, way, riders, dropped, at, rider)
  }
}

proof fn stays_on_the_way(
  terms: Terms,
  way: Way,
  riders: [PersonId],
  dropped: Int,
  at: Int,
  rider: PersonId,
) {
  require 1 <= dropped < riders.size, terms.works(riders[dropped])
  require terms.is_on_the_way(way, riders, at, rider)

  spec new_at = if dropped < at { at - 1 } else { at }
  claim terms.is_on_the_way(way, riders.without(dropped), new_at, rider)

  longer = with_stop(riders, at, rider)
  moved = if dropped < at { dropped } else { dropped + 1 }
  prove longer[moved] == riders[dropped]
  stop_adds_its_minutes(terms, way, riders, at, rider)
  dropping_costs_no_time(terms, way, longer, moved)
}

proof fn dropping_costs_no_time(terms: Terms, way: Way, riders: [PersonId], at: Int) {
  require 1 <= at < riders.size, terms.works(riders[at])

  spec shorter = riders.without(at)
  spec saved = route_minutes(terms.group, way, riders) - route_minutes(terms.group, way, shorter)
  claim saved == terms.added_minutes(way, shorter, at, riders[at]), saved >= 0

  // This is where the search relies on the travel table holding the quickest times.
  outer = place_of(terms.group, riders, at - 1)
  home = terms.group.people[riders[at]].home
  inner = place_of(terms.group, riders, at + 1)
  travel.stop_saves_no_time(terms.group.travel, outer, home, inner)  // On the way to work.
  travel.stop_saves_no_time(terms.group.travel, inner, home, outer)  // On the way home.
}
