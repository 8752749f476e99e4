// What a Seating's halves always satisfy, and why each change keeps that true.
part of seating

pub type Halves = List<[Half; 2]>

// Everyone drives both ways, rides both ways or isn't seated, and every trip is allowed.
spec fn is_lawful(terms: Terms, halves: Halves) -> Bool {
  is_consistent(terms, halves) and every id, pair in halves {
    (pair[0].driver is none) == (pair[1].driver is none)
      and (pair[0].driver == id) == (pair[1].driver == id)
  }
}

// This much also holds between the two changes that seat or unseat a passenger.
spec fn is_consistent(terms: Terms, halves: Halves) -> Bool {
  halves.size == terms.group.people.size
    and terms.morning.rows.size >= halves.size
    and every way: Way { is_consistent_going(terms, halves, way) }
}

spec fn is_consistent_going(terms: Terms, halves: Halves, way: Way) -> Bool {
  opaque
  every id, pair in halves {
    is_valid_half(terms, pair[Int(way)], id, way) and is_linked(halves, id, way)
  }
}

spec fn is_valid_half(terms: Terms, half: Half, id: Int, way: Way) -> Bool {
  has_their_window(terms, half, id, way)
    and half.detour == terms.detour(way, half.riders)
    and if half.driver == id {
      half.riders.size > 0
        and half.riders[0] == id
        and terms.allows(way, half.riders)
        and has_no_repeats(half.riders)
    } else {
      half.riders.size == 0
    }
}

spec fn has_their_window(terms: Terms, half: Half, id: Int, way: Way) -> Bool {
  due = trips.due_at(terms.group, terms.day, way, id)
  if terms.works(id) and terms.group.people.get(id) is some(person) {
    half.latest - half.earliest == person.wait
      and half.leeway == breaks.leeway(terms.group, terms.day, way, id)
      and due == if way is :to_work { half.latest } else { half.earliest }
  }
}

// This person's riders name them as their driver, and their own driver lists them.
spec fn is_linked(halves: Halves, id: Int, way: Way) -> Bool {
  require 0 <= id < halves.size

  half = halves[id][Int(way)]
  (every rider in half.riders { rider < halves.size and halves[rider][Int(way)].driver == id })
    and if half.driver is some(driver) {
      driver < halves.size and any rider in halves[driver][Int(way)].riders { rider == id }
    }
}

// Brings out what `is_consistent` says of one person.
proof fn look_at(terms: Terms, halves: Halves, id: Int, way: Way) {
  require is_consistent(terms, halves), 0 <= id < halves.size
  claim is_valid_half(terms, halves[id][Int(way)], id, way), is_linked(halves, id, way)
}

// Whether `after` is `before` with just this change made.
spec fn is_step(before: Halves, change: Change, after: Halves) -> Bool {
  after.size == before.size and every id in 0..before.size {
    is_half_step(before[id][0], id, :to_work, change, after[id][0])
      and is_half_step(before[id][1], id, :home, change, after[id][1])
  }
}

spec fn is_half_step(before: Half, id: Int, way: Way, change: Change, after: Half) -> Bool {
  match change {
    :start_car(driver) if id == driver => after == Half { ..before, driver, riders: [driver] }
    :park_car(driver) if id == driver => after == Half { ..before, driver: none, riders: [] }
    :board(rider, offer) if way == offer.way and id == rider => after
      == Half { ..before, driver: offer.driver }
    :alight(rider, offer) if way == offer.way and id == rider => after
      == Half { ..before, driver: none }
    :board(rider, offer) if way == offer.way and id == offer.driver =>
      adds_stop(before, rider, offer, after)
    :alight(rider, offer) if way == offer.way and id == offer.driver =>
      adds_stop(after, rider, offer, before)
    else => after == before
  }
}

spec fn adds_stop(shorter: Half, rider: PersonId, offer: Offer, longer: Half) -> Bool {
  longer.riders == with_stop(shorter.riders, offer.at, rider)
    and 1 <= offer.at <= shorter.riders.size
    and longer.detour == shorter.detour + offer.added_minutes
    and longer.driver == shorter.driver
    and longer.earliest == shorter.earliest
    and longer.latest == shorter.latest
    and longer.leeway == shorter.leeway
}

// Whether the change makes sense for these halves, whatever the rules say.
spec fn can_apply(halves: Halves, change: Change) -> Bool {
  match change {
    :start_car(driver) => driver < halves.size
      and every half in halves[driver] { half.driver is none and half.riders.size == 0 }
    :park_car(driver) => driver < halves.size
      and every half in halves[driver] { half.driver == driver and half.riders == [driver] }
    :board(rider, offer) => rider < halves.size
      and offer.driver < halves.size
      and rider != offer.driver
      and halves[rider][Int(offer.way)].driver is none
      and 1 <= offer.at <= halves[offer.driver][Int(offer.way)].riders.size
      and fits_an_int(halves[offer.driver][Int(offer.way)].detour + offer.added_minutes)
    :alight(rider, offer) => rider < halves.size
      and offer.driver < halves.size
      and rider != offer.driver
      and halves[rider][Int(offer.way)].driver == offer.driver
      and offer.at >= 1
      and halves[offer.driver][Int(offer.way)].riders.get(offer.at) == rider
      and fits_an_int(halves[offer.driver][Int(offer.way)].detour - offer.added_minutes)
  }
}

spec fn fits_an_int(minutes: Int) -> Bool { Int.min_value() <= minutes <= Int.max_value() }

spec fn is_allowed(terms: Terms, halves: Halves, change: Change) -> Bool {
  can_apply(halves, change) and match change {
    :start_car(driver) => terms.works(driver) and terms.has_car(driver)
    :park_car(_) => true
    :board(rider, offer) =>
      terms.works(rider) and offer.fits(terms, halves[offer.driver][Int(offer.way)].riders, rider)
    :alight(rider, offer) => {
      others = halves[offer.driver][Int(offer.way)].riders.without(offer.at)
      offer.added_minutes == terms.added_minutes(offer.way, others, offer.at, rider)
    }
  }
}

proof fn step_stays_consistent(terms: Terms, before: Halves, change: Change, after: Halves) {
  require is_consistent(terms, before),
    is_allowed(terms, before, change),
    is_step(before, change, after)
  claim is_consistent(terms, after)

  prove every way: Way { is_consistent_going(terms, after, way) } by {
    way_stays_consistent(terms, before, change, after, way)
  }
}

proof fn way_stays_consistent(
  terms: Terms,
  before: Halves,
  change: Change,
  after: Halves,
  way: Way,
) {
  require is_consistent(terms, before),
    is_allowed(terms, before, change),
    is_step(before, change, after)
  claim is_consistent_going(terms, after, way)

  prove every id, pair in after {
    is_valid_half(terms, pair[Int(way)], id, way) and is_linked(after, id, way)
  } by {
    half_stays_valid(terms, before, change, after[id][Int(way)], id, way)
    half_stays_linked(terms, before, change, after, id, way)
  }
}

proof fn half_stays_valid(
  terms: Terms,
  before: Halves,
  change: Change,
  after: Half,
  id: Int,
  way: Way,
) {
  require 0 <= id < before.size, is_allowed(terms, before, change)
  require is_valid_half(terms, before[id][Int(way)], id, way), is_linked(before, id, way)
  require is_half_step(before[id][Int(way)], id, way, change, after)
  claim is_valid_half(terms, after, id, way)

  // Each change that leaves a trip on the road has a lemma that the trip is allowed.
  if change is :start_car(driver) { lineup.driving_alone_is_allowed(terms, way, driver) }
  riders = before[id][Int(way)].riders
  if change is :board(rider, offer) and way == offer.way and id == offer.driver {
    lineup.adding_a_stop(terms, way, riders, offer.at, rider)
  }

  if change is :alight(_, offer) and way == offer.way and id == offer.driver {
    lineup.dropping_a_stop(terms, way, riders, offer.at)
  }
}

proof fn half_stays_linked(
  terms: Terms,
  before: Halves,
  change: Change,
  after: Halves,
  id: Int,
  way: Way,
) {
  require 0 <= id < before.size, after.size == before.size, can_apply(before, change)
  require is_valid_half(terms, before[id][Int(way)], id, way), is_linked(before, id, way)
  require every other in 0..before.size {
    is_half_step(before[other][Int(way)], other, way, change, after[other][Int(way)])
  }

  claim is_linked(after, id, way)
}

spec fn has_seat_for(
  terms: Terms,
  halves: Halves,
  driver: PersonId,
  rider: PersonId,
  way: Way,
) -> Bool {
  pair = halves.get(driver) else return false
  if pair[0].driver == driver {
    terms.can_join(way, pair[Int(way)].riders, rider)
  } else {
    terms.could_carry(driver, rider, way)
  }
}

spec fn closes_no_seat(terms: Terms, before: Halves, after: Halves) -> Bool {
  every driver: PersonId {
    every rider: PersonId {
      every way: Way {
        if has_seat_for(terms, before, driver, rider, way) {
          has_seat_for(terms, after, driver, rider, way)
        }
      }
    }
  }
}

proof fn step_closes_no_seat(terms: Terms, before: Halves, change: Change, after: Halves) {
  require is_consistent(terms, before), can_apply(before, change), is_step(before, change, after)
  require change is :start_car(_) | :alight(_, _)
  claim closes_no_seat(terms, before, after)

  prove every driver: PersonId {
    every rider: PersonId {
      every way: Way {
        if has_seat_for(terms, before, driver, rider, way) {
          has_seat_for(terms, after, driver, rider, way)
        }
      }
    }
  } by {
    half = before[driver][Int(way)]
    prove is_half_step(half, driver, way, change, after[driver][Int(way)])
    if change is :alight(_, offer)
        and offer.driver == driver
        and offer.way == way
        and before[driver][0].driver == driver {
      lineup.dropping_leaves_room(terms, way, half.riders, offer.at, rider)
    }
  }
}

// Whether undoing these changes, last first, leads from `halves` back to `kept`.
spec fn rewinds_to(halves: Halves, changes: [Change], kept: Halves) -> Bool {
  opaque
  last = changes.last() else return halves == kept
  can_apply(halves, last.inverse()) and every earlier: Halves {
    if is_step(halves, last.inverse(), earlier) {
      rewinds_to(earlier, changes[..changes.size - 1], kept)
    }
  }
}

proof fn inverse_undoes(before: Halves, change: Change, after: Halves, again: Halves) {
  require can_apply(before, change),
    is_step(before, change, after),
    is_step(after, change.inverse(), again)
  claim again == before
}

proof fn step_can_be_undone(
  before: Halves,
  changes: [Change],
  kept: Halves,
  change: Change,
  after: Halves,
) {
  require rewinds_to(before, changes, kept),
    can_apply(before, change),
    is_step(before, change, after)
  claim rewinds_to(after, changes + [change], kept)

  prove every again: Halves {
    if is_step(after, change.inverse(), again) { rewinds_to(again, changes, kept) }
  } by {
    inverse_undoes(before, change, after, again)
  }
}

spec fn is_seated_in(halves: Halves, id: Int) -> Bool {
  halves.get(id) is some(pair) and pair[0].driver is not none
}

spec fn seats_every_car_owner(terms: Terms, halves: Halves) -> Bool {
  every id: PersonId {
    if terms.works(id) and terms.has_car(id) { is_seated_in(halves, id) }
  }
}

spec fn are_the_drivers(halves: Halves, drivers: [PersonId]) -> Bool {
  every id, pair in halves {
    if pair[0].driver == id { drivers.count(driver => driver == id) == 1 }
  }
}

spec fn are_stops_for(stops: [Stop], riders: [PersonId]) -> Bool {
  stops.size == riders.size and every at, stop in stops { stop.person == riders[at] }
}

spec fn is_car_of(halves: Halves, driver: Int, car: Car) -> Bool {
  halves.get(driver) is some(pair)
    and are_stops_for(car.to_work.stops, pair[0].riders)
    and are_stops_for(car.home.stops, pair[1].riders)
}

spec fn are_their_cars(halves: Halves, drivers: [PersonId], cars: [Car]) -> Bool {
  cars.size == drivers.size and every at, car in cars { is_car_of(halves, drivers[at], car) }
}

proof fn rider_has_one_stop(stops: [Stop], riders: [PersonId], id: PersonId) {
  require are_stops_for(stops, riders), has_no_repeats(riders)
  claim stops.count(stop => stop.person == id) == Int(riders.has(id))

  if stops.size > 0 {
    rider_has_one_stop(stops[..stops.size - 1], riders[..riders.size - 1], id)
  }
}

proof fn only_their_driver_stops(
  terms: Terms,
  halves: Halves,
  driver: PersonId,
  way: Way,
  stops: [Stop],
  id: PersonId,
) {
  require is_consistent(terms, halves), driver < halves.size, id < halves.size
  require are_stops_for(stops, halves[driver][Int(way)].riders)
  claim stops.count(stop => stop.person == id) == Int(halves[id][Int(way)].driver == driver)

  rider_has_one_stop(stops, halves[driver][Int(way)].riders, id)
}

// Someone makes a trip as many times as their driver is listed.
proof fn trips_follow_drivers(
  terms: Terms,
  halves: Halves,
  drivers: [PersonId],
  cars: [Car],
  id: PersonId,
) {
  require is_consistent(terms, halves), are_their_cars(halves, drivers, cars), id < halves.size
  decreases cars.size
  claim rules.trips_to_work(cars, id)
    == if halves[id][0].driver is some(theirs) {
      drivers.count(driver => driver == theirs)
    } else {
      0
    }

  claim rules.trips_home(cars, id)
    == if halves[id][1].driver is some(theirs) {
      drivers.count(driver => driver == theirs)
    } else {
      0
    }

  if cars.size > 0 {
    last = cars.size - 1
    trips_follow_drivers(terms, halves, drivers[..last], cars[..last], id)
    only_their_driver_stops(terms, halves, drivers[last], :to_work, cars[last].to_work.stops, id)
    only_their_driver_stops(terms, halves, drivers[last], :home, cars[last].home.stops, id)
  }
}

proof fn cars_make_round_trips(terms: Terms, halves: Halves, drivers: [PersonId], cars: [Car]) {
  require is_lawful(terms, halves), seats_every_car_owner(terms, halves)
  require are_the_drivers(halves, drivers), are_their_cars(halves, drivers, cars)
  claim rules.makes_round_trips(terms.group, terms.day, cars)

  prove every id in 0..halves.size {
    rules.trips_to_work(cars, id) == Int(is_seated_in(halves, id))
      and rules.trips_home(cars, id) == Int(is_seated_in(halves, id))
  } by {
    trips_follow_drivers(terms, halves, drivers, cars, id)
  }
}
