// A day's plan while it's being worked out: who sits where. It only offers seats that keep the
// rules, and every change can be undone, so a search can try things cheaply.
import ./breaks { Leeway }
import ./clock { Time, Weekday }
import ./group { Group, PersonId }
import ./lineup { Terms, has_no_repeats, with_stop }
import ./rules
import ./score { Counts, Scoreboard }
import ./tally { Tally }
import ./travel { Place }
import ./trips { Car, Stop, Way }

part proofs/seating

// A place in a driver's car, which would be stop number `at` on one of their trips.
pub data Offer { way: Way, driver: PersonId, at: Size, added_minutes: Int }

pub spec fn Offer.fits(self, terms: Terms, riders: [PersonId], rider: PersonId) -> Bool {
  terms.has_room(@way, riders, rider)
    and terms.is_on_the_way(@way, riders, @at, rider)
    and @added_minutes == terms.added_minutes(@way, riders, @at, rider)
}

// One person's part in the trips that go one way.
data Half {
  // The times at which they can arrive at work, or leave it.
  earliest: Time = 0,
  latest: Time = 0,
  leeway: Leeway = 0,
  // Who drives them, which may be themselves.
  driver: PersonId? = none,
  // If they drive: the riders in the order of a Trip's stops, and the detour that those make.
  riders: List<PersonId> = [],
  detour: Int = 0,
}

type Change =
  | start_car(PersonId)
  | park_car(PersonId)
  | board(PersonId, Offer)
  | alight(PersonId, Offer)

fn Change.inverse(self) -> Change {
  match self {
    :start_car(driver) => :park_car(driver)
    :park_car(driver) => :start_car(driver)
    :board(rider, offer) => :alight(rider, offer)
    :alight(rider, offer) => :board(rider, offer)
  }
}

// Whether it names only people in a group of this size.
spec fn Change.is_among(self, size: Int) -> Bool {
  match self {
    :start_car(driver) | :park_car(driver) => driver < size
    :board(rider, offer) | :alight(rider, offer) => max(rider, offer.driver) < size
  }
}

pub type Seating {
  pub readonly group: read Group,
  day: Weekday,
  pub readonly morning: read Tally,
  pub readonly workers: List<PersonId>,
  pub readonly scoreboard: Scoreboard,
  // This has an item for each person.
  halves: List<[Half; 2]>,
  changes: List<Change> = [],
  // The halves as they were at the last `keep`.
  pub readonly kept: ProofOnly<Halves>,
}
  claim Terms { group: @group, day: @day, morning: @morning }.are_the_workers(@workers)
  claim @halves.size == @group.people.size, @scoreboard.counts.size == @group.people.size
  claim every change in @changes { change.is_among(@group.people.size) }

pub spec fn Seating.terms(self) -> Terms { Terms { group: @group, day: @day, morning: @morning } }

// The plan so far keeps the rules, and so does the one that `undo` goes back to. This can't be a
// claim on the type, since it's false between the two changes that seat a passenger.
pub spec fn Seating.is_sound(self) -> Bool {
  is_lawful(@terms(), @halves)
    and is_lawful(@terms(), @kept)
    and rewinds_to(@halves, @changes, @kept)
}

// This is empty unless they're driving.
pub spec fn Seating.riders_of(self, driver: Int, way: Way) -> [PersonId] {
  pair = @halves.get(driver) else return []
  pair[Int(way)].riders
}

pub spec fn Seating.can_take(self, driver: PersonId, rider: PersonId, way: Way) -> Bool {
  @terms().can_join(way, @riders_of(driver, way), rider)
}

// Whether `driver` has a seat for `rider`, or would have one once their car was on the road.
pub spec fn Seating.could_take(self, driver: PersonId, rider: PersonId, way: Way) -> Bool {
  has_seat_for(@terms(), @halves, driver, rider, way)
}

// Whoever could take someone in `before` still could.
pub spec fn Seating.is_as_open_as(self, before: Seating) -> Bool {
  closes_no_seat(@terms(), before.halves, @halves)
}

pub spec fn Seating.is_open(self, offer: Offer, rider: PersonId) -> Bool {
  offer.fits(@terms(), @riders_of(offer.driver, offer.way), rider)
}

pub spec fn Seating.has_seat(self, id: Int) -> Bool { is_seated_in(@halves, id) }

// Everyone who works and has a car is seated.
pub spec fn Seating.is_complete(self) -> Bool { seats_every_car_owner(@terms(), @halves) }

// The same, of the plan that `undo` goes back to.
pub spec fn Seating.was_complete(self) -> Bool { seats_every_car_owner(@terms(), @kept) }

// These workers have no seat, and the plan will be complete once those with a car have one.
pub spec fn Seating.is_waiting_for(self, ids: [PersonId]) -> Bool {
  @terms().all_work(ids)
    and has_no_repeats(ids)
    and (every id in ids { not @has_seat(id) })
    and @is_complete_but_for(ids)
}

pub spec fn Seating.is_complete_but_for(self, ids: [PersonId]) -> Bool {
  every id: PersonId {
    if @terms().works(id) and @terms().has_car(id) { @has_seat(id) or ids.has(id) }
  }
}

// Starts with nobody seated. `monday` is the tally that standings count from.
pub fn Seating.new(group: Group, day: Weekday, morning: Tally, monday: Tally) -> Seating {
  require morning.rows.size >= group.people.size, monday.rows.size >= group.people.size
  claim result.is_sound(), result.terms() == Terms { group, day, morning }
  claim never panics

  ids = List.filled_by(group.people.size, id => PersonId(id))
  workers = ids.filter(id => group.people[id].works_on(day))
  halves = ids.map(id => halves_of(group, day, id))
  counts = ids.map(id => Counts.of(morning.rows[id], monday.rows[id]))
  Seating {
    group,
    day,
    morning,
    workers,
    scoreboard: Scoreboard(workers.size, counts),
    kept: proof_only(halves),
    halves,
  }
}

fn halves_of(group: Group, day: Weekday, id: PersonId) -> [Half; 2] {
  person = group.people[id]
  hours = person.hours_on(day) else return [Half {}, Half {}]
  (there, back) = (breaks.leeway(group, day, :to_work, id), breaks.leeway(group, day, :home, id))
  [
    Half { earliest: hours.start - person.wait, latest: hours.start, leeway: there },
    Half { earliest: hours.end, latest: hours.end + person.wait, leeway: back },
  ]
}

fn Seating.half(self, id: PersonId, way: Way) -> edit Half { @halves[id][Int(way)] }

pub fn Seating.driver_of(self, id: PersonId, way: Way) -> PersonId? { @half(id, way).driver }

pub fn Seating.is_seated(self, id: PersonId) -> Bool { @driver_of(id, :to_work) is not none }

pub fn Seating.is_driving(self, id: PersonId) -> Bool { @driver_of(id, :to_work) == id }

// This is empty unless they're driving.
pub fn Seating.passengers_of(self, driver: PersonId, way: Way) -> [PersonId] {
  proved require @is_sound(), @terms().works(driver)
  claim every id in result {
    @terms().works(id) and @driver_of(id, way) == driver and @is_seated(id) and not @is_driving(id)
  }

  claim never panics

  proof look_at(@terms(), @halves, driver, way)
  riders = @half(driver, way).riders
  riders[min(1, riders.size)..]
}

// How many people are on the fuller of this person's two trips, or 0 if they aren't driving.
pub fn Seating.load(self, id: PersonId) -> Size {
  max(@half(id, :to_work).riders.size, @half(id, :home).riders.size)
}

pub fn Seating.has_car(self, id: PersonId) -> Bool { @group.people[id].has_car_on(@day) }

pub fn Seating.counts_of(self, id: PersonId) -> Counts { @scoreboard.counts[id] }

// Whether `driver` could take `rider` this way in an otherwise empty car.
pub fn Seating.could_carry(self, driver: PersonId, rider: PersonId, way: Way) -> Bool {
  proved require @is_sound(), @terms().works(driver), @terms().works(rider)
  claim result == @terms().could_carry(driver, rider, way)
  claim never panics

  driver != rider and @fit(rider, way, [driver], 0) is not none
}

// The quickest place for `rider` on this driver's trip, if they're driving and can take one more.
pub fn Seating.offer(self, driver: PersonId, rider: PersonId, way: Way) -> Offer? {
  proved require @is_sound(), @terms().works(driver), @terms().works(rider)
  claim (result is not none) == @can_take(driver, rider, way)
  claim if result is some(offer) { offer.way == way and @is_open(offer, rider) }
  claim never panics

  half = @half(driver, way)
  if half.riders.is_empty() { none } else { @fit(rider, way, half.riders, half.detour) }
}

fn Seating.fit(self, rider: PersonId, way: Way, riders: [PersonId], detour: Int) -> Offer? {
  proved require is_consistent(@terms(), @halves), detour == @terms().detour(way, riders)
  proved require @terms().works(rider), @terms().all_work(riders), riders.size > 0
  proved require detour <= travel.minutes_per_day
  claim (result is not none) == @terms().can_join(way, riders, rider)
  claim if result is some(offer) {
    offer.way == way and offer.driver == riders[0] and offer.fits(@terms(), riders, rider)
  }

  claim never panics

  driver = riders[0]
  owner = @group.people[driver]
  if riders.size >= try owner.seats_on(@day) { return none }
  if @is_past_lead(driver, rider) { return none }

  // Ranges of times that overlap in pairs all share some time.
  mine = @half(rider, way)
  proof look_at(@terms(), @halves, rider, way)
  for done, other in riders {
    invariant every id in riders[..done] {
      @terms().will_wait_for(way, rider, id) and @terms().will_wait_for(way, id, rider)
    }

    theirs = @half(other, way)
    proof look_at(@terms(), @halves, other, way)
    if theirs.latest < mine.earliest or mine.latest < theirs.earliest { return none }
  }

  prove @terms().has_room(way, riders, rider)
  limit = min(owner.detour, @time_for_detours(rider, way, riders))
  var best: Offer? = none, allowed = limit - detour
  for at in 1..=riders.size {
    invariant allowed <= limit - detour
    invariant if best is some(offer) {
      offer.way == way and offer.driver == driver and offer.fits(@terms(), riders, rider)
    } else {
      allowed == limit - detour
        and every tried in 1..at { not @terms().is_on_the_way(way, riders, tried, rider) }
    }

    added_minutes = @minutes_for_stop(way, riders[at - 1], rider, riders.get(at))
    prove added_minutes == @terms().added_minutes(way, riders, at, rider)
    if added_minutes <= allowed {
      best = Offer { way, driver, at, added_minutes }
      allowed = added_minutes
    }
  }

  best
}

// The least leeway that anyone has left after waiting at work, if `rider` joins these riders.
fn Seating.time_for_detours(self, rider: PersonId, way: Way, riders: [PersonId]) -> Int {
  proved require is_consistent(@terms(), @halves), @terms().works(rider), @terms().all_work(riders)
  claim @terms().have_time_for(way, riders + [rider], result)
  claim not @terms().have_time_for(way, riders + [rider], result + 1)
  claim result >= -2 * travel.minutes_per_day
  claim never panics

  var meeting = @due(rider, way), deadline = @deadline(rider, way)
  for done, other in riders {
    invariant every id in riders[..done] + [rider] {
      @due(id, way) <= meeting and deadline <= @deadline(id, way)
    }

    invariant any id in riders[..done] + [rider] { meeting == @due(id, way) }
    invariant any id in riders[..done] + [rider] { deadline == @deadline(id, way) }

    meeting = max(meeting, @due(other, way))
    deadline = min(deadline, @deadline(other, way))
  }

  deadline - meeting
}

// When a worker's hours end, or minus when they start, so that a delay adds to it either way.
fn Seating.due(self, id: PersonId, way: Way) -> Int {
  proved require is_consistent(@terms(), @halves), @terms().works(id)
  claim result == -trips.wait_of(@group, @day, way, id, 0)
  claim never panics

  if way is :home { @half(id, way).earliest } else { -@half(id, way).latest }
}

fn Seating.deadline(self, id: PersonId, way: Way) -> Int {
  proved require is_consistent(@terms(), @halves), @terms().works(id)
  claim result == @due(id, way) + breaks.leeway(@group, @day, way, id)
  claim never panics

  @due(id, way) + @half(id, way).leeway
}

// Whether `driver` is more than their `lead` ahead of `rider`, who has a car today.
pub fn Seating.is_past_lead(self, driver: PersonId, rider: PersonId) -> Bool {
  lead = @morning.rows[driver].balance() - @morning.rows[rider].balance()
  @has_car(rider) and lead > @group.people[driver].lead
}

// What it adds to stop for `rider` between two other stops. If `inner` is none, that one is work.
fn Seating.minutes_for_stop(
  self,
  way: Way,
  outer: PersonId,
  rider: PersonId,
  inner: PersonId?,
) -> Int {
  outer_home = @group.people[outer].home
  home = @group.people[rider].home
  inner_place = if inner is some(id) { @group.people[id].home } else { travel.work }
  @leg(way, outer_home, home) + @leg(way, home, inner_place) - @leg(way, outer_home, inner_place)
}

fn Seating.leg(self, way: Way, outer: Place, inner: Place) -> Int {
  proved require outer < @group.travel.place_count(), inner < @group.travel.place_count()
  claim result == way.known_leg(@group.travel, outer, inner)
  claim never panics

  way.leg_minutes(@group.travel, outer, inner)
}

pub fn Seating.drive(edit self, driver: PersonId) {
  require @has_car(driver), not @is_seated(driver)
  proved require @is_sound(), @terms().works(driver)
  claim @is_sound()
  claim every id: PersonId { @has_seat(id) == (id == driver or (old self).has_seat(id)) }
  claim @is_as_open_as(old self)
  claim never panics except [Scoreboard.count_car, Scoreboard.count_ride, score.shift]

  @make(:start_car(driver))
}

// A passenger gets both of their rides at once, so nobody is ever seated just one way.
pub fn Seating.ride(edit self, rider: PersonId, there: Offer, back: Offer) {
  require not @is_seated(rider), there.way == :to_work, back.way == :home
  proved require @is_sound(), @terms().works(rider), @is_open(there, rider), @is_open(back, rider)
  claim @is_sound()
  claim every id: PersonId { @has_seat(id) == (id == rider or (old self).has_seat(id)) }
  claim never panics except [Scoreboard.count_car, Scoreboard.count_ride, score.shift]

  proof {
    look_at(@terms(), @halves, there.driver, :to_work)
    look_at(@terms(), @halves, back.driver, :home)
  }

  @make(:board(rider, there))
  @make(:board(rider, back))
}

// Takes someone out of the plan, with their passengers if they drive, and adds them all to `freed`.
pub fn Seating.unseat(edit self, id: PersonId, edit freed: List<PersonId>) {
  require @is_seated(id)
  proved require @is_sound(), @is_waiting_for(freed)
  claim @is_sound(), @is_waiting_for(freed), freed.has(id)
  claim never panics except [Scoreboard.count_car, Scoreboard.count_ride, score.shift]

  if @is_driving(id) {
    @empty_trip(id, :to_work, edit freed)
    @empty_trip(id, :home, edit freed)
    proof { look_at(@terms(), @halves, id, :to_work) }

    @make(:park_car(id))
  } else {
    @cancel_rides(id)
  }

  freed.push(id)
}

fn Seating.empty_trip(edit self, driver: PersonId, way: Way, edit freed: List<PersonId>) {
  proved require @is_sound(), driver < @halves.size, @is_driving(driver), @is_waiting_for(freed)
  claim @is_waiting_for(freed)
  claim @is_sound(), @is_driving(driver), @riders_of(driver, way).size <= 1
  claim @riders_of(driver, :to_work).size <= old @riders_of(driver, :to_work).size

  while @half(driver, way).riders.get(1) is some(passenger) {
    invariant @is_sound(), @is_driving(driver), @is_waiting_for(freed)
    decreases @riders_of(driver, way).size

    proof look_at(@terms(), @halves, driver, way)
    @cancel_rides(passenger)
    freed.push(passenger)
  }
}

// Takes a passenger out of both of their trips.
pub fn Seating.cancel_rides(edit self, rider: PersonId) {
  require @is_seated(rider), not @is_driving(rider)
  proved require @is_sound()
  claim @is_sound()
  claim every id: PersonId { @has_seat(id) == (id != rider and (old self).has_seat(id)) }
  claim @is_as_open_as(old self)
  claim every id in 0..@halves.size {
    @is_driving(id) == old @is_driving(id) and every way: Way {
      @riders_of(id, way).size
        == (old self).riders_of(id, way).size - Int((old self).driver_of(rider, way) == id)
    }
  }

  claim never panics except [Scoreboard.count_car, Scoreboard.count_ride, score.shift]

  @make(:alight(rider, @seat_held(rider, :to_work)))
  @make(:alight(rider, @seat_held(rider, :home)))
}

fn Seating.seat_held(self, rider: PersonId, way: Way) -> Offer {
  proved require is_consistent(@terms(), @halves), rider < @halves.size
  proved require @driver_of(rider, way) is some(other) and other != rider
  claim result.way == way, is_allowed(@terms(), @halves, :alight(rider, result))
  claim never panics

  proof look_at(@terms(), @halves, rider, way)
  driver = @driver_of(rider, way) else panic("a passenger has a driver each way")
  riders = @half(driver, way).riders
  at = riders.find(rider) else panic("a passenger is among their driver's riders")
  added_minutes = @minutes_for_stop(way, riders[at - 1], rider, riders.get(at + 1))
  Offer { way, driver, at, added_minutes }
}

// Those whose seats or passengers may have changed since the last `keep`.
pub fn Seating.people_moved(self) -> List<PersonId> {
  claim every id in result { id < @group.people.size }
  claim never panics

  var moved = List<PersonId>()
  for change in @changes {
    match change {
      :start_car(driver) | :park_car(driver) => moved.extend([driver])
      :board(rider, offer) | :alight(rider, offer) => moved.extend([rider, offer.driver])
    }
  }

  moved.sort()
  moved.dedup()
  moved
}

// Makes the changes so far final.
pub fn Seating.keep(edit self) {
  proved require @is_sound()
  claim @is_sound(), @halves == old @halves, @kept == @halves

  @changes.clear()
  @kept = proof_only(@halves)
}

// Undoes all that has changed since the last `keep`.
pub fn Seating.undo(edit self) {
  proved require @is_sound()
  claim @is_sound(), @halves == @kept
  claim never panics except [Scoreboard.count_car, Scoreboard.count_ride, score.shift]

  while @changes.pop() is some(change) {
    invariant rewinds_to(@halves, @changes, @kept)

    @apply(change.inverse())
  }
}

fn Seating.make(edit self, change: Change) {
  proved require is_consistent(@terms(), @halves), rewinds_to(@halves, @changes, @kept)
  proved require is_allowed(@terms(), @halves, change)
  claim is_consistent(@terms(), @halves), rewinds_to(@halves, @changes, @kept)
  claim is_step(old @halves, change, @halves)
  claim if change is :start_car(_) | :alight(_, _) { @is_as_open_as(old self) }
  claim never panics except [Scoreboard.count_car, Scoreboard.count_ride, score.shift]

  @apply(change)
  proof if change is :start_car(_) | :alight(_, _) {
    step_closes_no_seat(@terms(), old @halves, change, @halves)
  }

  proof step_stays_consistent(@terms(), old @halves, change, @halves)
  proof step_can_be_undone(old @halves, @changes, @kept, change, @halves)
  @changes.push(change)
}

fn Seating.apply(edit self, change: Change) {
  proved require can_apply(@halves, change)
  claim is_step(old @halves, change, @halves)
  claim never panics except [Scoreboard.count_car, Scoreboard.count_ride, score.shift]

  match change {
    :start_car(driver) => {
      for way in Way.all {
        @half(driver, way).driver = driver
        @half(driver, way).riders.push(driver)
      }

      @scoreboard.count_car(@minutes_alone(driver), 1)
    }
    :park_car(driver) => {
      for way in Way.all {
        @half(driver, way).driver = none
        @half(driver, way).riders.clear()
      }

      @scoreboard.count_car(@minutes_alone(driver), -1)
    }
    :board(rider, offer) => {
      @half(rider, offer.way).driver = offer.driver
      @half(offer.driver, offer.way).riders.insert(offer.at, rider)
      @half(offer.driver, offer.way).detour += offer.added_minutes
      @scoreboard.count_ride(offer.driver, rider, offer.way, offer.added_minutes, 1)
    }
    :alight(rider, offer) => {
      @half(rider, offer.way).driver = none
      _ = @half(offer.driver, offer.way).riders.remove(offer.at)
      @half(offer.driver, offer.way).detour -= offer.added_minutes
      @scoreboard.count_ride(offer.driver, rider, offer.way, offer.added_minutes, -1)
    }
  }
}

// How long it takes someone to drive straight to work and back.
fn Seating.minutes_alone(self, driver: PersonId) -> Int {
  home = @group.people[driver].home
  @leg(:to_work, home, travel.work) + @leg(:home, home, travel.work)
}

pub fn Seating.cars(self) -> List<Car> {
  proved require @is_sound()
  claim if @is_complete() { rules.keeps_every_rule(@group, @day, @morning, result) }

  drivers = @workers.filter(id => @is_driving(id))
  cars = drivers.map(driver => @car_of(driver))
  prove are_the_drivers(@halves, drivers)
  prove are_their_cars(@halves, drivers, cars)
  proof if @is_complete() { cars_make_round_trips(@terms(), @halves, drivers, cars) }
  cars
}

fn Seating.car_of(self, driver: PersonId) -> Car {
  proved require @is_sound(), driver < @halves.size, @is_driving(driver)
  claim rules.is_lawful_car(@group, @day, @morning, result), is_car_of(@halves, driver, result)
  claim never panics

  there = @half(driver, :to_work).riders
  back = @half(driver, :home).riders
  proof {
    look_at(@terms(), @halves, driver, :to_work)
    look_at(@terms(), @halves, driver, :home)
  }

  car = Car {
    to_work: trips.timetable(@group, @day, :to_work, there),
    home: trips.timetable(@group, @day, :home, back),
  }

  proof lineup.make_a_lawful_car(@terms(), there, back, car)
  car
}
