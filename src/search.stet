// Chooses one day's drivers, passengers and pickup order.
//
// It seats everyone once, and then keeps unseating a few people who could share and seating them
// again in another order. A round that makes the plan worse is undone. There are three stages,
// which save cars, find rides for those who are still left out, and then even out the driving, with
// like neighbors taking turns. Last of all, any like neighbors who are still out of turn swap
// parts.
import random
import ./clock { Weekday }
import ./group { Group, PersonId }
import ./lineup { Terms, has_no_repeats }
import ./rules
import ./score { Counts, Headcount, Score, Scoreboard }
import ./seating { Offer, Seating }
import ./tally { Tally }
import ./trips { Car, Way }
import ./turn_tracker { TurnTracker }
import ./turns

// Each stage of the search has this many rounds for each person.
const rounds_per_person = 100

// A smaller group is searched afresh until this many people have been searched in all, so it gets
// about as much work as a group of this size.
const min_people_searched = 100

// How many people a round picks to unseat, at most. A driver's passengers come too.
const max_picked = 7

// A vehicle with more people in it than this is a coach, whose driver is picked less often.
const max_car_load = 9

// How a round chooses among the seats that someone is offered.
type Preference = furthest_behind | shortest_detour | any_seat

// What seats are compared by: the driver's rides so far, and the minutes that the stop would add.
data Merits { driver: Counts, added_minutes: Int }

fn is_further_behind(a: Merits, b: Merits) -> Bool {
  (a.driver, a.added_minutes) < (b.driver, b.added_minutes)
}

fn is_shorter_detour(a: Merits, b: Merits) -> Bool {
  (a.added_minutes, a.driver) < (b.added_minutes, b.driver)
}

type Search {
  seating: Seating,
  tracker: TurnTracker,
  // For each person and each way, the people who could carry them.
  carriers: List<[List<PersonId>; 2]>,
  // For each person, those who could carry them or be carried by them, either way.
  partners: List<List<PersonId>>,
  preference: Preference = :furthest_behind,
  // The seed is fixed, so that the same files always give the same plan.
  rng: random.Rng = random.new(1),
}
  claim @seating.is_sound(), @tracker.is_for(@seating.terms())
  claim lists_carriers(@seating.terms(), @carriers)
  claim lists_partners(@seating.terms(), @partners)
  claim every method { @seating.terms() == old @seating.terms() }

spec fn lists_carriers(terms: Terms, carriers: [[List<PersonId>; 2]]) -> Bool {
  carriers.size == terms.group.people.size and every rider, pair in carriers {
    every way: Way {
      every driver in pair[Int(way)] { terms.could_carry(driver, rider, way) }
    }
  }
}

spec fn lists_partners(terms: Terms, partners: [List<PersonId>]) -> Bool {
  partners.size == terms.group.people.size
    and every id, others in partners { are_partners_of(terms, id, others) }
}

spec fn are_partners_of(terms: Terms, id: PersonId, others: [PersonId]) -> Bool {
  every other: PersonId { others.has(other) == could_share(terms, id, other) }
}

spec fn could_share(terms: Terms, a: PersonId, b: PersonId) -> Bool {
  terms.could_carry(a, b, :to_work)
    or terms.could_carry(a, b, :home)
    or terms.could_carry(b, a, :to_work)
    or terms.could_carry(b, a, :home)
}

spec fn Search.all_have_partners(self, ids: [PersonId]) -> Bool {
  every id in ids { @seating.terms().works(id) and @partners[id].size > 0 }
}

// `counts` is the tally after this day's settling, and `monday` is the one after Monday's.
pub fn choose_cars(group: Group, day: Weekday, counts: Tally, monday: Tally) -> List<Car> {
  require counts.rows.size >= group.people.size, monday.rows.size >= group.people.size
  claim rules.keeps_every_rule(group, day, counts, result)
  claim turns.takes_turns(group, day, counts, result)

  // Those three keep the running sums of the score, which aren't proved to fit in 64 bits.
  claim never panics except [Scoreboard.count_car, Scoreboard.count_ride, score.shift]
  claim terminates

  var search = Search(group, day, counts, monday)
  search.seat_everyone()
  var best_score = search.score(), best = search.seating.cars()

  sharers = search.sharers()
  attempts = if sharers.is_empty() { 0 } else { min_people_searched.ceil_div(sharers.size) }
  for attempt in 0..attempts {
    if attempt > 0 {  // Start afresh, however poor a plan that gives.
      search.reseat(sharers)
      search.seating.keep()
    }

    search.save_cars(sharers)
    search.find_rides(sharers)
    search.even_out(sharers)
    if search.score() < best_score { (best_score, best) = (search.score(), search.seating.cars()) }
  }

  // The search looks for the best plan with nobody out of turn, but only this makes sure of one.
  turns.take_turns(group, day, counts, best)
}

fn Search.new(group: Group, day: Weekday, counts: Tally, monday: Tally) -> Search {
  proved require counts.rows.size >= group.people.size, monday.rows.size >= group.people.size
  claim result.seating.terms() == Terms { group, day, morning: counts }
  claim never panics

  seating = Seating(group, day, counts, monday)
  var carriers = List<[List<PersonId>; 2]>.filled(group.people.size, [[], []])
  var partners = List<List<PersonId>>.filled(group.people.size, [])
  for at, id in seating.workers {
    invariant lists_carriers(seating.terms(), carriers), partners.size == group.people.size
    invariant every person, others in partners {
      seating.workers[at..].has(person) or are_partners_of(seating.terms(), person, others)
    }

    for way in Way.all {
      invariant lists_carriers(seating.terms(), carriers)

      carriers[id][Int(way)] = seating.workers.filter(other => seating.could_carry(other, id, way))
    }

    partners[id] = partners_of(seating, id)
  }

  Search { tracker: TurnTracker(seating), seating, carriers, partners }
}

fn partners_of(seating: Seating, id: PersonId) -> List<PersonId> {
  proved require seating.is_sound(), seating.terms().works(id)
  claim are_partners_of(seating.terms(), id, result)
  claim never panics

  seating.workers.filter(other => {
    Way.all.any(way => seating.could_carry(id, other, way) or seating.could_carry(other, id, way))
  })
}

fn Search.carriers_of(self, rider: PersonId, way: Way) -> [PersonId] { @carriers[rider][Int(way)] }

fn Search.score(self) -> Score {
  claim never panics

  @seating.scoreboard.score(@tracker.recount(@seating).size)
}

// Those without a car go first. The others then drive if there's no seat left for them, which falls
// to those with the lowest standings, since they come next.
fn Search.seat_everyone(edit self) {
  claim @seating.is_complete(), @seating.was_complete()
  claim never panics except [Scoreboard.count_car, Scoreboard.count_ride, score.shift]

  @seat_each(
    @seating.workers.sorted_by(id => (@seating.has_car(id), @seating.counts_of(id).standing))
  )
  @seating.keep()
}

// Those who have a partner. Nothing can be changed for anyone else.
fn Search.sharers(self) -> List<PersonId> {
  claim @all_have_partners(result), has_no_repeats(result)
  claim never panics

  @seating.workers.filter(id => not @partners[id].is_empty())
}

fn Search.save_cars(edit self, sharers: [PersonId]) {
  proved require @all_have_partners(sharers)
  proved require @seating.is_complete(), @seating.was_complete()
  claim @seating.is_complete(), @seating.was_complete()
  claim never panics except [Scoreboard.count_car, Scoreboard.count_ride, score.shift]

  for round in 0..rounds_per_person * sharers.size {
    before = @seating.scoreboard.headcount
    @reseat(@pick_around(sharers[round % sharers.size]))
    @judge_by_headcount(before)
  }
}

fn Search.find_rides(edit self, sharers: [PersonId]) {
  proved require @all_have_partners(sharers)
  proved require @seating.is_complete(), @seating.was_complete()
  claim @seating.is_complete(), @seating.was_complete()
  claim never panics except [Scoreboard.count_car, Scoreboard.count_ride, score.shift]

  for _ in 0..rounds_per_person * sharers.size {
    waiting = sharers.filter(id => @may_yet_ride(id))
    if waiting.is_empty() { return }

    before = @seating.scoreboard.headcount
    @push_in(waiting)
    @judge_by_headcount(before)
  }
}

// Keeps a round unless it made the headcount worse. The rest of the score may get worse, since the
// way to a plan with one car fewer, or one more ride, often leads through less even ones.
fn Search.judge_by_headcount(edit self, before: Headcount) {
  proved require @seating.is_complete(), @seating.was_complete()
  claim @seating.is_complete(), @seating.was_complete()
  claim never panics except [Scoreboard.count_car, Scoreboard.count_ride, score.shift]

  if @seating.scoreboard.headcount <= before { @seating.keep() } else { @seating.undo() }
}

// Only this stage goes by the whole score, so only it has to know who's out of turn.
fn Search.even_out(edit self, sharers: [PersonId]) {
  proved require @all_have_partners(sharers)
  proved require @seating.is_complete(), @seating.was_complete()
  claim @seating.is_complete(), @seating.was_complete()
  claim never panics except [Scoreboard.count_car, Scoreboard.count_ride, score.shift]

  @tracker.follow(edit @seating)
  for round in 0..rounds_per_person * sharers.size {
    before = @seating.scoreboard.score(@tracker.out_of_turn.size)
    @reseat(@pick_around(sharers[round % sharers.size]))
    @tracker.keep_unless_worse(edit @seating, before)
  }
}

fn Search.may_yet_ride(self, id: PersonId) -> Bool {
  not @seating.is_seated(id) and Way.all.all(way => not @carriers_of(id, way).is_empty())
}

// Seats one of those who are waiting in the place of passengers, who then look for other seats.
// When seats are tight, `reseat` empties too many cars for everyone to fit again by chance.
fn Search.push_in(edit self, take waiting: List<PersonId>) {
  proved require waiting.size > 0, @seating.terms().all_work(waiting), @seating.is_complete()
  claim @seating.is_complete(), @seating.was_complete() == old @seating.was_complete()
  claim never panics except [Scoreboard.count_car, Scoreboard.count_ride, score.shift]

  @rng.shuffle(edit waiting)
  var freed = List<PersonId>()
  @make_room(waiting[0], :to_work, edit freed)
  @make_room(waiting[0], :home, edit freed)

  @rng.shuffle(edit freed)
  @preference = @rng.choice(Preference.all) else panic("there are preferences")
  @seat(waiting[0])
  @seat_each(freed)

  // A car that now goes at another time may have room for more of those who are waiting.
  @seat_each(waiting[1..].first_items(freed.size))
}

// Picks a car that could carry `rider`, and frees its passengers until it has a seat for them.
fn Search.make_room(edit self, rider: PersonId, way: Way, edit freed: List<PersonId>) {
  proved require @seating.terms().works(rider), @seating.is_waiting_for(freed)
  claim @seating.is_waiting_for(freed), @seating.was_complete() == old @seating.was_complete()
  claim never panics except [Scoreboard.count_car, Scoreboard.count_ride, score.shift]

  driver = @rng.choice(@carriers[rider][Int(way)]) else return
  while @seating.offer(driver, rider, way) is none {
    invariant @seating.is_waiting_for(freed)
    decreases @seating.riders_of(driver, way).size

    passenger = @rng.choice(@seating.passengers_of(driver, way)) else return
    @seating.cancel_rides(passenger)
    freed.push(passenger)
  }
}

// Returns `first`, and a few people who are linked to them by rides that they could share.
fn Search.pick_around(edit self, first: PersonId) -> List<PersonId> {
  proved require @all_have_partners([first])
  claim @seating.terms().all_work(result), has_no_repeats(result)
  claim never panics

  var picked: List<PersonId> = [first]
  for _ in 0..@rng.below(max_picked) {
    invariant picked.size > 0, @all_have_partners(picked), has_no_repeats(picked)

    from = @rng.choice(picked) else panic("the first is always picked")
    partner = @rng.choice(@partners[from]) else panic("a partner has a partner")
    prove could_share(@seating.terms(), partner, from)
    prove @partners[partner].has(from)
    picked.push_unique(partner)
  }

  @spare_coaches(edit picked)
  picked
}

// Usually leaves out the drivers of coaches. The work of reseating a whole coach grows with the
// square of its load, so the chance of that shrinks by as much. It's all of them or none, since
// coaches can only trade routes if they're emptied together.
fn Search.spare_coaches(edit self, edit picked: List<PersonId>) {
  proved require @seating.terms().all_work(picked), has_no_repeats(picked)
  claim @seating.terms().all_work(picked), has_no_repeats(picked)
  claim never panics

  load = picked.map(id => @seating.load(id)).max() else return
  if load <= max_car_load { return }

  // One draw is below `max_car_load` with a chance of max_car_load / load. Asking that of two draws
  // squares the chance.
  keeps_coaches = max(@rng.below(load), @rng.below(load)) < max_car_load
  if not keeps_coaches {
    picked = picked.filter(id => @seating.load(id) <= max_car_load)
  }
}

fn Search.reseat(edit self, picked: [PersonId]) {
  proved require @seating.terms().all_work(picked), has_no_repeats(picked), @seating.is_complete()
  claim @seating.is_complete(), @seating.kept == old @seating.kept
  claim never panics except [Scoreboard.count_car, Scoreboard.count_ride, score.shift]

  var freed = picked.filter(id => not @seating.is_seated(id)), cars_parked = 0
  for at, id in picked {
    invariant @seating.is_waiting_for(freed), 0 <= cars_parked <= at

    if @seating.is_driving(id) { cars_parked += 1 }
    if @seating.is_seated(id) { @seating.unseat(id, edit freed) }
  }

  @rng.shuffle(edit freed)
  @preference = @rng.choice(Preference.all) else panic("there are preferences")

  // Someone who can always find a seat would otherwise never get a turn to drive.
  new_drivers = @rng.between(0, cars_parked)
  @start_cars(freed, new_drivers)
  @seat_each(freed)
}

// Has the first `count` of these people who own a car drive it.
fn Search.start_cars(edit self, ids: [PersonId], count: Size) {
  proved require @seating.is_waiting_for(ids)
  claim @seating.is_complete_but_for(ids)
  claim never panics except [Scoreboard.count_car, Scoreboard.count_ride, score.shift]

  var started = 0
  for at, id in ids {
    invariant every later in at..ids.size { not @seating.has_seat(ids[later]) }

    if started == count { return }
    if @seating.has_car(id) {
      @seating.drive(id)
      started += 1
    }
  }
}

fn Search.seat_each(edit self, ids: [PersonId]) {
  proved require @seating.terms().all_work(ids), @seating.is_complete_but_for(ids)
  claim @seating.is_complete()
  claim never panics except [Scoreboard.count_car, Scoreboard.count_ride, score.shift]

  for at, id in ids {
    invariant @seating.is_complete_but_for(ids[at..])

    @seat(id)
  }
}

// Finds someone a ride both ways. Failing that they drive, or are left out if they have no car.
fn Search.seat(edit self, id: PersonId) {
  proved require @seating.terms().works(id)
  claim if @seating.terms().has_car(id) { @seating.has_seat(id) }
  claim every other: PersonId {
    if (old @seating).has_seat(other) { @seating.has_seat(other) }
  }

  claim never panics except [Scoreboard.count_car, Scoreboard.count_ride, score.shift]

  if @seating.is_seated(id) { return }
  if not @seating.has_car(id) { @recruit_drivers(id) }

  if @choose_offer(id, :to_work) is some(there) and @choose_offer(id, :home) is some(back) {
    @seating.ride(id, there, back)
  } else if @seating.has_car(id) {
    @seating.drive(id)
  }
}

fn Search.choose_offer(edit self, rider: PersonId, way: Way) -> Offer? {
  proved require @seating.terms().works(rider)
  claim if result is some(offer) { offer.way == way and @seating.is_open(offer, rider) }
  claim never panics

  match @preference {
    :furthest_behind => @best_offer(rider, way, is_further_behind)
    :shortest_detour => @best_offer(rider, way, is_shorter_detour)
    :any_seat => @random_offer(rider, way)
  }
}

// The first of the offers that no other is better than.
fn Search.best_offer(
  self,
  rider: PersonId,
  way: Way,
  is_better: fn(Merits, Merits) -> Bool,
) -> Offer? {
  proved require @seating.terms().works(rider)
  claim if result is some(offer) { offer.way == way and @seating.is_open(offer, rider) }

  var best: Offer? = none, best_merits = Merits { driver: Counts {}, added_minutes: 0 }
  for driver in @carriers[rider][Int(way)] {
    if not @seating.is_driving(driver) { continue }

    // Finding a place in a coach is slow, so don't if it would lose even by adding no minutes.
    at_best = Merits { driver: @seating.counts_of(driver), added_minutes: 0 }
    if best is not none and not is_better(at_best, best_merits) { continue }

    offer = @seating.offer(driver, rider, way) else continue
    merits = Merits { ..at_best, added_minutes: offer.added_minutes }
    if best is none or is_better(merits, best_merits) { (best, best_merits) = (offer, merits) }
  }

  best
}

// Draws a number for each offer, and takes the one with the lowest.
fn Search.random_offer(edit self, rider: PersonId, way: Way) -> Offer? {
  proved require @seating.terms().works(rider)
  claim if result is some(offer) { offer.way == way and @seating.is_open(offer, rider) }
  claim never panics

  var chosen: Offer? = none, lowest_draw = 0
  for driver in @carriers[rider][Int(way)] {
    if not @seating.is_driving(driver) { continue }

    offer = @seating.offer(driver, rider, way) else continue
    draw = @rng.below(1 << 30)
    if chosen is none or draw < lowest_draw { (chosen, lowest_draw) = (offer, draw) }
  }

  chosen
}

// Puts more cars on the road, if that's what it takes for `rider` to have a seat both ways.
fn Search.recruit_drivers(edit self, rider: PersonId) {
  proved require @seating.terms().works(rider), not @seating.terms().has_car(rider)
  proved require not @seating.has_seat(rider)
  claim every id: PersonId {
    if (old @seating).has_seat(id) { @seating.has_seat(id) }
  }

  claim not @seating.has_seat(rider)
  claim never panics except [Scoreboard.count_car, Scoreboard.count_ride, score.shift]

  if Way.all.any(way => not @has_offer(rider, way) and @idle_carriers(rider, way).is_empty()) {
    return
  }

  prove @has_carrier(rider, :to_work), @has_carrier(rider, :home)
  @recruit_driver(rider, :to_work)
  @recruit_driver(rider, :home)
}

spec fn Search.has_carrier(self, rider: PersonId, way: Way) -> Bool {
  @carriers.get(rider) is some(pair)
    and any driver in pair[Int(way)] { @seating.could_take(driver, rider, way) }
}

fn Search.recruit_driver(edit self, rider: PersonId, way: Way) {
  proved require @seating.terms().works(rider), @has_carrier(rider, way)
  claim @seating.is_as_open_as(old @seating)
  claim @seating.has_seat(rider) == old @seating.has_seat(rider)
  claim every id: PersonId {
    if (old @seating).has_seat(id) { @seating.has_seat(id) }
  }

  claim never panics except [Scoreboard.count_car, Scoreboard.count_ride, score.shift]

  if @has_offer(rider, way) { return }

  idle = @idle_carriers(rider, way)
  driver = @rng.choice(idle) else panic("there's a seat or an idle car each way")
  prove @seating.terms().could_carry(driver, rider, way)
  if @seating.is_seated(driver) { @seating.cancel_rides(driver) }
  @seating.drive(driver)
}

fn Search.has_offer(self, rider: PersonId, way: Way) -> Bool {
  proved require @seating.terms().works(rider)
  claim result == any driver in @carriers[rider][Int(way)] { @seating.can_take(driver, rider, way) }
  claim never panics

  @carriers_of(rider, way).any(driver => @seating.offer(driver, rider, way) is not none)
}

fn Search.idle_carriers(self, rider: PersonId, way: Way) -> List<PersonId> {
  proved require rider < @carriers.size
  claim every driver: PersonId {
    result.has(driver)
      == (@carriers[rider][Int(way)].has(driver) and not @seating.is_driving(driver))
  }

  claim never panics

  @carriers_of(rider, way).filter(driver => not @seating.is_driving(driver))
}
