// Chooses one day's drivers, passengers and pickup order.
//
// It seats everyone once, and then keeps unseating a few people who could share and seating them
// again in another order. A round that makes the plan worse is undone.
import random
import ./clock { Weekday }
import ./group { Group, PersonId }
import ./lineup { Terms, has_no_repeats }
import ./rules
import ./seating { Offer, Score, Seating }
import ./tally { Tally }
import ./trips { Car, Way }

// Each stage of the search has this many rounds for each person.
const rounds_per_person = 100

// A smaller group than this is searched several times over, for about the same amount of work.
const people_per_budget = 100

// How many people a round picks to unseat, at most. A driver's passengers come too.
const max_picked = 7

// While it's saving cars, the search lets the tally and the minutes get worse, since the way to a
// plan with one car fewer often leads through less even ones.
type Stage = saving_cars | evening_out

fn Stage.accepts(self, before: Score, after: Score) -> Bool {
  match self {
    :saving_cars => (after.left_out, after.cars) <= (before.left_out, before.cars)
    :evening_out => after <= before
  }
}

// How a round chooses among the seats that someone is offered.
type Preference = furthest_behind | shortest_detour | any_seat

type Search {
  seating: Seating,
  // For each person and each way, the people who could carry them.
  carriers: List<[List<PersonId>; 2]>,
  // For each person, those who could carry them or be carried by them, either way.
  partners: List<List<PersonId>>,
  preference: Preference = :furthest_behind,
  // The seed is fixed, so that the same files always give the same plan.
  rng: random.Rng = random.new(1),
}
  claim @seating.is_sound()
  claim lists_carriers(@seating.terms(), @carriers)
  claim lists_partners(@seating.terms(), @partners)
  claim every method { @seating.terms() == old @seating.terms() }

spec fn lists_carriers(terms: Terms, carriers: [[List<PersonId>; 2]]) -> Bool {
  every pair in carriers {
    every drivers in pair { terms.all_work(drivers) }
  }
}

spec fn lists_partners(terms: Terms, partners: [List<PersonId>]) -> Bool {
  every others in partners { terms.all_work(others) }
}

pub fn choose_cars(group: Group, day: Weekday, counts: Tally) -> List<Car> {
  require counts.rows.size >= group.people.size
  claim rules.keeps_every_rule(group, day, counts, result)

  var search = Search(group, day, counts)
  search.seat_everyone()
  var best_score = search.seating.score, best = search.seating.cars()

  sharers = search.seating.workers.filter(id => not search.partners[id].is_empty())
  if sharers.is_empty() { return best }

  for attempt in 0..people_per_budget.ceil_div(sharers.size) {
    invariant search.seating.terms() == Terms { group, day, morning: counts }
    invariant search.seating.is_complete(), search.seating.was_complete()
    invariant rules.keeps_every_rule(group, day, counts, best)

    if attempt > 0 {  // Start afresh, however poor a plan that gives.
      search.reseat(sharers)
      search.seating.keep()
    }

    for stage in Stage.all { search.improve(sharers, stage) }
    if search.seating.score < best_score {
      (best_score, best) = (search.seating.score, search.seating.cars())
    }
  }

  best
}

fn Search.new(group: Group, day: Weekday, counts: Tally) -> Search {
  claim result.seating.terms() == Terms { group, day, morning: counts }

  seating = Seating(group, day, counts)
  var carriers = List<[List<PersonId>; 2]>.filled(group.people.size, [[], []])
  var partners = List<List<PersonId>>.filled(group.people.size, [])
  for id in seating.workers {
    invariant lists_carriers(seating.terms(), carriers), lists_partners(seating.terms(), partners)

    for way in Way.all {
      invariant lists_carriers(seating.terms(), carriers)

      carriers[id][Int(way)] = seating.workers.filter(other => seating.could_carry(other, id, way))
    }

    partners[id] = seating.workers.filter(other => {
      Way.all.any(way => seating.could_carry(id, other, way) or seating.could_carry(other, id, way))
    })
  }

  Search { seating, carriers, partners }
}

fn Search.carriers_of(self, rider: PersonId, way: Way) -> [PersonId] { @carriers[rider][Int(way)] }

// Those without a car go first. The others then drive if there's no seat left for them, which falls
// to those who are furthest behind in the tally, since they come next.
fn Search.seat_everyone(edit self) {
  claim @seating.is_complete(), @seating.was_complete()

  @seat_each(@seating.workers.sorted_by(id => (@seating.has_car(id), @seating.balance(id))))
  @seating.keep()
}

// `sharers` are those who have a partner. Nothing can be changed for anyone else.
fn Search.improve(edit self, sharers: [PersonId], stage: Stage) {
  proved require @seating.terms().all_work(sharers)
  proved require @seating.is_complete(), @seating.was_complete()
  claim @seating.is_complete(), @seating.was_complete()

  for round in 0..rounds_per_person * sharers.size {
    invariant @seating.is_complete(), @seating.was_complete()

    before = @seating.score
    @reseat(@pick_around(sharers[round % sharers.size]))
    if stage.accepts(before, @seating.score) { @seating.keep() } else { @seating.undo() }
  }
}

// Returns `first`, and a few people who are linked to them by rides that they could share.
fn Search.pick_around(edit self, first: PersonId) -> List<PersonId> {
  proved require @seating.terms().works(first)
  claim @seating.terms().all_work(result), has_no_repeats(result)

  var picked: List<PersonId> = [first]
  for _ in 0..@rng.below(max_picked) {
    from = @rng.choice(picked) else panic("the first is always picked")
    picked.push_unique(@rng.choice(@partners[from]) else panic("a partner has a partner"))
  }

  picked
}

fn Search.reseat(edit self, picked: [PersonId]) {
  proved require @seating.terms().all_work(picked), has_no_repeats(picked), @seating.is_complete()
  claim @seating.is_complete(), @seating.was_complete() == old @seating.was_complete()

  cars_before = @seating.score.cars
  var freed = picked.filter(id => not @seating.is_seated(id))
  for id in picked {
    invariant @seating.is_waiting_for(freed)

    if @seating.is_seated(id) { @seating.unseat(id, edit freed) }
  }

  @rng.shuffle(edit freed)
  @preference = @rng.choice(Preference.all) else panic("there are preferences")

  // Someone who can always find a seat would otherwise never get a turn to drive.
  new_drivers = @rng.between(0, cars_before - @seating.score.cars)
  for id in freed.filter(id => @seating.has_car(id)).first_items(new_drivers) {
    invariant @seating.is_complete_but_for(freed)

    @seating.drive(id)
  }

  @seat_each(freed)
}

fn Search.seat_each(edit self, ids: [PersonId]) {
  proved require @seating.terms().all_work(ids), @seating.is_complete_but_for(ids)
  claim @seating.is_complete()

  for at, id in ids {
    invariant @seating.is_complete_but_for(ids[at..])

    @seat(id)
  }
}

// Finds someone a ride both ways. Failing that they drive, or are left out if they have no car.
fn Search.seat(edit self, id: PersonId) {
  proved require @seating.terms().works(id)
  claim if @seating.terms().has_car(id) { @seating.has_seat(id) }
  claim every other: PersonId {
    if (old @seating).has_seat(other) { @seating.has_seat(other) }
  }

  if @seating.is_seated(id) { return }
  if not @seating.has_car(id) { @recruit_drivers(id) }

  if @best_offer(id, :to_work) is some(there) and @best_offer(id, :home) is some(back) {
    @seating.ride(id, there, back)
  } else if @seating.has_car(id) {
    @seating.drive(id)
  }
}

fn Search.best_offer(edit self, rider: PersonId, way: Way) -> Offer? {
  proved require @seating.terms().works(rider)
  claim if result is some(offer) { offer.way == way and @seating.is_open(offer, rider) }

  var best: Offer? = none, best_rank = (0, 0)
  for driver in @carriers[rider][Int(way)] {
    offer = @seating.offer(driver, rider, way) else continue
    rank = match @preference {
      :furthest_behind => (@seating.balance(driver), offer.added_minutes)
      :shortest_detour => (offer.added_minutes, @seating.balance(driver))
      :any_seat => (@rng.below(1 << 30), 0)
    }

    if best is none or rank < best_rank { (best, best_rank) = (offer, rank) }
  }

  best
}

// Puts more cars on the road, if that's what it takes for `rider` to have a seat both ways.
fn Search.recruit_drivers(edit self, rider: PersonId) {
  proved require @seating.terms().works(rider)
  claim every id: PersonId {
    if (old @seating).has_seat(id) { @seating.has_seat(id) }
  }

  if Way.all.any(way => not @has_offer(rider, way) and @idle_carriers(rider, way).is_empty()) {
    return
  }

  for way in Way.all {
    if @has_offer(rider, way) { continue }

    idle = @idle_carriers(rider, way)
    driver = @rng.choice(idle) else panic("there's a seat or an idle car each way")
    if @seating.is_seated(driver) { @seating.cancel_rides(driver) }
    @seating.drive(driver)
  }
}

fn Search.has_offer(self, rider: PersonId, way: Way) -> Bool {
  proved require @seating.terms().works(rider)

  @carriers_of(rider, way).any(driver => @seating.offer(driver, rider, way) is not none)
}

fn Search.idle_carriers(self, rider: PersonId, way: Way) -> List<PersonId> {
  @carriers_of(rider, way).filter(driver => not @seating.is_driving(driver))
}
