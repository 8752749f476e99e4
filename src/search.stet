// Chooses one day's drivers, passengers and pickup order.
import random
import ./clock { Weekday }
import ./group { Group, PersonId }
import ./seating { Offer, Seating }
import ./tally { Tally }
import ./trips { Car, Way }

type Search {
  seating: Seating,
  // For each person and each way, the people who could carry them.
  carriers: List<[List<PersonId>; 2]>,
  // The seed is fixed, so that the same files always give the same plan.
  rng: random.Rng = random.new(1),
}

pub fn choose_cars(group: Group, day: Weekday, counts: Tally) -> List<Car> {
  var search = Search(group, day, counts)
  search.seat_everyone()
  search.seating.cars()
}

fn Search.new(group: Group, day: Weekday, counts: Tally) -> Search {
  seating = Seating(group, day, counts)
  var carriers = List<[List<PersonId>; 2]>.filled(group.people.size, [[], []])
  for rider in seating.workers {
    for way in Way.all {
      carriers[rider][Int(way)] = seating.workers.filter(id => seating.could_carry(id, rider, way))
    }
  }

  Search { seating, carriers }
}

fn Search.carriers_of(self, rider: PersonId, way: Way) -> [PersonId] { @carriers[rider][Int(way)] }

// Those without a car go first. The others then drive if there's no seat left for them, which falls
// to those who are furthest behind in the tally, since they come next.
fn Search.seat_everyone(edit self) {
  for id in @seating.workers.sorted_by(id => (@seating.has_car(id), @seating.balance(id))) {
    @seat(id)
  }

  @seating.keep()
}

// Finds someone a ride both ways. Failing that they drive, or are left out if they have no car.
fn Search.seat(edit self, id: PersonId) {
  if @seating.is_seated(id) { return }
  if not @seating.has_car(id) { @recruit_drivers(id) }

  if @best_offer(id, :to_work) is some(there) and @best_offer(id, :home) is some(back) {
    @seating.ride(id, there, back)
  } else if @seating.has_car(id) {
    @seating.drive(id)
  }
}

// Prefers the driver who's furthest behind in the tally, and then the shortest detour.
fn Search.best_offer(self, rider: PersonId, way: Way) -> Offer? {
  var best: Offer? = none
  for driver in @carriers_of(rider, way) {
    offer = @seating.offer(driver, rider, way) else continue
    if best is some(rival) and @rank(rival) <= @rank(offer) { continue }
    best = offer
  }

  best
}

fn Search.rank(self, offer: Offer) -> (Int, Int) {
  (@seating.balance(offer.driver), offer.added_minutes)
}

// Puts more cars on the road, if that's what it takes for `rider` to have a seat both ways.
fn Search.recruit_drivers(edit self, rider: PersonId) {
  if Way.all.any(way => not @has_offer(rider, way) and @idle_carriers(rider, way).is_empty()) {
    return
  }

  for way in Way.all {
    if @has_offer(rider, way) { continue }

    idle = @idle_carriers(rider, way)
    driver = @rng.choice(idle) else panic("there's a seat or an idle car each way")
    var freed = List<PersonId>()  // This only gets the new driver, who was a passenger.
    if @seating.is_seated(driver) { @seating.unseat(driver, edit freed) }
    @seating.drive(driver)
  }
}

fn Search.has_offer(self, rider: PersonId, way: Way) -> Bool {
  @carriers_of(rider, way).any(driver => @seating.offer(driver, rider, way) is not none)
}

fn Search.idle_carriers(self, rider: PersonId, way: Way) -> List<PersonId> {
  @carriers_of(rider, way).filter(driver => not @seating.is_driving(driver))
}
