// A slow model of one day, which tries every plan. It follows the rules and priorities in
// README.md, and shares no code with the planner.
import random

// Place 0 is work. `seats` is 0 for someone without a car.
pub data Worker {
  home: Int,
  start: Int,
  end: Int,
  seats: Int,
  detour: Int,
  wait: Int,
  lead: Int,
  // These are as the day starts, after settling.
  balance: Int = 0,
  standing: Int = 0,
  given: Int = 0,
  taken: Int = 0,
  // The model sets this, to tell apart those who are the same in all else.
  id: Int = 0,
}

// `travel_times` has the time that the group gave from each place to each other.
pub data Town { travel_times: List<List<Int>>, workers: List<Worker> }

// Lower is better, and each field only breaks a tie in those before it. The squares are summed over
// everyone, at the end of the day.
pub data Cost {
  left_out: Int,
  cars: Int,
  squared_standings: Int,
  squared_rides_shared: Int,
  squared_net_given: Int,
  minutes: Int,
}

pub Cost is Ordered

// Homes are close together and hours are alike, so that most people have several choices.
pub fn random_town(seed: Int, size: Size) -> Town {
  var rng = random.new(seed)
  travel_times = List.filled_by(size + 1, start => List.filled_by(size + 1, end => {
    if start == end {
      0
    } else {
      rng.below(12) + if start == 0 or end == 0 { 15 } else { 1 }
    }
  }))

  var workers = List.filled_by(size, _ => Worker {
    home: 1 + rng.below(size),
    start: 480 + 15 * rng.below(3),
    end: 1020 + 15 * rng.below(3),
    seats: [0, 0, 1, 2, 2, 3, 3, 5][rng.below(8)],
    detour: 3 * rng.below(7),
    wait: [0, 15, 15, 30, 30][rng.below(5)],
    lead: [4, 30, 30][rng.below(3)],
  })

  for _ in 0..rng.below(40) {
    workers[rng.below(size)].balance += 1
    workers[rng.below(size)].balance -= 1
  }

  for edit worker in workers {
    worker.taken = 50 + rng.below(3)
    worker.given = worker.taken + worker.balance
    worker.standing = worker.balance
  }

  Town { travel_times, workers }
}

// Rewrites the past so that some rides were paid for. Only given - taken changes, so people still
// tie as often on their standings and on the rides that they've shared.
pub fn Town.add_paid_rides(edit self, edit rng: random.Rng) {
  for _ in 0..rng.below(20) {
    for change in [1, -1] {
      edit worker = @workers[rng.below(@workers.size)]
      worker.given += change
      worker.taken -= change
    }
  }
}

// Makes most people like one of the first two, with a few more or fewer rides behind them.
pub fn Town.add_like_neighbors(edit self, edit rng: random.Rng) {
  for id in 1..@workers.size {
    Worker { balance, standing, given, taken, .. } = @workers[id]
    like = if rng.below(4) == 0 { id } else { rng.below(2) }
    more = rng.below(6)
    @workers[id] = Worker {
      ..@workers[like],
      balance,
      standing,
      given: given + more,
      taken: taken + more,
    }
  }
}

type Model { workers: List<Worker>, minutes: List<List<Int>> }

fn Model.new(town: Town) -> Model {
  var minutes = town.travel_times
  for via in 0..minutes.size {
    for start in 0..minutes.size {
      for end in 0..minutes.size {
        minutes[start][end] = min(minutes[start][end], minutes[start][via] + minutes[via][end])
      }
    }
  }

  var workers = town.workers
  for id, edit worker in workers { worker.id = id }
  Model { workers, minutes }
}

// The shortest drive from `start` to `end` that calls at all of `stops`, in any order.
fn Model.shortest(self, start: Int, stops: [Int], end: Int) -> Int {
  options = List.filled_by(stops.size, at => {
    @minutes[start][stops[at]] + @shortest(stops[at], stops[..at] + stops[at + 1..], end)
  })

  options.min() else @minutes[start][end]
}

fn is_past_lead(driver: Worker, rider: Worker) -> Bool {
  rider.seats > 0 and driver.balance - rider.balance > driver.lead
}

// Whether a driver has taken three or four fewer rides than a passenger who's like her, and they
// could swap. `there` and `back` have each driver's passengers.
fn is_out_of_turn(drivers: [Worker], there: [List<Worker>], back: [List<Worker>]) -> Bool {
  drivers.any(she => there.any(passengers => passengers.any(he => {
    if he.taken - she.taken is not 3 | 4 or settings(she) != settings(he) { return false }
    for at, driver in drivers {
      for rider in there[at] + back[at] {
        if is_past_lead(after_swap(driver, she, he), after_swap(rider, she, he)) { return false }
      }
    }

    true
  })))
}

fn settings(worker: Worker) -> [Int; 7] {
  [worker.home, worker.start, worker.end, worker.seats, worker.detour, worker.wait, worker.lead]
}

fn after_swap(worker: Worker, she: Worker, he: Worker) -> Worker {
  if worker == she { he } else if worker == he { she } else { worker }
}

// The minutes of a trip, or none if it breaks a rule.
fn Model.trip(self, driver: Worker, passengers: [Worker], is_morning: Bool) -> Int? {
  if passengers.size + 1 > driver.seats { return none }
  if passengers.any(rider => is_past_lead(driver, rider)) { return none }

  riders = [driver] + passengers
  waits_too_long = riders.any(rider => riders.any(other => {
    (if is_morning { rider.start - other.start } else { other.end - rider.end }) > rider.wait
  }))

  if waits_too_long { return none }

  (start, end) = if is_morning { (driver.home, 0) } else { (0, driver.home) }
  minutes = @shortest(start, passengers.map(rider => rider.home), end)
  if minutes <= @minutes[start][end] + driver.detour { minutes } else { none }
}

// Every lawful way to share out the passengers one way, as each driver's passengers and the total
// minutes.
fn Model.shares(
  self,
  drivers: [Worker],
  passengers: [Worker],
  is_morning: Bool,
) -> List<(List<List<Worker>>, Int)> {
  driver = drivers.first() else return if passengers.is_empty() { [([], 0)] } else { [] }
  var shares = List<(List<List<Worker>>, Int)>()
  for mask in 0..1 << passengers.size {
    (mine, others) = split(passengers, mask)
    minutes = @trip(driver, mine, is_morning) else continue
    for (theirs, rest) in @shares(drivers[1..], others, is_morning) {
      shares.push(([mine] + theirs, minutes + rest))
    }
  }

  shares
}

// Those whose bits are set in `mask`, and the others.
fn split(workers: [Worker], mask: Int) -> (List<Worker>, List<Worker>) {
  var chosen = List<Worker>(), others = List<Worker>()
  for at, worker in workers {
    if (mask >> at) % 2 == 1 { chosen.push(worker) } else { others.push(worker) }
  }

  (chosen, others)
}

pub fn lowest_cost(town: Town) -> Cost {
  model = Model(town)
  var best: Cost? = none
  for driving in 0..1 << town.workers.size {
    (drivers, others) = split(town.workers, driving)
    for riding in 0..1 << others.size {
      (passengers, left_out) = split(others, riding)
      if left_out.any(worker => worker.seats > 0) { continue }
      if best is some(known) and (left_out.size, drivers.size) > (known.left_out, known.cars) {
        continue
      }

      others_standings = left_out.sum(worker => worker.standing.pow(2))
        + passengers.sum(worker => (worker.standing - 2).pow(2))
      others_shared = left_out.sum(worker => (worker.given + worker.taken).pow(2))
        + passengers.sum(worker => (worker.given + worker.taken + 2).pow(2))
      others_net = left_out.sum(worker => (worker.given - worker.taken).pow(2))
        + passengers.sum(worker => (worker.given - worker.taken - 2).pow(2))
      evenings = model.shares(drivers, passengers, false)
      for (loads_there, there) in model.shares(drivers, passengers, true) {
        for (loads_back, back) in evenings {
          var cost = Cost {
            left_out: left_out.size,
            cars: drivers.size,
            squared_standings: others_standings,
            squared_rides_shared: others_shared,
            squared_net_given: others_net,
            minutes: there + back,
          }

          for at, driver in drivers {
            load = loads_there[at].size + loads_back[at].size
            cost.squared_standings += (driver.standing + load).pow(2)
            cost.squared_rides_shared += (driver.given + driver.taken + load).pow(2)
            cost.squared_net_given += (driver.given - driver.taken + load).pow(2)
          }

          if best is some(known) and known <= cost { continue }
          if not is_out_of_turn(drivers, loads_there, loads_back) { best = cost }
        }
      }
    }
  }

  best else panic("everyone who has a car can drive alone")
}
