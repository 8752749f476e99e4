// Finds the drivers in a Seating who are out of turn, which means that `turns.take_turns` could
// swap them with a passenger. There can be too many pairs to try in every round of a search, so a
// tracker remembers the last plan that it kept, and looks only at what has changed since.
import ./group { PersonId }
import ./lineup { Terms }
import ./score { Score }
import ./seating { Halves, Seating }
import ./trips { Way }
import ./turns { in_place_of }

// Someone who's owed a turn, and the like neighbors who owe it.
data TurnOwed { to: PersonId, by: List<PersonId> }

pub type TurnTracker {
  turns_owed: List<TurnOwed>,
  // The last plan that this tracker kept, and the drivers who were out of turn in it.
  plan: ProofOnly<Halves?> = proof_only(none),
  pub readonly out_of_turn: List<PersonId> = [],
}

// Whether it names only people who work on this day.
pub spec fn TurnTracker.is_for(self, terms: Terms) -> Bool { are_among_workers(terms, @turns_owed) }

spec fn are_among_workers(terms: Terms, turns_owed: [TurnOwed]) -> Bool {
  every turn in turns_owed { terms.works(turn.to) and terms.all_work(turn.by) }
}

// Whether no other plan has been kept since the one that it remembers.
pub spec fn TurnTracker.is_following(self, seating: Seating) -> Bool {
  @is_for(seating.terms()) and @plan == some(seating.kept)
}

pub fn TurnTracker.new(seating: Seating) -> TurnTracker {
  proved require seating.is_sound()
  claim result.is_for(seating.terms())
  claim never panics

  var turns_owed = List<TurnOwed>()
  for her in seating.workers {
    invariant are_among_workers(seating.terms(), turns_owed)

    neighbors =
      seating.workers.filter(him => turns.is_a_turn_ahead(seating.group, seating.morning, her, him))
    if not neighbors.is_empty() { turns_owed.push(TurnOwed { to: her, by: neighbors }) }
  }

  TurnTracker { turns_owed }
}

// Who's out of turn in the plan as it is. This tries every pair, so it needs no earlier plan.
pub fn TurnTracker.recount(self, seating: Seating) -> List<PersonId> {
  proved require seating.is_sound(), @is_for(seating.terms())
  claim never panics

  @turns_owed.filter_map(turn => {
    if seating.is_driving(turn.to) and turn.could_be_taken(seating) { some(turn.to) } else { none }
  })
}

// Keeps the plan as it is, and starts to follow its changes.
pub fn TurnTracker.follow(edit self, edit seating: Seating) {
  proved require seating.is_sound(), @is_for(seating.terms()), seating.is_complete()
  claim seating.is_sound(), @is_following(seating), seating.is_complete(), seating.was_complete()
  claim never panics

  @out_of_turn = @recount(seating)
  seating.keep()
  @plan = proof_only(seating.kept)
}

// Ends a round. Its changes are kept if the plan's score is at most `limit`, and otherwise undone.
pub fn TurnTracker.keep_unless_worse(edit self, edit seating: Seating, limit: Score) {
  proved require seating.is_sound(), @is_following(seating)
  proved require seating.is_complete(), seating.was_complete()
  claim seating.is_sound(), @is_following(seating), seating.is_complete(), seating.was_complete()

  drivers = @drivers_out_of_turn(seating)
  if seating.scoreboard.score(drivers.size) <= limit {
    @out_of_turn = drivers
    seating.keep()
    @plan = proof_only(seating.kept)
  } else {
    seating.undo()
  }
}

// Gives the same drivers as `recount`. If a driver was in turn in the last plan that was kept, and
// her car hasn't changed since, only a passenger who has moved can put her out of turn.
pub fn TurnTracker.drivers_out_of_turn(self, seating: Seating) -> List<PersonId> {
  proved require seating.is_sound(), @is_following(seating)
  claim never panics

  if @turns_owed.is_empty() { return [] }

  moved = seating.people_moved()
  @turns_owed.filter_map(turn => {
    her = turn.to
    if not seating.is_driving(her) { return none }
    is_out_of_turn = if moved.has(her) or @out_of_turn.has(her) {
      turn.could_be_taken(seating)
    } else {
      moved.any(him => {
        could_swap(seating, her, him)
          and turns.is_a_turn_ahead(seating.group, seating.morning, her, him)
      })
    }

    if is_out_of_turn { some(her) } else { none }
  })
}

// Whether any of those who owe this turn could drive in her place.
fn TurnOwed.could_be_taken(self, seating: Seating) -> Bool {
  proved require seating.is_sound(), seating.terms().works(@to), seating.terms().all_work(@by)
  claim never panics

  @by.any(him => could_swap(seating, @to, him))
}

// Whether he's a passenger, and nobody would pass their `lead` if he swapped parts with this
// driver. When many turns are owed, the search spends much of its time here.
inline fn could_swap(seating: Seating, her: PersonId, him: PersonId) -> Bool {
  proved require seating.is_sound(), seating.terms().works(her), him < seating.group.people.size
  claim never panics

  if seating.is_driving(him) { return false }

  for way in Way.all {
    his_driver = seating.driver_of(him, way) else return false
    if seating.is_past_lead(in_place_of(his_driver, her, him), her) { return false }
    for rider in seating.passengers_of(her, way) {
      if seating.is_past_lead(him, in_place_of(rider, her, him)) { return false }
    }
  }

  true
}
