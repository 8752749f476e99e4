// Those who owe more rides than they want to buy them from those who are furthest ahead.
import ./group { Fare, Group, Person }
import ./tally { Row, Tally }

part proofs/settling

// Whether `after` is what settling makes of `before`, in a week that began with `opening`.
pub spec fn is_settled(group: Group, opening: Tally, before: Tally, after: Tally) -> Bool {
  tally.only_trades(before, after)
    and is_within_budgets(group, opening, after)
    and every id in 0..before.rows.size {
      buys_no_more_than_owed(group, id, before.rows[id], after.rows[id])
        and (has_bought_enough(group, id, opening.rows[id], after.rows[id])
          or ran_out_at(group, before, after, id))
        and if after.rows[id].sold > before.rows[id].sold {
          not declines(group, id)
            and after.rows[id].balance() >= 0
            and was_highest(group, after, id)
        }
    }
}

// Whether this row's person says `sell no`. Those who have left the group can't.
pub spec fn declines(group: Group, id: Int) -> Bool {
  group.people.get(id) is some(person) and not person.sells
}

pub spec fn is_within_budgets(group: Group, opening: Tally, now: Tally) -> Bool {
  now.rows.size == opening.rows.size
    and every id, row in now.rows { can_afford(group, id, row.bought - opening.rows[id].bought) }
}

spec fn can_afford(group: Group, id: Int, rides: Int) -> Bool {
  if group.fare is some(fare) and group.people.get(id)?.budget is some(budget) {
    rides * fare.units <= budget.units
  }
}

// Nobody buys without a fare and an `owe`, or while they're selling.
spec fn buys_no_more_than_owed(group: Group, id: Int, before: Row, after: Row) -> Bool {
  if after.bought > before.bought {
    group.fare is not none
      and group.people.get(id)?.owe is some(owe)
      and after.balance() <= -owe
      and after.sold == before.sold
  }
}

spec fn has_bought_enough(group: Group, id: Int, opening: Row, after: Row) -> Bool {
  if group.fare is not none and group.people.get(id)?.owe is some(owe) {
    after.balance() >= -owe or not can_afford(group, id, after.bought - opening.bought + 1)
  }
}

// A buyer only goes short if someone declines, nobody else is left above zero, and no ride went to
// a later buyer.
spec fn ran_out_at(group: Group, before: Tally, after: Tally, buyer: Int) -> Bool {
  group.people.any(person => not person.sells)
    and after.rows.size == before.rows.size
    and every id, row in after.rows {
      (declines(group, id) or row.balance() <= 0)
        and if id > buyer { row.bought == before.rows[id].bought }
    }
}

// Whether, with their last ride back, the seller would be the first of the highest who sell.
spec fn was_highest(group: Group, after: Tally, seller: Int) -> Bool {
  after.rows.get(seller) is some(row) and every id, other in after.rows {
    declines(group, id)
      or if id < seller {
        other.balance() < row.balance() + 1
      } else {
        other.balance() <= row.balance() + 1
      }
  }
}

// `opening` is the tally that the week began with, which shows what each budget has left.
pub fn settle(group: Group, opening: Tally, edit counts: Tally) {
  proved require counts.rows.size >= group.people.size, is_within_budgets(group, opening, counts)
  claim is_settled(group, opening, old counts, counts)

  fare = group.fare else return
  balances = counts.rows.map(row => row.balance())
  wanted = List.filled_by(balances.size, id => {
    person = group.people.get(id) else return 0
    rides_to_buy(person, fare, balances[id], counts.rows[id].bought - opening.rows[id].bought)
  })

  proof buyers_can_be_served(counts, balances, wanted)

  // Someone who declines has no more to sell than someone whose balance is zero.
  for_sale = List.filled_by(balances.size, id => {
    if group.people.get(id) is some(person) and not person.sells { 0 } else { balances[id] }
  })

  // Buyers never get above zero and sellers never get below it, so who buys first only matters if
  // the rides run out.
  bought = serve_in_order(wanted, rides_above(for_sale, 0))
  sold = rides_to_sell(for_sale, bought.sum())
  prove if group.people.all(person => person.sells) { for_sale == balances }
  proof sold_out(for_sale, sold)
  counts.trade(bought, sold)
}

// Gives each person all the rides that they want, until the `supply` runs out.
fn serve_in_order(wanted: [Int], supply: Int) -> List<Int> {
  proved require supply >= 0, every rides in wanted { rides >= 0 }
  claim result.size == wanted.size and result.sum() == min(wanted.sum(), supply)
  claim every id, rides in result {
    0 <= rides <= wanted[id]
      and if rides < wanted[id] {
        result.sum() == supply < wanted.sum()
          and every later in id + 1..result.size { result[later] == 0 }
      }
  }

  var bought = List<Int>(), left = supply
  for at, rides in wanted {
    invariant bought.size == at and left >= 0 and bought.sum() + left == supply

    served = min(rides, left)
    bought.push(served)
    left -= served
  }

  bought
}

fn rides_to_buy(person: Person, fare: Fare, balance: Int, bought_this_week: Int) -> Int {
  owe = person.owe else return 0
  if balance >= -owe { return 0 }

  wanted = -owe - balance
  budget = person.budget else return wanted
  min(wanted, budget.units / fare.units - bought_this_week)
}

// How many of `rides` each person sells. Taking them one at a time from the highest balance would
// cut the top balances down to one level, and then take one more from the first few who are on it.
fn rides_to_sell(balances: [Int], rides: Int) -> List<Int> {
  proved require 0 <= rides <= surplus(balances, 0)
  claim result.size == balances.size and result.sum() == rides
  claim every id, count in result {
    count >= 0 and if count > 0 { count <= balances[id] and sold_in_turn(balances, result, id) }
  }

  level = find_level(balances, rides)
  var sold = List<Int>(), left = rides - rides_above(balances, level)
  for at, balance in balances {
    invariant sold.size == at and sold.sum() + left + surplus(balances[at..], level) == rides
    invariant 0 <= left <= balances[at..].count(later => later >= level)
    invariant every id, count in sold {
      count == max(balances[id] - level + 1, 0)
        or (count == max(balances[id] - level, 0) and left == 0)
    }

    invariant every id, count in sold {
      if count > max(balances[id] - level, 0) {
        every earlier in 0..id { balances[earlier] - sold[earlier] < level }
      }
    }

    extra = if left > 0 and balance >= level { 1 } else { 0 }
    sold.push(max(balance - level, 0) + extra)
    left -= extra
  }

  sold
}

// Finds a level that `rides` are enough to cut the balances down to, but not to pass the next.
fn find_level(balances: [Int], rides: Int) -> Int {
  proved require 0 <= rides <= surplus(balances, 0)
  claim result >= 1 and surplus(balances, result) <= rides <= surplus(balances, result - 1)

  var low = 0, high = rides_above(balances, 0) + 1
  while high - low > 1 {
    // There are enough rides to cut down to `high`, and too few to cut below `low`.
    invariant 0 <= low < high and surplus(balances, high) <= rides <= surplus(balances, low)

    middle = low + (high - low) / 2
    if rides_above(balances, middle) <= rides { high = middle } else { low = middle }
  }

  high
}

fn rides_above(balances: [Int], level: Int) -> Int {
  claim result == surplus(balances, level)

  balances.sum(balance => max(balance - level, 0))
}
