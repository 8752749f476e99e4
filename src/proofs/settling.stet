// Why there are enough rides to sell unless someone declines, and why cutting down to a level sells
// them in turn.
part of settling

spec fn surplus(balances: [Int], level: Int) -> Int {
  balances.sum(balance => max(balance - level, 0))
}

spec fn sold_in_turn(balances: [Int], sold: [Int], seller: Int) -> Bool {
  sold.size == balances.size and 0 <= seller < sold.size and every id, balance in balances {
    balance - sold[id] <= balances[seller] - sold[seller] + if id < seller { 0 } else { 1 }
  }
}

// The balances add up to zero, so those who are ahead have as many rides as the others owe.
proof fn buyers_can_be_served(counts: Tally, balances: [Int], bought: [Int]) {
  require balances.size == counts.rows.size, bought.size == balances.size
  require every id, row in counts.rows { balances[id] == row.balance() }
  require every id, rides in bought { 0 <= rides <= max(-balances[id], 0) }
  claim 0 <= bought.sum() <= surplus(balances, 0)

  debts_are_covered(counts.rows, balances, bought)
}

// If the whole surplus is sold, nobody has any of theirs left.
proof fn sold_out(balances: [Int], sold: [Int]) {
  require sold.size == balances.size, every id, count in sold { count <= max(balances[id], 0) }
  claim sold.sum() <= surplus(balances, 0)
  claim if sold.sum() == surplus(balances, 0) {
    every id, count in sold { count >= balances[id] }
  }

  if sold.size > 0 { sold_out(balances[1..], sold[1..]) }
}

proof fn debts_are_covered(rows: [Row], balances: [Int], bought: [Int]) {
  require balances.size == rows.size, bought.size == rows.size
  require every id, row in rows { balances[id] == row.balance() }
  require every id, rides in bought { 0 <= rides <= max(-balances[id], 0) }
  claim 0 <= bought.sum()
  claim bought.sum() + rows.sum(row => row.given) + rows.sum(row => row.bought)
    <= surplus(balances, 0) + rows.sum(row => row.taken) + rows.sum(row => row.sold)

  if rows.size > 0 { debts_are_covered(rows[1..], balances[1..], bought[1..]) }
}
