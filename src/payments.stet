// Who pays whom for the rides that were bought in one week.
import ./group { Fare, Money }
import ./tally { Tally }

// `payer` and `payee` are rows of the tally.
pub data Payment { payer: Size, payee: Size, rides: Int, amount: Money }

// Each person pays or is paid the fare times their net for the week, and never both.
pub spec fn pays_each_net(fare: Fare, opening: Tally, closing: Tally, payments: [Payment]) -> Bool {
  closing.rows.size == opening.rows.size and every id, before in opening.rows {
    net = (closing.rows[id].bought - before.bought) - (closing.rows[id].sold - before.sold)
    cents_from(payments, id) == fare.units * max(net, 0)
      and cents_to(payments, id) == fare.units * max(-net, 0)
  }
}

spec fn cents_from(payments: [Payment], id: Int) -> Int {
  payments.sum(payment => if payment.payer == id { payment.amount.units } else { 0 })
}

spec fn cents_to(payments: [Payment], id: Int) -> Int {
  payments.sum(payment => if payment.payee == id { payment.amount.units } else { 0 })
}

// In the tally's order, the first payer pays the first payee as much as both have left, and so on.
pub fn payments_due(fare: Fare, opening: Tally, closing: Tally) -> List<Payment> {
  proved require closing.rows.size == opening.rows.size
  claim pays_each_net(fare, opening, closing, result)
  claim every payment in result {
    payment.rides > 0
      and payment.amount.units == fare.units * payment.rides
      and max(payment.payer, payment.payee) < closing.rows.size
  }

  // The rides that each has yet to pay for. It's negative for those who have yet to be paid.
  var unpaid = List.filled_by(closing.rows.size, id => {
    closing.rows[id].net_bought() - opening.rows[id].net_bought()
  })

  var payments = List<Payment>(), payee = 0
  for payer in 0..unpaid.size {
    while unpaid[payer] > 0 {
      // There's always one left, since rides bought and sold add up to the same number.
      while unpaid[payee] >= 0 { payee += 1 }

      rides = min(unpaid[payer], -unpaid[payee])
      payments.push(Payment { payer, payee, rides, amount: fare * rides })
      unpaid[payer] -= rides
      unpaid[payee] += rides
    }
  }

  payments
}
