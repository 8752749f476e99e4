// Who pays whom for the rides that were bought in one week.
import ./group { Fare, Money }
import ./tally { Row, Tally }

part proofs/payments

// `payer` and `payee` are rows of the tally.
pub data Payment { payer: Size, payee: Size, rides: Int, amount: Money }

// Each person pays or is paid the fare times their net for the week, and never both.
pub spec fn pays_each_net(fare: Fare, opening: Tally, closing: Tally, payments: [Payment]) -> Bool {
  closing.rows.size == opening.rows.size and every id, before in opening.rows {
    net = (closing.rows[id].bought - before.bought) - (closing.rows[id].sold - before.sold)
    cents_from(payments, id) == fare.units * max(net, 0)
      and cents_to(payments, id) == fare.units * max(-net, 0)
  }
}

spec fn cents_from(payments: [Payment], id: Int) -> Int {
  payments.sum(payment => if payment.payer == id { payment.amount.units } else { 0 })
}

spec fn cents_to(payments: [Payment], id: Int) -> Int {
  payments.sum(payment => if payment.payee == id { payment.amount.units } else { 0 })
}

// In the tally's order, the first payer pays the first payee as much as both have left, and so on.
pub fn payments_due(fare: Fare, opening: Tally, closing: Tally) -> List<Payment> {
  proved require closing.rows.size == opening.rows.size
  claim pays_each_net(fare, opening, closing, result)
  claim every payment in result {
    payment.rides > 0
      and payment.amount.units == fare.units * payment.rides
      and max(payment.payer, payment.payee) < closing.rows.size
  }

  claim every payment in result {
    closing.rows[payment.payee].net_bought() < opening.rows[payment.payee].net_bought()
  }

  claim every at in 1..result.size {
    result[at - 1].payer <= result[at].payer and result[at - 1].payee <= result[at].payee
  }

  // The rides that each has yet to pay for. It's negative for those who have yet to be paid.
  var unpaid = List.filled_by(closing.rows.size, id => {
    closing.rows[id].net_bought() - opening.rows[id].net_bought()
  })

  spec nets = unpaid
  proof nets_add_up(opening.rows, closing.rows, nets)
  var payments = List<Payment>(), payee = 0
  for payer in 0..unpaid.size {
    invariant is_part_paid(fare, nets, unpaid, payments) and unpaid.sum() == 0
    invariant every id in 0..payer { unpaid[id] <= 0 }
    invariant every payment in payments { payment.payer <= payer and payment.payee <= payee }

    while unpaid[payer] > 0 {
      invariant is_part_paid(fare, nets, unpaid, payments) and unpaid.sum() == 0
      invariant every id in 0..payer { unpaid[id] <= 0 }
      invariant every payment in payments { payment.payer <= payer and payment.payee <= payee }

      // There's always one left, since rides bought and sold add up to the same number.
      while unpaid[payee] >= 0 { payee += 1 }

      rides = min(unpaid[payer], -unpaid[payee])
      payments.push(Payment { payer, payee, rides, amount: fare * rides })
      unpaid[payer] -= rides
      unpaid[payee] += rides
    }
  }

  proof nothing_is_left(unpaid)
  prove every id in 0..nets.size {
    cents_from(payments, id) == fare.units * max(nets[id], 0)
      and cents_to(payments, id) == fare.units * max(-nets[id], 0)
  } by {
    amounts_follow_rides(fare, payments, id)
  }

  payments
}
