// Why the payers run out just as the payees do.
part of payments

// Whether `payments` have brought each person from their net toward zero, as far as `unpaid`.
spec fn is_part_paid(fare: Fare, nets: [Int], unpaid: [Int], payments: [Payment]) -> Bool {
  is_priced(fare, payments) and unpaid.size == nets.size and every id, net in nets {
    min(net, 0) <= unpaid[id] <= max(net, 0)
      and rides_from(payments, id) == max(net - unpaid[id], 0)
      and rides_to(payments, id) == max(unpaid[id] - net, 0)
  }
}

spec fn is_priced(fare: Fare, payments: [Payment]) -> Bool {
  every payment in payments { payment.amount.units == fare.units * payment.rides }
}

spec fn rides_from(payments: [Payment], id: Int) -> Int {
  payments.sum(payment => if payment.payer == id { payment.rides } else { 0 })
}

spec fn rides_to(payments: [Payment], id: Int) -> Int {
  payments.sum(payment => if payment.payee == id { payment.rides } else { 0 })
}

proof fn amounts_follow_rides(fare: Fare, payments: [Payment], id: Int) {
  require is_priced(fare, payments)
  claim cents_from(payments, id) == fare.units * rides_from(payments, id)
  claim cents_to(payments, id) == fare.units * rides_to(payments, id)

  if payments.size > 0 { amounts_follow_rides(fare, payments[1..], id) }
}

proof fn nets_add_up(opening: [Row], closing: [Row], nets: [Int]) {
  require closing.size == opening.size, nets.size == opening.size
  require every id, net in nets { net == closing[id].net_bought() - opening[id].net_bought() }
  claim nets.sum() + opening.sum(row => row.bought) + closing.sum(row => row.sold)
    == closing.sum(row => row.bought) + opening.sum(row => row.sold)

  if nets.size > 0 { nets_add_up(opening[1..], closing[1..], nets[1..]) }
}

proof fn nothing_is_left(unpaid: [Int]) {
  require unpaid.sum() == 0, every rides in unpaid { rides <= 0 }
  claim every rides in unpaid { rides == 0 }
}
