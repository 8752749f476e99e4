import ./group_file { read_group }
import ./tally { Row }

// A tally in which A, B, C and D have bought and sold these rides.
fn traded(bought: [Int], sold: [Int]) -> Tally {
  rows = List.filled_by(4, id => {
    Row { name: ["A", "B", "C", "D"][id], bought: bought[id], sold: sold[id] }
  })

  Tally.resume(read_group("person A\nhome work"), rows)
}

// A bought 5 rides from D in an earlier week. These are the counts at the end of this one.
fn paid(bought: [Int], sold: [Int]) -> Text {
  closing = traded(bought, sold)
  due = payments_due(0.07, traded([5, 0, 0, 0], [0, 0, 0, 5]), closing)
  due
    .map(payment => {
      "{closing.rows[payment.payer].name} to {closing.rows[payment.payee].name} {payment.amount}"
    })
    .join(", ")
}

test paid {
  [5, 0, 0, 0], [0, 0, 0, 5] => ""
  [7, 2, 0, 0], [2, 2, 0, 5] => ""
  [5, 0, 0, 5], [5, 0, 0, 5] => "D to A 0.35"
  [8, 1, 0, 0], [1, 0, 3, 5] => "A to C 0.14, B to C 0.07"
  [5, 1, 0, 4], [3, 0, 2, 5] => "B to A 0.07, D to A 0.14, D to C 0.14"
  [7, 3, 0, 0], [0, 0, 2, 8] => "A to C 0.14, B to D 0.21"
}
