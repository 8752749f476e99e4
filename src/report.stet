// Lays out a planned week for people to read.
import unicode
import ./clock { Weekday, time_text }
import ./group { Fare, Group, PersonId }
import ./payments
import ./tally { Row, Tally }
import ./trips { Stop, Way }
import ./week { Day, Seat, Week }

pub fn report(group: Group, plan: Week) -> Text {
  proved require plan.closing.rows.size == plan.opening.rows.size

  var sections: List<Text> = [summary(group, plan)]
  for id in 0..group.people.size { sections.push(personal_week(group, plan, id)) }
  sections.push(running_tally(group, plan))
  if group.fare is some(fare) { sections.push(payment_list(group, plan, fare)) }
  sections.join("\n")
}

fn is_workday(group: Group, day: Weekday) -> Bool {
  group.people.any(person => person.works_on(day))
}

fn summary(group: Group, plan: Week) -> Text {
  var rows = List<List<Text>>()
  for day in plan.days {
    if not is_workday(group, day.weekday) { continue }

    var left_out = List<Text>()
    for id, person in group.people {
      if person.works_on(day.weekday) and day.seat_of(id, :to_work) is none {
        left_out.push(person.name)
      }
    }

    riders = day.cars.sum(car => car.to_work.stops.size)
    rows.push([
      day.weekday.title,
      "{riders.with_noun("person", "people")} in {day.cars.size.with_noun("car", "cars")}",
      if left_out.is_empty() { "" } else { "NO RIDE for {left_out.join(", ")}" },
    ])
  }

  if rows.is_empty() { rows.push(["nobody works"]) }
  section("This week", rows, [])
}

fn personal_week(group: Group, plan: Week, id: PersonId) -> Text {
  person = group.people[id]
  var rows = List<List<Text>>()
  for day in plan.days {
    if not person.works_on(day.weekday) { continue }

    if day.seat_of(id, :to_work) is some(there) {
      back = day.seat_of(id, :home) else panic("everyone who's taken to work is taken home")
      rows.push([day.weekday.title] + trip_cells(group, day.weekday, :to_work, there))
      rows.push([""] + trip_cells(group, day.weekday, :home, back))
    } else {
      rows.push([day.weekday.title, "NO RIDE", "", "make your own way there and back"])
    }
  }

  if rows.is_empty() { rows.push(["no working hours"]) }
  section(person.name, rows, [])
}

fn trip_cells(group: Group, day: Weekday, way: Way, seat: Seat) -> List<Text> {
  at_door = time_text(day, seat.door_time())
  at_work = time_text(day, seat.trip.at_work)
  driver = group.people[seat.trip.driver()].name
  passengers = seat.trip.passengers()
  action = match way {
    :to_work if seat.at > 0 => "{driver} picks you up at {at_door}"
    :home if seat.at > 0 => "{driver} takes you home"
    _ if passengers.is_empty() => "drive alone"
    :to_work => "drive, and pick up {stops_text(group, day, passengers)}"
    :home => "drive, and drop off {stops_text(group, day, passengers.reversed())}"
  }

  span = if way is :to_work { "{at_door} - {at_work}" } else { "{at_work} - {at_door}" }
  [way.title, span, action]
}

fn stops_text(group: Group, day: Weekday, stops: [Stop]) -> Text {
  stops.map(stop => "{group.people[stop.person].name} at {time_text(day, stop.time)}").join(", ")
}

fn row_names(group: Group, counts: Tally) -> List<Text> {
  var names = counts.rows.map(row => row.name)
  for edit name in names[group.people.size..] { name.add(" (not in the group)") }
  names
}

fn running_tally(group: Group, plan: Week) -> Text {
  var columns: List<List<Text>> = [[""] + row_names(group, plan.closing) + ["Total"]]
  columns.push(pair_column("Before", plan.opening, given_and_taken))
  for day in plan.days {
    if is_workday(group, day.weekday) {
      columns.push(pair_column(day.weekday.title, day.evening, given_and_taken))
    }
  }

  if plan.closing.has_trades() {
    columns.push(pair_column("Bought/sold", plan.closing, bought_and_sold))
  }

  balances = plan.closing.rows.map(row => row.balance())
  columns.push(["Balance"] + balances.map(signed) + [signed(balances.sum())])

  rows = List.filled_by(columns[0].size, at => columns.map(column => column[at]))
  alignments = [unicode.Align.left] + List.filled(columns.size - 1, unicode.Align.right)
  section("Running tally of rides, as given/taken", rows, alignments)
}

// A column with two counts for each row, and then their totals.
fn pair_column(title: Str, counts: Tally, pair_of: fn(Row) -> (Int, Int)) -> List<Text> {
  var pairs = counts.rows.map(pair_of)
  pairs.push((pairs.sum(pair => pair.0), pairs.sum(pair => pair.1)))

  var cells: List<Text> = [title]
  for (first, second) in pairs { cells.push("{first}/{second}") }
  cells
}

fn given_and_taken(row: Row) -> (Int, Int) { (row.given, row.taken) }

fn bought_and_sold(row: Row) -> (Int, Int) { (row.bought, row.sold) }

fn signed(number: Int) -> Text {
  if number > 0 { "+{number}" } else { "{number}" }
}

fn payment_list(group: Group, plan: Week, fare: Fare) -> Text {
  proved require plan.closing.rows.size == plan.opening.rows.size

  names = row_names(group, plan.closing)
  var rows = List<List<Text>>()
  for payment in payments.payments_due(fare, plan.opening, plan.closing) {
    // with_noun would put commas in a large count, which the tally and the amounts don't have.
    rides = if payment.rides == 1 { "1 ride" } else { "{payment.rides} rides" }
    rows.push(["{names[payment.payer]} pays {names[payment.payee]} {payment.amount} for {rides}"])
  }

  if rows.is_empty() { rows.push(["nobody pays"]) }
  section("Payments, at {fare} a ride", rows, [])
}

fn section(title: Str, rows: [List<Text>], alignments: [unicode.Align]) -> Text {
  var text = "{title}\n"
  for line in unicode.format_table(rows, alignments).lines() { text.add("  {line.trim_end()}\n") }
  text
}
