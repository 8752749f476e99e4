// Builds the exact text that the command should print. Days are listed as in "Mon Wed Fri". The
// times are for the people in samples.tests, who work from 9:00 to 17:00.
import server/scenarios { CommandResult }

// A successful run. `sections` are the summary and each person's week, and `totals` is the tally
// with any payments.
pub fn printed(sections: [Text], totals: Str) -> CommandResult {
  CommandResult { stdout: "{sections.join("\n\n")}\n\n{totals}" }
}

pub fn refusal(message: Str) -> CommandResult {
  CommandResult { exit_code: 2, stderr: "carpool: {message}\n" }
}

const weekdays = ["Mon", "Tue", "Wed", "Thu", "Fri", "Sat", "Sun"]

// The summary, given each set of days with what's printed beside them.
pub fn this_week(parts: [(Str, Str)]) -> Text {
  var text = "This week"
  for day in weekdays {
    for (days, cars) in parts {
      if days.contains(day) { text.add("\n  {day}  {cars}") }
    }
  }

  if parts.is_empty() { "{text}\n  nobody works" } else { text }
}

// What someone is told about one day.
pub data Directions { to_work: Text, home: Text }

// One person's week, given each set of days with their directions.
pub fn week_of(name: Str, parts: [(Str, Directions)]) -> Text {
  var text: Text = name
  for day in weekdays {
    for (days, directions) in parts {
      if not days.contains(day) { continue }
      text.add("\n  {day}  to work  {directions.to_work}\n       home     {directions.home}")
    }
  }

  text
}

pub fn on_leave(name: Str) -> Text { "{name}\n  no working hours" }

pub fn no_ride(name: Str, day: Str) -> Text {
  "{name}\n  {day}  NO RIDE    make your own way there and back"
}

// When a driver sets out and gets back, if they go straight past Elm.
pub table Home | leaves: Str | returns: Str {
  elm          | "08:40"     | "17:20"
  oak          | "08:38"     | "17:22"
  farm         | "08:10"     | "17:50"
}

pub fn drives_alone(from: Home = :elm) -> Directions {
  Directions {
    to_work: "{from.leaves} - 09:00  drive alone",
    home: "17:00 - {from.returns}  drive alone",
  }
}

// In these two, the passenger lives at Elm.
pub fn carries(passenger: Str, from: Home = :elm) -> Directions {
  Directions {
    to_work: "{from.leaves} - 09:00  drive, and pick up {passenger} at 08:40",
    home: "17:00 - {from.returns}  drive, and drop off {passenger} at 17:20",
  }
}

pub fn rides_with(driver: Str) -> Directions { is_fetched(driver, "08:40", "17:20") }

pub fn is_fetched(driver: Str, leaves: Str, returns: Str) -> Directions {
  Directions {
    to_work: "{leaves} - 09:00  {driver} picks you up at {leaves}",
    home: "17:00 - {returns}  {driver} takes you home",
  }
}

// The sections for a week in which Ann carries Bob on each of these days, and nobody else works.
pub fn ann_carries_bob(days: Str, from: Home = :elm) -> List<Text> {
  [
    this_week([(days, "2 people in 1 car")]),
    week_of("Ann", [(days, carries("Bob", from))]),
    week_of("Bob", [(days, rides_with("Ann"))]),
  ]
}

// The same, when Bob carries Ann.
pub fn bob_carries_ann(days: Str) -> List<Text> {
  [
    this_week([(days, "2 people in 1 car")]),
    week_of("Ann", [(days, rides_with("Bob"))]),
    week_of("Bob", [(days, carries("Ann"))]),
  ]
}

// The same, when Ann carries Bob from Farm on Monday and Tuesday, and is then past her `lead`.
pub fn pool_ends_on_wednesday() -> List<Text> {
  [
    this_week([("Mon Tue", "2 people in 1 car"), ("Wed", "2 people in 2 cars")]),
    week_of("Ann", [("Mon Tue", carries("Bob", from: :farm)), ("Wed", drives_alone(from: :farm))]),
    week_of("Bob", [("Mon Tue", rides_with("Ann")), ("Wed", drives_alone())]),
  ]
}
