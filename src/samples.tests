// The pieces of a group file, which tests join with +. Unless a test says otherwise, people live at
// Elm and work from 9:00 to 17:00. `terms` are any more lines of theirs.

pub const elm = "travel Elm work 20\n"

// The way from Farm to work passes Elm, but Farm is too far out for anyone at Elm to fetch from.
pub const farm = "travel Farm Elm 30\n"

pub fn fare(amount: Str) -> Text { "fare {amount}\n" }

// Someone who has no working hours and no car, unless `terms` give them.
pub fn person(name: Str, terms: Str = "", home: Str = "Elm") -> Text {
  "person {name}\nhome {home}\n{terms}\n"
}

pub fn worker(
  name: Str,
  days: Str,
  terms: Str = "",
  home: Str = "Elm",
  hours: Str = "9:00-17:00",
) -> Text {
  person(name, "hours {days} {hours}\n{terms}", home)
}

// A worker who has a car on the days that they work.
pub fn car_owner(
  name: Str,
  days: Str,
  terms: Str = "",
  home: Str = "Elm",
  hours: Str = "9:00-17:00",
  seats: Int = 4,
) -> Text {
  worker(name, days, "car {days} {seats}\n{terms}", home, hours)
}

// This many people, whose names are P0, P1 and so on.
pub fn numbered(size: Size, lines_for: fn(Str) -> Text) -> Text {
  List.filled_by(size, id => lines_for("P{id}")).join("")
}

// Ann and Bob, who are alike.
pub fn like_neighbors(days: Str, terms: Str = "") -> Text {
  car_owner("Ann", days, terms) + car_owner("Bob", days, terms)
}

// A whole group, in which only Ann can fetch Bob, and he pays for every ride.
pub fn one_way_pair(days: Str, ann_terms: Str = "") -> Text {
  people = car_owner("Ann", days, ann_terms, home: "Farm") + car_owner("Bob", days, "owe 0")
  elm + farm + fare("2.50") + people
}
