import random
import ./clock { Hours }
import ./typing { invisibles, with_invisibles }

const every_part = """
  # Two neighbors
  travel Elm work 25 30
  travel Oak elm 5  # the back lane

  person Ann  Lee
    home ELM
    hours mon-tue 9:00-17:00
    hours fri 22:00-6:00
    car mon 5
    car fri 2
    detour 12
    wait 0
    lead 8
    budget 12.5
    fare 2
    owe 3
    sell no

  Person Bob
    home Oak
  """

test "every part of the format is read" {
  group = read_group(every_part)
  [ann, bob] = group.people else panic("there are two people")
  day = Hours { start: 540, end: 1020 }
  expect ann == Person {
    name: "Ann Lee",
    home: 1,
    detour: 12,
    wait: 0,
    lead: 8,
    owe: 3,
    budget: 12.50,
    sells: false,
    hours: [day, day, none, none, Hours { start: 1320, end: 1800 }, none, none],
    seats: [5, none, none, none, 2, none, none],
  }

  expect bob == Person { name: "Bob", home: 2, detour: 10, wait: 20, lead: 30 }
  expect group.fare == 2.00
  expect group.travel.minutes(bob.home, travel.work) == 30
  expect group.travel.minutes(travel.work, bob.home) == 35
}

test "a file saved on Windows reads the same" {
  windows = "\u{feff}{every_part.replace("\n", "\r\n")}"
  expect read_group(windows).people == read_group(every_part).people
}

// Returns what's wrong with these lines, which start at line 4, under Ann's home.
fn mistake_in(lines: Str) -> Text {
  _ = read_group("travel Elm work 25\nperson Ann\nhome Elm\n{lines}") catch mistake {
    return "{mistake.line else 0}: {mistake.message}"
  }

  "nothing"
}

test mistake_in {
  ""                         => "nothing"
  "drives 3"                 => "4: `drives` isn't travel, fare, person, home, hours, car, detour, wait, lead, owe, budget or sell"
  "travel Oak work"          => "4: expected `travel PLACE PLACE MINUTES [MINUTES_BACK]`"
  "travel Oak oak 3"         => "4: a travel time needs two different places"
  "travel work elm 9"        => "4: work and elm already have a travel time"
  "travel Oak work 3 -1"     => "4: `-1` isn't a whole number of minutes from 0 to 1440"
  "travel Oak Ash 3"         => "4: no travel times lead from Oak to work"
  "person"                   => "4: expected `person NAME`"
  "person B\u{1b}[2Job"      => "4: expected `person NAME`"
  "person ANN"               => "4: there's already a person called ANN"
  "person Bob"               => "4: Bob has no `home` line"
  "person Bob\nhome Elk"     => "5: no travel times lead from Elk to work"
  "home Elm Street"          => "4: expected `home PLACE`"
  "home Elm"                 => "4: Ann has already given their home"
  "hours 9:00-17:00"         => "4: expected `hours DAYS START-END`"
  "hours mon 9-5"            => "4: `9-5` isn't hours such as 9:00-17:30"
  "hours daily 9:00-17:00"   => "4: `daily` isn't days such as mon or mon,wed-fri"
  "hours mon-wed 9:00-17:00\nhours tue 8:00-9:00" => "5: Ann has already given their hours for Tue"
  "car 4"                    => "4: expected `car DAYS SEATS`"
  "car mon 0"                => "4: `0` isn't a number of seats, counting the driver's"
  "car mon 2\ncar sun-mon 4" => "5: Ann has already given their car for Mon"
  "detour"                   => "4: expected `detour MINUTES`"
  "detour 1441"              => "4: `1441` isn't a whole number of minutes from 0 to 1440"
  "lead"                     => "4: expected `lead RIDES`"
  "lead -1"                  => "4: `-1` isn't a number of rides"
  "wait 5\nwait 6"           => "5: Ann has already given their wait"
}

test mistake_in {
  "owe 0\nbudget 0\nfare 0.01"          => "nothing"
  "FARE 1000\nBudget 1000000.00\nOwe 9" => "nothing"
  "fare"                                => "4: expected `fare AMOUNT`"
  "fare 2 50"                           => "4: expected `fare AMOUNT`"
  "fare 0.00"                           => "4: `0.00` isn't an amount from 0.01 to 1000, such as 2.50"
  "fare 1000.01"                        => "4: `1000.01` isn't an amount from 0.01 to 1000, such as 2.50"
  "fare 2\nfare 2"                      => "5: there's already a fare"
  "owe"                                 => "4: expected `owe RIDES`"
  "owe -1"                              => "4: `-1` isn't a number of rides"
  "owe 1.5"                             => "4: `1.5` isn't a number of rides"
  "fare 2\nowe 1\nowe 1"                => "6: Ann has already given their owe"
  "owe 0\nwait 5"                       => "4: Ann has an `owe` line, but there's no `fare` line"
  "budget"                              => "4: expected `budget AMOUNT`"
  "budget 1000000.01"                   => "4: `1000000.01` isn't an amount from 0 to 1000000, such as 12.50"
  "budget 5\nbudget 5"                  => "5: Ann has already given their budget"
  "fare 2\nbudget 5\nperson Bob\nhome Elm\nowe 1" => "5: Ann has a `budget` line, but no `owe` line"
}

test mistake_in {
  "sell no\nperson Bob\nhome Elm\nsell no" => "nothing"
  "sell"                                   => "4: expected `sell yes|no`"
  "sell no thanks"                         => "4: expected `sell yes|no`"
  "sell n"                                 => "4: `n` isn't yes or no"
  "sell 0"                                 => "4: `0` isn't yes or no"
  "sell no\nsell no"                       => "5: Ann has already given their sell"
  "sell yes\nSELL no"                      => "5: Ann has already given their sell"
}

fn sells_with(line: Str) -> Bool { read_group("person Ann\nhome work\n{line}").people[0].sells }

test sells_with {
  ""                       => true
  "sell yes"               => true
  "Sell YES"               => true
  "sell no"                => false
  "SELL No  # not insured" => false
}

test parse_amount {
  "7"                           => 7.00
  "2.5"                         => 2.50
  "0.05"                        => 0.05
  "000000000000000000000012.30" => 12.30
}

test "an amount is just digits, with up to two decimals" {
  word =
    each("+5", "-0", ".5", "5.", "5.000", "5e2", "5.e1", "5.+1", "1.2.3", "2,50", "1_0", "$5", "٥")
  expect parse_amount(word) is none
  expect parse_amount("9".repeat(30)) is none
}

test "a file needs a person, and a setting needs one above it" {
  expect read_group("") fails Mistake { line: none, message: "there's no `person` line" }
  expect read_group("fare 2\nperson Ann\nhome work").fare == 2.00
  expect read_group(each("wait 5", "owe 5", "budget 5", "sell no")) fails Mistake {
    line: 1,
    message: "this line belongs under a `person` line",
  }
}

test "invisible characters don't make another place" (seed: u32) {
  var rng = random.new(seed)
  names = ["Elm", "work", "elm"].map(name => with_invisibles(name, edit rng))
  group = read_group("travel {names[0]} {names[1]} 25\nperson Ann\nhome {names[2]}")
  expect group.travel.place_count() == 2
  expect group.travel.minutes(group.people[0].home, travel.work) == 25
}

test "invisible characters don't hide a repeat" (seed: u32) {
  var rng = random.new(seed)
  ann = with_invisibles("Ann", edit rng)
  elm = with_invisibles("Elm", edit rng)
  expect mistake_in("person {ann}") == "4: there's already a person called {ann}"
  expect mistake_in("travel {elm} work 9") == "4: {elm} and work already have a travel time"
  expect mistake_in("travel {elm} Elm 9") == "4: a travel time needs two different places"
}

test "a name that can't be seen is blank" {
  mark = each(invisibles.char_list())
  expect mistake_in("person {mark}{each("", " {mark}")}") == "4: expected `person NAME`"
}
