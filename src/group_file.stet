// Reads the file in which a group describes itself. README.md has the format.
import ./clock { Weekday }
import ./group { Budget, Fare, Group, Money, Person, RideLimit, Seats }
import ./mistake { Mistake }
import ./spelling { is_printable, name_key, place_key, single_spaced }
import ./tally
import ./travel { Minutes, Place, Road, Travel }

// A place as it was first spelled, and the line where that was.
data Mention { name: Text, line: Int }

// A person whose lines are still being read. `given` has the line of each setting so far.
data Draft { person: Person, line: Int, given: Map<Text, Int> = Map() }

type Reader {
  line: Int = 0,
  // The keys are place keys, so that "Elm" and "elm" are one place.
  places: Map<Text, Place> = Map.of_pairs([("work", travel.work)]),
  mentions: List<Mention> = [Mention { name: "work", line: 0 }],
  roads: Map<(Place, Place), Road> = Map(),
  names: Set<Text> = Set(),
  drafts: List<Draft> = [],
  fare: Fare? = none,
}
  claim every draft in @drafts { @names.has(name_key(draft.person.name)) }
  claim every later in 0..@drafts.size {
    every earlier in 0..later {
      not tally.is_same_name(@drafts[earlier].person.name, @drafts[later].person.name)
    }
  }

pub fn read_group(text: Str) -> Group {
  claim if succeeds {
    every id in 0..result.people.size { tally.has_own_name(result, id) }
  }

  var reader = Reader {}
  for index, line in text.lines() {
    reader.line = index + 1
    (content, _comment) = line.cut('#')
    reader.read_line(content.words().list())
  }

  reader.finish()
}

fn Reader.read_line(edit self, words: [Str]) {
  keyword = words.first() else return
  values = words[1..]
  match keyword.lower_ascii()[..] {
    "travel" => @read_road(values)
    "person" => @start_person(values.join(" "))
    "home" => {
      [name] = values else fail @expected("home PLACE")
      @set_once("home")
      home = @place(name)
      @draft().person.home = home
    }
    "hours" => @read_hours(values)
    "car" => @read_car(values)
    "detour" => {
      minutes = @read_minutes("detour", values)
      @draft().person.detour = minutes
    }
    "wait" => {
      minutes = @read_minutes("wait", values)
      @draft().person.wait = minutes
    }
    "lead" => {
      rides = @read_rides("lead", values)
      @draft().person.lead = rides
    }
    "owe" => {
      rides = @read_rides("owe", values)
      @draft().person.owe = rides
    }
    "budget" => @read_budget(values)
    "sell" => @read_sell(values)
    "fare" => @read_fare(values)
    else => {
      keywords = "travel, fare, person, home, hours, car, detour, wait, lead, owe, budget or sell"
      fail @mistake("`{keyword}` isn't {keywords}")
    }
  }
}

fn Reader.read_road(edit self, values: [Str]) {
  if values.size is not 3 | 4 { fail @expected("travel PLACE PLACE MINUTES [MINUTES_BACK]") }
  start = @place(values[0])
  end = @place(values[1])
  if start == end { fail @mistake("a travel time needs two different places") }

  pair = (min(start, end), max(start, end))
  if @roads.has(pair) {
    fail @mistake("{values[0]} and {values[1]} already have a travel time")
  }

  there = @minutes(values[2])
  back = if values.get(3) is some(word) { @minutes(word) } else { there }
  @roads[pair] = Road { start, end, there, back }
}

fn Reader.start_person(edit self, typed: Str) {
  name = single_spaced(typed)
  if not is_printable(name) { fail @expected("person NAME") }
  key = name_key(name)
  if @names.has(key) { fail @mistake("there's already a person called {name}") }
  @names.add(key)

  // The home stands in until its line is read, which `finish` insists on.
  @drafts.push(Draft { person: Person { name, home: travel.work }, line: @line })
}

fn Reader.read_hours(edit self, values: [Str]) {
  [days, span] = values else fail @expected("hours DAYS START-END")
  hours = clock.read_hours(span) else fail @mistake("`{span}` isn't hours such as 9:00-17:30")
  for day in @days(days) {
    @set_once("hours for {day.title}")
    @draft().person.hours[Int(day)] = hours
  }
}

fn Reader.read_car(edit self, values: [Str]) {
  [days, count] = values else fail @expected("car DAYS SEATS")
  seats = parse_seats(count)
    else fail @mistake("`{count}` isn't a number of seats, counting the driver's")
  for day in @days(days) {
    @set_once("car for {day.title}")
    @draft().person.seats[Int(day)] = seats
  }
}

fn Reader.read_minutes(edit self, setting: Str, values: [Str]) -> Minutes {
  [word] = values else fail @expected("{setting} MINUTES")
  @set_once(setting)
  @minutes(word)
}

fn Reader.read_rides(edit self, setting: Str, values: [Str]) -> RideLimit {
  [word] = values else fail @expected("{setting} RIDES")
  rides = parse_rides(word) else fail @mistake("`{word}` isn't a number of rides")
  @set_once(setting)
  rides
}

fn Reader.read_budget(edit self, values: [Str]) {
  [word] = values else fail @expected("budget AMOUNT")
  budget = parse_budget(word)
    else fail @mistake("`{word}` isn't an amount from 0 to 1000000, such as 12.50")
  @set_once("budget")
  @draft().person.budget = budget
}

fn Reader.read_sell(edit self, values: [Str]) {
  [word] = values else fail @expected("sell yes|no")
  sells = match word.lower_ascii()[..] {
    "yes" => true
    "no" => false
    else => fail @mistake("`{word}` isn't yes or no")
  }

  @set_once("sell")
  @draft().person.sells = sells
}

fn Reader.read_fare(edit self, values: [Str]) {
  [word] = values else fail @expected("fare AMOUNT")
  fare =
    parse_fare(word) else fail @mistake("`{word}` isn't an amount from 0.01 to 1000, such as 2.50")
  if @fare is not none { fail @mistake("there's already a fare") }
  @fare = fare
}

fn Reader.finish(self) -> Group {
  if @drafts.is_empty() {
    fail Mistake { line: none, message: "there's no `person` line" }
  }

  for draft in @drafts {
    name = draft.person.name
    if not draft.given.has("home") {
      fail Mistake { line: draft.line, message: "{name} has no `home` line" }
    }

    if draft.given.get("owe") is some(line) and @fare is none {
      fail Mistake { line, message: "{name} has an `owe` line, but there's no `fare` line" }
    }

    if draft.given.get("budget") is some(line) and draft.person.owe is none {
      fail Mistake { line, message: "{name} has a `budget` line, but no `owe` line" }
    }
  }

  times = Travel(@mentions.size, @roads.values()) catch cut_off {
    mention = @mentions[cut_off.place]
    fail Mistake { line: mention.line, message: "no travel times lead from {mention.name} to work" }
  }

  Group { people: @drafts.map(draft => draft.person), travel: times, fare: @fare }
}

// The person whom the current line is about.
fn Reader.draft(self) -> edit Draft fails Mistake {
  @drafts.last() else fail @mistake("this line belongs under a `person` line")
}

fn Reader.set_once(edit self, setting: Str) {
  if @draft().given.has(setting) {
    fail @mistake("{@draft().person.name} has already given their {setting}")
  }

  line = @line
  @draft().given[setting] = line
}

// Returns the place's number, and gives it one if it's new.
fn Reader.place(edit self, name: Str) -> Place {
  key = place_key(name)
  if @places.get(key) is some(known) { return known }

  place = @mentions.size
  @places[key] = place
  @mentions.push(Mention { name, line: @line })
  place
}

fn Reader.days(self, word: Str) -> List<Weekday> {
  clock.read_days(word) else fail @mistake("`{word}` isn't days such as mon or mon,wed-fri")
}

fn Reader.minutes(self, word: Str) -> Minutes {
  parse_minutes(word) else fail @mistake("`{word}` isn't a whole number of minutes from 0 to 1440")
}

fn parse_minutes(word: Str) -> Minutes? { Minutes.of(try word.to_int()) }

fn parse_rides(word: Str) -> RideLimit? { RideLimit.of(try word.to_int()) }

fn parse_seats(word: Str) -> Seats? { Seats.of(try word.to_int()) }

fn parse_fare(word: Str) -> Fare? { Fare.of(try parse_amount(word)) }

fn parse_budget(word: Str) -> Budget? { Budget.of(try parse_amount(word)) }

// Money.read alone would also take +5, .5, 5., 5.000 and 5e2.
fn parse_amount(word: Str) -> Money? {
  (whole, after_point) = word.cut('.')
  decimals = after_point else "00"
  if is_digits(whole) and is_digits(decimals) and decimals.size <= 2 {
    Money.read(word)
  } else {
    none
  }
}

fn is_digits(text: Str) -> Bool {
  not text.is_empty() and text.bytes.all(byte => byte.is_digit())
}

fn Reader.mistake(self, message: Str) -> Mistake { Mistake { line: @line, message } }

fn Reader.expected(self, form: Str) -> Mistake { @mistake("expected `{form}`") }
