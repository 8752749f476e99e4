import random
import ./group_file { read_group }
import ./samples { car_owner, elm, person, worker }
import ./tally { Tally }
import ./week { cars_by_day, plan_week }

// Ann's drive takes 20 minutes each way.
fn clash_of(first: Str, second: Str) -> (Weekday, Weekday)? {
  group = read_group(elm + person("Ann", "hours {first}\nhours {second}\ncar mon-sun 4"))
  clash = try find_clash(group)
  (clash.first, clash.second)
}

test clash_of {
  "mon 22:00-6:00", "tue 6:40-12:00" => none
  "mon 22:00-6:00", "tue 6:39-12:00" => (:mon, :tue)
  "sun 22:00-6:00", "mon 5:00-12:00" => (:sun, :mon)
  "mon 23:55-23:50", "wed 0:10-8:00" => (:mon, :wed)
  "mon 22:00-6:00", "wed 5:00-12:00" => none
}

// Cy's night shift ends at 6:00 on Tuesday, with no ride, so he can't be home before 6:20. Ann
// would call 20 minutes before `start`.
fn passenger_clash(start: Str) -> Clash? {
  ann = car_owner("Ann", "tue", hours: "{start}-12:00")
  cy = person("Cy", "hours mon 22:00-6:00\nhours tue {start}-12:00")
  find_clash(read_group(elm + ann + cy))
}

test passenger_clash {
  "6:40" => none
  "6:39" => Clash { person: 1, first: :mon, second: :tue }
  "6:20" => Clash { person: 1, first: :mon, second: :tue }
  "6:19" => Clash { person: 1, first: :mon, second: :tue }
  "5:59" => Clash { person: 1, first: :mon, second: :tue }
}

// Ann would wait 15 minutes for Bob after Monday's night shift, and is due back at `start`.
fn night_before(start: Str) -> Text {
  bob = worker("Bob", "mon", hours: "22:00-6:15")
  ann = person("Ann", "hours mon 22:00-6:00\nhours tue {start}-12:00\ncar mon-tue 4")
  cars_by_day(elm + bob + ann)[0]
}

test night_before {
  "7:10" => "Ann Bob / Ann Bob"
  "7:09" => "Ann / Ann"
}

// Everyone works a night shift on `night`, and is due back soon after. `spare` has the minutes that
// each would have at home if they drove alone.
fn night_workers(night: Weekday, spare: [Int], edit rng: random.Rng) -> Group {
  var text = "travel Elm work 20 25\ntravel Oak work 22 23\ntravel Elm Oak 4\n"
  for id, minutes in spare {
    end = 360 + rng.below(15)
    text.add(person("P{id}", home: ["Elm", "Oak"][rng.below(2)]))
    text.add("hours {night.title} 22:00-{clock.time_text(night, end)}\n")
    text.add("hours {night.plus(1).title} {clock.time_text(night, end + 45 + minutes)}-12:00\n")
    if rng.below(3) > 0 { text.add("car mon-sun {2 + rng.below(3)}\n") }
  }

  read_group(text)
}

test "a week is refused only if the hours themselves leave no time to get home" (
  seed: u32,
  night: Weekday,
) {
  var rng = random.new(seed)
  spare = List.filled_by(4, _ => rng.between(-2, 30))
  group = night_workers(night, spare, edit rng)
  clash = find_clash(group)
  expect clash?.person == spare.find_where(minutes => minutes < 0)
  if clash is not none { return }

  // After a Sunday night, it's the next week's plan that says when to set out.
  first = plan_week(group, Tally(group))
  days = first.days + plan_week(group, first.closing).days
  for id in 0..spare.size {
    back = days[Int(night)].seat_of(id, :home) else continue
    again = days[Int(night) + 1].seat_of(id, :to_work) else continue
    expect back.door_time() <= again.door_time() + minutes_per_day
  }
}
