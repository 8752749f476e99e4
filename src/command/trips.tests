// Who gets a ride, and when.
import server/scenarios { run_command }
import ../main { with_group }
import ../samples { car_owner, elm, person, worker }
import ./printout {
  Directions, no_ride, on_leave, printed, refusal, rides_with, this_week, week_of,
}

test "a lone driver, a night shift, someone with no ride and someone on leave" with scenarios {
  text = "travel Elm work 25 30\n"
    + worker("Ann", "mon", "hours sun 22:00-6:00\ncar sun-mon 4")
    + worker("Bob", "tue")
    + person("Cy")
  summary =
    this_week([("Mon Sun", "1 person in 1 car"), ("Tue", "0 people in 0 cars  NO RIDE for Bob")])
  ann = """
    Ann
      Mon  to work  08:35 - 09:00          drive alone
           home     17:00 - 17:30          drive alone
      Sun  to work  21:35 - 22:00          drive alone
           home     Mon 06:00 - Mon 06:30  drive alone
    """
  totals = """
    Running tally of rides, as given/taken
             Before  Mon  Tue  Sun  Balance
      Ann       0/0  0/0  0/0  0/0        0
      Bob       0/0  0/0  0/0  0/0        0
      Cy        0/0  0/0  0/0  0/0        0
      Total     0/0  0/0  0/0  0/0        0

    """
  with_group(text, () => {
    expect run_command("group")
      == printed([summary, ann, no_ride("Bob", "Tue"), on_leave("Cy")], totals)
  })
}

test "a week in which nobody works" with scenarios {
  with_group(person("Ann", home: "work"), () => {
    expect run_command("group").stdout.starts_with("This week\n  nobody works\n")
  })
}

test "a passenger who stays late gets a different ride home" with scenarios {
  text = "travel Elm work 22 26\ntravel Oak work 20 24\ntravel Elm Oak 4\n"
    + car_owner("Ann", "mon", hours: "8:00-16:00")
    + car_owner("Bob", "mon", home: "Oak", hours: "10:00-18:00")
    + worker("Cy", "mon", home: "Oak", hours: "8:15-17:45")
  ann = Directions {
    to_work: "07:36 - 08:00  drive, and pick up Cy at 07:40",
    home: "16:00 - 16:26  drive alone",
  }

  bob = Directions {
    to_work: "09:40 - 10:00  drive alone",
    home: "18:00 - 18:24  drive, and drop off Cy at 18:24",
  }

  cy = Directions {
    to_work: "07:40 - 08:00  Ann picks you up at 07:40",
    home: "18:00 - 18:24  Bob takes you home",
  }

  sections = [
    this_week([("Mon", "3 people in 2 cars")]),
    week_of("Ann", [("Mon", ann)]),
    week_of("Bob", [("Mon", bob)]),
    week_of("Cy", [("Mon", cy)]),
  ]
  totals = """
    Running tally of rides, as given/taken
             Before  Mon  Balance
      Ann       0/0  1/0       +1
      Bob       0/0  1/0       +1
      Cy        0/0  0/2       -2
      Total     0/0  2/2        0

    """
  with_group(text, () => { expect run_command("group") == printed(sections, totals) })
}

test "a driver goes just as far as their detour limit, and not a minute more" with scenarios {
  text = elm
    + "travel Oak work 20\ntravel Ash work 20\ntravel Elm Oak 5\ntravel Elm Ash 6\n"
    + car_owner("Ann", "mon", "detour 5")
    + worker("Cy", "mon", home: "Oak")
    + worker("Di", "mon", home: "Ash")
  fetches_cy = Directions {
    to_work: "08:35 - 09:00  drive, and pick up Cy at 08:40",
    home: "17:00 - 17:25  drive, and drop off Cy at 17:20",
  }

  sections = [
    this_week([("Mon", "2 people in 1 car  NO RIDE for Di")]),
    week_of("Ann", [("Mon", fetches_cy)]),
    week_of("Cy", [("Mon", rides_with("Ann"))]),
    no_ride("Di", "Mon"),
  ]
  totals = """
    Running tally of rides, as given/taken
             Before  Mon  Balance
      Ann       0/0  2/0       +2
      Cy        0/0  0/2       -2
      Di        0/0  0/0        0
      Total     0/0  2/2        0

    """
  with_group(text, () => { expect run_command("group") == printed(sections, totals) })
}

test "someone who has no time to share drives alone" with scenarios {
  // Ann has five minutes at home if she drives alone, and none if she waits for Bob.
  text = elm
    + person("Ann", "hours mon 22:00-6:00\nhours tue 6:45-12:00\ncar mon-tue 4")
    + car_owner("Bob", "mon", hours: "22:00-6:15")
  with_group(text, () => {
    outcome = run_command("group")
    expect (outcome.exit_code, outcome.stderr) == (0, "")
    expect outcome.stdout.contains("Tue 06:00 - Tue 06:20  drive alone")
  })
}

// Ann would wait 15 minutes for Bob after Sunday's night shift, and is due back at `start`.
fn after_sunday_night(start: Str) -> Text {
  elm
    + person("Ann", "hours sun 22:00-6:00\nhours mon {start}-12:00\ncar sun-mon 4")
    + worker("Bob", "sun", hours: "22:00-6:15")
}

test "a driver waits for a passenger if that takes just half of a short break" with scenarios {
  summary = this_week([("Mon", "1 person in 1 car"), ("Sun", "2 people in 1 car")])
  ann = """
    Ann
      Mon  to work  06:50 - 07:10          drive alone
           home     12:00 - 12:20          drive alone
      Sun  to work  21:40 - 22:00          drive, and pick up Bob at 21:40
           home     Mon 06:15 - Mon 06:35  drive, and drop off Bob at Mon 06:35
    """
  bob = """
    Bob
      Sun  to work  21:40 - 22:00          Ann picks you up at 21:40
           home     Mon 06:15 - Mon 06:35  Ann takes you home
    """
  totals = """
    Running tally of rides, as given/taken
             Before  Mon  Sun  Balance
      Ann       0/0  0/0  2/0       +2
      Bob       0/0  0/0  0/2       -2
      Total     0/0  0/0  2/2        0

    """
  with_group(after_sunday_night("7:10"), () => {
    expect run_command("group") == printed([summary, ann, bob], totals)
  })
}

test "with a minute less at home, the passenger gets no ride" with scenarios {
  summary = this_week([("Mon", "1 person in 1 car"), ("Sun", "1 person in 1 car  NO RIDE for Bob")])
  ann = """
    Ann
      Mon  to work  06:49 - 07:09          drive alone
           home     12:00 - 12:20          drive alone
      Sun  to work  21:40 - 22:00          drive alone
           home     Mon 06:00 - Mon 06:20  drive alone
    """
  totals = """
    Running tally of rides, as given/taken
             Before  Mon  Sun  Balance
      Ann       0/0  0/0  0/0        0
      Bob       0/0  0/0  0/0        0
      Total     0/0  0/0  0/0        0

    """
  with_group(after_sunday_night("7:09"), () => {
    expect run_command("group") == printed([summary, ann, no_ride("Bob", "Sun")], totals)
  })
}

test "a week is refused if Sunday night leaves no time to get home before Monday" with scenarios {
  with_group(after_sunday_night("6:39"), () => {
    expect run_command("group") == refusal("group: Ann has no time to get home between Sun and Mon")
  })
}
