// Who gets a ride, and when.
import server/scenarios { run_command }
import ../main { with_group }
import ../samples { car_owner, elm, person, worker }
import ./printout { no_ride, on_leave, printed, this_week }

test "a lone driver, a night shift, someone with no ride and someone on leave" with scenarios {
  text = "travel Elm work 25 30\n"
    + worker("Ann", "mon", "hours sun 22:00-6:00\ncar sun-mon 4")
    + worker("Bob", "tue")
    + person("Cy")
  summary =
    this_week([("Mon Sun", "1 person in 1 car"), ("Tue", "0 people in 0 cars  NO RIDE for Bob")])
  ann = """
    Ann
      Mon  to work  08:35 - 09:00          drive alone
           home     17:00 - 17:30          drive alone
      Sun  to work  21:35 - 22:00          drive alone
           home     Mon 06:00 - Mon 06:30  drive alone
    """
  totals = """
    Running tally of rides, as given/taken
             Before  Mon  Tue  Sun  Balance
      Ann       0/0  0/0  0/0  0/0        0
      Bob       0/0  0/0  0/0  0/0        0
      Cy        0/0  0/0  0/0  0/0        0
      Total     0/0  0/0  0/0  0/0        0

    """
  with_group(text, () => {
    expect run_command("group")
      == printed([summary, ann, no_ride("Bob", "Tue"), on_leave("Cy")], totals)
  })
}

test "a week in which nobody works" with scenarios {
  with_group(person("Ann", home: "work"), () => {
    expect run_command("group").stdout.starts_with("This week\n  nobody works\n")
  })
}

test "someone who has no time to share drives alone" with scenarios {
  // Ann has five minutes at home if she drives alone, and none if she waits for Bob.
  text = elm
    + person("Ann", "hours mon 22:00-6:00\nhours tue 6:45-12:00\ncar mon-tue 4")
    + car_owner("Bob", "mon", hours: "22:00-6:15")
  with_group(text, () => {
    outcome = run_command("group")
    expect (outcome.exit_code, outcome.stderr) == (0, "")
    expect outcome.stdout.contains("Tue 06:00 - Tue 06:20  drive alone")
  })
}
