// These tests run the real main on a simulated machine.
import server/scenarios { CommandResult, check_all_or_nothing, read_file, run_command, write_file }

// Runs a test's commands on a machine that has this text in the file `group`.
fn with_group(text: Str, scene: fn()) {
  scenarios.run(main, autostart: false, files: [("group", text)], scene)
}

const apart = """
  travel Elm work 25 30
  person Ann
    home Elm
    hours mon 9:00-17:00
    hours sun 22:00-6:00
    car sun-mon 4
  person Bob
    home Elm
    hours tue 9:00-17:00
  person Cy
    home Elm
  """

test "a lone driver, a night shift, someone with no ride and someone on leave" with scenarios {
  expected = """
    This week
      Mon  1 person in 1 car
      Tue  0 people in 0 cars  NO RIDE for Bob
      Sun  1 person in 1 car

    Ann
      Mon  to work  08:35 - 09:00          drive alone
           home     17:00 - 17:30          drive alone
      Sun  to work  21:35 - 22:00          drive alone
           home     Mon 06:00 - Mon 06:30  drive alone

    Bob
      Tue  NO RIDE    make your own way there and back

    Cy
      no working hours

    Running tally of rides, as given/taken
             Before  Mon  Tue  Sun  Balance
      Ann       0/0  0/0  0/0  0/0        0
      Bob       0/0  0/0  0/0  0/0        0
      Cy        0/0  0/0  0/0  0/0        0
      Total     0/0  0/0  0/0  0/0        0

    """
  with_group(apart, () => {
    expect run_command("group") == CommandResult { stdout: expected }
  })
}

test "a week in which nobody works" with scenarios {
  with_group("person Ann\nhome work", () => {
    expect run_command("group").stdout.starts_with("This week\n  nobody works\n")
  })
}

fn refusal(message: Str) -> CommandResult {
  CommandResult { exit_code: 2, stderr: "carpool: {message}\n" }
}

test "bad input is refused with its file and line" with scenarios {
  with_group("person Ann\nhome Elm", () => {
    expect run_command("group") == refusal("group:2: no travel times lead from Elm to work")
    expect run_command("missing") == refusal("missing: no such file or folder")
    write_file("empty", "")
    expect run_command("empty") == refusal("empty: there's no `person` line")
    write_file("double", "person Ann\nhome work\nhours mon 22:00-6:00\nhours tue 5:00-9:00")
    expect run_command("double")
      == refusal("double: Ann has no time to get home between Mon and Tue")
    expect run_command("").exit_code == 2
  })
}

test "a tally whose trades don't match is refused, and so is `owe` with no fare" with scenarios {
  people = "travel Elm work 20\nperson Ann\n  home Elm\nperson Bob\n  home Elm\n  owe 0\n"
  with_group("fare 2\n{people}", () => {
    write_file("tally.csv", "name,given,taken,bought,sold\nAnn,4,0,0,3\nBob,0,4,4,0\n")
    expect run_command("group --tally tally.csv")
      == refusal("tally.csv: rides bought add up to 4, but rides sold to 3")
    write_file("free", people)
    expect run_command("free")
      == refusal("free:6: Bob has an `owe` line, but there's no `fare` line")
  })
}

// Ann has five minutes at home if she drives alone, and none if she waits for Bob.
const short_break = """
  travel Elm work 20
  person Ann
    home Elm
    hours mon 22:00-6:00
    hours tue 6:45-12:00
    car mon-tue 4
  person Bob
    home Elm
    hours mon 22:00-6:15
    car mon 4
  """

test "someone who has no time to share drives alone" with scenarios {
  with_group(short_break, () => {
    outcome = run_command("group")
    expect (outcome.exit_code, outcome.stderr) == (0, "")
    expect outcome.stdout.contains("Tue 06:00 - Tue 06:20  drive alone")
  })
}

const pair = """
  travel Elm work 20
  person Ann
    home Elm
    hours mon 9:00-17:00
    car mon 4
  person Bob
    home Elm
    hours mon 9:00-17:00
    car mon 4
  """

test "the tally decides who drives, and carries over from week to week" with scenarios {
  with_group(pair, () => {
    write_file("week0", "name,given,taken\nann,3,0\nZed,0,3\n")
    first = run_command("group --tally week0 --save-tally week1")
    expect first.stdout.contains("Bob picks you up at 08:40")
    expect first.stdout.contains("Zed (not in the group)     0/3  0/3       -3")
    expect read_file("week1") == "name,given,taken\nAnn,3,2\nBob,2,0\nZed,0,3\n"

    second = run_command("group --tally week1 --save-tally week2")
    expect second.stdout.contains("Ann picks you up at 08:40")
    expect read_file("week2") == "name,given,taken\nAnn,5,2\nBob,2,2\nZed,0,3\n"
  })
}

test "a tally isn't saved over an input, and one that can't be saved is reported" with scenarios {
  with_group(pair, () => {
    write_file("week0", "name,given,taken\n")
    expect run_command("group --tally week0 --save-tally ./week0")
      == refusal("./week0 is an input, so save the tally under a new name")
    expect run_command("group --save-tally group")
      == refusal("group is an input, so save the tally under a new name")
    expect read_file("group") == pair and read_file("week0") == "name,given,taken\n"
    expect run_command("group --save-tally nowhere/week1") == CommandResult {
      exit_code: 3,
      stderr: "carpool: the tally wasn't saved: nowhere/week1: no such file or folder\n",
    }
  })
}

test "whatever fails, the saved tally is the old one or the new one" with scenarios {
  with_group(pair, () => {
    write_file("week1", "name,given,taken\n")
    check_all_or_nothing("group --save-tally week1")
  })
}

test "rides that were bought count toward who gets the last seat, even with no fare"
    with scenarios {
  text = """
    travel Elm work 20
    person Ann
      home Elm
      hours mon 9:00-17:00
      car mon 2
    person Bob
      home Elm
      hours mon 9:00-17:00
    person Cy
      home Elm
      hours mon 9:00-17:00
    """
  expected = """
    This week
      Mon  2 people in 1 car  NO RIDE for Cy

    Ann
      Mon  to work  08:40 - 09:00  drive, and pick up Bob at 08:40
           home     17:00 - 17:20  drive, and drop off Bob at 17:20

    Bob
      Mon  to work  08:40 - 09:00  Ann picks you up at 08:40
           home     17:00 - 17:20  Ann takes you home

    Cy
      Mon  NO RIDE    make your own way there and back

    Running tally of rides, as given/taken
              Before      Mon  Bought/sold  Balance
      Ann      502/0    504/0        0/500       +4
      Bob      0/500    0/502        500/0       -2
      Cy         0/2      0/2          0/0       -2
      Total  502/502  504/504      500/500        0

    """
  with_group(text, () => {
    write_file(
      "tally",
      "name,given,taken,bought,sold\nAnn,502,0,0,500\nBob,0,500,500,0\nCy,0,2,0,0\n",
    )
    expect run_command("group --tally tally") == CommandResult { stdout: expected }
  })
}

const example_group: Str = embed "../examples/group.txt"
const example_tally: Str = embed "../examples/tally.csv"
const example_plan: Str = embed "../examples/plan.txt"

test "the example in README.md" with scenarios {
  with_group(example_group, () => {
    write_file("tally", example_tally)
    expect run_command("group --tally tally") == CommandResult { stdout: example_plan }
  })
}
