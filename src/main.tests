// These tests run the real main on a simulated machine. This file has those of the command itself,
// and command/ has the rest, in a file for each subject.
import server/scenarios { CommandResult, check_all_or_nothing, read_file, run_command, write_file }
import ./command/printout { printed, refusal }

// Runs a test's commands on a machine that has this text in the file `group`.
pub fn with_group(text: Str, scene: fn()) {
  scenarios.run(main, autostart: false, files: [("group", text)], scene)
}

test "bad input is refused with its file and line" with scenarios {
  with_group("person Ann\nhome Elm", () => {
    expect run_command("group") == refusal("group:2: no travel times lead from Elm to work")
    expect run_command("missing") == refusal("missing: no such file or folder")
    write_file("empty", "")
    expect run_command("empty") == refusal("empty: there's no `person` line")
    write_file("double", "person Ann\nhome work\nhours mon 22:00-6:00\nhours tue 5:00-9:00")
    expect run_command("double")
      == refusal("double: Ann has no time to get home between Mon and Tue")
    expect run_command("").exit_code == 2
  })
}

const paying_pair = """
  fare 2.50
  travel Elm work 20
  travel Oak Elm 2
  person Ann
    home Oak
    hours mon-fri 9:00-17:00
    car mon-fri 4
    owe 0
  person Bob
    home Elm
    hours mon-fri 9:00-17:00
    car mon-fri 4
    owe 0
  """

const ann_drives_first = """
  This week
    Mon  2 people in 1 car
    Tue  2 people in 1 car
    Wed  2 people in 1 car
    Thu  2 people in 1 car
    Fri  2 people in 1 car

  Ann
    Mon  to work  08:38 - 09:00  drive, and pick up Bob at 08:40
         home     17:00 - 17:22  drive, and drop off Bob at 17:20
    Tue  to work  08:38 - 09:00  Bob picks you up at 08:38
         home     17:00 - 17:22  Bob takes you home
    Wed  to work  08:38 - 09:00  drive, and pick up Bob at 08:40
         home     17:00 - 17:22  drive, and drop off Bob at 17:20
    Thu  to work  08:38 - 09:00  Bob picks you up at 08:38
         home     17:00 - 17:22  Bob takes you home
    Fri  to work  08:38 - 09:00  drive, and pick up Bob at 08:40
         home     17:00 - 17:22  drive, and drop off Bob at 17:20

  Bob
    Mon  to work  08:40 - 09:00  Ann picks you up at 08:40
         home     17:00 - 17:20  Ann takes you home
    Tue  to work  08:36 - 09:00  drive, and pick up Ann at 08:38
         home     17:00 - 17:24  drive, and drop off Ann at 17:22
    Wed  to work  08:40 - 09:00  Ann picks you up at 08:40
         home     17:00 - 17:20  Ann takes you home
    Thu  to work  08:36 - 09:00  drive, and pick up Ann at 08:38
         home     17:00 - 17:24  drive, and drop off Ann at 17:22
    Fri  to work  08:40 - 09:00  Ann picks you up at 08:40
         home     17:00 - 17:20  Ann takes you home
  """

const bob_drives_first = """
  This week
    Mon  2 people in 1 car
    Tue  2 people in 1 car
    Wed  2 people in 1 car
    Thu  2 people in 1 car
    Fri  2 people in 1 car

  Ann
    Mon  to work  08:38 - 09:00  Bob picks you up at 08:38
         home     17:00 - 17:22  Bob takes you home
    Tue  to work  08:38 - 09:00  drive, and pick up Bob at 08:40
         home     17:00 - 17:22  drive, and drop off Bob at 17:20
    Wed  to work  08:38 - 09:00  Bob picks you up at 08:38
         home     17:00 - 17:22  Bob takes you home
    Thu  to work  08:38 - 09:00  drive, and pick up Bob at 08:40
         home     17:00 - 17:22  drive, and drop off Bob at 17:20
    Fri  to work  08:38 - 09:00  Bob picks you up at 08:38
         home     17:00 - 17:22  Bob takes you home

  Bob
    Mon  to work  08:36 - 09:00  drive, and pick up Ann at 08:38
         home     17:00 - 17:24  drive, and drop off Ann at 17:22
    Tue  to work  08:40 - 09:00  Ann picks you up at 08:40
         home     17:00 - 17:20  Ann takes you home
    Wed  to work  08:36 - 09:00  drive, and pick up Ann at 08:38
         home     17:00 - 17:24  drive, and drop off Ann at 17:22
    Thu  to work  08:40 - 09:00  Ann picks you up at 08:40
         home     17:00 - 17:20  Ann takes you home
    Fri  to work  08:36 - 09:00  drive, and pick up Ann at 08:38
         home     17:00 - 17:24  drive, and drop off Ann at 17:22
  """

test "two neighbors who pay up each day take turns, and swap the next week" with scenarios {
  first = """
    Running tally of rides, as given/taken
             Before  Mon  Tue  Wed  Thu    Fri  Bought/sold  Balance
      Ann       0/0  2/0  2/2  4/2  4/4    6/4          4/6        0
      Bob       0/0  0/2  2/2  2/4  4/4    4/6          6/4        0
      Total     0/0  2/2  4/4  6/6  8/8  10/10        10/10        0

    Payments, at 2.50 a ride
      Bob pays Ann 5.00 for 2 rides

    """
  second = """
    Running tally of rides, as given/taken
             Before    Mon    Tue    Wed    Thu    Fri  Bought/sold  Balance
      Ann       6/4    6/6    8/6    8/8   10/8  10/10        10/10        0
      Bob       4/6    6/6    6/8    8/8   8/10  10/10        10/10        0
      Total   10/10  12/12  14/14  16/16  18/18  20/20        20/20        0

    Payments, at 2.50 a ride
      Ann pays Bob 5.00 for 2 rides

    """
  with_group(paying_pair, () => {
    expect run_command("group --save-tally week1") == printed([ann_drives_first], first)
    expect run_command("group --tally week1") == printed([bob_drives_first], second)
  })
}

test "rides that were paid for in earlier weeks only break a tie" with scenarios {
  totals = """
    Running tally of rides, as given/taken
              Before      Mon      Tue      Wed      Thu      Fri  Bought/sold  Balance
      Ann      500/0    500/2    502/2    502/4    504/4    504/6        6/504        0
      Bob      0/500    2/500    2/502    4/502    4/504    6/504        504/6        0
      Total  500/500  502/502  504/504  506/506  508/508  510/510      510/510        0

    Payments, at 2.50 a ride
      Ann pays Bob 5.00 for 2 rides

    """
  with_group(paying_pair, () => {
    write_file("tally", "name,given,taken,bought,sold\nAnn,500,0,0,500\nBob,0,500,500,0\n")
    expect run_command("group --tally tally") == printed([bob_drives_first], totals)
  })
}

test "a debt that's paid on Monday isn't repaid by driving too" with scenarios {
  totals = """
    Running tally of rides, as given/taken
             Before    Mon    Tue    Wed    Thu    Fri  Bought/sold  Balance
      Ann      20/0   20/2   22/2   22/4   24/4   24/6         6/24        0
      Bob      0/20   2/20   2/22   4/22   4/24   6/24         24/6        0
      Total   20/20  22/22  24/24  26/26  28/28  30/30        30/30        0

    Payments, at 2.50 a ride
      Bob pays Ann 45.00 for 18 rides

    """
  with_group(paying_pair, () => {
    write_file("tally", "name,given,taken,bought,sold\nAnn,20,0,0,0\nBob,0,20,0,0\n")
    expect run_command("group --tally tally") == printed([bob_drives_first], totals)
  })
}

test "three neighbors with different `owe` limits take turns" with scenarios {
  text = """
    fare 2.50
    travel Elm work 20
    travel Oak Elm 2
    travel Ash Oak 2
    travel Ash Elm 3
    travel Oak work 21
    person Ann
      home Ash
      hours mon-fri 9:00-17:00
      car mon-fri 4
    person Bob
      home Elm
      hours mon-fri 9:00-17:00
      car mon-fri 4
      owe 0
    person Cy
      home Oak
      hours mon-fri 9:00-17:00
      car mon-fri 4
      owe 2
    """
  expected = """
    This week
      Mon  3 people in 1 car
      Tue  3 people in 1 car
      Wed  3 people in 1 car
      Thu  3 people in 1 car
      Fri  3 people in 1 car

    Ann
      Mon  to work  08:37 - 09:00  Cy picks you up at 08:37
           home     17:00 - 17:23  Cy takes you home
      Tue  to work  08:37 - 09:00  Bob picks you up at 08:37
           home     17:00 - 17:23  Bob takes you home
      Wed  to work  08:36 - 09:00  drive, and pick up Cy at 08:38, Bob at 08:40
           home     17:00 - 17:24  drive, and drop off Bob at 17:20, Cy at 17:22
      Thu  to work  08:37 - 09:00  Cy picks you up at 08:37
           home     17:00 - 17:23  Cy takes you home
      Fri  to work  08:37 - 09:00  Bob picks you up at 08:37
           home     17:00 - 17:23  Bob takes you home

    Bob
      Mon  to work  08:40 - 09:00  Cy picks you up at 08:40
           home     17:00 - 17:20  Cy takes you home
      Tue  to work  08:34 - 09:00  drive, and pick up Ann at 08:37, Cy at 08:39
           home     17:00 - 17:26  drive, and drop off Cy at 17:21, Ann at 17:23
      Wed  to work  08:40 - 09:00  Ann picks you up at 08:40
           home     17:00 - 17:20  Ann takes you home
      Thu  to work  08:40 - 09:00  Cy picks you up at 08:40
           home     17:00 - 17:20  Cy takes you home
      Fri  to work  08:34 - 09:00  drive, and pick up Ann at 08:37, Cy at 08:39
           home     17:00 - 17:26  drive, and drop off Cy at 17:21, Ann at 17:23

    Cy
      Mon  to work  08:35 - 09:00  drive, and pick up Ann at 08:37, Bob at 08:40
           home     17:00 - 17:25  drive, and drop off Bob at 17:20, Ann at 17:23
      Tue  to work  08:39 - 09:00  Bob picks you up at 08:39
           home     17:00 - 17:21  Bob takes you home
      Wed  to work  08:38 - 09:00  Ann picks you up at 08:38
           home     17:00 - 17:22  Ann takes you home
      Thu  to work  08:35 - 09:00  drive, and pick up Ann at 08:37, Bob at 08:40
           home     17:00 - 17:25  drive, and drop off Bob at 17:20, Ann at 17:23
      Fri  to work  08:39 - 09:00  Bob picks you up at 08:39
           home     17:00 - 17:21  Bob takes you home

    Running tally of rides, as given/taken
             Before    Mon    Tue    Wed    Thu    Fri  Bought/sold  Balance
      Ann       4/2    4/4    4/6    8/6    8/8   8/10          0/1       -3
      Bob       0/0    0/2    4/2    4/4    4/6    8/6          3/1       +4
      Cy        2/4    6/4    6/6    6/8   10/8  10/10          2/3       -1
      Total     6/6  10/10  14/14  18/18  22/22  26/26          5/5        0

    Payments, at 2.50 a ride
      Bob pays Ann 2.50 for 1 ride
      Bob pays Cy 2.50 for 1 ride

    """
  with_group(text, () => {
    write_file("tally", "name,given,taken,bought,sold\nAnn,4,2,0,0\nBob,0,0,0,0\nCy,2,4,0,0\n")
    expect run_command("group --tally tally") == CommandResult { stdout: expected }
  })
}

// Ann and Bob are alike, and pass Cy's home. `terms` are theirs, and `cy_terms` are his.
fn like_pair(days: Str, terms: Str = "", cy_terms: Str = "") -> Text {
  lines = "home Elm\nhours {days} 9:00-17:00\ncar {days} 4\n{terms}"
  """
    travel Elm Oak 5
    travel Oak work 15
    person Ann
    {lines}
    person Bob
    {lines}
    person Cy
    home Oak
    {cy_terms}
    """
}

test "someone who has taken four fewer rides than a like neighbor doesn't drive him"
    with scenarios {
  expected = """
    This week
      Mon  3 people in 1 car
      Tue  2 people in 1 car
      Wed  3 people in 1 car
      Thu  2 people in 1 car
      Fri  2 people in 1 car

    Ann
      Mon  to work  08:40 - 09:00  Bob picks you up at 08:40
           home     17:00 - 17:20  Bob takes you home
      Tue  to work  08:40 - 09:00  drive, and pick up Bob at 08:40
           home     17:00 - 17:20  drive, and drop off Bob at 17:20
      Wed  to work  08:40 - 09:00  Bob picks you up at 08:40
           home     17:00 - 17:20  Bob takes you home
      Thu  to work  08:40 - 09:00  drive, and pick up Bob at 08:40
           home     17:00 - 17:20  drive, and drop off Bob at 17:20
      Fri  to work  08:40 - 09:00  Bob picks you up at 08:40
           home     17:00 - 17:20  Bob takes you home

    Bob
      Mon  to work  08:40 - 09:00  drive, and pick up Ann at 08:40, Cy at 08:45
           home     17:00 - 17:20  drive, and drop off Cy at 17:15, Ann at 17:20
      Tue  to work  08:40 - 09:00  Ann picks you up at 08:40
           home     17:00 - 17:20  Ann takes you home
      Wed  to work  08:40 - 09:00  drive, and pick up Ann at 08:40, Cy at 08:45
           home     17:00 - 17:20  drive, and drop off Cy at 17:15, Ann at 17:20
      Thu  to work  08:40 - 09:00  Ann picks you up at 08:40
           home     17:00 - 17:20  Ann takes you home
      Fri  to work  08:40 - 09:00  drive, and pick up Ann at 08:40
           home     17:00 - 17:20  drive, and drop off Ann at 17:20

    Cy
      Mon  to work  08:45 - 09:00  Bob picks you up at 08:45
           home     17:00 - 17:15  Bob takes you home
      Wed  to work  08:45 - 09:00  Bob picks you up at 08:45
           home     17:00 - 17:15  Bob takes you home

    Running tally of rides, as given/taken
             Before    Mon    Tue    Wed    Thu    Fri  Balance
      Ann      14/8  14/10  16/10  16/12  18/12  18/14       +4
      Bob     20/12  24/12  24/14  28/14  28/16  30/16      +14
      Cy       0/14   0/16   0/16   0/18   0/18   0/18      -18
      Total   34/34  38/38  40/40  44/44  46/46  48/48        0

    """
  with_group(like_pair("mon-fri", cy_terms: "hours mon,wed 9:00-17:00"), () => {
    write_file("tally", "name,given,taken\nAnn,14,8\nBob,20,12\nCy,0,14\n")
    expect run_command("group --tally tally") == CommandResult { stdout: expected }
  })
}

test "a like neighbor who has taken three more rides drives, even right at his `lead`"
    with scenarios {
  expected = """
    This week
      Mon  2 people in 1 car

    Ann
      Mon  to work  08:40 - 09:00  Bob picks you up at 08:40
           home     17:00 - 17:20  Bob takes you home

    Bob
      Mon  to work  08:40 - 09:00  drive, and pick up Ann at 08:40
           home     17:00 - 17:20  drive, and drop off Ann at 17:20

    Cy
      no working hours

    Running tally of rides, as given/taken
             Before    Mon  Balance
      Ann       0/2    0/4       -4
      Bob       8/5   10/5       +5
      Cy        0/1    0/1       -1
      Total     8/8  10/10        0

    """
  with_group(like_pair("mon", "lead 5"), () => {
    write_file("tally", "name,given,taken\nAnn,0,2\nBob,8,5\nCy,0,1\n")
    expect run_command("group --tally tally") == CommandResult { stdout: expected }
  })
}

test "like neighbors don't swap parts if that would break a `lead`" with scenarios {
  expected = """
    This week
      Mon  2 people in 1 car
      Tue  2 people in 1 car

    Ann
      Mon  to work  08:40 - 09:00  drive, and pick up Bob at 08:40
           home     17:00 - 17:20  drive, and drop off Bob at 17:20
      Tue  to work  08:40 - 09:00  drive, and pick up Bob at 08:40
           home     17:00 - 17:20  drive, and drop off Bob at 17:20

    Bob
      Mon  to work  08:40 - 09:00  Ann picks you up at 08:40
           home     17:00 - 17:20  Ann takes you home
      Tue  to work  08:40 - 09:00  Ann picks you up at 08:40
           home     17:00 - 17:20  Ann takes you home

    Cy
      no working hours

    Running tally of rides, as given/taken
             Before    Mon    Tue  Balance
      Ann       0/0    2/0    4/0       +4
      Bob      10/4   10/6   10/8       +2
      Cy        0/6    0/6    0/6       -6
      Total   10/10  12/12  14/14        0

    """
  with_group(like_pair("mon,tue", "lead 5"), () => {
    write_file("tally", "name,given,taken\nAnn,0,0\nBob,10,4\nCy,0,6\n")
    expect run_command("group --tally tally") == CommandResult { stdout: expected }
  })
}

const example_group: Str = embed "../examples/group.txt"
const example_tally: Str = embed "../examples/tally.csv"
const example_plan: Str = embed "../examples/plan.txt"

test "the example in README.md" with scenarios {
  with_group(example_group, () => {
    write_file("tally", example_tally)
    expect run_command("group --tally tally") == CommandResult { stdout: example_plan }
  })
}
