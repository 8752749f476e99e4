// These tests run the real main on a simulated machine. This file has those of the command itself,
// and command/ has the rest, in a file for each subject.
import server/scenarios { CommandResult, check_all_or_nothing, read_file, run_command, write_file }
import ./command/printout { printed, refusal }

// Runs a test's commands on a machine that has this text in the file `group`.
pub fn with_group(text: Str, scene: fn()) {
  scenarios.run(main, autostart: false, files: [("group", text)], scene)
}

test "bad input is refused with its file and line" with scenarios {
  with_group("person Ann\nhome Elm", () => {
    expect run_command("group") == refusal("group:2: no travel times lead from Elm to work")
    expect run_command("missing") == refusal("missing: no such file or folder")
    write_file("empty", "")
    expect run_command("empty") == refusal("empty: there's no `person` line")
    write_file("double", "person Ann\nhome work\nhours mon 22:00-6:00\nhours tue 5:00-9:00")
    expect run_command("double")
      == refusal("double: Ann has no time to get home between Mon and Tue")
    expect run_command("").exit_code == 2
  })
}

const paying_pair = """
  fare 2.50
  travel Elm work 20
  travel Oak Elm 2
  person Ann
    home Oak
    hours mon-fri 9:00-17:00
    car mon-fri 4
    owe 0
  person Bob
    home Elm
    hours mon-fri 9:00-17:00
    car mon-fri 4
    owe 0
  """

const ann_drives_first = """
  This week
    Mon  2 people in 1 car
    Tue  2 people in 1 car
    Wed  2 people in 1 car
    Thu  2 people in 1 car
    Fri  2 people in 1 car

  Ann
    Mon  to work  08:38 - 09:00  drive, and pick up Bob at 08:40
         home     17:00 - 17:22  drive, and drop off Bob at 17:20
    Tue  to work  08:38 - 09:00  Bob picks you up at 08:38
         home     17:00 - 17:22  Bob takes you home
    Wed  to work  08:38 - 09:00  drive, and pick up Bob at 08:40
         home     17:00 - 17:22  drive, and drop off Bob at 17:20
    Thu  to work  08:38 - 09:00  Bob picks you up at 08:38
         home     17:00 - 17:22  Bob takes you home
    Fri  to work  08:38 - 09:00  drive, and pick up Bob at 08:40
         home     17:00 - 17:22  drive, and drop off Bob at 17:20

  Bob
    Mon  to work  08:40 - 09:00  Ann picks you up at 08:40
         home     17:00 - 17:20  Ann takes you home
    Tue  to work  08:36 - 09:00  drive, and pick up Ann at 08:38
         home     17:00 - 17:24  drive, and drop off Ann at 17:22
    Wed  to work  08:40 - 09:00  Ann picks you up at 08:40
         home     17:00 - 17:20  Ann takes you home
    Thu  to work  08:36 - 09:00  drive, and pick up Ann at 08:38
         home     17:00 - 17:24  drive, and drop off Ann at 17:22
    Fri  to work  08:40 - 09:00  Ann picks you up at 08:40
         home     17:00 - 17:20  Ann takes you home
  """

const bob_drives_first = """
  This week
    Mon  2 people in 1 car
    Tue  2 people in 1 car
    Wed  2 people in 1 car
    Thu  2 people in 1 car
    Fri  2 people in 1 car

  Ann
    Mon  to work  08:38 - 09:00  Bob picks you up at 08:38
         home     17:00 - 17:22  Bob takes you home
    Tue  to work  08:38 - 09:00  drive, and pick up Bob at 08:40
         home     17:00 - 17:22  drive, and drop off Bob at 17:20
    Wed  to work  08:38 - 09:00  Bob picks you up at 08:38
         home     17:00 - 17:22  Bob takes you home
    Thu  to work  08:38 - 09:00  drive, and pick up Bob at 08:40
         home     17:00 - 17:22  drive, and drop off Bob at 17:20
    Fri  to work  08:38 - 09:00  Bob picks you up at 08:38
         home     17:00 - 17:22  Bob takes you home

  Bob
    Mon  to work  08:36 - 09:00  drive, and pick up Ann at 08:38
         home     17:00 - 17:24  drive, and drop off Ann at 17:22
    Tue  to work  08:40 - 09:00  Ann picks you up at 08:40
         home     17:00 - 17:20  Ann takes you home
    Wed  to work  08:36 - 09:00  drive, and pick up Ann at 08:38
         home     17:00 - 17:24  drive, and drop off Ann at 17:22
    Thu  to work  08:40 - 09:00  Ann picks you up at 08:40
         home     17:00 - 17:20  Ann takes you home
    Fri  to work  08:36 - 09:00  drive, and pick up Ann at 08:38
         home     17:00 - 17:24  drive, and drop off Ann at 17:22
  """

test "two neighbors who pay up each day take turns, and swap the next week" with scenarios {
  first = """
    Running tally of rides, as given/taken
             Before  Mon  Tue  Wed  Thu    Fri  Bought/sold  Balance
      Ann       0/0  2/0  2/2  4/2  4/4    6/4          4/6        0
      Bob       0/0  0/2  2/2  2/4  4/4    4/6          6/4        0
      Total     0/0  2/2  4/4  6/6  8/8  10/10        10/10        0

    Payments, at 2.50 a ride
      Bob pays Ann 5.00 for 2 rides

    """
  second = """
    Running tally of rides, as given/taken
             Before    Mon    Tue    Wed    Thu    Fri  Bought/sold  Balance
      Ann       6/4    6/6    8/6    8/8   10/8  10/10        10/10        0
      Bob       4/6    6/6    6/8    8/8   8/10  10/10        10/10        0
      Total   10/10  12/12  14/14  16/16  18/18  20/20        20/20        0

    Payments, at 2.50 a ride
      Ann pays Bob 5.00 for 2 rides

    """
  with_group(paying_pair, () => {
    expect run_command("group --save-tally week1") == printed([ann_drives_first], first)
    expect run_command("group --tally week1") == printed([bob_drives_first], second)
  })
}

test "rides that were paid for in earlier weeks only break a tie" with scenarios {
  totals = """
    Running tally of rides, as given/taken
              Before      Mon      Tue      Wed      Thu      Fri  Bought/sold  Balance
      Ann      500/0    500/2    502/2    502/4    504/4    504/6        6/504        0
      Bob      0/500    2/500    2/502    4/502    4/504    6/504        504/6        0
      Total  500/500  502/502  504/504  506/506  508/508  510/510      510/510        0

    Payments, at 2.50 a ride
      Ann pays Bob 5.00 for 2 rides

    """
  with_group(paying_pair, () => {
    write_file("tally", "name,given,taken,bought,sold\nAnn,500,0,0,500\nBob,0,500,500,0\n")
    expect run_command("group --tally tally") == printed([bob_drives_first], totals)
  })
}

test "a debt that's paid on Monday isn't repaid by driving too" with scenarios {
  totals = """
    Running tally of rides, as given/taken
             Before    Mon    Tue    Wed    Thu    Fri  Bought/sold  Balance
      Ann      20/0   20/2   22/2   22/4   24/4   24/6         6/24        0
      Bob      0/20   2/20   2/22   4/22   4/24   6/24         24/6        0
      Total   20/20  22/22  24/24  26/26  28/28  30/30        30/30        0

    Payments, at 2.50 a ride
      Bob pays Ann 45.00 for 18 rides

    """
  with_group(paying_pair, () => {
    write_file("tally", "name,given,taken,bought,sold\nAnn,20,0,0,0\nBob,0,20,0,0\n")
    expect run_command("group --tally tally") == printed([bob_drives_first], totals)
  })
}

test "three neighbors with different `owe` limits take turns" with scenarios {
  text = """
    fare 2.50
    travel Elm work 20
    travel Oak Elm 2
    travel Ash Oak 2
    travel Ash Elm 3
    travel Oak work 21
    person Ann
      home Ash
      hours mon-fri 9:00-17:00
      car mon-fri 4
    person Bob
      home Elm
      hours mon-fri 9:00-17:00
      car mon-fri 4
      owe 0
    person Cy
      home Oak
      hours mon-fri 9:00-17:00
      car mon-fri 4
      owe 2
    """
  expected = """
    This week
      Mon  3 people in 1 car
      Tue  3 people in 1 car
      Wed  3 people in 1 car
      Thu  3 people in 1 car
      Fri  3 people in 1 car

    Ann
      Mon  to work  08:37 - 09:00  Cy picks you up at 08:37
           home     17:00 - 17:23  Cy takes you home
      Tue  to work  08:37 - 09:00  Bob picks you up at 08:37
           home     17:00 - 17:23  Bob takes you home
      Wed  to work  08:36 - 09:00  drive, and pick up Cy at 08:38, Bob at 08:40
           home     17:00 - 17:24  drive, and drop off Bob at 17:20, Cy at 17:22
      Thu  to work  08:37 - 09:00  Cy picks you up at 08:37
           home     17:00 - 17:23  Cy takes you home
      Fri  to work  08:37 - 09:00  Bob picks you up at 08:37
           home     17:00 - 17:23  Bob takes you home

    Bob
      Mon  to work  08:40 - 09:00  Cy picks you up at 08:40
           home     17:00 - 17:20  Cy takes you home
      Tue  to work  08:34 - 09:00  drive, and pick up Ann at 08:37, Cy at 08:39
           home     17:00 - 17:26  drive, and drop off Cy at 17:21, Ann at 17:23
      Wed  to work  08:40 - 09:00  Ann picks you up at 08:40
           home     17:00 - 17:20  Ann takes you home
      Thu  to work  08:40 - 09:00  Cy picks you up at 08:40
           home     17:00 - 17:20  Cy takes you home
      Fri  to work  08:34 - 09:00  drive, and pick up Ann at 08:37, Cy at 08:39
           home     17:00 - 17:26  drive, and drop off Cy at 17:21, Ann at 17:23

    Cy
      Mon  to work  08:35 - 09:00  drive, and pick up Ann at 08:37, Bob at 08:40
           home     17:00 - 17:25  drive, and drop off Bob at 17:20, Ann at 17:23
      Tue  to work  08:39 - 09:00  Bob picks you up at 08:39
           home     17:00 - 17:21  Bob takes you home
      Wed  to work  08:38 - 09:00  Ann picks you up at 08:38
           home     17:00 - 17:22  Ann takes you home
      Thu  to work  08:35 - 09:00  drive, and pick up Ann at 08:37, Bob at 08:40
           home     17:00 - 17:25  drive, and drop off Bob at 17:20, Ann at 17:23
      Fri  to work  08:39 - 09:00  Bob picks you up at 08:39
           home     17:00 - 17:21  Bob takes you home

    Running tally of rides, as given/taken
             Before    Mon    Tue    Wed    Thu    Fri  Bought/sold  Balance
      Ann       4/2    4/4    4/6    8/6    8/8   8/10          0/1       -3
      Bob       0/0    0/2    4/2    4/4    4/6    8/6          3/1       +4
      Cy        2/4    6/4    6/6    6/8   10/8  10/10          2/3       -1
      Total     6/6  10/10  14/14  18/18  22/22  26/26          5/5        0

    Payments, at 2.50 a ride
      Bob pays Ann 2.50 for 1 ride
      Bob pays Cy 2.50 for 1 ride

    """
  with_group(text, () => {
    write_file("tally", "name,given,taken,bought,sold\nAnn,4,2,0,0\nBob,0,0,0,0\nCy,2,4,0,0\n")
    expect run_command("group --tally tally") == CommandResult { stdout: expected }
  })
}

// Ann passes Bob's home, and is too far out for him to fetch. `terms` are hers.
fn one_way_pair(terms: Str) -> Text {
  """
    fare 2.50
    travel Elm work 20
    travel Farm Elm 30
    person Ann
      home Farm
      hours mon-fri 9:00-17:00
      car mon-fri 4
      {terms}
    person Bob
      home Elm
      hours mon-fri 9:00-17:00
      car mon-fri 4
      owe 0
    """
}

const ann_drives_all_week = """
  This week
    Mon  2 people in 1 car
    Tue  2 people in 1 car
    Wed  2 people in 1 car
    Thu  2 people in 1 car
    Fri  2 people in 1 car

  Ann
    Mon  to work  08:10 - 09:00  drive, and pick up Bob at 08:40
         home     17:00 - 17:50  drive, and drop off Bob at 17:20
    Tue  to work  08:10 - 09:00  drive, and pick up Bob at 08:40
         home     17:00 - 17:50  drive, and drop off Bob at 17:20
    Wed  to work  08:10 - 09:00  drive, and pick up Bob at 08:40
         home     17:00 - 17:50  drive, and drop off Bob at 17:20
    Thu  to work  08:10 - 09:00  drive, and pick up Bob at 08:40
         home     17:00 - 17:50  drive, and drop off Bob at 17:20
    Fri  to work  08:10 - 09:00  drive, and pick up Bob at 08:40
         home     17:00 - 17:50  drive, and drop off Bob at 17:20

  Bob
    Mon  to work  08:40 - 09:00  Ann picks you up at 08:40
         home     17:00 - 17:20  Ann takes you home
    Tue  to work  08:40 - 09:00  Ann picks you up at 08:40
         home     17:00 - 17:20  Ann takes you home
    Wed  to work  08:40 - 09:00  Ann picks you up at 08:40
         home     17:00 - 17:20  Ann takes you home
    Thu  to work  08:40 - 09:00  Ann picks you up at 08:40
         home     17:00 - 17:20  Ann takes you home
    Fri  to work  08:40 - 09:00  Ann picks you up at 08:40
         home     17:00 - 17:20  Ann takes you home
  """

test "a driver declines to sell one week, and sells the next" with scenarios {
  text = """
    fare 2.50
    travel Elm work 20
    person Ann
      home Elm
      hours mon,tue 9:00-17:00
      car mon,tue 4
      sell no
    person Bob
      home Elm
      hours mon,tue 9:00-17:00
      owe 0
    person Cy
      home Elm
    person Di
      home Elm
    """
  trips = """
    This week
      Mon  2 people in 1 car
      Tue  2 people in 1 car

    Ann
      Mon  to work  08:40 - 09:00  drive, and pick up Bob at 08:40
           home     17:00 - 17:20  drive, and drop off Bob at 17:20
      Tue  to work  08:40 - 09:00  drive, and pick up Bob at 08:40
           home     17:00 - 17:20  drive, and drop off Bob at 17:20

    Bob
      Mon  to work  08:40 - 09:00  Ann picks you up at 08:40
           home     17:00 - 17:20  Ann takes you home
      Tue  to work  08:40 - 09:00  Ann picks you up at 08:40
           home     17:00 - 17:20  Ann takes you home

    Cy
      no working hours

    Di
      no working hours
    """
  first = """
    Running tally of rides, as given/taken
             Before    Mon    Tue  Bought/sold  Balance
      Ann      10/0   12/0   14/0          0/0      +14
      Bob       0/0    0/2    0/4          4/0        0
      Cy       0/16   0/16   0/16          0/0      -16
      Di        6/0    6/0    6/0          0/4       +2
      Total   16/16  18/18  20/20          4/4        0

    Payments, at 2.50 a ride
      Bob pays Di 10.00 for 4 rides

    """
  second = """
    Running tally of rides, as given/taken
             Before    Mon    Tue  Bought/sold  Balance
      Ann      14/0   16/0   18/0          0/4      +14
      Bob       0/4    0/6    0/8          8/0        0
      Cy       0/16   0/16   0/16          0/0      -16
      Di        6/0    6/0    6/0          0/4       +2
      Total   20/20  22/22  24/24          8/8        0

    Payments, at 2.50 a ride
      Bob pays Ann 10.00 for 4 rides

    """
  with_group(text, () => {
    write_file("tally", "name,given,taken\nAnn,10,0\nCy,0,16\nDi,6,0\n")
    expect run_command("group --tally tally --save-tally week1") == printed([trips], first)
    expect read_file("week1")
      == "name,given,taken,bought,sold\nAnn,14,0,0,0\nBob,0,4,4,0\nCy,0,16,0,0\nDi,6,0,0,4\n"
    write_file("next", text.replace("sell no", "sell yes"))
    expect run_command("next --tally week1") == printed([trips], second)
  })
}

test "earlier sales stay sold, and those who have left sell in a driver's place" with scenarios {
  text = """
    fare 1.00
    travel Elm work 20
    person Ann
      home Elm
      hours mon 9:00-17:00
      car mon 4
      SELL No
    person Bob
      home Elm
      owe 1
      budget 5.00
    person Cy
      home Elm
    person Di
      home Elm
    """
  expected = """
    This week
      Mon  1 person in 1 car

    Ann
      Mon  to work  08:40 - 09:00  drive alone
           home     17:00 - 17:20  drive alone

    Bob
      no working hours

    Cy
      no working hours

    Di
      no working hours

    Running tally of rides, as given/taken
                              Before    Mon  Bought/sold  Balance
      Ann                       23/0   23/0          0/3      +20
      Bob                       0/12   0/12          8/0       -4
      Cy                        0/25   0/25          0/0      -25
      Di                         7/0    7/0          0/3       +4
      Zed (not in the group)     7/0    7/0          0/2       +5
      Total                    37/37  37/37          8/8        0

    Payments, at 1.00 a ride
      Bob pays Di 3.00 for 3 rides
      Bob pays Zed (not in the group) 2.00 for 2 rides

    """
  with_group(text, () => {
    write_file(
      "tally",
      "name,given,taken,bought,sold\nZed,7,0,0,0\nAnn,23,0,0,3\nDi,7,0,0,0\nBob,0,12,3,0\nCy,0,25,0,0\n",
    )
    expect run_command("group --tally tally") == CommandResult { stdout: expected }
  })
}

test "someone who declines to sell can still buy" with scenarios {
  text = """
    fare 3.00
    travel Elm work 20
    person Ann
      home Elm
      hours mon,tue 9:00-17:00
      car mon,tue 4
    person Bob
      home Elm
      hours mon,tue 9:00-17:00
      owe 1
      sell no
    """
  expected = """
    This week
      Mon  2 people in 1 car
      Tue  2 people in 1 car

    Ann
      Mon  to work  08:40 - 09:00  drive, and pick up Bob at 08:40
           home     17:00 - 17:20  drive, and drop off Bob at 17:20
      Tue  to work  08:40 - 09:00  drive, and pick up Bob at 08:40
           home     17:00 - 17:20  drive, and drop off Bob at 17:20

    Bob
      Mon  to work  08:40 - 09:00  Ann picks you up at 08:40
           home     17:00 - 17:20  Ann takes you home
      Tue  to work  08:40 - 09:00  Ann picks you up at 08:40
           home     17:00 - 17:20  Ann takes you home

    Running tally of rides, as given/taken
             Before  Mon  Tue  Bought/sold  Balance
      Ann       2/0  4/0  6/0          0/5       +1
      Bob       0/2  0/4  0/6          5/0       -1
      Total     2/2  4/4  6/6          5/5        0

    Payments, at 3.00 a ride
      Bob pays Ann 15.00 for 5 rides

    """
  with_group(text, () => {
    write_file("tally", "name,given,taken\nAnn,2,0\nBob,0,2\n")
    expect run_command("group --tally tally") == CommandResult { stdout: expected }
  })
}

test "standings go by the balances that `sell no` leaves" with scenarios {
  text = """
    fare 2.00
    travel Elm work 20
    person Ann
      home Elm
      hours mon 9:00-17:00
      car mon 4
      sell no
    person Di
      home Elm
      hours mon 9:00-17:00
      car mon 4
    person Bob
      home Elm
      owe 0
    person Cy
      home Elm
    """
  expected = """
    This week
      Mon  2 people in 1 car

    Ann
      Mon  to work  08:40 - 09:00  Di picks you up at 08:40
           home     17:00 - 17:20  Di takes you home

    Di
      Mon  to work  08:40 - 09:00  drive, and pick up Ann at 08:40
           home     17:00 - 17:20  drive, and drop off Ann at 17:20

    Bob
      no working hours

    Cy
      no working hours

    Running tally of rides, as given/taken
             Before    Mon  Bought/sold  Balance
      Ann       4/0    4/2          0/0       +2
      Di        7/0    9/0          0/4       +5
      Bob       0/4    0/4          4/0        0
      Cy        0/7    0/7          0/0       -7
      Total   11/11  13/13          4/4        0

    Payments, at 2.00 a ride
      Bob pays Di 8.00 for 4 rides

    """
  with_group(text, () => {
    write_file("tally", "name,given,taken\nAnn,4,0\nDi,7,0\nBob,0,4\nCy,0,7\n")
    expect run_command("group --tally tally") == CommandResult { stdout: expected }
  })
}

test "a driver who doesn't sell reaches their `lead` sooner" with scenarios {
  text = """
    fare 2.50
    travel Elm work 20
    travel Farm Elm 30
    person Ann
      home Farm
      hours mon,tue,wed 9:00-17:00
      car mon,tue,wed 4
      lead 11
      sell no
    person Bob
      home Elm
      hours mon,tue,wed 9:00-17:00
      car mon,tue,wed 4
      owe 0
    person Cy
      home Elm
    person Di
      home Elm
    """
  expected = """
    This week
      Mon  2 people in 1 car
      Tue  2 people in 1 car
      Wed  2 people in 2 cars

    Ann
      Mon  to work  08:10 - 09:00  drive, and pick up Bob at 08:40
           home     17:00 - 17:50  drive, and drop off Bob at 17:20
      Tue  to work  08:10 - 09:00  drive, and pick up Bob at 08:40
           home     17:00 - 17:50  drive, and drop off Bob at 17:20
      Wed  to work  08:10 - 09:00  drive alone
           home     17:00 - 17:50  drive alone

    Bob
      Mon  to work  08:40 - 09:00  Ann picks you up at 08:40
           home     17:00 - 17:20  Ann takes you home
      Tue  to work  08:40 - 09:00  Ann picks you up at 08:40
           home     17:00 - 17:20  Ann takes you home
      Wed  to work  08:40 - 09:00  drive alone
           home     17:00 - 17:20  drive alone

    Cy
      no working hours

    Di
      no working hours

    Running tally of rides, as given/taken
             Before    Mon    Tue    Wed  Bought/sold  Balance
      Ann       8/0   10/0   12/0   12/0          0/0      +12
      Bob       0/0    0/2    0/4    0/4          4/0        0
      Cy       0/14   0/14   0/14   0/14          0/0      -14
      Di        6/0    6/0    6/0    6/0          0/4       +2
      Total   14/14  16/16  18/18  18/18          4/4        0

    Payments, at 2.50 a ride
      Bob pays Di 10.00 for 4 rides

    """
  with_group(text, () => {
    write_file("tally", "name,given,taken\nAnn,8,0\nDi,6,0\nCy,0,14\n")
    expect run_command("group --tally tally") == CommandResult { stdout: expected }
  })
}

test "`sell no` does nothing without a fare" with scenarios {
  text = """
    travel Elm work 20
    person Ann
      home Elm
      hours mon 9:00-17:00
      car mon 4
      sell no
    person Bob
      home Elm
      hours mon 9:00-17:00
    """
  expected = """
    This week
      Mon  2 people in 1 car

    Ann
      Mon  to work  08:40 - 09:00  drive, and pick up Bob at 08:40
           home     17:00 - 17:20  drive, and drop off Bob at 17:20

    Bob
      Mon  to work  08:40 - 09:00  Ann picks you up at 08:40
           home     17:00 - 17:20  Ann takes you home

    Running tally of rides, as given/taken
             Before  Mon  Balance
      Ann       3/1  5/1       +4
      Bob       1/3  1/5       -4
      Total     4/4  6/6        0

    """
  with_group(text, () => {
    write_file("tally", "name,given,taken\nAnn,3,1\nBob,1,3\n")
    expect run_command("group --tally tally") == CommandResult { stdout: expected }
  })
}

test "a second `sell` line is refused" with scenarios {
  with_group("fare 2\ntravel Elm work 20\nperson Ann\n  home Elm\n  sell no\n  sell no\n", () => {
    expect run_command("group") == refusal("group:6: Ann has already given their sell")
  })
}

test "nobody pays if the only one who's ahead declines to sell" with scenarios {
  totals = """
    Running tally of rides, as given/taken
             Before  Mon  Tue  Wed  Thu    Fri  Balance
      Ann       0/0  2/0  4/0  6/0  8/0   10/0      +10
      Bob       0/0  0/2  0/4  0/6  0/8   0/10      -10
      Total     0/0  2/2  4/4  6/6  8/8  10/10        0

    Payments, at 2.50 a ride
      nobody pays

    """
  with_group(one_way_pair("sell no"), () => {
    expect run_command("group") == printed([ann_drives_all_week], totals)
  })
}

// Ann and Bob are alike, and pass Cy's home. `terms` are theirs, and `cy_terms` are his.
fn like_pair(days: Str, terms: Str = "", cy_terms: Str = "") -> Text {
  lines = "home Elm\nhours {days} 9:00-17:00\ncar {days} 4\n{terms}"
  """
    travel Elm Oak 5
    travel Oak work 15
    person Ann
    {lines}
    person Bob
    {lines}
    person Cy
    home Oak
    {cy_terms}
    """
}

test "someone who has taken four fewer rides than a like neighbor doesn't drive him"
    with scenarios {
  expected = """
    This week
      Mon  3 people in 1 car
      Tue  2 people in 1 car
      Wed  3 people in 1 car
      Thu  2 people in 1 car
      Fri  2 people in 1 car

    Ann
      Mon  to work  08:40 - 09:00  Bob picks you up at 08:40
           home     17:00 - 17:20  Bob takes you home
      Tue  to work  08:40 - 09:00  drive, and pick up Bob at 08:40
           home     17:00 - 17:20  drive, and drop off Bob at 17:20
      Wed  to work  08:40 - 09:00  Bob picks you up at 08:40
           home     17:00 - 17:20  Bob takes you home
      Thu  to work  08:40 - 09:00  drive, and pick up Bob at 08:40
           home     17:00 - 17:20  drive, and drop off Bob at 17:20
      Fri  to work  08:40 - 09:00  Bob picks you up at 08:40
           home     17:00 - 17:20  Bob takes you home

    Bob
      Mon  to work  08:40 - 09:00  drive, and pick up Ann at 08:40, Cy at 08:45
           home     17:00 - 17:20  drive, and drop off Cy at 17:15, Ann at 17:20
      Tue  to work  08:40 - 09:00  Ann picks you up at 08:40
           home     17:00 - 17:20  Ann takes you home
      Wed  to work  08:40 - 09:00  drive, and pick up Ann at 08:40, Cy at 08:45
           home     17:00 - 17:20  drive, and drop off Cy at 17:15, Ann at 17:20
      Thu  to work  08:40 - 09:00  Ann picks you up at 08:40
           home     17:00 - 17:20  Ann takes you home
      Fri  to work  08:40 - 09:00  drive, and pick up Ann at 08:40
           home     17:00 - 17:20  drive, and drop off Ann at 17:20

    Cy
      Mon  to work  08:45 - 09:00  Bob picks you up at 08:45
           home     17:00 - 17:15  Bob takes you home
      Wed  to work  08:45 - 09:00  Bob picks you up at 08:45
           home     17:00 - 17:15  Bob takes you home

    Running tally of rides, as given/taken
             Before    Mon    Tue    Wed    Thu    Fri  Balance
      Ann      14/8  14/10  16/10  16/12  18/12  18/14       +4
      Bob     20/12  24/12  24/14  28/14  28/16  30/16      +14
      Cy       0/14   0/16   0/16   0/18   0/18   0/18      -18
      Total   34/34  38/38  40/40  44/44  46/46  48/48        0

    """
  with_group(like_pair("mon-fri", cy_terms: "hours mon,wed 9:00-17:00"), () => {
    write_file("tally", "name,given,taken\nAnn,14,8\nBob,20,12\nCy,0,14\n")
    expect run_command("group --tally tally") == CommandResult { stdout: expected }
  })
}

test "a like neighbor who has taken three more rides drives, even right at his `lead`"
    with scenarios {
  expected = """
    This week
      Mon  2 people in 1 car

    Ann
      Mon  to work  08:40 - 09:00  Bob picks you up at 08:40
           home     17:00 - 17:20  Bob takes you home

    Bob
      Mon  to work  08:40 - 09:00  drive, and pick up Ann at 08:40
           home     17:00 - 17:20  drive, and drop off Ann at 17:20

    Cy
      no working hours

    Running tally of rides, as given/taken
             Before    Mon  Balance
      Ann       0/2    0/4       -4
      Bob       8/5   10/5       +5
      Cy        0/1    0/1       -1
      Total     8/8  10/10        0

    """
  with_group(like_pair("mon", "lead 5"), () => {
    write_file("tally", "name,given,taken\nAnn,0,2\nBob,8,5\nCy,0,1\n")
    expect run_command("group --tally tally") == CommandResult { stdout: expected }
  })
}

test "like neighbors don't swap parts if that would break a `lead`" with scenarios {
  expected = """
    This week
      Mon  2 people in 1 car
      Tue  2 people in 1 car

    Ann
      Mon  to work  08:40 - 09:00  drive, and pick up Bob at 08:40
           home     17:00 - 17:20  drive, and drop off Bob at 17:20
      Tue  to work  08:40 - 09:00  drive, and pick up Bob at 08:40
           home     17:00 - 17:20  drive, and drop off Bob at 17:20

    Bob
      Mon  to work  08:40 - 09:00  Ann picks you up at 08:40
           home     17:00 - 17:20  Ann takes you home
      Tue  to work  08:40 - 09:00  Ann picks you up at 08:40
           home     17:00 - 17:20  Ann takes you home

    Cy
      no working hours

    Running tally of rides, as given/taken
             Before    Mon    Tue  Balance
      Ann       0/0    2/0    4/0       +4
      Bob      10/4   10/6   10/8       +2
      Cy        0/6    0/6    0/6       -6
      Total   10/10  12/12  14/14        0

    """
  with_group(like_pair("mon,tue", "lead 5"), () => {
    write_file("tally", "name,given,taken\nAnn,0,0\nBob,10,4\nCy,0,6\n")
    expect run_command("group --tally tally") == CommandResult { stdout: expected }
  })
}

const example_group: Str = embed "../examples/group.txt"
const example_tally: Str = embed "../examples/tally.csv"
const example_plan: Str = embed "../examples/plan.txt"

test "the example in README.md" with scenarios {
  with_group(example_group, () => {
    write_file("tally", example_tally)
    expect run_command("group --tally tally") == CommandResult { stdout: example_plan }
  })
}
