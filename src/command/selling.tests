// Declining to sell rides, with `sell no`.
import server/scenarios { read_file, run_command, write_file }
import ../main { with_group }
import ../samples { car_owner, elm, fare, one_way_pair, person, worker }
import ./printout {
  ann_carries_bob, carries, drives_alone, on_leave, pool_ends_on_wednesday, printed, refusal,
  rides_with, this_week, week_of,
}

test "a driver declines to sell one week, and sells the next" with scenarios {
  text = elm
    + fare("2.50")
    + car_owner("Ann", "mon,tue", "sell no")
    + worker("Bob", "mon,tue", "owe 0")
    + person("Cy")
    + person("Di")
  sections = ann_carries_bob("Mon Tue") + [on_leave("Cy"), on_leave("Di")]
  first = """
    Running tally of rides, as given/taken
             Before    Mon    Tue  Bought/sold  Balance
      Ann      10/0   12/0   14/0          0/0      +14
      Bob       0/0    0/2    0/4          4/0        0
      Cy       0/16   0/16   0/16          0/0      -16
      Di        6/0    6/0    6/0          0/4       +2
      Total   16/16  18/18  20/20          4/4        0

    Payments, at 2.50 a ride
      Bob pays Di 10.00 for 4 rides

    """
  second = """
    Running tally of rides, as given/taken
             Before    Mon    Tue  Bought/sold  Balance
      Ann      14/0   16/0   18/0          0/4      +14
      Bob       0/4    0/6    0/8          8/0        0
      Cy       0/16   0/16   0/16          0/0      -16
      Di        6/0    6/0    6/0          0/4       +2
      Total   20/20  22/22  24/24          8/8        0

    Payments, at 2.50 a ride
      Bob pays Ann 10.00 for 4 rides

    """
  with_group(text, () => {
    write_file("tally", "name,given,taken\nAnn,10,0\nCy,0,16\nDi,6,0\n")
    expect run_command("group --tally tally --save-tally week1") == printed(sections, first)
    expect read_file("week1")
      == "name,given,taken,bought,sold\nAnn,14,0,0,0\nBob,0,4,4,0\nCy,0,16,0,0\nDi,6,0,0,4\n"
    write_file("next", text.replace("sell no", "sell yes"))
    expect run_command("next --tally week1") == printed(sections, second)
  })
}

test "earlier sales stay sold, and those who have left sell in a driver's place" with scenarios {
  text = elm
    + fare("1.00")
    + car_owner("Ann", "mon", "SELL No")
    + person("Bob", "owe 1\nbudget 5.00")
    + person("Cy")
    + person("Di")
  sections = [
    this_week([("Mon", "1 person in 1 car")]),
    week_of("Ann", [("Mon", drives_alone())]),
    on_leave("Bob"),
    on_leave("Cy"),
    on_leave("Di"),
  ]
  totals = """
    Running tally of rides, as given/taken
                              Before    Mon  Bought/sold  Balance
      Ann                       23/0   23/0          0/3      +20
      Bob                       0/12   0/12          8/0       -4
      Cy                        0/25   0/25          0/0      -25
      Di                         7/0    7/0          0/3       +4
      Zed (not in the group)     7/0    7/0          0/2       +5
      Total                    37/37  37/37          8/8        0

    Payments, at 1.00 a ride
      Bob pays Di 3.00 for 3 rides
      Bob pays Zed (not in the group) 2.00 for 2 rides

    """
  with_group(text, () => {
    write_file(
      "tally",
      "name,given,taken,bought,sold\nZed,7,0,0,0\nAnn,23,0,0,3\nDi,7,0,0,0\nBob,0,12,3,0\nCy,0,25,0,0\n",
    )
    expect run_command("group --tally tally") == printed(sections, totals)
  })
}

test "nobody pays if the only one who's ahead declines to sell" with scenarios {
  totals = """
    Running tally of rides, as given/taken
             Before  Mon  Tue  Wed  Thu    Fri  Balance
      Ann       0/0  2/0  4/0  6/0  8/0   10/0      +10
      Bob       0/0  0/2  0/4  0/6  0/8   0/10      -10
      Total     0/0  2/2  4/4  6/6  8/8  10/10        0

    Payments, at 2.50 a ride
      nobody pays

    """
  with_group(one_way_pair("mon-fri", ann_terms: "sell no"), () => {
    expect run_command("group")
      == printed(ann_carries_bob("Mon Tue Wed Thu Fri", from: :farm), totals)
  })
}

test "someone who declines to sell can still buy" with scenarios {
  text =
    elm + fare("3.00") + car_owner("Ann", "mon,tue") + worker("Bob", "mon,tue", "owe 1\nsell no")
  totals = """
    Running tally of rides, as given/taken
             Before  Mon  Tue  Bought/sold  Balance
      Ann       2/0  4/0  6/0          0/5       +1
      Bob       0/2  0/4  0/6          5/0       -1
      Total     2/2  4/4  6/6          5/5        0

    Payments, at 3.00 a ride
      Bob pays Ann 15.00 for 5 rides

    """
  with_group(text, () => {
    write_file("tally", "name,given,taken\nAnn,2,0\nBob,0,2\n")
    expect run_command("group --tally tally") == printed(ann_carries_bob("Mon Tue"), totals)
  })
}

test "standings go by the balances that `sell no` leaves" with scenarios {
  text = elm
    + fare("2.00")
    + car_owner("Ann", "mon", "sell no")
    + car_owner("Di", "mon")
    + person("Bob", "owe 0")
    + person("Cy")
  sections = [
    this_week([("Mon", "2 people in 1 car")]),
    week_of("Ann", [("Mon", rides_with("Di"))]),
    week_of("Di", [("Mon", carries("Ann"))]),
    on_leave("Bob"),
    on_leave("Cy"),
  ]
  totals = """
    Running tally of rides, as given/taken
             Before    Mon  Bought/sold  Balance
      Ann       4/0    4/2          0/0       +2
      Di        7/0    9/0          0/4       +5
      Bob       0/4    0/4          4/0        0
      Cy        0/7    0/7          0/0       -7
      Total   11/11  13/13          4/4        0

    Payments, at 2.00 a ride
      Bob pays Di 8.00 for 4 rides

    """
  with_group(text, () => {
    write_file("tally", "name,given,taken\nAnn,4,0\nDi,7,0\nBob,0,4\nCy,0,7\n")
    expect run_command("group --tally tally") == printed(sections, totals)
  })
}

test "a driver who doesn't sell reaches their `lead` sooner" with scenarios {
  text = one_way_pair("mon,tue,wed", ann_terms: "lead 11\nsell no") + person("Cy") + person("Di")
  sections = pool_ends_on_wednesday() + [on_leave("Cy"), on_leave("Di")]
  totals = """
    Running tally of rides, as given/taken
             Before    Mon    Tue    Wed  Bought/sold  Balance
      Ann       8/0   10/0   12/0   12/0          0/0      +12
      Bob       0/0    0/2    0/4    0/4          4/0        0
      Cy       0/14   0/14   0/14   0/14          0/0      -14
      Di        6/0    6/0    6/0    6/0          0/4       +2
      Total   14/14  16/16  18/18  18/18          4/4        0

    Payments, at 2.50 a ride
      Bob pays Di 10.00 for 4 rides

    """
  with_group(text, () => {
    write_file("tally", "name,given,taken\nAnn,8,0\nDi,6,0\nCy,0,14\n")
    expect run_command("group --tally tally") == printed(sections, totals)
  })
}

test "`sell no` does nothing without a fare" with scenarios {
  totals = """
    Running tally of rides, as given/taken
             Before  Mon  Balance
      Ann       3/1  5/1       +4
      Bob       1/3  1/5       -4
      Total     4/4  6/6        0

    """
  with_group(elm + car_owner("Ann", "mon", "sell no") + worker("Bob", "mon"), () => {
    write_file("tally", "name,given,taken\nAnn,3,1\nBob,1,3\n")
    expect run_command("group --tally tally") == printed(ann_carries_bob("Mon"), totals)
  })
}

test "a second `sell` line is refused" with scenarios {
  with_group("fare 2\ntravel Elm work 20\nperson Ann\n  home Elm\n  sell no\n  sell no\n", () => {
    expect run_command("group") == refusal("group:6: Ann has already given their sell")
  })
}
