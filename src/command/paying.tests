// Buying rides, and the payments for them.
import server/scenarios { read_file, run_command, write_file }
import ../main { with_group }
import ../samples { car_owner, elm, fare, farm, like_neighbors, one_way_pair, person, worker }
import ./printout {
  ann_carries_bob, carries, no_ride, on_leave, pool_ends_on_wednesday, printed, refusal, rides_with,
  this_week, week_of,
}

test "a fare alone only adds the payments" with scenarios {
  text = elm + like_neighbors("mon")
  with_group(text, () => {
    write_file("priced", text + fare("1000"))
    expect run_command("priced --save-tally week1").stdout
      == "{run_command("group").stdout}\nPayments, at 1000.00 a ride\n  nobody pays\n"
    expect read_file("week1") == "name,given,taken\nAnn,2,0\nBob,0,2\n"
  })
}

test "a passenger pays off a debt, and the next week's budget runs out" with scenarios {
  first_text = elm
    + farm
    + fare("2.50")
    + car_owner("Ann", "mon,tue", home: "Farm")
    + car_owner("Bob", "mon,tue", "owe 4")
  first_totals = """
    Running tally of rides, as given/taken
             Before    Mon    Tue  Bought/sold  Balance
      Ann      16/0   18/0   20/0         0/16       +4
      Bob      0/16   0/18   0/20         16/0       -4
      Total   16/16  18/18  20/20        16/16        0

    Payments, at 2.50 a ride
      Bob pays Ann 40.00 for 16 rides

    """
  next_text = elm
    + farm
    + fare("2.5")
    + car_owner("Ann", "mon,tue,wed", "lead 8", home: "Farm")
    + car_owner("Bob", "mon,tue,wed", "owe 4\nbudget 7")
  next_totals = """
    Running tally of rides, as given/taken
             Before    Mon    Tue    Wed  Bought/sold  Balance
      Ann      20/0   22/0   24/0   24/0         0/18       +6
      Bob      0/20   0/22   0/24   0/24         18/0       -6
      Total   20/20  22/22  24/24  24/24        18/18        0

    Payments, at 2.50 a ride
      Bob pays Ann 5.00 for 2 rides

    """
  with_group(first_text, () => {
    write_file("tally", "name,given,taken\nAnn,16,0\nBob,0,16\n")
    expect run_command("group --tally tally --save-tally week1")
      == printed(ann_carries_bob("Mon Tue", from: :farm), first_totals)
    expect read_file("week1") == "name,given,taken,bought,sold\nAnn,20,0,0,16\nBob,0,20,16,0\n"
    write_file("next", next_text)
    expect run_command("next --tally week1") == printed(pool_ends_on_wednesday(), next_totals)
  })
}

test "`lead` goes by each day's settled balances, and not by standings" with scenarios {
  totals = """
    Running tally of rides, as given/taken
             Before  Mon  Tue  Wed  Thu    Fri  Bought/sold  Balance
      Ann       0/0  2/0  4/0  6/0  8/0   10/0         0/10        0
      Bob       0/0  0/2  0/4  0/6  0/8   0/10         10/0        0
      Total     0/0  2/2  4/4  6/6  8/8  10/10        10/10        0

    Payments, at 2.50 a ride
      Bob pays Ann 25.00 for 10 rides

    """
  with_group(one_way_pair("mon-fri", ann_terms: "lead 0"), () => {
    expect run_command("group")
      == printed(ann_carries_bob("Mon Tue Wed Thu Fri", from: :farm), totals)
  })
}

test "rides that were bought count toward who gets the last seat, even with no fare"
    with scenarios {
  text = elm + car_owner("Ann", "mon", seats: 2) + worker("Bob", "mon") + worker("Cy", "mon")
  sections = [
    this_week([("Mon", "2 people in 1 car  NO RIDE for Cy")]),
    week_of("Ann", [("Mon", carries("Bob"))]),
    week_of("Bob", [("Mon", rides_with("Ann"))]),
    no_ride("Cy", "Mon"),
  ]
  totals = """
    Running tally of rides, as given/taken
              Before      Mon  Bought/sold  Balance
      Ann      502/0    504/0        0/500       +4
      Bob      0/500    0/502        500/0       -2
      Cy         0/2      0/2          0/0       -2
      Total  502/502  504/504      500/500        0

    """
  with_group(text, () => {
    write_file(
      "tally",
      "name,given,taken,bought,sold\nAnn,502,0,0,500\nBob,0,500,500,0\nCy,0,2,0,0\n",
    )
    expect run_command("group --tally tally") == printed(sections, totals)
  })
}

test "the highest balances sell, even in a week off, and those who have left never buy"
    with scenarios {
  text = elm
    + person("Ann")
    + person("Bob", "owe 0")
    + person("Cy", "owe 1")
    + person("Di")
    + person("Ed")
    + fare("0.1")
  sections = [this_week([])] + ["Ann", "Bob", "Cy", "Di", "Ed"].map(name => on_leave(name))
  totals = """
    Running tally of rides, as given/taken
                              Before  Bought/sold  Balance
      Ann                        9/2          0/5       +2
      Bob                        0/6          6/0        0
      Cy                         0/5          4/0       -1
      Di                         3/0          0/1       +2
      Ed                         0/2          0/0       -2
      Zed (not in the group)     7/0          0/4       +3
      Yan (not in the group)     0/4          0/0       -4
      Total                    19/19        10/10        0

    Payments, at 0.10 a ride
      Bob pays Ann 0.50 for 5 rides
      Bob pays Di 0.10 for 1 ride
      Cy pays Zed (not in the group) 0.40 for 4 rides

    """
  with_group(text, () => {
    write_file(
      "tally",
      "name,given,taken\nZed,7,0\nDi,3,0\nAnn,9,2\nBob,0,6\nCy,0,5\nYan,0,4\nEd,0,2\n",
    )
    expect run_command("group --tally tally") == printed(sections, totals)
  })
}

test "nobody pays if their buying and selling cancel out" with scenarios {
  text = elm
    + fare("3")
    + worker("Ann", "sat,sun", "car sat 4\nowe 0")
    + worker("Bob", "sat,sun", "car sun 4\nowe 0")
  sections = [
    this_week([("Sat Sun", "2 people in 1 car")]),
    week_of("Ann", [("Sat", carries("Bob")), ("Sun", rides_with("Bob"))]),
    week_of("Bob", [("Sat", rides_with("Ann")), ("Sun", carries("Ann"))]),
  ]
  totals = """
    Running tally of rides, as given/taken
             Before  Sat  Sun  Bought/sold  Balance
      Ann       0/0  2/0  2/2          2/2        0
      Bob       0/0  0/2  2/2          2/2        0
      Total     0/0  2/2  4/4          4/4        0

    Payments, at 3.00 a ride
      nobody pays

    """
  with_group(text, () => { expect run_command("group") == printed(sections, totals) })
}

test "a debt of a billion rides is settled to the cent" with scenarios {
  text = elm + fare("999.99") + person("Ann") + person("Bob") + person("Cy", "owe 5")
  sections = [this_week([]), on_leave("Ann"), on_leave("Bob"), on_leave("Cy")]
  totals = """
    Running tally of rides, as given/taken
                            Before          Bought/sold  Balance
      Ann              600000000/0          0/599999998       +2
      Bob              400000000/0          0/399999997       +3
      Cy              0/1000000000          999999995/0       -5
      Total  1000000000/1000000000  999999995/999999995        0

    Payments, at 999.99 a ride
      Cy pays Ann 599993998000.02 for 599999998 rides
      Cy pays Bob 399995997000.03 for 399999997 rides

    """
  with_group(text, () => {
    write_file("tally", "name,given,taken\nAnn,600000000,0\nBob,400000000,0\nCy,0,1000000000\n")
    expect run_command("group --tally tally") == printed(sections, totals)
  })
}

test "a tally whose trades don't match is refused, and so is `owe` with no fare" with scenarios {
  people = "travel Elm work 20\nperson Ann\n  home Elm\nperson Bob\n  home Elm\n  owe 0\n"
  with_group("fare 2\n{people}", () => {
    write_file("tally.csv", "name,given,taken,bought,sold\nAnn,4,0,0,3\nBob,0,4,4,0\n")
    expect run_command("group --tally tally.csv")
      == refusal("tally.csv: rides bought add up to 4, but rides sold to 3")
    write_file("free", people)
    expect run_command("free")
      == refusal("free:6: Bob has an `owe` line, but there's no `fare` line")
  })
}
