// Reading the tally, and carrying it from week to week.
import server/scenarios { check_all_or_nothing, read_file, run_command, write_file, CommandResult }
import ../main { with_group }
import ../samples { car_owner, elm, fare, like_neighbors, one_way_pair, worker }
import ./printout { ann_carries_bob, carries, printed, refusal, rides_with, this_week, week_of }

test "the tally decides who drives, and carries over from week to week" with scenarios {
  with_group(elm + like_neighbors("mon"), () => {
    write_file("week0", "name,given,taken\nann,3,0\nZed,0,3\n")
    first = run_command("group --tally week0 --save-tally week1")
    expect first.stdout.contains("Bob picks you up at 08:40")
    expect first.stdout.contains("Zed (not in the group)     0/3  0/3       -3")
    expect read_file("week1") == "name,given,taken\nAnn,3,2\nBob,2,0\nZed,0,3\n"

    second = run_command("group --tally week1 --save-tally week2")
    expect second.stdout.contains("Ann picks you up at 08:40")
    expect read_file("week2") == "name,given,taken\nAnn,5,2\nBob,2,2\nZed,0,3\n"
  })
}

test "a tally isn't saved over an input, and one that can't be saved is reported" with scenarios {
  text = elm + like_neighbors("mon")
  with_group(text, () => {
    write_file("week0", "name,given,taken\n")
    expect run_command("group --tally week0 --save-tally ./week0")
      == refusal("./week0 is an input, so save the tally under a new name")
    expect run_command("group --save-tally group")
      == refusal("group is an input, so save the tally under a new name")
    expect read_file("group") == text and read_file("week0") == "name,given,taken\n"
    expect run_command("group --save-tally nowhere/week1") == CommandResult {
      exit_code: 3,
      stderr: "carpool: the tally wasn't saved: nowhere/week1: no such file or folder\n",
    }
  })
}

test "a tally with rows is left as it was, if it's also named as the output" with scenarios {
  with_group(elm + car_owner("Ann", "mon"), () => {
    write_file("tally.csv", "name,given,taken\nAnn,0,0\n")
    expect run_command("group --tally tally.csv --save-tally ./tally.csv")
      == refusal("./tally.csv is an input, so save the tally under a new name")
    expect read_file("tally.csv") == "name,given,taken\nAnn,0,0\n"
  })
}

test "whatever fails, the saved tally is the old one or the new one" with scenarios {
  with_group(elm + like_neighbors("mon"), () => {
    write_file("week1", "name,given,taken\n")
    check_all_or_nothing("group --save-tally week1")
  })
}

test "a count that passes a billion is saved, and refused when it's next read" with scenarios {
  with_group(elm + like_neighbors("mon"), () => {
    write_file("week0", "name,given,taken\nAnn,1000000000,999999999\nBob,0,1\n")
    expect run_command("group --tally week0 --save-tally week1").exit_code == 0
    expect read_file("week1") == "name,given,taken\nAnn,1000000000,1000000001\nBob,2,1\n"
    expect run_command("group --tally week1")
      == refusal("week1: taken: must be 0 to 1000000000, on line 2")
  })
}

test "rides aren't charged again if the tally's headings have capitals" with scenarios {
  totals = """
    Running tally of rides, as given/taken
             Before    Mon    Tue    Wed    Thu    Fri  Bought/sold  Balance
      Ann      20/0   22/0   24/0   26/0   28/0   30/0         0/30        0
      Bob      0/20   0/22   0/24   0/26   0/28   0/30         30/0        0
      Total   20/20  22/22  24/24  26/26  28/28  30/30        30/30        0

    Payments, at 2.50 a ride
      Bob pays Ann 25.00 for 10 rides

    """
  with_group(one_way_pair("mon-fri"), () => {
    write_file("tally", "name,given,taken,Bought,Sold\nAnn,20,0,0,20\nBob,0,20,20,0\n")
    expect run_command("group --tally tally")
      == printed(ann_carries_bob("Mon Tue Wed Thu Fri", from: :farm), totals)
  })
}

test "rides aren't charged again if the tally's headings end in a no-break space" with scenarios {
  text = elm + fare("2.50") + car_owner("Ann", "mon-fri") + worker("Bob", "mon-fri", "owe 0")
  totals = """
    Running tally of rides, as given/taken
             Before    Mon    Tue    Wed    Thu    Fri  Bought/sold  Balance
      Ann      10/0   12/0   14/0   16/0   18/0   20/0         0/20        0
      Bob      0/10   0/12   0/14   0/16   0/18   0/20         20/0        0
      Total   10/10  12/12  14/14  16/16  18/18  20/20        20/20        0

    Payments, at 2.50 a ride
      Bob pays Ann 25.00 for 10 rides

    """
  with_group(text, () => {
    write_file("tally", "name,given,taken,bought\u{a0},sold\u{a0}\nAnn,10,0,0,10\nBob,0,10,10,0\n")
    expect run_command("group --tally tally")
      == printed(ann_carries_bob("Mon Tue Wed Thu Fri"), totals)
  })
}

test "a tally with two columns for one count is refused" with scenarios {
  with_group(one_way_pair("mon-fri"), () => {
    write_file("tally.csv", "name,given,taken,bought,sold,Sold\nAnn,20,0,0,20,0\nBob,0,20,20,0,0\n")
    expect run_command("group --tally tally.csv")
      == refusal("tally.csv: more than one column is named `sold`")
  })
}

test "a tally with the printed table's `Bought/sold` column is refused" with scenarios {
  with_group(one_way_pair("mon-fri"), () => {
    write_file("tally.csv", "name,given,taken,Bought/sold\nAnn,10,0,0/10\nBob,0,10,10/0\n")
    expect run_command("group --tally tally.csv")
      == refusal("tally.csv: there's a column `Bought/sold`, but none named `bought` or `sold`")
  })
}

test "an invisible character in a tally's name doesn't make another person" with scenarios {
  text = elm + fare("2.50") + car_owner("Ann", "mon", "sell no") + worker("Bob", "mon", "owe 0")
  totals = """
    Running tally of rides, as given/taken
             Before    Mon  Balance
      Ann      10/0   12/0      +12
      Bob      0/10   0/12      -12
      Total   10/10  12/12        0

    Payments, at 2.50 a ride
      nobody pays

    """
  with_group(text, () => {
    write_file("tally", "name,given,taken\nAnn\u{200b},10,0\nBob,0,10\n")
    expect run_command("group --tally tally") == printed(ann_carries_bob("Mon"), totals)
  })
}

test "two rows whose names differ only by an invisible character are refused" with scenarios {
  with_group(one_way_pair("mon", "sell no"), () => {
    write_file("tally.csv", "name,given,taken\nAnn,6,0\nAn\u{ad}n,4,0\nBob,0,10\n")
    expect run_command("group --tally tally.csv")
      == refusal("tally.csv: An\u{ad}n has more than one row")
  })
}

test "names that a spreadsheet has to quote or escape keep their rides" with scenarios {
  sections = [
    this_week([("Mon", "2 people in 1 car")]),
    week_of("True", [("Mon", rides_with("Lee, Ann"))]),
    week_of("Lee, Ann", [("Mon", carries("True"))]),
  ]
  totals = """
    Running tally of rides, as given/taken
                Before  Mon  Balance
      True         2/0  2/2        0
      Lee, Ann     0/2  2/2        0
      Total        2/2  4/4        0

    """
  with_group(elm + car_owner("True", "mon") + car_owner("Lee, Ann", "mon"), () => {
    write_file(
      "tally",
      "name,given,taken,note,note\n\"lee,  ann\",0,2,a,b\n'True\u{200b},2,0,c,d\n",
    )
    expect run_command("group --tally tally") == printed(sections, totals)
  })
}
