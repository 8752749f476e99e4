// Whose turn it is to drive: first by standings, and then among like neighbors.
import server/scenarios { run_command, write_file }
import ../main { with_group }
import ../samples { car_owner, elm, fare, like_neighbors, person, worker }
import ./printout {
  Directions, ann_carries_bob, bob_carries_ann, carries, is_fetched, on_leave, printed, rides_with,
  this_week, week_of,
}

// Ann and Bob both pay up each day. She lives two minutes further out, so they aren't alike.
fn oak_and_elm() -> Text {
  elm
    + "travel Oak Elm 2\n"
    + fare("2.50")
    + car_owner("Ann", "mon-fri", "owe 0", home: "Oak")
    + car_owner("Bob", "mon-fri", "owe 0")
}

// The sections for a week of theirs, given the days on which each carries the other.
fn alternating(ann_drives: Str, bob_drives: Str) -> List<Text> {
  fetches_ann = Directions {
    to_work: "08:36 - 09:00  drive, and pick up Ann at 08:38",
    home: "17:00 - 17:24  drive, and drop off Ann at 17:22",
  }

  [
    this_week([("Mon Tue Wed Thu Fri", "2 people in 1 car")]),
    week_of("Ann", [
      (ann_drives, carries("Bob", from: :oak)),
      (bob_drives, is_fetched("Bob", "08:38", "17:22")),
    ]),
    week_of("Bob", [(ann_drives, rides_with("Ann")), (bob_drives, fetches_ann)]),
  ]
}

test "two neighbors who pay up each day take turns, and swap the next week" with scenarios {
  first = """
    Running tally of rides, as given/taken
             Before  Mon  Tue  Wed  Thu    Fri  Bought/sold  Balance
      Ann       0/0  2/0  2/2  4/2  4/4    6/4          4/6        0
      Bob       0/0  0/2  2/2  2/4  4/4    4/6          6/4        0
      Total     0/0  2/2  4/4  6/6  8/8  10/10        10/10        0

    Payments, at 2.50 a ride
      Bob pays Ann 5.00 for 2 rides

    """
  second = """
    Running tally of rides, as given/taken
             Before    Mon    Tue    Wed    Thu    Fri  Bought/sold  Balance
      Ann       6/4    6/6    8/6    8/8   10/8  10/10        10/10        0
      Bob       4/6    6/6    6/8    8/8   8/10  10/10        10/10        0
      Total   10/10  12/12  14/14  16/16  18/18  20/20        20/20        0

    Payments, at 2.50 a ride
      Ann pays Bob 5.00 for 2 rides

    """
  with_group(oak_and_elm(), () => {
    expect run_command("group --save-tally week1")
      == printed(alternating(ann_drives: "Mon Wed Fri", bob_drives: "Tue Thu"), first)
    expect run_command("group --tally week1")
      == printed(alternating(ann_drives: "Tue Thu", bob_drives: "Mon Wed Fri"), second)
  })
}

test "rides that were paid for in earlier weeks only break a tie" with scenarios {
  totals = """
    Running tally of rides, as given/taken
              Before      Mon      Tue      Wed      Thu      Fri  Bought/sold  Balance
      Ann      500/0    500/2    502/2    502/4    504/4    504/6        6/504        0
      Bob      0/500    2/500    2/502    4/502    4/504    6/504        504/6        0
      Total  500/500  502/502  504/504  506/506  508/508  510/510      510/510        0

    Payments, at 2.50 a ride
      Ann pays Bob 5.00 for 2 rides

    """
  with_group(oak_and_elm(), () => {
    write_file("tally", "name,given,taken,bought,sold\nAnn,500,0,0,500\nBob,0,500,500,0\n")
    expect run_command("group --tally tally")
      == printed(alternating(ann_drives: "Tue Thu", bob_drives: "Mon Wed Fri"), totals)
  })
}

test "a debt that's paid on Monday isn't repaid by driving too" with scenarios {
  totals = """
    Running tally of rides, as given/taken
             Before    Mon    Tue    Wed    Thu    Fri  Bought/sold  Balance
      Ann      20/0   20/2   22/2   22/4   24/4   24/6         6/24        0
      Bob      0/20   2/20   2/22   4/22   4/24   6/24         24/6        0
      Total   20/20  22/22  24/24  26/26  28/28  30/30        30/30        0

    Payments, at 2.50 a ride
      Bob pays Ann 45.00 for 18 rides

    """
  with_group(oak_and_elm(), () => {
    write_file("tally", "name,given,taken,bought,sold\nAnn,20,0,0,0\nBob,0,20,0,0\n")
    expect run_command("group --tally tally")
      == printed(alternating(ann_drives: "Tue Thu", bob_drives: "Mon Wed Fri"), totals)
  })
}

test "three neighbors with different `owe` limits take turns" with scenarios {
  text = elm
    + "travel Oak Elm 2\ntravel Ash Oak 2\ntravel Ash Elm 3\ntravel Oak work 21\n"
    + fare("2.50")
    + car_owner("Ann", "mon-fri", home: "Ash")
    + car_owner("Bob", "mon-fri", "owe 0")
    + car_owner("Cy", "mon-fri", "owe 2", home: "Oak")
  ann = week_of("Ann", [
    ("Mon Thu", is_fetched("Cy", "08:37", "17:23")),
    ("Tue Fri", is_fetched("Bob", "08:37", "17:23")),
    (
      "Wed",
      Directions {
        to_work: "08:36 - 09:00  drive, and pick up Cy at 08:38, Bob at 08:40",
        home: "17:00 - 17:24  drive, and drop off Bob at 17:20, Cy at 17:22",
      },
    ),
  ])
  bob = week_of("Bob", [
    ("Mon Thu", rides_with("Cy")),
    (
      "Tue Fri",
      Directions {
        to_work: "08:34 - 09:00  drive, and pick up Ann at 08:37, Cy at 08:39",
        home: "17:00 - 17:26  drive, and drop off Cy at 17:21, Ann at 17:23",
      },
    ),
    ("Wed", rides_with("Ann")),
  ])
  cy = week_of("Cy", [
    (
      "Mon Thu",
      Directions {
        to_work: "08:35 - 09:00  drive, and pick up Ann at 08:37, Bob at 08:40",
        home: "17:00 - 17:25  drive, and drop off Bob at 17:20, Ann at 17:23",
      },
    ),
    ("Tue Fri", is_fetched("Bob", "08:39", "17:21")),
    ("Wed", is_fetched("Ann", "08:38", "17:22")),
  ])
  summary = this_week([("Mon Tue Wed Thu Fri", "3 people in 1 car")])
  totals = """
    Running tally of rides, as given/taken
             Before    Mon    Tue    Wed    Thu    Fri  Bought/sold  Balance
      Ann       4/2    4/4    4/6    8/6    8/8   8/10          0/1       -3
      Bob       0/0    0/2    4/2    4/4    4/6    8/6          3/1       +4
      Cy        2/4    6/4    6/6    6/8   10/8  10/10          2/3       -1
      Total     6/6  10/10  14/14  18/18  22/22  26/26          5/5        0

    Payments, at 2.50 a ride
      Bob pays Ann 2.50 for 1 ride
      Bob pays Cy 2.50 for 1 ride

    """
  with_group(text, () => {
    write_file("tally", "name,given,taken,bought,sold\nAnn,4,2,0,0\nBob,0,0,0,0\nCy,2,4,0,0\n")
    expect run_command("group --tally tally") == printed([summary, ann, bob, cy], totals)
  })
}

const past_oak = "travel Elm Oak 5\ntravel Oak work 15\n"

test "someone who has taken four fewer rides than a like neighbor doesn't drive him"
    with scenarios {
  text = past_oak + like_neighbors("mon-fri") + worker("Cy", "mon,wed", home: "Oak")
  carries_both = Directions {
    to_work: "08:40 - 09:00  drive, and pick up Ann at 08:40, Cy at 08:45",
    home: "17:00 - 17:20  drive, and drop off Cy at 17:15, Ann at 17:20",
  }

  sections = [
    this_week([("Mon Wed", "3 people in 1 car"), ("Tue Thu Fri", "2 people in 1 car")]),
    week_of("Ann", [("Mon Wed Fri", rides_with("Bob")), ("Tue Thu", carries("Bob"))]),
    week_of("Bob", [
      ("Mon Wed", carries_both),
      ("Tue Thu", rides_with("Ann")),
      ("Fri", carries("Ann")),
    ]),
    week_of("Cy", [("Mon Wed", is_fetched("Bob", "08:45", "17:15"))]),
  ]
  totals = """
    Running tally of rides, as given/taken
             Before    Mon    Tue    Wed    Thu    Fri  Balance
      Ann      14/8  14/10  16/10  16/12  18/12  18/14       +4
      Bob     20/12  24/12  24/14  28/14  28/16  30/16      +14
      Cy       0/14   0/16   0/16   0/18   0/18   0/18      -18
      Total   34/34  38/38  40/40  44/44  46/46  48/48        0

    """
  with_group(text, () => {
    write_file("tally", "name,given,taken\nAnn,14,8\nBob,20,12\nCy,0,14\n")
    expect run_command("group --tally tally") == printed(sections, totals)
  })
}

test "a like neighbor who has taken three more rides drives, even right at his `lead`"
    with scenarios {
  totals = """
    Running tally of rides, as given/taken
             Before    Mon  Balance
      Ann       0/2    0/4       -4
      Bob       8/5   10/5       +5
      Cy        0/1    0/1       -1
      Total     8/8  10/10        0

    """
  with_group(past_oak + like_neighbors("mon", "lead 5") + person("Cy", home: "Oak"), () => {
    write_file("tally", "name,given,taken\nAnn,0,2\nBob,8,5\nCy,0,1\n")
    expect run_command("group --tally tally")
      == printed(bob_carries_ann("Mon") + [on_leave("Cy")], totals)
  })
}

test "like neighbors who are five rides apart go by standings" with scenarios {
  totals = """
    Running tally of rides, as given/taken
                              Before    Mon  Balance
      Ann                        0/0    2/0       +2
      Bob                       10/5   10/7       +3
      Zed (not in the group)     0/5    0/5       -5
      Total                    10/10  12/12        0

    """
  with_group(elm + like_neighbors("mon"), () => {
    write_file("tally", "name,given,taken\nAnn,0,0\nBob,10,5\nZed,0,5\n")
    expect run_command("group --tally tally") == printed(ann_carries_bob("Mon"), totals)
  })
}

test "like neighbors don't swap parts if that would break a `lead`" with scenarios {
  totals = """
    Running tally of rides, as given/taken
             Before    Mon    Tue  Balance
      Ann       0/0    2/0    4/0       +4
      Bob      10/4   10/6   10/8       +2
      Cy        0/6    0/6    0/6       -6
      Total   10/10  12/12  14/14        0

    """
  with_group(past_oak + like_neighbors("mon,tue", "lead 5") + person("Cy", home: "Oak"), () => {
    write_file("tally", "name,given,taken\nAnn,0,0\nBob,10,4\nCy,0,6\n")
    expect run_command("group --tally tally")
      == printed(ann_carries_bob("Mon Tue") + [on_leave("Cy")], totals)
  })
}
