# Reviews

## 2027-01-08, of 4e6c7ad

### Bugs, worst first

**1. Neighbors who are alike don't take turns, if their cars' seats differ from day to day.**

The group is `travel Elm work 20` and five people, each with these lines. Plan four weeks from no
tally, giving each week's `--save-tally` to the next week's `--tally`.

    home Elm
    hours mon-fri 9:00-17:00
    car mon-thu 4
    car fri 5

- Right: they drive within two days of each other, as 7, 7, 7, 7 and 8 would with the same number of
  cars. They have the same home, hours and cars, so NOTES.md's rule 14 and README.md promise it.
- Seen: they drive 8, 5, 7, 8 and 8 days. The gap keeps growing, to 104, 53, 103, 104 and 104 after
  52 weeks. With `car mon,wed,fri 2` and `car tue,thu 5` it's 5, 4, 12, 11 and 12 after four weeks,
  and 53, 52, 156, 155 and 156 after 52.

A low `lead` can break the same rule, by less. With `fare 1`, seven neighbors who each have
`car mon-fri 5`, `lead 5` and `owe 3` drive 5, 7, 6, 5, 7, 6 and 4 days in four weeks. That was the
only one to fail of 360 groups with a `lead` of 0, 2 or 5.

**2. Rides are charged twice if `bought` and `sold` have a no-break space after them.**

The group is `fare 2.50`, `travel Elm work 20`, and Ann and Bob, both with `home Elm` and
`hours mon-fri 9:00-17:00`. Ann has `car mon-fri 4`, and Bob has `owe 0`. The tally's last two
headings end in U+00A0, as pasted text may:

    printf 'name,given,taken,bought\302\240,sold\302\240\nAnn,10,0,0,10\nBob,0,10,10,0\n'

- Right: `Bob pays Ann 25.00 for 10 rides`, since he has paid for the first ten. NOTES.md says that
  spaces around a heading don't count, and in a name this kind counts as a space.
- Seen: `Bob pays Ann 50.00 for 20 rides`, with exit 0 and no warning.

### For the owner to decide

Each of these was seen. They follow the notes or the tickets, but could hurt someone.

1. **Someone with `sell no` can be paid after a change of name.** Ann declines, and ends a week 10
   ahead. If she's `person Ann Lee` next week, still with `sell no`, the plan says
   `Bob pays Ann (not in the group) 25.00`. Anyone who declines and then leaves is paid in the same
   way. Should the saved tally remember who declines?
2. **Headings that aren't recognized charge old rides again.** One `bought/sold` column, as the
   printed table has it, turns Bob's 25.00 in bug 2 into 50.00, with no warning. Should the command
   say which columns it ignored?
3. **When the rides run out, nothing says so** (NOTES.md's open question). With ten for sale, and Bob
   and Cy each 10 past `owe 0`, Bob buys all ten because he's first in the group file.
4. **A pool can end for good.** If only Ann can fetch Bob, both have cars and she says `sell no`, they
   share for eight days and then drive apart, though Bob says `owe 0`. The plan gives no reason.
5. **Old debts never fade.** With one spare seat and two people without cars, the one who's 100 rides
   behind has NO RIDE all week. A car owner who's 100 behind drives every day beside two newcomers.
6. **`hours mon-fri 9:00-5:00` is read as a 20-hour shift,** with a ride home at `Tue 05:00`.
7. **A night shift uses the car on a day that isn't listed.** With `car mon-fri 4`, a Friday shift of
   22:00-6:00 drives home on Saturday, and a Monday shift from 0:00 sets out on Sunday.
8. **One person's clash refuses everyone's week, even a clash with a week that isn't being planned.**
   `hours mon 6:00-14:00` with `hours sun 22:00-6:00` is refused, whatever next Monday's hours are.
9. **`--save-tally` replaces any file that isn't an input,** without asking.

### What else was tried, with no bug found

- 1,500 random weeks of up to 12 people, with night shifts, one-way times, fares, budgets, `sell no`
  and people who have left. A separate script checked the printed trips, seats, detours, waits and
  `lead`, and worked out the saved tally and each person's payments one ride at a time.
- 150 groups of 12 to 75, built to have just enough seats for everyone. Nobody was left out.
- 3,000 groups with odd names (quotes, commas, formulas, numbers, odd spaces), saved and read back.
- Tallies that are empty, cut short, or have a second header, a totals row or other separators.
  Windows line endings and byte-order marks, the largest numbers, and a debt of a billion rides.
- Saving over an input through symbolic and hard links, a full disk, and piping the plan back in.
- Large groups at one address. A week took 4 s for 200 people, 64 s for 1,000, 51 s for 200 in four
  buses, and 107 s for 1,000 in vans of 15. That's up to twice README.md's times, on this machine.

## 2027-01-08, second review, of fa4eade

The code is the same as above, so those two bugs are still open.

### Bugs, worst first

**1. Neighbors who are alike don't take turns, if the group has other people in it.** Unlike bug 1
above, the cars are the same all week and `lead` is the default.

Plan four weeks from no tally, giving each week's `--save-tally` to the next week's `--tally`.

    travel Elm work 20
    person Ann
      home Elm
      hours mon-fri 9:00-17:00
      car mon-fri 4
    person Bob
      home Elm
      hours mon-fri 9:00-17:00
      car mon-fri 4
    person Cy
      home Elm
      hours mon,wed 9:00-17:00

- Right: Ann and Bob drive within two days of each other, by NOTES.md's rule 14, which doesn't ask
  that they be the whole group. Swapping their parts each week gives 10 and 10, with the same cars.
- Seen: Ann drives 12 days and Bob 8, and after 52 weeks it's 156 and 104.
- With Cy, Di and Ed all on `hours mon,wed,fri 9:00-17:00` and without cars, it's 20 and 12 where
  swapping gives 16 and 16. After 52 weeks Ann has driven on all 260 days, and Bob on 156.
- Of 216 such groups, with two to five car owners and one to three part-timers, 15 broke the rule.

It also happens when the others never share a car with them. This group has `fare 2`, and three
streets that each have only a 20-minute road to work. All have `hours mon-fri 9:00-17:00`. In order:

| Street | People | Their other lines |
|-|-|-|
| Elm | 7 | `car mon-fri 3` |
| Oak | 5 | `car mon-fri 5`, `owe 0` |
| Ash | 4 | `car mon-fri 5`, `sell no`, `owe 5` |

Elm's seven drive 9, 7, 10, 7, 9, 10 and 8 days in four weeks, and from 87 to 130 in 52. As a group
by themselves, they drive 8 or 9 days, and 111 or 112.

**2. A few hundred people in coaches take minutes, even when the plan is obvious.**

    python3 -c 'print("travel Town work 30")
    for i in range(500):
        print(f"person P{i}\nhome Town\nhours mon-fri 9:00-17:00")
        if i < 10: print("car mon-fri 55")' > group.txt

- Right: seconds, or at most README.md's minute for 1,000 people. Everyone has the same home and
  hours, so there's no route to choose, and all ten coaches are needed.
- Seen: 289 s, with nothing printed until the end. The plan was ten coaches, as expected. 300 people
  in six took 119 s.
- README.md does say that buses are slower, but its only figure is 30 s for 200 in four. That took
  50 s here, so allow for a slower machine.

### For the owner to decide

Each of these was seen. They follow the notes or README.md, but could hurt someone.

1. **Turns can drift apart after the four weeks that rule 14 covers.** With `fare 2`, seven like
   neighbors with `car mon-fri 5` and `owe 0` drive 5 or 6 days each in four weeks. After 52, one has
   driven 53 days and the rest 77 or 78. With no `owe` it's 74 or 75 each. Should the rule last?
2. **Offering to wait longer can cost someone their ride.** README.md says that the search can miss a
   ride, and here it does so for 15 people. All have `home Town`, with `travel Town work 30`. First
   come three drivers with `hours mon 9:00-16:00`, `wait 120` and `car mon 5`. Then come twelve
   without cars, whose Monday hours are 7-16, 7-17, 7-17, 7-18, 8-16, 8-16, 8-17, 8-18, 9-16, 9-17,
   9-18 and 9-18. Everyone rides. Give `wait 60` to all twelve but the 2nd, 5th and 11th, and the 5th
   has NO RIDE, though the first plan is still allowed. Of 300 groups of up to 60 with staggered
   shifts and just enough seats, 58 left out one to six people who could have ridden.
3. **A slip in a `travel` line can be taken without warning.** `travel Elm Oka 2`, for Oak, makes a
   new place, and Bob of Oak has NO RIDE. `travel Elm Route 66 5`, for a place called Route 66, is
   read as 66 minutes there and 5 back. Should the plan list the places where nobody lives?
4. **The default `lead` parks a bus after one day.** Three 55-seat buses carry 150 car owners on
   Monday, and the rest of the week takes 38 cars a day. The plan doesn't say why.
5. **An invisible character makes another person.** If the tally's `Ann` ends in U+200B, Ann starts at
   zero, and `Ann (not in the group)` is paid for her old rides. A name with a direction mark, as
   pasted Hebrew may have, is refused with only ``expected `person NAME` ``.
6. **Someone with `home work` is given rides of no length,** from 09:00 to 09:00, and with `owe 0`
   pays the full fare for them.
7. **A split shift can't be entered, nor can 24 hours from 7:00.** Both are refused, with exit 2.

### What else was tried, with no bug found

- The ticket's second rule: 300 random weeks gave the same plan, payments and saved tally as the
  program from before the ticket, with `SELL Yes` added and the members' tally rows shuffled.
- 300 groups with one to three vans on a street grid, and detour limits within five minutes of a
  known route. Nobody was left out.
- Turns on night shifts, and in five-day weeks that aren't Monday to Friday.
- 1,000 people at 1,000 homes with all 500,500 travel times (44 s), and a tally of 210,000 rows (1 s).
- Tallies with reordered columns, quoted and two-line cells, short and long rows, CR line endings, a
  `sep=` line, and numbers such as `1.000` or `1,000`. Each was read rightly or refused.
- Inputs from pipes and `/dev/stdin`, and saving to a folder, a device, or an input by another path.
- Shifts that start or end at midnight, a day's wait, and the largest `car` and `lead`.
