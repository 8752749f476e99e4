# Fair Carpool Planner

`carpool` plans a week of shared rides for coworkers who live near each other but don't always keep
the same hours. For each day it chooses the drivers, groups the passengers and orders the pickups,
with a different ride home where hours differ. It tries to use as few cars as possible, and keeps
a tally of rides given and taken, so that the driving evens out from week to week. People who can't
repay their rides by driving can choose to pay for them.

## Planning a week

Build the command from this folder:

    stet build -o tmp/carpool

Then describe your group in a text file. In examples/neighbors.txt, three people work on Mondays,
and two of them have a car with four seats. Each `travel` line gives a driving time in minutes.

    travel Elm work 20
    travel Oak work 15
    travel Elm Oak 5

    person Ann
      home Elm
      hours mon 9:00-17:00
      car mon 4

    person Bob
      home Elm
      hours mon 9:00-17:00
      car mon 4

    person Cy
      home Oak
      hours mon 9:00-17:00

This command plans their week, and saves the tally in week1.csv:

    tmp/carpool examples/neighbors.txt --save-tally week1.csv

It prints a summary, each person's trips and the tally:

    This week
      Mon  3 people in 1 car

    Ann
      Mon  to work  08:40 - 09:00  Bob picks you up at 08:40
           home     17:00 - 17:20  Bob takes you home

    Bob
      Mon  to work  08:40 - 09:00  drive, and pick up Ann at 08:40, Cy at 08:45
           home     17:00 - 17:20  drive, and drop off Cy at 17:15, Ann at 17:20

    Cy
      Mon  to work  08:45 - 09:00  Bob picks you up at 08:45
           home     17:00 - 17:15  Bob takes you home

    Running tally of rides, as given/taken
             Before  Mon  Balance
      Ann       0/0  0/2       -2
      Bob       0/0  4/0       +4
      Cy        0/0  0/2       -2
      Total     0/0  4/4        0

A *ride* is one passenger carried one way, so Bob has given four. Someone's *balance* is the rides
that they've given less those that they've taken.

If someone without a car can't be fitted in both ways, they get no ride that day. The summary then
says `NO RIDE for` them, and everyone else's week is still planned.

## Carrying the tally into the next week

The saved tally is a CSV file, which a spreadsheet can open:

    name,given,taken
    Ann,0,2
    Bob,4,0
    Cy,0,2

Start the next week from it, and save the new tally under a new name:

    tmp/carpool examples/neighbors.txt --tally week1.csv --save-tally week2.csv

Bob is ahead, so this time Ann drives, and the plan ends like this:

    Running tally of rides, as given/taken
             Before  Mon  Balance
      Ann       0/2  4/2       +2
      Bob       4/0  4/2       +2
      Cy        0/2  0/4       -4
      Total     4/4  8/8        0

If someone's hours change, edit the group file and run the same command again. It still starts from
week1.csv, so the week isn't counted twice.

For a larger example, examples/plan.txt has the plan for examples/group.txt, starting from
examples/tally.csv.

## The group file

Each line is one of those in this table, and `#` starts a comment. Days are written as `mon`,
`mon-thu` or `mon,wed-fri`. Someone whose hours or car differ by day has several `hours` or `car`
lines.

| Line | Meaning |
|-|-|
| `travel PLACE PLACE MINUTES [MINUTES_BACK]` | This gives a driving time, and the time back if that differs. A place is one word, and `work` is the workplace. The quickest chain of these lines is used, so not every pair needs one. |
| `person NAME` | This starts a person, whom the lines below it describe. |
| `home PLACE` | They live here. It's the only line that a person has to have. |
| `hours DAYS START-END` | They work these hours, on the 24-hour clock. `22:00-6:00` ends the next day. |
| `car DAYS SEATS` | They have a car on these days, with this many seats, **counting the driver's**. |
| `detour MINUTES` | Each trip that they drive may take this much longer than driving alone. The default is 10. |
| `wait MINUTES` | They'll arrive this early, and wait this long after work. The default is 20. |
| `lead RIDES` | If their balance is more than this above someone's, they won't carry that person on a day when that person has a car. The default is 30. |
| `fare AMOUNT` | One ride costs this much, from 0.01 to 1000. It's for the whole group, and can go anywhere. |
| `owe RIDES` | They want to owe at most this many rides, 0 or more. They buy the rest, so it needs a `fare`. Without it they never buy. |
| `budget AMOUNT` | They'll spend at most this much on rides in one week's plan, from 0 to 1000000. It needs their `owe`. Without it there's no limit. |
| `sell yes`, `sell no` | This says whether they'll sell rides and be paid for them. The default is `yes`. Without a `fare` it does nothing. |

An amount is digits, optionally with a point and one or two decimals.

## Paying for rides

Paying is optional, and a `fare` by itself changes no trip. Rides that someone buys add to their
balance and rides that they sell come off it, so a balance is given - taken + bought - sold.

The group *settles* before each day is planned, and once more after Sunday, even if nobody works.
Whoever owes more rides than their `owe` buys the rest, as far as their `budget` goes. Each ride is
sold by whoever has the highest balance at that moment, even if they've left the group. That helps
drivers stay within their `lead`, and go on carrying someone who never gets to drive.

Someone with `sell no` sells nothing, keeps their balance and is never paid, and each ride is sold by
the highest balance among the others. So a driver who doesn't sell may reach their `lead` sooner.
They can still have an `owe` and buy, and rides that they sold in earlier weeks stay sold. The
setting isn't printed or saved, so they can change it for any week.

Nobody sells once their balance is down to zero, so with `sell no` the rides can run out. Those who
go short keep owing more than their `owe` until someone who sells is ahead again.

Once anyone has bought a ride, the printed tally gains a `Bought/sold` column, with the counts to
date. With a `fare`, the plan ends with this week's payments, in which nobody both pays and is paid:

    Payments, at 2.50 a ride
      Bob pays Ann 12.50 for 5 rides
      Bob pays Zed (not in the group) 2.50 for 1 ride

## How it chooses

The days are planned in order, each from the tally so far. Someone's *standing* is their balance
after Monday's settling, even if nobody works on Monday, plus the rides that they've given since,
less those that they've taken since. In a group that never pays, that's just their balance. Among
plans that keep the rules, and in which like neighbors take turns as below, each day wants:

1. the fewest people left without a ride,
2. then the fewest cars,
3. then the most even standings, by the sum of their squares,
4. then rides for those who have shared the fewest, given and taken together, so that people take
   turns to be the one who drives alone,
5. then the least sum of the squares of each person's given - taken, to date,
6. then the fewest minutes of driving.

So paying up during the week doesn't excuse anyone from their turn, and rides that were paid for in
earlier weeks only ever break a tie. Standings aren't printed or saved, and `lead` goes by the real
balances after each day's settling.

Two people are *alike*, or *like neighbors*, if they have the same home, hours, cars, `detour`,
`wait` and `lead`, whatever their `owe`, `budget` and `sell`. If one starts a day having taken three
or four fewer rides than the other, to date, she doesn't drive while he rides. This outranks even
standings, and never adds a car or leaves anyone out. So like neighbors who always have their cars,
and start from an empty tally, stay within two driving days of each other. The rule has two limits:

- She may still drive if swapping their parts that day would break anyone's `lead`.
- Other pairs go by standings. Those include people who differ in any of those settings, and like
  neighbors who are five or more rides apart, such as a newcomer and an old hand, or two whom a
  `lead` has kept from swapping.

Even the default `lead` can keep like neighbors from swapping, and they don't catch up afterward. Say
that two of them work Monday to Thursday, with five-seat cars, and three passengers join them on
Mondays. One gets most of the Mondays and reaches his `lead` in the seventh week, and in a year they
drive 109 and 99 days. Raising both neighbors' `lead` beforehand avoids it. With `lead 1000` they
drive 105 and 103.

The search isn't exhaustive, so it can miss the best plan, even for a small group, and it can miss a
ride that was possible. The same files always give the same plan.

## What's proved, checked and tested

A *proved* rule is one that Stet's prover has shown to hold for every input. A *tested* one has only
been tried on examples.

### Proved of the plan

The search always ends with a plan that keeps these rules, which src/rules.stet states. Each day is
still checked against them as the program runs, and it's proved that the check never rejects one.

- Anyone who's driven to work has a ride home, and nobody is in two cars.
- Everyone who works and has a car gets to work.
- Every car returns with its own driver, who has it on the day that their shift starts. A trip for a
  night shift may fall on the day before or after.
- No car exceeds its seats or its driver's detour limit.
- Nobody is late, leaves early or waits longer than they agreed to.
- Each stop is exactly one travel time after the last.
- No driver who starts the day, after settling, more than their `lead` ahead of someone with a car
  carries them.
- Waiting and detours on one trip never take more than half of the time that someone would have had
  at home between two shifts.

### Proved of taking turns

The rule is stated in src/turns.stet.

- Nobody drives while a like neighbor who has taken three or four more rides is a passenger, unless
  swapping their parts would break a `lead`. The swaps that make sure of that add no car and leave
  nobody out. That the search before them gives up no car or ride for a turn is only tested.
- Like neighbors who always have their cars, and start from an empty tally, are within two driving
  days of each other after every day, until a `lead` prevents such a swap between them. This carries
  from week to week, as long as they stay alike and each week starts from the last one's tally.

### Proved of buying and paying

- Rides bought and sold add up to the same number in every tally, and an earlier tally is refused if
  they don't.
- Settling happens before each day and after Sunday, and never changes rides given or taken.
- Only someone in the group with an `owe` buys. They buy just enough to get back to it, unless one
  more ride would pass their budget or the rides run out. All that they buy in a week fits that
  budget, whatever they sell.
- The rides only run out if someone says `sell no`, and nobody who sells is left above zero. Buyers
  are then served in the tally's order, each in full before the next.
- Selling never takes a balance below zero, and cuts the highest balances first among those who sell,
  with ties in the tally's order.
- Someone with `sell no` ends the week with the sold count that they began it with, and no payment
  for that week is to them. That doesn't cover a row under another spelling of their name, which
  counts as someone who has left, and so can sell and be paid.
- All week, the search is given the balances from just after Monday's settling, which standings
  count from. That it evens out the standings is only tested.
- Each person pays exactly the fare times the rides that they bought less those that they sold, or
  is paid that if they sold more. Nobody both pays and is paid, and payers and payees are matched in
  the tally's order.

### Proved of the rest

- Rides given and rides taken add up to the same number in every tally, and an earlier tally is
  refused if they don't. Each day adds just that day's rides to the right people.
- Each person starts with just the rides in the rows that were read under their name, and the rows
  of people who have left are kept as they were.
- Each travel time is that of a real chain of the roads that were read, and no chain is quicker. So
  dropping a stop never makes a trip longer. A group is only refused for a missing road if two
  of its places have no chain between them. That the message names the right place is only tested.
- Nobody sets out before they're home from an earlier shift. Someone with no ride is given the time
  to drive straight there and back. This holds from one week's plan to the next too, as long as the
  group file is the same.
- A week is refused for a clash exactly when someone's hours leave no time to drive straight home
  and back between two shifts. The hours are taken to repeat, so Sunday night can clash with Monday.
  Such a week is never printed, and saves no tally.

### Where the proofs stop

- The search can't crash, unless memory runs out or a running sum in its score overflows 64 bits.
  The rest of the program isn't proved free of crashes. Its indexes and sums are checked as it runs.
- That each quickest path leads back to its start, with no loop, is checked on every run. The proof
  of the travel times rests on that, and on what Stet's graph library claims.
- Which spellings count as one name is only tested.
- The claims and the code share a few short lookups, such as a person's balance, their hours on a
  day, their time at home between two shifts and a trip's driver. Those are only tested.
- That a trip may use as much as half of someone's time at home is only tested.
- It's only tested that the week starts from the tally that was read, that the saved tally is the
  one from the end of the week, and that the printed payments are for just this week, at the group's
  fare.

### Only tested

The quality of the plans is only tested. That includes whether anyone shares a car, and whether
someone without one gets a ride.

- For random groups of up to six, the tests compare each plan with the best that's found by trying
  every plan. They include groups with like neighbors, and each day of a week in which people pay.
  The plans match in those tests, but that isn't a promise. Of about 10,000 days that were drawn with
  like neighbors, one took five minutes more driving than the best.
- For groups of up to 30, the score that guides the search matches a recount.
- Up to fifteen people on three shifts, who just fill three cars, all ride in each order that the
  tests list them in.
- The default `lead` doesn't upset the turns in 684 groups of like neighbors over four weeks, or in
  six more over a year. slow/turns.py, which is run by hand, checks those and the example of 109 and
  99 days.

Reading the files, saving the tally and printing the plan are only tested.

- The tests compare the whole printed plan for small groups, and a script audits it against the rules
  for 1,000 people.
- Tallies are read with their headings in random capitals and spaces, and invisible characters are
  scattered through names, places and headings.

Speed is only tested. Scripts time 500 people in coaches, and 600 like neighbors of whom half owe a
turn.

Besides its proof, settling is compared with buying one ride at a time, with and without people who
decline to sell. It's also run on a debt of a billion rides.

## Fine print

**Exit codes.** The command exits with 0 if it printed a plan, even one with NO RIDE for someone,
with 2 for a mistake in the input, and with 3 if it couldn't write its output. A closed pipe, as
after `| head`, ends it quietly with 141.

**Clashes.** If anyone's hours leave no time to drive home and back between two shifts, the whole
week is refused, even if that person has no car.

**The tally's order** is that of the printed table, whatever the order of the CSV file's rows. The
people come as the group file lists them, and then come those who have left. Buyers are served in
that order, and a tie between sellers goes to the first. The first payer pays the first payee as much
as both have left, and so on down.

**The tally's columns** are `name,given,taken`, and also `bought,sold` once anyone has bought a ride.
Each pair's totals have to match. The five headings match whatever their case, with spaces of any
kind around them, and are saved in lower case. A file that has one of them twice is refused. So is
one with neither `bought` nor `sold`, if another heading contains either word, as `Bought/sold` does.
Other columns are ignored, so if both words are misspelled, those rides are charged again.

**Invisible characters.** U+00AD, U+200B to U+200D, U+2060 and U+FEFF don't count when names, places
or the tally's headings are compared. Repeats that result are refused, even in a tally that was saved
earlier, and a name with nothing else is blank. Members' names are printed and saved as the group
file spells them.

**Time and memory.** A week takes a second or two for 200 people, and up to a minute for 1,000, or
two if they're all alike. For 500 people in ten coaches it takes about 15 seconds. A debt of a
billion rides settles as quickly as a small one. Memory grows with the square of the number of
places, to 700 MB for 10,000.

## Working on it

NOTES.md lists the rules that must always hold, and the smaller ones that this page leaves out. A
change has to pass `stet prove --thorough`, and then `stet test --thorough --scripts`.

A module's tests are beside it in src/. The tests in src/command/ run the whole command, and have a
file for each subject. They write their groups with src/samples.tests, and their expected text with
src/command/printout.tests.
