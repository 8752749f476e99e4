# Notes

## Open questions
1. Should like neighbors catch up after a `lead` has stopped a swap? Today they don't, since they're
   then six rides apart and go by standings. The default `lead` can do this. If two work Monday to
   Thursday, with three passengers on Mondays, one gets most of the Mondays and reaches his `lead`
   in the seventh week. They then drive 109 and 99 days in a year.

## Rules that must always hold
1. If I'm driven to work, I have a ride home that day.
2. If I drive to work, I drive my own car home, and I only drive on days when I have it.
3. My car never holds more people than it has seats.
4. No trip takes me longer than driving alone plus my detour limit.
5. I'm never late for work or taken home early, and I never wait at work longer than I agreed to.
6. The pickup times can be kept: each stop is one travel time after the last, and I'm in one car.
7. Rides given and rides taken add up to the same number, and each ride is counted once.
8. If I start the day, after settling, more than my `lead` limit ahead of someone who has a car, I
   don't carry them.
9. The rides under my name in an earlier tally, bought and sold ones too, are credited to me, and to
   nobody else.
10. My trips are timed by the quickest chain of the travel times that we gave.
11. I'm never told to set out for work before I'm home from my last shift.
12. Rides bought and sold always add up to the same number, and what the payments take from or give
    to me is exactly the fare times my net for the week.
13. I never buy more than my `owe` calls for or my budget allows, and selling never takes my balance
    below zero.
14. Like neighbors who always have their cars and start from an empty tally stay within two driving
    days of each other, whoever else is in the group, unless a `lead` prevents it.
15. If nothing is ever bought or sold, my standing is just my balance, and a `fare` changes no trip.
16. Capitals in my tally's headings never change my plan or what I pay.
17. If I say `sell no`, my sold count doesn't rise that week, and nobody is told to pay me.
18. If nobody says `sell no`, there's a seller for every ride that an `owe` and a budget call for.
19. Spaces around a heading, and the invisible characters that README.md lists, never change whose
    rides are whose or what I pay.

## Other rules
- Fewer cars win over even standings, until a driver is more than their `lead` limit ahead of a
  passenger who has a car that day.
- Being alike goes by all seven days, including a car on a day off. A `detour`, `wait` or `lead`
  that's left out is the same as its default.
- Only a straight swap counts for taking turns. If that would break a `lead`, she may drive even
  though moving other people too would have let him.
- Someone without a car who can't be fitted in both ways gets no ride that day. The plan says so at
  its top, everyone else's week is still planned, and the exit code is 0.
- Old rides never expire, so a group that wants a fresh start leaves the tally file out. That favors
  newcomers until they catch up.
- Each day is planned by itself, so shifts that start on either side of midnight never share a car.
- If one person's break is too short to drive home and back, the whole week is refused, even if they
  have no car.
- A car reaches work just as its first rider starts, and leaves just as its last one finishes. A stop
  takes no time, so any margin belongs in the travel times.
- Passengers have no detour limit of their own. Theirs is never longer than their driver's.
- When there are too few seats for those without a car, the tally decides too, so those with the
  lowest standings tend to be the ones left out.
- The `lead` limit goes by the balances at the start of the day. So where only one of two car owners
  can fetch the other, they stop sharing once it's reached, unless the driver raises it or the
  passenger buys rides.
- Names, places and keywords match whatever their case, and any run of spaces in a name, of any kind,
  is one space. A range of days may run past Sunday.
- An invisible character is still a mistake in a keyword, a number, days or hours, or outside a CSV
  cell's quotes. Someone who has left keeps the tally's spelling, invisible characters included.
- Giving a setting, a day's hours or car, or a pair's travel time twice is a mistake. So is a place
  with no chain of travel times to work.
- A length of time is at most 1,440 minutes, and a count in a tally file at most a billion. A count
  that passes a billion during the week is saved, and refused when it's next read.
- A time that falls on another day is printed with that day, as in "Tue 06:00".
- Between two shifts, the trip home and the next trip to work may each use half of the time that
  someone would have at home. Their wait and the car's whole detour count toward that. If it's too
  little, they drive alone or get no ride, even if the other trip leaves its half unused.
- Hours are taken to repeat each week, so Sunday night can clash with Monday.
- Someone who's missing from the tally file starts at zero. A name that's only in the tally is kept,
  so that the totals still match, and is marked "(not in the group)".
- `--save-tally` refuses to replace an input, so planning a week again never counts it twice. It does
  replace any other file, and it saves before the plan is printed.
- A balance is given - taken + bought - sold, even with no `fare`. Money never changes given or
  taken, and the count of rides shared is their sum.
- Rides are settled before each day is planned, and once more after Sunday, even if nobody works.
  In the tally table's order, whoever is below minus their `owe` buys whole rides until they aren't,
  until one more would pass their `budget` for the week, or until nobody who sells is above zero.
  Selling doesn't refill a budget.
- When those who sell have too few rides, selling stops at zero. Buyers are served in the tally
  table's order, each in full before the next, and the rest stay past their `owe` until a later
  settling has rides for sale. The plan prints nothing about that.
- Each ride is sold by whoever has the highest balance at that moment among those who don't say
  `sell no`, the first in the tally table on a tie. People who have left the group sell too, whatever
  they once said, but never buy.
- A `sell` line takes just `yes` or `no`, in any case, once for each person.
- A debt of a billion rides settles as quickly as a small one.
- Payments net each person's buying and selling in this week alone. In the tally table's order, the
  first payer pays the first payee as much as both have left, and so on down.
- The bought and sold counts are only printed and saved once someone has bought or sold. A missing
  column means zeros, but an empty cell is a mistake. So is a difference between the two totals.
- A tally's other columns are ignored even if their headings are repeated, and aren't saved. If it's
  refused for headings that only contain "bought" or "sold", the first of them is named.
- `owe` without a `fare`, or `budget` without that person's `owe`, is a mistake on its own line. The
  three may come in any order, and a `fare` among a person's lines doesn't end them.
