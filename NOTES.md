# Notes

## Rules that must always hold
1. If I'm driven to work, I have a ride home that day.
2. If I drive to work, I drive my own car home, and I only drive on days when I have it.
3. My car never holds more people than it has seats.
4. No trip takes me longer than driving alone plus my detour limit.
5. I'm never late for work or taken home early, and I never wait at work longer than I agreed to.
6. The pickup times can be kept. I'm in one car, and each stop follows the last by the quickest chain
   of the travel times that we gave.
7. I'm never told to set out for work before I'm home from my last shift.
8. If I start the day, after settling, more than my `lead` limit ahead of someone who has a car, I
   don't carry them.
9. Like neighbors who always have their cars and start from an empty tally stay within two driving
   days of each other, whoever else is in the group, unless a `lead` prevents it.
10. Rides given and rides taken add up to the same number, and so do rides bought and sold. Each ride
    is counted once.
11. The rides under my name in an earlier tally, bought and sold ones too, are credited to me, and to
    nobody else.
12. Capitals in a tally's headings, spaces around them, and the invisible characters that README.md
    lists never change my plan, whose rides are whose or what I pay.
13. I never buy more than my `owe` calls for or my budget allows. I only get less than that when the
    rides for sale run out, which can't happen unless someone says `sell no`.
14. Selling never takes my balance below zero. If I say `sell no`, my sold count doesn't rise that
    week, and nobody is told to pay me.
15. What the payments take from me or give to me is exactly the fare times my net for the week.

## Other rules

Planning:
- A car reaches work just as its first rider starts, and leaves just as its last one finishes. A stop
  takes no time, so any margin belongs in the travel times.
- Passengers have no detour limit of their own. Theirs is never longer than their driver's.
- When there are too few seats for those without a car, those with the lowest standings tend to be
  the ones left out.
- Where only one of two car owners can fetch the other, they stop sharing once the driver's `lead` is
  passed, unless the driver raises it or the passenger buys rides.
- Being alike goes by all seven days, including a car on a day off. A `detour`, `wait` or `lead`
  that's left out is the same as its default.
- Only a straight swap counts for taking turns. If that would break a `lead`, she may drive even
  though moving other people too would have let him.
- Each day is planned by itself, so shifts that start on either side of midnight never share a car.
- If half of someone's time at home between two shifts is too little for their wait and the car's
  whole detour, they drive alone or get no ride, even if the other trip leaves its half unused.
- A time that falls on another day is printed with that day, as in "Tue 06:00".

Paying:
- Rides bought and sold count toward a balance even with no `fare`.
- When the rides for sale run out, the plan prints nothing about it.
- People who have left the group sell, whatever they once said.

The group file:
- Names, places and keywords, `yes` and `no` included, match whatever their case. Any run of spaces
  in a name, of any kind, is one space. A range of days may run past Sunday.
- Giving a setting, a day's hours or car, or a pair's travel time twice is a mistake. So is a place
  with no chain of travel times to work, and a length of time over 1,440 minutes.
- `fare`, `owe` and `budget` may come in any order, and a `fare` among a person's lines doesn't end
  them. An `owe` or a `budget` that lacks the line it needs is a mistake on its own line.
- An invisible character is a mistake in a keyword, a number, days or hours.

The tally:
- Old rides never expire, so a group that wants a fresh start leaves the tally file out. Someone
  who's missing from it starts at zero, which favors newcomers until they catch up.
- A name that's only in the tally is kept as it's spelled there, invisible characters included, and
  is marked "(not in the group)".
- A count is at most a billion. One that passes a billion during the week is saved, and refused when
  it's next read.
- A missing `bought` or `sold` column means zeros, but an empty cell is a mistake. So is an invisible
  character in a count, or outside a cell's quotes.
- Other columns are ignored even if their headings are repeated, and aren't saved. If a tally is
  refused for headings that only contain "bought" or "sold", the first of them is named.
- `--save-tally` refuses to replace an input, so planning a week again never counts it twice. It does
  replace any other file, and it saves before the plan is printed.
