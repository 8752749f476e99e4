# Notes

## Open questions
- **Which wins, fewer cars or an even tally?** The spec wants both. Fewer cars win, until a driver is
  more than their `lead` limit (30 rides, unless they say otherwise) ahead of a passenger who has a
  car that day. Without that limit, the owner of the only van would drive every day. With it,
  two people of whom only one can fetch the other share for eight days, and then never again.
- **What if someone without a car can't be fitted in both ways?** They get no ride that day, the plan
  says so at its top, and everyone else's week is still planned.
- **What counts as "driven lately"?** The rides given and taken in a tally file. Old rides never
  expire, so a group that wants a fresh start leaves the file out. That favors newcomers until they
  catch up. Someone with no car who has taken 500 rides loses the last seat to a newcomer every day.
  Of three neighbors with two-seat cars, one with a long history drives alone every day while two
  newcomers share. Old rides could fade instead, or the tally could record days driven.
- **Should shifts that start on either side of midnight share a car?** They don't, since each day is
  planned by itself. Someone who works Tue 0:00-8:00 gets no ride from a neighbor who works
  Mon 23:55-8:00. The day could be split at another hour instead.
- **Should one person's impossible hours refuse everyone's week?** If a break is too short to drive
  home and back, it's taken for a mistake in the file, even for someone with no car. The others'
  week could be planned instead.

## Rules that must always hold
1. If I'm driven to work, I have a ride home that day.
2. If I drive to work, I drive my own car home, and I only drive on days when I have it.
3. My car never holds more people than it has seats.
4. No trip takes me longer than driving alone plus my detour limit.
5. I'm never late for work or taken home early, and I never wait at work longer than I agreed to.
6. The pickup times can be kept: each stop is one travel time after the last, and I'm in one car.
7. Rides given and rides taken add up to the same number, and each ride is counted once.
8. If I start the day more than my `lead` limit ahead of someone who has a car, I don't carry them.
9. The rides under my name in an earlier tally are credited to me, and to nobody else.
10. My trips are timed by the quickest chain of the travel times that we gave.
11. I'm never told to set out for work before I'm home from my last shift.

## Other rules
- A car reaches work just as its first rider starts, and leaves just as its last one finishes. A stop
  takes no time, so any margin belongs in the travel times.
- Passengers have no detour limit of their own. Theirs is never longer than their driver's.
- When there are too few seats for those without a car, the tally decides too, so those who have
  taken the most rides tend to be the ones left out.
- The `lead` limit goes by the balances at the start of the day. So where only one of two car owners
  can fetch the other, they stop sharing once it's reached, unless the driver raises it.
- Names, places and keywords match whatever their case, and any run of spaces in a name, of any kind,
  is one space. A range of days may run past Sunday.
- Giving a setting, a day's hours or car, or a pair's travel time twice is a mistake. So is a place
  with no chain of travel times to work.
- A length of time is at most 1,440 minutes, and a count in a tally file at most a billion.
- A time that falls on another day is printed with that day, as in "Tue 06:00".
- Between two shifts, the trip home and the next trip to work may each use half of the time that
  someone would have at home. Their wait and the car's whole detour count toward that. If it's too
  little, they drive alone or get no ride, even if the other trip leaves its half unused.
- Hours are taken to repeat each week, so Sunday night can clash with Monday.
- Someone who's missing from the tally file starts at zero. A name that's only in the tally is kept,
  so that the totals still match, and is marked "(not in the group)".
- `--save-tally` refuses to replace an input, so planning a week again never counts it twice. It does
  replace any other file, and it saves before the plan is printed.
