# Notes

## Open questions
- **Which wins, fewer cars or an even tally?** The spec wants both. Fewer cars win, until a driver is
  more than their `lead` limit (30 rides, unless they say otherwise) ahead of a passenger who has a
  car that day. Without that limit, the owner of the only van would drive every day.
- **What if someone without a car can't be fitted in both ways?** They get no ride that day, the plan
  says so at its top, and everyone else's week is still planned.
- **What counts as "driven lately"?** The rides given and taken in a tally file. Old rides never
  expire, so a group that wants a fresh start leaves the file out.

## Rules that must always hold
1. If I'm driven to work, I have a ride home that day.
2. If I drive to work, I drive my own car home, and I only drive on days when I have it.
3. My car never holds more people than it has seats.
4. No trip takes me longer than driving alone plus my detour limit.
5. I'm never late for work or taken home early, and I never wait at work longer than I agreed to.
6. The pickup times can be kept: each stop is one travel time after the last, and I'm in one car.
7. Rides given and rides taken add up to the same number, and each ride is counted once.
