# Reviews

## 2027-01-08, of 4e6c7ad

### Bugs, worst first

**1. Neighbors who are alike don't take turns, if their cars' seats differ from day to day.**

The group is `travel Elm work 20` and five people, each with these lines. Plan four weeks from no
tally, giving each week's `--save-tally` to the next week's `--tally`.

    home Elm
    hours mon-fri 9:00-17:00
    car mon-thu 4
    car fri 5

- Right: they drive within two days of each other, as 7, 7, 7, 7 and 8 would with the same number of
  cars. They have the same home, hours and cars, so NOTES.md's rule 14 and README.md promise it.
- Seen: they drive 8, 5, 7, 8 and 8 days. The gap keeps growing, to 104, 53, 103, 104 and 104 after
  52 weeks. With `car mon,wed,fri 2` and `car tue,thu 5` it's 5, 4, 12, 11 and 12 after four weeks,
  and 53, 52, 156, 155 and 156 after 52.

A low `lead` can break the same rule, by less. With `fare 1`, seven neighbors who each have
`car mon-fri 5`, `lead 5` and `owe 3` drive 5, 7, 6, 5, 7, 6 and 4 days in four weeks. That was the
only one to fail of 360 groups with a `lead` of 0, 2 or 5.

**2. Rides are charged twice if `bought` and `sold` have a no-break space after them.**

The group is `fare 2.50`, `travel Elm work 20`, and Ann and Bob, both with `home Elm` and
`hours mon-fri 9:00-17:00`. Ann has `car mon-fri 4`, and Bob has `owe 0`. The tally's last two
headings end in U+00A0, as pasted text may:

    printf 'name,given,taken,bought\302\240,sold\302\240\nAnn,10,0,0,10\nBob,0,10,10,0\n'

- Right: `Bob pays Ann 25.00 for 10 rides`, since he has paid for the first ten. NOTES.md says that
  spaces around a heading don't count, and in a name this kind counts as a space.
- Seen: `Bob pays Ann 50.00 for 20 rides`, with exit 0 and no warning.

### For the owner to decide

Each of these was seen. They follow the notes or the tickets, but could hurt someone.

1. **Someone with `sell no` can be paid after a change of name.** Ann declines, and ends a week 10
   ahead. If she's `person Ann Lee` next week, still with `sell no`, the plan says
   `Bob pays Ann (not in the group) 25.00`. Anyone who declines and then leaves is paid in the same
   way. Should the saved tally remember who declines?
2. **Headings that aren't recognized charge old rides again.** One `bought/sold` column, as the
   printed table has it, turns Bob's 25.00 in bug 2 into 50.00, with no warning. Should the command
   say which columns it ignored?
3. **When the rides run out, nothing says so** (NOTES.md's open question). With ten for sale, and Bob
   and Cy each 10 past `owe 0`, Bob buys all ten because he's first in the group file.
4. **A pool can end for good.** If only Ann can fetch Bob, both have cars and she says `sell no`, they
   share for eight days and then drive apart, though Bob says `owe 0`. The plan gives no reason.
5. **Old debts never fade.** With one spare seat and two people without cars, the one who's 100 rides
   behind has NO RIDE all week. A car owner who's 100 behind drives every day beside two newcomers.
6. **`hours mon-fri 9:00-5:00` is read as a 20-hour shift,** with a ride home at `Tue 05:00`.
7. **A night shift uses the car on a day that isn't listed.** With `car mon-fri 4`, a Friday shift of
   22:00-6:00 drives home on Saturday, and a Monday shift from 0:00 sets out on Sunday.
8. **One person's clash refuses everyone's week, even a clash with a week that isn't being planned.**
   `hours mon 6:00-14:00` with `hours sun 22:00-6:00` is refused, whatever next Monday's hours are.
9. **`--save-tally` replaces any file that isn't an input,** without asking.

### What else was tried, with no bug found

- 1,500 random weeks of up to 12 people, with night shifts, one-way times, fares, budgets, `sell no`
  and people who have left. A separate script checked the printed trips, seats, detours, waits and
  `lead`, and worked out the saved tally and each person's payments one ride at a time.
- 150 groups of 12 to 75, built to have just enough seats for everyone. Nobody was left out.
- 3,000 groups with odd names (quotes, commas, formulas, numbers, odd spaces), saved and read back.
- Tallies that are empty, cut short, or have a second header, a totals row or other separators.
  Windows line endings and byte-order marks, the largest numbers, and a debt of a billion rides.
- Saving over an input through symbolic and hard links, a full disk, and piping the plan back in.
- Large groups at one address. A week took 4 s for 200 people, 64 s for 1,000, 51 s for 200 in four
  buses, and 107 s for 1,000 in vans of 15. That's up to twice README.md's times, on this machine.
