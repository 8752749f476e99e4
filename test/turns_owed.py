#!/usr/bin/env python3
"""Times a day on which many like neighbors owe turns that their `lead` rules out."""
from crowd import plan


def check_turns_owed(people):
    """Half of the crowd owes the other half a turn, but is too far ahead to carry any of them."""
    with open("tally", "w") as out:
        print(f"name,given,taken\nZed,0,{36 * (people // 2)}", file=out)
        for number in range(people // 2):
            print(f"P{number},40,4", file=out)

    from_zero = plan(people, people, 15, ["Mon"])
    seconds = plan(people, people, 15, ["Mon"], ["--tally", "tally"])
    assert seconds < 5 * from_zero, f"it took {seconds:.1f} s, and {from_zero:.1f} s with no tally"


check_turns_owed(people=600)
