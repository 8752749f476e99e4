#!/usr/bin/env python3
"""Times weeks in which a crowd from one town rides to work in a few large vehicles."""
import os
import resource
import subprocess

DAYS = ["Mon", "Tue", "Wed", "Thu", "Fri"]


def allow_a_minute():
    """This counts processor time, so that the scripts that run beside this one don't matter."""
    resource.setrlimit(resource.RLIMIT_CPU, (60, 60))


def plan(people, owners, seats, days):
    """Checks that everyone rides, in the fewest vehicles."""
    with open("group", "w") as out:
        print("travel Town work 30", file=out)
        for number in range(people):
            print(f"person P{number}\nhome Town\nhours {','.join(days)} 9:00-17:00", file=out)
            if number < owners:
                print(f"car {','.join(days)} {seats}", file=out)

    output = subprocess.check_output([os.environ["PROGRAM"], "group"], text=True, preexec_fn=allow_a_minute)
    summary = output.split("\n\n")[0].splitlines()[1:]
    assert summary == [f"  {day}  {people} people in {-(-people // seats)} cars" for day in days], summary


plan(people=500, owners=10, seats=55, days=DAYS)
