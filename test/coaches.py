#!/usr/bin/env python3
"""Times weeks in which a crowd from one town rides to work in a few large vehicles."""
import os
import resource
import subprocess

DAYS = ["Mon", "Tue", "Wed", "Thu", "Fri"]


def allow_a_minute():
    """This counts processor time, so that the scripts that run beside this one don't matter."""
    resource.setrlimit(resource.RLIMIT_CPU, (60, 60))


def plan(people, owners, seats, days, options=()):
    """Checks that everyone rides, in the fewest vehicles, and returns the seconds that it took."""
    with open("group", "w") as out:
        print("travel Town work 30", file=out)
        for number in range(people):
            print(f"person P{number}\nhome Town\nhours {','.join(days)} 9:00-17:00", file=out)
            if number < owners:
                print(f"car {','.join(days)} {seats}", file=out)

    start = os.times().children_user
    command = [os.environ["PROGRAM"], "group", *options]
    output = subprocess.check_output(command, text=True, preexec_fn=allow_a_minute)
    summary = output.split("\n\n")[0].splitlines()[1:]
    assert summary == [f"  {day}  {people} people in {-(-people // seats)} cars" for day in days], summary
    return os.times().children_user - start


def check_every_size(people):
    """Vans and coaches mustn't take much longer than the same crowd does in nine-seat cars."""
    in_cars = plan(people, -(-people // 9), 9, DAYS[:1])
    for seats in [15, 30, 55, 80, 150]:
        for spare in [0, 3]:
            seconds = plan(people, -(-people // seats) + spare, seats, DAYS[:1])
            assert seconds < 3 * in_cars, f"{seats} seats took {seconds:.1f} s, and cars {in_cars:.1f} s"


def check_turns_owed(people):
    """Half of the crowd owes the other half a turn, but is too far ahead to carry any of them."""
    with open("tally", "w") as out:
        print(f"name,given,taken\nZed,0,{36 * (people // 2)}", file=out)
        for number in range(people // 2):
            print(f"P{number},40,4", file=out)

    from_zero = plan(people, people, 15, DAYS[:1])
    seconds = plan(people, people, 15, DAYS[:1], ["--tally", "tally"])
    assert seconds < 5 * from_zero, f"it took {seconds:.1f} s, and {from_zero:.1f} s with no tally"


check_every_size(people=300)
check_turns_owed(people=600)
plan(people=500, owners=10, seats=55, days=DAYS)
