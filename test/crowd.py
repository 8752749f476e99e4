"""Plans and times a crowd from one town, for the scripts beside this one."""
import os
import resource
import subprocess


def allow_a_minute():
    """This counts processor time, so that the scripts that run beside this one don't matter."""
    resource.setrlimit(resource.RLIMIT_CPU, (60, 60))


def plan(people, owners, seats, days, options=()):
    """Checks that everyone rides, in the fewest vehicles, and returns the seconds that it took."""
    with open("group", "w") as out:
        print("travel Town work 30", file=out)
        for number in range(people):
            print(f"person P{number}\nhome Town\nhours {','.join(days)} 9:00-17:00", file=out)
            if number < owners:
                print(f"car {','.join(days)} {seats}", file=out)

    start = os.times().children_user
    command = [os.environ["PROGRAM"], "group", *options]
    output = subprocess.check_output(command, text=True, preexec_fn=allow_a_minute)
    summary = output.split("\n\n")[0].splitlines()[1:]
    assert summary == [f"  {day}  {people} people in {-(-people // seats)} cars" for day in days], summary
    return os.times().children_user - start
