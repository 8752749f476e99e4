#!/usr/bin/env python3
"""Checks that neighbors who are alike drive within two days of each other, after every week.

For four weeks, it tries every group of up to nine, with every size of car that they could fill, and
each `owe` up to 16 or none, and also `owe 0` with `sell no`. For a year, it tries groups whose days
aren't all the same, and checks README.md's example of a `lead` that stops the turns. That takes a
few minutes, so run it by hand:
PROGRAM=out/carpool slow/turns.py
"""
import os
import re
import subprocess
import tempfile
from concurrent.futures import ThreadPoolExecutor

PROGRAM = os.path.abspath(os.environ["PROGRAM"])


def person(terms, home="Elm", days="mon-fri"):
    return f"home {home}\nhours {days} 9:00-17:00\n{terms}\n"


def days_driven(weeks, size, alike, others):
    """After each week, yields the days that each of the like neighbors has driven so far."""
    driven = [0] * size
    with tempfile.TemporaryDirectory() as folder:
        with open(f"{folder}/group", "w") as out:
            out.write("fare 2.50\ntravel Elm work 20\ntravel Oak work 20\ntravel Ash work 20\n")
            for number, lines in enumerate([alike] * size + list(others)):
                out.write(f"person P{number}\n{lines}")
        for week in range(weeks):
            command = [PROGRAM, "group", "--save-tally", f"week{week + 1}"]
            if week > 0:
                command += ["--tally", f"week{week}"]
            sections = subprocess.check_output(command, cwd=folder, text=True).split("\n\n")
            for number in range(size):
                driven[number] += len(re.findall(r"to work .*  drive", sections[1 + number]))
            yield driven.copy()


def check_turns(weeks, size, terms, others=()):
    for driven in days_driven(weeks, size, person(terms), others):
        assert max(driven) - min(driven) <= 2, f"{size} with {terms!r} and {others} drive {driven}"
    assert sum(driven) >= 5 * weeks, "somebody drives each day"


def check_lead_example():
    passengers = [person("", days="mon")] * 3
    for lead, expected in [("", [109, 99]), ("lead 1000", [105, 103])]:
        *_, driven = days_driven(52, 2, person(f"car mon-thu 5\n{lead}", days="mon-thu"), passengers)
        assert driven == expected, f"with {lead!r} they drive {driven}"


def main():
    payments = ["", *(f"owe {owe}" for owe in range(17)), "owe 0\nsell no"]
    groups = [
        (4, size, f"car mon-fri {seats}\n{terms}")
        for size in range(2, 10)
        for seats in range(2, size + 1)
        for terms in payments
    ]

    other_streets = [person("car mon-fri 5\nowe 0", "Oak")] * 5
    other_streets += [person("car mon-fri 5\nowe 5\nsell no", "Ash")] * 4
    groups += [
        (52, 2, "car mon-fri 4", [person("", days="mon,wed")]),
        (52, 2, "car mon-fri 4", [person("", days="mon,wed,fri")] * 3),
        (52, 5, "car mon-thu 4\ncar fri 5"),
        (52, 5, "car mon,wed,fri 2\ncar tue,thu 5"),
        (52, 7, "car mon-fri 5\nowe 0"),
        (52, 7, "car mon-fri 3", other_streets),
    ]
    with ThreadPoolExecutor(os.cpu_count()) as pool:
        list(pool.map(lambda group: check_turns(*group), groups))
    check_lead_example()


main()
