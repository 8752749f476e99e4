#!/usr/bin/env python3
"""Checks that neighbors who are alike drive within two days of each other over four weeks.

It tries every group of up to nine, with every size of car that they could fill, and each `owe` up
to 16 or none, and also `owe 0` with `sell no`. That takes a few minutes, so run it by hand:
PROGRAM=out/carpool slow/turns.py
"""
import os
import re
import subprocess
import tempfile
from concurrent.futures import ThreadPoolExecutor

PROGRAM = os.path.abspath(os.environ["PROGRAM"])


def days_driven(size, seats, owe, sell):
    terms = f"home Elm\nhours mon-fri 9:00-17:00\ncar mon-fri {seats}\nsell {sell}\n"
    if owe is not None:
        terms += f"owe {owe}\n"

    driven = [0] * size
    with tempfile.TemporaryDirectory() as folder:
        with open(f"{folder}/group", "w") as out:
            out.write("fare 2.50\ntravel Elm work 20\n")
            out.writelines(f"person P{number}\n{terms}" for number in range(size))
        for week in range(4):
            command = [PROGRAM, "group", "--save-tally", f"week{week + 1}"]
            if week > 0:
                command += ["--tally", f"week{week}"]
            sections = subprocess.check_output(command, cwd=folder, text=True).split("\n\n")
            for number in range(size):
                driven[number] += len(re.findall(r"to work .*  drive", sections[1 + number]))
    return driven


def main():
    groups = [
        (size, seats, owe, sell)
        for size in range(2, 10)
        for seats in range(2, size + 1)
        for owe, sell in [(owe, "yes") for owe in [None, *range(17)]] + [(0, "no")]
    ]
    with ThreadPoolExecutor(os.cpu_count()) as pool:
        for group, driven in zip(groups, pool.map(lambda group: days_driven(*group), groups)):
            assert sum(driven) >= 20, "somebody drives each day"
            assert max(driven) - min(driven) <= 2, f"size, seats, owe and sell {group} drive {driven}"


main()
