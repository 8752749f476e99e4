#!/usr/bin/env python3
"""Plans two weeks for 1,000 people, and audits what's printed and saved against the rules.

The homes are on a street grid, so each time that's given is already the shortest.
"""
import csv
import os
import random
import re
import subprocess
from collections import Counter

DAYS = ["Mon", "Tue", "Wed"]
WORK = (0, 0)
rng = random.Random(1)


def minutes(start, end):
    """Going north is slower than going south, so the two ways differ."""
    east, north = end[0] - start[0], end[1] - start[1]
    return abs(east) + (2 * north if north > 0 else -north)


def clock(time):
    return f"{time // 60}:{time % 60:02}"


def read_clock(text):
    hour, minute = text.split(":")
    return int(hour) * 60 + int(minute)


def random_person(homes):
    return {
        "home": rng.choice(homes),
        "detour": rng.randrange(16),
        "wait": rng.choice([0, 15, 30]),
        "lead": rng.choice([0, 4, 12, 30, 30, 30]),
        "hours": {
            day: (rng.randrange(480, 571, 15), rng.randrange(960, 1081, 15))
            for day in DAYS
            if rng.random() < 0.9
        },
        "seats": {day: rng.choice([2, 4, 5, 7]) for day in DAYS if rng.random() < 0.7},
    }


def write_group(homes, people):
    def name(place):
        return "work" if place == WORK else f"{place[0]}/{place[1]}"

    with open("group", "w") as out:
        for at, a in enumerate(homes):
            for b in homes[:at] + [WORK]:
                print("travel", name(a), name(b), minutes(a, b), minutes(b, a), file=out)
        for who, person in people.items():
            print(f"person {who}\nhome {name(person['home'])}", file=out)
            print(f"detour {person['detour']}\nwait {person['wait']}", file=out)
            print(f"lead {person['lead']}", file=out)
            for day, (start, end) in person["hours"].items():
                print(f"hours {day} {clock(start)}-{clock(end)}", file=out)
            for day, seats in person["seats"].items():
                print(f"car {day} {seats}", file=out)


def read_trips(sections):
    """Returns each (name, day, way) with the time that it starts, the time that it ends and its words."""
    trips = {}
    for section in sections:
        who, *lines = section.splitlines()
        for line in lines:
            if "NO RIDE" in line or "no working hours" in line:
                continue
            day_text, way, start, end, words = re.fullmatch(
                r"  (...)  (to work|home) +(\S+) - (\S+)  (.*)", line
            ).groups()
            if day_text.strip():
                day = day_text
            assert (who, day, way) not in trips
            trips[who, day, way] = (read_clock(start), read_clock(end), words)
    return trips


def audit_people(people, trips):
    for who, person in people.items():
        for day in DAYS:
            there, back = trips.get((who, day, "to work")), trips.get((who, day, "home"))
            assert bool(there) == bool(back), f"{who} only travels one way on {day}"
            if not there:
                assert day not in person["hours"] or day not in person["seats"]
                continue
            start, end = person["hours"][day]
            assert 0 <= start - there[1] <= person["wait"]
            assert 0 <= back[0] - end <= person["wait"]
            assert there[2].startswith("drive") == back[2].startswith("drive")


def audit_cars(people, trips, given, taken):
    """Follows each driver's directions for one day, and adds their rides to the counts."""
    morning = {who: given[who] - taken[who] for who in people}
    rides = rides_at_limit = 0
    for (driver, day, way), (start, end, words) in trips.items():
        if not words.startswith("drive"):
            continue
        owner = people[driver]
        stops = re.findall(r"(P\d+) at (\d+:\d+)", words)
        assert len(stops) + 1 <= owner["seats"][day]

        origin, goal = (owner["home"], WORK) if way == "to work" else (WORK, owner["home"])
        place, now = origin, start
        for who, time in stops:
            now += minutes(place, people[who]["home"])
            place = people[who]["home"]
            assert now == read_clock(time)
            assert trips[who, day, way] == (
                (now, end, f"{driver} picks you up at {time}")
                if way == "to work"
                else (start, now, f"{driver} takes you home")
            )
            ride = end - now if way == "to work" else now - start
            alone = minutes(place, WORK) if way == "to work" else minutes(WORK, place)
            assert ride - alone <= end - start - minutes(origin, goal), "a passenger's detour is too long"
            if day in people[who]["seats"]:
                lead = morning[driver] - morning[who]
                assert lead <= owner["lead"], f"{driver} is too far ahead to carry {who} on {day}"
                rides_at_limit += lead == owner["lead"]
            given[driver] += 1
            taken[who] += 1
            rides += 1
        assert now + minutes(place, goal) == end
        assert end - start <= minutes(origin, goal) + owner["detour"]

    assert rides == sum(not words.startswith("drive") for _, _, words in trips.values())
    assert rides > len(trips) * 0.6, "too few people share"
    assert rides_at_limit > 0, "nobody is right at their lead limit, so it isn't being tested"


def audit_column(people, printed, title, given, taken):
    """Checks one column of the running tally."""
    _title, header, *lines = printed.splitlines()
    column = header.split().index(title) + 1
    expected = {who: f"{given[who]}/{taken[who]}" for who in people}
    expected["Total"] = f"{sum(given.values())}/{sum(taken.values())}"
    assert expected == {line.split()[0]: line.split()[column] for line in lines}


def audit_balances(people, printed, given, taken):
    expected = {who: given[who] - taken[who] for who in people} | {"Total": 0}
    assert expected == {line.split()[0]: int(line.split()[-1]) for line in printed.splitlines()[2:]}


def audit_summary(people, printed, trips):
    """Checks each day's counts, and that everyone who has no ride is named."""
    expected = ["This week"]
    for day in DAYS:
        arrivals = {who: trip[2] for (who, *key), trip in trips.items() if key == [day, "to work"]}
        cars = sum(words.startswith("drive") for words in arrivals.values())
        left_out = [who for who in people if day in people[who]["hours"] and who not in arrivals]
        expected.append(f"{day} {len(arrivals)} people in {cars} cars NO RIDE for {', '.join(left_out)}")
    assert expected == [" ".join(line.split()) for line in printed.splitlines()]


def audit_saved(people, saved, given, taken):
    assert sum(given.values()) == sum(taken.values())
    expected = {who: f"{given[who]}/{taken[who]}" for who in people}
    with open(saved) as rows:
        assert expected == {row["name"]: f"{row['given']}/{row['taken']}" for row in csv.DictReader(rows)}


def main():
    grid = [(x, y) for x in range(-20, 21) for y in range(-20, 21) if (x, y) != WORK]
    homes = rng.sample(grid, 500)
    people = {f"P{number}": random_person(homes) for number in range(1000)}
    for who in ["P7", "P700"]:  # Nobody drives this early, so every day has people with no ride.
        people[who] |= {"hours": dict.fromkeys(DAYS, (300, 1020)), "seats": {}}
    write_group(homes, people)

    given, taken = Counter(), Counter()
    for options in (["--save-tally", "week1"], ["--tally", "week1", "--save-tally", "week2"]):
        output = subprocess.check_output([os.environ["PROGRAM"], "group", *options], text=True)
        summary, *weeks, tally = output.split("\n\n")
        trips = read_trips(weeks)
        audit_summary(people, summary, trips)
        audit_people(people, trips)
        audit_column(people, tally, "Before", given, taken)
        for day in DAYS:
            audit_cars(people, {key: trip for key, trip in trips.items() if key[1] == day}, given, taken)
            audit_column(people, tally, day, given, taken)
        audit_balances(people, tally, given, taken)
        audit_saved(people, options[-1], given, taken)


main()
