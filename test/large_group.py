#!/usr/bin/env python3
"""Plans two weeks for 1,000 people, and audits what's printed and saved against the rules.

A third week adds a fare, and is audited against buying one ride at a time. It's then planned again
with so many declining to sell that the rides run out.
The homes are on a street grid, so each time that's given is already the shortest.
"""
import csv
import os
import random
import re
import subprocess
from collections import Counter

DAYS = ["Mon", "Tue", "Wed"]
WORK = (0, 0)
FARE = 235  # in cents
rng = random.Random(1)


def minutes(start, end):
    """Going north is slower than going south, so the two ways differ."""
    east, north = end[0] - start[0], end[1] - start[1]
    return abs(east) + (2 * north if north > 0 else -north)


def clock(time):
    return f"{time // 60}:{time % 60:02}"


def money(cents):
    return f"{cents // 100}.{cents % 100:02}"


def read_clock(text):
    hour, minute = text.split(":")
    return int(hour) * 60 + int(minute)


def random_person(homes):
    return {
        "home": rng.choice(homes),
        "detour": rng.randrange(16),
        "wait": rng.choice([0, 15, 30]),
        "lead": rng.choice([0, 4, 12, 30, 30, 30]),
        "hours": {
            day: (rng.randrange(480, 571, 15), rng.randrange(960, 1081, 15))
            for day in DAYS
            if rng.random() < 0.9
        },
        "seats": {day: rng.choice([2, 4, 5, 7]) for day in DAYS if rng.random() < 0.7},
    }


def write_group(homes, people, has_fare=False):
    def name(place):
        return "work" if place == WORK else f"{place[0]}/{place[1]}"

    with open("group", "w") as out:
        if has_fare:
            print("fare", money(FARE), file=out)
        for at, a in enumerate(homes):
            for b in homes[:at] + [WORK]:
                print("travel", name(a), name(b), minutes(a, b), minutes(b, a), file=out)
        for who, person in people.items():
            print(f"person {who}\nhome {name(person['home'])}", file=out)
            print(f"detour {person['detour']}\nwait {person['wait']}", file=out)
            print(f"lead {person['lead']}", file=out)
            if "owe" in person:
                print(f"owe {person['owe']}", file=out)
            if "budget" in person:
                print(f"budget {money(person['budget'])}", file=out)
            if "sell" in person:
                print(f"sell {person['sell']}", file=out)
            for day, (start, end) in person["hours"].items():
                print(f"hours {day} {clock(start)}-{clock(end)}", file=out)
            for day, seats in person["seats"].items():
                print(f"car {day} {seats}", file=out)


def read_trips(sections):
    """Returns each (name, day, way) with the time that it starts, the time that it ends and its words."""
    trips = {}
    for section in sections:
        who, *lines = section.splitlines()
        for line in lines:
            if "NO RIDE" in line or "no working hours" in line:
                continue
            day_text, way, start, end, words = re.fullmatch(
                r"  (...)  (to work|home) +(\S+) - (\S+)  (.*)", line
            ).groups()
            if day_text.strip():
                day = day_text
            assert (who, day, way) not in trips
            trips[who, day, way] = (read_clock(start), read_clock(end), words)
    return trips


def audit_people(people, trips):
    for who, person in people.items():
        for day in DAYS:
            there, back = trips.get((who, day, "to work")), trips.get((who, day, "home"))
            assert bool(there) == bool(back), f"{who} only travels one way on {day}"
            if not there:
                assert day not in person["hours"] or day not in person["seats"]
                continue
            start, end = person["hours"][day]
            assert 0 <= start - there[1] <= person["wait"]
            assert 0 <= back[0] - end <= person["wait"]
            assert there[2].startswith("drive") == back[2].startswith("drive")


def audit_cars(people, trips, morning, given, taken):
    """Follows each driver's directions for one day, and adds their rides to the counts."""
    rides = rides_at_limit = 0
    for (driver, day, way), (start, end, words) in trips.items():
        if not words.startswith("drive"):
            continue
        owner = people[driver]
        stops = re.findall(r"(P\d+) at (\d+:\d+)", words)
        assert len(stops) + 1 <= owner["seats"][day]

        origin, goal = (owner["home"], WORK) if way == "to work" else (WORK, owner["home"])
        place, now = origin, start
        for who, time in stops:
            now += minutes(place, people[who]["home"])
            place = people[who]["home"]
            assert now == read_clock(time)
            assert trips[who, day, way] == (
                (now, end, f"{driver} picks you up at {time}")
                if way == "to work"
                else (start, now, f"{driver} takes you home")
            )
            ride = end - now if way == "to work" else now - start
            alone = minutes(place, WORK) if way == "to work" else minutes(WORK, place)
            assert ride - alone <= end - start - minutes(origin, goal), "a passenger's detour is too long"
            if day in people[who]["seats"]:
                lead = morning[driver] - morning[who]
                assert lead <= owner["lead"], f"{driver} is too far ahead to carry {who} on {day}"
                rides_at_limit += lead == owner["lead"]
            given[driver] += 1
            taken[who] += 1
            rides += 1
        assert now + minutes(place, goal) == end
        assert end - start <= minutes(origin, goal) + owner["detour"]

    assert rides == sum(not words.startswith("drive") for _, _, words in trips.values())
    assert rides > len(trips) * 0.6, "too few people share"
    assert rides_at_limit > 0, "nobody is right at their lead limit, so it isn't being tested"


def audit_column(people, printed, title, given, taken):
    """Checks one column of the running tally."""
    _title, header, *lines = printed.splitlines()
    column = header.split().index(title) + 1
    expected = {who: f"{given[who]}/{taken[who]}" for who in people}
    expected["Total"] = f"{sum(given.values())}/{sum(taken.values())}"
    assert expected == {line.split()[0]: line.split()[column] for line in lines}


def audit_balances(printed, balances):
    expected = balances | {"Total": 0}
    assert expected == {line.split()[0]: int(line.split()[-1]) for line in printed.splitlines()[2:]}


def audit_summary(people, printed, trips):
    """Checks each day's counts, and that everyone who has no ride is named."""
    expected = ["This week"]
    for day in DAYS:
        arrivals = {who: trip[2] for (who, *key), trip in trips.items() if key == [day, "to work"]}
        cars = sum(words.startswith("drive") for words in arrivals.values())
        left_out = [who for who in people if day in people[who]["hours"] and who not in arrivals]
        expected.append(f"{day} {len(arrivals)} people in {cars} cars NO RIDE for {', '.join(left_out)}")
    assert expected == [" ".join(line.split()) for line in printed.splitlines()]


def audit_saved(people, saved, columns):
    assert sum(columns["given"].values()) == sum(columns["taken"].values())
    expected = [{"name": who} | {title: str(counts[who]) for title, counts in columns.items()} for who in people]
    with open(saved) as rows:
        assert expected == list(csv.DictReader(rows))


def settle(people, given, taken, bought, sold):
    """Buys one ride at a time, and returns the balances. `bought` and `sold` start this week."""
    balances = {who: given[who] - taken[who] + bought[who] - sold[who] for who in people}
    sellers = [who for who in people if people[who].get("sell") != "no"]
    for who, person in people.items():
        while "owe" in person and balances[who] < -person["owe"]:
            if "budget" in person and (bought[who] + 1) * FARE > person["budget"]:
                break
            seller = max(sellers, key=balances.get)
            if balances[seller] <= 0:
                break
            balances[seller] -= 1
            sold[seller] += 1
            balances[who] += 1
            bought[who] += 1
    return balances


def audit_payments(people, printed, bought, sold):
    """Pairs off the rides that each has bought or sold on balance, one at a time."""
    payers = [who for who in people for _ in range(bought[who] - sold[who])]
    payees = [who for who in people for _ in range(sold[who] - bought[who])]
    assert len(payers) == len(payees) > len(people), "too few rides are bought"
    expected = [f"Payments, at {money(FARE)} a ride"]
    for (payer, payee), rides in Counter(zip(payers, payees)).items():
        noun = "ride" if rides == 1 else "rides"
        expected.append(f"  {payer} pays {payee} {money(rides * FARE)} for {rides} {noun}")
    assert expected == printed.splitlines()


def audit_week(people, options, given, taken, has_fare=False):
    output = subprocess.check_output([os.environ["PROGRAM"], "group", *options], text=True)
    sections = output.split("\n\n")
    payments = sections.pop() if has_fare else None
    summary, *weeks, tally = sections
    trips = read_trips(weeks)
    audit_summary(people, summary, trips)
    audit_people(people, trips)
    audit_column(people, tally, "Before", given, taken)

    bought, sold = Counter(), Counter()
    for day in DAYS:
        morning = settle(people, given, taken, bought, sold)
        audit_cars(people, {key: trip for key, trip in trips.items() if key[1] == day}, morning, given, taken)
        audit_column(people, tally, day, given, taken)
    closing = settle(people, given, taken, bought, sold)
    audit_balances(tally, closing)

    columns = {"given": given, "taken": taken}
    if has_fare:
        columns |= {"bought": bought, "sold": sold}
        audit_column(people, tally, "Bought/sold", bought, sold)
        audit_payments(people, payments, bought, sold)
    audit_saved(people, options[-1], columns)
    return closing


def main():
    grid = [(x, y) for x in range(-20, 21) for y in range(-20, 21) if (x, y) != WORK]
    homes = rng.sample(grid, 500)
    people = {f"P{number}": random_person(homes) for number in range(1000)}
    for who in ["P7", "P700"]:  # Nobody drives this early, so every day has people with no ride.
        people[who] |= {"hours": dict.fromkeys(DAYS, (300, 1020)), "seats": {}}
    write_group(homes, people)

    given, taken = Counter(), Counter()
    audit_week(people, ["--save-tally", "week1"], given, taken)
    audit_week(people, ["--tally", "week1", "--save-tally", "week2"], given, taken)

    for person in rng.sample(list(people.values()), 700):
        person["owe"] = rng.choice([0, 2, 10])
        if rng.random() < 0.5:
            person["budget"] = rng.randrange(3000)
    write_group(homes, people, has_fare=True)
    options = ["--tally", "week2", "--save-tally", "week3"]
    audit_week(people, options, given.copy(), taken.copy(), has_fare=True)

    for person in people.values():
        person["sell"] = "no" if rng.random() < 0.75 else "yes"
    write_group(homes, people, has_fare=True)
    closing = audit_week(people, options, given, taken, has_fare=True)
    assert any(
        "owe" in person and "budget" not in person and closing[who] < -person["owe"]
        for who, person in people.items()
    ), "the rides never run out, so that isn't being tested"


main()
