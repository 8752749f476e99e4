#!/usr/bin/env python3
"""Times weeks in which a crowd from one town rides to work in a few large vehicles.

Its limit of a minute is for the build that `stet test --thorough --scripts` makes.
"""
from crowd import plan

DAYS = ["Mon", "Tue", "Wed", "Thu", "Fri"]


def check_every_size(people):
    """Vans and coaches mustn't take much longer than the same crowd does in nine-seat cars."""
    in_cars = plan(people, -(-people // 9), 9, DAYS[:1])
    for seats in [15, 30, 55, 80, 150]:
        for spare in [0, 3]:
            seconds = plan(people, -(-people // seats) + spare, seats, DAYS[:1])
            assert seconds < 3 * in_cars, f"{seats} seats took {seconds:.1f} s, and cars {in_cars:.1f} s"


check_every_size(people=300)
plan(people=500, owners=10, seats=55, days=DAYS)
