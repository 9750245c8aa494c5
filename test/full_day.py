#!/usr/bin/env python3
"""Starts the built server with no data, and confirms a day of 1,900 loads in one call."""
import sys
import time

sys.dont_write_bytecode = True
from helpers.server import refusal_of, start_partnership, two_people_on_a_new_server

LOADS, FIRST_LOAD = 1900, 4


def plant_and_weed(ana, bruno, farm):
    planting, weeding, felling = (
        {"id": n, "title": title, "year": 2027, "points": points}
        for n, (title, points) in enumerate([("Planting", 40), ("Weeding", 15), ("Felling", 35)]))
    terms = {"land_points": 20, "minimum_share": 30, "jobs": [planting, weeding, felling]}
    ana.call("agreement/propose", id=farm, change={"was": None, "now": terms})
    bruno.call("answers/confirm", id=farm, number=1)
    for number, job, worker, witness in [(2, planting, bruno, ana), (3, weeding, ana, bruno)]:
        worker.call("jobs/record", id=farm, seen=job, done_on="2020-01-01", note="")
        witness.call("answers/confirm", id=farm, number=number)


def totals(person, farm):
    harvest = person.call("cuttings/harvest", id=farm)
    return harvest["grower_total"], harvest["mill_total"]


def main():
    with two_people_on_a_new_server() as (ana, bruno):
        farm = start_partnership(ana, bruno)
        plant_and_weed(ana, bruno, farm)
        today = ana.call("overview/history", id=farm)["today"]
        numbers = list(range(FIRST_LOAD, FIRST_LOAD + LOADS + 1))
        for number in numbers:
            cutting = {"cut_on": today, "volume": 54, "note": f"Ticket {number}"}
            bruno.call("cuttings/record", id=farm, cutting=cutting)

        def confirm_day():
            ana.call("answers/confirm_day", id=farm, day=today, numbers=numbers)

        # There's one load too many, and it comes last.
        bruno.call("answers/withdraw", id=farm, number=numbers[-1])
        assert "has been withdrawn" in refusal_of(confirm_day)
        assert totals(ana, farm) == (0, 0)

        numbers.pop()
        began = time.monotonic()
        confirm_day()
        print(f"answers/confirm_day took {time.monotonic() - began:.2f} s")
        assert totals(ana, farm) == (47_880, 54_720)


main()
