#!/usr/bin/env python3
"""Starts the built server with no data, fills one logbook to its limits, and
checks that every screen's query still answers, with the right totals.

No settlement is saved, since that needs a cutting from before today."""
import sys
import time
import uuid

sys.dont_write_bytecode = True
from helpers.server import refusal_of, start_partnership, two_people_on_a_new_server

MAX_ENTRIES, MAX_PROPOSALS, MAX_JOBS = 2000, 100, 200
CUTTINGS = 2 * (MAX_ENTRIES - MAX_PROPOSALS - 1) - MAX_JOBS


def agree_after_most_proposals(ana, bruno, farm):
    jobs = [{"id": n, "title": f"Job {n}", "year": 2027, "points": 1} for n in range(MAX_JOBS)]
    terms = {"land_points": 200, "minimum_share": 30, "jobs": jobs}

    def propose(person, began_from):
        person.call("agreement/propose", id=farm, change={"was": began_from, "now": terms})

    propose(ana, None)
    for person in [ana] * (MAX_PROPOSALS - 1) + [bruno] * MAX_PROPOSALS:
        propose(person, terms)
    assert "any more proposals" in refusal_of(lambda: propose(ana, terms))
    ana.call("answers/confirm", id=farm, number=2 * MAX_PROPOSALS)
    return jobs


def fill_logbook(ana, bruno):
    farm = start_partnership(ana, bruno)
    jobs = agree_after_most_proposals(ana, bruno, farm)
    for index, job in enumerate(jobs):
        worker, witness = (ana, bruno) if index % 2 else (bruno, ana)
        worker.call("jobs/record", id=farm, seen=job, done_on="2020-01-01", note="")
        witness.call("answers/confirm", id=farm, number=2 * MAX_PROPOSALS + index + 1)

    today = ana.call("overview/history", id=farm)["today"]

    def cut(person):
        cutting = {"cut_on": today, "volume": 10_000_000, "note": str(uuid.uuid4())}
        person.call("cuttings/record", id=farm, cutting=cutting)

    def halve(person, number):
        correction = {"cutting": number, "volume": 5_000_000, "reason": "Mistyped"}
        person.call("corrections/record", id=farm, correction=correction)

    # Each side's last entry corrects the one before it.
    number = 2 * MAX_PROPOSALS + MAX_JOBS
    for person, witness in [(ana, bruno), (bruno, ana)]:
        for _ in range(CUTTINGS // 2):
            cut(person)
            number += 1
            witness.call("answers/confirm", id=farm, number=number)
        halve(person, number)
        number += 1
        witness.call("answers/confirm", id=farm, number=number)
        assert "has filled its part" in refusal_of(lambda: cut(person))
        assert "has filled its part" in refusal_of(lambda: halve(person, number - 2))
    return farm


def check_screens(ana, farm):
    for query in ["partnerships/one", "agreement/current", "jobs/list", "overview/history",
                  "cuttings/harvest", "entries/list", "team/list", "team/addresses",
                  "settlements/list"]:
        began = time.monotonic()
        ana.call(query, id=farm)
        print(f"{query} took {time.monotonic() - began:.2f} s")

    # The grower has the land and half of the jobs, which is 300 points of 400.
    harvest = ana.call("cuttings/harvest", id=farm)
    assert (harvest["grower_total"], harvest["mill_total"]) == (
        7_500_000 * (CUTTINGS - 1), 2_500_000 * (CUTTINGS - 1))
    statement = ana.call("cuttings/statement", id=farm, number=2 * MAX_ENTRIES - 1)
    assert (len(statement["counted"]), statement["left_out"]) == (MAX_JOBS, [])


def check_settling(ana, farm):
    outstanding = ana.call("settlements/list", id=farm)["balance"]["outstanding"]
    due = ana.call("settlements/lines_due", id=farm, last_day="9999-12-31")
    assert len(due) == CUTTINGS
    assert sum(line["volume"] for line in due) == outstanding == 7_500_000 * (CUTTINGS - 1)
    seen = [{"cutting": line["cutting"], "volume": line["volume"]} for line in due]

    def settle(price):
        ana.call("settlements/record", id=farm, seen=seen, last_day="9999-12-31", price=price, note="")

    assert "has to be before today" in refusal_of(lambda: settle(10_000))
    for price in [0, 10_000.01]:
        assert "Enter a price from" in refusal_of(lambda: settle(price))


def main():
    with two_people_on_a_new_server() as (ana, bruno):
        farm = fill_logbook(ana, bruno)
        check_screens(ana, farm)
        check_settling(ana, farm)


main()
