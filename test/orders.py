#!/usr/bin/env python3
"""Checks that the built program's time hardly depends on the order of the support departments."""
import json
import random
import resource
from fractions import Fraction

from common.companies import company_of, sparse_company
from common.program import answer_to

# How many support departments each shape is tried with.
SIZES = {
    "the next one": 400,
    "the next three": 500,
    "three later ones": 600,
    "its team of five, and a later one": 300,
    "the next one in a ring": 300,
    "the first, which serves them all": 200,
}


def timed_totals(company):
    """Returns the seconds that a comparison takes, and the units' simultaneous totals."""
    before = resource.getrusage(resource.RUSAGE_CHILDREN).ru_utime
    units = answer_to(json.dumps(company))["simultaneous"]["units"]
    seconds = resource.getrusage(resource.RUSAGE_CHILDREN).ru_utime - before
    return seconds, [unit["total"] for unit in units]


def check_orders(text):
    company = json.loads(text)
    support = company["support"]
    orders = [support, support[::-1], random.Random(1).sample(support, len(support))]
    times, totals = zip(*(timed_totals({**company, "support": order}) for order in orders))
    assert all(each == totals[0] for each in totals)

    # Step-down has little to do in one order, and as much as the other method in another.
    assert max(times) < 3 * min(times) + 1, times


def check_backward_chain():
    """Each of 400 departments serves North, South and the one that's listed before it."""
    measures = {f"m{at}": {"North": 100 + at, "South": 201} for at in range(400)}
    for at in range(1, 400):
        measures[f"m{at}"][f"S{at - 1}"] = 50
    support = [(f"S{at}", 1000, f"m{at}") for at in range(400)]
    text = company_of(support, [("North", 0), ("South", 0)], measures)
    units = answer_to(text, "--method", "simultaneous")["units"]
    assert [unit["total"] for unit in units] == [Fraction("229839.27"), Fraction("170160.73")]


def main():
    for shape, count in SIZES.items():
        print(f"each department serves {shape}", flush=True)
        check_orders(sparse_company(shape, count))

    check_backward_chain()


main()
