#!/usr/bin/env python3
"""Checks that the built program's time hardly depends on the order of the support departments."""
import json
import random
import resource
from fractions import Fraction

from large import answer_to, make_input, typical_cents, with_a_few_units

# Each has a number of support departments, and whom the one at a position serves, as in large.py.
SHAPES = {
    "the next one": (400, lambda rng, at, support: support[at + 1:][:1]),
    "the next three": (500, lambda rng, at, support: support[at + 1:][:3]),
    "three later ones": (600, lambda rng, at, support: rng.choices(support[at:], k=3)),
    "its team of five, and a later one": (
        300,
        lambda rng, at, support: support[at - at % 5:][:5] + [rng.choice(support[at:])],
    ),
    "the next one in a ring": (300, lambda rng, at, support: [support[(at + 1) % len(support)]]),
    "the first, which serves them all": (
        200,
        lambda rng, at, support: support[:1] if at else support,
    ),
}


def timed_totals(company):
    """Returns the seconds that a comparison takes, and the units' simultaneous totals."""
    before = resource.getrusage(resource.RUSAGE_CHILDREN).ru_utime
    units = answer_to(json.dumps(company))["simultaneous"]["units"]
    seconds = resource.getrusage(resource.RUSAGE_CHILDREN).ru_utime - before
    return seconds, [unit["total"] for unit in units]


def check_orders(text):
    company = json.loads(text)
    support = company["support"]
    orders = [support, support[::-1], random.Random(1).sample(support, len(support))]
    times, totals = zip(*(timed_totals({**company, "support": order}) for order in orders))
    assert all(each == totals[0] for each in totals)

    # Step-down has little to do in one order, and as much as the other method in another.
    assert max(times) < 3 * min(times) + 1, times


def check_backward_chain():
    """Each of 400 departments serves North, South and the one that's listed before it."""
    measures = {f"m{at}": {"North": 100 + at, "South": 201} for at in range(400)}
    for at in range(1, 400):
        measures[f"m{at}"][f"S{at - 1}"] = 50
    company = {
        "support": [
            {"name": f"S{at}", "direct_cost": 1000, "allocate_by": f"m{at}"} for at in range(400)
        ],
        "business_units": [{"name": name, "direct_cost": 0} for name in ["North", "South"]],
        "measures": measures,
    }
    units = answer_to(json.dumps(company), "--method", "simultaneous")["units"]
    assert [unit["total"] for unit in units] == [Fraction("229839.27"), Fraction("170160.73")]


def main():
    for shape, (count, draw_support) in SHAPES.items():
        print(f"each department serves {shape}", flush=True)
        draw_users = with_a_few_units(draw_support)
        check_orders(
            make_input(count, 20, draw_users, typical_cents, lambda rng: rng.randrange(1, 5000))
        )

    check_backward_chain()


main()
