#!/usr/bin/env python3
"""Checks that the built program's time doesn't depend on the order of the support departments."""
import json
from fractions import Fraction

from large import answer_to


def check_backward_chain():
    """Each of 400 departments serves North, South and the one that's listed before it."""
    measures = {f"m{at}": {"North": 100 + at, "South": 201} for at in range(400)}
    for at in range(1, 400):
        measures[f"m{at}"][f"S{at - 1}"] = 50
    company = {
        "support": [
            {"name": f"S{at}", "direct_cost": 1000, "allocate_by": f"m{at}"} for at in range(400)
        ],
        "business_units": [{"name": name, "direct_cost": 0} for name in ["North", "South"]],
        "measures": measures,
    }
    units = answer_to(json.dumps(company), "--method", "simultaneous")["units"]
    assert [unit["total"] for unit in units] == [Fraction("229839.27"), Fraction("170160.73")]


check_backward_chain()
