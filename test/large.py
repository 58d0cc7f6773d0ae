#!/usr/bin/env python3
"""Runs the built program on large companies, and checks each amount against Python's fractions."""
import json
import math
import random
from fractions import Fraction

from common.companies import (
    most_departments, random_company, sparse_company, typical_cents, typical_company,
    typical_quantity,
)
from common.model import charged_use, exact_rates, exact_shares
from common.program import CENT, answer_to, parse

# How many support departments each shape is tried with. A single chain is shorter, since there each
# cost passes through all the later departments, and the exact answer is far larger.
SIZES = {
    "nobody": 600,
    "its team of five": 600,
    "the one above it in a tree": 600,
    "the three below it in a tree": 600,
    "any later one": 600,
    "the next one": 300,
}


def a_few_cents(rng):
    return rng.randrange(-20, 100)


def check_allocation(company, units, exact):
    assert [unit["name"] for unit in units] == [unit["name"] for unit in company["business_units"]]
    departments = company["support"] + company["business_units"]
    assert sum(unit["total"] for unit in units) == sum(each["direct_cost"] for each in departments)
    for at, origin in enumerate(company["support"]):
        assert sum(unit["shares"][at]["amount"] for unit in units) == origin["direct_cost"]
    for unit in units:
        due = {origin: exact[origin].get(unit["name"], 0) for origin in exact}
        assert all(abs(share["amount"] - due[share["origin"]]) < CENT for share in unit["shares"])
        assert abs(unit["total"] - unit["direct_cost"] - sum(due.values())) < CENT


def amounts_of(allocation):
    return [
        amount
        for unit in allocation["units"]
        for amount in [unit["direct_cost"], unit["total"], *(s["amount"] for s in unit["shares"])]
    ]


def check_comparison(text):
    company, answer = parse(text), answer_to(text)
    for method in ["step_down", "simultaneous"]:
        check_allocation(company, answer[method]["units"], exact_shares(company, method))
    pairs = zip(amounts_of(answer["simultaneous"]), amounts_of(answer["step_down"]))
    assert amounts_of(answer["difference"]) == [after - before for after, before in pairs]


def check_schedule(text, method):
    """Returns how many units have a rounding."""
    company, answer = parse(text), answer_to(text, "--schedule", "--method", method)
    usage = charged_use(company, method)
    rates = exact_rates(company, usage)
    received = {each["name"]: 0 for each in answer["support"] + answer["units"]}
    for account in answer["support"]:
        users, rate, charges = usage[account["name"]], rates[account["name"]], account["charges"]
        assert [(charge["user"], charge["quantity"]) for charge in charges] == list(users.items())
        assert account["quantity"] == sum(users.values())
        scale = 10**12 if abs(rate) < CENT else 10**6
        rounded = math.floor(abs(rate) * scale + Fraction(1, 2))
        assert account["rate"] * scale == (rounded if rate > 0 else -rounded)
        assert abs(account["full_cost"] - rate * account["quantity"]) < CENT
        assert account["full_cost"] == sum(charge["amount"] for charge in charges)
        for charge in charges:
            assert abs(charge["amount"] - rate * charge["quantity"]) < CENT
            received[charge["user"]] += charge["amount"]

    for given, account in zip(company["support"], answer["support"], strict=True):
        assert account["full_cost"] == given["direct_cost"] + received[given["name"]]
    report = answer_to(text, "--method", method)
    for unit, reported in zip(answer["units"], report["units"], strict=True):
        assert unit["charged"] == received[reported["name"]] and abs(unit["rounding"]) <= CENT
        assert unit["direct_cost"] + unit["charged"] + unit["rounding"] == unit["total"]
        assert (unit["direct_cost"], unit["total"]) == (reported["direct_cost"], reported["total"])

    check_nothing_is_better(answer, rates)
    return sum(unit["rounding"] != 0 for unit in answer["units"])


def check_nothing_is_better(answer, rates):
    """Any other sound schedule differs by cents that go round in circles. None may be a gain."""
    # One rounding outweighs any distance. Distances are in millionths of a cent.
    rounding_cost = 10**18
    moves = []

    def add_move(source, target, amount, exact, counts):
        for step, ends in [(CENT, (source, target)), (-CENT, (target, source))]:
            if abs(amount + step - exact) < CENT:
                before, after = (math.floor((x - exact) * 10**8) for x in (amount, amount + step))
                moves.append((*ends, abs(after) - abs(before) if counts else 0))

    for account in answer["support"]:
        name, rate = account["name"], rates[account["name"]]
        add_move(name, (name, "out"), account["full_cost"], rate * account["quantity"], False)
        for charge in account["charges"]:
            exact = rate * charge["quantity"]
            add_move((name, "out"), charge["user"], charge["amount"], exact, True)
    for unit in answer["units"]:
        for step, ends in [(CENT, (None, unit["name"])), (-CENT, (unit["name"], None))]:
            if abs(unit["rounding"] + step) <= CENT:
                moves.append((*ends, -rounding_cost if unit["rounding"] else rounding_cost))

    # Bellman-Ford settles unless there's a circle with a negative cost.
    least = {end: 0 for move in moves for end in move[:2]}
    for _ in range(len(least) + 1):
        before = dict(least)
        for source, target, cost in moves:
            least[target] = min(least[target], least[source] + cost)
        if least == before:
            return
    raise AssertionError("there's a schedule with fewer roundings, or with closer charges")


def check_schedules():
    def check_both(text):
        return sum(check_schedule(text, method) for method in ["step-down", "simultaneous"])

    def everyone(rng, at, support, units):
        return support + units

    print("schedules for 30 departments that all serve one another", flush=True)
    check_both(
        random_company(30, 200, everyone, typical_cents, lambda rng: rng.randrange(1, 50_000) / 10)
    )
    check_both(random_company(30, 200, everyone, a_few_cents, lambda rng: 1))

    print("schedules for departments that each serve a few", flush=True)
    check_both(sparse_company("the three below it in a tree", 600))

    # The first department serves the others equally, and each of those has units of its own. The
    # report's odd cents can then go to any units, and the charges can't follow them all.
    branches = json.loads(
        random_company(
            41,
            200,
            lambda rng, at, support, units: units[5 * at - 5:][:5] if at else [],
            lambda rng: 0,
            typical_quantity,
        )
    )
    branches["support"][0]["direct_cost"] = 4000
    branches["measures"]["S0"] = {f"S{at}": 1 for at in range(1, 41)}
    assert check_both(json.dumps(branches)) > 0


def check_dormant(text, count):
    """Dormant departments add their own lines, and change no other figure."""
    rng, company = random.Random(1), json.loads(text)
    dormant = {f"D{at}" for at in range(count)}
    for name in sorted(dormant):
        department = {"name": name, "direct_cost": 0, "allocate_by": name}
        company["support"].insert(rng.randint(0, len(company["support"])), department)
        company["measures"][name] = rng.choice([{}, {name: 5}, {"S0": 0, "U0": 0}])
    names, padded = [each["name"] for each in company["support"]], json.dumps(company)

    compared = answer_to(padded)
    for allocation in compared.values():
        for unit in allocation["units"]:
            shares = unit["shares"]
            assert [share["origin"] for share in shares] == names
            assert all(share["amount"] == 0 for share in shares if share["origin"] in dormant)
            unit["shares"] = [share for share in shares if share["origin"] not in dormant]
    assert compared == answer_to(text)

    empty = {"direct_cost": 0, "full_cost": 0, "quantity": 0, "rate": 0, "charges": []}
    for method in ["step-down", "simultaneous"]:
        scheduled = answer_to(padded, "--schedule", "--method", method)
        accounts = scheduled["support"]
        assert [account["name"] for account in accounts] == names
        assert all(empty.items() <= each.items() for each in accounts if each["name"] in dormant)
        scheduled["support"] = [each for each in accounts if each["name"] not in dormant]
        assert scheduled == answer_to(text, "--schedule", "--method", method)


def main():
    check_comparison(typical_company())

    # With a few cents each and equal use, nearly every cent is an odd one.
    check_comparison(random_company(30, 100, most_departments, a_few_cents, lambda rng: 1))

    # Hundreds of support departments take little time if they have little to do with one another.
    for shape, count in SIZES.items():
        print(f"each department serves {shape}", flush=True)
        check_comparison(sparse_company(shape, count))

    check_schedules()

    print("300 dormant departments among 30 that serve one another", flush=True)
    check_dormant(typical_company(), 300)


main()
