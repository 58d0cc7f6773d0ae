#!/usr/bin/env python3
"""Runs the built program on large companies, and checks each amount against Python's fractions."""
import json
import os
import random
import resource
import subprocess
from fractions import Fraction

CENT = Fraction(1, 100)

# No company here needs more than about two seconds, so this leaves room for a slow machine.
CPU_SECONDS = 15


def most_departments(rng, at, support, units):
    return [name for name in support + units if rng.random() < 0.7]


# Companies with few services between departments. Each has a number of support departments, and
# whom the one at a position serves, apart from a few units. A single chain is shorter, since there
# each cost passes through all the later departments, and the exact answer is far larger.
SPARSE_SHAPES = {
    "nobody": (600, lambda rng, at, support: []),
    "its team of five": (600, lambda rng, at, support: support[at - at % 5:][:5]),
    "the one above it in a tree": (600, lambda rng, at, support: support[at // 3:][:1]),
    "the three below it in a tree": (600, lambda rng, at, support: support[3 * at + 1:][:3]),
    "any later one": (600, lambda rng, at, support: [rng.choice(support[at:])]),
    "the next one": (300, lambda rng, at, support: support[at + 1:][:1]),
}


def with_a_few_units(draw_support):
    return lambda rng, at, support, units: draw_support(rng, at, support) + rng.sample(units, 3)


def make_input(support_count, unit_count, draw_users, draw_cents, draw_quantity):
    rng = random.Random(1)
    support = [f"S{at}" for at in range(support_count)]
    units = [f"U{at}" for at in range(unit_count)]

    def department(name):
        return {"name": name, "direct_cost": draw_cents(rng) / 100}

    def measure(at):
        return {name: draw_quantity(rng) for name in draw_users(rng, at, support, units)}

    return json.dumps({
        "support": [{**department(name), "allocate_by": name} for name in support],
        "business_units": [department(name) for name in units],
        "measures": {name: measure(at) for at, name in enumerate(support)},
    })


def parse(text):
    return json.loads(text, parse_float=Fraction, parse_int=Fraction)


def exact_shares(company, method):
    """Maps each origin to the amounts of its cost that end up in each unit."""
    usage = {name: dict(quantities) for name, quantities in company["measures"].items()}
    held = {each["name"]: {each["name"]: each["direct_cost"]} for each in company["support"]}
    for provider in held:
        users = usage.pop(provider)
        users.pop(provider, None)
        for amounts in held.values():
            pass_on(amounts, provider, users)

        # Use by a cleared department is either ignored, or counted as use by those that it serves.
        for quantities in usage.values():
            if method == "step_down":
                quantities.pop(provider, None)
            else:
                pass_on(quantities, provider, users)
    return held


def pass_on(amounts, provider, users):
    if provider in amounts:
        rate = amounts.pop(provider) / sum(users.values())
        for user, quantity in users.items():
            amounts[user] = amounts.get(user, 0) + rate * quantity


def check(company, units, exact):
    assert [unit["name"] for unit in units] == [unit["name"] for unit in company["business_units"]]
    departments = company["support"] + company["business_units"]
    assert sum(unit["total"] for unit in units) == sum(each["direct_cost"] for each in departments)
    for at, origin in enumerate(company["support"]):
        assert sum(unit["shares"][at]["amount"] for unit in units) == origin["direct_cost"]
    for unit in units:
        due = {origin: exact[origin].get(unit["name"], 0) for origin in exact}
        assert all(abs(share["amount"] - due[share["origin"]]) < CENT for share in unit["shares"])
        assert abs(unit["total"] - unit["direct_cost"] - sum(due.values())) < CENT


def amounts_of(allocation):
    return [
        amount
        for unit in allocation["units"]
        for amount in [unit["direct_cost"], unit["total"], *(s["amount"] for s in unit["shares"])]
    ]


def limit_time():
    resource.setrlimit(resource.RLIMIT_CPU, (CPU_SECONDS, CPU_SECONDS))


def check_comparison(text):
    command = [os.environ["PROGRAM"], "--json", "-"]
    output = subprocess.check_output(command, input=text, text=True, preexec_fn=limit_time)
    company, answer = parse(text), parse(output)
    for method in ["step_down", "simultaneous"]:
        check(company, answer[method]["units"], exact_shares(company, method))
    pairs = zip(amounts_of(answer["simultaneous"]), amounts_of(answer["step_down"]))
    assert amounts_of(answer["difference"]) == [after - before for after, before in pairs]


def check_lost_output(text):
    with open("/dev/full", "w") as full:
        run = subprocess.run(
            [os.environ["PROGRAM"], "-"], input=text, text=True, stdout=full, stderr=subprocess.PIPE
        )
    assert run.returncode == 3 and run.stderr.startswith("allocate: output was lost"), run


def typical_cents(rng):
    return rng.randrange(-10**8, 10**10)


def main():
    typical = make_input(
        30, 100, most_departments, typical_cents, lambda rng: rng.randrange(50_000) / 10
    )
    check_comparison(typical)

    # With a few cents each and equal use, nearly every cent is an odd one.
    check_comparison(
        make_input(30, 100, most_departments, lambda rng: rng.randrange(-20, 100), lambda rng: 1)
    )

    # Hundreds of support departments take little time if they have little to do with one another.
    for shape, (count, draw_support) in SPARSE_SHAPES.items():
        print(f"each department serves {shape}", flush=True)
        draw_users = with_a_few_units(draw_support)
        check_comparison(
            make_input(count, 20, draw_users, typical_cents, lambda rng: rng.randrange(1, 5000))
        )

    if os.path.exists("/dev/full"):
        check_lost_output(typical)


main()
