#!/usr/bin/env python3
"""Checks the built program's memory on companies with 600 support departments and 1,000 units."""
import os
import subprocess
import tempfile
from fractions import Fraction

from common.companies import company_of
from common.model import direct_totals
from common.program import CENT, PROGRAM, parse

MOST_BYTES = 10**9
UNITS = [f"U{at}" for at in range(1000)]


def revenues(seed):
    return {name: (10**8 + (seed + at) ** 3 * 7919 % 10**9) / 100 for at, name in enumerate(UNITS)}


def company_with(measures, measure_of):
    support = [(f"S{at}", 1000 + at, measure_of(at)) for at in range(600)]
    return company_of(support, [(name, 0) for name in UNITS], measures)


def check_memory(text, *options):
    with tempfile.NamedTemporaryFile("w") as file:
        file.write(text)
        file.flush()
        command = [PROGRAM, *options, file.name]
        run = subprocess.Popen(command, stdout=subprocess.PIPE, text=True)
        lines = [line for line in run.stdout if line.startswith("  Total")]
        _, status, usage = os.wait4(run.pid, 0)

    peak = usage.ru_maxrss * 1024
    assert status == 0 and peak < MOST_BYTES, (status, f"{peak / 10**9:.1f} GB")
    for line, exact in zip(lines, direct_totals(parse(text)), strict=True):
        assert all(abs(Fraction(x.replace(",", "")) - exact) < CENT for x in line.split()[1:3])


def with_teams(count):
    """The first `count` departments each serve three units, and the rest serve them all."""
    teams = {
        f"team {at}": dict(list(revenues(at).items())[3 * at:][:3]) for at in range(count)
    }
    return company_with(
        {"revenue": revenues(0), **teams}, lambda at: f"team {at}" if at < count else "revenue"
    )


def main():
    by_revenue = with_teams(0)
    check_memory(by_revenue)
    check_memory(by_revenue, "--method", "step-down")

    by_region = company_with(
        {f"revenue {at}": revenues(at) for at in range(10)}, lambda at: f"revenue {at % 10}"
    )

    # Each team's measure lengthens every exact share, so half and half takes the most memory.
    for text in [by_region, with_teams(300)]:
        check_memory(text, "--method", "simultaneous")
        check_memory(text, "--method", "step-down", "--schedule")


main()
