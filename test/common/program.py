"""Runs the built program, and reads its JSON with every number as an exact fraction."""
import json
import os
import resource
import subprocess
from fractions import Fraction

PROGRAM = os.environ["PROGRAM"]
CENT = Fraction(1, 100)

# The limit on each run by `answer_to`, in both large.py and orders.py. None of their companies
# needs more than about six seconds, so this leaves room for a slow machine.
CPU_SECONDS = 15


def parse(text):
    return json.loads(text, parse_float=Fraction, parse_int=Fraction)


def limit_time():
    resource.setrlimit(resource.RLIMIT_CPU, (CPU_SECONDS, CPU_SECONDS))


def answer_to(text, *options):
    command = [PROGRAM, *options, "--json", "-"]
    return parse(subprocess.check_output(command, input=text, text=True, preexec_fn=limit_time))
