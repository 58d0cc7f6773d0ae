#!/usr/bin/env python3
"""Checks that the built program says so, and exits with 3, if its output can't be written."""
import os
import subprocess

from common.companies import typical_company
from common.program import PROGRAM


def main():
    if not os.path.exists("/dev/full"):
        with open(os.environ["SKIP_FILE"], "w") as reason:
            reason.write("there's no /dev/full to write to")
        return

    with open("/dev/full", "w") as full:
        run = subprocess.run(
            [PROGRAM, "-"], input=typical_company(), text=True, stdout=full, stderr=subprocess.PIPE
        )
    assert run.returncode == 3 and run.stderr.startswith("allocate: output was lost"), run


main()
