#!/usr/bin/env python3
"""Reshuffles 2,000 machines on 40 hosts with no spare memory, using the built program, $PROGRAM."""
import os
import random
import re
import subprocess

from labs import full_lab, machine_names

HOSTS = 40
SIZES = [1, 2, 2, 4, 3] * 10


def run(class_in, *options):
    """Returns how many machines were placed, after checking that the rest are reported."""
    rng = random.Random(1)

    def mark_for(_name):
        return "in-use" if rng.random() < 0.2 else ""

    lines = full_lab(rng, HOSTS, SIZES, 4, class_in, mark_for)
    command = [os.environ["PROGRAM"], "-", *options]
    ran = subprocess.run(command, input="\n".join(lines), capture_output=True, text=True)
    placed = int(re.search(r"Placed ([\d,]+) of 2,000", ran.stdout)[1].replace(",", ""))
    assert ran.returncode == (0 if placed == 2000 else 1), ran.stderr
    assert len(re.findall(r"^  m\S+ \(.*\) is ", ran.stdout, re.M)) == 2000 - placed
    assert not re.search(r"suspend .*in use|is suspended", ran.stdout)
    return placed


assert run("45m") == 2000
assert run("20m") == 2000  # That takes the plan for one team, which a stop doesn't carry on with.
assert run("20m", "--stop-at", "2s") < 100
assert run("2h", "--crash", "h3@5m+3m", "--lose", "10", "--lose-confirmations", "30") == 2000

# Neither a dead host nor too little time should cost most of the lab.
assert run("1h", "--crash", "h3@5m") > 1700
assert run("10m") > 1100
assert run("5m") > 500
assert 0 < run("1h", "--stop-at", "20m") < 2000

# A stop gets every machine running, though a host is down for the first five minutes of it.
assert 0 < run("20m", "--stop-at", "1m", "--crash", "h3@55s+5m", "--lose", "30") < 2000

# A student tries every machine in the first ten minutes, which spoils one plan after another.
names = machine_names(HOSTS, SIZES)
logins = [f"--login={name}@{at * 7 % 600}s" for at, name in enumerate(names)]
assert run("1h", *logins) > 1900
assert 0 < run("1h", "--stop-at", "5m", *logins) < 2000
