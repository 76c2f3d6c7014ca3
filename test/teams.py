#!/usr/bin/env python3
"""Counts the teams that the built program, $PROGRAM, makes ready in labs with no spare memory."""
import os
import random
import re
import subprocess

from labs import full_lab, machine_names


def lab(seed, hosts, sizes, transfers, teams, class_in, spare_share):
    """A full lab with teams of four. Some of the machines that are in no team are spare."""
    rng = random.Random(seed)
    members = sorted(machine_names(hosts, sizes), key=lambda _: rng.random())[:teams * 4]

    def mark_for(name):
        is_spare = name not in members and rng.random() < spare_share
        return "in-use" if rng.random() < 0.2 else "spare" if is_spare else ""

    lines = full_lab(rng, hosts, sizes, transfers, class_in, mark_for)
    lines += [f"team t{at} {' '.join(members[at * 4:at * 4 + 4])}" for at in range(teams)]
    return "\n".join(lines)


def ready_teams(text, *options):
    """Also checks each team's line against the list, and that no needed machine is suspended."""
    command = [os.environ["PROGRAM"], "-", *options]
    ran = subprocess.run(command, input=text, capture_output=True, text=True, timeout=60)
    unplaced = dict(re.findall(r"^  (m\S+) (\(.*\) is \w+)", ran.stdout, re.M))
    needed = [state for state in unplaced.values() if "spare" not in state]
    assert ran.returncode == (1 if needed else 0), ran.stderr
    assert not any("suspended" in state for state in needed)
    assert not re.search(r"suspend .*in use", ran.stdout)

    teams = re.findall(r"^team (\S+) (.*)", text, re.M)
    ready = [name for name, members in teams if unplaced.keys().isdisjoint(members.split())]
    assert re.findall(r"^Team (\S+) is ready\.$", ran.stdout, re.M) == ready
    return ready


# 72 machines, six teams and five minutes.
for spare_share in [0, 0.3]:
    labs = [lab(seed, 6, [1, 2, 4] * 4, 2, 6, "5m", spare_share) for seed in range(20)]
    assert all(len(ready_teams(text)) == 6 for text in labs)

# 400 teams among 2,000 machines. Ten minutes is too little for all of them.
for spare_share in [0, 0.5]:
    large = lab(1, 40, [1, 2, 2, 4, 3] * 10, 4, 400, "10m", spare_share)
    ready = ready_teams(large)
    assert len(ready) > 300 and ready[:250] == [f"t{at}" for at in range(250)]
    assert ready_teams(large, "--stop-at", "2s") == []
    assert len(ready_teams(large, "--stop-at", "5m")) < 200

    # Twenty minutes is enough, and a dead host only costs the 71 teams that need it.
    longer = large.replace("10m", "20m")
    assert len(ready_teams(longer)) == 400
    assert len(ready_teams(longer, "--crash", "h3@0s")) == 329
