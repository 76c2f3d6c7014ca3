#!/usr/bin/env python3
"""Runs README.md's example with the built program, $PROGRAM, and expects the output that it shows."""
import os
import pathlib
import re
import subprocess

PROJECT = pathlib.Path(__file__).resolve().parent.parent
README = (PROJECT / "README.md").read_text()


def run(command):
    arguments = [os.environ["PROGRAM"], *command.split()[1:]]
    return subprocess.run(arguments, cwd=PROJECT, capture_output=True, text=True)


lab, commands, output = re.findall(r"^```\n(.*?)^```$", README, re.M | re.S)
command = commands.splitlines()[-1]
assert lab == (PROJECT / command.split()[1]).read_text()
ran = run(command)
assert (ran.returncode, ran.stdout) == (0, output), ran

# The other commands are shown without their output.
for command in re.findall(r"^    (tmp/main .*)", README, re.M):
    ran = run(command)
    assert ran.returncode in (0, 1) and "\nPlaced " in ran.stdout, ran
