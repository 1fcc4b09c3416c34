#!/usr/bin/env python3
"""Checks that README.md's example shows the real file, and what the built program prints for it."""
import os
import pathlib
import re
import subprocess

PROJECT = pathlib.Path(__file__).resolve().parent.parent
README = (PROJECT / "README.md").read_text(encoding="utf-8")

[shown_round] = re.findall(r"```json\n(.*?)```", README, re.DOTALL)
assert shown_round == (PROJECT / "examples/round.json").read_text(encoding="utf-8")

[(arguments, shown_output)] = re.findall(r"```console\n\$ tmp/main (.*?)\n(.*?)```", README, re.DOTALL)
printed = subprocess.check_output([os.environ["PROGRAM"], *arguments.split()], cwd=PROJECT, text=True)
assert printed == shown_output, printed
