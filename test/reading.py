#!/usr/bin/env python3
"""Builds README.md's way of reading a round in a new project, and checks what that refuses."""
import json
import pathlib
import re
import subprocess

LIBRARY = pathlib.Path(__file__).resolve().parent.parent

MAIN = """
fn main() {
  Console.print(json.encode(admissions.place(read_round(io.read_stdin()), :reject)))
}
"""


def build_site():
    readme = (LIBRARY / "README.md").read_text(encoding="utf-8")
    shown = re.findall(r"```stet\n(.*?)```", readme, re.DOTALL)
    readers = [code for code in shown if "fn read_round" in code]
    assert len(readers) == 1, "README.md doesn't show how to read a round"

    subprocess.run(["stet", "new", "site", "tool", "empty"], check=True)
    subprocess.run(["stet", "add", LIBRARY, "uni/admissions"], cwd="site", check=True)
    pathlib.Path("site/src/main.stet").write_text("import io\n" + readers[0] + MAIN)
    subprocess.run(["stet", "build"], cwd="site", check=True)


def outcome(command, source):
    """Returns what a program prints for a round, or None if it refuses the round."""
    run = subprocess.run(command, input=source, capture_output=True)
    assert run.returncode == 0 or (run.returncode == 1 and not run.stdout), (source, run)
    return json.loads(run.stdout) if run.returncode == 0 else None


def site(source):
    return outcome(["site/tmp/main"], source)


def law_with(requirement):
    return b"""
      {"programs": [{"id": "law", "capacity": 1, "weights": {"essay": 1}, %s}],
       "applicants": [{"id": "ann", "results": {"essay": 10}, "choices": ["law"]}]}
    """ % requirement


def check_a_requirement_is_never_dropped():
    placements = site(law_with(b'"minimum_results": {"essay": 50}'))["placements"]
    assert placements == [{"applicant": "ann", "offer": None}], placements
    assert site(law_with(b'"minimum_result": {"essay": 50}')) is None
    assert site(law_with(b'"minimum_results": null')) is None


build_site()
check_a_requirement_is_never_dropped()
