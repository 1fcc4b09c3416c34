#!/usr/bin/env python3
"""Checks that a site that reads a round as README.md says refuses the same ones as the command."""
import json
import os
import pathlib
import re
import subprocess

LIBRARY = pathlib.Path(__file__).resolve().parent.parent

MAIN = """
fn main() {
  Console.print(json.encode(admissions.place(read_round(io.read_stdin()), :reject)))
}
"""


def build_site():
    readme = (LIBRARY / "README.md").read_text(encoding="utf-8")
    shown = re.findall(r"```stet\n(.*?)```", readme, re.DOTALL)
    readers = [code for code in shown if "fn read_round" in code]
    assert len(readers) == 1, "README.md doesn't show how to read a round"

    subprocess.run(["sh", LIBRARY / "test/helpers/new_site.sh"], check=True)
    pathlib.Path("site/src/main.stet").write_text("import io\n" + readers[0] + MAIN)
    subprocess.run(["stet", "build"], cwd="site", check=True)


def outcome(command, source):
    """Returns what a program prints for a round, or None if it refuses the round."""
    run = subprocess.run(command, input=source, capture_output=True)
    assert run.returncode == 0 or (run.returncode == 1 and not run.stdout), (source, run)
    return json.loads(run.stdout) if run.returncode == 0 else None


def site(source):
    return outcome(["site/tmp/main"], source)


def command(source):
    return outcome([os.environ["PROGRAM"], "place", "-", "--ties", "reject"], source)


def law_with(requirement):
    return b"""
      {"programs": [{"id": "law", "capacity": 1, "weights": {"essay": 1}, %s}],
       "applicants": [{"id": "ann", "results": {"essay": 10}, "choices": ["law"]}]}
    """ % requirement


def check_a_requirement_is_never_dropped():
    placements = site(law_with(b'"minimum_results": {"essay": 50}'))["placements"]
    assert placements == [{"applicant": "ann", "offer": None}], placements
    assert site(law_with(b'"minimum_result": {"essay": 50}')) is None
    assert site(law_with(b'"minimum_results": null')) is None


EVERY_FIELD = {
    "programs": [
        {"id": "law", "capacity": 1, "weights": {"essay": 1}, "minimum_score": 5,
         "minimum_results": {"essay": 50}, "first_choice_bonus": 2},
    ],
    "applicants": [
        {"id": "ann", "results": {"essay": 10}, "choices": ["law"], "absent": ["oral"]},
    ],
}


def slips(value):
    """Yields the JSON of a value with one slip in it, for each slip at each place."""
    yield from ["null", "-1", "1.0", '"1"', "[]", "{}"]
    if isinstance(value, list):
        [item] = value
        yield from (f"[{slip}]" for slip in slips(item))
    if isinstance(value, dict):
        for name, member in value.items():
            others = [f'"{other}": {json.dumps(value[other])}' for other in value if other != name]
            right = json.dumps(member)
            changes = [[], [f'"{name[:-1]}": {right}'], [f'"{name}": {right}'] * 2]
            changes += [[f'"{name}": {slip}'] for slip in slips(member)]
            yield from ("{" + ", ".join(others + change) + "}" for change in changes)


def check_the_site_agrees_with_the_command():
    whole = json.dumps(EVERY_FIELD).encode()
    assert command(whole) is not None
    sources = [whole, b"\xef\xbb\xbf" + whole, whole + whole, whole[:-1], b""]
    sources += [whole.replace(b"ann", odd) for odd in [b"zo\xeb", b"zo\\ud800", "zoë".encode()]]
    sources += [slip.encode() for slip in slips(EVERY_FIELD)]
    for source in sources:
        assert site(source) == command(source), source


build_site()
check_a_requirement_is_never_dropped()
check_the_site_agrees_with_the_command()
