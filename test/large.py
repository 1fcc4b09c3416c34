#!/usr/bin/env python3
"""Runs large rounds through the built program, $PROGRAM, and checks its answers by the rules.

An argument sets the number of applicants in each round.
"""
import json
import os
import random
import subprocess
import sys
import time

SIZE = int(sys.argv[1]) if len(sys.argv) > 1 else 50_000
EXAMS = ["math", "essay", "science", "history"]


def national_round():
    """Many programs with their own weights, and two applicants for each place."""
    rng = random.Random(1)
    ids = [f"p{n}" for n in range(SIZE // 100)]
    programs = [
        {"id": name, "capacity": rng.randrange(100), "weights": {e: rng.randrange(4) for e in EXAMS}}
        for name in ids
    ]
    applicants = [
        {"id": f"a{n}", "results": {e: rng.randrange(101) for e in EXAMS}, "choices": rng.sample(ids, 10)}
        for n in range(SIZE)
    ]
    return {"programs": programs, "applicants": applicants}


def one_huge_tie():
    """Everyone has the same score, and there's one place too few."""
    programs = [{"id": "p", "capacity": SIZE - 1, "weights": {}}]
    applicants = [{"id": f"a{n}", "results": {}, "choices": ["p"]} for n in range(SIZE)]
    return {"programs": programs, "applicants": applicants}


def long_chain():
    """Each applicant who's turned away pushes the next one out, through every program."""
    programs = [{"id": f"p{n}", "capacity": min(n, 1), "weights": {"math": 1}} for n in range(SIZE)]
    applicants = [
        {"id": f"a{n}", "results": {"math": SIZE - n}, "choices": [f"p{n}", f"p{n + 1}"]}
        for n in range(SIZE - 1)
    ]
    return {"programs": programs, "applicants": applicants}


def run(*arguments):
    started = time.monotonic()
    output = subprocess.run([os.environ["PROGRAM"], *arguments], stdout=subprocess.PIPE, check=True)
    print(f"  {' '.join(arguments)}: {time.monotonic() - started:.1f} s")
    return json.loads(output.stdout)


def fits(scores, ties, capacity):
    if len(scores) <= capacity:
        return True
    return ties == "admit" and len(scores) - scores.count(min(scores)) < capacity


def check_outcome(given, ties, outcome):
    weights = {program["id"]: program["weights"] for program in given["programs"]}
    cutoffs = {intake["program"]: intake["cutoff"] for intake in outcome["programs"]}
    admitted = {name: [] for name in weights}
    turned_away = {name: [] for name in weights}
    placements = []
    for applicant in given["applicants"]:
        offer = None
        for choice, name in enumerate(applicant["choices"], 1):
            score = sum(weight * applicant["results"][e] for e, weight in weights[name].items())
            if score >= cutoffs[name]:
                offer = {"program": name, "choice": choice, "score": score}
                admitted[name].append(score)
                break
            turned_away[name].append(score)
        placements.append({"applicant": applicant["id"], "offer": offer})
    assert outcome["placements"] == placements

    intakes = []
    for program in given["programs"]:
        name, capacity = program["id"], program["capacity"]
        scores, best_refused = admitted[name], max(turned_away[name], default=-1)
        assert fits(scores, ties, capacity), name
        next_group = [score for score in turned_away[name] if score == best_refused]
        assert not next_group or not fits(scores + next_group, ties, capacity), name
        intakes.append({
            "program": name,
            "capacity": capacity,
            "cutoff": best_refused + 1,
            "lowest_admitted": min(scores, default=None),
            "admitted": len(scores),
            "empty_places": max(capacity - len(scores), 0),
            "over_capacity": max(len(scores) - capacity, 0),
        })
    assert outcome["programs"] == intakes


for make_round in [national_round, one_huge_tie, long_chain]:
    print(make_round.__name__)
    given = make_round()
    with open("round.json", "w") as file:
        json.dump(given, file)
    rejecting = run("place", "round.json", "--ties", "reject")
    admitting = run("place", "round.json", "--ties", "admit")
    check_outcome(given, "reject", rejecting)
    check_outcome(given, "admit", admitting)
    assert run("compare", "round.json") == {
        "gains": [
            {"applicant": old["applicant"], "if_rejected": old["offer"], "if_admitted": new["offer"]}
            for old, new in zip(rejecting["placements"], admitting["placements"])
            if old != new
        ],
        "programs_if_rejected": rejecting["programs"],
        "programs_if_admitted": admitting["programs"],
    }
