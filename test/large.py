#!/usr/bin/env python3
"""Runs large rounds through the built program, $PROGRAM, and checks its answers by the rules.

An argument sets the number of applicants in each round.
"""
import json
import os
import random
import subprocess
import sys
import time

SIZE = int(sys.argv[1]) if len(sys.argv) > 1 else 50_000
EXAMS = ["math", "essay", "science", "history"]


def national_round():
    """Many programs with their own weights, and two applicants for each place."""
    rng = random.Random(1)
    ids = [f"p{n}" for n in range(SIZE // 100)]
    programs = [
        {"id": name, "capacity": rng.randrange(100), "weights": {e: rng.randrange(4) for e in EXAMS}}
        for name in ids
    ]
    applicants = [
        {"id": f"a{n}", "results": {e: rng.randrange(101) for e in EXAMS}, "choices": rng.sample(ids, 10)}
        for n in range(SIZE)
    ]
    return {"programs": programs, "applicants": applicants}


def selective_round():
    """A national round with minimum scores, minimum results and absences."""
    rng = random.Random(2)
    given = national_round()
    for program in given["programs"]:
        program["minimum_score"] = rng.randrange(120 * sum(program["weights"].values()) + 1)
        program["minimum_results"] = {e: rng.choice([0, 40]) for e in rng.sample(EXAMS, rng.randrange(3))}
    for applicant in given["applicants"]:
        applicant["absent"] = rng.choices(EXAMS, k=rng.choice([0, 0, 0, 1, 2]))
        for exam in applicant["absent"]:
            applicant["results"].pop(exam, None)
    return given


def bonus_round():
    """A selective round in which most programs give a bonus."""
    rng = random.Random(3)
    given = selective_round()
    for program in given["programs"]:
        program["first_choice_bonus"] = rng.choice([0, 1, 5, 50])
    return given


def many_exams():
    """A program needs a great many exams, which one applicant missed and another failed."""
    ones = {f"e{n}": 1 for n in range(SIZE)}
    programs = [{"id": "p", "capacity": 1, "weights": ones, "minimum_results": ones}]
    applicants = [
        {"id": "missed", "results": {}, "absent": list(ones), "choices": ["p"]},
        {"id": "failed", "results": dict.fromkeys(ones, 0), "choices": ["p"]},
        {"id": "passed", "results": ones, "absent": [f"x{e}" for e in ones], "choices": ["p"]},
    ]
    return {"programs": programs, "applicants": applicants}


def one_huge_tie():
    """Everyone has the same score, and there's one place too few."""
    programs = [{"id": "p", "capacity": SIZE - 1, "weights": {}}]
    applicants = [{"id": f"a{n}", "results": {}, "choices": ["p"]} for n in range(SIZE)]
    return {"programs": programs, "applicants": applicants}


def long_chain():
    """Each applicant who's turned away pushes the next one out, through every program."""
    programs = [{"id": f"p{n}", "capacity": min(n, 1), "weights": {"math": 1}} for n in range(SIZE)]
    applicants = [
        {"id": f"a{n}", "results": {"math": SIZE - n}, "choices": [f"p{n}", f"p{n + 1}"]}
        for n in range(SIZE - 1)
    ]
    return {"programs": programs, "applicants": applicants}


def run(*arguments):
    started = time.monotonic()
    output = subprocess.run([os.environ["PROGRAM"], *arguments], stdout=subprocess.PIPE, check=True)
    print(f"  {' '.join(arguments)}: {time.monotonic() - started:.1f} s")
    return json.loads(output.stdout)


def fits(scores, ties, capacity):
    if len(scores) <= capacity:
        return True
    return ties == "admit" and len(scores) - scores.count(min(scores)) < capacity


def assess(applicant, program):
    """Returns an applicant's weighted sum at a program, or None if they're ineligible, and their unmet exams."""
    results, absent = applicant["results"], set(applicant.get("absent", []))
    minimums = program.get("minimum_results", {})
    weights = {exam: weight for exam, weight in program["weights"].items() if weight > 0}
    unmet = [
        {"exam": exam, "result": results.get(exam), "minimum": minimums.get(exam, 0)}
        for exam in sorted({*weights, *minimums})
        if exam in absent or results[exam] < minimums.get(exam, 0)
    ]
    return None if unmet else sum(weight * results[exam] for exam, weight in weights.items()), unmet


def add_bonus(applicant, programs, assessed):
    eligible = [name for name in applicant["choices"] if assessed[applicant["id"], name][0] is not None]
    for name in eligible[:1]:
        score, unmet = assessed[applicant["id"], name]
        assessed[applicant["id"], name] = score + programs[name].get("first_choice_bonus", 0), unmet


def check_outcome(given, assessed, ties, outcome):
    """Returns the best score that each program turned away, or -1."""
    cutoffs = {intake["program"]: intake["cutoff"] for intake in outcome["programs"]}
    admitted = {name: [] for name in cutoffs}
    turned_away = {name: [] for name in cutoffs}
    placements = []
    for applicant in given["applicants"]:
        offer = None
        for choice, name in enumerate(applicant["choices"], 1):
            score, _ = assessed[applicant["id"], name]
            if score is None:
                continue
            if score >= cutoffs[name]:
                offer = {"program": name, "choice": choice, "score": score}
                admitted[name].append(score)
                break
            turned_away[name].append(score)
        placements.append({"applicant": applicant["id"], "offer": offer})
    assert outcome["placements"] == placements

    intakes = []
    for program in given["programs"]:
        name, capacity = program["id"], program["capacity"]
        scores, best_refused = admitted[name], max(turned_away[name], default=-1)
        minimum = program.get("minimum_score", 0)
        assert fits(scores, ties, capacity), name
        next_group = [score for score in turned_away[name] if score == best_refused >= minimum]
        assert not next_group or not fits(scores + next_group, ties, capacity), name
        intakes.append({
            "program": name,
            "capacity": capacity,
            "cutoff": max(minimum, best_refused + 1),
            "lowest_admitted": min(scores, default=None),
            "admitted": len(scores),
            "empty_places": max(capacity - len(scores), 0),
            "over_capacity": max(len(scores) - capacity, 0),
        })
    assert outcome["programs"] == intakes
    return {name: max(scores, default=-1) for name, scores in turned_away.items()}


def check_explanation(given, assessed, outcome, best_refused, explanation):
    minimums = {program["id"]: program.get("minimum_score", 0) for program in given["programs"]}
    intakes = {intake["program"]: intake for intake in outcome["programs"]}
    assert explanation["ties"] == outcome["ties"]
    assert len(explanation["applicants"]) == len(given["applicants"])
    for applicant, placed, entry in zip(given["applicants"], outcome["placements"], explanation["applicants"]):
        offer, choices = placed["offer"], []
        for choice, name in enumerate(applicant["choices"], 1):
            score, unmet = assessed[applicant["id"], name]
            if offer and offer["program"] == name:
                status = "offered"
            elif offer and offer["choice"] < choice:
                status = "not_needed"
            elif unmet:
                status = "ineligible"
            elif score < minimums[name]:
                status = "below_minimum_score"
            elif intakes[name]["empty_places"] > 0 and score == best_refused[name]:
                status = "tie_rejected"
            else:
                status = "below_cutoff"
            choices.append({
                "program": name,
                "choice": choice,
                "score": score,
                "cutoff": intakes[name]["cutoff"],
                "status": status,
                "unmet": unmet,
            })
        assert entry == {"applicant": applicant["id"], "choices": choices}, applicant["id"]


for make_round in [national_round, selective_round, bonus_round, many_exams, one_huge_tie, long_chain]:
    print(make_round.__name__)
    given = make_round()
    with open("round.json", "w") as file:
        json.dump(given, file)
    rejecting = run("place", "round.json", "--ties", "reject")
    admitting = run("place", "round.json", "--ties", "admit")
    programs = {program["id"]: program for program in given["programs"]}
    assessed = {
        (applicant["id"], name): assess(applicant, programs[name])
        for applicant in given["applicants"]
        for name in applicant["choices"]
    }
    for applicant in given["applicants"]:
        add_bonus(applicant, programs, assessed)
    for ties, outcome in [("reject", rejecting), ("admit", admitting)]:
        best_refused = check_outcome(given, assessed, ties, outcome)
        check_explanation(given, assessed, outcome, best_refused, run("explain", "round.json", "--ties", ties))
    assert run("compare", "round.json") == {
        "gains": [
            {"applicant": old["applicant"], "if_rejected": old["offer"], "if_admitted": new["offer"]}
            for old, new in zip(rejecting["placements"], admitting["placements"])
            if old != new
        ],
        "programs_if_rejected": rejecting["programs"],
        "programs_if_admitted": admitting["programs"],
    }
