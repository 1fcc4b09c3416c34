#!/usr/bin/env python3
"""Runs large rounds through the built program, $PROGRAM, and checks its answers by the rules.

An argument sets the number of applicants in each round.
"""
import gc
import json
import os
import random
import subprocess
import sys
import time

SIZE = int(sys.argv[1]) if len(sys.argv) > 1 else 50_000
EXAMS = ["math", "essay", "science", "history"]


def national_round():
    """Many programs with their own weights, and two applicants for each place."""
    rng = random.Random(1)
    ids = [f"p{n}" for n in range(SIZE // 100)]
    programs = [
        {"id": name, "capacity": rng.randrange(100), "weights": {e: rng.randrange(4) for e in EXAMS}}
        for name in ids
    ]
    applicants = [
        {"id": f"a{n}", "results": {e: rng.randrange(101) for e in EXAMS}, "choices": rng.sample(ids, 10)}
        for n in range(SIZE)
    ]
    return {"programs": programs, "applicants": applicants}


def selective_round():
    """A national round with minimum scores, minimum results and absences."""
    rng = random.Random(2)
    given = national_round()
    for program in given["programs"]:
        program["minimum_score"] = rng.randrange(120 * sum(program["weights"].values()) + 1)
        program["minimum_results"] = {e: rng.choice([0, 40]) for e in rng.sample(EXAMS, rng.randrange(3))}
    for applicant in given["applicants"]:
        applicant["absent"] = rng.choices(EXAMS, k=rng.choice([0, 0, 0, 1, 2]))
        for exam in applicant["absent"]:
            applicant["results"].pop(exam, None)
    return given


def bonus_round():
    """A selective round in which most programs give a bonus."""
    rng = random.Random(3)
    given = selective_round()
    for program in given["programs"]:
        program["first_choice_bonus"] = rng.choice([0, 1, 5, 50])
    return given


def many_exams():
    """A program needs a great many exams, which one applicant missed and another failed."""
    ones = {f"e{n}": 1 for n in range(SIZE)}
    programs = [{"id": "p", "capacity": 1, "weights": ones, "minimum_results": ones}]
    applicants = [
        {"id": "missed", "results": {}, "absent": list(ones), "choices": ["p"]},
        {"id": "failed", "results": dict.fromkeys(ones, 0), "choices": ["p"]},
        {"id": "passed", "results": ones, "absent": [f"x{e}" for e in ones], "choices": ["p"]},
    ]
    return {"programs": programs, "applicants": applicants}


def one_huge_tie():
    """Everyone has the same score, and there's one place too few."""
    programs = [{"id": "p", "capacity": SIZE - 1, "weights": {}}]
    applicants = [{"id": f"a{n}", "results": {}, "choices": ["p"]} for n in range(SIZE)]
    return {"programs": programs, "applicants": applicants}


def long_chain():
    """Each applicant who's turned away pushes the next one out, through every program."""
    programs = [{"id": f"p{n}", "capacity": min(n, 1), "weights": {"math": 1}} for n in range(SIZE)]
    applicants = [
        {"id": f"a{n}", "results": {"math": SIZE - n}, "choices": [f"p{n}", f"p{n + 1}"]}
        for n in range(SIZE - 1)
    ]
    return {"programs": programs, "applicants": applicants}


def run(*arguments):
    started = time.monotonic()
    output = subprocess.run([os.environ["PROGRAM"], *arguments], stdout=subprocess.PIPE, check=True)
    print(f"  {' '.join(arguments)}: {time.monotonic() - started:.1f} s")
    return json.loads(output.stdout)


def fits(scores, ties, capacity):
    if len(scores) <= capacity:
        return True
    return ties == "admit" and len(scores) - scores.count(min(scores)) < capacity


def unmet_exams(applicant, program):
    results, absent = applicant["results"], set(applicant.get("absent", []))
    minimums = program.get("minimum_results", {})
    weighted = [exam for exam, weight in program["weights"].items() if weight > 0]
    return [
        {"exam": exam, "result": results.get(exam), "minimum": minimums.get(exam, 0)}
        for exam in sorted({*weighted, *minimums})
        if exam in absent or results[exam] < minimums.get(exam, 0)
    ]


def assess(applicant, programs):
    """Returns (program id, score, unmet exams) for each choice. An ineligible one scores None."""
    results, assessed, is_first = applicant["results"], [], True
    for name in applicant["choices"]:
        program = programs[name]
        unmet, score = unmet_exams(applicant, program), None
        if not unmet:
            weighted = sum(weight * results[exam] for exam, weight in program["weights"].items() if weight > 0)
            score = weighted + (program.get("first_choice_bonus", 0) if is_first else 0)
            is_first = False
        assessed.append((name, score, unmet))
    return assessed


def scores_turned_away(assessed, outcome):
    """Returns each program's scores from those who ranked it above their offer, or got none."""
    turned_away = {intake["program"]: [] for intake in outcome["programs"]}
    for choices, placed in zip(assessed, outcome["placements"]):
        missed = choices[:placed["offer"]["choice"] - 1] if placed["offer"] else choices
        for name, score, _ in missed:
            if score is not None:
                turned_away[name].append(score)
    return turned_away


def check_placements(given, assessed, outcome):
    cutoffs = {intake["program"]: intake["cutoff"] for intake in outcome["programs"]}
    placements = []
    for applicant, choices in zip(given["applicants"], assessed):
        offers = (
            {"program": name, "choice": choice, "score": score}
            for choice, (name, score, _) in enumerate(choices, 1)
            if score is not None and score >= cutoffs[name]
        )
        placements.append({"applicant": applicant["id"], "offer": next(offers, None)})
    assert outcome["placements"] == placements


def check_intakes(given, turned_away, ties, outcome):
    admitted = {program["id"]: [] for program in given["programs"]}
    for placed in outcome["placements"]:
        if placed["offer"]:
            admitted[placed["offer"]["program"]].append(placed["offer"]["score"])

    intakes = []
    for program in given["programs"]:
        name, capacity = program["id"], program["capacity"]
        scores, best_refused = admitted[name], max(turned_away[name], default=-1)
        minimum = program.get("minimum_score", 0)
        assert fits(scores, ties, capacity), name
        next_group = [score for score in turned_away[name] if score == best_refused >= minimum]
        assert not next_group or not fits(scores + next_group, ties, capacity), name
        intakes.append({
            "program": name,
            "capacity": capacity,
            "cutoff": max(minimum, best_refused + 1),
            "lowest_admitted": min(scores, default=None),
            "admitted": len(scores),
            "empty_places": max(capacity - len(scores), 0),
            "over_capacity": max(len(scores) - capacity, 0),
        })
    assert outcome["programs"] == intakes


def check_explanation(given, assessed, turned_away, outcome, explanation):
    best_refused = {name: max(scores, default=-1) for name, scores in turned_away.items()}
    minimums = {program["id"]: program.get("minimum_score", 0) for program in given["programs"]}
    intakes = {intake["program"]: intake for intake in outcome["programs"]}
    assert explanation["ties"] == outcome["ties"]
    assert len(explanation["applicants"]) == len(given["applicants"])
    for scored, placed, entry in zip(assessed, outcome["placements"], explanation["applicants"]):
        offer, choices = placed["offer"], []
        for choice, (name, score, unmet) in enumerate(scored, 1):
            if offer and offer["program"] == name:
                status = "offered"
            elif offer and offer["choice"] < choice:
                status = "not_needed"
            elif unmet:
                status = "ineligible"
            elif score < minimums[name]:
                status = "below_minimum_score"
            elif intakes[name]["empty_places"] > 0 and score == best_refused[name]:
                status = "tie_rejected"
            else:
                status = "below_cutoff"
            choices.append({
                "program": name,
                "choice": choice,
                "score": score,
                "cutoff": intakes[name]["cutoff"],
                "status": status,
                "unmet": unmet,
            })
        assert entry == {"applicant": placed["applicant"], "choices": choices}, placed["applicant"]


def check_comparison(rejecting, admitting, comparison):
    assert comparison == {
        "gains": [
            {"applicant": old["applicant"], "if_rejected": old["offer"], "if_admitted": new["offer"]}
            for old, new in zip(rejecting["placements"], admitting["placements"])
            if old != new
        ],
        "programs_if_rejected": rejecting["programs"],
        "programs_if_admitted": admitting["programs"],
    }


def check_round(given):
    """Runs every command on a round, under both policies."""
    with open("round.json", "w") as file:
        json.dump(given, file)
    programs = {program["id"]: program for program in given["programs"]}
    assessed = [assess(applicant, programs) for applicant in given["applicants"]]
    outcomes = {ties: run("place", "round.json", "--ties", ties) for ties in ["reject", "admit"]}
    for ties, outcome in outcomes.items():
        check_placements(given, assessed, outcome)
        turned_away = scores_turned_away(assessed, outcome)
        check_intakes(given, turned_away, ties, outcome)
        check_explanation(given, assessed, turned_away, outcome, run("explain", "round.json", "--ties", ties))
    check_comparison(outcomes["reject"], outcomes["admit"], run("compare", "round.json"))


def main():
    # Nothing here makes a cycle, and looking for one among millions of objects nearly doubles the time.
    gc.disable()
    for make_round in [national_round, selective_round, bonus_round, many_exams, one_huge_tie, long_chain]:
        print(make_round.__name__)
        check_round(make_round())


main()
