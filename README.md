# Admission cutoffs with ties

This is a library and a small command for a university that has promised never to separate
applicants with equal scores by lottery. You give it a *round*: each program's places and exam
weights, and each applicant's results and ranked choices. It finds each program's *cutoff*, which is
the lowest score that gets in, and offers everyone their highest choice whose cutoff they meet.

When a group of equal scores only partly fits in a program, the policy that you choose decides:

- `reject` turns the whole group away, even if that leaves places empty.
- `admit` takes the whole group, even if that exceeds the capacity.

The library's rules are [proved](#whats-proved), and the command around it is
[only tested](#whats-only-tested).

## An example

[examples/round.json](examples/round.json) has two programs and four applicants.

```json
{
  "programs": [
    {"id": "physics", "capacity": 2, "weights": {"math": 3, "essay": 1}},
    {"id": "law", "capacity": 1, "weights": {"math": 1, "essay": 2}}
  ],
  "applicants": [
    {"id": "ann", "results": {"math": 90, "essay": 60}, "choices": ["physics", "law"]},
    {"id": "bo", "results": {"math": 70, "essay": 50}, "choices": ["physics", "law"]},
    {"id": "cy", "results": {"math": 60, "essay": 80}, "choices": ["physics", "law"]},
    {"id": "di", "results": {"math": 50, "essay": 70}, "choices": ["law", "physics"]}
  ]
}
```

A score is the sum of a program's weights times an applicant's results. At physics, ann scores
3 × 90 + 60 = 330, and bo and cy both score 260, so they tie for its second place. To place the
round, run `stet build` in this folder, and then:

```console
$ tmp/main place examples/round.json --ties reject
{
  "ties": "reject",
  "programs": [
    {
      "program": "physics",
      "capacity": 2,
      "cutoff": 261,
      "lowest_admitted": 330,
      "admitted": 1,
      "empty_places": 1,
      "over_capacity": 0
    },
    {
      "program": "law",
      "capacity": 1,
      "cutoff": 191,
      "lowest_admitted": 220,
      "admitted": 1,
      "empty_places": 0,
      "over_capacity": 0
    }
  ],
  "placements": [
    {
      "applicant": "ann",
      "offer": {
        "program": "physics",
        "choice": 1,
        "score": 330
      }
    },
    {
      "applicant": "bo",
      "offer": null
    },
    {
      "applicant": "cy",
      "offer": {
        "program": "law",
        "choice": 2,
        "score": 220
      }
    },
    {
      "applicant": "di",
      "offer": null
    }
  ]
}
```

Physics has no room for both bo and cy, so it rejects both. Its cutoff is 261, one point above their
score, and it admits only ann and leaves a place empty. At law, cy scores 220, di 190 and bo 170, so
cy takes the only place as a second choice, and bo and di get no offer.

With `--ties admit`, physics takes ann, bo and cy, which is one over its capacity, and di gets law.

## The command

    tmp/main place examples/round.json --ties reject
    tmp/main compare examples/round.json
    tmp/main explain examples/round.json --ties reject --applicant bo

Each command reads a round as JSON, from a file or from standard input (`-`). Every number in it is
whole and at least 0, and an applicant's favorite choice comes first.

### What it prints

All three commands print JSON, with programs and applicants in the input's order.

- **`place`** gives `programs` and `placements`.
  - A program has its `capacity`, `cutoff`, `lowest_admitted` score, and the counts `admitted`,
    `empty_places` and `over_capacity`. The cutoff is the greater of its `minimum_score` and one
    point above the best score that it turned away, or just `minimum_score` if it turned none away.
  - A placement has an `offer`, with the `program`, the `choice` (1 is the favorite) and the
    `score`. The offer is null for someone who meets none of their cutoffs.
- **`compare`** gives `gains`, which lists everyone who does better if ties are admitted, with their
  offer under each policy. Nobody does better if ties are rejected. `programs_if_rejected` and
  `programs_if_admitted` have each program's figures.
- **`explain`** gives `ties` and `applicants`, each with `applicant` and `choices`, favorite first.
  With `--applicant ID` it lists only that person, from the same whole round. Write
  `--applicant=ID` if the id may start with a dash. A choice has:
  - `program`, `choice`, `score` (null if it's ineligible) and `cutoff`.
  - `status`, the first that applies of `offered`, `not_needed` (they ranked it below their offer),
    `ineligible`, `below_minimum_score`, `tie_rejected` (the program has empty places, and theirs is
    the best score that it turned away) and `below_cutoff`.
  - `unmet`, whatever the status: each needed `exam` that they missed or failed, with their `result`
    (null if absent) and its `minimum` (0 if none is set), ordered by the code points of its name.

Two of the terms above, *ineligible* and *needed*, come from the entry requirements below.

### Two warnings

- A program without weights scores everyone 0, so it ties everyone. If it's oversubscribed, it takes
  them all under `admit`, and nobody under `reject`. A bonus only splits them into two tied groups.
- Scores are printed as exact numbers. Reading scores above 2^53 as floats, as JavaScript does,
  rounds them, and could show a rejected applicant as meeting the cutoff.

### Entry requirements

Three more fields set entry requirements. Each may be left out, but can't be null.

| Field | Example | Meaning |
|-|-|-|
| A program's `minimum_score` | `60` | Its cutoff is never lower, even if places stay empty. The default is 0 |
| A program's `minimum_results` | `{"english": 50, "interview": 0}` | The lowest passing result for each exam, weighted or not. 0 means that it must be sat |
| An applicant's `absent` | `["essay"]` | The exams that they didn't sit. A repeat counts once |

A program *needs* the exams that it weights above 0 or names in `minimum_results`. A choice is
*ineligible* if the applicant was absent from a needed exam, or is below its minimum result. It then
has no score, joins no tie and moves no cutoff, and their other choices keep their numbers.

### The first-choice bonus

A program can also have a `first_choice_bonus`, such as `5`. It's 0 if it's left out, and can't be
null. It's added once to the weighted sum of each applicant who puts that program first, and never
to an exam's result. That total is their score there for every purpose, including `minimum_score`
and the limit on a score. Someone whose score is too low for their first choice takes no bonus on to
the next. But an ineligible choice mustn't change anyone else's place, so *first* means their
highest eligible choice, which may not be choice 1. So failing an exam that choice 1 needs can earn
someone a bonus, and a place, at choice 2.

### When it fails

It exits with 1 if it refuses the round, and then prints only the first mistake, on standard error.
It refuses a round for any of these mistakes:

- The file isn't JSON in UTF-8, or a field is missing, unknown or repeated, or has a bad value.
- An id is used twice, or a choice is repeated or names no program.
- A needed exam is in neither `results` nor `absent`. That holds even if the choice is ineligible
  anyway, since a lost result or a misspelled exam could cost someone a place unnoticed.
- An exam is in both `results` and `absent`, even one that no program needs.
- An eligible choice scores above 9,223,372,036,854,775,806.

For a bad value in `results`, `weights` or `minimum_results`, or an exam that's named twice there,
it names the exam, as in `"applicants[0].results.essay, line 7": must be a whole number`. For a
file that isn't UTF-8, it gives the line and column of the first bad byte, both counted from 1.

It exits with 2 for a wrong option, an unreadable file or an unknown `--applicant`, and with 3 if
its answer or its help was lost.

### Time and memory

A million applicants with ten choices each, among 10,000 programs, took under 10 s and 1.5 GB
to place or compare, or to explain one person. Explaining everyone took 10 to 20 s and up to 6.5 GB,
and printed up to 2.7 GB.

## The library

To use it in another Stet project, run `stet add DIR uni/admissions` there, where DIR is this
folder, and write `import uni/admissions`. Any scope will do in place of `uni`. That project
can then be proved and released as usual. If it wants a rule against panics, write `must only panic
explicitly`, since `must not panic` there doesn't use the library's proof that its calls never do.

The library does no input or output. [admissions.stet](admissions.stet) lists its types and calls,
and [examples/library.stet](examples/library.stet) is a whole program that uses it.

| Call | What it does |
|-|-|
| `Round(programs, applicants)` | Checks and scores a round, or fails with a `Problem` |
| `place(round, :reject)` or `:admit` | Returns the cutoffs and placements |
| `compare(round)` | Returns who gains, and the programs under both policies |
| `explain(round, ties)` | Places the round once, and returns everyone's reasons |
| `explain_applicant(round, ties, id)` | Places the round, and returns one person's reasons, or none for an unknown id |

### Reading a round from JSON

**Don't read a round, a `Program` or an `Applicant` with `json.decode` or `json.try_decode`.** They
skip a field that they don't know, and take a null `minimum_results` as empty. So a misspelled or
null requirement is lost without a warning, and someone who failed the exam can be offered a place.
`Round` can't tell, since it only sees what was read.

Give the whole file's bytes to `json.decode_strict`, as below. This refuses just the rounds that the
command refuses, with a `json.Error` or a `Problem`.

```stet
import json { Json }
import uni/admissions { Applicant, Program, Round }

data RoundFile is Json { programs: List<Program>, applicants: List<Applicant> }

fn read_round(source: [u8]) -> Round {
  given = json.decode_strict<RoundFile>(source)
  Round(given.programs, given.applicants)
}
```

## What's proved

These hold for the library's five calls, on every input and under both policies. A *score* includes
any bonus, so two people with the same results may not be tied. A program *turns away* someone who
chose it and is eligible, but is offered a lower choice or nothing.

**The round** ([round.stet](src/admissions/round.stet),
[scoring.stet](src/admissions/scoring.stet), [requirements.stet](src/admissions/requirements.stet))

- A round is accepted exactly when no id is used twice, every choice names a program, nobody
  repeats a choice, every needed exam is in `results` or `absent`, no exam is in both, and no
  eligible choice scores above 9,223,372,036,854,775,806.
- A refusal names a mistake that the round really has, with the right applicant, program and exam.
- Every eligible choice has a score, and no other does. It's exactly the sum of the program's
  weights times the applicant's results, plus any bonus that they're due.
- A bonus is due only at the applicant's highest eligible choice, even if that isn't choice 1. So
  nobody gets a bonus at more than one program.

**The outcome** ([outcome.stet](src/admissions/outcome.stet),
[promises.stet](src/admissions/promises.stet))

- Nobody is offered a program unless they sat every exam that it needs, and reached its minimum
  results and its minimum score.
- Leaving an ineligible choice off someone's list would change no cutoff, and nobody else's offer.
- Everyone is placed in their highest eligible choice whose published cutoff they meet, and is
  unplaced only if there's none.
- If someone is offered a program, everyone who chose it, is eligible and has an equal or higher
  score there is offered it too, or a choice that they ranked higher. So a tie is never split.
- Under `reject`, no program makes more offers than it has places. Under `admit`, nobody gets into a
  program that higher scores have already filled, so only its last tied group can overflow.
- The cutoffs are as low as they can be. Lowering any of them, alone or together, would go below a
  minimum score or put more people in some program than the policy allows.
- A program with empty places turns away nobody who reached its minimum score. The one exception is
  under `reject`, when the best people that it turned away are a tied group too large to fit.
- Each cutoff is the greater of the program's minimum score and one point above the best score that
  it turned away, or just the minimum if it turned none away.
- Every program is listed with its own `capacity`. Its `admitted`, `lowest_admitted`,
  `empty_places` and `over_capacity` agree with the published offers, and `ties` is the policy that
  was asked for.

**The comparison** ([comparison.stet](src/admissions/comparison.stet))

- Admitting ties never raises a cutoff or gives anyone a worse place.
- `gains` has exactly the applicants whose offer differs between the policies, and the two lists of
  programs are those that `place` gives.

**The reasons** ([explanation.stet](src/admissions/explanation.stet),
[promises.stet](src/admissions/promises.stet))

- `explain` lists every choice of every applicant, in order, with its own score, the cutoff that
  `place` publishes, and the first status that applies, judged by the offers that `place` publishes.
- `unmet` has exactly the needed exams that were missed or failed, once each, with the right result
  and minimum, and sorted by name. It's empty just when the choice has a score.
- An `offered` choice is the published offer, and meets its cutoff. A choice that's
  `below_minimum_score`, `tie_rejected` or `below_cutoff` has a score below its cutoff.
- `tie_rejected` only appears under `reject`, for a tied group that's larger than the empty places.
- `explain_applicant` answers exactly when the id is in the round. It gives that applicant the same
  scores, cutoffs, statuses and unmet exams as `explain` does.

**There's always an answer.** All five calls end, and never crash, unless memory runs out. The other
four can't refuse a round that `Round` accepted.

The proofs start at the lists that `Round` is given, and stop at the values that the library
returns. They rely on the claims of Stet's standard library, and say nothing about time or memory.

## What's only tested

Tests check these statements on some inputs, but no proof covers them.

- The command reads its options and its JSON as described, prints what the library returned, exits
  with the right code and doesn't crash. It's only proved never to print through the Console, which
  couldn't report a lost write.
- Another project can add the library, call it and be released, with any one call or all.
- A site that reads a round as shown above accepts and refuses the same ones as the command.
- A refusal is worded as described, and is about the first of several mistakes.
- Sorting exams by name puts them in the order of their code points.
- The order of the programs and applicants changes nobody's place.
- Large rounds finish. The time and memory above were measured by hand.

That no result, weight, minimum, bonus or capacity is negative is checked at run time. The command
refuses such a file. The library's types can't hold such a number, so a caller that builds one
panics.

The tests also compare the cutoffs with two slow models, and test/large.py checks the built
program's whole output on rounds of 50,000 applicants or exams. [NOTES.md](NOTES.md) has the
rules that must always hold, and the decisions that the spec left open.

To check all of this, run `stet prove --thorough` and then `stet test --thorough --scripts`.
