# Admission cutoffs with ties

A library and a small command that find university admission cutoffs without a lottery. Each
program weights the exams in its own way, and each applicant ranks some programs. Cutoffs rise as
applicants move down their lists. When a group of equal scores only partly fits, the policy decides:

- `reject` turns the whole group away, even if that leaves places empty.
- `admit` takes the whole group, even if that exceeds the capacity.

## The command

    stet build
    tmp/main place examples/round.json --ties reject
    tmp/main compare examples/round.json

The input is JSON, from a file or from standard input (`-`). Every number is whole and at least 0,
and the favorite choice comes first. [examples/round.json](examples/round.json) has a tie in it.

```json
{
  "programs": [{"id": "physics", "capacity": 2, "weights": {"math": 3, "essay": 1}}],
  "applicants": [{"id": "ann", "results": {"math": 90, "essay": 60}, "choices": ["physics"]}]
}
```

Both commands print JSON, with programs and applicants in the input's order.

- **`place`** gives `programs` and `placements`.
  - A program has its `capacity`, `cutoff`, `lowest_admitted` score, and the counts `admitted`,
    `empty_places` and `over_capacity`. The cutoff is one point above the best score that it turned
    away, or 0 if it turned nobody away.
  - A placement has an `offer`, with the `program`, the `choice` (1 is the favorite) and the
    `score`. The offer is null for someone who meets none of their cutoffs.
- **`compare`** gives `gains`, which lists everyone who does better if ties are admitted, with their
  offer under each policy. Nobody does better if ties are rejected. `programs_if_rejected` and
  `programs_if_admitted` have each program's figures.

It exits with 1 if the round has a mistake, and then prints only the first one, on standard error.
It exits with 2 for a wrong option or an unreadable file, and with 3 if its answer was lost.

A million applicants with ten choices each, among 10,000 programs, took about 10 s and 1.4 GB.

## The library

To use it in another Stet project, run `stet add DIR uni/admissions` there, where DIR is this
folder, and write `import uni/admissions`. Any scope will do in place of `uni`.

The library does no input or output. [admissions.stet](admissions.stet) lists its types and calls,
and [examples/library.stet](examples/library.stet) is a whole program that uses it.

| Call | What it does |
|-|-|
| `Round(programs, applicants)` | Checks and scores a round, or fails with a `Problem` |
| `place(round, :reject)` or `:admit` | Returns the cutoffs and placements |
| `compare(round)` | Returns who gains, and the programs under both policies |

## What's proved

These hold for the library's three calls, on every input and under both policies.

**The round** ([round.stet](src/admissions/round.stet))

- A round is accepted exactly when no id is used twice, every choice names a program, nobody
  repeats a choice, no needed result is missing, and no choice scores above
  9,223,372,036,854,775,806.
- A refusal names a mistake that the round really has, with the right applicant, program and exam.
- Each score is exactly the sum of that program's weights times the applicant's results.

**The outcome** ([outcome.stet](src/admissions/outcome.stet),
[promises.stet](src/admissions/promises.stet))

- Everyone is placed in their highest choice whose published cutoff they meet, and is unplaced only
  if they meet none.
- If someone is offered a program, everyone who chose it and has an equal or higher score there is
  offered it too, or a choice that they ranked higher. So a tie is never split.
- Under `reject`, no program makes more offers than it has places. Under `admit`, nobody gets into a
  program that higher scores have already filled, so only its last tied group can overflow.
- No other cutoffs that keep to that rule are lower at any program.
- A program that turned anyone away has no empty places, unless the policy is `reject` and the best
  of those people are a tied group that's too large for them.
- Each cutoff is one point above the best score that the program turned away, or 0 if it turned
  nobody away.
- Every program is listed with its own `capacity`. Its `admitted`, `lowest_admitted`,
  `empty_places` and `over_capacity` agree with the published offers, and `ties` is the policy that
  was asked for.

**The comparison** ([comparison.stet](src/admissions/comparison.stet))

- Admitting ties never raises a cutoff or gives anyone a worse place.
- `gains` has exactly the applicants whose offer differs between the policies, and the two lists of
  programs are those that `place` gives.

**There's always an answer.** `Round`, `place` and `compare` end, and never crash, unless memory
runs out. `place` and `compare` can't refuse a round that `Round` accepted.

The proofs start at the lists that `Round` is given, and stop at the values that the library
returns. They rely on the claims of Stet's standard library, and say nothing about time or memory.

## What's only tested

- All of the command: its options and exit codes, reading and writing JSON, and that it prints what
  the library returned and doesn't crash.
- That another project can add the library and call it.
- The wording of a refusal, and that it's about the first of several mistakes.
- That the order of the programs and applicants changes nobody's place.
- That large rounds finish. The time and memory above were measured by hand.

That no result, weight or capacity is negative is checked at run time. The command refuses such a
file. The library's types can't hold such a number, so a caller that builds one panics.

The tests also compare the cutoffs with two slow models, and test/large.py checks the built
program's whole output on rounds of 50,000 applicants. [NOTES.md](NOTES.md) has the decisions that
the spec left open.
