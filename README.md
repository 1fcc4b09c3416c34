# Admission cutoffs with ties

A library and a small command that find university admission cutoffs without a lottery. Each
program weights the exams in its own way, and each applicant ranks some programs. Cutoffs rise as
applicants move down their lists. When a group of equal scores only partly fits, the policy decides:

- `reject` turns the whole group away, even if that leaves places empty.
- `admit` takes the whole group, even if that exceeds the capacity.

## The command

    stet build
    tmp/main place examples/round.json --ties reject
    tmp/main compare examples/round.json

The input is JSON, from a file or from standard input (`-`). Every number is whole and at least 0,
and the favorite choice comes first. [examples/round.json](examples/round.json) has a tie in it.

```json
{
  "programs": [{"id": "physics", "capacity": 2, "weights": {"math": 3, "essay": 1}}],
  "applicants": [{"id": "ann", "results": {"math": 90, "essay": 60}, "choices": ["physics"]}]
}
```

Both commands print JSON, with programs and applicants in the input's order.

- **`place`** gives `programs` and `placements`.
  - A program has its `capacity`, `cutoff`, `lowest_admitted` score, and the counts `admitted`,
    `empty_places` and `over_capacity`. The cutoff is one point above the best score that it turned
    away, or 0 if it turned nobody away.
  - A placement has an `offer`, with the `program`, the `choice` (1 is the favorite) and the
    `score`. The offer is null for someone who meets none of their cutoffs.
- **`compare`** gives `gains`, which lists everyone who does better if ties are admitted, with their
  offer under each policy. Nobody does better if ties are rejected. `programs_if_rejected` and
  `programs_if_admitted` have each program's figures.

It exits with 1 if the round has a mistake, and then prints only the first one, on standard error.
It exits with 2 for a wrong option or an unreadable file, and with 3 if the output was lost.

A million applicants with ten choices each, among 10,000 programs, took about 10 s and 1.4 GB.

## The library

The library is src/admissions/, which does no input or output.
[examples/library.stet](examples/library.stet) is a whole program that uses it.

| Call | What it does |
|-|-|
| `Round(programs, applicants)` | Checks and scores a round, or fails with a `Problem` |
| `place(round, :reject)` or `:admit` | Returns the cutoffs and placements |
| `compare(round)` | Returns who gains, and the programs under both policies |

## What's proved

For every round that the library accepts and every answer that it returns:

- Each score is exactly the sum of that program's weights times the applicant's results.
- Everyone is placed in their highest choice whose published cutoff they meet, and is unplaced only
  if they meet none. So equal scores at a program both clear its cutoff or both miss it.
- Under `reject`, no program has more people than places. Under `admit`, nobody gets into a program
  that higher scores have already filled, so only its last tied group can overflow.
- No other cutoffs that keep to that rule are lower at any program, and the search for them ends.
- Each program's `admitted` is the number of people that the cutoffs place there.
- Admitting ties never raises a cutoff or gives anyone a worse place. `gains` has exactly the
  applicants whose offer differs between the policies.

## What's only tested

- Which rounds are refused and which are accepted, and the messages.
- A program's reported `capacity`, `lowest_admitted`, `empty_places` and `over_capacity`.
- Reading and writing JSON, the command line, and speed.
- That the library doesn't crash. Its indexes and sums are checked at run time where needed.

The tests also compare the cutoffs with two slow models, and test/large.py checks the built
program's whole output on rounds of 50,000 applicants. [NOTES.md](NOTES.md) has the decisions that
the spec left open.
