# Notes

## Open questions about the spec
None.

## Rules that must always hold
1. I'm never offered a program whose requirements I miss: an exam that it needs, a minimum result
   or its minimum score.
2. My ineligible choice has no score, changes nobody else's place, and moves no cutoff.
3. If someone with my score or a lower one clears a program's cutoff, and I'm eligible there, so do
   I. So a place that a rejected tie leaves empty never goes to a lower score.
4. I'm placed in my highest eligible choice whose cutoff I meet, and unplaced only if there's none.
5. A program never takes more people than it has places, except for one final tied group under the
   admit policy, and then only if a place was still free for that group. So a program with no places
   admits nobody.
6. No cutoff is higher than its program's minimum score and capacity require, so I'm never turned
   away needlessly.
7. My score at an eligible choice is exactly the sum of each weight times my result, and is never
   rounded or wrapped. Only my highest eligible choice adds its bonus, even if my score is too low
   there, so I get one bonus at most.
8. The comparison names exactly those who get a better choice when ties are admitted, and nobody
   gets a worse one.
9. A round with no mistake always gets an answer, and a round with one never does.
10. My explanation and each program's figures are true, and agree with the published offers and
    cutoffs.
11. When a round is refused for a bad exam value or a bad byte, the message says where to find it.
12. A project that adds the library as README.md says can be released, whichever calls it uses.
13. If I read a round as README.md says, a misspelled or null requirement is refused, and never
    dropped.

## Other rules
- Ids and exam names are compared exactly, including case.
- A result or an absence that no chosen program needs is ignored.
- An applicant may have no choices, and is then unplaced, with no choices to explain.
- A number in the JSON can't have a point or an exponent, so `90.0` is refused.
- A refusal is one line. It gives an exam's whole name, with the JSON's escapes read, and writes a
  control character as in `\x0a`.
- A value that isn't JSON at all, such as `NaN` or `070`, is refused with a line and a column, and
  without the exam's name. So is half of a surrogate pair, such as `\ud800`.
- A bad byte's column counts characters, and a byte-order mark isn't one.
- A bad byte is reported before any other mistake, and any mistake in the round is reported before
  an unknown `--applicant`.
- One tie policy covers the whole round and decides who gets in, so `--ties` has to be given exactly
  once. `--applicant` can be given at most once.
