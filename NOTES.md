# Notes

## Open questions about the spec
None.

## Rules that must always hold
1. I'm never offered a program whose requirements I miss: an exam that it needs, a minimum result
   or its minimum score.
2. My ineligible choice changes nobody else's place, and moves no cutoff.
3. If someone with my score clears a program's cutoff, and I'm eligible there, so do I.
4. I'm placed in my highest eligible choice whose cutoff I meet, and unplaced only if there's none.
5. A program never takes more people than it has places, except for one final tied group under the
   admit policy, and then only if a place was still free for that group.
6. No cutoff is higher than its program's minimum score and capacity require, so I'm never turned
   away needlessly.
7. My score at an eligible choice is exactly the sum of each weight times my result, plus any bonus
   that I'm due. It's never rounded or wrapped. An ineligible choice has no score.
8. The comparison names exactly those who get a better choice when ties are admitted, and nobody
   gets a worse one.
9. A round with no mistake always gets an answer, and a round with one never does.
10. The figures that are published beside a cutoff agree with the published offers.
11. My explanation is true, and agrees with the published offers and cutoffs.
12. I get a bonus at one program at most, which is my highest eligible choice. If my score is too
    low there, even for its minimum score, I don't take a bonus on to the next.
13. A project that adds the library as README.md says can be released, whichever calls it uses.
14. If I read a round as README.md says, a misspelled or null requirement is refused, and never
    dropped.
15. When a round is refused for a bad exam value or a bad byte, the message says where to find it.

## Other rules
- A place that's left empty by a rejected tie isn't offered to anyone with a lower score.
- A program with no places admits nobody, under either policy.
- One tie policy covers the whole round.
- A needed exam that's in neither `results` nor `absent` refuses the round even if that choice is
  ineligible anyway. Otherwise a lost result or a misspelled exam could cost someone a place
  unnoticed.
- An exam that's in both refuses the round even if no program needs it, or the applicant has no
  choices. The library reports it as `Problem.absent_with_result`.
- A round is also refused if an id is used twice, a choice is repeated or names no program, or the
  JSON has a field that we don't know. Ids and exam names are compared exactly, including case.
- A number in the JSON can't have a point or an exponent, so `90.0` is refused.
- A refusal is one line. It gives an exam's whole name, with the JSON's escapes read, and writes a
  control character as in `\x0a`.
- A value that isn't JSON at all, such as `NaN` or `070`, is a syntax error. Its refusal gives a
  position in the file, and not the exam.
- A bad byte is reported before any other mistake. Its column counts characters, and a byte-order
  mark isn't one. Half of a surrogate pair, such as `\ud800`, gets a line and a column too.
- A result or an absence that no chosen program needs is ignored.
- An applicant may have no choices, and is then unplaced, with no choices to explain.
- Only `minimum_score`, `minimum_results`, `first_choice_bonus` and `absent` may be left out of the
  JSON.
- A bonus can be as large as any other number. It only refuses the round if it takes someone's score
  over the limit.
- `--ties` has to be given exactly once, since the policy decides who gets in. `--applicant` can be
  given at most once.
- If a round has a mistake, `explain --applicant` reports that, whether or not the id is known.
- The order of the programs and applicants in the input changes nobody's place.
