# Notes

## Open questions about the spec
- **Which number is published, when several cutoffs admit the same people?** The lowest: one point
  above the best score that the program turned away, or 0 if it turned nobody away. That number
  exists even for a program that ends up empty. The lowest admitted score is reported beside it.
- **What if an applicant chose a program that weights an exam they have no result for?** The whole
  round is refused, with the names. Counting the exam as 0 or dropping the choice would let a lost
  result or a misspelled exam cost someone a place unnoticed.
- **Is the tie policy set for each program?** No. One policy applies to the whole round.
- **Can a whole number be negative?** No. Results, weights and capacities start at 0.
- **Should a program with no weights, or only weights of 0, be refused?** It's accepted, as an open
  course might be, and scores everyone 0, so they're all one tie. But if its weights were just
  forgotten and it's oversubscribed, it takes everyone under `admit` and nobody under `reject`, with
  no warning. The alternative is to refuse the round.
- **Is `90.0` a whole number?** No. A number in the JSON can't have a point or an exponent, so a
  file from a tool that writes every number as a float is refused. The alternative is to accept it
  when its value is exactly whole.
- **Does the site need scores above 2^53?** They're printed exactly, as JSON numbers. A site that
  reads them as floats, as JavaScript does, would round them, and could show a rejected applicant as
  meeting the cutoff. The alternatives are to refuse such scores, or to print scores as text.

## Rules that must always hold
1. If someone with my score clears a program's cutoff, so do I.
2. I'm placed in my highest choice whose cutoff I meet, and unplaced only if I meet none.
3. A program never takes more people than it has places, except for one final tied group under the
   admit policy, and then only if a place was still free for that group.
4. No cutoff is higher than it has to be, so I'm never turned away needlessly.
5. My score is exactly the sum of each weight times my result. It's never rounded or wrapped.
6. The comparison names exactly those who get a better choice when ties are admitted, and nobody
   gets a worse one.
7. A round with no mistake always gets an answer, and a round with one never does.
8. The figures that are published beside a cutoff agree with the published offers.

## Other rules
- A place that's left empty by a rejected tie isn't offered to anyone with a lower score.
- A program with no places admits nobody, under either policy.
- A round is also refused if an id is used twice, a choice is repeated or names no program, or the
  JSON has a field that we don't know. Ids and exam names are compared exactly, including case.
- An exam whose weight is 0 needs no result, and a result that no chosen program weights is ignored.
- An applicant may have no choices, and is then unplaced.
- No field of the JSON may be left out.
- `--ties` has to be given exactly once, since the policy decides who gets in.
- The order of the programs and applicants in the input changes nobody's place.
