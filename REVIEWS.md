# Reviews

## 2027-01-09, at 84bd9b8: no bug found

### For the owner to decide
README.md or NOTES.md names each of these rules, so none counts as a bug. But each could hurt someone.

1. **Failing an exam can win a place, from someone who really put the program first.** law has 1
   place and needs 50 in oral. art has 1 place and a bonus of 5. Both weight essay 1. ann (essay 70)
   chooses law, then art. bo (essay 68) chooses art. cy (essay 90, oral 90) chooses law. Under both
   policies:
   - If ann's oral is 50, she's unplaced, and bo is offered art with 73.
   - If it's 49, she's offered art as choice 2 with 75, and bo is unplaced.

   The ticket gives the bonus to "an applicant who puts that program first", and ann didn't. This is
   the open question in NOTES.md, which gives the cost of the strict reading but not this cost of
   the present one. Either the ticket's wording or rule 2 has to give way.
2. **Empty `weights` are accepted without a warning.** With 1 place and three applicants, `reject`
   admits nobody and `admit` takes all three, and both exit with 0. If an export lost a program's
   weights, that would be published. Should such a round be refused?
3. **A site that reads numbers as floats can contradict a rejection.** With 1 place and scores of
   9007199254740992 and 9007199254740994, the first is rightly `below_cutoff`, at a cutoff of
   9007199254740993. As floats, that score and cutoff are equal. It only matters above 2^53.

### What was tried
- 4,800 random rounds through all three commands, under both policies, against a separate model
  written in Python. They had many ties, bonuses beside entry requirements, scores near the limit,
  shuffled fields, and ids with quotes, braces, NUL and characters outside ASCII. Every answer and
  every refusal agreed.
- About 65 odd or broken files: repeated names, nulls, numbers at and past the limit, half a
  surrogate pair, other encodings, deep nesting, a file cut short, two rounds in one file, and the
  command's own output. Also wrong options, and ids that look like options.
- A link, pipes that don't block, pipes that stall for two minutes, closed streams, a full disk and
  a limit on the file's size. The answer was whole, or the exit code said that it wasn't.
- Awkward rounds of 300,000 applicants, programs or exams, such as one huge tie, sorted scores and
  one very long list. None took over 2 s. A million applicants with ten choices each kept to
  README.md's time and memory, and an explanation of 4.8 GB ran to its end.
- The library from another project. A `Round` can't be edited or forged, and changing the caller's
  lists afterwards doesn't change it. A negative bonus panics in the caller, as README.md says.

One small thing: a refusal for a bad result says `applicants[0].results.*`, without the exam's name.
