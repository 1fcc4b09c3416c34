# Reviews

## 2027-01-09, at a89ee7e: one bug

### Bug: a project that uses the library can't be released
**Input.** Follow README.md's steps, with the library's own example. LIB is this folder.

    stet new site tool empty
    cd site
    stet add "$LIB" uni/admissions
    sed 's|^import admissions|import uni/admissions|' "$LIB/examples/library.stet" > src/main.stet
    stet release

**The right answer** is a release in out/. SPEC.md asks for a library for the admissions site,
README.md says that these steps let another project use it, and a release is how a Stet program
ships. The caller has no claims of its own, and released before the library was added.

**What happened.** It exits with 1, builds nothing, and ends with:

    release: FAILED: the claim at deps/uni.admissions/src/admissions/proofs/search.stet:129 isn't proved.

- It fails if the caller uses any one of `place`, `compare`, `explain` and `explain_applicant`, and
  in a server as well as in a command. A caller that only uses `Round` is released.
- The caller's `stet prove` fails on the same line. It didn't help to try again, to add
  `--thorough`, to run `stet prove deps` first, or to copy in this project's proofs/found/.
- The caller's `stet run`, `stet build` and `stet prove deps` pass. So do this project's own
  `stet prove --thorough` and `stet release`. test/library.sh only uses `stet run`.
- It isn't new. It also fails at 28556e5, which first let other projects add the library.

I saw no wrong cutoff, offer or reason.

### For the owner to decide
- **A site that reads its own JSON can lose a requirement without a warning.** The proofs start at
  the lists that `Round` is given, and only the command is sure to read strictly. Say that law has
  1 place and weights essay 1, and ann (essay 10) chooses it. If its `minimum_results` of 50 in essay
  is misspelled `minimum_result`, or is null, the command refuses the file. A site that reads the
  library's `Program` with `json.decode` accepts it, and ann is offered law. Should README.md tell
  sites to use `json.decode_strict`?
- Of the earlier review's three points, only the first is still open. The ticket for entry
  requirements (67cd0ca) settled the other two, and README.md has the warnings that it asked for.

### What else was tried
- Older versions, at 28556e5 and c60cd93. On 600 random rounds without the newer fields, and two of
  300,000 applicants, today's command printed the same bytes, about as fast. The callers in their
  test/library.sh still work.
- In another project, an `Outcome`, a `Comparison` and an `Explanation` read back from JSON unchanged.
- About 50 more odd files: names that are only repeated once their escapes are read, fields that are
  nearly spelled right, numbers as text, lists in place of objects, and terminal codes in an id.
  Also 19 ids for `--applicant`, such as `null`, `none`, `help` and one with a space at its end.
- An input of over 4 GiB, from a file and from a pipe. A named pipe, a folder, a file named `-`, and
  one whose name isn't UTF-8.
- 20 large rounds that were meant to be slow, of up to 400,000 applicants: scores that are multiples
  of 2^32, long ids that are nearly equal, 300 choices each, a tie of 50,000 that 100 programs reject
  in turn, a ring of applicants who displace each other, 500 weights, and 200 absences each. None
  took over 6 s.

## 2027-01-09, at 84bd9b8: no bug found

### For the owner to decide
README.md or NOTES.md names each of these rules, so none counts as a bug. But each could hurt someone.

1. **Failing an exam can win a place, from someone who really put the program first.** law has 1
   place and needs 50 in oral. art has 1 place and a bonus of 5. Both weight essay 1. ann (essay 70)
   chooses law, then art. bo (essay 68) chooses art. cy (essay 90, oral 90) chooses law. Under both
   policies:
   - If ann's oral is 50, she's unplaced, and bo is offered art with 73.
   - If it's 49, she's offered art as choice 2 with 75, and bo is unplaced.

   The ticket gives the bonus to "an applicant who puts that program first", and ann didn't. This is
   the open question in NOTES.md, which gives the cost of the strict reading but not this cost of
   the present one. Either the ticket's wording or rule 2 has to give way.
2. **Empty `weights` are accepted without a warning.** With 1 place and three applicants, `reject`
   admits nobody and `admit` takes all three, and both exit with 0. If an export lost a program's
   weights, that would be published. Should such a round be refused?
3. **A site that reads numbers as floats can contradict a rejection.** With 1 place and scores of
   9007199254740992 and 9007199254740994, the first is rightly `below_cutoff`, at a cutoff of
   9007199254740993. As floats, that score and cutoff are equal. It only matters above 2^53.

### What was tried
- 4,800 random rounds through all three commands, under both policies, against a separate model
  written in Python. They had many ties, bonuses beside entry requirements, scores near the limit,
  shuffled fields, and ids with quotes, braces, NUL and characters outside ASCII. Every answer and
  every refusal agreed.
- About 65 odd or broken files: repeated names, nulls, numbers at and past the limit, half a
  surrogate pair, other encodings, deep nesting, a file cut short, two rounds in one file, and the
  command's own output. Also wrong options, and ids that look like options.
- A link, pipes that don't block, pipes that stall for two minutes, closed streams, a full disk and
  a limit on the file's size. The answer was whole, or the exit code said that it wasn't.
- Awkward rounds of 300,000 applicants, programs or exams, such as one huge tie, sorted scores and
  one very long list. None took over 2 s. A million applicants with ten choices each kept to
  README.md's time and memory, and an explanation of 4.8 GB ran to its end.
- The library from another project. A `Round` can't be edited or forged, and changing the caller's
  lists afterwards doesn't change it. A negative bonus panics in the caller, as README.md says.

One small thing: a refusal for a bad result says `applicants[0].results.*`, without the exam's name.
