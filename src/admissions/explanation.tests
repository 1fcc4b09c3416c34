import ./comparison { compare }
import ./samples { applicant, missed_essay_round, program }

fn statuses(round: Round, ties: Policy) -> List<List<Status>> {
  explain(round, ties).applicants.map(reasons => reasons.choices.map(reason => reason.status))
}

fn cutoffs(round: Round, ties: Policy) -> List<Whole> {
  place(round, ties).programs.map(listed => listed.cutoff)
}

test "an absence makes a choice ineligible, and the next one keeps its number" {
  round = missed_essay_round()
  unmet = [Unmet { exam: "essay", result: none, minimum: 0 }]
  expect explain(round, each(Policy.all)).applicants[0].choices == [
    Reason { program: "law", choice: 1, score: none, cutoff: 0, status: :ineligible, unmet },
    Reason { program: "physics", choice: 2, score: 80, cutoff: 0, status: :offered, unmet: [] },
  ]
}

test "a failed exam makes a choice ineligible, however high its score would be" {
  law = program("law", 1, essay: 1, minimum_results: [("english", 50)])
  round = Round(
    [law],
    [
      applicant("ann", ["law"], math: none, essay: 70, other_results: [("english", 50)]),
      applicant("bo", ["law"], math: none, essay: 70, other_results: [("english", 49)]),
      applicant("cy", ["law"], math: none, essay: 99, other_results: [("english", 10)]),
    ],
  )
  ties = each(Policy.all)
  expect statuses(round, ties) == [[:offered], [:ineligible], [:ineligible]]
  expect cutoffs(round, ties) == [0] and compare(round).gains.is_empty()
  expect explain(round, ties).applicants[1].choices[0].unmet
    == [Unmet { exam: "english", result: 49, minimum: 50 }]
}

test "one point below the minimum score isn't a rejected tie, though places are empty" {
  art = program("art", 3, essay: 1, minimum_score: 60)
  round = Round([art], [applicant("ann", ["art"], essay: 60), applicant("bo", ["art"], essay: 59)])
  ties = each(Policy.all)
  expect statuses(round, ties) == [[:offered], [:below_minimum_score]]
  expect explain(round, ties).applicants[1].choices[0].score == 59
}

// Bo and Cy tie for the second place in law.
fn law_and_art() -> Round {
  Round(
    [program("law", 2, essay: 1, minimum_score: 50), program("art", 1, essay: 1)],
    [
      applicant("ann", ["law", "art"], essay: 90),
      applicant("bo", ["law", "art"], essay: 80),
      applicant("cy", ["law"], essay: 80),
      applicant("di", ["law", "art"], essay: 70),
      applicant("ed", ["law"], essay: 40),
    ],
  )
}

test "only the best scores that were turned away are a rejected tie" {
  expect cutoffs(law_and_art(), :reject) == [81, 71]
  expect statuses(law_and_art(), :reject) == [
    [:offered, :not_needed],
    [:tie_rejected, :offered],
    [:tie_rejected],
    [:below_cutoff, :below_cutoff],
    [:below_minimum_score],
  ]
}

test "admitting the tie changes the reasons of those who gain" {
  expect cutoffs(law_and_art(), :admit) == [71, 0]
  expect compare(law_and_art()).gains.map(gain => gain.applicant) == ["bo", "cy", "di"]
  expect statuses(law_and_art(), :admit) == [
    [:offered, :not_needed],
    [:offered, :not_needed],
    [:offered],
    [:below_cutoff, :offered],
    [:below_minimum_score],
  ]
}

test "a tie at a full program is just below the cutoff" {
  tied = [
    applicant("ann", ["law"], essay: 90),
    applicant("bo", ["law"], essay: 80),
    applicant("cy", ["law"], essay: 80),
  ]
  round = Round([program("law", 1, essay: 1)], tied)
  ties = each(Policy.all)
  expect cutoffs(round, ties) == [81]
  expect statuses(round, ties) == [[:offered], [:below_cutoff], [:below_cutoff]]
}

test "a choice that wasn't needed still lists its unmet exams" {
  law = program("law", 1, math: 1, minimum_results: [("math", 40), ("interview", 0)])
  ann = applicant("ann", ["art", "law"], math: 30, essay: none, absent: ["essay", "interview"])
  unmet = [
    Unmet { exam: "interview", result: none, minimum: 0 },
    Unmet { exam: "math", result: 30, minimum: 40 },
  ]
  round = Round([program("art", 1, math: 1), law], [ann])
  expect explain(round, each(Policy.all)).applicants[0].choices == [
    Reason { program: "art", choice: 1, score: 30, cutoff: 0, status: :offered, unmet: [] },
    Reason { program: "law", choice: 2, score: none, cutoff: 0, status: :not_needed, unmet },
  ]
}

test "one applicant's reasons come from the whole round" {
  round = law_and_art()
  ties = each(Policy.all)
  for reasons in explain(round, ties).applicants {
    expect explain_applicant(round, ties, reasons.applicant) == reasons
  }

  expect explain_applicant(round, ties, each("zed", "Ann", "")) is none
}

test "an applicant with no choices is listed, with no reasons" {
  expect explain(Round([], [applicant("ann", [], essay: 1)]), :admit)
    == Explanation { ties: :admit, applicants: [Reasons { applicant: "ann", choices: [] }] }
}
