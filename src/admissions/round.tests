import ./numbers { max_score }
import ./samples { applicant, program }

const programs: List<Program> = [
  program("physics", 2, math: 3, essay: 1),
  program("law", 5, essay: 2),
]

test "each choice is scored by its own program's weights" {
  round = Round(programs, [
    applicant("ann", ["law", "physics"], math: 80, essay: 50),
    applicant("bo", [], math: 1, essay: 1),
  ])
  expect round.market.capacities == [2, 5]
  expect round.market.applications[0]
    == [Application { program: 1, score: 100 }, Application { program: 0, score: 290 }]
  expect round.market.applications[1].is_empty()
}

test "an id can only be used once" {
  ann = applicant("ann", ["law"], math: 80, essay: 50)
  expect Round(programs + [program("law", 1, math: 1, essay: 1)], []) fails :repeated_program("law")
  expect Round(programs, [ann, ann]) fails :repeated_applicant("ann")
}

test "a choice has to name a program, and only once" {
  expect Round(programs, [applicant("ann", ["Law"], math: 1, essay: 1)]) fails :unknown_program(
    "ann",
    "Law",
  )
  expect Round(programs, [
    applicant("ann", ["law", "physics", "law"], math: 1, essay: 1),
  ]) fails :repeated_choice("ann", "law")
}

test "a missing result only matters at a chosen program that weights it" {
  ann = applicant("ann", ["law"], math: none, essay: 50)
  expect Round(programs, [ann]).market.applications[0][0].score == 100
  expect Round(programs, [Applicant { ..ann, choices: ["law", "physics"] }]) fails :missing_result(
    "ann",
    "physics",
    "math",
  )
}

test "an ineligible choice keeps its position, and a repeated absence counts once" {
  ann = applicant("ann", ["physics", "law"], math: none, essay: 50, absent: ["math", "math"])
  expect Round(programs, [ann]).market.applications[0]
    == [Application { program: 0, score: none }, Application { program: 1, score: 100 }]
}

test "nobody can be absent from an exam that they have a result for, even if nothing needs it" {
  ann = applicant("ann", each(["law"], []), math: 80, essay: 50, absent: ["art", "math"])
  expect Round(programs, [ann]) fails :absent_with_result("ann", "math")
}

test "a score that doesn't fit is refused" {
  expect Round(programs, [applicant("ann", ["physics"], math: 1 << 62)]) fails :score_too_large(
    "ann",
    "physics",
  )
}

test "of several mistakes, the first is reported" {
  lost = applicant("ann", ["art", "law", "law"], math: 1, essay: 1)
  undecided = applicant("bo", ["law", "law", "art"], math: 1, essay: 1)
  expect Round(programs + programs, [lost]) fails :repeated_program("physics")
  expect Round(programs, [lost, undecided, lost]) fails :unknown_program("ann", "art")
  expect Round(programs, [undecided, lost]) fails :repeated_choice("bo", "law")
}

test "of an applicant's mistakes, the one at their higher choice is reported" {
  ann = applicant("ann", ["law", each("art", "law")], math: none, essay: none)
  expect Round(programs, [ann]) fails :missing_result("ann", "law", "essay")
}

test "an odd round is accepted if it has no mistake" {
  // Ids are compared exactly, and a program's id may be an applicant's too.
  odd_programs = [program("", 0), program("law", 1, math: 1), program("Law", 1, essay: 1)]
  odd_applicants = [
    applicant("", [""], math: none, essay: none),
    applicant(" ", [], math: none, essay: none),
    applicant("law", ["law", "Law", ""], math: max_score, essay: max_score),
    applicant("Law", ["Law"], math: Int.max_value()),
  ]
  expect Round(odd_programs, odd_applicants) succeeds
}
