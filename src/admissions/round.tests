import ./samples { applicant, program }
import ./scores { Whole, max_score }

const programs: List<Program> = [program("physics", 2, 3, 1), program("law", 5, 0, 2)]

test "each choice is scored by its own program's weights" {
  round = Round(programs, [applicant("ann", 80, 50, ["law", "physics"]), applicant("bo", 1, 1, [])])
  expect round.market.capacities == [2, 5]
  expect round.market.choices[0]
    == [Application { program: 1, score: 100 }, Application { program: 0, score: 290 }]
  expect round.market.choices[1].is_empty()
}

test "an id can only be used once" {
  ann = applicant("ann", 80, 50, ["law"])
  expect Round(programs + [program("law", 1, 1, 1)], []) fails :repeated_program("law")
  expect Round(programs, [ann, ann]) fails :repeated_applicant("ann")
}

test "a choice has to name a program, and only once" {
  expect Round(programs, [applicant("ann", 1, 1, ["Law"])]) fails :unknown_program("ann", "Law")
  expect Round(programs, [
    applicant("ann", 1, 1, ["law", "physics", "law"]),
  ]) fails :repeated_choice("ann", "law")
}

test "a missing result only matters at a chosen program that weights it" {
  ann = Applicant { id: "ann", results: Map.of_pairs([("essay", 50)]), choices: ["law"] }
  expect Round(programs, [ann]).market.choices[0][0].score == 100
  expect Round(programs, [Applicant { ..ann, choices: ["law", "physics"] }]) fails :missing_result(
    "ann",
    "physics",
    "math",
  )
}

test "an ineligible choice keeps its position, and a repeated absence counts once" {
  ann = Applicant {
    id: "ann",
    results: Map.of_pairs([("essay", 50)]),
    choices: ["physics", "law"],
    absent: ["math", "math"],
  }

  expect Round(programs, [ann]).market.choices[0]
    == [Application { program: 0, score: none }, Application { program: 1, score: 100 }]
}

test "nobody can be absent from an exam that they have a result for, even if nothing needs it" {
  ann = Applicant { ..applicant("ann", 80, 50, each(["law"], [])), absent: ["art", "math"] }
  expect Round(programs, [ann]) fails :absent_with_result("ann", "math")
}

test "a score that doesn't fit is refused" {
  expect Round(programs, [applicant("ann", 1 << 62, 0, ["physics"])]) fails :score_too_large(
    "ann",
    "physics",
  )
}

fn with_bonus(take given: Program, first_choice_bonus: Whole) -> Program {
  Program { ..given, first_choice_bonus }
}

// One applicant's score at each of their choices.
fn scores_of(ann: Applicant, offered: List<Program>) -> List<Int?> {
  Round(offered, [ann]).market.choices[0].map(choice => choice.score.map(score => Int(score)))
}

test "a bonus is added once, unweighted, and only at the first choice" {
  generous = programs.map(given => with_bonus(given, 5))
  expect scores_of(applicant("ann", 80, 50, ["physics", "law"]), generous) == [295, 100]
  expect scores_of(applicant("ann", 80, 50, ["law", "physics"]), generous) == [105, 290]
  expect scores_of(applicant("ann", 80, 50, []), generous).is_empty()
}

test "a first choice that has no bonus, no places or too high a minimum score is still first" {
  law = program("law", 1, 0, 1)
  first = each(law, Program { ..law, capacity: 0 }, Program { ..law, minimum_score: 99 })
  art = with_bonus(program("art", 1, 0, 1), 5)
  expect scores_of(applicant("ann", 0, 50, ["law", "art"]), [first, art]) == [50, 50]
}

test "the bonus passes over ineligible choices, and doesn't help to reach a minimum result" {
  ann = Applicant { ..applicant("ann", 49, 70, ["a", "b", "c", "d"]), absent: ["oral"] }
  var offered = ann.choices.map(id => with_bonus(program(id, 1, 0, 1), 5))
  offered[0].minimum_results["math"] = 50
  offered[1].weights["oral"] = 1
  expect scores_of(ann, offered) == [none, none, 75, 70]
}

test "the limit on a score applies with the bonus in it" {
  law = program("law", 1, 0, 1)
  ann = applicant("ann", 0, 9_223_372_036_854_775_800, ["law"])
  expect scores_of(ann, [with_bonus(law, 6)]) == [9_223_372_036_854_775_806]
  expect Round([with_bonus(law, each(7, 8, Int.max_value()))], [ann]) fails :score_too_large(
    "ann",
    "law",
  )
}

test "a bonus that nobody is due can't be too large" {
  ann = applicant("ann", 0, 70, ["a", "b", "c"])
  var offered = ann.choices.map(id => with_bonus(program(id, 1, 0, 1), Int.max_value()))
  offered[0].minimum_results["math"] = 1
  offered[1].first_choice_bonus = 1
  expect scores_of(ann, offered) == [none, 71, 70]
}

test "of several mistakes, the first is reported" {
  lost = applicant("ann", 1, 1, ["art", "law", "law"])
  undecided = applicant("bo", 1, 1, ["law", "law", "art"])
  expect Round(programs + programs, [lost]) fails :repeated_program("physics")
  expect Round(programs, [lost, undecided, lost]) fails :unknown_program("ann", "art")
  expect Round(programs, [undecided, lost]) fails :repeated_choice("bo", "law")
}

test "of an applicant's mistakes, the one at their higher choice is reported" {
  ann = Applicant { id: "ann", results: Map(), choices: ["law", each("art", "law")] }
  expect Round(programs, [ann]) fails :missing_result("ann", "law", "essay")
}

test "of one choice's mistakes, the one at the earlier weight is reported" {
  law = program("law", 1, 2, 2)
  ann = Applicant { id: "ann", results: Map.of_pairs([("math", max_score)]), choices: ["law"] }
  bo = Applicant { id: "bo", results: Map.of_pairs([("essay", max_score)]), choices: ["law"] }
  expect Round([law], [ann]) fails :score_too_large("ann", "law")
  expect Round([law], [bo]) fails :missing_result("bo", "law", "math")
}

test "a missing result is reported before a bonus that's too large" {
  law = with_bonus(program("law", 1, 1, 1), 1)
  ann = Applicant { id: "ann", results: Map.of_pairs([("math", max_score)]), choices: ["law"] }
  expect Round([law], [ann]) fails :missing_result("ann", "law", "essay")
}

test "with no result for a minimum, a missing weighted result is reported, and not the sum" {
  law = Program { ..program("law", 1, 2, 2), minimum_results: Map.of_pairs([("oral", 0)]) }
  ann = Applicant { id: "ann", results: Map.of_pairs([("math", max_score)]), choices: ["law"] }
  expect Round([law], [ann]) fails :missing_result("ann", "law", "essay")
}

test "an odd round is accepted if it has no mistake" {
  // Ids are compared exactly, and a program's id may be an applicant's too.
  odd_programs = [program("", 0, 0, 0), program("law", 1, 1, 0), program("Law", 1, 0, 1)]
  odd_applicants = [
    Applicant { id: "", results: Map(), choices: [""] },
    Applicant { id: " ", results: Map(), choices: [] },
    applicant("law", max_score, max_score, ["law", "Law", ""]),
    applicant("Law", Int.max_value(), 0, ["Law"]),
  ]
  expect Round(odd_programs, odd_applicants) succeeds
}
