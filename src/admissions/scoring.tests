import ./round { Round }
import ./samples { Exams, applicant, program, strict_law }

fn by_exam(math: Whole, essay: Whole) -> ByExam { Map.of_pairs([("math", math), ("essay", essay)]) }

fn weighted_score(weights: ByExam, results: ByExam) -> Score? {
  ann = Applicant { id: "ann", results, choices: ["law"] }
  score_choice(ann, Set(), Program { id: "law", capacity: 1, weights }, is_first: true)
}

test "each result counts as many times as its weight" {
  expect weighted_score(by_exam(3, 1), by_exam(80, 50)) == 290
  expect weighted_score(by_exam(1, 3), by_exam(80, 50)) == 230
  expect weighted_score(Map(), by_exam(80, 50)) == 0
}

test "only an exam that has weight needs a result" {
  results: ByExam = Map.of_pairs([("math", 80), ("art", 99)])
  expect weighted_score(by_exam(2, 0), results) == 160
  expect weighted_score(by_exam(2, 1), results) fails :missing_result("ann", "law", "essay")
}

test "scores that a float would confuse stay apart" {
  expect weighted_score(by_exam(1, 1), by_exam(1 << 53, 1)) == 9_007_199_254_740_993
}

test "a score that doesn't fit is refused" {
  expect weighted_score(by_exam(1, 1), by_exam(max_score - 1, 1)) == max_score
  expect weighted_score(by_exam(1, 1), by_exam(max_score, 1)) fails :score_too_large("ann", "law")
  expect weighted_score(by_exam(1 << 32, 0), by_exam(1 << 32, 0)) fails :score_too_large(
    "ann",
    "law",
  )
}

fn score_at_law(results: Exams, absent: List<Text> = []) -> Score? {
  ann = applicant("ann", ["law"], math: none, essay: none, other_results: results, absent: absent)
  score_choice(ann, Set.of(absent), strict_law(), is_first: true)
}

test "a minimum result has to be reached, and adds nothing to the score" {
  expect score_at_law([("essay", 70), ("english", 50), ("interview", 0)]) == 140
  expect score_at_law([("essay", 70), ("english", 49), ("interview", 99)]) is none
}

test "an absence only matters if the exam is weighted above 0 or has a minimum, even of 0" {
  expect score_at_law([("english", 50), ("interview", 0)], absent: ["essay"]) is none
  expect score_at_law([("essay", 70), ("interview", 0)], absent: ["english"]) is none
  expect score_at_law([("essay", 70), ("english", 50)], absent: ["interview"]) is none
  expect score_at_law([("essay", 70), ("english", 50), ("interview", 0)], ["music", "art"]) == 140
}

test "only an eligible choice can have too large a score" {
  expect score_at_law([
    ("essay", max_score),
    ("english", 50),
    ("interview", 0),
  ]) fails :score_too_large("ann", "law")
  expect score_at_law([("essay", max_score), ("english", 49), ("interview", 0)]) is none
}

test "a needed exam has to be accounted for, even if the choice is ineligible anyway" {
  expect score_at_law([("essay", 70), ("english", 50)]) fails :missing_result(
    "ann",
    "law",
    "interview",
  )
  expect score_at_law([("english", 49), ("interview", 0)]) fails :missing_result(
    "ann",
    "law",
    "essay",
  )
  expect score_at_law([], absent: ["essay"]) fails :missing_result("ann", "law", "english")
}

// One applicant's score at each of their choices.
fn scores_of(ann: Applicant, offered: List<Program>) -> List<Int?> {
  Round(offered, [ann]).market.applications[0]
    .map(application => application.score.map(score => Int(score)))
}

test "a bonus is added once, unweighted, and only at the first choice" {
  generous = [
    program("physics", 2, math: 3, essay: 1, bonus: 5),
    program("law", 5, essay: 2, bonus: 5),
  ]
  expect scores_of(applicant("ann", ["physics", "law"], math: 80, essay: 50), generous)
    == [295, 100]
  expect scores_of(applicant("ann", ["law", "physics"], math: 80, essay: 50), generous)
    == [105, 290]
  expect scores_of(applicant("ann", [], math: 80, essay: 50), generous).is_empty()
}

test "a first choice that has no bonus, no places or too high a minimum score is still first" {
  law = program("law", 1, essay: 1)
  first = each(law, Program { ..law, capacity: 0 }, Program { ..law, minimum_score: 99 })
  art = program("art", 1, essay: 1, bonus: 5)
  expect scores_of(applicant("ann", ["law", "art"], essay: 50), [first, art]) == [50, 50]
}

test "the bonus passes over ineligible choices, and doesn't help to reach a minimum result" {
  ann = applicant("ann", ["a", "b", "c", "d"], math: 49, essay: 70, absent: ["oral"])
  var offered = ann.choices.map(id => program(id, 1, essay: 1, bonus: 5))
  offered[0].minimum_results["math"] = 50
  offered[1].weights["oral"] = 1
  expect scores_of(ann, offered) == [none, none, 75, 70]
}

test "the limit on a score applies with the bonus in it" {
  ann = applicant("ann", ["law"], essay: 9_223_372_036_854_775_800)
  expect scores_of(ann, [program("law", 1, essay: 1, bonus: 6)]) == [9_223_372_036_854_775_806]
  expect Round(
    [program("law", 1, essay: 1, bonus: each(7, 8, Int.max_value()))],
    [ann],
  ) fails :score_too_large("ann", "law")
}

test "a bonus that nobody is due can't be too large" {
  ann = applicant("ann", ["a", "b", "c"], essay: 70)
  var offered = ann.choices.map(id => program(id, 1, essay: 1, bonus: Int.max_value()))
  offered[0].minimum_results["math"] = 1
  offered[1].first_choice_bonus = 1
  expect scores_of(ann, offered) == [none, 71, 70]
}

test "of one choice's mistakes, the one at the earlier weight is reported" {
  law = program("law", 1, math: 2, essay: 2)
  ann = applicant("ann", ["law"], math: max_score, essay: none)
  bo = applicant("bo", ["law"], math: none, essay: max_score)
  expect Round([law], [ann]) fails :score_too_large("ann", "law")
  expect Round([law], [bo]) fails :missing_result("bo", "law", "math")
}

test "a missing result is reported before a bonus that's too large" {
  law = program("law", 1, math: 1, essay: 1, bonus: 1)
  ann = applicant("ann", ["law"], math: max_score, essay: none)
  expect Round([law], [ann]) fails :missing_result("ann", "law", "essay")
}

test "with no result for a minimum, a missing weighted result is reported, and not the sum" {
  law = program("law", 1, math: 2, essay: 2, minimum_results: [("oral", 0)])

  ann = applicant("ann", ["law"], math: max_score, essay: none)
  expect Round([law], [ann]) fails :missing_result("ann", "law", "essay")
}
