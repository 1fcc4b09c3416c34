// Works out an applicant's score at a program, in exact whole numbers.

// One less than the largest Int, so that a cutoff can always be set above a score.
pub const max_score = 9_223_372_036_854_775_806

pub type Whole = Int where 0 <= it
pub type Score = Int where 0 <= it <= max_score

// A program's weights or an applicant's results, by the name of the exam.
pub type ByExam = Map<Text, Whole>

pub type ScoreProblem = missing_result(exam: Text) | too_large

// The sum of each weight times its result, in arithmetic that has no limit.
pub spec fn exact_score(weights: ByExam, results: ByExam) -> Int {
  weights.entry_list().sum(weight => weight.value * (results.get(weight.key) else 0))
}

// An exam whose weight is 0 can't change the score, so it needs no result.
pub spec fn has_needed_results(weights: ByExam, results: ByExam) -> Bool {
  every exam, weight in weights { weight == 0 or results.has(exam) }
}

pub spec fn lacks_result(weights: ByExam, results: ByExam, exam: Text) -> Bool {
  (weights.get(exam) else 0) > 0 and not results.has(exam)
}

pub fn weighted_score(weights: ByExam, results: ByExam) -> Score fails ScoreProblem {
  // **Exact scores.** A score is the exact weighted sum. It's refused only if a result is missing
  // or the sum doesn't fit.
  claim if succeeds { result == exact_score(weights, results) }
  claim succeeds
    == (has_needed_results(weights, results) and exact_score(weights, results) <= max_score)
  claim if fails :missing_result(exam) { lacks_result(weights, results, exam) }
  claim if fails :too_large { exact_score(weights, results) > max_score }

  var total: Score = 0
  for exam, weight in weights {
    if weight == 0 { continue }
    points = results.get(exam) else fail :missing_result(exam)
    part = weight.checked_mul(points) else fail :too_large
    if part > max_score - total { fail :too_large }
    total += part
  }

  total
}
