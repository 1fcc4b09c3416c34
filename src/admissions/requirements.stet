// Decides whether an applicant is eligible for a program, by the exams that it needs.
import ./round { Applicant, Program }
import ./scores { Score, ScoreProblem, exact_score, max_score, weighted_score }

pub spec fn needs(program: Program, exam: Text) -> Bool {
  (program.weights.get(exam) else 0) > 0 or program.minimum_results.has(exam)
}

// Whether a program needs an exam that's in neither the applicant's results nor their absences.
pub spec fn is_unknown(applicant: Applicant, program: Program, exam: Text) -> Bool {
  needs(program, exam) and not applicant.results.has(exam) and not applicant.absent.has(exam)
}

pub spec fn has_no_unknown_exam(applicant: Applicant, program: Program) -> Bool {
  (every exam, _ in program.weights { not is_unknown(applicant, program, exam) })
    and every exam, _ in program.minimum_results { not is_unknown(applicant, program, exam) }
}

// They were absent from no needed exam, and reached every minimum result.
pub spec fn is_eligible(applicant: Applicant, program: Program) -> Bool {
  (every exam in applicant.absent { not needs(program, exam) })
    and every exam, minimum in program.minimum_results {
      applicant.results.get(exam) is some(points) and points >= minimum
    }
}

// Returns the applicant's score at a program, or none if they're ineligible there. `absent` is
// their own list as a Set, so that a long one isn't searched for each exam.
pub fn score_if_eligible(applicant: Applicant, absent: Set<Text>, program: Program) -> Score?
    fails ScoreProblem {
  proved require every exam: Text { absent.has(exam) == applicant.absent.has(exam) }
  proved require every exam in applicant.absent { not applicant.results.has(exam) }

  // **Eligibility.** Just the eligible choices have a score, so only they can have too large a one.
  spec exact = exact_score(program.weights, applicant.results)
  spec eligible = is_eligible(applicant, program)
  claim if succeeds {
    if result is some(score) { eligible and score == exact } else { not eligible }
  }

  claim succeeds
    == (has_no_unknown_exam(applicant, program) and (not eligible or exact <= max_score))
  claim if fails :missing_result(exam) { is_unknown(applicant, program, exam) }
  claim if fails :too_large { eligible and exact > max_score }

  results = applicant.results
  missed_weighted = program.weights.any((exam, weight) => weight > 0 and absent.has(exam))
  reached_minimums = program.minimum_results.all(
    (exam, minimum) => results.get(exam) is some(points) and points >= minimum
  )
  if reached_minimums and not missed_weighted { return weighted_score(program.weights, results) }

  // A lost result or a misspelled exam is still a mistake, though it couldn't save this choice.
  for exam, weight in program.weights {
    if weight > 0 and not results.has(exam) and not absent.has(exam) { fail :missing_result(exam) }
  }

  for exam, _ in program.minimum_results {
    if not results.has(exam) and not absent.has(exam) { fail :missing_result(exam) }
  }

  none
}
