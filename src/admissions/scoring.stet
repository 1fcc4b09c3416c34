// Checks an applicant's choices, and scores each eligible one in exact whole numbers.
import ./input { Applicant, Problem, Program }
import ./market { Application }
import ./numbers { ByExam, Score, Whole, max_score }
import ./requirements { has_no_unknown_exam, is_eligible, is_unknown }

type ScoreProblem = missing_result(exam: Text) | too_large

pub fn scored_choices(
  applicant: Applicant,
  programs: [Program],
  positions: Map<Text, Size>,
) -> List<Application> fails Problem {
  proved require is_index_of(programs, positions)
  claim succeeds == is_valid_applicant(applicant, programs)
  claim if succeeds { are_choices_of(applicant, programs, result) }
  claim if fails problem { has_mistake(applicant, programs, problem) }

  for exam in applicant.absent {
    if applicant.results.has(exam) { fail :absent_with_result(applicant.id, exam) }
  }

  absent = Set.of(applicant.absent)
  var chosen = Set<Size>(), choices = List<Application>(), has_eligible_choice = false
  for rank, id in applicant.choices {
    // This only makes the proof quicker.
    invariant every at in chosen {
      at < programs.size and applicant.choices[..rank].has(programs[at].id)
    }

    invariant has_eligible_choice
      == applicant.choices[..rank].any(higher => is_eligible_for(applicant, programs, higher))

    program = positions.get(id) else fail :unknown_program(applicant.id, id)
    if not chosen.add(program) { fail :repeated_choice(applicant.id, id) }
    prove not applicant.choices[..rank].has(id)
    prove is_eligible_for(applicant, programs, id) == is_eligible(applicant, programs[program])
    prove puts_first(applicant, programs, id)
      == (not has_eligible_choice and is_eligible(applicant, programs[program]))
    bonus = if has_eligible_choice { 0 } else { programs[program].first_choice_bonus }
    score = score_if_eligible(applicant, absent, programs[program], bonus) catch problem {
      match problem {
        :missing_result(exam) => fail :missing_result(applicant.id, id, exam)
        :too_large => fail :score_too_large(applicant.id, id)
      }
    }

    if score is not none { has_eligible_choice = true }
    choices.push(Application { program, score })
  }

  choices
}

// Returns the applicant's score at a program, with `bonus` in it, or none if they're ineligible
// there. `absent` is their own list as a Set, so that a long one isn't searched for each exam.
fn score_if_eligible(
  applicant: Applicant,
  absent: Set<Text>,
  program: Program,
  bonus: Whole,
) -> Score? fails ScoreProblem {
  proved require every exam: Text { absent.has(exam) == applicant.absent.has(exam) }
  proved require every exam in applicant.absent { not applicant.results.has(exam) }

  // **Eligibility.** Just the eligible choices have a score, so only they can have too large a one.
  spec exact = exact_score(program.weights, applicant.results) + bonus
  spec eligible = is_eligible(applicant, program)
  claim if succeeds {
    if result is some(score) { eligible and score == exact } else { not eligible }
  }

  claim succeeds
    == (has_no_unknown_exam(applicant, program) and (not eligible or exact <= max_score))
  claim if fails :missing_result(exam) { is_unknown(applicant, program, exam) }
  claim if fails :too_large { eligible and exact > max_score }

  results = applicant.results
  missed_weighted =
    not absent.is_empty() and program.weights.any((exam, weight) => weight > 0 and absent.has(exam))
  reached_minimums = program.minimum_results.all(
    (exam, minimum) => results.get(exam) is some(points) and points >= minimum
  )
  if reached_minimums and not missed_weighted {
    sum = weighted_score(program.weights, results)
    if bonus > max_score - sum { fail :too_large }
    return sum + bonus
  }

  // A lost result or a misspelled exam is still a mistake, though it couldn't save this choice.
  for exam, weight in program.weights {
    if weight > 0 and not results.has(exam) and not absent.has(exam) { fail :missing_result(exam) }
  }

  for exam, _ in program.minimum_results {
    if not results.has(exam) and not absent.has(exam) { fail :missing_result(exam) }
  }

  none
}

fn weighted_score(weights: ByExam, results: ByExam) -> Score fails ScoreProblem {
  // **Exact scores.** A score is the exact weighted sum. It's refused only if a result is missing
  // or the sum doesn't fit.
  claim if succeeds { result == exact_score(weights, results) }
  claim succeeds
    == (has_needed_results(weights, results) and exact_score(weights, results) <= max_score)
  claim if fails :missing_result(exam) { lacks_result(weights, results, exam) }
  claim if fails :too_large { exact_score(weights, results) > max_score }

  var total: Score = 0
  for exam, weight in weights {
    if weight == 0 { continue }
    points = results.get(exam) else fail :missing_result(exam)
    part = weight.checked_mul(points) else fail :too_large
    if part > max_score - total { fail :too_large }
    total += part
  }

  total
}

// The rest of this file states the same rules in terms that claims can use.

pub spec fn is_index_of(programs: [Program], positions: Map<Text, Size>) -> Bool {
  (every id, at in positions { at < programs.size and programs[at].id == id })
    and every at, program in programs { positions.get(program.id) == at }
}

// The sum of each weight times its result, in arithmetic that has no limit.
pub spec fn exact_score(weights: ByExam, results: ByExam) -> Int {
  weights.entry_list().sum(weight => weight.value * (results.get(weight.key) else 0))
}

// An exam whose weight is 0 can't change the score, so it needs no result.
spec fn has_needed_results(weights: ByExam, results: ByExam) -> Bool {
  every exam, weight in weights { weight == 0 or results.has(exam) }
}

spec fn lacks_result(weights: ByExam, results: ByExam, exam: Text) -> Bool {
  (weights.get(exam) else 0) > 0 and not results.has(exam)
}

pub spec fn is_eligible_for(applicant: Applicant, programs: [Program], id: Text) -> Bool {
  any program in programs { program.id == id and is_eligible(applicant, program) }
}

// Whether this is an applicant's highest eligible choice. An ineligible one is passed over, since
// it would otherwise cost them a bonus, and so change other people's places.
pub spec fn puts_first(applicant: Applicant, programs: [Program], id: Text) -> Bool {
  applicant.choices.first_where(chosen => is_eligible_for(applicant, programs, chosen)) == id
}

// An applicant's weighted sum at one of the programs, plus any bonus that they're due there.
pub spec fn score_at(applicant: Applicant, programs: [Program], program: Program) -> Int {
  bonus = if puts_first(applicant, programs, program.id) { program.first_choice_bonus } else { 0 }
  exact_score(program.weights, applicant.results) + bonus
}

// A score fits if a cutoff can be set above it, and an ineligible choice has none. This doesn't use
// the code's own `max_score`, so that lowering that limit can't go unnoticed.
spec fn score_fits(applicant: Applicant, programs: [Program], program: Program) -> Bool {
  not is_eligible(applicant, program) or score_at(applicant, programs, program) < Int.max_value()
}

spec fn can_be_scored(applicant: Applicant, programs: [Program], program: Program) -> Bool {
  has_no_unknown_exam(applicant, program) and score_fits(applicant, programs, program)
}

pub spec fn is_valid_applicant(applicant: Applicant, programs: [Program]) -> Bool {
  (every exam in applicant.absent { not applicant.results.has(exam) })
    and applicant.choices.all_distinct(id => id)
    and every id in applicant.choices {
      any program in programs {
        program.id == id and can_be_scored(applicant, programs, program)
      }
    }
}

pub spec fn are_choices_of(
  applicant: Applicant,
  programs: [Program],
  choices: [Application],
) -> Bool {
  choices.size == applicant.choices.size and every rank, choice in choices {
    choice.program < programs.size
      and programs[choice.program].id == applicant.choices[rank]
      and (choice.score is not none) == is_eligible(applicant, programs[choice.program])
      and if choice.score is some(score) {
        score == score_at(applicant, programs, programs[choice.program])
      } else {
        true
      }
  }
}

pub spec fn has_mistake(applicant: Applicant, programs: [Program], problem: Problem) -> Bool {
  match problem {
    :repeated_program(_) | :repeated_applicant(_) => false
    :unknown_program(who, id) => applicant.id == who
      and applicant.choices.has(id)
      and every program in programs { program.id != id }
    :repeated_choice(who, id) => applicant.id == who and applicant.choices.count_of(id) > 1
    :missing_result(who, id, exam) => applicant.id == who
      and applicant.choices.has(id)
      and any program in programs { program.id == id and is_unknown(applicant, program, exam) }
    :score_too_large(who, id) => applicant.id == who
      and applicant.choices.has(id)
      and any program in programs {
        program.id == id and not score_fits(applicant, programs, program)
      }
    :absent_with_result(who, exam) =>
      applicant.id == who and applicant.absent.has(exam) and applicant.results.has(exam)
  }
}
