// Checks an applicant's choices, and scores each eligible one in exact whole numbers.
import ./input { Applicant, Problem, Program }
import ./market { Application }
import ./numbers { ByExam, Score, Whole, max_score }
import ./requirements { has_no_unknown_exam, is_eligible, is_unknown, meets_requirements }

// Returns an applicant's choices with their scores, or fails with their first mistake. Each choice
// is checked and scored before the next one is looked at.
pub fn scored_choices(
  applicant: Applicant,
  programs: [Program],
  positions: Map<Text, Size>,
) -> List<Application> fails Problem {
  proved require is_index_of(programs, positions)
  claim succeeds == is_valid_applicant(applicant, programs)
  claim if succeeds { are_applications_of(applicant, programs, result) }
  claim if fails problem { has_mistake(applicant, programs, problem) }

  for exam in applicant.absent {
    if applicant.results.has(exam) { fail :absent_with_result(applicant.id, exam) }
  }

  absent = Set.of(applicant.absent)
  var chosen = Set<Size>(), applications = List<Application>(), has_eligible_choice = false
  applications.reserve(applicant.choices.size)
  for rank, id in applicant.choices {
    // This only makes the proof quicker.
    invariant every at in chosen {
      at < programs.size and applicant.choices[..rank].has(programs[at].id)
    }

    invariant has_eligible_choice
      == applicant.choices[..rank].any(higher => is_eligible_for(applicant, programs, higher))

    program = positions.get(id) else fail :unknown_program(applicant.id, id)
    if not chosen.add(program) { fail :repeated_choice(applicant.id, id) }
    prove not applicant.choices[..rank].has(id)

    // This choice is their first just if it's eligible and no higher one was.
    prove is_eligible_for(applicant, programs, id) == is_eligible(applicant, programs[program])
    prove puts_first(applicant, programs, id)
      == (not has_eligible_choice and is_eligible(applicant, programs[program]))
    score = score_choice(applicant, absent, programs[program], is_first: not has_eligible_choice)
    if score is not none { has_eligible_choice = true }
    applications.push(Application { program, score })
  }

  applications
}

// Returns the applicant's score at a program, or none if they're ineligible there. `is_first` says
// that none of their higher choices is eligible. `absent` is their own list as a Set, so that a
// long one isn't searched for each exam.
fn score_choice(applicant: Applicant, absent: Set<Text>, program: Program, is_first: Bool) -> Score?
    fails Problem {
  proved require every exam: Text { absent.has(exam) == applicant.absent.has(exam) }
  proved require every exam in applicant.absent { not applicant.results.has(exam) }

  // **Exact scores.** Just the eligible choices have a score, which is the exact weighted sum plus
  // any bonus. A choice is refused only if a result is missing or that score doesn't fit.
  spec due = if is_first { program.first_choice_bonus } else { 0 }
  spec exact = exact_score(program.weights, applicant.results) + due
  spec may_enter = is_eligible(applicant, program)
  claim if succeeds {
    if result is some(score) { may_enter and score == exact } else { not may_enter }
  }

  claim succeeds
    == (has_no_unknown_exam(applicant, program) and (not may_enter or exact <= max_score))
  claim if fails problem {
    match problem {
      :missing_result(who, id, exam) =>
        who == applicant.id and id == program.id and is_unknown(applicant, program, exam)
      :score_too_large(who, id) =>
        who == applicant.id and id == program.id and may_enter and exact > max_score
      else => false
    }
  }

  eligible = meets_requirements(applicant, absent, program)

  // The order of these steps decides which of a choice's mistakes is reported.
  var sum: Score = 0
  for exam, weight in program.weights {
    invariant every name, its_weight in program.weights {
      _rest.has(name) or its_weight == 0 or not is_unknown(applicant, program, name)
    }

    if weight == 0 { continue }
    points = needed_result(applicant, absent, program, exam) else continue
    if not eligible { continue }
    sum = add_points(sum, weight, points) else fail :score_too_large(applicant.id, program.id)
  }

  if not eligible {
    // A lost result or a misspelled exam is still a mistake, though it couldn't save this choice.
    for exam, _ in program.minimum_results { _ = needed_result(applicant, absent, program, exam) }
    return none
  }

  bonus = if is_first { program.first_choice_bonus } else { 0 }
  add_points(sum, 1, bonus) else fail :score_too_large(applicant.id, program.id)
}

// Returns the applicant's result in an exam that the program needs, or none if they were absent.
fn needed_result(applicant: Applicant, absent: Set<Text>, program: Program, exam: Text) -> Whole?
    fails Problem {
  points = applicant.results.get(exam)
  if points is none and not absent.has(exam) {
    fail :missing_result(applicant.id, program.id, exam)
  }

  points
}

// Returns `sum + weight * points`, or none if that's above the limit on a score.
fn add_points(sum: Score, weight: Whole, points: Whole) -> Score? {
  part = try weight.checked_mul(points)
  if part > max_score - sum { none } else { sum + part }
}

// The rest of this file states the same rules in terms that claims can use.

pub spec fn is_index_of(programs: [Program], positions: Map<Text, Size>) -> Bool {
  (every id, at in positions { at < programs.size and programs[at].id == id })
    and every at, program in programs { positions.get(program.id) == at }
}

// The sum of each weight times its result, in arithmetic that has no limit.
pub spec fn exact_score(weights: ByExam, results: ByExam) -> Int {
  weights.entry_list().sum(weight => weight.value * (results.get(weight.key) else 0))
}

pub spec fn is_eligible_for(applicant: Applicant, programs: [Program], id: Text) -> Bool {
  any program in programs { program.id == id and is_eligible(applicant, program) }
}

// Whether this is an applicant's highest eligible choice. An ineligible one is passed over, since
// it would otherwise cost them a bonus, and so change other people's places.
pub spec fn puts_first(applicant: Applicant, programs: [Program], id: Text) -> Bool {
  applicant.choices.first_where(chosen => is_eligible_for(applicant, programs, chosen)) == id
}

// An applicant's weighted sum at one of the programs, plus any bonus that they're due there.
pub spec fn score_at(applicant: Applicant, programs: [Program], program: Program) -> Int {
  bonus = if puts_first(applicant, programs, program.id) { program.first_choice_bonus } else { 0 }
  exact_score(program.weights, applicant.results) + bonus
}

// A score fits if a cutoff can be set above it, and an ineligible choice has none. This doesn't use
// the code's own `max_score`, so that lowering that limit can't go unnoticed.
spec fn score_fits(applicant: Applicant, programs: [Program], program: Program) -> Bool {
  not is_eligible(applicant, program) or score_at(applicant, programs, program) < Int.max_value()
}

spec fn can_be_scored(applicant: Applicant, programs: [Program], program: Program) -> Bool {
  has_no_unknown_exam(applicant, program) and score_fits(applicant, programs, program)
}

pub spec fn is_valid_applicant(applicant: Applicant, programs: [Program]) -> Bool {
  (every exam in applicant.absent { not applicant.results.has(exam) })
    and applicant.choices.all_distinct(id => id)
    and every id in applicant.choices {
      any program in programs {
        program.id == id and can_be_scored(applicant, programs, program)
      }
    }
}

pub spec fn are_applications_of(
  applicant: Applicant,
  programs: [Program],
  applications: [Application],
) -> Bool {
  applications.size == applicant.choices.size and every rank, application in applications {
    application.program < programs.size
      and programs[application.program].id == applicant.choices[rank]
      and (application.score is not none) == is_eligible(applicant, programs[application.program])
      and if application.score is some(score) {
        score == score_at(applicant, programs, programs[application.program])
      } else {
        true
      }
  }
}

pub spec fn has_mistake(applicant: Applicant, programs: [Program], problem: Problem) -> Bool {
  match problem {
    :repeated_program(_) | :repeated_applicant(_) => false
    :unknown_program(who, id) => applicant.id == who
      and applicant.choices.has(id)
      and every program in programs { program.id != id }
    :repeated_choice(who, id) => applicant.id == who and applicant.choices.count_of(id) > 1
    :missing_result(who, id, exam) => applicant.id == who
      and applicant.choices.has(id)
      and any program in programs { program.id == id and is_unknown(applicant, program, exam) }
    :score_too_large(who, id) => applicant.id == who
      and applicant.choices.has(id)
      and any program in programs {
        program.id == id and not score_fits(applicant, programs, program)
      }
    :absent_with_result(who, exam) =>
      applicant.id == who and applicant.absent.has(exam) and applicant.results.has(exam)
  }
}
