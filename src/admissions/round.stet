// A round of admissions as a caller describes it, checked and scored.
import ./input { Applicant, Problem, Program }
import ./market { Application, Market }
import ./requirements { has_no_unknown_exam, is_eligible, is_unknown, score_if_eligible }
import ./scores { exact_score }

pub type Round {
  pub readonly programs: List<Program>,
  pub readonly applicants: List<Applicant>,
  internal readonly market: Market,
}
  // **The round as given.** The numbers that the search uses are the caller's capacities,
  // minimum scores and choices, in the caller's order, with exact scores for just the eligible
  // ones.
  claim @market.capacities == @programs.map(program => program.capacity)
  claim @market.minimum_scores == @programs.map(program => program.minimum_score)
  claim @market.choices.size == @applicants.size
  claim every at, applicant in @applicants {
    are_choices_of(applicant, @programs, @market.choices[at])
  }

  // However a round is made, it has no mistake.
  claim is_valid(@programs, @applicants)

pub spec fn is_eligible_for(applicant: Applicant, programs: [Program], id: Text) -> Bool {
  any program in programs { program.id == id and is_eligible(applicant, program) }
}

// Whether this is an applicant's highest eligible choice. An ineligible one is passed over, since
// it would otherwise cost them a bonus, and so change other people's places.
pub spec fn puts_first(applicant: Applicant, programs: [Program], id: Text) -> Bool {
  applicant.choices.first_where(chosen => is_eligible_for(applicant, programs, chosen)) == id
}

// An applicant's weighted sum at one of the programs, plus any bonus that they're due there.
pub spec fn score_at(applicant: Applicant, programs: [Program], program: Program) -> Int {
  bonus = if puts_first(applicant, programs, program.id) { program.first_choice_bonus } else { 0 }
  exact_score(program.weights, applicant.results) + bonus
}

// A score fits if a cutoff can be set above it, and an ineligible choice has none. This doesn't use
// the code's own `max_score`, so that lowering that limit can't go unnoticed.
spec fn score_fits(applicant: Applicant, programs: [Program], program: Program) -> Bool {
  not is_eligible(applicant, program) or score_at(applicant, programs, program) < Int.max_value()
}

spec fn can_be_scored(applicant: Applicant, programs: [Program], program: Program) -> Bool {
  has_no_unknown_exam(applicant, program) and score_fits(applicant, programs, program)
}

spec fn is_valid_applicant(applicant: Applicant, programs: [Program]) -> Bool {
  (every exam in applicant.absent { not applicant.results.has(exam) })
    and applicant.choices.all_distinct(id => id)
    and every id in applicant.choices {
      any program in programs {
        program.id == id and can_be_scored(applicant, programs, program)
      }
    }
}

// No id is used twice, nobody is absent from an exam that they have a result for, and each
// applicant chooses different programs that can all score them or find them ineligible.
pub spec fn is_valid(programs: [Program], applicants: [Applicant]) -> Bool {
  programs.all_distinct(program => program.id)
    and applicants.all_distinct(applicant => applicant.id)
    and every applicant in applicants { is_valid_applicant(applicant, programs) }
}

pub spec fn are_choices_of(
  applicant: Applicant,
  programs: [Program],
  choices: [Application],
) -> Bool {
  choices.size == applicant.choices.size and every rank, choice in choices {
    choice.program < programs.size
      and programs[choice.program].id == applicant.choices[rank]
      and (choice.score is not none) == is_eligible(applicant, programs[choice.program])
      and if choice.score is some(score) {
        score == score_at(applicant, programs, programs[choice.program])
      } else {
        true
      }
  }
}

// Whether a round really has this mistake, under the names that it gives.
pub spec fn has_problem(programs: [Program], applicants: [Applicant], problem: Problem) -> Bool {
  match problem {
    :repeated_program(id) => programs.count(program => program.id == id) > 1
    :repeated_applicant(id) => applicants.count(applicant => applicant.id == id) > 1
    else => any applicant in applicants { has_mistake(applicant, programs, problem) }
  }
}

spec fn has_mistake(applicant: Applicant, programs: [Program], problem: Problem) -> Bool {
  match problem {
    :repeated_program(_) | :repeated_applicant(_) => false
    :unknown_program(who, id) => applicant.id == who
      and applicant.choices.has(id)
      and every program in programs { program.id != id }
    :repeated_choice(who, id) => applicant.id == who and applicant.choices.count_of(id) > 1
    :missing_result(who, id, exam) => applicant.id == who
      and applicant.choices.has(id)
      and any program in programs { program.id == id and is_unknown(applicant, program, exam) }
    :score_too_large(who, id) => applicant.id == who
      and applicant.choices.has(id)
      and any program in programs {
        program.id == id and not score_fits(applicant, programs, program)
      }
    :absent_with_result(who, exam) =>
      applicant.id == who and applicant.absent.has(exam) and applicant.results.has(exam)
  }
}

// Checks a round and scores every eligible choice. It fails with the first problem that it finds.
pub fn Round.new(take programs: List<Program>, take applicants: List<Applicant>) -> Round
    fails Problem {
  // **Which rounds are accepted.** Every valid one is, and no other.
  claim succeeds == is_valid(old programs, old applicants)
  claim if succeeds {
    identical(result.programs, old programs) and identical(result.applicants, old applicants)
  }

  // **Why one is refused.** Nobody is blamed for a mistake that they didn't make.
  claim if fails problem { has_problem(old programs, old applicants, problem) }

  // **There's always a round or a refusal.**
  claim never panics
  claim terminates

  positions = positions_by_id(programs)
  var seen = Set<Text>(), choices = List<List<Application>>()
  for at, applicant in applicants {
    invariant every id in seen {
      any earlier in applicants[..at] { earlier.id == id }
    }

    if not seen.add(applicant.id) { fail :repeated_applicant(applicant.id) }
    choices.push(scored_choices(applicant, programs, positions))
  }

  market = Market {
    capacities: programs.map(program => program.capacity),
    minimum_scores: programs.map(program => program.minimum_score),
    choices,
  }

  Round { programs, applicants, market }
}

spec fn is_index_of(programs: [Program], positions: Map<Text, Size>) -> Bool {
  (every id, at in positions { at < programs.size and programs[at].id == id })
    and every at, program in programs { positions.get(program.id) == at }
}

fn positions_by_id(programs: [Program]) -> Map<Text, Size> fails Problem {
  claim succeeds == programs.all_distinct(program => program.id)
  claim if succeeds { is_index_of(programs, result) }
  claim if fails problem {
    problem is :repeated_program(id) and programs.count(program => program.id == id) > 1
  }

  var positions = Map<Text, Size>()
  for at, program in programs {
    if positions.put(program.id, at) is not none { fail :repeated_program(program.id) }
  }

  positions
}

fn scored_choices(
  applicant: Applicant,
  programs: [Program],
  positions: Map<Text, Size>,
) -> List<Application> fails Problem {
  proved require is_index_of(programs, positions)
  claim succeeds == is_valid_applicant(applicant, programs)
  claim if succeeds { are_choices_of(applicant, programs, result) }
  claim if fails problem { has_mistake(applicant, programs, problem) }

  for exam in applicant.absent {
    if applicant.results.has(exam) { fail :absent_with_result(applicant.id, exam) }
  }

  absent = Set.of(applicant.absent)
  var chosen = Set<Size>(), choices = List<Application>(), has_eligible_choice = false
  for rank, id in applicant.choices {
    // This only makes the proof quicker.
    invariant every at in chosen {
      at < programs.size and applicant.choices[..rank].has(programs[at].id)
    }

    invariant has_eligible_choice
      == applicant.choices[..rank].any(higher => is_eligible_for(applicant, programs, higher))

    program = positions.get(id) else fail :unknown_program(applicant.id, id)
    if not chosen.add(program) { fail :repeated_choice(applicant.id, id) }
    prove not applicant.choices[..rank].has(id)
    prove is_eligible_for(applicant, programs, id) == is_eligible(applicant, programs[program])
    prove puts_first(applicant, programs, id)
      == (not has_eligible_choice and is_eligible(applicant, programs[program]))
    bonus = if has_eligible_choice { 0 } else { programs[program].first_choice_bonus }
    score = score_if_eligible(applicant, absent, programs[program], bonus) catch problem {
      match problem {
        :missing_result(exam) => fail :missing_result(applicant.id, id, exam)
        :too_large => fail :score_too_large(applicant.id, id)
      }
    }

    if score is not none { has_eligible_choice = true }
    choices.push(Application { program, score })
  }

  choices
}
