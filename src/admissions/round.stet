// A whole round of admissions, checked and scored.
import ./input { Applicant, Problem, Program }
import ./market { Application, Market }
import ./scoring {
  are_applications_of, has_mistake, is_index_of, is_valid_applicant, scored_choices,
}

pub type Round {
  pub readonly programs: List<Program>,
  pub readonly applicants: List<Applicant>,
  internal readonly market: Market,
}
  // **The round as given.** The numbers that the search uses are the caller's capacities,
  // minimum scores and choices, in the caller's order, with exact scores for just the eligible
  // ones.
  claim @market.capacities == @programs.map(program => program.capacity)
  claim @market.minimum_scores == @programs.map(program => program.minimum_score)
  claim @market.applications.size == @applicants.size
  claim every at, applicant in @applicants {
    are_applications_of(applicant, @programs, @market.applications[at])
  }

  // However a round is made, it has no mistake.
  claim is_valid(@programs, @applicants)

// No id is used twice, nobody is absent from an exam that they have a result for, and each
// applicant chooses different programs that can all score them or find them ineligible.
pub spec fn is_valid(programs: [Program], applicants: [Applicant]) -> Bool {
  programs.all_distinct(program => program.id)
    and applicants.all_distinct(applicant => applicant.id)
    and every applicant in applicants { is_valid_applicant(applicant, programs) }
}

// Whether a round really has this mistake, under the names that it gives.
pub spec fn has_problem(programs: [Program], applicants: [Applicant], problem: Problem) -> Bool {
  match problem {
    :repeated_program(id) => programs.count(program => program.id == id) > 1
    :repeated_applicant(id) => applicants.count(applicant => applicant.id == id) > 1
    else => any applicant in applicants { has_mistake(applicant, programs, problem) }
  }
}

// Checks a round and scores every eligible choice. It fails with the first problem that it finds.
pub fn Round.new(take programs: List<Program>, take applicants: List<Applicant>) -> Round
    fails Problem {
  // **Which rounds are accepted.** Every valid one is, and no other.
  claim succeeds == is_valid(old programs, old applicants)
  claim if succeeds {
    identical(result.programs, old programs) and identical(result.applicants, old applicants)
  }

  // **Why one is refused.** Nobody is blamed for a mistake that they didn't make.
  claim if fails problem { has_problem(old programs, old applicants, problem) }

  // **There's always a round or a refusal.**
  claim never panics
  claim terminates

  positions = positions_by_id(programs)
  var seen = Set<Text>(), applications = List<List<Application>>()
  for at, applicant in applicants {
    invariant every id in seen {
      any earlier in applicants[..at] { earlier.id == id }
    }

    if not seen.add(applicant.id) { fail :repeated_applicant(applicant.id) }
    applications.push(scored_choices(applicant, programs, positions))
  }

  market = Market {
    capacities: programs.map(program => program.capacity),
    minimum_scores: programs.map(program => program.minimum_score),
    applications,
  }

  Round { programs, applicants, market }
}

fn positions_by_id(programs: [Program]) -> Map<Text, Size> fails Problem {
  claim succeeds == programs.all_distinct(program => program.id)
  claim if succeeds { is_index_of(programs, result) }
  claim if fails problem {
    problem is :repeated_program(id) and programs.count(program => program.id == id) > 1
  }

  var positions = Map<Text, Size>()
  for at, program in programs {
    if positions.put(program.id, at) is not none { fail :repeated_program(program.id) }
  }

  positions
}
