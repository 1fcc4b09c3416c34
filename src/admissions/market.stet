// An admission round as plain numbers, and the rule that places an applicant under given cutoffs.
// Programs and applicants are known here by their positions.
import ./numbers { Score, Whole }

// One of an applicant's choices, with their score there, including any bonus. It has no score if
// they're ineligible there, and then it meets no cutoff.
pub data Application { program: Size, score: Score? }

// A choice that an applicant got.
pub data Seat { program: Size, score: Score }

// `choices` has a list for each applicant, with their favorite first.
pub data Market {
  capacities: List<Whole>,
  minimum_scores: List<Whole>,
  choices: List<List<Application>>,
}
  where minimum_scores.size == capacities.size,
    every ranked in choices {
      every choice in ranked { choice.program < capacities.size }
    }

pub spec fn meets_cutoff(choice: Application, cutoffs: [Whole]) -> Bool {
  choice.program < cutoffs.size and choice.score is some(score) and score >= cutoffs[choice.program]
}

// The choice that an applicant gets under these cutoffs.
pub spec fn seat_under(choices: [Application], cutoffs: [Whole]) -> Seat? {
  choice = choices[try choices.find_where(choice => meets_cutoff(choice, cutoffs))]
  Seat { program: choice.program, score: try choice.score }
}

// Returns the position of the applicant's highest choice whose cutoff they meet.
pub fn placement(choices: [Application], cutoffs: [Whole]) -> Size? {
  // **Highest choice.** They meet the cutoff where they're placed, and miss every one above it.
  claim if result is some(rank) { rank < choices.size and meets_cutoff(choices[rank], cutoffs) }
  claim every rank in 0..(result else choices.size) { not meets_cutoff(choices[rank], cutoffs) }

  choices.find_where(choice => choice.score is some(score) and score >= cutoffs[choice.program])
}
