// An admission round as plain numbers, and the rule that places an applicant under given cutoffs.
// Programs and applicants are known here by their positions.
//
// Throughout the library, a variable named `choice` is a published number, with 1 for the favorite,
// and `rank` is the same position counted from 0. An `application` or a `seat` has that type.
import ./numbers { Score, Whole }

// One of an applicant's choices, with their score there, including any bonus. It has no score if
// they're ineligible there, and then it meets no cutoff.
pub data Application { program: Size, score: Score? }

// A choice that an applicant got.
pub data Seat { program: Size, score: Score }

// `applications` has a list for each applicant, with their favorite first.
pub data Market {
  capacities: List<Whole>,
  minimum_scores: List<Whole>,
  applications: List<List<Application>>,
}
  where minimum_scores.size == capacities.size,
    every ranked in applications {
      every application in ranked { application.program < capacities.size }
    }

pub spec fn meets_cutoff(application: Application, cutoffs: [Whole]) -> Bool {
  application.program < cutoffs.size
    and application.score is some(score)
    and score >= cutoffs[application.program]
}

// The choice that an applicant gets under these cutoffs.
pub spec fn seat_under(applications: [Application], cutoffs: [Whole]) -> Seat? {
  rank = try applications.find_where(application => meets_cutoff(application, cutoffs))
  Seat { program: applications[rank].program, score: try applications[rank].score }
}

// Returns the position of the applicant's highest choice whose cutoff they meet.
pub fn placement(applications: [Application], cutoffs: [Whole]) -> Size? {
  // **Highest choice.** They meet the cutoff where they're placed, and miss every one above it.
  claim if result is some(rank) {
    rank < applications.size and meets_cutoff(applications[rank], cutoffs)
  }

  claim every rank in 0..(result else applications.size) {
    not meets_cutoff(applications[rank], cutoffs)
  }

  applications.find_where(
    application => application.score is some(score) and score >= cutoffs[application.program]
  )
}
