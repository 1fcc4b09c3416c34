// The placements and published cutoffs of a round, under one tie policy.
import json { Json }
import ./market { placement }
import ./round { Program, Round }
import ./scores { Score, Whole }
import ./search { lowest_cutoffs }
import ./ties { Policy }

// `choice` is 1 for the applicant's favorite.
pub data Offer { program: Text, choice: Size, score: Score }

pub data Placement { applicant: Text, offer: Offer? }

pub data Intake {
  program: Text,
  capacity: Whole,
  cutoff: Whole,  // one point above the best score that was turned away, or 0 if none was
  lowest_admitted: Score?,
  admitted: Size,
  empty_places: Whole,
  over_capacity: Whole,
}

// Both lists are in the order of the round's own.
pub data Outcome { ties: Policy, programs: List<Intake>, placements: List<Placement> }

pub Outcome is Json
pub Placement is Json { writes_null = true }
pub Intake is Json { writes_null = true }

pub fn place(round: Round, ties: Policy) -> Outcome {
  cutoffs = lowest_cutoffs(round.market, ties)
  var scores = List.filled(round.programs.size, List<Score>())
  var placements = List<Placement>()
  for at, applicant in round.applicants {
    choices = round.market.choices[at]
    var offer: Offer? = none
    if placement(choices, cutoffs) is some(rank) {
      choice = choices[rank]
      scores[choice.program].push(choice.score)
      offer = Offer { program: applicant.choices[rank], choice: rank + 1, score: choice.score }
    }

    placements.push(Placement { applicant: applicant.id, offer })
  }

  programs = List.filled_by(cutoffs.size, at => intake(round.programs[at], cutoffs[at], scores[at]))
  Outcome { ties, programs, placements }
}

fn intake(program: Program, cutoff: Whole, scores: [Score]) -> Intake {
  Intake {
    program: program.id,
    capacity: program.capacity,
    cutoff,
    lowest_admitted: scores.min(),
    admitted: scores.size,
    empty_places: max(program.capacity - scores.size, 0),
    over_capacity: max(scores.size - program.capacity, 0),
  }
}
