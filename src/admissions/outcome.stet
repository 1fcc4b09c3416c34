// The placements and published cutoffs of a round, under one tie policy.
part proofs/outcome

import json { Json }
import ./input { Applicant, Program }
import ./market { Application, meets_cutoff, placement, seat_under }
import ./numbers { Score, Whole }
import ./round { Round }
import ./search { lowest_cutoffs }
import ./ties { Policy, admitted, is_feasible, is_lower_bound, seats_under }

// `choice` is 1 for the applicant's favorite.
pub data Offer { program: Text, choice: Size, score: Score }

pub data Placement { applicant: Text, offer: Offer? }

pub data Intake {
  program: Text,
  capacity: Whole,
  cutoff: Whole,  // the minimum score, or one point above the best score turned away if that's more
  lowest_admitted: Score?,
  admitted: Size,
  empty_places: Whole,
  over_capacity: Whole,
}

// Both lists are in the order of the round's own.
pub data Outcome { ties: Policy, programs: List<Intake>, placements: List<Placement> }

pub Outcome is Json
pub Placement is Json { writes_null = true }
pub Intake is Json { writes_null = true }

pub spec fn Outcome.cutoffs(self) -> [Whole] { @programs.map(intake => intake.cutoff) }

// Whether an applicant is offered their highest choice whose cutoff they meet, or nothing if they
// meet none.
pub spec fn is_placed_by(
  placed: Placement,
  applicant: Applicant,
  applications: [Application],
  cutoffs: [Whole],
) -> Bool {
  placed.applicant == applicant.id
    and if placed.offer is some(offer) {
      rank = offer.choice - 1
      0 <= rank < applications.size
        and rank < applicant.choices.size
        and offer.program == applicant.choices[rank]
        and offer.score == applications[rank].score
        and meets_cutoff(applications[rank], cutoffs)
        and every higher in applications[..rank] { not meets_cutoff(higher, cutoffs) }
    } else {
      every application in applications { not meets_cutoff(application, cutoffs) }
    }
}

// The scores of everyone who's offered this program.
pub spec fn scores_offered(placements: [Placement], program: Text) -> [Score] {
  placements.filter_map(placed => {
    offer = try placed.offer
    if offer.program == program { offer.score } else { none }
  })
}

// Whether a program's figures are right, given the scores of those who were offered it.
pub spec fn Intake.reports(self, program: Program, scores: [Score]) -> Bool {
  @program == program.id
    and @capacity == program.capacity
    and @admitted == scores.size
    and @admitted + @empty_places == @capacity + @over_capacity
    and (@empty_places == 0 or @over_capacity == 0)
    and if @lowest_admitted is some(lowest) {
      scores.has(lowest) and every score in scores { lowest <= score }
    } else {
      scores.is_empty()
    }
}

// Whether an applicant has this score at a program that they wanted more than what they got.
pub spec fn was_turned_away(
  placed: Placement,
  applications: [Application],
  program: Int,
  score: Int,
) -> Bool {
  any rank, application in applications {
    application.program == program
      and application.score == score
      and if placed.offer is some(offer) { rank + 1 < offer.choice } else { true }
  }
}

// How many applicants with this score a program turned away.
pub spec fn turned_away(round: Round, placements: [Placement], program: Int, score: Int) -> Int {
  range_list(0, min(placements.size, round.applicants.size))
    .count(at => was_turned_away(placements[at], round.market.applications[at], program, score))
}

// Whether this is the greater of a program's minimum score and one point above the best score that
// it turned away, or just the minimum if it turned none away.
pub spec fn is_cutoff_of(round: Round, placements: [Placement], program: Int, cutoff: Int) -> Bool {
  minimum = round.programs[program].minimum_score
  (cutoff == minimum
      or cutoff > minimum and turned_away(round, placements, program, cutoff - 1) > 0)
    and every score: Score {
      if turned_away(round, placements, program, score) > 0 { score < cutoff }
    }
}

pub fn place(round: Round, ties: Policy) -> Outcome {
  // **Published cutoffs.** They're the lowest that keep every program to its minimum score and
  // within its capacity.
  claim is_feasible(round.market, ties, result.cutoffs())
  claim is_lower_bound(round.market, ties, result.cutoffs())

  // **The number that's published** follows from the minimum score and who was turned away.
  claim every at, listed in result.programs {
    is_cutoff_of(round, result.placements, at, listed.cutoff)
  }

  // **Published placements.** Everyone is listed, and placed by those cutoffs.
  claim result.placements.size == round.applicants.size
  claim every at, placed in result.placements {
    is_placed_by(placed, round.applicants[at], round.market.applications[at], result.cutoffs())
  }

  // Each cutoff is published under its own program's name, with the number that it admits.
  claim every at, listed in result.programs {
    listed.program == round.programs[at].id
      and listed.admitted == admitted(seats_under(round.market, result.cutoffs()), at)
  }

  // **Published figures.** Every program is listed, and its figures describe the published offers.
  claim result.ties == ties and result.programs.size == round.programs.size
  claim every at, listed in result.programs {
    listed.reports(round.programs[at], scores_offered(result.placements, listed.program))
  }

  // **There's always an answer.**
  claim never panics
  claim terminates

  cutoffs = lowest_cutoffs(round.market, ties)
  spec seats = seats_under(round.market, cutoffs)
  var scores = List.filled(round.programs.size, List<Score>())
  var placements = List<Placement>()
  for at, applicant in round.applicants {
    invariant placements.size == at and scores.size == round.programs.size
    invariant every program, taken in scores { taken.size == admitted(seats[..at], program) }
    invariant every program, taken in scores {
      taken == scores_offered(placements, round.programs[program].id)
    }

    applications = round.market.applications[at]
    var offer: Offer? = none
    if placement(applications, cutoffs) is some(rank) {
      application = applications[rank]
      score = application.score else panic("only a choice with a score meets a cutoff")
      scores[application.program].push(score)
      offer = Offer { program: applicant.choices[rank], choice: rank + 1, score }
    }

    prove seats[at] == seat_under(applications, cutoffs)
    placements.push(Placement { applicant: applicant.id, offer })
  }

  prove cutoffs.size == round.programs.size and scores.size == cutoffs.size
  programs = List.filled_by(cutoffs.size, at => intake(round.programs[at], cutoffs[at], scores[at]))
  prove programs.map(listed => listed.cutoff) == cutoffs
  prove every at, cutoff in cutoffs {
    cutoff == round.market.minimum_scores[at] or turned_away(round, placements, at, cutoff - 1) > 0
  } by {
    cutoff_is_needed(round, ties, cutoffs, placements, at)
  }

  Outcome { ties, programs, placements }
}

fn intake(program: Program, cutoff: Whole, scores: [Score]) -> Intake {
  Intake {
    program: program.id,
    capacity: program.capacity,
    cutoff,
    lowest_admitted: scores.min(),
    admitted: scores.size,
    empty_places: max(program.capacity - scores.size, 0),
    over_capacity: max(scores.size - program.capacity, 0),
  }
}
