// What the university promises about the outcome that it publishes, in an applicant's terms. These
// claims read the round as it was given and the offers as they're published.
part proofs/promises

import ./market { Seat }
import ./outcome { Placement, is_placed_by, place, scores_offered, turned_away, was_turned_away }
import ./requirements { is_eligible }
import ./round { Round }
import ./scores { Score, Whole, exact_score }
import ./ties {
  Policy, admitted, admitted_above, is_feasible, is_lower_bound, is_within_capacity, seats_under,
}

// **Ties stay together.** If someone is offered a program that I chose and am eligible for, and my
// score there equals theirs, I'm offered it too, or a choice that I ranked higher. The same holds
// if I beat them.
pub proof fn nobody_is_passed_over(
  round: Round,
  ties: Policy,
  program: Size,
  me: Size,
  rival: Size,
) {
  require program < round.programs.size, me < round.applicants.size, rival < round.applicants.size

  spec wanted = round.programs[program]
  spec my_score = exact_score(wanted.weights, round.applicants[me].results)
  spec their_score = exact_score(wanted.weights, round.applicants[rival].results)
  spec my_choices = round.applicants[me].choices
  claim if place(round, ties) returns outcome
      and outcome.placements[rival].offer?.program == wanted.id
      and is_eligible(round.applicants[me], wanted)
      and my_score >= their_score
      and my_choices.find(wanted.id) is some(rank) {
    outcome.placements[me].offer is some(mine) and my_choices[..rank + 1].has(mine.program)
  }
}

// **Capacity.** A program only makes more offers than it has places if ties are admitted, and then
// a place was still free for everyone who got in, after all those who scored higher.
pub proof fn only_a_final_tie_overflows(round: Round, ties: Policy, program: Size) {
  require program < round.programs.size

  spec capacity = round.programs[program].capacity
  claim if place(round, ties) returns outcome {
    scores = scores_offered(outcome.placements, round.programs[program].id)
    scores.size <= capacity
      or ties is :admit
        and every score in scores { scores.count(other => other > score) < capacity }
  }

  if place(round, ties) returns outcome {
    offers_match_seats(round, outcome.cutoffs(), outcome.placements, program)
  }
}

// **No place is wasted.** A program only turns away people who reach its minimum score if it's
// full, or if ties are rejected and the best of them are a tied group that's too large for its
// empty places.
pub proof fn no_place_is_wasted(round: Round, ties: Policy, program: Size) {
  require program < round.programs.size

  spec minimum = round.programs[program].minimum_score
  claim if place(round, ties) returns outcome {
    listed = outcome.programs[program]
    listed.cutoff == minimum
      or listed.empty_places == 0
      or ties is :reject
        and turned_away(round, outcome.placements, program, listed.cutoff - 1) > listed.empty_places
  }

  if place(round, ties) returns outcome and outcome.programs[program].cutoff > minimum {
    next_group_overflows(round, ties, outcome.cutoffs(), outcome.placements, program)
  }
}
