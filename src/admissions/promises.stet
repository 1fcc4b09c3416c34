// What the university promises about the outcome that it publishes, in an applicant's terms. These
// claims read the round as it was given and the offers as they're published.
part proofs/promises

import ./explanation { explain }
import ./input { Applicant, Program }
import ./market { Seat }
import ./numbers { Score, Whole }
import ./outcome {
  Placement, is_everyone_placed_by, place, scores_offered, turned_away, was_turned_away,
}
import ./requirements { Unmet, has_no_unknown_exam, is_eligible, lists_unmet }
import ./round { Round }
import ./scoring { exact_score, is_eligible_for, score_at }
import ./ties {
  Policy, admitted, admitted_above, is_feasible, is_lower_bound, is_within_capacity, seats_under,
}

// **Requirements.** If I'm offered a program, I sat every exam that it weights, passed every exam
// that it sets a minimum for, and reached its minimum score. This doesn't use `is_eligible`.
pub proof fn offers_meet_requirements(round: Round, ties: Policy, program: Size, me: Size) {
  require program < round.programs.size, me < round.applicants.size

  spec wanted = round.programs[program]
  spec mine = round.applicants[me]
  claim if place(round, ties) returns outcome
      and outcome.placements[me].offer?.program == wanted.id {
    score_at(mine, round.programs, wanted) >= wanted.minimum_score
      and (every exam, weight in wanted.weights {
        weight == 0 or mine.results.has(exam) and not mine.absent.has(exam)
      })
      and every exam, minimum in wanted.minimum_results {
        mine.results.get(exam) is some(points) and points >= minimum and not mine.absent.has(exam)
      }
  }

  if place(round, ties) returns outcome
      and outcome.placements[me].offer is some(offer)
      and offer.program == wanted.id {
    prove round.market.applications[me][offer.choice - 1].program == program
    prove has_no_unknown_exam(mine, wanted)
  }
}

// **Exact scores.** The score that I'm shown is my weighted sum, plus the program's bonus just if I
// have no score at a higher choice. This and the next claim don't use `score_at`.
pub proof fn bonus_goes_to_first_score(round: Round, ties: Policy, me: Size, rank: Size) {
  require me < round.applicants.size, rank < round.applicants[me].choices.size

  spec wanted = round.programs[round.market.applications[me][rank].program]
  spec sum = exact_score(wanted.weights, round.applicants[me].results)
  claim if explain(round, ties) returns explained {
    reasons = explained.applicants[me].choices
    is_first = every higher in 0..rank { reasons[higher].score is none }
    reasons[rank].program == wanted.id
      and (reasons[rank].score is none
        or reasons[rank].score == if is_first { sum + wanted.first_choice_bonus } else { sum })
  }
}

// **One bonus at most.** Of any two scores that I'm shown, one is just my weighted sum.
pub proof fn one_bonus_at_most(round: Round, ties: Policy, me: Size, one: Size, other: Size) {
  require me < round.applicants.size, one < other < round.applicants[me].choices.size

  spec results = round.applicants[me].results
  claim if explain(round, ties) returns explained {
    any rank in [one, other] {
      shown = explained.applicants[me].choices[rank].score
      weights = round.programs[round.market.applications[me][rank].program].weights
      shown is none or shown == exact_score(weights, results)
    }
  }
}

// **An ineligible choice changes nothing for others.** If I had left it off my list, every cutoff
// and everyone else's offer would be the same.
pub proof fn ineligible_choice_changes_nothing(
  round: Round,
  shortened: Round,
  ties: Policy,
  program: Size,
  me: Size,
  rank: Size,
) {
  require program < round.programs.size, me < round.applicants.size

  spec mine = round.applicants[me]

  require mine.choices.get(rank) == round.programs[program].id
  require not is_eligible(mine, round.programs[program])
  require is_without_choice(round, shortened, me, rank)

  claim if place(round, ties) returns given and place(shortened, ties) returns other {
    given.cutoffs() == other.cutoffs()
      and every at, placed in given.placements { at == me or placed == other.placements[at] }
  }

  if place(round, ties) returns given and place(shortened, ties) returns other {
    same_seats_without_choice(round, shortened, program, me, rank, given.cutoffs())
    same_seats_without_choice(round, shortened, program, me, rank, other.cutoffs())

    // This round's cutoffs fit the shortened one too.
    prove is_feasible(shortened.market, ties, given.cutoffs())

    // The reverse holds as well, and each are the lowest that fit, so they're equal.
    prove is_feasible(round.market, ties, other.cutoffs())
    prove every at, applications in round.market.applications {
      at == me or applications == shortened.market.applications[at]
    } by {
      if at != me { same_choices(round, shortened, at) }
    }
  }
}

// Whether two rounds are the same, except that the second lacks one choice of one applicant.
spec fn is_without_choice(round: Round, shortened: Round, me: Int, rank: Int) -> Bool {
  identical(shortened.programs, round.programs)
    and shortened.applicants.size == round.applicants.size
    and every at, given in round.applicants {
      other = shortened.applicants[at]
      identical(other, Applicant { ..given, choices: other.choices })
        and other.choices
          == if at == me and 0 <= rank < given.choices.size {
            given.choices.without(rank)
          } else {
            given.choices
          }
    }
}

// **Ties stay together.** If someone is offered a program that I chose and am eligible for, and my
// score there equals theirs, I'm offered it too, or a choice that I ranked higher. The same holds
// if I beat them.
pub proof fn nobody_is_passed_over(
  round: Round,
  ties: Policy,
  program: Size,
  me: Size,
  rival: Size,
) {
  require program < round.programs.size, me < round.applicants.size, rival < round.applicants.size

  spec wanted = round.programs[program]
  spec my_score = score_at(round.applicants[me], round.programs, wanted)
  spec their_score = score_at(round.applicants[rival], round.programs, wanted)
  spec my_choices = round.applicants[me].choices
  claim if place(round, ties) returns outcome
      and outcome.placements[rival].offer?.program == wanted.id
      and is_eligible(round.applicants[me], wanted)
      and my_score >= their_score
      and my_choices.find(wanted.id) is some(rank) {
    outcome.placements[me].offer is some(mine) and my_choices[..rank + 1].has(mine.program)
  }
}

// **Capacity.** A program only makes more offers than it has places if ties are admitted, and then
// a place was still free for everyone who got in, after all those who scored higher.
pub proof fn only_a_final_tie_overflows(round: Round, ties: Policy, program: Size) {
  require program < round.programs.size

  spec capacity = round.programs[program].capacity
  claim if place(round, ties) returns outcome {
    scores = scores_offered(outcome.placements, round.programs[program].id)
    scores.size <= capacity
      or ties is :admit
        and every score in scores { scores.count(other => other > score) < capacity }
  }

  if place(round, ties) returns outcome {
    offers_match_seats(round, outcome.cutoffs(), outcome.placements, program)
  }
}

// **No place is wasted.** A program only turns away people who reach its minimum score if it's
// full, or if ties are rejected and the best of them are a tied group that's too large for its
// empty places.
pub proof fn no_place_is_wasted(round: Round, ties: Policy, program: Size) {
  require program < round.programs.size

  spec minimum = round.programs[program].minimum_score
  claim if place(round, ties) returns outcome {
    listed = outcome.programs[program]
    listed.cutoff == minimum
      or listed.empty_places == 0
      or ties is :reject
        and turned_away(round, outcome.placements, program, listed.cutoff - 1) > listed.empty_places
  }

  if place(round, ties) returns outcome and outcome.programs[program].cutoff > minimum {
    next_group_overflows(round, ties, outcome.cutoffs(), outcome.placements, program)
  }
}

// **No reason misleads.** I'm only told that I was offered a choice if I meet its cutoff, and that
// my score was too low if I don't. I have unmet exams just when I have no score. I'm only told that
// a tie was rejected under that policy, and when my group really was too large for the empty
// places.
pub proof fn no_reason_misleads(round: Round, ties: Policy, me: Size, rank: Size) {
  require me < round.applicants.size, rank < round.applicants[me].choices.size

  spec program = round.market.applications[me][rank].program
  claim if explain(round, ties) returns explained and place(round, ties) returns outcome {
    reason = explained.applicants[me].choices[rank]
    offer = outcome.placements[me].offer
    empty_places = outcome.programs[program].empty_places
    reason.unmet.is_empty() == (reason.score is not none) and match reason.status {
      :offered => reason.score is some(score)
        and score >= reason.cutoff
        and offer is some(got)
        and got.program == reason.program
        and got.choice == reason.choice
        and got.score == score
      :not_needed => offer is some(got) and got.choice < reason.choice
      :ineligible => reason.score is none
      :below_minimum_score | :below_cutoff => reason.score is some(score) and score < reason.cutoff
      :tie_rejected => ties is :reject
        and reason.score is some(score)
        and score < reason.cutoff
        and 0 < empty_places < turned_away(round, outcome.placements, program, score)
    }
  }

  no_place_is_wasted(round, ties, program)
  if explain(round, ties) returns explained and place(round, ties) returns _ {
    prove has_no_unknown_exam(round.applicants[me], round.programs[program])
    unmet_is_empty_if_eligible(
      explained.applicants[me].choices[rank].unmet,
      round.applicants[me],
      round.programs[program],
    )
  }
}
