// How the promises follow from the claims of `place`. None of this is built.
part of promises

spec fn scores_seated(seats: [Seat?], program: Int) -> [Score] {
  seats.filter_map(held => if held is some(seat) and seat.program == program {
    seat.score
  } else {
    none
  })
}

proof fn seated_scores_count(seats: [Seat?], program: Int, score: Int) {
  claim scores_seated(seats, program).count(other => other > score)
    == admitted_above(seats, program, score)
}

// The offers name a program by its id, and the seats by its position, but they're the same people.
proof fn offers_match_seats(
  round: Round,
  cutoffs: [Whole],
  placements: [Placement],
  program: Size,
) {
  require program < round.programs.size, is_everyone_placed_by(round, placements, cutoffs)

  spec seats = seats_under(round.market, cutoffs)
  spec scores = scores_offered(placements, round.programs[program].id)
  claim every score in scores {
    scores.count(other => other > score) == admitted_above(seats, program, score)
      and any held in seats {
        held is some(seat) and seat.program == program and seat.score == score
      }
  }

  prove every n in 0..=seats.size {
    scores_offered(placements[..n], round.programs[program].id)
      == scores_seated(seats[..n], program)
  }

  prove scores == scores_seated(seats, program)
  prove every score in scores {
    scores.count(other => other > score) == admitted_above(seats, program, score)
  } by {
    seated_scores_count(seats, program, score)
  }
}

// One point off a program's cutoff lets in just the best group that it turned away, and that's
// enough to overflow it.
proof fn next_group_overflows(
  round: Round,
  ties: Policy,
  cutoffs: [Whole],
  placements: [Placement],
  program: Size,
) {
  require is_feasible(round.market, ties, cutoffs), is_lower_bound(round.market, ties, cutoffs)
  require program < cutoffs.size, cutoffs[program] > round.market.minimum_scores[program]
  require is_everyone_placed_by(round, placements, cutoffs)

  spec seats = seats_under(round.market, cutoffs)
  spec score = cutoffs[program] - 1
  spec group = turned_away(round, placements, program, score)
  spec free = round.market.capacities[program] - admitted(seats, program)
  claim free <= 0 or ties is :reject and group > free

  spec lower = cutoffs.with_item_at(program, score)
  spec later = seats_under(round.market, lower)
  prove every at, applications in round.market.applications {
    if was_turned_away(placements[at], applications, program, score) {
      later[at] is some(seat) and seat.program == program and seat.score == score
    } else {
      later[at] == seats[at]
    }
  }

  // The lower cutoffs can't fit, and no other program has gained anyone.
  prove not is_feasible(round.market, ties, lower)
  prove not is_within_capacity(later, ties, program, round.market.capacities[program])

  // This program has gained at most the group, so the group is what overflows it.
  prove admitted(later, program) <= admitted(seats, program) + group
}

// An applicant's choices are scored from just their own entry and the programs.
proof fn same_choices(round: Round, other: Round, at: Int) {
  require identical(other.programs, round.programs)
  require 0 <= at < round.applicants.size, at < other.applicants.size
  require identical(other.applicants[at], round.applicants[at])
  claim other.market.applications[at] == round.market.applications[at]
}

// An ineligible choice is never the one with the bonus, so no score changes if it's left off.
proof fn same_scores_without_choice(
  given: Applicant,
  shortened: Applicant,
  programs: [Program],
  rank: Size,
) {
  require rank < given.choices.size, not is_eligible_for(given, programs, given.choices[rank])
  require identical(shortened, Applicant { ..given, choices: shortened.choices })
  require shortened.choices == given.choices.without(rank)
  claim every program in programs {
    score_at(shortened, programs, program) == score_at(given, programs, program)
  }

  prove every id: Text {
    is_eligible_for(shortened, programs, id) == is_eligible_for(given, programs, id)
  }
}

// An ineligible choice meets no cutoff, so any cutoffs seat everyone the same way without it.
proof fn same_seats_without_choice(
  round: Round,
  shortened: Round,
  program: Size,
  me: Size,
  rank: Size,
  cutoffs: [Whole],
) {
  require program < round.programs.size, me < round.applicants.size
  require round.applicants[me].choices.get(rank) == round.programs[program].id
  require not is_eligible(round.applicants[me], round.programs[program])
  require is_without_choice(round, shortened, me, rank)
  claim seats_under(shortened.market, cutoffs) == seats_under(round.market, cutoffs)

  spec mine = round.market.applications[me]
  same_scores_without_choice(round.applicants[me], shortened.applicants[me], round.programs, rank)
  prove shortened.market.applications[me] == mine.without(rank)
  prove every at, applications in round.market.applications {
    at == me or applications == shortened.market.applications[at]
  }
}

proof fn unmet_is_empty_if_eligible(unmet: [Unmet], applicant: Applicant, program: Program) {
  require lists_unmet(unmet, applicant, program), has_no_unknown_exam(applicant, program)
  claim unmet.is_empty() == is_eligible(applicant, program)
}
