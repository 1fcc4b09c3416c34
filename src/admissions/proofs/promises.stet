// How the promises follow from the claims of `place`. None of this is built.
part of promises

spec fn scores_seated(seats: [Application?], program: Int) -> [Score] {
  seats.filter_map(held => if held is some(choice) and choice.program == program {
    choice.score
  } else {
    none
  })
}

proof fn seated_scores_count(seats: [Application?], program: Int, score: Int) {
  claim scores_seated(seats, program).count(other => other > score)
    == admitted_above(seats, program, score)
}

// The offers name a program by its id, and the seats by its position, but they're the same people.
proof fn offers_match_seats(
  round: Round,
  cutoffs: [Whole],
  placements: [Placement],
  program: Size,
) {
  require program < round.programs.size, placements.size == round.applicants.size
  require every at, placed in placements {
    is_placed_by(placed, round.applicants[at], round.market.choices[at], cutoffs)
  }

  spec seats = seats_under(round.market, cutoffs)
  spec scores = scores_offered(placements, round.programs[program].id)
  claim every score in scores {
    scores.count(other => other > score) == admitted_above(seats, program, score)
      and any held in seats {
        held is some(choice) and choice.program == program and choice.score == score
      }
  }

  prove every at, placed in placements {
    if placed.offer is some(offer) {
      seats[at] is some(choice)
        and choice.score == offer.score
        and (choice.program == program) == (offer.program == round.programs[program].id)
    } else {
      seats[at] is none
    }
  }

  prove every n in 0..=seats.size {
    scores_offered(placements[..n], round.programs[program].id)
      == scores_seated(seats[..n], program)
  }

  prove scores == scores_seated(seats, program)
  prove every score in scores {
    scores.count(other => other > score) == admitted_above(seats, program, score)
  } by {
    seated_scores_count(seats, program, score)
  }
}
