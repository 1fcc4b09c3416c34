// Who gains, and which cutoffs move, if overflowing ties are admitted and not rejected.
import json { Json }
import ./outcome { Intake, Offer, Outcome, place }
import ./round { Round }
import ./ties { is_at_most, is_feasible, reject_is_stricter }

// An applicant who gets a higher choice if ties are admitted. They needn't be in a tie themselves,
// since a rejected group pushes others out as it moves down its lists.
pub data Gain { applicant: Text, if_rejected: Offer?, if_admitted: Offer }

// There's no list of those who gain if ties are rejected, because nobody ever does.
pub data Comparison {
  gains: List<Gain>,
  programs_if_rejected: List<Intake>,
  programs_if_admitted: List<Intake>,
}

pub Comparison is Json
pub Gain is Json { writes_null = true }

// Whether the second offer is the same as the first, or a higher choice.
spec fn is_no_loss(before: Offer?, after: Offer?) -> Bool {
  if before is some(had) {
    after is some(got) and (got == had or got.choice < had.choice)
  } else {
    true
  }
}

// **Nobody loses.** Admitting ties never raises a cutoff, and never costs anyone a place or moves
// them down their list.
pub proof fn admitting_hurts_nobody(round: Round) {
  claim if place(round, :reject) returns rejecting and place(round, :admit) returns admitting {
    is_at_most(admitting.cutoffs(), rejecting.cutoffs())
      and every at, placed in rejecting.placements {
        is_no_loss(placed.offer, admitting.placements[at].offer)
      }
  }

  if place(round, :reject) returns rejecting and place(round, :admit) returns admitting {
    reject_is_stricter(round.market, rejecting.cutoffs())
    prove is_at_most(admitting.cutoffs(), rejecting.cutoffs())
  }
}

// Among the first `count` applicants, those who have a different offer when ties are admitted.
spec fn changes(rejecting: Outcome, admitting: Outcome, count: Int) -> [Gain] {
  range_list(0, count).filter_map(at => {
    before = try rejecting.placements.get(at)
    after = try admitting.placements.get(at)
    if before.offer == after.offer { return none }
    Gain { applicant: after.applicant, if_rejected: before.offer, if_admitted: try after.offer }
  })
}

pub fn compare(round: Round) -> Comparison {
  // **Who gains.** The gains are exactly the offers that differ between the two outcomes.
  claim if place(round, :reject) returns rejected and place(round, :admit) returns admitted {
    result.gains == changes(rejected, admitted, round.applicants.size)
      and result.programs_if_rejected == rejected.programs
      and result.programs_if_admitted == admitted.programs
  }

  // **There's always an answer.**
  claim never panics
  claim terminates

  rejecting = place(round, :reject)
  admitting = place(round, :admit)
  proof admitting_hurts_nobody(round)
  var gains = List<Gain>()
  for at, placed in admitting.placements {
    invariant gains == changes(rejecting, admitting, at)

    if_rejected = rejecting.placements[at].offer
    if placed.offer is some(if_admitted) and is_better(if_admitted, if_rejected) {
      gains.push(Gain { applicant: placed.applicant, if_rejected, if_admitted })
    }
  }

  Comparison {
    gains,
    programs_if_rejected: rejecting.programs,
    programs_if_admitted: admitting.programs,
  }
}

// Any place is better than none.
fn is_better(offer: Offer, other: Offer?) -> Bool {
  if other is some(held) { offer.choice < held.choice } else { true }
}
