// Who gains, and which cutoffs move, if overflowing ties are admitted and not rejected.
import json { Json }
import ./outcome { Intake, Offer, place }
import ./round { Round }

// An applicant who gets a higher choice if ties are admitted. They needn't be in a tie themselves,
// since a rejected group pushes others out as it moves down its lists.
pub data Gain { applicant: Text, if_rejected: Offer?, if_admitted: Offer }

// There's no list of those who gain if ties are rejected, because nobody ever does.
pub data Comparison {
  gains: List<Gain>,
  programs_if_rejected: List<Intake>,
  programs_if_admitted: List<Intake>,
}

pub Comparison is Json
pub Gain is Json { writes_null = true }

pub fn compare(round: Round) -> Comparison {
  rejecting = place(round, :reject)
  admitting = place(round, :admit)
  var gains = List<Gain>()
  for at, placed in admitting.placements {
    if_rejected = rejecting.placements[at].offer
    if placed.offer is some(if_admitted) and is_better(if_admitted, if_rejected) {
      gains.push(Gain { applicant: placed.applicant, if_rejected, if_admitted })
    }
  }

  Comparison {
    gains,
    programs_if_rejected: rejecting.programs,
    programs_if_admitted: admitting.programs,
  }
}

// Any place is better than none.
fn is_better(offer: Offer, other: Offer?) -> Bool {
  if other is some(held) { offer.choice < held.choice } else { true }
}
