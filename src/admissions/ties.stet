// The two tie policies, and what each allows a program to admit.
import ./market { Market, Seat, seat_under }
import ./numbers { Whole }

// What happens to a group of equal scores that only partly fits.
pub type Policy =
  | reject  // reject the whole group, even if that leaves places empty
  | admit   // admit the whole group, even if that exceeds the capacity

// Whether a program can take a tied group, after the applicants who scored higher.
pub fn has_room(ties: Policy, capacity: Whole, ahead: Size, tied: Size) -> Bool {
  match ties {
    :reject => ahead + tied <= capacity
    :admit => ahead < capacity
  }
}

// The rest of this file states the rule for a whole round, in terms that claims can use. In a list
// of seats, each applicant has the choice that they got, or none.

pub spec fn seats_under(market: Market, cutoffs: [Whole]) -> [Seat?] {
  market.applications.map(applications => seat_under(applications, cutoffs))
}

pub spec fn admitted(seats: [Seat?], program: Int) -> Int {
  seats.count(held => held is some(seat) and seat.program == program)
}

pub spec fn admitted_above(seats: [Seat?], program: Int, score: Int) -> Int {
  seats.count(held => held is some(seat) and seat.program == program and seat.score > score)
}

// Under `reject`, a program never has more people than places. Under `admit`, nobody gets in if
// those with higher scores have already filled it, so only its last tied group can overflow.
pub spec fn is_within_capacity(seats: [Seat?], ties: Policy, program: Int, capacity: Int) -> Bool {
  match ties {
    :reject => admitted(seats, program) <= capacity
    :admit => every held in seats {
      if held is some(seat) and seat.program == program {
        admitted_above(seats, program, seat.score) < capacity
      }
    }
  }
}

// Whether these cutoffs are at least the minimum scores, and keep every program within what the
// policy allows.
pub spec fn is_feasible(market: Market, ties: Policy, cutoffs: [Whole]) -> Bool {
  is_at_most(market.minimum_scores, cutoffs) and every program, capacity in market.capacities {
    is_within_capacity(seats_under(market, cutoffs), ties, program, capacity)
  }
}

// Whether all feasible cutoffs are at least as high as these, at every program.
pub spec fn is_lower_bound(market: Market, ties: Policy, cutoffs: [Whole]) -> Bool {
  cutoffs.size == market.capacities.size and every other: List<Whole> {
    if is_feasible(market, ties, other) { is_at_most(cutoffs, other) }
  }
}

pub spec fn is_at_most(cutoffs: [Whole], other: [Whole]) -> Bool {
  cutoffs.size == other.size and every program, cutoff in cutoffs { cutoff <= other[program] }
}

// Cutoffs that fit when ties are rejected also fit when they're admitted.
pub proof fn reject_is_stricter(market: Market, cutoffs: [Whole]) {
  require is_feasible(market, :reject, cutoffs)
  claim is_feasible(market, :admit, cutoffs)
}

test "a tie that fits is taken under both policies" {
  expect has_room(each(Policy.all), 3, ahead: 1, tied: 2)
}

test "the policies differ on a tie that only partly fits" {
  expect not has_room(:reject, 3, ahead: 2, tied: 2)
  expect has_room(:admit, 3, ahead: 2, tied: 2)
}

test "a program that's already full takes nobody" {
  capacity = each(0, 3)
  expect not has_room(each(Policy.all), capacity, ahead: capacity, tied: 1)
}
