// Finds the lowest cutoffs that a tie policy allows.
//
// Every cutoff starts at its program's minimum score. Each waiting applicant moves down their list
// to the first cutoff that they meet, and that program holds them. If it then has no room for its
// last tied group, its cutoff rises just above their score, and they all wait again. Cutoffs never
// fall, so nobody tries a choice twice, and the time is close to linear in the total number of
// choices.
part proofs/search

import ./market { Application, Market, Seat, meets_cutoff, seat_under }
import ./numbers { Score, Whole }
import ./pool { LastTie, Pool }
import ./ties {
  Policy, admitted, admitted_above, has_room, is_at_most, is_feasible, is_lower_bound,
  is_within_capacity, seats_under,
}

type Search {
  cutoffs: List<Whole>,  // for each program
  pools: List<Pool>,  // for each program
  ranks: List<Size>,  // for each applicant, how many of their choices they've given up on
  waiting: List<Size>,  // the applicants who have to look for a place
  seats: ProofOnly<List<Seat?>>,  // for each applicant, the choice that's holding them
}

// Returns a cutoff for each program.
pub fn lowest_cutoffs(market: Market, ties: Policy) -> List<Whole> {
  // **Minimums and capacity.** No cutoff is below its minimum score. Only a final tie ever
  // overflows a program, and only under `admit`.
  claim is_feasible(market, ties, result)

  // **Lowest cutoffs.** No other cutoffs that fit are lower, at any program.
  claim is_lower_bound(market, ties, result)
  claim terminates

  var search = Search.new(market)
  while search.waiting.pop() is some(applicant) {
    invariant search.is_sound(market, search.waiting)
    invariant every at, pool in search.pools { is_settled(pool, ties, market.capacities[at]) }

    // No cutoff ever overshoots, so the first ones that fit are the lowest.
    invariant is_lower_bound(market, ties, search.cutoffs)
    decreases (headroom(search.cutoffs), search.waiting.size)

    program = search.apply(market, applicant) else continue
    search.make_room(market, ties, program)
  }

  // Nobody is waiting now, so everyone is held where these cutoffs place them.
  prove search.seats == seats_under(market, search.cutoffs)
  prove every at, capacity in market.capacities {
    is_within_capacity(search.seats, ties, at, capacity)
  } by {
    settled_is_within_capacity(search.pools[at], search.seats, ties, at, capacity)
  }

  search.cutoffs
}

fn Search.new(market: Market) -> Search {
  claim result.is_sound(market, result.waiting)
  claim result.cutoffs == market.minimum_scores
  claim every pool in result.pools { pool.last_tie() is none }

  search = Search {
    cutoffs: market.minimum_scores,
    pools: List.filled(market.capacities.size, Pool.new()),
    ranks: List.filled(market.applications.size, 0),
    waiting: List.filled_by(market.applications.size, applicant => applicant),
    seats: proof_only(market.applications.map(_ => none)),
  }

  search
}

// Moves an applicant down to the first cutoff that they meet, and returns that program.
fn Search.apply(edit self, market: Market, applicant: Size) -> Size? {
  proved require @is_sound(market, @waiting + [applicant])
  claim @is_sound(market, @waiting)
  claim @cutoffs == old @cutoffs and @waiting == old @waiting
  claim if result is some(program) { program < @pools.size }
  claim every at, pool in @pools { result == at or identical(pool, (old @pools)[at]) }

  applications = market.applications[applicant]
  for rank in @ranks[applicant]..applications.size {
    application = applications[rank]
    if application.score is some(score) and score >= @cutoffs[application.program] {
      @ranks[applicant] = rank
      @pools[application.program].add(applicant, score)
      spec seat = Seat { program: application.program, score }
      @seats = proof_only(@seats.with_item_at(applicant, seat))
      prove every at, pool in @pools { mirrors(pool, @seats, at) } by {
        joining_keeps_mirror((old @pools)[at], pool, old @seats, at, applicant, seat)
      }

      return application.program
    }
  }

  @ranks[applicant] = applications.size
  none
}

// Turns away a program's lowest tied groups until it has room for the last one.
fn Search.make_room(edit self, market: Market, ties: Policy, program: Size) {
  proved require @is_sound(market, @waiting) and program < @pools.size
  claim @is_sound(market, @waiting)
  proved require is_lower_bound(market, ties, @cutoffs)
  claim is_lower_bound(market, ties, @cutoffs)
  claim headroom(@cutoffs) < headroom(old @cutoffs) or identical(self, old self)
  claim is_settled(@pools[program], ties, market.capacities[program])
  claim every at, pool in @pools { at == program or identical(pool, (old @pools)[at]) }

  while @pools[program].last_tie() is some(tie) {
    decreases headroom(@cutoffs)

    ahead = @pools[program].size - tie.size
    if has_room(ties, market.capacities[program], ahead, tie.size) { return }
    proof raising_is_forced(self, market, ties, program, tie)
    @turn_away(market, program, tie.score)
  }
}

fn Search.turn_away(edit self, market: Market, program: Size, score: Score) {
  proved require @is_sound(market, @waiting) and program < @pools.size
  proved require @pools[program].last_tie() is some(tie) and tie.score == score
  claim @is_sound(market, @waiting)
  claim @cutoffs == (old @cutoffs).with_item_at(program, score + 1)
    and old @cutoffs[program] <= score
  claim every at, pool in @pools { at == program or identical(pool, (old @pools)[at]) }

  proof last_tie_is_lowest(@pools[program], @seats, program)
  @cutoffs[program] = score + 1
  @waiting.append(@pools[program].remove_group(score))
  @seats = proof_only(without_tie(@seats, program, score))
  prove every at, pool in @pools { mirrors(pool, @seats, at) } by {
    leaving_keeps_mirror((old @pools)[at], pool, old @seats, at, program, score)
  }
}
