// Why the published outcome keeps its claims. None of this is built.
part of outcome

// Whether everyone in a round is listed, in order, and placed by these cutoffs.
pub spec fn is_everyone_placed_by(round: Round, placements: [Placement], cutoffs: [Whole]) -> Bool {
  placements.size == round.applicants.size and every at, placed in placements {
    is_placed_by(placed, round.applicants[at], round.market.applications[at], cutoffs)
  }
}

// If a cutoff is above its minimum and nobody was turned away just below it, then one point less
// would seat everyone as before, and so it wasn't the lowest.
proof fn cutoff_is_needed(
  round: Round,
  ties: Policy,
  cutoffs: [Whole],
  placements: [Placement],
  program: Int,
) {
  require is_feasible(round.market, ties, cutoffs), is_lower_bound(round.market, ties, cutoffs)
  require 0 <= program < cutoffs.size, is_everyone_placed_by(round, placements, cutoffs)

  spec minimum = round.market.minimum_scores[program]
  claim cutoffs[program] == minimum
    or turned_away(round, placements, program, cutoffs[program] - 1) > 0

  if cutoffs[program] > minimum
      and turned_away(round, placements, program, cutoffs[program] - 1) == 0 {
    spec lower = cutoffs.with_item_at(program, cutoffs[program] - 1)
    prove seats_under(round.market, lower) == seats_under(round.market, cutoffs)
  }
}
