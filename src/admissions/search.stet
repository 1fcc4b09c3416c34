// Finds the lowest cutoffs that a tie policy allows.
//
// Every cutoff starts at 0. Each waiting applicant moves down their list to the first cutoff that
// they meet, and that program holds them. If it then has no room for its last tied group, its
// cutoff rises just above their score, and they all wait again. Cutoffs never fall, so nobody tries
// a choice twice, and the time is close to linear in the total number of choices.
import ./market { Market }
import ./pool { Pool }
import ./scores { Score, Whole }
import ./ties { Policy, has_room }

type Search {
  cutoffs: List<Whole>,  // for each program
  pools: List<Pool>,     // for each program
  ranks: List<Size>,     // for each applicant, how many of their choices they've given up on
  waiting: List<Size>,   // the applicants who have to look for a place
}

// Returns a cutoff for each program.
pub fn lowest_cutoffs(market: Market, policy: Policy) -> List<Whole> {
  var search = Search.new(market)
  while search.waiting.pop() is some(applicant) {
    program = search.apply(market, applicant) else continue
    search.make_room(market, policy, program)
  }

  search.cutoffs
}

fn Search.new(market: Market) -> Search {
  Search {
    cutoffs: List.filled(market.capacities.size, 0),
    pools: List.filled(market.capacities.size, Pool.new()),
    ranks: List.filled(market.choices.size, 0),
    waiting: List.filled_by(market.choices.size, applicant => applicant),
  }
}

// Moves an applicant down to the first cutoff that they meet, and returns that program.
fn Search.apply(edit self, market: Market, applicant: Size) -> Size? {
  choices = market.choices[applicant]
  for rank in @ranks[applicant]..choices.size {
    choice = choices[rank]
    if choice.score >= @cutoffs[choice.program] {
      @ranks[applicant] = rank
      @pools[choice.program].add(applicant, choice.score)
      return choice.program
    }
  }

  none
}

// Turns away a program's lowest tied groups until it has room for the last one.
fn Search.make_room(edit self, market: Market, policy: Policy, program: Size) {
  while @pools[program].last_tie() is some(tie) {
    ahead = @pools[program].size - tie.size
    if has_room(policy, market.capacities[program], ahead, tie.size) { return }
    @turn_away(program, tie.score)
  }
}

fn Search.turn_away(edit self, program: Size, score: Score) {
  @cutoffs[program] = score + 1
  @waiting.append(@pools[program].remove_group(score))
}
