// What stays true as the search runs, and why. None of this is built.
part of search

spec fn is_held(held: Seat?, program: Int, score: Int) -> Bool {
  held is some(seat) and seat.program == program and seat.score == score
}

spec fn tied_at(seats: [Seat?], program: Int, score: Int) -> Int {
  seats.count(held => is_held(held, program, score))
}

spec fn without_tie(seats: [Seat?], program: Int, score: Int) -> [Seat?] {
  seats.map(held => if is_held(held, program, score) { none } else { held })
}

// A program's pool has each applicant that it holds just once, under their score.
spec fn mirrors(pool: Pool, seats: [Seat?], program: Int) -> Bool {
  opaque
  pool.size == admitted(seats, program)
    and (every score: Score { pool.group(score).size == tied_at(seats, program, score) })
    and every score: Score {
      every applicant: Size {
        pool.group(score).count_of(applicant)
          == Int(applicant < seats.size and is_held(seats[applicant], program, score))
      }
    }
}

// An applicant misses every choice above their rank, and is held at that rank unless they're
// waiting. Past the end of their list, they hold nothing.
spec fn is_on_track(
  applications: [Application],
  cutoffs: [Whole],
  rank: Int,
  held: Seat?,
  times_waiting: Int,
) -> Bool {
  0 <= rank <= applications.size
    and (every higher in 0..rank { not meets_cutoff(applications[higher], cutoffs) })
    and if held is some(seat) {
      times_waiting == 0
        and rank < applications.size
        and seat.program == applications[rank].program
        and seat.score == applications[rank].score
        and meets_cutoff(applications[rank], cutoffs)
    } else {
      times_waiting == 1 or times_waiting == 0 and rank == applications.size
    }
}

spec fn Search.is_sound(self, market: Market, waiting: [Size]) -> Bool {
  is_at_most(market.minimum_scores, @cutoffs)
    and @pools.size == market.capacities.size
    and @ranks.size == market.applications.size
    and @seats.size == market.applications.size
    and (every applicant in waiting { applicant < market.applications.size })
    and (every program, pool in @pools { mirrors(pool, @seats, program) })
    and every applicant, applications in market.applications {
      is_on_track(
        applications,
        @cutoffs,
        @ranks[applicant],
        @seats[applicant],
        waiting.count_of(applicant),
      )
    }
}

// Whether a program has room for the last tied group in its pool.
spec fn is_settled(pool: Pool, ties: Policy, capacity: Whole) -> Bool {
  if pool.last_tie() is some(tie) {
    pool.size >= tie.size and has_room(ties, capacity, pool.size - tie.size, tie.size)
  } else {
    true
  }
}

proof fn joining_keeps_mirror(
  before: Pool,
  after: Pool,
  seats: [Seat?],
  program: Int,
  applicant: Size,
  seat: Seat,
) {
  require mirrors(before, seats, program), applicant < seats.size, seats[applicant] is none
  require if program == seat.program {
    after.size == before.size + 1
      and after.group(seat.score) == before.group(seat.score) + [applicant]
      and every other: Score {
        other == seat.score or after.group(other) == before.group(other)
      }
  } else {
    identical(after, before)
  }

  claim mirrors(after, seats.with_item_at(applicant, seat), program)
}

proof fn leaving_keeps_mirror(
  before: Pool,
  after: Pool,
  seats: [Seat?],
  program: Int,
  raised: Int,
  score: Score,
) {
  require mirrors(before, seats, program)
  require if program == raised {
    after.size == before.size - before.group(score).size
      and after.group(score).size == 0
      and every other: Score { other == score or after.group(other) == before.group(other) }
  } else {
    identical(after, before)
  }

  claim mirrors(after, without_tie(seats, raised, score), program)
}

// What a pool's last tie says about the seats.
proof fn last_tie_is_lowest(pool: Pool, seats: [Seat?], program: Int) {
  require mirrors(pool, seats, program)
  claim every held in seats {
    if held is some(seat) and seat.program == program {
      pool.last_tie() is some(tie) and tie.score <= seat.score
    }
  }

  claim if pool.last_tie() is some(tie) {
    pool.size == admitted(seats, program)
      and pool.size - tie.size == admitted_above(seats, program, tie.score)
      and (any held in seats { is_held(held, program, tie.score) })
      and (every applicant in pool.group(tie.score) { applicant < seats.size })
      and every applicant: Size {
        pool.group(tie.score).count_of(applicant)
          == Int(applicant < seats.size and is_held(seats[applicant], program, tie.score))
      }
  }

  prove every held in seats {
    if held is some(seat) and seat.program == program { pool.group(seat.score).size > 0 }
  }
}

proof fn settled_is_within_capacity(
  pool: Pool,
  seats: [Seat?],
  ties: Policy,
  program: Int,
  capacity: Whole,
) {
  require mirrors(pool, seats, program), is_settled(pool, ties, capacity)
  claim is_within_capacity(seats, ties, program, capacity)

  last_tie_is_lowest(pool, seats, program)
}

// How far the cutoffs could still rise. The search ends because this falls at each rejection.
spec fn headroom(cutoffs: [Whole]) -> Int {
  claim result >= 0

  cutoffs.sum(cutoff => Int.max_value() - cutoff)
}

// Suppose that higher cutoffs still let this tie in. Everyone that the program holds now would miss
// their better choices again and end up there, so it would overflow just as it does now.
proof fn overflow_remains(
  search: Search,
  market: Market,
  ties: Policy,
  program: Size,
  tie: LastTie,
  other: [Whole],
) {
  require search.is_sound(market, search.waiting), program < search.pools.size
  require search.pools[program].last_tie() == tie
  require not is_settled(search.pools[program], ties, market.capacities[program])
  require is_at_most(search.cutoffs, other), other[program] <= tie.score
  claim not is_within_capacity(
    seats_under(market, other),
    ties,
    program,
    market.capacities[program],
  )

  last_tie_is_lowest(search.pools[program], search.seats, program)
  spec later = seats_under(market, other)
  prove every at, held in search.seats {
    if held is some(seat) and seat.program == program { later[at] == held }
  }
}

// So a cutoff only ever rises to where all feasible cutoffs have to be.
proof fn raising_is_forced(
  search: Search,
  market: Market,
  ties: Policy,
  program: Size,
  tie: LastTie,
) {
  require search.is_sound(market, search.waiting), program < search.pools.size
  require search.pools[program].last_tie() == tie
  require not is_settled(search.pools[program], ties, market.capacities[program])
  require is_lower_bound(market, ties, search.cutoffs)
  claim is_lower_bound(market, ties, search.cutoffs.with_item_at(program, tie.score + 1))

  prove every other: List<Whole> {
    if is_feasible(market, ties, other) { other[program] > tie.score }
  } by {
    if other[program] <= tie.score { overflow_remains(search, market, ties, program, tie, other) }
  }
}
