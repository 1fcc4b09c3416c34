// The applicants that one program is holding for now. They join one at a time, but can only leave
// as a whole tied group.
import sorted { SortedMap }
import ./scores { Score }

pub type Pool { by_score: SortedMap<Score, List<Size>>, pub readonly size: Size }
  claim @by_score.is_valid()
  claim every entry in @by_score.entries() { entry.value.size > 0 }

// The lowest score in a pool, and how many applicants have it.
pub data LastTie { score: Score, size: Size }

// The applicants who have this score.
pub spec fn Pool.group(self, score: Score) -> [Size] { @by_score.get(score) else [] }

pub fn Pool.new() -> Pool {
  claim result.size == 0 and every score: Score { result.group(score).size == 0 }

  Pool { by_score: SortedMap.new(), size: 0 }
}

pub fn Pool.add(edit self, applicant: Size, score: Score) {
  claim @size == old @size + 1
  claim @group(score) == (old self).group(score) + [applicant]
  claim every other: Score { other == score or @group(other) == (old self).group(other) }

  @by_score.get_or_insert(score, []).push(applicant)
  @size += 1
}

pub fn Pool.last_tie(self) -> LastTie? {
  claim if result is some(tie) { tie.size == @group(tie.score).size and tie.size > 0 }
  claim every score: Score {
    @group(score).size == 0 or result is some(tie) and tie.score <= score
  }

  lowest = try @by_score.first()
  LastTie { score: lowest.key, size: lowest.value.size }
}

// Removes and returns the applicants who have this score.
pub fn Pool.remove_group(edit self, score: Score) -> List<Size> {
  claim result == (old self).group(score) and @size == old @size - result.size
  claim @group(score).size == 0
  claim every other: Score { other == score or @group(other) == (old self).group(other) }

  group = @by_score.remove(score) else []
  @size -= group.size
  group
}

test "the lowest scores leave together" {
  var pool = Pool.new()
  expect pool.last_tie() is none
  for applicant, score in [60, 90, 60, 75] { pool.add(applicant, score) }
  expect pool.size == 4 and pool.last_tie() == LastTie { score: 60, size: 2 }
  expect pool.remove_group(60) == [0, 2]
  expect pool.size == 2 and pool.last_tie() == LastTie { score: 75, size: 1 }
}
