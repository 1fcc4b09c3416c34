// The applicants that one program is holding for now. They join one at a time, but can only leave
// as a whole tied group.
import ./numbers { Score }

// A SortedMap would do the work of both collections, but its `put` can't be proved not to panic.
pub type Pool {
  by_score: Map<Score, List<Size>>,
  scores: Heap<Score>,  // each group's score, with the lowest on top
  pub readonly size: Size,
}
  claim is_heap(@scores.items(), is_lower)
  claim every score: Score { @scores.items().count_of(score) == Int(@by_score.has(score)) }
  claim every _, group in @by_score { group.size > 0 }

fn is_lower(score: Score, other: Score) -> Bool { score < other }

// The lowest score in a pool, and how many applicants have it.
pub data LastTie { score: Score, size: Size }

// The applicants who have this score.
pub spec fn Pool.group(self, score: Score) -> [Size] { @by_score.get(score) else [] }

pub fn Pool.new() -> Pool {
  claim result.size == 0 and every score: Score { result.group(score).size == 0 }

  Pool { by_score: Map(), scores: Heap(), size: 0 }
}

pub fn Pool.add(edit self, applicant: Size, score: Score) {
  claim @size == old @size + 1
  claim @group(score) == (old self).group(score) + [applicant]
  claim every other: Score { other == score or @group(other) == (old self).group(other) }

  edit group = @by_score.get_or_insert(score, [])
  if group.is_empty() { @scores.push(score, is_lower) }
  group.push(applicant)
  @size += 1
}

pub fn Pool.last_tie(self) -> LastTie? {
  claim if result is some(tie) { tie.size == @group(tie.score).size and tie.size > 0 }
  claim every score: Score {
    @group(score).size == 0 or result is some(tie) and tie.score <= score
  }

  lowest = try @scores.peek()
  LastTie { score: lowest, size: @by_score[lowest].size }
}

// Removes and returns the applicants who have this score, which has to be the lowest.
pub fn Pool.remove_group(edit self, score: Score) -> List<Size> {
  proved require @last_tie() is some(tie) and tie.score == score
  claim result == (old self).group(score) and @size == old @size - result.size
  claim @group(score).size == 0
  claim every other: Score { other == score or @group(other) == (old self).group(other) }

  @scores.pop(is_lower)
  group = @by_score.swap_remove(score) else panic("the lowest score has a group")
  @size -= group.size
  group
}

test "the lowest scores leave together" {
  var pool = Pool.new()
  expect pool.last_tie() is none
  for applicant, score in [60, 90, 60, 75] { pool.add(applicant, score) }
  expect pool.size == 4 and pool.last_tie() == LastTie { score: 60, size: 2 }
  expect pool.remove_group(60) == [0, 2]
  expect pool.size == 2 and pool.last_tie() == LastTie { score: 75, size: 1 }
}

test "a pool empties from its lowest score up, in whatever order it was filled" (
  scores: List<Score>,
) {
  var pool = Pool.new(), removed = List<Score>()
  for applicant, score in scores { pool.add(applicant, score) }
  while pool.last_tie() is some(tie) {
    expect tie.size == scores.count(score => score == tie.score)
    for applicant in pool.remove_group(tie.score) { removed.push(scores[applicant]) }
  }

  expect removed == scores.sorted() and pool.size == 0
}
