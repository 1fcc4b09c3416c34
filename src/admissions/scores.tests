fn by_exam(math: Whole, essay: Whole) -> ByExam { Map.of_pairs([("math", math), ("essay", essay)]) }

test "each result counts as many times as its weight" {
  expect weighted_score(by_exam(3, 1), by_exam(80, 50)) == 290
  expect weighted_score(by_exam(1, 3), by_exam(80, 50)) == 230
  expect weighted_score(Map(), by_exam(80, 50)) == 0
}

test "only an exam that has weight needs a result" {
  results: ByExam = Map.of_pairs([("math", 80), ("art", 99)])
  expect weighted_score(by_exam(2, 0), results) == 160
  expect weighted_score(by_exam(2, 1), results) fails :missing_result("essay")
}

test "scores that a float would confuse stay apart" {
  expect weighted_score(by_exam(1, 1), by_exam(1 << 53, 1)) == 9_007_199_254_740_993
}

test "a score that doesn't fit is refused" {
  expect weighted_score(by_exam(1, 1), by_exam(max_score - 1, 1)) == max_score
  expect weighted_score(by_exam(1, 1), by_exam(max_score, 1)) fails :too_large
  expect weighted_score(by_exam(1 << 32, 0), by_exam(1 << 32, 0)) fails :too_large
}
