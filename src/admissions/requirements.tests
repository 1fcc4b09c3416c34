// It weights essay and not music, and has minimum results in english and interview.
const law = Program {
  id: "law",
  capacity: 1,
  weights: Map.of_pairs([("essay", 2), ("music", 0)]),
  minimum_results: Map.of_pairs([("english", 50), ("interview", 0)]),
}

fn score_at_law(results: List<(Text, Whole)>, absent: List<Text> = []) -> Score? {
  ann = Applicant { id: "ann", results: Map.of_pairs(results), choices: ["law"], absent }
  score_if_eligible(ann, Set.of(absent), law, bonus: 0)
}

test "a minimum result has to be reached, and adds nothing to the score" {
  expect score_at_law([("essay", 70), ("english", 50), ("interview", 0)]) == 140
  expect score_at_law([("essay", 70), ("english", 49), ("interview", 99)]) is none
}

test "an absence only matters if the exam is weighted above 0 or has a minimum, even of 0" {
  expect score_at_law([("english", 50), ("interview", 0)], absent: ["essay"]) is none
  expect score_at_law([("essay", 70), ("interview", 0)], absent: ["english"]) is none
  expect score_at_law([("essay", 70), ("english", 50)], absent: ["interview"]) is none
  expect score_at_law([("essay", 70), ("english", 50), ("interview", 0)], ["music", "art"]) == 140
}

test "only an eligible choice can have too large a score" {
  expect score_at_law([("essay", max_score), ("english", 50), ("interview", 0)]) fails :too_large
  expect score_at_law([("essay", max_score), ("english", 49), ("interview", 0)]) is none
}

test "a needed exam has to be accounted for, even if the choice is ineligible anyway" {
  expect score_at_law([("essay", 70), ("english", 50)]) fails :missing_result("interview")
  expect score_at_law([("english", 49), ("interview", 0)]) fails :missing_result("essay")
  expect score_at_law([], absent: ["essay"]) fails :missing_result("english")
}

test "every needed exam that was missed or failed is unmet, and no other" {
  ann = Applicant {
    id: "ann",
    results: Map.of_pairs([("english", 49), ("interview", 0)]),
    choices: ["law"],
    absent: ["music", "essay", "art", "essay"],
  }

  expect unmet_exams(ann, law) == [
    Unmet { exam: "english", result: 49, minimum: 50 },
    Unmet { exam: "essay", result: none, minimum: 0 },
  ]
}

test "unmet exams are listed once each, by code point" {
  // UTF-16 would put the last two the other way round.
  names: List<Text> = ["", "Z", "a", "a10", "a9", "z", "é", "ｚ", "😀"]
  ones = Map.of(names.reversed(), name => (name, Whole(1)))
  program = Program { id: "law", capacity: 1, weights: ones, minimum_results: each(ones, Map()) }
  ann = Applicant { id: "ann", results: Map(), choices: ["law"], absent: names }
  expect unmet_exams(ann, program).map(unmet => unmet.exam) == names
}
