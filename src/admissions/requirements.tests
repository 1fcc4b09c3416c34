import ./samples { applicant, strict_law }

test "every needed exam that was missed or failed is unmet, and no other" {
  ann = applicant(
    "ann",
    ["law"],
    math: none,
    essay: none,
    other_results: [("english", 49), ("interview", 0)],
    absent: ["music", "essay", "art", "essay"],
  )
  expect unmet_exams(ann, strict_law()) == [
    Unmet { exam: "english", result: 49, minimum: 50 },
    Unmet { exam: "essay", result: none, minimum: 0 },
  ]
}

test "unmet exams are listed once each, by code point" {
  // UTF-16 would put the last two the other way round.
  names: List<Text> = ["", "Z", "a", "a10", "a9", "z", "é", "ｚ", "😀"]
  ones = Map.of(names.reversed(), name => (name, Whole(1)))
  program = Program { id: "law", capacity: 1, weights: ones, minimum_results: each(ones, Map()) }
  ann = applicant("ann", ["law"], math: none, essay: none, absent: names)
  expect unmet_exams(ann, program).map(unmet => unmet.exam) == names
}
