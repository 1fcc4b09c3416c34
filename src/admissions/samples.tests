// Short ways to write programs and applicants, and the rounds that the library's tests share.
import random
import ./input { Applicant, Program }
import ./numbers { Whole }
import ./round { Round }

// A value for each of some exams.
pub type Exams = List<(Text, Whole)>

// It always has a weight for math and one for essay, though they may be 0.
pub fn program(
  id: Str,
  capacity: Whole,
  math: Whole = 0,
  essay: Whole = 0,
  minimum_score: Whole = 0,
  minimum_results: Exams = [],
  bonus: Whole = 0,
) -> Program {
  Program {
    id,
    capacity,
    weights: Map.of_pairs([("math", math), ("essay", essay)]),
    minimum_score,
    minimum_results: Map.of_pairs(minimum_results),
    first_choice_bonus: bonus,
  }
}

// They have a result for math and for essay, unless it's given as none. Listing an exam in `absent`
// doesn't remove its result, so that a test can make that mistake.
pub fn applicant(
  id: Str,
  take choices: List<Text>,
  math: Whole? = 0,
  essay: Whole? = 0,
  other_results: Exams = [],
  take absent: List<Text> = [],
) -> Applicant {
  var results = Map<Text, Whole>()
  if math is some(points) { results["math"] = points }
  if essay is some(points) { results["essay"] = points }
  for (exam, points) in other_results { results[exam] = points }
  Applicant { id, results, choices, absent }
}

// It weights essay and not music, and has minimum results in english and interview.
pub fn strict_law() -> Program {
  Program {
    id: "law",
    capacity: 1,
    weights: Map.of_pairs([("essay", 2), ("music", 0)]),
    minimum_results: Map.of_pairs([("english", 50), ("interview", 0)]),
  }
}

// Ann missed the essay, which law needs and physics doesn't.
pub fn missed_essay_round() -> Round {
  Round(
    [program("law", 1, essay: 2), program("physics", 1, math: 1)],
    [applicant("ann", ["law", "physics"], math: 80, essay: none, absent: ["essay"])],
  )
}

// Bo and Cy have different results, but tie at 260 for the second place in physics. If they're
// rejected there, Cy takes the one place in law from Di.
pub fn tied_round() -> Round {
  Round(
    [program("physics", 2, math: 3, essay: 1), program("law", 1, math: 1, essay: 2)],
    [
      applicant("ann", ["physics", "law"], math: 90, essay: 60),
      applicant("bo", ["physics", "law"], math: 70, essay: 50),
      applicant("cy", ["physics", "law"], math: 60, essay: 80),
      applicant("di", ["law", "physics"], math: 50, essay: 70),
    ],
  )
}

// Forty applicants for four small programs, with so few possible scores that ties are common.
pub fn crowded_round(edit rng: random.Rng) -> Round {
  var ids: List<Text> = ["a", "b", "c", "d"]
  programs = ids.map(id => program(id, rng.below(9), math: rng.below(3), essay: rng.below(3)))
  applicants = List.filled_by(40, n => {
    rng.shuffle(edit ids)
    applicant("{n}", copy ids[..rng.below(5)], math: rng.below(6), essay: rng.below(6))
  })

  Round(programs, applicants)
}
