// Short ways to write a round that has two exams, for the library's tests.
import random
import ./input { Applicant, Program }
import ./numbers { Whole }
import ./round { Round }

pub fn program(id: Str, capacity: Whole, math: Whole, essay: Whole) -> Program {
  Program { id, capacity, weights: Map.of_pairs([("math", math), ("essay", essay)]) }
}

pub fn applicant(id: Str, math: Whole, essay: Whole, take choices: List<Text>) -> Applicant {
  Applicant { id, results: Map.of_pairs([("math", math), ("essay", essay)]), choices }
}

// It weights essay and not music, and has minimum results in english and interview.
pub fn strict_law() -> Program {
  Program {
    id: "law",
    capacity: 1,
    weights: Map.of_pairs([("essay", 2), ("music", 0)]),
    minimum_results: Map.of_pairs([("english", 50), ("interview", 0)]),
  }
}

// Bo and Cy have different results, but tie at 260 for the second place in physics. If they're
// rejected there, Cy takes the one place in law from Di.
pub fn tied_round() -> Round {
  Round(
    [program("physics", 2, 3, 1), program("law", 1, 1, 2)],
    [
      applicant("ann", 90, 60, ["physics", "law"]),
      applicant("bo", 70, 50, ["physics", "law"]),
      applicant("cy", 60, 80, ["physics", "law"]),
      applicant("di", 50, 70, ["law", "physics"]),
    ],
  )
}

// Forty applicants for four small programs, with so few possible scores that ties are common.
pub fn crowded_round(edit rng: random.Rng) -> Round {
  var ids: List<Text> = ["a", "b", "c", "d"]
  programs = ids.map(id => program(id, rng.below(9), rng.below(3), rng.below(3)))
  applicants = List.filled_by(40, n => {
    rng.shuffle(edit ids)
    applicant("{n}", rng.below(6), rng.below(6), copy ids[..rng.below(5)])
  })

  Round(programs, applicants)
}
