// Short ways to write a round that has two exams, for the library's tests.
import ./round { Applicant, Program, Round }
import ./scores { Whole }

pub fn program(id: Str, capacity: Whole, math: Whole, essay: Whole) -> Program {
  Program { id, capacity, weights: Map.of_pairs([("math", math), ("essay", essay)]) }
}

pub fn applicant(id: Str, math: Whole, essay: Whole, take choices: List<Text>) -> Applicant {
  Applicant { id, results: Map.of_pairs([("math", math), ("essay", essay)]), choices }
}

// Bo and Cy have different results, but tie at 260 for the second place in physics. If they're
// rejected there, Cy takes the one place in law from Di.
pub fn tied_round() -> Round {
  Round(
    [program("physics", 2, 3, 1), program("law", 1, 1, 2)],
    [
      applicant("ann", 90, 60, ["physics", "law"]),
      applicant("bo", 70, 50, ["physics", "law"]),
      applicant("cy", 60, 80, ["physics", "law"]),
      applicant("di", 50, 70, ["law", "physics"]),
    ],
  )
}
