// Short ways to write a round that has two exams, for the library's tests.
import ./round { Applicant, Program }
import ./scores { Whole }

pub fn program(id: Str, capacity: Whole, math: Whole, essay: Whole) -> Program {
  Program { id, capacity, weights: Map.of_pairs([("math", math), ("essay", essay)]) }
}

pub fn applicant(id: Str, math: Whole, essay: Whole, take choices: List<Text>) -> Applicant {
  Applicant { id, results: Map.of_pairs([("math", math), ("essay", essay)]), choices }
}
