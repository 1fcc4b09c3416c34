// The programs and applicants that a caller gives, and the mistakes that they can have.
import json { Json }
import ./numbers { ByExam, Whole, max_score }

pub data Program is Json {
  id: Text,
  capacity: Whole,
  weights: ByExam,
  minimum_score: Whole = 0,
  minimum_results: ByExam = Map(),  // the lowest passing results, where 0 means "has to be sat"
  first_choice_bonus: Whole = 0,  // added to the score of those whose highest eligible choice it is
}

pub data Applicant is Json {
  id: Text,
  results: ByExam,
  choices: List<Text>,      // the ids of programs, with the favorite first
  absent: List<Text> = [],  // the exams that they didn't sit
}

// Why a round was refused. Any guess at what was meant could cost someone a place.
pub type Problem =
  | repeated_program(program: Text)
  | repeated_applicant(applicant: Text)
  | unknown_program(applicant: Text, program: Text)
  | repeated_choice(applicant: Text, program: Text)
  | missing_result(applicant: Text, program: Text, exam: Text)
  | score_too_large(applicant: Text, program: Text)
  | absent_with_result(applicant: Text, exam: Text)

pub Problem is Shown {
  fn text(self) -> Text {
    match self {
      :repeated_program(program) => "program \"{program}\" is listed twice"
      :repeated_applicant(applicant) => "applicant \"{applicant}\" is listed twice"
      :unknown_program(applicant, program) =>
        "applicant \"{applicant}\" chose \"{program}\", which isn't a program"
      :repeated_choice(applicant, program) => "applicant \"{applicant}\" chose \"{program}\" twice"
      :missing_result(applicant, program, exam) =>
        "applicant \"{applicant}\" chose \"{program}\", but has no result for \"{exam}\""
      :score_too_large(applicant, program) =>
        "the score of applicant \"{applicant}\" at \"{program}\" is above {max_score}"
      :absent_with_result(applicant, exam) => "applicant \"{applicant}\" has a result for \"{exam}\", but is also listed as absent from it"
    }
  }
}
