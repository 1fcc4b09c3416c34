// Decides whether an applicant is eligible for a program, by the exams that it needs, and lists
// those where they fall short.
import json { Json }
import ./input { Applicant, Program }
import ./numbers { Whole }

// A needed exam that an applicant missed or failed.
pub data Unmet {
  exam: Text,
  result: Whole?,  // none if they were absent
  minimum: Whole,  // 0 if the program sets none
}

pub Unmet is Json { writes_null = true }

pub spec fn needs(program: Program, exam: Text) -> Bool {
  (program.weights.get(exam) else 0) > 0 or program.minimum_results.has(exam)
}

// Whether a program needs an exam that's in neither the applicant's results nor their absences.
pub spec fn is_unknown(applicant: Applicant, program: Program, exam: Text) -> Bool {
  needs(program, exam) and not applicant.results.has(exam) and not applicant.absent.has(exam)
}

pub spec fn has_no_unknown_exam(applicant: Applicant, program: Program) -> Bool {
  (every exam, _ in program.weights { not is_unknown(applicant, program, exam) })
    and every exam, _ in program.minimum_results { not is_unknown(applicant, program, exam) }
}

// They were absent from no needed exam, and reached every minimum result.
pub spec fn is_eligible(applicant: Applicant, program: Program) -> Bool {
  (every exam in applicant.absent { not needs(program, exam) })
    and every exam, minimum in program.minimum_results {
      applicant.results.get(exam) is some(points) and points >= minimum
    }
}

// `absent` is the applicant's own list as a Set.
pub fn meets_requirements(applicant: Applicant, absent: Set<Text>, program: Program) -> Bool {
  proved require every exam: Text { absent.has(exam) == applicant.absent.has(exam) }
  proved require every exam in applicant.absent { not applicant.results.has(exam) }
  claim result == is_eligible(applicant, program)

  for exam, minimum in program.minimum_results {
    points = applicant.results.get(exam) else return false
    if points < minimum { return false }
  }

  absent.is_empty() or program.weights.all((exam, weight) => weight == 0 or not absent.has(exam))
}

// Whether a program needs this exam, and the applicant was absent from it or is below its minimum.
pub spec fn falls_short(applicant: Applicant, program: Program, exam: Text) -> Bool {
  minimum = program.minimum_results.get(exam) else 0
  needs(program, exam)
    and (applicant.absent.has(exam)
      or applicant.results.get(exam) is some(points) and points < minimum)
}

spec fn Unmet.is_true_of(self, applicant: Applicant, program: Program) -> Bool {
  falls_short(applicant, program, @exam)
    and @result == applicant.results.get(@exam)
    and @minimum == (program.minimum_results.get(@exam) else 0)
}

// Whether a list has just the exams where an applicant falls short, with the right figures, once
// each and in the order of their names.
pub spec fn lists_unmet(unmet: [Unmet], applicant: Applicant, program: Program) -> Bool {
  (every listed in unmet { listed.is_true_of(applicant, program) })
    and (every exam: Text {
      if falls_short(applicant, program, exam) {
        any listed in unmet { listed.exam == exam }
      }
    })
    and every at in 1..unmet.size { unmet[at - 1].exam < unmet[at].exam }
}

pub fn unmet_exams(applicant: Applicant, program: Program) -> List<Unmet> {
  // In a round that was accepted, a needed exam only lacks a result if the applicant was absent.
  proved require has_no_unknown_exam(applicant, program)
  proved require every exam in applicant.absent { not applicant.results.has(exam) }
  claim lists_unmet(result, applicant, program)

  var unmet = List<Unmet>()
  for exam, minimum in program.minimum_results {
    invariant every listed in unmet { listed.is_true_of(applicant, program) }
    invariant every listed in unmet {
      program.minimum_results.has(listed.exam) and not _rest.has(listed.exam)
    }

    invariant unmet.all_distinct(listed => listed.exam)
    invariant every name, _ in program.minimum_results {
      _rest.has(name)
        or not falls_short(applicant, program, name)
        or any listed in unmet { listed.exam == name }
    }

    points = applicant.results.get(exam)
    if points is some(got) and got >= minimum { continue }
    unmet.push(Unmet { exam, result: points, minimum })
  }

  for exam, weight in program.weights {
    invariant every listed in unmet { listed.is_true_of(applicant, program) }
    invariant every listed in unmet {
      program.minimum_results.has(listed.exam) or not _rest.has(listed.exam)
    }

    invariant unmet.all_distinct(listed => listed.exam)
    invariant every name: Text {
      if falls_short(applicant, program, name)
          and (program.minimum_results.has(name) or not _rest.has(name)) {
        any listed in unmet { listed.exam == name }
      }
    }

    if weight == 0 or applicant.results.has(exam) or program.minimum_results.has(exam) { continue }
    unmet.push(Unmet { exam, result: none, minimum: 0 })
  }

  // Texts are compared by their UTF-8 bytes, which is the order of their code points.
  spec found = unmet
  unmet.sort_by(listed => listed.exam[..])
  proof permutation_distinct(unmet, found, listed => listed.exam)
  prove every at in 1..unmet.size { unmet[at - 1].exam <= unmet[at].exam }
  prove every at in 1..unmet.size { unmet[at - 1].exam != unmet[at].exam }
  prove every listed in unmet { listed.is_true_of(applicant, program) }
  unmet
}
