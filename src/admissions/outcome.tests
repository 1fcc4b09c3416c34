import random
import ./samples { applicant, crowded_round, missed_essay_round, program, tied_round }

test "rejecting a tie leaves a place empty, and it isn't offered to a lower score" {
  outcome = place(tied_round(), :reject)
  expect outcome.placements.map(placed => placed.offer) == [
    Offer { program: "physics", choice: 1, score: 330 },
    none,
    Offer { program: "law", choice: 2, score: 220 },
    none,
  ]
  expect outcome.programs[0] == Intake {
    program: "physics",
    capacity: 2,
    cutoff: 261,
    lowest_admitted: 330,
    admitted: 1,
    empty_places: 1,
    over_capacity: 0,
  }
}

test "admitting a tie exceeds the capacity" {
  outcome = place(tied_round(), :admit)
  expect outcome.placements.all(placed => placed.offer?.choice == 1)
  expect outcome.programs[0] == Intake {
    program: "physics",
    capacity: 2,
    cutoff: 0,
    lowest_admitted: 260,
    admitted: 3,
    empty_places: 0,
    over_capacity: 1,
  }
}

test "a program that rejects its only group still publishes a cutoff" {
  twins = [
    applicant("ann", ["law"], math: 5, essay: 5),
    applicant("bo", ["law"], math: 5, essay: 5),
  ]
  law = place(Round([program("law", 1, math: 1, essay: 1)], twins), :reject).programs[0]
  expect law.cutoff == 11 and law.admitted == 0 and law.lowest_admitted is none
}

test "a cutoff only counts those who were turned away, even with a score of 0" {
  round = Round(
    [program("art", 1, math: 1), program("law", 1, math: 1)],
    [
      applicant("ann", ["law"], math: 9),
      applicant("bo", ["art", "law"], math: 5),  // Law has no room for Bo, but is never asked.
      applicant("cy", ["law"]),
    ],
  )
  expect place(round, each(Policy.all)).programs.map(listed => listed.cutoff) == [0, 1]
}

test "a minimum score holds even if places stay empty" {
  art = program("art", 3, essay: 1, minimum_score: 60)
  round = Round([art], [applicant("ann", ["art"], essay: 60), applicant("bo", ["art"], essay: 59)])
  outcome = place(round, each(Policy.all))
  listed = outcome.programs[0]
  expect listed.cutoff == 60 and listed.admitted == 1 and listed.empty_places == 2
  expect outcome.placements.map(placed => placed.offer?.score) == [60, none]
}

test "a minimum score is published even if nobody applies, or nobody could reach it" {
  minimum_score: Whole = each(60, Int.max_value())
  round = Round([program("art", 3, essay: 1, minimum_score: minimum_score)], [])
  expect place(round, each(Policy.all)).programs[0].cutoff == minimum_score
}

test "an applicant who missed an exam goes on down their list" {
  outcome = place(missed_essay_round(), each(Policy.all))
  expect outcome.placements[0].offer == Offer { program: "physics", choice: 2, score: 80 }
  expect outcome.programs[0].cutoff == 0 and outcome.programs[0].empty_places == 1
}

test "an ineligible first choice doesn't cost a bonus, and so hand the place to someone else" {
  law = program("law", 1, essay: 1, minimum_results: [("math", 50)])
  art = program("art", 1, essay: 1, bonus: 5)
  ann = applicant("ann", each(["law", "art"], ["art"]), math: 49, essay: 70)
  outcome = place(Round([law, art], [ann, applicant("bo", ["art"], essay: 68)]), each(Policy.all))
  expect outcome.placements.map(placed => placed.offer)
    == [Offer { program: "art", choice: ann.choices.size, score: 75 }, none]
  expect outcome.programs[1].cutoff == 74
}

test "an empty round has an empty outcome" {
  ties = each(Policy.all)
  expect place(Round([], []), ties) == Outcome { ties, programs: [], placements: [] }
}

test "the order of the programs and applicants changes nothing for anyone" {
  var rng = random.new(each(0..20))
  round = crowded_round(edit rng)
  var programs = copy round.programs, applicants = copy round.applicants
  ties = each(Policy.all)
  given = place(round, ties)
  rng.shuffle(edit programs)
  rng.shuffle(edit applicants)
  shuffled = place(Round(programs, applicants), ties)
  expect given.programs.all(intake => shuffled.programs.has(intake))
  expect given.placements.all(placed => shuffled.placements.has(placed))
}

test "failing an exam places everyone as if the programs that need it hadn't been chosen" {
  var rng = random.new(each(0..20))
  round = crowded_round(edit rng)
  var programs = copy round.programs, applicants = copy round.applicants
  bonus: Whole = each(0, 2)
  for edit generous in programs { generous.first_choice_bonus = bonus }
  lenient = copy programs
  programs[0].minimum_results["math"] = 3
  for edit shortened in applicants {
    if shortened.results["math"] < 3 { shortened.choices.retain(id => id != "a") }
  }

  ties = each(Policy.all)
  failing = place(Round(programs, round.applicants), ties)
  without = place(Round(lenient, applicants), ties)
  expect failing.programs == without.programs
  expect failing.placements.map(placed => placed.offer?.program)
    == without.placements.map(placed => placed.offer?.program)
}
