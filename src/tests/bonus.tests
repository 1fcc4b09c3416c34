// The rules of the first-choice bonus, as the command's answers show them.
import admissions { Explanation, Gain, Offer, Outcome, Policy, Status, Whole }
import server/scenarios
import ../main { answers, changed, offers, refusal, run_cutoffs }

with scenarios

fn cutoffs(outcome: Outcome) -> List<Whole> { outcome.programs.map(listed => listed.cutoff) }

fn scored_statuses(explained: Explanation, at: Size) -> List<(Int, Status)> {
  explained.applicants[at].choices.map(reason => {
    (Int(reason.score else panic("the choice is eligible")), reason.status)
  })
}

const law_with_no_bonus = `
  {"programs": [
      {"id": "law", "capacity": 1, "weights": {"essay": 2}, "first_choice_bonus": 0},
      {"id": "art", "capacity": 1, "weights": {"essay": 1}}],
    "applicants": [
      {"id": "ann", "results": {"essay": 70}, "choices": ["law"]},
      {"id": "bo", "results": {"essay": 72}, "choices": ["art", "law"]},
      {"id": "cy", "results": {"essay": 90}, "choices": ["art"]}]}
  `

fn law_with_bonus(bonus: Str) -> Text {
  changed(law_with_no_bonus, `"first_choice_bonus": 0`, "\"first_choice_bonus\": {bonus}")
}

test "a bonus can beat a better result" {
  ties = each(Policy.all)
  (outcome, _, explained) = answers(law_with_bonus("5"), ties)
  expect offers(outcome) == [
    Offer { program: "law", choice: 1, score: 145 },
    none,
    Offer { program: "art", choice: 1, score: 90 },
  ]
  expect cutoffs(outcome) == [145, 73]
  expect scored_statuses(explained, 1) == [(72, :below_cutoff), (144, :below_cutoff)]
}

test "a tie that a bonus makes is rejected or admitted whole" {
  (rejecting, compared, explained) = answers(law_with_bonus("4"), :reject)
  expect rejecting.programs[0].cutoff == 145 and rejecting.programs[0].empty_places == 1
  expect scored_statuses(explained, 0) == [(144, :tie_rejected)]
  expect scored_statuses(explained, 1) == [(72, :below_cutoff), (144, :tie_rejected)]

  (admitting, _, _) = answers(law_with_bonus("4"), :admit)
  expect offers(admitting)[0] == Offer { program: "law", choice: 1, score: 144 }
  expect offers(admitting)[1] == Offer { program: "law", choice: 2, score: 144 }
  expect admitting.programs[0].cutoff == 0 and admitting.programs[0].over_capacity == 1
  expect compared.gains.map(gain => (gain.applicant, Int(gain.if_admitted.score)))
    == [("ann", 144), ("bo", 144)]
}

test "a bonus counts toward the minimum score" {
  input = `
    {"programs": [
        {"id": "art", "capacity": 2, "weights": {"essay": 1}, "minimum_score": 60,
         "first_choice_bonus": 5}],
      "applicants": [
        {"id": "ann", "results": {"essay": 55}, "choices": ["art"]},
        {"id": "bo", "results": {"essay": 54}, "choices": ["art"]}]}
    `
  ties = each(Policy.all)
  (outcome, _, explained) = answers(input, ties)
  expect offers(outcome) == [Offer { program: "art", choice: 1, score: 60 }, none]
  expect outcome.programs[0].cutoff == 60
  expect scored_statuses(explained, 1) == [(59, :below_minimum_score)]
}

test "someone who's turned away doesn't take a bonus on to their next choice" {
  input = `
    {"programs": [
        {"id": "law", "capacity": 1, "weights": {"essay": 1}, "first_choice_bonus": 10},
        {"id": "art", "capacity": 1, "weights": {"essay": 1}, "first_choice_bonus": 10}],
      "applicants": [
        {"id": "ann", "results": {"essay": 80}, "choices": ["law"]},
        {"id": "bo", "results": {"essay": 70}, "choices": ["law", "art"]}]}
    `
  ties = each(Policy.all)
  (outcome, _, _) = answers(input, ties)
  expect offers(outcome) == [
    Offer { program: "law", choice: 1, score: 90 },
    Offer { program: "art", choice: 2, score: 70 },
  ]
  expect outcome.programs[0].cutoff == 81
}

test "a first choice with no places still takes the bonus, at a program with no weights" {
  input = `
    {"programs": [
        {"id": "open", "capacity": 2, "weights": {}, "first_choice_bonus": 1},
        {"id": "shut", "capacity": 0, "weights": {"essay": 1}}],
      "applicants": [
        {"id": "ann", "results": {"essay": 10}, "choices": ["open"]},
        {"id": "bo", "results": {"essay": 90}, "choices": ["shut", "open"]},
        {"id": "cy", "results": {"essay": 50}, "choices": ["shut", "open"]}]}
    `
  first = Offer { program: "open", choice: 1, score: 1 }
  second = Offer { program: "open", choice: 2, score: 0 }

  (rejecting, compared, if_rejected) = answers(input, :reject)
  expect offers(rejecting) == [first, none, none]
  expect cutoffs(rejecting) == [1, 91] and rejecting.programs[0].empty_places == 1
  expect scored_statuses(if_rejected, 1) == [(90, :below_cutoff), (0, :tie_rejected)]
  expect scored_statuses(if_rejected, 2) == [(50, :below_cutoff), (0, :tie_rejected)]

  (admitting, _, if_admitted) = answers(input, :admit)
  expect offers(admitting) == [first, second, second]
  expect cutoffs(admitting) == [0, 91] and admitting.programs[0].over_capacity == 1
  expect scored_statuses(if_admitted, 1) == [(90, :below_cutoff), (0, :offered)]
  expect scored_statuses(if_admitted, 2) == [(50, :below_cutoff), (0, :offered)]

  expect rejecting.programs[1].admitted == 0 and admitting.programs[1].admitted == 0
  expect compared.gains == [
    Gain { applicant: "bo", if_rejected: none, if_admitted: second },
    Gain { applicant: "cy", if_rejected: none, if_admitted: second },
  ]
}

test "a bonus that passes over an ineligible choice can make a tie at choice 2" {
  input = `
    {"programs": [
        {"id": "law", "capacity": 1, "weights": {"essay": 1}, "minimum_results": {"oral": 50}},
        {"id": "art", "capacity": 1, "weights": {"essay": 1}, "first_choice_bonus": 5}],
      "applicants": [
        {"id": "ann", "results": {"essay": 70}, "absent": ["oral"], "choices": ["law", "art"]},
        {"id": "bo", "results": {"essay": 70}, "choices": ["art"]}]}
    `
  (rejecting, compared, explained) = answers(input, :reject)
  expect cutoffs(rejecting) == [0, 76]
  for reason in [explained.applicants[0].choices[1], explained.applicants[1].choices[0]] {
    expect reason.score == 75 and reason.status is :tie_rejected
  }

  (admitting, _, _) = answers(input, :admit)
  expect cutoffs(admitting) == [0, 0]
  expect offers(admitting) == [
    Offer { program: "art", choice: 2, score: 75 },
    Offer { program: "art", choice: 1, score: 75 },
  ]
  expect compared.gains.map(gain => gain.applicant) == ["ann", "bo"]
}

test "a bonus of 0 is the same as none" {
  without = changed(law_with_no_bonus, `, "first_choice_bonus": 0`, "")
  command = each("place", "explain")
  ties = each(Policy.all)
  arguments = each("{command} - --ties {ties.name}", "compare -")
  run = run_cutoffs(arguments, input: law_with_no_bonus)
  expect run.exit_code == 0 and run == run_cutoffs(arguments, input: without)
}

test "a bonus that takes a score over the limit is refused, with the names" {
  input = `
    {"programs": [{"id": "law", "capacity": 1, "weights": {"essay": 1}, "first_choice_bonus": 6}],
      "applicants": [{"id": "ann", "results": {"essay": 9223372036854775800}, "choices": ["law"]}]}
    `
  (outcome, _, _) = answers(input, each(Policy.all))
  expect offers(outcome)[0] == Offer { program: "law", choice: 1, score: 9223372036854775806 }
  expect refusal(changed(input, ": 6", ": 7"))
    == `the score of applicant "ann" at "law" is above 9223372036854775806`
}

test "a bonus that isn't a whole number is refused, with the field's name" {
  expect refusal(law_with_bonus(each("null", "-1", "1.0"))).contains("first_choice_bonus")
}
