#!/bin/sh
# Checks that a site can use the library's types and calls, and gets the right answers.
set -eu

sh "$(dirname "$0")/helpers/new_site.sh"
cd site

cat > src/main.stet <<'END'
import json
import uni/admissions { Applicant, Gain, Intake, Offer, Policy, Problem, Program, Round }

fn applicant(id: Str, choice: Str) -> Applicant {
  Applicant { id, results: Map.of_pairs([("essay", 70)]), choices: [choice] }
}

fn advice_for(problem: Problem) -> Text {
  if problem is :unknown_program(who, _) { "ask {who} to choose again" } else { "{problem}" }
}

fn main() {
  law = Program { id: "law", capacity: 1, weights: Map.of_pairs([("essay", 2)]) }
  round = Round([law], [applicant("ann", "law"), applicant("bo", "law")])
  for ties in Policy.all {
    outcome = admissions.place(round, ties)
    intake: Intake = outcome.programs[0]
    offer: Offer? = outcome.placements[0].offer
    Console.print("{ties}: cutoff {intake.cutoff}, ann gets {offer?.program else "nothing"}")
  }

  gain: Gain = admissions.compare(round).gains[1]
  Console.print(json.encode(gain))
  _ = Round([law], [applicant("cy", "art")]) catch problem { Console.print(advice_for(problem)) }

  strict = Program { ..law, minimum_score: 100, minimum_results: Map.of_pairs([("oral", 5)]) }
  missed = Round([strict], [Applicant { ..applicant("di", "law"), absent: ["oral"] }])
  for reasons in admissions.explain(missed, :admit).applicants { Console.print(json.encode(reasons)) }
  reasons = admissions.explain_applicant(round, :reject, "bo") else panic("bo applied")
  status: admissions.Status = reasons.choices[0].status
  Console.print("bo: {status}")

  generous = Round([Program { ..law, first_choice_bonus: 5 }], [applicant("ed", "law")])
  Console.print(json.encode(admissions.place(generous, :reject).placements[0]))
}
END

stet run > printed
diff - printed <<'END'
reject: cutoff 141, ann gets nothing
admit: cutoff 0, ann gets law
{"applicant":"bo","if_rejected":null,"if_admitted":{"program":"law","choice":1,"score":140}}
ask cy to choose again
{"applicant":"di","choices":[{"program":"law","choice":1,"score":null,"cutoff":100,"status":"ineligible","unmet":[{"exam":"oral","result":null,"minimum":5}]}]}
bo: tie_rejected
{"applicant":"ed","offer":{"program":"law","choice":1,"score":145}}
END
