// Why each applicant got or missed each of their choices, read from the published outcome.
import json { Json }
import ./input { Program }
import ./numbers { Score, Whole }
import ./outcome { Intake, Offer, Outcome, is_cutoff_of, is_placed_by, place, turned_away }
import ./requirements { Unmet, is_eligible, lists_unmet, unmet_exams }
import ./round { Round }
import ./scoring { score_at }
import ./ties { Policy }

// A choice has the first of these that applies.
pub type Status =
  | offered
  | not_needed  // they ranked it below their offer
  | ineligible  // they missed or failed an exam that it needs
  | below_minimum_score
  | tie_rejected  // it has empty places, and theirs is the best score that it turned away
  | below_cutoff

pub data Reason {
  program: Text,
  choice: Size,   // 1 for the applicant's favorite
  score: Score?,  // none if they're ineligible
  cutoff: Whole,
  status: Status,
  unmet: List<Unmet>,  // whatever the status, in the order of the exams' names
}

// One applicant's reasons, with their favorite choice first.
pub data Reasons { applicant: Text, choices: List<Reason> }

// The applicants are in the round's own order.
pub data Explanation { ties: Policy, applicants: List<Reasons> }

pub Explanation is Json
pub Reasons is Json
pub Reason is Json { writes_null = true }

spec fn is_best_turned_away(round: Round, outcome: Outcome, program: Int, score: Int) -> Bool {
  turned_away(round, outcome.placements, program, score) > 0 and every other: Score {
    if turned_away(round, outcome.placements, program, other) > 0 { other <= score }
  }
}

// Whether this is what the round as given and its published outcome say about one choice.
spec fn is_reason_for(reason: Reason, round: Round, outcome: Outcome, at: Int, rank: Int) -> Bool {
  applicant = round.applicants[at]
  application = round.market.applications[at][rank]
  program = round.programs[application.program]
  listed = outcome.programs[application.program]
  offer = outcome.placements[at].offer
  score = score_at(applicant, round.programs, program)
  status: Status = if offer?.program == program.id {
    :offered
  } else if offer is some(got) and got.choice < rank + 1 {
    :not_needed
  } else if not is_eligible(applicant, program) {
    :ineligible
  } else if score < program.minimum_score {
    :below_minimum_score
  } else if listed.empty_places > 0
      and is_best_turned_away(round, outcome, application.program, score) {
    :tie_rejected
  } else {
    :below_cutoff
  }

  reason.program == applicant.choices[rank]
    and reason.choice == rank + 1
    and reason.score == application.score
    and reason.cutoff == listed.cutoff
    and reason.status == status
    and lists_unmet(reason.unmet, applicant, program)
}

spec fn are_reasons_for(reasons: Reasons, round: Round, outcome: Outcome, at: Int) -> Bool {
  reasons.applicant == round.applicants[at].id
    and reasons.choices.size == round.applicants[at].choices.size
    and every rank, reason in reasons.choices { is_reason_for(reason, round, outcome, at, rank) }
}

// Places the round once, and gives everyone's reasons.
pub fn explain(round: Round, ties: Policy) -> Explanation {
  // **True reasons.** Every choice of every applicant is explained, by what `place` publishes.
  claim result.ties == ties and result.applicants.size == round.applicants.size
  claim if place(round, ties) returns published {
    every at, reasons in result.applicants { are_reasons_for(reasons, round, published, at) }
  }

  // **There's always an answer.**
  claim never panics
  claim terminates

  outcome = place(round, ties)
  applicants = List.filled_by(round.applicants.size, at => reasons_for(round, outcome, at))
  Explanation { ties, applicants }
}

// Places the whole round, and gives one applicant's reasons, or none if nobody has that id.
pub fn explain_applicant(round: Round, ties: Policy, id: Str) -> Reasons? {
  // **One applicant's reasons** are as true as everyone's, and are their own.
  claim (result is not none) == round.applicants.any(applicant => applicant.id == id)
  claim if result is some(reasons) and place(round, ties) returns published {
    every at, applicant in round.applicants {
      if applicant.id == id { are_reasons_for(reasons, round, published, at) }
    }
  }

  // **There's always an answer.**
  claim never panics
  claim terminates

  at = try round.applicants.find_where(applicant => applicant.id == id)
  reasons_for(round, place(round, ties), at)
}

fn reasons_for(round: Round, outcome: Outcome, at: Size) -> Reasons {
  proved require at < round.applicants.size and outcome.placements.size == round.applicants.size
  proved require outcome.programs.size == round.programs.size
  proved require is_placed_by(
    outcome.placements[at],
    round.applicants[at],
    round.market.applications[at],
    outcome.cutoffs(),
  )
  proved require every program, listed in outcome.programs {
    is_cutoff_of(round, outcome.placements, program, listed.cutoff)
  }

  claim are_reasons_for(result, round, outcome, at)

  applicant = round.applicants[at]
  offer = outcome.placements[at].offer
  var reasons = List<Reason>()
  for rank, application in round.market.applications[at] {
    invariant reasons.size == rank
    invariant every done, reason in reasons { is_reason_for(reason, round, outcome, at, done) }

    program = round.programs[application.program]
    listed = outcome.programs[application.program]
    reasons.push(Reason {
      program: program.id,
      choice: rank + 1,
      score: application.score,
      cutoff: listed.cutoff,
      status: status_of(rank + 1, application.score, offer, program, listed),
      unmet: if application.score is none { unmet_exams(applicant, program) } else { [] },
    })
  }

  Reasons { applicant: applicant.id, choices: reasons }
}

fn status_of(
  choice: Size,
  score: Score?,
  offer: Offer?,
  program: Program,
  listed: Intake,
) -> Status {
  if offer is some(got) {
    if choice == got.choice { return :offered }
    if choice > got.choice { return :not_needed }
  }

  points = score else return :ineligible
  if points < program.minimum_score { return :below_minimum_score }

  // They reached the minimum and were turned away, so the cutoff is just above the best such score.
  if listed.empty_places > 0 and points + 1 == listed.cutoff {
    :tie_rejected
  } else {
    :below_cutoff
  }
}
