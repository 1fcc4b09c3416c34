// Finds admission cutoffs that never separate applicants with equal scores.
//
// This is all that another project can use. The work, and the claims about it, are in
// src/admissions/.
pub module

import ./src/admissions/comparison as comparisons
import ./src/admissions/explanation as explanations
import ./src/admissions/input
import ./src/admissions/numbers
import ./src/admissions/outcome as outcomes
import ./src/admissions/requirements
import ./src/admissions/round as rounds
import ./src/admissions/ties as policies

// What a caller gives. `Round(programs, applicants)` checks and scores them, or fails with a
// Problem.
pub type Program = input.Program
pub type Applicant = input.Applicant
pub type ByExam = numbers.ByExam
pub type Whole = numbers.Whole
pub type Round = rounds.Round
pub type Problem = input.Problem
pub type Policy = policies.Policy

// What a caller gets.
pub type Outcome = outcomes.Outcome
pub type Intake = outcomes.Intake
pub type Placement = outcomes.Placement
pub type Offer = outcomes.Offer
pub type Score = numbers.Score
pub type Comparison = comparisons.Comparison
pub type Gain = comparisons.Gain
pub type Explanation = explanations.Explanation
pub type Reasons = explanations.Reasons
pub type Reason = explanations.Reason
pub type Status = explanations.Status
pub type Unmet = requirements.Unmet

// Returns each program's cutoff and each applicant's placement, under one tie policy.
pub fn place(round: Round, ties: Policy) -> Outcome {
  claim if outcomes.place(round, ties) returns outcome { identical(result, outcome) }
  claim never panics
  claim terminates

  outcomes.place(round, ties)
}

// Returns who gains if ties are admitted, and each program's figures under both policies.
pub fn compare(round: Round) -> Comparison {
  claim if comparisons.compare(round) returns comparison { identical(result, comparison) }
  claim never panics
  claim terminates

  comparisons.compare(round)
}

// Returns why each applicant got or missed each of their choices. It places the round just once.
pub fn explain(round: Round, ties: Policy) -> Explanation {
  claim if explanations.explain(round, ties) returns explained { identical(result, explained) }
  claim never panics
  claim terminates

  explanations.explain(round, ties)
}

// Returns one applicant's entry of `explain`, or none if nobody has that id. Each call places the
// whole round, so call `explain` for more than one person.
pub fn explain_applicant(round: Round, ties: Policy, id: Str) -> Reasons? {
  claim if explanations.explain_applicant(round, ties, id) returns reasons {
    identical(result, reasons)
  }

  claim never panics
  claim terminates

  explanations.explain_applicant(round, ties, id)
}
