// Finds admission cutoffs that never separate applicants with equal scores.
//
// This is all that another project can use. The work, and the claims about it, are in
// src/admissions/.
pub module

import ./src/admissions/comparison as comparisons
import ./src/admissions/outcome as outcomes
import ./src/admissions/round as rounds
import ./src/admissions/scores
import ./src/admissions/ties as policies

// What a caller gives. `Round(programs, applicants)` checks and scores them, or fails with a
// Problem.
pub type Program = rounds.Program
pub type Applicant = rounds.Applicant
pub type ByExam = scores.ByExam
pub type Whole = scores.Whole
pub type Round = rounds.Round
pub type Problem = rounds.Problem
pub type Policy = policies.Policy

// What a caller gets.
pub type Outcome = outcomes.Outcome
pub type Intake = outcomes.Intake
pub type Placement = outcomes.Placement
pub type Offer = outcomes.Offer
pub type Score = scores.Score
pub type Comparison = comparisons.Comparison
pub type Gain = comparisons.Gain

// Returns each program's cutoff and each applicant's placement, under one tie policy.
pub fn place(round: Round, ties: Policy) -> Outcome {
  claim if outcomes.place(round, ties) returns outcome { identical(result, outcome) }
  claim never panics
  claim terminates

  outcomes.place(round, ties)
}

// Returns who gains if ties are admitted, and each program's figures under both policies.
pub fn compare(round: Round) -> Comparison {
  claim if comparisons.compare(round) returns comparison { identical(result, comparison) }
  claim never panics
  claim terminates

  comparisons.compare(round)
}
