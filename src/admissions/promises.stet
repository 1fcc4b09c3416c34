// What the university promises about the outcome that it publishes, in an applicant's terms. These
// claims read the round as it was given and the offers as they're published.
import ./outcome { place }
import ./round { Round }
import ./scores { exact_score }
import ./ties { Policy }

// **Ties stay together.** If someone is offered a program that I chose, and my score there equals
// theirs, I'm offered it too, or a choice that I ranked higher. The same holds if I beat them.
pub proof fn nobody_is_passed_over(
  round: Round,
  ties: Policy,
  program: Size,
  me: Size,
  rival: Size,
) {
  require program < round.programs.size, me < round.applicants.size, rival < round.applicants.size

  spec wanted = round.programs[program]
  spec my_score = exact_score(wanted.weights, round.applicants[me].results)
  spec their_score = exact_score(wanted.weights, round.applicants[rival].results)
  spec my_choices = round.applicants[me].choices
  claim if place(round, ties) returns outcome
      and outcome.placements[rival].offer?.program == wanted.id
      and my_score >= their_score
      and my_choices.find(wanted.id) is some(rank) {
    outcome.placements[me].offer is some(mine) and my_choices[..rank + 1].has(mine.program)
  }
}
