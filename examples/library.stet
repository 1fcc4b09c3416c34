// Calls the library directly: two applicants tie for a program's only place.
import admissions { Applicant, Program, Round, compare, place }

fn main() {
  law = Program { id: "law", capacity: 1, weights: Map.of_pairs([("essay", 2)]) }
  ann = Applicant { id: "ann", results: Map.of_pairs([("essay", 70)]), choices: ["law"] }
  bo = Applicant { ..ann, id: "bo" }
  round = Round([law], [ann, bo])  // This fails with a Problem if the round has a mistake.

  for intake in place(round, :reject).programs {
    Console.print("{intake.program}: cutoff {intake.cutoff}, {intake.admitted} admitted")
  }

  for gain in compare(round).gains {
    Console.print("{gain.applicant} gets {gain.if_admitted.program} if ties are admitted")
  }
}
