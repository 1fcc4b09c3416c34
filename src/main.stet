// cutoffs place FILE --ties reject|admit
// cutoffs compare FILE
// cutoffs explain FILE --ties reject|admit [--applicant ID]
//
// Reads a round of admissions as JSON, passes it to the library, and prints the answer as JSON.
import admissions {
  Applicant, Explanation, Policy, Program, Round, compare, explain, explain_applicant, place,
}
import cli
import io
import json { Json }
import ./bad_json { BadJson }
import ./failure { Failure }

// Finds admission cutoffs that never separate applicants with equal scores.
type Command =
  | place(file: cli.FileOrDash, PlaceOptions)      // print the cutoffs and placements
  | compare(file: cli.FileOrDash)                  // print who gains if ties are admitted
  | explain(file: cli.FileOrDash, ExplainOptions)  // print why each choice was or wasn't offered

data PlaceOptions {
  ties: Policy,  // what to do with a tied group that only partly fits
}

data ExplainOptions {
  ties: Policy,      // what to do with a tied group that only partly fits
  applicant: Text?,  // explain only this applicant's choices
}

Command is cli.Cli
PlaceOptions is cli.Cli { ties as "--ties" }
ExplainOptions is cli.Cli { ties as "--ties", applicant as "--applicant ID" }

data RoundFile is Json { programs: List<Program>, applicants: List<Applicant> }

fn read_file(file: cli.FileOrDash) -> List<u8> fails Failure {
  io.reader_or_stdin(file.path()).read_all() catch e { fail :unreadable_file(e) }
}

fn decode_round(source: [u8]) -> RoundFile fails Failure {
  // A field that we don't know may be a rule that the file's author expects us to apply.
  json.decode_strict<RoundFile>(source) catch e { fail :bad_json(BadJson(source, e)) }
}

fn read_round(file: cli.FileOrDash) -> Round fails Failure {
  given = decode_round(read_file(file))
  Round(given.programs, given.applicants) catch problem { fail :bad_round(problem) }
}

fn explanation(round: Round, options: ExplainOptions) -> Explanation fails Failure {
  id = options.applicant else return explain(round, options.ties)
  reasons = explain_applicant(round, options.ties, id) else fail :unknown_applicant(id)
  Explanation { ties: options.ties, applicants: [reasons] }
}

fn answer(command: Command) -> Text fails Failure {
  match command {
    :place(file, options) => json.encode(place(read_round(file), options.ties))
    :compare(file) => json.encode(compare(read_round(file)))
    :explain(file, options) => json.encode(explanation(read_round(file), options))
  }
}

// Prints all that a run has for standard output.
fn print(output: Str) fails Failure {
  io.write_stdout(output) catch e { fail :lost_output(e) }
}

fn run() fails Failure {
  // The policy decides who gets in, so a second one mustn't quietly replace the first.
  command = cli.read<Command>("cutoffs", reject_repeats: true, prints_help: false) catch e {
    if e.reason is not :help { fail :wrong_arguments(e) }
    return print(e.help.map(line => "{line}\n").join(""))
  }

  print(json.pretty(answer(command)) + "\n")
}

fn main() -> u8 {
  // The Console can't report a lost write, so the program would exit with 101 in place of 3.
  claim Console.print never called and Console.line never called

  run() catch failure { return failure.report() }
  0
}
