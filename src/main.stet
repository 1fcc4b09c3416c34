// cutoffs place FILE --ties reject|admit
// cutoffs compare FILE
// cutoffs explain FILE --ties reject|admit [--applicant ID]
//
// Reads a round of admissions as JSON, passes it to the library, and prints the answer as JSON.
import admissions {
  Applicant, Explanation, Policy, Program, Round, compare, explain, explain_applicant, place,
}
import cli
import io
import json { Json }
import system
import ./bad_json { BadJson }

// Finds admission cutoffs that never separate applicants with equal scores.
type Command =
  | place(file: cli.FileOrDash, PlaceOptions)      // print the cutoffs and placements
  | compare(file: cli.FileOrDash)                  // print who gains if ties are admitted
  | explain(file: cli.FileOrDash, ExplainOptions)  // print why each choice was or wasn't offered

data PlaceOptions {
  ties: Policy,  // what to do with a tied group that only partly fits
}

data ExplainOptions {
  ties: Policy,      // what to do with a tied group that only partly fits
  applicant: Text?,  // explain only this applicant's choices
}

Command is cli.Cli
PlaceOptions is cli.Cli { ties as "--ties" }
ExplainOptions is cli.Cli { ties as "--ties", applicant as "--applicant ID" }

data UnknownApplicant { id: Text }

UnknownApplicant is Shown {
  fn text(self) -> Text { "there's no applicant \"{@id}\" in this round" }
}

data RoundFile is Json { programs: List<Program>, applicants: List<Applicant> }

fn decode_round(source: [u8]) -> RoundFile {
  // A field that we don't know may be a rule that the file's author expects us to apply.
  json.decode_strict<RoundFile>(source) catch e { fail BadJson(source, e) }
}

fn read_round(file: cli.FileOrDash) -> Round {
  given = decode_round(io.reader_or_stdin(file.path()).read_all())
  Round(given.programs, given.applicants)
}

fn explanation(round: Round, options: ExplainOptions) -> Explanation {
  id = options.applicant else return explain(round, options.ties)
  reasons = explain_applicant(round, options.ties, id) else fail UnknownApplicant { id }
  Explanation { ties: options.ties, applicants: [reasons] }
}

fn answer(command: Command) -> Text {
  match command {
    :place(file, options) => json.encode(place(read_round(file), options.ties))
    :compare(file) => json.encode(compare(read_round(file)))
    :explain(file, options) => json.encode(explanation(read_round(file), options))
  }
}

fn report(exit_code: u8, message: Str) -> u8 {
  // `unquoted_line` escapes every control character but a tab.
  io.report(exit_code, "cutoffs: {system.unquoted_line(message.replace("\t", `\x09`))}")
}

// Prints all that a run has for standard output, and returns the exit code.
fn print(output: Str) -> u8 {
  io.write_stdout(output) catch e { return report(3, "the output is incomplete: {e}") }
  0
}

fn main() -> u8 {
  // The Console can't report a lost write, so the program would exit with 101 in place of 3.
  claim Console.print never called and Console.line never called

  // The policy decides who gets in, so a second one mustn't quietly replace the first.
  command = cli.read<Command>("cutoffs", reject_repeats: true, prints_help: false) catch e {
    if e.reason is :help { return print(e.help.map(line => "{line}\n").join("")) }
    return cli.report(e)
  }

  output = answer(command) catch e {
    return report(if e is io.Error(_) or e is UnknownApplicant(_) { 2 } else { 1 }, "{e}")
  }

  print(json.pretty(output) + "\n")
}
