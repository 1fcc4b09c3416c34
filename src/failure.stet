// Each way in which the command can fail, with its wording and its exit code.
import admissions { Problem }
import cli
import io
import system
import ./bad_json { BadJson }

pub type Failure =
  | bad_json(BadJson)   // the round is refused, since it can't be decoded
  | bad_round(Problem)  // the round is refused by the library
  | wrong_arguments(cli.Error)
  | unreadable_file(io.Error)
  | unknown_applicant(id: Text)
  | lost_output(io.Error)

table ExitCode      | number: u8 {
  refused_round     | 1
  wrong_request     | 2
  incomplete_output | 3
}

fn Failure.exit_code(self) -> ExitCode {
  match self {
    :bad_json(_) | :bad_round(_) => :refused_round
    :wrong_arguments(_) | :unreadable_file(_) | :unknown_applicant(_) => :wrong_request
    :lost_output(_) => :incomplete_output
  }
}

fn Failure.message(self) -> Text {
  match self {
    :bad_json(mistake) => "{mistake}"
    :bad_round(problem) => "{problem}"
    :wrong_arguments(error) => "{error} (see --help)"
    :unreadable_file(error) => "{error}"
    :unknown_applicant(id) => "there's no applicant \"{id}\" in this round"
    :lost_output(error) => "the output is incomplete: {error}"
  }
}

// Writes one line on standard error, and returns the exit code.
pub fn Failure.report(self) -> u8 {
  // `unquoted_line` escapes every control character but a tab.
  line = system.unquoted_line(@message().replace("\t", `\x09`))
  io.report(@exit_code().number, "cutoffs: {line}")
}
