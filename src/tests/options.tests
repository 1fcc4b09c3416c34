// Which command lines are wrong, and what the command says about them.
import admissions { Policy }
import server/scenarios
import ../main { failure_message, law_and_art, run_cutoffs }

with scenarios

// Expects these arguments to exit with 2, and returns the message.
fn complaint(arguments: Str, input: Str = "") -> Text {
  failure_message(run_cutoffs(arguments, input), exit_code: 2)
}

test "no command, or another command's option, exits with 2" {
  expect complaint("") == "a command is needed (see --help)"
  expect complaint("compare round.json --ties admit") == "unknown option --ties (see --help)"
  expect complaint("place round.json --ties admit --applicant bo")
    == "unknown option --applicant (see --help)"
}

test "a missing file or policy exits with 2" {
  command = each("place", "explain")
  expect complaint("{command} x --ties admit") == `"x": no such file or folder`
  expect complaint("{command} round.json") == "--ties is needed (see --help)"
  expect complaint("{command} round.json --ties lottery")
    == "--ties has to be one of reject, admit (see --help)"
}

test "a second policy exits with 2, and never replaces the first" {
  first = each(Policy.all)
  second = each(Policy.all)
  arguments = each(
    "place round.json --ties {first.name} --ties {second.name}",
    "place --ties={first.name} round.json --ties={second.name}",
    "explain round.json --ties {first.name} --ties {second.name}",
  )
  expect complaint(arguments) == "--ties was given twice (see --help)"
}

test "an unknown or a second applicant exits with 2" {
  expect complaint("explain - --ties reject --applicant zed", input: law_and_art)
    == `there's no applicant "zed" in this round`
  expect complaint("explain round.json --ties reject --applicant ann --applicant bo")
    == "--applicant was given twice (see --help)"
}
