// Helpers for the command's tests, which run the real main on a simulated machine. The tests are in
// tests/, with a file for each subject.
import admissions { Comparison, Offer, Outcome }
import server/scenarios { CommandResult, run_command }

pub const example: Str = embed "../examples/round.json"

pub const law_and_art = `
  {"programs": [
      {"id": "law", "capacity": 2, "weights": {"essay": 1}, "minimum_score": 50},
      {"id": "art", "capacity": 1, "weights": {"essay": 1}}],
    "applicants": [
      {"id": "ann", "results": {"essay": 90}, "choices": ["law", "art"]},
      {"id": "bo", "results": {"essay": 80}, "choices": ["law", "art"]},
      {"id": "cy", "results": {"essay": 80}, "choices": ["law"]},
      {"id": "di", "results": {"essay": 70}, "choices": ["law", "art"]},
      {"id": "ed", "results": {"essay": 40}, "choices": ["law"]}]}
  `

// Runs the real main on a simulated machine, whose only file is round.json.
pub fn run_cutoffs(arguments: Str, input: [u8] = [], round_file: [u8] = example) -> CommandResult {
  var run = CommandResult {}
  scenarios.run(main, autostart: false, files: [("round.json", round_file)], scene: () => {
    run = run_command(arguments, input)
  })

  run
}

// Expects a run to have failed with this code, and to have printed only one line, on standard
// error. Returns that line, without the command's name.
pub fn failure_message(run: CommandResult, exit_code: Int) -> Text {
  message = run.stderr.trim_prefix("cutoffs: ").trim_suffix("\n")
  expect run == CommandResult { exit_code, stderr: "cutoffs: {message}\n" }
  expect not message.char_list().any(char => char.is_unsafe_to_print())
  message
}

// A mistake in the round is reported whoever is asked about, even if there's no such applicant.
pub const every_command: List<Text> = [
  "place - --ties admit",
  "compare -",
  "explain - --ties reject",
  "explain - --ties admit --applicant ann",
  "explain - --ties admit --applicant zed",
]

// Expects every command to refuse a round in the same words, and returns them.
pub fn refusal(input: [u8]) -> Text {
  messages =
    every_command.map(arguments => failure_message(run_cutoffs(arguments, input), exit_code: 1))
  expect messages.all(message => message == messages[0])
  messages[0]
}

// Like `refusal`, but runs just one command, for a test that tries a great many rounds.
pub fn refusal_by_compare(input: [u8]) -> Text {
  failure_message(run_cutoffs("compare -", input), exit_code: 1)
}

// Returns what the three commands print for a round that they accept.
pub fn answers(input: Str, ties: Policy) -> (Outcome, Comparison, Explanation) {
  (
    json.decode_strict<Outcome>(run_cutoffs("place - --ties {ties.name}", input).stdout),
    json.decode_strict<Comparison>(run_cutoffs("compare -", input).stdout),
    json.decode_strict<Explanation>(run_cutoffs("explain - --ties {ties.name}", input).stdout),
  )
}

pub fn offers(outcome: Outcome) -> List<Offer?> { outcome.placements.map(placed => placed.offer) }

// Returns a round with some of its text replaced. This is how a test varies a round.
pub fn changed(round: Str, old_text: Str, new_text: Str) -> Text {
  expect round.contains(old_text)
  round.replace(old_text, new_text)
}
