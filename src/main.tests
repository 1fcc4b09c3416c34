// These tests run the real main on a simulated machine.
import admissions { Comparison, Offer, Outcome, Status, Whole }
import server/scenarios { CommandResult, run_command }

pub const example: Str = embed "../examples/round.json"

pub const law_and_art = `
  {"programs": [
      {"id": "law", "capacity": 2, "weights": {"essay": 1}, "minimum_score": 50},
      {"id": "art", "capacity": 1, "weights": {"essay": 1}}],
    "applicants": [
      {"id": "ann", "results": {"essay": 90}, "choices": ["law", "art"]},
      {"id": "bo", "results": {"essay": 80}, "choices": ["law", "art"]},
      {"id": "cy", "results": {"essay": 80}, "choices": ["law"]},
      {"id": "di", "results": {"essay": 70}, "choices": ["law", "art"]},
      {"id": "ed", "results": {"essay": 40}, "choices": ["law"]}]}
  `

// Runs the real main on a simulated machine, whose only file is round.json.
pub fn run_cutoffs(arguments: Str, input: [u8] = [], round_file: [u8] = example) -> CommandResult {
  var run = CommandResult {}
  scenarios.run(main, autostart: false, files: [("round.json", round_file)], scene: () => {
    run = run_command(arguments, input)
  })

  run
}

// Expects a run to have failed with this code, and to have printed only one line, on standard
// error. Returns that line, without the command's name.
pub fn failure_message(run: CommandResult, exit_code: Int) -> Text {
  message = run.stderr.trim_prefix("cutoffs: ").trim_suffix("\n")
  expect run == CommandResult { exit_code, stderr: "cutoffs: {message}\n" }
  expect not message.char_list().any(char => char.is_unsafe_to_print())
  message
}

fn with_tool(scene: fn()) {
  scenarios.run(main, autostart: false, files: [("round.json", example)], scene)
}

// A mistake in the round is reported whoever is asked about, even if there's no such applicant.
pub const every_command: List<Text> = [
  "place - --ties admit",
  "compare -",
  "explain - --ties reject",
  "explain - --ties admit --applicant ann",
  "explain - --ties admit --applicant zed",
]

// Expects every command to refuse a round in the same words, and returns them.
pub fn refusal(input: [u8]) -> Text {
  messages =
    every_command.map(arguments => failure_message(run_cutoffs(arguments, input), exit_code: 1))
  expect messages.all(message => message == messages[0])
  messages[0]
}

// Like `refusal`, but runs just one command, for a test that tries a great many rounds.
pub fn refusal_by_compare(input: [u8]) -> Text {
  failure_message(run_cutoffs("compare -", input), exit_code: 1)
}

// Returns what the three commands print for a round that they accept.
pub fn answers(input: Str, ties: Policy) -> (Outcome, Comparison, Explanation) {
  (
    json.decode_strict<Outcome>(run_cutoffs("place - --ties {ties.name}", input).stdout),
    json.decode_strict<Comparison>(run_cutoffs("compare -", input).stdout),
    json.decode_strict<Explanation>(run_cutoffs("explain - --ties {ties.name}", input).stdout),
  )
}

pub fn offers(outcome: Outcome) -> List<Offer?> { outcome.placements.map(placed => placed.offer) }

// Returns a round with some of its text replaced. This is how a test varies a round.
pub fn changed(round: Str, old_text: Str, new_text: Str) -> Text {
  expect round.contains(old_text)
  round.replace(old_text, new_text)
}

// Each row changes the example in one way.
table Mistake     | right: Str      | wrong: Str              | message: Str {
  negative_places | `"capacity": 2` | `"capacity": -2`        | "must be at least 0"
  negative_weight | `"math": 3`     | `"math": -3`            | "must be at least 0"
  huge_score      | "90"            | "9223372036854775807"   | `score of applicant "ann" at "physics"`
  missing_result  | `"math": 90`    | `"maths": 90`           | `"ann" chose "physics", but has no result for "math"`
  unknown_field   | `"capacity"`    | `"quota"`               | "isn't allowed here"
  applicant_field | `"ann",`        | `"ann", "bonus": 5,`    | "isn't allowed here"
  round_field     | `"programs"`    | `"ties": 0, "programs"` | "isn't allowed here"
  unknown_program | `["law"`        | `["art"`                | `"di" chose "art", which isn't a program`
  repeated_choice | `["law"`        | `["physics"`            | `"di" chose "physics" twice`
  same_applicant  | `"bo"`          | `"ann"`                 | `applicant "ann" is listed twice`
  same_program    | `"id": "law"`   | `"id": "physics"`       | `program "physics" is listed twice`
}

test "a round with a mistake is refused, and nothing is published" with scenarios {
  mistake = each(Mistake.all)
  arguments = each(every_command)
  with_tool(() => {
    run = run_command(arguments, input: example.replace(mistake.right, mistake.wrong))
    expect run.exit_code == 1 and run.stdout == ""
    expect run.stderr.contains(mistake.message)
  })
}

test "a needed exam that's neither sat nor missed is refused, with the names" with scenarios {
  input = `
    {"programs": [
        {"id": "law", "capacity": 1, "weights": {"essay": 1}, "minimum_results": {"english": 50}}],
      "applicants": [{"id": "ann", "results": {}, "absent": ["essay"], "choices": ["law"]}]}
    `
  stderr = `cutoffs: applicant "ann" chose "law", but has no result for "english"` + "\n"
  arguments = each(every_command)
  with_tool(() => {
    expect run_command(arguments, input) == CommandResult { exit_code: 1, stderr }
  })
}

test "an exam that's both sat and missed is refused, with the names" with scenarios {
  input = `
    {"programs": [{"id": "law", "capacity": 1, "weights": {"essay": 1}}],
      "applicants": [
        {"id": "ann", "results": {"essay": 70, "music": 55}, "absent": ["music"], "choices": ["law"]}]}
    `
  stderr =
    `cutoffs: applicant "ann" has a result for "music", but is also listed as absent from it` + "\n"
  arguments = each(every_command)
  with_tool(() => {
    expect run_command(arguments, input) == CommandResult { exit_code: 1, stderr }
  })
}

test "a field that may be left out can't be null, negative or of another type" with scenarios {
  whole = `
    {"programs": [
        {"id": "law", "capacity": 0, "weights": {}, "minimum_score": 7, "minimum_results": {"a": 8}}],
      "applicants": [{"id": "ann", "results": {}, "choices": [], "absent": ["b"]}]}
    `
  right = each("7", "8", `{"a": 8}`, `["b"]`, `"b"`)
  wrong = each("null", "-1", "1.0", "true")
  with_tool(() => {
    expect run_command("compare -", input: whole).exit_code == 0
    run = run_command("compare -", input: whole.replace(right, wrong))
    expect run.exit_code == 1 and run.stdout == ""
  })
}

test "a field that's left out isn't taken to be empty or 0" with scenarios {
  whole = `
    {"programs": [{"capacity": 0, "weights": {}, "id": "law"}],
      "applicants": [{"results": {}, "choices": [], "id": "ann"}]}
    `
  field = each(`"capacity": 0,`, `"weights": {},`, `"results": {},`, `"choices": [],`)
  with_tool(() => {
    expect run_command("compare -", input: whole).exit_code == 0
    run = run_command("compare -", input: whole.replace(field, ""))
    expect run.exit_code == 1 and run.stderr.contains("is needed")
  })
}
