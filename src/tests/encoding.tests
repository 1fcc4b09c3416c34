// Files that aren't well-formed JSON in UTF-8, and the position that their refusal gives.
import admissions { Comparison }
import server/scenarios
import ../main {
  answers, changed, every_command, example, failure_message, offers, refusal, refusal_by_compare,
  run_cutoffs,
}

with scenarios

// Where an editor's cursor is after this text.
fn cursor_after(text: Str) -> Text {
  var line = 1, column = 1
  for char in text.chars {
    column += 1
    if char == '\n' {
      line += 1
      column = 1
    }
  }

  "line {line}, column {column}"
}

// Latin-1, a stray last byte, a character that's cut short, one that's too long, a surrogate, and
// the start of a file in UTF-16.
const not_utf8: List<List<u8>> = [
  [0xeb],
  [0x80],
  [0xf0, 0x9f, 0x98],
  [0xc0, 0xaf],
  [0xed, 0xa0, 0x80],
  [0xff, 0xfe],
]

test "a byte-order mark is skipped, and an empty file is refused" {
  (_, compared, _) = answers("\u{feff}" + `{"programs":[],"applicants":[]}`, :reject)
  expect compared == Comparison { gains: [], programs_if_rejected: [], programs_if_admitted: [] }
  expect refusal("") == "must be JSON, but is empty"
}

test "a value that isn't JSON at all is refused with its position, and not its exam" {
  input =
    "\{\"programs\":[],\n\"applicants\":[\n" + `{"id":"ann","results":{"essay":70},"choices":[]}]}`
  expect refusal(changed(input, "70", "070"))
    == "must be JSON, but has a syntax error at line 3, column 32"
  message = refusal(changed(input, "70", "NaN"))
  expect message.contains("NaN") and message.contains("line 3, column 32")
  expect not message.contains("essay")
}

test "a file that's cut short is refused" {
  for size in 0..example.trim().size by 7 {
    expect refusal(example[..size]).starts_with("must be JSON")
  }
}

test "a file that isn't UTF-8 is refused with a line and a column" {
  before = "\{\"programs\":[],\n\"applicants\":[\n\{\"id\":\"zo"
  after = `","results":{},"choices":[]}]}`
  latin_1 = concat([before, [0xeb], after])
  message = "must be JSON in UTF-8, but has a bad byte at line 3, column 10"
  expect refusal(latin_1) == message
  for arguments in every_command {
    from_file = run_cutoffs(arguments.replace_first(" -", " round.json"), round_file: latin_1)
    expect failure_message(from_file, exit_code: 1) == message
  }

  (outcome, _, _) = answers("{before}ë{after}", :reject)
  expect outcome.placements[0].applicant == "zoë" and offers(outcome) == [none]
}

test "the first bad byte is found, whatever comes before and after it" (
  lines: List<Text>,
  after: Text,
  starts_as_a_round: Bool,
) {
  before = (if starts_as_a_round { example[..150] } else { "" }) + lines.join(each("\n", "ë😀\r\n"))
  bad = each(not_utf8)

  // An editor doesn't show a byte-order mark, so it isn't a column.
  mark = if before.starts_with("\u{feff}") { "\u{feff}" } else { each("", "\u{feff}") }
  expect refusal_by_compare(concat([mark, before, bad, after, "\n", bad]))
    == "must be JSON in UTF-8, but has a bad byte at {cursor_after(before)}"
}

test "half of a surrogate pair in any name or text is refused with its position" {
  half = each(`\ud800`, `\udc00`)
  for at in 1..example.size {
    if example[at - 1] != '"' or not example[at].is_letter() { continue }
    expect refusal_by_compare(example[..at] + half + example[at..])
      == "has half of a surrogate pair at {cursor_after(example[..at])}"
  }
}
