// An exam whose result, weight or minimum is bad or given twice, and how the refusal names it.
import json
import system
import server/scenarios
import ../main { changed, example, refusal, refusal_by_compare }

with scenarios

table BadValue  | values: List<Text>                              | message: Str {
  fraction      | ["70.5", "90.5"]                                | "must be a whole number"
  decimal_point | ["90.0"]                                        | "must be a whole number, without a point"
  exponent      | ["9e1"]                                         | "can't have an exponent"
  negative      | ["-1", "-90"]                                   | "must be at least 0"
  huge          | ["9223372036854775808", "99999999999999999999"] | "is out of range"
  null          | ["null"]                                        | "is null"
  text          | [`"70"`, `"a\": \"b"`]                          | "must be a whole number"
  object        | [`{"inner": 1}`]                                | "must be a whole number"
}

// What comes between an exam's name and its value.
table Colon | written: Str {
  bare      | ":"
  usual     | ": "
  padded    | " \t: \r"
}

const without_exams = `
  {"programs": [{"id": "art", "capacity": 1, "weights": {}},
    {"id": "law", "capacity": 1, "weights": {}, "minimum_results": {}}],
  "applicants": [{"id": "ann", "results": {}, "choices": []}]}
  `

// Each field that lists exams, as it's written in the round above, and where a refusal says it is.
table ExamField | empty: Str              | path: Str                     | line: Int {
  weights       | `"weights": {},`        | "programs[1].weights"         | 2
  minimums      | `"minimum_results": {}` | "programs[1].minimum_results" | 2
  results       | `"results": {}`         | "applicants[0].results"       | 3
}

// Returns a round that has these members in this field, and none in the other two.
fn ExamField.round_with(self, members: Str) -> Text {
  changed(without_exams, @empty, @empty.replace(`{}`, "\{{members}}"))
}

fn ExamField.refusal_of(self, exam: Str, message: Str) -> Text {
  whole = "\"{@path}.{exam}, line {@line}\": {message}"
  "{system.unquoted_line(whole.replace("\t", `\x09`))}"
}

// Writes a name as some exports do, with every character as an escape.
fn escaped(name: Str) -> Text {
  units = name.char_list().flat_map(char => {
    above = Int(char) - 0x10000
    pair: List<Int> = [0xd800 + above / 0x400, 0xdc00 + above % 0x400]
    if above < 0 { [Int(char)] } else { pair }
  })

  "\"" + units.map(unit => "\\u{unit.hex(4)}").join("") + "\""
}

test "a bad result is refused, with the exam and the line" {
  bad = each(BadValue.all)
  expect refusal(changed(example, "90", each(bad.values)))
    == "\"applicants[0].results.math, line 7\": {bad.message}"
}

test "an exam that's named twice is refused, with the exam and the line" {
  expect refusal(changed(example, `"math": 90`, `"essay": 90`))
    == `"applicants[0].results.essay, line 7": appears twice`
}

test "an exam is named twice even if one of the names is escaped" {
  input = `{"programs":[],"applicants":[{"id":"ann","results":{"a":1,"\u0061":2},"choices":[]}]}`
  expect refusal(input) == `"applicants[0].results.a": appears twice`
}

test "a refusal names the exam that's bad or repeated, and not the one before it" {
  two_exams = `
    {"programs": [],
      "applicants": [{"id": "ann", "results": {"math": 80, "essay": 70}, "choices": []}]}
    `
  essay = each(BadValue.all.flat_map(bad => bad.values) + [`80, "essay": 70`])
  message = refusal(changed(two_exams, "70", essay))
  expect message.contains("applicants[0].results.essay") and not message.contains("math")
}

test "a refusal for a bad weight or minimum names the exam, with no line in a file of one" {
  one_line = `{"programs": [{"id": "art", "capacity": 1, "weights": {}}, `
    + `{"id": "law", "capacity": 1, "weights": {"math": 1}}], "applicants": []}`
  (fields, message) = each(
    (`{"math": 1, "essay": 0.5}`, `"programs[1].weights.essay": must be a whole number`),
    (
      `{}, "minimum_results": {"oral": -1}`,
      `"programs[1].minimum_results.oral": must be at least 0`,
    ),
    (
      `{}, "minimum_results": {"or\nal\u001b": -1}`,
      `"programs[1].minimum_results.or\x0aal\x1b": must be at least 0`,
    ),
  )
  expect refusal(changed(one_line, `{"math": 1}`, fields)) == message
}

test "every bad value is refused in every field, however it's spaced" {
  field = each(ExamField.all)
  bad = each(BadValue.all)
  members = "\"essay\"{each(Colon.all).written}{each(bad.values)}"
  expect refusal_by_compare(field.round_with(members)) == field.refusal_of("essay", bad.message)
}

test "a refused exam is named in full and on one line, whatever it's called" (
  pieces: List<Text>,
  is_long: Bool,
  is_escaped: Bool,
  field: ExamField,
  colon: Colon,
  bad: BadValue,
) {
  start = if is_long { "é".repeat(200) } else { "" }
  name = start + pieces.join(each("\\", "\"", "\n\u{1b}\u{9b}\u{2028}", ".*"))
  spelled = if is_escaped { escaped(name) } else { json.quote(name) }
  up_to_value = "{json.quote(name + "2")}: 80, {spelled}{colon.written}"
  for value in bad.values {
    expect refusal_by_compare(field.round_with(up_to_value + value))
      == field.refusal_of(name, bad.message)
  }

  expect refusal_by_compare(field.round_with(up_to_value + "1, {spelled}: 2"))
    == field.refusal_of(name, "appears twice")
}

test "no control character in an exam's name reaches a refusal, even a tab" {
  code = each(0..0xa0)
  message = refusal_by_compare(ExamField.results.round_with("\"a\\u{code.hex(4)}\": -1"))
  expect message.contains("results.a")
    and not message.char_list().any(char => char.is_unsafe_to_print())
}
