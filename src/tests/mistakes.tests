// Rounds that are refused for a wrong id, choice or field, or for an exam that's unaccounted for.
import server/scenarios
import ../main { changed, example, refusal, run_cutoffs }

with scenarios

// Each row changes the example in one way.
table Mistake     | right: Str      | wrong: Str              | message: Str {
  negative_places | `"capacity": 2` | `"capacity": -2`        | "must be at least 0"
  negative_weight | `"math": 3`     | `"math": -3`            | "must be at least 0"
  huge_score      | "90"            | "9223372036854775807"   | `score of applicant "ann" at "physics"`
  missing_result  | `"math": 90`    | `"maths": 90`           | `"ann" chose "physics", but has no result for "math"`
  unknown_field   | `"capacity"`    | `"quota"`               | "isn't allowed here"
  applicant_field | `"ann",`        | `"ann", "bonus": 5,`    | "isn't allowed here"
  round_field     | `"programs"`    | `"ties": 0, "programs"` | "isn't allowed here"
  unknown_program | `["law"`        | `["art"`                | `"di" chose "art", which isn't a program`
  repeated_choice | `["law"`        | `["physics"`            | `"di" chose "physics" twice`
  same_applicant  | `"bo"`          | `"ann"`                 | `applicant "ann" is listed twice`
  same_program    | `"id": "law"`   | `"id": "physics"`       | `program "physics" is listed twice`
}

test "a round with a mistake is refused, and nothing is published" {
  mistake = each(Mistake.all)
  expect refusal(changed(example, mistake.right, mistake.wrong)).contains(mistake.message)
}

test "a tab or a line break in an id is escaped in its refusal" {
  input = `{"programs": [], "applicants": [{"id": "a\tb", "results": {}, "choices": ["x\ny"]}]}`
  expect refusal(input) == `applicant "a\x09b" chose "x\x0ay", which isn't a program`
}

test "a needed exam that's neither sat nor missed is refused, with the names" {
  input = `
    {"programs": [
        {"id": "law", "capacity": 1, "weights": {"essay": 1}, "minimum_results": {"english": 50}}],
      "applicants": [{"id": "ann", "results": {}, "absent": ["essay"], "choices": ["law"]}]}
    `
  expect refusal(input) == `applicant "ann" chose "law", but has no result for "english"`
}

test "an exam that's both sat and missed is refused, with the names" {
  input = `
    {"programs": [{"id": "law", "capacity": 1, "weights": {"essay": 1}}],
      "applicants": [
        {"id": "ann", "results": {"essay": 70, "music": 55}, "absent": ["music"], "choices": ["law"]}]}
    `
  expect refusal(input)
    == `applicant "ann" has a result for "music", but is also listed as absent from it`
}

test "a field that may be left out can't be null, negative or of another type" {
  whole = `
    {"programs": [
        {"id": "law", "capacity": 0, "weights": {}, "minimum_score": 7, "minimum_results": {"a": 8}}],
      "applicants": [{"id": "ann", "results": {}, "choices": [], "absent": ["b"]}]}
    `
  right = each("7", "8", `{"a": 8}`, `["b"]`, `"b"`)
  wrong = each("null", "-1", "1.0", "true")
  expect run_cutoffs("compare -", input: whole).exit_code == 0
  expect not refusal(changed(whole, right, wrong)).is_empty()
}

test "a field that's left out isn't taken to be empty or 0" {
  whole = `
    {"programs": [{"capacity": 0, "weights": {}, "id": "law"}],
      "applicants": [{"results": {}, "choices": [], "id": "ann"}]}
    `
  field = each(`"capacity": 0,`, `"weights": {},`, `"results": {},`, `"choices": [],`)
  expect run_cutoffs("compare -", input: whole).exit_code == 0
  expect refusal(changed(whole, field, "")).contains("is needed")
}
