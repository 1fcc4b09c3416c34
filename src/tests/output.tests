// What each command prints for a round that it accepts.
import admissions {
  Applicant, Comparison, Explanation, Outcome, Policy, Program, Round, Whole, compare, explain,
  place,
}
import json { Json }
import server/scenarios { CommandResult }
import ../main { example, law_and_art, run_cutoffs }

with scenarios

data GivenRound is Json { programs: List<Program>, applicants: List<Applicant> }

fn printed(expected_json: Str) -> CommandResult {
  CommandResult { stdout: json.pretty(json.parse(expected_json).root().json()) + "\n" }
}

test "place prints the cutoffs and placements" {
  expected = printed(`
    {"ties": "reject",
      "programs": [
        {"program": "physics", "capacity": 2, "cutoff": 261, "lowest_admitted": 330,
         "admitted": 1, "empty_places": 1, "over_capacity": 0},
        {"program": "law", "capacity": 1, "cutoff": 191, "lowest_admitted": 220,
         "admitted": 1, "empty_places": 0, "over_capacity": 0}],
      "placements": [
        {"applicant": "ann", "offer": {"program": "physics", "choice": 1, "score": 330}},
        {"applicant": "bo", "offer": null},
        {"applicant": "cy", "offer": {"program": "law", "choice": 2, "score": 220}},
        {"applicant": "di", "offer": null}]}
    `)
  expect run_cutoffs("place round.json --ties reject") == expected
  expect run_cutoffs("place - --ties reject", input: example) == expected
  expect run_cutoffs("place round.json --ties admit").stdout.contains(`"over_capacity": 1`)
}

test "compare prints who gains, and the programs under both policies" {
  expected = printed(`
    {"gains": [
        {"applicant": "bo", "if_rejected": null,
         "if_admitted": {"program": "physics", "choice": 1, "score": 260}},
        {"applicant": "cy", "if_rejected": {"program": "law", "choice": 2, "score": 220},
         "if_admitted": {"program": "physics", "choice": 1, "score": 260}},
        {"applicant": "di", "if_rejected": null,
         "if_admitted": {"program": "law", "choice": 1, "score": 190}}],
      "programs_if_rejected": [
        {"program": "physics", "capacity": 2, "cutoff": 261, "lowest_admitted": 330,
         "admitted": 1, "empty_places": 1, "over_capacity": 0},
        {"program": "law", "capacity": 1, "cutoff": 191, "lowest_admitted": 220,
         "admitted": 1, "empty_places": 0, "over_capacity": 0}],
      "programs_if_admitted": [
        {"program": "physics", "capacity": 2, "cutoff": 0, "lowest_admitted": 260,
         "admitted": 3, "empty_places": 0, "over_capacity": 1},
        {"program": "law", "capacity": 1, "cutoff": 0, "lowest_admitted": 190,
         "admitted": 1, "empty_places": 0, "over_capacity": 0}]}
    `)
  expect run_cutoffs("compare round.json") == expected
}

test "explain prints every choice's reason, with null for no score or no result" {
  input = `
    {"programs": [
        {"id": "art", "capacity": 1, "weights": {"math": 1, "essay": 0}},
        {"id": "law", "capacity": 1, "weights": {"math": 1},
         "minimum_results": {"math": 40, "interview": 0}}],
      "applicants": [
        {"id": "ann", "results": {"math": 30}, "absent": ["essay", "interview", "essay"],
         "choices": ["art", "law"]}]}
    `
  expected = printed(`
    {"ties": "admit", "applicants": [{"applicant": "ann", "choices": [
      {"program": "art", "choice": 1, "score": 30, "cutoff": 0, "status": "offered", "unmet": []},
      {"program": "law", "choice": 2, "score": null, "cutoff": 0, "status": "not_needed",
       "unmet": [
         {"exam": "interview", "result": null, "minimum": 0},
         {"exam": "math", "result": 30, "minimum": 40}]}]}]}
    `)
  expect run_cutoffs("explain - --ties admit", input) == expected
}

test "explain prints just one applicant's entry, if it's asked to" {
  expected = printed(`
    {"ties": "reject", "applicants": [{"applicant": "cy", "choices": [
      {"program": "law", "choice": 1, "score": 80, "cutoff": 81, "status": "tie_rejected",
       "unmet": []}]}]}
    `)
  expect run_cutoffs("explain - --ties reject --applicant cy", input: law_and_art) == expected
}

test "the largest numbers are read and printed exactly" {
  input = `
    {"programs": [
        {"id": "none", "capacity": 0, "weights": {"math": 1}},
        {"id": "all", "capacity": 9223372036854775807, "weights": {"math": 1}}],
      "applicants": [
        {"id": "ann", "results": {"math": 9223372036854775806}, "choices": ["none", "all"]}]}
    `
  output = run_cutoffs("place - --ties reject", input).stdout
  expect output.contains(`"cutoff": 9223372036854775807,`)
  expect output.contains(`"lowest_admitted": 9223372036854775806,`)
  expect output.contains(`"empty_places": 9223372036854775806,`)
  expect output.contains("\"score\": 9223372036854775806\n")
}

test "the command prints just what the library returns, whatever the names are" (
  name: Text,
  results: List<Whole>,
  capacity: Whole,
  ties: Policy,
) {
  programs = [Program { id: name, capacity, weights: Map.of_pairs([(name, 1)]) }]
  applicants = List.filled_by(results.size, at => Applicant {
    id: "{name}{at}{name}",
    results: Map.of_pairs([(name, results[at])]),
    choices: [name],
  })

  input = json.encode(GivenRound { programs, applicants })
  placed = run_cutoffs("place - --ties {ties.name}", input)
  compared = run_cutoffs("compare -", input)
  explained = run_cutoffs("explain - --ties {ties.name}", input)
  if results.has(Int.max_value()) {
    expect placed.exit_code == 1 and compared.exit_code == 1 and explained.exit_code == 1
  } else {
    round = Round(programs, applicants)
    expect json.decode_strict<Outcome>(placed.stdout) == place(round, ties)
    expect json.decode_strict<Comparison>(compared.stdout) == compare(round)
    expect json.decode_strict<Explanation>(explained.stdout) == explain(round, ties)
  }
}
