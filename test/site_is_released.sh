#!/bin/sh
# Checks that a site can be proved and released, whichever of the library's calls it uses. The
# library's proofs are made again there, so passing in this project isn't enough.
set -eu

library=$(cd "$(dirname "$0")/.." && pwd)
sh "$library/test/helpers/new_site.sh"
cd site

# Releases src/main.stet, with no proof that an earlier program saved, and runs it.
release_and_run() {
  rm -rf proofs out
  stet prove
  stet release
  out/main > printed
}

# For each of the library's calls, an expression that makes it, and that expression's JSON.
use_of() {
  case $1 in
    place) echo 'admissions.place(round, :reject).programs[0].cutoff' ;;
    compare) echo 'admissions.compare(round).gains.map(gain => gain.applicant)' ;;
    explain) echo 'admissions.explain(round, :reject).applicants[1].choices' ;;
    explain_applicant) echo 'admissions.explain_applicant(round, :reject, "bo")?.choices' ;;
    *) echo "add $1 to test/site_is_released.sh" >&2; exit 1 ;;
  esac
}

answer_of() {
  case $1 in
    place) echo '141' ;;
    compare) echo '["ann","bo"]' ;;
    explain | explain_applicant)
      echo '[{"program":"law","choice":1,"score":140,"cutoff":141,"status":"tie_rejected","unmet":[]}]' ;;
  esac
}

# Releases a program that makes just these calls, on a round where two people tie for one place.
check_calls() {
  cat > src/main.stet <<'END'
import json
import uni/admissions { Applicant, Program, Round }

fn main() {
  law = Program { id: "law", capacity: 1, weights: Map.of_pairs([("essay", 2)]) }
  ann = Applicant { id: "ann", results: Map.of_pairs([("essay", 70)]), choices: ["law"] }
  round = Round([law], [ann, Applicant { ..ann, id: "bo" }])
END
  for call in "$@"; do
    use=$(use_of "$call")
    echo "  Console.print(json.encode($use))"
  done >> src/main.stet
  echo '}' >> src/main.stet

  release_and_run
  for call in "$@"; do answer_of "$call"; done | diff - printed
}

# A project only proves the part of the library that it reaches, so each call is also tried alone.
calls=$(sed -n 's/^pub fn \([a-z_]*\).*/\1/p' "$library/admissions.stet")
check_calls $calls
for alone in $calls; do check_calls "$alone"; done

sed 's|^import admissions|import uni/admissions|' "$library/examples/library.stet" > src/main.stet
release_and_run
diff - printed <<'END'
law: cutoff 141, 0 admitted
ann gets law if ties are admitted
bo gets law if ties are admitted
END
