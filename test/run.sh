#!/bin/sh
# Tests the streams and exit codes of the built program, $PROGRAM. It runs in an empty folder.
set -eu

# Runs a command, with its errors in the file err, and checks its exit code.
expect_exit() {
  expected_code=$1
  shift
  code=0
  "$@" 2> err || code=$?
  if [ "$code" != "$expected_code" ]; then
    echo "$*: expected exit code $expected_code, but got $code: $(cat err)" >&2
    exit 1
  fi
}

expect_text() {
  grep -qF -- "$2" "$1" || { echo "expected '$2' in $1, but got: $(cat "$1")" >&2; exit 1; }
}

cp "$(dirname "$0")/../examples/round.json" .

expect_exit 0 "$PROGRAM" place round.json --ties reject > out
expect_text out '"cutoff": 261'

cat round.json | expect_exit 0 "$PROGRAM" place - --ties reject > piped
diff out piped

echo '{"programs": []}' | expect_exit 1 "$PROGRAM" place - --ties reject
expect_text err applicants

expect_exit 2 "$PROGRAM" place missing --ties reject
expect_text err 'no such file or folder'

# An id may be empty, look like an option, or be outside ASCII.
for id in '' '-x' 'zoë'; do
  sed "s/\"cy\"/\"$id\"/" round.json > odd.json
  expect_exit 0 "$PROGRAM" explain odd.json --ties reject --applicant="$id" > out
  expect_text out "\"applicant\": \"$id\""
  expect_exit 2 "$PROGRAM" explain round.json --ties reject --applicant="$id" > out
  expect_text err "no applicant \"$id\""
  diff /dev/null out
done

expect_exit 0 "$PROGRAM" --help > out
diff /dev/null err
diff - out <<'END'
usage: cutoffs COMMAND
Finds admission cutoffs that never separate applicants with equal scores.
  place FILE    print the cutoffs and placements
  compare FILE  print who gains if ties are admitted
  explain FILE  print why each choice was or wasn't offered
  -h, --help
END

expect_exit 0 "$PROGRAM" place --help > out
diff /dev/null err
diff - out <<'END'
usage: cutoffs place [options] FILE
print the cutoffs and placements
  --ties NAME  what to do with a tied group that only partly fits (one of reject, admit) (required)
  -h, --help
END

# Runs the program with a full disk for its output.
expect_output_lost() {
  expect_exit 3 "$PROGRAM" "$@" > /dev/full
  expect_text err 'the output is incomplete'
}

# A lost answer exits with 3, and so does any command's lost help, however it's asked for.
if [ -w /dev/full ]; then
  expect_output_lost explain round.json --ties reject
  expect_output_lost place round.json --ties reject
  for command in '' $("$PROGRAM" --help | sed -n 's/^  \([a-z][a-z]*\) .*/\1/p'); do
    for arguments in "$command --help" "$command -h" "help $command"; do
      expect_exit 0 "$PROGRAM" $arguments > out
      expect_text out "usage: cutoffs $command"
      expect_output_lost $arguments
    done
  done
fi
