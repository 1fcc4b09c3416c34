#!/bin/sh
# Adds the library to a new project, as README.md says, and proves and releases that project. The
# library's proofs are made again there, so passing in this project isn't enough.
set -eu

library=$(cd "$(dirname "$0")/.." && pwd)
stet new site tool empty
cd site
stet add "$library" uni/admissions

# Releases src/main.stet, with no proof that an earlier program saved, and runs it.
release_and_run() {
  rm -rf proofs out
  stet prove
  stet release
  out/main > printed
}

sed 's|^import admissions|import uni/admissions|' "$library/examples/library.stet" > src/main.stet
release_and_run
diff - printed <<'END'
law: cutoff 141, 0 admitted
ann gets law if ties are admitted
bo gets law if ties are admitted
END
