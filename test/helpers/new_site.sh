# Makes the folder site/: an empty project that has added the library, as README.md says. Each
# test/site_* script runs this with sh, and then writes its own site/src/main.stet.
set -eu

library=$(cd "$(dirname "$0")/../.." && pwd)
stet new site tool empty
cd site
stet add "$library" uni/admissions
