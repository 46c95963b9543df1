#!/bin/sh
# Adds the library to a new project, as a utility's engineer would, and runs README.md's program
# from there.
library=$(cd "$(dirname "$0")/.." && pwd)
. "$(dirname "$0")/common.sh"

stet new . tool empty
stet add "$library" water/valve_isolation
cp "$library/examples/village.json" src/
sed -n '/^```stet$/,/^```$/{/^```/!p;}' "$library/README.md" > src/main.stet

test "$(stet run)" = 'close V2, V6, V7'
