#!/bin/sh
# Runs each command that README.md shows, and checks that it prints just what's shown below it.
project=$(cd "$(dirname "$0")/.." && pwd)
. "$(dirname "$0")/common.sh"

cp -R "$project/examples" .
sed -n 's|^    \$ out/isolate ||p' "$project/README.md" > commands
test -s commands
while read -r arguments; do
  # What's shown runs on to the next line of prose, apart from the blank line before that.
  awk -v command="    \$ out/isolate $arguments" '
    is_shown && /^[^ ]/ { exit }
    is_shown { print substr($0, 5) }
    $0 == command { is_shown = 1 }
  ' "$project/README.md" | sed '$d' > shown
  "$PROGRAM" $arguments > plan
  diff shown plan
done < commands
