# What the scripts share. Reading this in moves a script to a folder of its own, which is removed
# when the script ends.
set -eu

work=$(mktemp -d)
trap 'rm -rf "$work"' EXIT
cd "$work"

# Prints the names under a heading, in the plan that's saved in the file `plan`.
names_under() { sed -n "/^$1/,/^\$/s/^  //p" plan; }

# Checks that a heading has just these names under it: a letter, and each number in a range.
lists() {
  names_under "$1" > listed
  seq -f "$2%.0f" "$3" "$4" | cmp - listed
}
