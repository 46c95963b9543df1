#!/bin/sh
# Runs the built program on a city: one main of 200,000 pipes with a valve and a customer on each,
# and a second reservoir behind a closed valve at the far end. It checks small and large segments, a
# leak that can't be isolated, and that damaged text near the end of the file is refused by its place.
. "$(dirname "$0")/common.sh"

pipes=200000
awk -v n=$pipes 'BEGIN {
  printf "{\"junctions\": [\"J0\""
  for (i = 1; i <= n; i++) printf ",\"J%d\"", i
  printf "],\n\"pipes\": ["
  for (i = 1; i <= n; i++)
    printf "%s{\"id\":\"P%d\",\"from\":\"J%d\",\"to\":\"J%d\"}\n", (i > 1 ? "," : ""), i, i - 1, i
  printf "],\n\"valves\": [{\"id\":\"tie\",\"pipe\":\"P%d\",\"junction\":\"J%d\",", n, n
  printf "\"state\":\"closed\"}"
  for (i = 1; i <= n; i++) printf ",{\"id\":\"V%d\",\"pipe\":\"P%d\",\"junction\":\"J%d\"}\n", i, i, i - 1
  printf "],\n\"sources\": [{\"id\":\"east\",\"junction\":\"J0\"},"
  printf "{\"id\":\"west\",\"junction\":\"J%d\"}],\n\"customers\": [", n
  for (i = 1; i <= n; i++) printf "%s{\"id\":\"C%d\",\"pipes\":[\"P%d\"]}\n", (i > 1 ? "," : ""), i, i
  print "]}"
}' > city.json

# Everyone from the leak to the far end loses supply.
"$PROGRAM" city.json P10 > plan
lists 'Valves to close' V 10 11
lists 'Customers who lose supply' C 10 $pipes

# With the tie open, the second reservoir feeds everyone beyond the segment.
"$PROGRAM" city.json P10 --stuck tie --stuck V11 > plan
test "$(names_under 'Valves to close' | paste -sd ' ' -)" = 'V10 V12'
lists 'Customers who lose supply' C 10 11

# Nothing else lies between the first pipe and its reservoir.
code=0
"$PROGRAM" city.json P1 --stuck V1 > plan || code=$?
test $code = 1
test "$(names_under 'Sources')" = east

# With every valve but the first stuck, the segment is the whole main, and the plan shows all of it.
sed '/"V1"/!s/\("id":"V[0-9]*"\)/\1,"state":"stuck_open"/' city.json > stuck.json
"$PROGRAM" stuck.json P10 > plan
test "$(names_under 'Valves to close')" = V1
lists 'Pipes in the segment' P 1 $pipes
lists 'Stuck valves in the segment' V 2 $pipes

# Damage to the last customer's name is refused with its place, and no plan.
line=$(grep -n "\"C$pipes\"" city.json | cut -d: -f1)
for damage in '\\ud83d' "$(printf '\351')"; do
  LC_ALL=C sed "s/\"C$pipes\"/\"C$damage\"/" city.json > damaged.json
  code=0
  "$PROGRAM" damaged.json P10 > plan 2> refusal || code=$?
  test $code = 2
  test ! -s plan
  grep -q "at line $line, column 10\$" refusal
done
