#!/bin/sh
# Runs the built program on a plan with 100,000 valves to skip.
. "$(dirname "$0")/common.sh"

spurs=100000

# A spine runs from a source at R to the hub H. Each pipe Pi runs on from valve Vi at H, and has a
# customer. With an argument of 0, it ends at a junction of its own. With 1, they all end at J1, and
# so make one large dead end.
network() {
  awk -v n=$spurs -v joined="$1" 'BEGIN {
    printf "{\"junctions\": [\"R\",\"H\""
    for (i = 1; i <= n; i++) printf ",\"J%d\"", i
    printf "],\n\"pipes\": [{\"id\":\"spine\",\"from\":\"R\",\"to\":\"H\"}"
    for (i = 1; i <= n; i++)
      printf ",{\"id\":\"P%d\",\"from\":\"H\",\"to\":\"J%d\"}\n", i, (joined ? 1 : i)
    printf "],\n\"valves\": [{\"id\":\"V0\",\"pipe\":\"spine\",\"junction\":\"R\"}"
    for (i = 1; i <= n; i++) printf ",{\"id\":\"V%d\",\"pipe\":\"P%d\",\"junction\":\"H\"}\n", i, i
    printf "],\n\"sources\": [{\"id\":\"R\",\"junction\":\"R\"}],\n\"customers\": ["
    for (i = 1; i <= n; i++)
      printf "%s{\"id\":\"C%d\",\"pipes\":[\"P%d\"]}\n", (i > 1 ? "," : ""), i, i
    print "]}"
  }'
}

# Each plan takes under a second. A search that started again for each valve would take minutes.
for joined in 0 1; do
  network $joined > fan.json
  timeout 20 "$PROGRAM" fan.json spine --skip-dead-ends > plan
  lists 'Valves to close' V 0 0
  lists 'Valves that may be left open' V 1 $spurs
  lists 'Customers who lose supply' C 1 $spurs
done
