#!/bin/sh
# Runs the built program on back-feeds that open 100,000 valves, side by side and then in a row.
# It also reports 20,000 of those closed valves stuck, and checks that they're listed as overridden.
. "$(dirname "$0")/common.sh"

ties=100000

# A spine runs from a source at R to the hub H, and another source is at G. With an argument of 0,
# each pipe Pi runs from valve Vi at H to a closed valve Ti at G, and has a customer. With 1, the
# pipes lead away from G in a row, each behind its Ti, and only the last has a customer. Each is then
# fed from H through Vi, by a pipe Qi.
network() {
  awk -v n=$ties -v in_a_row="$1" 'BEGIN {
    printf "{\"junctions\": [\"R\",\"H\",\"G\""
    if (in_a_row) for (i = 1; i <= n; i++) printf ",\"J%d\"", i
    printf "],\n\"pipes\": [{\"id\":\"spine\",\"from\":\"R\",\"to\":\"H\"}"
    for (i = 1; i <= n; i++) {
      far[i] = (in_a_row && i > 1) ? "J" (i - 1) : "G"
      printf ",{\"id\":\"P%d\",\"from\":\"%s\",\"to\":\"%s\"}\n", i, (in_a_row ? "J" i : "H"), far[i]
      if (in_a_row) printf ",{\"id\":\"Q%d\",\"from\":\"H\",\"to\":\"J%d\"}\n", i, i
    }
    printf "],\n\"valves\": [{\"id\":\"V0\",\"pipe\":\"spine\",\"junction\":\"R\"}"
    for (i = 1; i <= n; i++) {
      printf ",{\"id\":\"V%d\",\"pipe\":\"%s%d\",\"junction\":\"H\"}\n", i, (in_a_row ? "Q" : "P"), i
      printf ",{\"id\":\"T%d\",\"pipe\":\"P%d\",\"junction\":\"%s\",", i, i, far[i]
      print "\"state\":\"closed\"}"
    }
    printf "],\n\"sources\": [{\"id\":\"R\",\"junction\":\"R\"},{\"id\":\"G\",\"junction\":\"G\"}],"
    printf "\n\"customers\": ["
    if (!in_a_row) for (i = 1; i < n; i++) printf "{\"id\":\"C%d\",\"pipes\":[\"P%d\"]},\n", i, i
    printf "{\"id\":\"C%d\",\"pipes\":[\"P%d\"]}]}\n", n, n
  }'
}

# Each plan takes under a second. A search that started again for each valve would take minutes.
network 0 > fan.json
timeout 20 "$PROGRAM" fan.json spine --backfeed > plan
lists 'Valves to close' V 0 $ties
lists 'Valves to open' T 1 $ties
lists 'Customers kept in supply' C 1 $ties
grep -qx 'Customers who lose supply: none' plan

# The reports come in reverse, and the plan lists them in the description's order.
timeout 20 "$PROGRAM" fan.json spine $(seq -f '--stuck=T%.0f' 20000 -1 1) > plan
lists 'Valves on record as closed' T 1 20000

network 1 > row.json
timeout 20 "$PROGRAM" row.json spine --backfeed > plan
lists 'Valves to close' V 0 $ties
lists 'Valves to open' T 1 $ties
lists 'Customers kept in supply' C $ties $ties

# If the last valve won't open, none of the others is worth opening.
timeout 20 "$PROGRAM" row.json spine --backfeed --keep-closed T$ties > plan
grep -qx 'Valves to open: none' plan
lists 'Customers who lose supply' C $ties $ties
