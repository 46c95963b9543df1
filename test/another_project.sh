#!/bin/sh
# Adds the library to a new project, as a utility's engineer would, and plans a shutdown from there.
library=$(cd "$(dirname "$0")/.." && pwd)
. "$(dirname "$0")/common.sh"

stet new . tool empty
stet add "$library" water/valve_isolation
cp "$library/examples/village.json" src/
cat > src/main.stet <<'END'
import water/valve_isolation { Description, Network }

const village: [u8] = embed "village.json"

fn main() {
  var network = Network(Description.from_json(village))
  network.report_stuck("V3")
  match network.plan("north").outcome {
    :isolated(shutdown) => Console.print("close {shutdown.close.join(", ")}")
    :impossible(unstoppable) => Console.print("no valve stops {unstoppable.sources.join(", ")}")
  }
}
END

test "$(stet run)" = 'close V2, V6, V7'
