// Uses the library: plans for a leak in the village, and again once a valve turns out to be stuck.

import valve_isolation { Description, Network, Plan }

const village: [u8] = embed "village.json"

fn summary(plan: Plan) -> Text {
  match plan.outcome {
    :isolated(shutdown) =>
      "close {shutdown.close.join(", ")}; warn {shutdown.losing_supply.join(", ")}"
    :impossible(unstoppable) => "no valve stops {unstoppable.sources.join(", ")}"
  }
}

fn main() {
  var network = Network(Description.from_json(village))
  Console.print(summary(network.plan("north")))

  network.report_stuck("V3")
  Console.print(summary(network.plan("north")))
}
