// Writes a plan for a crew to read.

import printf
import ./plan { Plan }

pub fn text(plan: Plan) -> Text {
  leak = printf.replace_control_chars(plan.leak)
  verdict = match plan.outcome {
    :isolated(shutdown) => "The leak in pipe {leak} can be isolated.\n"
      + section("Valves to close", shutdown.close)
      + section("Customers who lose supply", shutdown.losing_supply)
      + section_if_any("Customers who already had no supply", shutdown.already_dry)
    :impossible(unstoppable) => "The leak in pipe {leak} CANNOT be isolated.\n"
      + section("Sources that no working valve shuts off", unstoppable.sources)
  }

  verdict
    + section("Pipes in the segment", plan.segment.pipes)
    + section_if_any("Stuck valves in the segment", plan.segment.stuck_valves)
}

// A line break in a name is replaced, so that it can't pass for another line of the plan.
fn section(title: Str, names: [Text]) -> Text {
  if names.is_empty() { return "\n{title}: none\n" }
  var lines = "\n{title} ({names.size}):\n"
  for name in names { lines.add("  {printf.replace_control_chars(name)}\n") }
  lines
}

fn section_if_any(title: Str, names: [Text]) -> Text {
  if names.is_empty() { "" } else { section(title, names) }
}
