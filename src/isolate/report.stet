// Writes a plan for a crew to read.

import printf
import unicode
import valve_isolation { Plan, Shutdown }

part proofs/report

// The lines that the crew should see.
pub spec fn lines_for(plan: Plan) -> [[u8]] {
  verdict = match plan.outcome {
    :isolated(shutdown) => [
      "The leak in pipe ".bytes + printed_bytes(plan.leak) + " can be isolated.".bytes,
    ] + shutdown_listings(shutdown)
    :impossible(unstoppable) => [
      "The leak in pipe ".bytes + printed_bytes(plan.leak) + " CANNOT be isolated.".bytes,
    ] + listing("Sources that no working valve shuts off", unstoppable.sources)
  }

  verdict + common_listings(plan) + ending_for(plan)
}

spec fn ending_for(plan: Plan) -> [[u8]] {
  if opens_a_valve(plan) { [[]] + warning_lines() } else { [] }
}

spec fn opens_a_valve(plan: Plan) -> Bool {
  plan.outcome is :isolated(shutdown) and not shutdown.opened().is_empty()
}

spec fn warning_lines() -> [[u8]] {
  [
    "Close every valve that's listed to close before you open any.".bytes,
    "If you plan again, close any valve you opened that the new plan doesn't list to open.".bytes,
  ]
}

// The lists that follow either verdict.
spec fn common_listings(plan: Plan) -> [[u8]] {
  listing("Pipes in the segment", plan.segment.pipes)
    + listing_if_any("Stuck valves in the segment", plan.segment.stuck_valves)
    + listing_if_any("Valves on record as closed, now taken as stuck OPEN", plan.overridden)
}

spec fn shutdown_listings(shutdown: Shutdown) -> [[u8]] {
  listing("Valves to close", shutdown.close)
    + listing_if_asked("Valves to open", shutdown.open)
    + listing("Customers who lose supply", shutdown.losing_supply)
    + listing_if_asked("Customers kept in supply by back-feed", shutdown.back_fed)
    + listing_if_any("Customers who already had no supply", shutdown.already_dry)
    + listing_if_asked("Valves that may be left open", shutdown.leave_open)
}

// A blank line, a heading with the count, and then a line for each name.
spec fn listing(title: Str, names: [Text]) -> [[u8]] {
  claim has_line_for_each(result, names)

  if names.is_empty() { return [[], title.bytes + ": none".bytes] }
  [[], title.bytes + " (".bytes + signed_decimal(names.size) + "):".bytes]
    + names.map(name => "  ".bytes + printed_bytes(name))
}

spec fn listing_if_any(title: Str, names: [Text]) -> [[u8]] {
  if names.is_empty() { [] } else { listing(title, names) }
}

spec fn listing_if_asked(title: Str, asked_for: List<Text>?) -> [[u8]] {
  if asked_for is some(names) { listing(title, names) } else { [] }
}

// A name as it's printed. Each character that could disturb the page is replaced.
spec fn printed_bytes(name: Str) -> [u8] {
  claim result == name.bytes or name.chars.remaining().any(c => c.is_unsafe_to_print()) by {
    chars_are_code_points(name)
    unicode.utf8_round_trips_text(name)
  }

  unicode.utf8_of_chars(name.chars.remaining()
    .map(c => if c.is_unsafe_to_print() { 0xfffd } else { Int(c) }))
}

// Every pipe and valve is printed by its own name, byte for byte.
pub spec fn has_exact_names(plan: Plan) -> Bool {
  every name in plan.pipes_and_valves() { printed_bytes(name) == name.bytes }
}

// Every name in the plan's lists, apart from the segment's junctions.
spec fn names_in(plan: Plan) -> [Text] {
  in_outcome = match plan.outcome {
    :isolated(shutdown) => names_in_shutdown(shutdown)
    :impossible(unstoppable) => unstoppable.sources
  }

  in_outcome + plan.segment.pipes + plan.segment.stuck_valves + plan.overridden
}

spec fn names_in_shutdown(shutdown: Shutdown) -> [Text] {
  shutdown.close
    + shutdown.opened()
    + shutdown.losing_supply
    + (shutdown.back_fed else [])
    + shutdown.already_dry
    + shutdown.left_open()
}

spec fn has_line_for_each(lines: [[u8]], names: [Text]) -> Bool {
  every name in names { lines.has("  ".bytes + printed_bytes(name)) }
}

pub fn text(plan: Plan) -> Text {
  // The page has just these lines, whatever the names hold, and ends with a line break.
  spec lines = result.bytes.parts('\n')
  claim lines == lines_for(plan) + [[]]

  // No valve, customer, source or pipe goes missing, whatever the outcome.
  claim has_line_for_each(lines, names_in(plan))

  // A crew that's sent to open a valve gets both warnings, and no other crew gets either.
  claim every warning in warning_lines() { lines.has(warning) == opens_a_valve(plan) }

  leak = safe_to_print(plan.leak)
  verdict = match plan.outcome {
    :isolated(shutdown) =>
      "The leak in pipe {leak} can be isolated.\n" + shutdown_sections(shutdown)
    :impossible(unstoppable) => "The leak in pipe {leak} CANNOT be isolated.\n"
      + section("Sources that no working valve shuts off", unstoppable.sources)
  }

  page = verdict + common_sections(plan) + warnings_if_opening(plan)
  proof splits_into_lines(page, lines_for(plan))
  proof lists_every_name(plan)
  page
}

fn common_sections(plan: Plan) -> Text {
  claim is_made_of(result, common_listings(plan))

  section("Pipes in the segment", plan.segment.pipes)
    + section_if_any("Stuck valves in the segment", plan.segment.stuck_valves)
    + section_if_any("Valves on record as closed, now taken as stuck OPEN", plan.overridden)
}

fn warnings_if_opening(plan: Plan) -> Text {
  claim is_made_of(result, ending_for(plan))

  :isolated(shutdown) = plan.outcome else return ""
  if (shutdown.open else []).is_empty() { return "" }
  first = "Close every valve that's listed to close before you open any."
  second = "If you plan again, close any valve you opened that the new plan doesn't list to open."
  "\n{first}\n{second}\n"
}

fn shutdown_sections(shutdown: Shutdown) -> Text {
  claim is_made_of(result, shutdown_listings(shutdown))

  section("Valves to close", shutdown.close)
    + section_if_asked("Valves to open", shutdown.open)
    + section("Customers who lose supply", shutdown.losing_supply)
    + section_if_asked("Customers kept in supply by back-feed", shutdown.back_fed)
    + section_if_any("Customers who already had no supply", shutdown.already_dry)
    + section_if_asked("Valves that may be left open", shutdown.leave_open)
}

// A line break in a name is replaced, so that it can't pass for another line of the plan.
fn section(title: Str, names: [Text]) -> Text {
  proved require not title.has('\n')
  claim is_made_of(result, listing(title, names))

  if names.is_empty() { return "\n{title}: none\n" }
  spec heading = listing(title, names)[..2]
  var lines = "\n{title} ({names.size}):\n"
  for at, name in names {
    invariant lines.bytes
      == joined(heading) + joined(names[..at].map(each => "  ".bytes + printed_bytes(each)))
    invariant every each in names[..at] { not printed_bytes(each).has('\n') }

    lines.add("  {safe_to_print(name)}\n")
  }

  lines
}

fn section_if_any(title: Str, names: [Text]) -> Text {
  proved require not title.has('\n')
  claim is_made_of(result, listing_if_any(title, names))

  if names.is_empty() { "" } else { section(title, names) }
}

fn section_if_asked(title: Str, asked_for: List<Text>?) -> Text {
  proved require not title.has('\n')
  claim is_made_of(result, listing_if_asked(title, asked_for))

  if asked_for is some(names) { section(title, names) } else { "" }
}

fn safe_to_print(name: Str) -> Text {
  claim result.bytes == printed_bytes(name) and not result.has('\n')
  claim result == name or name.chars.remaining().any(c => c.is_unsafe_to_print())

  safe = printf.replace_control_chars(name)
  proof chars_are_code_points(safe)
  proof unicode.utf8_round_trips_text(safe)
  safe
}
