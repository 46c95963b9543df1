// The command, which reads a network from a file and prints the plan for one leak.

import cli
import io
import json
import system
import tasks
import valve_isolation { Description, Network, Plan }
import ./report

// Says which valves isolate a leaking pipe, and who loses supply. Exits with 1 if no valves can.
data Options {
  network: cli.File,        // the network, in JSON
  leak: Text,               // the pipe that's leaking
  stuck: List<Text>,        // a valve that the crew found stuck open
  backfeed: Bool,           // also say which closed valves to open, to keep customers in supply
  keep_closed: List<Text>,  // a closed valve that mustn't or won't be opened
  skip_dead_ends: Bool,     // list apart the valves that have only a dead end behind them
  as_json: Bool,            // print the plan as JSON
}

Options is cli.Cli {
  network as "NETWORK", leak as "PIPE", stuck as "-s --stuck VALVE"
  keep_closed as "--keep-closed VALVE", as_json as "--json"
}

const exit_isolated: u8 = 0
const exit_impossible: u8 = 1
const exit_bad_input: u8 = 2
const exit_output_lost: u8 = 3

fn make_plan(options: Options) -> Plan {
  // The plan is for the given leak, in the file's network, with every --stuck valve stuck open
  // and every --keep-closed valve locked. It has a back-feed, and skips dead ends, just if asked.
  claim before Network.plan(network, leak, backfeed, skip_dead_ends) {
    leak == options.leak
      and backfeed == options.backfeed
      and skip_dead_ends == options.skip_dead_ends
      and any io.read(path, _) returned contents {
        path == options.network.path()
          and any Description.from_json(source) returned described {
            source == contents
              and network.record == described
              and network.reported == options.stuck
              and network.description
                == described.with_stuck(options.stuck).with_locked(options.keep_closed)
          }
      }
  }

  claim if succeeds { last Network.plan returned plan and plan == result }
  claim if succeeds { report.has_exact_names(result) }

  described = Description.from_json(io.read(options.network.path()))
  var network = Network(described)
  for at, valve in options.stuck {
    invariant network.description == described.with_stuck(options.stuck[..at])
    invariant network.record == described and network.reported == options.stuck[..at]

    network.report_stuck(valve)
  }

  // These come second, so that a valve that's also reported stuck is refused.
  for at, valve in options.keep_closed {
    invariant network.description
      == described.with_stuck(options.stuck).with_locked(options.keep_closed[..at])
    invariant network.record == described and network.reported == options.stuck

    network.keep_closed(valve)
  }

  network.plan(options.leak, options.backfeed, options.skip_dead_ends)
}

fn report_error(exit_code: u8, message: Str) -> u8 {
  io.report(exit_code, "isolate: {system.unquoted_line(message)}")
}

spec fn shows(out: [u8], plan: Plan, as_json: Bool) -> Bool {
  if not as_json {
    return out.parts('\n') == report.lines_for(plan) + [[]] and report.has_exact_names(plan)
  }

  out.last() == '\n' and json.spells(out[..out.size - 1], plan)
}

fn main() -> u8 {
  claim before make_plan(options) { last cli.read<Options> returned given and given == options }

  // It only exits with 0 or 1 once it has printed the whole plan, and the code says which outcome.
  // These are the numbers that the README gives, so that a slip in the constants is caught.
  claim if result == 0 or result == 1 {
    any make_plan(options) returned plan {
      (result == 0) == (plan.outcome is :isolated(_))
        and io.printed() is some(out)
        and shows(out, plan, options.as_json)
    }
  }

  // It only gives another code if the step that the code blames has failed.
  claim result == 0
    or result == 1
    or (result == 2 and (cli.read<Options> failed or make_plan failed))
    or (result == 3 and io.write_stdout failed)

  // Those claims are about what main returns, so only --help may end the program another way.
  claim never uses tasks.Exit except [cli.read]

  options = cli.read<Options>("isolate") catch e { return cli.report(e) }
  plan = make_plan(options) catch e { return report_error(exit_bad_input, "{e}") }
  output = if options.as_json { json.encode(plan) + "\n" } else { report.text(plan) }
  io.write_stdout(output) catch e {
    return report_error(exit_output_lost, "the plan is incomplete: {e}")
  }

  match plan.outcome {
    :isolated(_) => exit_isolated
    :impossible(_) => exit_impossible
  }
}
