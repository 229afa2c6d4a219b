// tenants SCENARIO [--seed N] [--state]
import cli
import io
import system
import ./controller { Controller }
import ./report { report }
import ./scenario { Invalid, RefusedStart }
import ./simulation
import ./state { state }

// Simulates a service that keeps its customers on mostly separate servers, and reports what
// happened. Exits with 1 if something is still refused at the end, or a customer is still moving.
data Options {
  scenario: cli.FileOrDash,  // the scenario to run, or - for standard input
  seed: Int = 1,  // the same seed gives the same run
  state: Bool,  // in place of the report, print a scenario that starts where this run ended
}

Options is cli.Cli { scenario as "SCENARIO", seed as "--seed N" }

// Prints the message on standard error, with any control characters escaped, and returns the code.
fn report_error(exit_code: u8, message: Str) -> u8 {
  io.report(exit_code, "tenants: {system.unquoted_line(message)}")
}

fn report_errors(exit_code: u8, messages: [Text]) -> u8 {
  for message in messages { _ = report_error(exit_code, message) }
  exit_code
}

fn describe_mistake(mistake: Invalid) -> Text {
  if mistake.line is some(line) { "line {line}: {mistake.message}" } else { mistake.message }
}

fn exit_code_for(controller: Controller) -> u8 {
  // It's 0 just when nothing is refused, and everyone has a set with no retired or presumed-dead
  // server. Its client has confirmed that set, and so is on it (see protocol.stet).
  claim (result == 0)
    == (controller.refusals.is_empty() and every customer in controller.customers {
      placement = controller.ledger.placement(customer)
      placement.stage is :steady
        and not placement.route.is_empty()
        and every server in placement.route {
          controller.in_service.has(server) and not controller.presumed_dead.has(server)
        }
    })

  if controller.refusals.is_empty() and controller.still_moving().is_empty() { 0 } else { 1 }
}

fn main() -> u8 {
  options = cli.read<Options>("tenants") catch e { return cli.report(e) }
  input = io.reader_or_stdin(options.scenario.path()).read_all() catch e {
    return report_error(2, "{e}")
  }

  text = input.utf8() else return report_error(2, "the scenario isn't UTF-8")
  parsed = scenario.parse(text) catch e {
    return match e {
      Invalid(mistake) => report_errors(2, [describe_mistake(mistake)])
      RefusedStart(start) => report_errors(2, start.mistakes.map(describe_mistake))
    }
  }

  run = simulation.run(parsed, options.seed)
  output = (if options.state { state(run) } else { report(run) }) catch e {
    return report_errors(1, e.customers.map(customer => {
      "there's no state to print: {parsed.fleet.customers[customer]}'s client hasn't confirmed its newest set"
    }))
  }

  io.with_stdout(print => print(output)) catch e {
    return report_error(3, "the output is incomplete: {e.text()}")
  }

  exit_code_for(run.controller)
}
