// zoneapply plan FILE
//
// Brings a hosted DNS zone into line with a file. DNS_PROVIDER_URL says where the provider is, and
// DNS_PROVIDER_TOKEN is its token.
import cli
import client
import io
import system
import ./caches { Caches }
import ./changes
import ./plans
import ./provider
import ./report
import ./zone_file

// Brings a hosted DNS zone into line with a file, so that its names keep resolving.
// Set DNS_PROVIDER_URL and DNS_PROVIDER_TOKEN first.
data Options { command: Command }

type Command =
  | plan(file: cli.File)  // print the steps, and change nothing

Options is cli.Cli { command as "COMMAND" }

table Exit        | code: u8 {
  matches         | 0
  file_refused    | 1
  bad_setup       | 2
  steps_left      | 3
  provider_failed | 4
}

type Failure { exit: Exit, message: Text }

fn read_zone_file(file: cli.File) -> zone_file.ZoneFile {
  text = io.read_text(file.path()) catch e { fail Failure { exit: :bad_setup, message: "{e}" } }
  zone_file.parse(text) catch e {
    fail Failure { exit: :file_refused, message: "line {e.line_number}: {e.mistake.message}" }
  }
}

fn run(command: Command) -> Exit {
  :plan(path) = command
  file = read_zone_file(path)
  host = provider.connect(file.origin) catch e { fail Failure { exit: :bad_setup, message: "{e}" } }
  plan = plans.make(host.read().zone, Caches {}, file.entries, Map(), Clock.now())
  report.print_plan(plan)
  report.print(report.summary(plan))
  if plan.is_empty() { :matches } else { :steps_left }
}

fn report_failure(exit: Exit, message: Str) -> u8 {
  io.report(exit.code, "zoneapply: {system.unquoted_line(message)}")
}

fn main() -> u8 {
  options = cli.read<Options>("zoneapply") catch e { return cli.report(e) }

  // The client would log each failure that we go on to report.
  with Http = client.new_pool(quiet: true) {
    run(options.command).code catch e {
      match e {
        Failure(failure) => report_failure(failure.exit, failure.message)
        changes.Refusal(refusal) => report_failure(:file_refused, report.describe_refusal(refusal))
        provider.CannotRead(problem) => {
          report_failure(:provider_failed, "can't read the zone: {problem.reason}")
        }
      }
    }
  }
}
