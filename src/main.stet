// zoneapply plan FILE --state DIR
// zoneapply apply FILE --state DIR
// zoneapply release FILE NAME --state DIR
//
// Brings a hosted DNS zone into line with a file. DNS_PROVIDER_URL says where the provider is, and
// DNS_PROVIDER_TOKEN is its token.
import cli
import client
import io
import system
import ./changes
import ./commands
import ./names { Name }
import ./provider
import ./report
import ./state_folder { StateFolder }
import ./zone_file

// Brings a hosted DNS zone into line with a file, so that its names keep resolving.
// Set DNS_PROVIDER_URL and DNS_PROVIDER_TOKEN for plan and apply.
data Options { command: Command }

type Command =
  | plan(file: cli.File, Common)                 // print the steps, and leave the zone alone
  | apply(file: cli.File, Common)                // take the steps that are safe now
  | release(file: cli.File, name: Text, Common)  // forget a name, and leave its records in the zone

data Common {
  state: cli.File,  // the folder where this file's runs keep their state
}

Options is cli.Cli { command as "COMMAND" }
Common is cli.Cli { state as "--state DIR" }

table Exit        | code: u8 {
  done            | 0
  file_refused    | 1
  bad_setup       | 2
  steps_left      | 3
  provider_failed | 4
  unanswered      | 5
}

type Failure { exit: Exit, message: Text }

// The commands' claims cover every call and every save, and are about the file that was read.
claim never uses network except [commands.plan, commands.apply]
claim never uses files except [files.read, commands.plan, commands.apply, commands.release]

claim before commands.apply(file, _, _) {
  last zone_file.parse returned parsed and identical(file, parsed)
}

claim before commands.release(file, name, _) {
  last zone_file.parse returned parsed
    and identical(file, parsed)
    and last zone_file.ZoneFile.owner_name returned named
    and name == named
}

fn read_zone_file(file: cli.File) -> zone_file.ZoneFile {
  text = io.read_text(file.path()) catch e { fail Failure { exit: :bad_setup, message: "{e}" } }
  zone_file.parse(text) catch e {
    fail Failure { exit: :file_refused, message: "line {e.line_number}: {e.mistake.message}" }
  }
}

fn connect(origin: Str) -> provider.Provider {
  provider.connect(origin) catch e { fail Failure { exit: :bad_setup, message: "{e}" } }
}

fn read_name(file: zone_file.ZoneFile, written: Str) -> Name {
  file.owner_name(written) catch mistake {
    fail Failure { exit: :bad_setup, message: "can't release \"{written}\": {mistake.message}" }
  }
}

fn run(command: Command) -> Exit {
  (path, common) = match command {
    :plan(path, common) | :apply(path, common) | :release(path, _, common) => (path, common)
  }

  file = read_zone_file(path)
  folder = StateFolder.new(common.state.path())
  is_done = match command {
    :plan(_, _) => commands.plan(file, connect(file.origin), folder)
    :apply(_, _) => commands.apply(file, connect(file.origin), folder)
    :release(_, written, _) => {
      commands.release(file, read_name(file, written), folder) catch state_folder.NeverSaved(_) {
        fail Failure {
          exit: :bad_setup,
          message: "no run has saved state in {common.state.text()}",
        }
      }

      true
    }
  }

  if is_done { :done } else { :steps_left }
}

fn report_failure(exit: Exit, message: Str) -> u8 {
  io.report(exit.code, "zoneapply: {system.unquoted_line(message)}")
}

fn report_failed_step(failed: commands.StepFailed) -> u8 {
  exit: Exit = if failed.failure is :unanswered(_) { :unanswered } else { :provider_failed }
  report_failure(exit, "stopped at \"{report.describe(failed.step)}\": {failed.failure.reason()}")
}

fn main() -> u8 {
  options = cli.read<Options>("zoneapply") catch e { return cli.report(e) }

  // The client would log each failure that we go on to report.
  with Http = client.new_pool(quiet: true) {
    run(options.command).code catch e {
      match e {
        Failure(failure) => report_failure(failure.exit, failure.message)
        changes.Refusal(refusal) => report_failure(:file_refused, report.describe_refusal(refusal))
        commands.StepFailed(failed) => report_failed_step(failed)
        commands.StillInFlight(problem) => {
          report_failure(:unanswered, "can't cancel an earlier run's call: {problem.reason}")
        }
        commands.StillListed(listed) => {
          report_failure(:file_refused, "{listed.name} is still in the file")
        }
        state_folder.Unusable(problem) => {
          report_failure(:bad_setup, "can't use the state folder: {problem.reason}")
        }
        provider.CannotRead(problem) => {
          report_failure(:provider_failed, "can't read the zone: {problem.reason}")
        }
      }
    }
  }
}
