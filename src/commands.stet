// The two commands. Each returns whether the zone now matches the file.
import ./memory { Memory }
import ./plans { Plan }
import ./provider { Provider, Snapshot, WriteFailure }
import ./records
import ./report
import ./safety
import ./state_folder { StateFolder }
import ./zone_file { ZoneFile }
import ./zones { Step }

// The run stopped at this step, after taking the ones before it.
pub data StepFailed { step: Step, failure: WriteFailure }

// An earlier run's call could still take effect, so this run took no step.
pub data StillInFlight { reason: Text }

pub fn plan(file: ZoneFile, host: Provider, folder: StateFolder) -> Bool {
  claim never uses network except [Provider.read]
  claim never uses files except [StateFolder.lock, look]

  _lock = folder.lock()
  var (known, snapshot) = look(host, folder, file.origin)
  is_in_flight = known.has_call_in_flight(snapshot.zone)
  catch_up(edit known, snapshot, file)
  steps = make_plan(known, snapshot, file)
  report.print_ready(steps)
  report.print_waiting(steps)
  report.print(report.plan_summary(steps))
  if is_in_flight {
    report.print("An unanswered call could still take effect, until you run apply.")
  }

  steps.is_empty() and not is_in_flight
}

pub fn apply(file: ZoneFile, host: Provider, folder: StateFolder) -> Bool {
  // A step is only sent if it's in the plan, was just found safe, and is saved as unanswered.
  claim before Provider.write(_, _, step) { last make_plan returned made and made.ready.has(step) }
  claim before Provider.write(_, _, step) {
    last safety.hold(_, _, _, checked) returned none and checked == step
  }

  claim before Provider.write(_, _, step) {
    last StateFolder.save(_, saved) returned _ and saved.unanswered.has(step)
  }

  // The only other write cancels a call that an earlier run left unanswered.
  claim before Provider.fence(_, _) {
    last StateFolder.load returned saved and saved.unanswered.size > 0
  }

  claim never uses network except [Provider.read, Provider.write, Provider.fence]

  _lock = folder.lock()
  var (known, snapshot) = look_settled(host, folder, file.origin)
  saved = copy known
  catch_up(edit known, snapshot, file)

  // What we found out is kept even if the file is refused, but only an accepted file takes on
  // records.
  steps = make_plan(known, snapshot, file) catch refusal {
    if known != saved { folder.save(known) }
    fail refusal
  }

  known.adopt(snapshot.zone, file.entries)
  if known != saved { folder.save(known) }

  report.print_ready(steps)
  if not steps.ready.is_empty() { take_steps(host, folder, edit known, edit snapshot, steps) }

  // Planning again gives the waits their true times, which start when the provider answered.
  rest = make_plan(known, snapshot, file)
  report.print_waiting(rest)
  report.print(report.apply_summary(steps.ready.size, rest))
  rest.is_empty()
}

// Reads the state and the zone. The zone's aliases are saved at once, since resolvers may cache
// them however this run ends.
fn look(host: Provider, folder: StateFolder, origin: Str) -> (Memory, Snapshot) {
  loaded = folder.load(origin)
  snapshot = host.read()
  var known = copy loaded
  known.observe(snapshot.zone, snapshot.time)
  if known != loaded { folder.save(known) }
  (known, snapshot)
}

// Looks at a time when none of our earlier calls can change the zone any more.
fn look_settled(host: Provider, folder: StateFolder, origin: Str) -> (Memory, Snapshot) {
  (known, snapshot) = look(host, folder, origin)
  if not known.has_call_in_flight(snapshot.zone) { return (known, snapshot) }

  host.fence(snapshot.version) catch failure { fail StillInFlight { reason: failure.reason() } }
  look(host, folder, origin)
}

fn catch_up(edit known: Memory, snapshot: Snapshot, file: ZoneFile) {
  report.print_unanswered(known.unanswered, snapshot.zone)
  for (name, kind) in known.settle(snapshot.zone, snapshot.time) {
    if records.entry_of(file.entries, name).get(kind) is none {
      report.print_taken_over(name, kind)
    }
  }
}

fn make_plan(known: Memory, snapshot: Snapshot, file: ZoneFile) -> Plan {
  plans.make(snapshot.zone, known.caches, file.entries, known.owned, snapshot.time)
}

fn take_steps(
  host: Provider,
  folder: StateFolder,
  edit known: Memory,
  edit snapshot: Snapshot,
  steps: Plan,
) {
  // If this run is killed, the next has to check them all. One save covers every step, since a save
  // for each would make a large plan quadratic.
  folder.save(Memory { ..known, unanswered: steps.ready })

  for step in steps.ready {
    // The plan was made on a copy, so this repeats the check on what the provider has confirmed.
    if snapshot.zone.entry(step.name) != step.before
        or safety.hold(snapshot.zone, known.caches, steps.outlook, step) is not none {
      panic("a step that was planned as safe isn't")
    }

    receipt = host.write(snapshot.version, step) catch failure {
      if failure is :unanswered(_) { known.unanswered = [step] }
      folder.save(known)
      fail StepFailed { step, failure }
    }

    snapshot.version = receipt.version
    snapshot.time = receipt.time
    snapshot.zone.apply(step)
    known.record(snapshot.zone, step, receipt.time)
  }

  folder.save(known)
}
