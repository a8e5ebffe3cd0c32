// The commands. `plan` and `apply` return whether the zone now matches the file.
part commands/terms

import io
import ./caches { Caches }
import ./changes
import ./memory { Memory }
import ./names { Name }
import ./plans { Plan }
import ./provider { Provider, Snapshot, WriteFailure }
import ./records { Part, Spelling }
import ./report
import ./safety
import ./state_folder { StateFolder, Unusable }
import ./zone_file { ZoneFile }
import ./zones { Step, Zone }

// The run stopped at this step, after taking the ones before it.
pub data StepFailed { step: Step, failure: WriteFailure }

// An earlier run's call could still take effect, so this run took no step.
pub data StillInFlight { reason: Text }

// The next `apply` would take this name on again, so it wasn't released.
pub data StillListed { name: Name }

pub fn plan(file: ZoneFile, provider: Provider, folder: StateFolder) -> Bool {
  claim if succeeds and result { is_file_in_zone(file) }
  claim never uses network except [Provider.read]
  claim never uses Provider.read except [look]
  claim never uses files except [StateFolder.lock, StateFolder.load, StateFolder.save]
  claim before StateFolder.save(_, saved) { has_every_wait(saved.caches) }
  claim before StateFolder.save(_, saved) { has_every_referrer(saved) }

  // It takes on no records, and leaves unanswered calls for `apply` to settle.
  claim before StateFolder.save(_, saved) {
    last StateFolder.load returned loaded
      and saved.origin == loaded.origin
      and identical(saved.unanswered, loaded.unanswered)
      and last Provider.read returned listing
      and saved.owns_what_is_left(loaded, listing.zone)
  }

  _lock = folder.lock()
  var (known, snapshot) = look(provider, folder, file)
  is_in_flight = known.has_call_in_flight(snapshot.zone)
  settle_calls(edit known, snapshot)
  planned = make_plan(known, snapshot, file)
  report.print_ready(planned)
  report.print_waiting(planned)
  report.print(report.plan_summary(planned))
  if is_in_flight {
    report.print("An unanswered call could still take effect, until you run apply.")
  }

  planned.is_empty() and not is_in_flight
}

pub fn apply(file: ZoneFile, provider: Provider, folder: StateFolder) -> Bool {
  claim if succeeds and result { is_file_in_zone(file) }

  // A step is only sent if it's in the plan, was just found safe, and is saved as unanswered.
  claim before Provider.write(_, _, step) { last make_plan returned made and made.ready.has(step) }
  claim before Provider.write(_, snapshot, step) {
    last safety.hold(zone, cached, outlook, checked) returned none
      and checked == step
      and is_latest(snapshot)
      and identical(zone, snapshot.zone)
      and zone.entry(step.name) == step.before
      and has_every_wait(cached)
      and last make_plan returned made
      and identical(outlook, made.outlook)
  }

  claim before Provider.write(_, _, step) {
    last StateFolder.save(_, saved) returned _ and saved.unanswered.has(step)
  }

  // Only the file's records are touched, and a record only becomes the file's by being listed in
  // it.
  claim before Provider.write(_, _, step) {
    last StateFolder.load returned loaded
      and writes_listed(step, file)
      and deletes_ours(step, file, loaded)
  }

  claim before StateFolder.save(_, saved) {
    last StateFolder.load returned loaded
      and saved.owns_only(loaded, file.entries)
      and every step in saved.unanswered {
        loaded.unanswered.has(step) or writes_listed(step, file)
      }
  }

  claim before Provider.write(_, _, step) {
    last StateFolder.load returned loaded
      and last Provider.read returned listing
      and keeps_their_texts(step, listing.zone, file, loaded)
  }

  // No alias is left beside another record.
  claim before Provider.write(_, _, step) {
    last Provider.read returned listing and changes.keeps_alias_alone(listing.zone, step)
  }

  // Once everything is applied, no step is sent.
  claim before Provider.write(_, _, _) {
    last StateFolder.load returned loaded
      and last Provider.read returned listing
      and (loaded.unanswered.size > 0
        or not changes.is_applied(listing.zone, file.entries, loaded.owned))
  }

  // The next run gets every wait too, and every alias and host.
  claim before StateFolder.save(_, saved) { has_every_wait(saved.caches) }
  claim before StateFolder.save(_, saved) { has_every_referrer(saved) }
  claim after Provider.write returned _ { StateFolder.save called }

  // An earlier run's calls stay unanswered until they're settled, and no step is sent before then.
  claim before Provider.write(_, _, _) {
    last safety.hold(_, cached, _, _) returned _ and has_settled_calls(cached)
  }

  claim before StateFolder.save(_, saved) {
    (last StateFolder.load returned loaded and saved.unanswered == loaded.unanswered)
      or has_settled_calls(saved.caches)
  }

  claim before StateFolder.save(_, saved) {
    every Provider.write(_, _, step) failed failure {
      if failure is :unanswered(_) { saved.unanswered.has(step) }
    }
  }

  // The only other write cancels a call that an earlier run left unanswered.
  claim before Provider.fence(_, version) {
    last StateFolder.load returned saved
      and saved.unanswered.size > 0
      and last Provider.read returned listing
      and version == listing.version
  }

  claim never uses network except [Provider.read, Provider.write, Provider.fence]
  claim never uses files except [StateFolder.lock, StateFolder.load, StateFolder.save]
  claim never uses Provider.read except [look]

  _lock = folder.lock()
  var (known, snapshot) = look_settled(provider, folder, file)
  prove has_every_wait(known.caches)
  saved = copy known
  prove last StateFolder.load returned loaded and saved.may_own_only(loaded)
  settle_calls(edit known, snapshot)
  proof waits_last(saved.caches, known.caches)
  prove has_every_wait(known.caches) and has_settled_calls(known.caches)
  prove known.may_own_only(saved)
  prove last StateFolder.load returned loaded and known.may_own_only(loaded)
  prove last StateFolder.load returned loaded and known.owns_only(loaded, file.entries)

  // What we found out is kept even if the file is refused, but only an accepted file takes on
  // records.
  planned = make_plan(known, snapshot, file) catch refusal {
    if known != saved { folder.save(known) }
    fail refusal
  }

  proof holds_as_loaded(planned.ready, snapshot.zone, file, known)
  prove last StateFolder.load returned loaded and every step in planned.ready {
    writes_listed(step, file)
      and deletes_ours(step, file, loaded)
      and keeps_their_texts(step, snapshot.zone, file, loaded)
  }

  prove if saved.unanswered.is_empty()
      and changes.is_applied(snapshot.zone, file.entries, saved.owned) {
    planned.ready.is_empty()
  }

  known.adopt(snapshot.zone, file.entries)
  prove last StateFolder.load returned loaded and known.owns_only(loaded, file.entries)
  if known != saved { folder.save(known) }

  report.print_ready(planned)
  if not planned.ready.is_empty() {
    take_steps(provider, folder, edit known, edit snapshot, planned)
  }

  // Planning again gives the waits their true times, which start when the provider answered.
  rest = make_plan(known, snapshot, file)
  prove is_latest(snapshot)
  prove if rest.is_empty() { changes.has_listed(snapshot.zone, file.entries) }
  report.print_waiting(rest)
  report.print(report.apply_summary(planned.ready.size, rest))
  rest.is_empty()
}

pub fn release(file: ZoneFile, name: Name, folder: StateFolder) {
  claim never uses network
  claim never uses files except [
    StateFolder.lock_existing,
    StateFolder.load_saved,
    StateFolder.save,
    StateFolder.sync,
  ]
  claim (fails StillListed) == file.entries.has(name)
  claim if file.entries.has(name) { StateFolder.save never called }

  // It goes by state that a run has saved, and where there's none, it leaves nothing behind.
  claim if succeeds { io.read returned _ }
  claim before StateFolder.save(_, _) { io.read returned _ }
  claim io.make_folders never called

  // All that it ever saves is the state without this name, or the state as it was.
  claim before StateFolder.save(_, saved) {
    last StateFolder.load_saved returned loaded
      and (saved.is_release_of(loaded, name) or identical(saved, loaded))
  }

  // It only succeeds once the saved state has nothing of this name's.
  claim if succeeds {
    if StateFolder.save called {
      last StateFolder.save(_, saved) returned _
        and every part: Part { not saved.may_own(name, part) }
    } else {
      last StateFolder.load_saved returned loaded
        and every part: Part { not loaded.may_own(name, part) }
    }
  }

  if file.entries.has(name) { fail StillListed { name } }

  _lock = folder.lock_existing()
  loaded = folder.load_saved(file.origin)
  var known = copy loaded
  kinds = known.release(name)

  // Even with nothing to save, an earlier release may have been killed before its save was durable.
  if known == loaded { folder.sync() } else { save_or_undo(folder, known, loaded) }

  report.print(report.release_summary(name, kinds))
}

// A save can fail after it has replaced the file, and a release that fails has to release nothing.
fn save_or_undo(folder: StateFolder, known: Memory, loaded: Memory) {
  folder.save(known) catch failure {
    folder.save(loaded) catch _ {
      is_unchanged = (folder.load_saved(loaded.origin) == loaded) catch _ { false }
      if not is_unchanged {
        fail Unusable { reason: "{failure.reason}, and the release may not have been undone" }
      }
    }

    fail failure
  }
}

// Reads the state and the zone, and saves at once what it sees. However this run ends, resolvers
// may cache the zone's records, and a record that someone else has changed is no longer ours.
fn look(provider: Provider, folder: StateFolder, file: ZoneFile) -> (Memory, Snapshot) {
  claim if succeeds {
    last StateFolder.load returned saved
      and result.0.owns_what_is_left(saved, result.1.zone)
      and identical(result.0.unanswered, saved.unanswered)
  }

  // Giving up records makes no deletion due.
  claim if succeeds {
    last StateFolder.load returned saved
      and if changes.is_applied(result.1.zone, file.entries, saved.owned) {
        changes.is_applied(result.1.zone, file.entries, result.0.owned)
      }
  }

  claim if succeeds {
    is_listing_saved() and is_takeover_saved()
  } else {
    not Provider.read returned _ or StateFolder.save failed _
  }

  loaded = folder.load(file.origin)
  snapshot = provider.read()
  var known = copy loaded
  known.observe(snapshot.zone, snapshot.time)
  taken_over = known.disown_changed(snapshot.zone)
  proof changes.stays_applied(snapshot.zone, file.entries, loaded.owned, known.owned)
  if known != loaded { folder.save(known) }

  report.print_taken_over(taken_over, file.entries)
  (known, snapshot)
}

// Looks at a time when none of our earlier calls can change the zone any more.
fn look_settled(provider: Provider, folder: StateFolder, file: ZoneFile) -> (Memory, Snapshot) {
  (known, snapshot) = look(provider, folder, file)
  if not known.has_call_in_flight(snapshot.zone) { return (known, snapshot) }

  provider.fence(snapshot.version) catch failure { fail StillInFlight { reason: failure.reason() } }
  look(provider, folder, file)
}

fn settle_calls(edit known: Memory, snapshot: Snapshot) {
  report.print_unanswered(known.unanswered, snapshot.zone)
  known.settle(snapshot.zone, snapshot.time)
}

fn make_plan(known: Memory, snapshot: Snapshot, file: ZoneFile) -> Plan {
  claim if succeeds {
    every step in result.ready {
      writes_listed(step, file) and deletes_ours(step, file, known)
    }
  }

  claim if succeeds {
    every step in result.ready { keeps_their_texts(step, snapshot.zone, file, known) }
  }

  claim if succeeds {
    result.is_empty() == changes.is_applied(snapshot.zone, file.entries, known.owned)
  }

  claim if succeeds and result.is_empty() { changes.has_listed(snapshot.zone, file.entries) }
  claim if succeeds { result.outlook.has_text_aliases_from(file.entries) }

  plans.make(snapshot.zone, known.caches, file.entries, known.owned, snapshot.time)
}

fn take_steps(
  provider: Provider,
  folder: StateFolder,
  edit known: Memory,
  edit snapshot: Snapshot,
  planned: Plan,
) {
  // If this run is killed, the next has to check them all. One save covers every step, since a save
  // for each would make a large plan quadratic.
  folder.save(Memory { ..known, unanswered: planned.ready })

  for step in planned.ready {
    invariant known.caches.outlasts(old known.caches) and covers_writes(known.caches)
    invariant if (old known).has_referrers_of(old snapshot.zone) {
      known.has_referrers_of(snapshot.zone)
    }

    invariant keeps_waits(old known.caches, known.caches)
    invariant Provider.write never failed
    invariant every name: Name, part: Part {
      if known.owns(name, part) {
        (old known).owns(name, part) or any done in planned.ready { done.writes(name, part) }
      }
    }

    invariant if Provider.write called {
      last Provider.write(_, left, _) returned _ and identical(snapshot, left)
    } else {
      identical(snapshot, old snapshot)
    }

    // The plan was made on a copy, so this repeats the check on what the provider has confirmed.
    if snapshot.zone.entry(step.name) != step.before
        or safety.hold(snapshot.zone, known.caches, planned.outlook, step) is not none {
      panic("a step that was planned as safe isn't")
    }

    // This keeps the proof quick.
    prove last StateFolder.save(_, saved) returned _ and identical(saved.unanswered, planned.ready)
    receipt = provider.write(edit snapshot, step) catch failure {
      if failure is :unanswered(_) { known.unanswered = [step] }
      folder.save(known)
      fail StepFailed { step, failure }
    }

    spec earlier = known.caches
    known.record(snapshot.zone, step, receipt.time)
    proof waits_last(earlier, known.caches)
  }

  folder.save(known)
}
