// The commands. `plan` and `apply` return whether the zone now matches the file.
import io
import ./caches { Caches }
import ./changes
import ./memory { Memory }
import ./names { Name }
import ./plans { Plan }
import ./provider { Provider, Snapshot, WriteFailure }
import ./records { Part, Spelling }
import ./report
import ./safety
import ./state_folder { StateFolder, Unusable }
import ./zone_file { ZoneFile }
import ./zones { Step, Zone }

// The run stopped at this step, after taking the ones before it.
pub data StepFailed { step: Step, failure: WriteFailure }

// An earlier run's call could still take effect, so this run took no step.
pub data StillInFlight { reason: Text }

// The next `apply` would take this name on again, so it wasn't released.
pub data StillListed { name: Name }

// The caches have each wait that the saved state and the listing call for. They also have one for
// each alias and host that this run has replaced, which starts at the time in the provider's
// answer.
spec fn has_every_wait(caches: Caches) -> Bool {
  last StateFolder.load returned loaded
    and last Provider.read returned listing
    and loaded.is_waited_out_by(caches, listing.zone, listing.time)
    and covers_writes(caches)
}

// Each wait that `earlier` was known to have, `later` has too.
spec fn keeps_waits(earlier: Caches, later: Caches) -> Bool {
  (every step: Step, origin: Name, now: Moment {
    if earlier.covers_step(step, origin, now) { later.covers_step(step, origin, now) }
  })
    and (every step: Step, zone: Zone, now: Moment {
      if memory.is_settled_by(step, earlier, zone, now) {
        memory.is_settled_by(step, later, zone, now)
      }
    })
    and every loaded: Memory, zone: Zone, now: Moment {
      if loaded.is_waited_out_by(earlier, zone, now) { loaded.is_waited_out_by(later, zone, now) }
    }
}

proof fn waits_last(earlier: Caches, later: Caches) {
  require later.outlasts(earlier)

  claim keeps_waits(earlier, later)
}

spec fn covers_writes(caches: Caches) -> Bool {
  every Provider.write(_, left, step) returned receipt {
    caches.covers_step(step, left.zone.origin, receipt.time)
  }
}

// Every alias and host in the zone is noted, so the next run will notice if one has left.
spec fn has_every_referrer(known: Memory) -> Bool {
  (if not Provider.write called {
    last Provider.read returned listing and known.has_referrers_of(listing.zone)
  })
    and (if last Provider.write(_, left, _) returned _ { known.has_referrers_of(left.zone) })
    and every Provider.write(_, unmoved, _) failed { known.has_referrers_of(unmoved.zone) }
}

// The listing's aliases and hosts have been saved, or were in the saved state already.
spec fn is_listing_saved() -> Bool {
  last Provider.read returned listing
    and ((last StateFolder.save(_, saved) returned _ and saved.has_referrers_of(listing.zone))
      or (last StateFolder.load returned loaded and loaded.has_referrers_of(listing.zone)))
}

// The saved state no longer has a record as ours if the listing shows it changed or gone.
spec fn is_takeover_saved() -> Bool {
  last Provider.read returned listing
    and if StateFolder.save called {
      last StateFolder.save(_, saved) returned _ and saved.owns_only_in(listing.zone)
    } else {
      last StateFolder.load returned loaded and loaded.owns_only_in(listing.zone)
    }
}

// No call of an earlier run can still take effect: each shows in the listing, or they were canceled
// before it was read. The caches wait out what each of them did, or may have done.
spec fn has_settled_calls(caches: Caches) -> Bool {
  last StateFolder.load returned loaded
    and last Provider.read returned listing
    and (every step in loaded.unanswered {
      memory.is_settled_by(step, caches, listing.zone, listing.time)
    })
    and ((every step in loaded.unanswered { listing.zone.shows(step) })
      or (Provider.fence returned _
        and after Provider.fence returned _ { Provider.read returned _ }))
}

// It's the listing, as this run's steps have left it.
spec fn is_latest(snapshot: Snapshot) -> Bool {
  if Provider.write called {
    last Provider.write(_, left, _) returned _ and identical(snapshot, left)
  } else {
    last Provider.read returned listing and identical(snapshot, listing)
  }
}

// The file lists each record that the step writes.
spec fn writes_listed(step: Step, file: ZoneFile) -> Bool {
  every part: Part {
    if step.writes(step.name, part) { records.has(file.entries, step.name, part) }
  }
}

// Each record or TXT value that the step deletes has left the file, and was saved as ours just as
// it is now.
spec fn deletes_ours(step: Step, file: ZoneFile, loaded: Memory) -> Bool {
  opaque
  every part: Part {
    if step.deletes(part) {
      not records.entry_of(file.entries, step.name).lists(part) and loaded.may_own(step.name, part)
    }
  }
}

// The step has each of other people's TXT values as it was listed, and none that wasn't. It leaves
// their record's TTL alone.
spec fn keeps_their_texts(step: Step, zone: Zone, file: ZoneFile, loaded: Memory) -> Bool {
  opaque
  (every spelling: Spelling {
    if not zone.has_spelling(step.name, spelling) {
      not step.theirs.has(spelling)
    } else if is_theirs(step.name, spelling.text, file, loaded) {
      step.theirs.has(spelling)
    } else {
      true
    }
  })
    and every text: Text {
      if step.before.has_text(text) and is_theirs(step.name, text, file, loaded) {
        step.after.txt?.ttl == step.before.txt?.ttl
      }
    }
}

spec fn is_theirs(name: Name, text: Text, file: ZoneFile, loaded: Memory) -> Bool {
  not records.has(file.entries, name, :text(text)) and not loaded.may_own(name, :text(text))
}

// What isn't ours by the saved state isn't ours by what the run has made of that.
proof fn holds_as_loaded(steps: [Step], zone: Zone, file: ZoneFile, known: Memory) {
  require every step in steps {
    deletes_ours(step, file, known) and keeps_their_texts(step, zone, file, known)
  }

  claim every loaded: Memory {
    if known.may_own_only(loaded) {
      every step in steps {
        deletes_ours(step, file, loaded) and keeps_their_texts(step, zone, file, loaded)
      }
    }
  }
}

// The zone has every record in the file, as far as the provider last confirmed.
spec fn is_file_in_zone(file: ZoneFile) -> Bool {
  if Provider.write called {
    last Provider.write(_, left, _) returned _ and changes.has_listed(left.zone, file.entries)
  } else {
    last Provider.read returned listing and changes.has_listed(listing.zone, file.entries)
  }
}

pub fn plan(file: ZoneFile, host: Provider, folder: StateFolder) -> Bool {
  claim if succeeds and result { is_file_in_zone(file) }
  claim never uses network except [Provider.read]
  claim never uses Provider.read except [look]
  claim never uses files except [StateFolder.lock, StateFolder.load, StateFolder.save]
  claim before StateFolder.save(_, saved) { has_every_wait(saved.caches) }
  claim before StateFolder.save(_, saved) { has_every_referrer(saved) }

  // It takes on no records, and leaves unanswered calls for `apply` to settle.
  claim before StateFolder.save(_, saved) {
    last StateFolder.load returned loaded
      and saved.origin == loaded.origin
      and identical(saved.unanswered, loaded.unanswered)
      and last Provider.read returned listing
      and saved.owns_what_is_left(loaded, listing.zone)
  }

  _lock = folder.lock()
  var (known, snapshot) = look(host, folder, file)
  is_in_flight = known.has_call_in_flight(snapshot.zone)
  settle_calls(edit known, snapshot)
  steps = make_plan(known, snapshot, file)
  report.print_ready(steps)
  report.print_waiting(steps)
  report.print(report.plan_summary(steps))
  if is_in_flight {
    report.print("An unanswered call could still take effect, until you run apply.")
  }

  steps.is_empty() and not is_in_flight
}

pub fn apply(file: ZoneFile, host: Provider, folder: StateFolder) -> Bool {
  claim if succeeds and result { is_file_in_zone(file) }

  // A step is only sent if it's in the plan, was just found safe, and is saved as unanswered.
  claim before Provider.write(_, _, step) { last make_plan returned made and made.ready.has(step) }
  claim before Provider.write(_, snapshot, step) {
    last safety.hold(zone, cached, outlook, checked) returned none
      and checked == step
      and is_latest(snapshot)
      and identical(zone, snapshot.zone)
      and zone.entry(step.name) == step.before
      and has_every_wait(cached)
      and last make_plan returned made
      and identical(outlook, made.outlook)
  }

  claim before Provider.write(_, _, step) {
    last StateFolder.save(_, saved) returned _ and saved.unanswered.has(step)
  }

  // Only the file's records are touched, and a record only becomes the file's by being listed in
  // it.
  claim before Provider.write(_, _, step) {
    last StateFolder.load returned loaded
      and writes_listed(step, file)
      and deletes_ours(step, file, loaded)
  }

  claim before StateFolder.save(_, saved) {
    last StateFolder.load returned loaded
      and saved.owns_only(loaded, file.entries)
      and every step in saved.unanswered {
        loaded.unanswered.has(step) or writes_listed(step, file)
      }
  }

  claim before Provider.write(_, _, step) {
    last StateFolder.load returned loaded
      and last Provider.read returned listing
      and keeps_their_texts(step, listing.zone, file, loaded)
  }

  // No alias is left beside another record.
  claim before Provider.write(_, _, step) {
    last Provider.read returned listing and changes.keeps_alias_alone(listing.zone, step)
  }

  // Once everything is applied, no step is sent.
  claim before Provider.write(_, _, _) {
    last StateFolder.load returned loaded
      and last Provider.read returned listing
      and (loaded.unanswered.size > 0
        or not changes.is_applied(listing.zone, file.entries, loaded.owned))
  }

  // The next run gets every wait too, and every alias and host.
  claim before StateFolder.save(_, saved) { has_every_wait(saved.caches) }
  claim before StateFolder.save(_, saved) { has_every_referrer(saved) }
  claim after Provider.write returned _ { StateFolder.save called }

  // An earlier run's calls stay unanswered until they're settled, and no step is sent before then.
  claim before Provider.write(_, _, _) {
    last safety.hold(_, cached, _, _) returned _ and has_settled_calls(cached)
  }

  claim before StateFolder.save(_, saved) {
    (last StateFolder.load returned loaded and saved.unanswered == loaded.unanswered)
      or has_settled_calls(saved.caches)
  }

  claim before StateFolder.save(_, saved) {
    every Provider.write(_, _, step) failed failure {
      if failure is :unanswered(_) { saved.unanswered.has(step) }
    }
  }

  // The only other write cancels a call that an earlier run left unanswered.
  claim before Provider.fence(_, version) {
    last StateFolder.load returned saved
      and saved.unanswered.size > 0
      and last Provider.read returned listing
      and version == listing.version
  }

  claim never uses network except [Provider.read, Provider.write, Provider.fence]
  claim never uses files except [StateFolder.lock, StateFolder.load, StateFolder.save]
  claim never uses Provider.read except [look]

  _lock = folder.lock()
  var (known, snapshot) = look_settled(host, folder, file)
  prove has_every_wait(known.caches)
  saved = copy known
  prove last StateFolder.load returned loaded and saved.may_own_only(loaded)
  settle_calls(edit known, snapshot)
  proof waits_last(saved.caches, known.caches)
  prove has_every_wait(known.caches) and has_settled_calls(known.caches)
  prove known.may_own_only(saved)
  prove last StateFolder.load returned loaded and known.may_own_only(loaded)
  prove last StateFolder.load returned loaded and known.owns_only(loaded, file.entries)

  // What we found out is kept even if the file is refused, but only an accepted file takes on
  // records.
  steps = make_plan(known, snapshot, file) catch refusal {
    if known != saved { folder.save(known) }
    fail refusal
  }

  proof holds_as_loaded(steps.ready, snapshot.zone, file, known)
  prove last StateFolder.load returned loaded and every step in steps.ready {
    writes_listed(step, file)
      and deletes_ours(step, file, loaded)
      and keeps_their_texts(step, snapshot.zone, file, loaded)
  }

  prove if saved.unanswered.is_empty()
      and changes.is_applied(snapshot.zone, file.entries, saved.owned) {
    steps.ready.is_empty()
  }

  known.adopt(snapshot.zone, file.entries)
  prove last StateFolder.load returned loaded and known.owns_only(loaded, file.entries)
  if known != saved { folder.save(known) }

  report.print_ready(steps)
  if not steps.ready.is_empty() { take_steps(host, folder, edit known, edit snapshot, steps) }

  // Planning again gives the waits their true times, which start when the provider answered.
  rest = make_plan(known, snapshot, file)
  prove is_latest(snapshot)
  prove if rest.is_empty() { changes.has_listed(snapshot.zone, file.entries) }
  report.print_waiting(rest)
  report.print(report.apply_summary(steps.ready.size, rest))
  rest.is_empty()
}

pub fn release(file: ZoneFile, name: Name, folder: StateFolder) {
  claim never uses network
  claim never uses files except [
    StateFolder.lock_existing,
    StateFolder.load_saved,
    StateFolder.save,
    StateFolder.sync,
  ]
  claim (fails StillListed) == file.entries.has(name)
  claim if file.entries.has(name) { StateFolder.save never called }

  // It goes by state that a run has saved, and where there's none, it leaves nothing behind.
  claim if succeeds { io.read returned _ }
  claim before StateFolder.save(_, _) { io.read returned _ }
  claim io.make_folders never called

  // All that it ever saves is the state without this name, or the state as it was.
  claim before StateFolder.save(_, saved) {
    last StateFolder.load_saved returned loaded
      and (saved.is_release_of(loaded, name) or identical(saved, loaded))
  }

  // It only succeeds once the saved state has nothing of this name's.
  claim if succeeds {
    if StateFolder.save called {
      last StateFolder.save(_, saved) returned _
        and every part: Part { not saved.may_own(name, part) }
    } else {
      last StateFolder.load_saved returned loaded
        and every part: Part { not loaded.may_own(name, part) }
    }
  }

  if file.entries.has(name) { fail StillListed { name } }

  _lock = folder.lock_existing()
  loaded = folder.load_saved(file.origin)
  var known = copy loaded
  kinds = known.release(name)

  // Even with nothing to save, an earlier release may have been killed before its save was durable.
  if known == loaded { folder.sync() } else { save_or_undo(folder, known, loaded) }

  report.print(report.release_summary(name, kinds))
}

// A save can fail after it has replaced the file, and a release that fails has to release nothing.
fn save_or_undo(folder: StateFolder, known: Memory, loaded: Memory) {
  folder.save(known) catch failure {
    folder.save(loaded) catch _ {
      is_unchanged = (folder.load_saved(loaded.origin) == loaded) catch _ { false }
      if not is_unchanged {
        fail Unusable { reason: "{failure.reason}, and the release may not have been undone" }
      }
    }

    fail failure
  }
}

// Reads the state and the zone, and saves at once what it sees. However this run ends, resolvers
// may cache the zone's records, and a record that someone else has changed is no longer ours.
fn look(host: Provider, folder: StateFolder, file: ZoneFile) -> (Memory, Snapshot) {
  claim if succeeds {
    last StateFolder.load returned saved
      and result.0.owns_what_is_left(saved, result.1.zone)
      and identical(result.0.unanswered, saved.unanswered)
  }

  // Giving up records makes no deletion due.
  claim if succeeds {
    last StateFolder.load returned saved
      and if changes.is_applied(result.1.zone, file.entries, saved.owned) {
        changes.is_applied(result.1.zone, file.entries, result.0.owned)
      }
  }

  claim if succeeds {
    is_listing_saved() and is_takeover_saved()
  } else {
    not Provider.read returned _ or StateFolder.save failed _
  }

  loaded = folder.load(file.origin)
  snapshot = host.read()
  var known = copy loaded
  known.observe(snapshot.zone, snapshot.time)
  taken_over = known.disown_changed(snapshot.zone)
  proof changes.stays_applied(snapshot.zone, file.entries, loaded.owned, known.owned)
  if known != loaded { folder.save(known) }

  report.print_taken_over(taken_over, file.entries)
  (known, snapshot)
}

// Looks at a time when none of our earlier calls can change the zone any more.
fn look_settled(host: Provider, folder: StateFolder, file: ZoneFile) -> (Memory, Snapshot) {
  (known, snapshot) = look(host, folder, file)
  if not known.has_call_in_flight(snapshot.zone) { return (known, snapshot) }

  host.fence(snapshot.version) catch failure { fail StillInFlight { reason: failure.reason() } }
  look(host, folder, file)
}

fn settle_calls(edit known: Memory, snapshot: Snapshot) {
  report.print_unanswered(known.unanswered, snapshot.zone)
  known.settle(snapshot.zone, snapshot.time)
}

fn make_plan(known: Memory, snapshot: Snapshot, file: ZoneFile) -> Plan {
  claim if succeeds {
    every step in result.ready {
      writes_listed(step, file) and deletes_ours(step, file, known)
    }
  }

  claim if succeeds {
    every step in result.ready { keeps_their_texts(step, snapshot.zone, file, known) }
  }

  claim if succeeds {
    result.is_empty() == changes.is_applied(snapshot.zone, file.entries, known.owned)
  }

  claim if succeeds and result.is_empty() { changes.has_listed(snapshot.zone, file.entries) }
  claim if succeeds { result.outlook.has_text_aliases_from(file.entries) }

  plans.make(snapshot.zone, known.caches, file.entries, known.owned, snapshot.time)
}

fn take_steps(
  host: Provider,
  folder: StateFolder,
  edit known: Memory,
  edit snapshot: Snapshot,
  steps: Plan,
) {
  // If this run is killed, the next has to check them all. One save covers every step, since a save
  // for each would make a large plan quadratic.
  folder.save(Memory { ..known, unanswered: steps.ready })

  for step in steps.ready {
    invariant known.caches.outlasts(old known.caches) and covers_writes(known.caches)
    invariant if (old known).has_referrers_of(old snapshot.zone) {
      known.has_referrers_of(snapshot.zone)
    }

    invariant keeps_waits(old known.caches, known.caches)
    invariant Provider.write never failed
    invariant every name: Name, part: Part {
      if known.owns(name, part) {
        (old known).owns(name, part) or any done in steps.ready { done.writes(name, part) }
      }
    }

    invariant if Provider.write called {
      last Provider.write(_, left, _) returned _ and identical(snapshot, left)
    } else {
      identical(snapshot, old snapshot)
    }

    // The plan was made on a copy, so this repeats the check on what the provider has confirmed.
    if snapshot.zone.entry(step.name) != step.before
        or safety.hold(snapshot.zone, known.caches, steps.outlook, step) is not none {
      panic("a step that was planned as safe isn't")
    }

    // This keeps the proof quick.
    prove last StateFolder.save(_, saved) returned _ and identical(saved.unanswered, steps.ready)
    receipt = host.write(edit snapshot, step) catch failure {
      if failure is :unanswered(_) { known.unanswered = [step] }
      folder.save(known)
      fail StepFailed { step, failure }
    }

    spec earlier = known.caches
    known.record(snapshot.zone, step, receipt.time)
    proof waits_last(earlier, known.caches)
  }

  folder.save(known)
}
