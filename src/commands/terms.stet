// The terms that the commands' claims are written in, and the lemmas about them.
part of commands

// ## Waits

// The caches have each wait that the saved state and the listing call for. They also have one for
// each alias and host that this run has replaced, which starts at the time in the provider's
// answer.
spec fn has_every_wait(caches: Caches) -> Bool {
  last StateFolder.load returned loaded
    and last Provider.read returned listing
    and loaded.is_waited_out_by(caches, listing.zone, listing.time)
    and covers_writes(caches)
}

// Each wait that `earlier` was known to have, `later` has too.
spec fn keeps_waits(earlier: Caches, later: Caches) -> Bool {
  (every step: Step, origin: Name, now: Moment {
    if earlier.covers_step(step, origin, now) { later.covers_step(step, origin, now) }
  })
    and (every step: Step, zone: Zone, now: Moment {
      if memory.is_settled_by(step, earlier, zone, now) {
        memory.is_settled_by(step, later, zone, now)
      }
    })
    and every loaded: Memory, zone: Zone, now: Moment {
      if loaded.is_waited_out_by(earlier, zone, now) { loaded.is_waited_out_by(later, zone, now) }
    }
}

proof fn waits_last(earlier: Caches, later: Caches) {
  require later.outlasts(earlier)

  claim keeps_waits(earlier, later)
}

spec fn covers_writes(caches: Caches) -> Bool {
  every Provider.write(_, left, step) returned receipt {
    caches.covers_step(step, left.zone.origin, receipt.time)
  }
}

// ## What's saved

// Every alias and host in the zone is noted, so the next run will notice if one has left.
spec fn has_every_referrer(known: Memory) -> Bool {
  (if not Provider.write called {
    last Provider.read returned listing and known.has_referrers_of(listing.zone)
  })
    and (if last Provider.write(_, left, _) returned _ { known.has_referrers_of(left.zone) })
    and every Provider.write(_, unmoved, _) failed { known.has_referrers_of(unmoved.zone) }
}

// The listing's aliases and hosts have been saved, or were in the saved state already.
spec fn is_listing_saved() -> Bool {
  last Provider.read returned listing
    and ((last StateFolder.save(_, saved) returned _ and saved.has_referrers_of(listing.zone))
      or (last StateFolder.load returned loaded and loaded.has_referrers_of(listing.zone)))
}

// The saved state no longer has a record as ours if the listing shows it changed or gone.
spec fn is_takeover_saved() -> Bool {
  last Provider.read returned listing
    and if StateFolder.save called {
      last StateFolder.save(_, saved) returned _ and saved.owns_only_in(listing.zone)
    } else {
      last StateFolder.load returned loaded and loaded.owns_only_in(listing.zone)
    }
}

// ## Calls

// No call of an earlier run can still take effect: each shows in the listing, or they were canceled
// before it was read. The caches wait out what each of them did, or may have done.
spec fn has_settled_calls(caches: Caches) -> Bool {
  last StateFolder.load returned loaded
    and last Provider.read returned listing
    and (every step in loaded.unanswered {
      memory.is_settled_by(step, caches, listing.zone, listing.time)
    })
    and ((every step in loaded.unanswered { listing.zone.shows(step) })
      or (Provider.fence returned _
        and after Provider.fence returned _ { Provider.read returned _ }))
}

// It's the listing, as this run's steps have left it.
spec fn is_latest(snapshot: Snapshot) -> Bool {
  if Provider.write called {
    last Provider.write(_, left, _) returned _ and identical(snapshot, left)
  } else {
    last Provider.read returned listing and identical(snapshot, listing)
  }
}

// The zone has every record in the file, as far as the provider last confirmed.
spec fn is_file_in_zone(file: ZoneFile) -> Bool {
  if Provider.write called {
    last Provider.write(_, left, _) returned _ and changes.has_listed(left.zone, file.entries)
  } else {
    last Provider.read returned listing and changes.has_listed(listing.zone, file.entries)
  }
}

// ## Whose records a step touches

// The file lists each record that the step writes.
spec fn writes_listed(step: Step, file: ZoneFile) -> Bool {
  every part: Part {
    if step.writes(step.name, part) { records.has(file.entries, step.name, part) }
  }
}

// Each record or TXT value that the step deletes has left the file, and was saved as ours just as
// it is now.
spec fn deletes_ours(step: Step, file: ZoneFile, loaded: Memory) -> Bool {
  opaque
  every part: Part {
    if step.deletes(part) {
      not records.entry_of(file.entries, step.name).lists(part) and loaded.may_own(step.name, part)
    }
  }
}

// The step has each of other people's TXT values as it was listed, and none that wasn't. It leaves
// their record's TTL alone.
spec fn keeps_their_texts(step: Step, zone: Zone, file: ZoneFile, loaded: Memory) -> Bool {
  opaque
  (every spelling: Spelling {
    if not zone.has_spelling(step.name, spelling) {
      not step.theirs.has(spelling)
    } else if is_theirs(step.name, spelling.text, file, loaded) {
      step.theirs.has(spelling)
    } else {
      true
    }
  })
    and every text: Text {
      if step.before.has_text(text) and is_theirs(step.name, text, file, loaded) {
        step.after.txt?.ttl == step.before.txt?.ttl
      }
    }
}

spec fn is_theirs(name: Name, text: Text, file: ZoneFile, loaded: Memory) -> Bool {
  not records.has(file.entries, name, :text(text)) and not loaded.may_own(name, :text(text))
}

// What isn't ours by the saved state isn't ours by what the run has made of that.
proof fn holds_as_loaded(steps: [Step], zone: Zone, file: ZoneFile, known: Memory) {
  require every step in steps {
    deletes_ours(step, file, known) and keeps_their_texts(step, zone, file, known)
  }

  claim every loaded: Memory {
    if known.may_own_only(loaded) {
      every step in steps {
        deletes_ours(step, file, loaded) and keeps_their_texts(step, zone, file, loaded)
      }
    }
  }
}
