// What one run has to tell the next, since the provider only knows the zone as it is now.
import json { Json }
import ./caches { Caches }
import ./names { Name }
import ./records { Answer, Entries, Entry, HostRecord, Hosts, Kind, Naming, Part }
import ./zones { Step, Zone }

pub data Memory {
  origin: Name,
  // The records and TXT values that came from the file, for as long as the zone holds them
  // unchanged.
  owned: Entries = Map(),
  // Every alias that was in the zone, including other people's, so that we notice when one leaves.
  aliases: Map<Name, Answer> = Map(),
  // The same for the hosts that MX, SRV and NS records named.
  hosts: Hosts = Map(),
  // Every name that had a record that the file could list, so that we notice when someone else
  // creates one.
  names: Set<Name> = Set(),
  // Marks state whose names were noted by `note_name`. Older builds left out those that had only
  // MX, SRV or TXT records.
  is_newer_state: Bool = false,
  caches: Caches = Caches {},
  // The steps that may have been sent, and that the provider isn't known to have answered.
  unanswered: List<Step> = [],
}

pub Memory is Json {
  is_saved = true
  is_newer_state as "has_all_names"
}

pub spec fn Memory.owns(self, name: Name, part: Part) -> Bool {
  @owned.get(name) is some(entry) and entry.holds(part)
}

// The record is ours, or will be if an unanswered step turns out to have written it. `apply` only
// touches such records, and those that the file lists.
pub spec fn Memory.may_own(self, name: Name, part: Part) -> Bool {
  @owns(name, part) or any step in @unanswered { step.writes(name, part) and not step.is_released }
}

// Whatever this owns, `earlier` might have owned too, or else the file lists it.
pub spec fn Memory.owns_only(self, earlier: Memory, listed: Entries) -> Bool {
  every name: Name, part: Part {
    if @owns(name, part) {
      earlier.may_own(name, part) or records.has(listed, name, part)
    }
  }
}

pub spec fn Memory.may_own_only(self, earlier: Memory) -> Bool {
  every name: Name, part: Part {
    if @may_own(name, part) { earlier.may_own(name, part) }
  }
}

// Whatever this owns is in the zone, unchanged.
pub spec fn Memory.owns_only_in(self, zone: Zone) -> Bool {
  every name: Name, part: Part {
    if @owns(name, part) { records.has(zone.entries, name, part) }
  }
}

// This owns just those of `earlier`'s records that are in the zone, unchanged.
pub spec fn Memory.owns_what_is_left(self, earlier: Memory, zone: Zone) -> Bool {
  every name: Name, part: Part {
    @owns(name, part) == (earlier.owns(name, part) and records.has(zone.entries, name, part))
  }
}

// Whether a call could still take effect. One that shows in the zone can't, since the zone has
// moved on from the version that the call named.
pub fn Memory.has_call_in_flight(self, zone: Zone) -> Bool {
  @unanswered.any(step => not zone.shows(step))
}

// Given the zone as it's read at `now`, `later` waits out in full each alias and each host that
// has left, and cuts no earlier wait short.
pub spec fn Memory.is_waited_out_by(self, later: Caches, zone: Zone, now: Moment) -> Bool {
  (every name, answer in @aliases {
    if zone.entry(name).cname != answer { later.covers(name, answer, now) }
  })
    and (every alias: Name, target: Name {
      if @caches.expiry(alias, target) is some(was) and was > now {
        later.expiry(alias, target) is some(until) and until >= was
      }
    })
    and (every host: Name, record: HostRecord {
      @is_host_waited_out_by(later, host, record, zone, now)
    })
    and every host: Name, record: HostRecord {
      if @caches.host_expiry(host, record) is some(was) and was > now {
        later.host_expiry(host, record) is some(until) and until >= was
      }
    }
}

spec fn Memory.is_host_waited_out_by(
  self,
  later: Caches,
  host: Name,
  record: HostRecord,
  zone: Zone,
  now: Moment,
) -> Bool {
  if records.ttl_in(@hosts, host, record) is some(ttl)
      and records.ttl_in(zone.hosts, host, record) != ttl {
    later.covers_host(host, record, ttl, now)
  }
}

pub spec fn Memory.has_referrers_of(self, zone: Zone) -> Bool {
  (every name: Name {
    if zone.entry(name).cname is some(answer) { @aliases.get(name) == answer }
  })
    and every host: Name, record: HostRecord {
      records.ttl_in(@hosts, host, record) == records.ttl_in(zone.hosts, host, record)
    }
}

// Notes the aliases, hosts and names in a zone that was read no later than `now`. We can't tell
// when one came or left, so any wait for it starts now.
pub fn Memory.observe(edit self, zone: Zone, now: Moment) {
  claim (old self).is_waited_out_by(@caches, zone, now)
  claim @has_referrers_of(zone)

  @caches.expire(now)
  for name, answer in @aliases {
    if zone.entry(name).cname != answer { @caches.remember(name, answer, now) }
  }

  @observe_hosts(zone, now)
  prove (old self).is_waited_out_by(@caches, zone, now)
  @observe_names(zone, now)
  @aliases = Map.of_pairs(zone.entries.filter_map((name, entry) => (name, try entry.cname)))
}

// A new TTL counts as a change, since the old record keeps its own.
fn Memory.observe_hosts(edit self, zone: Zone, now: Moment) {
  claim @caches.outlasts(old @caches)
  claim identical(@hosts, zone.hosts)
  claim every host: Name, record: HostRecord {
    (old self).is_host_waited_out_by(@caches, host, record, zone, now)
  }

  for host, naming in @hosts {
    invariant @caches.outlasts(old @caches)
    invariant every done: Name, record: HostRecord {
      if not _rest.has(done) {
        (old self).is_host_waited_out_by(@caches, done, record, zone, now)
      }
    }

    spec earlier = @caches
    for record, ttl in naming {
      invariant @caches.outlasts(earlier)
      invariant every done: HostRecord {
        if not _rest.has(done) {
          (old self).is_host_waited_out_by(@caches, host, done, zone, now)
        }
      }

      if zone.host_ttl(host, record) != ttl { @caches.remember_host(host, record, ttl, now) }
    }
  }

  @hosts = zone.hosts
}

// With no earlier names to go by, as on the first run, none is taken to be new. Nor is one that
// older state would have left out.
fn Memory.observe_names(edit self, zone: Zone, now: Moment) {
  claim @caches.outlasts(old @caches)

  was_newer_state = copy @is_newer_state
  earlier = replace(edit @names, Set())
  for name, entry in zone.entries {
    if entry.is_empty() { continue }

    @note_name(name)
    if earlier.is_empty() or earlier.has(name) { continue }
    if was_newer_state or entry.has_address_or_alias() {
      @caches.note_found(zone, @aliases, name, now)
    }
  }
}

// The mark comes with a name, and not with every run, so that an empty zone leaves nothing to save.
fn Memory.note_name(edit self, name: Name) {
  @names.add(name)
  @is_newer_state = true
}

// If the step was done, `later` waits out the alias and the hosts that it replaced. If it doesn't
// show, `later` waits out those that it may have written.
pub spec fn is_settled_by(step: Step, later: Caches, zone: Zone, now: Moment) -> Bool {
  opaque
  if zone.shows(step) {
    later.covers_step(step, zone.origin, now)
  } else {
    later.covers_hosts(step.new_hosts(zone.origin), now)
      and if step.after.cname is some(answer) { later.covers(step.name, answer, now) }
  }
}

// Finds out what became of the unanswered steps, from a zone that has been observed.
pub fn Memory.settle(edit self, zone: Zone, now: Moment) {
  claim @caches.outlasts(old @caches)
  claim every step in old @unanswered { is_settled_by(step, @caches, zone, now) }
  claim if (old self).has_referrers_of(zone) { @has_referrers_of(zone) }
  claim @unanswered.is_empty()
  claim if (old @unanswered).is_empty() { identical(@owned, old @owned) }

  // A record is only ours if it was before, or a step wrote it and nobody has changed it.
  claim if (old self).owns_only_in(zone) { @owns_only_in(zone) }
  claim every name: Name, part: Part {
    if @owns(name, part) { (old self).may_own(name, part) }
  }

  for index, step in replace(edit @unanswered, []) {
    invariant @caches.outlasts(old @caches)
    invariant every done in (old @unanswered)[..index] { is_settled_by(done, @caches, zone, now) }
    invariant if (old self).has_referrers_of(zone) { @has_referrers_of(zone) }
    invariant if index == 0 { identical(@owned, old @owned) }
    invariant if (old self).owns_only_in(zone) { @owns_only_in(zone) }
    invariant every name: Name, part: Part {
      if @owns(name, part) { (old self).may_own(name, part) }
    }

    @resolve(step, zone, now)
  }
}

// A step that doesn't show may still have been served for a while, and then undone by hand.
fn Memory.resolve(edit self, step: Step, zone: Zone, now: Moment) {
  claim @caches.outlasts(old @caches) and is_settled_by(step, @caches, zone, now)
  claim if (old self).has_referrers_of(zone) { @has_referrers_of(zone) }

  if zone.shows(step) {
    @record(zone, step, now)
  } else {
    @caches.remember_hosts(step.new_hosts(zone.origin), now)
    if step.after.cname is some(answer) { @caches.remember(step.name, answer, now) }
  }

  if step.after.is_empty() and zone.has(step.name) {
    @caches.note_found(zone, @aliases, step.name, now)
  }
}

// Gives up the records that have been changed or deleted. Returns those that someone else changed.
pub fn Memory.disown_changed(edit self, zone: Zone) -> List<(Name, Kind)> {
  claim @owns_what_is_left(old self, zone)

  var taken_over = List<(Name, Kind)>()
  for name, edit entry in @owned {
    invariant every other: Name, part: Part {
      @owns(other, part)
        == ((old self).owns(other, part)
          and (_rest.has(other) or records.has(zone.entries, other, part)))
    }

    for kind in keep_unchanged(edit entry, zone.entry(name)) { taken_over.push((name, kind)) }
  }

  prove @owns_what_is_left(old self, zone)
  @owned.retain((_, entry) => not entry.is_empty())
  taken_over.filter(((name, kind)) => not @may_have_written(zone, name, kind))
}

// Whether the zone's record is what an unanswered step would have left.
fn Memory.may_have_written(self, zone: Zone, name: Name, kind: Kind) -> Bool {
  @unanswered.any(step => step.name == name and step.after.get(kind) == zone.entry(name).get(kind))
}

// Drops what the zone no longer holds. Returns the kinds of record that were replaced whole.
fn keep_unchanged(edit ours: Entry, current: Entry) -> List<Kind> {
  claim every part: Part {
    ours.holds(part) == ((old ours).holds(part) and current.holds(part))
  }

  replaced = Kind.all.filter(kind => {
    kind is not :txt
      and ours.get(kind) is some(answer)
      and current.get(kind) is some(other)
      and other != answer
  })

  ours = ours.filter(part => current.holds(part))
  replaced
}

// Takes on the file's records that the zone already has. The others become ours once they're
// written, so a line that's withdrawn before then can't cost someone else their record.
pub fn Memory.adopt(edit self, zone: Zone, listed: Entries) {
  claim every name: Name, part: Part {
    if @owns(name, part) {
      (old self).owns(name, part)
        or (records.has(listed, name, part) and records.has(zone.entries, name, part))
    }
  }

  claim every name: Name, part: Part {
    if records.has(listed, name, part) and records.has(zone.entries, name, part) {
      @owns(name, part)
    }
  }

  for name, entry in listed {
    ours = records.entry_of(@owned, name)
    @own(name, zone.entry(name).filter(part => entry.holds(part) or ours.holds(part)))
  }
}

// Nothing at `name` is ours any more, or can become so by an unanswered step. Every other name's
// records, every wait and every step that has to be settled are as in `earlier`.
pub spec fn Memory.is_release_of(self, earlier: Memory, name: Name) -> Bool {
  (every part: Part { not @may_own(name, part) })
    and (every other: Name, part: Part {
      if other != name {
        @owns(other, part) == earlier.owns(other, part)
          and @may_own(other, part) == earlier.may_own(other, part)
      }
    })
    and @unanswered.size == earlier.unanswered.size
    and (every at in 0..@unanswered.size {
      Step { ..@unanswered[at], is_released: earlier.unanswered[at].is_released }
        == earlier.unanswered[at]
    })
    and identical(self, Memory { ..earlier, owned: @owned, unanswered: @unanswered })
}

// Gives up all of a name's records, even those that an unanswered step may have written, and
// returns their kinds. Such a step still has to be settled, and every wait stays.
pub fn Memory.release(edit self, name: Name) -> List<Kind> {
  claim @is_release_of(old self, name)

  var ours: List<Entry> = [@owned.swap_remove(name) else Entry {}]
  for edit step in @unanswered {
    if step.name != name or step.is_released { continue }

    step.is_released = true
    ours.push(step.after.filter(part => not step.before.holds(part)))
  }

  Kind.all.filter(kind => ours.any(entry => entry.get(kind) is not none))
}

// Notes a step that took effect in `zone` no later than `now`.
pub fn Memory.record(edit self, zone: Zone, step: Step, now: Moment) {
  claim @caches.covers_step(step, zone.origin, now)
  claim @caches.outlasts(old @caches)
  claim every name: Name {
    @aliases.get(name)
      == if name == step.name and step.after.cname != step.before.cname {
        step.after.cname
      } else {
        (old @aliases).get(name)
      }
  }

  claim every host: Name, record: HostRecord {
    records.ttl_in(@hosts, host, record)
      == if step.moves(host, record, zone.origin) {
        records.ttl_in(zone.hosts, host, record)
      } else {
        records.ttl_in(old @hosts, host, record)
      }
  }

  claim every name: Name, part: Part {
    if @owns(name, part) {
      (old self).owns(name, part) or (step.writes(name, part) and not step.is_released)
    }
  }

  @caches.note(zone, step, now)
  @copy_hosts(zone, step.old_hosts(zone.origin))
  @copy_hosts(zone, step.new_hosts(zone.origin))

  if not step.is_released {
    ours = records.entry_of(@owned, step.name)
    @own(step.name, step.after.filter(part => ours.holds(part) or not step.before.holds(part)))
  }

  if zone.has(step.name) { @note_name(step.name) } else { @names.swap_remove(step.name) }

  // If the step is an old one, someone may have put an alias where it deleted an address.
  if step.after.cname == step.before.cname { return }
  if step.after.cname is some(answer) {
    @aliases[step.name] = answer
  } else {
    @aliases.swap_remove(step.name)
  }
}

// Notes what the zone has for these records and hosts.
fn Memory.copy_hosts(edit self, zone: Zone, namings: [Naming]) {
  claim every host: Name, record: HostRecord {
    records.ttl_in(@hosts, host, record)
      == if any naming in namings { naming.host == host and naming.record == record } {
        records.ttl_in(zone.hosts, host, record)
      } else {
        records.ttl_in(old @hosts, host, record)
      }
  }

  for Naming { host, record, .. } in namings {
    records.set_ttl(edit @hosts, host, record, zone.host_ttl(host, record))
  }
}

fn Memory.own(edit self, name: Str, take entry: Entry) {
  claim every other: Name, part: Part {
    @owns(other, part)
      == if other == name { (old entry).holds(part) } else { (old self).owns(other, part) }
  }

  if entry.is_empty() { @owned.swap_remove(name) } else { @owned[name] = entry }
}
