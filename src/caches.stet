// The aliases and the MX, SRV and NS records that have left the zone, but that resolvers may still
// have cached.
import ./names { Name, wildcards_above }
import ./records { Answer, HostRecord, Naming, Ttl }
import ./zones { Step, Zone }

pub data Caches {
  // `expiries[alias][target]` is when the last resolver forgets that `alias` pointed at `target`.
  expiries: Map<Name, Map<Name, Moment>> = Map(),
  // `hosts[host][record]` is when it forgets that `record` named `host`.
  hosts: Map<Name, Map<HostRecord, Moment>> = Map(),
}

pub data CachedAlias { alias: Name, target: Name, until: Moment }

pub spec fn Caches.expiry(self, alias: Name, target: Name) -> Moment? {
  if @expiries.get(alias) is some(targets) { targets.get(target) } else { none }
}

pub spec fn Caches.host_expiry(self, host: Name, record: HostRecord) -> Moment? {
  if @hosts.get(host) is some(naming) { naming.get(record) } else { none }
}

// Whatever was cached still is, for at least as long.
pub spec fn Caches.outlasts(self, earlier: Caches) -> Bool {
  (every alias: Name, target: Name {
    if earlier.expiry(alias, target) is some(was) {
      @expiry(alias, target) is some(until) and until >= was
    }
  })
    and every host: Name, record: HostRecord {
      if earlier.host_expiry(host, record) is some(was) {
        @host_expiry(host, record) is some(until) and until >= was
      }
    }
}

// The answer is remembered for its whole TTL, counting from `now`.
pub spec fn Caches.covers(self, alias: Name, answer: Answer, now: Moment) -> Bool {
  answer.ttl == 0
    or (@expiry(alias, answer.values[0]) is some(until) and until >= now + 1s * answer.ttl)
}

pub spec fn Caches.covers_host(
  self,
  host: Name,
  record: HostRecord,
  ttl: Ttl,
  now: Moment,
) -> Bool {
  ttl == 0 or (@host_expiry(host, record) is some(until) and until >= now + 1s * ttl)
}

pub spec fn Caches.covers_hosts(self, namings: [Naming], now: Moment) -> Bool {
  every naming in namings { @covers_host(naming.host, naming.record, naming.ttl, now) }
}

// If the step replaced or deleted an alias, or an MX or SRV record, that's remembered for its whole
// TTL from `now`.
pub spec fn Caches.covers_step(self, step: Step, origin: Name, now: Moment) -> Bool {
  opaque
  @covers_hosts(step.old_hosts(origin), now)
    and if step.before.cname is some(answer) and step.after.cname != answer {
      @covers(step.name, answer, now)
    }
}

// Notes that `answer` was served for an alias until `now`.
pub fn Caches.remember(edit self, alias: Name, answer: Answer, now: Moment) {
  claim @covers(alias, answer, now) and @outlasts(old self)

  if answer.ttl > 0 { @keep(alias, answer.values[0], now + 1s * answer.ttl) }
}

fn Caches.keep(edit self, alias: Name, target: Name, until: Moment) {
  claim @expiry(alias, target) is some(kept) and kept >= until
  claim @outlasts(old self)

  // An earlier answer with a longer TTL can outlast this one.
  edit expiry = @expiries.get_or_insert(alias, Map()).get_or_insert(target, until)
  if until > expiry { expiry = until }
}

// Notes that `record` was served with this host and TTL until `now`.
pub fn Caches.remember_host(edit self, host: Name, record: HostRecord, ttl: Ttl, now: Moment) {
  claim @covers_host(host, record, ttl, now) and @outlasts(old self)

  if ttl == 0 { return }

  until = now + 1s * ttl
  edit expiry = @hosts.get_or_insert(host, Map()).get_or_insert(record, until)
  if until > expiry { expiry = until }
}

pub fn Caches.remember_hosts(edit self, namings: [Naming], now: Moment) {
  claim @covers_hosts(namings, now) and @outlasts(old self)

  for Naming { host, record, ttl } in namings { @remember_host(host, record, ttl, now) }
}

// Notes a step that took effect in `zone` no later than `now`. A new TTL counts as a change, since
// the old answer keeps its own.
pub fn Caches.note(edit self, zone: Zone, step: Step, now: Moment) {
  claim @covers_step(step, zone.origin, now)
  claim @outlasts(old self)

  @remember_hosts(step.old_hosts(zone.origin), now)
  if step.before.cname is some(answer) and step.after.cname != answer {
    @remember(step.name, answer, now)
  }

  if not step.is_creation() { return }
  for wildcard in wildcards_above(step.name) {
    @inherit(step.name, wildcard, zone.entry(wildcard).cname, now)
  }
}

// Notes a name that someone else may have created, no later than `now`. A wildcard that points at
// it would have looped until then, so it's taken to have come second, unless it's among the aliases
// that were `seen` before.
pub fn Caches.note_found(edit self, zone: Zone, seen: Map<Name, Answer>, name: Name, now: Moment) {
  claim @outlasts(old self)

  for wildcard in wildcards_above(name) {
    entry = zone.entry(wildcard)
    came_second = entry.points_at(name) and seen.get(wildcard) != entry.cname
    @inherit(name, wildcard, if came_second { none } else { entry.cname }, now)
  }
}

// A resolver caches a wildcard's alias under the name that it asked for. So a name that has just
// got its first record may still be cached with the `alias` that a wildcard above it has, or with
// any that it had.
fn Caches.inherit(edit self, name: Name, wildcard: Name, alias: Answer?, now: Moment) {
  claim @outlasts(old self)

  if alias is some(answer) { @remember(name, answer, now) }
  for cached in @from_alias(wildcard) { @keep(name, cached.target, cached.until) }
}

pub fn Caches.expire(edit self, now: Moment) {
  // An alias or a record is forgotten when its time is up, and no sooner.
  claim every alias: Name, target: Name {
    @expiry(alias, target)
      == if (old self).expiry(alias, target) is some(until) and until > now { until } else { none }
  }

  claim every host: Name, record: HostRecord {
    @host_expiry(host, record)
      == if (old self).host_expiry(host, record) is some(until) and until > now {
        until
      } else {
        none
      }
  }

  for _, edit targets in @expiries { targets.retain((_, until) => until > now) }
  @expiries.retain((_, targets) => not targets.is_empty())
  for _, edit naming in @hosts { naming.retain((_, until) => until > now) }
  @hosts.retain((_, naming) => not naming.is_empty())
}

pub fn Caches.from_alias(self, alias: Name) -> List<CachedAlias> {
  claim every target: Name {
    if @expiry(alias, target) is not none {
      any cached in result { cached.target == target }
    }
  }

  targets = @expiries.get(alias) else return []
  targets.map((target, until) => CachedAlias { alias, target, until })
}

pub fn Caches.to_target(self, target: Name) -> List<CachedAlias> {
  claim every alias: Name {
    if @expiry(alias, target) is not none {
      any cached in result { cached.alias == alias }
    }
  }

  @expiries.filter_map((alias, targets) => CachedAlias {
    alias,
    target,
    until: try targets.get(target),
  })
}

pub fn Caches.targets(self) -> List<Name> { @expiries.values().flat_map(targets => targets.keys()) }
