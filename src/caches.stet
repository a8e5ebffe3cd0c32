// The aliases that have left the zone, but that resolvers may still have cached.
import ./records { Answer, Name }
import ./zones { Step }

// `expiries[alias][target]` is when the last resolver forgets that `alias` pointed at `target`.
pub data Caches { expiries: Map<Name, Map<Name, Moment>> = Map() }

pub data CachedAlias { alias: Name, target: Name, until: Moment }

// Notes that `answer` was served for an alias until `now`.
pub fn Caches.remember(edit self, alias: Str, answer: Answer, now: Moment) {
  if answer.ttl == 0 { return }

  // An earlier answer with a longer TTL can outlast this one.
  until = now + 1s * answer.ttl
  edit expiry = @expiries.get_or_insert(alias, Map()).get_or_insert(answer.values[0], until)
  if until > expiry { expiry = until }
}

// Notes a step that took effect no later than `now`. A new TTL counts as a change, since the old
// answer keeps its own.
pub fn Caches.note(edit self, step: Step, now: Moment) {
  if step.before.cname is some(answer) and step.after.cname != answer {
    @remember(step.name, answer, now)
  }
}

pub fn Caches.expire(edit self, now: Moment) {
  for _, edit targets in @expiries { targets.retain((_, until) => until > now) }
  @expiries.retain((_, targets) => not targets.is_empty())
}

pub fn Caches.from_alias(self, alias: Str) -> List<CachedAlias> {
  targets = @expiries.get(alias) else return []
  targets.map((target, until) => CachedAlias { alias, target, until })
}

pub fn Caches.to_target(self, target: Str) -> List<CachedAlias> {
  @expiries.filter_map((alias, targets) => CachedAlias {
    alias,
    target,
    until: try targets.get(target),
  })
}
