// What a step writes has to lead somewhere, by every chain of aliases that a resolver may follow.
part of safety

// A record waits for each of its hosts to have an address, even for a resolver that has the host
// cached as an alias. One that has the record's own name cached that way doesn't see the record.
fn held_by_new_hosts(zone: Zone, caches: Caches, step: Step) -> Hold? {
  var astray = List<CachedAlias>()
  for Naming { host, .. } in step.new_hosts(zone.origin) {
    if zone.is_external(host) or (host == step.name and step.after.has_address()) { continue }
    if host == step.name or not zone.entry(host).has_address() { return :target_not_ready(host) }

    astray.append(caches.from_alias(host).filter(cached => {
      rank_chains(zone, caches, cached.target, avoiding: host, to_text: false) is none
    }))
  }

  last_to_expire(astray)
}

fn held_by_new_target(zone: Zone, caches: Caches, outlook: Outlook, step: Step) -> Hold? {
  target = try step.new_target()
  held_by_chain(zone, caches, step.name, target, to_text: outlook.text_aliases.has(step.name))
}

// An alias can't be served until every chain from its target resolves, without leading back to it.
fn held_by_chain(zone: Zone, caches: Caches, alias: Name, target: Name, to_text: Bool) -> Hold? {
  if rank_chains(zone, caches, target, alias, to_text) is not none { return none }
  if rank_chains(zone, Caches {}, target, alias, to_text) is none {
    return :target_not_ready(target)
  }

  // The chain in the zone is sound, so the trouble is a cached alias that branches off it.
  var branches = List<CachedAlias>(), name: Name = target
  loop {
    branches.append(caches.from_alias(name))
    name = zone.target(name) else break
  }

  last_to_expire(branches) else panic("a cached alias made the difference")
}

// Follows every chain from `start`, cached or not. Returns none if one of them loops, comes to a
// dead end or reaches `avoiding`. Otherwise it ranks the names on them, each above its targets.
// With `to_text`, a TXT record is no dead end.
fn rank_chains(
  zone: Zone,
  caches: Caches,
  start: Name,
  avoiding: Name,
  to_text: Bool,
) -> Map<Name, Int>? {
  claim if result is some(ranks) {
    ranks.has(start) and is_ranking(zone, caches, ranks, avoiding, to_text)
  }

  var ranks = Map<Name, Int>(), entered = Set<Name>(), path: List<Name> = [start]
  while path.pop() is some(name) {
    invariant is_ranking(zone, caches, ranks, avoiding, to_text)
    invariant every _, rank in ranks { rank < ranks.size }
    invariant ranks.has(start) or (path.size > 0 and path[0] == start)

    entry = zone.entry(name)
    if name == avoiding { return none }
    if zone.is_dead_end(name, entry) and not (to_text and entry.txt is not none) { return none }

    entered.add(name)
    if possible_targets(zone, caches, name).first_where(target => not ranks.has(target))
        is some(next) {
      if entered.has(next) { return none }
      path.push(name)
      path.push(next)
    } else if not ranks.has(name) {
      ranks[name] = ranks.size
    }
  }

  ranks
}

fn possible_targets(zone: Zone, caches: Caches, name: Name) -> List<Name> {
  claim every target: Name {
    if may_point(zone, caches, name, target) { result.has(target) }
  }

  var targets = caches.from_alias(name).map(cached => cached.target)
  if zone.target(name) is some(target) { targets.push(target) }
  targets
}
