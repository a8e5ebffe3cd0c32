// Decides whether a step can be taken now. A resolver may have any part of a chain cached and ask
// for the rest afresh, so a step has to be safe for every mix of the two.
import ./caches { CachedAlias, Caches }
import ./records { Name }
import ./zones { Step, Zone }

// Why a step has to wait.
pub type Hold = target_not_ready(Name) | in_use(alias: Name) | cached(CachedAlias)

// Returns none if the step is safe. `goal` is the zone as it will be in the end.
pub fn hold(zone: Zone, caches: Caches, goal: Zone, step: Step) -> Hold? {
  if step.new_target() is some(target) { return alias_hold(zone, caches, step.name, target) }
  if step.is_deletion() { return deletion_hold(zone, caches, goal, step) }
  none
}

fn alias_hold(zone: Zone, caches: Caches, alias: Str, target: Str) -> Hold? {
  if rank_chains(zone, caches, target, avoiding: alias) is not none { return none }
  if rank_chains(zone, Caches {}, target, avoiding: alias) is none {
    return :target_not_ready(target)
  }

  // The chain in the zone is sound, so the trouble is a cached alias that branches off it.
  var branches = List<CachedAlias>(), name: Name = target
  loop {
    branches.append(caches.from_alias(name))
    name = zone.target(name) else break
  }

  :cached(branches.max_by(cached => cached.until) else panic("a cached alias made the difference"))
}

// Follows every chain from `start`, cached or not. Returns none if one of them loops, comes to a
// dead end or reaches `avoiding`. Otherwise it ranks the names on them, each above its targets.
fn rank_chains(zone: Zone, caches: Caches, start: Str, avoiding: Str) -> Map<Name, Int>? {
  var ranks = Map<Name, Int>(), entered = Set<Name>(), path: List<Name> = [start]
  while path.pop() is some(name) {
    if name == avoiding or zone.is_dead_end(name, zone.entry(name)) { return none }

    entered.add(name)
    if possible_targets(zone, caches, name).first_where(target => not ranks.has(target))
        is some(next) {
      if entered.has(next) { return none }
      path.push(name)
      path.push(next)
    } else {
      ranks[name] = ranks.size
    }
  }

  ranks
}

fn possible_targets(zone: Zone, caches: Caches, name: Str) -> List<Name> {
  var targets = caches.from_alias(name).map(cached => cached.target)
  if zone.target(name) is some(target) { targets.push(target) }
  targets
}

// An alias that's meant to stay doesn't hold up the deletion of one kind of address, as long as
// its target keeps the other. One that's on its way out does.
fn deletion_hold(zone: Zone, caches: Caches, goal: Zone, step: Step) -> Hold? {
  is_last = zone.is_dead_end(step.name, step.after)
  for alias, entry in zone.entries {
    if entry.points_at(step.name) and (is_last or goal.target(alias) != step.name) {
      return :in_use(alias)
    }
  }

  former = caches.to_target(step.name).filter(cached => zone.target(cached.alias) != step.name)
  :cached(try former.max_by(cached => cached.until))
}
