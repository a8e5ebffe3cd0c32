// A step can also change the answers for other names, by changing which of them a wildcard answers
// for (RFC 4592).
part of safety

// A branch's first record stops the wildcard above from answering for any name in it, so it has to
// wait for whatever points at those names as a deletion would.
fn held_by_hidden_names(zone: Zone, caches: Caches, outlook: Outlook, step: Step) -> Hold? {
  if not step.is_creation() { return none }

  cover = try zone.nearest_wildcard(step.name)
  for target in outlook.bare_names {
    if not is_within(target, cover.branch) { continue }

    // The target loses the wildcard's records, and gets the step's or none.
    before = zone.entry(cover.wildcard)
    after = if takes_over(step.name, target) { copy step.after } else { Entry {} }
    effect = Effect { before, after }
    if not effect.strands_alias() and not effect.strands_host() { continue }
    if not zone.is_vacant(cover.branch) { return none }

    reason = held_by_referrers(zone, caches, outlook, target, effect) else continue
    return if reason is :in_use(referrer) { :hides(referrer, target) } else { reason }
  }

  none
}

// Whether `name` answers for `target`, if it's the only name in their branch.
fn takes_over(name: Name, target: Name) -> Bool {
  if is_within(target, name) { return target == name }
  parent = without_wildcard(name)
  is_wildcard(name) and target != parent and is_within(target, parent)
}

// A wildcard is also the target of whatever points at a name that it answers for.
fn held_by_covered_names(zone: Zone, caches: Caches, outlook: Outlook, step: Step) -> Hold? {
  if not is_wildcard(step.name) { return none }

  for target in outlook.bare_names {
    cover = zone.nearest_wildcard(target) else continue
    if cover.wildcard != step.name { continue }

    reason = held_by_referrers(zone, caches, outlook, target, step.effect()) else continue
    if zone.is_vacant(cover.branch) { return reason }
  }

  none
}

// A step may also let a wildcard answer for names that it didn't before.
fn held_by_wider_wildcard(zone: Zone, caches: Caches, outlook: Outlook, step: Step) -> Hold? {
  held_by_uncovered_targets(zone, caches, outlook, step)
    else held_by_revived_hosts(zone, caches, outlook, step)
}

// Deleting a branch's last record lets the wildcard above answer for every name in it. If that's an
// alias, it leads the aliases to those names on, so its chain has to be as sound as a new alias's.
fn held_by_uncovered_targets(zone: Zone, caches: Caches, outlook: Outlook, step: Step) -> Hold? {
  if not step.after.is_empty() { return none }

  cover = try zone.nearest_wildcard(without_wildcard(step.name))
  onward = try zone.target(cover.wildcard)
  for target in outlook.bare_targets {
    if not is_within(target, cover.branch) { continue }

    trouble = try held_by_chain(zone, caches, target, onward, is_underscored(cover.wildcard))
    if not zone.is_vacant(cover.branch, deleted: step.name) { return none }

    reason = held_by_aliases_to(zone, caches, outlook, target, :all) else continue
    if reason is :cached(_) { return reason }
    return if trouble is :cached(_) { trouble } else { :uncovers(cover.wildcard, target) }
  }

  none
}

// A host can't lose an answer once it has one. So a step doesn't let a wildcard give a host a
// better answer than it has, if a later step has to take that away again.
fn held_by_revived_hosts(zone: Zone, caches: Caches, outlook: Outlook, step: Step) -> Hold? {
  cover = try cover_opened_by(zone, step)
  hosts = outlook.bare_hosts.filter(host => is_within(host, cover.branch))
  if hosts.is_empty() { return none }

  is_removal = step.after.is_empty()
  if is_removal and not is_last_in(cover.branch, zone, outlook.goal, step.name) { return none }

  offered = (if is_removal { zone.entry(cover.wildcard) } else { step.after }).host_answer()
  parent = without_wildcard(cover.wildcard)
  for host in hosts {
    if outlook.goal.source_of(host) is some(last)
        and is_within(last, parent)
        and not outlook.goal.entry(last).host_answer().is_worse_than(offered) {
      continue
    }

    if not zone.host_answer(host).is_worse_than(offered) { continue }
    if not is_removal and zone.source_of(host, created: step.name) != step.name { continue }

    reason = held_by_records_naming(zone, caches, outlook.goal, host, is_last: true) else continue
    return if reason is :in_use(record) { :revives(record, host) } else { reason }
  }

  none
}

// The wildcard that a step may let give more names an answer, and the branch that they're in.
fn cover_opened_by(zone: Zone, step: Step) -> Cover? {
  top = without_wildcard(step.name)
  if step.after.is_empty() { return zone.nearest_wildcard(top) }
  if step.improves_wildcard() { return Cover { wildcard: step.name, branch: top } }
  none
}

// Whether no other name can keep the wildcard above out of this branch. An alias that's leaving
// can't if it relies on that wildcard, since it has to go first.
fn is_last_in(branch: Name, zone: Zone, goal: Zone, name: Name) -> Bool {
  if not stands_alone(zone, name) or not goal.is_vacant(branch) {
    return zone.is_vacant(branch, deleted: name)
  }

  not zone.entries.any((other, entry) => {
    not entry.is_empty()
      and other != name
      and is_within(other, branch)
      and stands_alone(zone, other)
  })
}

// Whether the name's records need no wildcard.
fn stands_alone(zone: Zone, name: Name) -> Bool {
  zone.target(name) is none or zone.follow(name) is :resolves(_) | :text(_, _)
}
