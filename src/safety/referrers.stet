// What a step takes away has to outlast the aliases and records that point at it.
part of safety

// What a step takes from an alias's target. After `address` it still has a TXT record, and after
// `part` it has all that the aliases which stay are sure of.
type Loss = part | address | all

fn Outlook.would_break(self, alias: Name, loss: Loss) -> Bool {
  match loss {
    :part => false
    :address => not @text_aliases.has(alias)
    :all => true
  }
}

fn held_by_loss(zone: Zone, caches: Caches, outlook: Outlook, step: Step) -> Hold? {
  effect = step.effect()
  if not effect.is_deletion() and not effect.strands_host() { return none }

  held_by_referrers(zone, caches, outlook, step.name, effect)
    else held_by_covered_names(zone, caches, outlook, step)
}

// Writing an alias that will end at a TXT record is no deletion, yet what points at it can lose an
// address: the one that its name leads to now, or one that its new target is about to lose.
fn held_by_switch_to_text(zone: Zone, caches: Caches, outlook: Outlook, step: Step) -> Hold? {
  target = try step.new_target()
  if not outlook.text_aliases.has(step.name) { return none }

  may_lose_address = has_address_to_lose(zone, outlook, step.name) or zone.leads_to_address(target)
  if may_lose_address { held_by_address_users(zone, caches, outlook, step.name) } else { none }
}

// Asks both the aliases and the MX, SRV and NS records that point at a name whether its answers can
// change in this way.
fn held_by_referrers(
  zone: Zone,
  caches: Caches,
  outlook: Outlook,
  name: Name,
  effect: Effect,
) -> Hold? {
  by_record = if effect.strands_host() or effect.loses_address() {
    held_by_records_naming(zone, caches, outlook.goal, name, is_last: effect.strands_host())
  } else {
    none
  }

  // Other servers go on answering an alias, which never relies on a wildcard of ours there.
  is_external = zone.is_external(name)
  if not effect.is_deletion() or (is_external and not zone.has(name)) { return by_record }

  by_alias = if is_external or not effect.strands_alias() {
    held_by_aliases_to(zone, caches, outlook, name, :part)
  } else if effect.after.txt is none {
    held_by_aliases_to(zone, caches, outlook, name, :all)
  } else if effect.before.has_address() or has_address_to_lose(zone, outlook, name) {
    held_by_address_users(zone, caches, outlook, name)
  } else {
    held_by_aliases_to(zone, caches, outlook, name, :part)
  }

  longer(by_alias, by_record)
}

// Whether the name leads to an address, or may once other steps are taken. Counting those keeps a
// file from being accepted now, and refused after one of them.
fn has_address_to_lose(zone: Zone, outlook: Outlook, name: Name) -> Bool {
  zone.leads_to_address(name) or zone.route(name).any(asked => outlook.goal.leads_to_address(asked))
}

// What holds up leaving a name with a TXT record where it led to an address. The file's text
// aliases don't, but whatever reaches it through them does.
fn held_by_address_users(zone: Zone, caches: Caches, outlook: Outlook, name: Name) -> Hold? {
  claim if result is none {
    every alias: Name {
      if not outlook.text_aliases.has(alias) { not may_point(zone, caches, alias, name) }
    }
  }

  var reason = held_by_aliases_to(zone, caches, outlook, name, :address)
  for reached in names_leading_to(zone, outlook, name) {
    reason =
      longer(reason, held_by_records_naming(zone, caches, outlook.goal, reached, is_last: true))
    if reached != name {
      reason = longer(reason, held_by_aliases_to(zone, caches, outlook, reached, :address))
    }
  }

  reason
}

// The name itself, and those that lead to it through the file's text aliases and through wildcards.
fn names_leading_to(zone: Zone, outlook: Outlook, name: Name) -> List<Name> {
  var found = Set.of([name]), left: List<Name> = [name]
  while left.pop() is some(next) {
    var leading = outlook.text_aliases.keys().filter(alias => zone.target(alias) == next)
    if is_wildcard(next) {
      leading.append(outlook.bare_names.filter(bare => zone.source_of(bare, created: next) == next))
    }

    left.append(leading.filter(other => not found.has(other)))
    found.extend(leading)
  }

  found.keys()
}

// An alias that's meant to stay only holds up the loss of what it needs. One that's on its way out
// holds up any.
fn held_by_aliases_to(
  zone: Zone,
  caches: Caches,
  outlook: Outlook,
  target: Name,
  loss: Loss,
) -> Hold? {
  claim if result is none {
    every alias: Name {
      if outlook.would_break(alias, loss) { not may_point(zone, caches, alias, target) }
    }
  }

  for alias, entry in zone.entries {
    if entry.points_at(target)
        and (outlook.would_break(alias, loss) or outlook.goal.target(alias) != target) {
      return :in_use(:alias(alias))
    }
  }

  last_to_expire(caches.to_target(target).filter(cached => zone.target(cached.alias) != target))
}

// Any record that names the host holds up the loss of its last answer. As with aliases, only one
// that's on its way out holds up the deletion of one kind of address.
fn held_by_records_naming(
  zone: Zone,
  caches: Caches,
  goal: Zone,
  host: Name,
  is_last: Bool,
) -> Hold? {
  claim if result is none and is_last {
    every record: HostRecord {
      if record.service is :ns or not zone.is_external(host) {
        not may_name(zone, caches, record, host)
      }
    }
  }

  if zone.hosts.get(host) is some(naming) {
    for record, _ in naming {
      if zone.is_relied_on(host, record) and (is_last or goal.host_ttl(host, record) is none) {
        return :in_use(:record(record))
      }
    }
  }

  former = (try caches.hosts.get(host)).filter_map((record, until) => {
    if zone.host_ttl(host, record) is not none or not zone.is_relied_on(host, record) {
      return none
    }

    Wait { referrer: :record(record), target: host, until }
  })

  :cached(try former.max_by(wait => wait.until))
}
