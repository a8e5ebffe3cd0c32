// What a step that `hold` lets through is proved not to do.
part of safety

// A step that's let through writes no alias that loops or leads nowhere. Whichever chain a resolver
// follows from the new target, it never comes back to the alias, meets no name twice, and gets an
// answer for each.
pub proof fn new_alias_resolves(
  zone: Zone,
  caches: Caches,
  outlook: Outlook,
  step: Step,
  chain: [Name],
) {
  require hold(zone, caches, outlook, step) is none, step.after.cname != step.before.cname
  require chain.size > 0, step.after.cname is some(answer) and chain[0] == answer.values[0]
  require is_chain(zone, caches, chain)

  spec to_text = outlook.text_aliases.has(step.name)
  claim every name in chain { name != step.name and has_answer(zone, name, to_text) }
  claim every i in 0..chain.size, j in 0..i { chain[j] != chain[i] }

  if rank_chains(zone, caches, chain[0], step.name, to_text) is some(ranks) {
    ranks_fall(zone, caches, ranks, step.name, to_text, chain, chain.size - 1)
  }
}

// A step that's let through leaves a name that a resolver may be sent to with its address, or else
// its TXT record, or else some record. An alias may take their place, and for the file's text
// aliases a TXT record may take that of an address.
pub proof fn used_target_stays(
  zone: Zone,
  caches: Caches,
  outlook: Outlook,
  step: Step,
  alias: Name,
) {
  require may_point(zone, caches, alias, step.name), not zone.is_external(step.name)
  require hold(zone, caches, outlook, step) is none

  claim if step.before != Entry {} { step.after != Entry {} }
  claim if has_address(step.before)
      or step.before.cname is not none
      or step.before.txt is not none {
    has_address(step.after) or step.after.cname is not none or step.after.txt is not none
  }

  claim if has_address(step.before) and not outlook.text_aliases.has(alias) {
    has_address(step.after) or step.after.cname is not none
  }
}

// Nor does it write an MX or SRV record before each of its hosts has an address, unless other
// servers answer for that host.
pub proof fn new_host_has_address(zone: Zone, caches: Caches, outlook: Outlook, step: Step) {
  require hold(zone, caches, outlook, step) is none

  claim every naming in step.new_hosts(zone.origin) {
    zone.is_external(naming.host)
      or has_address(if naming.host == step.name { step.after } else { zone.entry(naming.host) })
  }
}

// Nor does it take the last address from a host that an MX, SRV or NS record may name, or the alias
// that it has in place of one. Below a delegation, only an NS record counts.
pub proof fn named_host_stays(
  zone: Zone,
  caches: Caches,
  outlook: Outlook,
  step: Step,
  record: HostRecord,
) {
  require may_name(zone, caches, record, step.name)
  require record.service is :ns or not zone.is_external(step.name)
  require hold(zone, caches, outlook, step) is none

  claim if has_address(step.before) { has_address(step.after) }
  claim if step.before.cname is not none { step.after.cname is not none or has_address(step.after) }
}

// A resolver may be told that `alias` points at `target`, by the zone or by its cache.
spec fn may_point(zone: Zone, caches: Caches, alias: Name, target: Name) -> Bool {
  points_now(zone, alias, target) or caches.expiry(alias, target) is not none
}

spec fn points_now(zone: Zone, alias: Name, target: Name) -> Bool {
  zone.entries.get(alias) is some(entry)
    and entry.cname is some(answer)
    and answer.values[0] == target
}

// A resolver may go through these names in turn.
spec fn is_chain(zone: Zone, caches: Caches, chain: [Name]) -> Bool {
  every i in 1..chain.size { may_point(zone, caches, chain[i - 1], chain[i]) }
}

// A resolver may be told that `record` names `host`, by the zone or by its cache.
spec fn may_name(zone: Zone, caches: Caches, record: HostRecord, host: Name) -> Bool {
  records.ttl_in(zone.hosts, host, record) is not none
    or caches.host_expiry(host, record) is not none
}

// The name has an address or an alias, or other servers answer for it. With `to_text`, a TXT record
// will do too.
spec fn has_answer(zone: Zone, name: Name, to_text: Bool) -> Bool {
  zone.is_external(name)
    or (zone.entries.get(name) is some(entry)
      and (has_address(entry) or entry.cname is not none or (to_text and entry.txt is not none)))
}

spec fn has_address(entry: Entry) -> Bool { entry.a is not none or entry.aaaa is not none }

// Each ranked name has an answer, and only leads to names of lower rank.
spec fn is_ranking(
  zone: Zone,
  caches: Caches,
  ranks: Map<Name, Int>,
  avoiding: Name,
  to_text: Bool,
) -> Bool {
  every name, rank in ranks {
    name != avoiding and has_answer(zone, name, to_text) and every target: Name {
      if may_point(zone, caches, name, target) { ranks.get(target) is some(lower) and lower < rank }
    }
  }
}

proof fn ranks_fall(
  zone: Zone,
  caches: Caches,
  ranks: Map<Name, Int>,
  avoiding: Name,
  to_text: Bool,
  chain: [Name],
  last: Int,
) {
  require is_ranking(zone, caches, ranks, avoiding, to_text), is_chain(zone, caches, chain)
  require 0 <= last < chain.size, ranks.has(chain[0])

  claim every i in 0..=last { ranks.has(chain[i]) }
  claim every i in 0..=last, j in 0..i { ranks[chain[j]] > ranks[chain[i]] }

  if last > 0 {
    ranks_fall(zone, caches, ranks, avoiding, to_text, chain, last - 1)
  }
}
