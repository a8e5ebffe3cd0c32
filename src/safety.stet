// Decides whether a step can be taken now. A resolver may have any part of a chain cached and ask
// for the rest afresh, so a step has to be safe for every mix of the two.
import ./caches { CachedAlias, Caches }
import ./moves { Order, Orders }
import ./records { Entries, Entry, HostRecord, Name, Naming, Referrer }
import ./zones { Cover, Step, Zone }

// Why a step has to wait.
pub type Hold =
  | out_of_turn
  | target_not_ready(Name)
  | in_use(Referrer)
  | hides(Referrer, target: Name)
  | uncovers(wildcard: Name, target: Name)
  | revives(Referrer, host: Name)
  | follows(Order)
  | cached(Wait)

// Resolvers may follow `referrer` to `target` until this time.
pub data Wait { referrer: Referrer, target: Name, until: Moment }

// What a step takes from an alias's target. After `address` it still has a TXT record, and after
// `part` it has all that the aliases which stay are sure of.
type Loss = part | address | all

// What's worked out once for all of a plan's steps. `goal` is the zone as it will be in the end.
// `bare_targets` are the targets with no records of their own, which may rely on a wildcard. No
// step adds one, since an alias is only written to a target that has records, and those outlive it.
// `bare_hosts` are the hosts with no address or alias of their own, and `bare_names` has both.
// `text_aliases` are the file's aliases that will end at a TXT record and no address.
// `orders` keep an address for the names that move off a wildcard, or back.
pub data Outlook {
  goal: Zone,
  bare_targets: List<Name>,
  bare_hosts: List<Name>,
  bare_names: List<Name>,
  text_aliases: Set<Name>,
  orders: Orders = Map(),
}

// Only the file's own `_` aliases are let off needing an address.
pub spec fn Outlook.has_text_aliases_from(self, listed: Entries) -> Bool {
  every alias in @text_aliases {
    records.is_underscored(alias) and listed.get(alias) is some(entry) and entry.cname is not none
  }
}

pub fn Outlook.new(
  zone: Zone,
  caches: Caches,
  take goal: Zone,
  listed: Entries = Map(),
) -> Outlook {
  claim result.has_text_aliases_from(listed)

  text_aliases = listed.keys().filter(name => {
    records.is_underscored(name)
      and listed[name].cname is not none
      and goal.follow(name) is :text(_, _)
  })

  targets = zone.entries.filter_map((_, entry) => entry.target()) + caches.targets()
  bare = targets.filter(target => not zone.has(target) and not zone.is_external(target))
  bare_hosts =
    (zone.hosts.keys() + caches.hosts.keys()).filter(host => zone.entry(host).host_rank() == 0)
  Outlook {
    goal,
    bare_targets: Set.of(bare).keys(),
    bare_hosts,
    bare_names: Set.of(bare + bare_hosts).keys(),
    text_aliases: Set.of(text_aliases),
  }
}

fn Outlook.would_break(self, alias: Name, loss: Loss) -> Bool {
  match loss {
    :part => false
    :address => not @text_aliases.has(alias)
    :all => true
  }
}

// A resolver may be told that `alias` points at `target`, by the zone or by its cache.
spec fn may_point(zone: Zone, caches: Caches, alias: Name, target: Name) -> Bool {
  points_now(zone, alias, target) or caches.expiry(alias, target) is not none
}

spec fn points_now(zone: Zone, alias: Name, target: Name) -> Bool {
  zone.entries.get(alias) is some(entry)
    and entry.cname is some(answer)
    and answer.values[0] == target
}

// A resolver may go through these names in turn.
spec fn is_chain(zone: Zone, caches: Caches, chain: [Name]) -> Bool {
  every i in 1..chain.size { may_point(zone, caches, chain[i - 1], chain[i]) }
}

// A resolver may be told that `record` names `host`, by the zone or by its cache.
spec fn may_name(zone: Zone, caches: Caches, record: HostRecord, host: Name) -> Bool {
  records.ttl_in(zone.hosts, host, record) is not none
    or caches.host_expiry(host, record) is not none
}

// The name has an address or an alias, or other servers answer for it. With `to_text`, a TXT record
// will do too.
spec fn has_answer(zone: Zone, name: Name, to_text: Bool) -> Bool {
  zone.is_external(name)
    or (zone.entries.get(name) is some(entry)
      and (has_address(entry) or entry.cname is not none or (to_text and entry.txt is not none)))
}

// A step that's let through writes no alias that loops or leads nowhere. Whichever chain a resolver
// follows from the new target, it never comes back to the alias, meets no name twice, and gets an
// answer for each.
pub proof fn new_alias_resolves(
  zone: Zone,
  caches: Caches,
  outlook: Outlook,
  step: Step,
  chain: [Name],
) {
  require hold(zone, caches, outlook, step) is none, step.after.cname != step.before.cname
  require chain.size > 0, step.after.cname is some(answer) and chain[0] == answer.values[0]
  require is_chain(zone, caches, chain)

  spec to_text = outlook.text_aliases.has(step.name)
  claim every name in chain { name != step.name and has_answer(zone, name, to_text) }
  claim every i in 0..chain.size, j in 0..i { chain[j] != chain[i] }

  if rank_chains(zone, caches, chain[0], step.name, to_text) is some(ranks) {
    ranks_fall(zone, caches, ranks, step.name, to_text, chain, chain.size - 1)
  }
}

// A step that's let through leaves a name that a resolver may be sent to with its address, or else
// its TXT record, or else some record. An alias may take their place, and for the file's text
// aliases a TXT record may take that of an address.
pub proof fn used_target_stays(
  zone: Zone,
  caches: Caches,
  outlook: Outlook,
  step: Step,
  alias: Name,
) {
  require may_point(zone, caches, alias, step.name), not zone.is_external(step.name)
  require hold(zone, caches, outlook, step) is none

  claim if step.before != Entry {} { step.after != Entry {} }
  claim if has_address(step.before)
      or step.before.cname is not none
      or step.before.txt is not none {
    has_address(step.after) or step.after.cname is not none or step.after.txt is not none
  }

  claim if has_address(step.before) and not outlook.text_aliases.has(alias) {
    has_address(step.after) or step.after.cname is not none
  }
}

// Nor does it write an MX or SRV record before each of its hosts has an address, unless other
// servers answer for that host.
pub proof fn new_host_has_address(zone: Zone, caches: Caches, outlook: Outlook, step: Step) {
  require hold(zone, caches, outlook, step) is none

  claim every naming in step.new_hosts(zone.origin) {
    zone.is_external(naming.host)
      or has_address(if naming.host == step.name { step.after } else { zone.entry(naming.host) })
  }
}

// Nor does it take the last address from a host that an MX, SRV or NS record may name, or the alias
// that it has in place of one. Below a delegation, only an NS record counts.
pub proof fn named_host_stays(
  zone: Zone,
  caches: Caches,
  outlook: Outlook,
  step: Step,
  record: HostRecord,
) {
  require may_name(zone, caches, record, step.name)
  require record.service is :ns or not zone.is_external(step.name)
  require hold(zone, caches, outlook, step) is none

  claim if has_address(step.before) { has_address(step.after) }
  claim if step.before.cname is not none { step.after.cname is not none or has_address(step.after) }
}

spec fn has_address(entry: Entry) -> Bool { entry.a is not none or entry.aaaa is not none }

// Each ranked name has an answer, and only leads to names of lower rank.
spec fn is_ranking(
  zone: Zone,
  caches: Caches,
  ranks: Map<Name, Int>,
  avoiding: Name,
  to_text: Bool,
) -> Bool {
  every name, rank in ranks {
    name != avoiding and has_answer(zone, name, to_text) and every target: Name {
      if may_point(zone, caches, name, target) { ranks.get(target) is some(lower) and lower < rank }
    }
  }
}

proof fn ranks_fall(
  zone: Zone,
  caches: Caches,
  ranks: Map<Name, Int>,
  avoiding: Name,
  to_text: Bool,
  chain: [Name],
  last: Int,
) {
  require is_ranking(zone, caches, ranks, avoiding, to_text), is_chain(zone, caches, chain)
  require 0 <= last < chain.size, ranks.has(chain[0])

  claim every i in 0..=last { ranks.has(chain[i]) }
  claim every i in 0..=last, j in 0..i { ranks[chain[j]] > ranks[chain[i]] }

  if last > 0 {
    ranks_fall(zone, caches, ranks, avoiding, to_text, chain, last - 1)
  }
}

// Returns none if the step is safe.
pub fn hold(zone: Zone, caches: Caches, outlook: Outlook, step: Step) -> Hold? {
  harm_hold(zone, caches, outlook, step)
    else reviving_hold(zone, caches, outlook, step)
    else :follows(try moves.unmet_order(outlook.orders, zone, outlook.goal, step))
}

// What the step itself would break.
fn harm_hold(zone: Zone, caches: Caches, outlook: Outlook, step: Step) -> Hold? {
  if zone.entry(step.name) != step.before { return :out_of_turn }
  if step.is_creation() and hiding_hold(zone, caches, outlook, step) is some(reason) {
    return reason
  }

  if loss_hold(zone, caches, outlook, step) is some(reason) { return reason }
  if naming_hold(zone, caches, step) is some(reason) { return reason }
  target = step.new_target() else return uncovering_hold(zone, caches, outlook, step)

  to_text = outlook.text_aliases.has(step.name)
  if alias_hold(zone, caches, step.name, target, to_text) is some(reason) { return reason }

  // It mustn't take an address from what points at it, or lend that one which is about to go.
  if not to_text
      or not (has_address_to_lose(zone, outlook, step.name) or zone.leads_to_address(target)) {
    return none
  }

  address_hold(zone, caches, outlook, step.name)
}

// A record waits for each of its hosts to have an address, even for a resolver that has the host
// cached as an alias. One that has the record's own name cached that way doesn't see the record.
fn naming_hold(zone: Zone, caches: Caches, step: Step) -> Hold? {
  var astray = List<CachedAlias>()
  for Naming { host, .. } in step.new_hosts(zone.origin) {
    if zone.is_external(host) or (host == step.name and step.after.has_address()) { continue }
    if host == step.name or not zone.entry(host).has_address() { return :target_not_ready(host) }

    astray.append(caches.from_alias(host).filter(cached => {
      rank_chains(zone, caches, cached.target, avoiding: host, to_text: false) is none
    }))
  }

  wait_for_all(astray)
}

fn alias_hold(zone: Zone, caches: Caches, alias: Name, target: Name, to_text: Bool) -> Hold? {
  if rank_chains(zone, caches, target, alias, to_text) is not none { return none }
  if rank_chains(zone, Caches {}, target, alias, to_text) is none {
    return :target_not_ready(target)
  }

  // The chain in the zone is sound, so the trouble is a cached alias that branches off it.
  var branches = List<CachedAlias>(), name: Name = target
  loop {
    branches.append(caches.from_alias(name))
    name = zone.target(name) else break
  }

  wait_for_all(branches) else panic("a cached alias made the difference")
}

fn wait_for_all(aliases: [CachedAlias]) -> Hold? {
  CachedAlias { alias, target, until } = try aliases.max_by(cached => cached.until)
  :cached(Wait { referrer: :alias(alias), target, until })
}

// Follows every chain from `start`, cached or not. Returns none if one of them loops, comes to a
// dead end or reaches `avoiding`. Otherwise it ranks the names on them, each above its targets.
// With `to_text`, a TXT record is no dead end.
fn rank_chains(
  zone: Zone,
  caches: Caches,
  start: Name,
  avoiding: Name,
  to_text: Bool,
) -> Map<Name, Int>? {
  claim if result is some(ranks) {
    ranks.has(start) and is_ranking(zone, caches, ranks, avoiding, to_text)
  }

  var ranks = Map<Name, Int>(), entered = Set<Name>(), path: List<Name> = [start]
  while path.pop() is some(name) {
    invariant is_ranking(zone, caches, ranks, avoiding, to_text)
    invariant every _, rank in ranks { rank < ranks.size }
    invariant ranks.has(start) or (path.size > 0 and path[0] == start)

    entry = zone.entry(name)
    if name == avoiding { return none }
    if zone.is_dead_end(name, entry) and not (to_text and entry.txt is not none) { return none }

    entered.add(name)
    if possible_targets(zone, caches, name).first_where(target => not ranks.has(target))
        is some(next) {
      if entered.has(next) { return none }
      path.push(name)
      path.push(next)
    } else if not ranks.has(name) {
      ranks[name] = ranks.size
    }
  }

  ranks
}

fn possible_targets(zone: Zone, caches: Caches, name: Name) -> List<Name> {
  claim every target: Name {
    if may_point(zone, caches, name, target) { result.has(target) }
  }

  var targets = caches.from_alias(name).map(cached => cached.target)
  if zone.target(name) is some(target) { targets.push(target) }
  targets
}

// A branch's first record stops the wildcard above from answering for any name in it, so it has to
// wait for whatever points at those names as a deletion would.
fn hiding_hold(zone: Zone, caches: Caches, outlook: Outlook, step: Step) -> Hold? {
  cover = try zone.nearest_wildcard(step.name)
  for target in outlook.bare_names {
    if not records.is_within(target, cover.branch) { continue }

    after = if takes_over(step.name, target) { copy step.after } else { Entry {} }
    effect = Step { name: target, before: zone.entry(cover.wildcard), after }
    if not effect.strands_alias() and not effect.strands_host() { continue }
    if not zone.is_vacant(cover.branch) { return none }

    reason = name_hold(zone, caches, outlook, effect) else continue
    return if reason is :in_use(referrer) { :hides(referrer, target) } else { reason }
  }

  none
}

// Whether `name` answers for `target`, if it's the only name in their branch.
fn takes_over(name: Name, target: Name) -> Bool {
  if records.is_within(target, name) { return target == name }
  name.strip_prefix("*") is some(ending) and ending.starts_with(".") and target.ends_with(ending)
}

fn loss_hold(zone: Zone, caches: Caches, outlook: Outlook, step: Step) -> Hold? {
  if not step.is_deletion() and not step.strands_host() { return none }
  if name_hold(zone, caches, outlook, step) is some(reason) { return reason }
  if not step.is_wildcard() { return none }

  // A wildcard is also the target of whatever points at a name that it answers for.
  for target in outlook.bare_names {
    cover = zone.nearest_wildcard(target) else continue
    if cover.wildcard != step.name { continue }

    effect = Step { ..step, name: target, theirs: [] }
    reason = name_hold(zone, caches, outlook, effect) else continue
    if zone.is_vacant(cover.branch) { return reason }
  }

  none
}

// Deleting a branch's last record lets the wildcard above answer for every name in it. If that's an
// alias, it leads the aliases to those names on, so its chain has to be as sound as a new alias's.
pub fn uncovering_hold(zone: Zone, caches: Caches, outlook: Outlook, step: Step) -> Hold? {
  if step.after != Entry {} { return none }

  cover = try zone.nearest_wildcard(step.name.trim_prefix("*."))
  onward = try zone.target(cover.wildcard)
  for target in outlook.bare_targets {
    if not records.is_within(target, cover.branch) { continue }

    trouble = try alias_hold(zone, caches, target, onward, records.is_underscored(cover.wildcard))
    if not zone.is_vacant(cover.branch, deleted: step.name) { return none }

    reason = target_hold(zone, caches, outlook, target, :all) else continue
    if reason is :cached(_) { return reason }
    return if trouble is :cached(_) { trouble } else { :uncovers(cover.wildcard, target) }
  }

  none
}

// A host can't lose an answer once it has one. So a step doesn't let a wildcard give a host a
// better answer than it has, if a later step has to take that away again.
pub fn reviving_hold(zone: Zone, caches: Caches, outlook: Outlook, step: Step) -> Hold? {
  cover = try cover_opened_by(zone, step)
  hosts = outlook.bare_hosts.filter(host => records.is_within(host, cover.branch))
  if hosts.is_empty() { return none }

  is_removal = step.after == Entry {}
  if is_removal and not is_last_in(cover.branch, zone, outlook.goal, step.name) { return none }

  offered = (if is_removal { zone.entry(cover.wildcard) } else { step.after }).host_rank()
  parent = cover.wildcard.trim_prefix("*.")
  for host in hosts {
    if outlook.goal.source_of(host) is some(last)
        and records.is_within(last, parent)
        and outlook.goal.entry(last).host_rank() >= offered {
      continue
    }

    if zone.host_rank(host) >= offered { continue }
    if not is_removal and zone.source_of(host, created: step.name) != step.name { continue }

    reason = host_hold(zone, caches, outlook.goal, host, is_last: true) else continue
    return if reason is :in_use(record) { :revives(record, host) } else { reason }
  }

  none
}

// The wildcard that a step may let give more names an answer, and the branch that they're in.
fn cover_opened_by(zone: Zone, step: Step) -> Cover? {
  top = step.name.trim_prefix("*.")
  if step.after == Entry {} { return zone.nearest_wildcard(top) }
  if step.improves_wildcard() { return Cover { wildcard: step.name, branch: top } }
  none
}

// Whether no other name can keep the wildcard above out of this branch. An alias that's leaving
// can't if it relies on that wildcard, since it has to go first.
fn is_last_in(branch: Name, zone: Zone, goal: Zone, name: Name) -> Bool {
  if not stands_alone(zone, name) or not goal.is_vacant(branch) {
    return zone.is_vacant(branch, deleted: name)
  }

  not zone.entries.any((other, entry) => {
    not entry.is_empty()
      and other != name
      and records.is_within(other, branch)
      and stands_alone(zone, other)
  })
}

// Whether the name's records need no wildcard.
fn stands_alone(zone: Zone, name: Name) -> Bool {
  zone.target(name) is none or zone.follow(name) is :resolves(_) | :text(_, _)
}

// What holds up a change to a name's answers, which may come from a wildcard.
fn name_hold(zone: Zone, caches: Caches, outlook: Outlook, effect: Step) -> Hold? {
  name = effect.name
  by_record = if effect.strands_host() or effect.loses_address() {
    host_hold(zone, caches, outlook.goal, name, is_last: effect.strands_host())
  } else {
    none
  }

  // Other servers go on answering an alias, which never relies on a wildcard of ours there.
  is_external = zone.is_external(name)
  if not effect.is_deletion() or (is_external and not zone.has(name)) { return by_record }

  by_alias = if is_external or not effect.strands_alias() {
    target_hold(zone, caches, outlook, name, :part)
  } else if effect.after.txt is none {
    target_hold(zone, caches, outlook, name, :all)
  } else if effect.before.has_address() or has_address_to_lose(zone, outlook, name) {
    address_hold(zone, caches, outlook, name)
  } else {
    target_hold(zone, caches, outlook, name, :part)
  }

  longer(by_alias, by_record)
}

// Whether the name leads to an address, or may once other steps are taken. Counting those keeps a
// file from being accepted now, and refused after one of them.
fn has_address_to_lose(zone: Zone, outlook: Outlook, name: Name) -> Bool {
  zone.leads_to_address(name) or zone.route(name).any(asked => outlook.goal.leads_to_address(asked))
}

// What holds up leaving a name with a TXT record where it led to an address. The file's text
// aliases don't, but whatever reaches it through them does.
fn address_hold(zone: Zone, caches: Caches, outlook: Outlook, name: Name) -> Hold? {
  claim if result is none {
    every alias: Name {
      if not outlook.text_aliases.has(alias) { not may_point(zone, caches, alias, name) }
    }
  }

  var reason = target_hold(zone, caches, outlook, name, :address)
  for reached in names_leading_to(zone, outlook, name) {
    reason = longer(reason, host_hold(zone, caches, outlook.goal, reached, is_last: true))
    if reached != name {
      reason = longer(reason, target_hold(zone, caches, outlook, reached, :address))
    }
  }

  reason
}

// The name itself, and those that lead to it through the file's text aliases and through wildcards.
fn names_leading_to(zone: Zone, outlook: Outlook, name: Name) -> List<Name> {
  var found = Set.of([name]), left: List<Name> = [name]
  while left.pop() is some(next) {
    var leading = outlook.text_aliases.keys().filter(alias => zone.target(alias) == next)
    if next.starts_with("*.") {
      leading.append(outlook.bare_names.filter(bare => zone.source_of(bare, created: next) == next))
    }

    left.append(leading.filter(other => not found.has(other)))
    found.extend(leading)
  }

  found.keys()
}

// What's still in the zone outlasts what's only cached.
fn longer(first: Hold?, second: Hold?) -> Hold? {
  match (first, second) {
    (none, _) => second
    (some(:cached(wait)), some(:cached(other))) => if other.until > wait.until {
      second
    } else {
      first
    }
    (some(:cached(_)), some(_)) => second
    else => first
  }
}

// As with aliases, a record that goes on naming the host doesn't hold up the deletion of one kind
// of address, and one that's on its way out does.
fn host_hold(zone: Zone, caches: Caches, goal: Zone, host: Name, is_last: Bool) -> Hold? {
  claim if result is none and is_last {
    every record: HostRecord {
      if record.service is :ns or not zone.is_external(host) {
        not may_name(zone, caches, record, host)
      }
    }
  }

  if zone.hosts.get(host) is some(naming) {
    for record, _ in naming {
      if zone.is_relied_on(host, record) and (is_last or goal.host_ttl(host, record) is none) {
        return :in_use(:record(record))
      }
    }
  }

  former = (try caches.hosts.get(host)).filter_map((record, until) => {
    if zone.host_ttl(host, record) is not none or not zone.is_relied_on(host, record) {
      return none
    }

    Wait { referrer: :record(record), target: host, until }
  })

  :cached(try former.max_by(wait => wait.until))
}

// An alias that's meant to stay only holds up the loss of what it needs. One that's on its way out
// holds up any.
fn target_hold(zone: Zone, caches: Caches, outlook: Outlook, target: Name, loss: Loss) -> Hold? {
  claim if result is none {
    every alias: Name {
      if outlook.would_break(alias, loss) { not may_point(zone, caches, alias, target) }
    }
  }

  for alias, entry in zone.entries {
    if entry.points_at(target)
        and (outlook.would_break(alias, loss) or outlook.goal.target(alias) != target) {
      return :in_use(:alias(alias))
    }
  }

  wait_for_all(caches.to_target(target).filter(cached => zone.target(cached.alias) != target))
}
