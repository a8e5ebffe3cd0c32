// Works out what has to change for a zone to match the file, and refuses a file that would leave
// the zone broken. plans.stet decides when each change is safe.
import ./names { Name, is_underscored, is_wildcard }
import ./records { Answer, Entries, Entry, HostRecord, Kind, Naming, Part, Referrer, Spelling }
import ./zones { Step, Zone }

// A name can have just one text that begins with each of these.
const policy_prefixes = ["v=spf1", "v=DMARC1", "v=DKIM1"]

// `goal` is the zone once every step is taken. In `steps`, a target comes before its aliases, and
// deletions come last.
pub data Changes { goal: Zone, steps: List<Step> }

pub type Refusal =
  | shared_name(Name)
  | two_policies(Name, prefix: Text)
  | garbled_text(Name)
  | alias_loop(Name)
  | no_address(alias: Name, end: Name)
  | no_host_address(HostRecord, host: Name)
  | still_used(target: Name, Referrer)
  | hides(name: Name, Referrer, target: Name)
  | uncovers(name: Name, wildcard: Name, target: Name)
  | revives(name: Name, Referrer, host: Name)

// The step leaves no alias beside another record.
pub spec fn keeps_alias_alone(zone: Zone, step: Step) -> Bool {
  step.after.cname is none
    or (step.after == Entry { cname: step.after.cname }
      and not zone.others.has(step.name)
      and step.name != zone.origin)
}

// The step only writes what the file lists, and only deletes what's ours and no longer listed.
spec fn is_managed(before: Entry, after: Entry, listed: Entry, owned: Entry) -> Bool {
  is_managed_change(before.a, after.a, listed.a, owned.a)
    and is_managed_change(before.aaaa, after.aaaa, listed.aaaa, owned.aaaa)
    and is_managed_change(before.cname, after.cname, listed.cname, owned.cname)
    and is_managed_change(before.mx, after.mx, listed.mx, owned.mx)
    and is_managed_change(before.srv, after.srv, listed.srv, owned.srv)
    and are_texts_managed(before.txt, after.txt, listed, owned)
}

// The same for each TXT value. While anyone else has one, the record keeps its TTL.
spec fn are_texts_managed(before: Answer?, after: Answer?, listed: Entry, owned: Entry) -> Bool {
  every text: Text {
    was_there = before is some(answer) and answer.values.has(text)
    is_there = after is some(answer) and answer.values.has(text)
    if listed.has_text(text) {
      is_there or not was_there
    } else if owned.has_text(text) {
      was_there or not is_there
    } else {
      is_there == was_there and (not was_there or after?.ttl == before?.ttl)
    }
  }
}

// The step has other people's TXT values just as they were listed, and only those that are there.
spec fn carries_theirs(zone: Zone, step: Step, listed: Entry, owned: Entry) -> Bool {
  every spelling: Spelling {
    step.theirs.has(spelling)
      == (zone.has_spelling(step.name, spelling)
        and not listed.has_text(spelling.text)
        and not owned.has_text(spelling.text))
  }
}

spec fn is_managed_change(
  before: Answer?,
  after: Answer?,
  listed: Answer?,
  owned: Answer?,
) -> Bool {
  after == before or (after == listed and (listed is not none or before == owned))
}

pub spec fn is_allowed(zone: Zone, step: Step, listed: Entries, owned: Entries) -> Bool {
  wanted = listed.get(step.name) else Entry {}
  ours = owned.get(step.name) else Entry {}
  keeps_alias_alone(zone, step)
    and is_managed(step.before, step.after, wanted, ours)
    and carries_theirs(zone, step, wanted, ours)
}

pub spec fn has_listed(zone: Zone, listed: Entries) -> Bool {
  every name: Name, part: Part {
    if records.has(listed, name, part) { records.has(zone.entries, name, part) }
  }
}

// The zone has every record in the file, and none of ours that has left the file.
pub spec fn is_applied(zone: Zone, listed: Entries, owned: Entries) -> Bool {
  every name: Name { is_applied_at(zone, name, listed, owned) }
}

// Giving up records makes no deletion due.
pub proof fn stays_applied(zone: Zone, listed: Entries, owned: Entries, fewer: Entries) {
  require every name: Name, part: Part {
    if records.has(fewer, name, part) { records.has(owned, name, part) }
  }

  claim if is_applied(zone, listed, owned) { is_applied(zone, listed, fewer) }

  prove every name: Name {
    if is_applied_at(zone, name, listed, owned) { is_applied_at(zone, name, listed, fewer) }
  } by {
    spec ours = records.entry_of(owned, name)
    spec left = records.entry_of(fewer, name)
    prove every kind: Kind {
      if kind is not :txt and left.get(kind) is some(answer) {
        records.has(fewer, name, :record(kind, answer)) and ours.get(kind) == answer
      }
    }

    prove every text: Text {
      if left.has_text(text) {
        records.has(fewer, name, :text(text)) and ours.has_text(text)
      }
    }
  }
}

spec fn is_applied_at(zone: Zone, name: Name, listed: Entries, owned: Entries) -> Bool {
  opaque
  current = zone.entries.get(name) else Entry {}
  wanted = listed.get(name) else Entry {}
  ours = owned.get(name) else Entry {}
  is_applied_answer(current.a, wanted.a, ours.a)
    and is_applied_answer(current.aaaa, wanted.aaaa, ours.aaaa)
    and is_applied_answer(current.cname, wanted.cname, ours.cname)
    and is_applied_answer(current.mx, wanted.mx, ours.mx)
    and is_applied_answer(current.srv, wanted.srv, ours.srv)
    and are_texts_applied(current, wanted, ours)
}

// The TTL only has to be the file's if all of the values are.
spec fn are_texts_applied(current: Entry, listed: Entry, owned: Entry) -> Bool {
  (every text: Text {
    if listed.has_text(text) {
      current.has_text(text)
    } else {
      not (current.has_text(text) and owned.has_text(text))
    }
  })
    and (current.txt?.ttl == listed.txt?.ttl
      or any text in current.texts() { not listed.has_text(text) })
}

spec fn is_applied_answer(current: Answer?, listed: Answer?, owned: Answer?) -> Bool {
  if listed is not none { current == listed } else { current is none or current != owned }
}

// `listed` has the records in the file. `owned` has those that earlier runs took from it, and the
// ones that are no longer listed get deleted. The names in `apart` have their MX and SRV records
// changed in steps of their own.
pub fn find(zone: Zone, listed: Entries, owned: Entries, apart: Set<Name> = Set()) -> Changes {
  claim if succeeds {
    every step in result.steps { is_allowed(zone, step, listed, owned) }
  }

  claim if succeeds { result.steps.is_empty() == is_applied(zone, listed, owned) }

  var steps = unordered_steps(zone, listed, owned, apart), goal = copy zone
  for step in steps { goal.apply(step) }
  check_policies(goal, listed)
  check_garbled_texts(zone, steps)
  check_aliases(zone, goal, listed)
  check_hosts(goal, listed, steps)

  steps.sort_by(step => position(goal, step).sort_key())
  Changes { goal, steps }
}

fn unordered_steps(zone: Zone, listed: Entries, owned: Entries, apart: Set<Name>) -> List<Step> {
  claim if succeeds {
    every step in result { is_allowed(zone, step, listed, owned) }
  }

  claim if succeeds { result.is_empty() == is_applied(zone, listed, owned) }

  names = names_in(listed, owned)
  var steps = List<Step>()
  for index, name in names {
    invariant steps.is_empty()
      == every done in names[..index] { is_applied_at(zone, done, listed, owned) }

    steps.append(steps_for(zone, name, listed, owned, apart.has(name)))
  }

  steps
}

fn names_in(listed: Entries, owned: Entries) -> List<Name> {
  claim every name: Name { result.has(name) == (listed.has(name) or owned.has(name)) }

  (listed.keys() + owned.keys().filter(name => not listed.has(name))).sorted()
}

// Returns a step that writes the name's records, and then one that deletes, where each is needed.
fn steps_for(
  zone: Zone,
  name: Name,
  listed: Entries,
  owned: Entries,
  is_apart: Bool,
) -> List<Step> {
  claim if succeeds {
    every step in result { is_allowed(zone, step, listed, owned) }
  }

  claim if succeeds {
    result.is_empty() == is_applied_at(zone, name, listed, owned)
  }

  current = zone.entry(name)
  wanted = records.entry_of(listed, name)
  ours = records.entry_of(owned, name)
  final = final_entry(current, wanted, ours)
  if final == current and not listed.has(name) { return [] }
  if zone.is_shared(name, final) { fail Refusal.shared_name(name) }

  interim = interim_entry(current, wanted, final)
  prove is_managed(current, interim, wanted, ours) and is_managed(interim, final, wanted, ours)
  theirs = (zone.spellings.get(name) else []).filter(spelling => {
    current.has_text(spelling.text) and is_theirs(spelling.text, wanted, ours)
  })

  writes = Step { name, before: current, after: interim, theirs }
  deletes = Step { name, before: interim, after: final, theirs }
  prove if writes.before != writes.after { is_allowed(zone, writes, listed, owned) }
  prove is_allowed(zone, deletes, listed, owned)
  prove every step in split(writes, is_apart) { is_allowed(zone, step, listed, owned) } by {
    split_is_allowed(zone, writes, listed, owned, is_apart)
  }

  prove every step in split(deletes, is_apart) { is_allowed(zone, step, listed, owned) } by {
    split_is_allowed(zone, deletes, listed, owned, is_apart)
  }

  split(writes, is_apart) + split(deletes, is_apart)
}

proof fn split_is_allowed(
  zone: Zone,
  whole: Step,
  listed: Entries,
  owned: Entries,
  is_apart: Bool,
) {
  require whole.before == whole.after or is_allowed(zone, whole, listed, owned)

  claim every step in split(whole, is_apart) { is_allowed(zone, step, listed, owned) }
}

fn split(step: Step, is_apart: Bool) -> List<Step> {
  claim result.is_empty() == (step.before == step.after)

  if step.before == step.after { return [] }
  if not is_apart { return [step] }

  halfway = halfway_entry(step.before, step.after)
  if halfway == step.before or halfway == step.after { return [step] }
  if not halfway.has_data() or halfway.cname is not none { return [step] }
  [Step { ..step, after: halfway }, Step { ..step, before: halfway }]
}

// MX and SRV records rely on addresses, so they're the last to be written and the first to go.
fn halfway_entry(before: Entry, after: Entry) -> Entry {
  if (after.mx is none and before.mx is not none)
      or (after.srv is none and before.srv is not none) {
    Entry { ..before, mx: after.mx, srv: after.srv }
  } else {
    Entry { ..after, mx: before.mx, srv: before.srv }
  }
}

fn final_entry(current: Entry, listed: Entry, owned: Entry) -> Entry {
  Entry {
    a: final_answer(current.a, listed.a, owned.a),
    aaaa: final_answer(current.aaaa, listed.aaaa, owned.aaaa),
    cname: final_answer(current.cname, listed.cname, owned.cname),
    mx: final_answer(current.mx, listed.mx, owned.mx),
    srv: final_answer(current.srv, listed.srv, owned.srv),
    txt: final_texts(current, listed, owned),
  }
}

// A record that has left the file is only ours to delete if nobody else has changed it.
fn final_answer(current: Answer?, listed: Answer?, owned: Answer?) -> Answer? {
  if listed is not none { listed } else if current == owned { none } else { current }
}

// Other people's values stay, and while there are any, so does the TTL.
fn final_texts(current: Entry, listed: Entry, owned: Entry) -> Answer? {
  claim are_texts_managed(current.txt, result, listed, owned)
  claim (result == current.txt) == are_texts_applied(current, listed, owned)

  theirs = current.texts().filter(text => is_theirs(text, listed, owned))
  ttl = (try if theirs.is_empty() { listed.txt } else { current.txt }).ttl
  final = Entry { txt: Answer { ttl, values: (theirs + listed.texts()).sorted() } }
  is_same = final.texts_not_in(current).is_empty() and current.texts_not_in(final).is_empty()
  if is_same and current.txt?.ttl == ttl { current.txt } else { final.txt }
}

fn is_theirs(text: Text, listed: Entry, owned: Entry) -> Bool {
  not listed.has_text(text) and not owned.has_text(text)
}

// What a name holds once the file's records are written, while its deletions wait. An alias can't
// overlap with other records, so one replaces the other in the same step.
fn interim_entry(current: Entry, listed: Entry, final: Entry) -> Entry {
  if listed.cname is not none { return final }
  if not listed.has_data() { return current }
  Entry {
    a: listed.a else current.a,
    aaaa: listed.aaaa else current.aaaa,
    cname: final.cname,
    mx: listed.mx else current.mx,
    srv: listed.srv else current.srv,
    txt: if final.only_drops_texts_of(current) { current.txt } else { final.txt },
  }
}

// Each spelling of a text begins with a quote, and then with enough of the text.
fn check_policies(goal: Zone, listed: Entries) {
  for name, entry in listed {
    if entry.txt is none { continue }

    for prefix in policy_prefixes {
      start = "\"{prefix.lower_ascii()}"
      policies = goal.entry(name).texts().filter(text => text.lower_ascii().starts_with(start))
      if policies.size > 1 and policies.any(text => entry.has_text(text)) {
        fail Refusal.two_policies(name, prefix)
      }
    }
  }
}

// A TXT record is written whole, with other people's values in it.
fn check_garbled_texts(zone: Zone, steps: [Step]) {
  for step in steps {
    if zone.garbled.has(step.name) and step.after.txt != step.before.txt {
      fail Refusal.garbled_text(step.name)
    }
  }
}

// The file's aliases have to resolve in the end. Other people's only have to keep their targets.
fn check_aliases(zone: Zone, goal: Zone, listed: Entries) {
  for name, entry in goal.entries {
    target = entry.target() else continue
    if records.entry_of(listed, name).cname is not none {
      match goal.follow(name) {
        :resolves(_) => {}
        :text(_, _) if is_underscored(name) => {}
        :text(end, _) | :dead_end(end) => fail Refusal.no_address(name, end)
        :loops => fail Refusal.alias_loop(name)
      }
    } else if goal.is_dead_end(target, goal.entry(target))
        and goal.entry(target).txt is none
        and not zone.is_dead_end(target, zone.entry(target)) {
      fail Refusal.still_used(target, :alias(name))
    }
  }
}

// The file's hosts need addresses of their own. Those of other people's records only have to keep
// what they have.
fn check_hosts(goal: Zone, listed: Entries, steps: [Step]) {
  for name, entry in listed {
    for Naming { host, record, .. } in entry.namings(name, goal.origin) {
      if not goal.is_fit_host(host) { fail Refusal.no_host_address(record, host) }
    }
  }

  for step in steps {
    if step.effect().strands_host() and goal.record_relying_on(step.name) is some(record) {
      fail Refusal.still_used(step.name, :record(record))
    }
  }
}

// Steps are tried a stage at a time, in this order.
type Stage = addresses_and_texts | mx_and_srv | aliases | new_wildcards | deletions

// Within a stage, a lower `rank` comes first.
data Position { stage: Stage, rank: Int = 0 }

fn Position.sort_key(self) -> (Int, Int) { (Int(@stage), @rank) }

fn position(goal: Zone, step: Step) -> Position {
  if step.effect().is_deletion() { return Position { stage: :deletions } }

  // The deepest come first, so that none answers for a name that a later step hides.
  if is_wildcard(step.name) and not step.before.has_address_or_alias() {
    return Position { stage: :new_wildcards, rank: -step.name.size }
  }

  if step.new_target() is none {
    names_hosts = not step.new_hosts(goal.origin).is_empty()
    return Position { stage: if names_hosts { :mx_and_srv } else { :addresses_and_texts } }
  }

  // An alias comes after those that are nearer to the end of its chain.
  match goal.follow(step.name) {
    :resolves(hops) | :text(_, hops) => Position { stage: :aliases, rank: hops }
    :dead_end(_) | :loops => panic("every listed alias was found to resolve")
  }
}
