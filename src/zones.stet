// A zone as the provider holds it, and the steps that change it.
import ./effects { Effect }
import ./names { Name, ancestors, is_wildcard, is_within, lineage, wildcard_below }
import ./records {
  Answer, Entries, Entry, HostAnswer, HostRecord, Hosts, Kind, Naming, Part, Spelling, Ttl,
}

pub data Zone {
  origin: Name,
  entries: Entries = Map(),
  // The names that have a record of a type that this program can't write, such as NS or CAA.
  others: Set<Name> = Set(),
  // The names below the origin that NS records hand to other servers.
  delegations: Set<Name> = Set(),
  // The names at or below the origin that MX, SRV and NS records point at.
  hosts: Hosts = Map(),
  // Each name's TXT values, as they were listed.
  spellings: Map<Name, List<Spelling>> = Map(),
  // The names with a TXT value that isn't valid Unicode, and so can't be sent back as it came.
  garbled: Set<Name> = Set(),
}

// A change to one name, which the provider makes all at once. `theirs` has other people's TXT
// values there.
pub data Step {
  name: Name,
  before: Entry,
  after: Entry,
  theirs: List<Spelling> = [],
  // The name was released while this step was unanswered, so what it wrote isn't the file's.
  is_released: Bool = false,
}

// Where a chain of aliases ends. `hops` counts the aliases on the way, and `text` is a name with a
// TXT record and no address.
pub type ChainEnd = resolves(hops: Int) | text(Name, hops: Int) | dead_end(Name) | loops

// A wildcard above a name. `branch` is the wildcard's sibling that the name is in, so for
// db.eu.apps under *.apps, it's eu.apps.
pub data Cover { wildcard: Name, branch: Name }

pub fn Step.changed_kinds(self) -> List<Kind> {
  claim every kind: Kind { result.has(kind) == (@before.get(kind) != @after.get(kind)) }

  Kind.all.filter(kind => @before.get(kind) != @after.get(kind))
}

// `sent` has other people's TXT values as they came, each of the record's other values, and no
// more.
pub spec fn Step.is_spelled(self, answer: Answer, sent: [Text]) -> Bool {
  every value: Text {
    sent.has(value)
      == ((any spelling in @theirs { spelling.written == value })
        or (answer.values.has(value) and every spelling in @theirs { spelling.text != value }))
  }
}

// The values of one of this step's records, as they're sent.
pub fn Step.spell(self, kind: Kind, answer: Answer) -> List<Text> {
  claim if kind is :txt { @is_spelled(answer, result) } else { result == answer.values }

  if kind is not :txt { return answer.values }

  ours = answer.values.filter(text => not @theirs.any(spelling => spelling.text == text))
  (ours + @theirs.map(spelling => spelling.written)).sorted()
}

pub spec fn Step.writes(self, name: Name, part: Part) -> Bool {
  @name == name and @after.holds(part) and not @before.holds(part)
}

// The step takes this away, and doesn't replace it with a record of the same kind.
pub spec fn Step.deletes(self, part: Part) -> Bool {
  @before.holds(part) and not @after.lists(part)
}

// The target of the alias that this step writes, if it writes one.
pub fn Step.new_target(self) -> Name? {
  if @after.cname == @before.cname { none } else { @after.target() }
}

pub fn Step.changes_hosts(self) -> Bool { @before.mx != @after.mx or @before.srv != @after.srv }

// The hosts at or below `origin` in the MX and SRV records that this step replaces or deletes.
pub fn Step.old_hosts(self, origin: Str) -> List<Naming> {
  @before.namings(@name, origin, except: @after)
}

// The same for the records that it writes.
pub fn Step.new_hosts(self, origin: Str) -> List<Naming> {
  @after.namings(@name, origin, except: @before)
}

// What the step does to its own name.
pub fn Step.effect(self) -> Effect { Effect { before: @before, after: @after } }

pub fn Step.is_creation(self) -> Bool { @before.is_empty() }

// Whether it gives a wildcard's hosts a better answer than they had.
pub fn Step.improves_wildcard(self) -> Bool {
  is_wildcard(@name) and @before.host_answer().is_worse_than(@after.host_answer())
}

pub fn Zone.entry(self, name: Str) -> Entry { records.entry_of(@entries, name) }

pub fn Zone.has(self, name: Str) -> Bool {
  @entries.get(name) is some(entry) and not entry.is_empty()
}

// The name has this TXT value, and the provider listed it in this way.
pub spec fn Zone.has_spelling(self, name: Name, spelling: Spelling) -> Bool {
  @spellings.get(name) is some(all) and all.has(spelling) and @entry(name).has_text(spelling.text)
}

pub fn Zone.target(self, name: Str) -> Name? { (try @entries.get(name)).target() }

// The TTL with which the record names this host, if it does.
pub fn Zone.host_ttl(self, host: Str, record: HostRecord) -> Ttl? {
  (try @hosts.get(host)).get(record)
}

// This is the `earlier` zone with the step taken, and nothing else changed.
pub spec fn Zone.is_after(self, earlier: Zone, step: Step) -> Bool {
  identical(self, Zone { ..earlier, entries: @entries, hosts: @hosts })
    and (every name: Name {
      @entries.get(name) == if name == step.name { step.after } else { earlier.entries.get(name) }
    })
    and (every naming in step.new_hosts(@origin) {
      records.ttl_in(@hosts, naming.host, naming.record) is not none
    })
    and every host: Name, record: HostRecord {
      records.ttl_in(@hosts, host, record) == records.ttl_in(earlier.hosts, host, record)
        or step.moves(host, record, @origin)
    }
}

pub spec fn Step.moves(self, host: Name, record: HostRecord, origin: Name) -> Bool {
  opaque
  (any naming in @old_hosts(origin) { naming.host == host and naming.record == record })
    or any naming in @new_hosts(origin) { naming.host == host and naming.record == record }
}

pub fn Zone.apply(edit self, step: Step) {
  claim @is_after(old self, step)

  @entries[step.name] = step.after
  for Naming { host, record, .. } in step.old_hosts(@origin) {
    records.set_ttl(edit @hosts, host, record, none)
  }

  for Naming { host, record, ttl } in step.new_hosts(@origin) {
    records.set_ttl(edit @hosts, host, record, ttl)
  }
}

// Whether the zone holds what this step would have left. Other people may have changed their own
// TXT values since, and that record's TTL.
pub fn Zone.shows(self, step: Step) -> Bool {
  claim if result {
    every part: Part {
      if step.writes(step.name, part) { @entry(step.name).holds(part) }
    }
  }

  claim result
    == (step.are_texts_in(@entry(step.name)) and every kind: Kind {
      kind is :txt
        or step.after.get(kind) == step.before.get(kind)
        or step.after.get(kind) == @entry(step.name).get(kind)
    })

  entry = @entry(step.name)
  step.are_texts_in(entry)
    and step.changed_kinds().all(kind => kind is :txt or entry.get(kind) == step.after.get(kind))
}

// Whether `entry` has the TXT values that the step adds and none that it takes out, or its TTL if
// that's all that changes.
fn Step.are_texts_in(self, entry: Entry) -> Bool {
  if @before.txt == @after.txt { return true }

  (added, removed) = (@after.texts_not_in(@before), @before.texts_not_in(@after))
  if added.is_empty() and removed.is_empty() { return entry.txt?.ttl == @after.txt?.ttl }
  added.all(text => entry.has_text(text)) and not removed.any(text => entry.has_text(text))
}

// Whether other servers answer for this name, so that we have to trust it to resolve.
pub fn Zone.is_external(self, name: Str) -> Bool {
  not is_within(name, @origin) or @delegations.any(cut => is_within(name, cut))
}

// Whether a resolver that reached this name would get neither an address nor a way on, if the name
// held `entry`.
pub fn Zone.is_dead_end(self, name: Str, entry: Entry) -> Bool {
  not entry.has_address_or_alias() and not @is_external(name)
}

// Whether the file's records may name this host.
pub fn Zone.is_fit_host(self, host: Str) -> Bool {
  @entry(host).has_address() or @is_external(host)
}

// Whether a record that names this host relies on the zone to answer for it. Below a delegation
// only an NS record does, since the address there is its glue.
pub fn Zone.is_relied_on(self, host: Str, record: HostRecord) -> Bool {
  record.service is :ns or not @is_external(host)
}

// One of the zone's records that relies on it to answer for this host.
pub fn Zone.record_relying_on(self, host: Str) -> HostRecord? {
  (try @hosts.get(host)).keys().first_where(record => @is_relied_on(host, record))
}

// Whether an alias would share this name with another record, if the name held `entry`. The origin
// always has SOA and NS records, whether or not the provider lists them.
pub fn Zone.is_shared(self, name: Str, entry: Entry) -> Bool {
  entry.cname is not none and (entry.has_data() or @others.has(name) or name == @origin)
}

// `created` counts as having records.
pub fn Zone.nearest_wildcard(self, name: Str, created: Str? = none) -> Cover? {
  var branch = name
  for parent in ancestors(name) {
    wildcard = wildcard_below(parent)
    if @has(wildcard) or created == wildcard { return Cover { wildcard, branch } }
    branch = parent
  }

  none
}

// A wildcard only answers in a branch that has no record of any type, at any depth (RFC 4592).
// The entry of `deleted` doesn't count.
pub fn Zone.is_vacant(self, branch: Str, deleted: Str? = none) -> Bool {
  @entries.all((name, entry) => entry.is_empty() or deleted == name or not is_within(name, branch))
    and not @others.any(name => is_within(name, branch))
}

// Every branch that isn't vacant.
pub fn Zone.occupied_branches(self) -> Set<Name> {
  names = @entries.keys().filter(name => @has(name)) + @others.keys()
  Set.of(names.flat_map(name => lineage(name)))
}

// The name whose records answer for this one, which is itself or a wildcard. A wildcard that's
// `created` counts as having records.
pub fn Zone.source_of(self, name: Str, created: Str? = none) -> Name? {
  if @has(name) { return name }

  cover = try @nearest_wildcard(name, created)
  if @is_vacant(cover.branch) { cover.wildcard } else { none }
}

// Unlike the host's own entry, this counts a wildcard that answers for it.
pub fn Zone.host_answer(self, host: Str) -> HostAnswer {
  @entry(@source_of(host) else return :nothing).host_answer()
}

pub fn Zone.follow(self, start: Str) -> ChainEnd {
  var name: Name = start, seen = Set<Name>()
  while @target(name) is some(target) {
    if seen.has(name) { return :loops }
    seen.add(name)
    name = target
  }

  entry = @entry(name)
  if not @is_dead_end(name, entry) { return :resolves(seen.size) }
  if entry.txt is none { :dead_end(name) } else { :text(name, seen.size) }
}

// The names that a resolver asks for in turn. Unlike `follow`, it counts wildcards.
pub fn Zone.route(self, start: Str) -> List<Name> {
  var name: Name = start, asked = Set<Name>()
  while not asked.has(name) {
    asked.add(name)
    if @is_external(name) { break }
    name = @target(@source_of(name) else break) else break
  }

  asked.keys()
}

pub fn Zone.leads_to_address(self, start: Str) -> Bool {
  end = @route(start).last() else panic("a route has its start")
  @is_external(end) or (@source_of(end) is some(source) and @entry(source).has_address())
}
