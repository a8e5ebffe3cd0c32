// The DNS records that this program can write.
import addr
import ./names { Name, is_within, normal_name }
import ./values

// A time to live, in seconds. The range is from RFC 2181.
pub type Ttl = Int where 0 <= it <= 2_147_483_647

// In alphabetical order, which is how steps print them. `numbers` come before the host in a value.
pub table Kind | label: Str | service: Service? | numbers: Size {
  a            | "A"        | none              | 0
  aaaa         | "AAAA"     | none              | 0
  cname        | "CNAME"    | none              | 0
  mx           | "MX"       | :mx               | 1
  srv          | "SRV"      | :srv              | 3
  txt          | "TXT"      | none              | 0
}

// The records of one name and kind, which resolvers cache together. `values` is sorted, and for an
// alias holds just its target.
pub data Answer { ttl: Ttl, values: List<Text> } where values.size > 0

// What one name has of each kind.
pub data Entry {
  a: Answer? = none,
  aaaa: Answer? = none,
  cname: Answer? = none,
  mx: Answer? = none,
  srv: Answer? = none,
  txt: Answer? = none,
}

// What the file can own. A TXT record is shared, so each of its values counts by itself.
pub type Part = record(Kind, Answer) | text(Text)

// A TXT value in its one spelling, and as the provider wrote it.
pub data Spelling { text: Text, written: Text }

pub type Entries = Map<Name, Entry>

// The types of record that send their callers to a host.
pub table Service | label: Str {
  mx              | "MX"
  srv             | "SRV"
  ns              | "NS"
}

pub data HostRecord { name: Name, service: Service }

// `hosts[host][record]` is the TTL with which `record` names `host`.
pub type Hosts = Map<Name, Map<HostRecord, Ttl>>

pub data Naming { host: Name, record: HostRecord, ttl: Ttl }

// What a name's records give those who look it up as a host, from worst to best.
pub type HostAnswer = nothing | alias | address

pub fn HostAnswer.is_worse_than(self, other: HostAnswer) -> Bool { Int(self) < Int(other) }

// What points at a name, and so relies on its having an answer.
pub type Referrer = alias(Name) | record(HostRecord)

pub fn Referrer.name(self) -> Name {
  match self {
    :alias(name) => name
    :record(record) => record.name
  }
}

pub fn Kind.from_label(label: Str) -> Kind? {
  Kind.all.first_where(kind => kind.label.equals_no_case_ascii(label))
}

pub fn Service.from_label(label: Str) -> Service? {
  Service.all.first_where(service => service.label.equals_no_case_ascii(label))
}

// Returns the one spelling of a value, or none if it should be an address and isn't one of this
// kind. Any other value that can't be read is left as it is.
pub fn Kind.normal_value(self, value: Str) -> Text? {
  match self {
    :a | :aaaa => {
      address = try addr.parse(value)
      if (address is :v4(_)) == (self is :a) { "{address}" } else { none }
    }
    :cname => normal_name(value)
    :mx | :srv => values.read_service(value, @numbers) else "{value}"
    :txt => values.read_text(value) else "{value}"
  }
}

pub fn Entry.get(self, kind: Kind) -> Answer? {
  match kind {
    :a => @a
    :aaaa => @aaaa
    :cname => @cname
    :mx => @mx
    :srv => @srv
    :txt => @txt
  }
}

pub fn Entry.set(edit self, kind: Kind, take answer: Answer?) {
  match kind {
    :a => @a = answer
    :aaaa => @aaaa = answer
    :cname => @cname = answer
    :mx => @mx = answer
    :srv => @srv = answer
    :txt => @txt = answer
  }
}

// Code asks this, since it's much quicker than comparing. Claims compare, so that they don't rest
// on it.
pub fn Entry.is_empty(self) -> Bool {
  claim result == (self == Entry {})

  @cname is none and not @has_data()
}

pub fn Entry.texts(self) -> List<Text> { (@txt else return []).values }

pub fn Entry.has_text(self, text: Text) -> Bool { @txt is some(answer) and answer.values.has(text) }

pub fn Entry.texts_not_in(self, other: Entry) -> List<Text> {
  @texts().filter(text => not other.has_text(text))
}

pub fn Entry.only_drops_texts_of(self, earlier: Entry) -> Bool {
  @texts_not_in(earlier).is_empty() and not earlier.texts_not_in(self).is_empty()
}

pub fn Entry.holds(self, part: Part) -> Bool {
  match part {
    :record(kind, answer) => kind is not :txt and @get(kind) == answer
    :text(text) => @has_text(text)
  }
}

// It has this TXT value, or any record of this kind.
pub spec fn Entry.lists(self, part: Part) -> Bool {
  match part {
    :record(kind, _) => @get(kind) is not none
    :text(text) => @has_text(text)
  }
}

pub fn Entry.filter(self, keeps: fn(Part) -> Bool) -> Entry {
  claim every part: Part { result.holds(part) == (@holds(part) and keeps(part)) }

  Entry {
    a: filter_record(:a, @a, keeps),
    aaaa: filter_record(:aaaa, @aaaa, keeps),
    cname: filter_record(:cname, @cname, keeps),
    mx: filter_record(:mx, @mx, keeps),
    srv: filter_record(:srv, @srv, keeps),
    txt: filter_texts(@txt, keeps),
  }
}

fn filter_record(kind: Kind, answer: Answer?, keeps: fn(Part) -> Bool) -> Answer? {
  if keeps(:record(kind, try answer)) { answer } else { none }
}

fn filter_texts(answer: Answer?, keeps: fn(Part) -> Bool) -> Answer? {
  Answer { ttl, values: texts } = try answer
  kept = texts.filter(text => keeps(:text(text)))
  if kept.is_empty() { none } else { Answer { ttl, values: kept } }
}

pub fn Entry.has_address(self) -> Bool { @a is not none or @aaaa is not none }

pub fn Entry.has_address_or_alias(self) -> Bool { @has_address() or @cname is not none }

// Whether it has a record that can't share its name with an alias.
pub fn Entry.has_data(self) -> Bool {
  @has_address() or @mx is not none or @srv is not none or @txt is not none
}

pub fn Entry.host_answer(self) -> HostAnswer {
  if @has_address() { :address } else if @cname is not none { :alias } else { :nothing }
}

pub fn Entry.target(self) -> Name? { (try @cname).values[0] }

pub fn Entry.points_at(self, name: Str) -> Bool {
  @cname is some(alias) and alias.values[0] == name
}

// The hosts at or below `origin` that a record's values name. A value's host is its last word.
pub fn hosts_in(listed: [Text], origin: Str) -> List<Name> {
  listed
    .filter_map(value => normal_name(try value.words().last()))
    .filter(host => is_within(host, origin))
}

// The same for the MX and SRV records of `name`, apart from those that are the same in `except`.
pub fn Entry.namings(self, name: Name, origin: Str, except: Entry = Entry {}) -> List<Naming> {
  var found = List<Naming>()
  for kind in Kind.all {
    service = kind.service else continue
    answer = @get(kind) else continue
    if except.get(kind) == answer { continue }

    for host in hosts_in(answer.values, origin) {
      found.push(Naming { host, record: HostRecord { name, service }, ttl: answer.ttl })
    }
  }

  found
}

// With a `ttl` of none, the record no longer names the host.
pub fn set_ttl(edit hosts: Hosts, host: Name, record: HostRecord, ttl: Ttl?) {
  claim every other: Name, by: HostRecord {
    ttl_in(hosts, other, by)
      == if other == host and by == record { ttl } else { ttl_in(old hosts, other, by) }
  }

  edit naming = hosts.get_or_insert(host, Map())
  if ttl is some(seconds) { naming[record] = seconds } else { naming.swap_remove(record) }
  if naming.is_empty() { hosts.swap_remove(host) }
}

pub fn entry_of(entries: Entries, name: Str) -> Entry { entries.get(name) else Entry {} }

pub spec fn has(entries: Entries, name: Name, part: Part) -> Bool {
  entries.get(name) is some(entry) and entry.holds(part)
}

pub spec fn ttl_in(hosts: Hosts, host: Name, record: HostRecord) -> Ttl? {
  if hosts.get(host) is some(naming) { naming.get(record) } else { none }
}
