// Reads the provider's listing of its records as a Zone.
import json { Json }
import ./names { Name, is_within, normal_name }
import ./records { Answer, Entry, HostRecord, Kind, Service, Spelling, Ttl }
import ./zones { Zone }

pub data Listing { version: Int, time: Moment, records: List<RecordSet> }
pub data RecordSet { name: Text, label: Text, ttl: Ttl, values: List<Text> }

pub Listing is Json
pub RecordSet is Json { label as "type" }

pub data BadListing { reason: Text }

// `is_lossy` says that its JSON had half of a surrogate pair somewhere.
pub fn Listing.zone(self, origin: Name, is_lossy: Bool) -> Zone {
  var zone = Zone { origin }
  for set in @records {
    if set.is_signing() { continue }

    name = normal_name(set.name)
    if not is_within(name, origin) { fail set.problem("is outside the zone") }

    add_hosts(edit zone, name, set)
    kind = Kind.from_label(set.label) else {
      zone.others.add(name)
      continue
    }

    match kind {
      :a | :aaaa | :cname => add_once(edit zone, name, kind, set)
      :mx | :srv => merge(edit zone, name, kind, set)
      :txt => add_texts(edit zone, name, set, is_lossy)
    }
  }

  zone
}

// Notes the hosts that an MX, SRV or NS record names, and the name that an NS record delegates. If
// a record is listed twice, the longer TTL counts.
fn add_hosts(edit zone: Zone, name: Name, set: RecordSet) {
  service = Service.from_label(set.label) else return
  if service is :ns and name != zone.origin { zone.delegations.add(name) }

  record = HostRecord { name, service }
  for host in records.hosts_in(set.values, zone.origin) {
    edit ttl = zone.hosts.get_or_insert(host, Map()).get_or_insert(record, set.ttl)
    ttl = max(ttl, set.ttl)
  }
}

// An address or an alias has to make sense, and be listed just once.
fn add_once(edit zone: Zone, name: Name, kind: Kind, set: RecordSet) {
  edit entry = zone.entries.get_or_insert(name, Entry {})
  if entry.get(kind) is not none { fail set.problem("is listed twice") }
  entry.set(kind, set.answer(kind) else fail set.problem("has values that don't fit its type"))
}

// An MX, SRV or TXT record may be listed twice. One with no values only makes its name exist.
fn merge(edit zone: Zone, name: Name, kind: Kind, take set: RecordSet) {
  if zone.entry(name).get(kind) is some(earlier) {
    set.ttl = max(set.ttl, earlier.ttl)
    set.values.extend(earlier.values)
  }

  answer = set.answer(kind) else {
    zone.others.add(name)
    return
  }

  zone.entries.get_or_insert(name, Entry {}).set(kind, answer)
}

// Other people's TXT values have to be sent back as they came, so each is also kept as it's
// written. That can't be done for one with half of a surrogate pair, which has been read as U+FFFD.
fn add_texts(edit zone: Zone, name: Name, set: RecordSet, is_lossy: Bool) {
  merge(edit zone, name, :txt, set)
  for written in set.values {
    text = Kind.txt.normal_value(written) else panic("only an address can be refused")
    zone.spellings.get_or_insert(name, []).push(Spelling { text, written })
    if is_lossy and written.contains("\u{fffd}") { zone.garbled.add(name) }
  }
}

// The provider makes and removes these along with what they sign, so they're no part of a Zone.
fn RecordSet.is_signing(self) -> Bool {
  ["RRSIG", "NSEC", "NSEC3"].any(label => @label.equals_no_case_ascii(label))
}

fn RecordSet.answer(self, kind: Kind) -> Answer? {
  var values = Set<Text>()
  for value in @values { values.add(try kind.normal_value(value)) }
  if values.is_empty() or (kind is :cname and values.size > 1) { return none }
  Answer { ttl: @ttl, values: values.keys().sorted() }
}

fn RecordSet.problem(self, what: Str) -> BadListing {
  BadListing { reason: "its {@label} record for {@name} {what}" }
}
