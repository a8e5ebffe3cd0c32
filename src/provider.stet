// The DNS provider's HTTP API, which README.md describes.
import json { Json }
import system
import web
import ./records { Answer, Entry, Kind, Name, Ttl }
import ./zones { Zone }

pub type Provider { api: web.Client, origin: Name }

// The version changes whenever anyone changes the zone.
pub data Snapshot { version: Int, zone: Zone }

pub data CannotRead { reason: Text }

data RecordSet { name: Text, label: Text, ttl: Ttl, values: List<Text> }
data Listing { version: Int, records: List<RecordSet> }

RecordSet is Json { label as "type" }
Listing is Json

pub fn connect(origin: Str) -> Provider {
  api = web.from_env(url: "DNS_PROVIDER_URL", bearer: "DNS_PROVIDER_TOKEN")
  Provider { api: web.Client { ..api, timeout: 30s, retry: web.Retry { max_attempts: 4 } }, origin }
}

pub fn Provider.read(self) -> Snapshot {
  call = web.Request { max_body: system.no_limit }
  listing = @api.request("/zones/{@origin}", call).parse_json<Listing>() catch e {
    fail CannotRead { reason: e.operator_message() }
  }

  var zone = Zone { origin: @origin }
  for set in listing.records { add_set(edit zone, set) }
  Snapshot { version: listing.version, zone }
}

fn add_set(edit zone: Zone, set: RecordSet) {
  name = records.normal_name(set.name)
  if not records.is_within(name, zone.origin) { fail set.problem("is outside the zone") }

  kind = Kind.from_label(set.label) else {
    if set.label.equals_no_case_ascii("NS") and name != zone.origin { zone.delegations.add(name) }
    zone.others.add(name)
    return
  }

  edit entry = zone.entries.get_or_insert(name, Entry {})
  if entry.get(kind) is not none { fail set.problem("is listed twice") }
  entry.set(kind, set.answer(kind) else fail set.problem("has values that don't fit its type"))
}

fn RecordSet.answer(self, kind: Kind) -> Answer? {
  var values = Set<Text>()
  for value in @values { values.add(try kind.normal_value(value)) }
  if values.is_empty() or (kind is :cname and values.size > 1) { return none }
  Answer { ttl: @ttl, values: values.keys().sorted() }
}

fn RecordSet.problem(self, what: Str) -> CannotRead {
  CannotRead { reason: "its {@label} record for {@name} {what}" }
}
