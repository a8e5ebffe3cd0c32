// A provider for the zone example.com, as README.md describes one. It shares no code with the
// program, and fails the test at any write that breaks a rule. A name that begins with "theirs" is
// another team's, and so is a TXT value with that word in it.
import json { Json }
import server/scenarios { FakeResponse, PeerRequest, Peers }

pub const start = Moment.from_seconds(1_799_226_000)  // 2027-01-06 at 09:00 UTC

const signature_kinds = ["RRSIG", "NSEC", "NSEC3"]

pub data Record { name: Text, kind: Text, ttl: Int, values: List<Text> }
data Listing { version: Int, time: Moment, records: List<Record> }
pub data SetName { name: Text, kind: Text }
pub data Change { version: Int, delete: List<SetName>, put: List<Record> }

pub Record is Json { kind as "type" }
SetName is Json { kind as "type" }
Listing is Json
Change is Json

// An alias that has been replaced, and that a resolver may have cached.
pub data Former { name: Text, target: Text, until: Moment }

// An MX, SRV or NS record that has been replaced or deleted, and that a resolver may have cached.
pub data FormerRecord { record: Record, until: Moment }

// It gives the next change its own answer, and passes the change on, either at once or when it's
// told to.
pub data Gateway { answer: FakeResponse, holds_call: Bool = false }

pub shared type FakeProvider {
  pub version: Int = 1,
  pub records: List<Record> = [],
  pub former: List<Former> = [],
  pub former_records: List<FormerRecord> = [],
  pub last_listed: List<Record> = [],
  pub first_call: MonotonicTime? = none,
  pub stopped_at: Moment? = none,
  pub is_signed: Bool = false,
  // A change to this name gets a 400.
  pub refused_name: Text? = none,
  pub gateway: Gateway? = none,
  pub held: Change? = none,
}

pub FakeProvider is Peers {
  fn respond(edit self, request: PeerRequest) -> FakeResponse {
    if request.header("authorization") != "Bearer test-token" {
      return FakeResponse { status: 401 }
    }

    now = @time()
    match request.route {
      ["GET", "zones", "example.com"] => {
        @last_listed = @records
        records = @signatures() + @records
        FakeResponse { body: json.encode(Listing { version: @version, time: now, records }) }
      }
      ["POST", "zones", "example.com", "changes"] => {
        change = json.try_decode<Change>(request.body) else return FakeResponse { status: 400 }
        gateway = @gateway.take() else return @change(change, now)
        if gateway.holds_call { @held = change } else { _ = @change(change, now) }
        gateway.answer
      }
      else => FakeResponse { status: 404 }
    }
  }
}

// Returns the status with which the provider answers it.
pub fn FakeProvider.pass_on_held_call(edit self) -> Int {
  change = @held.take() else panic("the gateway is holding a call")
  @change(change, @time()).status
}

// Unlike the program's date, this doesn't jump in a simulation.
fn FakeProvider.time(edit self) -> Moment {
  if @stopped_at is some(time) { return time }

  reading = Clock.monotonic()
  first = @first_call else reading
  @first_call = first
  start + (reading - first)
}

// Stops the clock at this many seconds after the start.
pub fn FakeProvider.set_clock(edit self, seconds: Int) { @stopped_at = start + 1s * seconds }

// Empties the zone and every cache.
pub fn FakeProvider.start_over(edit self, is_signed: Bool) {
  @records = []
  @former = []
  @former_records = []
  @is_signed = is_signed
}

// They come and go with what they sign. An NSEC3 record's name is a hash of the one it stands for.
fn FakeProvider.signatures(self) -> List<Record> {
  if not @is_signed { return [] }

  @records.flat_map(record => signature_kinds.map(kind => Record {
    name: if kind == "NSEC3" { "0p9mhave.{record.name}" } else { record.name },
    kind,
    ttl: record.ttl,
    values: ["{record.kind} {record.name}"],
  }))
}

fn FakeProvider.change(edit self, change: Change, now: Moment) -> FakeResponse {
  if change.version != @version { return FakeResponse { status: 409 } }
  if change.put.any(record => record.name == @refused_name) { return FakeResponse { status: 400 } }

  @former.retain(former => former.until > now)
  @former_records.retain(former => former.until > now)
  their_texts = @their_texts()
  resolved = @names().filter(name => @resolves(name))
  served = @hosts().filter(host => @is_served(host, ["A", "AAAA", "CNAME"]))
  addressed = @hosts().filter(host => @is_served(host, ["A", "AAAA"]))
  glued = @hosts().filter(host => @is_delegated(host) and @has_kind(host, ["A", "AAAA"]))

  for set in change.delete + change.put.map(put => SetName { name: put.name, kind: put.kind }) {
    expect ["A", "AAAA", "CNAME", "MX", "SRV", "TXT"].has(set.kind)
      and not set.name.starts_with("theirs")
    if set.kind == "CNAME" { @keep_cached(set.name, now) }
    if ["MX", "SRV"].has(set.kind)
        and @find(set.name, set.kind) is some(record)
        and record.ttl > 0 {
      @former_records.push(FormerRecord { record, until: now + 1s * record.ttl })
    }
  }

  for set in change.delete { expect @take_out(set.name, set.kind) }
  for record in change.put { @store(record) }
  @version += 1

  expect @their_texts() == their_texts

  // What's written resolves, and shares no name with an alias.
  for record in change.put {
    if ["MX", "SRV"].has(record.kind) {
      for host in hosts_of(record).filter(host => is_below(host, "example.com")) {
        expect @is_delegated(host) or @has_kind(host, ["A", "AAAA"])
      }
    } else if record.kind != "TXT" {
      expect @resolves(record.name)
    }

    here =
      @records.filter(other => other.name == record.name and not signature_kinds.has(other.kind))
    expect here.size == 1 or here.all(other => other.kind != "CNAME")
  }

  // A name that resolved still does, unless no resolver has any answer left for it.
  for name in resolved { expect @resolves(name) or @answers(name).is_empty() }

  // No host loses its answer or its address, and no name server its glue.
  for host in served { expect @is_served(host, ["A", "AAAA", "CNAME"]) }
  for host in addressed { expect @is_served(host, ["A", "AAAA"]) }
  for host in glued { expect @has_kind(host, ["A", "AAAA"]) }

  FakeResponse { body: json.object().put("version", @version).put("time", now).finish() }
}

fn FakeProvider.keep_cached(edit self, name: Str, now: Moment) {
  for record in @records {
    if record.name == name and record.kind == "CNAME" and record.ttl > 0 {
      @former.push(Former { name, target: record.values[0], until: now + 1s * record.ttl })
    }
  }
}

// Each is just as it was written, with its record's name and TTL.
fn FakeProvider.their_texts(self) -> List<Text> {
  @records
    .filter(record => record.kind == "TXT")
    .flat_map(record => record.values.map(value => "{record.name} {record.ttl} {value}"))
    .filter(line => line.contains("theirs"))
    .sorted()
}

fn FakeProvider.names(self) -> List<Text> {
  @records.map(record => record.name) + @former.map(former => former.name)
}

// Each answer that a resolver may get for a name: the target of an alias, or "an address".
fn FakeProvider.answers(self, name: Str) -> List<Text> {
  @live_answers(name) + @former.filter(former => former.name == name).map(former => former.target)
}

fn FakeProvider.live_answers(self, name: Str) -> List<Text> {
  var answers = List<Text>()
  for record in @records {
    if record.name != name { continue }
    if record.kind == "CNAME" { answers.push(record.values[0]) }
    if record.kind == "A" or record.kind == "AAAA" { answers.push("an address") }
  }

  answers
}

// Whether every answer leads out of the zone or to an address, whichever parts of it are cached. A
// TXT record will do for a name with an underscore.
fn FakeProvider.resolves(self, name: Str) -> Bool {
  @leads_on(name, takes_text: name.split('.').any(label => label.starts_with("_")))
}

fn FakeProvider.leads_on(self, name: Str, takes_text: Bool, hops: Int = 0) -> Bool {
  if not name.ends_with("example.com") { return true }
  ends_here = takes_text and hops > 0 and @has_kind(name, ["TXT"])
  if hops > 8 or (hops > 0 and @live_answers(name).is_empty() and not ends_here) { return false }

  answers = @answers(name)
  (ends_here or not answers.is_empty())
    and answers.all(answer => @leads_on(answer, takes_text, hops + 1))
}

// The hosts that a resolver may be sent to, and that it takes this zone's word for.
fn FakeProvider.hosts(self) -> List<Text> {
  var hosts = List<Text>()
  for record in @records + @former_records.map(former => former.record) {
    if not ["MX", "SRV", "NS"].has(record.kind) { continue }
    hosts.append(hosts_of(record).filter(host => record.kind == "NS" or not @is_delegated(host)))
  }

  hosts
}

fn hosts_of(record: Record) -> List<Text> {
  record.values.filter_map(value => (try value.words().last()).trim_suffix(".").lower_ascii())
}

pub fn FakeProvider.find(self, name: Str, kind: Str) -> Record? {
  @records.first_where(record => record.name == name and record.kind == kind)
}

fn FakeProvider.is_delegated(self, name: Str) -> Bool {
  @records.any(record => {
    record.kind == "NS" and record.name != "example.com" and is_below(name, record.name)
  })
}

fn is_below(name: Str, ancestor: Str) -> Bool {
  ".{name.trim_suffix(".")}".ends_with(".{ancestor}")
}

// As RFC 4592 puts it, a name that doesn't exist takes the records of the wildcard just below its
// closest ancestor that does.
fn FakeProvider.is_served(self, name: Str, kinds: [Str]) -> Bool {
  var encloser = name
  while not @records.any(record => is_below(record.name, encloser)) {
    encloser = encloser.cut('.').1 else return false
  }

  @has_kind(if encloser == name { "{name}" } else { "*.{encloser}" }, kinds)
}

fn FakeProvider.has_kind(self, name: Str, kinds: [Str]) -> Bool {
  @records.any(record => record.name == name and kinds.has(record.kind))
}

// A record that someone else replaces or deletes has to be waited out if the last run saw it.
fn FakeProvider.retire(edit self, name: Str, kind: Str) {
  record = @find(name, kind) else return
  if ["MX", "SRV", "NS"].has(kind) and @last_listed.has(record) {
    until = @time() + 1s * record.ttl
    @former_records.push(FormerRecord { record, until })
  }
}

fn FakeProvider.take_out(edit self, name: Str, kind: Str) -> Bool {
  at = @records.find_where(record => record.name == name and record.kind == kind) else return false
  _ = @records.remove(at)
  true
}

fn FakeProvider.store(edit self, take record: Record) {
  _ = @take_out(record.name, record.kind)
  @records.push(record)
}

// The whole zone, sorted, with semicolons between its records and no ".example.com".
pub fn FakeProvider.listing(self) -> Text {
  lines =
    @records.map(record => "{record.name} {record.ttl} {record.kind} {record.values.join(" ")}")
  lines.sorted().join("; ").replace(".example.com", "")
}

// Someone else writes a record, given as "NAME TTL TYPE VALUE...", with its full name. The values
// of an MX, SRV or TXT record have commas between them.
pub fn FakeProvider.put(edit self, line: Str) {
  words = line.words().list()
  ttl = words[1].to_int() else panic("a record has a TTL")
  separator = if ["MX", "SRV", "TXT"].has(words[2]) { ", " } else { " " }
  values = words[3..].join(" ").split_text(separator).map(value => "{value}")
  @retire(words[0], words[2])
  @store(Record { name: words[0], kind: words[2], ttl, values })
  @version += 1
}

// Someone else leaves a name with exactly these TXT values, which may be none.
pub fn FakeProvider.put_texts(edit self, name: Str, values: [Text], ttl: Int = 60) {
  if values.is_empty() {
    if @find(name, "TXT") is not none { @delete(name, "TXT") }
    return
  }

  @store(Record { name, kind: "TXT", ttl, values })
  @version += 1
}

// Someone else deletes a record. An alias has to be waited out if any run could have seen it.
pub fn FakeProvider.delete(edit self, name: Str, kind: Str) {
  if kind == "CNAME" and @last_listed.any(record => record.name == name and @records.has(record)) {
    @keep_cached(name, @time())
  }

  @retire(name, kind)
  expect @take_out(name, kind)
  @version += 1
}
