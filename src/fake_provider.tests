// A provider for the zone example.com, as README.md describes one. It shares no code with the
// program.
import json { Json }
import server/scenarios { FakeResponse, PeerRequest, Peers }

pub data Record { name: Text, kind: Text, ttl: Int, values: List<Text> }
data Listing { version: Int, records: List<Record> }
data SetName { name: Text, kind: Text }
data Change { version: Int, delete: List<SetName>, put: List<Record> }

pub Record is Json { kind as "type" }
SetName is Json { kind as "type" }
Listing is Json
Change is Json

pub shared type FakeProvider { pub version: Int = 1, pub records: List<Record> = [] }

pub FakeProvider is Peers {
  fn respond(edit self, request: PeerRequest) -> FakeResponse {
    if request.header("authorization") != "Bearer test-token" {
      return FakeResponse { status: 401 }
    }

    match request.route {
      ["GET", "zones", "example.com"] => {
        FakeResponse { body: json.encode(Listing { version: @version, records: @records }) }
      }
      ["POST", "zones", "example.com", "changes"] => {
        @change(json.try_decode<Change>(request.body) else return FakeResponse { status: 400 })
      }
      else => FakeResponse { status: 404 }
    }
  }
}

fn FakeProvider.change(edit self, change: Change) -> FakeResponse {
  if change.version != @version { return FakeResponse { status: 409 } }

  for set in change.delete { expect @take_out(set.name, set.kind) }
  for record in change.put { @store(record) }
  @version += 1
  FakeResponse { body: json.object().put("version", @version).finish() }
}

fn FakeProvider.take_out(edit self, name: Str, kind: Str) -> Bool {
  at = @records.find_where(record => record.name == name and record.kind == kind) else return false
  _ = @records.remove(at)
  true
}

fn FakeProvider.store(edit self, take record: Record) {
  _ = @take_out(record.name, record.kind)
  @records.push(record)
}

// The whole zone, sorted, with semicolons between its records and no ".example.com".
pub fn FakeProvider.listing(self) -> Text {
  lines =
    @records.map(record => "{record.name} {record.ttl} {record.kind} {record.values.join(" ")}")
  lines.sorted().join("; ").replace(".example.com", "")
}

// Someone else writes a record, given as "NAME TTL TYPE VALUE...", with its full name.
pub fn FakeProvider.put(edit self, line: Str) {
  words = line.words().list()
  ttl = words[1].to_int() else panic("a record has a TTL")
  @store(Record { name: words[0], kind: words[2], ttl, values: words[3..].map(word => "{word}") })
  @version += 1
}

// Someone else deletes a record.
pub fn FakeProvider.delete(edit self, name: Str, kind: Str) {
  expect @take_out(name, kind)
  @version += 1
}
