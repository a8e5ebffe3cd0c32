// A provider for the zone example.com, as README.md describes one. It shares no code with the
// program.
import json { Json }
import server/scenarios { FakeResponse, PeerRequest, Peers }

pub data Record { name: Text, kind: Text, ttl: Int, values: List<Text> }
data Listing { version: Int, records: List<Record> }

pub Record is Json { kind as "type" }
Listing is Json

pub shared type FakeProvider { pub version: Int = 1, pub records: List<Record> = [] }

pub FakeProvider is Peers {
  fn respond(edit self, request: PeerRequest) -> FakeResponse {
    if request.header("authorization") != "Bearer test-token" {
      return FakeResponse { status: 401 }
    }

    match request.route {
      ["GET", "zones", "example.com"] => {
        FakeResponse { body: json.encode(Listing { version: @version, records: @records }) }
      }
      else => FakeResponse { status: 404 }
    }
  }
}

// Someone else writes a record, given as "NAME TTL TYPE VALUE...", with its full name.
pub fn FakeProvider.put(edit self, line: Str) {
  words = line.words().list()
  ttl = words[1].to_int() else panic("a record has a TTL")
  record = Record { name: words[0], kind: words[2], ttl, values: words[3..].map(word => "{word}") }
  @records.retain(other => other.name != record.name or other.kind != record.kind)
  @records.push(record)
  @version += 1
}
