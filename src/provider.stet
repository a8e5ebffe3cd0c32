// The calls of the DNS provider's HTTP API, which README.md describes.
import json { Json }
import system
import web
import ./listings { Listing, RecordSet }
import ./names { Name }
import ./records { Answer, Kind }
import ./zones { Step, Zone }

pub type Provider { api: web.Client, origin: Name }

// The version changes whenever anyone changes the zone. Every wait is timed by the provider's
// clock, so that a wrong date on the machine that runs this can't cut one short.
// Only this module can make or change one, so it's always a zone that the provider has confirmed.
pub type Snapshot { pub readonly version: Int, pub readonly time: Moment, pub readonly zone: Zone }
pub data Receipt { version: Int, time: Moment }

pub data CannotRead { reason: Text }

// After `conflict` or `refused` the call had no effect, and never will. After `unanswered` it may
// have taken effect, or may still.
pub type WriteFailure = conflict | refused(reason: Text) | unanswered(reason: Text)

data SetName { name: Text, label: Text }
data Change { version: Int, delete: List<SetName> = [], put: List<RecordSet> = [] }

SetName is Json { label as "type" }
Change is Json
Receipt is Json

pub fn WriteFailure.reason(self) -> Text {
  match self {
    :conflict => "someone else has changed the zone, so run again"
    :refused(reason) => "it wasn't done: {reason}"
    :unanswered(reason) => "it may have been done, so run again to check: {reason}"
  }
}

pub fn connect(origin: Str) -> Provider {
  api = web.from_env(url: "DNS_PROVIDER_URL", bearer: "DNS_PROVIDER_TOKEN")
  Provider { api: web.Client { ..api, timeout: 30s, retry: web.Retry { max_attempts: 4 } }, origin }
}

pub fn Provider.read(self) -> Snapshot {
  claim before web.Client.request(_, _, sent) { sent.method == "GET" }
  claim never uses network except [web.Client.request]

  call = web.Request { max_body: system.no_limit }
  (listing, is_lossy) = {
    response = @api.request("/zones/{@origin}", call)
    (response.parse_json<Listing>(), json.has_lone_surrogate(response.body))
  } catch e {
    fail CannotRead { reason: e.operator_message() }
  }

  zone = listing.zone(@origin, is_lossy) catch e { fail CannotRead { reason: e.reason } }
  Snapshot { version: listing.version, time: listing.time, zone }
}

// The change does to the zone what the step says, and nothing else.
spec fn says_just(change: Change, step: Step) -> Bool {
  names_just(change, step)
    and says_of_type(change, step, "A", step.before.a, step.after.a)
    and says_of_type(change, step, "AAAA", step.before.aaaa, step.after.aaaa)
    and says_of_type(change, step, "CNAME", step.before.cname, step.after.cname)
    and says_of_type(change, step, "MX", step.before.mx, step.after.mx)
    and says_of_type(change, step, "SRV", step.before.srv, step.after.srv)
    and says_of_type(change, step, "TXT", step.before.txt, step.after.txt)
}

spec fn names_just(change: Change, step: Step) -> Bool {
  (every set in change.put { set.name == step.name and is_writable(set.label) })
    and every set in change.delete { set.name == step.name and is_writable(set.label) }
}

spec fn is_writable(label: Str) -> Bool { ["A", "AAAA", "CNAME", "MX", "SRV", "TXT"].has(label) }

spec fn says_of_type(
  change: Change,
  step: Step,
  label: Str,
  before: Answer?,
  after: Answer?,
) -> Bool {
  is_put = any set in change.put { set.label == label }
  is_deleted = any set in change.delete { set.label == label }
  is_put == (after != before and after is not none)
    and is_deleted == (after != before and after is none)
    and every set in change.put {
      if set.label == label {
        after is some(answer)
          and set.ttl == answer.ttl
          and if label == "TXT" {
            step.is_spelled(answer, set.values)
          } else {
            set.values == answer.values
          }
      }
    }
}

// Takes a step if the zone is still as in `snapshot`, which then moves on with it.
pub fn Provider.write(self, edit snapshot: Snapshot, step: Step) -> Receipt {
  claim before Provider.send(_, change) {
    change.version == (old snapshot).version and says_just(change, step)
  }

  claim if succeeds {
    snapshot.version == result.version
      and snapshot.time == result.time
      and snapshot.zone.is_after(old snapshot.zone, step)
  } else {
    identical(snapshot, old snapshot)
  }

  claim Provider.send.calls.size <= 1
  claim if succeeds { last Provider.send returned receipt and receipt == result }
  claim never uses network except [Provider.send]

  receipt = @send(change_for(step, snapshot.version))
  snapshot.version = receipt.version
  snapshot.time = receipt.time
  snapshot.zone.apply(step)
  receipt
}

fn change_for(step: Step, version: Int) -> Change {
  claim result.version == version and says_just(result, step)

  var change = Change { version }
  for index, kind in Kind.all {
    invariant every done in Kind.all[..index] {
      says_of_type(change, step, done.label, step.before.get(done), step.after.get(done))
    }

    invariant every later in Kind.all[index..] {
      (every set in change.put { set.label != later.label })
        and every set in change.delete { set.label != later.label }
    }

    if step.after.get(kind) == step.before.get(kind) { continue }
    if step.after.get(kind) is some(answer) {
      values = step.spell(kind, answer)
      change.put.push(RecordSet { name: step.name, label: kind.label, ttl: answer.ttl, values })
    } else {
      change.delete.push(SetName { name: step.name, label: kind.label })
    }
  }

  change
}

// Moves the zone on from `version` with an empty change, so that no earlier call can take effect
// any more. If it has moved on already, that's just as good.
pub fn Provider.fence(self, version: Int) {
  claim before Provider.send(_, change) { change == Change { version } }
  claim if succeeds { Provider.send returned _ or Provider.send failed :conflict }
  claim never uses network except [Provider.send]

  _ = @send(Change { version }) catch :conflict { return }
}

// The client only sends a POST again if it knows that the last attempt had no effect.
fn Provider.send(self, change: Change) -> Receipt {
  claim before web.Client.post_json<Receipt>(_, _, body, _) { body == json.encode(change) }
  claim web.Client.post_json.calls.size <= 1
  claim if succeeds {
    last web.Client.post_json<Receipt> returned receipt and receipt == result
  }

  claim never uses network except [web.Client.post_json]

  @api.post_json<Receipt>("/zones/{@origin}/changes", json.encode(change)) catch e {
    // The client trusts a 503 or 507 with Retry-After, but a gateway may have passed the call on.
    may_be_done = not e.had_no_effect() or e.code.starts_with("5")
    if may_be_done { fail WriteFailure.unanswered(e.operator_message()) }
    if e.code == "409" { fail WriteFailure.conflict }
    fail WriteFailure.refused(e.operator_message())
  }
}
