// What the stories share. A story runs the real main against a fake provider, on a simulated disk,
// network and clock. Each begins on 2027-01-06 at 09:00 UTC. The provider's clock runs on from
// there as the story waits, unless `Peers.set_clock` has stopped it.
import server/scenarios {
  Behavior, CommandResult, Peers, checkpoint, peer_address, run_command, set_peer,
  set_peer_behavior, wait, write_file,
}
import ../main
import ../samples
import ./fake_provider { FakeProvider }

with scenarios, Peers = FakeProvider {}

// ## Setting the scene

pub fn with_provider(story: fn()) {
  settings: [Str] = ["DNS_PROVIDER_URL={peer_address("dns")}", "DNS_PROVIDER_TOKEN=test-token"]
  scenarios.run(main.main, autostart: false, settings: settings, () => {
    scenarios.move_clock(fake_provider.start - Clock.now())
    story()
  })
}

// Neither of the provider's settings is given.
pub fn without_provider(story: fn()) { scenarios.run(main.main, autostart: false, story) }

// Takes the file's records, with semicolons between them.
pub fn write_zone(lines: Str, path: Str = "zone.txt") {
  write_file(path, samples.file_text("example.com", lines))
}

// Brings the zone into line with these records, when no step has to wait.
pub fn start_with(lines: Str) {
  write_zone(lines)
  expect apply().exit_code == 0
}

// One record of a listing, as JSON. So are its `values`, which needn't make sense.
pub fn record_json(name: Str, kind: Str, values: Str) -> Text {
  `{"name":"NAME","type":"KIND","ttl":60,"values":[VALUES]}`
    .replace("NAME", name)
    .replace("KIND", kind)
    .replace("VALUES", values)
}

pub fn listing_json(records: Str) -> Text {
  `{"version":1,"time":"2027-01-06T09:00:00Z","records":[RECORDS]}`.replace("RECORDS", records)
}

// Answers each call with this body, for a listing that the fake provider couldn't hold.
pub fn answer_with(body: Str) { set_peer_behavior("dns", Behavior { body }) }

// ## Records that several stories use

pub const old_site = "old 60 A 192.0.2.1; www 300 CNAME old"
pub const new_site = "new 60 A 192.0.2.2; www 300 CNAME new"
pub const both_sites = "new 60 A 192.0.2.2; old 60 A 192.0.2.1; www 300 CNAME new"

pub const mail = "mail 300 A 192.0.2.9"
pub const apps = "*.apps 60 A 192.0.2.1"
pub const database = "db.eu.apps 60 A 192.0.2.2"

// A DKIM key at `target`, and the alias to it.
pub fn dkim_key(target: Str, key: Str) -> Text {
  "s1._domainkey 300 CNAME {target}; {target} 60 TXT \"v=DKIM1; p={key}\""
}

// ## Running the commands

pub fn plan() -> CommandResult { run_command("plan zone.txt --state state") }

pub fn apply() -> CommandResult { run_command("apply zone.txt --state state") }

pub fn release(name: Str) -> CommandResult { run_command("release zone.txt {name} --state state") }

pub const changes_path = "/zones/example.com/changes"

// Runs apply while the provider treats its writes in this way.
pub fn apply_while(response: scenarios.PeerResponse) -> CommandResult {
  set_peer_behavior("dns", Behavior { path: changes_path, response })
  run = apply()
  set_peer("dns", :ok)
  run
}

// Applies these records, and the first call takes effect but isn't answered.
pub fn apply_late(lines: Str) {
  write_zone(lines)
  expect apply_while(:late(1s)).exit_code == 5
  wait(2s)
}

// Runs apply, as a timer would, until no step is left.
pub fn finish() {
  for _ in 0..10 {
    run = apply()
    if run.exit_code == 0 { return }
    expect run.exit_code == 3
    wait(150s)
  }

  expect apply().exit_code == 0
}

// ## Checking what they did

pub fn success(line: Str) -> CommandResult { CommandResult { stdout: "{line}\n" } }

pub fn failure(exit_code: Int, message: Str) -> CommandResult {
  CommandResult { exit_code, stderr: "zoneapply: {message}\n" }
}

pub fn still_named(host: Str, record: Str) -> Text {
  "{host}.example.com can't be deleted, since the {record} would still point at it"
}

// The steps that a run prints under "Now:", as in "create shop".
pub fn steps_of(run: CommandResult) -> List<Text> {
  now = run.stdout.cut_text("Later:").0.lines().filter(line => line.starts_with("  "))
  now.map(line => "{line.cut_text(".example.com").0.trim()}")
}

pub fn texts_at(name: Str) -> List<Text> { (Peers.find(name, "TXT") else return []).values }

// Returns the command's result, and how many writes it sent to the provider.
pub fn count_writes(command: fn() -> CommandResult) -> (CommandResult, Int) {
  since = checkpoint()
  run = command()
  (run, since.outgoing_calls("POST").size)
}

pub fn writes_of_apply(exit_code: Int) -> Int {
  (run, writes) = count_writes(apply)
  expect run.exit_code == exit_code
  writes
}

pub fn expect_no_more_writes() { expect writes_of_apply(0) == 0 }

// Both commands refuse these records for this reason, and write nothing.
pub fn expect_refusal(lines: Str, reason: Str) {
  write_zone(lines)
  expect count_writes(plan) == (failure(1, reason), 0)
  expect count_writes(apply) == (failure(1, reason), 0)
}

// Nothing is written until this many seconds after 09:00, and then the zone matches.
pub fn expect_to_wait_until(seconds: Int) {
  Peers.set_clock(seconds - 1)
  expect writes_of_apply(3) == 0
  Peers.set_clock(seconds)
  expect writes_of_apply(0) == 1
  expect_no_more_writes()
}

// The file's `old` is no longer listed, and someone else's alias to it has just been deleted.
pub fn expect_old_to_wait_an_hour() {
  write_zone("")
  expect apply().exit_code == 3
  wait(3599s)
  expect apply().exit_code == 3 and Peers.listing() == "old 60 A 192.0.2.1"
  wait(1s)
  expect apply().exit_code == 0 and Peers.listing() == ""
}
