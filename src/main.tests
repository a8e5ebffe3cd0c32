// These tests run the real main against a fake provider, on a simulated disk, network and clock.
// Each begins on 2027-03-01 at 09:00 UTC.
import server/scenarios {
  Behavior, CommandResult, Peers, checkpoint, peer_address, run_command, set_peer,
  set_peer_behavior, write_file,
}
import ./fake_provider { FakeProvider }

with scenarios, Peers = FakeProvider {}

fn with_provider(story: fn()) {
  settings: [Str] = ["DNS_PROVIDER_URL={peer_address("dns")}", "DNS_PROVIDER_TOKEN=test-token"]
  scenarios.run(main, autostart: false, settings: settings, story)
}

// Takes the file's records, with semicolons between them.
fn write_zone(lines: Str) {
  write_file("zone.txt", "zone example.com\n{lines.replace(";", "\n")}")
}

fn plan() -> CommandResult { run_command("plan zone.txt") }

fn failure(exit_code: Int, message: Str) -> CommandResult {
  CommandResult { exit_code, stderr: "zoneapply: {message}\n" }
}

// ## Planning

test "plan prints each step, with targets first" {
  with_provider(() => {
    Peers.put("api.example.com 60 A 192.0.2.9")
    write_zone("www 300 CNAME web; web 60 A 192.0.2.2; web 60 A 192.0.2.1; api 60 A 192.0.2.3")
    expect plan() == CommandResult {
      exit_code: 3,
      stdout: """
        Now:
          change api.example.com: 60 A 192.0.2.9 -> 60 A 192.0.2.3
          create web.example.com: 60 A 192.0.2.1 192.0.2.2
          create www.example.com: 300 CNAME web.example.com
        3 steps to take now, and 0 later.

        """,
    }
  })
}

test "the provider's spelling of a record isn't a difference" {
  with_provider(() => {
    Peers.put("Web.Example.com. 60 aaaa 2001:DB8:0:0::2 2001:db8::1")
    Peers.put("www.example.com. 60 CNAME WEB.example.com.")
    write_zone("www 60 CNAME web; web 60 AAAA 2001:db8::1; web 60 AAAA 2001:db8::2")
    expect plan() == CommandResult { stdout: "The zone matches the file.\n" }
  })
}

test "a file that would break the zone is refused, with the reason" {
  with_provider(() => {
    Peers.put("mail.example.com 60 TXT hello")
    write_zone("mail 60 CNAME mail.example.net.")
    expect plan()
      == failure(1, "an alias would share the name mail.example.com with another record")
    write_zone("a 60 CNAME b; b 60 CNAME a")
    expect plan() == failure(1, "the alias a.example.com would loop")
    write_zone("a 60 CNAME mail")
    expect plan() == failure(
      1,
      "the alias a.example.com would lead to mail.example.com, which would have no address",
    )
    write_zone("a 60 A")
    expect plan() == failure(1, "line 2: expected NAME TTL TYPE VALUE")
  })
}

test "NS records hand a name to other servers, except at the top of the zone" {
  with_provider(() => {
    Peers.put("example.com 60 NS ns.example.net")
    write_zone("www 60 CNAME web.eu")
    expect plan().exit_code == 1
    Peers.put("eu.example.com 60 NS ns.example.net")
    expect plan().exit_code == 3
  })
}

// ## Failures before the first write

test "a missing file, setting or command is a mistake in the setup" {
  scenarios.run(main, autostart: false, () => {
    expect plan() == failure(2, "\"zone.txt\": no such file or folder")
    write_zone("")
    run = plan()
    expect run.exit_code == 2 and run.stderr.contains("DNS_PROVIDER_URL")
    expect run_command("").exit_code == 2
  })
}

test "a provider that's busy is asked again, but not forever" {
  with_provider(() => {
    write_zone("")
    set_peer("dns", :status(503))
    since = checkpoint()
    run = plan()
    expect run.exit_code == 4 and run.stderr.starts_with("zoneapply: can't read the zone: ")
    expect since.outgoing_calls("GET").size == 4
  })
}

test "a listing that makes no sense is never taken for the zone" {
  with_provider(() => {
    write_zone("")
    address = `{"name":"a.example.com","type":"A","ttl":1,"values":["192.0.2.1"]}`
    sets = each(
      "{address},{address}",
      address.replace("a.example.com", "a.example.net"),
      address.replace("192.0.2.1", "::1"),
      address.replace(`"192.0.2.1"`, ""),
      address.replace(":1,", ":-1,"),
      `{"name":"a.example.com","type":"CNAME","ttl":1,"values":["b.net","c.net"]}`,
    )
    for body in ["\{\"version\":1,\"records\":[{sets}]\}", `{"version":1}`, "<html>"] {
      set_peer_behavior("dns", Behavior { body })
      expect plan().exit_code == 4
    }
  })
}
