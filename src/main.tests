// Stories of `plan` and `apply`. The folder stories/ has the rest, a subject to a file, and its
// harness.tests says how they're run.
import server/scenarios {
  CommandResult, Peers, checkpoint, read_file, run_command, set_peer, wait, write_file,
}
import ./stories/fake_provider { FakeProvider }
import ./stories/harness {
  answer_with, apply, apply_while, both_sites, count_writes, database, expect_no_more_writes,
  expect_old_to_wait_an_hour, expect_to_wait_until, failure, listing_json, new_site, old_site, plan,
  record_json, release, start_with, success, with_provider, without_provider, write_zone,
  writes_of_apply,
}

with scenarios, Peers = FakeProvider {}

// ## Planning

test "plan prints each step, with targets first" {
  with_provider(() => {
    Peers.put("api.example.com 60 A 192.0.2.9")
    write_zone("www 300 CNAME web; web 60 A 192.0.2.2; web 60 A 192.0.2.1; api 60 A 192.0.2.3")
    expect plan() == CommandResult {
      exit_code: 3,
      stdout: """
        Now:
          change api.example.com: 60 A 192.0.2.9 -> 60 A 192.0.2.3
          create web.example.com: 60 A 192.0.2.1 192.0.2.2
          create www.example.com: 300 CNAME web.example.com
        3 steps to take now, and 0 later.

        """,
    }
  })
}

test "the provider's spelling of a record isn't a difference" {
  with_provider(() => {
    Peers.put("Web.Example.com. 60 aaaa 2001:DB8:0:0::2 2001:db8::1")
    Peers.put("www.example.com. 60 CNAME WEB.example.com.")
    Peers.put("WWW.example.com. 60 rrsig signature")
    write_zone("www 60 CNAME web; web 60 AAAA 2001:db8::1; web 60 AAAA 2001:db8::2")
    expect plan() == success("The zone matches the file.")
  })
}

test "a file that would break the zone is refused, with the reason" {
  with_provider(() => {
    Peers.put("mail.example.com 60 TXT hello")
    write_zone("mail 60 CNAME mail.example.net.")
    expect plan()
      == failure(1, "an alias would share the name mail.example.com with another record")
    write_zone("a 60 CNAME b; b 60 CNAME a")
    expect plan() == failure(1, "the alias a.example.com would loop")
    write_zone("a 60 CNAME mail")
    expect plan() == failure(
      1,
      "the alias a.example.com would lead to mail.example.com, which would have no address",
    )
    write_zone("a 60 A")
    expect plan() == failure(1, "line 2: expected NAME TTL TYPE VALUE")
  })
}

test "a line break that isn't a line feed is a mistake, even in a comment, and CRLF isn't" {
  with_provider(() => {
    start_with("a 60 A 192.0.2.1; b 60 A 192.0.2.2")
    bare = "zone example.com # ours\ra 60 A 192.0.2.1\rb 60 A 192.0.2.2\r"
    stray = "zone example.com\na 60 A 192.0.2.1 # web\rb 60 A 192.0.2.2\n"
    carriage_return = "a carriage return (U+000D) needs a line feed straight after it"
    (text, reason) = each(
      (bare, "line 1: {carriage_return}"),
      (stray, "line 2: {carriage_return}"),
      (
        stray.replace("\r", "\u{85}"),
        "line 2: a next-line character (U+0085) can't be in the file",
      ),
      (stray.replace("\r", "\u{2028}"), "line 2: a line separator (U+2028) can't be in the file"),
      (
        stray.replace("\r", "\u{2029}"),
        "line 2: a paragraph separator (U+2029) can't be in the file",
      ),
    )

    write_file("zone.txt", text)
    (since, saved) = (checkpoint(), read_file("state/state.json"))
    for run in [plan(), apply(), release("b")] { expect run == failure(1, reason) }
    expect since.outgoing_calls("POST").is_empty() and read_file("state/state.json") == saved

    write_file("zone.txt", bare.replace("\r", "\r\n"))
    expect apply() == success("The zone matches the file.")
  })
}

test "a form feed or a vertical tab is part of a comment" {
  with_provider(() => {
    Peers.set_clock(0)
    write_zone("a 60 A 192.0.2.1 # one\u{c}two\u{b}three")
    expect apply().exit_code == 0 and Peers.listing() == "a 60 A 192.0.2.1"
  })
}

test "NS records hand a name to other servers, except at the top of the zone" {
  with_provider(() => {
    Peers.put("example.com 60 NS ns.example.net")
    write_zone("www 60 CNAME web.eu")
    expect plan().exit_code == 1
    Peers.put("eu.example.com 60 NS ns.example.net")
    expect plan().exit_code == 3
  })
}

test "steps that wait for each other below a delegation are refused, with the reason" {
  with_provider(() => {
    Peers.put("web.example.com 60 A 192.0.2.1")
    start_with("www 60 CNAME shop.eu; shop.eu 60 CNAME app.eu; app.eu 60 CNAME web")
    Peers.put("eu.example.com 60 NS ns.example.net")
    Peers.delete("web.example.com", "A")
    write_zone("www 60 CNAME app.eu")
    expect apply() == failure(
      1,
      "app.eu.example.com can't be deleted, since shop.eu.example.com would still point at it",
    )
  })
}

// ## Applying

test "a move is made at once, and a later run deletes the old target" {
  with_provider(() => {
    start_with(old_site)
    write_zone(new_site)
    expect apply() == CommandResult {
      exit_code: 3,
      stdout: """
        Now:
          create new.example.com: 60 A 192.0.2.2
          change www.example.com: 300 CNAME old.example.com -> 300 CNAME new.example.com
        Later:
          delete old.example.com: 60 A 192.0.2.1
            waits until 2027-01-06T09:05:01Z, while caches may have www.example.com -> old.example.com
        Took 2 steps. 1 step left, so run again after 2027-01-06T09:05:01Z.

        """,
    }

    wait(299s)
    expect apply().exit_code == 3 and Peers.listing() == both_sites

    wait(1s)
    expect apply() == CommandResult {
      stdout: "Now:\n  delete old.example.com: 60 A 192.0.2.1\nTook 1 step. The zone matches the file.\n",
    }

    expect Peers.listing() == new_site
  })
}

test "a chain is deleted a link at a time, and the plan says what each link waits for" {
  with_provider(() => {
    Peers.set_clock(0)
    start_with("c 300 CNAME b; b 60 CNAME a; a 60 A 192.0.2.1")
    write_zone("")
    expect apply() == CommandResult {
      exit_code: 3,
      stdout: """
        Now:
          delete c.example.com: 300 CNAME b.example.com
        Later:
          delete a.example.com: 60 A 192.0.2.1
            waits until b.example.com no longer points at it, and that has expired from caches
          delete b.example.com: 60 CNAME a.example.com
            waits until 2027-01-06T09:05:00Z, while caches may have c.example.com -> b.example.com
        Took 1 step. 2 steps left, so run again after 2027-01-06T09:05:00Z.

        """,
    }

    Peers.set_clock(300)
    expect writes_of_apply(3) == 1 and Peers.listing() == "a 60 A 192.0.2.1"
    expect_to_wait_until(360)
    expect Peers.listing() == ""
  })
}

test "a wait starts when the provider makes the change, however long its calls take" {
  with_provider(() => {
    start_with(old_site)
    write_zone(new_site)

    // The alias moves in the second call, 40 seconds after the zone was read.
    run = apply_while(:slow(20s))
    expect run.stdout.ends_with("run again after 2027-01-06T09:05:41Z.\n")

    wait(299s)
    expect apply().exit_code == 3 and Peers.listing() == both_sites
    wait(1s)
    expect apply().exit_code == 0 and Peers.listing() == new_site
  })
}

test "once everything is applied, running again makes no writes" {
  with_provider(() => {
    start_with("{old_site}; old 60 AAAA 2001:DB8::0:1; *.shop 5 CNAME CDN.example.net.")
    disk_writes = scenarios.count_writes_containing("example.com")
    expect count_writes(apply) == (success("The zone matches the file."), 0)
    expect scenarios.count_writes_containing("example.com") == disk_writes
  })
}

test "plan writes nothing to the provider, and has nothing to save of an empty zone" {
  with_provider(() => {
    write_zone(old_site)
    (run, writes) = count_writes(plan)
    expect run.exit_code == 3 and writes == 0 and read_file("state/state.json") is none
  })
}

test "plan takes on no records" {
  with_provider(() => {
    Peers.put("web.example.com 60 A 192.0.2.1")
    Peers.put("www.example.com 60 CNAME web.example.com")
    write_zone("web 60 A 192.0.2.1; www 60 CNAME web")
    expect plan().exit_code == 0
    start_with("")
    expect Peers.listing() == "web 60 A 192.0.2.1; www 60 CNAME web"
  })
}

test "emptying the file deletes its own records, and nobody else's" {
  with_provider(() => {
    Peers.put("web.example.com 60 TXT hello")
    Peers.put("web.example.com 60 AAAA ::1")
    Peers.put("adopted.example.com 60 A 192.0.2.5")
    start_with("web 60 A 192.0.2.1; adopted 60 A 192.0.2.5; edited 60 A 192.0.2.6")
    Peers.put("edited.example.com 60 A 192.0.2.7")

    write_zone("")
    run = apply()
    expect run.exit_code == 0
    expect run.stdout.starts_with("Someone else has changed the A record of edited.example.com, so")
    expect Peers.listing() == "edited 60 A 192.0.2.7; web 60 AAAA ::1; web 60 TXT hello"
  })
}

test "a file that's refused changes nothing, and takes on nothing" {
  with_provider(() => {
    Peers.put("theirs.example.com 60 A 192.0.2.9")
    write_zone("theirs 60 A 192.0.2.9; web 60 A 192.0.2.1; a 60 CNAME a")
    expect apply().exit_code == 1
    start_with("")
    expect Peers.listing() == "theirs 60 A 192.0.2.9"
  })
}

test "a move that's called off while it waits keeps the old target" {
  with_provider(() => {
    start_with(old_site)
    write_zone(new_site)
    expect apply().exit_code == 3
    write_zone(old_site)
    expect apply().exit_code == 3
    wait(300s)
    expect apply().exit_code == 0 and Peers.listing() == old_site
  })
}

test "lowering a TTL just before a move doesn't shorten the wait" {
  with_provider(() => {
    start_with(old_site)
    start_with(old_site.replace("300", "5"))
    write_zone(new_site)
    expect apply().exit_code == 3
    wait(299s)
    expect apply().exit_code == 3 and Peers.listing() == both_sites
  })
}

test "a wrong date on this machine doesn't shorten a wait" {
  with_provider(() => {
    start_with(old_site)
    write_zone(new_site)
    scenarios.move_clock(-24h)
    expect apply().exit_code == 3
    scenarios.move_clock(48h)
    expect apply().exit_code == 3 and Peers.listing() == both_sites
  })
}

test "someone else's alias is waited out too, from the run that finds it gone" {
  with_provider(() => {
    start_with("old 60 A 192.0.2.1")
    Peers.put("theirs.example.com 120 CNAME old.example.com")
    write_zone("")
    expect apply() == failure(
      1,
      "old.example.com can't be deleted, since theirs.example.com would still point at it",
    )

    Peers.delete("theirs.example.com", "CNAME")
    expect apply().exit_code == 3
    wait(120s)
    expect apply().exit_code == 0 and Peers.listing() == ""
  })
}

test "a control character in someone else's name is never printed" {
  with_provider(() => {
    Peers.set_clock(0)
    start_with("web 60 A 192.0.2.1")
    alias = "x\u{1b}[2J.example.com"
    Peers.put("{alias} 60 CNAME web.example.com")
    write_zone("")
    expect apply() == failure(
      1,
      `web.example.com can't be deleted, since x\x1b[2j.example.com would still point at it`,
    )

    Peers.delete(alias, "CNAME")
    expect plan() == CommandResult {
      exit_code: 3,
      stdout: """
        Later:
          delete web.example.com: 60 A 192.0.2.1
            waits until 2027-01-06T09:01:00Z, while caches may have x\u{fffd}[2j.example.com -> web.example.com
        0 steps to take now, and 1 later.

        """,
    }
  })
}

test "an alias that only plan saw is waited out" {
  with_provider(() => {
    start_with("old 60 A 192.0.2.1")
    Peers.put("www.example.com 3600 CNAME old.example.com")
    (lines, exit_code) = each(("", 1), ("old 60 A 192.0.2.1", 0))
    write_zone(lines)
    (run, writes) = count_writes(plan)
    expect run.exit_code == exit_code and writes == 0

    Peers.delete("www.example.com", "CNAME")
    expect_old_to_wait_an_hour()
  })
}

test "a step that the provider refuses stops the run, before any alias to it" {
  with_provider(() => {
    write_zone(old_site)
    (status, reason) = each((403, "it wasn't done"), (409, "someone else has changed the zone"))
    (run, writes) = count_writes(() => apply_while(:status(status)))
    expect run.exit_code == 4 and writes == 1
    expect run.stderr.contains("stopped at \"create old.example.com: 60 A 192.0.2.1\": {reason}")
  })
}

test "state that's damaged, or is another zone's, is refused and kept" {
  with_provider(() => {
    start_with(old_site)
    write_file("zone.txt", "zone example.net")
    expect apply() == failure(2, "can't use the state folder: it belongs to the zone example.com")

    write_zone(new_site)
    write_file("state/state.json", "\{")
    expect apply().exit_code == 2 and read_file("state/state.json") == "\{"
    expect Peers.listing() == old_site
  })
}

// ## Signed zones

fn sign(name: Str) {
  Peers.put("{name} 60 RRSIG signature")
  Peers.put("{name} 60 NSEC example.com")
}

test "an alias that has been signed still matches, and can be changed" {
  with_provider(() => {
    start_with("www 60 CNAME cdn.example.net.")
    sign("www.example.com")
    expect_no_more_writes()

    write_zone("www 60 CNAME cdn2.example.net.")
    expect writes_of_apply(0) == 1
    expect Peers.listing()
      == "www 60 CNAME cdn2.example.net; www 60 NSEC example.com; www 60 RRSIG signature"

    Peers.put("www.example.com 60 {each("TXT", "NSEC3PARAM", "DNSKEY", "DS")} hello")
    expect apply()
      == failure(1, "an alias would share the name www.example.com with another record")
  })
}

test "a name's signatures don't keep a wildcard from answering once it's deleted" {
  with_provider(() => {
    Peers.put("*.apps.example.com 60 CNAME shop.example.com")
    Peers.put("shop.example.com 60 CNAME eu.apps.example.com")
    Peers.put("db.eu.apps.example.com 60 A 192.0.2.2")
    sign("db.eu.apps.example.com")
    write_zone(database)
    expect_no_more_writes()

    write_zone("")
    expect apply() == failure(
      1,
      "db.eu.apps.example.com can't be deleted, since the alias *.apps.example.com would then "
        + "answer for eu.apps.example.com, and could loop",
    )
  })
}

// ## Failures before the first write

test "a missing file, setting or command is a mistake in the setup" {
  without_provider(() => {
    expect plan() == failure(2, "\"zone.txt\": no such file or folder")
    write_zone("")
    run = plan()
    expect run.exit_code == 2 and run.stderr.contains("DNS_PROVIDER_URL")
    expect run_command("").exit_code == 2
  })
}

test "a provider that's busy is asked again, but not forever" {
  with_provider(() => {
    write_zone("")
    set_peer("dns", :status(503))
    since = checkpoint()
    run = plan()
    expect run.exit_code == 4 and run.stderr.starts_with("zoneapply: can't read the zone: ")
    expect since.outgoing_calls("GET").size == 4
  })
}

test "a listing that makes no sense is never taken for the zone" {
  with_provider(() => {
    write_zone("")
    answer_with(listing_json(""))
    expect plan().exit_code == 0

    address = record_json("a.example.com", "A", `"192.0.2.1"`)
    sets = each(
      "{address},{address}",
      address.replace("a.example.com", "a.example.net"),
      address.replace("192.0.2.1", "::1"),
      address.replace(`"192.0.2.1"`, ""),
      address.replace(":60,", ":-1,"),
      record_json("a.example.com", "CNAME", `"b.net","c.net"`),
    )
    for body in [listing_json(sets), listing_json("").replace(`,"records":[]`, ""), "<html>"] {
      answer_with(body)
      expect plan().exit_code == 4
    }
  })
}
