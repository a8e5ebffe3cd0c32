// Stories of the commands. stories/harness.tests says how they're run.
import sim
import tasks
import server/scenarios {
  Behavior, CommandResult, Peers, checkpoint, read_file, run_command, set_peer, set_peer_behavior,
  wait, write_file,
}
import ./stories/fake_provider { FakeProvider, Gateway, Record }
import ./stories/harness {
  apply, apply_late, apply_while, apps, both_sites, changes_path, database, expect_no_more_writes,
  expect_old_to_wait_an_hour, expect_refusal, expect_to_wait_until, failure, finish, mail, new_site,
  old_site, plan, release, start_with, steps_of, still_named, success, texts_at, with_provider,
  without_provider, write_key, write_zone, writes_of_apply,
}

with scenarios, Peers = FakeProvider {}

// ## Planning

test "plan prints each step, with targets first" {
  with_provider(() => {
    Peers.put("api.example.com 60 A 192.0.2.9")
    write_zone("www 300 CNAME web; web 60 A 192.0.2.2; web 60 A 192.0.2.1; api 60 A 192.0.2.3")
    expect plan() == CommandResult {
      exit_code: 3,
      stdout: """
        Now:
          change api.example.com: 60 A 192.0.2.9 -> 60 A 192.0.2.3
          create web.example.com: 60 A 192.0.2.1 192.0.2.2
          create www.example.com: 300 CNAME web.example.com
        3 steps to take now, and 0 later.

        """,
    }
  })
}

test "the provider's spelling of a record isn't a difference" {
  with_provider(() => {
    Peers.put("Web.Example.com. 60 aaaa 2001:DB8:0:0::2 2001:db8::1")
    Peers.put("www.example.com. 60 CNAME WEB.example.com.")
    Peers.put("WWW.example.com. 60 rrsig signature")
    write_zone("www 60 CNAME web; web 60 AAAA 2001:db8::1; web 60 AAAA 2001:db8::2")
    expect plan() == CommandResult { stdout: "The zone matches the file.\n" }
  })
}

test "a file that would break the zone is refused, with the reason" {
  with_provider(() => {
    Peers.put("mail.example.com 60 TXT hello")
    write_zone("mail 60 CNAME mail.example.net.")
    expect plan()
      == failure(1, "an alias would share the name mail.example.com with another record")
    write_zone("a 60 CNAME b; b 60 CNAME a")
    expect plan() == failure(1, "the alias a.example.com would loop")
    write_zone("a 60 CNAME mail")
    expect plan() == failure(
      1,
      "the alias a.example.com would lead to mail.example.com, which would have no address",
    )
    write_zone("a 60 A")
    expect plan() == failure(1, "line 2: expected NAME TTL TYPE VALUE")
  })
}

test "a line break that isn't a line feed is a mistake, even in a comment, and CRLF isn't" {
  with_provider(() => {
    start_with("a 60 A 192.0.2.1; b 60 A 192.0.2.2")
    bare = "zone example.com # ours\ra 60 A 192.0.2.1\rb 60 A 192.0.2.2\r"
    stray = "zone example.com\na 60 A 192.0.2.1 # web\rb 60 A 192.0.2.2\n"
    carriage_return = "a carriage return (U+000D) needs a line feed straight after it"
    (text, reason) = each(
      (bare, "line 1: {carriage_return}"),
      (stray, "line 2: {carriage_return}"),
      (
        stray.replace("\r", "\u{85}"),
        "line 2: a next-line character (U+0085) can't be in the file",
      ),
      (stray.replace("\r", "\u{2028}"), "line 2: a line separator (U+2028) can't be in the file"),
      (
        stray.replace("\r", "\u{2029}"),
        "line 2: a paragraph separator (U+2029) can't be in the file",
      ),
    )

    write_file("zone.txt", text)
    (since, saved) = (checkpoint(), read_file("state/state.json"))
    for run in [plan(), apply(), release("b")] { expect run == failure(1, reason) }
    expect since.outgoing_calls("POST").is_empty() and read_file("state/state.json") == saved

    write_file("zone.txt", bare.replace("\r", "\r\n"))
    expect apply() == success("The zone matches the file.")
  })
}

test "a form feed or a vertical tab is part of a comment" {
  with_provider(() => {
    Peers.set_clock(0)
    write_zone("a 60 A 192.0.2.1 # one\u{c}two\u{b}three")
    expect apply().exit_code == 0 and Peers.listing() == "a 60 A 192.0.2.1"
  })
}

test "NS records hand a name to other servers, except at the top of the zone" {
  with_provider(() => {
    Peers.put("example.com 60 NS ns.example.net")
    write_zone("www 60 CNAME web.eu")
    expect plan().exit_code == 1
    Peers.put("eu.example.com 60 NS ns.example.net")
    expect plan().exit_code == 3
  })
}

test "steps that wait for each other below a delegation are refused, with the reason" {
  with_provider(() => {
    Peers.put("web.example.com 60 A 192.0.2.1")
    start_with("www 60 CNAME shop.eu; shop.eu 60 CNAME app.eu; app.eu 60 CNAME web")
    Peers.put("eu.example.com 60 NS ns.example.net")
    Peers.delete("web.example.com", "A")
    write_zone("www 60 CNAME app.eu")
    expect apply() == failure(
      1,
      "app.eu.example.com can't be deleted, since shop.eu.example.com would still point at it",
    )
  })
}

// ## Applying

test "a move is made at once, and a later run deletes the old target" {
  with_provider(() => {
    start_with(old_site)
    write_zone(new_site)
    expect apply() == CommandResult {
      exit_code: 3,
      stdout: """
        Now:
          create new.example.com: 60 A 192.0.2.2
          change www.example.com: 300 CNAME old.example.com -> 300 CNAME new.example.com
        Later:
          delete old.example.com: 60 A 192.0.2.1
            waits until 2027-03-01T09:05:01Z, while caches may have www.example.com -> old.example.com
        Took 2 steps. 1 step left, so run again after 2027-03-01T09:05:01Z.

        """,
    }

    wait(299s)
    expect apply().exit_code == 3 and Peers.listing() == both_sites

    wait(1s)
    expect apply() == CommandResult {
      stdout: "Now:\n  delete old.example.com: 60 A 192.0.2.1\nTook 1 step. The zone matches the file.\n",
    }

    expect Peers.listing() == new_site
  })
}

test "a chain is deleted a link at a time, and the plan says what each link waits for" {
  with_provider(() => {
    Peers.set_clock(0)
    start_with("c 300 CNAME b; b 60 CNAME a; a 60 A 192.0.2.1")
    write_zone("")
    expect apply() == CommandResult {
      exit_code: 3,
      stdout: """
        Now:
          delete c.example.com: 300 CNAME b.example.com
        Later:
          delete a.example.com: 60 A 192.0.2.1
            waits until b.example.com no longer points at it, and that has expired from caches
          delete b.example.com: 60 CNAME a.example.com
            waits until 2027-01-06T09:05:00Z, while caches may have c.example.com -> b.example.com
        Took 1 step. 2 steps left, so run again after 2027-01-06T09:05:00Z.

        """,
    }

    Peers.set_clock(300)
    expect writes_of_apply(3) == 1 and Peers.listing() == "a 60 A 192.0.2.1"
    expect_to_wait_until(360)
    expect Peers.listing() == ""
  })
}

test "a wait starts when the provider makes the change, however long its calls take" {
  with_provider(() => {
    start_with(old_site)
    write_zone(new_site)

    // The alias moves in the second call, 40 seconds after the zone was read.
    run = apply_while(:slow(20s))
    expect run.stdout.ends_with("run again after 2027-03-01T09:05:41Z.\n")

    wait(299s)
    expect apply().exit_code == 3 and Peers.listing() == both_sites
    wait(1s)
    expect apply().exit_code == 0 and Peers.listing() == new_site
  })
}

test "once everything is applied, running again makes no writes" {
  with_provider(() => {
    start_with("{old_site}; old 60 AAAA 2001:DB8::0:1; *.shop 5 CNAME CDN.example.net.")
    since = checkpoint()
    disk_writes = scenarios.count_writes_containing("example.com")
    expect apply() == CommandResult { stdout: "The zone matches the file.\n" }
    expect since.outgoing_calls("POST").is_empty()
    expect scenarios.count_writes_containing("example.com") == disk_writes
  })
}

test "plan writes nothing to the provider, and has nothing to save of an empty zone" {
  with_provider(() => {
    write_zone(old_site)
    since = checkpoint()
    expect plan().exit_code == 3
    expect since.outgoing_calls("POST").is_empty() and read_file("state/state.json") is none
  })
}

test "plan takes on no records" {
  with_provider(() => {
    Peers.put("web.example.com 60 A 192.0.2.1")
    Peers.put("www.example.com 60 CNAME web.example.com")
    write_zone("web 60 A 192.0.2.1; www 60 CNAME web")
    expect plan().exit_code == 0
    start_with("")
    expect Peers.listing() == "web 60 A 192.0.2.1; www 60 CNAME web"
  })
}

test "emptying the file deletes its own records, and nobody else's" {
  with_provider(() => {
    Peers.put("web.example.com 60 TXT hello")
    Peers.put("web.example.com 60 AAAA ::1")
    Peers.put("adopted.example.com 60 A 192.0.2.5")
    start_with("web 60 A 192.0.2.1; adopted 60 A 192.0.2.5; edited 60 A 192.0.2.6")
    Peers.put("edited.example.com 60 A 192.0.2.7")

    write_zone("")
    run = apply()
    expect run.exit_code == 0
    expect run.stdout.starts_with("Someone else has changed the A record of edited.example.com, so")
    expect Peers.listing() == "edited 60 A 192.0.2.7; web 60 AAAA ::1; web 60 TXT hello"
  })
}

test "a file that's refused changes nothing, and takes on nothing" {
  with_provider(() => {
    Peers.put("theirs.example.com 60 A 192.0.2.9")
    write_zone("theirs 60 A 192.0.2.9; web 60 A 192.0.2.1; a 60 CNAME a")
    expect apply().exit_code == 1
    start_with("")
    expect Peers.listing() == "theirs 60 A 192.0.2.9"
  })
}

test "a move that's called off while it waits keeps the old target" {
  with_provider(() => {
    start_with(old_site)
    write_zone(new_site)
    expect apply().exit_code == 3
    write_zone(old_site)
    expect apply().exit_code == 3
    wait(300s)
    expect apply().exit_code == 0 and Peers.listing() == old_site
  })
}

test "lowering a TTL just before a move doesn't shorten the wait" {
  with_provider(() => {
    start_with(old_site)
    start_with(old_site.replace("300", "5"))
    write_zone(new_site)
    expect apply().exit_code == 3
    wait(299s)
    expect apply().exit_code == 3 and Peers.listing() == both_sites
  })
}

test "a wrong date on this machine doesn't shorten a wait" {
  with_provider(() => {
    start_with(old_site)
    write_zone(new_site)
    scenarios.move_clock(-24h)
    expect apply().exit_code == 3
    scenarios.move_clock(48h)
    expect apply().exit_code == 3 and Peers.listing() == both_sites
  })
}

test "someone else's alias is waited out too, from the run that finds it gone" {
  with_provider(() => {
    start_with("old 60 A 192.0.2.1")
    Peers.put("theirs.example.com 120 CNAME old.example.com")
    write_zone("")
    expect apply() == failure(
      1,
      "old.example.com can't be deleted, since theirs.example.com would still point at it",
    )

    Peers.delete("theirs.example.com", "CNAME")
    expect apply().exit_code == 3
    wait(120s)
    expect apply().exit_code == 0 and Peers.listing() == ""
  })
}

test "a control character in someone else's name is never printed" {
  with_provider(() => {
    Peers.set_clock(0)
    start_with("web 60 A 192.0.2.1")
    alias = "x\u{1b}[2J.example.com"
    Peers.put("{alias} 60 CNAME web.example.com")
    write_zone("")
    expect apply() == failure(
      1,
      `web.example.com can't be deleted, since x\x1b[2j.example.com would still point at it`,
    )

    Peers.delete(alias, "CNAME")
    expect plan() == CommandResult {
      exit_code: 3,
      stdout: """
        Later:
          delete web.example.com: 60 A 192.0.2.1
            waits until 2027-01-06T09:01:00Z, while caches may have x\u{fffd}[2j.example.com -> web.example.com
        0 steps to take now, and 1 later.

        """,
    }
  })
}

test "an alias that only plan saw is waited out" {
  with_provider(() => {
    start_with("old 60 A 192.0.2.1")
    Peers.put("www.example.com 3600 CNAME old.example.com")
    (lines, exit_code) = each(("", 1), ("old 60 A 192.0.2.1", 0))
    write_zone(lines)
    since = checkpoint()
    expect plan().exit_code == exit_code and since.outgoing_calls("POST").is_empty()

    Peers.delete("www.example.com", "CNAME")
    expect_old_to_wait_an_hour()
  })
}

test "a step that the provider refuses stops the run, before any alias to it" {
  with_provider(() => {
    write_zone(old_site)
    (status, reason) = each((403, "it wasn't done"), (409, "someone else has changed the zone"))
    set_peer_behavior("dns", Behavior { path: changes_path, response: :status(status) })

    since = checkpoint()
    run = apply()
    expect run.exit_code == 4 and since.outgoing_calls("POST").size == 1
    expect run.stderr.contains("stopped at \"create old.example.com: 60 A 192.0.2.1\": {reason}")
  })
}

test "state that's damaged, or is another zone's, is refused and kept" {
  with_provider(() => {
    start_with(old_site)
    write_file("zone.txt", "zone example.net")
    expect apply() == failure(2, "can't use the state folder: it belongs to the zone example.com")

    write_zone(new_site)
    write_file("state/state.json", "\{")
    expect apply().exit_code == 2 and read_file("state/state.json") == "\{"
    expect Peers.listing() == old_site
  })
}

// ## Wildcards

test "a name that would hide an alias's target from a wildcard is refused, and then waits" {
  with_provider(() => {
    start_with(apps)
    Peers.put("shop.example.com 120 CNAME eu.apps.example.com")
    write_zone("{apps}; {database}")
    expect apply() == failure(
      1,
      "db.eu.apps.example.com can't be created, since a wildcard would stop answering for "
        + "eu.apps.example.com, which shop.example.com points at",
    )

    Peers.delete("shop.example.com", "CNAME")
    expect apply().exit_code == 3
    wait(119s)
    expect apply().exit_code == 3 and Peers.listing() == apps
    wait(1s)
    expect apply().exit_code == 0 and Peers.listing() == "{apps}; {database}"
  })
}

test "a name waits for an alias that's still in the zone, and the plan says what it would hide" {
  with_provider(() => {
    Peers.set_clock(0)
    start_with("* 60 A 192.0.2.1; eu 60 A 192.0.2.1; app 60 CNAME eu; www 300 CNAME app")
    Peers.delete("eu.example.com", "A")
    write_zone("* 60 A 192.0.2.1; db.eu 60 A 192.0.2.2")
    expect plan() == CommandResult {
      exit_code: 3,
      stdout: """
        Now:
          delete www.example.com: 300 CNAME app.example.com
        Later:
          create db.eu.example.com: 60 A 192.0.2.2
            waits while app.example.com points at eu.example.com, which it would hide from a wildcard
          delete app.example.com: 60 CNAME eu.example.com
            waits until 2027-01-06T09:05:00Z, while caches may have www.example.com -> app.example.com
        1 step to take now, and 2 later.

        """,
    }
  })
}

test "a name that waits holds up the record that names it, and that name's next step" {
  with_provider(() => {
    Peers.set_clock(0)
    start_with("* 60 A 192.0.2.1; eu 60 A 192.0.2.1; www 60 CNAME eu; a 60 SRV 0 0 0 .")
    Peers.delete("eu.example.com", "A")
    write_zone("* 60 A 192.0.2.1; a 60 MX 1 db.eu; db.eu 60 A 192.0.2.2")
    expect apply() == CommandResult {
      exit_code: 3,
      stdout: """
        Now:
          delete www.example.com: 60 CNAME eu.example.com
        Later:
          create db.eu.example.com: 60 A 192.0.2.2
            waits until 2027-01-06T09:01:00Z, while caches may have www.example.com -> eu.example.com
          create a.example.com: 60 MX 1 db.eu.example.com
            waits for the steps that make db.eu.example.com ready
          delete a.example.com: 60 SRV 0 0 0 .
            waits for an earlier step at this name
        Took 1 step. 3 steps left, so run again after 2027-01-06T09:01:00Z.

        """,
    }

    Peers.set_clock(60)
    run = apply()
    expect run.exit_code == 0 and steps_of(run) == ["create db.eu", "create a", "delete a"]
  })
}

test "a target that would be hidden can be given its own record, which goes first" {
  with_provider(() => {
    start_with(apps)
    Peers.put("shop.example.com 120 CNAME eu.apps.example.com")
    write_zone("{apps}; {database}; eu.apps 60 A 192.0.2.1")
    expect apply() == CommandResult {
      stdout: """
        Now:
          create eu.apps.example.com: 60 A 192.0.2.1
          create db.eu.apps.example.com: 60 A 192.0.2.2
        Took 2 steps. The zone matches the file.

        """,
    }
  })
}

test "a wildcard's TXT record can't be hidden from an alias, and answers for no host" {
  with_provider(() => {
    Peers.put("*.apps.example.com 60 TXT hello")
    Peers.put("example.com 60 MX 10 us.apps.example.com")
    Peers.put("_key.example.com 60 CNAME eu.apps.example.com")
    start_with("db.us.apps 60 A 192.0.2.2")
    expect_refusal(
      database,
      "db.eu.apps.example.com can't be created, since a wildcard would stop answering for "
        + "eu.apps.example.com, which _key.example.com points at",
    )
  })
}

test "a new name is waited out as an alias that a wildcard used to be" {
  with_provider(() => {
    start_with("* 300 CNAME web; web 60 A 192.0.2.1")
    start_with("* 300 CNAME cdn.example.net.; web 60 A 192.0.2.1")
    write_zone("* 300 CNAME cdn.example.net.; web 60 CNAME new; new 60 A 192.0.2.2")

    // Whether or not the call that creates `new` is answered.
    (response, exit_code) = each((scenarios.PeerResponse.ok, 3), (:late(1s), 5))
    expect apply_while(response).exit_code == exit_code
    wait(2s)
    expect apply().stdout.contains("while caches may have new.example.com ->")
    wait(300s)
    expect apply().exit_code == 0
  })
}

test "a name that someone else creates is waited out as the wildcard's alias that it was" {
  with_provider(() => {
    start_with("* 300 CNAME web; web 60 A 192.0.2.1")
    Peers.put("new.example.com 60 A 192.0.2.2")
    write_zone("* 300 CNAME web; web 60 CNAME new")
    expect apply().stdout.contains("while caches may have new.example.com -> web.example.com")
    wait(299s)
    expect apply().exit_code == 3
    wait(1s)
    expect apply().exit_code == 0
  })
}

test "a name isn't taken for new by the first run, or by one whose state has no names" {
  with_provider(() => {
    Peers.put("*.example.com 300 CNAME web.example.com")
    Peers.put("web.example.com 60 CNAME cdn.example.net")
    Peers.put("new.example.com 60 A 192.0.2.2")
    if each(false, true) {
      write_file(
        "state/state.json",
        `{"origin":"example.com","owned":{},"aliases":{},"caches":{"expiries":{}},"unanswered":[]}`,
      )
    }

    start_with("web 60 CNAME new")
  })
}

test "a name with only an MX record is taken for new, unless older state couldn't have had it" {
  with_provider(() => {
    Peers.put("*.example.com 300 CNAME web.example.com")
    start_with("web 60 A 192.0.2.1")
    is_older = each(false, true)
    if is_older {
      saved = read_file("state/state.json") else panic("apply saved the state")
      write_file("state/state.json", saved.replace(`"has_all_names":true,`, ""))
    }

    Peers.put("new.example.com 60 MX 10 mx.example.net")
    write_zone("web 60 CNAME new; new 60 A 192.0.2.2")
    expect apply().exit_code == if is_older { 0 } else { 3 }
  })
}

test "an alias can follow someone else's wildcard to its new target at once" {
  with_provider(() => {
    start_with(old_site)
    Peers.put("*.example.com 300 CNAME old.example.com")
    Peers.put("new.example.com 60 A 192.0.2.2")
    Peers.put("*.example.com 300 CNAME new.example.com")
    start_with("old 60 A 192.0.2.1; www 300 CNAME new")
  })
}

test "an alias waits for a new target that a wildcard was seen to loop through" {
  with_provider(() => {
    Peers.put("*.example.com 300 CNAME new.example.com")
    start_with("")
    Peers.put("new.example.com 60 A 192.0.2.2")
    write_zone("www 60 CNAME new")
    expect apply().stdout.contains("while caches may have new.example.com -> new.example.com")
    wait(300s)
    expect apply().exit_code == 0
  })
}

test "a deletion that would make other people's aliases loop through a wildcard is refused" {
  with_provider(() => {
    start_with(database)
    Peers.put("*.apps.example.com 60 CNAME shop.example.com")
    Peers.put("shop.example.com 60 CNAME eu.apps.example.com")
    write_zone("")
    expect apply() == failure(
      1,
      "db.eu.apps.example.com can't be deleted, since the alias *.apps.example.com would then "
        + "answer for eu.apps.example.com, and could loop",
    )

    expect Peers.listing().contains(database)
  })
}

// ## Names that move off a wildcard, or back

const wildcard = "* 300 A 192.0.2.1"

test "a name gets its own address before a TXT record below it hides it from the wildcard" {
  with_provider(() => {
    start_with(wildcard)
    lines = "{wildcard}\nshop 300 A 192.0.2.2\n{`_dmarc.shop 300 TXT "v=DMARC1; p=none"`}"
    write_file("zone.txt", "zone example.com\n{lines}")
    Peers.refused_name = "shop.example.com"
    expect apply().exit_code == 4 and Peers.listing() == wildcard

    Peers.refused_name = none
    run = apply()
    expect run.exit_code == 0 and steps_of(run) == ["create shop", "create _dmarc.shop"]
  })
}

test "a name gets its own alias before an underscored one below it, but after its target" {
  with_provider(() => {
    start_with(wildcard)
    shop = "shop 300 CNAME web; web 300 A 192.0.2.3; s1._domainkey.shop 300 CNAME k.example.net."
    write_zone("{wildcard}; {shop}")
    first = apply()
    expect first.exit_code == 0
    expect steps_of(first) == ["create web", "create shop", "create s1._domainkey.shop"]

    write_zone("{wildcard}; {shop}; blog 300 CNAME lb.blog; lb.blog 300 A 192.0.2.4")
    second = apply()
    expect second.exit_code == 0 and steps_of(second) == ["create lb.blog", "create blog"]
  })
}

test "a name keeps its own address while a TXT record below it waits to be deleted" {
  with_provider(() => {
    Peers.set_clock(0)
    write_key("key.blog", "AA", more: "{wildcard}\nblog 60 A 192.0.2.2")
    expect apply().exit_code == 0

    write_zone(wildcard)
    expect apply() == CommandResult {
      exit_code: 3,
      stdout: """
        Now:
          delete s1._domainkey.example.com: 300 CNAME key.blog.example.com
        Later:
          delete key.blog.example.com: 60 TXT "v=DKIM1; p=AA"
            waits until 2027-01-06T09:05:00Z, while caches may have s1._domainkey.example.com -> key.blog.example.com
          delete blog.example.com: 60 A 192.0.2.2
            waits for the step at key.blog.example.com, so that blog.example.com keeps an address
        Took 1 step. 2 steps left, so run again after 2027-01-06T09:05:00Z.

        """,
    }

    Peers.set_clock(299)
    expect writes_of_apply(3) == 0
    Peers.set_clock(300)
    run = apply()
    expect run.exit_code == 0 and steps_of(run) == ["delete key.blog", "delete blog"]
  })
}

// ## Mail and name servers

test "a mail server can't be deleted while an MX record names it" {
  with_provider(() => {
    Peers.put("example.com 3600 MX 10 Mail.example.com., 20 mx.example.net")
    start_with(mail)
    expect_refusal("mx2 300 A 192.0.2.10", still_named("mail", "MX record of example.com"))
  })
}

test "an MX record's old TTL is waited out, from the first run that finds it changed" {
  with_provider(() => {
    Peers.set_clock(0)
    Peers.put("example.com 3600 MX 10 Mail.example.com., 20 mx.example.net")
    start_with("{mail}; mx2 300 A 192.0.2.10")
    Peers.put("example.com 60 MX 10 mx2.example.com")
    write_zone("mx2 300 A 192.0.2.10")

    Peers.set_clock(600)
    expect plan() == CommandResult {
      exit_code: 3,
      stdout: """
        Later:
          delete mail.example.com: 300 A 192.0.2.9
            waits until 2027-01-06T10:10:00Z, while caches may have the MX record of example.com -> mail.example.com
        0 steps to take now, and 1 later.

        """,
    }

    expect_to_wait_until(4200)
    expect not Peers.listing().contains(mail)
  })
}

test "lowering a record's TTL doesn't shorten what was cached before" {
  with_provider(() => {
    Peers.set_clock(0)
    Peers.put("example.com 3600 MX 10 mail.example.com")
    start_with(mail)
    Peers.put("example.com 60 MX 10 mail.example.com")
    Peers.set_clock(100)
    expect plan().exit_code == 0

    Peers.delete("example.com", "MX")
    write_zone("")
    (found_gone, until) = each((200, 3700), (3680, 3740))
    Peers.set_clock(found_gone)
    expect apply().exit_code == 3
    expect_to_wait_until(until)
  })
}

test "an MX record that's listed twice is waited out for the longer of its TTLs" {
  with_provider(() => {
    Peers.set_clock(0)
    start_with("mail 60 A 192.0.2.9")
    long = Record { name: "example.com", kind: "MX", ttl: 300, values: ["10 mail.example.com"] }

    short = Record { ..long, ttl: 60, values: ["20 mail.example.com"] }
    Peers.records.extend(each([long, short], [short, long]))
    expect plan().exit_code == 0

    for _ in 0..2 { Peers.delete("example.com", "MX") }
    write_zone("")
    since = checkpoint()
    run = apply()
    expect run.exit_code == 3 and run.stdout.ends_with("run again after 2027-01-06T09:05:00Z.\n")
    expect since.outgoing_calls("POST").is_empty()
    expect_to_wait_until(300)
  })
}

test "a record that only a refused plan saw is waited out, by each kind of step that it holds up" {
  with_provider(() => {
    (host, was, listed) = each(
      ("eu.apps", apps, ""),
      ("eu.apps", apps, "{apps}; {database}"),
      ("ns.lab", "ns.lab 60 A 192.0.2.1", ""),
      ("ns.lab", "ns.lab 60 A 192.0.2.1", "ns.lab 60 CNAME ns.example.net."),
      ("ns.lab", "*.lab 60 A 192.0.2.1", ""),
    )

    Peers.set_clock(0)
    start_with(was)
    Peers.put("lab.example.com 300 NS {host}.example.com")
    write_zone(listed)
    expect plan().exit_code == 1

    Peers.put("lab.example.com 5 NS ns.example.net")
    expect apply().stdout.contains("have the NS record of lab.example.com -> {host}.example.com")
    expect_to_wait_until(300)
  })
}

test "a step waits for the last of the aliases and records that are cached, and says so at once" {
  with_provider(() => {
    Peers.set_clock(0)
    (alias_ttl, mx_ttl, srv_ttl) = each((300, 60, 5), (5, 300, 60), (60, 5, 300))
    Peers.put("theirs.example.com {alias_ttl} CNAME mail.example.com")
    Peers.put("example.com {mx_ttl} MX 10 mail.example.com")
    Peers.put("example.com {srv_ttl} SRV 0 5 25 mail.example.com")
    start_with(each(mail, "* 60 A 192.0.2.1"))
    Peers.delete("theirs.example.com", "CNAME")
    Peers.delete("example.com", "MX")
    Peers.delete("example.com", "SRV")

    write_zone("")
    expect apply().stdout.ends_with("run again after 2027-01-06T09:05:00Z.\n")
    expect_to_wait_until(300)
  })
}

test "one kind of address waits for a record that has left its host, but not for one that stays" {
  with_provider(() => {
    Peers.set_clock(0)
    both = "{mail}; mail 300 AAAA ::9"
    Peers.put("example.com 3600 MX 10 mail.example.com")
    start_with(both)
    Peers.put("example.com 60 MX 10 mail.example.com")
    start_with(mail)

    start_with(both)
    Peers.delete("example.com", "MX")
    write_zone(mail)
    expect apply().exit_code == 3
    expect_to_wait_until(3600)
  })
}

test "a cached MX record holds nothing up below a delegation, nor does one with a TTL of 0" {
  with_provider(() => {
    Peers.put("lab.example.com 3600 NS ns.example.net")
    Peers.put("example.com 3600 MX 10 x.lab.example.com, 20 y.lab.example.com")
    Peers.put("shop.example.com 0 MX 10 mail.example.com")
    start_with("{mail}; x.lab 60 A 192.0.2.1; *.lab 60 A 192.0.2.2")
    Peers.delete("example.com", "MX")
    Peers.delete("shop.example.com", "MX")
    start_with("")
  })
}

test "state that was saved before hosts were is read, and its wait is kept" {
  with_provider(() => {
    Peers.put("old.example.com 60 A 192.0.2.1")
    Peers.put("new.example.com 60 A 192.0.2.2")
    Peers.put("www.example.com 5 CNAME new.example.com")
    write_zone("www 5 CNAME new; new 60 A 192.0.2.2")
    write_file(
      "state/state.json",
      `{"origin":"example.com","owned":{"old.example.com":{"a":{"ttl":60,"values":["192.0.2.1"]}},`
        + `"www.example.com":{"cname":{"ttl":5,"values":["new.example.com"]}},`
        + `"new.example.com":{"a":{"ttl":60,"values":["192.0.2.2"]}}},`
        + `"aliases":{"www.example.com":{"ttl":5,"values":["new.example.com"]}},`
        + `"names":["old.example.com","www.example.com","new.example.com"],`
        + `"caches":{"expiries":{"www.example.com":{"old.example.com":"2027-01-06T09:00:05.000Z"}}},`
        + `"unanswered":[]}`,
    )

    expect_to_wait_until(5)
    expect Peers.listing() == "new 60 A 192.0.2.2; www 5 CNAME new"
  })
}

test "below a delegation, an NS record protects its host and an MX record doesn't" {
  with_provider(() => {
    Peers.put("lab.example.com 3600 NS ns.lab.example.com")
    Peers.put("example.com 3600 MX 10 x.lab.example.com")
    start_with("ns.lab 300 A 192.0.2.9; x.lab 300 A 192.0.2.1")
    start_with("ns.lab 300 A 192.0.2.9")
    expect not Peers.listing().contains("x.lab 300 A")
    expect_refusal("", still_named("ns.lab", "NS record of lab.example.com"))
  })
}

test "a wildcard that answers for an SRV record's host can't be deleted or hidden" {
  with_provider(() => {
    Peers.put("_sip._tcp.example.com 300 SRV 0 5 5060 eu.apps.example.com")
    start_with(apps)
    expect_refusal("", still_named("*.apps", "SRV record of _sip._tcp.example.com"))
    expect_refusal(
      "{apps}; {database}",
      "db.eu.apps.example.com can't be created, since a wildcard would stop answering for "
        + "eu.apps.example.com, which the SRV record of _sip._tcp.example.com points at",
    )
  })
}

test "a host with no answer holds nothing up, and one that keeps an address can lose the other" {
  with_provider(() => {
    Peers.put("nomail.example.com 300 MX 0 .")
    Peers.put("example.com 300 MX 10 gone.example.com, 20 mail.example.com")
    kept = "@ 60 A 192.0.2.1; www 60 CNAME @; mail 60 A 192.0.2.9"
    write_zone("{kept}; mail 60 AAAA 2001:db8::9")
    run = apply()
    expect run.exit_code == 0 and run.stdout.contains("Took 3 steps.")

    start_with(kept)
    expect not Peers.listing().contains("AAAA")
  })
}

test "a host with no answer doesn't hold up a wildcard that leaves along with what hid it" {
  with_provider(() => {
    start_with("* 60 A 192.0.2.1; *.eu 60 A 192.0.2.2")
    Peers.put("example.com 300 MX 10 eu.example.com")
    expect plan().exit_code == 0
    if each(false, true) { Peers.delete("example.com", "MX") }
    start_with("")
  })
}

test "a host with no answer isn't given one by a wildcard that's waiting to be deleted" {
  with_provider(() => {
    Peers.set_clock(0)
    start_with("{apps}; {database}")
    Peers.put("example.com 300 MX 10 eu.apps.example.com, 20 us.apps.example.com")
    expect plan().exit_code == 0

    Peers.put("example.com 300 MX 10 eu.apps.example.com")
    write_zone("")
    expect apply() == CommandResult {
      exit_code: 3,
      stdout: """
        Later:
          delete *.apps.example.com: 60 A 192.0.2.1
            waits until 2027-01-06T09:05:00Z, while caches may have the MX record of example.com -> us.apps.example.com
          delete db.eu.apps.example.com: 60 A 192.0.2.2
            waits for the steps that keep a wildcard from answering for eu.apps.example.com, which the MX record of example.com points at
        2 steps left, so run again after 2027-01-06T09:05:00Z.

        """,
    }

    Peers.set_clock(300)
    expect apply().exit_code == 0
    expect_no_more_writes()
  })
}

test "a new wildcard waits for the name that will hide a host with no answer from it" {
  with_provider(() => {
    Peers.set_clock(0)
    web = "*.web 60 A 192.0.2.3"
    Peers.put("example.com 300 MX 10 eu.apps.example.com, 20 us.web.example.com")
    start_with(web)

    // The alias waits for its target, which would hide us.web.
    Peers.put("example.com 300 MX 10 eu.apps.example.com")
    write_zone("{web}; {apps}; db.eu.apps 60 CNAME db.us.web; db.us.web 60 A 192.0.2.4")
    expect apply().exit_code == 3 and not Peers.listing().contains(apps)

    Peers.set_clock(300)
    expect apply().exit_code == 0
    expect_no_more_writes()
  })
}

test "a file is refused if every order would give a host an answer and then take it away" {
  with_provider(() => {
    Peers.put("example.com 60 MX 10 eu.apps.example.com")
    start_with("{apps}; db.eu.apps 60 CNAME us.apps; us.apps 60 A 192.0.2.3")
    Peers.delete("us.apps.example.com", "A")
    expect_refusal("", still_named("*.apps", "MX record of example.com"))
  })
}

test "a host is the last word of a value, and one that isn't a name of the zone's is no error" {
  with_provider(() => {
    start_with("{mail}; * 60 A 192.0.2.1")
    Peers.put(
      "a.example.com 60 MX mail.example.com, mail.example.com 10, 5 mail, 0 ., 1 myexample.com"
    )
    Peers.put("a.example.com 60 TXT mail.example.com")
    Peers.put("b.example.com 60 {each("MX", "NS")}")
    expect_refusal("", still_named("mail", "MX record of a.example.com"))

    Peers.put("a.example.com 60 MX mail.example.com 10, 5 mail, 0 ., 1 myexample.com")
    wait(60s)
    write_zone("")
    finish()
  })
}

test "a host or a target can't lose its last address because an MX record remains there" {
  with_provider(() => {
    start_with(mail)
    Peers.put("mail.example.com 60 MX 10 mx.example.net")
    (line, referrer) = each(
      ("example.com 60 MX 10 mail.example.com", "the MX record of example.com"),
      ("theirs.example.com 60 CNAME mail.example.com", "theirs.example.com"),
    )

    Peers.put(line)
    expect_refusal(
      "",
      "mail.example.com can't be deleted, since {referrer} would still point at it",
    )
  })
}

test "a record that's empty, unreadable or listed twice is no error, and shares its name" {
  with_provider(() => {
    listing = `{"version":1,"time":"2027-03-01T09:00:00Z","records":[SETS]}`
    set = `{"name":"a.example.com","type":"MX","ttl":1,"values":[VALUES]}`.replace(
      "VALUES",
      each("", `""`, `"x y z"`, `"\"open"`, `"1 a.net"`),
    )
    sets = each(set, "{set},{set}").replace("MX", each("MX", "SRV", "TXT"))
    set_peer_behavior("dns", Behavior { body: listing.replace("SETS", sets) })
    write_zone("")
    expect plan().exit_code == 0
    write_zone("a 60 CNAME cdn.example.net.")
    expect plan() == failure(1, "an alias would share the name a.example.com with another record")
  })
}

test "the zone's own name server is protected, however the provider spells its record" {
  with_provider(() => {
    Peers.put("Example.COM. 60 ns ns.example.net NS1.example.com.")
    start_with("ns1 60 A 192.0.2.1")
    expect_refusal("", still_named("ns1", "NS record of example.com"))
  })
}

test "a host's addresses can't be replaced by an alias, even if they're a wildcard's" {
  with_provider(() => {
    Peers.put("example.com 60 MX 10 mail.example.com, 20 eu.apps.example.com")
    Peers.put("lab.example.com 60 NS ns.lab.example.com")
    glue = "ns.lab 60 A 192.0.2.2"
    alias = "60 CNAME cdn.example.net."
    start_with("{mail}; {glue}; {apps}")
    expect_refusal("mail {alias}; {glue}; {apps}", still_named("mail", "MX record of example.com"))
    expect_refusal(
      "{mail}; {glue}; *.apps {alias}",
      still_named("*.apps", "MX record of example.com"),
    )
    expect_refusal(
      "{mail}; ns.lab {alias}; {apps}",
      still_named("ns.lab", "NS record of lab.example.com"),
    )

    expect_refusal(
      "{mail}; {glue}; {apps}; eu.apps {alias}",
      "eu.apps.example.com can't be created, since a wildcard would stop answering for "
        + "eu.apps.example.com, which the MX record of example.com points at",
    )
  })
}

test "a host that's already an alias can be repointed or given an address, but not deleted" {
  with_provider(() => {
    Peers.put("example.com 60 MX 10 mail.example.com")
    start_with("mail 60 CNAME box; box 60 A 192.0.2.1")
    start_with("mail 0 CNAME mx.example.net.; box 60 A 192.0.2.1")
    expect_refusal("", still_named("mail", "MX record of example.com"))
    start_with("{mail}; box 60 A 192.0.2.1")
  })
}

test "a file that would take away a host's answer is refused at once, though an alias is cached too" {
  with_provider(() => {
    Peers.put("example.com 60 MX 10 mail.example.com")
    (host, line) = each(("mail", mail), ("*", "* 60 A 192.0.2.1"))
    start_with(line)
    Peers.put("theirs.example.com 300 CNAME mail.example.com")
    expect plan().exit_code == 0
    Peers.delete("theirs.example.com", "CNAME")
    expect_refusal("web 60 A 192.0.2.2", still_named(host, "MX record of example.com"))
  })
}

test "no chain runs through an MX record, so a wildcard's broken alias can take over a dead host" {
  with_provider(() => {
    start_with(database)
    Peers.put("*.apps.example.com 60 CNAME gone.example.com")
    Peers.put("example.com 60 MX 10 eu.apps.example.com")
    start_with("")
  })
}

// ## The file's MX and SRV records

test "one edit moves mail, and the old host waits out the old record's TTL" {
  with_provider(() => {
    Peers.set_clock(0)
    write_zone("@ 3600 MX 10 Mail; @ 3600 MX 20 mx.example.net.; {mail}")
    expect apply() == CommandResult {
      stdout: """
        Now:
          create mail.example.com: 300 A 192.0.2.9
          create example.com: 3600 MX 10 mail.example.com, 3600 MX 20 mx.example.net
        Took 2 steps. The zone matches the file.

        """,
    }

    Peers.put("example.com 3600 MX 20 MX.example.net., 10 mail.example.com.")
    expect_no_more_writes()

    (line, step) = each(
      ("", "delete mail.example.com: 300 A 192.0.2.9"),
      (
        "mail 300 CNAME webmail.example.net.",
        "change mail.example.com: 300 A 192.0.2.9 -> 300 CNAME webmail.example.net",
      ),
    )

    write_zone("@ 60 MX 10 mx2; mx2 300 A 192.0.2.10; {line}")
    Peers.set_clock(600)
    expect apply() == CommandResult {
      exit_code: 3,
      stdout: """
        Now:
          create mx2.example.com: 300 A 192.0.2.10
          change example.com: 3600 MX 10 mail.example.com, 3600 MX 20 mx.example.net -> 60 MX 10 mx2.example.com
        Later:
          {step}
            waits until 2027-01-06T10:10:00Z, while caches may have the MX record of example.com -> mail.example.com
        Took 2 steps. 1 step left, so run again after 2027-01-06T10:10:00Z.

        """,
    }

    expect_to_wait_until(4200)
  })
}

test "a host in the file needs an address of its own, unless it's a dot or other servers' name" {
  with_provider(() => {
    beside = each("", "sip 60 CNAME voip.example.net.", "sip 60 MX 0 .", "* 60 A 192.0.2.1")
    expect_refusal(
      "_sip._tcp 300 SRV 0 5 5060 sip; {beside}",
      "the SRV record of _sip._tcp.example.com would point at sip.example.com, which would have "
        + "no address of its own",
    )

    Peers.put("lab.example.com 60 NS ns.example.net")
    start_with("nomail 300 MX 0 .; @ 60 MX 1 mx.lab")
    expect Peers.listing().contains("nomail 300 MX 0 .")
    expect_no_more_writes()
  })
}

test "an old host waits from the provider's answer, and for a record that the file took over" {
  with_provider(() => {
    Peers.put("example.com 300 MX 10 mail.example.com")
    start_with(mail)
    write_zone("@ 60 MX 10 mx2; mx2 300 A 192.0.2.10")
    expect apply_while(:slow(20s)).stdout.ends_with("run again after 2027-03-01T09:05:41Z.\n")
    wait(299s)
    expect writes_of_apply(3) == 0
    wait(1s)
    expect writes_of_apply(0) == 1
  })
}

test "a record that the file wrote is waited out if someone else, or a lost call, may have undone it" {
  with_provider(() => {
    Peers.set_clock(0)
    start_with(mail)
    lines = "{mail}; @ 300 MX 10 mail"
    if each(false, true) { start_with(lines) } else { apply_late(lines) }
    Peers.delete("example.com", "MX")

    write_zone("")
    expect apply().exit_code == 3
    expect_to_wait_until(300)
  })
}

test "a record that hides one of its hosts from the wildcard that another relies on can't be deleted" {
  with_provider(() => {
    Peers.put("a.example.com 60 A 192.0.2.2")
    Peers.put("eu.example.com 60 A 192.0.2.2")
    start_with("* 60 A 192.0.2.1; db.eu 60 MX 1 a; db.eu 60 MX 2 eu")
    Peers.delete("a.example.com", "A")
    Peers.delete("eu.example.com", "A")
    expect_refusal(
      "",
      "db.eu.example.com can't be changed, since a wildcard would then answer just for a while for "
        + "eu.example.com, which the MX record of db.eu.example.com points at",
    )
  })
}

test "an MX record that someone else has changed isn't deleted" {
  with_provider(() => {
    start_with("@ 60 MX 10 mx.example.net.")
    Peers.put("example.com 60 MX 10 mx.example.net, 20 mx.example.org")
    write_zone("")
    expect apply().stdout.starts_with("Someone else has changed the MX record of example.com, so")
    expect Peers.listing() == "example.com 60 MX 10 mx.example.net 20 mx.example.org"
  })
}

test "whatever fails while the file moves mail, later runs finish it or call it off" {
  with_provider(() => {
    (was, moved) = ("@ 300 MX 10 mail; {mail}", "@ 300 MX 10 mx2; mx2 300 A 192.0.2.10")
    start_with(was)
    write_zone(moved)
    chosen = each(moved, was)
    simulate(() => {
      _ = apply()
      write_zone(chosen)
      _ = apply()
    })

    finish()
    expect Peers.listing() == chosen.replace("@", "example.com")
    expect_no_more_writes()
  })
}

// ## TXT records

test "other people's TXT values stay as they came, and keep the record's TTL" {
  with_provider(() => {
    Peers.put(`example.com 3600 TXT "verify=Ab1"`)
    write_zone(`@ 300 TXT "v=spf1 mx -all"`)
    expect apply() == CommandResult {
      stdout: """
        Now:
          change example.com: 3600 TXT "verify=Ab1" -> 3600 TXT "v=spf1 mx -all", 3600 TXT "verify=Ab1"
        Took 1 step. The zone matches the file.

        """,
    }

    Peers.put(`example.com 900 TXT token=7, "v=spf1 mx -all", "verify=Ab1"`)
    expect_no_more_writes()

    write_zone(`@ 300 TXT "v=spf1 -all"`)
    expect writes_of_apply(0) == 1
    expect texts_at("example.com") == [`"v=spf1 -all"`, `"verify=Ab1"`, "token=7"]

    start_with("")
    expect Peers.listing() == `example.com 900 TXT "verify=Ab1" token=7`
  })
}

fn put_their_text(value: Text) {
  Peers.records.push(Record { name: "k.example.com", kind: "TXT", ttl: 300, values: [value] })
}

test "a value with a space before its quote is another text, and stays as it is" {
  with_provider(() => {
    put_their_text(` "a"`)
    write_zone(`k 300 TXT "a"`)
    expect writes_of_apply(0) == 1 and texts_at("k.example.com") == [` "a"`, `"a"`]
    expect_no_more_writes()
    start_with("")
    expect texts_at("k.example.com") == [` "a"`]
  })
}

// It's just that letter, or it begins with a quote and has only blanks outside its strings.
fn is_spelling_of_a(value: Str) -> Bool {
  if not value.starts_with(`"`) { return value == "a" }

  parts = value.split('"').list()
  var text = ""
  for index, part in parts {
    if index % 2 == 1 { text.add(part) } else if not part.trim().is_empty() { return false }
  }

  parts.size % 2 == 1 and text == "a"
}

fn padding() -> Str {
  each("", " ", "\t", "\n", "\r", "\u{c}", "\u{a0}", "\u{feff}", "#", "//", `"`, `""`, `\`)
}

test "someone else's value is only taken for the file's if it spells the same text" {
  with_provider(() => {
    value = "{padding()}{each(`"a"`, "a", `"A"`)}{padding()}"
    is_same = is_spelling_of_a(value)
    put_their_text(value)
    start_with(`k 300 TXT "a"`)
    expect Set.of(texts_at("k.example.com")) == Set.of([value, if is_same { value } else { `"a"` }])
    start_with("")
    expect texts_at("k.example.com") == if is_same { [] } else { [value] }
  })
}

// The listing has these TXT values at k, which are given as JSON.
fn list_their_texts(values: Str) {
  set = `{"name":"k.example.com","type":"TXT","ttl":60,"values":[VALUES]}`.replace("VALUES", values)
  body = `{"version":1,"time":"2027-03-01T09:00:00Z","records":[SET]}`.replace("SET", set)
  set_peer_behavior("dns", Behavior { body })
}

const garbled =
  "the TXT record of k.example.com can't be changed, since one of its values isn't valid Unicode"

test "a value that isn't valid Unicode is never sent back changed" {
  with_provider(() => {
    list_their_texts(each(`"caf\udce9"`, `"a","\"\uD83D\""`, `"\ude00\ud83d"`))
    expect_refusal(`k 60 TXT "z"`, garbled)

    write_zone(`k 60 A 192.0.2.1; other 60 TXT "z"`)
    expect plan().exit_code == 3
  })
}

test "a value that only looks garbled is sent back like any other" {
  with_provider(() => {
    list_their_texts(each(`"caf\ufffd"`, `"\ud83d\ude00"`, `"caf\\udce9"`))
    write_zone(`k 60 TXT "z"`)
    expect plan().exit_code == 3
  })
}

test "a second policy is refused, until the file has taken on the first" {
  with_provider(() => {
    Peers.put(`example.com 300 TXT "v=spf1 a -all"`)
    wanted = `@ 300 TXT "v=spf1 mx -all"`
    expect_refusal(wanted, "example.com would have two TXT values that begin with v=spf1")

    write_zone(`@ 300 TXT "v=spf1 a" " -all"`)
    expect_no_more_writes()
    write_zone(wanted)
    expect writes_of_apply(0) == 1 and texts_at("example.com") == [`"v=spf1 mx -all"`]

    start_with("")
    expect Peers.listing() == ""
  })
}

test "a policy is known in any case and spelling, and only the file's own hold it up" {
  with_provider(() => {
    prefix = each("v=spf1", "v=DMARC1", "v=DKIM1")
    reason = "a.example.com would have two TXT values that begin with {prefix}"
    ours = "a 60 TXT \"{prefix.upper_ascii()} x\""
    expect_refusal("{ours}; a 60 TXT \"{prefix}\"", reason)

    theirs = each(prefix.lower_ascii(), "\"v\" \"{prefix[1..]}\"", "\"{prefix} \\065\"")
    Peers.put("a.example.com 60 TXT {theirs}, {prefix} y")
    expect_refusal(ours, reason)
    start_with("a 60 TXT \"x {prefix}\"")
  })
}

test "a text is sent in strings of 255 bytes, and matches wherever the provider splits it" {
  with_provider(() => {
    (note, long) = (`"Say \"hi\"  #1; ok"`, "a".repeat(400))
    write_file("zone.txt", "zone example.com\nnote 60 TXT {note} # a comment\nb 60 TXT \"{long}\"")
    expect writes_of_apply(0) == 2 and texts_at("note.example.com") == [note]
    sent = "\"{long[..255]}\" \"{long[255..]}\""
    expect texts_at("b.example.com") == [sent]

    Peers.put("b.example.com 60 TXT {each(long, "\"{long[..200]}\" \"{long[200..]}\"")}")
    expect_no_more_writes()
    write_zone("")
    expect plan().stdout.contains("delete b.example.com: 60 TXT {sent}\n")
  })
}

test "a TXT record gets the file's TTL once all of its values are the file's" {
  with_provider(() => {
    Peers.put(`a.example.com 900 TXT x, "theirs`)
    write_zone(`a 60 TXT "x"`)
    expect_no_more_writes()
    Peers.put("a.example.com 900 TXT x")
    expect writes_of_apply(0) == 1 and Peers.listing() == `a 60 TXT "x"`
  })
}

test "an alias replaces a mail host's records once its own MX record has expired" {
  with_provider(() => {
    Peers.set_clock(0)
    write_zone(`shop 60 TXT "a"; shop 600 MX 10 shop; shop 60 A 192.0.2.1`)
    expect apply().stdout
      .contains(`create shop.example.com: 60 A 192.0.2.1, 600 MX 10 shop.example.com, 60 TXT "a"`)

    alias = "shop 60 CNAME shops.example.net."
    if each(false, true) {
      Peers.put(`shop.example.com 60 TXT "a", theirs`)
      expect_refusal(alias, "an alias would share the name shop.example.com with another record")
      return
    }

    write_zone(alias)
    expect writes_of_apply(3) == 1 and Peers.listing() == `shop 60 A 192.0.2.1; shop 60 TXT "a"`
    expect_to_wait_until(600)
    expect Peers.listing() == "shop 60 CNAME shops.example.net"
  })
}

test "a TXT record is no address for a host, whoever's record names it" {
  with_provider(() => {
    expect_refusal(
      `_sip._tcp 300 SRV 0 5 5060 sip; sip 60 TXT "x"`,
      "the SRV record of _sip._tcp.example.com would point at sip.example.com, which would have "
        + "no address of its own",
    )

    Peers.put("example.com 300 MX 10 mail.example.com")
    start_with("mail 60 A 192.0.2.9")
    expect_refusal(
      each("mail 60 CNAME mx.example.net.", `mail 60 TXT "x"`),
      still_named("mail", "MX record of example.com"),
    )
  })
}

test "a TXT record hides its own name from a wildcard, unless it comes with an address" {
  with_provider(() => {
    // This is what the program saved before the file could list TXT records.
    Peers.put("shop.example.com 60 CNAME eu.apps.example.com")
    Peers.put("*.apps.example.com 60 A 192.0.2.1")
    write_file(
      "state/state.json",
      `{"origin":"example.com","owned":{"*.apps.example.com":{"a":{"ttl":60,"values":["192.0.2.1"]}}},`
        + `"aliases":{"shop.example.com":{"ttl":60,"values":["eu.apps.example.com"]}},"hosts":{},`
        + `"names":["shop.example.com","*.apps.example.com"],"caches":{"expiries":{},"hosts":{}},`
        + `"unanswered":[]}`,
    )

    expect_refusal(
      "{apps}; {`eu.apps 60 TXT "x"`}",
      "eu.apps.example.com can't be created, since a wildcard would stop answering for "
        + "eu.apps.example.com, which shop.example.com points at",
    )

    write_zone("{apps}; {`eu.apps 60 TXT "x"`}; eu.apps 60 A 192.0.2.1")
    expect writes_of_apply(0) == 1
  })
}

test "a DKIM alias ends at a TXT record, which is created first and waited out" {
  with_provider(() => {
    Peers.set_clock(0)
    write_key("k1", "AA")
    run = apply()
    expect run.exit_code == 0 and run.stdout.starts_with("Now:\n  create k1.example.com: 60 TXT")

    write_key("k2", "BB")
    expect writes_of_apply(3) == 2
    expect_to_wait_until(300)
    expect Peers.listing() == `k2 60 TXT "v=DKIM1; p=BB"; s1._domainkey 300 CNAME k2`

    write_key("k2", "BB", more: "www 60 CNAME {each("k2", "s1._domainkey")}")
    expect apply() == failure(
      1,
      "the alias www.example.com would lead to k2.example.com, which would have no address",
    )
  })
}

test "an old key is waited out even where someone else's value keeps its record" {
  with_provider(() => {
    Peers.set_clock(0)
    Peers.put("k1.example.com 60 TXT theirs")
    write_key("k1", "AA")
    expect apply().exit_code == 0
    write_key("k2", "BB")
    expect apply().exit_code == 3
    expect_to_wait_until(300)
    expect texts_at("k1.example.com") == ["theirs"]
  })
}

test "a mistake in a value is reported with its line" {
  with_provider(() => {
    (line, reason) = each(
      ("a 60 TXT hello", "a TXT value has to be in double quotes"),
      (`a 60 TXT "open`, "a string has no closing quote"),
      (`a 60 TXT "x\n"`, `the only escapes are \" and \\`),
      ("a 60 MX mx.example.net.", "an MX value has to be PRIORITY HOST"),
      (
        "a 60 MX 65536 mx.example.net.",
        "a priority, weight or port has to be a number from 0 to 65535",
      ),
      ("a 60 SRV 0 5 sip.example.net.", "an SRV value has to be PRIORITY WEIGHT PORT HOST"),
      ("lab 60 NS ns.example.net.", "the type has to be A, AAAA, CNAME, MX, SRV or TXT"),
    )

    expect_refusal(line, "line 2: {reason}")
  })
}

// ## Signed zones

fn sign(name: Str) {
  Peers.put("{name} 60 RRSIG signature")
  Peers.put("{name} 60 NSEC example.com")
}

test "an alias that has been signed still matches, and can be changed" {
  with_provider(() => {
    start_with("www 60 CNAME cdn.example.net.")
    sign("www.example.com")
    expect_no_more_writes()

    since = checkpoint()
    start_with("www 60 CNAME cdn2.example.net.")
    expect since.outgoing_calls("POST").size == 1
    expect Peers.listing()
      == "www 60 CNAME cdn2.example.net; www 60 NSEC example.com; www 60 RRSIG signature"

    Peers.put("www.example.com 60 {each("TXT", "NSEC3PARAM", "DNSKEY", "DS")} hello")
    expect apply()
      == failure(1, "an alias would share the name www.example.com with another record")
  })
}

test "a name's signatures don't keep a wildcard from answering once it's deleted" {
  with_provider(() => {
    Peers.put("*.apps.example.com 60 CNAME shop.example.com")
    Peers.put("shop.example.com 60 CNAME eu.apps.example.com")
    Peers.put("db.eu.apps.example.com 60 A 192.0.2.2")
    sign("db.eu.apps.example.com")
    write_zone(database)
    expect_no_more_writes()

    write_zone("")
    expect apply() == failure(
      1,
      "db.eu.apps.example.com can't be deleted, since the alias *.apps.example.com would then "
        + "answer for eu.apps.example.com, and could loop",
    )
  })
}

// ## Unanswered calls

test "a call that was done but not answered is found, and not sent again" {
  with_provider(() => {
    write_zone("web 60 A 192.0.2.1")
    run = apply_while(:slow(40s))
    expect run.exit_code == 5 and run.stderr.contains("it may have been done")

    wait(1m)
    since = checkpoint()
    expect apply() == CommandResult {
      stdout: """
        Left unanswered by an earlier run:
          create web.example.com: 60 A 192.0.2.1 (done)
        The zone matches the file.

        """,
    }

    expect since.outgoing_calls("POST").is_empty()

    // The record is ours, though we never heard back.
    start_with("")
    expect Peers.listing() == ""
  })
}

test "a call that was lost is sent again by the next run" {
  with_provider(() => {
    write_zone(old_site)
    expect apply_while(each(:drop, :stall, :status(500))).exit_code == 5
    run = apply()
    expect run.exit_code == 0 and run.stdout.contains("192.0.2.1 (not done)")
    expect Peers.listing() == old_site
  })
}

test "a write is only tried again if the provider says that it wasn't done" {
  with_provider(() => {
    write_zone(old_site)
    (status, tries, exit_code) = each((429, 4, 4), (500, 1, 5), (504, 1, 5))
    since = checkpoint()
    expect apply_while(:status(status)).exit_code == exit_code
    expect since.outgoing_calls("POST").size == tries
  })
}

test "a late deletion can't strike after its record is back in the file" {
  with_provider(() => {
    start_with("web 60 A 192.0.2.1")
    write_zone("")
    expect apply_while(:late(5m)).exit_code == 5

    write_zone("web 60 A 192.0.2.1")
    preview = plan()
    expect preview.exit_code == 3 and preview.stdout.contains("could still take effect")
    expect apply_while(each(:drop, :status(403))).exit_code == 5
    expect apply().exit_code == 0

    wait(6m)
    expect Peers.listing() == "web 60 A 192.0.2.1"
    expect apply() == CommandResult { stdout: "The zone matches the file.\n" }
  })
}

fn busy_answer() -> scenarios.FakeResponse {
  scenarios.FakeResponse { status: 503, headers: [("Retry-After", "1")] }
}

test "a deletion that gets a 503 with Retry-After is canceled, so that it can't land late" {
  with_provider(() => {
    start_with("a 60 A 192.0.2.1")
    write_zone("")
    Peers.gateway = Gateway { answer: busy_answer(), holds_call: true }
    expect apply().exit_code == 5

    write_zone("a 60 A 192.0.2.1")
    run = apply()
    expect run.exit_code == 0
    expect run.stdout.contains("delete a.example.com: 60 A 192.0.2.1 (not done)")
    expect Peers.pass_on_held_call() == 409 and Peers.listing() == "a 60 A 192.0.2.1"
  })
}

test "a change that was made, but got a 503 with Retry-After, is found and stays the file's" {
  with_provider(() => {
    start_with("a 60 A 192.0.2.1")
    write_zone("a 60 A 192.0.2.9")
    Peers.gateway = Gateway { answer: busy_answer() }
    expect apply().exit_code == 5

    write_zone("")
    run = apply()
    expect run.exit_code == 0 and run.stdout.contains("-> 60 A 192.0.2.9 (done)")
    expect Peers.listing() == ""
  })
}

test "whatever a gateway answers for a write that it passed on, only a 4xx is taken for not done" {
  with_provider(() => {
    status = each(200, 300, 500, 520) + each(0..=11)
    headers: List<(Text, Text)> = each(
      [],
      [("Retry-After", "0")],
      [("Retry-After", "1")],
      [("Retry-After", "Mon, 01 Mar 2027 09:00:05 GMT")],
      [("Retry-After", "1"), ("X-Should-Retry", "true")],
      [("Retry-After", "1"), ("Location", changes_path)],
    )

    body = each("", `{"code":"409","status":409}`)
    write_zone("a 60 A 192.0.2.1")
    Peers.gateway = Gateway { answer: scenarios.FakeResponse { status, headers, body } }
    expect writes_of_apply(5) == 1

    // The record is known to be the file's.
    start_with("")
    expect Peers.listing() == ""
  })
}

test "a write that gets a 429 with Retry-After is tried again" {
  with_provider(() => {
    write_zone("a 60 A 192.0.2.1")
    answer = scenarios.FakeResponse { ..busy_answer(), status: 429 }
    Peers.gateway = Gateway { answer, holds_call: true }
    expect writes_of_apply(0) == 2
  })
}

test "an alias that moves late is waited out from when it's seen to have moved" {
  with_provider(() => {
    start_with("new 60 A 192.0.2.2; {old_site}")
    write_zone(new_site)
    expect apply_while(:late(200s)).exit_code == 5

    wait(400s)
    expect apply().exit_code == 3 and Peers.listing() == both_sites
    wait(300s)
    expect apply().exit_code == 0 and Peers.listing() == new_site
  })
}

test "an unanswered alias that was undone by hand is still waited out" {
  with_provider(() => {
    start_with("old 60 A 192.0.2.1")
    write_zone(old_site)
    expect apply_while(:late(1s)).exit_code == 5
    wait(2s)
    Peers.delete("www.example.com", "CNAME")

    write_zone("")
    expect apply().exit_code == 3 and Peers.listing() == "old 60 A 192.0.2.1"
  })
}

test "an alias is waited out though the run that saw it couldn't cancel a call" {
  with_provider(() => {
    start_with("old 60 A 192.0.2.1")
    write_zone("old 60 A 192.0.2.1; web 60 A 192.0.2.2")
    expect apply_while(:drop).exit_code == 5

    Peers.put("www.example.com 3600 CNAME old.example.com")
    run = apply_while(each(:drop, :status(403)))
    expect run.exit_code == 5 and run.stderr.contains("can't cancel")

    Peers.delete("www.example.com", "CNAME")
    expect_old_to_wait_an_hour()
  })
}

test "an alias is waited out though it left while a call was being canceled" {
  with_provider(() => {
    start_with("old 60 A 192.0.2.1")
    write_zone("old 60 A 192.0.2.1; web 60 A 192.0.2.2")
    expect apply_while(:drop).exit_code == 5

    Peers.put("www.example.com 3600 CNAME old.example.com")
    write_zone("")
    (run, _) = tasks.all(
      () => apply_while(:slow(10s)),
      () => {
        _ = tasks.sleep(5s)
        Peers.delete("www.example.com", "CNAME")
      },
    )

    expect run.exit_code == 3
    expect_old_to_wait_an_hour()
  })
}

test "an alias that took the place of an unanswered deletion is waited out" {
  with_provider(() => {
    start_with("old 60 A 192.0.2.1; www 60 A 192.0.2.2")
    write_zone("old 60 A 192.0.2.1")
    expect apply_while(:late(1s)).exit_code == 5
    wait(2s)

    Peers.put("www.example.com 3600 CNAME old.example.com")
    expect apply().exit_code == 0
    Peers.delete("www.example.com", "CNAME")
    expect_old_to_wait_an_hour()
  })
}

test "a record that we failed to overwrite isn't ours to delete" {
  with_provider(() => {
    Peers.put("web.example.com 60 A 192.0.2.9")
    write_zone("web 60 A 192.0.2.1")
    expect apply_while(:drop).exit_code == 5
    start_with("")
    expect Peers.listing() == "web 60 A 192.0.2.9"
  })
}

test "a record that any run saw changed or gone isn't ours, even if someone makes one like it" {
  with_provider(() => {
    start_with("web 60 A 192.0.2.1")
    is_seen_by_plan = each(true, false)
    if not is_seen_by_plan {
      write_zone("web 60 A 192.0.2.1; api 60 A 192.0.2.2")
      expect apply_while(:drop).exit_code == 5
    }

    Peers.delete("web.example.com", "A")
    if each(true, false) { Peers.put("web.example.com 60 A 192.0.2.9") }
    write_zone("")
    if is_seen_by_plan {
      expect plan().exit_code == 0
    } else {
      expect apply_while(:drop).stderr.contains("can't cancel")
    }

    Peers.put("web.example.com 60 A 192.0.2.1")
    expect apply().exit_code == 0
    expect Peers.listing() == "web 60 A 192.0.2.1"
  })
}

test "a record that our own unanswered call changed stays ours, though plan sees it first" {
  with_provider(() => {
    start_with("web 60 A 192.0.2.1")
    apply_late("web 60 A 192.0.2.2")
    write_zone("")
    expect not plan().stdout.contains("Someone else")
    expect apply().exit_code == 0 and Peers.listing() == ""
  })
}

// ## Releasing a name

const db = `db 60 A 192.0.2.1; db 60 TXT "a"`

fn apply_second_file(lines: Str) -> CommandResult {
  write_file("second.txt", "zone example.com\n{lines.replace(";", "\n")}")
  run_command("apply second.txt --state second")
}

test "a name is handed from one file to another" {
  with_provider(() => {
    web = "web 60 A 192.0.2.2"
    matches = success("The zone matches the file.")
    start_with("{db}; {web}")
    since = checkpoint()
    expect apply_second_file(db) == matches

    write_zone(web)
    releasing = checkpoint()
    expect release("db") == success("Released db.example.com: A, TXT.")
    expect release("db") == success("Nothing to release at db.example.com.")
    expect releasing.outgoing_calls("GET").is_empty()
    expect plan() == matches and apply() == matches and since.outgoing_calls("POST").is_empty()

    start_with("")
    expect Peers.listing() == db
    expect apply_second_file("").exit_code == 0 and Peers.listing() == ""
  })
}

test "a release needs neither of the provider's settings, and reads older state" {
  without_provider(() => {
    write_zone("")
    expect release("db") == failure(2, "no run has saved state in state")
    expect read_file("state/state.json") is none

    write_file(
      "state/state.json",
      `{"origin":"example.com","owned":{"db.example.com":{"a":{"ttl":60,"values":["192.0.2.1"]}}},`
        + `"aliases":{},"caches":{"expiries":{}},"unanswered":[]}`,
    )

    expect release("db") == success("Released db.example.com: A.")
  })
}

test "a release with a mistyped state folder is refused, and creates nothing" {
  with_provider(() => {
    start_with("db 60 A 192.0.2.1; web 60 A 192.0.2.2")
    write_zone("web 60 A 192.0.2.2")
    mistyped = "release zone.txt db --state stat"
    expect run_command(mistyped) == failure(2, "no run has saved state in stat")
    expect scenarios.main_host().edit_disk(disk => not disk.folders.has("stat"))

    scenarios.main_host().edit_disk(disk => disk.folders["stat"] = true)
    expect run_command(mistyped) == failure(2, "no run has saved state in stat")
    expect scenarios.main_host().edit_disk(disk => {
      disk.folders.has("stat") and not disk.files.any((path, _) => path.starts_with("stat/"))
    })

    expect release("db") == success("Released db.example.com: A.")
    expect release("db") == success("Nothing to release at db.example.com.")
  })
}

test "a folder with no state is named as it was given, once the file and the name are in order" {
  with_provider(() => {
    write_zone("web 60 A 192.0.2.2")
    folder = each("./stat/", "a/b", "zone.txt", "zone.txt/a")
    expect run_command("release zone.txt db --state {folder}")
      == failure(2, "no run has saved state in {folder}")
    expect release("web") == failure(1, "web.example.com is still in the file")
  })
}

test "a release is of one name, written as in the file, and of none below it" {
  with_provider(() => {
    released = "*.shop 60 A 192.0.2.2; shop 60 A 192.0.2.1"
    start_with("{released}; eu.shop 60 A 192.0.2.3")
    write_zone("")
    expect release("SHOP.example.com.") == success("Released shop.example.com: A.")
    expect release("*.shop") == success("Released *.shop.example.com: A.")
    expect writes_of_apply(0) == 1 and Peers.listing() == released
  })
}

test "a name that begins with a hyphen is released after --" {
  with_provider(() => {
    Peers.set_clock(0)
    start_with("-old 60 A 192.0.2.1")
    write_zone("")
    expect run_command("release zone.txt --state state -- -old")
      == success("Released -old.example.com: A.")
    expect writes_of_apply(0) == 0 and Peers.listing() == "-old 60 A 192.0.2.1"
  })
}

test "a release calls off a waiting deletion, and the name can be listed again" {
  with_provider(() => {
    Peers.set_clock(0)
    start_with(old_site)
    write_zone(new_site)
    expect apply().exit_code == 3
    expect release("old") == success("Released old.example.com: A.")
    expect_no_more_writes()
    Peers.set_clock(300)
    expect_no_more_writes()

    write_zone(both_sites)
    expect_no_more_writes()
    write_zone(new_site)
    expect writes_of_apply(0) == 1 and Peers.listing() == new_site
  })
}

test "a release cuts no wait short, whether it's of the alias or of its old target" {
  with_provider(() => {
    Peers.set_clock(0)
    start_with(old_site)
    write_zone(new_site)
    expect apply().exit_code == 3

    write_zone("new 60 A 192.0.2.2")
    expect release("www") == success("Released www.example.com: CNAME.")
    if each(false, true) {
      expect release("old").exit_code == 0
      start_with("new 60 A 192.0.2.2; old 60 A 192.0.2.1")
      write_zone("new 60 A 192.0.2.2")
    }

    expect_to_wait_until(300)
    expect Peers.listing() == new_site
  })
}

test "released TXT values are someone else's" {
  with_provider(() => {
    start_with(`@ 300 TXT "v=spf1 mx -all"; @ 300 MX 10 mx.example.net.`)
    write_zone("")
    expect release("@") == success("Released example.com: MX, TXT.")
    expect_refusal(
      `@ 300 TXT "v=spf1 -all"`,
      "example.com would have two TXT values that begin with v=spf1",
    )

    write_zone(`@ 60 TXT "a"`)
    since = checkpoint()
    expect apply() == CommandResult {
      stdout: """
        Now:
          change example.com: 300 TXT "v=spf1 mx -all" -> 300 TXT "a", 300 TXT "v=spf1 mx -all"
        Took 1 step. The zone matches the file.

        """,
    }

    expect since.outgoing_calls("POST").size == 1 and Peers.find("example.com", "MX") is not none
  })
}

test "a released alias protects its target, and is waited out once its new owner deletes it" {
  with_provider(() => {
    Peers.set_clock(0)
    start_with("www 60 CNAME web; web 60 A 192.0.2.1")
    write_zone("web 60 A 192.0.2.1")
    expect release("www") == success("Released www.example.com: CNAME.")
    if each(true, false) {
      expect_refusal(
        "",
        "web.example.com can't be deleted, since www.example.com would still point at it",
      )
    }

    Peers.delete("www.example.com", "CNAME")
    write_zone("")
    expect apply().exit_code == 3
    expect_to_wait_until(60)
  })
}

test "a release is refused for a name that's listed or not valid, or a mistake in the file" {
  with_provider(() => {
    start_with(db)
    write_zone("db 60 A 192.0.2.1")
    expect release("db") == failure(1, "db.example.com is still in the file")
    expect release("a..b") == failure(2, `can't release "a..b": that isn't a valid DNS name`)
    expect release("db.example.net.")
      == failure(2, `can't release "db.example.net.": the name is outside the zone`)
    expect release("db.example.com") == failure(
      2,
      `can't release "db.example.com": a name that ends with the zone's own needs a final dot`,
    )

    unnamed = release("")
    expect unnamed.exit_code == 2 and unnamed.stderr.contains("NAME")

    write_zone("web 60 A")
    expect release("db") == failure(1, "line 2: expected NAME TTL TYPE VALUE")

    start_with("db 60 A 192.0.2.1")
    expect Peers.listing() == "db 60 A 192.0.2.1"
  })
}

test "a release is refused by a state folder that's in use, damaged or another zone's" {
  with_provider(() => {
    write_zone(db)
    (_, refused) = tasks.all(
      () => apply_while(:slow(10s)),
      () => {
        _ = tasks.sleep(5s)
        write_zone("")
        release("db")
      },
    )

    expect refused == failure(2, "can't use the state folder: another run is using it")

    write_file("zone.txt", "zone example.net")
    expect release("db")
      == failure(2, "can't use the state folder: it belongs to the zone example.com")

    start_with("")
    expect Peers.listing() == ""

    write_file("state/state.json", "\{")
    expect release("db").exit_code == 2 and read_file("state/state.json") == "\{"
  })
}

test "what an unanswered call wrote is released too, and the call is still checked" {
  with_provider(() => {
    if each(false, true) { start_with(`db 60 A 192.0.2.9; db 60 TXT "b"`) }
    apply_late(db)
    write_zone("")
    if each(false, true) { expect plan().exit_code == 3 }
    expect release("db") == success("Released db.example.com: A, TXT.")
    expect release("db") == success("Nothing to release at db.example.com.")
    expect plan().exit_code == 0

    run = apply()
    expect run.exit_code == 0 and run.stdout.contains("(done)")
    expect_no_more_writes()
    expect Peers.listing() == db
  })
}

test "another name's unanswered call is no part of a release" {
  with_provider(() => {
    start_with(db)
    apply_late("{db}; eu.db 60 A 192.0.2.2")
    write_zone("")
    expect release("db").exit_code == 0
    expect apply().exit_code == 0 and Peers.listing() == db
  })
}

test "a name that was released with a call unanswered can be listed again" {
  with_provider(() => {
    write_zone(db)
    expect apply_while(each(:drop, :late(1s))).exit_code == 5
    wait(2s)
    write_zone("")
    expect release("db") == success("Released db.example.com: A, TXT.")
    start_with(db)
    start_with("")
    expect Peers.listing() == ""
  })
}

test "the next apply cancels a late deletion of a released name" {
  with_provider(() => {
    start_with(db)
    write_zone("")
    expect apply_while(:late(5m)).exit_code == 5
    expect release("db") == success("Released db.example.com: A, TXT.")
    expect plan().stdout.contains("could still take effect")
    expect apply().exit_code == 0

    wait(6m)
    expect_no_more_writes()
    expect Peers.listing() == db
  })
}

test "a released alias that an unanswered call moved is still waited out" {
  with_provider(() => {
    Peers.set_clock(0)
    start_with("new 60 A 192.0.2.2; {old_site}")
    apply_late(new_site)
    write_zone("new 60 A 192.0.2.2")
    expect release("www") == success("Released www.example.com: CNAME.")
    expect apply().exit_code == 3
    expect_to_wait_until(300)
    expect Peers.listing() == new_site
  })
}

// The file has dropped `db` and `web`, and the call that wrote one of `db`'s records may be
// unanswered.
fn drop_db_and_web() {
  start_with("db 60 A 192.0.2.1; web 60 A 192.0.2.2")
  lines = "{db}; web 60 A 192.0.2.2"
  if each(false, true) { apply_late(lines) } else { start_with(lines) }
  write_zone("")
}

test "a release happens completely or not at all, and lasts once it has exited with 0" {
  with_provider(() => {
    drop_db_and_web()
    scenarios.check_all_or_nothing("release zone.txt db --state state")
  })
}

test "a release that the disk fails releases nothing, or says that the undoing failed too" {
  with_provider(() => {
    drop_db_and_web()
    run = simulate(only: [:error], () => release("db"))
    expect run == success("Released db.example.com: A, TXT.") or run.exit_code == 2

    // A disk that goes on failing can leave no way to tell, and then running again settles it.
    is_in_doubt = run.stderr.contains("may not have been undone")
    if is_in_doubt { expect release("db").exit_code == 0 }
    is_released = run.exit_code == 0 or is_in_doubt
    expect apply().exit_code == 0 and Peers.listing() == if is_released { db } else { "" }
  })
}

test "a release is undone if just its last sync fails" {
  with_provider(() => {
    start_with(db)
    write_zone("")
    run = simulate(replay: "error(Disk.sync_yielding, 2, failed(other))", () => release("db"))
    expect run
      == failure(2, `can't use the state folder: "state/state.json": the system reported an error`)
    expect apply().exit_code == 0 and Peers.listing() == ""
  })
}

test "two releases at once don't lose each other's work" {
  with_provider(() => {
    drop_db_and_web()
    scenarios.check_concurrent(
      "release zone.txt db --state state",
      "release zone.txt {each("web", "db")} --state state",
      busy: ["another run is using it"],
    )
  })
}

test "a release during an apply either keeps the records, or doesn't say that it has" {
  with_provider(() => {
    drop_db_and_web()
    (_, run) = simulate(only: [], () => tasks.all(() => apply(), () => release("db")))
    finish()
    expect Peers.listing() == if run.stdout.starts_with("Released") { db } else { "" }
  })
}

// ## Failures before the first write

test "a missing file, setting or command is a mistake in the setup" {
  without_provider(() => {
    expect plan() == failure(2, "\"zone.txt\": no such file or folder")
    write_zone("")
    run = plan()
    expect run.exit_code == 2 and run.stderr.contains("DNS_PROVIDER_URL")
    expect run_command("").exit_code == 2
  })
}

test "a provider that's busy is asked again, but not forever" {
  with_provider(() => {
    write_zone("")
    set_peer("dns", :status(503))
    since = checkpoint()
    run = plan()
    expect run.exit_code == 4 and run.stderr.starts_with("zoneapply: can't read the zone: ")
    expect since.outgoing_calls("GET").size == 4
  })
}

test "a listing that makes no sense is never taken for the zone" {
  with_provider(() => {
    write_zone("")
    listing = `{"version":1,"time":"2027-03-01T09:00:00Z","records":[SETS]}`
    set_peer_behavior("dns", Behavior { body: listing.replace("SETS", "") })
    expect plan().exit_code == 0

    address = `{"name":"a.example.com","type":"A","ttl":1,"values":["192.0.2.1"]}`
    sets = each(
      "{address},{address}",
      address.replace("a.example.com", "a.example.net"),
      address.replace("192.0.2.1", "::1"),
      address.replace(`"192.0.2.1"`, ""),
      address.replace(":1,", ":-1,"),
      `{"name":"a.example.com","type":"CNAME","ttl":1,"values":["b.net","c.net"]}`,
    )
    for body in [
      listing.replace("SETS", sets),
      listing.replace(`,"records":[SETS]`, ""),
      "<html>",
    ] {
      set_peer_behavior("dns", Behavior { body })
      expect plan().exit_code == 4
    }
  })
}

// ## Faults, races and generated histories

test "whatever fails during a move, later runs finish it or call it off" {
  with_provider(() => {
    start_with(old_site)
    write_zone(new_site)
    chosen = each(new_site, old_site)
    simulate(() => {
      _ = apply()
      write_zone(chosen)
      _ = apply()
    })

    finish()
    expect Peers.listing() == chosen
    expect_no_more_writes()
  })
}

test "whatever fails during a deletion, the file has the last word" {
  with_provider(() => {
    start_with(old_site)
    write_zone(new_site)
    expect apply().exit_code == 3
    wait(300s)
    chosen = each(new_site, both_sites)
    simulate(() => {
      _ = apply()
      write_zone(chosen)
      if apply().exit_code == 0 {
        wait(1m)
        expect Peers.listing() == chosen
      }
    })

    finish()
    expect Peers.listing() == chosen
    expect_no_more_writes()
  })
}

test "two runs at once don't lose each other's state" {
  with_provider(() => {
    start_with(old_site)
    write_zone(new_site)
    runs = simulate(only: [], () => tasks.map_index(2, _ => apply()))
    for run in runs {
      expect run.exit_code == 3
        or run == failure(2, "can't use the state folder: another run is using it")
    }

    finish()
    expect Peers.listing() == new_site
  })
}

test "plan and apply at once don't lose each other's state" {
  with_provider(() => {
    start_with(old_site)
    Peers.put("theirs.example.com 60 CNAME cdn.example.net")
    write_zone(new_site)
    runs =
      simulate(only: [], () => tasks.map_index(3, at => if at == 1 { apply() } else { plan() }))
    for run in runs {
      expect run.exit_code == 3
        or run == failure(2, "can't use the state folder: another run is using it")
    }

    finish()
    expect Peers.listing()
      == "new 60 A 192.0.2.2; theirs 60 CNAME cdn.example.net; www 300 CNAME new"
  })
}

test "plan doesn't read the zone while apply has the state folder" {
  with_provider(() => {
    write_zone(old_site)
    since = checkpoint()
    (run, preview) = tasks.all(
      () => apply_while(:slow(10s)),
      () => {
        _ = tasks.sleep(5s)
        plan()
      },
    )

    expect run.exit_code == 0 and since.outgoing_calls("GET").size == 1
    expect preview == failure(2, "can't use the state folder: another run is using it")
  })
}

test "an alias that someone adds during a run keeps its target" {
  with_provider(() => {
    start_with("old 60 A 192.0.2.1")
    write_zone("")
    set_peer_behavior("dns", Behavior { path: changes_path, response: :slow(10s) })
    (run, _) = tasks.all(
      () => apply(),
      () => {
        _ = tasks.sleep(5s)
        Peers.put("theirs.example.com 60 CNAME old.example.com")
      },
    )

    expect run.exit_code == 4 and run.stderr.contains("someone else has changed the zone")
    expect Peers.listing() == "old 60 A 192.0.2.1; theirs 60 CNAME old"
  })
}

type Host = a | b | c

table Lifetime | seconds: Int {
  uncached     | 0
  short        | 60
  long         | 300
}

type Event =
  | list_alias(Host, Lifetime, target: Host)
  | list_addresses(Host, has_v4: Bool, has_v6: Bool)
  | pause(Lifetime)
  | lose_calls
  | delay_calls(Lifetime)
  | slow_calls

type History = List<Event> where it.size <= 16

test "through any history of edits and lost calls, names resolve and the zone catches up" (
  history: History,
) {
  with_provider(() => {
    theirs = "theirs 60 CNAME a"
    var lines: Map<Host, Text> =
      Map.of_pairs([(Host.a, "a 60 A 192.0.2.1"), (Host.b, "b 300 CNAME a")])
    start_with(lines.values().join("; "))
    Peers.put("theirs.example.com 60 CNAME a.example.com")

    var trouble: scenarios.PeerResponse = :ok
    for event in history {
      var edited = copy lines
      match event {
        :list_alias(host, ttl, target) => edited[host] = "{host} {ttl.seconds} CNAME {target}"
        :list_addresses(host, has_v4, has_v6) => {
          v4 = if has_v4 { "{host} 60 A 192.0.2.1" } else { "" }
          edited[host] = "{v4}; {if has_v6 { "{host} 60 AAAA ::1" } else { "" }}"
        }
        :pause(time) => wait(1s * time.seconds)
        :lose_calls => {
          trouble = :drop
          continue
        }
        :delay_calls(time) => {
          trouble = :late(1s * time.seconds)
          continue
        }
        :slow_calls => {
          trouble = :slow(20s)
          continue
        }
      }

      write_zone(edited.values().join("; "))
      is_accepted = plan().exit_code != 1
      if is_accepted { lines = edited } else { write_zone(lines.values().join("; ")) }
      exit_code = apply_while(trouble).exit_code
      expect exit_code is 0 | 3 or (exit_code == 5 and trouble is :drop | :late(_))
      trouble = :ok
    }

    finish()
    wait(301s)
    listed = "{lines.values().join("; ")}; {theirs}".split(';').map(line => line.trim())
    expect Peers.listing() == listed.filter(line => not line.is_empty()).sorted().join("; ")
    expect_no_more_writes()
  })
}

type Sighting = by_plan | by_apply | by_apply_that_loses_calls
type Visit { sighting: Sighting, is_old_listed: Bool, has_their_alias: Bool, pause: Lifetime }
type Visits = List<Visit> where it.size <= 8

// The fake fails this test if `old` is deleted too soon.
test "someone else's alias comes and goes, and is waited out whichever run saw it" (
  visits: Visits,
) {
  with_provider(() => {
    old_line = "old 60 A 192.0.2.1"
    start_with(old_line)
    for index, visit in visits {
      has_alias = Peers.listing().contains("theirs")
      if has_alias and not visit.has_their_alias { Peers.delete("theirs.example.com", "CNAME") }
      if not has_alias and visit.has_their_alias and Peers.listing().contains(old_line) {
        Peers.put("theirs.example.com 120 CNAME old.example.com")
      }

      wait(1s * visit.pause.seconds)

      // The new TTL gives each run something to write.
      write_zone("web {index} AAAA ::1; {if visit.is_old_listed { old_line } else { "" }}")
      _ = match visit.sighting {
        :by_plan => plan()
        :by_apply => apply()
        :by_apply_that_loses_calls => apply_while(:drop)
      }
    }

    if Peers.listing().contains("theirs") { Peers.delete("theirs.example.com", "CNAME") }
    write_zone("")
    finish()
    expect Peers.listing() == ""
  })
}

type Maker = the_file | a_call_that_goes_unanswered | someone_else

const catch_all = "* 300 CNAME web; web 60 A 192.0.2.1"

test "whoever deletes a name and brings it back, no alias loops through what the wildcard answered" {
  with_provider(() => {
    with_new = "{catch_all}; new 60 A 192.0.2.2"
    start_with(with_new)
    match each(Maker.all) {
      :the_file => start_with(catch_all)
      :a_call_that_goes_unanswered => apply_late(catch_all)
      :someone_else => {
        Peers.delete("new.example.com", "A")
        expect plan().exit_code == 3
      }
    }

    wait(1h)
    match each(Maker.all) {
      :the_file => start_with(with_new)
      :a_call_that_goes_unanswered => apply_late(with_new)
      :someone_else => Peers.put("new.example.com 60 {each("A 192.0.2.2", "AAAA ::2")}")
    }

    // Resolvers have had new -> web from the wildcard until now, even if both are edited next.
    if each(false, true) { Peers.put("new.example.com 60 A 192.0.2.3") }
    if each(false, true) { Peers.put("*.example.com 5 CNAME new.example.com") }

    write_zone("* 300 CNAME web; web 60 CNAME new; new 60 A 192.0.2.2")
    expect apply().exit_code == 3
    wait(290s)
    expect apply().exit_code == 3 and Peers.listing().contains("web 60 A")
    wait(10s)
    expect apply().exit_code == 0
  })
}

table Place   | label: Str {
  wildcard    | "*"
  eu          | "eu"
  eu_wildcard | "*.eu"
  db          | "db.eu"
  shop        | "shop"
}

table Content   | record: Str {
  address       | "A 192.0.2.1"
  other_address | "AAAA ::1"
  outside_alias | "CNAME cdn.example.net."
  alias_to_eu   | "CNAME eu.example.com."
  alias_to_db   | "CNAME db.eu.example.com."
}

type Edit { place: Place, content: Content?, pause: Lifetime }
type Edits = List<Edit> where it.size <= 8

// Returns what each run printed and left in the zone. An edit that's refused is taken back.
fn transcript(found: Map<Place, Content>, edits: Edits, is_signed: Bool) -> List<Text> {
  Peers.start_over(is_signed)
  for place, content in found {
    Peers.put("{place.label}.example.com 0 {content.record.trim_suffix(".")}")
  }

  var lines = Map<Place, Text>(), seconds = 0, outcomes = List<Text>()
  for Edit { place, content, pause } in edits {
    seconds += pause.seconds
    Peers.set_clock(seconds)
    var edited = copy lines
    edited[place] = content.map(listed => "{place.label} 60 {listed.record}") else ""
    write_zone(edited.values().join("; "))
    for command in ["plan", "apply"] {
      run = run_command("{command} zone.txt --state state-{is_signed}")
      expect run.exit_code is 0 | 1 | 3
      outcomes.push("{run.exit_code} {run.stdout} {run.stderr} {Peers.listing()}")
      if run.exit_code != 1 { lines = edited }
    }
  }

  outcomes
}

test "a signed zone gets the same plans, refusals and writes as it would unsigned" (
  found: Map<Place, Content>,
  edits: Edits,
) {
  with_provider(() => {
    expect transcript(found, edits, is_signed: true) == transcript(found, edits, is_signed: false)
  })
}

table Pointer | owner: Str              | kind: Str | front: Str {
  mail        | "example.com"           | "MX"      | "10 "
  phone       | "_sip._tcp.example.com" | "SRV"     | "0 5 5060 "
  top_server  | "example.com"           | "NS"      | ""
  delegation  | "eu.example.com"        | "NS"      | ""
}

type Server = Place where it is :eu | :db | :shop
type ServerContent = Content where it is :address | :other_address | :outside_alias

type Turn =
  | list(Place, ServerContent)
  | unlist(Place)
  | point(Pointer, Lifetime, host: Server?)
  | withdraw(Pointer)
  | pause(Lifetime)

type Turns = List<(Turn, Sighting)> where it.size <= 10

fn withdraw(pointer: Pointer) {
  if Peers.records.any(record => record.name == pointer.owner and record.kind == pointer.kind) {
    Peers.delete(pointer.owner, pointer.kind)
  }
}

fn point(pointer: Pointer, ttl: Lifetime, host: Server?) {
  value = host.map(server => "{server.label}.example.com") else "host.example.net"
  Peers.put("{pointer.owner} {ttl.seconds} {pointer.kind} {pointer.front}{value}")
}

// The fake fails this test if a write takes away a host's answer.
test "MX, SRV and NS records come and go, and their hosts keep their answers" (
  listed: Set<Place>,
  first: (Pointer, Server),
  turns: Turns,
) {
  with_provider(() => {
    var lines = Map.of(listed.keys(), place => (place, "{place.label} 60 A 192.0.2.1"))
    point(first.0, :long, first.1)
    start_with(lines.values().join("; "))
    for (turn, sighting) in turns {
      var edited = copy lines
      match turn {
        :list(place, content) => edited[place] = "{place.label} 60 {content.record}"
        :unlist(place) => edited[place] = ""
        :point(pointer, ttl, host) => point(pointer, ttl, host)
        :withdraw(pointer) => withdraw(pointer)
        :pause(time) => wait(1s * time.seconds)
      }

      write_zone(edited.values().join("; "))
      run = match sighting {
        :by_plan => plan()
        :by_apply => apply()
        :by_apply_that_loses_calls => apply_while(:drop)
      }

      expect run.exit_code is 0 | 1 | 3
        or (run.exit_code == 5 and sighting is :by_apply_that_loses_calls)
      if run.exit_code != 1 { lines = edited }
    }

    for pointer in Pointer.all { withdraw(pointer) }
    write_zone("")
    finish()
    expect Peers.listing() == ""
  })
}

test "whatever fails once an MX record has moved, its old host is waited out and then deleted" {
  with_provider(() => {
    Peers.put("example.com 300 MX 10 mail.example.com")
    start_with(mail)
    Peers.put("example.com 300 MX 10 mx.example.net")
    write_zone("")
    simulate(() => {
      _ = plan()
      _ = apply()
    })

    finish()
    expect Peers.listing() == "example.com 300 MX 10 mx.example.net"
  })
}

table Note | text: Str {
  first    | "one"
  second   | "two"
}

type TextEvent =
  | list(Note, Lifetime)
  | unlist(Note)
  | add_theirs(is_quoted: Bool, Lifetime)
  | drop_theirs
  | add_by_hand(Note)
  | drop_by_hand(Note)
  | respell

type Call = answered | lost | late
type TextEvents = List<(TextEvent, Call)> where it.size <= 10

fn notes_in_zone() -> List<Note> {
  Note.all.filter(note => texts_at("example.com").any(value => value.contains(note.text)))
}

fn put_texts(values: [Text], ttl: Int = 60) {
  if not values.is_empty() {
    return Peers.put("example.com {ttl} TXT {values.join(", ")}")
  }

  if Peers.find("example.com", "TXT") is not none { Peers.delete("example.com", "TXT") }
}

// The fake fails this test if a value with "theirs" in it is changed, lost or brought back. Other
// people also add and drop values that the file may list, and `ours` follows whose those are.
test "through any history of a shared TXT record, the file only touches its own values" (
  events: TextEvents,
) {
  with_provider(() => {
    var listed = Set<Note>(), ours = Set<Note>(), ttl = 60
    for index, (event, call) in events {
      values = texts_at("example.com")
      match event {
        :list(note, lifetime) => {
          listed.add(note)
          ttl = lifetime.seconds
        }
        :unlist(note) => listed.swap_remove(note)
        :add_theirs(is_quoted, lifetime) => {
          token = if is_quoted { "\"theirs\" \"{index}\"" } else { "theirs={index}" }
          put_texts(values + [token], lifetime.seconds)
        }
        :drop_theirs => put_texts(values.filter(value => not value.contains("theirs")))
        :add_by_hand(note) => put_texts(values + ["\"{note.text}\" \"\""])
        :drop_by_hand(note) => put_texts(values.filter(value => not value.contains(note.text)))
        :respell => put_texts(values.reversed().map(value => value.replace(`"one"`, `"" "one"`)))
      }

      found = notes_in_zone()
      ours = ours.intersection(Set.of(found)).union(listed.intersection(Set.of(found)))
      write_zone(listed.keys().map(note => "@ {ttl} TXT \"{note.text}\"").join("; "))
      run = match call {
        :answered => apply()
        :lost => apply_while(:drop)
        :late => apply_while(:late(1s))
      }

      wait(2s)
      expect run.exit_code == 0 or (run.exit_code == 5 and call is not :answered)
      if run.exit_code == 5 { expect apply().exit_code == 0 }
      expect notes_in_zone()
        == Note.all.filter(note => listed.has(note) or (found.has(note) and not ours.has(note)))
      expect_no_more_writes()
      ours = listed
    }
  })
}

test "a value that someone adds or drops around an unanswered call stays as they left it" {
  with_provider(() => {
    Peers.put("example.com 60 TXT theirs=1")
    start_with(`@ 60 TXT "one"`)
    write_zone(`@ 60 TXT "two"`)
    expect apply_while(each(:drop, :late(1s), :late(5m))).exit_code == 5
    wait(2s)

    put_texts(texts_at("example.com").map(value => value.replace("=1", "=2")), ttl: 900)
    (lines, left) = each(("", ""), (`@ 60 TXT "two"`, `"two" `))
    start_with(lines)
    wait(5m)
    expect Peers.listing() == "example.com 900 TXT {left}theirs=2"
  })
}

test "whatever fails while the file and someone else change a TXT record at once, both get their way" {
  with_provider(() => {
    Peers.put("example.com 60 TXT theirs=1")
    start_with(`@ 60 TXT "one"`)
    write_zone(`@ 60 TXT "two"`)
    _ = simulate(
      () => tasks.all(
        () => apply(),
        () => {
          _ = tasks.sleep(1ms * Sim.below(40))
          put_texts(texts_at("example.com").map(value => value.replace("=1", "=2")))
        },
      )
    )

    start_with("")
    expect Peers.listing() == "example.com 60 TXT theirs=2"
  })
}

type Handover =
  | list(Host, has_second_address: Bool)
  | unlist(Host)
  | release(Host)
  | plan
  | apply(Call)

type Handovers = List<Handover> where it.size <= 14

fn records_at(host: Host) -> List<Record> {
  ["A", "TXT"].filter_map(kind => Peers.find("{host}.example.com", kind))
}

fn lines_for(host: Host, has_second_address: Bool = false) -> Text {
  "{host} 60 A 192.0.2.{if has_second_address { 2 } else { 1 }}; {host} 60 TXT \"{host}\""
}

// `released` has each released name's records as they were then, until it's listed again.
test "through any history of releases and lost calls, just the released records stay" (
  listed: Set<Host>,
  events: Handovers,
) {
  with_provider(() => {
    var lines = Map.of(listed.keys(), host => (host, lines_for(host)))
    var released = Map<Host, List<Record>>()
    start_with(lines.values().join("; "))
    for event in events {
      match event {
        :list(host, has_second_address) => {
          lines[host] = lines_for(host, has_second_address)
          if released.swap_remove(host) is not none { start_with(lines.values().join("; ")) }
        }
        :unlist(host) => _ = lines.swap_remove(host)
        :release(host) => {
          has_state = read_file("state/state.json") is not none
          exit_code = if lines.has(host) { 1 } else if has_state { 0 } else { 2 }
          expect release("{host}").exit_code == exit_code
          if not lines.has(host) { released[host] = records_at(host) }
        }
        :plan => expect plan().exit_code is 0 | 3
        :apply(:answered) => expect apply().exit_code == 0
        :apply(:lost) => expect apply_while(:drop).exit_code is 0 | 5
        :apply(:late) => expect apply_while(:late(1s)).exit_code is 0 | 5
      }

      wait(2s)
      write_zone(lines.values().join("; "))
      for host, kept in released { expect records_at(host) == kept }
    }

    start_with("")
    for host in Host.all { expect records_at(host) == (released.get(host) else []) }
  })
}
