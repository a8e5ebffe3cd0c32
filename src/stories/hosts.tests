// Stories of MX, SRV and NS records, and of the hosts that they name.
import server/scenarios { CommandResult, Peers, wait, write_file }
import ./fake_provider { FakeProvider, Record }
import ./harness {
  answer_with, apply, apply_late, apply_while, apps, count_writes, database, expect_no_more_writes,
  expect_refusal, expect_to_wait_until, failure, finish, listing_json, mail, plan, record_json,
  start_with, still_named, with_provider, write_zone, writes_of_apply,
}

with scenarios, Peers = FakeProvider {}

// ## Mail and name servers

test "a mail server can't be deleted while an MX record names it" {
  with_provider(() => {
    Peers.put("example.com 3600 MX 10 Mail.example.com., 20 mx.example.net")
    start_with(mail)
    expect_refusal("mx2 300 A 192.0.2.10", still_named("mail", "MX record of example.com"))
  })
}

test "an MX record's old TTL is waited out, from the first run that finds it changed" {
  with_provider(() => {
    Peers.set_clock(0)
    Peers.put("example.com 3600 MX 10 Mail.example.com., 20 mx.example.net")
    start_with("{mail}; mx2 300 A 192.0.2.10")
    Peers.put("example.com 60 MX 10 mx2.example.com")
    write_zone("mx2 300 A 192.0.2.10")

    Peers.set_clock(600)
    expect plan() == CommandResult {
      exit_code: 3,
      stdout: """
        Later:
          delete mail.example.com: 300 A 192.0.2.9
            waits until 2027-01-06T10:10:00Z, while caches may have the MX record of example.com -> mail.example.com
        0 steps to take now, and 1 later.

        """,
    }

    expect_to_wait_until(4200)
    expect not Peers.listing().contains(mail)
  })
}

test "lowering a record's TTL doesn't shorten what was cached before" {
  with_provider(() => {
    Peers.set_clock(0)
    Peers.put("example.com 3600 MX 10 mail.example.com")
    start_with(mail)
    Peers.put("example.com 60 MX 10 mail.example.com")
    Peers.set_clock(100)
    expect plan().exit_code == 0

    Peers.delete("example.com", "MX")
    write_zone("")
    (found_gone, until) = each((200, 3700), (3680, 3740))
    Peers.set_clock(found_gone)
    expect apply().exit_code == 3
    expect_to_wait_until(until)
  })
}

test "an MX record that's listed twice is waited out for the longer of its TTLs" {
  with_provider(() => {
    Peers.set_clock(0)
    start_with("mail 60 A 192.0.2.9")
    long = Record { name: "example.com", kind: "MX", ttl: 300, values: ["10 mail.example.com"] }

    short = Record { ..long, ttl: 60, values: ["20 mail.example.com"] }
    Peers.records.extend(each([long, short], [short, long]))
    expect plan().exit_code == 0

    for _ in 0..2 { Peers.delete("example.com", "MX") }
    write_zone("")
    (run, writes) = count_writes(apply)
    expect run.exit_code == 3 and run.stdout.ends_with("run again after 2027-01-06T09:05:00Z.\n")
    expect writes == 0
    expect_to_wait_until(300)
  })
}

test "a record that only a refused plan saw is waited out, by each kind of step that it holds up" {
  with_provider(() => {
    (host, was, listed) = each(
      ("eu.apps", apps, ""),
      ("eu.apps", apps, "{apps}; {database}"),
      ("ns.lab", "ns.lab 60 A 192.0.2.1", ""),
      ("ns.lab", "ns.lab 60 A 192.0.2.1", "ns.lab 60 CNAME ns.example.net."),
      ("ns.lab", "*.lab 60 A 192.0.2.1", ""),
    )

    Peers.set_clock(0)
    start_with(was)
    Peers.put("lab.example.com 300 NS {host}.example.com")
    write_zone(listed)
    expect plan().exit_code == 1

    Peers.put("lab.example.com 5 NS ns.example.net")
    expect apply().stdout.contains("have the NS record of lab.example.com -> {host}.example.com")
    expect_to_wait_until(300)
  })
}

test "a step waits for the last of the aliases and records that are cached, and says so at once" {
  with_provider(() => {
    Peers.set_clock(0)
    (alias_ttl, mx_ttl, srv_ttl) = each((300, 60, 5), (5, 300, 60), (60, 5, 300))
    Peers.put("theirs.example.com {alias_ttl} CNAME mail.example.com")
    Peers.put("example.com {mx_ttl} MX 10 mail.example.com")
    Peers.put("example.com {srv_ttl} SRV 0 5 25 mail.example.com")
    start_with(each(mail, "* 60 A 192.0.2.1"))
    Peers.delete("theirs.example.com", "CNAME")
    Peers.delete("example.com", "MX")
    Peers.delete("example.com", "SRV")

    write_zone("")
    expect apply().stdout.ends_with("run again after 2027-01-06T09:05:00Z.\n")
    expect_to_wait_until(300)
  })
}

test "one kind of address waits for a record that has left its host, but not for one that stays" {
  with_provider(() => {
    Peers.set_clock(0)
    both = "{mail}; mail 300 AAAA ::9"
    Peers.put("example.com 3600 MX 10 mail.example.com")
    start_with(both)
    Peers.put("example.com 60 MX 10 mail.example.com")
    start_with(mail)

    start_with(both)
    Peers.delete("example.com", "MX")
    write_zone(mail)
    expect apply().exit_code == 3
    expect_to_wait_until(3600)
  })
}

test "a cached MX record holds nothing up below a delegation, nor does one with a TTL of 0" {
  with_provider(() => {
    Peers.put("lab.example.com 3600 NS ns.example.net")
    Peers.put("example.com 3600 MX 10 x.lab.example.com, 20 y.lab.example.com")
    Peers.put("shop.example.com 0 MX 10 mail.example.com")
    start_with("{mail}; x.lab 60 A 192.0.2.1; *.lab 60 A 192.0.2.2")
    Peers.delete("example.com", "MX")
    Peers.delete("shop.example.com", "MX")
    start_with("")
  })
}

test "state that was saved before hosts were is read, and its wait is kept" {
  with_provider(() => {
    Peers.put("old.example.com 60 A 192.0.2.1")
    Peers.put("new.example.com 60 A 192.0.2.2")
    Peers.put("www.example.com 5 CNAME new.example.com")
    write_zone("www 5 CNAME new; new 60 A 192.0.2.2")
    write_file(
      "state/state.json",
      `{"origin":"example.com","owned":{"old.example.com":{"a":{"ttl":60,"values":["192.0.2.1"]}},`
        + `"www.example.com":{"cname":{"ttl":5,"values":["new.example.com"]}},`
        + `"new.example.com":{"a":{"ttl":60,"values":["192.0.2.2"]}}},`
        + `"aliases":{"www.example.com":{"ttl":5,"values":["new.example.com"]}},`
        + `"names":["old.example.com","www.example.com","new.example.com"],`
        + `"caches":{"expiries":{"www.example.com":{"old.example.com":"2027-01-06T09:00:05.000Z"}}},`
        + `"unanswered":[]}`,
    )

    expect_to_wait_until(5)
    expect Peers.listing() == "new 60 A 192.0.2.2; www 5 CNAME new"
  })
}

test "below a delegation, an NS record protects its host and an MX record doesn't" {
  with_provider(() => {
    Peers.put("lab.example.com 3600 NS ns.lab.example.com")
    Peers.put("example.com 3600 MX 10 x.lab.example.com")
    start_with("ns.lab 300 A 192.0.2.9; x.lab 300 A 192.0.2.1")
    start_with("ns.lab 300 A 192.0.2.9")
    expect not Peers.listing().contains("x.lab 300 A")
    expect_refusal("", still_named("ns.lab", "NS record of lab.example.com"))
  })
}

test "a wildcard that answers for an SRV record's host can't be deleted or hidden" {
  with_provider(() => {
    Peers.put("_sip._tcp.example.com 300 SRV 0 5 5060 eu.apps.example.com")
    start_with(apps)
    expect_refusal("", still_named("*.apps", "SRV record of _sip._tcp.example.com"))
    expect_refusal(
      "{apps}; {database}",
      "db.eu.apps.example.com can't be created, since a wildcard would stop answering for "
        + "eu.apps.example.com, which the SRV record of _sip._tcp.example.com points at",
    )
  })
}

test "a host with no answer holds nothing up, and one that keeps an address can lose the other" {
  with_provider(() => {
    Peers.put("nomail.example.com 300 MX 0 .")
    Peers.put("example.com 300 MX 10 gone.example.com, 20 mail.example.com")
    kept = "@ 60 A 192.0.2.1; www 60 CNAME @; mail 60 A 192.0.2.9"
    write_zone("{kept}; mail 60 AAAA 2001:db8::9")
    run = apply()
    expect run.exit_code == 0 and run.stdout.contains("Took 3 steps.")

    start_with(kept)
    expect not Peers.listing().contains("AAAA")
  })
}

test "a host with no answer doesn't hold up a wildcard that leaves along with what hid it" {
  with_provider(() => {
    start_with("* 60 A 192.0.2.1; *.eu 60 A 192.0.2.2")
    Peers.put("example.com 300 MX 10 eu.example.com")
    expect plan().exit_code == 0
    if each(false, true) { Peers.delete("example.com", "MX") }
    start_with("")
  })
}

test "a host with no answer isn't given one by a wildcard that's waiting to be deleted" {
  with_provider(() => {
    Peers.set_clock(0)
    start_with("{apps}; {database}")
    Peers.put("example.com 300 MX 10 eu.apps.example.com, 20 us.apps.example.com")
    expect plan().exit_code == 0

    Peers.put("example.com 300 MX 10 eu.apps.example.com")
    write_zone("")
    expect apply() == CommandResult {
      exit_code: 3,
      stdout: """
        Later:
          delete *.apps.example.com: 60 A 192.0.2.1
            waits until 2027-01-06T09:05:00Z, while caches may have the MX record of example.com -> us.apps.example.com
          delete db.eu.apps.example.com: 60 A 192.0.2.2
            waits for the steps that keep a wildcard from answering for eu.apps.example.com, which the MX record of example.com points at
        2 steps left, so run again after 2027-01-06T09:05:00Z.

        """,
    }

    Peers.set_clock(300)
    expect apply().exit_code == 0
    expect_no_more_writes()
  })
}

test "a new wildcard waits for the name that will hide a host with no answer from it" {
  with_provider(() => {
    Peers.set_clock(0)
    web = "*.web 60 A 192.0.2.3"
    Peers.put("example.com 300 MX 10 eu.apps.example.com, 20 us.web.example.com")
    start_with(web)

    // The alias waits for its target, which would hide us.web.
    Peers.put("example.com 300 MX 10 eu.apps.example.com")
    write_zone("{web}; {apps}; db.eu.apps 60 CNAME db.us.web; db.us.web 60 A 192.0.2.4")
    expect apply().exit_code == 3 and not Peers.listing().contains(apps)

    Peers.set_clock(300)
    expect apply().exit_code == 0
    expect_no_more_writes()
  })
}

test "a file is refused if every order would give a host an answer and then take it away" {
  with_provider(() => {
    Peers.put("example.com 60 MX 10 eu.apps.example.com")
    start_with("{apps}; db.eu.apps 60 CNAME us.apps; us.apps 60 A 192.0.2.3")
    Peers.delete("us.apps.example.com", "A")
    expect_refusal("", still_named("*.apps", "MX record of example.com"))
  })
}

test "a host is the last word of a value, and one that isn't a name of the zone's is no error" {
  with_provider(() => {
    start_with("{mail}; * 60 A 192.0.2.1")
    Peers.put(
      "a.example.com 60 MX mail.example.com, mail.example.com 10, 5 mail, 0 ., 1 myexample.com"
    )
    Peers.put("a.example.com 60 TXT mail.example.com")
    Peers.put("b.example.com 60 {each("MX", "NS")}")
    expect_refusal("", still_named("mail", "MX record of a.example.com"))

    Peers.put("a.example.com 60 MX mail.example.com 10, 5 mail, 0 ., 1 myexample.com")
    wait(60s)
    write_zone("")
    finish()
  })
}

test "a host or a target can't lose its last address because an MX record remains there" {
  with_provider(() => {
    start_with(mail)
    Peers.put("mail.example.com 60 MX 10 mx.example.net")
    (line, referrer) = each(
      ("example.com 60 MX 10 mail.example.com", "the MX record of example.com"),
      ("theirs.example.com 60 CNAME mail.example.com", "theirs.example.com"),
    )

    Peers.put(line)
    expect_refusal(
      "",
      "mail.example.com can't be deleted, since {referrer} would still point at it",
    )
  })
}

test "a record that's empty, unreadable or listed twice is no error, and shares its name" {
  with_provider(() => {
    values = each("", `""`, `"x y z"`, `"\"open"`, `"1 a.net"`)
    set = record_json("a.example.com", each("MX", "SRV", "TXT"), values)
    answer_with(listing_json(each(set, "{set},{set}")))
    write_zone("")
    expect plan().exit_code == 0
    write_zone("a 60 CNAME cdn.example.net.")
    expect plan() == failure(1, "an alias would share the name a.example.com with another record")
  })
}

test "the zone's own name server is protected, however the provider spells its record" {
  with_provider(() => {
    Peers.put("Example.COM. 60 ns ns.example.net NS1.example.com.")
    start_with("ns1 60 A 192.0.2.1")
    expect_refusal("", still_named("ns1", "NS record of example.com"))
  })
}

test "a host's addresses can't be replaced by an alias, even if they're a wildcard's" {
  with_provider(() => {
    Peers.put("example.com 60 MX 10 mail.example.com, 20 eu.apps.example.com")
    Peers.put("lab.example.com 60 NS ns.lab.example.com")
    glue = "ns.lab 60 A 192.0.2.2"
    alias = "60 CNAME cdn.example.net."
    start_with("{mail}; {glue}; {apps}")
    expect_refusal("mail {alias}; {glue}; {apps}", still_named("mail", "MX record of example.com"))
    expect_refusal(
      "{mail}; {glue}; *.apps {alias}",
      still_named("*.apps", "MX record of example.com"),
    )
    expect_refusal(
      "{mail}; ns.lab {alias}; {apps}",
      still_named("ns.lab", "NS record of lab.example.com"),
    )

    expect_refusal(
      "{mail}; {glue}; {apps}; eu.apps {alias}",
      "eu.apps.example.com can't be created, since a wildcard would stop answering for "
        + "eu.apps.example.com, which the MX record of example.com points at",
    )
  })
}

test "a host that's already an alias can be repointed or given an address, but not deleted" {
  with_provider(() => {
    Peers.put("example.com 60 MX 10 mail.example.com")
    start_with("mail 60 CNAME box; box 60 A 192.0.2.1")
    start_with("mail 0 CNAME mx.example.net.; box 60 A 192.0.2.1")
    expect_refusal("", still_named("mail", "MX record of example.com"))
    start_with("{mail}; box 60 A 192.0.2.1")
  })
}

test "a file that would take away a host's answer is refused at once, though an alias is cached too" {
  with_provider(() => {
    Peers.put("example.com 60 MX 10 mail.example.com")
    (host, line) = each(("mail", mail), ("*", "* 60 A 192.0.2.1"))
    start_with(line)
    Peers.put("theirs.example.com 300 CNAME mail.example.com")
    expect plan().exit_code == 0
    Peers.delete("theirs.example.com", "CNAME")
    expect_refusal("web 60 A 192.0.2.2", still_named(host, "MX record of example.com"))
  })
}

test "no chain runs through an MX record, so a wildcard's broken alias can take over a dead host" {
  with_provider(() => {
    start_with(database)
    Peers.put("*.apps.example.com 60 CNAME gone.example.com")
    Peers.put("example.com 60 MX 10 eu.apps.example.com")
    start_with("")
  })
}

// ## The file's MX and SRV records

test "one edit moves mail, and the old host waits out the old record's TTL" {
  with_provider(() => {
    Peers.set_clock(0)
    write_zone("@ 3600 MX 10 Mail; @ 3600 MX 20 mx.example.net.; {mail}")
    expect apply() == CommandResult {
      stdout: """
        Now:
          create mail.example.com: 300 A 192.0.2.9
          create example.com: 3600 MX 10 mail.example.com, 3600 MX 20 mx.example.net
        Took 2 steps. The zone matches the file.

        """,
    }

    Peers.put("example.com 3600 MX 20 MX.example.net., 10 mail.example.com.")
    expect_no_more_writes()

    (line, step) = each(
      ("", "delete mail.example.com: 300 A 192.0.2.9"),
      (
        "mail 300 CNAME webmail.example.net.",
        "change mail.example.com: 300 A 192.0.2.9 -> 300 CNAME webmail.example.net",
      ),
    )

    write_zone("@ 60 MX 10 mx2; mx2 300 A 192.0.2.10; {line}")
    Peers.set_clock(600)
    expect apply() == CommandResult {
      exit_code: 3,
      stdout: """
        Now:
          create mx2.example.com: 300 A 192.0.2.10
          change example.com: 3600 MX 10 mail.example.com, 3600 MX 20 mx.example.net -> 60 MX 10 mx2.example.com
        Later:
          {step}
            waits until 2027-01-06T10:10:00Z, while caches may have the MX record of example.com -> mail.example.com
        Took 2 steps. 1 step left, so run again after 2027-01-06T10:10:00Z.

        """,
    }

    expect_to_wait_until(4200)
  })
}

test "a host in the file needs an address of its own, unless it's a dot or other servers' name" {
  with_provider(() => {
    beside = each("", "sip 60 CNAME voip.example.net.", "sip 60 MX 0 .", "* 60 A 192.0.2.1")
    expect_refusal(
      "_sip._tcp 300 SRV 0 5 5060 sip; {beside}",
      "the SRV record of _sip._tcp.example.com would point at sip.example.com, which would have "
        + "no address of its own",
    )

    Peers.put("lab.example.com 60 NS ns.example.net")
    start_with("nomail 300 MX 0 .; @ 60 MX 1 mx.lab")
    expect Peers.listing().contains("nomail 300 MX 0 .")
    expect_no_more_writes()
  })
}

test "an old host waits from the provider's answer, and for a record that the file took over" {
  with_provider(() => {
    Peers.put("example.com 300 MX 10 mail.example.com")
    start_with(mail)
    write_zone("@ 60 MX 10 mx2; mx2 300 A 192.0.2.10")
    expect apply_while(:slow(20s)).stdout.ends_with("run again after 2027-01-06T09:05:41Z.\n")
    wait(299s)
    expect writes_of_apply(3) == 0
    wait(1s)
    expect writes_of_apply(0) == 1
  })
}

test "a record that the file wrote is waited out if someone else, or a lost call, may have undone it" {
  with_provider(() => {
    Peers.set_clock(0)
    start_with(mail)
    lines = "{mail}; @ 300 MX 10 mail"
    if each(false, true) { start_with(lines) } else { apply_late(lines) }
    Peers.delete("example.com", "MX")

    write_zone("")
    expect apply().exit_code == 3
    expect_to_wait_until(300)
  })
}

test "a record that hides one of its hosts from the wildcard that another relies on can't be deleted" {
  with_provider(() => {
    Peers.put("a.example.com 60 A 192.0.2.2")
    Peers.put("eu.example.com 60 A 192.0.2.2")
    start_with("* 60 A 192.0.2.1; db.eu 60 MX 1 a; db.eu 60 MX 2 eu")
    Peers.delete("a.example.com", "A")
    Peers.delete("eu.example.com", "A")
    expect_refusal(
      "",
      "db.eu.example.com can't be changed, since a wildcard would then answer just for a while for "
        + "eu.example.com, which the MX record of db.eu.example.com points at",
    )
  })
}

test "an MX record that someone else has changed isn't deleted" {
  with_provider(() => {
    start_with("@ 60 MX 10 mx.example.net.")
    Peers.put("example.com 60 MX 10 mx.example.net, 20 mx.example.org")
    write_zone("")
    expect apply().stdout.starts_with("Someone else has changed the MX record of example.com, so")
    expect Peers.listing() == "example.com 60 MX 10 mx.example.net 20 mx.example.org"
  })
}
