// Stories of names that a wildcard answers for.
import server/scenarios { CommandResult, Peers, read_file, wait, write_file }
import ./fake_provider { FakeProvider }
import ./harness {
  apply, apply_late, apply_while, apps, database, dkim_key, expect_refusal, failure, old_site, plan,
  start_with, steps_of, with_provider, write_zone, writes_of_apply,
}

with scenarios, Peers = FakeProvider {}

// ## Wildcards

test "a name that would hide an alias's target from a wildcard is refused, and then waits" {
  with_provider(() => {
    start_with(apps)
    Peers.put("shop.example.com 120 CNAME eu.apps.example.com")
    write_zone("{apps}; {database}")
    expect apply() == failure(
      1,
      "db.eu.apps.example.com can't be created, since a wildcard would stop answering for "
        + "eu.apps.example.com, which shop.example.com points at",
    )

    Peers.delete("shop.example.com", "CNAME")
    expect apply().exit_code == 3
    wait(119s)
    expect apply().exit_code == 3 and Peers.listing() == apps
    wait(1s)
    expect apply().exit_code == 0 and Peers.listing() == "{apps}; {database}"
  })
}

test "a name waits for an alias that's still in the zone, and the plan says what it would hide" {
  with_provider(() => {
    Peers.set_clock(0)
    start_with("* 60 A 192.0.2.1; eu 60 A 192.0.2.1; app 60 CNAME eu; www 300 CNAME app")
    Peers.delete("eu.example.com", "A")
    write_zone("* 60 A 192.0.2.1; db.eu 60 A 192.0.2.2")
    expect plan() == CommandResult {
      exit_code: 3,
      stdout: """
        Now:
          delete www.example.com: 300 CNAME app.example.com
        Later:
          create db.eu.example.com: 60 A 192.0.2.2
            waits while app.example.com points at eu.example.com, which it would hide from a wildcard
          delete app.example.com: 60 CNAME eu.example.com
            waits until 2027-01-06T09:05:00Z, while caches may have www.example.com -> app.example.com
        1 step to take now, and 2 later.

        """,
    }
  })
}

test "a name that waits holds up the record that names it, and that name's next step" {
  with_provider(() => {
    Peers.set_clock(0)
    start_with("* 60 A 192.0.2.1; eu 60 A 192.0.2.1; www 60 CNAME eu; a 60 SRV 0 0 0 .")
    Peers.delete("eu.example.com", "A")
    write_zone("* 60 A 192.0.2.1; a 60 MX 1 db.eu; db.eu 60 A 192.0.2.2")
    expect apply() == CommandResult {
      exit_code: 3,
      stdout: """
        Now:
          delete www.example.com: 60 CNAME eu.example.com
        Later:
          create db.eu.example.com: 60 A 192.0.2.2
            waits until 2027-01-06T09:01:00Z, while caches may have www.example.com -> eu.example.com
          create a.example.com: 60 MX 1 db.eu.example.com
            waits for the steps that make db.eu.example.com ready
          delete a.example.com: 60 SRV 0 0 0 .
            waits for an earlier step at this name
        Took 1 step. 3 steps left, so run again after 2027-01-06T09:01:00Z.

        """,
    }

    Peers.set_clock(60)
    run = apply()
    expect run.exit_code == 0 and steps_of(run) == ["create db.eu", "create a", "delete a"]
  })
}

test "a target that would be hidden can be given its own record, which goes first" {
  with_provider(() => {
    start_with(apps)
    Peers.put("shop.example.com 120 CNAME eu.apps.example.com")
    write_zone("{apps}; {database}; eu.apps 60 A 192.0.2.1")
    expect apply() == CommandResult {
      stdout: """
        Now:
          create eu.apps.example.com: 60 A 192.0.2.1
          create db.eu.apps.example.com: 60 A 192.0.2.2
        Took 2 steps. The zone matches the file.

        """,
    }
  })
}

test "a wildcard's TXT record can't be hidden from an alias, and answers for no host" {
  with_provider(() => {
    Peers.put("*.apps.example.com 60 TXT hello")
    Peers.put("example.com 60 MX 10 us.apps.example.com")
    Peers.put("_key.example.com 60 CNAME eu.apps.example.com")
    start_with("db.us.apps 60 A 192.0.2.2")
    expect_refusal(
      database,
      "db.eu.apps.example.com can't be created, since a wildcard would stop answering for "
        + "eu.apps.example.com, which _key.example.com points at",
    )
  })
}

test "a new name is waited out as an alias that a wildcard used to be" {
  with_provider(() => {
    start_with("* 300 CNAME web; web 60 A 192.0.2.1")
    start_with("* 300 CNAME cdn.example.net.; web 60 A 192.0.2.1")
    write_zone("* 300 CNAME cdn.example.net.; web 60 CNAME new; new 60 A 192.0.2.2")

    // Whether or not the call that creates `new` is answered.
    (response, exit_code) = each((scenarios.PeerResponse.ok, 3), (:late(1s), 5))
    expect apply_while(response).exit_code == exit_code
    wait(2s)
    expect apply().stdout.contains("while caches may have new.example.com ->")
    wait(300s)
    expect apply().exit_code == 0
  })
}

test "a name that someone else creates is waited out as the wildcard's alias that it was" {
  with_provider(() => {
    start_with("* 300 CNAME web; web 60 A 192.0.2.1")
    Peers.put("new.example.com 60 A 192.0.2.2")
    write_zone("* 300 CNAME web; web 60 CNAME new")
    expect apply().stdout.contains("while caches may have new.example.com -> web.example.com")
    wait(299s)
    expect apply().exit_code == 3
    wait(1s)
    expect apply().exit_code == 0
  })
}

test "a name isn't taken for new by the first run, or by one whose state has no names" {
  with_provider(() => {
    Peers.put("*.example.com 300 CNAME web.example.com")
    Peers.put("web.example.com 60 CNAME cdn.example.net")
    Peers.put("new.example.com 60 A 192.0.2.2")
    if each(false, true) {
      write_file(
        "state/state.json",
        `{"origin":"example.com","owned":{},"aliases":{},"caches":{"expiries":{}},"unanswered":[]}`,
      )
    }

    start_with("web 60 CNAME new")
  })
}

test "a name with only an MX record is taken for new, unless older state couldn't have had it" {
  with_provider(() => {
    Peers.put("*.example.com 300 CNAME web.example.com")
    start_with("web 60 A 192.0.2.1")
    is_older = each(false, true)
    if is_older {
      saved = read_file("state/state.json") else panic("apply saved the state")
      write_file("state/state.json", saved.replace(`"has_all_names":true,`, ""))
    }

    Peers.put("new.example.com 60 MX 10 mx.example.net")
    write_zone("web 60 CNAME new; new 60 A 192.0.2.2")
    expect apply().exit_code == if is_older { 0 } else { 3 }
  })
}

test "an alias can follow someone else's wildcard to its new target at once" {
  with_provider(() => {
    start_with(old_site)
    Peers.put("*.example.com 300 CNAME old.example.com")
    Peers.put("new.example.com 60 A 192.0.2.2")
    Peers.put("*.example.com 300 CNAME new.example.com")
    start_with("old 60 A 192.0.2.1; www 300 CNAME new")
  })
}

test "an alias waits for a new target that a wildcard was seen to loop through" {
  with_provider(() => {
    Peers.put("*.example.com 300 CNAME new.example.com")
    start_with("")
    Peers.put("new.example.com 60 A 192.0.2.2")
    write_zone("www 60 CNAME new")
    expect apply().stdout.contains("while caches may have new.example.com -> new.example.com")
    wait(300s)
    expect apply().exit_code == 0
  })
}

test "a deletion that would make other people's aliases loop through a wildcard is refused" {
  with_provider(() => {
    start_with(database)
    Peers.put("*.apps.example.com 60 CNAME shop.example.com")
    Peers.put("shop.example.com 60 CNAME eu.apps.example.com")
    write_zone("")
    expect apply() == failure(
      1,
      "db.eu.apps.example.com can't be deleted, since the alias *.apps.example.com would then "
        + "answer for eu.apps.example.com, and could loop",
    )

    expect Peers.listing().contains(database)
  })
}

type Maker = the_file | a_call_that_goes_unanswered | someone_else

const catch_all = "* 300 CNAME web; web 60 A 192.0.2.1"

test "whoever deletes a name and brings it back, no alias loops through what the wildcard answered" {
  with_provider(() => {
    with_new = "{catch_all}; new 60 A 192.0.2.2"
    start_with(with_new)
    match each(Maker.all) {
      :the_file => start_with(catch_all)
      :a_call_that_goes_unanswered => apply_late(catch_all)
      :someone_else => {
        Peers.delete("new.example.com", "A")
        expect plan().exit_code == 3
      }
    }

    wait(1h)
    match each(Maker.all) {
      :the_file => start_with(with_new)
      :a_call_that_goes_unanswered => apply_late(with_new)
      :someone_else => Peers.put("new.example.com 60 {each("A 192.0.2.2", "AAAA ::2")}")
    }

    // Resolvers have had new -> web from the wildcard until now, even if both are edited next.
    if each(false, true) { Peers.put("new.example.com 60 A 192.0.2.3") }
    if each(false, true) { Peers.put("*.example.com 5 CNAME new.example.com") }

    write_zone("* 300 CNAME web; web 60 CNAME new; new 60 A 192.0.2.2")
    expect apply().exit_code == 3
    wait(290s)
    expect apply().exit_code == 3 and Peers.listing().contains("web 60 A")
    wait(10s)
    expect apply().exit_code == 0
  })
}

// ## Names that move off a wildcard, or back

const wildcard = "* 300 A 192.0.2.1"

test "a name gets its own address before a TXT record below it hides it from the wildcard" {
  with_provider(() => {
    start_with(wildcard)
    write_zone("{wildcard}; shop 300 A 192.0.2.2; {`_dmarc.shop 300 TXT "v=DMARC1; p=none"`}")
    Peers.refused_name = "shop.example.com"
    expect apply().exit_code == 4 and Peers.listing() == wildcard

    Peers.refused_name = none
    run = apply()
    expect run.exit_code == 0 and steps_of(run) == ["create shop", "create _dmarc.shop"]
  })
}

test "a name gets its own alias before an underscored one below it, but after its target" {
  with_provider(() => {
    start_with(wildcard)
    shop = "shop 300 CNAME web; web 300 A 192.0.2.3; s1._domainkey.shop 300 CNAME k.example.net."
    write_zone("{wildcard}; {shop}")
    first = apply()
    expect first.exit_code == 0
    expect steps_of(first) == ["create web", "create shop", "create s1._domainkey.shop"]

    write_zone("{wildcard}; {shop}; blog 300 CNAME lb.blog; lb.blog 300 A 192.0.2.4")
    second = apply()
    expect second.exit_code == 0 and steps_of(second) == ["create lb.blog", "create blog"]
  })
}

test "a name keeps its own address while a TXT record below it waits to be deleted" {
  with_provider(() => {
    Peers.set_clock(0)
    start_with("{dkim_key("key.blog", "AA")}; {wildcard}; blog 60 A 192.0.2.2")

    write_zone(wildcard)
    expect apply() == CommandResult {
      exit_code: 3,
      stdout: """
        Now:
          delete s1._domainkey.example.com: 300 CNAME key.blog.example.com
        Later:
          delete key.blog.example.com: 60 TXT "v=DKIM1; p=AA"
            waits until 2027-01-06T09:05:00Z, while caches may have s1._domainkey.example.com -> key.blog.example.com
          delete blog.example.com: 60 A 192.0.2.2
            waits for the step at key.blog.example.com, so that blog.example.com keeps an address
        Took 1 step. 2 steps left, so run again after 2027-01-06T09:05:00Z.

        """,
    }

    Peers.set_clock(299)
    expect writes_of_apply(3) == 0
    Peers.set_clock(300)
    run = apply()
    expect run.exit_code == 0 and steps_of(run) == ["delete key.blog", "delete blog"]
  })
}
