// Stories of releasing a name.
import tasks
import server/scenarios {
  CommandResult, Peers, checkpoint, read_file, run_command, wait, write_file,
}
import ./fake_provider { FakeProvider }
import ./harness {
  apply, apply_late, apply_while, both_sites, count_writes, expect_no_more_writes, expect_refusal,
  expect_to_wait_until, failure, finish, new_site, old_site, plan, release, start_with, success,
  with_provider, without_provider, write_zone, writes_of_apply,
}

with scenarios, Peers = FakeProvider {}

const db = `db 60 A 192.0.2.1; db 60 TXT "a"`

fn apply_second_file(lines: Str) -> CommandResult {
  write_zone(lines, path: "second.txt")
  run_command("apply second.txt --state second")
}

test "a name is handed from one file to another" {
  with_provider(() => {
    web = "web 60 A 192.0.2.2"
    matches = success("The zone matches the file.")
    start_with("{db}; {web}")
    since = checkpoint()
    expect apply_second_file(db) == matches

    write_zone(web)
    releasing = checkpoint()
    expect release("db") == success("Released db.example.com: A, TXT.")
    expect release("db") == success("Nothing to release at db.example.com.")
    expect releasing.outgoing_calls("GET").is_empty()
    expect plan() == matches and apply() == matches and since.outgoing_calls("POST").is_empty()

    start_with("")
    expect Peers.listing() == db
    expect apply_second_file("").exit_code == 0 and Peers.listing() == ""
  })
}

test "a release needs neither of the provider's settings, and reads older state" {
  without_provider(() => {
    write_zone("")
    expect release("db") == failure(2, "no run has saved state in state")
    expect read_file("state/state.json") is none

    write_file(
      "state/state.json",
      `{"origin":"example.com","owned":{"db.example.com":{"a":{"ttl":60,"values":["192.0.2.1"]}}},`
        + `"aliases":{},"caches":{"expiries":{}},"unanswered":[]}`,
    )

    expect release("db") == success("Released db.example.com: A.")
  })
}

test "a release with a mistyped state folder is refused, and creates nothing" {
  with_provider(() => {
    start_with("db 60 A 192.0.2.1; web 60 A 192.0.2.2")
    write_zone("web 60 A 192.0.2.2")
    mistyped = "release zone.txt db --state stat"
    expect run_command(mistyped) == failure(2, "no run has saved state in stat")
    expect scenarios.main_host().edit_disk(disk => not disk.folders.has("stat"))

    scenarios.main_host().edit_disk(disk => disk.folders["stat"] = true)
    expect run_command(mistyped) == failure(2, "no run has saved state in stat")
    expect scenarios.main_host().edit_disk(disk => {
      disk.folders.has("stat") and not disk.files.any((path, _) => path.starts_with("stat/"))
    })

    expect release("db") == success("Released db.example.com: A.")
    expect release("db") == success("Nothing to release at db.example.com.")
  })
}

test "a folder with no state is named as it was given, once the file and the name are in order" {
  with_provider(() => {
    write_zone("web 60 A 192.0.2.2")
    folder = each("./stat/", "a/b", "zone.txt", "zone.txt/a")
    expect run_command("release zone.txt db --state {folder}")
      == failure(2, "no run has saved state in {folder}")
    expect release("web") == failure(1, "web.example.com is still in the file")
  })
}

test "a release is of one name, written as in the file, and of none below it" {
  with_provider(() => {
    released = "*.shop 60 A 192.0.2.2; shop 60 A 192.0.2.1"
    start_with("{released}; eu.shop 60 A 192.0.2.3")
    write_zone("")
    expect release("SHOP.example.com.") == success("Released shop.example.com: A.")
    expect release("*.shop") == success("Released *.shop.example.com: A.")
    expect writes_of_apply(0) == 1 and Peers.listing() == released
  })
}

test "a name that begins with a hyphen is released after --" {
  with_provider(() => {
    Peers.set_clock(0)
    start_with("-old 60 A 192.0.2.1")
    write_zone("")
    expect run_command("release zone.txt --state state -- -old")
      == success("Released -old.example.com: A.")
    expect writes_of_apply(0) == 0 and Peers.listing() == "-old 60 A 192.0.2.1"
  })
}

test "a release calls off a waiting deletion, and the name can be listed again" {
  with_provider(() => {
    Peers.set_clock(0)
    start_with(old_site)
    write_zone(new_site)
    expect apply().exit_code == 3
    expect release("old") == success("Released old.example.com: A.")
    expect_no_more_writes()
    Peers.set_clock(300)
    expect_no_more_writes()

    write_zone(both_sites)
    expect_no_more_writes()
    write_zone(new_site)
    expect writes_of_apply(0) == 1 and Peers.listing() == new_site
  })
}

test "a release cuts no wait short, whether it's of the alias or of its old target" {
  with_provider(() => {
    Peers.set_clock(0)
    start_with(old_site)
    write_zone(new_site)
    expect apply().exit_code == 3

    write_zone("new 60 A 192.0.2.2")
    expect release("www") == success("Released www.example.com: CNAME.")
    if each(false, true) {
      expect release("old").exit_code == 0
      start_with("new 60 A 192.0.2.2; old 60 A 192.0.2.1")
      write_zone("new 60 A 192.0.2.2")
    }

    expect_to_wait_until(300)
    expect Peers.listing() == new_site
  })
}

test "released TXT values are someone else's" {
  with_provider(() => {
    start_with(`@ 300 TXT "v=spf1 mx -all"; @ 300 MX 10 mx.example.net.`)
    write_zone("")
    expect release("@") == success("Released example.com: MX, TXT.")
    expect_refusal(
      `@ 300 TXT "v=spf1 -all"`,
      "example.com would have two TXT values that begin with v=spf1",
    )

    write_zone(`@ 60 TXT "a"`)
    (run, writes) = count_writes(apply)
    expect run == CommandResult {
      stdout: """
        Now:
          change example.com: 300 TXT "v=spf1 mx -all" -> 300 TXT "a", 300 TXT "v=spf1 mx -all"
        Took 1 step. The zone matches the file.

        """,
    }

    expect writes == 1 and Peers.find("example.com", "MX") is not none
  })
}

test "a released alias protects its target, and is waited out once its new owner deletes it" {
  with_provider(() => {
    Peers.set_clock(0)
    start_with("www 60 CNAME web; web 60 A 192.0.2.1")
    write_zone("web 60 A 192.0.2.1")
    expect release("www") == success("Released www.example.com: CNAME.")
    if each(true, false) {
      expect_refusal(
        "",
        "web.example.com can't be deleted, since www.example.com would still point at it",
      )
    }

    Peers.delete("www.example.com", "CNAME")
    write_zone("")
    expect apply().exit_code == 3
    expect_to_wait_until(60)
  })
}

test "a release is refused for a name that's listed or not valid, or a mistake in the file" {
  with_provider(() => {
    start_with(db)
    write_zone("db 60 A 192.0.2.1")
    expect release("db") == failure(1, "db.example.com is still in the file")
    expect release("a..b") == failure(2, `can't release "a..b": that isn't a valid DNS name`)
    expect release("db.example.net.")
      == failure(2, `can't release "db.example.net.": the name is outside the zone`)
    expect release("db.example.com") == failure(
      2,
      `can't release "db.example.com": a name that ends with the zone's own needs a final dot`,
    )

    unnamed = release("")
    expect unnamed.exit_code == 2 and unnamed.stderr.contains("NAME")

    write_zone("web 60 A")
    expect release("db") == failure(1, "line 2: expected NAME TTL TYPE VALUE")

    start_with("db 60 A 192.0.2.1")
    expect Peers.listing() == "db 60 A 192.0.2.1"
  })
}

test "a release is refused by a state folder that's in use, damaged or another zone's" {
  with_provider(() => {
    write_zone(db)
    (_, refused) = tasks.all(
      () => apply_while(:slow(10s)),
      () => {
        _ = tasks.sleep(5s)
        write_zone("")
        release("db")
      },
    )

    expect refused == failure(2, "can't use the state folder: another run is using it")

    write_file("zone.txt", "zone example.net")
    expect release("db")
      == failure(2, "can't use the state folder: it belongs to the zone example.com")

    start_with("")
    expect Peers.listing() == ""

    write_file("state/state.json", "\{")
    expect release("db").exit_code == 2 and read_file("state/state.json") == "\{"
  })
}

test "what an unanswered call wrote is released too, and the call is still checked" {
  with_provider(() => {
    if each(false, true) { start_with(`db 60 A 192.0.2.9; db 60 TXT "b"`) }
    apply_late(db)
    write_zone("")
    if each(false, true) { expect plan().exit_code == 3 }
    expect release("db") == success("Released db.example.com: A, TXT.")
    expect release("db") == success("Nothing to release at db.example.com.")
    expect plan().exit_code == 0

    run = apply()
    expect run.exit_code == 0 and run.stdout.contains("(done)")
    expect_no_more_writes()
    expect Peers.listing() == db
  })
}

test "another name's unanswered call is no part of a release" {
  with_provider(() => {
    start_with(db)
    apply_late("{db}; eu.db 60 A 192.0.2.2")
    write_zone("")
    expect release("db").exit_code == 0
    expect apply().exit_code == 0 and Peers.listing() == db
  })
}

test "a name that was released with a call unanswered can be listed again" {
  with_provider(() => {
    write_zone(db)
    expect apply_while(each(:drop, :late(1s))).exit_code == 5
    wait(2s)
    write_zone("")
    expect release("db") == success("Released db.example.com: A, TXT.")
    start_with(db)
    start_with("")
    expect Peers.listing() == ""
  })
}

test "the next apply cancels a late deletion of a released name" {
  with_provider(() => {
    start_with(db)
    write_zone("")
    expect apply_while(:late(5m)).exit_code == 5
    expect release("db") == success("Released db.example.com: A, TXT.")
    expect plan().stdout.contains("could still take effect")
    expect apply().exit_code == 0

    wait(6m)
    expect_no_more_writes()
    expect Peers.listing() == db
  })
}

test "a released alias that an unanswered call moved is still waited out" {
  with_provider(() => {
    Peers.set_clock(0)
    start_with("new 60 A 192.0.2.2; {old_site}")
    apply_late(new_site)
    write_zone("new 60 A 192.0.2.2")
    expect release("www") == success("Released www.example.com: CNAME.")
    expect apply().exit_code == 3
    expect_to_wait_until(300)
    expect Peers.listing() == new_site
  })
}

// The file has dropped `db` and `web`, and the call that wrote one of `db`'s records may be
// unanswered.
fn drop_db_and_web() {
  start_with("db 60 A 192.0.2.1; web 60 A 192.0.2.2")
  lines = "{db}; web 60 A 192.0.2.2"
  if each(false, true) { apply_late(lines) } else { start_with(lines) }
  write_zone("")
}

test "a release happens completely or not at all, and lasts once it has exited with 0" {
  with_provider(() => {
    drop_db_and_web()
    scenarios.check_all_or_nothing("release zone.txt db --state state")
  })
}

test "a release that the disk fails releases nothing, or says that the undoing failed too" {
  with_provider(() => {
    drop_db_and_web()
    run = simulate(only: [:error], () => release("db"))
    expect run == success("Released db.example.com: A, TXT.") or run.exit_code == 2

    // A disk that goes on failing can leave no way to tell, and then running again settles it.
    is_in_doubt = run.stderr.contains("may not have been undone")
    if is_in_doubt { expect release("db").exit_code == 0 }
    is_released = run.exit_code == 0 or is_in_doubt
    expect apply().exit_code == 0 and Peers.listing() == if is_released { db } else { "" }
  })
}

test "a release is undone if just its last sync fails" {
  with_provider(() => {
    start_with(db)
    write_zone("")
    run = simulate(replay: "error(Disk.sync_yielding, 2, failed(other))", () => release("db"))
    expect run
      == failure(2, `can't use the state folder: "state/state.json": the system reported an error`)
    expect apply().exit_code == 0 and Peers.listing() == ""
  })
}

test "two releases at once don't lose each other's work" {
  with_provider(() => {
    drop_db_and_web()
    scenarios.check_concurrent(
      "release zone.txt db --state state",
      "release zone.txt {each("web", "db")} --state state",
      busy: ["another run is using it"],
    )
  })
}

test "a release during an apply either keeps the records, or doesn't say that it has" {
  with_provider(() => {
    drop_db_and_web()
    (_, run) = simulate(only: [], () => tasks.all(() => apply(), () => release("db")))
    finish()
    expect Peers.listing() == if run.stdout.starts_with("Released") { db } else { "" }
  })
}
