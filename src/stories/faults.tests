// Stories in which anything may fail, or several things happen at once.
import tasks
import server/scenarios { Peers, checkpoint, wait }
import ./fake_provider { FakeProvider }
import ./harness {
  apply, apply_while, both_sites, expect_no_more_writes, failure, finish, mail, new_site, old_site,
  plan, start_with, with_provider, write_zone,
}

with scenarios, Peers = FakeProvider {}

// ## Faults

test "whatever fails during a move, later runs finish it or call it off" {
  with_provider(() => {
    start_with(old_site)
    write_zone(new_site)
    chosen = each(new_site, old_site)
    simulate(() => {
      _ = apply()
      write_zone(chosen)
      _ = apply()
    })

    finish()
    expect Peers.listing() == chosen
    expect_no_more_writes()
  })
}

test "whatever fails during a deletion, the file has the last word" {
  with_provider(() => {
    start_with(old_site)
    write_zone(new_site)
    expect apply().exit_code == 3
    wait(300s)
    chosen = each(new_site, both_sites)
    simulate(() => {
      _ = apply()
      write_zone(chosen)
      if apply().exit_code == 0 {
        wait(1m)
        expect Peers.listing() == chosen
      }
    })

    finish()
    expect Peers.listing() == chosen
    expect_no_more_writes()
  })
}

test "whatever fails once an MX record has moved, its old host is waited out and then deleted" {
  with_provider(() => {
    Peers.put("example.com 300 MX 10 mail.example.com")
    start_with(mail)
    Peers.put("example.com 300 MX 10 mx.example.net")
    write_zone("")
    simulate(() => {
      _ = plan()
      _ = apply()
    })

    finish()
    expect Peers.listing() == "example.com 300 MX 10 mx.example.net"
  })
}

test "whatever fails while the file moves mail, later runs finish it or call it off" {
  with_provider(() => {
    (was, moved) = ("@ 300 MX 10 mail; {mail}", "@ 300 MX 10 mx2; mx2 300 A 192.0.2.10")
    start_with(was)
    write_zone(moved)
    chosen = each(moved, was)
    simulate(() => {
      _ = apply()
      write_zone(chosen)
      _ = apply()
    })

    finish()
    expect Peers.listing() == chosen.replace("@", "example.com")
    expect_no_more_writes()
  })
}

// ## Races

test "two runs at once don't lose each other's state" {
  with_provider(() => {
    start_with(old_site)
    write_zone(new_site)
    runs = simulate(only: [], () => tasks.map_index(2, _ => apply()))
    for run in runs {
      expect run.exit_code == 3
        or run == failure(2, "can't use the state folder: another run is using it")
    }

    finish()
    expect Peers.listing() == new_site
  })
}

test "plan and apply at once don't lose each other's state" {
  with_provider(() => {
    start_with(old_site)
    Peers.put("theirs.example.com 60 CNAME cdn.example.net")
    write_zone(new_site)
    runs =
      simulate(only: [], () => tasks.map_index(3, at => if at == 1 { apply() } else { plan() }))
    for run in runs {
      expect run.exit_code == 3
        or run == failure(2, "can't use the state folder: another run is using it")
    }

    finish()
    expect Peers.listing()
      == "new 60 A 192.0.2.2; theirs 60 CNAME cdn.example.net; www 300 CNAME new"
  })
}

test "plan doesn't read the zone while apply has the state folder" {
  with_provider(() => {
    write_zone(old_site)
    since = checkpoint()
    (run, preview) = tasks.all(
      () => apply_while(:slow(10s)),
      () => {
        _ = tasks.sleep(5s)
        plan()
      },
    )

    expect run.exit_code == 0 and since.outgoing_calls("GET").size == 1
    expect preview == failure(2, "can't use the state folder: another run is using it")
  })
}

test "an alias that someone adds during a run keeps its target" {
  with_provider(() => {
    start_with("old 60 A 192.0.2.1")
    write_zone("")
    (run, _) = tasks.all(
      () => apply_while(:slow(10s)),
      () => {
        _ = tasks.sleep(5s)
        Peers.put("theirs.example.com 60 CNAME old.example.com")
      },
    )

    expect run.exit_code == 4 and run.stderr.contains("someone else has changed the zone")
    expect Peers.listing() == "old 60 A 192.0.2.1; theirs 60 CNAME old"
  })
}
