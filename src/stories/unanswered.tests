// Stories of writes that the provider answers late, wrongly or not at all.
import tasks
import server/scenarios { CommandResult, Peers, wait }
import ./fake_provider { FakeProvider, Gateway }
import ./harness {
  apply, apply_late, apply_while, both_sites, changes_path, count_writes,
  expect_old_to_wait_an_hour, new_site, old_site, plan, start_with, success, with_provider,
  write_zone, writes_of_apply,
}

with scenarios, Peers = FakeProvider {}

test "a call that was done but not answered is found, and not sent again" {
  with_provider(() => {
    write_zone("web 60 A 192.0.2.1")
    run = apply_while(:slow(40s))
    expect run.exit_code == 5 and run.stderr.contains("it may have been done")

    wait(1m)
    (next, writes) = count_writes(apply)
    expect next == CommandResult {
      stdout: """
        Left unanswered by an earlier run:
          create web.example.com: 60 A 192.0.2.1 (done)
        The zone matches the file.

        """,
    }

    expect writes == 0

    // The record is ours, though we never heard back.
    start_with("")
    expect Peers.listing() == ""
  })
}

test "a call that was lost is sent again by the next run" {
  with_provider(() => {
    write_zone(old_site)
    expect apply_while(each(:drop, :stall, :status(500))).exit_code == 5
    run = apply()
    expect run.exit_code == 0 and run.stdout.contains("192.0.2.1 (not done)")
    expect Peers.listing() == old_site
  })
}

test "a write is only tried again if the provider says that it wasn't done" {
  with_provider(() => {
    write_zone(old_site)
    (status, tries, exit_code) = each((429, 4, 4), (500, 1, 5), (504, 1, 5))
    (run, writes) = count_writes(() => apply_while(:status(status)))
    expect run.exit_code == exit_code and writes == tries
  })
}

test "a late deletion can't strike after its record is back in the file" {
  with_provider(() => {
    start_with("web 60 A 192.0.2.1")
    write_zone("")
    expect apply_while(:late(5m)).exit_code == 5

    write_zone("web 60 A 192.0.2.1")
    preview = plan()
    expect preview.exit_code == 3 and preview.stdout.contains("could still take effect")
    expect apply_while(each(:drop, :status(403))).exit_code == 5
    expect apply().exit_code == 0

    wait(6m)
    expect Peers.listing() == "web 60 A 192.0.2.1"
    expect apply() == success("The zone matches the file.")
  })
}

fn busy_answer() -> scenarios.FakeResponse {
  scenarios.FakeResponse { status: 503, headers: [("Retry-After", "1")] }
}

test "a deletion that gets a 503 with Retry-After is canceled, so that it can't land late" {
  with_provider(() => {
    start_with("a 60 A 192.0.2.1")
    write_zone("")
    Peers.gateway = Gateway { answer: busy_answer(), holds_call: true }
    expect apply().exit_code == 5

    write_zone("a 60 A 192.0.2.1")
    run = apply()
    expect run.exit_code == 0
    expect run.stdout.contains("delete a.example.com: 60 A 192.0.2.1 (not done)")
    expect Peers.pass_on_held_call() == 409 and Peers.listing() == "a 60 A 192.0.2.1"
  })
}

test "a change that was made, but got a 503 with Retry-After, is found and stays the file's" {
  with_provider(() => {
    start_with("a 60 A 192.0.2.1")
    write_zone("a 60 A 192.0.2.9")
    Peers.gateway = Gateway { answer: busy_answer() }
    expect apply().exit_code == 5

    write_zone("")
    run = apply()
    expect run.exit_code == 0 and run.stdout.contains("-> 60 A 192.0.2.9 (done)")
    expect Peers.listing() == ""
  })
}

test "whatever a gateway answers for a write that it passed on, only a 4xx is taken for not done" {
  with_provider(() => {
    status = each(200, 300, 500, 520) + each(0..=11)
    headers: List<(Text, Text)> = each(
      [],
      [("Retry-After", "0")],
      [("Retry-After", "1")],
      [("Retry-After", "Wed, 06 Jan 2027 09:00:05 GMT")],
      [("Retry-After", "1"), ("X-Should-Retry", "true")],
      [("Retry-After", "1"), ("Location", changes_path)],
    )

    body = each("", `{"code":"409","status":409}`)
    write_zone("a 60 A 192.0.2.1")
    Peers.gateway = Gateway { answer: scenarios.FakeResponse { status, headers, body } }
    expect writes_of_apply(5) == 1

    // The record is known to be the file's.
    start_with("")
    expect Peers.listing() == ""
  })
}

test "a write that gets a 429 with Retry-After is tried again" {
  with_provider(() => {
    write_zone("a 60 A 192.0.2.1")
    answer = scenarios.FakeResponse { ..busy_answer(), status: 429 }
    Peers.gateway = Gateway { answer, holds_call: true }
    expect writes_of_apply(0) == 2
  })
}

test "an alias that moves late is waited out from when it's seen to have moved" {
  with_provider(() => {
    start_with("new 60 A 192.0.2.2; {old_site}")
    write_zone(new_site)
    expect apply_while(:late(200s)).exit_code == 5

    wait(400s)
    expect apply().exit_code == 3 and Peers.listing() == both_sites
    wait(300s)
    expect apply().exit_code == 0 and Peers.listing() == new_site
  })
}

test "an unanswered alias that was undone by hand is still waited out" {
  with_provider(() => {
    start_with("old 60 A 192.0.2.1")
    apply_late(old_site)
    Peers.delete("www.example.com", "CNAME")

    write_zone("")
    expect apply().exit_code == 3 and Peers.listing() == "old 60 A 192.0.2.1"
  })
}

test "an alias is waited out though the run that saw it couldn't cancel a call" {
  with_provider(() => {
    start_with("old 60 A 192.0.2.1")
    write_zone("old 60 A 192.0.2.1; web 60 A 192.0.2.2")
    expect apply_while(:drop).exit_code == 5

    Peers.put("www.example.com 3600 CNAME old.example.com")
    run = apply_while(each(:drop, :status(403)))
    expect run.exit_code == 5 and run.stderr.contains("can't cancel")

    Peers.delete("www.example.com", "CNAME")
    expect_old_to_wait_an_hour()
  })
}

test "an alias is waited out though it left while a call was being canceled" {
  with_provider(() => {
    start_with("old 60 A 192.0.2.1")
    write_zone("old 60 A 192.0.2.1; web 60 A 192.0.2.2")
    expect apply_while(:drop).exit_code == 5

    Peers.put("www.example.com 3600 CNAME old.example.com")
    write_zone("")
    (run, _) = tasks.all(
      () => apply_while(:slow(10s)),
      () => {
        _ = tasks.sleep(5s)
        Peers.delete("www.example.com", "CNAME")
      },
    )

    expect run.exit_code == 3
    expect_old_to_wait_an_hour()
  })
}

test "an alias that took the place of an unanswered deletion is waited out" {
  with_provider(() => {
    start_with("old 60 A 192.0.2.1; www 60 A 192.0.2.2")
    apply_late("old 60 A 192.0.2.1")

    Peers.put("www.example.com 3600 CNAME old.example.com")
    expect apply().exit_code == 0
    Peers.delete("www.example.com", "CNAME")
    expect_old_to_wait_an_hour()
  })
}

test "a record that we failed to overwrite isn't ours to delete" {
  with_provider(() => {
    Peers.put("web.example.com 60 A 192.0.2.9")
    write_zone("web 60 A 192.0.2.1")
    expect apply_while(:drop).exit_code == 5
    start_with("")
    expect Peers.listing() == "web 60 A 192.0.2.9"
  })
}

test "a record that any run saw changed or gone isn't ours, even if someone makes one like it" {
  with_provider(() => {
    start_with("web 60 A 192.0.2.1")
    is_seen_by_plan = each(true, false)
    if not is_seen_by_plan {
      write_zone("web 60 A 192.0.2.1; api 60 A 192.0.2.2")
      expect apply_while(:drop).exit_code == 5
    }

    Peers.delete("web.example.com", "A")
    if each(true, false) { Peers.put("web.example.com 60 A 192.0.2.9") }
    write_zone("")
    if is_seen_by_plan {
      expect plan().exit_code == 0
    } else {
      expect apply_while(:drop).stderr.contains("can't cancel")
    }

    Peers.put("web.example.com 60 A 192.0.2.1")
    expect apply().exit_code == 0
    expect Peers.listing() == "web 60 A 192.0.2.1"
  })
}

test "a record that our own unanswered call changed stays ours, though plan sees it first" {
  with_provider(() => {
    start_with("web 60 A 192.0.2.1")
    apply_late("web 60 A 192.0.2.2")
    write_zone("")
    expect not plan().stdout.contains("Someone else")
    expect apply().exit_code == 0 and Peers.listing() == ""
  })
}
