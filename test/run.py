#!/usr/bin/env python3
# Runs the built tool, $PROGRAM, over a real socket: a move with a lost reply, a release, and large zones.
import datetime
import os
import pathlib
import subprocess
import sys
import threading
import time

sys.dont_write_bytecode = True
import provider

SITES = int(os.environ.get("SITES", 2_500))

server = provider.Provider(int(os.environ["PORT"]))
threading.Thread(target=server.serve_forever, daemon=True).start()


def run(command, lines, exit_code, token=provider.TOKEN, name=None):
    """Runs a command on a file with these records. Returns what it printed, and how many writes it made."""
    pathlib.Path("zone.txt").write_text("zone example.com\n" + "\n".join(lines))
    settings = {"DNS_PROVIDER_URL": f"http://127.0.0.1:{server.server_port}", "DNS_PROVIDER_TOKEN": token}
    writes, start = server.writes, time.monotonic()
    result = subprocess.run(
        [os.environ["PROGRAM"], command, "zone.txt", *([name] if name else []), "--state", "state"],
        env={**os.environ, **settings},
        capture_output=True,
        text=True,
    )
    print(f"{command} of {len(lines)} records: {server.writes - writes} writes, {time.monotonic() - start:.1f}s")
    assert result.returncode == exit_code, (result.returncode, result.stdout[-500:], result.stderr)
    return result.stdout + result.stderr, server.writes - writes


def wait_out_caches():
    server.clock_ahead += datetime.timedelta(seconds=300)


def sites(count, host):
    aliases = [f"www{i} 300 CNAME {host}{i}" for i in range(count)]
    return aliases + [f"{host}{i} 60 A 192.0.2.1" for i in range(count)]


def names():
    return sorted(name.removesuffix(".example.com") for name, _ in server.records)


def test_release_before_any_other_run():
    assert run("release", [], 2, name="db")[0] == "zoneapply: no run has saved state in state\n"
    assert not os.path.exists("state")


def test_move_with_lost_reply():
    assert "401" in run("plan", sites(1, "old"), 4, token="wrong")[0]
    assert run("plan", sites(1, "old"), 3)[1] == 0 and os.listdir("state") == []
    run("apply", sites(1, "old"), 0)

    server.drops_replies = True
    assert run("apply", sites(1, "new"), 5)[1] == 1
    server.drops_replies = False
    printed, writes = run("apply", sites(1, "new"), 3)
    assert "create new0.example.com: 60 A 192.0.2.1 (done)" in printed and writes == 1
    assert names() == ["new0", "old0", "www0"]

    wait_out_caches()
    run("apply", sites(1, "new"), 0)
    assert names() == ["new0", "www0"]

    saved = os.stat("state/state.json")
    assert run("apply", sites(1, "new"), 0) == ("The zone matches the file.\n", 0)
    assert os.stat("state/state.json").st_mtime_ns == saved.st_mtime_ns


def test_moving_every_site_of_a_large_zone():
    run("apply", sites(SITES, "new"), 0)
    assert run("apply", sites(SITES, "newer"), 3)[1] == 2 * SITES
    wait_out_caches()
    assert run("apply", sites(SITES, "newer"), 0)[1] == SITES
    assert run("apply", sites(SITES, "newer"), 0)[1] == 0
    assert len(server.records) == 2 * SITES


def point_mail_at(host):
    for i in range(SITES):
        name = f"team{i}.example.com"
        values = [f"10 {host}{i}.example.com.", "20 mx.example.net"]
        server.records[name, "MX"] = {"name": name, "type": "MX", "ttl": 300, "values": values}
        server.records[name, "RRSIG"] = {"name": name, "type": "RRSIG", "ttl": 300, "values": ["MX"]}
    server.version += 1


def test_moving_every_mail_server_of_a_large_signed_zone():
    server.records.clear()
    old, new = ([f"{host}{i} 60 A 192.0.2.1" for i in range(SITES)] for host in ["mail", "mx"])
    point_mail_at("mail")
    run("apply", old, 0)
    printed, writes = run("apply", new, 1)
    assert "since the MX record of team0.example.com would still point at it" in printed and writes == 0

    run("apply", old + new, 0)
    point_mail_at("mx")
    assert run("apply", new, 3)[1] == 0
    wait_out_caches()
    assert run("apply", new, 0)[1] == SITES
    assert run("apply", new, 0)[1] == 0


def test_emptying_a_large_zone_whose_hosts_have_no_answer():
    server.records.clear()
    run("apply", ["* 60 A 192.0.2.1"] + [f"db.mx{i} 60 A 192.0.2.1" for i in range(SITES)], 0)
    point_mail_at("mx")
    server.records["example.com", "MX"] = {"name": "example.com", "type": "MX", "ttl": 0, "values": ["1 a.example.com"]}
    assert "*.example.com can't be deleted, since the MX record of example.com" in run("apply", [], 1)[0]

    del server.records["example.com", "MX"]
    assert run("apply", [], 0)[1] == SITES + 1


def teams(host):
    lines = []
    for i in range(SITES // 2):
        lines += [f"team{i} 300 MX 10 {host}{i}", f"{host}{i} 60 A 192.0.2.1", f'team{i} 60 TXT "v=spf1 a:{host}{i}"']
        lines += [f"s._domainkey.team{i} 300 CNAME key-{host}{i}", f'key-{host}{i} 60 TXT "v=DKIM1; p={"A" * 400}"']
    return lines


def test_moving_the_mail_and_keys_that_a_large_file_lists():
    server.records.clear()
    count = SITES // 2
    tokens = {(f"team{i}.example.com", "TXT"): [f"token={i}"] for i in range(count)}
    for (name, kind), values in tokens.items():
        server.records[name, kind] = {"name": name, "type": kind, "ttl": 900, "values": values}

    assert run("apply", teams("old"), 0)[1] == 4 * count
    assert run("apply", teams("new"), 3)[1] == 4 * count
    wait_out_caches()
    assert run("apply", teams("new"), 0)[1] == 2 * count
    assert run("apply", teams("new"), 0)[1] == 0

    run("apply", [], 3)
    wait_out_caches()
    run("apply", [], 0)
    assert {key: record["values"] for key, record in server.records.items()} == tokens


def test_replacing_many_names_that_are_their_own_hosts():
    server.records.clear()
    own = [f"shop{i} 300 {record}" for i in range(SITES) for record in ["A 192.0.2.1", f"MX 10 shop{i}"]]
    aliases = [f"shop{i} 60 CNAME shops.example.net." for i in range(SITES)]
    assert run("apply", own, 0)[1] == SITES
    assert run("apply", aliases, 3)[1] == SITES
    wait_out_caches()
    assert run("apply", aliases, 0)[1] == SITES


def test_moving_many_names_off_a_wildcard_and_back():
    server.records.clear()
    wildcard = ["* 60 A 192.0.2.1"]
    shops = [f"shop{i} 60 A 192.0.2.2" for i in range(SITES)]
    policies = [f'_dmarc.shop{i} 60 TXT "v=DMARC1; p=none"' for i in range(SITES)]
    run("apply", wildcard, 0)

    def steps(lines):
        printed = run("apply", lines, 0)[0].splitlines()[1:-1]
        return [line.split()[1].removesuffix(".example.com:") for line in printed]

    created = steps(wildcard + shops + policies)
    assert len(created) == 2 * SITES and created[1::2] == [f"_dmarc.{name}" for name in created[::2]]
    deleted = steps(wildcard)
    assert all(name.startswith("_dmarc.") for name in deleted[:SITES]) and names() == ["*"]


def test_releasing_a_name_of_a_large_file_after_a_lost_reply():
    server.records.clear()
    run("apply", sites(SITES, "old"), 0)
    server.drops_replies = True
    run("apply", sites(SITES, "old") + ["*.db 60 A 192.0.2.2"], 5)
    server.drops_replies = False

    assert run("release", sites(SITES, "old"), 0, token="", name="*.db") == ("Released *.db.example.com: A.\n", 0)
    assert run("release", [], 0, token="", name="old7") == ("Released old7.example.com: A.\n", 0)
    run("apply", [], 3)
    wait_out_caches()
    run("apply", [], 0)
    assert names() == ["*.db", "old7"]


test_release_before_any_other_run()
test_move_with_lost_reply()
test_moving_every_site_of_a_large_zone()
test_moving_every_mail_server_of_a_large_signed_zone()
test_emptying_a_large_zone_whose_hosts_have_no_answer()
test_moving_the_mail_and_keys_that_a_large_file_lists()
test_replacing_many_names_that_are_their_own_hosts()
test_moving_many_names_off_a_wildcard_and_back()
test_releasing_a_name_of_a_large_file_after_a_lost_reply()
