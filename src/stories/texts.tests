// Stories of TXT records, which the file shares with other people.
import sim
import tasks
import server/scenarios { CommandResult, Peers, wait, write_file }
import ./fake_provider { FakeProvider }
import ./harness {
  answer_with, apply, apply_while, apps, dkim_key, expect_no_more_writes, expect_refusal,
  expect_to_wait_until, failure, listing_json, plan, record_json, start_with, still_named, texts_at,
  with_provider, write_zone, writes_of_apply,
}

with scenarios, Peers = FakeProvider {}

test "other people's TXT values stay as they came, and keep the record's TTL" {
  with_provider(() => {
    Peers.put(`example.com 3600 TXT "verify=Ab1"`)
    write_zone(`@ 300 TXT "v=spf1 mx -all"`)
    expect apply() == CommandResult {
      stdout: """
        Now:
          change example.com: 3600 TXT "verify=Ab1" -> 3600 TXT "v=spf1 mx -all", 3600 TXT "verify=Ab1"
        Took 1 step. The zone matches the file.

        """,
    }

    Peers.put(`example.com 900 TXT token=7, "v=spf1 mx -all", "verify=Ab1"`)
    expect_no_more_writes()

    write_zone(`@ 300 TXT "v=spf1 -all"`)
    expect writes_of_apply(0) == 1
    expect texts_at("example.com") == [`"v=spf1 -all"`, `"verify=Ab1"`, "token=7"]

    start_with("")
    expect Peers.listing() == `example.com 900 TXT "verify=Ab1" token=7`
  })
}

test "a value with a space before its quote is another text, and stays as it is" {
  with_provider(() => {
    Peers.put_texts("k.example.com", [` "a"`], ttl: 300)
    write_zone(`k 300 TXT "a"`)
    expect writes_of_apply(0) == 1 and texts_at("k.example.com") == [` "a"`, `"a"`]
    expect_no_more_writes()
    start_with("")
    expect texts_at("k.example.com") == [` "a"`]
  })
}

// It's just that letter, or it begins with a quote and has only blanks outside its strings.
fn is_spelling_of_a(value: Str) -> Bool {
  if not value.starts_with(`"`) { return value == "a" }

  parts = value.split('"').list()
  var text = ""
  for index, part in parts {
    if index % 2 == 1 { text.add(part) } else if not part.trim().is_empty() { return false }
  }

  parts.size % 2 == 1 and text == "a"
}

fn padding() -> Str {
  each("", " ", "\t", "\n", "\r", "\u{c}", "\u{a0}", "\u{feff}", "#", "//", `"`, `""`, `\`)
}

test "someone else's value is only taken for the file's if it spells the same text" {
  with_provider(() => {
    value = "{padding()}{each(`"a"`, "a", `"A"`)}{padding()}"
    is_same = is_spelling_of_a(value)
    Peers.put_texts("k.example.com", [value], ttl: 300)
    start_with(`k 300 TXT "a"`)
    expect Set.of(texts_at("k.example.com")) == Set.of([value, if is_same { value } else { `"a"` }])
    start_with("")
    expect texts_at("k.example.com") == if is_same { [] } else { [value] }
  })
}

const garbled =
  "the TXT record of k.example.com can't be changed, since one of its values isn't valid Unicode"

test "a value that isn't valid Unicode is never sent back changed" {
  with_provider(() => {
    values = each(`"caf\udce9"`, `"a","\"\uD83D\""`, `"\ude00\ud83d"`)
    answer_with(listing_json(record_json("k.example.com", "TXT", values)))
    expect_refusal(`k 60 TXT "z"`, garbled)

    write_zone(`k 60 A 192.0.2.1; other 60 TXT "z"`)
    expect plan().exit_code == 3
  })
}

test "a value that only looks garbled is sent back like any other" {
  with_provider(() => {
    values = each(`"caf\ufffd"`, `"\ud83d\ude00"`, `"caf\\udce9"`)
    answer_with(listing_json(record_json("k.example.com", "TXT", values)))
    write_zone(`k 60 TXT "z"`)
    expect plan().exit_code == 3
  })
}

test "a second policy is refused, until the file has taken on the first" {
  with_provider(() => {
    Peers.put(`example.com 300 TXT "v=spf1 a -all"`)
    wanted = `@ 300 TXT "v=spf1 mx -all"`
    expect_refusal(wanted, "example.com would have two TXT values that begin with v=spf1")

    write_zone(`@ 300 TXT "v=spf1 a" " -all"`)
    expect_no_more_writes()
    write_zone(wanted)
    expect writes_of_apply(0) == 1 and texts_at("example.com") == [`"v=spf1 mx -all"`]

    start_with("")
    expect Peers.listing() == ""
  })
}

test "a policy is known in any case and spelling, and only the file's own hold it up" {
  with_provider(() => {
    prefix = each("v=spf1", "v=DMARC1", "v=DKIM1")
    reason = "a.example.com would have two TXT values that begin with {prefix}"
    ours = "a 60 TXT \"{prefix.upper_ascii()} x\""
    expect_refusal("{ours}; a 60 TXT \"{prefix}\"", reason)

    theirs = each(prefix.lower_ascii(), "\"v\" \"{prefix[1..]}\"", "\"{prefix} \\065\"")
    Peers.put("a.example.com 60 TXT {theirs}, {prefix} y")
    expect_refusal(ours, reason)
    start_with("a 60 TXT \"x {prefix}\"")
  })
}

test "a text is sent in strings of 255 bytes, and matches wherever the provider splits it" {
  with_provider(() => {
    (note, long) = (`"Say \"hi\"  #1; ok"`, "a".repeat(400))
    write_zone("note 60 TXT {note} # a comment; b 60 TXT \"{long}\"")
    expect writes_of_apply(0) == 2 and texts_at("note.example.com") == [note]
    sent = "\"{long[..255]}\" \"{long[255..]}\""
    expect texts_at("b.example.com") == [sent]

    Peers.put("b.example.com 60 TXT {each(long, "\"{long[..200]}\" \"{long[200..]}\"")}")
    expect_no_more_writes()
    write_zone("")
    expect plan().stdout.contains("delete b.example.com: 60 TXT {sent}\n")
  })
}

test "a TXT record gets the file's TTL once all of its values are the file's" {
  with_provider(() => {
    Peers.put(`a.example.com 900 TXT x, "theirs`)
    write_zone(`a 60 TXT "x"`)
    expect_no_more_writes()
    Peers.put("a.example.com 900 TXT x")
    expect writes_of_apply(0) == 1 and Peers.listing() == `a 60 TXT "x"`
  })
}

test "an alias replaces a mail host's records once its own MX record has expired" {
  with_provider(() => {
    Peers.set_clock(0)
    write_zone(`shop 60 TXT "a"; shop 600 MX 10 shop; shop 60 A 192.0.2.1`)
    expect apply().stdout
      .contains(`create shop.example.com: 60 A 192.0.2.1, 600 MX 10 shop.example.com, 60 TXT "a"`)

    alias = "shop 60 CNAME shops.example.net."
    if each(false, true) {
      Peers.put(`shop.example.com 60 TXT "a", theirs`)
      expect_refusal(alias, "an alias would share the name shop.example.com with another record")
      return
    }

    write_zone(alias)
    expect writes_of_apply(3) == 1 and Peers.listing() == `shop 60 A 192.0.2.1; shop 60 TXT "a"`
    expect_to_wait_until(600)
    expect Peers.listing() == "shop 60 CNAME shops.example.net"
  })
}

test "a TXT record is no address for a host, whoever's record names it" {
  with_provider(() => {
    expect_refusal(
      `_sip._tcp 300 SRV 0 5 5060 sip; sip 60 TXT "x"`,
      "the SRV record of _sip._tcp.example.com would point at sip.example.com, which would have "
        + "no address of its own",
    )

    Peers.put("example.com 300 MX 10 mail.example.com")
    start_with("mail 60 A 192.0.2.9")
    expect_refusal(
      each("mail 60 CNAME mx.example.net.", `mail 60 TXT "x"`),
      still_named("mail", "MX record of example.com"),
    )
  })
}

test "a TXT record hides its own name from a wildcard, unless it comes with an address" {
  with_provider(() => {
    // This is what the program saved before the file could list TXT records.
    Peers.put("shop.example.com 60 CNAME eu.apps.example.com")
    Peers.put("*.apps.example.com 60 A 192.0.2.1")
    write_file(
      "state/state.json",
      `{"origin":"example.com","owned":{"*.apps.example.com":{"a":{"ttl":60,"values":["192.0.2.1"]}}},`
        + `"aliases":{"shop.example.com":{"ttl":60,"values":["eu.apps.example.com"]}},"hosts":{},`
        + `"names":["shop.example.com","*.apps.example.com"],"caches":{"expiries":{},"hosts":{}},`
        + `"unanswered":[]}`,
    )

    expect_refusal(
      "{apps}; {`eu.apps 60 TXT "x"`}",
      "eu.apps.example.com can't be created, since a wildcard would stop answering for "
        + "eu.apps.example.com, which shop.example.com points at",
    )

    write_zone("{apps}; {`eu.apps 60 TXT "x"`}; eu.apps 60 A 192.0.2.1")
    expect writes_of_apply(0) == 1
  })
}

test "a DKIM alias ends at a TXT record, which is created first and waited out" {
  with_provider(() => {
    Peers.set_clock(0)
    write_zone(dkim_key("k1", "AA"))
    run = apply()
    expect run.exit_code == 0 and run.stdout.starts_with("Now:\n  create k1.example.com: 60 TXT")

    write_zone(dkim_key("k2", "BB"))
    expect writes_of_apply(3) == 2
    expect_to_wait_until(300)
    expect Peers.listing() == `k2 60 TXT "v=DKIM1; p=BB"; s1._domainkey 300 CNAME k2`

    write_zone("{dkim_key("k2", "BB")}; www 60 CNAME {each("k2", "s1._domainkey")}")
    expect apply() == failure(
      1,
      "the alias www.example.com would lead to k2.example.com, which would have no address",
    )
  })
}

test "an old key is waited out even where someone else's value keeps its record" {
  with_provider(() => {
    Peers.set_clock(0)
    Peers.put("k1.example.com 60 TXT theirs")
    start_with(dkim_key("k1", "AA"))
    write_zone(dkim_key("k2", "BB"))
    expect apply().exit_code == 3
    expect_to_wait_until(300)
    expect texts_at("k1.example.com") == ["theirs"]
  })
}

test "a mistake in a value is reported with its line" {
  with_provider(() => {
    (line, reason) = each(
      ("a 60 TXT hello", "a TXT value has to be in double quotes"),
      (`a 60 TXT "open`, "a string has no closing quote"),
      (`a 60 TXT "x\n"`, `the only escapes are \" and \\`),
      ("a 60 MX mx.example.net.", "an MX value has to be PRIORITY HOST"),
      (
        "a 60 MX 65536 mx.example.net.",
        "a priority, weight or port has to be a number from 0 to 65535",
      ),
      ("a 60 SRV 0 5 sip.example.net.", "an SRV value has to be PRIORITY WEIGHT PORT HOST"),
      ("lab 60 NS ns.example.net.", "the type has to be A, AAAA, CNAME, MX, SRV or TXT"),
    )

    expect_refusal(line, "line 2: {reason}")
  })
}

fn renew_their_token(ttl: Int) {
  values = texts_at("example.com").map(value => value.replace("=1", "=2"))
  Peers.put_texts("example.com", values, ttl)
}

test "a value that someone adds or drops around an unanswered call stays as they left it" {
  with_provider(() => {
    Peers.put("example.com 60 TXT theirs=1")
    start_with(`@ 60 TXT "one"`)
    write_zone(`@ 60 TXT "two"`)
    expect apply_while(each(:drop, :late(1s), :late(5m))).exit_code == 5
    wait(2s)

    renew_their_token(ttl: 900)
    (lines, left) = each(("", ""), (`@ 60 TXT "two"`, `"two" `))
    start_with(lines)
    wait(5m)
    expect Peers.listing() == "example.com 900 TXT {left}theirs=2"
  })
}

test "whatever fails while the file and someone else change a TXT record at once, both get their way" {
  with_provider(() => {
    Peers.put("example.com 60 TXT theirs=1")
    start_with(`@ 60 TXT "one"`)
    write_zone(`@ 60 TXT "two"`)
    _ = simulate(
      () => tasks.all(
        () => apply(),
        () => {
          _ = tasks.sleep(1ms * Sim.below(40))
          renew_their_token(ttl: 60)
        },
      )
    )

    start_with("")
    expect Peers.listing() == "example.com 60 TXT theirs=2"
  })
}
