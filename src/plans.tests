// Examples of plans. The folder model/ tries many more, against a model of a resolver.
import ./model/timelines { noon, run_between }
import ./samples { entries }

// Each step that's taken, with the number of seconds after which it was.
fn timeline(was: Str, listed: Str, theirs: Str = "") -> List<(Int, Text)> {
  run_between(was, listed, theirs).map(taken => (taken.second, samples.outline(taken.step)))
}

test "a move creates the new target, repoints the alias, and waits out its old TTL" {
  expect timeline("www 300 CNAME old; old 5 AAAA ::1", "www 10 CNAME new; new 5 AAAA ::2")
    == [(0, "new.z: ::2"), (0, "www.z: new.z"), (300, "old.z: gone")]
}

test "a chain is taken down a link at a time" {
  expect timeline("c 300 CNAME b; b 60 CNAME a; a 5 AAAA ::1", "")
    == [(0, "c.z: gone"), (300, "b.z: gone"), (360, "a.z: gone")]
}

test "with a TTL of 0 there's nothing to wait for" {
  expect timeline("c 0 CNAME b; b 0 CNAME a; a 5 AAAA ::1", "")
    == [(0, "c.z: gone"), (0, "b.z: gone"), (0, "a.z: gone")]
}

test "an alias and its target trade places without looping in a cache" {
  expect timeline("a 300 CNAME b; b 5 AAAA ::1", "b 5 CNAME a; a 5 AAAA ::1")
    == [(0, "a.z: ::1"), (300, "b.z: a.z")]
}

test "one kind of address waits for the file's record that's leaving its host" {
  expect timeline("@ 60 MX 1 a; a 5 AAAA ::1; a 5 A 192.0.2.1", "a 5 AAAA ::1")
    == [(0, "z: gone"), (60, "a.z: ::1")]
}

test "an MX record's deletion waits for the aliases that are leaving its name, and no others" {
  (kept, gone) = ("a 5 AAAA ::1; b 300 CNAME a", "a 5 MX 0 .")
  expect timeline("{kept}; {gone}", kept) == [(0, "a.z: ::1")]
  expect timeline("{kept}; {gone}; c 60 CNAME a", kept) == [(0, "c.z: gone"), (60, "a.z: ::1")]
}

test "a name that's its own host is written in one step, and loses its record before its address" {
  (own, alias) = ("a 5 AAAA ::1; a 60 MX 1 a", "a 5 CNAME cdn.net.")
  expect timeline(each("", alias), own) == [(0, "a.z: ::1 1 a.z")]
  expect timeline(own, "") == [(0, "a.z: ::1"), (60, "a.z: gone")]
  expect timeline(own, alias) == [(0, "a.z: ::1"), (60, "a.z: cdn.net")]
}

test "two names can be each other's hosts" {
  both = "a 5 AAAA ::1; a 60 MX 1 b; b 5 AAAA ::2; b 30 SRV 0 0 0 a"
  expect timeline("", both)
    == [(0, "a.z: ::1"), (0, "b.z: ::2"), (0, "a.z: ::1 1 b.z"), (0, "b.z: ::2 0 0 0 a.z")]
  expect timeline(both, "")
    == [(0, "a.z: ::1"), (0, "b.z: ::2"), (30, "a.z: gone"), (60, "b.z: gone")]
}

test "an alias replaces records of any type in one step, and the reverse" {
  (site, alias) = ("a 5 AAAA ::1; a 60 MX 1 b; a 5 SRV 0 0 0 .; b 5 AAAA ::2", "a 5 CNAME cdn.net.")
  expect timeline(site, alias) == [(0, "a.z: cdn.net"), (60, "b.z: gone")]
  expect timeline(alias, site) == [(0, "b.z: ::2"), (0, "a.z: ::1 1 b.z 0 0 0 .")]
}

test "a record that's all that hides its own host from a wildcard goes after that wildcard" {
  expect timeline("* 60 CNAME cdn.net.; www 5 CNAME y; db.eu 5 MX 1 eu", "")
    == [(0, "www.z: gone"), (5, "*.z: gone"), (5, "db.eu.z: gone")]
}

test "a deletion waits for the write at its name" {
  expect timeline(
    "* 5 AAAA ::1; www 60 CNAME eu; a 5 SRV 0 0 0 .",
    "* 5 AAAA ::1; a 5 MX 1 db.eu; db.eu 5 AAAA ::2",
  )
    == [
      (0, "www.z: gone"),
      (60, "db.eu.z: ::2"),
      (60, "a.z: 1 db.eu.z 0 0 0 ."),
      (60, "a.z: 1 db.eu.z"),
    ]
}

test "a new record only waits for a cached alias at its host if that may lead nowhere" {
  listed = "@ 5 MX 1 a; a 5 AAAA ::1"
  expect timeline("a 60 CNAME cdn.net.", listed) == [(0, "a.z: ::1"), (0, "z: 1 a.z")]
  expect timeline("a 60 CNAME gone", listed) == [(0, "a.z: ::1"), (60, "z: 1 a.z")]
}

const key = `k 5 TXT "x"`

test "someone else's alias keeps its target's address, or else its TXT record" {
  theirs = "{each("www", "_www")} 60 CNAME k"
  host = "k 5 AAAA ::1"
  expect timeline("{key}; {host}", host, theirs) == [(0, "k.z: ::1")]
  expect timeline(key, `k 5 TXT "y"`, theirs) == [(0, `k.z: "y"`)]
  expect timeline("{key}; {host}", key, theirs) fails :still_used("k.z", _)
  expect timeline("{key}; k 5 MX 0 .", each("", "k 5 MX 0 ."), theirs) fails :still_used("k.z", _)
}

test "the file's own underscored alias can go from an address to a text, unless more relies on it" {
  was = "_a 60 CNAME k; k 5 AAAA ::1"
  listed = each("_a 60 CNAME k; {key}", "_a 60 CNAME b; k 5 AAAA ::1; b 5 TXT \"x\"")
  expect timeline(was, listed).all(((second, _)) => second == 0)
  expect timeline("{was}; www 300 CNAME _a", listed).last()?.0 == 300
  expect timeline(was, listed, theirs: each("www 5 CNAME _a", "@ 5 MX 1 _a")) fails :still_used(
    _, _,
  )
}

test "a text can move, or take an alias's place, behind someone else's alias" {
  (was, theirs) = ("_a 0 CNAME k; {key}", "_b 60 CNAME _a")
  expect timeline(was, `_a 0 CNAME b; b 5 TXT "y"`, theirs)
    == [(0, `b.z: "y"`), (0, "_a.z: b.z"), (0, "k.z: gone")]
  expect timeline(was, `_a 5 TXT "y"`, theirs) == [(0, `_a.z: "y"`), (0, "k.z: gone")]
}

test "a file that would give someone else's alias an address and then a text is refused at once" {
  was = "b 60 CNAME _c; _c 60 CNAME a; a 30 TXT \"x\""
  moved = entries("a 0 AAAA ::1; a 60 MX 1 b; b 60 AAAA ::1; b 0 MX 0 .; _c 30 TXT \"x\"")
  aliased = samples.zone("{was}; theirs 30 CNAME _c")
  expect make(aliased, Caches {}, moved, entries(was), noon) fails :still_used(
    "_c.z",
    :alias("theirs.z"),
  )
}

test "a step that waits doesn't hold up the others" {
  expect timeline("www 300 CNAME a; a 5 AAAA ::1; b 5 AAAA ::2", "")
    == [(0, "b.z: gone"), (0, "www.z: gone"), (300, "a.z: gone")]
}

test "the longest TTL is waited out in full" {
  expect timeline("www 2147483647 CNAME old; old 5 AAAA ::1", "")
    == [(0, "www.z: gone"), (2_147_483_647, "old.z: gone")]
}

test "aliases that already loop can be mended, but not left to wait for each other" {
  looping = "a 60 CNAME b; b 60 CNAME a"
  expect timeline(looping, "a 60 AAAA ::1") == [(0, "a.z: ::1"), (60, "b.z: gone")]
  expect timeline(looping, "") fails :still_used("a.z", :alias("b.z"))
}

test "a wildcard is waited out like any other target" {
  expect timeline("www 300 CNAME app; * 5 AAAA ::1", "www 300 CNAME cdn.net.")
    == [(0, "www.z: cdn.net"), (300, "*.z: gone")]
  expect timeline("www 300 CNAME app; *.eu 5 AAAA ::1", "www 300 CNAME cdn.net.")
    == [(0, "www.z: cdn.net"), (0, "*.eu.z: gone")]

  kept = "www 300 CNAME app; app 5 AAAA ::2"
  expect timeline("{kept}; * 5 AAAA ::1", kept) == [(0, "*.z: gone")]
}

test "a wildcard that someone else's alias relies on can't be deleted" {
  zone = samples.zone("theirs 60 CNAME app; * 5 AAAA ::1")
  expect make(zone, Caches {}, Map(), entries("* 5 AAAA ::1"), noon) fails :still_used(
    "*.z",
    :alias("theirs.z"),
  )
}

test "a name that hides a target waits for the alias to move, and for its old TTL" {
  expect timeline(
    "* 5 AAAA ::1; www 300 CNAME eu",
    "* 5 AAAA ::1; www 5 CNAME cdn.net.; db.eu 5 AAAA ::2; app 5 CNAME db.eu",
  ) == [(0, "www.z: cdn.net"), (300, "db.eu.z: ::2"), (300, "app.z: db.eu.z")]
}

test "a name that a wildcard's alias answered for can't be looped back to while that's cached" {
  expect timeline(
    "* 300 CNAME web; web 5 AAAA ::1",
    "* 300 CNAME web; web 5 CNAME new; new 5 AAAA ::2",
  ) == [(0, "new.z: ::2"), (300, "web.z: new.z")]
}

test "a wildcard's alias doesn't hold up a new site that can't loop" {
  kept = "* 300 CNAME web; web 5 AAAA ::1"
  expect timeline(kept, "{kept}; www 5 CNAME new; new 5 AAAA ::2")
    == [(0, "new.z: ::2"), (0, "www.z: new.z")]
}

test "an alias can't move to a name that hides its old target" {
  expect timeline(
    "* 5 AAAA ::1; a 60 CNAME eu",
    "* 5 AAAA ::1; a 60 CNAME db.eu; db.eu 5 AAAA ::2",
  ) fails :hides("db.eu.z", :alias("a.z"), "eu.z")
}

test "an alias that's already broken doesn't hold up a new wildcard and a name below it" {
  listed = entries("* 5 AAAA ::1; db.eu 5 AAAA ::2; *.zoo 5 AAAA ::3")
  plan =
    make(samples.zone("other 60 CNAME zoo; theirs 60 CNAME eu"), Caches {}, listed, Map(), noon)
  expect plan.ready.map(step => step.name) == ["db.eu.z", "*.zoo.z", "*.z"]
}

test "a file that could never be finished is refused at once, though some steps only wait for caches" {
  move = "www 300 CNAME old; old 5 AAAA ::1"
  looping = "a 60 CNAME b; b 60 CNAME a; {move}"
  expect make(samples.zone(looping), Caches {}, Map(), entries(looping), noon) fails :still_used(
    "a.z",
    :alias("b.z"),
  )

  ours = "* 5 AAAA ::1; {each(move, "www 300 CNAME app", "www 300 CNAME zoo")}"
  zone = samples.zone("{ours}; theirs 60 CNAME shop")
  expect make(zone, Caches {}, Map(), entries(ours), noon) fails :still_used(
    "*.z",
    :alias("theirs.z"),
  )
}

test "a branch that can't be emptied is refused at once, though its names first wait for caches" {
  ours = "a 60 CNAME db.eu; b 300 CNAME web.eu; db.eu 5 AAAA ::1; web.eu 5 AAAA ::2"
  zone = samples.zone("{ours}; * 60 CNAME eu")
  expect make(zone, Caches {}, Map(), entries(ours), noon) fails :uncovers(
    "web.eu.z",
    "*.z",
    "eu.z",
  )
}
