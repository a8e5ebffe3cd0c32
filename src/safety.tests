import ./samples

const noon = Moment.from_seconds(43_200)

// The aliases in `lines` left the zone at noon.
fn cached(lines: Str) -> Caches {
  var result = Caches {}
  for name, entry in samples.entries(lines) {
    if entry.cname is some(answer) { result.remember(name, answer, noon) }
  }

  result
}

// What holds up the step that leaves `name` with the records in `lines`, if it's the only step.
fn hold_on(live: Str, former: Str, name: Str, lines: Str) -> Hold? {
  zone = samples.zone(live)
  step = samples.step(zone, name, lines)
  var goal = copy zone
  goal.apply(step)
  hold(zone, cached(former), Outlook(zone, cached(former), goal), step)
}

fn until(alias: Str, target: Str, after: Duration) -> Hold {
  :cached(Wait { referrer: :alias(alias), target, until: noon + after })
}

test "an address can always be written" {
  expect hold_on("www 1 CNAME a", "x 9 CNAME www", "www.z", "www 1 A 192.0.2.1") is none
}

test "an alias waits until its whole chain resolves" {
  expect hold_on("", "", "a.z", "a 1 CNAME b") == :target_not_ready("b.z")
  expect hold_on("b 1 CNAME c", "", "a.z", "a 1 CNAME b") == :target_not_ready("b.z")
  expect hold_on("b 1 CNAME c; c 1 AAAA ::1", "", "a.z", "a 1 CNAME b") is none
  expect hold_on("", "", "a.z", "a 1 CNAME cdn.net.") is none
}

test "an alias can't close a loop, or lead into one" {
  expect hold_on("a 1 AAAA ::1", "", "a.z", "a 1 CNAME a") == :target_not_ready("a.z")
  expect hold_on("a 1 AAAA ::1; b 1 CNAME a", "", "a.z", "a 1 CNAME b") == :target_not_ready("b.z")
  expect hold_on("b 1 CNAME c; c 1 CNAME b", "", "a.z", "a 1 CNAME b") == :target_not_ready("b.z")
}

test "an alias waits for a cached one that would lead back to it, or nowhere" {
  live = "a 1 AAAA ::1; b 1 CNAME c; c 1 AAAA ::2"
  expect hold_on(live, "c 60 CNAME a", "a.z", "a 1 CNAME b") == until("c.z", "a.z", 60s)
  expect hold_on(live, "b 30 CNAME gone", "a.z", "a 1 CNAME b") == until("b.z", "gone.z", 30s)
}

test "cached aliases that resolve don't hold up a new one, even where they rejoin" {
  live = "b 1 CNAME c; c 1 CNAME d; d 1 AAAA ::1"
  expect hold_on(live, "b 60 CNAME d; c 60 CNAME cdn.net.", "a.z", "a 1 CNAME b") is none
}

test "a target stays while an alias points at it" {
  expect hold_on("www 1 CNAME old; old 1 AAAA ::1", "", "old.z", "") == :in_use(:alias("www.z"))
  expect hold_on("www 1 CNAME old; old 1 CNAME cdn.net.", "", "old.z", "")
    == :in_use(:alias("www.z"))
}

test "a target stays until the last cached alias to it expires" {
  former = "a 60 CNAME old; b 300 CNAME old; c 900 CNAME other"
  expect hold_on("old 1 AAAA ::1", former, "old.z", "") == until("b.z", "old.z", 300s)
  expect hold_on("old 1 AAAA ::1", "c 900 CNAME other", "old.z", "") is none
}

test "one kind of address waits for the aliases that are leaving, but not for those that stay" {
  both = "web 1 A 192.0.2.1; web 1 AAAA ::1"
  one = "web 1 AAAA ::1"
  expect hold_on("www 1 CNAME web; {both}", "www 60 CNAME web", "web.z", one) is none
  expect hold_on(both, "www 60 CNAME web", "web.z", one) == until("www.z", "web.z", 60s)

  zone = samples.zone("www 1 CNAME web; {both}")
  outlook = Outlook(zone, Caches {}, samples.zone(one))
  expect hold(zone, Caches {}, outlook, samples.step(zone, "web.z", one))
    == :in_use(:alias("www.z"))
}

test "a new name waits for the aliases that it would hide from a wildcard" {
  (name, target) = each(("db.eu", "eu"), ("eu", "db.eu"), ("db.eu", "web.eu"), ("*.eu", "eu"))
  alias = "shop 60 CNAME {target}"
  line = "{name} 1 {each("AAAA ::2", "CNAME cdn.net.")}"
  expect hold_on("* 1 AAAA ::1; {alias}", "", "{name}.z", line)
    == :hides(:alias("shop.z"), "{target}.z")
  expect hold_on("* 1 AAAA ::1", alias, "{name}.z", line) == until("shop.z", "{target}.z", 60s)
  expect hold_on(alias, "", "{name}.z", line) is none
}

test "a new name hides nothing that it answers for, or that's in another branch" {
  (name, target) = each(("eu", "eu"), ("*.eu", "db.eu"), ("db.us", "eu"), ("eu", "neu"))
  live = "* 1 AAAA ::1; shop 60 CNAME {target}"
  expect hold_on(live, "", "{name}.z", "{name} 1 AAAA ::2") is none
}

test "a wildcard doesn't answer in a branch that has a record of any type" {
  live = "* 1 AAAA ::1; shop 60 CNAME eu"
  zone = each(samples.zone("{live}; web.eu 1 AAAA ::3"), Zone {
    ..samples.zone(live),
    others: Set.of(["web.eu.z"]),
  })

  outlook = Outlook(zone, Caches {}, zone)
  expect hold(zone, Caches {}, outlook, samples.step(zone, "db.eu.z", "db.eu 1 AAAA ::2")) is none
  expect hold(zone, Caches {}, outlook, samples.step(zone, "*.z", "")) is none
}

test "a wildcard isn't held up by an alias that a nearer one answers for" {
  live = "* 1 AAAA ::1; *.eu 1 AAAA ::2; shop 60 CNAME db.eu"
  expect hold_on(live, "", "*.z", "") is none
  expect hold_on(live, "", "*.eu.z", "") == :in_use(:alias("shop.z"))
}

test "a new wildcard doesn't answer for the names below its own" {
  zone = samples.zone("* 1 AAAA ::1")
  var caches = Caches {}
  caches.remember("shop.z", records.Answer { ttl: 60, values: ["db.*.eu.z"] }, noon)
  step = samples.step(zone, "*.eu.z", "*.eu 1 AAAA ::2")
  expect hold(zone, caches, Outlook(zone, caches, zone), step) == until("shop.z", "db.*.eu.z", 60s)
}

test "emptying a branch waits while the wildcard's alias could lead back into it" {
  name = each("db.eu", "*.eu")
  live = "* 1 CNAME shop; {name} 1 AAAA ::1"
  expect hold_on("{live}; shop 1 CNAME eu", "", "{name}.z", "") == :uncovers("*.z", "eu.z")

  mended = "{live}; shop 1 AAAA ::2"
  expect hold_on(mended, "shop 60 CNAME eu", "{name}.z", "") == until("shop.z", "eu.z", 60s)
  expect hold_on("{mended}; cart 1 CNAME eu", "shop 60 CNAME cart", "{name}.z", "")
    == until("shop.z", "cart.z", 60s)
}

test "a broken alias doesn't hold up a deletion that can't make it loop" {
  live = "shop 1 CNAME eu; db.eu 1 AAAA ::1"
  expect hold_on("{live}; * 1 CNAME cdn.net.", "", "db.eu.z", "") is none

  broken = "{live}; * 1 CNAME shop"
  expect hold_on("{broken}; web.eu 1 AAAA ::2", "", "db.eu.z", "") is none
  expect hold_on("{broken}; db.us 1 AAAA ::2", "", "db.us.z", "") is none
  expect hold_on("{broken}; db.eu 1 A 192.0.2.1", "", "db.eu.z", "db.eu 1 AAAA ::1") is none
}

test "glue waits for a cached NS record, even if an alias is already beside it" {
  alias = "ns.lab 1 CNAME ns.net."
  live = samples.zone("ns.lab 1 AAAA ::1; {each("", alias)}")
  zone = Zone { ..live, delegations: Set.of(["lab.z"]) }
  record = records.HostRecord { name: "lab.z", service: :ns }
  var caches = Caches {}
  caches.remember_host("ns.lab.z", record, 60, noon)
  expect hold(zone, caches, Outlook(zone, caches, zone), samples.step(zone, "ns.lab.z", alias))
    == :cached(Wait { referrer: :record(record), target: "ns.lab.z", until: noon + 60s })
}
