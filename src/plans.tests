import random
import ./model/timelines { Taken, noon, run_between, run_to_end }
import ./records { HostRecord }
import ./samples { entries }

// Each step that's taken, with the number of seconds after which it was.
fn timeline(was: Str, listed: Str, theirs: Str = "") -> List<(Int, Text)> {
  outlines(run_between(was, listed, theirs))
}

fn outlines(steps: [Taken]) -> List<(Int, Text)> {
  steps.map(taken => (taken.second, samples.outline(taken.step)))
}

test "a move creates the new target, repoints the alias, and waits out its old TTL" {
  expect timeline("www 300 CNAME old; old 5 AAAA ::1", "www 10 CNAME new; new 5 AAAA ::2")
    == [(0, "new.z: ::2"), (0, "www.z: new.z"), (300, "old.z: gone")]
}

test "a chain is taken down a link at a time" {
  expect timeline("c 300 CNAME b; b 60 CNAME a; a 5 AAAA ::1", "")
    == [(0, "c.z: gone"), (300, "b.z: gone"), (360, "a.z: gone")]
}

test "with a TTL of 0 there's nothing to wait for" {
  expect timeline("c 0 CNAME b; b 0 CNAME a; a 5 AAAA ::1", "")
    == [(0, "c.z: gone"), (0, "b.z: gone"), (0, "a.z: gone")]
}

test "an alias and its target trade places without looping in a cache" {
  expect timeline("a 300 CNAME b; b 5 AAAA ::1", "b 5 CNAME a; a 5 AAAA ::1")
    == [(0, "a.z: ::1"), (300, "b.z: a.z")]
}

test "one kind of address waits for the file's record that's leaving its host" {
  expect timeline("@ 60 MX 1 a; a 5 AAAA ::1; a 5 A 192.0.2.1", "a 5 AAAA ::1")
    == [(0, "z: gone"), (60, "a.z: ::1")]
}

test "an MX record's deletion waits for the aliases that are leaving its name, and no others" {
  (kept, gone) = ("a 5 AAAA ::1; b 300 CNAME a", "a 5 MX 0 .")
  expect timeline("{kept}; {gone}", kept) == [(0, "a.z: ::1")]
  expect timeline("{kept}; {gone}; c 60 CNAME a", kept) == [(0, "c.z: gone"), (60, "a.z: ::1")]
}

test "a name that's its own host is written in one step, and loses its record before its address" {
  (own, alias) = ("a 5 AAAA ::1; a 60 MX 1 a", "a 5 CNAME cdn.net.")
  expect timeline(each("", alias), own) == [(0, "a.z: ::1 1 a.z")]
  expect timeline(own, "") == [(0, "a.z: ::1"), (60, "a.z: gone")]
  expect timeline(own, alias) == [(0, "a.z: ::1"), (60, "a.z: cdn.net")]
}

test "two names can be each other's hosts" {
  both = "a 5 AAAA ::1; a 60 MX 1 b; b 5 AAAA ::2; b 30 SRV 0 0 0 a"
  expect timeline("", both)
    == [(0, "a.z: ::1"), (0, "b.z: ::2"), (0, "a.z: ::1 1 b.z"), (0, "b.z: ::2 0 0 0 a.z")]
  expect timeline(both, "")
    == [(0, "a.z: ::1"), (0, "b.z: ::2"), (30, "a.z: gone"), (60, "b.z: gone")]
}

test "an alias replaces records of any type in one step, and the reverse" {
  (site, alias) = ("a 5 AAAA ::1; a 60 MX 1 b; a 5 SRV 0 0 0 .; b 5 AAAA ::2", "a 5 CNAME cdn.net.")
  expect timeline(site, alias) == [(0, "a.z: cdn.net"), (60, "b.z: gone")]
  expect timeline(alias, site) == [(0, "b.z: ::2"), (0, "a.z: ::1 1 b.z 0 0 0 .")]
}

test "a record that's all that hides its own host from a wildcard goes after that wildcard" {
  expect timeline("* 60 CNAME cdn.net.; www 5 CNAME y; db.eu 5 MX 1 eu", "")
    == [(0, "www.z: gone"), (5, "*.z: gone"), (5, "db.eu.z: gone")]
}

test "a deletion waits for the write at its name" {
  expect timeline(
    "* 5 AAAA ::1; www 60 CNAME eu; a 5 SRV 0 0 0 .",
    "* 5 AAAA ::1; a 5 MX 1 db.eu; db.eu 5 AAAA ::2",
  )
    == [
      (0, "www.z: gone"),
      (60, "db.eu.z: ::2"),
      (60, "a.z: 1 db.eu.z 0 0 0 ."),
      (60, "a.z: 1 db.eu.z"),
    ]
}

test "a new record only waits for a cached alias at its host if that may lead nowhere" {
  listed = "@ 5 MX 1 a; a 5 AAAA ::1"
  expect timeline("a 60 CNAME cdn.net.", listed) == [(0, "a.z: ::1"), (0, "z: 1 a.z")]
  expect timeline("a 60 CNAME gone", listed) == [(0, "a.z: ::1"), (60, "z: 1 a.z")]
}

const key = `k 5 TXT "x"`

test "someone else's alias keeps its target's address, or else its TXT record" {
  theirs = "{each("www", "_www")} 60 CNAME k"
  host = "k 5 AAAA ::1"
  expect timeline("{key}; {host}", host, theirs) == [(0, "k.z: ::1")]
  expect timeline(key, `k 5 TXT "y"`, theirs) == [(0, `k.z: "y"`)]
  expect timeline("{key}; {host}", key, theirs) fails :still_used("k.z", _)
  expect timeline("{key}; k 5 MX 0 .", each("", "k 5 MX 0 ."), theirs) fails :still_used("k.z", _)
}

test "the file's own underscored alias can go from an address to a text, unless more relies on it" {
  was = "_a 60 CNAME k; k 5 AAAA ::1"
  listed = each("_a 60 CNAME k; {key}", "_a 60 CNAME b; k 5 AAAA ::1; b 5 TXT \"x\"")
  expect timeline(was, listed).all(((second, _)) => second == 0)
  expect timeline("{was}; www 300 CNAME _a", listed).last()?.0 == 300
  expect timeline(was, listed, theirs: each("www 5 CNAME _a", "@ 5 MX 1 _a")) fails :still_used(
    _, _,
  )
}

test "a text can move, or take an alias's place, behind someone else's alias" {
  (was, theirs) = ("_a 0 CNAME k; {key}", "_b 60 CNAME _a")
  expect timeline(was, `_a 0 CNAME b; b 5 TXT "y"`, theirs)
    == [(0, `b.z: "y"`), (0, "_a.z: b.z"), (0, "k.z: gone")]
  expect timeline(was, `_a 5 TXT "y"`, theirs) == [(0, `_a.z: "y"`), (0, "k.z: gone")]
}

test "a file that would give someone else's alias an address and then a text is refused at once" {
  was = "b 60 CNAME _c; _c 60 CNAME a; a 30 TXT \"x\""
  moved = entries("a 0 AAAA ::1; a 60 MX 1 b; b 60 AAAA ::1; b 0 MX 0 .; _c 30 TXT \"x\"")
  aliased = samples.zone("{was}; theirs 30 CNAME _c")
  expect make(aliased, Caches {}, moved, entries(was), noon) fails :still_used(
    "_c.z",
    :alias("theirs.z"),
  )
}

test "a step that waits doesn't hold up the others" {
  expect timeline("www 300 CNAME a; a 5 AAAA ::1; b 5 AAAA ::2", "")
    == [(0, "b.z: gone"), (0, "www.z: gone"), (300, "a.z: gone")]
}

test "the longest TTL is waited out in full" {
  expect timeline("www 2147483647 CNAME old; old 5 AAAA ::1", "")
    == [(0, "www.z: gone"), (2_147_483_647, "old.z: gone")]
}

test "aliases that already loop can be mended, but not left to wait for each other" {
  looping = "a 60 CNAME b; b 60 CNAME a"
  expect timeline(looping, "a 60 AAAA ::1") == [(0, "a.z: ::1"), (60, "b.z: gone")]
  expect timeline(looping, "") fails :still_used("a.z", :alias("b.z"))
}

test "a wildcard is waited out like any other target" {
  expect timeline("www 300 CNAME app; * 5 AAAA ::1", "www 300 CNAME cdn.net.")
    == [(0, "www.z: cdn.net"), (300, "*.z: gone")]
  expect timeline("www 300 CNAME app; *.eu 5 AAAA ::1", "www 300 CNAME cdn.net.")
    == [(0, "www.z: cdn.net"), (0, "*.eu.z: gone")]

  kept = "www 300 CNAME app; app 5 AAAA ::2"
  expect timeline("{kept}; * 5 AAAA ::1", kept) == [(0, "*.z: gone")]
}

test "a wildcard that someone else's alias relies on can't be deleted" {
  zone = samples.zone("theirs 60 CNAME app; * 5 AAAA ::1")
  expect make(zone, Caches {}, Map(), entries("* 5 AAAA ::1"), noon) fails :still_used(
    "*.z",
    :alias("theirs.z"),
  )
}

test "a name that hides a target waits for the alias to move, and for its old TTL" {
  expect timeline(
    "* 5 AAAA ::1; www 300 CNAME eu",
    "* 5 AAAA ::1; www 5 CNAME cdn.net.; db.eu 5 AAAA ::2; app 5 CNAME db.eu",
  ) == [(0, "www.z: cdn.net"), (300, "db.eu.z: ::2"), (300, "app.z: db.eu.z")]
}

test "a name that a wildcard's alias answered for can't be looped back to while that's cached" {
  expect timeline(
    "* 300 CNAME web; web 5 AAAA ::1",
    "* 300 CNAME web; web 5 CNAME new; new 5 AAAA ::2",
  ) == [(0, "new.z: ::2"), (300, "web.z: new.z")]
}

test "a wildcard's alias doesn't hold up a new site that can't loop" {
  kept = "* 300 CNAME web; web 5 AAAA ::1"
  expect timeline(kept, "{kept}; www 5 CNAME new; new 5 AAAA ::2")
    == [(0, "new.z: ::2"), (0, "www.z: new.z")]
}

test "an alias can't move to a name that hides its old target" {
  expect timeline(
    "* 5 AAAA ::1; a 60 CNAME eu",
    "* 5 AAAA ::1; a 60 CNAME db.eu; db.eu 5 AAAA ::2",
  ) fails :hides("db.eu.z", :alias("a.z"), "eu.z")
}

test "an alias that's already broken doesn't hold up a new wildcard and a name below it" {
  listed = entries("* 5 AAAA ::1; db.eu 5 AAAA ::2; *.zoo 5 AAAA ::3")
  plan =
    make(samples.zone("other 60 CNAME zoo; theirs 60 CNAME eu"), Caches {}, listed, Map(), noon)
  expect plan.ready.map(step => step.name) == ["db.eu.z", "*.zoo.z", "*.z"]
}

test "a file that could never be finished is refused at once, though some steps only wait for caches" {
  move = "www 300 CNAME old; old 5 AAAA ::1"
  looping = "a 60 CNAME b; b 60 CNAME a; {move}"
  expect make(samples.zone(looping), Caches {}, Map(), entries(looping), noon) fails :still_used(
    "a.z",
    :alias("b.z"),
  )

  ours = "* 5 AAAA ::1; {each(move, "www 300 CNAME app", "www 300 CNAME zoo")}"
  zone = samples.zone("{ours}; theirs 60 CNAME shop")
  expect make(zone, Caches {}, Map(), entries(ours), noon) fails :still_used(
    "*.z",
    :alias("theirs.z"),
  )
}

test "a branch that can't be emptied is refused at once, though its names first wait for caches" {
  ours = "a 60 CNAME db.eu; b 300 CNAME web.eu; db.eu 5 AAAA ::1; web.eu 5 AAAA ::2"
  zone = samples.zone("{ours}; * 60 CNAME eu")
  expect make(zone, Caches {}, Map(), entries(ours), noon) fails :uncovers(
    "web.eu.z",
    "*.z",
    "eu.z",
  )
}

// ## Every move between small zones

// In a layout, each name is missing, has an address, or is an alias of the name at that position.
const names = ["a.z", "b.z", "c.z", "d.z"]
const missing = -2
const address = -1

// The ways in which each name may be answered: from the zone, or from a cache.
fn resolves(answers: [List<Int>], name: Int, hops: Int = 0) -> Bool {
  hops < names.size and answers[name].all(answer => {
    answer == address or (answer != missing and resolves(answers, answer, hops + 1))
  })
}

fn sound_layouts() -> List<List<Int>> {
  var layouts = List<List<Int>>()
  for number in 0..6.pow(4) {
    layout = List.filled_by(4, name => number / 6.pow(name) % 6 - 2)
    answers = layout.map(answer => List.filled(1, answer))
    if [0, 1, 2, 3].all(name => layout[name] == missing or resolves(answers, name)) {
      layouts.push(layout)
    }
  }

  layouts
}

// Each name has its own TTL, so that answers expire in many orders.
fn ttl_of(name: Int) -> Int { [30, 0, 70, 30][name] }

fn lines_of(layout: [Int]) -> Text {
  var lines = ""
  for name, answer in layout {
    if answer == missing { continue }
    value = if answer == address { "AAAA ::1" } else { "CNAME {names[answer]}." }
    lines.add("{names[name]}. {ttl_of(name)} {value};")
  }

  lines
}

fn check_move(from: [Int], to: [Int]) {
  var live = copy from, former = List<(Int, Int, Int)>()
  for (second, outline) in timeline(lines_of(from), lines_of(to)) {
    (written_name, some(value)) = outline.cut_text(": ") else panic("an outline has a colon")
    name = names.find(written_name) else panic("a step names one of the names")
    if live[name] >= 0 { former.push((name, live[name], second + ttl_of(name))) }
    live[name] = names.find(value) else (if value == "gone" { missing } else { address })

    var answers = live.map(answer => List.filled(if answer == missing { 0 } else { 1 }, answer))
    for (alias, target, until) in former {
      if until > second { answers[alias].push(target) }
    }

    for asked in 0..4 {
      expect answers[asked].all(answer => answer == address or live[answer] != missing)
      expect resolves(answers, asked)
      if from[asked] != missing and to[asked] != missing { expect live[asked] != missing }
    }
  }

  expect live == to
}

test "between any two zones of four names, every name resolves after every step" {
  set_time_limit(120s)
  layouts = sound_layouts()
  expect layouts.size == 212
  for from in layouts {
    for to in layouts { check_move(from, to) }
  }
}

test "any file is planned or refused, however broken the zone is and whatever is delegated" {
  set_time_limit(120s)
  zones = List.filled_by(6.pow(3), number => {
    entries(lines_of(List.filled_by(3, name => number / 6.pow(name) % 6 - 2)))
  })

  delegations = Set.of(names[..each(0..=3)].map(name => "{name}"))
  for from in zones {
    zone = Zone { origin: "z", entries: from, delegations }
    for to in zones {
      plan = make(zone, Caches {}, to, from, noon) catch _ { continue }
      expect plan.is_empty() == (from == to)
      expect plan.waiting.is_empty() or plan.next_run() is not none
    }
  }
}

// ## Every move between small zones with wildcards

// What each name holds: "::1", or the target of an alias. Nobody ever lists y.z or x.a.z.
type World = Map<Text, Text>
const asked_names = ["a.z", "b.a.z", "x.a.z", "c.z", "y.z", "theirs.z"]

// What a name server answers, as RFC 4592 puts it: a name that doesn't exist takes the records of
// the wildcard just below its closest ancestor that does.
fn served(world: World, asked: Str) -> Text? {
  if not asked.ends_with(".z") { return "::1" }

  var encloser = asked
  while encloser != "z" and not world.any((name, _) => ".{name}".ends_with(".{encloser}")) {
    encloser = try encloser.cut('.').1
  }

  if encloser == asked { world.get(asked) } else { world.get("*.{encloser}") }
}

// Whether a name leads to an address, whichever of the `former` aliases a resolver has cached.
fn is_reachable(world: World, former: [(Text, Text, Int)], asked: Str, hops: Int = 0) -> Bool {
  answer = served(world, asked) else return false
  hops < 6
    and (answer == "::1" or is_reachable(world, former, answer, hops + 1))
    and former.all(((alias, target, _)) => {
      alias != asked or is_reachable(world, former, target, hops + 1)
    })
}

fn targets_in(world: World) -> List<Text> { world.values().filter(value => value != "::1") }

fn sound_worlds() -> List<World> {
  var worlds: List<World> = [Map()]
  for (name, values) in [
    ("*.z", "::1 c.z"),
    ("*.a.z", "::1 c.z"),
    ("a.z", "::1 c.z"),
    ("b.a.z", "::1"),
    ("c.z", "::1 a.z b.a.z x.a.z"),
  ] {
    for world in copy worlds {
      for value in values.words() { worlds.push(with_record(world, name, value)) }
    }
  }

  worlds.filter(world => targets_in(world).all(target => is_reachable(world, [], target)))
}

fn with_record(take world: World, name: Str, value: Str) -> World {
  if value == "gone" { world.swap_remove(name) } else { world[name] = value }
  world
}

fn lines_in(world: World) -> Text {
  world
    .map((name, value) => {
      if value == "::1" { "{name}. 60 AAAA ::1" } else { "{name}. 60 CNAME {value}." }
    })
    .join(";")
}

// Brings a resolver's cache up to this second.
fn ask_for_every_name(world: World, edit former: List<(Text, Text, Int)>, second: Int) {
  former.retain(((_, _, until)) => until > second)
  for asked in asked_names {
    if served(world, asked) is some(target) and target != "::1" {
      former.push_unique((asked, target, second + 60))
    }
  }
}

// Returns false if the file is refused. A later run that refused it would fail the test.
fn check_wildcard_move(from: World, to: World, their_target: Str) -> Bool {
  (was, listed) = (lines_in(from), lines_in(to))
  theirs = "theirs 60 CNAME {their_target}."
  _ = make(
    samples.zone("{was}; {theirs}"),
    Caches {},
    entries(listed),
    entries(was),
    noon,
  ) catch _ {
    return false
  }

  var world = with_record(from, "theirs.z", their_target), former = List<(Text, Text, Int)>()
  for (second, outline) in timeline(was, listed, theirs) {
    (name, some(value)) = outline.cut_text(": ") else panic("an outline has a colon")
    ask_for_every_name(world, edit former, second)
    world = with_record(world, name, value)
    for target in targets_in(world) + former.map(((_, target, _)) => target) {
      expect is_reachable(world, former, target)
    }
  }

  expect world == with_record(to, "theirs.z", their_target)
  true
}

test "between any two small zones with wildcards, every alias resolves after every step" {
  set_time_limit(120s)
  their_target = each("cdn.net", "a.z", "x.a.z")
  worlds = sound_worlds()
  files = worlds.filter(world => targets_in(world).all(target => world.has(target)))
  expect worlds.size == 155 and files.size > 100

  for from in worlds.filter(world => is_reachable(world, [], their_target)) {
    for to in files {
      if check_wildcard_move(from, to, their_target) { continue }

      // A file is only refused for the sake of a target that it deletes, one that relies on a
      // wildcard and gets no address, or two such in one branch, where each would hide the other.
      is_deleted = from.has(their_target) and not to.has(their_target)
      targets = Set.of(targets_in(with_record(from, "theirs.z", their_target))).keys()
      bare = targets.filter(target => target.ends_with(".z") and not from.has(target))
      expect is_deleted
        or bare.any(target => to.get(target) != "::1")
        or bare.count(target => target.ends_with("a.z")) > 1
    }
  }
}

// ## Every move between those zones, with a mail server in them

const mx = HostRecord { name: "z", service: :mx }

fn with_mx(zone: Zone, host: Str) -> Zone {
  Zone { ..zone, hosts: Map.of_pairs([("{host}", Map.of_pairs([(mx, records.Ttl(60))]))]) }
}

// Returns none if the file is refused.
fn steps_between(zone: Zone, cached: Caches, wanted: Entries) -> List<(Int, Text)>? {
  owned = Map.of_pairs(zone.entries.filter_map((name, entry) => {
    if name == "theirs.z" { none } else { (name, entry) }
  }))

  outlines(run_to_end(zone, cached, wanted, owned)) catch _ { return none }
}

// Once the host has an answer or an address, it keeps one until this many seconds have passed.
fn check_host_is_served(take world: World, steps: [(Int, Text)], host: Str, until: Int) {
  for (second, outline) in steps {
    (name, some(value)) = outline.cut_text(": ") else panic("an outline has a colon")
    was = served(world, host)
    world = with_record(world, name, value)
    if was is not none and second < until { expect served(world, host) is not none }
    if was == "::1" and second < until { expect served(world, host) == "::1" }
  }
}

fn in_any_order(steps: [(Int, Text)]) -> List<Text> { steps.map(step => step.1).sorted() }

fn world_of(file: Entries) -> World {
  Map.of_pairs(file.map((name, entry) => (name, entry.target() else "::1")))
}

fn sound_files() -> List<Entries> {
  sound_worlds()
    .filter(world => targets_in(world).all(target => world.has(target)))
    .map(world => entries(lines_in(world)))
}

test "a host in the zone keeps its answer, by the same steps and refusals as an alias's target" {
  set_time_limit(120s)
  host = each("a.z", "x.a.z", "b.a.z")
  files = sound_files()
  for from in sound_worlds() {
    zone = with_mx(samples.zone(lines_in(from)), host)
    aliased = samples.zone("{lines_in(from)}; theirs 60 CNAME {host}.")
    for to in files {
      steps = steps_between(zone, Caches {}, to)
      if steps is some(taken) { check_host_is_served(from, taken, host, Int.max_value()) }
      if served(from, host) is none { continue }

      // Unlike an alias's target, it can't go from an address to an alias. That can change the
      // order too, if a wildcard does so, or the reverse.
      (as_target, goal) = (steps_between(aliased, Caches {}, to), world_of(to))
      if served(from, host) == "::1" and served(goal, host) != "::1" {
        expect steps is none
      } else if from.any(
        (name, was) => name.starts_with("*") and (goal.get(name) else was) != was
      ) {
        expect steps.map(taken => in_any_order(taken))
          == as_target.map(taken => in_any_order(taken))
      } else {
        expect steps == as_target
      }
    }
  }
}

test "a host with no answer rules out no file, unless every order would give it one and take it away" {
  set_time_limit(120s)
  host = each("a.z", "x.a.z", "b.a.z")

  // In turn, these delay nothing, the deletion of *.z, and the creation of a.z as an alias.
  var cached = Caches {}
  cached.remember("c.z", records.Answer { ttl: 90, values: [each("cdn.net", "y.z", "a.z")] }, noon)
  files = sound_files()
  for from in sound_worlds().filter(world => served(world, host) is none) {
    zone = samples.zone(lines_in(from))
    for to in files {
      steps = steps_between(with_mx(zone, host), cached, to)
      if steps is some(taken) { check_host_is_served(from, taken, host, Int.max_value()) }

      // All that hides the host from *.z are aliases that rely on it, and so have to go first.
      hiding = from.keys().filter(name => name.ends_with("a.z"))
      has_no_order = not hiding.is_empty()
        and hiding.all(name => from.get(name) == "c.z")
        and not from.has("c.z")
        and to.is_empty()
      expect steps?.size == if has_no_order { none } else { steps_between(zone, cached, to)?.size }
    }
  }
}

test "a cached host keeps its answer until it expires, and only ever delays a file" {
  set_time_limit(120s)
  host = each("a.z", "x.a.z", "b.a.z")
  var cached = Caches {}
  cached.remember_host(host, mx, 90, noon)
  files = sound_files()
  for from in sound_worlds() {
    zone = samples.zone(lines_in(from))
    for to in files {
      steps = steps_between(zone, cached, to)
      if steps is some(taken) { check_host_is_served(from, taken, host, until: 90) }
      expect steps?.size == steps_between(zone, Caches {}, to)?.size
    }
  }
}

const deep_names: List<Text> = ["a.z", "b.a.z", "x.a.z", "d.b.a.z", "x.b.a.z", "c.z", "y.z"]

fn deep_name(edit rng: random.Rng) -> Text { deep_names[rng.below(deep_names.size)] }

// It may have three levels of wildcards, and broken aliases.
fn deep_world(edit rng: random.Rng) -> World {
  var world: World = Map()
  for name in deep_names + ["*.z", "*.a.z", "*.b.a.z"] {
    if rng.below(3) > 0 { continue }
    world[name] = if rng.below(3) > 0 { "::1" } else { deep_name(edit rng) }
  }

  world
}

test "in deeper zones with two hosts, each keeps its answer and an accepted file is finished" {
  set_time_limit(120s)
  var rng = random.new(1), finished = 0
  for _ in 0..20_000 {
    (from, to) = (deep_world(edit rng), deep_world(edit rng))
    (first, second) = (deep_name(edit rng), deep_name(edit rng))
    var zone = with_mx(samples.zone(lines_in(from)), first), cached = Caches {}
    is_leaving = rng.below(2) == 0
    if is_leaving {
      cached.remember_host(second, mx, 90, noon)
    } else {
      zone.hosts[second] = zone.hosts[first]
    }

    wanted = entries(lines_in(to))
    _ = make(zone, cached, wanted, zone.entries, noon) catch _ { continue }
    steps = outlines(run_to_end(zone, cached, wanted, zone.entries))
    expect steps.size == changes.find(zone, wanted, zone.entries).steps.size
    check_host_is_served(from, steps, first, Int.max_value())
    check_host_is_served(from, steps, second, if is_leaving { 90 } else { Int.max_value() })
    finished += 1
  }

  expect finished > 2_000
}

// ## Every small zone with wildcards, even if it's already broken

// The zone is `ours` and `theirs` together, and the file has `listed`.
data Move { ours: World = Map(), theirs: World = Map(), listed: World = Map() }

// Each name is missing, someone else's, or ours. The file may give any but theirs an address.
fn moves_with(moves: [Move], name: Str, values: Str) -> List<Move> {
  var extended = List<Move>()
  for move in moves {
    for value in "gone {values}".words() {
      ours = with_record(move.ours, name, value)
      extended.push(Move { ..move, ours })
      extended.push(Move { ..move, ours, listed: with_record(move.listed, name, "::1") })
    }

    for value in values.words() {
      extended.push(Move { ..move, theirs: with_record(move.theirs, name, value) })
    }
  }

  extended
}

fn may_loop(world: World, former: [(Text, Text, Int)], asked: Str, hops: Int = 0) -> Bool {
  hops > asked_names.size
    or (served(world, asked) is some(next)
      and next != "::1"
      and may_loop(world, former, next, hops + 1))
    or former.any(
      ((alias, target, _)) => alias == asked and may_loop(world, former, target, hops + 1)
    )
}

fn check_no_new_loop(move: Move) {
  (was, listed, theirs) = (lines_in(move.ours), lines_in(move.listed), lines_in(move.theirs))
  var world = copy move.ours, former = List<(Text, Text, Int)>()
  for name, value in move.theirs { world[name] = value }

  _ = make(
    samples.zone("{was}; {theirs}"),
    Caches {},
    entries(listed),
    entries(was),
    noon,
  ) catch _ {
    // A file is only refused for a target that it deletes, that has no record, or that loops.
    expect targets_in(move.theirs)
        .any(target => move.ours.has(target) and not move.listed.has(target))
      or targets_in(world).any(target => not world.has(target) or may_loop(world, [], target))
    return
  }

  for (second, outline) in timeline(was, listed, theirs) {
    (name, some(value)) = outline.cut_text(": ") else panic("an outline has a colon")
    ask_for_every_name(world, edit former, second)
    next = with_record(world, name, value)
    for target in targets_in(next) + former.map(((_, target, _)) => target) {
      expect may_loop(world, former, target) or not may_loop(next, former, target)
    }

    world = next
  }
}

test "no step makes an alias loop, whatever was broken before and whoever's it is" {
  set_time_limit(120s)
  var moves: List<Move> = [Move {}]
  for (name, values) in [
    ("*.z", "::1 c.z x.a.z"),
    ("*.a.z", "::1 y.z"),
    ("a.z", "::1 c.z"),
    ("b.a.z", "::1"),
    ("c.z", "::1 a.z b.a.z x.a.z y.z"),
  ] {
    moves = moves_with(moves, name, values)
  }

  for move in moves { check_no_new_loop(move) }
}
