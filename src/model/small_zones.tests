// Moves between small zones of addresses and aliases, judged by the model in facts.tests. Here a
// name has at most one record, whose value is "::1" or else an alias's target.
import random
import ../caches { Caches }
import ../changes
import ../plans
import ../records { Entries, HostRecord }
import ../samples { entries }
import ../zones { Zone }
import ./facts { Fact, lines_of, lookup, may_loop, reaches, replay }
import ./timelines { Taken, noon, run_between, run_to_end }

const address = "::1"

fn fact(name: Str, value: Str, ttl: Int = 60) -> Fact {
  Fact { name, kind: if value == address { "AAAA" } else { "CNAME" }, value, ttl }
}

// The records that a name may have, given their values with spaces between them.
fn choices(name: Str, values: Str, ttl: Int = 60) -> List<Fact> {
  values.words().map(value => fact(name, value, ttl))
}

// Every zone in which each name has one of its choices, or is missing.
fn every_zone(names: [List<Fact>]) -> List<List<Fact>> {
  var zones: List<List<Fact>> = [[]]
  for records in names {
    for zone in copy zones {
      for record in records { zones.push(zone + [record]) }
    }
  }

  zones
}

fn value_at(facts: [Fact], name: Str) -> Text? { facts.first_where(own => own.name == name)?.value }

fn has(facts: [Fact], name: Str) -> Bool { facts.any(own => own.name == name) }

fn targets_in(facts: [Fact]) -> List<Text> {
  facts.filter(own => own.kind == "CNAME").map(alias => alias.value)
}

fn is_sound(facts: [Fact], cached: [Fact] = []) -> Bool {
  (targets_in(facts) + targets_in(cached)).all(target => reaches(facts, cached, target, "AAAA"))
}

// ## Every move between zones of four names

const four_names: List<Text> = ["a.z", "b.z", "c.z", "d.z"]

// Each name has its own TTL, so that answers expire in many orders.
fn plain_zones(size: Int) -> List<List<Fact>> {
  values = "{address} {four_names.join(" ")}"
  every_zone(List.filled_by(size, at => choices(four_names[at], values, ttl: [30, 0, 70, 30][at])))
}

test "between any two zones of four names, every name resolves after every step" {
  set_time_limit(120s)
  zones = plain_zones(4).filter(zone => is_sound(zone))
  expect zones.size == 212
  for from in zones {
    for to in zones {
      replayed = replay(from, run_between(lines_of(from), lines_of(to)), asked: four_names)
      for scene in replayed.scenes {
        expect is_sound(scene.after, scene.cached)
        expect from.all(was => has(scene.after, was.name) or not has(to, was.name))
      }

      expect Set.of(replayed.end) == Set.of(to)
    }
  }
}

test "any file is planned or refused, however broken the zone is and whatever is delegated" {
  set_time_limit(120s)
  zones = plain_zones(3).map(zone => entries(lines_of(zone)))
  expect zones.size == 216

  delegations = Set.of(four_names[..each(0..=3)])
  for from in zones {
    zone = Zone { origin: "z", entries: from, delegations }
    for to in zones {
      plan = plans.make(zone, Caches {}, to, from, noon) catch _ { continue }
      expect plan.is_empty() == (from == to)
      expect plan.waiting.is_empty() or plan.next_run() is not none
    }
  }
}

// ## Every move between small zones with wildcards

// Nobody ever lists y.z or x.a.z.
const asked_names: List<Text> = ["a.z", "b.a.z", "x.a.z", "c.z", "y.z", "theirs.z"]

fn sound_zones() -> List<List<Fact>> {
  every_zone([
    choices("*.z", "::1 c.z"),
    choices("*.a.z", "::1 c.z"),
    choices("a.z", "::1 c.z"),
    choices("b.a.z", "::1"),
    choices("c.z", "::1 a.z b.a.z x.a.z"),
  ]).filter(zone => is_sound(zone))
}

// A file's aliases can't rely on a wildcard.
fn sound_files() -> List<List<Fact>> {
  sound_zones().filter(zone => targets_in(zone).all(target => has(zone, target)))
}

// Returns false if the file is refused.
fn check_wildcard_move(from: [Fact], to: [Fact], theirs: [Fact]) -> Bool {
  taken = run_between(lines_of(from), lines_of(to), lines_of(theirs)) catch _ { return false }
  replayed = replay(from + theirs, taken, asked_names)
  for scene in replayed.scenes { expect is_sound(scene.after, scene.cached) }

  expect Set.of(replayed.end) == Set.of(to + theirs)
  true
}

test "between any two small zones with wildcards, every alias resolves after every step" {
  set_time_limit(120s)
  their_target = each("cdn.net", "a.z", "x.a.z")
  theirs = choices("theirs.z", their_target)
  (zones, files) = (sound_zones(), sound_files())
  expect zones.size == 155 and files.size > 100

  for from in zones.filter(zone => reaches(zone, [], their_target, "AAAA")) {
    for to in files {
      if check_wildcard_move(from, to, theirs) { continue }

      // A file is only refused for the sake of a target that it deletes, one that relies on a
      // wildcard and gets no address, or two such in one branch, where each would hide the other.
      is_deleted = has(from, their_target) and not has(to, their_target)
      targets = Set.of(targets_in(from + theirs)).keys()
      bare = targets.filter(target => target.ends_with(".z") and not has(from, target))
      expect is_deleted
        or bare.any(target => value_at(to, target) != address)
        or bare.count(target => target.ends_with("a.z")) > 1
    }
  }
}

// ## Every move between those zones, with a mail server in them

const mx = HostRecord { name: "z", service: :mx }

fn with_mx(zone: Zone, host: Str) -> Zone {
  Zone { ..zone, hosts: Map.of_pairs([("{host}", Map.of_pairs([(mx, records.Ttl(60))]))]) }
}

// Returns none if the file is refused.
fn steps_between(zone: Zone, cached: Caches, wanted: Entries) -> List<Taken>? {
  var owned = copy zone.entries
  owned.retain((name, _) => name != "theirs.z")
  run_to_end(zone, cached, wanted, owned) catch _ { return none }
}

fn gets_address(facts: [Fact], host: Str) -> Bool { lookup(facts, host, "AAAA") is not none }

fn gets_answer(facts: [Fact], host: Str) -> Bool {
  gets_address(facts, host) or lookup(facts, host, "CNAME") is not none
}

// Once the host has an answer or an address, it keeps one until this many seconds have passed.
fn check_host_is_served(from: [Fact], steps: [Taken], host: Str, until: Int = Int.max_value()) {
  for scene in replay(from, steps, asked: []).scenes {
    if scene.second >= until { continue }
    if gets_answer(scene.before, host) { expect gets_answer(scene.after, host) }
    if gets_address(scene.before, host) { expect gets_address(scene.after, host) }
  }
}

fn in_any_order(steps: [Taken]) -> List<Text> {
  steps.map(taken => samples.outline(taken.step)).sorted()
}

// Each comes with the entries that the planner is given for it.
fn parsed_files() -> List<(List<Fact>, Entries)> {
  sound_files().map(file => (file, entries(lines_of(file))))
}

test "a host in the zone keeps its answer, by the same steps and refusals as an alias's target" {
  set_time_limit(120s)
  host = each("a.z", "x.a.z", "b.a.z")
  files = parsed_files()
  for from in sound_zones() {
    zone = with_mx(samples.zone(lines_of(from)), host)
    aliased = samples.zone(lines_of(from + [fact("theirs.z", host)]))
    for (to, wanted) in files {
      steps = steps_between(zone, Caches {}, wanted)
      if steps is some(taken) { check_host_is_served(from, taken, host) }
      if not gets_answer(from, host) { continue }

      // Unlike an alias's target, it can't go from an address to an alias. That can change the
      // order too, if a wildcard does so, or the reverse.
      as_target = steps_between(aliased, Caches {}, wanted)
      wildcards = from.filter(was => was.name.starts_with("*"))
      if gets_address(from, host) and not gets_address(to, host) {
        expect steps is none
      } else if wildcards.any(was => has(to, was.name) and not to.has(was)) {
        expect steps.map(taken => in_any_order(taken))
          == as_target.map(taken => in_any_order(taken))
      } else {
        expect steps == as_target
      }
    }
  }
}

test "a host with no answer rules out no file, unless every order would give it one and take it away" {
  set_time_limit(120s)
  host = each("a.z", "x.a.z", "b.a.z")

  // In turn, these delay nothing, the deletion of *.z, and the creation of a.z as an alias.
  var cached = Caches {}
  cached.remember("c.z", records.Answer { ttl: 90, values: [each("cdn.net", "y.z", "a.z")] }, noon)
  files = parsed_files()
  for from in sound_zones().filter(zone => not gets_answer(zone, host)) {
    zone = samples.zone(lines_of(from))
    for (to, wanted) in files {
      steps = steps_between(with_mx(zone, host), cached, wanted)
      if steps is some(taken) { check_host_is_served(from, taken, host) }

      // All that hides the host from *.z are aliases that rely on it, and so have to go first.
      hiding = from.filter(was => was.name.ends_with("a.z"))
      has_no_order = not hiding.is_empty()
        and hiding.all(was => was.value == "c.z")
        and not has(from, "c.z")
        and to.is_empty()
      expect steps?.size
        == if has_no_order { none } else { steps_between(zone, cached, wanted)?.size }
    }
  }
}

test "a cached host keeps its answer until it expires, and only ever delays a file" {
  set_time_limit(120s)
  host = each("a.z", "x.a.z", "b.a.z")
  var cached = Caches {}
  cached.remember_host(host, mx, 90, noon)
  files = parsed_files()
  for from in sound_zones() {
    zone = samples.zone(lines_of(from))
    for (_, wanted) in files {
      steps = steps_between(zone, cached, wanted)
      if steps is some(taken) { check_host_is_served(from, taken, host, until: 90) }
      expect steps?.size == steps_between(zone, Caches {}, wanted)?.size
    }
  }
}

const deep_names: List<Text> = ["a.z", "b.a.z", "x.a.z", "d.b.a.z", "x.b.a.z", "c.z", "y.z"]

fn deep_name(edit rng: random.Rng) -> Text { deep_names[rng.below(deep_names.size)] }

// It may have three levels of wildcards, and broken aliases.
fn deep_zone(edit rng: random.Rng) -> List<Fact> {
  (deep_names + ["*.z", "*.a.z", "*.b.a.z"]).filter_map(name => {
    if rng.below(3) > 0 { return none }
    if rng.below(3) > 0 { fact(name, address) } else { fact(name, deep_name(edit rng)) }
  })
}

test "in deeper zones with two hosts, each keeps its answer and an accepted file is finished" {
  set_time_limit(120s)
  var rng = random.new(1), finished = 0
  for _ in 0..20_000 {
    (from, to) = (deep_zone(edit rng), deep_zone(edit rng))
    (first, second) = (deep_name(edit rng), deep_name(edit rng))
    var zone = with_mx(samples.zone(lines_of(from)), first), cached = Caches {}
    is_leaving = rng.below(2) == 0
    if is_leaving {
      cached.remember_host(second, mx, 90, noon)
    } else {
      zone.hosts[second] = zone.hosts[first]
    }

    wanted = entries(lines_of(to))
    steps = steps_between(zone, cached, wanted) else continue
    expect steps.size == changes.find(zone, wanted, zone.entries).steps.size
    check_host_is_served(from, steps, first)
    check_host_is_served(from, steps, second, if is_leaving { 90 } else { Int.max_value() })
    finished += 1
  }

  expect finished > 2_000
}

// ## Every small zone with wildcards, even if it's already broken

// The zone is `ours` and `theirs` together, and the file has `listed`.
data Move { ours: List<Fact> = [], theirs: List<Fact> = [], listed: List<Fact> = [] }

// Each name is missing, someone else's, or ours. The file may give any but theirs an address.
fn moves_with(moves: [Move], name: Str, values: Str) -> List<Move> {
  var extended = List<Move>()
  for move in moves {
    for own in every_zone([choices(name, values)]) {
      ours = move.ours + own
      extended.push(Move { ..move, ours })
      extended.push(Move { ..move, ours, listed: move.listed + [fact(name, address)] })
    }

    for record in choices(name, values) {
      extended.push(Move { ..move, theirs: move.theirs + [record] })
    }
  }

  extended
}

fn check_no_new_loop(move: Move) {
  Move { ours, theirs, listed } = move
  from = ours + theirs
  taken = run_between(lines_of(ours), lines_of(listed), lines_of(theirs)) catch _ {
    // A file is only refused for a target that it deletes, that has no record, or that loops.
    expect targets_in(theirs).any(target => has(ours, target) and not has(listed, target))
      or targets_in(from).any(target => not has(from, target) or may_loop(from, [], target))
    return
  }

  for scene in replay(from, taken, asked_names).scenes {
    for target in targets_in(scene.after + scene.cached) {
      expect may_loop(scene.before, scene.cached, target)
        or not may_loop(scene.after, scene.cached, target)
    }
  }
}

test "no step makes an alias loop, whatever was broken before and whoever's it is" {
  set_time_limit(120s)
  var moves: List<Move> = [Move {}]
  for (name, values) in [
    ("*.z", "::1 c.z x.a.z"),
    ("*.a.z", "::1 y.z"),
    ("a.z", "::1 c.z"),
    ("b.a.z", "::1"),
    ("c.z", "::1 a.z b.a.z x.a.z y.z"),
  ] {
    moves = moves_with(moves, name, values)
  }

  for move in moves { check_no_new_loop(move) }
}
