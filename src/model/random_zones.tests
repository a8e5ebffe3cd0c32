// Random moves between zones with every type of record, judged by the model in facts.tests.
import random
import ../caches { Caches }
import ../plans
import ../safety { Outlook }
import ../samples { entries }
import ../zones { Step, Zone }
import ./facts { Fact, Scene, facts_after, lines_of, lookup, reaches, replay }
import ./timelines { noon, run_between }

const plain_names: List<Text> = ["a.z", "b.a.z", "_c.z", "_d.z", "x.a.z"]
const moving_names: List<Text> = ["a.z", "b.a.z", "_c.a.z", "_d.b.a.z", "e.z", "_f.e.z", "g.z"]

fn random_facts(edit rng: random.Rng, owners: [Text], targets: [Text] = plain_names) -> List<Fact> {
  var facts = List<Fact>()
  for name in owners {
    kinds = ["", "", "CNAME", "CNAME", "AAAA", "TXT", "MX", "AAAA MX", "AAAA MX TXT", "MX TXT"]
    for kind in kinds[rng.below(kinds.size)].words() {
      value: Text = match kind {
        "AAAA" => "::1"
        "TXT" => `"x"`
        else => if rng.below(8) == 0 { "cdn.net" } else { targets[rng.below(targets.size)] }
      }

      facts.push(Fact { name, kind, value, ttl: 30 * rng.below(3) })
    }
  }

  facts
}

fn has_own_address(facts: [Fact], host: Str) -> Bool {
  not host.ends_with(".z") or facts.any(fact => fact.name == host and fact.kind == "AAAA")
}

// Takes out aliases and MX records until all that are left would do in a file.
fn made_sound(take facts: List<Fact>) -> List<Fact> {
  loop {
    plain = facts.filter(fact => not fact.name.starts_with("*"))
    sound = facts.filter(fact => match fact.kind[..] {
      "MX" => has_own_address(facts, fact.value)
      "CNAME" =>
        reaches(plain, [], fact.value, if fact.name.starts_with("_") { "AAAA TXT" } else { "AAAA" })
      else => true
    })

    if sound.size == facts.size { return sound }
    facts = sound
  }
}

// No alias or MX record, in the zone or cached, loses what it led to.
fn check_nothing_is_lost(scene: Scene, listed: [Fact]) {
  Scene { before, after, cached, .. } = scene
  for fact in after + cached {
    if fact.kind is not "CNAME" | "MX" { continue }

    is_listed = listed.any(other => other == Fact { ..fact, ttl: other.ttl })
    takes_text = fact.kind == "CNAME" and fact.name.starts_with("_") and is_listed
    for kinds in ["AAAA TXT", if takes_text { "AAAA TXT" } else { "AAAA" }] {
      if fact.kind == "MX" and kinds != "AAAA" { continue }
      if reaches(before, cached, fact.value, kinds) {
        expect reaches(after, cached, fact.value, kinds)
      }
    }

    if fact.kind == "MX" and lookup(before, fact.value, "AAAA") is not none {
      expect lookup(after, fact.value, "AAAA") is not none
    }
  }

  // What's written leads somewhere.
  for fact in after.filter(fact => not before.has(fact)) {
    if fact.kind == "MX" { expect has_own_address(after, fact.value) }
    if fact.kind == "CNAME" {
      expect reaches(
        after,
        cached,
        fact.value,
        if fact.name.starts_with("_") { "AAAA TXT" } else { "AAAA" },
      )
    }
  }
}

// Returns false if the file is refused. No step may leave one of the `kept` names with no address.
fn check_mixed_move(ours: [Fact], theirs: [Fact], listed: [Fact], kept: [Text] = []) -> Bool {
  taken = run_between(lines_of(ours), lines_of(listed), lines_of(theirs)) catch _ { return false }
  asked = Set.of(plain_names + moving_names + ["*.z", "*.a.z"]).keys()
  replayed = replay(ours + theirs, taken, asked)
  for scene in replayed.scenes {
    for name in kept { expect reaches(scene.after, [], name, "AAAA") }
    check_nothing_is_lost(scene, listed)
  }

  expect Set.of(replayed.end) == Set.of(listed + theirs)
  true
}

test "any sound file can follow any other, and no alias or host loses what it led to" {
  set_time_limit(120s)
  var rng = random.new(2)
  for _ in 0..20_000 {
    (from, to) = (random_facts(edit rng, plain_names), random_facts(edit rng, plain_names))
    expect check_mixed_move(made_sound(from), [], made_sound(to))
  }
}

test "nor does one with wildcards, broken records and other people's, if the file is accepted" {
  set_time_limit(120s)
  var rng = random.new(3), finished = 0
  for _ in 0..40_000 {
    owners = (plain_names + ["*.z", "*.a.z"]).filter(_ => rng.below(4) > 0)
    theirs = random_facts(edit rng, ["theirs.z", "_theirs.z"])
    (from, to) = (random_facts(edit rng, owners), random_facts(edit rng, owners))
    if check_mixed_move(from, theirs, made_sound(to)) { finished += 1 }
  }

  expect finished > 4_000
}

// ## Random moves off a wildcard, and back

fn has_own_answer(facts: [Fact], name: Str) -> Bool {
  facts.any(fact => fact.name == name and fact.kind is "AAAA" | "CNAME")
}

// The names that go between a wildcard's address and one of their own. That leaves out `_` aliases,
// and any name that shares its branch with another that has an address.
fn movers_between(sparse: [Fact], full: [Fact]) -> List<Text> {
  addressed = full.filter(fact => {
    fact.kind == "AAAA" or (fact.kind == "CNAME" and not fact.name.starts_with("_"))
  })

  addressed.map(fact => fact.name).filter(name => {
    branch = name.last_bytes(3)
    not name.starts_with("*")
      and not has_own_answer(sparse, name)
      and reaches(sparse, [], name, "AAAA")
      and reaches(full, [], name, "AAAA")
      and addressed.all(fact => fact.name == name or not fact.name.ends_with(branch))
  })
}

// Whether the steps can be taken in any order at all that breaks no rule for aliases and hosts, and
// keeps these names' addresses.
fn can_keep(
  kept: [Text],
  facts: [Fact],
  zone: Zone,
  outlook: Outlook,
  steps: [Step],
  edit tried: Set<List<Text>>,
) -> Bool {
  if not kept.all(name => reaches(facts, [], name, "AAAA")) { return false }
  if steps.is_empty() { return true }

  for step in steps {
    left = steps.filter(other => other != step)
    untaken = left.map(other => other.name)
    if tried.has(untaken) or safety.hold(zone, Caches {}, outlook, step) is not none { continue }

    tried.add(untaken)
    var next = copy zone
    next.apply(step)
    if can_keep(kept, facts_after(facts, step), next, outlook, left, edit tried) { return true }
  }

  false
}

// Returns how many names had to keep an address.
fn check_movers(ours: [Fact], theirs: [Fact], listed: [Fact]) -> Int {
  (facts, goal) = (ours + theirs, listed + theirs)
  (zone, wanted) = (samples.zone(lines_of(facts)), entries(lines_of(listed)))
  plan = plans.make(zone, Caches {}, wanted, entries(lines_of(ours)), noon) catch _ { return 0 }
  steps = plan.ready + plan.waiting.map(held => held.step)
  outlook = Outlook(zone, Caches {}, plan.outlook.goal, wanted)

  // None has to be kept if it comes down to a choice between them.
  var kept = (movers_between(facts, goal) + movers_between(goal, facts)).filter(name => {
    var tried = Set<List<Text>>()
    can_keep([name], facts, zone, outlook, steps, edit tried)
  })

  var tried = Set<List<Text>>()
  if kept.size > 1 and not can_keep(kept, facts, zone, outlook, steps, edit tried) { kept.clear() }
  expect check_mixed_move(ours, theirs, listed, kept)
  kept.size
}

// A wildcard and a name for it to point at, and in each of two branches, some names or none.
fn random_branches(edit rng: random.Rng) -> List<Fact> {
  wildcards = [("AAAA", "::1"), ("AAAA", "::1"), ("CNAME", "g.z"), ("CNAME", "cdn.net")]
  (kind, value) = wildcards[rng.below(wildcards.size)]
  var facts: List<Fact> = [Fact { name: "g.z", kind: "AAAA", value: "::1", ttl: 30 }]
  if rng.below(6) > 0 { facts.push(Fact { name: "*.z", kind, value, ttl: 30 }) }
  for branch in ["a.z", "e.z"] {
    if rng.below(2) == 0 { continue }

    owners = moving_names.filter(name => name.ends_with(branch))
    facts.append(random_facts(edit rng, owners, targets: moving_names))
  }

  facts
}

test "a name that moves off a wildcard or back keeps an address, if any order would let it" {
  set_time_limit(120s)
  var rng = random.new(4), kept = 0
  for _ in 0..20_000 {
    (from, to) = (random_branches(edit rng), made_sound(random_branches(edit rng)))
    theirs = random_facts(edit rng, ["_theirs.z"], targets: moving_names)
    kept += check_movers(from, theirs, to)
  }

  expect kept > 2_000
}
