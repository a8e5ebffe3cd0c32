// A plain model of a zone, and of a resolver that caches its answers. It works out what a name
// resolves to without any of the planner's code, so that it can judge the planner's steps.
import ../records
import ../zones { Step }
import ./timelines { Taken }

// A zone is a list of these. Each record has one value, which for an MX record is just its host.
pub data Fact { name: Text, kind: Text, value: Text, ttl: Int }

// The zone just before and after a step, and the old records that a resolver may then have cached.
pub data Scene { second: Int, before: List<Fact>, after: List<Fact>, cached: List<Fact> }

// `end` is the zone after the last step.
pub data Replay { scenes: List<Scene>, end: List<Fact> }

// No zone here has a longer chain of aliases, unless it loops.
const max_hops = 6

pub fn lines_of(facts: [Fact]) -> Text {
  facts
    .map(fact => match fact.kind[..] {
      "MX" => "{fact.name}. {fact.ttl} MX 1 {fact.value}."
      "CNAME" => "{fact.name}. {fact.ttl} CNAME {fact.value}."
      else => "{fact.name}. {fact.ttl} {fact.kind} {fact.value}"
    })
    .join(";")
}

pub fn facts_after(facts: [Fact], step: Step) -> List<Fact> {
  written = records.Kind.all.filter_map(kind => {
    answer = try step.after.get(kind)
    value = answer.values[0].trim_prefix("1 ")
    Fact { name: step.name, kind: kind.label, value, ttl: answer.ttl }
  })

  facts.filter(fact => fact.name != step.name) + written
}

// Takes the steps while a resolver keeps asking for the `asked` names. It caches an alias or an MX
// record under the name that it asked for, even if a wildcard answered.
pub fn replay(take facts: List<Fact>, taken: [Taken], asked: [Text]) -> Replay {
  var scenes = List<Scene>(), former = List<(Fact, Int)>()
  for Taken { second, step } in taken {
    after = facts_after(facts, step)
    for name in asked {
      for kind in ["CNAME", "MX"] {
        if lookup(facts, name, kind) is some(was) and lookup(after, name, kind) != was {
          former.push((Fact { ..was, name }, second + was.ttl))
        }
      }
    }

    former.retain(((_, until)) => until > second)
    scenes.push(Scene { second, before: facts, after, cached: former.map(((fact, _)) => fact) })
    facts = after
  }

  Replay { scenes, end: facts }
}

// What a name server answers, as RFC 4592 puts it: a name that doesn't exist takes the records of
// the wildcard just below its closest ancestor that does.
pub fn lookup(facts: [Fact], asked: Str, kind: Str) -> Fact? {
  if not facts.any(fact => fact.kind == kind) { return none }

  var encloser = asked
  while encloser != "z" and not facts.any(fact => is_at_or_below(fact.name, encloser)) {
    encloser = try encloser.cut('.').1
  }

  owner = if encloser == asked { "{asked}" } else { "*.{encloser}" }
  facts.first_where(fact => fact.name == owner and fact.kind == kind)
}

fn is_at_or_below(name: Str, ancestor: Str) -> Bool {
  name == ancestor or (name.ends_with(ancestor) and name[name.size - ancestor.size - 1] == '.')
}

// Whether the name leads to one of these kinds of record, whichever aliases a resolver has cached.
pub fn reaches(facts: [Fact], cached: [Fact], asked: Str, kinds: Str, hops: Int = 0) -> Bool {
  if not asked.ends_with(".z") { return true }
  if hops > max_hops { return false }

  is_reached = if lookup(facts, asked, "CNAME") is some(alias) {
    reaches(facts, cached, alias.value, kinds, hops + 1)
  } else {
    kinds.words().any(kind => lookup(facts, asked, kind) is not none)
  }

  is_reached and cached.all(alias => {
    alias.kind != "CNAME"
      or alias.name != asked
      or reaches(facts, cached, alias.value, kinds, hops + 1)
  })
}

// Whether a resolver could go around in circles from this name, with some of those aliases cached.
pub fn may_loop(facts: [Fact], cached: [Fact], asked: Str, hops: Int = 0) -> Bool {
  hops > max_hops
    or (lookup(facts, asked, "CNAME") is some(alias)
      and may_loop(facts, cached, alias.value, hops + 1))
    or cached.any(alias => {
      alias.kind == "CNAME"
        and alias.name == asked
        and may_loop(facts, cached, alias.value, hops + 1)
    })
}
