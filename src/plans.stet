// Splits the changes into those that are safe now, in order, and those for a later run.
import ./caches { Caches }
import ./changes { Changes }
import ./moves
import ./names { Name }
import ./records { Entries }
import ./rehearsals
import ./safety { Hold, Outlook }
import ./zones { Step, Zone }

pub data Plan { outlook: Outlook, ready: List<Step>, waiting: List<Waiting> }
pub data Waiting { step: Step, hold: Hold }

pub fn make(zone: Zone, caches: Caches, listed: Entries, owned: Entries, now: Moment) -> Plan {
  claim if succeeds {
    every step in result.ready { changes.is_allowed(zone, step, listed, owned) }
  }

  claim if succeeds { result.is_empty() == changes.is_applied(zone, listed, owned) }
  claim if succeeds { result.outlook.has_text_aliases_from(listed) }

  (steps, accepted) = accept(zone, caches, listed, owned, now)
  moves.keep_addresses(zone, caches, steps, accepted, now)
}

// Returns the steps that the file calls for, and a plan that later runs can finish. Fails with a
// Refusal if there's none.
fn accept(
  zone: Zone,
  caches: Caches,
  listed: Entries,
  owned: Entries,
  now: Moment,
) -> (List<Step>, Plan) {
  var apart = Set<Name>()
  loop {
    Changes { goal, steps } = changes.find(zone, listed, owned, apart)
    plan = schedule(zone, caches, Outlook(zone, caches, goal, listed), steps, now)
    impasse = rehearsals.find_impasse(zone, plan.outlook, plan) else return (steps, plan)

    // A call for a whole name can't be made if its MX or SRV records have to wait for its other
    // records, or the reverse. So the names that get stuck are tried again, with those apart.
    more = impasse.stuck.filter(held => held.step.changes_hosts() and not apart.has(held.step.name))
    if more.is_empty() { fail impasse.refusal(plan.outlook) }
    apart.extend(more.map(held => held.step.name))
  }
}

// Tries the steps in turn on copies of the zone and the caches, and puts off each that isn't safe.
pub fn schedule(
  take zone: Zone,
  take caches: Caches,
  outlook: Outlook,
  steps: [Step],
  now: Moment,
) -> Plan {
  claim identical(result.outlook, outlook)
  claim every step in result.ready { steps.has(step) }
  claim result.ready.size + result.waiting.size == steps.size

  var ready = List<Step>(), left = copy steps

  // Taking one step can free another that was passed over.
  loop {
    invariant every step in left { steps.has(step) }

    var waiting = List<Waiting>(), may_be_freed = false
    for index, step in left {
      invariant every held in waiting { steps.has(held.step) }
      invariant ready.size + waiting.size + left.size - index == steps.size

      if safety.hold(zone, caches, outlook, step) is some(hold) {
        waiting.push(Waiting { step, hold })
      } else {
        zone.apply(step)
        caches.note(zone, step, now)
        ready.push(step)
        may_be_freed = not waiting.is_empty()
      }
    }

    if not may_be_freed { return Plan { outlook, ready, waiting } }
    left = waiting.map(held => held.step)
  }
}

pub fn Plan.is_empty(self) -> Bool { @ready.is_empty() and @waiting.is_empty() }

// When running again will get further, if any step has to wait.
pub fn Plan.next_run(self) -> Moment? {
  @waiting.filter_map(held => if held.hold is :cached(wait) { wait.until } else { none }).min()
}
