// Splits the changes into those that are safe now, in order, and those for a later run.
import ./caches { Caches }
import ./changes { Refusal }
import ./records { Entries }
import ./safety { Hold }
import ./zones { Step, Zone }

pub data Plan { goal: Zone, ready: List<Step>, waiting: List<Waiting> }
pub data Waiting { step: Step, hold: Hold }

pub fn make(zone: Zone, caches: Caches, listed: Entries, owned: Entries, now: Moment) -> Plan {
  claim if succeeds {
    every step in result.ready { changes.is_allowed(zone, step, listed, owned) }
  }

  claim if succeeds { result.is_empty() == changes.is_applied(zone, listed, owned) }

  needed = changes.find(zone, listed, owned)
  plan = schedule(zone, caches, needed.goal, needed.steps, now)
  check_not_stuck(plan.waiting)
  plan
}

fn schedule(take zone: Zone, take caches: Caches, goal: Zone, steps: [Step], now: Moment) -> Plan {
  claim every step in result.ready { steps.has(step) }
  claim result.ready.size + result.waiting.size == steps.size

  var ready = List<Step>(), left = copy steps

  // Taking one step can free another that was passed over.
  loop {
    invariant every step in left { steps.has(step) }

    var waiting = List<Waiting>()
    for index, step in left {
      invariant every held in waiting { steps.has(held.step) }
      invariant ready.size + waiting.size + left.size - index == steps.size

      if safety.hold(zone, caches, goal, step) is some(hold) {
        waiting.push(Waiting { step, hold })
      } else {
        zone.apply(step)
        caches.note(step, now)
        ready.push(step)
      }
    }

    if waiting.size == left.size { return Plan { goal, ready, waiting } }
    left = waiting.map(held => held.step)
  }
}

pub fn Plan.is_empty(self) -> Bool { @ready.is_empty() and @waiting.is_empty() }

// When running again will get further, if any step has to wait.
pub fn Plan.next_run(self) -> Moment? { first_expiry(@waiting) }

fn first_expiry(waiting: [Waiting]) -> Moment? {
  waiting.filter_map(held => if held.hold is :cached(cached) { cached.until } else { none }).min()
}

// If no step is waiting for a cache, time won't help. That takes aliases that already loop and
// are all to be deleted, or someone else's alias that relies on a wildcard.
fn check_not_stuck(waiting: [Waiting]) {
  first = waiting.first() else return
  if first_expiry(waiting) is not none { return }

  :in_use(alias) = first.hold else panic("an alias that resolves in the goal only waits for caches")
  fail Refusal.still_used(first.step.name, alias)
}
