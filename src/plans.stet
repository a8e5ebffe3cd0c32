// Splits the changes into those that are safe now, in order, and those for a later run.
import ./caches { Caches }
import ./changes { Refusal }
import ./records { Entries }
import ./safety { Hold }
import ./zones { Step, Zone }

pub data Plan { goal: Zone, ready: List<Step>, waiting: List<Waiting> }
pub data Waiting { step: Step, hold: Hold }

pub fn make(
  take zone: Zone,
  take caches: Caches,
  listed: Entries,
  owned: Entries,
  now: Moment,
) -> Plan {
  changes.Changes { goal, steps } = changes.find(zone, listed, owned)
  var ready = List<Step>(), left = steps

  // Taking one step can free another that was passed over.
  loop {
    var waiting = List<Waiting>()
    for step in left {
      if safety.hold(zone, caches, goal, step) is some(hold) {
        waiting.push(Waiting { step, hold })
      } else {
        zone.apply(step)
        caches.note(step, now)
        ready.push(step)
      }
    }

    if waiting.size == left.size {
      check_not_stuck(waiting)
      return Plan { goal, ready, waiting }
    }

    left = waiting.map(each_waiting => each_waiting.step)
  }
}

pub fn Plan.is_empty(self) -> Bool { @ready.is_empty() and @waiting.is_empty() }

// When running again will get further, if any step has to wait.
pub fn Plan.next_run(self) -> Moment? { first_expiry(@waiting) }

fn first_expiry(waiting: [Waiting]) -> Moment? {
  waiting.filter_map(held => if held.hold is :cached(cached) { cached.until } else { none }).min()
}

// If no step is waiting for a cache, time won't help. That takes aliases that already loop, and
// that are all to be deleted.
fn check_not_stuck(waiting: [Waiting]) {
  first = waiting.first() else return
  if first_expiry(waiting) is not none { return }

  :in_use(alias) = first.hold else panic("an alias that resolves in the goal only waits for caches")
  fail Refusal.still_used(first.step.name, alias)
}
