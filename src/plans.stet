// Splits the changes into those that are safe now, in order, and those for a later run.
import ./caches { Caches }
import ./changes { Refusal }
import ./records { Entries }
import ./safety { Hold, Outlook }
import ./zones { Step, Zone }

pub data Plan { outlook: Outlook, ready: List<Step>, waiting: List<Waiting> }
pub data Waiting { step: Step, hold: Hold }

pub fn make(zone: Zone, caches: Caches, listed: Entries, owned: Entries, now: Moment) -> Plan {
  claim if succeeds {
    every step in result.ready { changes.is_allowed(zone, step, listed, owned) }
  }

  claim if succeeds { result.is_empty() == changes.is_applied(zone, listed, owned) }

  needed = changes.find(zone, listed, owned)
  plan = schedule(zone, caches, Outlook(zone, caches, needed.goal), needed.steps, now)
  check_not_stuck(zone, plan)
  plan
}

fn schedule(
  take zone: Zone,
  take caches: Caches,
  outlook: Outlook,
  steps: [Step],
  now: Moment,
) -> Plan {
  claim every step in result.ready { steps.has(step) }
  claim result.ready.size + result.waiting.size == steps.size

  var ready = List<Step>(), left = copy steps

  // Taking one step can free another that was passed over.
  loop {
    invariant every step in left { steps.has(step) }

    var waiting = List<Waiting>(), may_be_freed = false
    for index, step in left {
      invariant every held in waiting { steps.has(held.step) }
      invariant ready.size + waiting.size + left.size - index == steps.size

      if safety.hold(zone, caches, outlook, step) is some(hold) {
        waiting.push(Waiting { step, hold })
      } else {
        zone.apply(step)
        caches.note(zone, step, now)
        ready.push(step)
        may_be_freed = not waiting.is_empty()
      }
    }

    if not may_be_freed { return Plan { outlook, ready, waiting } }
    left = waiting.map(held => held.step)
  }
}

pub fn Plan.is_empty(self) -> Bool { @ready.is_empty() and @waiting.is_empty() }

// When running again will get further, if any step has to wait.
pub fn Plan.next_run(self) -> Moment? {
  @waiting.filter_map(held => if held.hold is :cached(wait) { wait.until } else { none }).min()
}

// Only the first reason for a wait is known. For most deletions, a cached record is the last.
fn Waiting.only_needs_time(self, zone: Zone, outlook: Outlook) -> Bool {
  @hold is :cached(_)
    and @step.is_deletion()
    and not @step.is_wildcard()
    and @step.new_hosts(zone.origin).is_empty()
    and safety.uncovering_hold(zone, Caches {}, outlook, @step) is none
    and safety.reviving_hold(zone, Caches {}, outlook, @step) is none
}

// Refuses a plan that time won't finish, by taking its steps as if nothing were ever cached. That
// catches aliases that already loop and are all to be deleted, an alias or a host that can't stop
// relying on a wildcard, and an alias that a wildcard could lead into a loop.
fn check_not_stuck(zone: Zone, plan: Plan) {
  if plan.waiting.is_empty() { return }

  var later = copy zone, left = List<Waiting>()
  for step in plan.ready { later.apply(step) }
  for held in plan.waiting {
    if held.only_needs_time(later, plan.outlook) { later.apply(held.step) } else { left.push(held) }
  }

  stuck = take_in_time(edit later, plan.outlook, left)
  if stuck.is_empty() { return }

  // An MX, SRV or NS record that no step moves, and that's in the way already, is to blame.
  by_record = stuck.filter(held => {
    held.hold is :in_use(:record(record)) | :hides(:record(record), _)
      and not stuck.any(other => other.step.name == record.name)
  })

  if not by_record.is_empty() { fail refusal_for(by_record) }

  // If no order keeps a host from getting an answer, the refusal is for the step that would take
  // that away again.
  fail refusal_for(take_in_time(edit later, Outlook { ..plan.outlook, bare_hosts: [] }, stuck))
}

// Takes each step that's safe once nothing is cached. Returns the others.
fn take_in_time(edit zone: Zone, outlook: Outlook, take left: List<Waiting>) -> List<Waiting> {
  loop {
    var waiting = List<Waiting>()
    for Waiting { step, .. } in left {
      if safety.hold(zone, Caches {}, outlook, step) is some(hold) {
        waiting.push(Waiting { step, hold })
      } else {
        zone.apply(step)
      }
    }

    if waiting.size == left.size { return waiting }
    left = waiting
  }
}

// A step that a wildcard rules out may be what holds up the others, so it's the one to report.
fn refusal_for(stuck: [Waiting]) -> Refusal {
  for held in stuck {
    if held.hold is :hides(referrer, target) { return :hides(held.step.name, referrer, target) }
    if held.hold is :uncovers(wildcard, target) {
      return :uncovers(held.step.name, wildcard, target)
    }
  }

  for held in stuck {
    if held.hold is :in_use(referrer) { return :still_used(held.step.name, referrer) }
  }

  panic("an alias that resolves in the goal is only stuck behind a step of another kind")
}
