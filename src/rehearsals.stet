// Plays a plan through on a copy of the zone, to find out whether later runs could finish it.
// Nothing here is sent to the provider.
import ./caches { Caches }
import ./changes { Refusal }
import ./plans { Plan, Waiting }
import ./safety { Outlook }
import ./zones { Zone }

// The steps that no amount of waiting will free, and the zone once all the others are taken.
pub data Impasse { zone: Zone, stuck: List<Waiting> }

// Returns none if the plan can be finished. What can't is a loop of aliases that are all to be
// deleted, an alias or a host that can't stop relying on a wildcard, and an alias that a wildcard
// could lead into a loop.
pub fn find_impasse(zone: Zone, outlook: Outlook, plan: Plan) -> Impasse? {
  if plan.waiting.is_empty() { return none }

  var later = copy zone, left = List<Waiting>()
  for step in plan.ready { later.apply(step) }
  for held in plan.waiting {
    if safety.only_needs_time(later, outlook, held.step, held.hold) {
      later.apply(held.step)
    } else {
      left.push(held)
    }
  }

  stuck = rehearse(edit later, outlook, left)
  if stuck.is_empty() { none } else { Impasse { zone: later, stuck } }
}

// Applies each step that's safe once nothing is cached. Returns the others.
fn rehearse(edit zone: Zone, outlook: Outlook, take left: List<Waiting>) -> List<Waiting> {
  loop {
    var waiting = List<Waiting>()
    for Waiting { step, .. } in left {
      if safety.hold(zone, Caches {}, outlook, step) is some(hold) {
        waiting.push(Waiting { step, hold })
      } else {
        zone.apply(step)
      }
    }

    if waiting.size == left.size { return waiting }
    left = waiting
  }
}

pub fn Impasse.refusal(take self, outlook: Outlook) -> Refusal {
  var Impasse { zone, stuck } = take self

  // An MX, SRV or NS record that no step moves, and that's in the way already, is to blame.
  moving = Set.of(stuck.filter(held => held.step.changes_hosts()).map(held => held.step.name))
  by_record = stuck.filter(held => {
    held.hold is :in_use(:record(record)) | :hides(:record(record), _)
      and not moving.has(record.name)
  })

  // If no order keeps a host from getting an answer, the refusal is for the step that would take
  // that away again.
  first_refusal(by_record)
    else first_refusal(rehearse(edit zone, Outlook { ..outlook, bare_hosts: [] }, stuck))
    else stuck.filter_map(held => reviving_refusal(held)).first()
    else panic("a step whose targets are fit in the goal is only stuck behind one of another kind")
}

// A step that a wildcard rules out may be what holds up the others, so it's the one to report.
fn first_refusal(stuck: [Waiting]) -> Refusal? {
  for held in stuck {
    if held.hold is :hides(referrer, target) { return :hides(held.step.name, referrer, target) }
    if held.hold is :uncovers(wildcard, target) {
      return :uncovers(held.step.name, wildcard, target)
    }
  }

  for held in stuck {
    if held.hold is :in_use(referrer) { return :still_used(held.step.name, referrer) }
  }

  none
}

fn reviving_refusal(held: Waiting) -> Refusal? {
  :revives(record, host) = held.hold else return none
  :revives(held.step.name, record, host)
}
