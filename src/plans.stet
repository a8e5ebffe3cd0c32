// Splits the changes into those that are safe now, in order, and those for a later run.
import ./caches { Caches }
import ./changes { Changes }
import ./moves { Order }
import ./records { Entries, Name }
import ./rehearsals
import ./safety { Hold, Outlook }
import ./zones { Step, Zone }

pub data Plan { outlook: Outlook, ready: List<Step>, waiting: List<Waiting> }
pub data Waiting { step: Step, hold: Hold }

pub fn make(zone: Zone, caches: Caches, listed: Entries, owned: Entries, now: Moment) -> Plan {
  claim if succeeds {
    every step in result.ready { changes.is_allowed(zone, step, listed, owned) }
  }

  claim if succeeds { result.is_empty() == changes.is_applied(zone, listed, owned) }
  claim if succeeds { result.outlook.has_text_aliases_from(listed) }

  (steps, accepted) = accept(zone, caches, listed, owned, now)
  spare_movers(zone, caches, steps, accepted, now)
}

// Returns the steps that the file calls for, and a plan that later runs can finish. Fails with a
// Refusal if there's none.
fn accept(
  zone: Zone,
  caches: Caches,
  listed: Entries,
  owned: Entries,
  now: Moment,
) -> (List<Step>, Plan) {
  var apart = Set<Name>()
  loop {
    Changes { goal, steps } = changes.find(zone, listed, owned, apart)
    plan = schedule(zone, caches, Outlook(zone, caches, goal, listed), steps, now)
    impasse = rehearsals.find_impasse(zone, plan.outlook, plan) else return (steps, plan)

    // A call for a whole name can't be made if its MX or SRV records have to wait for its other
    // records, or the reverse. So the names that get stuck are tried again, with those apart.
    more = impasse.stuck.filter(held => held.step.changes_hosts() and not apart.has(held.step.name))
    if more.is_empty() { fail impasse.refusal(plan.outlook) }
    apart.extend(more.map(held => held.step.name))
  }
}

// Tries the steps in turn on copies of the zone and the caches, and puts off each that isn't safe.
fn schedule(
  take zone: Zone,
  take caches: Caches,
  outlook: Outlook,
  steps: [Step],
  now: Moment,
) -> Plan {
  claim identical(result.outlook, outlook)
  claim every step in result.ready { steps.has(step) }
  claim result.ready.size + result.waiting.size == steps.size

  var ready = List<Step>(), left = copy steps

  // Taking one step can free another that was passed over.
  loop {
    invariant every step in left { steps.has(step) }

    var waiting = List<Waiting>(), may_be_freed = false
    for index, step in left {
      invariant every held in waiting { steps.has(held.step) }
      invariant ready.size + waiting.size + left.size - index == steps.size

      if safety.hold(zone, caches, outlook, step) is some(hold) {
        waiting.push(Waiting { step, hold })
      } else {
        zone.apply(step)
        caches.note(zone, step, now)
        ready.push(step)
        may_be_freed = not waiting.is_empty()
      }
    }

    if not may_be_freed { return Plan { outlook, ready, waiting } }
    left = waiting.map(held => held.step)
  }
}

pub fn Plan.is_empty(self) -> Bool { @ready.is_empty() and @waiting.is_empty() }

// When running again will get further, if any step has to wait.
pub fn Plan.next_run(self) -> Moment? {
  @waiting.filter_map(held => if held.hold is :cached(wait) { wait.until } else { none }).min()
}

// ## Names that move off a wildcard, or back

// Schedules an accepted plan's steps again, so that those names keep an address. Every other rule
// comes first, so the orders that get in the way are given up, which at worst leaves the same plan.
fn spare_movers(
  zone: Zone,
  caches: Caches,
  steps: [Step],
  take accepted: Plan,
  now: Moment,
) -> Plan {
  var orders = moves.find_orders(zone, accepted.outlook.goal, steps)
  while not orders.is_empty() {
    var outlook = copy accepted.outlook
    outlook.orders = copy orders
    plan = schedule(zone, caches, outlook, moves.arrange(steps, orders), now)
    if plan.waiting.is_empty() { return plan }

    futile = deadlocked_orders(plan) + spent_orders(zone, plan)
    for (name, order) in futile { orders[name].retain(other => other != order) }
    orders.retain((_, left) => not left.is_empty())
    if not futile.is_empty() { continue }

    // A step that's put off can be stuck for good, if a wildcard answers for more names by then.
    stuck = (rehearsals.find_impasse(zone, accepted.outlook, plan) else return plan).stuck
    if not stuck.any(held => orders.has(held.step.name)) { break }
    for held in stuck { orders.swap_remove(held.step.name) }
  }

  accepted
}

fn Plan.unmet_orders(self) -> List<(Name, Order)> {
  @waiting.filter_map(held => {
    :follows(order) = held.hold else return none
    (held.step.name, order)
  })
}

// One order from each chain of waiting steps that never comes to a cached answer, and so to an end.
// The last is the one to give up, since the steps before it can then have their turns.
fn deadlocked_orders(plan: Plan) -> List<(Name, Order)> {
  var holds = Map<Name, Hold>(), found = Map<Name, Order>()
  for held in plan.waiting { _ = holds.get_or_insert(held.step.name, held.hold) }

  for start in plan.unmet_orders() {
    var last = copy start, name = copy start.0, seen = Set<Name>()
    while holds[name] is not :cached(_) and not found.has(name) {
      if holds[name] is :follows(order) { last = (name, order) }
      seen.add(name)
      awaited = awaited_names(holds[name], plan.outlook.goal).first_where(next => holds.has(next))
      if awaited is some(next) and not seen.has(next) {
        name = next
      } else {
        found[last.0] = last.1
        break
      }
    }
  }

  found.map((name, order) => (name, order))
}

// The names whose steps may be what this one waits for, likeliest first.
fn awaited_names(hold: Hold, goal: Zone) -> List<Name> {
  match hold {
    :follows(order) => [order.first]
    :target_not_ready(target) => goal.route(target)
    :in_use(referrer) => [referrer.name()]
    :hides(referrer, target) => [referrer.name(), target]
    :revives(_, host) => records.lineage(host).map(above => "*.{above}")
    :out_of_turn | :uncovers(_, _) | :cached(_) => []
  }
}

// The orders that hold up a step for nothing, since another step hides their mover in any case.
fn spent_orders(zone: Zone, plan: Plan) -> List<(Name, Order)> {
  var after = copy zone
  for step in plan.ready { after.apply(step) }
  left = moves.find_orders(after, plan.outlook.goal, plan.waiting.map(held => held.step))
  plan.unmet_orders().filter(((name, order)) => not (left.get(name) else []).has(order))
}
