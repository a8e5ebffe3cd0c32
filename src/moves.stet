// Orders the steps around a name that moves between a wildcard's address and an address or alias of
// its own, so that it always has one or the other. A wildcard only answers in a branch that has no
// records at all (RFC 4592), so that name has to be the first to come and the last to go.
import ./caches { Caches }
import ./names { Name, is_underscored, is_wildcard, is_within, lineage, wildcard_below }
import ./plans { Plan }
import ./records { Entry }
import ./rehearsals
import ./safety { Hold, Outlook }
import ./zones { Step, Zone }

// The step at `second` follows the one at `first`, so that `mover` keeps an address.
pub data Order { first: Name, second: Name, mover: Name }

// Each name's orders are for the step that creates it, or that takes away its answer.
pub type Orders = Map<Name, List<Order>>

// Schedules an accepted plan's steps again, so that the names that move keep an address. Every
// other rule comes first, so the orders that get in the way are given up, which at worst leaves the
// same plan.
pub fn keep_addresses(
  zone: Zone,
  caches: Caches,
  steps: [Step],
  take accepted: Plan,
  now: Moment,
) -> Plan {
  var orders = find_orders(zone, accepted.outlook.goal, steps)
  while not orders.is_empty() {
    var outlook = copy accepted.outlook
    outlook.orders = copy orders
    plan = plans.schedule(zone, caches, outlook, arrange(steps, orders), now)
    given_up = Set.of(orders_in_the_way(zone, plan, unordered: accepted.outlook))
    if given_up.is_empty() { return plan }

    for _, edit listed in orders { listed.retain(order => not given_up.has(order)) }
    orders.retain((_, listed) => not listed.is_empty())
  }

  accepted
}

// ## Finding the orders

// A move back is a move off the wildcard, in reverse.
fn find_orders(zone: Zone, goal: Zone, steps: [Step]) -> Orders {
  names = Set.of(steps.map(step => step.name)).keys()
  var orders: Orders = Map()
  for (mover, threat) in threats(zone, goal, names) {
    orders.get_or_insert(threat, []).push(Order { first: mover, second: threat, mover })
  }

  for (mover, threat) in threats(goal, zone, names) {
    orders.get_or_insert(mover, []).push(Order { first: threat, second: mover, mover })
  }

  orders
}

// Pairs each name that moves off a wildcard with the names whose change would take the wildcard's
// address from it: that wildcard if it's leaving, and the side names that are new to its branch.
fn threats(from: Zone, to: Zone, names: [Name]) -> List<(Name, Name)> {
  created = names.filter(name => not from.has(name) and to.has(name))
  movers = covered_names(from, created.filter(name => to.entry(name).has_address_or_alias()))

  // Whichever name comes first hides the whole branch, so one mover will do for the side names that
  // aren't below it.
  var pairs = List<(Name, Name)>(), leaders = Map<Name, Name>()
  for mover, cover in movers {
    if not to.entry(cover.wildcard).has_address_or_alias() { pairs.push((mover, cover.wildcard)) }
    if not is_side_name(mover, to.entry(mover)) { _ = leaders.get_or_insert(cover.branch, mover) }
  }

  for name in created.filter(name => is_side_name(name, to.entry(name))) {
    for above in lineage(name) {
      if above != name and movers.has(above) { pairs.push((above, name)) }
      if leaders.get(above) is some(leader) and not is_within(name, leader) {
        pairs.push((leader, name))
      }
    }
  }

  pairs
}

// Those of `names` that get their address from a wildcard.
fn covered_names(zone: Zone, names: [Name]) -> Map<Name, zones.Cover> {
  below = names.filter_map(name => (name, try zone.nearest_wildcard(name)))
  if below.is_empty() { return Map() }

  occupied = zone.occupied_branches()
  Map.of_pairs(below.filter(((name, cover)) => {
    not is_wildcard(name)
      and not occupied.has(cover.branch)
      and not zone.is_external(cover.wildcard)
      and zone.leads_to_address(cover.wildcard)
  }))
}

// Whether the name has only MX, SRV or TXT records, or a `_` alias.
fn is_side_name(name: Name, entry: Entry) -> Bool {
  not entry.has_address() and (entry.cname is none or is_underscored(name))
}

// ## Keeping to them

// An order that keeps this step waiting.
pub fn unmet_order(orders: Orders, zone: Zone, goal: Zone, step: Step) -> Order? {
  listed = try orders.get(step.name)
  if not step.is_creation() and not step.effect().strands_alias() { return none }

  listed.first_where(order => {
    if goal.has(order.first) {
      not zone.entry(order.first).has_address_or_alias()
    } else {
      zone.has(order.first)
    }
  })
}

// A step that's put off until a position comes after the one that was there already.
data Turn { position: Int, is_put_off: Bool }

Turn is Ordered

// Puts off each step until just after those that it follows, so that few others overtake it.
fn arrange(steps: [Step], orders: Orders) -> List<Step> {
  claim result.size == steps.size
  claim every step in result { steps.has(step) }

  var positions = Map<Name, Int>()
  for index, step in steps { positions[step.name] = index }

  var indexes = List.filled_by(steps.size, index => index)
  indexes.sort_by(index => {
    firsts = (orders.get(steps[index].name) else []).map(order => positions[order.first])
    position = max(index, firsts.max() else index)
    Turn { position, is_put_off: position > index }
  })

  indexes.map(index => steps[index])
}

// ## Giving some up

// Futile orders go first, since the plan may be sound without them.
fn orders_in_the_way(zone: Zone, plan: Plan, unordered: Outlook) -> List<Order> {
  if plan.waiting.is_empty() { return [] }

  futile = deadlocked_orders(plan) + spent_orders(zone, plan)
  if futile.is_empty() { stranding_orders(zone, plan, unordered) } else { futile }
}

fn unmet_orders(plan: Plan) -> List<Order> {
  plan.waiting.filter_map(held => if held.hold is :follows(order) { order } else { none })
}

// One order from each chain of waiting steps that never comes to a cached answer, and so to an end.
// The last is the one to give up, since the steps before it can then have their turns.
fn deadlocked_orders(plan: Plan) -> List<Order> {
  var holds = Map<Name, Hold>(), found = Map<Name, Order>()
  for held in plan.waiting { _ = holds.get_or_insert(held.step.name, held.hold) }

  for start in unmet_orders(plan) {
    var last = copy start, name = copy start.second, seen = Set<Name>()
    while holds[name] is not :cached(_) and not found.has(name) {
      if holds[name] is :follows(order) { last = order }
      seen.add(name)
      awaited = awaited_names(holds[name], plan.outlook.goal).first_where(next => holds.has(next))
      if awaited is some(next) and not seen.has(next) {
        name = next
      } else {
        found[last.second] = last
        break
      }
    }
  }

  found.values()
}

// The names whose steps may be what this one waits for, likeliest first.
fn awaited_names(hold: Hold, goal: Zone) -> List<Name> {
  match hold {
    :follows(order) => [order.first]
    :target_not_ready(target) => goal.route(target)
    :in_use(referrer) => [referrer.name()]
    :hides(referrer, target) => [referrer.name(), target]
    :revives(_, host) => lineage(host).map(above => wildcard_below(above))
    :out_of_turn | :uncovers(_, _) | :cached(_) => []
  }
}

// The orders that hold up a step for nothing, since another step hides their mover in any case.
fn spent_orders(zone: Zone, plan: Plan) -> List<Order> {
  var after = copy zone
  for step in plan.ready { after.apply(step) }
  left = find_orders(after, plan.outlook.goal, plan.waiting.map(held => held.step))
  unmet_orders(plan).filter(order => not (left.get(order.second) else []).has(order))
}

// A step that's put off can be stuck for good, if a wildcard answers for more names by then. The
// orders of the stuck names are to blame, or if they have none, any may be.
fn stranding_orders(zone: Zone, plan: Plan, unordered: Outlook) -> List<Order> {
  impasse = rehearsals.find_impasse(zone, unordered, plan) else return []
  orders = plan.outlook.orders
  blamed = impasse.stuck.flat_map(held => orders.get(held.step.name) else [])
  if blamed.is_empty() { orders.values().flat_map(listed => listed) } else { blamed }
}
