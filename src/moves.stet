// Orders the steps around a name that moves between a wildcard's address and an address or alias of
// its own, so that it always has one or the other. A wildcard only answers in a branch that has no
// records at all (RFC 4592), so that name has to be the first to come and the last to go.
import ./records { Entry, Name }
import ./zones { Step, Zone }

// A step follows the one at `first`, so that `mover` keeps an address.
pub data Order { first: Name, mover: Name }

// Each name's orders are for the step that creates it, or that takes away its answer.
pub type Orders = Map<Name, List<Order>>

// A move back is a move off the wildcard, in reverse.
pub fn find_orders(zone: Zone, goal: Zone, steps: [Step]) -> Orders {
  names = Set.of(steps.map(step => step.name)).keys()
  var orders: Orders = Map()
  for (mover, threat) in threats(zone, goal, names) {
    orders.get_or_insert(threat, []).push(Order { first: mover, mover })
  }

  for (mover, threat) in threats(goal, zone, names) {
    orders.get_or_insert(mover, []).push(Order { first: threat, mover })
  }

  orders
}

// Pairs each name that moves off a wildcard with the names whose change would take the wildcard's
// address from it: that wildcard if it's leaving, and the side names that are new to its branch.
fn threats(from: Zone, to: Zone, names: [Name]) -> List<(Name, Name)> {
  created = names.filter(name => not from.has(name) and to.has(name))
  movers = covered_names(from, created.filter(name => to.entry(name).has_address_or_alias()))

  // Whichever name comes first hides the whole branch, so one mover will do for the side names that
  // aren't below it.
  var pairs = List<(Name, Name)>(), leaders = Map<Name, Name>()
  for mover, cover in movers {
    if not to.entry(cover.wildcard).has_address_or_alias() { pairs.push((mover, cover.wildcard)) }
    if not is_side_name(mover, to.entry(mover)) { _ = leaders.get_or_insert(cover.branch, mover) }
  }

  for name in created.filter(name => is_side_name(name, to.entry(name))) {
    for above in records.lineage(name) {
      if above != name and movers.has(above) { pairs.push((above, name)) }
      if leaders.get(above) is some(leader) and not records.is_within(name, leader) {
        pairs.push((leader, name))
      }
    }
  }

  pairs
}

// Those of `names` that get their address from a wildcard.
fn covered_names(zone: Zone, names: [Name]) -> Map<Name, zones.Cover> {
  below = names.filter_map(name => (name, try zone.nearest_wildcard(name)))
  if below.is_empty() { return Map() }

  occupied = zone.occupied_branches()
  Map.of_pairs(below.filter(((name, cover)) => {
    not name.starts_with("*.")
      and not occupied.has(cover.branch)
      and not zone.is_external(cover.wildcard)
      and zone.leads_to_address(cover.wildcard)
  }))
}

// Whether the name has only MX, SRV or TXT records, or a `_` alias.
fn is_side_name(name: Name, entry: Entry) -> Bool {
  not entry.has_address() and (entry.cname is none or records.is_underscored(name))
}

// An order that keeps this step waiting.
pub fn unmet_order(orders: Orders, zone: Zone, goal: Zone, step: Step) -> Order? {
  listed = try orders.get(step.name)
  if not step.is_creation() and not step.effect().strands_alias() { return none }

  listed.first_where(order => {
    if goal.has(order.first) {
      not zone.entry(order.first).has_address_or_alias()
    } else {
      zone.has(order.first)
    }
  })
}

// Puts off each step until just after those that it follows, so that few others overtake it.
pub fn arrange(steps: [Step], orders: Orders) -> List<Step> {
  claim result.size == steps.size
  claim every step in result { steps.has(step) }

  var positions = Map<Name, Int>()
  for index, step in steps { positions[step.name] = index }

  var indexes = List.filled_by(steps.size, index => index)
  indexes.sort_by(index => {
    firsts = (orders.get(steps[index].name) else []).map(order => positions[order.first])
    if firsts.max() is some(last) and last > index { (last, 1) } else { (index, 0) }
  })

  indexes.map(index => steps[index])
}
