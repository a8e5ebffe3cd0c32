// Decides whether a step can be taken now. A resolver may have any part of a chain cached and ask
// for the rest afresh, so a step has to be safe for every mix of the two.
part safety/outlook, safety/chains, safety/referrers, safety/wildcards, safety/proofs

import ./caches { CachedAlias, Caches }
import ./moves { Order, Orders }
import ./records { Entries, Entry, HostRecord, Name, Naming, Referrer }
import ./zones { Cover, Step, Zone }

// Why a step has to wait.
pub type Hold =
  | out_of_turn
  | target_not_ready(Name)
  | in_use(Referrer)
  | hides(Referrer, target: Name)
  | uncovers(wildcard: Name, target: Name)
  | revives(Referrer, host: Name)
  | follows(Order)
  | cached(Wait)

// Resolvers may follow `referrer` to `target` until this time.
pub data Wait { referrer: Referrer, target: Name, until: Moment }

// Returns none if the step is safe.
pub fn hold(zone: Zone, caches: Caches, outlook: Outlook, step: Step) -> Hold? {
  harm_hold(zone, caches, outlook, step)
    else reviving_hold(zone, caches, outlook, step)
    else :follows(try moves.unmet_order(outlook.orders, zone, outlook.goal, step))
}

// What the step itself would break.
fn harm_hold(zone: Zone, caches: Caches, outlook: Outlook, step: Step) -> Hold? {
  if zone.entry(step.name) != step.before { return :out_of_turn }
  if step.is_creation() and hiding_hold(zone, caches, outlook, step) is some(reason) {
    return reason
  }

  if loss_hold(zone, caches, outlook, step) is some(reason) { return reason }
  if naming_hold(zone, caches, step) is some(reason) { return reason }
  target = step.new_target() else return uncovering_hold(zone, caches, outlook, step)

  to_text = outlook.text_aliases.has(step.name)
  if alias_hold(zone, caches, step.name, target, to_text) is some(reason) { return reason }

  // It mustn't take an address from what points at it, or lend that one which is about to go.
  if not to_text
      or not (has_address_to_lose(zone, outlook, step.name) or zone.leads_to_address(target)) {
    return none
  }

  address_hold(zone, caches, outlook, step.name)
}

fn wait_for_all(aliases: [CachedAlias]) -> Hold? {
  CachedAlias { alias, target, until } = try aliases.max_by(cached => cached.until)
  :cached(Wait { referrer: :alias(alias), target, until })
}

// What's still in the zone outlasts what's only cached.
fn longer(first: Hold?, second: Hold?) -> Hold? {
  match (first, second) {
    (none, _) => second
    (some(:cached(wait)), some(:cached(other))) => if other.until > wait.until {
      second
    } else {
      first
    }
    (some(:cached(_)), some(_)) => second
    else => first
  }
}
