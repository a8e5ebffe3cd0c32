// Decides whether a step can be taken now. A resolver may have any part of a chain cached and ask
// for the rest afresh, so a step has to be safe for every mix of the two.
part safety/outlook, safety/chains, safety/referrers, safety/wildcards, safety/proofs

import ./caches { CachedAlias, Caches }
import ./effects { Effect }
import ./moves { Order, Orders }
import ./names { Name, is_underscored, is_wildcard, is_within, without_wildcard }
import ./records { Entries, Entry, HostRecord, Naming, Referrer }
import ./zones { Cover, Step, Zone }

// Why a step has to wait.
pub type Hold =
  | out_of_turn
  | target_not_ready(Name)
  | in_use(Referrer)
  | hides(Referrer, target: Name)
  | uncovers(wildcard: Name, target: Name)
  | revives(Referrer, host: Name)
  | follows(Order)
  | cached(Wait)

// Resolvers may follow `referrer` to `target` until this time.
pub data Wait { referrer: Referrer, target: Name, until: Moment }

// Returns the first reason why the step has to wait, or none if it's safe. Each `held_by_` function
// looks for one kind of reason, and returns none if it doesn't apply.
pub fn hold(zone: Zone, caches: Caches, outlook: Outlook, step: Step) -> Hold? {
  if zone.entry(step.name) != step.before { return :out_of_turn }

  held_by_hidden_names(zone, caches, outlook, step)
    else held_by_loss(zone, caches, outlook, step)
    else held_by_new_hosts(zone, caches, step)
    else held_by_new_target(zone, caches, outlook, step)
    else held_by_switch_to_text(zone, caches, outlook, step)
    else held_by_wider_wildcard(zone, caches, outlook, step)
    else :follows(try moves.unmet_order(outlook.orders, zone, outlook.goal, step))
}

// Whether a step that waits for `reason` can be counted on once the caches have expired. Asking
// `hold` again would look through every alias for each deletion, which is slow in a large zone.
// But a plain deletion that waits for a cache has already got past what points at it in the zone.
// All that's left to ask is whether it lets a wildcard answer for more names, since `hold` stopped
// before that check. For any other step this is false, and only `hold` can tell.
pub fn only_needs_time(zone: Zone, outlook: Outlook, step: Step, reason: Hold) -> Bool {
  reason is :cached(_)
    and step.effect().is_deletion()
    and not is_wildcard(step.name)
    and step.new_hosts(zone.origin).is_empty()
    and held_by_wider_wildcard(zone, Caches {}, outlook, step) is none
}

fn last_to_expire(aliases: [CachedAlias]) -> Hold? {
  CachedAlias { alias, target, until } = try aliases.max_by(cached => cached.until)
  :cached(Wait { referrer: :alias(alias), target, until })
}

// What's still in the zone outlasts what's only cached.
fn longer(first: Hold?, second: Hold?) -> Hold? {
  match (first, second) {
    (none, _) => second
    (some(:cached(wait)), some(:cached(other))) => if other.until > wait.until {
      second
    } else {
      first
    }
    (some(:cached(_)), some(_)) => second
    else => first
  }
}
