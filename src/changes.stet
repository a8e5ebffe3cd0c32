// Works out what has to change for a zone to match the file, and refuses a file that would leave
// the zone broken. plan.stet decides when each change is safe.
import ./records { Answer, Entries, Entry, Kind, Name }
import ./zones { Step, Zone }

// `goal` is the zone once every step is taken. In `steps`, a target comes before its aliases, and
// deletions come last.
pub data Changes { goal: Zone, steps: List<Step> }

pub type Refusal =
  | shared_name(Name)
  | alias_loop(Name)
  | no_address(alias: Name, end: Name)
  | still_used(target: Name, alias: Name)

// `listed` has the records in the file. `owned` has those that earlier runs took from it, and the
// ones that are no longer listed get deleted.
pub fn find(zone: Zone, listed: Entries, owned: Entries) -> Changes {
  var goal = copy zone, writes = List<Step>(), deletions = List<Step>()
  for name in Set.of(listed.keys() + owned.keys()).keys().sorted() {
    current = zone.entry(name)
    wanted = records.entry_of(listed, name)
    final = final_entry(current, wanted, records.entry_of(owned, name))
    if final == current and not listed.has(name) { continue }
    if zone.is_shared(name, final) { fail Refusal.shared_name(name) }

    interim = interim_entry(current, wanted, final)
    if interim != current { writes.push(Step { name, before: current, after: interim }) }
    if final != interim { deletions.push(Step { name, before: interim, after: final }) }
    goal.entries[name] = final
  }

  check_aliases(zone, goal, listed)
  writes.sort_by_int(step => hops_to_address(goal, step.name))
  Changes { goal, steps: writes + deletions }
}

fn final_entry(current: Entry, listed: Entry, owned: Entry) -> Entry {
  Entry {
    a: final_answer(current.a, listed.a, owned.a),
    aaaa: final_answer(current.aaaa, listed.aaaa, owned.aaaa),
    cname: final_answer(current.cname, listed.cname, owned.cname),
  }
}

// A record that has left the file is only ours to delete if nobody else has changed it.
fn final_answer(current: Answer?, listed: Answer?, owned: Answer?) -> Answer? {
  if listed is not none { listed } else if current == owned { none } else { current }
}

// What a name holds once the file's records are written, while its deletions wait. An alias and an
// address can't overlap, so one replaces the other in the same step.
fn interim_entry(current: Entry, listed: Entry, final: Entry) -> Entry {
  if listed.cname is not none { return final }
  if not listed.has_address() { return current }
  Entry { a: listed.a else current.a, aaaa: listed.aaaa else current.aaaa, cname: final.cname }
}

// The file's aliases have to resolve in the end. Other people's only have to keep their targets.
fn check_aliases(zone: Zone, goal: Zone, listed: Entries) {
  for name, entry in goal.entries {
    target = entry.target() else continue
    if records.entry_of(listed, name).cname is not none {
      match goal.follow(name) {
        :resolves(_) => {}
        :dead_end(end) => fail Refusal.no_address(name, end)
        :loops => fail Refusal.alias_loop(name)
      }
    } else if goal.is_dead_end(target, goal.entry(target))
        and not zone.is_dead_end(target, zone.entry(target)) {
      fail Refusal.still_used(target, name)
    }
  }
}

fn hops_to_address(goal: Zone, name: Str) -> Int {
  :resolves(hops) = goal.follow(name) else panic("every listed name was found to resolve")
  hops
}
