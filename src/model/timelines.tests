// Runs the planner as a timer would, with no provider or state folder around it.
import ../caches { Caches }
import ../plans
import ../records { Entries }
import ../samples { entries }
import ../zones { Step, Zone }

pub const noon = Moment.from_seconds(43_200)

// A step that was taken this many seconds after noon.
pub data Taken { second: Int, step: Step }

// Plans at noon, and again whenever the plan says to. Fails if the file is refused at noon. Once
// it's accepted, no later run may refuse it.
pub fn run_to_end(
  take zone: Zone,
  take cached: Caches,
  listed: Entries,
  owned: Entries,
) -> List<Taken> {
  var now = noon, taken = List<Taken>()
  loop {
    cached.expire(now)
    plan = plans.make(zone, cached, listed, owned, now) catch refusal {
      expect now == noon
      fail refusal
    }

    for step in plan.ready {
      zone.apply(step)
      cached.note(zone, step, now)
      taken.push(Taken { second: (now - noon).seconds(), step })
    }

    now = plan.next_run() else return taken
  }
}

// The same for a zone whose records came from the file, except `theirs`, with nothing cached.
pub fn run_between(was: Str, listed: Str, theirs: Str = "") -> List<Taken> {
  run_to_end(samples.zone("{was}; {theirs}"), Caches {}, entries(listed), entries(was))
}
