// The words that the operator reads.
import printf
import ./changes { Refusal }
import ./names { Name }
import ./plans { Plan }
import ./records { Entries, Entry, Kind, Referrer }
import ./safety { Hold }
import ./zones { Step, Zone }

// Some names come from the provider, so they may hold anything.
pub fn print(line: Str) { Console.print(printf.replace_control_chars(line)) }

pub fn print_ready(plan: Plan) {
  if not plan.ready.is_empty() { print("Now:") }
  for step in plan.ready { print("  {describe(step)}") }
}

pub fn print_waiting(plan: Plan) {
  if not plan.waiting.is_empty() { print("Later:") }
  for held in plan.waiting {
    print("  {describe(held.step)}")
    print("    waits {describe_hold(held.hold)}")
  }
}

pub fn print_unanswered(steps: [Step], zone: Zone) {
  if not steps.is_empty() { print("Left unanswered by an earlier run:") }
  for step in steps {
    print("  {describe(step)} ({if zone.shows(step) { "done" } else { "not done" }})")
  }
}

// A record that's still listed needs no mention, since a step puts it right.
pub fn print_taken_over(taken_over: [(Name, Kind)], listed: Entries) {
  for (name, kind) in taken_over {
    if records.entry_of(listed, name).get(kind) is none {
      print("Someone else has changed the {kind.label} record of {name}, so it won't be deleted.")
    }
  }
}

pub fn plan_summary(plan: Plan) -> Text {
  if plan.is_empty() { return "The zone matches the file." }
  "{count_steps(plan.ready.size)} to take now, and {plan.waiting.size} later."
}

pub fn apply_summary(taken: Int, rest: Plan) -> Text {
  done = if taken == 0 { "" } else { "Took {count_steps(taken)}. " }
  next_run = rest.next_run() else return "{done}{plan_summary(rest)}"
  "{done}{count_steps(rest.waiting.size)} left, so run again after {describe_time(next_run)}."
}

pub fn release_summary(name: Name, kinds: [Kind]) -> Text {
  if kinds.is_empty() { return "Nothing to release at {name}." }
  "Released {name}: {kinds.map(kind => kind.label).join(", ")}."
}

fn count_steps(count: Int) -> Text { count.with_noun("step", "steps") }

pub fn describe(step: Step) -> Text {
  (before, after) = (describe_entry(step, step.before), describe_entry(step, step.after))
  if before.is_empty() { return "create {step.name}: {after}" }
  if after.is_empty() { return "delete {step.name}: {before}" }
  "change {step.name}: {before} -> {after}"
}

fn describe_entry(step: Step, entry: Entry) -> Text {
  step.changed_kinds().flat_map(kind => describe_record(step, entry, kind)).join(", ")
}

// Values with spaces in them each get their own TTL and type.
fn describe_record(step: Step, entry: Entry, kind: Kind) -> List<Text> {
  answer = entry.get(kind) else return []
  if kind is :a | :aaaa | :cname {
    return ["{answer.ttl} {kind.label} {answer.values.join(" ")}"]
  }

  step.spell(kind, answer).map(value => "{answer.ttl} {kind.label} {value}")
}

fn describe_hold(hold: Hold) -> Text {
  match hold {
    :out_of_turn => "for an earlier step at this name"
    :target_not_ready(target) => "for the steps that make {target} ready"
    :in_use(referrer) =>
      "until {name_of(referrer)} no longer points at it, and that has expired from caches"
    :hides(referrer, target) =>
      "while {name_of(referrer)} points at {target}, which it would hide from a wildcard"
    :uncovers(wildcard, target) => "while {wildcard} could loop by answering for {target}"
    :revives(record, host) => "for the steps that keep a wildcard from answering for {host}, which {name_of(record)} points at"
    :follows(order) => "for the step at {order.first}, so that {order.mover} keeps an address"
    :cached(wait) => "until {describe_time(wait.until)}, while caches may have {name_of(wait.referrer)} -> {wait.target}"
  }
}

fn name_of(referrer: Referrer) -> Text {
  match referrer {
    :alias(alias) => alias
    :record(record) => "the {record.service.label} record of {record.name}"
  }
}

// Rounds up to a whole second, so that a run at that time is never too early.
fn describe_time(moment: Moment) -> Text {
  "{Moment.from_seconds(moment.micros().ceil_div(1_000_000))}".replace(".000Z", "Z")
}

pub fn describe_refusal(refusal: Refusal) -> Text {
  match refusal {
    :shared_name(name) => "an alias would share the name {name} with another record"
    :two_policies(name, prefix) => "{name} would have two TXT values that begin with {prefix}"
    :garbled_text(name) =>
      "the TXT record of {name} can't be changed, since one of its values isn't valid Unicode"
    :alias_loop(alias) => "the alias {alias} would loop"
    :no_address(alias, end) => "the alias {alias} would lead to {end}, which would have no address"
    :no_host_address(record, host) =>
      "{name_of(:record(record))} would point at {host}, which would have no address of its own"
    :still_used(target, referrer) =>
      "{target} can't be deleted, since {name_of(referrer)} would still point at it"
    :hides(name, referrer, target) => "{name} can't be created, since a wildcard would stop answering for {target}, which {name_of(referrer)} points at"
    :revives(name, record, host) => "{name} can't be changed, since a wildcard would then answer just for a while for {host}, which {name_of(record)} points at"
    :uncovers(name, wildcard, target) => "{name} can't be deleted, since the alias {wildcard} would then answer for {target}, and could loop"
  }
}
