// Generated stories, in which the file, other people and the provider's faults take turns.
import server/scenarios { CommandResult, Peers, read_file, run_command, wait }
import ./fake_provider { FakeProvider, Record }
import ./harness {
  apply, apply_while, expect_no_more_writes, finish, mail, plan, release, start_with, texts_at,
  with_provider, write_zone,
}

with scenarios, Peers = FakeProvider {}

type Host = a | b | c

table Lifetime | seconds: Int {
  uncached     | 0
  short        | 60
  long         | 300
}

// A run of `plan`, or of `apply` with this fate for its writes.
table Run    | is_answered: Bool {
  plan       | true
  apply      | true
  lost_apply | false
  late_apply | false
}

type Apply = Run where it is not :plan

// By the time that this returns, a late write has taken effect.
fn Run.start(self) -> CommandResult {
  match self {
    :plan => plan()
    :apply => apply()
    :lost_apply => apply_while(:drop)
    :late_apply => {
      result = apply_while(:late(1s))
      wait(2s)
      result
    }
  }
}

// ## Aliases and their targets

type Event =
  | list_alias(Host, Lifetime, target: Host)
  | list_addresses(Host, has_v4: Bool, has_v6: Bool)
  | pause(Lifetime)
  | lose_calls
  | delay_calls(Lifetime)
  | slow_calls

type History = List<Event> where it.size <= 16

test "through any history of edits and lost calls, names resolve and the zone catches up" (
  history: History,
) {
  with_provider(() => {
    theirs = "theirs 60 CNAME a"
    var lines: Map<Host, Text> =
      Map.of_pairs([(Host.a, "a 60 A 192.0.2.1"), (Host.b, "b 300 CNAME a")])
    start_with(lines.values().join("; "))
    Peers.put("theirs.example.com 60 CNAME a.example.com")

    var trouble: scenarios.PeerResponse = :ok
    for event in history {
      var edited = copy lines
      match event {
        :list_alias(host, ttl, target) => edited[host] = "{host} {ttl.seconds} CNAME {target}"
        :list_addresses(host, has_v4, has_v6) => {
          v4 = if has_v4 { "{host} 60 A 192.0.2.1" } else { "" }
          edited[host] = "{v4}; {if has_v6 { "{host} 60 AAAA ::1" } else { "" }}"
        }
        :pause(time) => wait(1s * time.seconds)
        :lose_calls => {
          trouble = :drop
          continue
        }
        :delay_calls(time) => {
          trouble = :late(1s * time.seconds)
          continue
        }
        :slow_calls => {
          trouble = :slow(20s)
          continue
        }
      }

      write_zone(edited.values().join("; "))
      is_accepted = plan().exit_code != 1
      if is_accepted { lines = edited } else { write_zone(lines.values().join("; ")) }
      exit_code = apply_while(trouble).exit_code
      expect exit_code is 0 | 3 or (exit_code == 5 and trouble is :drop | :late(_))
      trouble = :ok
    }

    finish()
    wait(301s)
    listed = "{lines.values().join("; ")}; {theirs}".split(';').map(line => line.trim())
    expect Peers.listing() == listed.filter(line => not line.is_empty()).sorted().join("; ")
    expect_no_more_writes()
  })
}

type Visit { run: Run, is_old_listed: Bool, has_their_alias: Bool, pause: Lifetime }
type Visits = List<Visit> where it.size <= 8

// The fake fails this test if `old` is deleted too soon.
test "someone else's alias comes and goes, and is waited out whichever run saw it" (
  visits: Visits,
) {
  with_provider(() => {
    old_line = "old 60 A 192.0.2.1"
    start_with(old_line)
    for index, visit in visits {
      has_alias = Peers.listing().contains("theirs")
      if has_alias and not visit.has_their_alias { Peers.delete("theirs.example.com", "CNAME") }
      if not has_alias and visit.has_their_alias and Peers.listing().contains(old_line) {
        Peers.put("theirs.example.com 120 CNAME old.example.com")
      }

      wait(1s * visit.pause.seconds)

      // The new TTL gives each run something to write.
      write_zone("web {index} AAAA ::1; {if visit.is_old_listed { old_line } else { "" }}")
      _ = visit.run.start()
    }

    if Peers.listing().contains("theirs") { Peers.delete("theirs.example.com", "CNAME") }
    write_zone("")
    finish()
    expect Peers.listing() == ""
  })
}

// ## Signed zones, and hosts

table Place   | label: Str {
  wildcard    | "*"
  eu          | "eu"
  eu_wildcard | "*.eu"
  db          | "db.eu"
  shop        | "shop"
}

table Content   | record: Str {
  address       | "A 192.0.2.1"
  other_address | "AAAA ::1"
  outside_alias | "CNAME cdn.example.net."
  alias_to_eu   | "CNAME eu.example.com."
  alias_to_db   | "CNAME db.eu.example.com."
}

type Edit { place: Place, content: Content?, pause: Lifetime }
type Edits = List<Edit> where it.size <= 8

// Returns what each run printed and left in the zone. An edit that's refused is taken back.
fn transcript(found: Map<Place, Content>, edits: Edits, is_signed: Bool) -> List<Text> {
  Peers.start_over(is_signed)
  for place, content in found {
    Peers.put("{place.label}.example.com 0 {content.record.trim_suffix(".")}")
  }

  var lines = Map<Place, Text>(), seconds = 0, outcomes = List<Text>()
  for Edit { place, content, pause } in edits {
    seconds += pause.seconds
    Peers.set_clock(seconds)
    var edited = copy lines
    edited[place] = content.map(listed => "{place.label} 60 {listed.record}") else ""
    write_zone(edited.values().join("; "))
    for command in ["plan", "apply"] {
      run = run_command("{command} zone.txt --state state-{is_signed}")
      expect run.exit_code is 0 | 1 | 3
      outcomes.push("{run.exit_code} {run.stdout} {run.stderr} {Peers.listing()}")
      if run.exit_code != 1 { lines = edited }
    }
  }

  outcomes
}

test "a signed zone gets the same plans, refusals and writes as it would unsigned" (
  found: Map<Place, Content>,
  edits: Edits,
) {
  with_provider(() => {
    expect transcript(found, edits, is_signed: true) == transcript(found, edits, is_signed: false)
  })
}

table Pointer | owner: Str              | kind: Str | front: Str {
  mail        | "example.com"           | "MX"      | "10 "
  phone       | "_sip._tcp.example.com" | "SRV"     | "0 5 5060 "
  top_server  | "example.com"           | "NS"      | ""
  delegation  | "eu.example.com"        | "NS"      | ""
}

type Server = Place where it is :eu | :db | :shop
type ServerContent = Content where it is :address | :other_address | :outside_alias

type Turn =
  | list(Place, ServerContent)
  | unlist(Place)
  | point(Pointer, Lifetime, host: Server?)
  | withdraw(Pointer)
  | pause(Lifetime)

type Turns = List<(Turn, Run)> where it.size <= 10

fn withdraw(pointer: Pointer) {
  if Peers.records.any(record => record.name == pointer.owner and record.kind == pointer.kind) {
    Peers.delete(pointer.owner, pointer.kind)
  }
}

fn point(pointer: Pointer, ttl: Lifetime, host: Server?) {
  value = host.map(server => "{server.label}.example.com") else "host.example.net"
  Peers.put("{pointer.owner} {ttl.seconds} {pointer.kind} {pointer.front}{value}")
}

// The fake fails this test if a write takes away a host's answer.
test "MX, SRV and NS records come and go, and their hosts keep their answers" (
  listed: Set<Place>,
  first: (Pointer, Server),
  turns: Turns,
) {
  with_provider(() => {
    var lines = Map.of(listed.keys(), place => (place, "{place.label} 60 A 192.0.2.1"))
    point(first.0, :long, first.1)
    start_with(lines.values().join("; "))
    for (turn, run) in turns {
      var edited = copy lines
      match turn {
        :list(place, content) => edited[place] = "{place.label} 60 {content.record}"
        :unlist(place) => edited[place] = ""
        :point(pointer, ttl, host) => point(pointer, ttl, host)
        :withdraw(pointer) => withdraw(pointer)
        :pause(time) => wait(1s * time.seconds)
      }

      write_zone(edited.values().join("; "))
      exit_code = run.start().exit_code
      expect exit_code is 0 | 1 | 3 or (exit_code == 5 and not run.is_answered)
      if exit_code != 1 { lines = edited }
    }

    for pointer in Pointer.all { withdraw(pointer) }
    write_zone("")
    finish()
    expect Peers.listing() == ""
  })
}

// ## A shared TXT record

const apex = "example.com"

table Note | text: Str {
  first    | "one"
  second   | "two"
}

type TextEvent =
  | list(Note, Lifetime)
  | unlist(Note)
  | add_theirs(is_quoted: Bool, Lifetime)
  | drop_theirs
  | add_by_hand(Note)
  | drop_by_hand(Note)
  | respell

type TextEvents = List<(TextEvent, Apply)> where it.size <= 10

fn notes_in_zone() -> List<Note> {
  Note.all.filter(note => texts_at(apex).any(value => value.contains(note.text)))
}

// The fake fails this test if a value with "theirs" in it is changed, lost or brought back. Other
// people also add and drop values that the file may list, and `ours` follows whose those are.
test "through any history of a shared TXT record, the file only touches its own values" (
  events: TextEvents,
) {
  with_provider(() => {
    var listed = Set<Note>(), ours = Set<Note>(), ttl = 60
    for index, (event, run) in events {
      values = texts_at(apex)
      match event {
        :list(note, lifetime) => {
          listed.add(note)
          ttl = lifetime.seconds
        }
        :unlist(note) => listed.swap_remove(note)
        :add_theirs(is_quoted, lifetime) => {
          token = if is_quoted { "\"theirs\" \"{index}\"" } else { "theirs={index}" }
          Peers.put_texts(apex, values + [token], lifetime.seconds)
        }
        :drop_theirs => Peers.put_texts(apex, values.filter(value => not value.contains("theirs")))
        :add_by_hand(note) => Peers.put_texts(apex, values + ["\"{note.text}\" \"\""])
        :drop_by_hand(note) =>
          Peers.put_texts(apex, values.filter(value => not value.contains(note.text)))
        :respell =>
          Peers.put_texts(apex, values.reversed().map(value => value.replace(`"one"`, `"" "one"`)))
      }

      found = notes_in_zone()
      ours = ours.intersection(Set.of(found)).union(listed.intersection(Set.of(found)))
      write_zone(listed.keys().map(note => "@ {ttl} TXT \"{note.text}\"").join("; "))
      exit_code = run.start().exit_code
      expect exit_code == 0 or (exit_code == 5 and not run.is_answered)
      if exit_code == 5 { expect apply().exit_code == 0 }
      expect notes_in_zone()
        == Note.all.filter(note => listed.has(note) or (found.has(note) and not ours.has(note)))
      expect_no_more_writes()
      ours = listed
    }
  })
}

// ## Releases

type Handover =
  | list(Host, has_second_address: Bool)
  | unlist(Host)
  | release(Host)
  | plan
  | apply(Apply)

type Handovers = List<Handover> where it.size <= 14

fn records_at(host: Host) -> List<Record> {
  ["A", "TXT"].filter_map(kind => Peers.find("{host}.example.com", kind))
}

fn lines_for(host: Host, has_second_address: Bool = false) -> Text {
  "{host} 60 A 192.0.2.{if has_second_address { 2 } else { 1 }}; {host} 60 TXT \"{host}\""
}

// `released` has each released name's records as they were then, until it's listed again.
test "through any history of releases and lost calls, just the released records stay" (
  listed: Set<Host>,
  events: Handovers,
) {
  with_provider(() => {
    var lines = Map.of(listed.keys(), host => (host, lines_for(host)))
    var released = Map<Host, List<Record>>()
    start_with(lines.values().join("; "))
    for event in events {
      match event {
        :list(host, has_second_address) => {
          lines[host] = lines_for(host, has_second_address)
          if released.swap_remove(host) is not none { start_with(lines.values().join("; ")) }
        }
        :unlist(host) => _ = lines.swap_remove(host)
        :release(host) => {
          has_state = read_file("state/state.json") is not none
          exit_code = if lines.has(host) { 1 } else if has_state { 0 } else { 2 }
          expect release("{host}").exit_code == exit_code
          if not lines.has(host) { released[host] = records_at(host) }
        }
        :plan => expect plan().exit_code is 0 | 3
        :apply(run) => {
          exit_code = run.start().exit_code
          expect exit_code == 0 or (exit_code == 5 and not run.is_answered)
        }
      }

      wait(2s)
      write_zone(lines.values().join("; "))
      for host, kept in released { expect records_at(host) == kept }
    }

    start_with("")
    for host in Host.all { expect records_at(host) == (released.get(host) else []) }
  })
}
