import ./samples { entries }

fn outlines(zone: Zone, listed: Str, owned: Str = "") -> List<Text> {
  find(zone, entries(listed), entries(owned)).steps.map(step => samples.outline(step))
}

// For a zone whose records all came from the file.
fn outlines_between(was: Str, listed: Str) -> List<Text> {
  outlines(samples.zone(was), listed, was)
}

test "targets come before their aliases, and deletions last" {
  expect outlines_between("d 1 A 192.0.2.4", "a 1 CNAME b; b 1 CNAME c; c 1 A 192.0.2.3")
    == ["c.z: 192.0.2.3", "b.z: c.z", "a.z: b.z", "d.z: gone"]
}

test "a zone that matches the file needs no steps" {
  lines = "www 1 CNAME web; web 1 A 192.0.2.1"
  expect outlines(samples.zone(lines), lines, owned: each("", lines)).is_empty()
}

test "a new TTL is a change" {
  expect outlines_between("web 1 A 192.0.2.1", "web 2 A 192.0.2.1") == ["web.z: 192.0.2.1"]
}

test "an address and an alias replace each other in one step" {
  addresses = "www 1 A 192.0.2.1; www 1 AAAA ::1"
  alias = "www 1 CNAME cdn.net."
  expect outlines_between(addresses, alias) == ["www.z: cdn.net"]
  expect outlines_between(alias, addresses) == ["www.z: 192.0.2.1 ::1"]
}

test "one kind of address is added before the other is deleted" {
  expect outlines_between("web 1 A 192.0.2.1", "web 1 AAAA ::1")
    == ["web.z: 192.0.2.1 ::1", "web.z: ::1"]
}

test "records that the file never listed stay, even beside one that it did" {
  zone = samples.zone("web 1 A 192.0.2.1; web 1 AAAA ::1; theirs 1 A 192.0.2.9")
  expect outlines(zone, "", owned: "web 1 A 192.0.2.1") == ["web.z: ::1"]
}

test "a record that someone else changed is put right if it's listed, and otherwise left" {
  zone = samples.zone("web 1 A 192.0.2.9")
  line = "web 1 A 192.0.2.1"
  expect outlines(zone, line, owned: line) == ["web.z: 192.0.2.1"]
  expect outlines(zone, "", owned: line).is_empty()
}

test "an alias can't share its name" {
  alias = "www 1 CNAME cdn.net."
  address = "www 1 A 192.0.2.1"
  empty = samples.zone("")
  expect outlines(empty, "{alias}; {address}") fails :shared_name("www.z")
  expect outlines(samples.zone(address), alias) fails :shared_name("www.z")
  expect outlines(samples.zone(alias), address) fails :shared_name("www.z")
  expect outlines(Zone { ..empty, others: Set.of(["www.z"]) }, alias) fails :shared_name("www.z")
  expect outlines(empty, "@ 1 CNAME cdn.net.") fails :shared_name("z")
}

test "an alias can't loop, even through someone else's" {
  expect outlines_between("", "a 1 CNAME a") fails :alias_loop("a.z")
  expect outlines_between("", "a 1 CNAME b; b 1 CNAME c; c 1 CNAME b") fails :alias_loop("a.z")
  expect outlines(samples.zone("b 1 CNAME a"), "a 1 CNAME b") fails :alias_loop("a.z")
}

test "an alias has to reach an address, or a name that other servers answer for" {
  expect outlines_between("", "a 1 CNAME b; b 1 CNAME c") fails :no_address("a.z", "c.z")
  expect outlines_between("b 1 A 192.0.2.1", "a 1 CNAME b") fails :no_address("a.z", "b.z")

  delegating = Zone { origin: "z", delegations: Set.of(["sub.z"]) }
  expect outlines(delegating, "a 1 CNAME x.sub") == ["a.z: x.sub.z"]
  expect outlines(delegating, "a 1 CNAME notsub") fails :no_address("a.z", "notsub.z")
}

test "the target of someone else's alias can't be deleted" {
  zone = samples.zone("theirs 1 CNAME web; web 1 A 192.0.2.1")
  expect outlines(zone, "", owned: "web 1 A 192.0.2.1") fails :still_used(
    "web.z",
    :alias("theirs.z"),
  )
}

test "other people's broken aliases don't hold up the file" {
  zone = samples.zone("x 1 CNAME y; y 1 CNAME x; lost 1 CNAME nowhere")
  expect outlines(zone, "web 1 A 192.0.2.1") == ["web.z: 192.0.2.1"]
}
