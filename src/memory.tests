const noon = Moment.from_seconds(43_200)

fn with_texts(ttl: records.Ttl, texts: Str) -> Entry {
  listed = texts.words().map(text => "{text}")
  Entry { txt: if listed.is_empty() { none } else { Answer { ttl, values: listed } } }
}

fn zone_with(entry: Entry) -> Zone { Zone { origin: "z", entries: Map.of_pairs([("z", entry)]) } }

fn Memory.texts(self) -> Text { records.entry_of(@owned, "z").texts().join(" ") }

test "a TXT value is ours once it's listed and in the zone, until it's found gone" {
  var known = Memory { origin: "z" }
  known.adopt(zone_with(with_texts(60, "a b theirs")), zone_with(with_texts(5, "a b c")).entries)
  expect known.texts() == "a b"

  expect known.disown_changed(zone_with(with_texts(900, "b other"))).is_empty()
  expect known.texts() == "b"
  _ = known.disown_changed(zone_with(with_texts(60, "a b")))
  expect known.texts() == "b"
}

test "an unanswered step is judged by its own TXT values, and takes on no others" {
  step = Step {
    name: "z",
    before: with_texts(60, "old theirs"),
    after: with_texts(60, "new theirs"),
  }

  (found, ours) = each(("new theirs", "new"), ("new other", "new"), ("old theirs", "old"), ("", ""))
  zone = zone_with(with_texts(900, found))
  var known = Memory {
    origin: "z",
    owned: zone_with(with_texts(60, "old")).entries,
    unanswered: [step],
  }

  expect known.has_call_in_flight(zone) == (ours != "new")

  _ = known.disown_changed(zone)
  known.settle(zone, noon)
  expect known.texts() == ours
}

test "an unanswered step that only changes a TTL is in flight until that shows" {
  step = Step { name: "z", before: with_texts(60, "a"), after: with_texts(5, "a") }
  known = Memory { origin: "z", unanswered: [step] }
  expect known.has_call_in_flight(zone_with(step.before))
  expect not known.has_call_in_flight(zone_with(step.after))
}
