// Short ways to write records in tests. The zone is called z.
import ./records { Entries, Entry }
import ./zone_file
import ./zones { Step, Zone }

// Takes the lines of a zone file, with semicolons between them.
pub fn entries(lines: Str) -> Entries {
  (zone_file.parse("zone z\n{lines.replace(";", "\n")}") catch e { panic("{e}") }).entries
}

pub fn zone(lines: Str) -> Zone {
  var made = Zone { origin: "z" }
  for name, entry in entries(lines) { made.apply(Step { name, before: Entry {}, after: entry }) }
  made
}

// The step that leaves a name in the zone with just the records in `lines`.
pub fn step(from: Zone, name: Str, lines: Str) -> Step {
  Step { name, before: from.entry(name), after: records.entry_of(entries(lines), name) }
}

// Sums up a step by what it leaves, as in "www.z: web.z" or "old.z: gone".
pub fn outline(change: Step) -> Text {
  values = values_of(change.after)
  "{change.name}: {if values.is_empty() { "gone" } else { values.join(" ") }}"
}

fn values_of(entry: Entry) -> List<Text> {
  records.Kind.all.filter_map(kind => entry.get(kind)).flat_map(answer => answer.values)
}
