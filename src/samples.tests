// Short ways to write records in tests. The zone is called z, unless one is named.
import ./records { Entries, Entry }
import ./zone_file
import ./zones { Step, Zone }

// A whole file with these records, which have semicolons between them. One in quotes is part of its
// text.
pub fn file_text(origin: Str, lines: Str) -> Text {
  var text = "zone {origin}\n", is_quoted = false, is_escaped = false
  for char in lines.chars {
    text.push_char(if char == ';' and not is_quoted { '\n' } else { char })
    if char == '"' and not is_escaped { is_quoted = not is_quoted }
    is_escaped = char == '\\' and not is_escaped
  }

  text
}

expect file_text("z", `a "\";\\";b`) == "zone z\n" + `a "\";\\"` + "\nb"

pub fn entries(lines: Str) -> Entries {
  (zone_file.parse(file_text("z", lines)) catch e { panic("{e}") }).entries
}

pub fn zone(lines: Str) -> Zone {
  var made = Zone { origin: "z" }
  for name, entry in entries(lines) { made.apply(Step { name, before: Entry {}, after: entry }) }
  made
}

// The step that leaves a name in the zone with just the records in `lines`.
pub fn step(from: Zone, name: Str, lines: Str) -> Step {
  Step { name, before: from.entry(name), after: records.entry_of(entries(lines), name) }
}

// Sums up a step by what it leaves, as in "www.z: web.z" or "old.z: gone".
pub fn outline(change: Step) -> Text {
  values = values_of(change.after)
  "{change.name}: {if values.is_empty() { "gone" } else { values.join(" ") }}"
}

fn values_of(entry: Entry) -> List<Text> {
  records.Kind.all.filter_map(kind => entry.get(kind)).flat_map(answer => answer.values)
}
