// DNS names, and how they relate to the names and the wildcards above them.

// A full name, in lower case and without the final dot, so that each has one spelling.
pub type Name = Text

pub fn normal_name(name: Str) -> Name { name.trim_suffix(".").lower_ascii() }

pub fn is_within(name: Str, origin: Str) -> Bool {
  front = name.strip_suffix(origin) else return false
  front.is_empty() or front.ends_with(".")
}

// Whether an alias of this name may end at a TXT record, as those for DKIM do.
pub fn is_underscored(name: Str) -> Bool { name.starts_with("_") or name.contains("._") }

pub type Ancestors { reached: Str }

pub Ancestors is Iterator {
  fn next(edit self) -> Str? {
    @reached = try @reached.cut('.').1
    @reached
  }
}

// Each name above this one, nearest first.
pub fn ancestors(name: Str) -> Ancestors { Ancestors { reached: name } }

// The name itself, and then its ancestors.
pub fn lineage(name: Str) -> List<Name> {
  var found: List<Name> = [name]
  for above in ancestors(name) { found.push(above) }
  found
}

// ## Wildcards

const wildcard_prefix = "*."

pub fn is_wildcard(name: Str) -> Bool { name.starts_with(wildcard_prefix) }

// For *.apps this is apps. Any other name is left as it is.
pub fn without_wildcard(name: Str) -> Str { name.trim_prefix(wildcard_prefix) }

// For apps this is *.apps.
pub fn wildcard_below(name: Str) -> Name { "{wildcard_prefix}{name}" }

// The wildcards that could answer for a name, nearest first. A wildcard isn't above itself.
pub fn wildcards_above(name: Str) -> List<Name> {
  ancestors(without_wildcard(name)).map(above => wildcard_below(above))
}
