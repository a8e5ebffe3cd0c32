// DNS names, and how they relate to the names and the wildcards above them.

// A full name, in lower case and without the final dot, so that each has one spelling.
pub type Name = Text

pub fn normal_name(name: Str) -> Name { name.trim_suffix(".").lower_ascii() }

pub fn is_within(name: Str, origin: Str) -> Bool {
  front = name.strip_suffix(origin) else return false
  front.is_empty() or front.ends_with(".")
}

// Whether an alias of this name may end at a TXT record, as those for DKIM do.
pub fn is_underscored(name: Str) -> Bool { name.starts_with("_") or name.contains("._") }

fn parent_of(name: Str) -> Str? { name.cut('.').1 }

pub type Lineage { rest: Str? }

pub Lineage is Iterator {
  fn next(edit self) -> Str? {
    name = try @rest
    @rest = parent_of(name)
    name
  }
}

// The name itself, and then each name above it.
pub fn lineage(name: Str) -> Lineage { Lineage { rest: name } }

// ## Wildcards

const wildcard_prefix = "*."

pub fn is_wildcard(name: Str) -> Bool { name.starts_with(wildcard_prefix) }

// For *.apps this is apps. Any other name is left as it is.
pub fn without_wildcard(name: Str) -> Str { name.trim_prefix(wildcard_prefix) }

// For apps this is *.apps.
pub fn wildcard_below(name: Str) -> Name { "{wildcard_prefix}{name}" }

// For eu.apps this is *.apps, the wildcard that could answer for that whole branch.
pub fn wildcard_beside(branch: Str) -> Name? { wildcard_below(try parent_of(branch)) }

// The wildcards that could answer for a name, nearest first. A wildcard isn't above itself.
pub fn wildcards_above(name: Str) -> List<Name> {
  lineage(without_wildcard(name)).filter_map(branch => wildcard_beside(branch))
}
