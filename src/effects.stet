// What a name loses when its answers change.
import ./records { Entry, Kind }

// The records that answer for a name, before and after a step. They needn't be the step's own: a
// step that hides another name from a wildcard takes the wildcard's answers from it, though no call
// mentions that name.
pub data Effect { before: read Entry, after: read Entry }

// Whether the name loses a record, or TXT values with none in their place. An alias that replaces
// other records is no loss, and nor is an address that replaces an alias.
pub fn Effect.is_deletion(self) -> Bool {
  @after.cname is none
    and (@loses_address()
      or (@before.cname is not none and not @after.has_address())
      or @drops(:mx)
      or @drops(:srv)
      or @drops(:txt)
      or @after.only_drops_texts_of(@before))
}

pub fn Effect.loses_address(self) -> Bool { @drops(:a) or @drops(:aaaa) }

fn Effect.drops(self, kind: Kind) -> Bool {
  @before.get(kind) is not none and @after.get(kind) is none
}

// Whether an alias to the name loses its last address, or else its TXT record, or else its last
// record.
pub fn Effect.strands_alias(self) -> Bool {
  not @after.has_address_or_alias()
    and (@before.has_address_or_alias() or @drops(:txt) or @after.is_empty())
}

// Whether a host at the name loses its last address, or the alias that it had in place of one.
pub fn Effect.strands_host(self) -> Bool {
  @after.host_answer().is_worse_than(@before.host_answer())
}
