// What's worked out once for all of a plan's steps.
part of safety

pub data Outlook {
  // The zone as it will be in the end.
  goal: Zone,
  // The targets with no records of their own, which may rely on a wildcard. No step adds one, since
  // an alias is only written to a target that has records, and those outlive it.
  bare_targets: List<Name>,
  // The hosts with no address or alias of their own.
  bare_hosts: List<Name>,
  // Both of those together.
  bare_names: List<Name>,
  // The file's aliases that will end at a TXT record and no address.
  text_aliases: Set<Name>,
  // These keep an address for the names that move off a wildcard, or back.
  orders: Orders = Map(),
}

// Only the file's own `_` aliases are let off needing an address.
pub spec fn Outlook.has_text_aliases_from(self, listed: Entries) -> Bool {
  every alias in @text_aliases {
    is_underscored(alias) and listed.get(alias) is some(entry) and entry.cname is not none
  }
}

pub fn Outlook.new(
  zone: Zone,
  caches: Caches,
  take goal: Zone,
  listed: Entries = Map(),
) -> Outlook {
  claim result.has_text_aliases_from(listed)

  text_aliases = listed.keys().filter(name => {
    is_underscored(name) and listed[name].cname is not none and goal.follow(name) is :text(_, _)
  })

  targets = zone.entries.filter_map((_, entry) => entry.target()) + caches.targets()
  bare = targets.filter(target => not zone.has(target) and not zone.is_external(target))
  bare_hosts = (zone.hosts.keys() + caches.hosts.keys()).filter(
    host => zone.entry(host).host_answer() is :nothing
  )
  Outlook {
    goal,
    bare_targets: Set.of(bare).keys(),
    bare_hosts,
    bare_names: Set.of(bare + bare_hosts).keys(),
    text_aliases: Set.of(text_aliases),
  }
}
