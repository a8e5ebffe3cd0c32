# Notes

## Rules that must always hold
1. An alias is never written before its target resolves. An MX or SRV record is never written before each of its hosts has an address of its own, unless other servers answer for that host.
2. An old target is never deleted while an alias points at it, or while a resolver may still have one cached.
3. A host never loses its answer, or has its addresses replaced by an alias, while an MX, SRV or NS record names it, in the zone or in a cache. Below a delegation, only an NS record counts.
4. No step leaves an alias sharing its name with another record, or looping, even for a resolver that mixes cached answers with fresh ones.
5. No step stops a wildcard from answering for a name that an alias points at, in the zone or in a cache, unless the step itself answers for that name.
6. A name that moves off a wildcard or back keeps an address at every step, within the limits in README.md.
7. Records that the file doesn't manage are never changed or deleted. A TXT value that isn't the file's is never changed, lost or brought back, even after an unanswered call.
8. No later run changes or deletes a released record, unless the file lists it again. A release leaves every other name's records the file's.
9. A call that went unanswered, or got any 5xx, is never taken for done or for not done. The next run that calls the provider finds out first.
10. Once everything is applied, running again writes nothing, however the provider spells the values. `plan` never writes to the provider.
11. A signed zone gets the same plans, refusals and writes as the same zone unsigned.

## Other rules
These are the rules that neither SPEC.md nor README.md gives.

### Reading the file and the zone
- The file needs its `zone` line, so an empty file deletes nothing. A record that's listed twice is a mistake, and so is a relative name that ends with the zone's own.
- A form feed or a vertical tab in a comment is part of the comment.
- An MX, SRV or TXT record that the provider lists twice is taken as one, with all of the values and the longer TTL.
- Blanks between a provider's quoted strings, or after the last, are no part of the text. A TXT value that can't be read is someone else's, and still counts as a policy if it begins like one.

### Whose a record is
- A TXT value becomes the file's as soon as an accepted `apply` finds it both listed and in the zone.
- A record stops being the file's as soon as any run, even `plan`, finds it changed or gone, and only that run says so. Nothing is said of a TXT value. A change that's undone before any run sees it doesn't count.

### Steps
- A file is refused as a whole, even if some of its steps would be safe.
- A name's writes are one step, and its deletions the next. Its MX and SRV records only get steps of their own if the file couldn't be finished otherwise, as when they name their own name, or two names are each other's hosts.
- An alias replaces a name's other records, or the reverse, in one step. The old records have to be the file's, so list them and apply that first.
- New wildcards are written after the other records, and before deletions, unless one of those has to wait.

### Aliases
- An alias in the file may also end outside the zone or below an NS delegation, but never at a name that only a wildcard answers for.
- An alias protects its target's last address, or else its TXT record, or else its last record of any type that the file can list. That goes for what a wildcard answers too, and for an address that it reaches through other aliases, or would while the file is being applied.
- The target of a `_` alias may go from an address to just a TXT record if every alias that leads there is the file's own and may end so. Anyone else's alias keeps the address, whatever its name.
- Deleting some of a name's records while others stay waits for the aliases that are leaving it, but not for those that stay. Taking TXT values out counts as that, unless the same call adds one.
- A file is refused if it would delete the target of someone else's alias, or aliases that already loop. To remove a loop, first list one of its names with an address.
- An alias that leaves the zone without our hearing of it is waited out from the run that finds it gone. `plan` counts as a run, and so does one that goes on to fail, unless it couldn't use the listing or save the state.

### Hosts
- An MX, SRV or NS record holds up the same steps as someone else's alias to its host would: deleting the host even if a wildcard would take over, deleting or hiding the wildcard that answers for it, and deleting one kind of its address once the record is leaving. But no chain runs through such a record, so it never holds up a new alias's chain, or a deletion just because a wildcard's broken alias would answer for its host.
- A host that's already an alias has an answer even if its chain is broken, and one with only MX, SRV or TXT records has none. A host with no answer may be given an alias, since no address is lost.
- An alias below a delegation isn't glue. A wildcard there is protected as glue, if it's all that the zone has for an NS record's host.
- A new MX or SRV record only waits for a cached alias at its host if that alias may not lead to an address. There may be one if the host was an alias, or is new below a wildcard alias.

### Wildcards
- Deleting a wildcard waits for the aliases to names that only it answers for. So does creating a name that would stop it from answering for them, as `db.eu.apps` stops `*.apps` from answering for `eu.apps` (RFC 4592). If such an alias is staying, the file is refused. To get past that, list its target with an address.
- If aliases rely on a wildcard for both `a.eu` and `b.eu`, a file that gives both addresses is refused, since either step would hide the other name. Listing `*.eu` too gets past that.
- Other people's aliases that are already broken are left alone, and hold up just one kind of step: deleting a branch's last record, if a wildcard alias would then answer for their target. That waits until the wildcard's own chain would do for an alias in the file, or the broken alias has gone and expired, and if neither will happen, the file is refused. Once a step lets a wildcard answer for their target, they hold up the file like any other alias.
- A step waits if it would let a wildcard answer for a host that has no answer, and a later step would take that away again or turn it into an alias. So `*.apps` is deleted before the `db.eu.apps` that hides the host `eu.apps` from it.
- A name that's created below a wildcard alias counts as cached with that alias, for its TTL. If someone else created it, or may have put it back after an unanswered deletion, that starts at the run that finds it. A wildcard that points at it is taken to have come second, unless an earlier run saw it.

### Names that move off a wildcard, or back
- A name only counts as moving off a wildcard if the wildcard gives it an address now, directly or by an alias. It only counts as moving back if the wildcard will once the file is applied.
- A side name stops waiting for such a name once another step has hidden that name from the wildcard anyway.
- A file is accepted or refused, and its steps are split, before they're ordered for the names that move. If that order couldn't be finished, the names that would be stuck keep their usual turns, or failing that, all do.

### Calls
- `apply` stops at the first step that fails. A call has 30 seconds, and up to four tries where trying again can't repeat a write.
- An unanswered step counts as done if `apply` finds all that it would have written, whoever wrote it. If only part is there, that part only becomes the file's if it's still listed. Of a TXT record, only the values that the step adds or removes count, or its TTL if that's all that changes.
- An unanswered alias, MX or SRV record is taken to be cached even if it isn't in the zone, since someone may have undone it.

### The state folder
- Every command locks the folder, and a second run on it exits with 2 at once. Even `plan` has to save what it sees, so it can't run on a folder that it can't write.
- State that's damaged, or another zone's, is refused and kept.

### Releasing a name
- `release` checks the file's lines, then NAME, then that NAME isn't listed, and then the state folder. It doesn't ask whether `apply` would refuse the file.
- It goes by the saved state. So it prints a type even if someone has changed that record since the last run, or if only an unanswered call wrote it.
- A release whose save fails puts the old state back. If the disk fails that too, its message says so. One that's killed, or whose output is lost, may have been made, and can be run again.

### Messages
- Messages name an MX, SRV or NS record as `the MX record of example.com`. If several are in the way, any one may be named.
- Steps print the file's TXT values in strings of 255 bytes, even those that are being taken out, however the provider spelled them.
- A control character in a name from the provider is never printed as it is. A plan has U+FFFD in its place, and an error message has an escape such as `\x1b`.
