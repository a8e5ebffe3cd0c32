# Notes

## Open questions about the spec
- **Which provider?** The spec names none, so README.md defines a small HTTP API. It has two things that the rules below rely on: a call can swap a name's records at once, and a call is refused if the zone has changed since it was read. A real provider needs an adapter.
- **What does the file manage?** We took it to be each name and type that it lists, and each that it used to list, as long as nobody else has changed that record since. So taking a line out deletes its record.
- **Should a new alias wait too?** A resolver that asked for a target before it existed may have cached "no such name". The spec only has deletions wait, so an alias follows its new target at once.

## Rules that must always hold
1. An alias is never written before its target resolves.
2. An old target is never deleted while an alias points at it, or while a resolver may still have one cached.
3. No step leaves an alias looping, even for a resolver that mixes cached answers with fresh ones.
4. No step leaves an alias sharing its name with another record.
5. Records that the file doesn't manage are never changed or deleted.
6. A call that went unanswered is never taken for done or for not done. The next run finds out first.
7. Once everything is applied, running again writes nothing. `plan` never writes.
