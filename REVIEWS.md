# Reviews

## 2027-01-07, of c182fdb
Everything here was seen in the built tool, against a stand-in provider for example.com. Each file
begins with `zone example.com`.

### Bugs, worst first
**1. A name that's moving off a wildcard stops resolving on the way.** Apply `* 300 A 192.0.2.1`,
which answers for `shop`. Then add these lines, and apply again.

    shop         300  A    192.0.2.2
    _dmarc.shop  300  TXT  "v=DMARC1; p=none"

- Right: `shop` is created first. It has an address before and after, the file lists it, and SPEC.md
  says that changes are ordered "so that names keep resolving". That order works, and the tool takes
  it if someone has an alias to `shop`.
- Seen: `_dmarc.shop` is created first, with no warning. That hides `shop` from the wildcard
  (RFC 4592), so it has no address until its own step, and a resolver may cache that. If the provider
  refuses that step, `shop` stays down. With 1,000 such pairs in one edit, all 1,000 names were down
  at once, halfway through the run.
- Deletions do the same. With the wildcard staying, take out `shop` and `www.shop`, both A records.
  `shop` goes first, and has no address until `www.shop` has gone too. The other order has no gap.

**2. One unrelated wildcard makes a large move of DKIM keys take nearly two minutes.** For each N
below 15,000, apply `s1._domainkey.tN 300 CNAME oldN` and `oldN 60 TXT "v=DKIM1; p=AA"`, along with
one `* 60 A 192.0.2.1`. Change each `old` to `new`, and apply again.
- Right: about 15 seconds, as README.md says of moving the keys of a zone of 30,000 records. Without
  the wildcard's line, `apply` took 20 s here and `plan` 8 s.
- Seen: `apply` took 114 s, and `plan` 47 s.

**3. Someone else's TXT value is deleted, if it's a space and then a quoted text that the file
lists.** This is unlikely in practice. The provider has `k 300 TXT` with the one value ` "a"`, which
begins with a space. Apply `k 300 TXT "a"`, take the line out, and apply again.
- Right: the first run adds `"a"` beside that value, and the second leaves theirs. NOTES.md says that
  a value which doesn't begin with a quote has no quotes, so it's another text, and rule 12 keeps it.
- Seen: the first run wrote nothing and said that the zone matches. The second deleted their record.

### For the owner to decide
README.md or NOTES.md names or allows each of these, but each could hurt.
- **A mistyped `--state` makes `release` succeed.** It creates the folder, prints `Nothing to release`
  and exits with 0. The next `apply`, with the real folder, deletes the records.
- **`release` doesn't warn of an unanswered deletion.** Take out `db`, and let that `apply` exit with
  5. `release` prints `Released db.example.com: A.`, even if the call has already deleted the record.
  If it's only late, it still deletes it, though the other team's `apply` has found a match meanwhile.
- **A handover drops a wait.** After the ticket's case 3 up to the release, the other team's file
  could take on `old` and delete it 10 seconds into the 300 that `www -> old` may be cached.
- **Two files can list one record,** and the first to drop it without a release deletes it.
- **A name that nothing points at can be hidden from a wildcard,** with no warning. Beside `*`, adding
  just `_dmarc.shop` takes `shop` down for good. Taking out `shop 300 CNAME lb.shop` and `lb.shop`
  leaves `shop` with no answer for 300 seconds, until the wildcard takes over.
- **A DKIM key isn't protected if its name has an address too.** With `s._domainkey CNAME k` staying,
  `k`'s TXT record is deleted at once if `k` has an A record.
- **HTTPS, ALIAS and DNAME records count for nothing but their own names.** `web` was deleted while an
  HTTPS and an ALIAS record named it, and an alias was pointed at a new name below a DNAME.
- **A file that's cut short is taken as it is.** `192.0.2.12` cut to `192.0.2.1` is a change, and the
  lines that were lost are deletions. Nothing limits how much one run deletes.
- **State isn't tied to a provider.** One `plan` against another provider's empty example.com gave up
  every record without a word. A line that had been taken out was then never deleted.
- **Two kinds of cached answer aren't waited out:** "no such name", and a wildcard's alias for a name
  that someone created just before the first run.

### Tried, with nothing else found
- 3,900 random histories of edits, releases, other people's changes, lost calls and kills. Each write
  was checked against a separate model of a caching resolver, and of whose each record is. Accepted
  files were always finished, and then wrote nothing.
- 65,000 random pairs of small files, most with wildcards, for names that lose their answer in between.
- Odd lines, TXT spellings and NAMEs, a piped file, and ten HTTP statuses after a write was made.
- State that's cut short, linked, in use or another zone's, and waits that end inside a millisecond.
- Fifteen shapes of large zone, with up to 45,000 records. Apart from DKIM keys beside a wildcard, the
  slowest was replacing 15,000 wildcards that aliases rely on by plain names, in 86 s.
