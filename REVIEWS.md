# Reviews

## 2027-01-07, of c182fdb
Everything here was seen in the built tool, against a stand-in provider for example.com. Each file
begins with `zone example.com`.

### Bugs, worst first
**1. A name that's moving off a wildcard stops resolving on the way.** Apply `* 300 A 192.0.2.1`,
which answers for `shop`. Then add these lines, and apply again.

    shop         300  A    192.0.2.2
    _dmarc.shop  300  TXT  "v=DMARC1; p=none"

- Right: `shop` is created first. It has an address before and after, the file lists it, and SPEC.md
  says that changes are ordered "so that names keep resolving". That order works, and the tool takes
  it if someone has an alias to `shop`.
- Seen: `_dmarc.shop` is created first, with no warning. That hides `shop` from the wildcard
  (RFC 4592), so it has no address until its own step, and a resolver may cache that. If the provider
  refuses that step, `shop` stays down. With 1,000 such pairs in one edit, all 1,000 names were down
  at once, halfway through the run.
- Deletions do the same. With the wildcard staying, take out `shop` and `www.shop`, both A records.
  `shop` goes first, and has no address until `www.shop` has gone too. The other order has no gap.

**2. One unrelated wildcard makes a large move of DKIM keys take nearly two minutes.** For each N
below 15,000, apply `s1._domainkey.tN 300 CNAME oldN` and `oldN 60 TXT "v=DKIM1; p=AA"`, along with
one `* 60 A 192.0.2.1`. Change each `old` to `new`, and apply again.
- Right: about 15 seconds, as README.md says of moving the keys of a zone of 30,000 records. Without
  the wildcard's line, `apply` took 20 s here and `plan` 8 s.
- Seen: `apply` took 114 s, and `plan` 47 s.

**3. Someone else's TXT value is deleted, if it's a space and then a quoted text that the file
lists.** This is unlikely in practice. The provider has `k 300 TXT` with the one value ` "a"`, which
begins with a space. Apply `k 300 TXT "a"`, take the line out, and apply again.
- Right: the first run adds `"a"` beside that value, and the second leaves theirs. NOTES.md says that
  a value which doesn't begin with a quote has no quotes, so it's another text, and rule 12 keeps it.
- Seen: the first run wrote nothing and said that the zone matches. The second deleted their record.

### For the owner to decide
README.md or NOTES.md names or allows each of these, but each could hurt.
- **A mistyped `--state` makes `release` succeed.** It creates the folder, prints `Nothing to release`
  and exits with 0. The next `apply`, with the real folder, deletes the records.
- **`release` doesn't warn of an unanswered deletion.** Take out `db`, and let that `apply` exit with
  5. `release` prints `Released db.example.com: A.`, even if the call has already deleted the record.
  If it's only late, it still deletes it, though the other team's `apply` has found a match meanwhile.
- **A handover drops a wait.** After the ticket's case 3 up to the release, the other team's file
  could take on `old` and delete it 10 seconds into the 300 that `www -> old` may be cached.
- **Two files can list one record,** and the first to drop it without a release deletes it.
- **A name that nothing points at can be hidden from a wildcard,** with no warning. Beside `*`, adding
  just `_dmarc.shop` takes `shop` down for good. Taking out `shop 300 CNAME lb.shop` and `lb.shop`
  leaves `shop` with no answer for 300 seconds, until the wildcard takes over.
- **A DKIM key isn't protected if its name has an address too.** With `s._domainkey CNAME k` staying,
  `k`'s TXT record is deleted at once if `k` has an A record.
- **HTTPS, ALIAS and DNAME records count for nothing but their own names.** `web` was deleted while an
  HTTPS and an ALIAS record named it, and an alias was pointed at a new name below a DNAME.
- **A file that's cut short is taken as it is.** `192.0.2.12` cut to `192.0.2.1` is a change, and the
  lines that were lost are deletions. Nothing limits how much one run deletes.
- **State isn't tied to a provider.** One `plan` against another provider's empty example.com gave up
  every record without a word. A line that had been taken out was then never deleted.
- **Two kinds of cached answer aren't waited out:** "no such name", and a wildcard's alias for a name
  that someone created just before the first run.

### Tried, with nothing else found
- 3,900 random histories of edits, releases, other people's changes, lost calls and kills. Each write
  was checked against a separate model of a caching resolver, and of whose each record is. Accepted
  files were always finished, and then wrote nothing.
- 65,000 random pairs of small files, most with wildcards, for names that lose their answer in between.
- Odd lines, TXT spellings and NAMEs, a piped file, and ten HTTP statuses after a write was made.
- State that's cut short, linked, in use or another zone's, and waits that end inside a millisecond.
- Fifteen shapes of large zone, with up to 45,000 records. Apart from DKIM keys beside a wildcard, the
  slowest was replacing 15,000 wildcards that aliases rely on by plain names, in 86 s.

## 2027-01-07, a second review, of d18cce7
The code is the same as above, so those bugs still stand. This review looked elsewhere, again with
the built tool and a stand-in provider for example.com.

### Bugs, worst first
**4. A file with bare carriage returns for line endings can delete every record.** This needs a
comment on the `zone` line, and such files are rare. Apply `a 60 A 192.0.2.1` and `b 60 A 192.0.2.2`.
Then apply the same lines, written like this.

    printf 'zone example.com # ours\ra 60 A 192.0.2.1\rb 60 A 192.0.2.2\r' > zone.txt

- Right: no write. Either the zone matches, or the file is refused, as it is without the comment.
- Seen: it deleted both records, printed `The zone matches the file.` and exited with 0. In a file
  with ordinary line endings, one stray carriage return after a comment deletes the record behind it.

**5. A DMARC policy can be moved to an outside vendor, but not back.** Someone else has
`_dmarc.shop CNAME _dmarc`. Apply each of these lines in turn, as the file's only record.

    _dmarc  300  TXT    "v=DMARC1; p=none"
    _dmarc  300  CNAME  d.example.net.
    _dmarc  300  TXT    "v=DMARC1; p=none"

- Right: the third is one step. It restores a zone that the tool accepted, nothing is deleted, and
  their alias gets a policy throughout. The tool can't see what the vendor's name has, but the
  change is allowed when the old target is a TXT record in the zone.
- Seen: exit code 1, however long one waits, with `_dmarc.example.com can't be deleted, since
  _dmarc.shop.example.com would still point at it`. Pointing `_dmarc` at a TXT record in the zone is
  refused too. Listing their alias in the file, and releasing it afterwards, gets past it.

**6. A 503 with `Retry-After` is taken for a call that wasn't done, yet isn't tried again.** Apply
`a 60 A 192.0.2.1`, and take the line out. Answer the deletion with 503 and `Retry-After: 1`, as a
gateway might that has already passed the call on. Put the line back, apply, and let the call land.
- Right: exit code 5, and the next `apply` cancels the call, as after a 503 without that header
  (NOTES.md, rule 6). Or, if the header is trusted to mean "not done", the call gets the four tries
  that NOTES.md promises, as after a 429.
- Seen: one try, then `it wasn't done` and exit code 4. The next `apply` found a match and canceled
  nothing, and the late call deleted `a`. Where a change of address had been made before such an
  answer, the next run said that someone else had changed the record, and wouldn't delete it.

**7. Changing one record that many `_` aliases share takes a minute and a half.** For each N below
30,000, list `_dmarc.tN 300 CNAME _dmarc`. Then change `_dmarc` as in bug 5.
- Right: seconds. The move to the vendor takes 0.2 s, and README.md gives about 15 s for moving
  everything in a zone of this size.
- Seen: the move back, which is one step, took 78 to 92 s, and its `plan` 44 s. With 15,000 aliases
  it took 21 s. There's no wildcard here, unlike in bug 2.

**8. Someone else's TXT value is changed if it isn't valid Unicode.** This is unlikely in practice.
The listing's JSON has `caf\udce9` in a value at `k`, as a Python adapter might write a Latin-1 byte.
Apply `k 60 TXT "z"`.
- Right: their value is sent back as it came (rule 12), or the listing is refused, as it is when it
  has the raw byte.
- Seen: it was sent back with `caf\ufffd`, and the run exited with 0.

### For the owner to decide
README.md or NOTES.md names or allows each of these, but each could hurt.
- **State isn't tied to a file.** Applying one team's file with the other's `--state` deletes the
  other's records. A copy of the folder from before a release, such as a backup, deletes the
  released ones.
- **Two DKIM keys or DMARC policies can end up at one name.** Beside someone else's `k=rsa; p=OLD`,
  the file's `v=DKIM1; p=NEW` is added with no warning, though DKIM's `v=` is optional. So is a policy
  beside `v = DMARC1; p=none`, or a second `v=STSv1`. If the zone has the file's SPF text twice, split
  in two ways, it's said to match.
- **A policy with an escape such as `\;` or `\032` can't be replaced.** The file is refused for having
  two, and README.md's advice to list theirs first can't be followed, since the file has no such escape.
- **An alias for certificate renewals blocks every change between renewals.** With
  `_acme-challenge.www CNAME acme` applied, once someone removes `acme`'s TXT record, even a change to
  `www`'s address is refused.
- **A mistake can be hard to take back.** If someone has a broken alias into the zone, a `*` that was
  added by mistake can't be taken out. An alias once applied with a TTL of 30000000 holds its old
  target for 347 days, even after the TTL is corrected.
- **One stale listing gives up records for good,** though its version is older than one already seen.
  After a `plan` got the listing from before a move, emptying the file left `www` and `new` in the zone.
- **Any other change to the zone stops `apply`.** With a provider that signs just after each write,
  and counts that as a new version, a run took one step and exited with 4.
- **A record below a delegation is written with no warning,** though other servers answer for its name.

### Tried, with nothing else found
- 8,200 random histories, with delegations, CAA and NS records, other people's aliases, and edits
  during waits. Each write was checked against a separate model of a resolver with wildcards. Nothing
  panicked, `plan` and `apply` agreed on every refusal, and running at the printed times finished
  the file. Going back to the last finished file was only refused where other people had records.
- SIGTERM, SIGINT and SIGHUP during a call, redirects, 20 kinds of answer after a write was made, rate
  limits, a listing that trickles in, and odd provider times, addresses and tokens.
- IPv6 spellings, other people's odd names and TXT values, and state paths with links and `..`.
- Seventeen more shapes of large zone, with 10,000 delegations, one shared target, thousands of values
  in a record, or a kill halfway. Apart from those like bug 7, the slowest was moving 15,000 DKIM
  keys in from a vendor, in 41 s.
