# zoneapply

zoneapply is for an operations team that keeps its DNS records in a text file. It compares the file
with the zone that a provider hosts, and changes the zone to match, in an order that keeps its names
resolving on the way. It creates targets before the aliases and mail records that point at them, and
puts off deleting an old target until cached answers have expired. Later runs finish the waiting
steps, and check any call that went unanswered. Other people's records stay as they are.

There are three commands. The main job is to edit the file and run `apply`, and then to run it again
at the time that it prints, until it exits with 0.

    zoneapply plan FILE --state DIR           # prints the steps, and leaves the zone alone
    zoneapply apply FILE --state DIR          # takes the steps that are safe now
    zoneapply release FILE NAME --state DIR   # forgets a name, and leaves its records in the zone

`DNS_PROVIDER_URL` says where the provider is, and `DNS_PROVIDER_TOKEN` is its token. DIR is where
the runs remember which records are the file's and what may be cached. Give each file its own, and
keep it: without it, nothing that has left the file is deleted, and waits in progress are forgotten.
`plan` notes what it sees of the zone there too, so run it with the same DIR as `apply`.

## Trying it
Run these lines from the top of the project. They build the tool, start a stand-in provider, and move
a site from one server to another.

    stet build -o tmp/zoneapply && cd tmp
    python3 ../test/provider.py 8053 & sleep 1
    export DNS_PROVIDER_URL=http://127.0.0.1:8053 DNS_PROVIDER_TOKEN=demo-token

    printf 'zone example.com\nwww 5 CNAME old\nold 60 A 192.0.2.1\n' > zone.txt
    ./zoneapply apply zone.txt --state state
    printf 'zone example.com\nwww 5 CNAME new\nnew 60 A 192.0.2.2\n' > zone.txt
    ./zoneapply apply zone.txt --state state
    sleep 6; ./zoneapply apply zone.txt --state state
    kill $!

The first run creates both records. The second prints this, with the time of your own run, and the
third deletes `old`.

    Now:
      create new.example.com: 60 A 192.0.2.2
      change www.example.com: 5 CNAME old.example.com -> 5 CNAME new.example.com
    Later:
      delete old.example.com: 60 A 192.0.2.1
        waits until 2027-01-06T09:00:06Z, while caches may have www.example.com -> old.example.com
    Took 2 steps. 1 step left, so run again after 2027-01-06T09:00:06Z.

## Exit codes

| Exit code | Meaning |
|-|-|
| 0 | The zone matches the file. After `release`, nothing at NAME is the file's. |
| 1 | The file has a mistake, would break the zone, or still lists NAME. No step was taken. |
| 2 | The command line, a setting, the file or the state folder can't be used. |
| 3 | Steps are left. Run `apply`, at the time that it prints if it has printed one. |
| 4 | The provider couldn't be read or refused a step, or someone changed the zone meanwhile. |
| 5 | A call went unanswered. Run `apply` again to check it. |
| 101, 141 | The output couldn't be written, or its pipe was closed. Steps may have been taken, or NAME released. |

## The file
The file names its zone, and then has a line for each record.

    zone example.com
    # NAME         TTL   TYPE   VALUE
    @              300   A      192.0.2.1
    web            300   A      192.0.2.1
    web            300   A      192.0.2.2
    web            300   AAAA   2001:db8::1
    www            60    CNAME  web
    *.shop         60    CNAME  shops.example.net.
    @              3600  MX     10 web
    _sip._tcp      300   SRV    0 5 5060 sip.example.net.
    @              300   TXT    "v=spf1 mx -all"
    s1._domainkey  300   CNAME  k1
    k1             300   TXT    "v=DKIM1; " "p=AA"

The types are A, AAAA, CNAME, MX, SRV and TXT, and a TTL is in seconds. `@` is the zone itself, and a
name is relative to the zone unless it ends with a dot.
- Lines end with LF or CRLF. Any other carriage return is a mistake, even in a comment. So are U+0085,
  U+2028 and U+2029, which some editors show as line breaks.
- An MX value is `PRIORITY HOST`, and an SRV value is `PRIORITY WEIGHT PORT HOST`. Numbers are 0 to
  65535, and a host of `.` means none.
- A TXT value is one or more quoted strings of printable ASCII, joined into one text. Case, spaces
  and `#` are kept, and the only escapes are `\"` and `\\`. It's sent in strings of 255 bytes of text.
- The provider's values are compared by meaning, whatever their order, a host's case or final dot, or
  where a text is split. There, a TXT value that doesn't begin with a quote is its own text, spaces
  and all.

The file manages each name and type that it lists, and replaces whatever the provider had there.
Taking its lines out deletes that record, unless someone else has changed it since or you release
its name. All other records stay as they are.

TXT records are shared, so the file manages their values one by one.
- A value is the file's once it's listed and applied, until a run finds it gone.
- Other people's values are sent back exactly as they came. While a record has any, it keeps its TTL.
  One that isn't valid Unicode can't be sent back, so a file that would change its record is refused.
- A file is refused if one of its texts would end up beside another, and both begin with the same one
  of `v=spf1`, `v=DMARC1` and `v=DKIM1`, in any case. To replace someone else's policy, first list it
  as it is and apply that.

An alias has to end at an address, unless its own name has a label that begins with `_`. Then a TXT
record will do. MX, SRV and TXT records make a name exist, so they can hide names from a wildcard,
even their own.

A host that the file names needs an address of its own, unless it's `.`, outside the zone or
delegated. An alias or a wildcard won't do, and the record is never written before that address.

The zone's MX, SRV and NS records protect their hosts, whoever's they are, as an alias protects its
target. A host is the last word of a value, in any case, with or without a final dot.
- A file that would take away a host's answer, or replace its addresses by an alias, is refused, even
  if that answer is a wildcard's. Other types of record that remain there make no difference.
- Once the record stops naming the host, the step waits out the record's old TTL, so one edit can move
  mail. That counts from the provider's answer if the file changed the record, and otherwise from the
  first run that finds it so. Lowering the TTL doesn't shorten what was cached before.
- Below a delegation, only an NS record protects its host, since that address is the glue.
- A host that's `.`, outside the zone or already without an answer holds nothing up. But a step that
  would let a wildcard answer for it only until a later step waits for that one, and the file is
  refused if no order will do.

RRSIG, NSEC and NSEC3 records are the provider's own, and are never written or deleted. They don't
count as sharing an alias's name, or as making a name exist.

## Moving a name off a wildcard, or back
Any record at or below `shop` stops `*` from answering for `shop` (RFC 4592). Call a name a *side
name* if it has only MX, SRV or TXT records, or a `_` alias, as `_dmarc.shop` does. When one edit moves
a name between a wildcard's address and an address or alias of its own, it keeps an address throughout.
- Side names that would hide it are created after it, and deleted before it.
- If the wildcard is leaving, it's deleted after the name is created. If it's new, it's created before
  the name is deleted.
- If the first of those steps waits, so does the second, and the plan says why:

      delete blog.example.com: 60 A 192.0.2.2
        waits for the step at key.blog.example.com, so that blog.example.com keeps an address

There are two exceptions, under [Limits and timings](#limits-and-timings).

## Handing a name to another file
1. The other team copies the name's lines into their file as they are, and applies it with their own
   state folder. That writes nothing.
2. Take the lines out of your file. **Don't let `apply` run yet,** since it would delete the records.
3. Release the name.

For example, with `db 60 A 192.0.2.1` and `db 60 TXT "a"` moved from ours.txt to theirs.txt:

    $ zoneapply apply theirs.txt --state their-state
    The zone matches the file.
    $ zoneapply release ours.txt db --state our-state
    Released db.example.com: A, TXT.
    $ zoneapply apply ours.txt --state our-state
    The zone matches the file.

The records stay in the zone, and from then on they're someone else's, TXT values included. Listing
the name again works like listing any other.
- NAME is written as in the file, and means that one name with all of its types, and no name below
  it. `'*.shop'` is just the wildcard. A name that begins with `-` goes last, after `--`.
- `release` makes no call to the provider, and needs neither of its settings.
- It prints the types that were the file's, or else `Nothing to release at db.example.com.`
- It calls off a deletion that's still waiting. The other file's state doesn't learn of that wait, so
  tell its team when it ends.
- If DIR doesn't exist, or no run has saved state in it, `release` creates nothing and exits with 2.
- A release that's refused releases nothing.
- If the last `apply` was killed or left a call unanswered, whatever that wrote at the name is
  released too. Run `apply` straight after the release, since only that can cancel the call.

## Limits and timings

### Files and state folders
- **A record belongs in one file.** If two files list it, the first to drop it without releasing its
  name deletes it.
- **A state folder isn't tied to a file or a provider,** only to the zone's name. With another file's
  folder, `apply` deletes that file's records. Against another provider, even `plan` gives up the
  records that it doesn't find there.
- **A file that's cut short deletes whatever it lost.** Nothing limits how much one run deletes.

### Names that can lose their answer
- The rules keep answers only for the targets of aliases, for the hosts of MX, SRV and NS records, and
  for names that move off a wildcard or back. **Any other name that relies on a wildcard can lose its
  answer,** as `shop` does if the file adds just `_dmarc.shop`.
- HTTPS, ALIAS and DNAME records protect nothing, so the names that they point at can be deleted.
- A record below a delegation is written with no warning, though other servers answer for its name.

A name that moves off a wildcard or back can lose its address in two cases, and neither gets a file
refused.
- **A lower name has an address too,** as with `shop` and `www.shop`. Either order then hides one of
  the two until its own step is taken, which is longer if that step waits or the provider refuses it.
  The same goes for two names in one branch, such as `a.eu` and `b.eu`.
- **The rules for aliases and hosts come first.** With `shop CNAME _lb.shop`, the target is still
  created first and deleted last. So `shop` has no address in between, and on the way back that lasts
  for the alias's TTL.

### Cached answers that aren't waited out
- A cached "no such name" isn't waited out. An alias, MX or SRV record follows its new target at
  once, and a resolver that asked for the target before it existed may not find it until that answer
  expires.
- A first run takes every name to be old, as does the first run on state that has no names. If
  someone has just created one below a wildcard alias, an alias to it could loop in a cache.
- A record that no run saw can't be waited out, such as one that left just before the first run.
  Runs of a build that didn't protect hosts saw no MX, SRV or NS records.

### Policies, keys and `_` aliases
- A policy that someone else's alias points at can be moved to a vendor, by making its name an alias.
  But it can't be moved back, unless the file lists their alias first.
- A second DKIM key is added beside one that has no `v=`, since that one isn't seen as a key.
- A policy with an escape such as `\;` can't be replaced, since the file can't list it as it is.
- A `_` alias in the file whose target has lost its TXT record holds up the whole file, as happens
  between certificate renewals. Listing a TXT value at the target gets past that.

### Timings
These are for a zone of about 30,000 records, and leave out the provider's own time for one call per
step. They grow with the square of the zone's size, in which other people's MX, SRV and TXT records
count too. A slow or busy machine has taken nearly four times as long.

| One `apply` that moves | Takes about |
|-|-|
| every site, or all of the mail | 15 seconds |
| 15,000 DKIM keys | 17 seconds |
| the same keys, beside one wildcard | 80 seconds |
| every name back to a wildcard | 30 to 45 seconds |
| a policy that 30,000 `_` aliases share, back from a vendor | 88 seconds |

## The provider's API
The tool makes two kinds of call, so a real provider needs an adapter that answers them. Both carry
`Authorization: Bearer TOKEN`.

    GET /zones/example.com
    200 {"version": 7, "time": "2027-01-06T09:00:00Z", "records": [
          {"name": "www.example.com", "type": "A", "ttl": 60, "values": ["192.0.2.1"]}]}

    POST /zones/example.com/changes
        {"version": 7, "delete": [{"name": "www.example.com", "type": "A"}], "put": [
          {"name": "www.example.com", "type": "CNAME", "ttl": 60, "values": ["web.example.com"]}]}
    200 {"version": 8, "time": "2027-01-06T09:00:01Z"}

- The listing has every record, of any type. `put` stores one exactly as given, replacing any of the
  same name and type.
- A change is made all at once, and only if the zone is still at `version`. Otherwise the answer is
  409. Every change, even an empty one, moves the zone to a version that it has never had. That's how
  `apply` cancels an unanswered call that could otherwise take effect late.
- A change only counts as not done if it was never sent, or got a 4xx. A 429 is tried again. Any 5xx
  counts as unanswered, even with `Retry-After`, since a gateway may have passed the call on.
- `time` is the provider's clock, at a moment when its name servers are serving that version. Waits
  are timed by it, and never by the local date.

## What's proved, and what's tested
In short, it's proved that `apply` only writes what the file lists and only deletes what was the
file's, that other people's TXT values are sent back as they came, and that it writes nothing once
everything is applied and no call is unanswered. It's also proved that `plan` never writes to the
provider, and that a release gives up just the one name.

Every step is also checked just before it's sent, and it's proved that a step which passes writes no
alias that loops or leads nowhere, and doesn't take the last record from an alias's target or the last
address from a mail or other server, even if only a cache still points there. The lists below give
the exceptions.

Everything about wildcards is only tested. So is reading the file and the provider's listing, that a
sound file is accepted and finished in the end, and that the state survives a crash.

### What the proofs assume
The proofs are about one run, whatever the zone, the file and the saved state. They take it on trust
that the provider keeps to the API above, and that state.json reads back as the last run saved it.
They don't cover reading the file and the zone, so a TXT value that's misread could be taken for the
file's own.

Below, a *step* is one call that changes one name, and the *listing* is the zone as a run read it. A
*host* is a name that an MX, SRV or NS record points at.

### Proved of what's sent
- A step only writes the records and TXT values that the file lists, apart from other people's TXT
  values that it sends back.
- A step only deletes a record or a TXT value that's no longer listed, and that's saved as the file's.
  What an unanswered step wrote counts as the file's here and below, unless its name has been released.
- A step never leaves an alias beside another record.
- Other people's TXT values are sent back just as the listing had them, and their record keeps its
  TTL. None that has gone is brought back.
- A step's call names the zone's latest known version, and puts and deletes just what the step says.
  The only other write is an empty change, if an earlier run left a call unanswered.
- Unless the file is refused, its plan is empty exactly when the zone has all that it lists and nothing
  is due for deletion. A TXT record's TTL only has to match if the file lists all of its values.
- Once everything is applied and no call is unanswered, `apply` writes nothing to the provider. `plan`
  never writes to it.
- `plan` and `apply` only find a match if the zone has all of the file's records, as far as the
  provider last confirmed. Turning that into the message and the exit code is only tested.

### Proved of what's saved
- A record or a TXT value only becomes the file's if the file lists it. `plan` takes on none.
- `plan` and `apply` save a listing's aliases and hosts as soon as they've read it, or else stop.
  Every save has all of those that the run knows the zone to have.
- They also save at once that a record is no longer the file's, if the listing shows it changed or
  gone, and the same of a TXT value that's gone. What an unanswered step wrote is left for `apply` to
  check.
- An alias that a step replaces counts as cached for its whole TTL, from the time in the provider's
  answer to that step. One that's found gone counts from the time of the listing. No wait is cut short.
- An MX or SRV record that a step replaces or deletes counts as cached for its whole TTL, from the time
  in the provider's answer to that step.
- An MX, SRV or NS record that's found to have dropped a host or changed its TTL counts as cached
  for its old TTL, from the time of the listing. That wait isn't cut short either.
- A step is saved as unanswered before it's sent. A later run keeps it so, and sends no step, until
  it shows in the zone or the zone has been read again after a cancel.

### Proved of a release
- It makes no call, and is refused with nothing saved if the file lists the name.
- It only succeeds if it has read a saved state, and it never makes the state folder.
- It only succeeds once nothing at that name is saved as the file's. So no later run with that state
  folder changes or deletes those records, unless the file lists the name again. That doesn't cover
  an earlier run's unanswered call, which can still change or delete them until the next `apply`.
- Every other name's records stay the file's, and it keeps every wait and every unanswered step.

### Checked before every step is sent
It's proved that the check is made, against the latest zone and all that's remembered as cached, and
that a step which passes it keeps these rules.
- A new alias doesn't loop, and each name on its chain has an address or an alias, however a resolver
  mixes the zone with the aliases that are remembered as cached. A TXT record will do instead only
  for one of the file's `_` aliases. Names that other servers answer for are taken on trust.
- Each host of an MX or SRV record that's written has an address of its own once the step is taken,
  unless other servers answer for it.
- While an alias points at a name, in the zone or remembered as cached, the name doesn't lose its last
  record, or the last of its A, AAAA, CNAME and TXT records. Its last address only gives way to an
  alias, or to a TXT record if all the aliases to it are the file's `_` aliases. Its TXT record can go
  if an address or an alias is left, even if it holds a DKIM key. Delegated names are left out.
- While an MX, SRV or NS record names a host, in the zone or remembered as cached, the host doesn't
  lose its last address, even to an alias. One that's already an alias stays one, or gets an address.
  Below a delegation, only an NS record counts.

### Only tested
The rest is only tested, much of it against a fake provider with slow, lost and late calls, kills and
power cuts. These are the jobs and the rules that have no proof.
- Reading the file and the provider's listing, telling which spellings of a value mean the same,
  splitting a text into strings, finding each record's hosts, and telling which names other servers
  answer for and which have a `_` label.
- The refusal of a second policy at one name.
- That a signed zone gets the same plans, refusals and writes as it would unsigned.
- A call's address and its JSON's field names, and telling a refused call from an unanswered one.
- Reading a release's NAME, the types that it prints, and that it's undone if its save fails.
- That runs keep each other out of the state folder, and that a save survives a crash.
- That a sound file is accepted, and that one which can't be finished is refused before any step.
- That a record which the file wrote does become the file's, and that every waiting step is taken in
  the end.
- Everything about wildcards: the waits before deleting one or hiding a target or a host from it,
  that a deletion doesn't make an alias loop through one, that a host with no answer doesn't get a
  passing one from it, and the aliases that resolvers cache from it.
  These are tried on every move between a set of small zones, against a plain model of RFC 4592.
  Noticing the names that other people create below one is tested against the fake provider.
- That a name which moves off a wildcard or back keeps an address. This is tried on random moves
  between small zones, against a search of every order of their steps.
- The wait before deleting some of a name's records while others stay.
- That an alias or a host which reaches an address through other aliases isn't left with just a TXT
  record, and that a new MX or SRV record waits for a cached alias at its host that leads nowhere.
  These are tried on random moves between small zones, against a plain model of a resolver.

## Finding your way in the code
`stet test` runs the tests, and `stet prove` proves the claims. NOTES.md has the finer rules.

| Where, in src/ | What it does |
|-|-|
| main.stet, commands.stet | They read the command line and carry out the three commands. The claims about what's sent and saved are on those. |
| zone_file.stet, listings.stet, provider.stet | They read the file, read the provider's listing, and make the calls. |
| changes.stet | It works out which steps the file calls for. |
| safety.stet, safety/ | They decide whether one step is safe now. |
| plans.stet, rehearsals.stet, moves.stet | They schedule the steps, check that later runs could finish them, and order the names that move off a wildcard. |
| memory.stet, caches.stet, state_folder.stet | They keep what one run has to tell the next. |
| main.tests, stories/ | These tests run the whole tool against a fake provider. |
| model/ | These tests judge the plans for many small zones against a plain model of a resolver. |
