# Reviews

## 2027-01-06, at f3c9055

One small bug, in reading international domains. None in routing, loops, tags, plans or retiring.

### What was tried
- The 16 given cases, and README.md's two library samples in a project that adds the library.
- 20,000 random rules files with 25 recipients each, against a separate model in Python. They had
  retired names, names such as `c++`, empty tags, ties, loops and shuffled lines. All agreed.
- Each character up to U+2FFFF in its other cases and forms, 500,000 random accented names with and
  without tags, and domains against Python's `idna`.
- Files that are empty, cut short, doubled, linked, piped or not UTF-8, odd comments and separators,
  addresses that look like options, and a full or closed output.
- Lists, chains and loops of 300,000 rules, and 50,000 recipients: under 2 s each. A plan of ten
  million lines took 6 s.

### Bugs
**1. Some valid international domains work only in their `xn--` form.** The rules are:

    domain  xn--embcd.ir
    mailbox ann@xn--embcd.ir

- **Input:** `ann@۱۲۳.ir`. That's the same domain, written with its Persian digits (U+06F1 to U+06F3).
- **Right answer:** `mailbox ann@xn--embcd.ir` and exit code 0, as `ann@xn--embcd.ir` gives. NOTES.md
  says that it doesn't matter whether a domain is in its `xn--` form, and refuses only one that has
  no such form.
- **What it did:** `'ann@۱۲۳.ir' isn't an email address`, and exit code 2. `Address.parse` returns
  none, so a server would turn away Ann's mail. A rules file is refused if it has `domain ۱۲۳.ir`,
  or a target there.

`Address.parse` also refuses these, which are valid in IDNA 2008, and accepts their `xn--` forms:

| What the name has | `xn--` form | Refused |
|-|-|-|
| Persian letters and digits | `xn--mgba0gys1lma.com` | `کالا۲۴.com` |
| Arabic letters and a digit | `xn--mgbh0fb7l.com` | `مثال١.com` |
| Sinhala "Sri", spelled with U+200D | `xn--10cl1a0b660p.lk` | `ශ්‍රී.lk` |
| Cherokee | `xn--f9dt7l.com` | `ᏣᎳᎩ.com` |

### For the owner to decide
README.md or NOTES.md names most of these, so they aren't counted as bugs. Each was seen, and could
hurt a user. Names are at a hosted domain unless another is shown.

1. **Retiring a tag can stop all of a mailbox's mail.** `forward ann -> ann+shop, bob` keeps a copy.
   Add `retired ann+shop`, and mail for `ann` goes to Bob alone, with exit code 0 and no warning.
   The ticket says that "Ann gets the rest of her mail". Should she still keep her copy?
2. **A mailbox that forwards only to a retired name silently misses its lists.** With
   `forward bob -> cy`, `retired cy` and `alias team -> ann, bob`, only Ann gets `team`'s mail, with
   exit code 0 (NOTES.md, question 2). A catchall that sends only to `cy` likewise hides a misspelled
   name on a list.
3. **Mail that leads only to retired names fails,** though the ticket says that such a target is no
   failure (NOTES.md, question 1). With `catchall -> cy`, mail for `nobody` gives `unknown cy`, so a
   bounce would tell any stranger of an address that they never wrote to.
4. **A catchall takes near spellings of a known or retired name:** `STRASSE` for `straße`, `IŞIK`
   for `ışık`, and `ann` or `cy` followed by an invisible U+FE0F.
5. **`alias team -> Bob@far.test, bob@far.test` sends one copy,** with no warning, though the other
   server may tell them apart.
6. **A forward that returns through an alias keeps no copy.** With `forward ann -> team` and
   `alias team -> ann, bob`, Ann gets none of her own mail or the team's. A loop is reported.
7. **A stranger's tag can be a path.** `ann+../../bob` arrives with the tag `../../bob`.
8. **A bare `postmaster` and a quoted `"ann"@x.test` are refused,** though a sender may use them.
9. **A rules file that's cut short can be accepted** (not documented). A last target that's cut to
   `ann@x.te` is relayed there, and an empty file makes every address remote, with exit code 0.

## 2027-01-06, a second review, at ec8c017

One bug: a sender can make a plan drop a remote address that the rules lead to. The code is the same
as in the review above, so its bug and its gaps are still open.

### What was tried
This review looked where the first didn't. All was right, except as listed below.
- Recipients chosen to interfere with another recipient's deliveries.
- The library in a project that adds it: 200,000 rounds of adding rules, with refusals and expansions
  in between (under 5 s), changing a copy of the rules, 50,000 plans that outlive their rules and
  addresses, and 64 tasks that plan with the same rules.
- 23,958 spellings of 2,816 hosted IPv6 addresses, international labels of over 63 bytes in UTF-8,
  domains that are only partly in `xn--` form, and invisible characters in a domain.
- Arguments with control characters or bad UTF-8, and rules written as in other formats: continued
  lines, `*@domain`, semicolons, `//`, Unicode spaces and a byte order mark in the middle.
- Dense rules: 700 aliases, or kept copies, that each name all 700, a ladder with 2^50,000 routes,
  100,000 separate loops, a circle of 100,000 catchalls, 131,072 spellings of one remote address, and
  50,000 targets full of plus signs or accents. One recipient took at most 1.1 s on each, and 100
  recipients took 12 s on the kept copies.

### Bugs
**1. A sender can stop a forward's or a list's copy to a remote address, with no warning.** The
rules are:

    domain  x.test
    mailbox ann@x.test
    forward ann@x.test -> ann@x.test, boss@far.test

- **Input:** `--message rules boſs@far.test ann@x.test`. The first recipient has a long s, U+017F.
- **Right answer:** a plan with `remote boss@far.test` for `ann@x.test`, as `ann@x.test` alone gives.
  NOTES.md's rules 1 and 11 say that everyone the rules lead to gets the message, and that a message
  reaches what its recipients would reach one by one.
- **What it did:** it printed this, with exit code 0. Nothing goes to `boss@far.test`.

      remote boſs@far.test
        for boſs@far.test
        for ann@x.test
      mailbox ann@x.test
        for ann@x.test

So a sender can reach Ann while keeping the message from her boss, an archive or one member of a
list. `plan_message` does the same, and a Kelvin sign, U+212A, does it for the `k` of `kim@far.test`.

README.md warns that remote addresses which differ only in case get one copy, and Unicode does fold
`ſ` to `s`. But that warning is about a server that tells `Bob` from `bob`. Here the administrator's
ASCII address is replaced by one that isn't ASCII. It can't be sent at all to a server without
SMTPUTF8, and a server that ignores only ASCII case takes it for another name.

### For the owner to decide
Each was seen. They're numbered on from the first review's.

10. **The sender's spelling of a remote address beats the administrator's.** With
    `forward ann -> sam@far.test`, a message to `SAM@far.test` and `ann` goes only to `SAM@far.test`.
    A given case asks for that, but it lets a stranger cause gap 5. Likewise `sam@bücher.test`
    replaces a target that was written `sam@xn--bcher-kva.test`.
11. **Tags let a stranger make a plan very large.** Each tag on a list's name is another recipient.
    With 10,000 mailboxes on the list and tags of about 230 bytes, the command took 770 MB for 100
    recipients, and 7.5 GB and 14 s for 1,000. README.md doesn't tell a server to limit recipients.
12. **A catchall hides a misspelled kept copy.** With `forward ann -> anm, home@far.test` and
    `catchall -> bob`, Bob gets all of Ann's mail and her mailbox gets none, with exit code 0. That's
    the documented order, but nothing warns of a target that only a catchall takes.
13. **`alias *@x.test -> ann` is accepted, and isn't a catchall** as it is in some other formats. `*`
    is an ordinary name, so other names stay unknown.
14. **A joiner is refused before the `@` too.** Ann's address isn't an address if her tag is a Persian
    word spelled with U+200C, or an emoji with U+200D. NOTES.md names only the zero-width space.
