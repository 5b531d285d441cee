# Reviews

## 2027-01-06, at f3c9055

One small bug, in reading international domains. None in routing, loops, tags, plans or retiring.

### What was tried
- The 16 given cases, and README.md's two library samples in a project that adds the library.
- 20,000 random rules files with 25 recipients each, against a separate model in Python. They had
  retired names, names such as `c++`, empty tags, ties, loops and shuffled lines. All agreed.
- Each character up to U+2FFFF in its other cases and forms, 500,000 random accented names with and
  without tags, and domains against Python's `idna`.
- Files that are empty, cut short, doubled, linked, piped or not UTF-8, odd comments and separators,
  addresses that look like options, and a full or closed output.
- Lists, chains and loops of 300,000 rules, and 50,000 recipients: under 2 s each. A plan of ten
  million lines took 6 s.

### Bugs
**1. Some valid international domains work only in their `xn--` form.** The rules are:

    domain  xn--embcd.ir
    mailbox ann@xn--embcd.ir

- **Input:** `ann@۱۲۳.ir`. That's the same domain, written with its Persian digits (U+06F1 to U+06F3).
- **Right answer:** `mailbox ann@xn--embcd.ir` and exit code 0, as `ann@xn--embcd.ir` gives. NOTES.md
  says that it doesn't matter whether a domain is in its `xn--` form, and refuses only one that has
  no such form.
- **What it did:** `'ann@۱۲۳.ir' isn't an email address`, and exit code 2. `Address.parse` returns
  none, so a server would turn away Ann's mail. A rules file is refused if it has `domain ۱۲۳.ir`,
  or a target there.

`Address.parse` also refuses these, which are valid in IDNA 2008, and accepts their `xn--` forms:

| What the name has | `xn--` form | Refused |
|-|-|-|
| Persian letters and digits | `xn--mgba0gys1lma.com` | `کالا۲۴.com` |
| Arabic letters and a digit | `xn--mgbh0fb7l.com` | `مثال١.com` |
| Sinhala "Sri", spelled with U+200D | `xn--10cl1a0b660p.lk` | `ශ්‍රී.lk` |
| Cherokee | `xn--f9dt7l.com` | `ᏣᎳᎩ.com` |

### For the owner to decide
README.md or NOTES.md names most of these, so they aren't counted as bugs. Each was seen, and could
hurt a user. Names are at a hosted domain unless another is shown.

1. **Retiring a tag can stop all of a mailbox's mail.** `forward ann -> ann+shop, bob` keeps a copy.
   Add `retired ann+shop`, and mail for `ann` goes to Bob alone, with exit code 0 and no warning.
   The ticket says that "Ann gets the rest of her mail". Should she still keep her copy?
2. **A mailbox that forwards only to a retired name silently misses its lists.** With
   `forward bob -> cy`, `retired cy` and `alias team -> ann, bob`, only Ann gets `team`'s mail, with
   exit code 0 (NOTES.md, question 2). A catchall that sends only to `cy` likewise hides a misspelled
   name on a list.
3. **Mail that leads only to retired names fails,** though the ticket says that such a target is no
   failure (NOTES.md, question 1). With `catchall -> cy`, mail for `nobody` gives `unknown cy`, so a
   bounce would tell any stranger of an address that they never wrote to.
4. **A catchall takes near spellings of a known or retired name:** `STRASSE` for `straße`, `IŞIK`
   for `ışık`, and `ann` or `cy` followed by an invisible U+FE0F.
5. **`alias team -> Bob@far.test, bob@far.test` sends one copy,** with no warning, though the other
   server may tell them apart.
6. **A forward that returns through an alias keeps no copy.** With `forward ann -> team` and
   `alias team -> ann, bob`, Ann gets none of her own mail or the team's. A loop is reported.
7. **A stranger's tag can be a path.** `ann+../../bob` arrives with the tag `../../bob`.
8. **A bare `postmaster` and a quoted `"ann"@x.test` are refused,** though a sender may use them.
9. **A rules file that's cut short can be accepted** (not documented). A last target that's cut to
   `ann@x.te` is relayed there, and an empty file makes every address remote, with exit code 0.
