# Notes

## Open questions
- **Is a forward that comes back through another rule a kept copy?** With `forward ann -> team` and
  `alias team -> ann, bob`, we say no: it's a loop, and bob is still a destination. A mailbox keeps
  a copy only if its own forward names it, with or without a tag.
- **Is a circle a loop if a mailbox on it keeps a copy?** We say no, since it doesn't *just* pass
  mail around. Two people can each keep a copy and forward to the other.
- **Should a name be allowed to be both an alias and a mailbox?** We refuse such rules, since any
  order would silently switch one of the two off. A forward is the way to redirect a mailbox.
- **Are `Bob@far.example` and `bob@far.example` one destination?** RFC 5321 lets the other server
  tell them apart, but hardly any does. We say they're one, and pass on the spelling met first.
- **What if an address fits in 254 bytes only as it was typed?** Its lower-case or `xn--` form can
  be longer. We refuse it, since that form is the one that we print.
- **Should every loop be listed, if several share a rule?** With `alias a -> b, c`, `alias b -> a`
  and `alias c -> a`, we report only the one through b, since there can be exponentially many. We
  could also name every rule that's on any loop, so that all can be mended at once.
- **Is `STRASSE` mail for `straße`, or `IŞIK` for `ışık`?** We say no, since they're also the
  capitals of `strasse` and `işik`, who may be other people. So a catchall takes that mail, and
  `ipek` isn't `İpek` either. Matching them would mean that one domain couldn't have both names.
  Likewise `ΟΔΌΣ.example` isn't `οδός.example`, as in DNS.
- **Should an invisible character make a different name?** We refuse a zero-width space, but accept
  invisible marks and letters, such as U+FE0F, which emoji use. `ann` with one isn't `ann`, so a
  catchall takes it. We could refuse those too, or ignore them.
- **Should we accept a bare `postmaster`, or a quoted name such as `"ann"@example.com`?** RFC 5321
  has a server accept both. We refuse them, so the server has to add a domain or take off the
  quotes before it calls.
- **Is `[IPv6:::ffff:192.0.2.1]` the domain `[192.0.2.1]`?** It's the same host, but we keep the two
  apart, as we do any two names of one host. Hosting both takes two `domain` lines.
- **Does the rules file need a way to write an address that begins with `#`?** It has none, so such
  a name can only be added by a call. An escape would allow it.

## Rules that must always hold
1. Everyone that my rules lead to gets the message, and nobody else does.
2. Nobody gets it twice, however many routes reach them.
3. A catchall never takes mail meant for a known name, tagged or not.
4. If my mailbox forwards to itself, I keep a copy, and that is never called a loop.
5. A circle of rules that just passes mail around is reported, or shares a rule with one that is,
   and each path that's reported really is a circle.
6. Mail never vanishes: every address gives a destination, a loop or an unknown name.
7. When several rules match, the documented order decides, and not the order they were written in.
8. A rule that I add is kept, leaves my other rules alone, and takes no mail for a domain that I
   don't host.
9. No address that a stranger sends can make the library panic or run forever.
10. A name that's printed can be read back, as the same name.

## Other rules that a user would notice
- A tag only chooses the rule. It isn't passed on to targets or kept in a mailbox destination, so
  `ann+a` and `ann+b` are one delivery. Remote addresses with different tags stay separate.
- A mailbox that forwards only to itself just gets local delivery.
- An alias that names itself is a loop, and so is a catchall that sends to a name that only it takes.
- A subdomain isn't hosted unless it's declared too.
- Destinations are listed nearest first, and then in the order that the targets were written.
- An address is bare and has up to 254 bytes, as in SMTP. Display names, angle brackets, quoted
  local parts, a missing domain (even for `postmaster`) and a dot at the end are refused.
- An address is also refused if its printed name would be, so a Greek question mark counts as the
  semicolon that it becomes.
- Addresses may be international. It doesn't matter how an accent was typed, or whether a domain is
  in its `xn--` form. A domain that has no such form is refused.
- A domain may be an IP address in brackets: four numbers with no leading zeros, or `IPv6:` and an
  IPv6 address. Anything else in brackets is refused. All spellings of one IPv6 address are one
  domain.
- Mailboxes, unknown names and the rules in a loop are printed in lower case, with ASCII domains.
  That's Unicode's folded case, in which a final `ς` is `σ`, and Cherokee is in capitals.
- Repeating a `domain` or a `mailbox` line does nothing.
- After the start of a line, a word such as `#ann@example.com` is refused, since it could be an
  address or a comment. So an address that begins with `#` can't be written in a rules file.
- A line of a rules file is refused if it has a lone CR, or another of Unicode's line breaks, with
  text on both sides, even in a comment.
- The command checks all of its addresses and the whole file before it prints anything.
