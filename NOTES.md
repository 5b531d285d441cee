# Notes

## Rules that must always hold
1. Everyone that my rules lead to gets the message, once, and nobody else does. That's so however
   many recipients and routes reach them, and whatever tag is carried along.
2. Mail never vanishes. Every address gives a destination, a loop or an unknown name. In a plan, a
   recipient is under just the destinations that it leads to, and is failed exactly if it has none.
3. A catchall never takes mail meant for a known name, tagged or not. A retired name is known.
4. If my mailbox forwards to itself, I keep a copy, whichever names are retired, and that is never
   called a loop.
5. A circle of rules that just passes mail around is reported, or shares a rule with one that is,
   and each path that's reported really is a circle.
6. Everyone else on a list gets the message, with the same tag, just as if the list didn't name a
   retired address. A mailbox that forwards only to retired names gets its own mail.
7. When several rules match, the documented order decides, and not the order they were written in.
8. A rule that I add is kept, leaves my other rules alone, and takes no mail for a domain that I
   don't host.
9. No address that a stranger sends can make the library panic or run forever.
10. A sender can't change a remote address that my rules send to into a spelling that I never wrote.
11. No accepted spelling of a hosted domain escapes its rules.
12. A name that's printed can be read back, as the same name.

## Other rules that a user would notice

### Routing
- Destinations are listed nearest first, and then in the order that the targets were written.
- A tag isn't part of a mailbox destination, so `ann+a` and `ann+b` are one delivery. Only a
  message's plan shows tags. Remote addresses with different tags stay separate.
- An alias that names itself is a loop, and so is a catchall that sends to a name that only it
  takes.
- A subdomain isn't hosted unless it's declared too.
- Retiring `ann+shop` stops that address, and not the tag: `team+shop` reaches Ann tagged `shop`.
- A plan takes about as long as asking about each recipient in turn.

### Addresses
- An address is bare and has up to 254 bytes, as in SMTP. Display names, angle brackets, quoted
  local parts, a missing domain (even for `postmaster`) and a dot at the end are refused. A server
  has to add the domain or take off the quotes before it calls.
- An address is also refused if its printed name would be. So it has to fit in 254 bytes in its
  lower-case and `xn--` form too, and a Greek question mark counts as the semicolon that it becomes.
- A name may be international, and it doesn't matter how an accent was typed. A domain that has no
  `xn--` form is refused.
- `STRASSE` isn't `straße`, `IŞIK` isn't `ışık` and `ipek` isn't `İpek`, since they may be other
  people, so a catchall takes that mail. Likewise `ΟΔΌΣ.example` isn't `οδός.example`, as in DNS.
- A zero-width space is refused, but an invisible mark or letter, such as U+FE0F, is accepted and
  makes a different name. `ann` with one isn't `ann`, so a catchall takes it.
- A joiner (U+200C or U+200D) is accepted in a domain only where IDNA 2008 allows it, and it then
  makes a different domain, as in DNS. Before the `@` it's always refused.
- IDNA's rule on right-to-left text is applied to each label by itself, and a label that's already
  in its `xn--` form is taken as it is. So a few domains that IDNA 2008 rules out are accepted.
- A domain may be an IP address in brackets: four numbers with no leading zeros, or `IPv6:` and an
  IPv6 address. Anything else in brackets is refused. All spellings of one IPv6 address are one
  domain, but `[IPv6:::ffff:192.0.2.1]` isn't `[192.0.2.1]`. Hosting both takes two `domain` lines.
- Mailboxes, unknown names and the rules in a loop are printed in lower case, with ASCII domains.
  That's Unicode's folded case, in which a final `ς` is `σ`, and Cherokee is in capitals.

### The rules file and the command
- Repeating a `domain`, a `mailbox` or a `retired` line does nothing.
- A forward or catchall that has lapsed counts when rules are added, so a second one is refused.
- After the start of a line, a word such as `#ann@example.com` is refused, since it could be an
  address or a comment. So an address that begins with `#` can only be added by a call. The rules
  file has no escape for it.
- A line of a rules file is refused if it has a lone CR, or another of Unicode's line breaks, with
  text on both sides, even in a comment.
- The command needs at least one address. It checks all of them, and the whole file, before it
  prints anything.
