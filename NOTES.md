# Notes

## Open questions
None.

## Rules that must always hold
1. Everyone that my rules lead to gets the message, and nobody else does.
2. Nobody gets it twice, however many routes reach them.
3. A catchall never takes mail meant for a known name, tagged or not. A retired name is known.
4. If my mailbox forwards to itself, I keep a copy, and that is never called a loop.
5. A circle of rules that just passes mail around is reported, or shares a rule with one that is,
   and each path that's reported really is a circle.
6. Mail never vanishes: every address gives a destination, a loop or an unknown name.
7. When several rules match, the documented order decides, and not the order they were written in.
8. A rule that I add is kept, leaves my other rules alone, and takes no mail for a domain that I
   don't host.
9. No address that a stranger sends can make the library panic or run forever.
10. A name that's printed can be read back, as the same name.
11. A message reaches exactly the destinations that its recipients would reach one by one, each
    once. A carried tag never changes who gets it.
12. A recipient is listed under a destination exactly when it leads there.
13. No recipient is forgotten: each is under a destination or listed as failed, never both.
14. Everyone else on a list gets the message, with the same tag, just as if the list didn't name a
    retired address.
15. A sender can't change a remote address that my rules send to into a spelling that I never wrote.
16. Retiring a name never stops a mailbox's kept copy, and a mailbox that forwards only to retired
    names gets its own mail.
17. No accepted spelling of a hosted domain escapes its rules.

## Other rules that a user would notice
- A tag isn't part of a mailbox destination, so `ann+a` and `ann+b` are one delivery. Only a
  message's plan shows tags. Remote addresses with different tags stay separate.
- A mailbox that forwards only to itself just gets local delivery.
- A mailbox keeps a copy only if its own forward names it, with or without a tag. With
  `forward ann -> team` and `alias team -> ann, bob`, there's a loop, and only bob gets the mail.
- A circle isn't a loop if a mailbox on it keeps a copy, so two people can each keep a copy and
  forward to the other.
- Of loops that share a rule only one is reported, since there can be exponentially many.
- A name can't be both an alias and a mailbox. A forward is the way to redirect a mailbox.
- A retired name can't be a mailbox or an alias, or have a forward.
- Mail sent straight to a retired name is unknown, tag and all. An alias, a forward or a catchall
  passes over one, with no line and no failure, unless the address would then give no line at all.
- A forward or catchall whose targets are all retired acts as if its line weren't there, but it's
  still a rule when others are added, so a second one is refused.
- Retiring `ann+shop` stops that address, and not the tag: `team+shop` still reaches Ann tagged
  `shop`, and `forward ann -> ann+shop` still keeps her copy.
- An alias that names itself is a loop, and so is a catchall that sends to a name that only it takes.
- A subdomain isn't hosted unless it's declared too.
- Destinations are listed nearest first, and then in the order that the targets were written.
- An address is bare and has up to 254 bytes, as in SMTP. Display names, angle brackets, quoted
  local parts, a missing domain (even for `postmaster`) and a dot at the end are refused. A server
  has to add the domain or take off the quotes before it calls.
- An address is also refused if its printed name would be. So it has to fit in 254 bytes in its
  lower-case and `xn--` form too, and a Greek question mark counts as the semicolon that it becomes.
- `STRASSE` isn't `straße`, `IŞIK` isn't `ışık` and `ipek` isn't `İpek`, since they may be other
  people, so a catchall takes that mail. Likewise `ΟΔΌΣ.example` isn't `οδός.example`, as in DNS.
- A zero-width space is refused, but an invisible mark or letter, such as U+FE0F, is accepted and
  makes a different name. `ann` with one isn't `ann`, so a catchall takes it.
- `Bob@far.example` and `bob@far.example` are one destination, with the spelling that's met first in
  a rule. The sender's own is used only if the message reaches it through no rule.
- Addresses may be international. It doesn't matter how an accent was typed, or whether a domain is
  in its `xn--` form. A domain that has no such form is refused.
- A joiner (U+200C or U+200D) is accepted in a domain only where IDNA 2008 allows it, and it then
  makes a different domain, as in DNS. Before the `@` it's always refused.
- IDNA's rule on right-to-left text is applied to each label by itself, and a label that's already
  in its `xn--` form is taken as it is. So a few domains that IDNA 2008 rules out are accepted.
- A domain may be an IP address in brackets: four numbers with no leading zeros, or `IPv6:` and an
  IPv6 address. Anything else in brackets is refused. All spellings of one IPv6 address are one
  domain, but `[IPv6:::ffff:192.0.2.1]` isn't `[192.0.2.1]`. Hosting both takes two `domain` lines.
- Mailboxes, unknown names and the rules in a loop are printed in lower case, with ASCII domains.
  That's Unicode's folded case, in which a final `ς` is `σ`, and Cherokee is in capitals.
- Repeating a `domain`, a `mailbox` or a `retired` line does nothing.
- After the start of a line, a word such as `#ann@example.com` is refused, since it could be an
  address or a comment. So an address that begins with `#` can only be added by a call. The rules
  file has no escape for it.
- A line of a rules file is refused if it has a lone CR, or another of Unicode's line breaks, with
  text on both sides, even in a comment.
- The command checks all of its addresses and the whole file before it prints anything.
- `--message` needs at least one address, as the command does without it. Only the library's call
  takes no recipients, and gives an empty plan.
- A plan takes about as long as asking about each recipient in turn.
- Long tags take at most twice the memory of short ones, on a large list. A plan still grows with
  recipients times destinations, and the library sets no limit on either.
