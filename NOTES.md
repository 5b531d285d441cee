# Notes

## Open questions
- **Is a forward that comes back through another rule a kept copy?** With `forward ann -> team` and
  `alias team -> ann, bob`, we say no: it's a loop, and bob is still a destination. A mailbox keeps
  a copy only if its own forward names it, with or without a tag.
- **Is a circle a loop if a mailbox on it keeps a copy?** We say no, since it doesn't *just* pass
  mail around. Two people can each keep a copy and forward to the other.
- **Should a name be allowed to be both an alias and a mailbox?** We refuse such rules, since any
  order would silently switch one of the two off. A forward is the way to redirect a mailbox.
- **Are `Bob@far.example` and `bob@far.example` one destination?** RFC 5321 lets the other server
  tell them apart, but hardly any does. We say they're one, and pass on the spelling met first.

## Rules that must always hold
1. Everyone that my rules lead to gets the message, and nobody else does.
2. Nobody gets it twice, however many routes reach them.
3. A catchall never takes mail meant for a known name, tagged or not.
4. If my mailbox forwards to itself, I keep a copy, and that is never called a loop.
5. A circle of rules that just passes mail around is reported, with a path that really is one.
6. Mail never vanishes: every address gives a destination, a loop or an unknown name.
7. When several rules match, the documented order decides, and not the order they were written in.
