# Recipient alias expander

This is a Stet library, `recipients`, for people who build mail servers. Given an address and the
administrator's rules, it says where the message should go, with each destination once. It follows
aliases, forwards, plus addresses and catchalls, and it tells a mailbox that keeps a copy apart from
a forwarding loop. It can also plan a message that has several recipients, so that nobody gets it
twice. A small command lets you try it on a file of rules.

## The command

The file example.rules, at the top of this project, has these rules:

    domain   example.com
    mailbox  ann@example.com
    mailbox  bob@example.com
    forward  ann@example.com  -> ann@example.com, ann@home.example  # keeps a copy
    alias    team@example.com -> ann@example.com, bob@example.com, bob+team@example.com
    catchall example.com      -> bob@example.com

    # A mistake: these two only pass mail to each other.
    alias    help@example.com    -> support@example.com
    alias    support@example.com -> help@example.com

Build the command there, and give it that file and some addresses.

    stet build
    tmp/main example.rules team+news@example.com help@example.com

It prints each address, followed by what becomes of its mail.

    team+news@example.com
      mailbox bob@example.com
      mailbox ann@example.com
      remote ann@home.example
    help@example.com
      loop alias help@example.com -> alias support@example.com -> alias help@example.com

A `mailbox` is on this server, and a `remote` address is on another. A name at a hosted domain that
no rule takes is printed as `unknown ADDRESS`. The exit code is 0 if all the mail can be delivered,
and 1 after a loop or an unknown name, as it is here. It's 2 for a bad rules file, address or
command line, and 3 if output was lost.

With `--message`, the addresses are the recipients of one message. The exit codes are the same.

    tmp/main --message example.rules team+news@example.com ann+receipts@example.com help@example.com

The command then prints the message's [plan](#a-messages-plan), which has each destination once.

    mailbox bob@example.com
      for team+news@example.com tag news
    mailbox ann@example.com
      for team+news@example.com tag news
      for ann+receipts@example.com tag receipts
    remote ann@home.example
      for team+news@example.com
      for ann+receipts@example.com
    failed help@example.com
      loop alias help@example.com -> alias support@example.com -> alias help@example.com

## The library

To try the library in a new project, run these lines at the top of this one. In a project that you
already have, you only need `stet add`, with the path of the folder recipients/.

    library=$PWD/recipients
    cd "$(mktemp -d)"
    stet new server tool empty
    cd server
    stet add "$library" mail/recipients

Put this in src/main.stet, and run it with `stet run`.

```stet
import mail/recipients { Address, Rules }
import mail/recipients/rules_file

const rules_text = """
  domain  example.com
  mailbox ann@example.com
  alias   team@example.com -> ann@example.com, bob@far.example
  """

fn main() {
  rules = rules_file.parse(rules_text)
  team = Address.parse("team+news@example.com") else panic("this address is valid")
  typo = Address.parse("anm@example.com") else panic("this address is valid")
  show_destinations(rules, team)
  deliver(rules, [team, typo])
}

fn show_destinations(rules: Rules, address: Address) {
  for destination in recipients.expand(rules, address) {
    match destination {
      :mailbox(name) => Console.print("store it for {name}")
      :remote(other) => Console.print("relay it to {other}")
    }
  }
}

fn deliver(rules: Rules, addresses: [Address]) {
  plan = recipients.plan_message(rules, addresses)
  for delivery in plan.deliveries {
    Console.print("send one copy to {delivery.destination}")
    for arrival in delivery.arrivals {
      Console.print("  if that bounces, tell the sender about {arrival.recipient.value}")
      if arrival.tag is some(tag) { Console.print("  it's tagged {tag}") }
    }
  }

  for failure in plan.failures {
    Console.print("{if failure.is_partial { "some" } else { "all" }} of {failure.recipient} failed")
  }
}
```

It prints the destinations of one address, and then the plan for a message to two.

    store it for ann@example.com
    relay it to bob@far.example
    send one copy to mailbox ann@example.com
      if that bounces, tell the sender about team+news@example.com
      it's tagged news
    send one copy to remote bob@far.example
      if that bounces, tell the sender about team+news@example.com
    all of anm@example.com failed

There are four ways to ask where mail goes:

- `expand` returns one address's destinations. It fails with `Incomplete` if any route meets a loop
  or an unknown name. The failure's `expansion` has the `loops`, the `unknown` names and the
  `destinations` that can still be reached.
- `expand_partial` returns that expansion without failing, for a server that delivers what it can.
- `plan_message` takes all of a message's recipients, and returns their `Plan`. It never fails, so
  look at `failures`, each of which has its recipient's `loops` and `unknown` names. No recipients
  give an empty plan.
- `Rules.lookup` returns just the first `Step` that an address's mail takes, which says
  [which rule applies](#which-rule-applies). That's an alias, a forward or a catchall, or else a
  mailbox, a remote address, or an unknown or retired name. It doesn't follow the rule, so it can't
  tell you that the mail will arrive.

If your rules aren't in a file, use `Rules.new()` and its `add_domain`, `add_mailbox`,
`add_forward`, `add_alias`, `add_catchall` and `add_retired`. Add a domain before its rules, and a
mailbox before its forward.

Keep these in mind when you use a plan:

- An arrival's `recipient` and `tag` are `Frozen`, so that a plan has one copy of each. To compare
  one, use its `.value`.
- **Limit a message's recipients** before you plan it, since the library doesn't. A plan grows with
  recipients times destinations, and each tag on a list's name is another recipient.
- **The sender chooses a tag,** and it can have `/` and `..` in it. Check it before you use it as a
  folder's name.

## The rules file

A rules file has one rule on each line, in any order. Lines end with LF or CR LF. The addresses
after `->` are the rule's targets, and commas or spaces separate them. A word that begins with `#`
starts a comment.

    domain   example.com                                            # hosted here
    mailbox  ann@example.com                                        # a real mailbox
    forward  ann@example.com  -> ann@example.com, ann@home.example  # redirects a mailbox
    alias    team@example.com -> ann@example.com, bob@far.example   # stands for others
    catchall example.com      -> team@example.com                   # takes unknown names
    retired  cy@example.com                                         # gets no more mail

The file is refused, with a line number, if a rule's domain isn't declared, a forward has no
mailbox, a name is more than one of a mailbox, an alias and retired, a forward, alias or catchall is
given twice, or one has no targets.

Some mistakes aren't refused:

- **A file that's empty or cut short can be accepted.** An empty one makes every address remote. If
  the last target is cut to `ann@example.co`, the mail is relayed there.
- **A catchall takes a rule's misspelled target,** with no warning. With `forward ann -> anm` and a
  catchall that sends to Bob, Bob gets all of Ann's mail.
- **`*` is an ordinary name.** `alias *@example.com -> ann@example.com` is accepted, but it isn't a
  catchall, and other names stay unknown.

On this page, a short form such as `forward ann -> anm` leaves out `@example.com`. A real file needs
the whole addresses.

## Which rule applies

For the address given, and again for each target of a rule, the first of these decides:

1. If its domain isn't hosted here, it's a **remote** destination, tag and all.
2. If it's a known name exactly, that name's **forward** applies, or else its **mailbox** or
   **alias**. A [**retired**](#retired-names) name is known too, and its mail stops there.
3. If it's a known name followed by `+` and a **tag**, it's treated as that name. The longest known
   name wins, so `ann+work+urgent` goes to `ann+work` if that is known, and otherwise to `ann`.
4. The domain's **catchall** takes it.
5. It's **unknown**.

A forward or catchall whose targets are all [retired](#retired-names) doesn't count.

Addresses are compared without regard to case. A domain that's valid in IDNA 2008, as of Unicode 17,
is the same domain as its `xn--` form, so `ann@bücher.example` is `ann@xn--bcher-kva.example`. It
has to be written in that form only if the address would otherwise have more than 254 bytes in
UTF-8.

A mailbox whose forward names it, with or without a tag, **keeps a copy**: it gets local delivery.
A circle of rules on which nobody keeps a copy is a **loop**, even if some mail also leaves it. Of
loops that share a rule only one is reported, so mending it may show another.

Two of these rules can cost someone mail:

- **A forward that returns only through an alias keeps no copy.** With `forward ann -> team` and
  `alias team -> ann, bob`, Ann gets nothing, and a loop is reported. Name her in her own forward.
- **Remote addresses that differ only in case get one copy,** with no warning. If the other server
  tells `Bob@far.example` from `bob@far.example`, only one gets the mail: the first that a rule
  sends to, or else the first that the sender gave.

## Retired names

When Cy leaves, replace her `mailbox` line, and any `forward` of hers, with `retired
cy@example.com`. The lists that name her needn't change.

- Mail sent straight to her is **unknown**, even where there's a catchall. It's shown tag and all,
  as in `unknown cy+news@example.com`, and a plan lists that recipient as `failed`.
- An alias, forward or catchall **passes over** her. That target gives no line and is no failure.
- A forward or catchall whose targets are all retired has **lapsed**, and acts as if its line
  weren't there. With `forward bob -> cy`, Bob gets his own mail. With `catchall -> cy`, a name that
  nobody has is unknown.
- An alias never lapses. **Mail that leads only to retired names fails,** since it would otherwise
  vanish. With `alias sales -> cy`, mail for `sales` gives `unknown cy@example.com`. That's only for
  an address that would give no other line.
- The longest name wins, as usual. `retired ann+shop@example.com` stops `ann+shop` and
  `ann+shop+sale`, while Ann gets the rest of her mail. A mailbox `cy+work` still gets its own.
- In a mailbox's own forward, a target that would be that mailbox without the `retired` lines
  doesn't count as retired. So `forward ann -> ann+shop, bob` still keeps Ann's copy, tagged `shop`.

**A forward or catchall to an alias still applies, even if all of the alias's targets are retired.**
With `forward bob -> sales` and `alias sales -> cy`, Bob gets nothing, and a list that reaches him
and somebody else reports no problem. `catchall -> sales` hides a misspelled name on a list in the
same way. So when you retire an alias's last target, replace the alias with a `retired` line too.

## A message's plan

**Recipients** that are the same address count as one, with the first one's spelling and place.
`ann+a` and `ann+b` are two.

**Deliveries** list each destination once: the first recipient's, then the second's that are new,
and so on. Under each is every recipient that leads to it, in the order given. A remote address is
spelled as the first recipient that reaches it through a rule would spell it alone. If none does, it
keeps the sender's first spelling.

**Tags** are shown under a mailbox, for each recipient whose mail arrives with one.

- An address has a tag only in case 3 above. It's all that follows the known name's `+`, in lower
  case as names are. An empty tag is no tag.
- Mail carries its tag through aliases, forwards and catchalls, and into a kept copy. A target's own
  tag replaces it, also where a forward names its own mailbox.
- Of several routes from one recipient to a mailbox, the one through the fewest rules decides, even
  if it brings no tag. In a tie, it's the one that takes the earlier target where they part.
- A remote address is passed on as written, and never gains a tag.

**Failures** come last, in the order given. A recipient that meets a loop or an unknown name is
`failed` if it reaches no destination, and `partial` if it reaches some. Each has all of its own
loops and unknown names, even if another recipient has them too.

## What's proved, and what's tested

The proofs begin once the text has been read. Turning text into an address or a rule is only
tested, and so is which spellings count as the same name or the same destination.

This is proved about the rules:

- Each `add_…` call is accepted exactly when it should be: the domain is hosted, there are targets,
  a forward has a mailbox, and no other rule is in the way. It then adds that one rule and keeps all
  the others. A rule that's refused changes nothing.
- If a file is accepted, every line was read, and the rules in force are exactly those that were
  found in it. The order of the rules doesn't change which one an address meets, or its targets.
- The five cases of [which rule applies](#which-rule-applies) are tried in that order. An address is
  remote exactly when its domain isn't hosted. A catchall never takes mail meant for a known name,
  retired or not, tagged or not.
- A mailbox that forwards only to retired names gets its own mail, and a catchall that sends only to
  retired names takes none. No other rule lapses.

This is proved about one address:

- The destinations and unknown names are exactly those that the rules lead to, and no destination
  appears twice.
- Mail never vanishes altogether: there's always a destination, a loop or an unknown name.
- A route that ends at a retired name isn't reported, unless every route does. Then those names are
  unknown. So mail sent straight to a retired name reaches nobody, and is unknown, tag and all.
- A rule that has other targets reaches the same destinations with or without its retired ones.
- A mailbox that forwards to itself keeps a copy, and is never part of a loop. Forwarding `ann` to
  `ann+shop` counts only if `ann+shop` isn't itself a mailbox or an alias.
- Retiring a name never stops a mailbox's kept copy. That it keeps its tag too is only tested.
- Each reported loop is a real one: a circle that the mail reaches, on which nobody keeps a copy.
  Every real loop is reported, or shares a rule with one that is. No rule is reported twice.
- `expand` succeeds exactly when there's no loop and no unknown name. Otherwise its failure holds
  all that `expand_partial` returns.
- An address's own tag is all that follows the longest known name and a `+`. It has none if that's
  empty or the name is retired. Which tag reaches a mailbox is only tested.

This is proved about a message:

- It reaches exactly the destinations that its recipients would reach one by one, each once. A tag
  that's carried along never changes who gets it.
- A recipient is listed under a destination exactly when it leads there. It's listed once, as it was
  first spelled.
- If a recipient at a hosted domain leads to a remote address, the plan spells that address as one
  of the rules' targets does, whatever other recipients the sender adds.
- The failures are just the recipients that meet a loop or an unknown name, each with the ones that
  it would meet alone. A failure is `partial` if it reaches a destination, and `failed` if not.
- Each recipient is either under a destination or `failed`, and never both. A `partial` one is under
  its destinations and among the failures.

For any input at all, it's proved that nothing in the library panics, and that `Address.parse`,
`expand`, `expand_partial` and `plan_message` always end. So your own program can say
`must not panic` and `must terminate`. `stet add` mentions 3 loops that may not terminate, but all
three are proved to end.

No proof covers running out of memory or says how long a call takes, and all of them trust the
claims of Stet's own libraries.

These things are only tested:

- Tests check which text is an address, which spellings count as the same, and that a printed name
  reads back as itself.
- They check that a valid international domain is its `xn--` form, and that no invisible or variant
  character makes a hosted domain into another. Every script's letters and digits are tried.
- They check where a line of the rules file ends, how it's read as a rule or a comment, and that a
  good file is accepted in any order. They also check the reason and line number of a refusal.
- A slow model, which tries every route, is compared with the library on random rules. That checks
  the order of the results, which spelling of a remote address is passed on, and that an unknown
  name is listed once.
- The same model checks the order of a plan, how a tag is carried and replaced, which route decides
  it, and that a remote address has none.
- To check that retired targets change no tag and no order, random rules are also compared with the
  same rules once those targets, or the rules that have lapsed, are struck out.
- The command is tested on its output and exit codes. It's also run on chains, loops and lists of
  100,000 addresses, and on messages with 10,000 recipients, or ten that each lead to 100,000
  mailboxes.
- Tests check that a tag isn't copied for each destination, and that the command prints a plan in
  pieces. `slow/long_tags.sh`, which is run by hand, checks that long tags on a large list take at
  most twice the memory of short ones.
- A script adds the library to a new project, which has to pass its own proofs.

To run the proofs and the tests, use `stet prove --thorough` and `stet test --thorough --scripts`.
[NOTES.md](NOTES.md) has the rules that must always hold and some finer points, and
[recipients/AGENTS.md](recipients/AGENTS.md) has a map of the files.
