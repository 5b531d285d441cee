import sim
import ./helpers { address_of, addresses_of, describe_arrival, domain_of, name_of }

// Hosts example.com, with the mailboxes ann, bob and cy.
fn office() -> Rules {
  var rules = Rules.new()
  rules.add_domain(domain_of("example.com"))
  for name in ["ann", "bob", "cy"] { rules.add_mailbox(name_of(name)) }
  rules
}

fn alias(edit rules: Rules, name: Str, targets: Str) {
  rules.add_alias(name_of(name), addresses_of(targets))
}

fn forward(edit rules: Rules, name: Str, targets: Str) {
  rules.add_forward(name_of(name), addresses_of(targets))
}

// Describes the whole expansion in one line, leaving out example.com.
fn outcome(rules: Rules, address: Str) -> Text {
  expansion = expand_partial(rules, address_of(address))
  parts = expansion.destinations.map(destination => "{destination}")
    + expansion.loops.map(found => "loop {found}")
    + expansion.unknown.map(name => "unknown {name}")
  parts.join(", ").replace("@example.com", "")
}

test "an address with no rule is a mailbox, remote or unknown" {
  expect outcome(office(), "Ann+news") == "mailbox ann"
  expect outcome(office(), "Dee+X@far.example") == "remote Dee+X@far.example"
  expect outcome(office(), "dee") == "unknown dee"
}

test "aliases, forwards, tags and catchalls lead into one another" {
  var rules = office()
  rules.add_catchall(domain_of("example.com"), addresses_of("team+lost"))
  alias(edit rules, "team", "bob+team ann")
  forward(edit rules, "bob", "bob@far.example")
  expect outcome(rules, "anybody") == "mailbox ann, remote bob@far.example"
}

test "a destination appears once, however many routes and spellings reach it" {
  var rules = office()
  alias(edit rules, "all", "sales support ANN ann+all Dee@far.example")
  alias(edit rules, "sales", "ann bob dee@FAR.example ghost")
  alias(edit rules, "support", "sales bob+help ghost")
  expect outcome(rules, "all") == "mailbox ann, remote Dee@far.example, mailbox bob, unknown ghost"
}

test "only another server knows what its tags mean" {
  var rules = office()
  alias(edit rules, "both", "dee+a@far.example dee+b@far.example")
  expect outcome(rules, "both+c") == "remote dee+a@far.example, remote dee+b@far.example"
}

test "a mailbox that forwards to itself keeps a copy" {
  var rules = office()
  forward(edit rules, "ann", "{each("ann", "ANN", "ann+kept")} bob")
  forward(edit rules, "cy", "cy")
  expect outcome(rules, each("ann", "ann+news")) == "mailbox ann, mailbox bob"
  expect outcome(rules, "cy") == "mailbox cy"
}

test "routes that double at each level don't multiply the work" {
  var rules = office()
  for level in 0..100 {
    for side in ["a", "b"] {
      alias(edit rules, "{side}{level}", "a{level + 1} b{level + 1}")
    }
  }

  for side in ["a", "b"] { alias(edit rules, "{side}100", "ann") }
  expect outcome(rules, "a0") == "mailbox ann"
}

test "a circle that just passes mail around is a loop, with its path" {
  var rules = office()
  alias(edit rules, "entry", "ann")
  forward(edit rules, "ann", "team+x")
  alias(edit rules, "team", "bob")
  forward(edit rules, "bob", "ANN")
  expect outcome(rules, "entry") == "loop forward ann -> alias team -> forward bob -> forward ann"
  expect outcome(rules, "bob+x") == "loop forward bob -> forward ann -> alias team -> forward bob"
  expect outcome(rules, "cy") == "mailbox cy"
}

test "an alias that names itself has no mailbox to keep a copy in" {
  var rules = office()
  alias(edit rules, "team", "{each("team", "team+x")} ann")
  expect outcome(rules, "team") == "mailbox ann, loop alias team -> alias team"
}

test "a catchall that sends to an unknown name of its own is a loop" {
  var rules = office()
  rules.add_catchall(domain_of("example.com"), addresses_of("ghost"))
  expect outcome(rules, "dee") == "loop catchall example.com -> catchall example.com"
}

test "a circle on which somebody keeps a copy isn't a loop" {
  var rules = office()
  forward(edit rules, "ann", "ann bob cy")
  forward(edit rules, "bob", "bob ann")
  forward(edit rules, "cy", "ann")
  expect outcome(rules, each("ann", "cy")) == "mailbox ann, mailbox bob"
  expect outcome(rules, "bob") == "mailbox bob, mailbox ann"
}

test "a kept copy doesn't hide a loop behind it" {
  var rules = office()
  forward(edit rules, "ann", "ann bob")
  forward(edit rules, "bob", "ann cy")
  forward(edit rules, "cy", "bob")
  expect outcome(rules, "ann") == "mailbox ann, loop forward bob -> forward cy -> forward bob"
}

test "a forward that comes back through an alias isn't a kept copy" {
  var rules = office()
  forward(edit rules, "ann", "team")
  alias(edit rules, "team", "ann bob")
  expect outcome(rules, "ann") == "mailbox bob, loop forward ann -> alias team -> forward ann"
}

test "expand fails unless every route delivers, and still says who can be reached" {
  var rules = office()
  alias(edit rules, "good", "ann")
  alias(edit rules, "stale", "ann ghost")
  alias(edit rules, "echo", "echo ann")
  ann: List<Destination> = [:mailbox(name_of("ann"))]
  expect expand(rules, address_of("good")) == ann
  expect expand(rules, address_of(each("stale", "echo"))) fails Incomplete { expansion }
    and expansion.destinations == ann
}

test "the failure's message has each problem" {
  var rules = office()
  alias(edit rules, "a", "a ghost")
  expect expand(rules, address_of("a")) fails problem
    and "{problem}" == "loop alias a@example.com -> alias a@example.com; unknown ghost@example.com"
}

// Describes each delivery and then each failure in a line, leaving out example.com.
fn planned(rules: Rules, recipients: Str) -> List<Text> {
  plan = plan_message(rules, addresses_of(recipients))
  deliveries = plan.deliveries.map(delivery => {
    arrivals = delivery.arrivals.map(arrival => describe_arrival(arrival.recipient, arrival.tag))
    "{delivery.destination} for {arrivals.join(", ")}"
  })

  failures = plan.failures.map(failure => {
    problems =
      failure.loops.map(found => "loop {found}") + failure.unknown.map(name => "unknown {name}")
    "{if failure.is_partial { "partial" } else { "failed" }} {failure.recipient}: {problems.join(", ")}"
  })

  (deliveries + failures).map(line => line.replace("@example.com", ""))
}

test "no recipients give an empty plan" {
  expect plan_message(office(), []) == Plan { deliveries: [], failures: [] }
}

test "a message reaches each destination once, for every recipient that leads there" {
  var rules = office()
  alias(edit rules, "team", "bob ann")
  expect planned(rules, "cy team ann")
    == ["mailbox cy for cy", "mailbox bob for team", "mailbox ann for team, ann"]
}

test "recipients that are the same address count as the first" {
  expect planned(
    office(),
    "Ann Ghost bob ann@EXAMPLE.com ghost JOSE\u{301}@far.example josé@far.example",
  )
    == [
      "mailbox ann for Ann",
      "mailbox bob for bob",
      "remote JOSE\u{301}@far.example for JOSE\u{301}@far.example",
      "failed Ghost: unknown ghost",
    ]
}

test "a remote address keeps a rule's spelling, wherever the sender's own stands" {
  var rules = office()
  alias(edit rules, "team", "Dee@far.example")
  expect planned(rules, "team DEE@far.example")
    == ["remote Dee@far.example for team, DEE@far.example"]
  expect planned(rules, "DEE@far.example team")
    == ["remote Dee@far.example for DEE@far.example, team"]
}

test "each recipient that fails has all of its own problems, and stops nobody else" {
  var rules = office()
  alias(edit rules, "echo", "echo")
  alias(edit rules, "team", "ghost echo ann")
  expect planned(rules, "echo team ghost bob") == [
    "mailbox ann for team",
    "mailbox bob for bob",
    "failed echo: loop alias echo -> alias echo",
    "partial team: loop alias echo -> alias echo, unknown ghost",
    "failed ghost: unknown ghost",
  ]
}

// Returns the tag that one recipient's mail brings to ann's mailbox.
fn anns_tag(rules: Rules, recipient: Str) -> Text? {
  plan = plan_message(rules, [address_of(recipient)])
  delivery = plan.deliveries.first_where(found => found.destination == :mailbox(name_of("ann")))
    else panic("the test's mail reaches ann")
  delivery.arrivals[0].tag?.value
}

test "a tag is all that follows the known name's plus sign, spelled as a name is" {
  var rules = office()
  alias(edit rules, "c++", "ann")
  alias(edit rules, "İpek", "ann")
  expect anns_tag(rules, each("ann", "ann+", "c++", "c+++")) == none
  expect anns_tag(rules, "ann++") == "+"
  expect anns_tag(rules, "c+++Help+") == "help+"
  expect anns_tag(rules, each("İPEK+CAFÉ", "i\u{307}pek+cafe\u{301}")) == "café"
}

test "the route through the fewest rules decides the tag, even if it brings none" {
  var rules = office()
  alias(edit rules, "far", "ann+far")
  alias(edit rules, "team", "far ann")
  expect anns_tag(rules, "team") == none
  expect anns_tag(rules, "team+news") == "news"
}

test "equally short routes are decided where they part, and not where they meet" {
  var rules = office()
  alias(edit rules, "left", "bob cy ann+left")
  alias(edit rules, "right", "ann+right")
  alias(edit rules, "team", "left right")
  alias(edit rules, "twice", "ann+first ann+second")
  expect anns_tag(rules, "team") == "left"
  expect anns_tag(rules, "twice") == "first"
}

test "a tag that's picked up on the way around a loop isn't used" {
  var rules = office()
  alias(edit rules, "echo", "echo+again ann")
  expect anns_tag(rules, "echo") == none
}

test "tags that multiply at each level don't multiply the work" {
  var rules = office()
  for level in 0..100 {
    alias(edit rules, "r{level}", "r{level + 1}+a{level} r{level + 1}+b{level}")
  }

  alias(edit rules, "r100", "ann")
  expect anns_tag(rules, "r0") == "a99"
}

// The office, after dee, eve and ann+shop were retired.
fn office_with_leavers() -> Rules {
  var rules = office()
  for name in ["dee", "eve", "ann+shop"] { rules.add_retired(name_of(name)) }
  rules
}

test "expand fails for a retired name, but not for a list that names one" {
  var rules = office_with_leavers()
  alias(edit rules, "team", "dee ann")
  expect expand(rules, address_of("team")) == [:mailbox(name_of("ann"))]
  expect expand(rules, address_of("Dee+X")) fails problem
    and "{problem}" == "unknown dee+x@example.com"
}

test "mail that leads only to retired names fails, and doesn't vanish" {
  var rules = office_with_leavers()
  alias(edit rules, "sales", "Dee+Sales eve EVE")
  forward(edit rules, "bob", "sales")
  rules.add_catchall(domain_of("example.com"), addresses_of("bob eve"))
  expect outcome(rules, each("sales", "bob+x")) == "unknown dee+sales, unknown eve"
  expect outcome(rules, "anybody") == "unknown eve, unknown dee+sales"
  expect planned(rules, "sales ann")
    == ["mailbox ann for ann", "failed sales: unknown dee+sales, unknown eve"]
}

test "a list of retired names is passed over too, if anything else becomes of the mail" {
  var rules = office_with_leavers()
  alias(edit rules, "sales", "dee eve")
  alias(edit rules, "team", "sales ann")
  alias(edit rules, "stale", "sales ghost")
  alias(edit rules, "echo", "sales echo")
  expect outcome(rules, "team") == "mailbox ann"
  expect outcome(rules, "stale") == "unknown ghost"
  expect outcome(rules, "echo") == "loop alias echo -> alias echo"
  expect planned(rules, "team sales")
    == ["mailbox ann for team", "failed sales: unknown dee, unknown eve"]
}

test "a retired plus address stops no carried tag, and lends no tag to the next target" {
  var rules = office_with_leavers()
  alias(edit rules, "team", "dee+old ann+shop ann")
  expect anns_tag(rules, "team") == none
  expect anns_tag(rules, "team+shop") == "shop"
}

test "a forward to a retired plus address of its own still keeps a copy" {
  var rules = office_with_leavers()
  forward(edit rules, "ann", "ann+shop bob")
  forward(edit rules, "cy", "ann+shop")
  expect outcome(rules, "ann") == "mailbox ann, mailbox bob"
  expect outcome(rules, "cy") == "mailbox cy"
  expect anns_tag(rules, "ann+news") == "shop"
  expect outcome(rules, "ann+shop") == "unknown ann+shop"
}

test "rules that are added later can make a forward lapse, and bring it back" {
  var rules = office()
  forward(edit rules, "bob", "dee+work")
  rules.add_retired(name_of("dee"))
  expect outcome(rules, "bob") == "mailbox bob"
  expect rules.add_forward(name_of("bob"), addresses_of("ann")) fails :already_forwarded(_)
  rules.add_mailbox(name_of("dee+work"))
  expect outcome(rules, "bob") == "mailbox dee+work"
}

// The office, with a thousand more mailboxes on the list `all`.
fn large_office() -> Rules {
  var rules = office()
  members = List.filled_by(1000, i => "m{i}")
  for member in members { rules.add_mailbox(name_of(member)) }
  alias(edit rules, "all", members.join(" "))
  rules
}

// How many bytes it takes to plan a message to five addresses of a name, with tags of this size.
fn bytes_to_plan(rules: Rules, name: Str, tag_size: Size) -> Int {
  given = List.filled_by(5, i => address_of("{name}+{i.zero_pad(tag_size)}"))
  sim.bytes_allocated(() => { _ = plan_message(rules, given) })
}

// A few copies of each tag are allowed, but nothing like one for each of a thousand mailboxes.
const bytes_for_long_tags = 5 * 230 * 20

test "a list's long tags aren't copied for each of its mailboxes" {
  rules = large_office()
  expect bytes_to_plan(rules, "all", 230) - bytes_to_plan(rules, "all", 3) <= bytes_for_long_tags
}

// The ways in which a name can pass its mail on to a list.
type Hop = alias | forward | kept_copy | catchall | loop | unknown_name
type Hops = List<Hop> where it.size <= 4

test "a tag's size costs no more for many destinations, whatever rules carry it" (hops: Hops) {
  var rules = large_office(), next = "all"
  for i, hop in hops {
    name = "hop{i}"
    if hop is :forward | :kept_copy { rules.add_mailbox(name_of(name)) }
    match hop {
      :alias => alias(edit rules, name, next)
      :forward => forward(edit rules, name, "{next} {name}@far.example")
      :kept_copy => forward(edit rules, name, "{name} {next}")
      :loop => alias(edit rules, name, "{name} {next}")
      :unknown_name => alias(edit rules, name, "ghost {next}")
      :catchall => {
        rules.add_domain(domain_of("{name}.example"))
        rules.add_catchall(domain_of("{name}.example"), addresses_of(next))
        alias(edit rules, name, "anybody@{name}.example")
      }
    }

    next = name
  }

  expect bytes_to_plan(rules, next, 230) - bytes_to_plan(rules, next, 3) <= bytes_for_long_tags
}
